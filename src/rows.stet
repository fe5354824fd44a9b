// Splits CSV into rows as its bytes arrive, and reads a row's cells. The csv library isn't used,
// because rows have to be passed on byte for byte, in any encoding.
//
// A quote is special only at the start of a cell, so `Table 36" wide` is ordinary text.
part proofs/rows

pub type Separator = u8 where it is not '"' | '\n' | '\r'

// A file may start with this, and its first cell then starts after it.
const byte_order_mark: [u8] = [0xef, 0xbb, 0xbf]

type Place = cell_start | unquoted | quoted | after_quote

fn Place.after(self, byte: u8, separator: Separator) -> Place {
  // This runs for each byte of a row that has quotes, and testing the byte first is faster.
  if byte == '"' {
    return match self {
      :cell_start | :after_quote => :quoted
      :quoted => :after_quote
      :unquoted => :unquoted
    }
  }

  if self is :quoted { return :quoted }
  if byte == separator or byte == '\n' { :cell_start } else { :unquoted }
}

// The place that these first bytes of a row lead to, or none if a row ends among them.
pub spec fn place_in(bytes: [u8], is_header: Bool, separator: Separator) -> Place? {
  if bytes.size == 0 or (is_header and bytes == byte_order_mark) { return :cell_start }
  before = place_in(bytes[..bytes.size - 1], is_header, separator) else return none
  byte = bytes[bytes.size - 1]
  if byte == '\n' and before is not :quoted { none } else { before.after(byte, separator) }
}

// Whether these bytes would be a row if the file ended after them, with no line ending.
pub spec fn is_bare_row(bytes: [u8], is_header: Bool, separator: Separator) -> Bool {
  place_in(bytes, is_header, separator) is some(place) and place is not :quoted
}

// A row goes up to the first line feed that's outside quotes.
pub spec fn is_whole_row(bytes: [u8], is_header: Bool, separator: Separator) -> Bool {
  bytes.last() == '\n' and is_bare_row(bytes[..bytes.size - 1], is_header, separator)
}

// Finds where rows end. It remembers whether it's inside quotes, so the file may be cut anywhere.
pub type RowFinder {
  pub readonly separator: Separator,
  place: Place = :cell_start,
  // How many more bytes would make a byte-order mark of those so far, or 0 if none can.
  mark_bytes_left: Size = byte_order_mark.size,
  // Whether the latest bytes ended a row at their first line feed.
  pub readonly ended_at_first_line: Bool = false,
  // What it has read of the current row.
  pub readonly row: ProofOnly<List<u8>> = proof_only([]),
  pub readonly is_header: ProofOnly<Bool> = proof_only(true),
}
  claim place_in(@row, @is_header, @separator) == @place
  claim @mark_bytes_left == missing_from_mark(@row, @is_header)

spec fn missing_from_mark(row: [u8], is_header: Bool) -> Int {
  if is_header and row.is_prefix_of(byte_order_mark) { byte_order_mark.size - row.size } else { 0 }
}

pub fn RowFinder.new(separator: Separator) -> RowFinder { RowFinder { separator } }

pub fn RowFinder.is_inside_quotes(self) -> Bool {
  claim result == not is_bare_row(@row, @is_header, @separator)

  @place is :quoted
}

// Returns how many of these bytes finish the current row, or none if it goes on after them.
pub fn RowFinder.find_end(edit self, bytes: [u8]) -> Size? {
  claim if result is some(size) { 0 < size <= bytes.size and bytes[size - 1] == '\n' }
  claim if result is some(size) and @ended_at_first_line { not bytes[..size - 1].has('\n') }
  claim @separator == old @separator
  claim if result is some(size) {
    is_whole_row(old @row + bytes[..size], old @is_header, @separator)
      and @row == []
      and not @is_header
  } else {
    @row == old @row + bytes and @is_header == old @is_header
  }

  start = @skip_mark(bytes)
  if start < bytes.size { @mark_bytes_left = 0 }

  // Most lines have no quotes, and these searches are much faster than the loop below.
  line_end = bytes.find('\n')
  if @place is not :quoted and line_end is some(end) and bytes[..end].find('"') is none {
    proof plain_bytes_stay_unquoted(@row, bytes[start..end], @is_header, @separator)
    self = RowFinder.after_row(@separator, true)
    return end + 1
  }

  for at, byte in bytes[start..] {
    invariant place_in(old @row + bytes[..start + at], @is_header, @separator) == @place

    if byte == '\n' and @place is not :quoted {
      self = RowFinder.after_row(@separator, line_end == start + at)
      return start + at + 1
    }

    @place = @place.after(byte, @separator)
  }

  @row = proof_only(old @row + bytes)
  none
}

fn RowFinder.after_row(separator: Separator, ended_at_first_line: Bool) -> RowFinder {
  RowFinder { separator, ended_at_first_line, mark_bytes_left: 0, is_header: proof_only(false) }
}

// Reads the bytes that may be part of a byte-order mark, and returns how many there are.
fn RowFinder.skip_mark(edit self, bytes: [u8]) -> Size {
  claim result <= bytes.size and @row == old @row + bytes[..result]
  claim @is_header == old @is_header and @separator == old @separator
  claim every byte in bytes[..result] { byte != '\n' }
  claim result == bytes.size
    or not (@is_header and (@row + [bytes[result]]).is_prefix_of(byte_order_mark))

  for at, byte in bytes {
    if @mark_bytes_left == 0 or byte != byte_order_mark[byte_order_mark.size - @mark_bytes_left] {
      return at
    }

    @mark_bytes_left -= 1
    @place = if @mark_bytes_left == 0 { :cell_start } else { @place.after(byte, @separator) }
    @row = proof_only(@row + [byte])
  }

  bytes.size
}

// A row without its LF or CR LF.
pub spec fn line_of(row: [u8]) -> [u8] {
  line = if row.last() == '\n' { row[..row.size - 1] } else { row }
  if line.last() == '\r' { line[..line.size - 1] } else { line }
}

pub fn without_line_ending(row: [u8]) -> [u8] {
  claim result == line_of(row)

  line = row.strip_suffix("\n") else row
  line.strip_suffix("\r") else line
}

// Given what follows an opening quote, this is the quoted text and what follows the closing one.
spec fn unquoted(bytes: [u8]) -> ([u8], [u8]) {
  claim result.1.size <= bytes.size

  if bytes.size == 0 { return ([], []) }
  if bytes[0] == '"' and bytes.get(1) != '"' { return ([], bytes[1..]) }
  (text, rest) = unquoted(bytes[if bytes[0] == '"' { 2 } else { 1 }..])
  ([bytes[0]] + text, rest)
}

// The text of a line's first cell, and the rest of the line unless that was the last cell.
spec fn first_cell(line: [u8], separator: Separator) -> ([u8], [u8]?) {
  claim if result.1 is some(rest) { rest.size < line.size }

  (quoted, plain) = if line.first() == '"' { unquoted(line[1..]) } else { (line[..0], line) }
  end = plain.find(separator) else return (quoted + plain, none)
  (quoted + plain[..end], plain[end + 1..])
}

pub spec fn cell_of(line: [u8], column: Int, separator: Separator) -> [u8]? {
  (text, rest) = first_cell(line, separator)
  if column <= 0 { text } else { cell_of(try rest, column - 1, separator) }
}

// The position of the first cell that has this text.
pub spec fn column_of(line: [u8], name: [u8], separator: Separator) -> Int? {
  claim if result is some(column) { 0 <= column <= line.size }
  decreases line.size

  (text, rest) = first_cell(line, separator)
  if text == name { 0 } else { 1 + try column_of(try rest, name, separator) }
}

// Whether a quoted cell has a line feed in it, and text after its closing quote. Its opening quote
// was probably a stray one, and has swallowed other rows.
pub spec fn has_stray_quote(line: [u8], separator: Separator) -> Bool {
  decreases line.size

  if line.first() == '"' {
    (text, after) = unquoted(line[1..])
    if text.has('\n') and after.size > 0 and after[0] != separator { return true }
  }

  first_cell(line, separator).1 is some(rest) and has_stray_quote(rest, separator)
}

pub spec fn without_mark(header: [u8]) -> [u8] {
  if byte_order_mark.is_prefix_of(header) { header[byte_order_mark.size..] } else { header }
}

fn strip_mark(header: [u8]) -> [u8] { header.strip_prefix(byte_order_mark) else header }

// Adds the text that the line's first quote opens, and returns the position after its closing one.
fn read_quoted(line: [u8], edit text: List<u8>) -> Size {
  require not line.is_empty()
  claim result <= line.size and line[result..] == unquoted(line[1..]).1
  claim text == old text + unquoted(line[1..]).0

  var at: Size = 1
  while at < line.size {
    invariant 1 <= at <= line.size and unquoted(line[at..]).1 == unquoted(line[1..]).1
    invariant text + unquoted(line[at..]).0 == old text + unquoted(line[1..]).0

    if line[at] == '"' {
      at += 1
      if line.get(at) != '"' { break }
    }

    text.push(line[at])
    at += 1
  }

  at
}

// Puts the first cell of `line` in `text`, without its quotes. Returns where the next cell starts,
// or none if that was the last.
fn read_first_cell(line: [u8], separator: Separator, edit text: List<u8>) -> Size? {
  claim text == first_cell(line, separator).0
  claim match result {
    some(next) => next <= line.size and first_cell(line, separator).1 == line[next..]
    none => first_cell(line, separator).1 is none
  }

  text.clear()
  start = if line.starts_with("\"") { read_quoted(line, edit text) } else { 0 }
  plain = line[start..]
  end = plain.find(separator)
  text.extend(plain[..(end else plain.size)])
  end.map(at => start + at + 1)
}

// Puts one of a row's cells in `text`, which is reused because this runs for every row. Returns
// false if the row has too few cells.
pub fn read_cell(row: [u8], column: Size, separator: Separator, edit text: List<u8>) -> Bool {
  claim result == (cell_of(line_of(row), column, separator) is not none)
  claim if result { cell_of(line_of(row), column, separator) == text }

  var rest = without_line_ending(row)
  for skipped in 0..column {
    invariant cell_of(rest, column - skipped, separator) == cell_of(line_of(row), column, separator)

    next = read_first_cell(rest, separator, edit text) else return false
    rest = rest[next..]
  }

  _ = read_first_cell(rest, separator, edit text)
  true
}

pub fn is_misquoted(row: [u8], is_header: Bool, separator: Separator) -> Bool {
  spec line = line_of(if is_header { without_mark(row) } else { row })
  claim result == has_stray_quote(line, separator)

  var rest = without_line_ending(if is_header { strip_mark(row) } else { row })
  var text = List<u8>()
  loop {
    invariant has_stray_quote(rest, separator) == has_stray_quote(line, separator)

    if rest.starts_with("\"") {
      text.clear()
      end = read_quoted(rest, edit text)
      if text.has('\n') and end < rest.size and rest[end] != separator { return true }
    }

    next = read_first_cell(rest, separator, edit text) else return false
    rest = rest[next..]
  }
}

// Returns the position of the header's first column with this name.
pub fn find_column(header: [u8], name: [u8], separator: Separator) -> Size? {
  claim result == column_of(line_of(without_mark(header)), name, separator)

  var rest = without_line_ending(strip_mark(header))
  var text = List<u8>(), column: Size = 0
  loop {
    invariant column_of(line_of(without_mark(header)), name, separator)
      == column_of(rest, name, separator).map(later => column + later)

    next = read_first_cell(rest, separator, edit text)
    if text == name { return column }
    rest = rest[(try next)..]
    column += 1
  }
}

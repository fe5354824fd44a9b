// Splits CSV into rows as its bytes arrive, and reads a row's cells. The csv library isn't used,
// because rows have to be passed on byte for byte, in any encoding.
//
// A quote is special only at the start of a cell, so `Table 36" wide` is ordinary text.

pub type Separator = u8 where it is not '"' | '\n' | '\r'

// A file may start with this, and its first cell then starts after it.
const byte_order_mark: [u8] = [0xef, 0xbb, 0xbf]

type Place = cell_start | unquoted | quoted | after_quote

fn Place.after(self, byte: u8, separator: Separator) -> Place {
  match self {
    :quoted => if byte == '"' { :after_quote } else { :quoted }
    :cell_start | :after_quote if byte == '"' => :quoted
    :cell_start | :after_quote | :unquoted => {
      if byte == separator or byte == '\n' { :cell_start } else { :unquoted }
    }
  }
}

// The place that these first bytes of a row lead to, or none if a row ends among them.
pub spec fn place_in(bytes: [u8], is_header: Bool, separator: Separator) -> Place? {
  if bytes.size == 0 or (is_header and bytes == byte_order_mark) { return :cell_start }
  before = place_in(bytes[..bytes.size - 1], is_header, separator) else return none
  byte = bytes[bytes.size - 1]
  if byte == '\n' and before is not :quoted { none } else { before.after(byte, separator) }
}

// Whether these bytes would be a row if the file ended after them, with no line ending.
pub spec fn is_bare_row(bytes: [u8], is_header: Bool, separator: Separator) -> Bool {
  place_in(bytes, is_header, separator) is some(place) and place is not :quoted
}

// A row goes up to the first line feed that's outside quotes.
pub spec fn is_whole_row(bytes: [u8], is_header: Bool, separator: Separator) -> Bool {
  bytes.last() == '\n' and is_bare_row(bytes[..bytes.size - 1], is_header, separator)
}

// Finds where rows end. It remembers whether it's inside quotes, so the file may be cut anywhere.
pub type RowFinder {
  pub readonly separator: Separator,
  place: Place = :cell_start,
  // How many more bytes would make a byte-order mark of those so far, or 0 if none can.
  mark_bytes_left: Size = byte_order_mark.size,
  // What it has read of the current row.
  pub readonly row: ProofOnly<List<u8>> = proof_only([]),
  pub readonly is_header: ProofOnly<Bool> = proof_only(true),
}
  claim place_in(@row, @is_header, @separator) == @place
  claim @mark_bytes_left == missing_from_mark(@row, @is_header)

spec fn missing_from_mark(row: [u8], is_header: Bool) -> Int {
  if is_header and row.is_prefix_of(byte_order_mark) { byte_order_mark.size - row.size } else { 0 }
}

pub fn RowFinder.new(separator: Separator) -> RowFinder { RowFinder { separator } }

pub fn RowFinder.is_inside_quotes(self) -> Bool {
  claim result == not is_bare_row(@row, @is_header, @separator)

  @place is :quoted
}

// Returns how many of these bytes finish the current row, or none if it goes on after them.
pub fn RowFinder.find_end(edit self, bytes: [u8]) -> Size? {
  claim if result is some(size) { 0 < size <= bytes.size and bytes[size - 1] == '\n' }
  claim @separator == old @separator
  claim if result is some(size) {
    is_whole_row(old @row + bytes[..size], old @is_header, @separator)
      and @row == []
      and not @is_header
  } else {
    @row == old @row + bytes and @is_header == old @is_header
  }

  start = @skip_mark(bytes)
  if start < bytes.size { @mark_bytes_left = 0 }

  // Most lines have no quotes, and these searches are much faster than the loop below.
  if @place is not :quoted and bytes.find('\n') is some(end) and bytes[..end].find('"') is none {
    proof plain_bytes_stay_unquoted(@row, bytes[start..end], @is_header, @separator)
    prove @row + bytes[start..end] == old @row + bytes[..end]
    self = RowFinder.after_row(@separator)
    return end + 1
  }

  for at, byte in bytes[start..] {
    invariant place_in(old @row + bytes[..start + at], @is_header, @separator) == @place

    prove old @row + bytes[..start + at + 1] == old @row + bytes[..start + at] + [byte]
    @place = @place.after(byte, @separator)
    if byte == '\n' and @place is :cell_start {
      self = RowFinder.after_row(@separator)
      return start + at + 1
    }
  }

  @row = proof_only(old @row + bytes)
  none
}

fn RowFinder.after_row(separator: Separator) -> RowFinder {
  RowFinder { separator, mark_bytes_left: 0, is_header: proof_only(false) }
}

// Reads the bytes that may be part of a byte-order mark, and returns how many there are.
fn RowFinder.skip_mark(edit self, bytes: [u8]) -> Size {
  claim result <= bytes.size and @row == old @row + bytes[..result]
  claim @is_header == old @is_header and @separator == old @separator
  claim every byte in bytes[..result] { byte != '\n' }
  claim result == bytes.size
    or not (@is_header and (@row + [bytes[result]]).is_prefix_of(byte_order_mark))

  for at, byte in bytes {
    invariant @row == old @row + bytes[..at]
    invariant place_in(@row, @is_header, @separator) == @place
    invariant @mark_bytes_left == missing_from_mark(@row, @is_header)

    if @mark_bytes_left == 0 or byte != byte_order_mark[byte_order_mark.size - @mark_bytes_left] {
      return at
    }

    @mark_bytes_left -= 1
    @place = if @mark_bytes_left == 0 { :cell_start } else { @place.after(byte, @separator) }
    @row = proof_only(@row + [byte])
  }

  bytes.size
}

proof fn plain_bytes_stay_unquoted(row: [u8], more: [u8], is_header: Bool, separator: Separator) {
  require is_bare_row(row, is_header, separator)
  require every byte in more { byte != '"' and byte != '\n' }

  claim is_bare_row(row + more, is_header, separator)

  if more.size > 0 {
    plain_bytes_stay_unquoted(row, more[..more.size - 1], is_header, separator)
  }
}

pub fn without_line_ending(row: [u8]) -> [u8] {
  line = row.strip_suffix("\n") else row
  line.strip_suffix("\r") else line
}

// Puts the first cell of `line` in `text`, without its quotes. Returns where the next cell starts,
// or none if that was the last.
fn read_first_cell(line: [u8], separator: Separator, edit text: List<u8>) -> Size? {
  text.clear()
  if not line.starts_with("\"") {
    end = line.find(separator)
    text.extend(line[..(end else line.size)])
    return end.map(at => at + 1)
  }

  var place = Place.cell_start
  for at, byte in line {
    next = place.after(byte, separator)
    if next is :cell_start { return at + 1 }
    is_quoting = next is :after_quote or (place is :cell_start and next is :quoted)
    if not is_quoting { text.push(byte) }
    place = next
  }

  none
}

// Puts one of a row's cells in `text`, which is reused because this runs for every row. Returns
// false if the row has too few cells.
pub fn read_cell(row: [u8], column: Size, separator: Separator, edit text: List<u8>) -> Bool {
  var rest = without_line_ending(row)
  for _ in 0..column {
    next = read_first_cell(rest, separator, edit text) else return false
    rest = rest[next..]
  }

  _ = read_first_cell(rest, separator, edit text)
  true
}

// Returns the position of the header's first column with this name.
pub fn find_column(header: [u8], name: [u8], separator: Separator) -> Size? {
  var rest = without_line_ending(header.strip_prefix(byte_order_mark) else header)
  var text = List<u8>(), column: Size = 0
  loop {
    next = read_first_cell(rest, separator, edit text)
    if text == name { return column }
    rest = rest[(try next)..]
    column += 1
  }
}

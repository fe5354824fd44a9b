// Shows that the rules in rows.stet are CSV's: whatever a writer puts in a row is read back from
// it.
part of rows

pub spec data WrittenCell { text: [u8], is_quoted: Bool }

spec fn with_quotes_doubled(text: [u8]) -> [u8] {
  first = text.first() else return []
  (if first == '"' { [first, first] } else { [first] }) + with_quotes_doubled(text[1..])
}

spec fn written_cell(cell: WrittenCell) -> [u8] {
  if cell.is_quoted { ['"'] + with_quotes_doubled(cell.text) + ['"'] } else { cell.text }
}

pub spec fn written_line(cells: [WrittenCell], separator: Separator) -> [u8] {
  first = cells.first() else return []
  if cells.size == 1 { return written_cell(first) }
  written_cell(first) + [separator] + written_line(cells[1..], separator)
}

// Any text may be quoted, and some has to be.
pub spec fn is_well_written(cell: WrittenCell, separator: Separator) -> Bool {
  cell.is_quoted
    or (cell.text.first() != '"'
      and every byte in cell.text { byte != separator and byte != '\n' and byte != '\r' })
}

pub proof fn written_rows_read_back(cells: [WrittenCell], ending: [u8], separator: Separator) {
  require cells.size > 0, every cell in cells { is_well_written(cell, separator) }
  require ending == ['\n'] or ending == ['\r', '\n']

  spec row = written_line(cells, separator) + ending
  claim is_whole_row(row, false, separator)
  claim every column, cell in cells { cell_of(line_of(row), column, separator) == cell.text }
  claim cell_of(line_of(row), cells.size, separator) is none
  claim not has_stray_quote(line_of(row), separator)

  line_is_bare([], cells, separator)
  line_has_no_ending(cells, separator)
  written_quotes_are_not_stray(cells, separator)
  prove every column in 0..=cells.size {
    cell_of(written_line(cells, separator), column, separator)
      == if column < cells.size { some(cells[column].text) } else { none }
  } by {
    cell_reads_back(cells, column, separator)
  }
}

// A header ends where any other row would, once its byte-order mark is set aside.
pub proof fn mark_is_ignored(header: [u8], separator: Separator) {
  claim place_in(header, true, separator) == place_in(without_mark(header), false, separator)

  if header.size > 0 { mark_is_ignored(header[..header.size - 1], separator) }
}

proof fn plain_bytes_stay_unquoted(row: [u8], more: [u8], is_header: Bool, separator: Separator) {
  require is_bare_row(row, is_header, separator)
  require every byte in more { byte != '"' and byte != '\n' }

  claim is_bare_row(row + more, is_header, separator)

  if more.size > 0 {
    plain_bytes_stay_unquoted(row, more[..more.size - 1], is_header, separator)
  }
}

proof fn quoted_text_stays_quoted(before: [u8], text: [u8], separator: Separator) {
  require place_in(before, false, separator) == :quoted

  claim place_in(before + with_quotes_doubled(text), false, separator) == :quoted
  decreases text.size

  if text.first() is some(first) {
    spec next = if first == '"' { before + [first] + [first] } else { before + [first] }
    quoted_text_stays_quoted(next, text[1..], separator)
  }
}

proof fn plain_text_is_unquoted(before: [u8], text: [u8], separator: Separator) {
  require place_in(before, false, separator) == :cell_start
  require text.size > 0, text[0] != '"', every byte in text { byte != separator and byte != '\n' }

  claim place_in(before + text, false, separator) == :unquoted

  if text.size > 1 {
    plain_text_is_unquoted(before, text[..text.size - 1], separator)
  }
}

proof fn cell_is_bare(before: [u8], cell: WrittenCell, separator: Separator) {
  require place_in(before, false, separator) == :cell_start, is_well_written(cell, separator)

  claim is_bare_row(before + written_cell(cell), false, separator)

  if cell.is_quoted {
    quoted_text_stays_quoted(before + ['"'], cell.text, separator)
  } else if cell.text.size > 0 {
    plain_text_is_unquoted(before, cell.text, separator)
  }
}

proof fn line_is_bare(before: [u8], cells: [WrittenCell], separator: Separator) {
  require place_in(before, false, separator) == :cell_start
  require cells.size > 0, every cell in cells { is_well_written(cell, separator) }

  claim is_bare_row(before + written_line(cells, separator), false, separator)
  decreases cells.size

  cell_is_bare(before, cells[0], separator)
  if cells.size > 1 {
    line_is_bare(before + written_cell(cells[0]) + [separator], cells[1..], separator)
  }
}

proof fn line_has_no_ending(cells: [WrittenCell], separator: Separator) {
  require every cell in cells { is_well_written(cell, separator) }

  claim written_line(cells, separator).last() != '\r'

  if cells.size > 1 { line_has_no_ending(cells[1..], separator) }
}

proof fn quoted_text_reads_back(text: [u8], rest: [u8]) {
  require rest.first() != '"'

  claim unquoted(with_quotes_doubled(text) + ['"'] + rest) == (text, rest)

  if text.size > 0 { quoted_text_reads_back(text[1..], rest) }
}

proof fn first_cell_reads_back(cell: WrittenCell, rest: [u8], separator: Separator) {
  require is_well_written(cell, separator)

  claim first_cell(written_cell(cell), separator) == (cell.text, none)
  claim first_cell(written_cell(cell) + [separator] + rest, separator) == (cell.text, some(rest))

  quoted_text_reads_back(cell.text, [])
  quoted_text_reads_back(cell.text, [separator] + rest)
}

proof fn cell_reads_back(cells: [WrittenCell], column: Int, separator: Separator) {
  require cells.size > 0, every cell in cells { is_well_written(cell, separator) }
  require 0 <= column <= cells.size

  claim cell_of(written_line(cells, separator), column, separator)
    == if column < cells.size { some(cells[column].text) } else { none }

  first_cell_reads_back(cells[0], written_line(cells[1..], separator), separator)
  if column > 0 and cells.size > 1 { cell_reads_back(cells[1..], column - 1, separator) }
}

proof fn written_quotes_are_not_stray(cells: [WrittenCell], separator: Separator) {
  require cells.size > 0, every cell in cells { is_well_written(cell, separator) }

  claim not has_stray_quote(written_line(cells, separator), separator)

  spec rest = written_line(cells[1..], separator)
  quoted_text_reads_back(cells[0].text, if cells.size > 1 { [separator] + rest } else { [] })
  if cells.size > 1 { written_quotes_are_not_stray(cells[1..], separator) }
}

proof fn unquoting_adds_no_line_feed(bytes: [u8]) {
  require not bytes.has('\n')

  claim not unquoted(bytes).0.has('\n') and not unquoted(bytes).1.has('\n')

  if bytes.size > 0 { unquoting_adds_no_line_feed(bytes[1..]) }
  if bytes.size > 1 { unquoting_adds_no_line_feed(bytes[2..]) }
}

pub proof fn one_line_has_no_stray_quote(line: [u8], separator: Separator) {
  require not line.has('\n')

  claim not has_stray_quote(line, separator)
  decreases line.size

  if line.size > 0 { unquoting_adds_no_line_feed(line[1..]) }
  if first_cell(line, separator).1 is some(rest) { one_line_has_no_stray_quote(rest, separator) }
}

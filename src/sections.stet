// Sorts a sales file's rows into a section for each product, as the bytes arrive. It keeps where
// the rows are and a hash of them, and not the rows themselves.
part proofs/sections

import ./digests { Digest, Hasher }
import ./rows
import ./sales_file { has_bad_row, is_acceptable, products_in, rows_of, section_in }

pub type RowLimit = Int where it >= 1

// `column` is the name of the column that has the product.
pub data Format { column: List<u8>, separator: rows.Separator, max_row_bytes: RowLimit }

pub data Span { start: Size, end: Size }

// What the forecasting command is given for one product: the header, and then the product's rows.
pub type Section {
  pub readonly product: List<u8>,
  pub readonly spans: List<Span>,
  hasher: Hasher,
  is_queued: Bool = false,
}

pub spec fn Section.text(self) -> [u8] { @hasher.text }

fn Section.new(product: [u8], header: [u8]) -> Section {
  var section = Section { product, spans: [], hasher: Hasher.new() }
  section.add(header, 0)
  section
}

fn Section.add(edit self, row: [u8], start: Size) {
  @hasher.add(row)
  end = start + row.size
  if edit @spans.last() is some(last) and last.end == start {
    last.end = end
  } else {
    @spans.push(Span { start, end })
  }
}

pub fn Section.digest(self) -> Digest {
  claim result == digests.digest_of(@text())

  @hasher.digest()
}

// There's one section for each product in these rows, and it has just the text that it should.
pub spec fn are_sections_in(found: [Section], all: [[u8]], format: Format) -> Bool {
  products = products_in(all, format)
  found.size == products.size and every at, section in found {
    section.product == products[at]
      and section.product.size > 0
      and section.text() == section_in(all, section.product, format)
  }
}

pub table Flaw   | message: LogLine {
  no_header      | "the file is empty"
  no_column      | "the header has no product column (see --column and --separator)"
  no_rows        | "the file has a header, but no product rows"
  cr_endings     | "its rows end in CR alone, and have to end in LF or CR LF"
  no_product     | "it names no product"
  unclosed_quote | "the file ends inside quotes"
  stray_quote    | "a quoted cell spans lines and has text after it, so a quote may be a stray one"
  too_long       | "it's longer than --max-row-bytes, perhaps because a quote isn't closed"
}

// Rows are counted from 1, which is the header.
pub data BadRow { number: Int, flaw: Flaw }

pub BadRow is Shown {
  fn text(self) -> LogLine { "row {@number}: {@flaw.message}" }
}

type Header { row: List<u8>, product_column: Size }

pub type Index {
  pub readonly format: Format,
  pub readonly sections: List<Section> = [],
  positions: Map<List<u8>, Size> = Map(),
  // The position of the latest row's section, which is likely to get more rows.
  growing: Size? = none,
  // The positions of the sections that another product's row has followed, oldest first.
  completed: Deque<Size> = Deque(),
  header: Header? = none,
  finder: rows.RowFinder,
  row_number: Int = 1,
  row_start: Size = 0,
  unfinished_row: List<u8> = [],
  product_buffer: List<u8> = [],
  // Reading goes on after a bad row where it can, since an upload may yet rewrite that row.
  first_bad_row: BadRow? = none,
  is_stuck: Bool = false,
  // The bytes that it has been given, and the rows that it has sorted.
  pub readonly file: ProofOnly<List<u8>> = proof_only([]),
  rows: ProofOnly<List<List<u8>>> = proof_only([]),
}

// Whether it has the right sections for its bytes, or else is right to have found a bad row.
pub spec fn Index.is_up_to_date(self) -> Bool {
  if @first_bad_row is not none { return is_spoiled(@file, @format) }
  parts = sales_file.split(@file, @format.separator)
  @is_in_order()
    and @rows == parts.whole_rows
    and @unfinished_row == parts.rest
    and @unfinished_row.size <= @format.max_row_bytes
    and @finder.row == parts.rest
    and @finder.is_header == (@rows.size == 0)
    and @finder.separator == @format.separator
}

pub fn Index.new(format: Format) -> Index {
  claim result.format == format and result.file == [] and result.is_up_to_date()

  Index { format, finder: rows.RowFinder.new(format.separator) }
}

// Reads the file's next bytes.
pub fn Index.add(edit self, bytes: [u8]) {
  claim @format == old @format
  claim if (old self).is_up_to_date() { @is_up_to_date() }
  claim @file == old @file + bytes

  var rest = bytes
  while not rest.is_empty() and not @is_stuck {
    invariant if (old self).is_up_to_date() { @is_up_to_date() }

    end = @finder.find_end(rest)
    piece = rest[..(end else rest.size)]
    rest = rest[piece.size..]
    proof row_goes_on(@file, piece, @format.separator)
    proof row_ends(@file, piece, @format.separator)
    proof stays_spoiled(@file, piece, @format)
    if @unfinished_row.size + piece.size > @format.max_row_bytes {
      @give_up(:too_long)
    } else if end is not none and @unfinished_row.is_empty() {
      @add_row(piece, is_one_line: @finder.ended_at_first_line)
    } else {
      @unfinished_row.extend(piece)
      if end is not none { @add_row(replace(edit @unfinished_row, [])) }
    }

    @file = proof_only(@file + piece)
  }

  // Bytes are left over only if it's stuck, and they can't mend the file.
  proof stays_spoiled(@file, rest, @format)
  @file = proof_only(@file + rest)
}

// Returns the position of a section that looks complete, and that has had rows added since it was
// last returned.
pub fn Index.next_completed(edit self) -> Size? {
  claim result is none or result != @growing

  while @completed.pop_front() is some(position) {
    @sections[position].is_queued = false

    // One that's growing again will be queued again when it stops.
    if position != @growing { return position }
  }

  none
}

// Returns the sections of a file that has been read to its end, in the order of their first rows.
pub fn Index.finish(take self) -> List<Section> {
  claim if (old self).is_up_to_date() { succeeds == is_acceptable(old @file, old @format) }

  claim if succeeds and (old self).is_up_to_date() {
    are_sections_in(result, rows_of(old @file, old @format.separator), old @format)
  }

  if @finder.is_inside_quotes() { @give_up(:unclosed_quote) }
  if not @unfinished_row.is_empty() { @add_row(replace(edit @unfinished_row, [])) }
  if @first_bad_row is some(bad_row) { fail bad_row }
  header = @header else fail BadRow { number: @row_number, flaw: :no_header }
  if @sections.is_empty() {
    // A file whose rows end in CR alone reads as one long header.
    has_cr = rows.without_line_ending(header.row).has('\r')
    fail BadRow { number: 1, flaw: if has_cr { :cr_endings } else { :no_rows } }
  }

  take @sections
}

// Looking for a stray quote is slow, so it's left out for a row that's known to be one line.
fn Index.add_row(edit self, row: [u8], is_one_line: Bool = false) {
  proved require if is_one_line { row.last() == '\n' and not row[..row.size - 1].has('\n') }

  claim @rows == old @rows + [row] and @file == old @file and @format == old @format
  claim identical(@finder, old @finder)
  claim if old @first_bad_row is not none { @first_bad_row is not none }
  claim if (old self).is_in_order() and row.size <= @format.max_row_bytes {
    if has_bad_row(@rows, @format) {
      @first_bad_row is not none
    } else {
      @is_in_order() and @unfinished_row == old @unfinished_row
    }
  }

  if is_one_line {
    proof rows.one_line_has_no_stray_quote(
      rows.line_of(if @header is none { rows.without_mark(row) } else { row }),
      @format.separator,
    )
  } else if rows.is_misquoted(row, @header is none, @format.separator) {
    @note(:stray_quote)
  }

  if @header is some(header) {
    has_cell = rows.read_cell(row, header.product_column, @format.separator, edit @product_buffer)
    if has_cell and not @product_buffer.is_empty() {
      @add_to_section(row)
    } else if not rows.without_line_ending(row).is_empty() {
      @note(:no_product)
    }
  } else if rows.find_column(row, @format.column, @format.separator) is some(product_column) {
    @header = Header { row, product_column }
  } else {
    @give_up(:no_column)
  }

  @rows = proof_only(@rows + [row])
  @row_number += 1
  @row_start += row.size
}

// Adds a row to the section of the product in `product_buffer`.
fn Index.add_to_section(edit self, row: [u8]) {
  claim identical(self, Index {
    ..old self,
    sections: @sections,
    positions: @positions,
    growing: @growing,
    completed: @completed,
  })

  claim if (old self).is_in_order()
      and @rows.size > 0
      and @product_buffer.size > 0
      and sales_file.product_of(row, @rows[0], @format) == @product_buffer {
    @has_positions() and are_sections_in(@sections, @rows + [row], @format)
  }

  proof new_product_has_no_rows(@rows, @product_buffer, @format)
  position = if @growing is some(latest) and @sections[latest].product == @product_buffer {
    latest
  } else {
    @complete_growing()
    @find_or_start_section()
  }

  @sections[position].add(row, @row_start)
  @growing = position
}

fn Index.complete_growing(edit self) {
  position = @growing else return
  if not replace(edit @sections[position].is_queued, true) { @completed.push_back(position) }
}

fn Index.find_or_start_section(edit self) -> Size {
  if @positions.get(@product_buffer) is some(position) { return position }
  header = @header else panic("the header comes before any product's row")
  @positions[@product_buffer] = @sections.size
  @sections.push(Section.new(@product_buffer, header.row))
  @sections.size - 1
}

fn Index.note(edit self, flaw: Flaw) {
  if @first_bad_row is none { @first_bad_row = BadRow { number: @row_number, flaw } }
}

fn Index.give_up(edit self, flaw: Flaw) {
  @note(flaw)
  @is_stuck = true
  @unfinished_row.clear()
}

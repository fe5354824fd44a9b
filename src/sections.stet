// Sorts a sales file's rows into a section for each product, as the bytes arrive. It keeps where
// the rows are and a hash of them, and not the rows themselves.
import ./digests { Digest, Hasher }
import ./rows

pub type RowLimit = Int where it >= 1

// `column` is the name of the column that has the product.
pub data Format { column: List<u8>, separator: rows.Separator, max_row_bytes: RowLimit }

pub data Span { start: Size, end: Size }

// What the forecasting command is given for one product: the header, and then the product's rows.
pub type Section {
  pub readonly product: List<u8>,
  pub readonly spans: List<Span>,
  hasher: Hasher,
  is_queued: Bool = false,
}

pub spec fn Section.text(self) -> [u8] { @hasher.text }

fn Section.new(product: [u8], header: [u8]) -> Section {
  var section = Section { product, spans: [], hasher: Hasher.new() }
  section.add(header, 0)
  section
}

fn Section.add(edit self, row: [u8], start: Size) {
  @hasher.add(row)
  end = start + row.size
  if edit @spans.last() is some(last) and last.end == start {
    last.end = end
  } else {
    @spans.push(Span { start, end })
  }
}

pub fn Section.digest(self) -> Digest {
  claim result == digests.digest_of(@text())

  @hasher.digest()
}

pub table Flaw   | message: LogLine {
  no_header      | "the file is empty"
  no_column      | "the header has no product column (see --column and --separator)"
  no_product     | "it names no product"
  unclosed_quote | "the file ends inside quotes"
  too_long       | "it's longer than --max-row-bytes, perhaps because a quote isn't closed"
}

// Rows are counted from 1, which is the header.
pub data BadRow { number: Int, flaw: Flaw }

pub BadRow is Shown {
  fn text(self) -> LogLine { "row {@number}: {@flaw.message}" }
}

type Header { row: List<u8>, product_column: Size }

pub type Index {
  format: Format,
  pub readonly sections: List<Section> = [],
  positions: Map<List<u8>, Size> = Map(),
  // The position of the latest row's section, which is likely to get more rows.
  growing: Size? = none,
  // The positions of the sections that another product's row has followed, oldest first.
  completed: Deque<Size> = Deque(),
  header: Header? = none,
  finder: rows.RowFinder,
  row_number: Int = 1,
  row_start: Size = 0,
  unfinished_row: List<u8> = [],
  product_buffer: List<u8> = [],
  // Reading goes on after a bad row where it can, since an upload may yet rewrite that row.
  first_bad_row: BadRow? = none,
  is_stuck: Bool = false,
}

pub fn Index.new(format: Format) -> Index {
  Index { format, finder: rows.RowFinder.new(format.separator) }
}

// Reads the file's next bytes.
pub fn Index.add(edit self, bytes: [u8]) {
  var rest = bytes
  while not rest.is_empty() and not @is_stuck {
    end = @finder.find_end(rest)
    piece = rest[..(end else rest.size)]
    rest = rest[piece.size..]
    if @unfinished_row.size + piece.size > @format.max_row_bytes {
      @give_up(:too_long)
    } else if end is not none and @unfinished_row.is_empty() {
      @add_row(piece)
    } else {
      @unfinished_row.extend(piece)
      if end is not none { @add_row(replace(edit @unfinished_row, [])) }
    }
  }
}

// Returns the position of a section that looks complete, and that has had rows added since it was
// last returned.
pub fn Index.next_completed(edit self) -> Size? {
  claim result is none or result != @growing

  while @completed.pop_front() is some(position) {
    @sections[position].is_queued = false

    // One that's growing again will be queued again when it stops.
    if position != @growing { return position }
  }

  none
}

// Returns the sections of a file that has been read to its end, in the order of their first rows.
pub fn Index.finish(take self) -> List<Section> {
  if @finder.is_inside_quotes() { @give_up(:unclosed_quote) }
  if not @unfinished_row.is_empty() { @add_row(replace(edit @unfinished_row, [])) }
  if @header is none { @note(:no_header) }
  if @first_bad_row is some(bad_row) { fail bad_row }
  take @sections
}

fn Index.add_row(edit self, row: [u8]) {
  if @header is some(header) {
    has_cell = rows.read_cell(row, header.product_column, @format.separator, edit @product_buffer)
    if has_cell and not @product_buffer.is_empty() {
      @add_to_section(row)
    } else if not rows.without_line_ending(row).is_empty() {
      @note(:no_product)
    }
  } else if rows.find_column(row, @format.column, @format.separator) is some(product_column) {
    @header = Header { row, product_column }
  } else {
    @give_up(:no_column)
  }

  @row_number += 1
  @row_start += row.size
}

// Adds a row to the section of the product in `product_buffer`.
fn Index.add_to_section(edit self, row: [u8]) {
  position = if @growing is some(latest) and @sections[latest].product == @product_buffer {
    latest
  } else {
    @complete_growing()
    @find_or_start_section()
  }

  @sections[position].add(row, @row_start)
  @growing = position
}

fn Index.complete_growing(edit self) {
  position = @growing else return
  if not replace(edit @sections[position].is_queued, true) { @completed.push_back(position) }
}

fn Index.find_or_start_section(edit self) -> Size {
  if @positions.get(@product_buffer) is some(position) { return position }
  header = @header else panic("the header comes before any product's row")
  @positions[@product_buffer] = @sections.size
  @sections.push(Section.new(@product_buffer, header.row))
  @sections.size - 1
}

fn Index.note(edit self, flaw: Flaw) {
  if @first_bad_row is none { @first_bad_row = BadRow { number: @row_number, flaw } }
}

fn Index.give_up(edit self, flaw: Flaw) {
  @note(flaw)
  @is_stuck = true
  @unfinished_row.clear()
}

// What an Index holds partway through a file, and why.
part of sections

// It has found no fault in its whole rows, and has their sections.
spec fn Index.is_in_order(self) -> Bool {
  @first_bad_row is none
    and not @is_stuck
    and not has_bad_row(@rows, @format)
    and @has_header_of(@rows)
    and @has_positions()
    and are_sections_in(@sections, @rows, @format)
}

spec fn Index.has_header_of(self, all: [[u8]]) -> Bool {
  match @header {
    some(header) => all.first() == header.row
      and sales_file.product_column(header.row, @format) == header.product_column
    none => all.size == 0
  }
}

spec fn Index.has_positions(self) -> Bool {
  (every at, section in @sections { @positions.get(section.product) == at })
    and every product, at in @positions { at < @sections.size and @sections[at].product == product }
}

// Nothing that may follow these bytes would make the file acceptable.
spec fn is_spoiled(file: [u8], format: Format) -> Bool {
  parts = sales_file.split(file, format.separator)
  has_bad_row(parts.whole_rows, format) or parts.rest.size > format.max_row_bytes
}

proof fn stays_spoiled(file: [u8], more: [u8], format: Format) {
  claim if is_spoiled(file, format) { is_spoiled(file + more, format) }

  if more.size > 0 { stays_spoiled(file, more[..more.size - 1], format) }
}

proof fn row_goes_on(file: [u8], more: [u8], separator: rows.Separator) {
  spec before = sales_file.split(file, separator)
  claim if rows.place_in(before.rest + more, before.whole_rows.size == 0, separator) is not none {
    sales_file.split(file + more, separator)
      == sales_file.Split { whole_rows: before.whole_rows, rest: before.rest + more }
  }

  if more.size > 0 { row_goes_on(file, more[..more.size - 1], separator) }
}

proof fn row_ends(file: [u8], more: [u8], separator: rows.Separator) {
  spec before = sales_file.split(file, separator)
  claim if more.size > 0
      and rows.is_whole_row(before.rest + more, before.whole_rows.size == 0, separator) {
    sales_file.split(file + more, separator)
      == sales_file.Split { whole_rows: before.whole_rows + [before.rest + more], rest: [] }
  }

  if more.size > 0 { row_goes_on(file, more[..more.size - 1], separator) }
}

proof fn new_product_has_no_rows(all: [[u8]], product: [u8], format: Format) {
  claim if all.size > 0 and product.size > 0 and not products_in(all, format).has(product) {
    section_in(all, product, format) == all[0]
  }

  if all.size > 1 {
    new_product_has_no_rows(all[..all.size - 1], product, format)
  }
}

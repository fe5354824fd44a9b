// What processing a whole file from scratch means, stated slowly and plainly for claims to use.
import ./rows {
  Separator, cell_of, column_of, has_stray_quote, is_bare_row, is_whole_row, line_of, without_mark,
}
import ./sections { Format }

pub spec data Split { whole_rows: [[u8]], rest: [u8] }

pub spec fn split(file: [u8], separator: Separator) -> Split {
  byte = file.last() else return Split { whole_rows: [], rest: [] }
  before = split(file[..file.size - 1], separator)
  row = before.rest + [byte]
  if is_whole_row(row, before.whole_rows.size == 0, separator) {
    Split { whole_rows: before.whole_rows + [row], rest: [] }
  } else {
    Split { whole_rows: before.whole_rows, rest: row }
  }
}

// The header comes first, and the last row needs no line ending.
pub spec fn rows_of(file: [u8], separator: Separator) -> [[u8]] {
  parts = split(file, separator)
  if parts.rest.size == 0 { parts.whole_rows } else { parts.whole_rows + [parts.rest] }
}

pub spec fn product_column(header: [u8], format: Format) -> Int? {
  column_of(line_of(without_mark(header)), format.column, format.separator)
}

// This is empty if the row names no product.
pub spec fn product_of(row: [u8], header: [u8], format: Format) -> [u8] {
  column = product_column(header, format) else return []
  cell_of(line_of(row), column, format.separator) else []
}

// The products that the rows name, in the order of their first rows.
pub spec fn products_in(all: [[u8]], format: Format) -> [[u8]] {
  claim every product in result { result.count_of(product) == 1 }

  if all.size <= 1 { return [] }
  earlier = products_in(all[..all.size - 1], format)
  product = product_of(all[all.size - 1], all[0], format)
  if product.size == 0 or earlier.has(product) { earlier } else { earlier + [product] }
}

// The header, and then all of the product's rows in their order.
pub spec fn section_in(all: [[u8]], product: [u8], format: Format) -> [u8] {
  if all.size <= 1 { return all.first() else [] }
  earlier = section_in(all[..all.size - 1], product, format)
  row = all[all.size - 1]
  if product_of(row, all[0], format) == product { earlier + row } else { earlier }
}

// Whether a row is too long or has a stray quote, the header lacks the column, or a row that isn't
// blank has no product.
pub spec fn has_bad_row(all: [[u8]], format: Format) -> Bool {
  row = all.last() else return false
  if row.size > format.max_row_bytes or has_bad_row(all[..all.size - 1], format) { return true }
  line = line_of(if all.size == 1 { without_mark(row) } else { row })
  if has_stray_quote(line, format.separator) { return true }
  if all.size == 1 { return product_column(row, format) is none }
  line.size > 0 and product_of(row, all[0], format).size == 0
}

pub spec fn is_acceptable(file: [u8], format: Format) -> Bool {
  parts = split(file, format.separator)
  all = rows_of(file, format.separator)
  products_in(all, format).size > 0
    and not has_bad_row(all, format)
    and is_bare_row(parts.rest, parts.whole_rows.size == 0, format.separator)
}

// Splitting a file neither loses a byte nor repeats one.
pub proof fn rows_make_up_the_file(file: [u8], separator: Separator) {
  claim rows_of(file, separator).flat_map(row => row) == file

  if file.size > 0 { rows_make_up_the_file(file[..file.size - 1], separator) }
}

// In a file that's accepted, every row that isn't blank is in the section of a product that's
// listed.
pub proof fn no_row_is_lost(all: [[u8]], at: Int, format: Format) {
  require not has_bad_row(all, format), 0 < at < all.size, line_of(all[at]).size > 0

  spec product = product_of(all[at], all[0], format)
  claim products_in(all, format).count_of(product) == 1
  claim (section_in(all[..at], product, format) + all[at]).is_prefix_of(
    section_in(all, product, format)
  )

  if at < all.size - 1 { no_row_is_lost(all[..all.size - 1], at, format) }
}

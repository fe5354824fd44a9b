import csv

// Returns the whole rows in a text that arrives in pieces of this size.
fn split(text: [u8], piece_size: Size) -> List<Text> {
  require piece_size > 0

  var finder = RowFinder.new(','), found = List<Text>(), row = List<u8>()
  for piece in text.chunks(piece_size) {
    var rest = piece
    while finder.find_end(rest) is some(size) {
      found.push(concat([row, rest[..size]]).utf8_lossy())
      row.clear()
      rest = rest[size..]
    }

    row.extend(rest)
  }

  found
}

fn cell(row: [u8], column: Size) -> Text? {
  var text = List<u8>()
  if read_cell(row, column, ',', edit text) { text.utf8_lossy() } else { none }
}

test "a line break inside quotes doesn't end a row" {
  expect split("a,\"b\n\"\"\nc\"\r\nd\nunfinished", each(1..30)) == ["a,\"b\n\"\"\nc\"\r\n", "d\n"]
}

test "a quote in the middle of a cell is ordinary text" {
  expect split("table 36\" wide,1\nsofa,2\n", each(1..30)) == ["table 36\" wide,1\n", "sofa,2\n"]
  expect cell("table 36\" wide,1\n", 0) == "table 36\" wide"
}

expect cell("a,\"b,\"\"c\"\"\"\r\n", 1) == "b,\"c\""
expect cell("a,\n", 1) == ""
expect cell("a,b\n", 2) is none

expect find_column("\u{feff}\"product\",week\r\n", "product", ',') == 0
expect find_column("week;product\r\n", "product", ';') == 1
expect find_column("week,products\n", "product", ',') is none

table Symbol | text: Str {
  letter     | "a"
  comma      | ","
  quote      | "\""
  line_feed  | "\n"
  carriage   | "\r"
}

type PieceSize = Int where 1 <= it <= 40

test "reads what the csv library writes" (
  pairs: List<(List<Symbol>, List<Symbol>)>,
  line_ending: csv.LineEnding,
  piece_size: PieceSize,
) {
  written = pairs.map(((a, b)) => [a, b].map(symbols => symbols.map(s => s.text).join("")))
  var writer = csv.Writer.for_programs(',', line_ending: line_ending)
  for cells in written { writer.write_row(cells) }

  found = split(writer.take_text(), piece_size)
  expect found.map(row => [0, 1, 2].filter_map(column => cell(row, column))) == written
}

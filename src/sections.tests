import codec
import sha256

fn new_index() -> Index {
  Index.new(Format { column: "product".bytes, separator: ',', max_row_bytes: 30 })
}

// Returns each product with its section's text, for a file that arrives in pieces of this size.
fn split(file: [u8], piece_size: Size = 1000) -> List<(Text, Text)> {
  require piece_size > 0

  var index = new_index()
  for piece in file.chunks(piece_size) { index.add(piece) }
  index.finish().map(section => {
    text = section.spans.flat_map(span => copy file[span.start..span.end])
    expect section.digest() == codec.hex(sha256.sha256(text))
    (section.product.utf8_lossy(), text.utf8_lossy())
  })
}

test "a late row joins its product's section" {
  expect split("week,product\n1,bed\n1,sofa\n\n2,\"bed\"", each(1..40))
    == [("bed", "week,product\n1,bed\n2,\"bed\""), ("sofa", "week,product\n1,sofa\n")]
}

test "a quoted first cell is still quoted after a byte-order mark" {
  header = "\u{feff}\"{each("note,", "a\nb")}\",product,units\n"
  expect split("{header}\"x\",bed,1\ny,sofa,2\n", each(1..60))
    == [("bed", "{header}\"x\",bed,1\n"), ("sofa", "{header}y,sofa,2\n")]
}

test "rows that follow each other share a span" {
  var index = new_index()
  index.add("product\nbed\nsofa\nsofa\nsofa\n")
  expect index.sections[1].spans == [Span { start: 0, end: 8 }, Span { start: 12, end: 27 }]
}

expect split("product{each("", "\n", "\r\n", "\n\n\r\n")}") fails BadRow {
  number: 1,
  flaw: :no_rows,
}

expect split("") fails BadRow { number: 1, flaw: :no_header }
expect split("item\nbed\n") fails BadRow { number: 1, flaw: :no_column }
expect split("week,product\n1,bed\n2\n3,\n") fails BadRow { number: 3, flaw: :no_product }
expect split("week,product\n1,\n") fails BadRow { number: 2, flaw: :no_product }
expect split("product\nbed\n\"so\nfa\n") fails BadRow { number: 3, flaw: :unclosed_quote }

test "only a separator or the row's end may follow a quoted cell that spans lines" {
  (cell, piece_size) = (each("\"a\nb\"", "\"\n\"\"\""), each(1, 7, 100))
  expect split("product,n\nbed,{cell}{each("", "\n", "\r\n", ",\"c\"d\n")}", piece_size).size == 1

  after = each(" ", "x\n", "\rx\n", "\r\r\n", " ,c\n")
  expect split("product,n\nbed,1\nbed,\"c\",{cell}{after}", piece_size) fails BadRow {
    number: 3,
    flaw: :stray_quote,
  }

  header = "{each("", "\u{feff}")}{cell}x,product\n"
  expect split("{header}1,bed\n", piece_size) fails BadRow { number: 1, flaw: :stray_quote }
}

test "the limit on a row doesn't depend on how it arrives" {
  piece_size = each(1..50)
  expect split("product\n{"x".repeat(29)}\n", piece_size).size == 1
  expect split("product\n{"x".repeat(30)}\n", piece_size) fails BadRow {
    number: 2,
    flaw: :too_long,
  }
}

table Line   | text: Str                 | product: Str {
  bed        | "1,bed\n"                 | "bed"
  quoted_bed | "\"a,\nb\",\"bed\",3\r\n" | "bed"
  beds       | "36\",beds\n"             | "beds"
  sofa       | ",sofa,bed\r\n"           | "sofa"
  blank      | "\r\n"                    | ""
}

type PieceSize = Int where 1 <= it <= 100

test "a section is the header and all of its product's rows" (
  lines: List<Line>,
  piece_size: PieceSize,
) {
  header = "note,product\n"
  var expected = Map<Text, Text>()
  for line in lines {
    if line is not :blank { expected.get_or_insert(line.product, header).add(line.text) }
  }

  file = header + lines.map(line => line.text).join("")
  if expected.is_empty() {
    expect split(file, piece_size) fails BadRow { flaw: :no_rows, .. }
  } else {
    expect split(file, piece_size) == expected.map((product, text) => (copy product, copy text))
  }
}

table Ending | text: Str {
  lf         | "\n"
  cr_lf      | "\r\n"
  cr_cr_lf   | "\r\r\n"
  cr         | "\r"
}

test "however its rows end, a file gives all of its products or is refused" {
  ending = each(Ending.all)
  header =
    each("product,n", "n,product,n", "\u{feff}\"product\",n", "product,\"a\rb\"", "product,n\r,n")
  products: List<Text> = each(["a"], ["a", "b"])
  lines = [header] + products.map(product => "{product},{product},1")
  file = lines.join(ending.text) + each("", ending.text, "\n", "{ending.text}\n\n")
  found = split(file, each(1, 5, 1000)) catch BadRow(_) {
    expect ending is :cr
    return
  }

  expect found.map(((product, _)) => copy product) == products
}

test "any bytes give the same answer however they arrive" (body: List<u8>, piece_size: PieceSize) {
  file = concat(["product\n", body])
  expect (split(file, piece_size) catch e { [("", "{e}")] })
    == (split(file, file.size) catch e { [("", "{e}")] })
}

fn Index.completed_after(edit self, bytes: [u8]) -> List<Text> {
  @add(bytes)
  var products = List<Text>()
  while @next_completed() is some(position) {
    products.push(@sections[position].product.utf8_lossy())
  }

  products
}

test "a section is complete when a whole row of another product follows it" {
  var index = new_index()
  expect index.completed_after("product\nbed\nbe") == []
  expect index.completed_after("d\nsofa\n") == ["bed"]
  expect index.completed_after("desk\nbed\ndesk\nbed\n") == ["sofa", "desk"]
  expect index.completed_after("sofa\n") == ["bed"]
}

test "a bad row doesn't hold up the sections after it" {
  var index = new_index()
  expect index.completed_after("product,units\n,1\nbed,2\nsofa,3\n") == ["bed"]
}

// What a careless writer may put in a row's last cell. None ends in a quote, as those can pair with
// a stray one to make valid CSV.
table Note   | text: Str         | opens_quote: Bool {
  empty      | ""                | false
  inch_mark  | "36\" wide"       | false
  half_quote | "\"L\" shape"     | false
  two_cells  | "\"L\" x,\"a\" b" | false
  stray      | "\"king"          | true
  late_stray | "\"L\" x,\"king"  | true
}

test "whatever quotes its notes have, each line goes to its own product or the file is refused" (
  first: Note,
  others: List<Note>,
  is_cr_lf: Bool,
  piece_size: PieceSize,
) {
  ending = if is_cr_lf { "\r\n" } else { "\n" }
  notes = [first] + others
  lines = List.filled_by(notes.size, at => "item{at},{notes[at].text}{ending}")
  header = "product,note{ending}"
  var index = Index.new(Format { column: "product".bytes, separator: ',', max_row_bytes: 1 << 20 })
  for piece in (header + lines.join("")).bytes.chunks(piece_size) { index.add(piece) }

  found = index.finish() catch BadRow(bad) {
    expect notes.find_where(note => note.opens_quote) == bad.number - 2
    return
  }

  expect found.map(section => section.digest())
    == lines.map(line => codec.hex(sha256.sha256(header + line)))
}

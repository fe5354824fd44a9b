import system { FakeLog }

with Log = FakeLog.new()

// Returns what's logged when sofa's command writes these bytes, a few at a time.
fn logged(bytes: [u8], chunk_size: Int = 1000) -> List<Text> {
  var errors = ErrorStream.new("sofa")
  for chunk in bytes.chunks(chunk_size) { errors.add(chunk) }
  errors.finish()
  Log.lines.map(line => copy (line.strip_prefix(`"sofa": `) else panic("no product in {line}")))
}

expect logged("") == []
expect logged("a\n\nb", each(1, 2, 9)) == ["a", "", "b"]
expect logged(`{"path": "C:\été"}`, 1) == [`{"path": "C:\été"}`]
expect logged(['a', '\r', 0x1b, 0xff, '\n']) == [`a\x0d\x1b\x{ff}`]

test "only a line over 4,096 bytes is split, and not within a character" {
  full = "x".repeat(4096)
  (written, expected) = each(
    ("{full}\n{full}", [copy full, copy full]),
    ("{full}y\n", [copy full, "y"]),
    ("{full[1..]}é", [copy full[1..], "é"]),
  )

  expect logged(written, each(1, 4096, 4097, 9000)) == expected
}

type Lengths = List<u16> where it.size <= 6

test "however lines are cut into chunks, each is logged in order" (lengths: Lengths, size: u16) {
  lines = lengths.map(length => "{length}".pad_end(Int(length) % 10_000, 'x'))
  pieces = lines.flat_map(line => line.bytes.chunks(4096).map(piece => piece.utf8_lossy()))
  expect logged(lines.join("\n"), Int(size) + 1) == pieces
}

test "the last 65,536 bytes are kept as they were written" {
  written = List.filled_by(each(0, 1, 65_535, 65_536, 65_537, 200_000), at => u8(at % 251))
  var errors = ErrorStream.new("sofa")
  for chunk in written.chunks(each(1000, 70_000)) { errors.add(chunk) }
  errors.finish()
  expect errors.tail == written.last_items(65_536)
}

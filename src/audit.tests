import system { FakeDisk }

with Fs, Disk, FileInfo, FileControl = FakeDisk.new()

// Returns a file of three and a half blocks, and its audit.
fn set_up() -> (io.File, Audit) {
  file = io.open_to_write("upload")
  var audit = Audit.new(4)
  for piece in "abcdefghijklmn".bytes.chunks(each(1, 3, 4, 9)) {
    file.add(piece)
    audit.add(piece)
  }

  (file, audit)
}

test "a file that has only grown passes" {
  var (file, audit) = set_up()
  file.add("more")
  expect audit.check_end(file) and audit.check_some(file, 100)
}

test "a file that has been cut short fails at once" {
  var (file, audit) = set_up()
  file.resize(each(0..14))
  expect not audit.check_end(file)
}

test "any rewritten byte is found in one round, wherever the last round stopped" {
  var (file, audit) = set_up()
  expect audit.check_end(file) and audit.check_some(file, each(0..=4))

  file.write_at(each(0..14), "?")
  expect not (audit.check_end(file) and audit.check_some(file, 2) and audit.check_some(file, 2))
}

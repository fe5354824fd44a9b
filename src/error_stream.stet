// Passes what one run writes on standard error to the log, in whole lines that name its product,
// and keeps the end of it.
import system

// A longer line is split, so that one with no end can't fill the memory.
const max_line_bytes = 4096

const max_tail_bytes = 65_536

pub type ErrorStream {
  product: Text,
  // The start of a line whose end hasn't come.
  line: List<u8> = [],
  pub readonly tail: List<u8> = [],
}

pub fn ErrorStream.new(take product: Text) -> ErrorStream { ErrorStream { product } }

pub fn ErrorStream.add(edit self, bytes: [u8]) {
  claim @tail == (old @tail + bytes).last_items(65_536)
  claim @line.size <= 4096

  @tail.extend(bytes)
  if @tail.size > max_tail_bytes { @tail.remove_range(0, @tail.size - max_tail_bytes) }

  @line.extend(bytes)
  var rest = @line[..]
  loop {
    if rest.first_items(max_line_bytes + 1).find('\n') is some(end) {
      @log(rest[..end])
      rest = rest[end + 1..]
    } else if rest.size > max_line_bytes {
      piece = rest[..max_line_bytes].trim_partial_char()
      @log(piece)
      rest = rest[piece.size..]
    } else {
      break
    }
  }

  @line = copy rest
}

// Call this once the run has ended.
pub fn ErrorStream.finish(edit self) {
  if not @line.is_empty() { @log(@line) }
}

// It's escaped as one text, since a line that began with JSON would have its brace escaped too.
fn ErrorStream.log(self, line: [u8]) {
  Log.line(system.unquoted_line("{quoted_line(@product)}: {system.decode_file_name(line)}"))
}

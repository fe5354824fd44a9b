// Follows a growing upload, and starts the command on the sections that look complete. All of this
// is guesswork: a wrong guess wastes a run, and can't change what's published.
import file_details
import io
import ./audit { Audit }
import ./chunks { FileChanged, chunk_bytes }
import ./pool as pools { Pool }
import ./sections { Format, Index }
import ./versions { Version }

// In a file that isn't grouped by product, every row completes a section. This keeps such a file
// from filling the disk with results that are out of date at once.
const max_early_runs = 3

// After this many chunks, the watcher gets a turn to look for the final file.
const chunks_per_turn = 64

// Earlier bytes are reread at this pace, which leaves most of the disk's time to the upload.
const audit_interval = 1s
const chunks_per_audit = 32

pub type Upload {
  file: io.File,
  version: Version,
  index: Index,
  audit: Audit,
  next_audit: MonotonicTime,
  // How often each product has been started, by its section's position.
  early_runs: Map<Size, Int> = Map(),
}

pub fn Upload.open(path: Path, format: Format) -> Upload {
  file = file_details.open_regular_file(path)
  version = versions.of_file(file)
  Upload {
    file,
    version,
    index: Index.new(format),
    audit: Audit.new(chunk_bytes),
    next_audit: Clock.monotonic(),
  }
}

pub fn Upload.is_same_file(self, other: Version) -> Bool { @version.is_same_file(other) }

// Reads what has arrived, and starts what it can. Returns whether there's more to read right away.
// Fails with `FileChanged` if what was read earlier has changed, and then the Upload is of no use.
pub fn Upload.advance(edit self, edit pool: Pool) -> Bool {
  @check_for_rewrites()

  var has_more = true
  for _ in 0..chunks_per_turn {
    has_more = @read_chunk()
    if not has_more { break }
    pool.poll()
  }

  @start_completed(edit pool)
  has_more
}

fn Upload.check_for_rewrites(edit self) {
  latest = versions.of_file(@file)
  if latest != @version {
    @version = latest
    if not @audit.check_end(@file) { fail FileChanged {} }
  }

  if Clock.monotonic() >= @next_audit {
    if not @audit.check_some(@file, chunks_per_audit) { fail FileChanged {} }
    @next_audit = Clock.monotonic() + audit_interval
  }
}

// Returns false once it has read all that had arrived at the start of this turn.
fn Upload.read_chunk(edit self) -> Bool {
  unread = Size.of(@version.size - @audit.size) else fail FileChanged {}
  chunk = @file.read_exact(@audit.size, min(unread, chunk_bytes)) else fail FileChanged {}

  // An uploader may reserve the whole size first, or write out of order. The gaps read as zeros.
  arrived = chunk[..chunk.find_or_end(0)]
  @index.add(arrived)
  @audit.add(arrived)
  arrived.size == chunk_bytes
}

fn Upload.start_completed(edit self, edit pool: Pool) {
  while pool.has_room() and @index.next_completed() is some(position) {
    edit run_count = @early_runs.get_or_insert(position, 0)
    section = @index.sections[position]
    if run_count < max_early_runs and pool.start_if_needed(@file, section) {
      run_count += 1
      Log.line("{section.product.utf8_lossy()}: started early")
    }
  }
}

// Turns the final file into published results. Nothing that was seen of the upload is trusted here:
// the file is read from its start, and a result is used only if its key is one of this file's.
import io
import ./names
import ./pool as pools { Pool, FileChanged, chunk_bytes }
import ./sections { Format, Index, Section }
import ./store { Entry }

pub data CommandsFailed { count: Int }

pub CommandsFailed is Shown {
  fn text(self) -> LogLine { "the command failed for {@count} of the products" }
}

pub fn publish(file: io.File, format: Format, edit pool: Pool) {
  confirmed = read_sections(file, format, edit pool)
  run_count = run_missing(file, confirmed, edit pool)

  entries = confirmed.map(section => {
    Entry { name: names.result_name(section.product), key: pool.key(section) }
  })

  pool.store.write_draft(entries)
  pool.store.publish_draft()
  Log.line("published {entries.size} results: {entries.size - run_count} reused, {run_count} run")
  pool.store.remove_results_except(entries)
}

fn read_sections(file: io.File, format: Format, edit pool: Pool) -> List<Section> {
  var index = Index.new(format)
  size = file.size()
  for at in 0..size by chunk_bytes {
    index.add(file.read_exact(at, min(size - at, chunk_bytes)) else fail FileChanged {})
    pool.poll()
  }

  index.finish()
}

// Runs the sections that have no result, and returns how many those were. One failure doesn't stop
// the others, since a corrected file will reuse their results.
fn run_missing(file: io.File, confirmed: [Section], edit pool: Pool) -> Int {
  var next = 0, run_count = 0, failure_count = 0
  loop {
    while pool.has_room() and confirmed.get(next) is some(section) {
      if pool.start_if_needed(file, section) { run_count += 1 }
      next += 1
    }

    if pool.is_idle() { break }
    pool.wait()
    pool.poll()
    failure_count += pool.collect().size
  }

  if failure_count > 0 { fail CommandsFailed { count: failure_count } }
  run_count
}

// Has the final name held, and looks for the signs of that.
import server/scenarios { HostProcess, wait }
import ./machine { files_in }
import ./stand_ins { from_scratch }
import ./uploads { deliver, half_file, old_file, write_in_place }
import ./watchers { published, start_watching }

// How often a watcher has said that the name is held.
pub fn hold_count(process: HostProcess) -> Int { process.stderr().count("is held") }

// Returns a watcher that has published a file, and then seen a copy over it die partway.
pub fn watch_a_copy_die() -> HostProcess {
  process = start_watching()
  deliver(old_file)
  wait(3m)
  write_in_place(half_file)
  wait(1s)
  expect process.stderr().contains("written in place") and published() == from_scratch(old_file)
  process
}

// Starts a watcher, which has to say that the name is held and leave the old results.
pub fn start_on_held_name(options: Str = "--jobs 2") -> HostProcess {
  process = start_watching(options)
  wait(5m)
  expect published() == from_scratch(old_file) and files_in("out/finished").size == 3
  expect hold_count(process) == 1 and process.stderr().contains("rename it back")
  process
}

// Starts and stops watchers, and reads what they publish.
import server/scenarios {
  CommandResult, HostProcess, power_loss, read_file, run_command, start_command, wait,
}
import ./machine { files_in }
import ./stand_ins { summing }
import ./uploads { deliver, old_file }

pub const places = "--file in/sales.csv --out out"

pub fn run_once(options: Str = "", command: Str = "forecast") -> CommandResult {
  run_command("{places} --once {options} {command}")
}

// Starts a watcher, and gives it time to look around.
pub fn start_watching(options: Str = "--jobs 2", command: Str = "forecast") -> HostProcess {
  process = start_command("{places} {options} {command}")
  wait(1s)
  process
}

// The ways that a watcher is made to end.
pub type Shutdown = stop | kill | power_cut

pub fn do_nothing() {}

// A file that the test has open has to be closed `before_power_cut`, since it can't be afterward.
pub fn stop(process: HostProcess, shutdown: Shutdown = :stop, before_power_cut: fn() = do_nothing) {
  process.signal(if shutdown is :stop { :term } else { :kill })
  expect process.wait_for_exit(10s) is not none
  if shutdown is :power_cut {
    before_power_cut()
    power_loss()
  }
}

pub fn published() -> List<(Text, Text)> { files_in("out/published") }

pub fn manifest_names() -> List<Text> {
  (read_file("out/published/MANIFEST") else "").lines().map(line => copy line[66..])
}

// Expects just these files beside MANIFEST, which names them in this order.
pub fn expect_files(files: [(Text, Text)]) {
  expect published() == files.sorted() and manifest_names() == files.map(((name, _)) => copy name)
}

pub fn publish_old_sums() {
  deliver(old_file)
  expect run_once("--jobs 1", summing).exit_code == 0
}

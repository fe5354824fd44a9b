// Looks at the simulated machine, and acts on it from outside the watcher.
import file_details
import io
import sim
import system
import server/scenarios { main_host, write_file }

pub fn on_machine(action: fn() fails io.Error) {
  main_host().run_function(() => action() catch e { panic("{e}") })
}

// Returns the name and the text of each file in a folder.
pub fn files_in(folder: Str) -> List<(Text, Text)> {
  found = main_host().edit_disk(disk => {
    disk.files.filter_map((path, contents) => {
      (copy try path.strip_prefix("{folder}/"), contents.utf8_lossy())
    })
  })

  found.filter(((name, _)) => name is not ".keep" | "MANIFEST").sorted()
}

pub fn install(path: Str, contents: Str) {
  write_file(path, contents)
  on_machine(() => file_details.chmod(system.any_path(path), 0o755))
}

// Makes the link, or replaces it in one step.
pub fn point(link: Path, target: Path) {
  on_machine(() => {
    file_details.make_symlink(target, "new-link")
    io.rename("new-link", link, durable: false)
  })
}

// `is_last` marks the highest operation that's tried. The test has to see that this one came after
// the work that it's about, or else some were left out.
pub data Trial<T> { result: T, has_acted: Bool, is_last: Bool }

// Runs the test once for each of the next `count` file operations, with `act` just before that one.
// It doesn't act if `work` ends first.
pub fn at_each_file_operation<T>(
  count: Int,
  work: concurrent fn() -> T,
  act: concurrent fn(),
) -> Trial<T> {
  operation = each(1..=count)
  (result, acted) = sim.pause_at_file_operation(operation, 1m, work, _ => act())
  Trial { result, has_acted: acted is not none, is_last: operation == count }
}

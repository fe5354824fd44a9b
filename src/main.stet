// headstart --file FILE --out FOLDER [OPTIONS] PROGRAM [ARGUMENTS]
import cli
import cores
import exec
import io
import sockets
import tasks
import ./command_files { Definition }
import ./final
import ./hold
import ./inbox { Inbox }
import ./names
import ./pool { Pool }
import ./recipe { Recipe }
import ./saved_holds { SavedHolds }
import ./sections
import ./store { Store }
import ./tries { TryLimit }
import ./versions
import ./watcher { Watcher }

// Each of these has one caller, whose own claims say when it may be called.
claim never uses Store.write_draft except [final.publish]
claim never uses Store.publish_draft except [final.publish]
claim never uses Store.remove_results_except except [final.publish]
claim never uses Store.keep_result except [pool.Pool.collect]
claim never uses Store.save_failure except [final.run_missing]
claim never uses SavedHolds.release except [hold.Hold.save]
claim never uses hold.Hold.announce except [hold.Hold.save]
claim never uses SavedHolds.add except [hold.Hold.save]
claim never uses exec.start except [pool.Pool.start_if_needed]
claim never uses Pool.stop_except except [final.run_missing]
claim never uses Pool.stop_all except [Pool.reload_recipe, Watcher.shut_down]

// A path may come to lead to another watcher's folder, so once the output folder has been taken,
// files are changed only through what's open.
claim never uses files except [
  files.read,
  store.open,
  exec.start,
  io.File.add,
  io.File.close,
  io.Folder.create_new,
  io.Folder.make_folders,
  io.Folder.open_to_write,
  io.Folder.remove,
  io.Folder.remove_tree,
  io.Folder.rename,
  io.Folder.save,
  io.Folder.swap,
  io.Folder.sync,
  io.Folder.sync_tree,
]

// A hold starts or ends only at the start, on a report, or on a look at what has the name.
claim never uses hold.Hold.load except [Inbox.watch]
claim never uses hold.Hold.set except [Inbox.watch, Inbox.handle_change, Inbox.update_hold]
claim never uses Inbox.handle_change except [Inbox.read_changes]

// Runs PROGRAM on each product's rows of a CSV file while it's still being uploaded, and publishes
// the results that the final file confirms.
data Options {
  file: cli.File,  // the name that the file has once it's complete
  out: cli.File,   // a new or empty folder. The results go in FOLDER/published
  // what follows the product in a result's name (default: .out)
  ending: cli.AnyText = cli.AnyText(".out"),
  partial: NamePattern?,  // its name while it's uploaded, where * is any text (default: FILE.part)
  column: Text = "product",  // the column that names the product
  separator: SeparatorText = ",",  // the character between cells
  jobs: pool.JobLimit?,  // how many commands run at once (default: one for each core)
  time_limit: Positive?,  // a command that's still running after this long is stopped, and fails
  tries: TryLimit = 1,  // how many of a product's runs for the final file fail before it's given up
  allow_failures: Count = 0,  // publish a file even if up to this many products are given up
  // a longer row is taken for a quote that isn't closed
  max_row_bytes: sections.RowLimit = 64 << 20,
  depends: List<cli.File>,  // a file that PROGRAM reads, so that a change to it reruns everything
  once: Bool,               // exit when a final file has been published or refused
  program: cli.Setting,     // reads one product's rows on standard input, and prints a result
  arguments: cli.Rest,
}

Options is cli.Cli {
  file as "--file FILE"
  out as "--out FOLDER"
  ending as "--ending TEXT"
  partial as "--partial NAME"
  column as "--column NAME"
  separator as "--separator CHARACTER"
  time_limit as "--time-limit SECONDS"
  depends as "--depends FILE"
  program as "PROGRAM"
  arguments as "ARGUMENTS"
}

type Positive = Int where it >= 1
type Count = Int where it >= 0

type NamePattern = Text
  where not it.has('/'), "is a name in the same folder as --file, with no slash"

type SeparatorText = Text
  where it.size == 1 and it[0] is not '"' | '\n' | '\r', "has to be one ASCII character, such as ;"

fn Options.format(self) -> sections.Format {
  sections.Format { column: @column.bytes, separator: @separator[0], max_row_bytes: @max_row_bytes }
}

// Something that the operator has to put right before a watcher can start. It has the whole
// line, since a path would be quoted if it began one.
data Mistake { line: LogLine }

fn Options.checked_ending(self) -> names.Ending {
  names.Ending.of(@ending.text()) else fail Mistake {
    line: "headstart: --ending takes up to 20 ASCII letters, digits, dots, dashes and underscores",
  }
}

fn Options.check_paths(self) {
  file = @file.path()
  if io.is_within(file, @out.path()) {
    fail Mistake { line: "headstart: --file can't be inside --out" }
  }

  if io.stat(file)?.kind == :folder { fail Mistake { line: "headstart: {file} is a folder" } }
}

fn Options.checked_command(self) -> Definition {
  program = @program.setting()
  if exec.which(program) is none { fail Mistake { line: "headstart: can't run {program}" } }

  dependencies = @depends.map(dependency => dependency.path())
  for path in dependencies {
    if versions.at(path) is none { fail Mistake { line: "headstart: {path} isn't a file" } }
  }

  Definition { program, arguments: @arguments.settings(), dependencies }
}

// Says which files' edits will be noticed. A script that isn't found is a mistake, unless some
// --depends may stand for it.
fn list_files(definition: Definition) {
  for name in definition.found_files() { Log.line("following edits to {name}") }
  Log.line("anything else needs --depends, or an edit to it leaves the old results in use")
  unfound = definition.unfound_scripts()
  for word in unfound { Log.line("{word} looks like a script, but finds no file") }
  if not unfound.is_empty() and definition.dependencies.is_empty() {
    fail Mistake { line: "headstart: give each script that the command uses with --depends FILE" }
  }
}

fn take_output_folder(options: Options) -> (Store, store.Locks) {
  store.open(options.out.path()) catch io.Error(e) {
    match e.reason {
      :busy => fail Mistake { line: "headstart: another headstart is using {options.out}" }
      :not_empty => fail Mistake { line: "headstart: {options.out} has other files in it" }
      else => fail e
    }
  }
}

fn start_watcher(
  options: Options,
  ending: names.Ending,
  take definition: Definition,
  take results: Store,
) -> Watcher {
  // This comes before the slow work, so that a writer is found while it still has the file open.
  arrivals = Inbox.watch(options.file.setting(), options.partial, results)
  command = Recipe.read(definition)

  time_limit = options.time_limit.map(seconds => Duration.from_seconds(seconds)) else forever
  commands = Pool.new(results, command, options.jobs else cores.count(), time_limit)
  tolerance = final.Tolerance { tries: options.tries, failures: options.allow_failures }
  Watcher.new(arrivals, commands, options.format(), tolerance, ending)
}

fn run(options: Options) -> u8 {
  ending = options.checked_ending()
  options.check_paths()
  definition = options.checked_command()
  list_files(definition)

  (results, _locks) = take_output_folder(options)
  var watching = start_watcher(options, ending, definition, results)
  Log.line("watching for {options.file}")
  exit_code = watch(edit watching, options.once) catch e {
    watching.shut_down()
    fail e
  }

  watching.shut_down()
  exit_code
}

fn watch(edit watching: Watcher, is_once: Bool) -> u8 {
  loop {
    event = watching.next_event()
    if is_once {
      return match event {
        :settled(:published) => 0
        :settled(:published_with_failures) => 3
        :settled(:refused) | :commands_paused => 1
      }
    }

    if event is :commands_paused { Log.line("no command will be started for {pool.pause}") }
  }
}

fn main() -> u8 {
  options = cli.read<Options>("headstart") catch e { return cli.report(e) }

  // A signal cancels the work, which then needs long enough to stop its commands.
  (exit_code, received) = sockets.until_signal([:int, :term, :hup], pool.grace * 3, () => {
    run(options) catch e {
      match e {
        Mistake(mistake) => io.report(2, mistake.line)
        else => if tasks.is_canceled() { 1 } else { io.report(1, "headstart: {e}") }
      }
    }
  })

  if received is some(signal) { Signals.exit_with_signal(signal) }
  exit_code
}

// Runs the forecasting command on sections, a few at a time, and keeps the results of those that
// succeed.
import children { Children }
import exec
import io
import system
import tasks
import ./chunks { FileChanged, chunk_bytes }
import ./digests
import ./error_stream { ErrorStream }
import ./hashed_file { HashedFile }
import ./recipe { Recipe }
import ./sections { Section }
import ./store { Key, Store }

// How long a command has to clean up, between SIGTERM and SIGKILL.
pub const grace = 3s

// A command that writes to one of its own files would be restarted without end. So once changes to
// those have cost runs this many times in a row, each such change is followed by a pause.
const losses_before_pause = 3
pub const pause = 1m

// The output passes through this program, because a command that wrote straight to a full disk
// might not notice, and would exit with 0.
type Job { product: Text, output: io.File, errors: ErrorStream, write_error: io.Error? = none }

type Exit { key: Key, result: exec.RunResult }

// A run that gave no result.
pub data Failure {
  key: Key,
  // A line with the reason, and then the end of what the run wrote on standard error.
  report: List<u8>,
  // It isn't if the command couldn't be started or its result couldn't be saved, since that says
  // nothing about the product.
  is_publishable: Bool,
}

pub type JobLimit = Int where it >= 1

pub type Pool {
  pub readonly store: Store,
  pub readonly recipe: Recipe,
  max_running: JobLimit,
  time_limit: Duration,
  commands: Children<Key>,
  jobs: Map<Key, Job> = Map(),
  exits: List<Exit> = [],
  // How many changes to the recipe have cost runs since a result was last kept.
  loss_count: Int = 0,
  // No command starts until `collect` finds that this time has come.
  paused_until: MonotonicTime? = none,
}
  claim @jobs.size <= @max_running

pub fn Pool.new(
  take results: Store,
  take command: Recipe,
  max_running: JobLimit,
  time_limit: Duration,
) -> Pool {
  Pool { store: results, recipe: command, max_running, time_limit, commands: Children<Key>.new(0) }
}

pub fn Pool.key(self, section: Section) -> Key { @recipe.key(section.digest()) }
pub fn Pool.has_room(self) -> Bool { @jobs.size < @max_running and @paused_until is none }
pub fn Pool.is_idle(self) -> Bool { @jobs.is_empty() }

pub fn Pool.running_keys(self) -> Set<Key> { Set.of(@jobs.keys()) }

// Starts stopping the commands whose results aren't wanted. They keep their places until they end.
pub fn Pool.stop_except(edit self, wanted: Set<Key>) {
  claim before Children<Key>.stop(_, key) { not wanted.has(key) }

  for key, _ in @jobs {
    if not wanted.has(key) { @commands.stop(key) }
  }
}

// Starts the command on a section of this file, unless its result is finished or on its way.
// Returns whether it did.
pub fn Pool.start_if_needed(edit self, file: io.File, section: Section) -> Bool {
  require @has_room()

  // A section that has a finished result is never run again.
  claim before exec.start(_, _) { Store.has_result(key: old @key(section)) returned false }
  claim before exec.start(_, _) { Pool.prepare_files returned _ }

  // The command reads a file that was just written, and those bytes are the ones that its key
  // names.
  claim before exec.start(command, options) {
    command == old @recipe.command()
      and last HashedFile.close(input) returned _
      and input.name() == (old @store).name_of_input(old @key(section))
      and options.input == :file((old @store).locate_input(old @key(section)), :read)
      and old @recipe.key_for(input.written()) == old @key(section)
  }

  claim before Children<Key>.add(_, key, _, timeout, _) {
    key == old @key(section) and timeout == old @time_limit
  }

  // Any other section is started.
  claim if succeeds {
    if result {
      exec.start called
    } else {
      (old @jobs).has(old @key(section)) or Store.has_result returned true
    }
  }

  // Its output will go to the file that was made for that key.
  claim if succeeds and result {
    any Pool.prepare_files(_, _, _, key) returned output {
      key == old @key(section) and @jobs.get(key) is some(job) and job.output.name == output.name
    }
  }

  key = @key(section)
  if @jobs.has(key) or @store.has_result(key) { return false }
  output = @prepare_files(file, section, key) catch e {
    @store.remove_scratch_files(key)
    fail e
  }

  options = exec.Start {
    input: :file(@store.locate_input(key), :read),
    output: :pipe,
    error: :pipe,
    // Whatever the command starts ends with it, after a little time to exit by itself.
    group: :tree(grace),
  }

  started = exec.start(@recipe.command(), options)
  if not @commands.add(key, started, @time_limit, exec.StopOptions { grace }) {
    panic("a key that has no job has no command")
  }

  product = section.product.utf8_lossy()
  @jobs[key] = Job { product, output, errors: ErrorStream.new(product) }
  true
}

// Writes the command's input, and returns an empty file for its output. The command gets a copy of
// its section, which the upload can't change, and the copy is checked against the section's digest.
// That's what makes it safe to reuse any result by its key.
fn Pool.prepare_files(edit self, file: io.File, section: Section, key: Key) -> io.File {
  claim if succeeds {
    Store.create_output(_, key) returned _ and result.name == @store.name_of_output(key)
  }

  claim if succeeds {
    last HashedFile.close(input) returned _
      and input.name() == @store.name_of_input(key)
      and digests.digest_of(input.written()) == section.digest()
  }

  var input = @store.create_input(key), buffer = List<u8>()
  for span in section.spans {
    for at in span.start..span.end by chunk_bytes {
      bytes = file.read_exact(at, min(span.end - at, chunk_bytes)) else fail FileChanged {}
      buffer.extend(bytes)
      if buffer.size >= chunk_bytes {
        input.add(buffer)
        buffer.clear()
        @poll()
      }
    }
  }

  input.add(buffer)
  if input.close() != section.digest() { fail FileChanged {} }
  @store.create_output(key)
}

// Saves what the commands print, until one ends or `other` returns. Call `collect` next.
pub fn Pool.wait_or<E>(edit self, other: fn() fails E) {
  tasks.cancel_when_with(edit self, other, (edit pool) => pool.wait())
  if tasks.is_canceled() { fail NoAnswer {} }
}

fn Pool.wait(edit self) {
  while @exits.is_empty() {
    @commands.wait()
    @handle_events()
    if not tasks.yield_now() { return }
  }
}

// Call this during long work, so that no command stalls on a full pipe. It fails if the task has
// been canceled, or if the output folder has been lost.
pub fn Pool.poll(edit self) {
  tasks.limit_waits(0s, () => @commands.wait())
  @handle_events()
  if not tasks.yield_now() { fail NoAnswer {} }
  @store.check_path()
}

fn Pool.handle_events(edit self) {
  // Each piece of output and each exit is filed under the key that it was reported for.
  claim before Pool.save_output(_, key, bytes) {
    last Children<Key>.next returned some(:output(from, printed))
      and from == key
      and printed == bytes
  }

  claim every exit in @exits {
    (old @exits).has(exit)
      or any Children<Key>.next(_) returned event { event == :exited(exit.key, exit.result) }
  }

  // None is dropped.
  claim every Children<Key>.next(_) returned event {
    if event is some(:exited(key, run)) { @exits.has(Exit { key, result: run }) }
  }

  claim after Children<Key>.next(_) returned some(:output(key, bytes)) {
    Pool.save_output(key: key, bytes: bytes) called
  }

  while @commands.next() is some(event) {
    match take event {
      :output(key, bytes) => @save_output(key, bytes)
      :error(key, bytes) => @jobs[key].errors.add(bytes)
      :exited(key, result) => {
        @jobs[key].errors.finish()
        @exits.push(Exit { key, result })
      }
      :writable(_) => panic("a command's input is a file")
    }
  }
}

fn Pool.save_output(edit self, key: Key, bytes: [u8]) {
  // The bytes reach this key's file, or else its job is marked, and no mark is ever taken off.
  claim before io.File.add(file, added) {
    file.name == (old @jobs)[key].output.name and added == bytes
  }

  claim io.File.add returned _ or @jobs[key].write_error is not none
  claim every other, job in old @jobs {
    job.write_error is none or @jobs[other].write_error is not none
  }

  edit job = @jobs.get(key) else panic("every command has a job")
  job.output.add(bytes) catch e {
    job.write_error = e
    @commands.stop(key)
  }
}

// Keeps the results of the commands that have succeeded, and returns the runs that failed. It fails
// and keeps nothing if the output folder has been lost, or if the recipe has changed, since nobody
// then knows which one they ran. Every wait is followed by this, so it's also where a pause ends.
pub fn Pool.collect(edit self) -> List<Failure> {
  claim before Store.keep_result(_, _) {
    Recipe.check returned _ and last why_unusable returned none
  }

  // What's kept under a key is the output of that key's own command, which ended well.
  claim before Store.keep_result(_, key) {
    (any exit in old @exits { exit.key == key and (old self).is_usable(exit) })
      and last io.File.close(file) returned _
      and file.name == (old @jobs)[key].output.name
  }

  // No good result is dropped, and no failure goes unreported.
  claim if succeeds {
    every exit in old @exits {
      if (old self).is_usable(exit) {
        Store.keep_result(key: exit.key) returned _
      } else {
        result.any(failure => failure.key == exit.key)
      }
    }
  }

  @store.check_path()
  @recipe.check()
  @end_pause_if_due()

  var failed = List<Failure>()
  for exit in replace(edit @exits, []) {
    Job { product, output, errors, write_error } =
      @jobs.swap_remove(exit.key) else panic("every command has a job")
    if why_unusable(exit.result, write_error) is some(reason) {
      Log.line("{product}: {reason}")
      failed.push(Failure {
        key: exit.key,
        report: concat(["{reason}\n", errors.tail]),
        is_publishable: write_error is none
          and exit.result.status is not :not_runnable | :failed(_),
      })
    } else {
      output.close()
      @store.keep_result(exit.key)
      @loss_count = 0
      Log.line("{product}: finished")
    }

    @store.remove_scratch_files(exit.key)
  }

  failed
}

spec fn has_succeeded(run: exec.RunResult) -> Bool { run.status is :exited(0) and run.complete }

spec fn Pool.is_usable(self, exit: Exit) -> Bool {
  has_succeeded(exit.result) and @jobs.get(exit.key) is some(job) and job.write_error is none
}

fn why_unusable(run: exec.RunResult, write_error: io.Error?) -> LogLine? {
  claim (result is none) == (has_succeeded(run) and write_error is none)

  if write_error is some(e) { return "its result couldn't be saved: {e}" }
  match run.status {
    :exited(0) if run.complete => none
    :exited(0) => "the command left a process running, so its output may be incomplete"
    :exited(code) => "the command exited with {code}"
    :killed(signal) => "the command was killed by signal {signal}"
    :timed_out => "the command ran over its time limit"
    :canceled | :too_large => "stopped"
    :needs_terminal => "the command needed the terminal"
    :not_runnable => "the command isn't a program (a script needs a #! line)"
    :failed(e) => "the command couldn't be run: {e}"
  }
}

// Throws away the work in progress, and goes on with the recipe as it is now. Returns whether
// that has begun a pause.
pub fn Pool.reload_recipe(edit self) -> Bool {
  costs_runs = not @is_idle()
  @stop_all()
  for key, _ in @jobs { @store.remove_scratch_files(key) }
  @jobs.clear()
  @exits.clear()
  @recipe = Recipe.read(copy @recipe.definition)

  if not costs_runs { return false }
  @loss_count += 1
  if @loss_count < losses_before_pause { return false }
  @paused_until = Clock.monotonic() + pause
  true
}

fn Pool.end_pause_if_due(edit self) {
  if @paused_until is some(time) and Clock.monotonic() >= time { @paused_until = none }
}

// Gives the commands their time to clean up, even in a canceled task. `Children.stop_all` would
// drop what they write on standard error meanwhile.
pub fn Pool.stop_all(edit self) {
  tasks.uncanceled(forever, () => {
    for key, _ in @jobs { @commands.stop(key) }
    while not @commands.is_empty() {
      @commands.wait()
      @handle_events()
    }
  })
}

// A model of the whole run, with uploads, edits, failures, holds and restarts all at once.
import io
import server/scenarios { HostProcess, read_file, remove_file, wait, write_file }
import ../main { with_machine }
import ./helpers/machine { on_machine }
import ./helpers/stand_ins { CommandFile, Run, Work, from_scratch, recorded_runs, recording }
import ./helpers/uploads {
  chmod_final, finish_upload, header, partial, rename_away_and_back, upload_more, write_in_place,
}
import ./helpers/watchers { Shutdown, published, start_watching, stop }

table Row | text: Str {
  bed     | "bed,1\n"
  bed_two | "bed,2\n"
  cot     | "cot,3\n"
  sofa    | "sofa,4\n"
}

type Step =
  | append(Row, Row)
  | append_in_halves(Row)
  | rewrite(position: u8, Row)
  | cut_to(position: u8)
  | start_again
  | pause(seconds: u8)
  | let_commands_end
  | restart_watcher(Shutdown)
  | edit_command(CommandFile, is_original: Bool)
  | outage(is_on: Bool)
  | copy_dies
  | release
  | chmod_final
  | finish
  | finish_and_go_on

type Steps = List<Step> where it.size <= 30

fn text_of(rows: [Row]) -> Text { header + rows.map(row => row.text).join("") }

fn overwrite_upload(rows: [Row]) {
  on_machine(() => {
    file = io.open_to_write(partial)
    file.write_at(0, text_of(rows))
    file.resize(text_of(rows).size)
  })
}

// A time in which the watcher may give up the work that's under way, apart from what's `spared`.
// A publication may take finished work too, but only what was begun by its file's `arrival`.
data Loss { from: Moment, to: Moment, spared: List<Work> = [], arrival: Moment? = none }

fn Loss.excuses(self, earlier: Run, later: Run) -> Bool {
  was_finished = earlier.ended is some(end) and end < @from
  earlier.started <= @to
    and @from <= later.started
    and not @spared.has(earlier.work)
    and (not was_finished or (@arrival is some(time) and earlier.started <= time))
}

const time_to_notice_edit = 1.5s

// An uploader and an operator, and what they can expect, worked out without the program's code.
type World {
  watcher: HostProcess,
  options: Text,
  allows_failure: Bool,
  rows: List<Row> = [],
  command_files: List<Text> = List.filled(CommandFile.all.size, "version 1"),
  has_outage: Bool = false,
  // The file that has the final name.
  final: Text? = none,
  arrival: Moment? = none,
  is_held: Bool = false,
  // The results of the published sections, one of which may have a failure in its place.
  published: List<(Text, Text)> = [],
  has_failure: Bool = false,
  manifest: Text? = none,
  losses: List<Loss> = [],
  edits: List<Moment> = [],
}

fn World.new(allows_failure: Bool) -> World {
  for file in CommandFile.all { write_file(file.path, "version 1") }
  upload_more(header)
  tolerance = if allows_failure { "--tries 2 --allow-failures 1" } else { "" }
  options = "{tolerance} --jobs 2 --depends model"
  World { watcher: start_watching(options, recording), options, allows_failure }
}

// What the command, as it is now, makes of the final file.
fn World.right_results(self) -> List<(Text, Text)> {
  from_scratch(@final else header)
    .map(((name, text)) => { (copy name, "{@command_files.join(" ")} {text}") })
}

fn World.final_work(self) -> List<Work> { @right_results().map(((_, work)) => copy work) }

// The watcher takes up to `delay` to notice, and a run that has only just ended may be lost too.
fn World.may_interrupt(edit self, delay: Duration, spared: List<Work> = []) {
  @losses.push(Loss { from: Clock.now() - 50ms, to: Clock.now() + delay, spared })
}

// A file that's refused, or that has just the published results, may cost nothing.
fn World.see_change(edit self) {
  @arrival = Clock.now()
  if @publishable() is some(results) and results != @published {
    @may_interrupt(500ms, spared: @final_work())
  }
}

fn World.see_arrival(edit self) {
  @is_held = false
  @see_change()
}

fn World.finish_upload(edit self) {
  finish_upload()
  @final = text_of(@rows)
  @see_arrival()
  @rows.clear()
  upload_more(header)
}

fn World.restart_watcher(edit self, shutdown: Shutdown) {
  if shutdown is :power_cut {
    on_machine(() => io.sync_all(["in", partial, "in/sales.csv"]))
  }

  @may_interrupt(200ms)
  stop(@watcher, shutdown)
  @watcher = start_watching(@options, recording)
}

fn World.act(edit self, step: Step) {
  match step {
    :append(first, second) => {
      upload_more(first.text + second.text)
      @rows.extend([first, second])
    }
    :append_in_halves(row) => {
      upload_more(row.text[..2])
      wait(2s)
      upload_more(row.text[2..])
      @rows.push(row)
    }
    :rewrite(position, row) => if not @rows.is_empty() {
      @rows[Int(position) % @rows.size] = row
      overwrite_upload(@rows)
    }
    :cut_to(position) => {
      @rows.truncate(Int(position) % (@rows.size + 1))
      overwrite_upload(@rows)
    }
    :start_again => {
      remove_file(partial)
      upload_more(text_of(@rows))
    }
    :pause(seconds) => wait(1s * Int(seconds % 30))
    :let_commands_end => wait(45s)
    :restart_watcher(shutdown) => @restart_watcher(shutdown)
    :edit_command(file, is_original) => {
      @may_interrupt(time_to_notice_edit)
      @edits.push(Clock.now())
      @command_files[Int(file)] = if is_original { "version 1" } else { "version 2" }
      write_file(file.path, @command_files[Int(file)])
    }
    :outage(is_on) => {
      @has_outage = is_on
      on_machine(() => if is_on { io.save("outage", "") } else { io.remove("outage") })
    }
    :copy_dies => {
      copied = text_of(@rows) + "desk,5\n"
      write_in_place(copied)
      (@final, @is_held) = (copied, true)
    }
    :release => if @final is not none {
      rename_away_and_back()
      @see_arrival()
    }
    :chmod_final => if @final is not none {
      chmod_final()
      @see_change()
    }
    :finish | :finish_and_go_on => @finish_upload()
  }
}

// Only the final file is ever published, and only if it has a product and its name isn't held.
fn World.publishable(self) -> List<(Text, Text)>? {
  if @final_work().is_empty() or @is_held { none } else { @right_results() }
}

fn World.look_at_results(edit self, since: Moment, allowed: List<(Text, Text)>?) {
  manifest = read_file("out/published/MANIFEST")
  if manifest != @manifest {
    expect allowed is not none
    @manifest = manifest
    if replace(edit @published, allowed else []) != @published {
      spared = @published.map(((_, work)) => copy work)
      @losses.push(Loss { from: since, to: Clock.now(), spared, arrival: @arrival })
    }

    @has_failure = manifest?.contains("sofa.err") == true
    if @has_failure {
      sofa = @published.last() else panic("a failure has a section")
      expect @allows_failure and @published.size > 1
      expect recorded_runs().count(run => run.work == sofa.1 and run.has_failed) >= 2
    }
  }

  expect published() == @published.map(((name, text)) => {
    if @has_failure and name == "sofa.out" {
      ("sofa.err", "the command exited with 3\n")
    } else {
      (copy name, copy text)
    }
  })
}

// The third edit that costs runs, and each later one, keeps commands from starting for a minute.
fn World.longest_pause(self) -> Duration {
  if @edits.size < 3 { return 0s }
  max(@edits[@edits.size - 1] + time_to_notice_edit + 1m - Clock.now(), 0s)
}

fn World.take_step(edit self, step: Step) {
  (start, allowed_before) = (Clock.now(), @publishable())
  @act(step)

  // A file that had passed its last check just before this step may still be on its way out.
  wait(50ms)
  @look_at_results(start, allowed_before)

  wait(if step is :finish { 90s + @longest_pause() } else { 150ms })
  @look_at_results(start, @publishable())
  if step is :finish and @publishable() is some(results) {
    may_fail = @has_outage and @final_work().any(work => work.contains("SOFA"))
    if not may_fail or (@allows_failure and results.size > 1) { expect @published == results }
    if not may_fail { expect not @has_failure }
  }
}

// A run that starts just after an edit reads the new files, though the watcher may have started it
// for the old ones. No watcher could prevent that, and it stops the run once it notices.
fn World.was_overtaken(self, run: Run) -> Bool {
  run.ended is none and @edits.any(time => time <= run.started <= time + time_to_notice_edit)
}

fn World.expect_no_needless_run(self) {
  counted = recorded_runs().filter(run => not @was_overtaken(run))
  for _, repeats in counted.group_by(run => copy run.work) {
    for at in 1..repeats.size {
      (earlier, later) = (repeats[at - 1], repeats[at])
      expect earlier.has_failed or @losses.any(loss => loss.excuses(earlier, later))
    }
  }
}

fn play(steps: [Step], allows_failure: Bool = false) {
  with_machine(() => {
    var world = World.new(allows_failure)
    for step in steps + [:outage(false), :finish] { world.take_step(step) }
    world.expect_no_needless_run()
  })
}

test "an edit that's undone just as a run starts leaves no wrong result" with scenarios {
  play([
    :append_in_halves(:sofa),
    :finish,
    :release,
    :edit_command(:model, false),
    :edit_command(:model, true),
  ])
}

test "a copy that starts as the last file's results go out isn't published" with scenarios {
  play([
    :copy_dies,
    :finish_and_go_on,
    :edit_command(:program, false),
    :edit_command(:model, false),
    :start_again,
    :copy_dies,
  ])
}

test "whatever happens, just finished files are published, and no work is done twice" (
  has_earlier_file: Bool,
  steps: Steps,
) with scenarios {
  set_time_limit(120s)
  play(if has_earlier_file { [Step.finish] + steps } else { steps })
}

const publish_a_failure: List<Step> = [:outage(true), :append(:sofa, :bed), :finish]

test "a published failure outlasts a kill and a power cut while it's tried again" with scenarios {
  restarts: List<Step> = [:release, :restart_watcher(:kill), :restart_watcher(:power_cut)]
  play(publish_a_failure + restarts, allows_failure: true)
}

test "whatever happens after a failure is published, each product has its own result or failure" (
  steps: Steps,
) with scenarios {
  set_time_limit(120s)
  play(publish_a_failure + steps, allows_failure: true)
}

// Random steps seldom have an older file published in the middle of an upload.
test "a late publication of the last file never has the next upload's work done twice"
    with scenarios {
  was_refused = each(false, true)
  last_file: List<Step> = [:outage(was_refused), :append(:sofa, :bed), :finish, :outage(false)]
  edits: List<Step> = if was_refused { [] } else { [:edit_command(each(CommandFile.all), false)] }
  next_upload: List<Step> = [:append(:cot, :bed_two), :let_commands_end]
  retry: List<Step> = [:restart_watcher(each(Shutdown.all)), :let_commands_end, :let_commands_end]
  play(last_file + edits + next_upload + retry + [:start_again])
}

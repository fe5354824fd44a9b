// A file that was written under the final name isn't published until it's released.
import file_details
import io
import server/scenarios { power_loss, remove_file, start_command, wait, write_file }
import ../main { with_machine }
import ./helpers/actions { Action, FinalName, Writer }
import ./helpers/held_names { hold_count, start_on_held_name, watch_a_copy_die }
import ./helpers/machine { at_each_file_operation, on_machine }
import ./helpers/stand_ins { from_scratch, quick, runs }
import ./helpers/uploads {
  deliver, finish_upload, half_file, header, new_file, old_file, partial, rename_away_and_back,
  upload_more, write_in_place,
}
import ./helpers/watchers { Shutdown, places, published, run_once, start_watching, stop }

test "a file that's written under the final name waits to be renamed" with scenarios {
  with_machine(() => {
    process = start_watching()
    on_machine(() => io.open_to_write("in/sales.csv").add("{header}bed,1\nsofa,2"))
    wait(5m)
    expect published() == [] and runs() == [] and process.stderr().contains("written in place")

    on_machine(() => io.rename("in/sales.csv", partial))
    finish_upload()
    wait(2m)
    expect published().size == 2
  })
}

test "a hold outlasts a stop, a kill and a power cut" with scenarios {
  with_machine(() => {
    stop(watch_a_copy_die())
    stop(start_on_held_name(), :kill)
    _ = start_on_held_name()
    power_loss()
    _ = start_on_held_name()
  })
}

test "a hold outlasts a write that no watcher saw" with scenarios {
  with_machine(() => {
    stop(watch_a_copy_die(), :kill)
    upload_more("00\n", "in/sales.csv")
    _ = start_on_held_name()
  })
}

test "an upload to a held name is started early, and its rename ends the hold" with scenarios {
  with_machine(() => {
    stop(watch_a_copy_die())
    process = start_on_held_name()
    upload_more(new_file)
    wait(2m)
    expect runs() == ["bed,1\n", "bed,10\n", "desk,3\n", "sofa,2\n", "sofa,200\n"]

    finish_upload()
    wait(2m)
    expect published() == from_scratch(new_file) and runs().size == 6
    stop(process)
    again = run_once()
    expect again.exit_code == 0 and not again.stderr.contains("held")
  })
}

test "--once waits on a held name until it's released" with scenarios {
  with_machine(() => {
    stop(watch_a_copy_die())
    process = start_on_held_name("--once")
    expect process.exit_code() is none
    rename_away_and_back()
    expect process.wait_for_exit(5m) == 0
    expect published()
      == [("bed.out", "PRODUCT,UNITS\nBED,10\n"), ("sofa.out", "PRODUCT,UNITS\nSOFA,2")]
  })
}

test "a hold outlasts a replacement that no watcher saw" with scenarios {
  with_machine(() => {
    stop(watch_a_copy_die())
    remove_file("in/sales.csv")
    deliver(new_file)
    _ = start_on_held_name()
    rename_away_and_back()
    wait(3m)
    expect published() == from_scratch(new_file)
  })
}

test "a file that's open for writing at the start is held" with scenarios {
  with_machine(() => {
    write_in_place(half_file)
    var writer = Writer {}
    writer.open()
    first = start_watching()
    writer.close()
    wait(5m)
    expect published() == [] and hold_count(first) == 1

    stop(first)
    second = start_watching()
    wait(5m)
    expect published() == [] and hold_count(second) == 1
  })
}

test "a closed file that's there at the start, with no hold, is published" with scenarios {
  with_machine(() => {
    write_in_place(new_file)
    expect run_once().exit_code == 0 and published() == from_scratch(new_file)
  })
}

test "a watcher that starts when nothing has the name ends its hold" with scenarios {
  with_machine(() => {
    stop(watch_a_copy_die())
    remove_file("in/sales.csv")
    process = start_watching()
    stop(process, :kill)
    deliver(new_file)
    expect hold_count(process) == 0
    expect run_once().exit_code == 0 and published() == from_scratch(new_file)
  })
}

test "a watcher of another file neither obeys a hold nor ends it" with scenarios {
  with_machine(() => {
    stop(watch_a_copy_die())
    other = each("in/other.csv", "elsewhere/sales.csv")
    write_file(other, old_file)
    process = start_command("--file {other} --out out forecast")
    wait(1m)
    remove_file(other)
    wait(1m)
    stop(process)
    expect process.stderr().contains("published 3 results") and hold_count(process) == 0
    _ = start_on_held_name()
  })
}

test "a hold that can't be saved still binds, and is announced once it's saved" with scenarios {
  with_machine(() => {
    process = start_watching()
    deliver(old_file)
    wait(3m)
    on_machine(() => file_details.chmod("out/holds", 0o500))
    write_in_place(half_file)
    wait(5m)
    expect process.stderr().count("can't update the hold") == 1 and hold_count(process) == 0

    on_machine(() => file_details.chmod("out/holds", 0o700))
    wait(2s)
    expect hold_count(process) == 1
    power_loss()
    _ = start_on_held_name()
  })
}

test "once a watcher has said that the name is held, a power cut at any moment leaves it held"
    with scenarios {
  set_time_limit(120s)
  with_machine(() => {
    write_in_place(half_file)
    on_machine(() => io.sync_all(["in/sales.csv", "in"]))
    var writer = Writer {}
    writer.open()
    process = start_command("{places} forecast")

    trial = at_each_file_operation(100, () => wait(1m), () => power_loss())
    if trial.is_last { expect hold_count(process) == 1 }
    if hold_count(process) == 0 { return }

    expect start_command("{places} --once forecast").wait_for_exit(3m) is none
    expect published() == []
  })
}

test "an output folder from before there were holds still works" with scenarios {
  with_machine(() => {
    deliver(old_file)
    expect run_once().exit_code == 0
    on_machine(() => io.remove("out/holds"))
    expect run_once().stderr.contains("3 reused, 0 run")
  })
}

// After any change, the watcher leaves the next reports queued for a moment.
fn distract_watcher() {
  write_file("in/unrelated", "text")
  wait(10ms)
}

test "a write or a rename just before a stop still counts" with scenarios {
  with_machine(() => {
    first = start_watching()
    deliver(old_file)
    wait(3m)
    distract_watcher()
    write_in_place(half_file)
    stop(first)

    second = start_on_held_name()
    distract_watcher()
    deliver(new_file)
    stop(second)
    expect run_once().exit_code == 0 and published() == from_scratch(new_file)
  })
}

test "a write just before the folder goes away still counts" with scenarios {
  with_machine(() => {
    process = start_watching()
    deliver(old_file)
    wait(3m)
    process.signal(:stop)
    write_in_place(half_file)
    on_machine(() => io.rename("in", "away"))
    process.signal(:cont)
    expect process.wait_for_exit(10s) == 1

    on_machine(() => io.rename("away", "in"))
    _ = start_on_held_name()
  })
}

test "a power cut just after a release doesn't bring back the half-sent file" with scenarios {
  with_machine(() => {
    _ = watch_a_copy_die()
    upload_more(new_file)
    on_machine(() => io.sync_all(["in/sales.csv", partial, "in"]))
    on_machine(() => io.rename(partial, "in/sales.csv", durable: false))
    wait(1s)
    power_loss()
    _ = start_watching()
    wait(5m)
    expect published() == from_scratch(new_file)
  })
}

table Spelling  | path: Str {
  plain         | "in/sales.csv"
  absolute      | "/here/in/sales.csv"
  roundabout    | "./runs/../in//sales.csv"
  linked_folder | "link/sales.csv"
}

type HoldAction = Action where it is not :make_again | :replace | :edit_command | :leave_alone
type Event = act(HoldAction) | restart(Shutdown, meanwhile: List<HoldAction>, Spelling)

type Events = List<Event>
  where it.size <= 10 and it.all(event => not (event is :restart(_, unseen, _) and unseen.size > 3))

// The owner's rule for held names, worked out without any of the program's code.
type HoldModel {
  final: FinalName = FinalName {},
  action_count: Int = 0,
  is_held: Bool = false,
  // How often the running watcher should have said that the name is held.
  hold_count: Int = 0,
  published: List<(Text, Text)> = [],
}

// Does it to the real file too. Each new file has a new product.
fn HoldModel.act(edit self, action: HoldAction) {
  @action_count += 1
  @final.act(action, "{header}item{@action_count},1\n")
  on_machine(() => io.sync("in/sales.csv"))
}

fn HoldModel.see(edit self, action: HoldAction) {
  if action is :deliver | :remove | :rename_away_and_back { @is_held = false }
  if action is :write_in_place | :write_unreported and @final.file is not none {
    if not @is_held { @hold_count += 1 }
    @is_held = true
  }
}

fn HoldModel.start(edit self) {
  @is_held = @final.file is not none and (@is_held or @final.writer.file is not none)
  @hold_count = if @is_held { 1 } else { 0 }
}

test "however watchers end, a file is published just when its name isn't held" (events: Events)
    with scenarios {
  set_time_limit(120s)
  with_machine(() => {
    on_machine(() => file_details.make_symlink("in", "link"))
    on_machine(() => io.sync("."))
    var model = HoldModel {}, process = start_watching("", quick)
    for event in events + [:act(:deliver)] {
      match event {
        :act(action) => {
          model.act(action)
          model.see(action)
        }
        :restart(shutdown, meanwhile, spelling) => {
          stop(process, shutdown, before_power_cut: () => model.final.writer.close())
          for action in meanwhile { model.act(action) }
          process = start_command("--file {spelling.path} --out out {quick}")
          model.start()
        }
      }

      wait(3s)
      if model.final.file is some(text) and not model.is_held and model.final.writer.file is none {
        model.published = from_scratch(text)
      }

      expect published() == model.published
      expect hold_count(process) == model.hold_count
    }
  })
}

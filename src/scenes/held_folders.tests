// A hold belongs to its own folder, whichever other folders take that one's path.
import io
import server/scenarios { run_command, start_command, wait, write_file }
import ../main { with_machine }
import ./helpers/actions { Action, FinalName }
import ./helpers/held_names { hold_count, start_on_held_name, watch_a_copy_die }
import ./helpers/machine { files_in, on_machine, point }
import ./helpers/stand_ins { from_scratch, quick }
import ./helpers/uploads { deliver, half_file, header, new_file, old_file }
import ./helpers/watchers { Shutdown, places, published, start_watching, stop }

test "a hold outlasts a new name for its folder, or a new folder under the old name"
    with scenarios {
  with_machine(() => {
    stop(watch_a_copy_die())
    on_machine(() => io.rename("in", "moved"))
    write_file("in/sales.csv", half_file)
    folder = each("in", "moved")
    command = "--file {folder}/sales.csv --out out --once forecast"
    process = start_command(command)
    wait(5m)
    expect published() == from_scratch(old_file) and hold_count(process) == 1

    write_file("{folder}/new", new_file)
    on_machine(() => io.rename("./{folder}/new", "./{folder}/sales.csv"))
    expect process.wait_for_exit(5m) == 0 and published() == from_scratch(new_file)
    expect run_command(command).exit_code == 0
  })
}

// Has a name held, and then puts an empty folder in its folder's place.
fn set_up_stand_in() {
  stop(watch_a_copy_die())
  on_machine(() => io.rename("in", "week1"))
  on_machine(() => io.make_folders("in"))
}

fn bring_back_real_folder() {
  on_machine(() => io.remove_tree("in"))
  on_machine(() => io.rename("week1", "in"))
}

test "an empty stand-in for the folder doesn't end the real one's hold" with scenarios {
  with_machine(() => {
    set_up_stand_in()
    stop(start_watching())
    file = each("in/sales.csv", "week1/sales.csv", "latest.csv")
    if file == "in/sales.csv" { bring_back_real_folder() }
    point("latest.csv", "week1/sales.csv")

    process = start_command("--file {file} --out out --once forecast")
    expect process.wait_for_exit(5m) is none and hold_count(process) == 1
    expect published() == from_scratch(old_file)
  })
}

test "an upload to a stand-in is published, and the real folder's name stays held" with scenarios {
  with_machine(() => {
    set_up_stand_in()
    process = start_watching()
    deliver(new_file)
    wait(3m)
    expect published() == from_scratch(new_file)
    stop(process)
    point("latest.csv", "in/sales.csv")
    for file in ["in/sales.csv", "latest.csv"] {
      expect start_command("--file {file} --out out --once forecast").wait_for_exit(1m) == 0
    }

    bring_back_real_folder()
    last = start_watching("--once")
    expect last.wait_for_exit(5m) is none and hold_count(last) == 1
    expect published() == from_scratch(new_file)
    deliver(old_file)
    expect last.wait_for_exit(5m) == 0 and published() == from_scratch(old_file)
    expect files_in("out/holds") == []
  })
}

test "a hold that an older watcher saved still binds, and ends only in its own folder"
    with scenarios {
  with_machine(() => {
    set_up_stand_in()
    name = files_in("out/holds")[0].0
    on_machine(() => io.rename("out/holds/{name}", "out/holds/{name.cut_last('.').0}"))
    stop(start_watching())
    bring_back_real_folder()
    _ = start_on_held_name()
    deliver(old_file)
    wait(5s)
    expect files_in("out/holds") == []
  })
}

type FolderAction = Action where it is :deliver | :write_in_place | :remove | :rename_away_and_back
type FolderNumber = Int where 0 <= it < 3

// One of three folders takes the path in/, and has a watcher for a while.
data Visit {
  folder: FolderNumber,
  gets_unseen_file: Bool,
  seen: List<FolderAction>,
  shutdown: Shutdown,
}

type Visits = List<Visit> where it.size <= 6 and it.all(visit => visit.seen.size <= 2)

// What the owner knows of one folder. It's clear if no hold has begun since it was last released.
data FolderState { final: FinalName = FinalName {}, is_held: Bool = false, is_clear: Bool = true }

fn set_hold(edit folders: [FolderState], at: FolderNumber, is_held: Bool) {
  if is_held and not folders[at].is_held {
    for edit folder in folders { folder.is_clear = false }
  }

  (folders[at].is_held, folders[at].is_clear) = (is_held, not is_held)
}

test "whichever folders take the path in turn, each one's hold ends only there" (visits: Visits)
    with scenarios {
  set_time_limit(120s)
  with_machine(() => {
    var folders = List.filled_by(3, _ => FolderState {}), expected = List<(Text, Text)>()
    on_machine(() => io.remove_tree("in"))
    for number, visit in visits {
      at = visit.folder
      on_machine(() => io.make_folders("./folder{at}"))
      on_machine(() => io.rename("./folder{at}", "in"))
      if visit.gets_unseen_file {
        folders[at].final.act(:deliver, "{header}unseen{number},1\n")
      }

      process = start_command("{places} {quick}")
      wait(3s)
      is_held = hold_count(process) > 0
      if folders[at].final.file is none or folders[at].is_clear { expect not is_held }
      if folders[at].final.file is not none and folders[at].is_held { expect is_held }
      set_hold(edit folders, at, is_held)

      for turn in 0..=visit.seen.size {
        if folders[at].final.file is some(text) and not folders[at].is_held {
          expected = from_scratch(text)
        }

        expect published() == expected

        action = visit.seen.get(turn) else break
        folders[at].final.act(action, "{header}item{number}-{turn},1\n")
        set_hold(edit folders, at, action is :write_in_place)
        wait(3s)
      }

      on_machine(() => io.sync_tree("in"))
      stop(process, visit.shutdown)
      on_machine(() => io.rename("in", "./folder{at}"))
    }
  })
}

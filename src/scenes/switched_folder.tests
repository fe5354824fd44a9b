// The path of the final file's folder may come to lead to another folder.
import io
import server/scenarios { remove_file, start_command, wait, write_file }
import ../main { with_machine }
import ./helpers/held_names { hold_count }
import ./helpers/machine { at_each_file_operation, on_machine, point }
import ./helpers/stand_ins { from_scratch, quick }
import ./helpers/uploads { deliver, half_file, header, new_file, old_file }
import ./helpers/watchers { published }

test "a copy that dies after the folder's link is repointed isn't published" with scenarios {
  with_machine(() => {
    write_file("b/.keep", "")
    point("link", "in")
    deliver(old_file)
    process = start_command("--file link/sales.csv --out out {quick}")
    wait(5s)
    point("link", "b")
    write_file("b/sales.csv", half_file)
    exit_code = process.wait_for_exit(5s)
    expect published() == from_scratch(old_file)
    expect exit_code == 1 and process.stderr().contains("different folder")
  })
}

// The ways that the path site/in/ comes to lead to the folder b/in, or to a new one.
type Switch = link_replaced | link_made_again | folder_above_replaced

fn Switch.act(self) {
  match self {
    :link_replaced => point("site", "b")
    :link_made_again => {
      on_machine(() => io.remove("site"))
      wait(3s)
      point("site", "b")
    }
    :folder_above_replaced => on_machine(() => {
      io.rename("a", "away")
      io.rename("b", "a")
    })
  }
}

fn set_up_site() {
  write_file("a/in/sales.csv", old_file)
  write_file("b/in/.keep", "")
  point("site", "a")
}

const site = "--file site/in/sales.csv --out out"

test "however the folder is switched, the watcher exits, and the old folder's hold stays"
    with scenarios {
  with_machine(() => {
    set_up_site()
    if each(false, true) { write_file("b/in/sales.csv", half_file) }
    process = start_command("{site} {quick}")
    wait(5s)
    is_held = each(false, true)
    if is_held { write_file("a/in/sales.csv", half_file) }
    if each(false, true) { wait(5s) }

    switch = each(Switch.all)
    switch.act()
    expect process.wait_for_exit(2s) == 1 and process.stderr().contains("different folder")
    expect published() == from_scratch(old_file)

    old_folder = if switch is :folder_above_replaced { "away" } else { "a" }
    next = start_command("--file {old_folder}/in/sales.csv --out out {quick}")
    wait(5s)
    expect published() == from_scratch(old_file) and (hold_count(next) == 1) == is_held
  })
}

test "a link that's repointed at any moment has nothing published from the new folder"
    with scenarios {
  set_time_limit(120s)
  with_machine(() => {
    set_up_site()
    remove_file("a/in/sales.csv")
    write_file("b/in/sales.csv", half_file)
    process = start_command("{site} {quick}")
    wait(1s)
    file = "{header}bed,1\n"
    write_file("a/in/new", file)
    on_machine(() => io.rename("a/in/new", "a/in/sales.csv"))

    trial = at_each_file_operation(300, () => wait(1m), () => point("site", "b"))
    expect process.wait_for_exit(5s) == 1
    expect published() == [] or published() == from_scratch(file)
    if trial.is_last { expect published() != [] }
  })
}

test "a link that's replaced by another to the same folder changes nothing" with scenarios {
  with_machine(() => {
    set_up_site()
    process = start_command("{site} {quick}")
    wait(5s)
    write_file("a/in/sales.csv", half_file)
    if each(false, true) {
      on_machine(() => io.remove("site"))
      wait(3s)
    }

    point("site", "./b/../a")
    wait(5s)
    expect published() == from_scratch(old_file) and hold_count(process) == 1

    write_file("a/in/new", new_file)
    on_machine(() => io.rename("a/in/new", "a/in/sales.csv"))
    wait(5s)
    expect published() == from_scratch(new_file) and process.exit_code() is none
  })
}

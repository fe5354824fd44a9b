// The output folder has one watcher, which exits if it loses that folder.
import io
import server/scenarios { main_host, read_file, remove_file, start_command, wait, write_file }
import ../main { with_machine }
import ./helpers/machine { at_each_file_operation, files_in, on_machine, point }
import ./helpers/stand_ins { new_sums, old_sums, plan, summing }
import ./helpers/uploads {
  deliver, finish_upload, half_file, header, new_file, old_file, upload_more, write_in_place,
}
import ./helpers/watchers { published, run_once, start_watching, stop }

test "a second watcher can't use the same folder" with scenarios {
  with_machine(() => {
    _ = start_watching()
    second = run_once()
    expect second.exit_code == 2 and second.stderr.contains("another headstart")
  })
}

const lost_output = `"out" no longer leads to the output folder`

test "an idle watcher exits when its output folder is removed or moved" with scenarios {
  with_machine(() => {
    deliver(old_file)
    process = start_watching("", summing)
    wait(1m)
    is_moved = each(false, true)
    on_machine(() => if is_moved { io.rename("out", "out.old") } else { io.remove_tree("out") })
    expect process.wait_for_exit(3s) == 1 and process.stderr().contains(lost_output)
    expect not main_host().edit_disk(disk => disk.is_folder("out"))
    if is_moved { expect files_in("out.old/published") == old_sums }
  })
}

test "the output folder's link may be replaced by another to the same folder" with scenarios {
  with_machine(() => {
    on_machine(() => io.make_folders("results"))
    point("out", "results")
    process = start_watching("", summing)
    deliver(old_file)
    wait(each(1s, 1m))
    point("out", "./runs/../results")
    wait(1m)
    expect files_in("results/published") == old_sums and process.exit_code() is none
  })
}

test "a second watcher's results are its own, when the folder is removed under the first's runs"
    with scenarios {
  with_machine(() => {
    deliver(new_file)
    first = start_watching("--jobs 4", summing)
    on_machine(() => io.remove_tree("out"))
    second = start_watching("--jobs 4", summing)
    expect first.wait_for_exit(2s) == 1 and first.stderr().contains(lost_output)
    wait(1m)
    expect published() == new_sums and second.exit_code() is none

    stop(second)
    expect run_once(command: summing).stderr.contains("3 reused, 0 run") and published() == new_sums
  })
}

test "a second watcher can't use a folder that was emptied under the first" with scenarios {
  with_machine(() => {
    _ = start_watching()
    on_machine(() => for name in io.list_names("out") { io.remove_tree("out/{name}") })
    second = start_watching()
    expect second.exit_code() == 2 and second.stderr().contains("another headstart")
  })
}

// Makes the folder "other" as a second watcher has it partway through writing its commands' inputs.
fn make_other_output_folder() {
  deliver(new_file)
  process = start_command("--file in/sales.csv --out other --jobs 3 {summing}")
  wait(1s)
  stop(process, :kill)
  for (name, _) in files_in("other/scratch") { write_file("other/scratch/{name}", half_file) }
  remove_file("in/sales.csv")
}

type Removal = moved | removed

test "whenever another folder takes the output folder's place, neither is spoiled" with scenarios {
  set_time_limit(120s)
  with_machine(() => {
    make_other_output_folder()
    others = files_in("other")
    process = start_watching("--jobs 1 --allow-failures 1", summing)
    plan("desk", [:break_down])

    // A hold is saved and ended, and then come an early run, final runs and a publication.
    removal = each(Removal.all)
    trial = at_each_file_operation(
      900,
      () => {
        write_in_place(half_file)
        wait(500ms)
        upload_more("{header}bed,10\ndesk,30\n")
        wait(500ms)
        finish_upload()
        wait(20s)
      },
      () => on_machine(() => {
        if removal is :moved { io.rename("out", "out.old") } else { io.remove_tree("out") }
        io.rename("other", "out")
      }),
    )

    if trial.is_last { expect not trial.has_acted }
    if not trial.has_acted { return }
    expect files_in("out") == others and read_file("out/published/MANIFEST") is none
    expect process.wait_for_exit(3s) == 1 and process.stderr().contains(lost_output)
    expect files_in("out.old/finished").all(((_, result)) => result == "10")
  })
}

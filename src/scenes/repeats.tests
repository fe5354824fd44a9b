// Publishing the last final file again costs the next upload none of its work.
import io
import server/scenarios { remove_file, wait, write_file }
import ../main { with_machine }
import ./helpers/machine { files_in, on_machine }
import ./helpers/stand_ins {
  Conduct, breakdown, from_scratch, new_sums, old_sums, plan, runs, started, summing,
}
import ./helpers/uploads {
  chmod_final, deliver, finish_upload, header, new_file, old_file, partial, rename_away_and_back,
  upload_more,
}
import ./helpers/watchers { published, run_once, start_watching }

// The ways that a final file comes to have just the results that are published.
type Repeat = chmod | renamed_back | sent_again | reordered | blank_lines

fn Repeat.act(self) {
  text = match self {
    :chmod => return chmod_final()
    :renamed_back => return rename_away_and_back()
    :sent_again => old_file
    :reordered => "{header}desk,3\nbed,1\nsofa,2\n"
    :blank_lines => "{old_file}\n\n"
  }

  write_file("in/again", text)
  on_machine(() => io.rename("in/again", "in/sales.csv"))
}

test "a watcher that's restarted beside the last final file keeps the next one's work"
    with scenarios {
  with_machine(() => {
    process = start_watching()
    deliver("{header}bed,1\n")
    wait(2m)
    upload_more("{header}cot,2\nsofa,3\n")
    wait(2m)
    process.signal(:kill)
    _ = start_watching()
    wait(2m)
    expect runs() == ["bed,1\n", "cot,2\n"] and published() == from_scratch("{header}bed,1\n")
  })
}

test "publishing the last final file for an edited command keeps the next one's work"
    with scenarios {
  with_machine(() => {
    process = start_watching()
    deliver("{header}bed,1\n")
    wait(2m)
    write_file("/bin/forecast", "version 2")
    upload_more("{header}cot,2\nsofa,3\n")
    wait(2m)
    process.signal(:kill)
    remove_file(partial)
    _ = start_watching()
    wait(2m)
    upload_more("{header}cot,2\nsofa,3\n")
    wait(2m)
    expect runs() == ["bed,1\n", "bed,1\n", "cot,2\n"]
  })
}

test "a chmod of the last final file stops none of the next upload's commands" with scenarios {
  with_machine(() => {
    process = start_watching("--jobs 4")
    deliver(old_file)
    wait(2m)
    upload_more(new_file)
    wait(10s)
    chmod_final()
    wait(2m)
    expect not process.stderr().contains("stopped")

    finish_upload()
    wait(2m)
    expect published() == from_scratch(new_file) and runs().size == 6
  })
}

test "however and whenever the same results come again, each early run is made just once"
    with scenarios {
  with_machine(() => {
    deliver(old_file)
    expect run_once("--jobs 3").exit_code == 0
    process = start_watching("--jobs 2")
    upload_more("{header}bed,10\ncot,bad\nsofa,200\ndesk,30\n")
    wait(each(0s, 30s, 59.8s, 90s, 3m))
    each(Repeat.all).act()
    wait(2s)
    expect process.stderr().count("published 3 results") == 2

    wait(3m)
    expect runs() == ["bed,1\n", "bed,10\n", "cot,bad\n", "desk,3\n", "sofa,2\n", "sofa,200\n"]
    expect published() == from_scratch(old_file) and files_in("out/finished").size == 5
  })
}

test "--once exits as soon as the same results are published, while early runs are under way"
    with scenarios {
  with_machine(() => {
    deliver(old_file)
    expect run_once().exit_code == 0
    remove_file("in/sales.csv")
    process = start_watching("--once --jobs 2")
    upload_more(new_file)
    wait(10s)
    Repeat.sent_again.act()
    expect process.wait_for_exit(5s) == 0
  })
}

test "published results that have to be made again stop no early run" with scenarios {
  with_machine(() => {
    process = start_watching("--jobs 3")
    deliver(old_file)
    wait(2m)
    on_machine(() => for key in io.list_names("out/finished") { io.remove("out/finished/{key}") })
    upload_more(new_file)
    wait(10s)
    chmod_final()
    wait(3m)
    expect process.stderr().count("published 3 results: 0 reused, 3 run") == 2
    expect files_in("out/finished").size == 5 and runs().size == 8
  })
}

test "after a chmod and a restart, the next upload is followed and a leftover one isn't"
    with scenarios {
  with_machine(() => {
    is_leftover = each(false, true)
    if is_leftover { upload_more(new_file) }
    wait(1s)
    Repeat.sent_again.act()
    expect run_once().exit_code == 0
    if not is_leftover { upload_more(new_file) }
    wait(1s)
    chmod_final()
    _ = start_watching()
    wait(2m)
    expect runs().size == if is_leftover { 3 } else { 5 }
  })
}

test "trying the published file's failures again stops no early run" with scenarios {
  with_machine(() => {
    plan("sofa", [:break_down, :succeed])
    deliver(old_file)
    process = start_watching("--jobs 4 --allow-failures 1", summing)
    wait(5s)
    expect published() == old_sums[..2] + [breakdown("sofa", 1)]

    upload_more(new_file)
    wait(500ms)
    rename_away_and_back()
    wait(5s)
    expect published() == old_sums and not process.stderr().contains("stopped")

    finish_upload()
    wait(5s)
    expect published() == new_sums and started().words().count() == 7
  })
}

test "a repeat costs the next upload nothing, even if it fails again or is refused" with scenarios {
  with_machine(() => {
    plan("sofa", [:break_down, :succeed])
    deliver(old_file)
    expect run_once("--allow-failures 1", summing).exit_code == 3
    remove_file("in/sales.csv")
    remove_file("started")

    // cot waits for a place, so it starts only if the upload is still followed after the repeat.
    conduct = each(Conduct.succeed, Conduct.break_down)
    allowed = each(0, 1)
    plan("sofa", [conduct])
    process = start_watching("--jobs 2 --allow-failures {allowed}", summing)
    upload_more("{header}bed,10\nlamp,4\nrug,5\nstool,6\ncot,7\ndesk,30\n")
    wait(each(500ms, 2.5s, 10s))
    each(Repeat.sent_again, Repeat.reordered).act()
    wait(1m)
    expect started().words().list().sorted() == ["bed", "cot", "lamp", "rug", "sofa", "stool"]
    expect files_in("out/finished").size == if conduct is :succeed { 8 } else { 7 }
    expect process.stderr().contains("not published") == (conduct is :break_down and allowed == 0)
    expect published()
      == if conduct is :succeed { old_sums } else { old_sums[..2] + [breakdown("sofa", 1)] }
  })
}

// A final file's results replace the last one's, all together or not at all.
import file_details
import io
import server/scenarios { power_loss, remove_file, wait, write_file }
import ../main { with_machine }
import ./helpers/machine { at_each_file_operation, files_in, on_machine }
import ./helpers/stand_ins { from_scratch, old_sums_with, quick, runs, summing }
import ./helpers/uploads { deliver, header }
import ./helpers/watchers { expect_files, publish_old_sums, published, run_once, start_watching }

test "the next file reruns only what differs, and replaces all the results" with scenarios {
  with_machine(() => {
    write_file("in/sales.csv", "{header}bed,1\nsofa,2\ndesk,3\n")
    expect run_once().exit_code == 0

    second = "{header}sofa,20\nbed,1\n"
    write_file("in/sales.csv", second)
    expect run_once().stderr.contains("published 2 results: 1 reused, 1 run")
    expect published() == from_scratch(second) and files_in("out/finished").size == 2
  })
}

test "a publication undoes any edit to the results, and leaves the output folder's mode"
    with scenarios {
  with_machine(() => {
    publish_old_sums()
    on_machine(() => {
      io.open_to_write("out/published/bed.out").write_at(0, "999")
      io.remove("out/published/sofa.out")
      io.save("out/published/notes.txt", "")
      file_details.chmod("out", 0o750)
    })

    expect run_once(command: summing).stderr.contains("published 3 results: 3 reused, 0 run\n")
    expect_files(old_sums_with(".out"))
    on_machine(() => {
      expect file_details.metadata("out", follow: true)?.mode == 0o750
    })
  })
}

test "one failure publishes nothing, and the other results are kept for later" with scenarios {
  with_machine(() => {
    write_file("in/sales.csv", "{header}bed,bad\nsofa,2\n")
    failed = run_once("--jobs 1")
    expect failed.exit_code == 1 and failed.stderr.contains(`"bed": the command exited with 3`)
    expect published() == []

    write_file("in/sales.csv", "{header}bed,1\nsofa,2\n")
    expect run_once().exit_code == 0 and runs() == ["bed,1\n", "bed,bad\n", "sofa,2\n"]
  })
}

test "the watcher publishes each file that arrives, and outlasts a bad one" with scenarios {
  with_machine(() => {
    _ = start_watching()
    deliver("{header}bed,1\n")
    wait(2m)
    deliver("{header}bed,bad\n")
    wait(5m)
    expect published() == from_scratch("{header}bed,1\n") and runs().size == 2

    deliver("{header}sofa,2\n")
    wait(2m)
    expect published() == from_scratch("{header}sofa,2\n")
  })
}

test "a final file that's replaced or removed while it's worked on isn't published" with scenarios {
  with_machine(() => {
    process = start_watching()
    deliver("{header}bed,1\nsofa,2\n")
    wait(30s)
    deliver("{header}bed,1\nsofa,3\n")
    wait(45s)
    remove_file("in/sales.csv")
    wait(5m)
    expect published() == []
    expect process.stderr().contains(`"sofa": stopped`)
    expect runs() == ["bed,1\n", "sofa,2\n", "sofa,3\n"]
  })
}

test "whatever fails, the results are all old or all new, and the next run finishes"
    with scenarios {
  set_time_limit(120s)
  with_machine(() => {
    (first, second) = ("{header}bed,1\nsofa,2\n", "{header}bed,1\nsofa,3\ncot,4\n")
    deliver(first)
    expect run_once().exit_code == 0
    deliver(second)

    interrupted = simulate(() => run_once())
    expect published() == from_scratch(second)
      or (interrupted.exit_code != 0 and published() == from_scratch(first))

    expect run_once().exit_code == 0
    power_loss()
    expect published() == from_scratch(second)
  })
}

test "a final file that's overwritten at any moment gives its own results or none" with scenarios {
  set_time_limit(120s)
  with_machine(() => {
    process = start_watching("--once", quick)
    file = "{header}bed,1\nsofa,2\n"
    deliver(file)

    trial = at_each_file_operation(
      400,
      () => process.wait_for_exit(10s),
      () => write_file("in/sales.csv", "{header}bed,3\nsofa,4\n"),
    )

    if trial.is_last { expect not trial.has_acted }
    if not trial.has_acted { expect trial.result == 0 }
    expect published() == if trial.result == 0 { from_scratch(file) } else { [] }
  })
}

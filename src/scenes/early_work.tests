// Sections are run while their upload grows, restarts or is rewritten.
import file_details
import io
import server/scenarios { remove_file, wait }
import ../main { with_machine }
import ./helpers/machine { files_in, on_machine }
import ./helpers/stand_ins { from_scratch, runs }
import ./helpers/uploads { finish_upload, header, partial, upload_more }
import ./helpers/watchers { published, start_watching }

test "sections are run while the upload grows, and published when it ends" with scenarios {
  with_machine(() => {
    process = start_watching()
    upload_more("{header}bed,1\nbed,2\nso")
    wait(2m)
    expect runs() == []

    upload_more("fa,3\ndesk,4\n")
    wait(2m)
    expect runs() == ["bed,1\nbed,2\n", "sofa,3\n"] and published() == []

    finish_upload()
    wait(2m)
    expect published() == from_scratch("{header}bed,1\nbed,2\nsofa,3\ndesk,4\n")
    expect process.stderr().contains("published 3 results: 2 reused, 1 run")
  })
}

test "an abandoned upload publishes nothing, and its restart reuses what's unchanged"
    with scenarios {
  with_machine(() => {
    process = start_watching()
    upload_more("{header}bed,1\nsofa,2\ndesk,3\n")
    wait(5m)
    remove_file(partial)
    wait(5m)
    expect published() == []

    if each(false, true) {
      process.signal(:kill)
      _ = start_watching()
    }

    second = "{header}cot,9\nbed,1\nsofa,20\ndesk,3\n"
    upload_more(second)
    wait(3m)
    expect runs() == ["bed,1\n", "cot,9\n", "sofa,2\n", "sofa,20\n"]
    finish_upload()
    wait(2m)
    expect published() == from_scratch(second) and runs().size == 5
    expect files_in("out/finished").size == 4
  })
}

test "late rows have a product run again, but only a few times before the end" with scenarios {
  with_machine(() => {
    _ = start_watching()
    upload_more(header)
    for _ in 0..5 {
      upload_more("bed,1\nsofa,2\n")
      wait(90s)
    }

    expect runs() == [1, 2, 3].map(count => "bed,1\n".repeat(count))
    finish_upload()
    wait(3m)
    expect published() == from_scratch(header + "bed,1\nsofa,2\n".repeat(5))
  })
}

test "an early run that's under way is waited for, and gets one more try if it fails"
    with scenarios {
  with_machine(() => {
    process = start_watching("--once --jobs 3")
    upload_more("{header}bed,1\nsofa,bad\ndesk,3\n")
    wait(30s)
    finish_upload()
    expect process.wait_for_exit(5m) == 1
    expect runs() == ["bed,1\n", "desk,3\n", "sofa,bad\n", "sofa,bad\n"]
  })
}

test "no more than --jobs commands run at once" with scenarios {
  with_machine(() => {
    _ = start_watching("--jobs 2")
    upload_more("{header}a,1\nb,1\nc,1\nd,1\ne,1\n")
    wait(20s)
    finish_upload()
    wait(20s)
    expect runs().size == 2
    wait(1m)
    expect runs().size == 4
  })
}

test "of the files that match --partial, the latest is followed" with scenarios {
  with_machine(() => {
    upload_more("{header}cot,1\nsofa,2\n", "in/.sales.csv.old")
    wait(1s)
    upload_more("{header}bed,1\nsofa,2\n", "in/.sales.csv.new")
    _ = start_watching("--partial .sales.csv.*")
    on_machine(() => io.rename("in/.sales.csv.new", "in/sales.csv"))
    wait(5m)
    expect runs() == ["bed,1\n", "sofa,2\n"]
  })
}

test "space that's reserved for the upload isn't taken for rows" with scenarios {
  with_machine(() => {
    _ = start_watching()
    upload_more("{header}bed,1\n\0\0\0\0\0\0\0desk,3\n")
    wait(2m)
    expect runs() == []
    on_machine(() => io.open_to_write(partial).write_at(header.size + 6, "sofa,2\n"))
    wait(2m)
    expect runs() == ["bed,1\n", "sofa,2\n"]
  })
}

test "an upload that can't be read only loses the head start" with scenarios {
  with_machine(() => {
    upload_more("{header}bed,1\nsofa,2\n")
    on_machine(() => file_details.chmod(partial, 0))
    process = start_watching("--once")
    expect process.stderr().contains("can't work ahead")
    on_machine(() => file_details.chmod(partial, 0o644))
    finish_upload()
    expect process.wait_for_exit(5m) == 0 and published().size == 2
  })
}

test "a section that's rewritten in place is run again before the upload ends" with scenarios {
  with_machine(() => {
    process = start_watching()
    upload_more("{header}bed,1\nsofa,2\ndesk,3\n")
    wait(2m)
    on_machine(() => io.open_to_write(partial).write_at(header.size, "bed,7"))
    wait(2m)
    expect runs() == ["bed,1\n", "bed,7\n", "sofa,2\n"]

    finish_upload()
    wait(2m)
    expect published() == from_scratch("{header}bed,7\nsofa,2\ndesk,3\n")
    expect process.stderr().contains("2 reused, 1 run")
  })
}

test "a restart is noticed even if it has already passed the old size" with scenarios {
  with_machine(() => {
    _ = start_watching()
    upload_more("{header}bed,1\nsofa,2\n")
    wait(2m)
    on_machine(() => io.open_to_write(partial).write_at(0, "{header}cot,1000\nbed,1\nsofa,2\n"))
    wait(2m)
    expect runs() == ["bed,1\n", "cot,1000\n"]
  })
}

test "a rewrite just before the rename is caught by the final check" with scenarios {
  with_machine(() => {
    process = start_watching("--once")
    upload_more("{header}bed,1\nsofa,2\n")
    wait(2m)
    on_machine(() => {
      io.open_to_write(partial).write_at(header.size, "bed,7")
      io.rename(partial, "in/sales.csv", durable: false)
    })

    expect process.wait_for_exit(5m) == 0
    expect published() == from_scratch("{header}bed,7\nsofa,2\n")
  })
}

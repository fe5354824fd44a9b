// These tests, and those in scenes/, run the real main on a simulated machine. The ones here are
// about its command line and signals. scenes/ has a file for each other subject.
import file_details
import server/scenarios { run_command, wait, write_file }
import ./scenes/helpers/machine { files_in, on_machine }
import ./scenes/helpers/stand_ins { forecast }
import ./scenes/helpers/uploads { deliver, header }
import ./scenes/helpers/watchers { places, start_watching }

pub fn with_machine(scene: fn()) {
  scenarios.run(
    main,
    autostart: false,
    settings: ["PATH=/bin"],
    files: [("/bin/forecast", "version 1"), ("in/.keep", ""), ("runs/.keep", "")],
    other_programs: _ => forecast(),
    () => {
      on_machine(() => file_details.chmod("/bin/forecast", 0o755))
      on_machine(() => io.sync("/bin/forecast"))
      scene()
    },
  )
}

test "a mistake in the command line exits with 2" with scenarios {
  with_machine(() => {
    write_file("documents/letter", "")
    mistake = each(
      "{places} --jobs 0 forecast",
      "{places} --allow-failures -1 forecast",
      "{places} --tries 0 forecast",
      "{places} --time-limit 0 forecast",
      "{places} --time-limit 1h forecast",
      "{places} --time-limit 1.5 forecast",
      "{places} --max-row-bytes 0 forecast",
      "{places} --separator ab forecast",
      "{places} no-such-program",
      "{places} --depends no-such-file forecast",
      "{places}",
      "--file in --out out forecast",
      "--file out/sales.csv --out out forecast",
      "--file in/sales.csv --out documents forecast",
    )
    expect run_command(mistake).exit_code == 2
  })
}

test "a mistake about a file is named in the last line" with scenarios {
  with_machine(() => {
    write_file("documents/letter", "")
    (mistake, line) = each(
      ("--file in --out out forecast", "in is a folder"),
      ("--file out/sales.csv --out out forecast", "--file can't be inside --out"),
      ("{places} ./missing", "can't run ./missing"),
      ("{places} --depends missing forecast", "missing isn't a file"),
      ("--file in/sales.csv --out documents forecast", "documents has other files in it"),
    )

    expect run_command(mistake).stderr.ends_with("headstart: {line}\n")
  })
}

test "SIGTERM ends the watcher, and an interrupted command's output isn't kept" with scenarios {
  with_machine(() => {
    process = start_watching()
    deliver("{header}bed,1\n")
    wait(30s)
    process.signal(:term)
    expect process.wait_for_exit(5s) == 143 and files_in("out/finished") == []
  })
}

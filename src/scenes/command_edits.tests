// What a running watcher does when one of the command's files changes.
import file_details
import system
import server/scenarios { HostProcess, run_command, start_command, wait, write_file }
import ../main { with_machine }
import ./helpers/held_names { hold_count }
import ./helpers/machine { at_each_file_operation, install, on_machine }
import ./helpers/stand_ins {
  CommandFile, breakdown, from_scratch, old_sums, plan, recording, runs, started, summing,
}
import ./helpers/uploads {
  deliver, finish_upload, half_file, header, old_file, rename_away_and_back, upload_more,
  write_in_place,
}
import ./helpers/watchers { places, published, start_watching, stop }

test "a change to the command retries a refused file, but not a published one" with scenarios {
  with_machine(() => {
    _ = start_watching()
    units = each("1", "bad")
    deliver("{header}bed,{units}\n")
    wait(2m)
    write_file("/bin/forecast", "version 2")
    wait(5m)
    expect runs().size == if units == "bad" { 2 } else { 1 }
  })
}

test "a touch of the command stops the run under way, and keeps the finished one" with scenarios {
  with_machine(() => {
    install("forecast", "version 1")
    deliver(old_file)
    process = start_watching("--once --jobs 1", "./{summing}")
    wait(1.5s)
    expect started() == "bed sofa"
    now = system.FileTime.of(Clock.now())
    on_machine(() => file_details.set_times("forecast", now, now))

    expect process.wait_for_exit(1m) == 0
    expect started() == "bed sofa sofa desk" and published() == old_sums
    expect process.stderr().contains("the command's files have changed")
    expect process.stderr().contains("published 3 results: 1 reused, 2 run\n")
  })
}

test "a mended command waits for a restart or a rename, and then runs every product"
    with scenarios {
  with_machine(() => {
    plan("sofa", [:break_down, :succeed])
    deliver(old_file)
    options = "--jobs 1 --allow-failures 1"
    process = start_watching(options, summing)
    wait(1m)
    write_file("/bin/forecast", "version 2")
    wait(10m)
    expect started() == "bed sofa desk" and published() == old_sums[..2] + [breakdown("sofa", 1)]

    if each(false, true) {
      rename_away_and_back()
    } else {
      stop(process)
      _ = start_watching(options, summing)
    }

    wait(1m)
    expect started() == "bed sofa desk bed sofa desk" and published() == old_sums
  })
}

fn bed_by_model(version: Str) -> List<(Text, Text)> {
  [("bed.out", "1 1 {version} PRODUCT,UNITS\nBED,1\n")]
}

test "an edit to the command at any moment never has a result reused for the wrong version"
    with scenarios {
  set_time_limit(120s)
  with_machine(() => {
    command = "{places} --once --depends model {recording}"
    for file in CommandFile.all { write_file(file.path, "1") }
    deliver("{header}bed,1\n")
    process = start_command(command)

    trial =
      at_each_file_operation(700, () => process.wait_for_exit(5m), () => write_file("model", "2"))
    if trial.is_last { expect not trial.has_acted }
    expect trial.result == 0 and [bed_by_model("1"), bed_by_model("2")].has(published())

    version = each("1", "2")
    write_file("model", version)
    expect run_command(command).exit_code == 0 and published() == bed_by_model(version)
  })
}

const suspicion = "the command may be writing to"

test "--once gives up on a command that writes to one of its own files" with scenarios {
  with_machine(() => {
    deliver(old_file)
    write_file("audit.sql", "")
    process = start_command("{places} --once --jobs 1 forecast -a audit.sql")
    expect process.wait_for_exit(30s) == 1 and runs().size == 3 and published() == []
    expect process.stderr().contains("{suspicion} audit.sql,")
  })
}

// Returns a watcher whose ./forecast has just been saved under three runs in a row.
fn watch_three_saves() -> HostProcess {
  install("/bin/nice", "nice")
  install("forecast", "version 1")
  process = start_command("{places} --jobs 3 nice ./forecast")
  deliver(old_file)
  for version in ["2", "3", "4"] {
    wait(10s)
    write_file("forecast", "version {version}")
  }

  wait(2s)
  expect process.stderr().contains("{suspicion} ./forecast,") and runs().size == 9
  process
}

test "after three saves that cost runs, the watcher waits a minute and then publishes"
    with scenarios {
  with_machine(() => {
    _ = watch_three_saves()
    wait(57s)
    expect runs().size == 9
    wait(70s)
    expect published() == from_scratch(old_file) and runs().size == 12
  })
}

test "a write to the final name is noticed during that minute" with scenarios {
  with_machine(() => {
    process = watch_three_saves()
    write_in_place(half_file)
    wait(1s)
    expect hold_count(process) == 1
    wait(5m)
    expect published() == []
  })
}

type Turn = save(CommandFile) | await_next_run
type Turns = List<Turn> where it.size <= 12

test "commands are held back just when changes have cost three runs in a row" (
  is_early: Bool,
  turns: Turns,
) with scenarios {
  set_time_limit(120s)
  with_machine(() => {
    for file in CommandFile.all { write_file(file.path, "") }
    upload_more(header + List.filled_by(20, number => "item{number},1\n").join(""))
    if not is_early { finish_upload() }
    process = start_command("{places} --jobs 1 --depends model forecast script.R")
    wait(2s)

    var run_count = 1, loss_count = 0, pause_count = 0, paused_at: Moment? = none
    for at, turn in turns {
      match turn {
        :save(file) => {
          (saved_at, said) = (Clock.now(), process.stderr().size)
          write_file(file.path, "version {at}")
          wait(2s)
          if paused_at is none {
            loss_count += 1
            if loss_count < 3 { run_count += 1 } else { paused_at = saved_at }
            if loss_count >= 3 { pause_count += 1 }
          }

          expect process.stderr()[said..].contains(file.path)
        }
        :await_next_run => {
          for _ in 0..65 {
            if runs().size == run_count { wait(1s) }
          }

          run_count += 1
          if paused_at.take() is some(time) {
            expect Clock.now() >= time + 1m
          } else {
            loss_count = 0
          }
        }
      }

      expect runs().size == run_count and process.stderr().count(suspicion) == pause_count
    }
  })
}

// Which files count as the command's, and how the watcher lists them at its start.
import server/scenarios { read_file, run_command, start_command, wait, write_file }
import ../main { with_machine }
import ./helpers/machine { install }
import ./helpers/stand_ins { from_scratch, quick, runs }
import ./helpers/uploads { deliver, finish_upload, header, old_file, upload_more }
import ./helpers/watchers { places, published, run_once }

test "a result is reused with the same arguments, and not with others" with scenarios {
  with_machine(() => {
    deliver("{header}bed,1\n")
    long = "x".repeat(5000)
    for arguments in ["-n 1", "-n 2", "-n 2", "{long}.sh", "{long}/y.sh"] {
      ended = run_once("--depends /bin/forecast", "forecast {arguments}")
      expect ended.exit_code == 0
    }

    expect runs().size == 4
  })
}

test "results aren't reused once the program, its script or a dependency changes" with scenarios {
  with_machine(() => {
    for path in ["script.R", "model"] { write_file(path, "version 1") }
    process = start_command("{places} --once --depends model forecast --vanilla script.R")
    upload_more("{header}bed,1\nsofa,2\n")
    wait(each(30s, 2m))
    write_file(each("/bin/forecast", "script.R", "model"), "version 2")
    wait(2m)
    finish_upload()
    expect process.wait_for_exit(5m) == 0 and runs() == ["bed,1\n", "bed,1\n", "sofa,2\n"]
  })
}

test "results aren't reused once a script that's named inside an argument changes" with scenarios {
  with_machine(() => {
    deliver("{header}bed,1\n")
    arguments = each("--file=script.R", "-c 'Rscript script.R'")
    for version in ["1", "1", "2"] {
      write_file("script.R", version)
      expect run_once(command: "forecast {arguments}").exit_code == 0
    }

    expect runs().size == 2
  })
}

test "results aren't reused once a program that's run through another changes" with scenarios {
  with_machine(() => {
    for wrapper in ["timeout", "sh", "nice"] { install("/bin/{wrapper}", wrapper) }
    deliver(old_file)
    (command, program) = each(
      ("timeout 1h ./forecast", "forecast"),
      ("sh -c './forecast 2>>errors.log'", "forecast"),
      ("nice forecast", "/bin/forecast"),
    )

    for (version, run_count) in [("1", 3), ("1", 3), ("2", 6)] {
      install(program, version)
      expect run_once(command: command).exit_code == 0 and runs().size == run_count
    }
  })
}

test "a change to a log that's among the arguments doesn't throw work away" with scenarios {
  with_machine(() => {
    deliver("{header}bed,1\n")
    process = start_command("{places} --once forecast runs.log")
    wait(30s)
    write_file("runs.log", "started bed")
    expect process.wait_for_exit(5m) == 0 and runs().size == 1
  })
}

test "a log that's named like a script doesn't count after >>" with scenarios {
  with_machine(() => {
    deliver(old_file)
    process = start_command("{places} --once --jobs 3 forecast -c 'echo ran >> audit.sql; cat'")
    expect process.wait_for_exit(90s) == 0 and published() == from_scratch(old_file)
    expect read_file("audit.sql") == "-- ran\n".repeat(3)
  })
}

// The files that a watcher has listed as the command's.
fn followed(log: Str) -> List<Text> {
  log.lines()
    .filter_map(line => copy (try line.strip_prefix("following edits to ")).trim_chars("\""))
}

// The words that a watcher has said find no file.
fn unfound(log: Str) -> List<Text> {
  log.lines().filter_map(line => {
    copy (try line.strip_suffix(" looks like a script, but finds no file")).trim_chars("\"")
  })
}

test "a script that can't be found has to be given with --depends" with scenarios {
  with_machine(() => {
    deliver(old_file)
    write_file("my model.sh", "1")
    command = `forecast -c 'sh "my model.sh"'`
    refused = run_once(command: command)
    expect refused.exit_code == 2 and runs() == [] and refused.stderr.contains("--depends")
    expect unfound(refused.stderr) == ["model.sh"] and followed(refused.stderr) == ["/bin/forecast"]

    for (version, run_count) in [("1", 3), ("1", 3), ("2", 6)] {
      write_file("my model.sh", version)
      ended = run_once("--depends 'my model.sh'", command)
      expect ended.exit_code == 0 and runs().size == run_count
      expect unfound(ended.stderr) == ["model.sh"]
      expect followed(ended.stderr) == ["/bin/forecast", "my model.sh"]
    }
  })
}

test "no command is run with a script that's somewhere else, or isn't there yet" with scenarios {
  with_machine(() => {
    deliver(old_file)
    for path in ["models/other.sh", "model.jar", "lib.jar"] { write_file(path, "") }
    (arguments, word) = each(
      ("-c 'sh ~/other.sh'", "~/other.sh"),
      ("-c 'cd models && sh other.sh'", "other.sh"),
      ("-cp model.jar:lib.jar", "model.jar:lib.jar"),
      ("-c 'tee -a audit.sql'", "audit.sql"),
    )

    refused = run_command("{places} {each("--once", "")} forecast {arguments}")
    expect refused.exit_code == 2 and runs() == [] and unfound(refused.stderr) == [word]
  })
}

test "a script that's found is listed, and needs no --depends" with scenarios {
  with_machine(() => {
    deliver(old_file)
    for path in ["my model.sh", "plain.sh"] { write_file(path, "") }
    (arguments, script) = each(
      ("'my model.sh'", "my model.sh"),
      ("'--file=my model.sh'", "my model.sh"),
      ("-fplain.sh", "plain.sh"),
      ("plain.sh ./plain.sh", "plain.sh"),
      ("-c 'sh plain.sh 2>> log.sql'", "plain.sh"),
    )

    ended = run_once(command: "forecast {arguments}")
    expect ended.exit_code == 0 and unfound(ended.stderr) == []
    expect followed(ended.stderr) == ["/bin/forecast", script]
    expect ended.stderr.contains("anything else needs --depends")
  })
}

// Ways to tell a command of a script in some folder, whether or not a watcher can follow them.
table Wording  | before: Str        | after: Str | folder: Str {
  alone        | ""                 | ""         | ""
  long_option  | "--file="          | ""         | ""
  short_option | "-f"               | ""         | ""
  shell_line   | "sh "              | " -x"      | ""
  quoted       | "sh \""            | "\""       | ""
  from_home    | "sh ~/"            | ""         | "home/"
  by_variable  | "sh $MODELS/"      | ""         | "models/"
  after_cd     | "cd models && sh " | ""         | "models/"
  class_path   | "lib.jar:"         | ""         | ""
}

table Prefix | text: Str {
  plain      | ""
  with_space | "my "
  with_sign  | "weeks=4-"
  with_amp   | "R&D-"
}

data Use { wording: Wording, prefix: Prefix, starts_argument: Bool }
type Uses = List<Use> where 1 <= it.size <= 3

test "however scripts are named, each is listed or warned of, and the list is true" (uses: Uses)
    with scenarios {
  set_time_limit(120s)
  with_machine(() => {
    var arguments = List<Text>(), scripts = List<Text>()
    for at, one in uses {
      name = "{one.prefix.text}model{at}.sh"
      scripts.push("{one.wording.folder}{name}")
      write_file(scripts[at], "1")
      earlier = if not one.starts_argument and arguments.pop() is some(line) {
        "{line}; "
      } else {
        ""
      }

      arguments.push("{earlier}{one.wording.before}{name}{one.wording.after}")
    }

    deliver("{header}bed,1\n")
    command = "{quick} '{arguments.join("' '")}'"
    first = run_once(command: command)
    (listed, named) = (followed(first.stderr), unfound(first.stderr))
    expect (first.exit_code, runs().size) == if named.is_empty() { (0, 1) } else { (2, 0) }

    with_depends = "--depends /bin/forecast"
    expect run_once(with_depends, command).exit_code == 0
    for at, script in scripts {
      expect listed.has(script) != named.any(word => word.ends_with("model{at}.sh"))
      write_file(script, "2")
      expect run_once(with_depends, command).stderr.contains("0 reused, 1 run")
        == listed.has(script)
    }
  })
}

// Three stand-ins for the forecasting command, each followed by what it leaves or should print.
import io
import json { Json }
import sockets
import system
import tasks
import server/scenarios { read_file, write_file }
import ./machine { files_in }
import ./uploads { header }

// The commands that choose each stand-in. Plain "forecast" takes a minute.
pub const quick = "forecast --quick"
pub const summing = "forecast --sum"
pub const recording = "forecast --record script.R"

// A stand-in for the forecasting command. It takes a minute, and prints its input in capitals. It
// fails on a section that has "bad" in it. Each run leaves its input in runs/, and a line in
// audit.sql if an argument mentions that.
pub fn forecast() -> u8 {
  {
    if Env.args().first() is some(option) and option == "--record" { return forecast_by_script() }
    if Env.args().first() is some(option) and option == "--sum" { return forecast_by_plan() }
    section = io.read_stdin()
    io.save("runs/{Random.below(1 << 60)}", section, durable: false)
    if Env.args().any(argument => argument.contains("audit.sql")) {
      io.append_lines("audit.sql", "-- ran\n")
    }

    io.write_stdout(section.upper_ascii())
    if Env.args().is_empty() or Env.args()[0] != "--quick" { _ = tasks.sleep(1m) }
    if section.contains("bad") { 3 } else { 0 }
  } catch _ {
    1
  }
}

// Returns the rows that each run of the command was given, sorted.
pub fn runs() -> List<Text> {
  files_in("runs").map(((_, section)) => copy section.trim_prefix(header)).sorted()
}

// What processing a file from scratch gives, worked out without any of the program's code.
pub fn from_scratch(file: Str) -> List<(Text, Text)> {
  var results = Map<Text, Text>()
  for line in file.lines()[1..] {
    results.get_or_insert("{line.cut(',').0}.out", header).add("{line}\n")
  }

  results.map((name, section) => (copy name, section.upper_ascii())).sorted()
}

// What one run of `forecast --sum` does. One that hangs exits with 0 on SIGTERM.
pub type Conduct = succeed | break_down | hang

// A product's runs follow these in turn, and then keep to the last.
pub fn plan(product: Str, conducts: [Conduct]) {
  write_file("plans/{product.percent_encode()}", conducts.map(conduct => conduct.name).join(" "))
}

// A stand-in that takes two seconds to add up the units, unless it has another plan. Each run adds
// its product to the file "started", and says on standard error which of that product's it is.
fn forecast_by_plan() -> u8 {
  rows = io.read_stdin().utf8_lossy().lines()[1..].map(row => copy row)
  product = rows[0].cut(',').0
  io.append_lines("started", "{product}\n")
  number = io.read_text("started").lines().count(line => line == product)
  io.print_error("run {number}")

  planned = io.read_text(
    "plans/{product.percent_encode()}"
  ) catch io.Error { reason: :missing, .. } {
    "succeed"
  }

  name = planned.words().list().first_items(number).last() else panic("a plan isn't empty")
  conduct = Conduct.from_name(name) else panic("a plan has only conducts")
  total = rows.sum(row => row.split(',').get(1)?.to_int() else panic("a row has units"))
  io.write_stdout(if conduct is :succeed { "{total}" } else { "99" })
  _ = sockets.until_signal(
    [:term],
    1m,
    () => tasks.sleep(if conduct is :hang { forever } else { 2s }),
  )
  if conduct is :break_down { 3 } else { 0 }
}

// The product of each run of `forecast --sum` so far, in order.
pub fn started() -> Text { (read_file("started") else "").lines().join(" ") }

pub const old_sums: List<(Text, Text)> = [("bed.out", "1"), ("desk.out", "3"), ("sofa.out", "2")]

pub const new_sums: List<(Text, Text)> = [
  ("bed.out", "10"),
  ("desk.out", "30"),
  ("sofa.out", "200"),
]

pub fn old_sums_with(ending: Str) -> List<(Text, Text)> {
  [("bed{ending}", "1"), ("sofa{ending}", "2"), ("desk{ending}", "3")]
}

// The published file of a product that broke down in its run with this number.
pub fn breakdown(product: Str, run: Int) -> (Text, Text) {
  ("{product}.err", "the command exited with 3\nrun {run}\n")
}

pub table CommandFile | path: Str {
  program             | "/bin/forecast"
  script              | "script.R"
  model               | "model"
}

// What the command's files hold, and the section in capitals. It's also what a good run prints.
pub type Work = Text

// `ended` is none if the run is under way or was stopped.
pub data Run { work: Work, started: Moment, ended: Moment? = none, has_failed: Bool = false }

Run is Json

fn read_command_files() -> Text {
  CommandFile.all.map(file => io.read_text(system.any_path(file.path))).join(" ")
}

// A stand-in for a command whose result depends on its files, from its start to its end. During an
// outage it prints a part of sofa's result, and fails. Each run leaves a `Run` in runs/.
fn forecast_by_script() -> u8 {
  record: Path = "runs/{Random.below(1 << 60)}"
  files = read_command_files()
  var run = Run {
    work: "{files} {io.read_stdin().utf8_lossy().upper_ascii()}",
    started: Clock.now(),
  }

  io.save(record, json.encode(run))
  io.write_stdout(run.work[..5])
  if tasks.sleep(20s) is not :woke { return 0 }

  run.has_failed = io.exists("outage") and run.work.contains("SOFA")
  if not run.has_failed { io.write_stdout(run.work[5..]) }
  if read_command_files() != files { io.write_stdout("by a mix of two commands") }
  run.ended = Clock.now()
  io.save(record, json.encode(run))
  if run.has_failed { 3 } else { 0 }
}

// A command that's killed as it saves its record leaves a hidden file, which isn't a record.
pub fn recorded_runs() -> List<Run> {
  records = files_in("runs").filter(((name, _)) => not name.starts_with("."))
  found = records.map(((_, text)) => json.decode<Run>(text) catch e { panic("{e}") })
  found.sorted_by(run => run.started)
}

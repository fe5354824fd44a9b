import system { FakeDisk }
import unix

with Fs, Disk, FileInfo, FileControl = FakeDisk.new(),
  Process = unix.FakeProcess.new(),
  Env = system.FakeEnv { vars: Map.of_pairs([("PATH", "/opt:/bin")]), arguments: [] }

// The ways that programs and shells are told of a script.
table Mention   | before: Str  | after: Str     | allows_spaces: Bool {
  alone         | ""           | ""             | true
  long_option   | "--file="    | ""             | true
  one_dash      | "-script="   | ""             | true
  short_option  | "-f"         | ""             | true
  shell_line    | "python3 "   | " --weeks 4"   | false
  shell_option  | "R --file="  | " -q"          | false
  shell_short   | "awk -f"     | " -"           | false
  pipeline      | "sort|"      | "|tail -1"     | false
  several_lines | "set -e\n\t" | ";echo done"   | false
  subshell      | "true&&("    | ")"            | false
  redirected    | "psql <"     | ">/dev/stdout" | false
  single_quotes | "Rscript '"  | "'"            | false
  double_quotes | "source(\""  | "\")"          | false
}

fn read_recipe(argument: Str, dependencies: List<Path> = []) -> Recipe {
  arguments = [system.any_setting(argument)]
  Recipe.read(Definition { program: "forecast", arguments, dependencies })
}

fn install(path: Str, contents: Str, mode: Int = 0o755) {
  Fs.write_file(path, contents)
  file_details.chmod(system.any_path(path), mode)
}

fn expect_noticed(argument: Str, change: fn() fails io.Error) {
  first = read_recipe(argument)
  first.check()
  expect read_recipe(argument).key("section") == first.key("section")

  change()
  expect first.check() fails RecipeChanged { .. }
  expect read_recipe(argument).key("section") != first.key("section")
}

test "however an argument names a script, an edit to it is noticed and changes the key" {
  mention = each(Mention.all)
  script = each("model.py", "./models/v-2.R", "/srv/Poäng.SH", "weeks=4/my model (2).sql")
  if script.has(' ') and not mention.allows_spaces { return }

  Fs.write_file(script, "version 1")
  argument = "{mention.before}{script}{mention.after}"
  expect_noticed(argument, () => Fs.write_file(script, "version two"))
}

// The places where a word may find a program.
table Place      | word: Str          | path: Str {
  here           | "./model"          | "model"
  here_by_name   | "model"            | "model"
  below          | "v=2/my model (2)" | "v=2/my model (2)"
  absolute       | "/srv/poäng"       | "/srv/poäng"
  on_path        | "model"            | "/opt/model"
  script_on_path | "model.py"         | "/opt/model.py"
}

test "however an argument names a program, its coming, going or editing changes the key" {
  (mention, place) = (each(Mention.all), each(Place.all))
  if place.word.has(' ') and not mention.allows_spaces { return }

  argument = "{mention.before}{place.word}{mention.after}"
  expect_noticed(argument, () => install(place.path, "version 1"))
  expect_noticed(argument, () => install(place.path, "version two"))
  expect_noticed(argument, () => io.remove(system.any_path(place.path)))
}

test "a word that finds a program both here and on PATH covers both" {
  for path in ["model", "/bin/model"] { install(path, "version 1") }
  expect_noticed("model", () => install(each("model", "/bin/model", "/opt/model"), "version two"))
}

test "the key says which word found a program" {
  install("model", "version 1")
  expect_noticed("./model || ./spare", () => io.rename("model", "spare"))
}

test "a program that can be run but not read still counts" {
  install("model", "version 1", 0o111)
  expect_noticed("./model", () => {
    io.remove("model")
    install("model", "version two", 0o111)
  })
}

// This key is from before the programs among the arguments counted.
test "a command that gains no file keeps its keys" {
  for path in ["/bin/forecast", "run.sh", "model", "folder/model"] { install(path, "version 1") }
  install("runs.log", "", 0o644)
  command = read_recipe("forecast ./run.sh run.sh ./model runs.log folder missing", ["model"])
  expect command.key("section")
    == "f46a66057d291b048441b941b2c6c29374e3ebc2d8f73c4eb9b53c948d93bf94"
}

// The results in an existing output folder are found by keys that were made in this way.
test "each kind of file has the same part in a key as it has had" {
  for path in ["run.sh", "model", "/opt/tool"] { install(path, "version 1") }
  install("weights", "version 1", 0o644)
  command = read_recipe("run.sh gone.py model tool", ["weights", "gone"])
  expect command.key("section")
    == "81a657cb7a7250032acffda5d5dce3a25fe4b08ecba507838899a0bdeb2be8a2"
}

test "a word that a shell writes to doesn't count, unless it's also named elsewhere" {
  name = each("audit.sql", "./model")
  quote = each("", "'", "\"")
  redirection =
    "{each(">", ">>", "2>>", "&>", ">|", ">&")}{each("", " ", " \t ")}{quote}{name}{quote}"
  install(name, "version 1")
  first = read_recipe("cat{redirection};cat")
  install(name, "version two")
  first.check()
  expect read_recipe("cat{redirection};cat").key("section") == first.key("section")

  argument = each("{name} {redirection}", "cat {redirection} {name}")
  expect_noticed(argument, () => install(name, "version three"))
}

test "a word that only comes somewhere after a > still counts" {
  before = each("2>&1 ", ">&2 ", "tee >(", "> log|", ">log\n", "grep '>' ", "grep \"<a>\"|")
  name = each("model.sql", "./model")
  install(name, "version 1")
  expect_noticed("{before}{name}", () => install(name, "version two"))
}

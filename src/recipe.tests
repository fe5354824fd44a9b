import system { FakeDisk }
import unix

with Fs, Disk, FileInfo, FileControl = FakeDisk.new(),
  Process = unix.FakeProcess.new(),
  Env = system.FakeEnv { vars: Map(), arguments: [] }

// The ways that programs and shells are told of a script.
table Mention   | before: Str  | after: Str     | allows_spaces: Bool {
  alone         | ""           | ""             | true
  long_option   | "--file="    | ""             | true
  one_dash      | "-script="   | ""             | true
  short_option  | "-f"         | ""             | true
  shell_line    | "python3 "   | " --weeks 4"   | false
  shell_option  | "R --file="  | " -q"          | false
  shell_short   | "awk -f"     | " -"           | false
  pipeline      | "sort|"      | "|tail -1"     | false
  several_lines | "set -e\n\t" | ";echo done"   | false
  subshell      | "true&&("    | ")"            | false
  redirected    | "psql <"     | ">/dev/stdout" | false
  single_quotes | "Rscript '"  | "'"            | false
  double_quotes | "source(\""  | "\")"          | false
}

fn read_recipe(argument: Str) -> Recipe {
  arguments = [system.any_setting(argument)]
  Recipe.read(Definition { program: "forecast", arguments, dependencies: [] })
}

test "however an argument names a script, an edit to it is noticed and changes the key" {
  mention = each(Mention.all)
  script = each("model.py", "./models/v-2.R", "/srv/Poäng.SH", "weeks=4/my model (2).sql")
  if script.has(' ') and not mention.allows_spaces { return }

  Fs.write_file(script, "version 1")
  argument = "{mention.before}{script}{mention.after}"
  first = read_recipe(argument)
  first.check()
  expect read_recipe(argument).key("section") == first.key("section")

  Fs.write_file(script, "version two")
  expect first.check() fails RecipeChanged {}
  expect read_recipe(argument).key("section") != first.key("section")
}

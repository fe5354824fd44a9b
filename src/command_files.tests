import file_details
import system { FakeDisk }
import unix

with Fs, Disk, FileInfo, FileControl = FakeDisk.new(),
  Process = unix.FakeProcess.new(),
  Env = system.FakeEnv { vars: Map.of_pairs([("PATH", "/opt:/bin")]), arguments: [] }

fn command_with(argument: Str) -> Definition {
  Definition { program: "forecast", arguments: [system.any_setting(argument)], dependencies: [] }
}

fn unfound_in(argument: Str) -> List<Text> { command_with(argument).unfound_scripts() }

test "a file accounts only for the words that are part of its name" {
  for path in ["my model.sh", "old.sql notes"] { Fs.write_file(path, "") }
  Fs.write_file("/opt/tool.py", "")
  file_details.chmod("/opt/tool.py", 0o755)
  expect unfound_in(each("-fmy model.sh", "old.sql notes", "nice tool.py", "cat > log.sql")) == []
  expect unfound_in("sh model.sh; R --file=my model.sh") == ["model.sh"]
  expect unfound_in("sh a.R b.py a.R --with=tool.py") == ["a.R", "b.py"]
}

test "a folder isn't a script" {
  Fs.write_file("chart.js/index", "")
  expect unfound_in("--lib=chart.js") == ["--lib=chart.js"]
}

test "a script that can't be looked at is an error, but any other text just finds no file" {
  for path in ["locked/model.sh", "plain.sh"] { Fs.write_file(path, "") }
  file_details.chmod("locked", 0)
  expect command_with("locked/model.sh").found_files() fails io.Error { reason: :denied, .. }
  expect unfound_in("locked/run plain.sh gone.sh -x") == ["gone.sh"]
}

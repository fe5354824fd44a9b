import exec { FakeExec, FakeStreams, Script, Scripts }
import system { FakeDisk, FakeLog }
import unix
import ./command_files { Definition }

with Fs, Disk, FileInfo, FileControl = FakeDisk.new(),
  Exec, Scripts = FakeExec.new(),
  Net = FakeStreams.new(),
  Process = unix.FakeProcess.new(),
  Env = system.FakeEnv { vars: Map(), arguments: [] },
  Log = FakeLog.new()

const sales = "product\nbed\nsofa\nbed\n"

// Returns a pool whose command follows the script, and the section of bed in the file "sales".
fn set_up(script: Script) -> (Pool, Section) {
  Exec.register("forecast", script)
  io.save("sales", sales)
  var index = sections.Index.new(sections.Format {
    column: "product".bytes,
    separator: ',',
    max_row_bytes: 99,
  })

  index.add(sales)
  (results, _) = store.open("out")
  command = Recipe.read(Definition { program: "forecast", arguments: [], dependencies: [] })
  (Pool.new(results, command, 2, forever), copy index.sections[0])
}

test "a section is run once, and what the command prints is kept" {
  var (pool, bed) = set_up(Script { steps: [:stdout("4"), :sleep(1h), :stdout("2")] })
  expect pool.start_if_needed(io.open("sales"), bed)
  expect io.read_text(pool.store.locate_input(pool.key(bed))) == "product\nbed\nbed\n"
  expect not pool.start_if_needed(io.open("sales"), bed)

  pool.wait()
  expect pool.collect() == [] and io.read_text("out/finished/{pool.key(bed)}") == "42"
  expect not pool.start_if_needed(io.open("sales"), bed)
}

test "nothing is kept if the command fails, or if part of its output is lost" {
  is_write_lost = each(false, true)
  var (pool, bed) =
    set_up(Script { steps: [:stdout("42")], code: if is_write_lost { 0 } else { 1 } })
  expect pool.start_if_needed(io.open("sales"), bed)
  if is_write_lost { Fs.failing_changes = [0] }

  pool.wait()
  expect pool.collect().map(failure => (copy failure.key, failure.is_publishable))
    == [(pool.key(bed), not is_write_lost)]
  expect io.list_names("out/finished") == [] and io.list_names("out/scratch") == []
}

test "a section that has changed since it was read isn't run" {
  var (pool, bed) = set_up(Script {})
  io.save("sales", each("product\nbed\nsofa\ncot\n", "product\nbed\n"))
  expect pool.start_if_needed(io.open("sales"), bed) fails FileChanged {}
  expect Exec.calls == [] and io.list_names("out/scratch") == []
}

test "a command's errors are logged after its product's name, however it ends" {
  var (pool, bed) = set_up(Script { steps: [:stderr("one\ntw"), :stderr("o"), :sleep(1h)] })
  expect pool.start_if_needed(io.open("sales"), bed)
  _ = tasks.sleep(1s)
  match each(0..3) {
    0 => pool.wait()
    1 => _ = pool.reload_recipe()
    else => pool.stop_all()
  }

  expect Log.lines == [`"bed": one`, `"bed": two`]
}

test "a failure's report has its reason and its errors, and none of its output" {
  var (pool, bed) = set_up(Script { steps: [:stdout("99"), :stderr("too few\r\nweeks")], code: 3 })
  expect pool.start_if_needed(io.open("sales"), bed)
  pool.wait()
  expect pool.collect()[0].report == "the command exited with 3\ntoo few\r\nweeks".bytes
}

test "a command that can't be started isn't a failure to publish" {
  var (pool, bed) = set_up(Script { runnable: false })
  if each(false, true) { Exec.scripts.clear() }
  expect pool.start_if_needed(io.open("sales"), bed)
  pool.wait()
  expect pool.collect().map(failure => failure.is_publishable) == [false]
}

// The final name may be a symbolic link.
import file_details
import io
import server/scenarios { start_command, wait, write_file }
import ../main { with_machine }
import ./helpers/actions { Action, FinalName }
import ./helpers/held_names { hold_count, start_on_held_name, watch_a_copy_die }
import ./helpers/machine { on_machine, point }
import ./helpers/stand_ins { breakdown, from_scratch, old_sums, plan, started, summing }
import ./helpers/uploads { deliver, half_file, old_file, write_in_place }
import ./helpers/watchers { places, published, start_watching, stop }

test "a link to a held name is held, and replacing the link doesn't release that name"
    with scenarios {
  with_machine(() => {
    stop(watch_a_copy_die())
    on_machine(() => file_details.make_symlink("in/sales.csv", "latest.csv"))
    process = start_command("--file latest.csv --out out --once forecast")
    wait(5m)
    expect published() == from_scratch(old_file) and hold_count(process) == 1

    write_file("latest.csv.part", old_file)
    on_machine(() => io.rename("latest.csv.part", "latest.csv"))
    expect process.wait_for_exit(5m) == 0
    _ = start_on_held_name()
  })
}

test "a copy that dies on top of the file that a link leads to isn't published" with scenarios {
  with_machine(() => {
    deliver(old_file)
    on_machine(() => file_details.make_symlink("in/sales.csv", "latest.csv"))
    process = start_command("--file latest.csv --out out forecast")
    wait(3m)
    write_in_place(half_file)
    wait(3m)
    expect published() == from_scratch(old_file) and hold_count(process) == 1
  })
}

test "a final name that's a link has its failures retried, and gets mended results" with scenarios {
  with_machine(() => {
    plan("sofa", [:break_down, :succeed])
    write_file("in/week1.csv", old_file)
    point("in/sales.csv", "week1.csv")
    process = start_watching("--jobs 1 --allow-failures 1", summing)
    wait(1m)
    expect published() == old_sums[..2] + [breakdown("sofa", 1)]

    on_machine(() => io.rename("in/sales.csv", "in/x"))
    wait(each(0s, 2s))
    on_machine(() => io.rename("in/x", "in/sales.csv"))
    wait(1m)
    expect published() == old_sums and started() == "bed sofa desk sofa"

    write_file("/bin/forecast", "version 2")
    wait(1m)
    on_machine(() => io.remove("in/sales.csv"))
    on_machine(() => file_details.make_symlink("week1.csv", "in/sales.csv"))
    wait(1m)
    expect started() == "bed sofa desk sofa bed sofa desk"
    expect process.stderr().count("published 3 results") == 2
  })
}

type Nudge = Action
  where it is :rename_away_and_back | :make_again | :replace | :chmod | :edit_command | :leave_alone

// The next one comes either while the commands run, or once they've all ended.
type Nudges = List<(Nudge, Bool)> where it.size <= 5

// A nudge just as a run ends may be noticed before or after the next one starts. So this returns
// early in a run, or else when none has started for a while.
fn await_next_start() {
  earlier = started()
  for _ in 0..50 {
    if started() == earlier { wait(100ms) }
  }

  wait(200ms)
}

// Returns the runs and the published files after each nudge, when sofa fails three times.
fn effects_of(nudges: Nudges, is_link: Bool) -> List<(Text, List<(Text, Text)>)> {
  on_machine(() => {
    io.remove_tree("out")
    io.remove("started")
    io.remove("in/sales.csv")
  })

  var final = FinalName { file: old_file, is_link }
  final.make_at("in/sales.csv")
  process = start_command("{places} --jobs 1 --allow-failures 1 {summing}")
  await_next_start()
  var effects = List<(Text, List<(Text, Text)>)>()
  for at, (nudge, is_hasty) in nudges {
    final.act(nudge, "version {at} for {is_link}")
    if is_hasty {
      await_next_start()
    } else {
      wait(90s)
      effects.push((started(), published()))
    }
  }

  stop(process)
  effects
}

test "whatever is done to the final name, a link has the same effects as a plain file" (
  nudges: Nudges,
) with scenarios {
  set_time_limit(120s)
  with_machine(() => {
    plan("sofa", [:break_down, :break_down, :break_down, :succeed])
    write_file("in/week1.csv", old_file)
    expect effects_of(nudges, true) == effects_of(nudges, false)
  })
}

// Time limits, tries, and the failures that may be published.
import server/scenarios { power_loss, remove_file, wait, write_file }
import ../main { with_machine }
import ./helpers/machine { files_in }
import ./helpers/stand_ins {
  Conduct, breakdown, from_scratch, new_sums, old_sums, plan, started, summing,
}
import ./helpers/uploads {
  deliver, finish_upload, header, new_file, old_file, rename_away_and_back, upload_more,
}
import ./helpers/watchers { manifest_names, publish_old_sums, published, run_once, start_watching }

test "a run that's over its time limit has failed, even if it then exits with 0" with scenarios {
  with_machine(() => {
    plan("sofa", [:hang, :succeed])
    deliver(old_file)
    start = Clock.now()
    refused = run_once("--jobs 1 --time-limit 3", summing)
    expect refused.exit_code == 1 and 7s <= Clock.now() - start < 8s and published() == []
    expect refused.stderr.contains(`"sofa": the command ran over its time limit`)

    expect run_once("--time-limit {each(60, Int.max_value())}", summing).exit_code == 0
    expect published() == old_sums and started() == "bed sofa desk sofa"
  })
}

test "an early run's time limit counts from its own start" with scenarios {
  with_machine(() => {
    plan("bed", [:hang, :succeed])
    upload_more(old_file)
    process = start_watching("--once --time-limit 10 --jobs 3", summing)
    wait(5s)
    if each(false, true) { finish_upload() }
    wait(3s)
    expect not process.stderr().contains("time limit")
    wait(2s)
    expect process.stderr().contains(`"bed": the command ran over its time limit`)
  })
}

test "a product that fails is tried again, after the others have had their first try"
    with scenarios {
  with_machine(() => {
    plan("bed", [:break_down, :break_down, :succeed])
    deliver(old_file)
    if each(false, true) {
      ended = run_once("--jobs 1 --tries 3", summing)
      expect ended.exit_code == 0
        and ended.stderr.contains("published 3 results: 0 reused, 3 run\n")
      expect started() == "bed sofa desk bed bed" and published() == old_sums
    } else {
      expect run_once("--jobs 1 --tries 2", summing).exit_code == 1
      expect started() == "bed sofa desk bed" and published() == []
    }
  })
}

test "a product whose early run fails has all its tries, and its first before any further one"
    with scenarios {
  with_machine(() => {
    plan("bed", [:hang, :break_down])
    plan("sofa", [:break_down, :succeed])
    plan("desk", [:hang])
    upload_more("{header}bed,1\nsofa,2\n")
    process = start_watching("--once --jobs 2 --tries 2 --time-limit 10", summing)
    upload_more("desk,3")
    finish_upload()
    expect process.wait_for_exit(1m) == 1

    // sofa's second try is already waiting when bed's early run fails.
    expect started() == "bed sofa desk bed sofa bed desk"
  })
}

test "a run that's cut off by an edit doesn't use up a try" with scenarios {
  with_machine(() => {
    plan("bed", [:hang, :succeed])
    deliver("{header}bed,1\n")
    process = start_watching("--once", summing)
    write_file("/bin/forecast", "version 2")
    expect process.wait_for_exit(1m) == 0 and started() == "bed bed"
  })
}

test "an allowed failure is published in its result's place, and is never reused" with scenarios {
  with_machine(() => {
    publish_old_sums()
    plan("sofa", [:break_down])
    deliver(new_file)
    refused = run_once("--jobs 1", summing)
    expect refused.exit_code == 1 and refused.stderr.contains("\n\"sofa\": run 2\n")
    expect published() == old_sums

    partly = run_once("--allow-failures 1", summing)
    expect partly.exit_code == 3 and started() == "bed sofa desk bed sofa desk sofa"
    expect partly.stderr.contains("published 2 results: 2 reused, 0 run, 1 failed\n")
    expect published() == new_sums[..2] + [breakdown("sofa", 3)]
    expect manifest_names() == ["bed.out", "sofa.err", "desk.out"]
    expect files_in("out/scratch") == []

    plan("sofa", [:succeed])
    wholly = run_once("--allow-failures 1", summing)
    expect wholly.exit_code == 0 and started() == "bed sofa desk bed sofa desk sofa sofa"
    expect wholly.stderr.contains("published 3 results: 2 reused, 1 run\n")
      and published() == new_sums
  })
}

test "a file with too many failures, or with no result, is refused" with scenarios {
  with_machine(() => {
    publish_old_sums()
    for product in ["bed", "sofa", "desk"] { plan(product, [:break_down]) }
    deliver(new_file)
    expect run_once("--allow-failures 5", summing).exit_code == 1 and published() == old_sums
    plan("bed", [:succeed])
    expect run_once("--allow-failures 1", summing).exit_code == 1 and published() == old_sums
    expect files_in("out/scratch") == []

    remove_file("started")
    expect run_once("--jobs 1 --allow-failures 2", summing).exit_code == 3
      and started() == "sofa desk"
    expect published() == [("bed.out", "10"), breakdown("desk", 1), breakdown("sofa", 1)]
  })
}

test "a product that hangs doesn't keep the others back" with scenarios {
  with_machine(() => {
    plan("sofa", [:hang])
    deliver(old_file)
    start = Clock.now()
    ended = run_once("--jobs 1 --time-limit 3 --allow-failures 1", summing)
    expect ended.exit_code == 3 and 7s <= Clock.now() - start < 8s
    expect ended.stderr.contains("published 2 results: 0 reused, 2 run, 1 failed\n")
    expect published()
      == old_sums[..2] + [("sofa.err", "the command ran over its time limit\nrun 1\n")]
  })
}

test "a failure is that of the last try, and isn't retried while its file sits there"
    with scenarios {
  with_machine(() => {
    plan("sofa", [:break_down])
    _ = start_watching("--jobs 1 --tries 2 --allow-failures 1", summing)
    upload_more(new_file)
    wait(1m)
    expect started() == "bed sofa"
    finish_upload()
    wait(10m)
    expect started() == "bed sofa sofa desk sofa"
    expect published() == new_sums[..2] + [breakdown("sofa", 3)]

    if each(false, true) { rename_away_and_back() } else { deliver("{new_file}bed,1\n") }
    wait(10m)
    expect published().last() == breakdown("sofa", 5)
  })
}

test "whatever fails, results and failures come and go in one step" with scenarios {
  set_time_limit(120s)
  with_machine(() => {
    report = "the command exited with 3\n"
    first = [("bed.err", copy report)] + from_scratch("{header}sofa,2\n")
    second = from_scratch("{header}bed,1\n") + [("sofa.err", copy report)]
    deliver("{header}bed,bad\nsofa,2\n")
    expect run_once("--allow-failures 1").exit_code == 3 and published() == first
    deliver("{header}bed,1\nsofa,bad\n")

    interrupted = simulate(() => run_once("--allow-failures 1"))

    // A fault may end sofa's command in another way, which is then its reason.
    reason = interrupted.stderr.lines().filter_map(line => line.strip_prefix(`"sofa": `)).last()
    expect (reason is some(text) and published() == second[..1] + [("sofa.err", "{text}\n")])
      or (interrupted.exit_code != 3 and published() == first)

    expect run_once("--allow-failures 1").exit_code == 3
    power_loss()
    expect published() == second
  })
}

type Plan = List<Conduct> where 1 <= it.size <= 4
type Few = Int where 0 <= it <= 3

table Naming     | option: Str              | result: Str     | failure: Str {
  usual          | ""                       | ".out"          | ".err"
  csv            | "--ending _forecast.csv" | "_forecast.csv" | ".err"
  bare           | "--ending ''"            | ""              | ".err"
  like_a_failure | "--ending .err"          | ".err"          | "~failed"
}

// One use of --once, on the old file or the new one.
data Round {
  is_new: Bool,
  plans: [Plan; 3],
  further_tries: Few,
  allowed: Few,
  is_parallel: Bool,
  naming: Naming,
}

type Rounds = List<Round> where it.size <= 4

const products: List<Text> = ["bed", "sofa", "desk"]

// The owner's rules for failures, worked out without any of the program's code.
type FailureModel {
  // Each product that has a result, and whether that's for the new file.
  finished: Set<(Text, Bool)> = Set(),
  published: List<(Text, Text)> = [],
}

// Returns the runs that one job would make in turn, and the files of the products that failed.
fn FailureModel.run(edit self, round: Round) -> (List<Text>, Map<Text, Text>) {
  var order = List<Text>(), failures = Map<Text, Text>()
  for turn in 1..=round.further_tries + 1 {
    for at, product in products {
      if @finished.has((copy product, round.is_new)) { continue }
      order.push(product)
      conducts = round.plans[at]
      match conducts[min(turn, conducts.size) - 1] {
        :succeed => {
          @finished.add((copy product, round.is_new))
          _ = failures.swap_remove(product)
        }
        :break_down => failures[product] = "the command exited with 3\nrun {turn}\n"
        :hang => failures[product] = "the command ran over its time limit\nrun {turn}\n"
      }
    }
  }

  (order, failures)
}

fn FailureModel.publish(edit self, round: Round, failures: Map<Text, Text>) {
  @published = (if round.is_new { new_sums } else { old_sums }).map(((name, total)) => {
    product = name.trim_suffix(".out")
    if failures.get(product) is some(report) {
      (product + round.naming.failure, copy report)
    } else {
      (product + round.naming.result, copy total)
    }
  })
}

test "whichever runs fail, the tries, the files, the counts and the exit code are the model's" (
  rounds: Rounds,
) with scenarios {
  set_time_limit(120s)
  with_machine(() => {
    var model = FailureModel {}, published_is_new: Bool? = none
    for round in rounds {
      write_file("started", "")
      for at, product in products { plan(product, round.plans[at]) }
      deliver(if round.is_new { new_file } else { old_file })
      limits = "--time-limit 3 --tries {round.further_tries + 1} --allow-failures {round.allowed}"
      ended = run_once(
        "--jobs {if round.is_parallel { 3 } else { 1 }} {limits} {round.naming.option}",
        summing,
      )

      reused = products.count(product => model.finished.has((copy product, round.is_new)))
      (order, failures) = model.run(round)
      expect started().words().list().sorted().join(" ") == order.sorted().join(" ")
      if not round.is_parallel { expect started() == order.join(" ") }

      if failures.size > round.allowed or failures.size == 3 {
        expect ended.exit_code == 1
      } else {
        // A repeat removes no result.
        if replace(edit published_is_new, round.is_new) != round.is_new {
          model.finished.retain(((_, is_new)) => is_new == round.is_new)
        }

        model.publish(round, failures)
        (count, failed) =
          (3 - failures.size, if failures.is_empty() { "" } else { ", {failures.size} failed" })
        expect ended.stderr.contains(
          "published {count} results: {reused} reused, {count - reused} run{failed}\n"
        )
        expect ended.exit_code == if failures.is_empty() { 0 } else { 3 }
      }

      expect published() == model.published
    }
  })
}

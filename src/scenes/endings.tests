// The names of the published files, under each --ending.
import sim
import server/scenarios { power_loss, wait }
import ../main { with_machine }
import ./helpers/stand_ins { breakdown, old_sums, old_sums_with, plan, started, summing }
import ./helpers/uploads {
  chmod_final, deliver, finish_upload, header, new_file, old_file, upload_more,
}
import ./helpers/watchers {
  expect_files, publish_old_sums, published, run_once, start_watching, stop,
}

test "another ending has the same results published under new names" with scenarios {
  with_machine(() => {
    deliver(old_file)
    expect run_once("--jobs 1 --ending .csv", summing).exit_code == 0
    expect_files([("bed.csv", "1"), ("sofa.csv", "2"), ("desk.csv", "3")])

    for (options, ending) in [("--ending _forecast.csv", "_forecast.csv"), ("", ".out")] {
      again = run_once(options, summing)
      expect again.exit_code == 0 and started() == "bed sofa desk"
      expect again.stderr.contains("published 3 results: 3 reused, 0 run\n")
      expect_files(old_sums_with(ending))
    }
  })
}

test "an ending may be empty, or start with a dash" with scenarios {
  with_machine(() => {
    deliver(old_file)
    ending = each("", "-forecast.csv", "-", "--", "-h", "..")
    expect run_once(each("--ending '{ending}'", "--ending={ending}"), summing).exit_code == 0
    expect_files(old_sums_with(ending))
  })
}

test "a product is spelled as usual before the ending, and keeps its dots" with scenarios {
  with_machine(() => {
    deliver("{old_file}a/b,4\n702.611.50,5\n")
    expect run_once("--ending .csv", summing).exit_code == 0
    expect_files(old_sums_with(".csv") + [("a%2Fb.csv", "4"), ("702.611.50.csv", "5")])
  })
}

test "a failure has its usual name beside results with another ending" with scenarios {
  with_machine(() => {
    plan("sofa", [:break_down, :succeed])
    deliver(new_file)
    options = "--jobs 1 --allow-failures 1 --ending _forecast.csv"
    expect run_once(options, summing).exit_code == 3
    expect_files([("bed_forecast.csv", "10"), breakdown("sofa", 1), ("desk_forecast.csv", "30")])

    expect run_once(options, summing).exit_code == 0 and started() == "bed sofa desk sofa"
    expect_files([
      ("bed_forecast.csv", "10"),
      ("sofa_forecast.csv", "200"),
      ("desk_forecast.csv", "30"),
    ])
  })
}

test "early results are published under the ending of the watcher that publishes" with scenarios {
  with_machine(() => {
    first = start_watching("--jobs 1", summing)
    upload_more(new_file)
    wait(1m)
    stop(first)
    expect started() == "bed sofa"

    second = start_watching("--ending .csv", summing)
    finish_upload()
    wait(1m)
    expect_files([("bed.csv", "10"), ("sofa.csv", "200"), ("desk.csv", "30")])
    expect second.stderr().contains("published 3 results: 2 reused, 1 run\n")
  })
}

test "an ending that's too long or has other characters exits with 2" with scenarios {
  with_machine(() => {
    deliver(old_file)
    expect run_once("--jobs 1 --ending _weekly_forecast.csv", summing).exit_code == 0
    expect_files(old_sums_with("_weekly_forecast.csv"))

    if each(false, true) { deliver(new_file) }
    for ending in ["_monthly_forecast.csv", "/x", "'.c sv'", ".kök"] {
      expect run_once("--ending {ending}", summing).exit_code == 2 and started() == "bed sofa desk"
      expect_files(old_sums_with("_weekly_forecast.csv"))
    }
  })
}

// After the chmod the early results are older than the final file, so only a repeat spares them.
test "publishing under another ending costs the next upload nothing" with scenarios {
  with_machine(() => {
    deliver(old_file)
    first = start_watching("--jobs 1 --ending '{each(".out", "", "_a.b.c")}'", summing)
    wait(1m)
    upload_more(new_file)
    wait(1m)
    stop(first)
    chmod_final()

    ending = each(".csv", "", "_forecast.csv")
    _ = start_watching("--jobs 1 --ending '{ending}'", summing)
    wait(1m)
    expect_files(old_sums_with(ending))
    finish_upload()
    wait(1m)
    expect started() == "bed sofa desk bed sofa desk"
    expect_files([("bed{ending}", "10"), ("sofa{ending}", "200"), ("desk{ending}", "30")])
  })
}

test "a result that would be called MANIFEST is published beside it" with scenarios {
  with_machine(() => {
    (product, ending) = each(("MANIFEST", ""), ("MANI", "FEST"))
    deliver("{old_file}{product},4\n")
    expect run_once("--ending '{ending}'", summing).exit_code == 0
    expect_files(old_sums_with(ending) + [("%4DANIFEST", "4")])

    expect run_once(command: summing).stderr.contains("published 4 results: 4 reused, 0 run\n")
    expect_files(old_sums_with(".out") + [("{product}.out", "4")])
  })
}

fn displaced_breakdown(product: Str) -> (Text, Text) {
  ("{product}~failed", breakdown(product, 1).1)
}

test "a failure never has the name of another product's result" with scenarios {
  with_machine(() => {
    (other, ending) = each(("sofa.err", ""), ("sofa.", "err"), ("so", "fa.err"))
    (sofa_fails, other_fails) = (each(false, true), each(false, true))
    if sofa_fails { plan("sofa", [:break_down]) }
    if other_fails { plan(other, [:break_down]) }
    deliver("{header}bed,1\nsofa,2\n{other},3\n")

    ended = run_once("--allow-failures 2 --ending '{ending}'", summing)
    expect ended.exit_code == if sofa_fails or other_fails { 3 } else { 0 }
    expect_files([
      ("bed{ending}", "1"),
      if sofa_fails { displaced_breakdown("sofa") } else { ("sofa{ending}", "2") },
      if other_fails { breakdown(other, 1) } else { ("sofa.err", "3") },
    ])
  })
}

test "a failure can't be taken for its own result when the ending is .err" with scenarios {
  with_machine(() => {
    plan("sofa", [:break_down, :succeed])
    deliver(old_file)
    expect run_once("--allow-failures 1 --ending .err", summing).exit_code == 3
    expect_files([("bed.err", "1"), displaced_breakdown("sofa"), ("desk.err", "3")])

    expect run_once("--allow-failures 1 --ending .err", summing).exit_code == 0
    expect_files(old_sums_with(".err"))
  })
}

// Products and endings that are made of these often run together into the same name.
table Piece | text: Str {
  a         | "a"
  err       | ".err"
  mani      | "MANI"
  fest      | "FEST"
}

type Pieces = List<Piece> where it.size <= 2
data Sale { start: Piece, rest: Pieces, has_failed: Bool }
type Sales = List<Sale> where it.size <= 6

fn joined(pieces: [Piece]) -> Text { pieces.map(piece => piece.text).join("") }

test "whatever the products and the ending, each product has a file of its own" (
  sales: Sales,
  ending: Pieces,
) with scenarios {
  set_time_limit(120s)
  with_machine(() => {
    var has_failed = Map.of(sales, sale => (sale.start.text + joined(sale.rest), sale.has_failed))
    has_failed["bed"] = false
    rows = has_failed.map((product, failed) => "{product},{if failed { "bad" } else { "1" }}\n")
    deliver(header + rows.join(""))
    ended = run_once("--allow-failures 6 --ending '{joined(ending)}'")
    expect ended.exit_code == if has_failed.values().has(true) { 3 } else { 0 }

    stems = has_failed.keys().map(product => {
      if product.starts_with(".") { "%2E{product[1..]}" } else { copy product }
    })

    results = stems.map(stem => stem + joined(ending))
    expect_files(List.filled_by(rows.size, at => {
      if rows[at].contains("bad") {
        usual = "{stems[at]}.err"
        (
          if results.has(usual) { "{stems[at]}~failed" } else { usual },
          "the command exited with 3\n",
        )
      } else {
        (
          if results[at] == "MANIFEST" { "%4DANIFEST" } else { copy results[at] },
          (header + rows[at]).upper_ascii(),
        )
      }
    }))
  })
}

test "whatever fails, the names are all old or all new, and nothing is run again" with scenarios {
  set_time_limit(120s)
  with_machine(() => {
    publish_old_sums()

    // A program that a disk error hides looks just like one that was removed. That's a change to
    // the command, which does have everything run again.
    has_errors = each(false, true)
    left_out: List<sim.FaultKind> = if has_errors { [] } else { [:error] }
    interrupted = simulate(except: left_out, () => run_once("--ending .csv", summing))
    is_renamed = interrupted.exit_code == 0 or published() != old_sums
    expect_files(old_sums_with(if is_renamed { ".csv" } else { ".out" }))

    expect run_once("--ending .csv", summing).exit_code == 0
    if not has_errors { expect started() == "bed sofa desk" }
    power_loss()
    expect_files(old_sums_with(".csv"))
  })
}

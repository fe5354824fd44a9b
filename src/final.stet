// Turns the final file into published results. Nothing that was seen of the upload is trusted here:
// the file is read from its start, and a result is used only if its key is one of this file's.
import io
import ./chunks { FileChanged, chunk_bytes }
import ./inbox as inboxes { Arrival, Inbox }
import ./names { Ending }
import ./pool as pools { Pool }
import ./recipe { Recipe }
import ./sales_file
import ./sections { BadRow, Format, Index, Section }
import ./store { Entry, Key, Store }
import ./tries { Tries, TryLimit }

// How much failure the operator puts up with.
pub data Tolerance { tries: TryLimit, failures: Int }

// Whether these failures rule a file out, whatever comes of its other products.
fn Tolerance.rules_out(self, failure_count: Int, has_unpublishable: Bool) -> Bool {
  has_unpublishable or failure_count > @failures
}

pub type Outcome = published | published_with_failures | refused

// A repeat has just the sections that were published already, whichever of them fail.
pub data Verdict { outcome: Outcome, is_repeat: Bool }

// Whether this is the whole of the final file, going by every read of it so far.
spec fn is_contents_of(arrival: Arrival, contents: [u8]) -> Bool {
  io.holds(arrival.file.name, contents) and contents.size == arrival.version().size
}

// There's an entry for each of the file's products, with its name and the key of its section.
spec fn are_entries_for(
  entries: [Entry],
  file: [u8],
  format: Format,
  command: Recipe,
  ending: Ending,
) -> Bool {
  rows = sales_file.rows_of(file, format.separator)
  products = sales_file.products_in(rows, format)
  entries.size == products.size and every at, entry in entries {
    is_named = match entry.kind {
      :forecast => names.is_name_of(entry.name, products[at], ending)
      :failure => names.is_failure_name_of(entry.name, products[at])
    }

    is_named and entry.key == command.key_for(sales_file.section_in(rows, products[at], format))
  }
}

// What came of running a file's sections.
data Runs {
  // The products that were run for this file, whatever came of them.
  started: Set<Key> = Set(),
  given_up: Set<Key> = Set(),
  has_unpublishable: Bool = false,
}

// Publishes the file or refuses it, and says why in the log. Fails with `FileChanged` if the file
// stops being the final one meanwhile.
pub fn publish(
  arrival: Arrival,
  format: Format,
  tolerance: Tolerance,
  ending: Ending,
  edit inbox: Inbox,
  edit pool: Pool,
) -> Verdict {
  // The file is confirmed after all the slow work has succeeded, and only then published.
  claim before Inbox.confirm(_, checked) {
    checked.version() == arrival.version()
      and read_sections returned _
      and run_missing returned _
      and Store.write_draft returned _
  }

  // The one draft that's written has just the results that this file calls for.
  claim Store.write_draft.calls.size <= 1
  claim before Store.write_draft(_, entries) {
    every contents: List<u8> {
      if is_contents_of(arrival, contents) {
        sales_file.is_acceptable(contents, format)
          and are_entries_for(entries, contents, format, old pool.recipe, ending)
      }
    }
  }

  claim before Store.write_draft(_, entries) { last entries_for returned made and made == entries }

  // No file takes the results away and leaves none, or has more failures than are allowed.
  claim before Store.write_draft(_, entries) {
    (any entry in entries { entry.kind is :forecast })
      and entries.count(entry => entry.kind is :failure) <= tolerance.failures
  }

  // A product has a failure in place of its result just when it was given up for this file.
  claim before Store.write_draft(_, entries) {
    last run_missing returned runs
      and not runs.has_unpublishable
      and every entry in entries { (entry.kind is :failure) == runs.given_up.has(entry.key) }
  }

  claim before Recipe.check(checked) { identical(checked, old pool.recipe) }

  claim before Store.publish_draft(_) {
    last Inbox.confirm returned true and Recipe.check returned _
  }

  // A result is thrown away only for a file that was published, and that's newer than the result.
  claim before Store.remove_results_except(_, spared, since) {
    Store.publish_draft returned _
      and Store.write_draft(entries: spared) returned _
      and since == arrival.version().changed
  }

  // Publishing the same results again stops no command, and throws no result away.
  claim before Pool.stop_except(_, _) { Store.is_published returned false }
  claim before Store.remove_results_except(_, _, _) { Store.is_published returned false }
  claim before Store.write_draft(_, entries) {
    any Store.is_published(_, compared) returned _ {
      compared.size == entries.size and every at, entry in entries { compared[at] == entry.key }
    }
  }

  claim Store.is_published.calls.size <= 1

  claim if succeeds {
    if result.outcome is :refused {
      Store.write_draft never called
    } else {
      Store.publish_draft returned _
    }
  }

  confirmed = read_sections(arrival, format, inbox, edit pool) catch BadRow(reason) {
    Log.line("not published: {reason}")
    return Verdict { outcome: :refused, is_repeat: false }
  }

  is_repeat = pool.store.is_published(confirmed.map(section => pool.key(section)))
  runs = run_missing(arrival, confirmed, is_repeat, tolerance, edit inbox, edit pool)
  entries = entries_for(confirmed, pool, runs.given_up, ending)
  failure_count = entries.count(entry => entry.kind is :failure)
  result_count = entries.size - failure_count
  if result_count == 0 or tolerance.rules_out(failure_count, runs.has_unpublishable) {
    Log.line("not published: the command failed for {failure_count} of the products")
    return Verdict { outcome: :refused, is_repeat }
  }

  pool.store.write_draft(entries)
  if not inbox.confirm(arrival) { fail FileChanged {} }
  pool.recipe.check()
  pool.store.check_path()
  pool.store.publish_draft()
  log_publication(result_count, runs.started.difference(runs.given_up).size, failure_count)

  // The last final file stays in place during the next upload, and may be published again or late.
  // That upload's results are newer than the file, unless something such as a chmod has touched it.
  if not is_repeat {
    pool.store.remove_results_except(entries, arrival.version().changed)
  }

  Verdict {
    outcome: if failure_count > 0 { :published_with_failures } else { :published },
    is_repeat,
  }
}

fn entries_for(
  confirmed: [Section],
  pool: Pool,
  given_up: Set<Key>,
  ending: Ending,
) -> List<Entry> {
  // A failure is never where a result belongs, whether that's its own product's or another's.
  claim every entry in result {
    entry.kind is :forecast
      or every section in confirmed { entry.name != names.result_name(section.product, ending) }
  }

  // It has its usual name unless a result's name is that one.
  claim result.size == confirmed.size and every at, entry in result {
    entry.kind is :forecast or entry.name.ends_with(".err") or any section in confirmed {
      names.is_name_of(names.result_name(section.product, ending), confirmed[at].product, ".err")
    }
  }

  claim every at, entry in result {
    confirmed[at].product.is_empty() or entry.name != names.manifest_name
  }

  result_names = Set.of(confirmed.map(section => names.result_name(section.product, ending)))
  confirmed.map(section => {
    key = pool.key(section)
    if given_up.has(key) {
      Entry { name: names.failure_name(section.product, result_names), key, kind: :failure }
    } else {
      Entry { name: names.result_name(section.product, ending), key }
    }
  })
}

fn log_publication(result_count: Int, run_count: Int, failure_count: Int) {
  var line: LogLine =
    "published {result_count} results: {result_count - run_count} reused, {run_count} run"
  if failure_count > 0 { line.add(", {failure_count} failed") }
  Log.line(line)
}

fn read_sections(arrival: Arrival, format: Format, inbox: Inbox, edit pool: Pool) -> List<Section> {
  claim every contents: List<u8> {
    if is_contents_of(arrival, contents) {
      if succeeds {
        sales_file.is_acceptable(contents, format)
          and sections.are_sections_in(
            result,
            sales_file.rows_of(contents, format.separator),
            format,
          )
      } else {
        not (fails BadRow and sales_file.is_acceptable(contents, format))
      }
    }
  }

  var index = Index.new(format)
  size = arrival.version().size
  for at in 0..size by chunk_bytes {
    invariant index.format == format and index.is_up_to_date()
    invariant every contents: List<u8> {
      if is_contents_of(arrival, contents) { index.file == contents[..at] }
    }

    index.add(arrival.file.read_exact(at, min(size - at, chunk_bytes)) else fail FileChanged {})
    pool.poll()
    if not inbox.seems_unchanged(arrival) { fail FileChanged {} }
  }

  index.finish()
}

// Sees to it that each section has a result or is given up. No number of failures stops the others,
// since a corrected file will reuse their results. A repeat neither stops the commands that it
// doesn't need nor waits for them.
fn run_missing(
  arrival: Arrival,
  confirmed: [Section],
  is_repeat: Bool,
  tolerance: Tolerance,
  edit inbox: Inbox,
  edit pool: Pool,
) -> Runs {
  // No command is stopped whose result this file needs.
  claim before Pool.stop_except(_, wanted) {
    every section in confirmed { wanted.has((old pool).key(section)) }
  }

  claim if is_repeat { Pool.stop_except never called }

  // A report is saved under its own run's key, and only once that product has had its tries.
  claim before Store.save_failure(_, key, report) {
    last Tries.retry returned false
      and last Pool.collect returned failures
      and failures.any(one => one.key == key and one.report == report and one.is_publishable)
  }

  var positions = Map<Key, Size>()
  for at, section in confirmed { positions[pool.key(section)] = at }
  if not is_repeat { pool.stop_except(Set.of(positions.keys())) }

  // What ended while the file was read is kept now, since there may be nothing to wait for.
  _ = pool.collect()

  var started_earlier = pool.running_keys(), waiting = Tries.new(tolerance.tries)
  for key, at in positions {
    if not started_earlier.has(key) and not pool.store.has_result(key) { waiting.add(at) }
  }

  var runs = Runs {}
  loop {
    while pool.has_room() and waiting.next() is some(at) {
      if pool.start_if_needed(arrival.file, confirmed[at]) {
        runs.started.add(pool.key(confirmed[at]))
      }
    }

    have_ended = if is_repeat {
      not pool.running_keys().any(key => positions.has(key))
    } else {
      pool.is_idle()
    }

    if waiting.is_empty() and have_ended { break }
    pool.wait_or(() => inbox.wait())
    for failure in pool.collect() {
      at = positions.get(failure.key) else continue

      // Only a run that's made for this file can count against it.
      if started_earlier.swap_remove(failure.key) {
        waiting.add(at)
      } else if not waiting.retry(at) {
        runs.given_up.add(failure.key)
        if not failure.is_publishable { runs.has_unpublishable = true }
        if not tolerance.rules_out(runs.given_up.size, runs.has_unpublishable) {
          pool.store.save_failure(failure.key, failure.report)
        }
      }
    }

    if not inbox.seems_unchanged(arrival) { fail FileChanged {} }
  }

  runs
}

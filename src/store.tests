import system { FakeDisk }

with Fs, Disk, FileInfo, FileControl = FakeDisk.new()

// Publishes a file for each key, whose result is the key itself.
fn Store.publish(self, keys: [Text]) -> List<Entry> {
  for key in keys {
    @folder.save(output_path(key), key, durable: false)
    @keep_result(key)
  }

  entries = keys.map(key => Entry { name: "{key}.out", key })
  @write_draft(entries)
  @publish_draft()
  entries
}

fn published_results() -> List<Text> {
  names = io.list_names("out/published").filter(name => name != "MANIFEST")
  names.map(name => io.read_text("out/published/{name}"))
}

test "a publication replaces all of the one before, even on a disk that can't swap" {
  Fs.supports_swaps = each(true, false)
  (store, _lock) = open("out")
  _ = store.publish(["a", "b"])
  second = store.publish(["b", "c"])
  expect published_results() == ["b", "c"]
  expect io.read_text("out/published/MANIFEST") == "b  b.out\nc  c.out\n"
  expect store.is_published(["b", "c"]) and not store.is_published(["a", "b"])
  expect store.is_published(["c", "b"]) and not store.is_published(["b"])

  store.remove_results_except(second, system.FileTime.of(Clock.now() - 1h))
  expect io.list_names("out/finished") == ["a", "b", "c"]
  store.remove_results_except(second, system.FileTime.of(Clock.now() + 1h))
  expect io.list_names("out/finished") == ["b", "c"] and io.list_names("out/scratch") == []
}

test "results that were moved aside just before a kill are back at the next start" {
  {
    (store, _lock) = open("out")
    store.write_draft(store.publish(["a", "b"]).first_items(1))
    io.rename("out/published", "out/scratch/replaced")
  }

  _ = open("out")
  expect io.exists("out/published") and published_results() == ["a", "b"]
}

test "a power cut leaves the old results or the new ones" {
  (store, _lock) = open("out")
  _ = store.publish(["a", "b"])
  changes = each(0..=50)
  Fs.power_loss_after = changes
  is_done = (store.publish(["c", "d"]).size == 2) catch _ { false }
  Disk.restart(each(0..4))
  if changes == 50 { expect is_done }  // So no change was left out.
  expect published_results() == ["c", "d"] or (not is_done and published_results() == ["a", "b"])
}

type Mishap = power_cut | disk_error

test "whatever cuts a publication short, the next start has the old results or the new ones" {
  Fs.supports_swaps = each(true, false)
  mishap = each(Mishap.all)
  changes = each(0..=60)
  {
    (store, _lock) = open("out")
    _ = store.publish(["a", "b"])
    match mishap {
      :power_cut => Fs.power_loss_after = changes
      :disk_error => Fs.failing_changes = [changes]
    }

    is_done = (store.publish(["c", "d"]).size == 2) catch _ { false }
    if changes == 60 { expect is_done }  // So no change was left out.
  }

  Fs.failing_changes = []
  if mishap is :power_cut { Disk.restart(each(0..4)) }
  _ = open("out")
  expect io.exists("out/published")
  expect published_results() == ["a", "b"] or published_results() == ["c", "d"]
}

test "a folder that has other files, or that's in use, is refused" {
  Fs.files["documents/scratch/notes"] = []
  expect open("documents") fails io.Error { reason: :not_empty, .. }

  (_, _lock) = open("out")
  expect open("out") fails io.Error { reason: :busy, .. }
}

test "a failure takes its result's place, and the same sections are still published" {
  (store, _lock) = open("out")
  whole = store.publish(["a", "b"])
  store.save_failure("b", "why")
  partial = [copy whole[0], Entry { name: "b.err", key: "b", kind: :failure }]
  expect store.is_published(["a", "b"])

  store.write_draft(partial)
  store.publish_draft()
  expect published_results() == ["a", "why"] and store.is_published(["a", "b"])
  expect not store.is_published(["a", "c"])
}

test "the same sections are published whatever their files are called" {
  (store, _lock) = open("out")
  _ = store.publish(["a"])
  store.write_draft([Entry { name: each("a", "a_forecast.csv", "a b.c"), key: "a" }])
  store.publish_draft()
  expect store.is_published(["a"]) and not store.is_published(["b"])
}

test "the manifest never replaces a result, even on a disk that ignores case" {
  Fs.ignores_case = true
  (store, _lock) = open("out")
  _ = store.publish(["a"])
  expect store.write_draft([Entry { name: "manifest", key: "a" }]) fails io.Error {
    reason: :exists,
    ..,
  }
}

test "an input's path never finds another watcher's, even if the folders are swapped" {
  (first, _first_locks) = open("out")
  (second, _second_locks) = open("other")
  _ = first.create_input("a").close()
  _ = second.create_input("a").close()
  expect io.exists(first.locate_input("a"))
  expect io.swap("out", "other") and not io.exists(first.locate_input("a"))
  expect first.check_path() fails FolderLost { .. }
}

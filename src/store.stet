// The output folder, which has these inside it:
//
//   published/  the latest final file's results and failures. It's only ever replaced whole
//   finished/   each finished result, under its key. A file gets here only once it's complete
//   holds/      an empty file for each hold, named by its ids with dots between them
//   scratch/    work in progress, which the next run throws away
import file_changes
import io
import system
import ./names { Kind, manifest_name }

// Names everything that a result depends on, so a finished result is right for any file that has a
// section with its key.
pub type Key = Text

// One file of a publication.
pub data Entry { name: Text, key: Key, kind: Kind = :forecast }

// One way to recognize a final name. A hold is saved under several, and any of them finds it.
pub type HoldId = Text

pub type Store { top: Path }

// Takes the folder for this process, until the lock is dropped. Fails with `not_empty` for a folder
// that has someone else's files, and with `busy` if another watcher has it.
pub fn open(top: Path) -> (Store, io.Lock) {
  file_changes.claim_folder(top, ".headstart", "This folder is managed by headstart.")
  lock = io.lock("{top}/.headstart", 0s)
  store = Store { top }
  store.undo_half_publication()
  io.remove_tree(store.scratch())
  io.make_folders(store.scratch())
  io.make_folders(store.finished())
  io.make_folders(store.holds())
  (store, lock)
}

fn Store.published(self) -> Path { "{@top}/published" }
fn Store.finished(self) -> Path { "{@top}/finished" }
fn Store.holds(self) -> Path { "{@top}/holds" }
fn Store.scratch(self) -> Path { "{@top}/scratch" }
fn Store.draft(self) -> Path { "{@scratch()}/draft" }
fn Store.replaced(self) -> Path { "{@scratch()}/replaced" }
fn Store.failures(self) -> Path { "{@scratch()}/failures" }
fn Store.result_path(self, key: Key) -> Path { "{@finished()}/{key}" }
fn Store.failure_path(self, key: Key) -> Path { "{@failures()}/{key}" }

fn Store.source_path(self, entry: Entry) -> Path {
  claim result
    == if entry.kind is :failure { @failure_path(entry.key) } else { @result_path(entry.key) }

  match entry.kind {
    :forecast => @result_path(entry.key)
    :failure => @failure_path(entry.key)
  }
}

// A Path reads some characters as escapes, and the name has to reach the disk byte for byte.
fn Store.draft_path(self, entry: Entry) -> Path {
  "{@draft()}/{system.decode_file_name(entry.name)}"
}

pub fn Store.input_path(self, key: Key) -> Path { "{@scratch()}/{key}.in" }
pub fn Store.output_path(self, key: Key) -> Path { "{@scratch()}/{key}.out" }

pub fn Store.remove_scratch_files(self, key: Key) {
  io.remove(@input_path(key), durable: false)
  io.remove(@output_path(key), durable: false)
}

pub fn Store.has_result(self, key: Key) -> Bool {
  claim if succeeds {
    last io.exists(@result_path(key)) returned found and result == found
  }

  io.exists(@result_path(key))
}

// Makes the file at `output_path` a finished result. The rename syncs its contents first.
pub fn Store.keep_result(self, key: Key) {
  claim before io.rename(from, to, durable) {
    from == @output_path(key) and to == @result_path(key) and durable
  }

  claim if succeeds { io.rename returned _ }

  io.rename(@output_path(key), @result_path(key))
}

// A failure's report waits on disk for the draft, since there may be too many to hold in memory.
pub fn Store.save_failure(self, key: Key, report: [u8]) {
  io.make_folders(@failures(), durable: false)
  io.save(@failure_path(key), report, durable: false)
}

pub fn Store.remove_failures(self) { io.remove_tree(@failures(), durable: false) }

fn Store.find_holds(self, ids: [HoldId]) -> List<Text> {
  io.list_names(@holds()).filter(name => ids.any(id => name.split('.').has(id)))
}

pub fn Store.has_hold(self, ids: [HoldId]) -> Bool { not @find_holds(ids).is_empty() }

// The file is empty, so it's made in one step and seldom needs space. Opening it syncs its name.
pub fn Store.save_hold(self, ids: [HoldId]) {
  name = ids.join(".")
  io.open_to_write("{@holds()}/{name}").close()
}

pub fn Store.remove_hold(self, ids: [HoldId]) {
  for name in @find_holds(ids) { io.remove("{@holds()}/{name}", durable: false) }
  io.sync(@holds())
}

fn manifest(entries: [Entry]) -> Text {
  entries.map(entry => "{entry.key}  {entry.name}\n").join("")
}

// Does the slow part of publishing, out of sight. The results are copied and not linked, so that
// an edit to a published file can't change what's reused later.
pub fn Store.write_draft(self, entries: [Entry]) {
  // Each entry's new file is filled from the result or failure that has its key, and none is left
  // out.
  claim before io.open(source) {
    last io.create_new(path) returned _
      and any entry in entries { path == @draft_path(entry) and source == @source_path(entry) }
  }

  claim if succeeds {
    every entry in entries {
      io.create_new(@draft_path(entry)) returned _ and io.open(@source_path(entry)) returned _
    }
  }

  // The draft starts empty, and is synced after its last file is made.
  claim before io.create_new(_, _) {
    io.remove_tree(@draft()) returned _ and io.sync_tree never called
  }

  claim if succeeds { io.sync_tree(@draft()) returned _ }

  io.remove_tree(@draft(), durable: false)
  io.make_folders(@draft())
  io.save("{@draft()}/{manifest_name}", manifest(entries), durable: false)
  for entry in entries {
    // The name has to be new, since a disk that ignores case has one name for two products, or for
    // a product and the manifest.
    path = @draft_path(entry)
    draft = io.create_new(path, replacing: path)
    io.open(@source_path(entry)).read_with(chunk => draft.add(chunk))
    draft.close()
  }

  io.sync_tree(@draft())
}

// Whether these are the keys of just the sections that are published, in any order, whichever of
// them failed and whatever their files are called.
pub fn Store.is_published(self, keys: [Key]) -> Bool {
  saved = io.read("{@published()}/{manifest_name}") catch io.Error { reason: :missing, .. } {
    return false
  }

  saved.utf8_lossy().lines().map(line => copy line.cut(' ').0).sorted() == keys.sorted()
}

// Puts the draft in place of the published results, in one step.
pub fn Store.publish_draft(self) {
  if not io.exists(@published()) {
    io.rename(@draft(), @published())
  } else if io.swap(@draft(), @published()) {
    io.remove_tree(@draft(), durable: false)
  } else {
    // This disk can't swap, as NFS can't. For a moment nothing is published, but never a mix.
    io.rename(@published(), @replaced())
    io.rename(@draft(), @published())
    io.remove_tree(@replaced(), durable: false)
  }
}

// Puts the old results back if the last watcher ended between those two renames. Once the draft has
// gone, they may have been partly removed.
fn Store.undo_half_publication(self) {
  if io.exists(@replaced()) and io.exists(@draft()) and not io.exists(@published()) {
    io.rename(@replaced(), @published())
  }
}

// It also spares the results that were written at the time `since` or later.
pub fn Store.remove_results_except(self, entries: [Entry], since: system.FileTime) {
  claim before io.remove(path, _) {
    any key: Key {
      path == @result_path(key) and every entry in entries { entry.key != key }
    }
  }

  claim before io.remove(path, _) {
    last io.stat(path) returned some(found) and found.modified < since
  }

  confirmed = Set.of(entries.map(entry => copy entry.key))
  for key in io.list_names(@finished()) {
    if confirmed.has(key) { continue }
    path = @result_path(key)
    if io.stat(path) is some(found) and found.modified < since { io.remove(path, durable: false) }
  }
}

// The output folder, which has these inside it:
//
//   published/  the latest final file's results and failures. It's only ever replaced whole
//   finished/   each finished result, under its key. A file gets here only once it's complete
//   holds/      a file for each hold, which saved_holds.stet keeps
//   scratch/    work in progress, which the next run throws away
part publication

import file_changes
import file_details
import io
import system
import ./hashed_file { HashedFile }

// Names everything that a result depends on, so a finished result is right for any file that has a
// section with its key.
pub type Key = Text

// All work goes through the open folder, since its path may come to lead to another watcher's.
pub type Store { folder: io.Folder, path: Path, watcher_id: Int }

pub data FolderLost { path: Path }

pub FolderLost is Shown {
  fn text(self) -> LogLine {
    "{@path} no longer leads to the output folder that this watcher took"
  }
}

// The lock on the marker reaches other machines, and the one on the folder outlasts its emptying.
pub type Locks { marker: io.File, folder: io.Lock }

const finished = "finished"
const holds = "holds"
const scratch = "scratch"
const failures = "scratch/failures"

// Takes the folder for this process, until the locks are dropped. Fails with `not_empty` for a
// folder that has someone else's files, and with `busy` if another watcher has it.
pub fn open(path: Path) -> (Store, Locks) {
  file_changes.claim_folder(path, ".headstart", "This folder is managed by headstart.")
  folder = io.Folder.open_to_edit(path)
  marker = folder.open_to_write(".headstart", create: false)
  marker.lock(0s)
  locks = Locks { marker, folder: folder.lock(0s) }
  store = Store { folder, path, watcher_id: Random.below(1 << 60) }
  store.undo_half_publication()
  store.folder.remove_tree(scratch)
  for name in [scratch, finished, holds] { store.folder.make_folders(name) }
  (store, locks)
}

// No other folder can get this one's inode number while it's open, even if it's removed.
pub fn Store.check_path(self) {
  claim if succeeds {
    last file_details.metadata(@path, true) returned some(now)
      and last file_details.metadata_of returned taken
      and now.device == taken.device
      and now.inode == taken.inode
  }

  now = file_details.metadata(@path, follow: true) else fail FolderLost { path: @path }
  if not now.is_same_file(file_details.metadata_of(@folder)) { fail FolderLost { path: @path } }
}

// These paths are relative to the folder, and no other module knows them.
fn input_path(key: Key, watcher_id: Int) -> Text { "{scratch}/{input_name(key, watcher_id)}" }
fn output_path(key: Key) -> Text { "{scratch}/{key}.out" }
fn result_path(key: Key) -> Text { "{finished}/{key}" }
fn failure_path(key: Key) -> Text { "{failures}/{key}" }

// A command's input is opened by its full path, so it has a name that's in no other watcher's
// folder.
fn input_name(key: Key, watcher_id: Int) -> Text { "{key}.{watcher_id}.in" }

// For claims: the names that a run's two files have once they're open.
pub spec fn Store.name_of_input(self, key: Key) -> Str {
  @folder.name_of(input_path(key, @watcher_id))
}

pub spec fn Store.name_of_output(self, key: Key) -> Str { @folder.name_of(output_path(key)) }

// Makes the file that a command will read.
pub fn Store.create_input(self, key: Key) -> HashedFile {
  claim if succeeds {
    result.name() == @name_of_input(key) and result.written() == []
  }

  HashedFile.create(@folder, input_path(key, @watcher_id))
}

// Returns where a command is to find that file.
pub fn Store.locate_input(self, key: Key) -> Path {
  "{@path}/{scratch}/{input_name(key, @watcher_id)}"
}

// Makes the file for what a command prints.
pub fn Store.create_output(self, key: Key) -> io.File {
  claim if succeeds {
    io.Folder.create_new(_, output_path(key)) returned _ and result.name == @name_of_output(key)
  }

  @folder.create_new(output_path(key), replacing: none)
}

pub fn Store.remove_scratch_files(self, key: Key) {
  @folder.remove(input_path(key, @watcher_id), durable: false)
  @folder.remove(output_path(key), durable: false)
}

pub fn Store.has_result(self, key: Key) -> Bool {
  claim if succeeds {
    last io.Folder.exists(_, result_path(key)) returned found and result == found
  }

  @folder.exists(result_path(key))
}

// Makes the file at `output_path` a finished result. The rename syncs its contents first.
pub fn Store.keep_result(self, key: Key) {
  claim before io.Folder.rename(_, from, to, durable, into) {
    from == output_path(key) and to == result_path(key) and durable and into is none
  }

  claim if succeeds { io.Folder.rename returned _ }

  @folder.rename(output_path(key), result_path(key))
}

// A failure's report waits on disk for the draft, since there may be too many to hold in memory.
pub fn Store.save_failure(self, key: Key, report: [u8]) {
  @folder.make_folders(failures, durable: false)
  @folder.save(failure_path(key), report, durable: false)
}

pub fn Store.remove_failures(self) { @folder.remove_tree(failures, durable: false) }

pub fn Store.open_holds_folder(self) -> io.Folder { @folder.subfolder(holds) }

// It also spares the results that were written at the time `since` or later.
pub fn Store.remove_results_except(self, entries: [Entry], since: system.FileTime) {
  claim before io.Folder.remove(_, path, _) {
    any key: Key {
      path == result_path(key) and every entry in entries { entry.key != key }
    }
  }

  claim before io.Folder.remove(_, path, _) {
    last io.Folder.stat(_, path) returned some(found) and found.modified < since
  }

  confirmed = Set.of(entries.map(entry => copy entry.key))
  for key in @folder.list_names(finished) {
    if confirmed.has(key) { continue }
    path = result_path(key)
    if @folder.stat(path) is some(found) and found.modified < since {
      @folder.remove(path, durable: false)
    }
  }
}

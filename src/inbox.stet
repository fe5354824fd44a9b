// Watches the folder that the file arrives in, and decides when a file is final.
import file_details
import file_watch
import glob
import io
import system
import tasks
import unix
import ./hold { Hold }
import ./saved_holds { SavedHolds }
import ./store { Store }
import ./versions { Version }

// The system doesn't report what another machine writes to a shared disk, so no wait is longer.
const poll_interval = 1s

// An upload may make thousands of writes a second, and this gathers them into a few looks.
const settle_time = 100ms

// What has the final name. Renaming a link or making it again doesn't change its target's version.
pub data Occupant { version: Version, link: Version? }

// A file that was opened under the final name, and what had that name just then.
pub type Arrival { pub readonly file: io.File, pub readonly occupant: Occupant }

pub fn Arrival.version(self) -> Version { @occupant.version }

// Reports still come from the old folder, so nothing in the new one can be trusted.
pub data FolderChanged { folder: Path }

pub FolderChanged is Shown {
  fn text(self) -> LogLine {
    "{@folder} now leads to a different folder, which wasn't being watched"
  }
}

pub type Inbox {
  folder: Path,
  // What that path led to when the watch began.
  watched: unix.Metadata,
  pub readonly final_path: Path,
  final_name: Text,
  // The name of an upload in the same folder, which may have `*` and `?` in it.
  upload_pattern: Text,
  watch: file_watch.TreeWatch,
  hold: Hold,
  // What had the final name at the last look, unless it has since been reported renamed or removed.
  last_seen: Version? = none,
}

pub fn Inbox.watch(file: Setting, upload_pattern: Text?, results: Store) -> Inbox {
  // A saved hold or an open file has the name held, unless nothing has that name.
  claim if succeeds {
    result.hold.is_held
      or result.was_found_empty()
      or (SavedHolds.has returned false
        and not (SavedHolds.has returned true)
        and last io.is_open_for_writing(result.final_path) returned is_open
        and is_open != true)
  }

  // It's held for no other reason, and a hold that's found here is saved at once.
  claim if succeeds and result.hold.is_held {
    SavedHolds.has returned true or io.is_open_for_writing returned some(true)
  }

  claim if succeeds { not result.hold.is_due() }

  folder: Path = "{file.parent_folder()}"
  (before_slash, after_slash) = file.cut_last('/')
  final_name = after_slash else before_slash
  final_path: Path = "{file}"
  var inbox = Inbox {
    folder,
    watched: file_details.metadata(folder, follow: true) else fail io.error(folder, :missing),
    final_path,
    final_name,
    upload_pattern: upload_pattern else "{final_name}.part",
    watch: file_watch.watch_tree_filtered(folder, [], (_, is_folder) => is_folder),
    hold: Hold.load(results, folder, final_name, final_path),
  }

  // Nobody knows what was written to it before the watch began.
  if io.is_open_for_writing(final_path) == true { inbox.hold.set(true) }
  inbox.update_hold()
  inbox
}

// Returns when it's time to look at the files again. Canceling it loses nothing.
pub fn Inbox.wait(edit self) {
  if tasks.limit_waits(poll_interval, () => @read_changes()) { _ = tasks.sleep(settle_time) }
}

// Reads the reports that are queued, and any more that come in this time.
pub fn Inbox.catch_up(edit self, time: Duration) {
  claim if succeeds { Inbox.check_folder returned _ }

  tasks.limit_waits(time, () => while @read_changes() and tasks.yield_now() {})
}

// Leaves the next watcher a hold that's up to date, even in a canceled task.
pub fn Inbox.shut_down(edit self) {
  claim not @hold.is_due()

  // The watch may have ended already, and what it did report still has to be saved.
  as_cleanup(() => @catch_up(settle_time)) catch _ {}
  @hold.save()
}

// A write to the final name holds it, and only a rename or a removal of that name ends a hold.
spec fn is_held_after(was_held: Bool, changes: [unix.Change], final_name: Str) -> Bool {
  change = changes.last() else return was_held
  before = is_held_after(was_held, changes[..changes.size - 1], final_name)
  if system.decode_file_name(change.name) != final_name { return before }
  change.kind is :written or (before and not is_renaming(change, final_name))
}

spec fn is_renaming(change: unix.Change, final_name: Str) -> Bool {
  system.decode_file_name(change.name) == final_name
    and change.kind is :moved_here | :moved_away | :removed
}

// A write through a link or from another machine isn't reported, but a new size gives it away. A
// new time doesn't count, since that may be just a `touch`.
fn is_resized(before: Version?, after: Version?) -> Bool {
  before is some(earlier)
    and after is some(later)
    and earlier.is_same_file(later)
    and earlier.size != later.size
}

// Returns false if the folder's path leads nowhere just now, as while a link is being made again.
fn Inbox.check_folder(self) -> Bool {
  claim if succeeds {
    last file_details.metadata(@folder, true) returned found and match found {
      some(now) => result and now.device == @watched.device and now.inode == @watched.inode
      none => not result
    }
  }

  now = file_details.metadata(@folder, follow: true) else return false
  if not now.is_same_file(@watched) { fail FolderChanged { folder: @folder } }
  true
}

// Whether the last look found nothing under the final name, and found the folder that's watched.
spec fn Inbox.was_found_empty(self) -> Bool {
  io.exists(@final_path) returned false and Inbox.check_folder returned true
}

// Waits for changes, and returns false if the wait was cut short.
fn Inbox.read_changes(edit self) -> Bool {
  // Every report counts, in its order, and then any change to the hold is saved.
  claim if succeeds {
    last file_watch.TreeWatch.next_skipping returned changes
      and @hold.is_held
        == ((is_held_after(old @hold.is_held, changes else [], @final_name)
            or (is_resized(old @last_seen, @last_seen)
              and every change in changes else [] { not is_renaming(change, @final_name) }))
          and not @was_found_empty())
  }

  claim if succeeds { Hold.save called and not @hold.is_due() }
  claim if succeeds { Inbox.check_folder returned _ }

  changes = @watch.next_skipping((_, is_folder) => is_folder)
  reports = changes else []
  for at, change in reports {
    invariant @final_name == old @final_name
    invariant @hold.is_held == is_held_after(old @hold.is_held, reports[..at], @final_name)
    invariant @last_seen
      == if any earlier in reports[..at] { is_renaming(earlier, @final_name) } {
        none
      } else {
        old @last_seen
      }

    @handle_change(change)
  }

  @update_hold()
  changes is not none
}

fn Inbox.handle_change(edit self, change: unix.Change) {
  claim @hold.is_held
    == if succeeds {
      is_held_after(old @hold.is_held, [change], @final_name)
    } else {
      old @hold.is_held
    }

  claim if succeeds {
    @last_seen == if is_renaming(change, @final_name) { none } else { old @last_seen }
  }

  claim if change.kind is :events_lost { Log.line called }

  if change.kind is :watch_ended { fail io.error(@folder, :missing) }

  // The hold stays as it is, since a lost rename looks just like a lost removal and a copy that
  // died.
  if change.kind is :events_lost {
    if @hold.is_held {
      Log.line("some changes weren't reported, so if {@final_path} was released, release it again")
    } else {
      Log.line("some changes weren't reported, so a half-sent copy to {@final_path} may be missed")
    }
  }

  if system.decode_file_name(change.name) != @final_name { return }
  match change.kind {
    // Its writer may die partway, and nothing would show it.
    :written => @hold.set(true)
    :moved_here | :moved_away | :removed => {
      @hold.set(false)
      @last_seen = none
    }
    :created | :closed_after_write | :metadata_changed => {}
    :events_lost | :unreadable | :watch_ended => {}
  }
}

// Looks for what isn't always reported: a write, that nothing has the name, or that the path leads
// to another folder. Then it saves any change to the hold.
fn Inbox.update_hold(edit self) {
  claim @hold.is_held
    == ((old @hold.is_held or is_resized(old @last_seen, @last_seen)) and not @was_found_empty())
  claim if succeeds {
    last versions.at(@final_path) returned now and @last_seen == now
  }

  claim if succeeds { Hold.save called and not @hold.is_due() }
  claim if succeeds { Inbox.check_folder returned _ }

  now = versions.at(@final_path)
  if is_resized(@last_seen, now) { @hold.set(true) }
  @last_seen = now

  // The folder is checked last, so that an empty new one can't end the old one's hold. One that
  // can't be reached just now may still have the file in it.
  seems_gone = @hold.is_held and not io.exists(@final_path)
  if @check_folder() and seems_gone { @hold.set(false) }
  @hold.save()
}

fn Inbox.occupant(self) -> Occupant? {
  if @hold.is_held { return none }
  link = versions.of_link(@final_path)
  Occupant { version: try versions.at(@final_path), link }
}

// Opens the final file, if there's one that isn't the `known` one and that nobody is writing.
pub fn Inbox.open_final(edit self, known: Occupant?) -> Arrival? {
  // The version that's confirmed later is that of the file which is read.
  claim if succeeds and result is some(arrival) {
    last versions.of_file(file) returned opened
      and file.name == arrival.file.name
      and opened == arrival.version()
  }

  found = try @occupant()
  if found == known or io.is_open_for_writing(@final_path) == true { return none }
  file = file_details.open_regular_file(@final_path) catch io.Error { reason: :missing, .. } {
    return none
  }

  if versions.of_file(file) != found.version { return none }
  arrival = Arrival { file, occupant: found }
  if @confirm(arrival) { arrival } else { none }
}

// A quick test, by what has been reported so far.
pub fn Inbox.seems_unchanged(self, arrival: Arrival) -> Bool { @occupant() == arrival.occupant }

// A slower test, which first reads the reports that are still queued.
pub fn Inbox.confirm(edit self, arrival: Arrival) -> Bool {
  claim if succeeds and result {
    not @hold.is_held
      and last versions.at(@final_path) returned some(now)
      and now == arrival.version()
  }

  claim if succeeds and result {
    last versions.of_link(@final_path) returned link and link == arrival.occupant.link
  }

  // The reports are read first, and a file that's unchanged and not held does pass.
  claim before Inbox.seems_unchanged(_, _) { Inbox.catch_up returned _ }
  claim before Inbox.seems_unchanged(_, _) { Inbox.check_folder returned _ }
  claim if succeeds and not result {
    @hold.is_held
      or (last versions.at(@final_path) returned now and now != arrival.version())
      or (last versions.of_link(@final_path) returned link and link != arrival.occupant.link)
  }

  @catch_up(settle_time)
  if tasks.is_canceled() { fail NoAnswer {} }
  @seems_unchanged(arrival)
}

pub data Candidate { path: Path, version: Version }

// Returns the upload that changed last. It leaves out any that hasn't changed `since` then.
pub fn Inbox.find_upload(self, since: system.FileTime?) -> Candidate? {
  var found = List<Candidate>()
  for name in io.list_names(@folder) {
    if name == @final_name or not glob.matches_wildcard(@upload_pattern, name) { continue }
    path: Path = "{@folder}/{name}"
    version = versions.at(path) else continue
    if since is some(time) and version.changed < time { continue }
    found.push(Candidate { path, version })
  }

  copy found.max_by(candidate => candidate.version.changed)
}

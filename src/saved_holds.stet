// How holds are saved, and found again by later watchers. Each is a file that's named by its ids.
// It lists the other folders that were mistaken for the hold's own, and have been released from it.
import codec
import file_details
import io
import sha256
import ./store { Store }

// Three ways to recognize a final name. A hold is saved under them all, and any of them finds it.
pub type HoldIds {
  // The folder's real path still fits if it's made again, or its disk gets a new number at a
  // reboot.
  path: Text,
  // Its inode still fits if it's renamed, or mounted in a second place.
  inode: Text,
  // With its time of creation as well, this fits no other folder.
  exact: Text,
}

fn id_of(text: Str) -> Text { codec.hex(sha256.sha256(text)) }

// Returns none if the disk doesn't keep that time, or the folder can only be searched.
fn creation_time(folder: Path) -> Int? {
  opened = io.Folder.open_to_read(folder) catch io.Error { reason: :denied, .. } { return none }
  match FileInfo.id_of(opened.handle) {
    :ok(identity) => identity.created
    :unsupported => none
    :failed(reason) => fail io.error(folder, reason)
  }
}

pub fn ids_of_name(folder: Path, name: Str) -> HoldIds {
  found = file_details.metadata(folder, follow: true) else fail io.error(folder, :missing)
  inode = "{found.device}:{found.inode}"
  HoldIds {
    path: id_of("{io.real_path(folder).trim_suffix("/")}/{name}"),
    inode: id_of("{inode}/{name}"),
    exact: id_of("{inode}:{creation_time(folder).map(time => "{time}") else ""}/{name}"),
  }
}

// A link obeys a hold on the name that it leads to. It never ends that hold, since the link can be
// removed or replaced and leave the half-sent file where it is.
pub fn ids_of_target(link: Path) -> HoldIds? {
  path = io.real_path(link) catch io.Error { reason: :missing | :not_folder, .. } { return none }
  (folder, name) = path.cut_last('/')
  root: Path = "/"
  ids_of_name(root.inside(folder.trim_prefix("/")) else root, try name)
}

// A hold's file is called PATH.INODE.EXACT. Older watchers had no exact id, and saved PATH.INODE.
fn HoldIds.file_name(self) -> Text { "{@path}.{@inode}.{@exact}" }

// Whether that hold may be this name's.
fn HoldIds.fits(self, file_name: Str) -> Bool {
  file_name.split('.').any(id => id == @path or id == @inode)
}

// Whether that hold was saved for this very folder, going by the surest id that it has.
fn HoldIds.owns(self, file_name: Str) -> Bool {
  is_older_watchers_hold = file_name.ends_with(@inode)
  file_name.ends_with(@exact) or is_older_watchers_hold
}

pub type SavedHolds { folder: io.Folder }

pub fn SavedHolds.open(results: Store) -> SavedHolds {
  SavedHolds { folder: results.open_holds_folder() }
}

// Returns the names of the holds that fit, and that this folder hasn't been released from.
fn SavedHolds.find(self, ids: HoldIds) -> List<Text> {
  @folder.list_names().filter(name => ids.fits(name) and not @folder.read(name).contains(ids.exact))
}

pub fn SavedHolds.has(self, ids: HoldIds) -> Bool { not @find(ids).is_empty() }

// The file starts empty, so it's made in one step and seldom needs space. Opening it syncs its
// name.
pub fn SavedHolds.add(self, ids: HoldIds) { @folder.open_to_write(ids.file_name()).close() }

// Removes this folder's own holds, and lists it as released in any others that fit. Those have to
// stay, since their files may come back. They even keep their paths, which may be all that finds
// them then.
pub fn SavedHolds.release(self, ids: HoldIds) {
  for name in @find(ids) {
    if ids.owns(name) {
      @folder.remove(name, durable: false)
    } else {
      @folder.open_to_write(name, create: false).add("{ids.exact}\n")
      @folder.sync(name)
    }
  }

  @folder.sync()
}

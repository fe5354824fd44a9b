// A final name is held while the file there may be half sent. The hold is saved in the output
// folder, so that it binds later watchers too.
import codec
import file_details
import io
import sha256
import tasks
import ./store { HoldIds, Holds, Store }

// How the saved hold compares with `is_held`.
type Saving = done | due | failing

pub type Hold {
  saved: Holds,
  folder: Path,
  final_path: Path,
  ids: HoldIds,
  pub readonly is_held: Bool,
  saving: Saving,
}

// Whether there's a change that nobody has tried to save.
pub spec fn Hold.is_due(self) -> Bool { @saving is :due }

fn id_of(text: Str) -> Text { codec.hex(sha256.sha256(text)) }

// Returns none if the disk doesn't keep that time, or the folder can only be searched.
fn creation_time(folder: Path) -> Int? {
  opened = io.Folder.open_to_read(folder) catch io.Error { reason: :denied, .. } { return none }
  match FileInfo.id_of(opened.handle) {
    :ok(identity) => identity.created
    :unsupported => none
    :failed(reason) => fail io.error(folder, reason)
  }
}

fn ids_of_name(folder: Path, name: Str) -> HoldIds {
  found = file_details.metadata(folder, follow: true) else fail io.error(folder, :missing)
  inode = "{found.device}:{found.inode}"
  HoldIds {
    path: id_of("{io.real_path(folder).trim_suffix("/")}/{name}"),
    inode: id_of("{inode}/{name}"),
    exact: id_of("{inode}:{creation_time(folder).map(time => "{time}") else ""}/{name}"),
  }
}

// A link obeys a hold on the name that it leads to. It never ends that hold, since the link can be
// removed or replaced and leave the half-sent file where it is.
fn ids_of_target(link: Path) -> HoldIds? {
  path = io.real_path(link) catch io.Error { reason: :missing | :not_folder, .. } { return none }
  (folder, name) = path.cut_last('/')
  root: Path = "/"
  ids_of_name(root.inside(folder.trim_prefix("/")) else root, try name)
}

pub fn Hold.load(results: Store, folder: Path, final_name: Str, final_path: Path) -> Hold {
  claim if succeeds {
    Holds.has(_, result.ids) returned _
      and result.is_held == (Holds.has returned true)
      and result.is_due() == result.is_held
  }

  ids = ids_of_name(folder, final_name)
  saved = results.open_holds()
  is_held = saved.has(ids) or (ids_of_target(final_path) is some(target) and saved.has(target))

  // It's saved again, since the watcher that made it may have been killed before the sync.
  Hold { saved, folder, final_path, ids, is_held, saving: if is_held { :due } else { :done } }
}

// Starts or ends the hold. Call `save` next.
pub fn Hold.set(edit self, is_held: Bool) {
  claim identical(
    self,
    if is_held == old @is_held { old self } else { Hold { ..old self, is_held, saving: :due } },
  )

  if replace(edit @is_held, is_held) != is_held { @saving = :due }
}

// Saves the latest change, even in a canceled task. If that fails, the next call tries again. The
// watcher mustn't exit over it, since the next one wouldn't know of the hold.
pub fn Hold.save(edit self) {
  claim identical(self, Hold { ..old self, saving: @saving })
  claim before Hold.announce(_) { Holds.add returned _ }
  claim before Holds.release(_, _) { io.Folder.sync returned _ }
  claim if old @is_held { Holds.release never called }
  claim if not old @is_held { Holds.add never called }
  claim before Holds.add(_, ids) { ids == old @ids }
  claim before Holds.release(_, ids) { ids == old @ids }

  // A change counts as saved only once it is, and it's put off only if the disk refused it.
  claim not @is_due()
  claim (@saving is :done)
    == (old @saving is :done or Holds.add returned _ or Holds.release returned _)
  claim if @saving is :failing { Holds.add failed _ or Hold.remove_saved failed _ }

  if @saving is :done { return }
  tasks.uncanceled(forever, () => {
    if @is_held { @saved.add(@ids) } else { @remove_saved() }
  }) catch e {
    if replace(edit @saving, :failing) is :due {
      Log.line("can't update the hold on {@final_path} yet, so keep this watcher running: {e}")
    }

    return
  }

  @saving = :done
  if @is_held { @announce() }
}

// The rename or removal that ended the hold has to reach the disk first. Otherwise a power cut
// could bring the half-sent file back, with no hold.
fn Hold.remove_saved(self) {
  io.Folder.open_to_read(@folder).sync()
  @saved.release(@ids)
}

fn Hold.announce(self) {
  Log.line("{@final_path} is held: a file that is being written in place may never be complete")
  Log.line("to release it, give the file another name and then rename it back while a watcher runs")
}

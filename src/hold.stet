// A final name is held while the file there may be half sent. The hold is saved in the output
// folder, so that it binds later watchers too.
import io
import tasks
import ./saved_holds { HoldIds, SavedHolds, ids_of_name, ids_of_target }
import ./store { Store }

// How the saved hold compares with `is_held`.
type Saving = done | due | failing

pub type Hold {
  saved: SavedHolds,
  folder: Path,
  final_path: Path,
  ids: HoldIds,
  pub readonly is_held: Bool,
  saving: Saving,
}

// Whether there's a change that nobody has tried to save.
pub spec fn Hold.is_due(self) -> Bool { @saving is :due }

pub fn Hold.load(results: Store, folder: Path, final_name: Str, final_path: Path) -> Hold {
  claim if succeeds {
    SavedHolds.has(_, result.ids) returned _
      and result.is_held == (SavedHolds.has returned true)
      and result.is_due() == result.is_held
  }

  ids = ids_of_name(folder, final_name)
  saved = SavedHolds.open(results)
  is_held = saved.has(ids) or (ids_of_target(final_path) is some(target) and saved.has(target))

  // It's saved again, since the watcher that made it may have been killed before the sync.
  Hold { saved, folder, final_path, ids, is_held, saving: if is_held { :due } else { :done } }
}

// Starts or ends the hold. Call `save` next.
pub fn Hold.set(edit self, is_held: Bool) {
  claim identical(
    self,
    if is_held == old @is_held { old self } else { Hold { ..old self, is_held, saving: :due } },
  )

  if replace(edit @is_held, is_held) != is_held { @saving = :due }
}

// Saves the latest change, even in a canceled task. If that fails, the next call tries again. The
// watcher mustn't exit over it, since the next one wouldn't know of the hold.
pub fn Hold.save(edit self) {
  claim identical(self, Hold { ..old self, saving: @saving })
  claim before Hold.announce(_) { SavedHolds.add returned _ }
  claim before SavedHolds.release(_, _) { io.Folder.sync returned _ }
  claim if old @is_held { SavedHolds.release never called }
  claim if not old @is_held { SavedHolds.add never called }
  claim before SavedHolds.add(_, ids) { ids == old @ids }
  claim before SavedHolds.release(_, ids) { ids == old @ids }

  // A change counts as saved only once it is, and it's put off only if the disk refused it.
  claim not @is_due()
  claim (@saving is :done)
    == (old @saving is :done or SavedHolds.add returned _ or SavedHolds.release returned _)
  claim if @saving is :failing { SavedHolds.add failed _ or Hold.save_release failed _ }

  if @saving is :done { return }
  tasks.uncanceled(forever, () => {
    if @is_held { @saved.add(@ids) } else { @save_release() }
  }) catch e {
    if replace(edit @saving, :failing) is :due {
      Log.line("can't update the hold on {@final_path} yet, so keep this watcher running: {e}")
    }

    return
  }

  @saving = :done
  if @is_held { @announce() }
}

// The rename or removal that ended the hold has to reach the disk first. Otherwise a power cut
// could bring the half-sent file back, with no hold.
fn Hold.save_release(self) {
  io.Folder.open_to_read(@folder).sync()
  @saved.release(@ids)
}

fn Hold.announce(self) {
  Log.line("{@final_path} is held: a file that is being written in place may never be complete")
  Log.line("to release it, give the file another name and then rename it back while a watcher runs")
}

// The main loop.
import io
import system
import tasks
import ./chunks { FileChanged }
import ./final { Outcome }
import ./inbox as inboxes { Arrival, Inbox, Occupant }
import ./names { Ending }
import ./pool as pools { Pool }
import ./recipe { RecipeChanged }
import ./sections { Format }
import ./store
import ./upload { Upload }
import ./versions { Version }

// How long early work is left off after an error.
const upload_retry_delay = 1m

// Reports are read even while there's an upload to catch up on, or a kill would lose them all.
const busy_wait = 1ms

// Commands are paused when changes to the command's files keep costing runs.
pub type Event = settled(Outcome) | commands_paused

pub type Watcher {
  inbox: Inbox,
  pool: Pool,
  format: Format,
  tolerance: final.Tolerance,
  ending: Ending,
  // The latest final file that has had its outcome.
  handled: Occupant? = none,
  was_refused: Bool = false,
  // When the latest final file arrived, apart from repeats. An upload that hasn't changed since is
  // left over from an earlier try.
  arrived: system.FileTime? = none,
  upload: Upload? = none,
  // No upload is followed before this time. A final file doesn't wait for it.
  upload_retry_time: MonotonicTime? = none,
}

pub fn Watcher.new(
  take inbox: Inbox,
  take pool: Pool,
  format: Format,
  tolerance: final.Tolerance,
  ending: Ending,
) -> Watcher {
  Watcher { inbox, pool, format, tolerance, ending }
}

// Watches until a new final file has been published or refused, or commands are paused. Fails if
// the task is canceled.
pub fn Watcher.next_event(edit self) -> Event {
  loop {
    return @watch_with_recipe() catch RecipeChanged(change) {
      file = change.file
      Log.line("the command's files have changed ({file}), so earlier results may not be reused")
      is_paused = @pool.reload_recipe()
      @upload = none

      // The change may be the mend for a file that was refused.
      if @was_refused { @handled = none }
      if not is_paused { continue }
      Log.line("the command may be writing to {file}, which counts as one of its own files")
      :commands_paused
    }
  }
}

fn Watcher.watch_with_recipe(edit self) -> Event {
  loop {
    if @inbox.open_final(@handled) is some(arrival) {
      processed = @process(arrival)
      @pool.store.remove_failures()
      if processed is some(outcome) {
        @handled = arrival.occupant
        @was_refused = outcome is :refused
        return :settled(outcome)
      }
    }

    has_more = @work_ahead()
    if has_more { @inbox.catch_up(busy_wait) } else { @pool.wait_or(() => @inbox.wait()) }

    // A section that fails now gets another try if it's in the final file.
    _ = @pool.collect()
  }
}

// Returns whether there's more to do right away. Trouble here only costs the head start, so it
// doesn't end the program: the upload may be unreadable until it's complete, for example.
fn Watcher.work_ahead(edit self) -> Bool {
  if @upload_retry_time is some(time) and Clock.monotonic() < time { return false }
  @follow_upload() catch e {
    if tasks.is_canceled() { fail NoAnswer {} }
    @upload = none
    match e {
      FileChanged(_) => Log.line("the upload has restarted or been rewritten")
      io.Error(reason) => {
        @pool.store.check_path()
        Log.line("can't work ahead for now: {reason}")
        @upload_retry_time = Clock.monotonic() + upload_retry_delay
      }
      NoAnswer(_) | store.FolderLost(_) => fail e
    }

    false
  }
}

fn Watcher.follow_upload(edit self) -> Bool {
  found = @inbox.find_upload(@arrived) else {
    @upload = none
    return false
  }

  if edit @upload is some(current) and current.is_same_file(found.version) {
    return current.advance(edit @pool)
  }

  // It may have been renamed just now.
  @upload = Upload.open(found.path, @format) catch io.Error { reason: :missing, .. } { return true }
  Log.line("reading {found.path} from its start")
  true
}

// Returns none if the file turned out not to be final.
fn Watcher.process(edit self, arrival: Arrival) -> Outcome? {
  Log.line("{@inbox.final_path} has arrived")
  next_upload = @put_upload_aside(arrival.version())
  verdict = final.publish(
    arrival,
    @format,
    @tolerance,
    @ending,
    edit @inbox,
    edit @pool,
  ) catch FileChanged(_) {
    Log.line("not published: {@inbox.final_path} has changed or gone")
    return none
  }

  if verdict.is_repeat { @upload = next_upload }
  @date_arrival(arrival.version(), verdict.is_repeat)
  verdict.outcome
}

// Stops following the upload. Returns it unless it has become this final file, so that it can go on
// from where it was after a repeat.
fn Watcher.put_upload_aside(edit self, final_version: Version) -> Upload? {
  followed = try @upload.take()
  if followed.is_same_file(final_version) { none } else { followed }
}

fn Watcher.date_arrival(edit self, version: Version, is_repeat: Bool) {
  if not is_repeat {
    @arrived = version.changed
  } else if @arrived is none and @upload is none {
    // After a restart, only its last write tells when it first came, as a chmod leaves that time.
    @arrived = min(version.modified, version.changed)
  }
}

// Fails if the output folder has been lost, since any other error may be just a sign of that.
pub fn Watcher.shut_down(take self) {
  @inbox.shut_down()
  @pool.stop_all()
  @pool.store.check_path()
}

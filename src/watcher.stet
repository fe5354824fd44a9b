// The main loop.
import ./final
import ./inbox as inboxes { Final, Inbox }
import ./pool as pools { FileChanged, Pool }
import ./sections { BadRow, Format }
import ./versions { Version }

pub type Outcome = published | refused

pub type Watcher {
  inbox: Inbox,
  pool: Pool,
  format: Format,
  // The latest final file that has had its outcome.
  handled: Version? = none,
}

pub fn Watcher.new(take inbox: Inbox, take pool: Pool, format: Format) -> Watcher {
  Watcher { inbox, pool, format }
}

// Watches until a new final file has been published or refused. Fails if the task is canceled.
pub fn Watcher.next_outcome(edit self) -> Outcome {
  loop {
    if @inbox.open_final(@handled) is some(arrival) and @process(arrival) is some(outcome) {
      @handled = arrival.version
      return outcome
    }

    @pool.wait_or(() => @inbox.wait())
    _ = @pool.collect()
  }
}

// Returns none if the file turned out not to be final.
fn Watcher.process(edit self, arrival: Final) -> Outcome? {
  Log.line("{arrival.file.name} has arrived")
  final.publish(arrival, @format, edit @inbox, edit @pool) catch e {
    match e {
      BadRow(reason) => Log.line("not published: {reason}")
      final.CommandsFailed(reason) => Log.line("not published: {reason}")
      FileChanged(_) => {
        Log.line("not published: {arrival.file.name} has changed or gone")
        return none
      }
      else => fail e
    }

    return :refused
  }

  :published
}

pub fn Watcher.shut_down(take self) { @pool.shut_down() }

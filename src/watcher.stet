// Follows the logger's folder, and saves what it finds in the journal.
import file_watch { TreeWatch }
import io
import tasks
import ./evidence { Time }
import ./journal { Entry, Journal }
import ./scanner { Scanner }

// The longest wait between looks. Linux wakes us sooner for a local folder, but it doesn't hear of
// writes to a network share. The looks that find nothing are also what shows how late a line came.
const poll_interval = 1s

// After a change, this lets a writer finish, and keeps a flood of changes from using a whole core.
const settle_time = 20ms

// How often a look that found nothing is saved, in milliseconds. A crash forgets those since.
const heartbeat = 300_000

pub type Watcher {
  logger_folder: Path,
  scanner: Scanner,
  journal: Journal,
  quiet_at: Time? = none,
  saved_at: MonotonicTime? = none,
  // What last kept it from reading everything, so that this is only logged once.
  pub readonly trouble: io.Error? = none,
}

pub fn Watcher.new(logger_folder: Path, take opened: Journal) -> Watcher {
  Watcher { logger_folder, scanner: Scanner(logger_folder), journal: opened }
}

// Follows the folder until the task is canceled. It waits for a folder that it can't read, and only
// fails if it can't save.
pub fn Watcher.follow(edit self) {
  var watch: TreeWatch? = none
  while not tasks.is_canceled() {
    // Without a watch, as when the folder is missing, polling still finds everything.
    if watch is none {
      watch = (some(file_watch.watch_tree(@logger_folder, []))) catch _ { none }
    }

    _ = tasks.uncanceled(forever, () => @look(must_save: false))
    wait_for_change(edit watch)
  }
}

fn wait_for_change(edit watch: TreeWatch?) {
  edit active = watch else {
    _ = tasks.sleep(poll_interval)
    return
  }

  changes = tasks.limit_waits(poll_interval, () => active.next()) catch _ {
    watch = none
    _ = tasks.sleep(poll_interval)
    return
  }

  if changes is not none { _ = tasks.sleep(settle_time) }
}

// Takes one look and saves it, whatever it finds.
pub fn Watcher.look_once(edit self) {
  while not @look(must_save: true) { _ = tasks.sleep(settle_time) }
}

// Returns false if the folder changed during the look, which then has to be taken again.
fn Watcher.look(edit self, must_save: Bool) -> Bool {
  scan = @scanner.scan(@journal.history.card) catch e {
    @note_trouble(e)
    return true
  } else return false

  @note_trouble(scan.unreadable)
  look = scan.look
  is_due = @saved_at is not some(time) or (Clock.monotonic() - time).ms() >= heartbeat
  if must_save or is_due or not look.changes.is_empty() {
    logger = if @saved_at is none { some(@journal.history.logger) } else { none }
    @journal.add(Entry { logger, quiet_at: @quiet_at.take(), look })
    @saved_at = Clock.monotonic()
  } else if not look.is_partial {
    @quiet_at = look.began
  }

  true
}

fn Watcher.note_trouble(edit self, trouble: io.Error?) {
  if trouble == @trouble { return }
  @trouble = trouble
  if trouble is some(e) { Log.line("can't read {e}") } else { Log.line("all can be read again") }
}

// Follows the logger's folder, and saves what it finds in the journal.
import file_watch { TreeWatch }
import io
import tasks
import zone { Zone }
import ./boots { Logger }
import ./clocks { MachineClock }
import ./diary
import ./entries { Entry, Kind }
import ./evidence { Time }
import ./looks { Look }
import ./journal { Journal }
import ./names { Pattern }
import ./scanner { Scan, Scanner, Trouble }

// The longest wait between looks. Linux wakes us sooner for a local folder, but it doesn't hear of
// writes to a network share. The looks that find nothing are also what shows how late a line came.
const poll_interval = 1s

// After a change, this lets a writer finish, and keeps a flood of changes from using a whole core.
const settle_time = 20ms

// How often a look that found nothing is saved, in milliseconds. A crash forgets those since.
const heartbeat = 300_000

// A long diary is rewritten less often, to spare a small computer's memory card.
const diary_bytes_per_second = 1000

pub data Folders { logger: Path, diary: Path }

pub type Watcher {
  folders: Folders,
  local: Zone,
  boot_id: Text,
  scanner: Scanner,
  journal: Journal,
  quiet: Look? = none,  // one that found nothing, to be saved with the next entry
  saved_at: MonotonicTime? = none,
  unread: List<Text> = [],  // the files that the last look couldn't read
  is_following: Bool = false,
  is_diary_stale: Bool = false,
  diary_due: MonotonicTime? = none,
  // What last kept it from reading everything, so that this is only logged once.
  pub readonly trouble: Trouble? = none,
}

pub fn Watcher.new(folders: Folders, local: Zone, take opened: Journal) -> Watcher {
  Watcher {
    folders,
    local,
    boot_id: clocks.read_boot_id(),
    scanner: Scanner(folders.logger, opened.history().logger.files),
    journal: opened,
  }
}

// Saves how long after its machine the watcher started, if that went down while being followed.
pub fn Watcher.save_start(edit self, delay: Int) {
  earlier = @journal.followed_by() else return
  if earlier.boot_id == @boot_id { return }
  clock = @read_clock()
  @save(:started, Look.blind(clock.started + delay), clock)
}

// Follows the folder until the task is canceled. It waits for a folder that it can't read, and only
// fails if it can't add to the journal.
pub fn Watcher.follow(edit self) {
  files = copy @settings().files
  var watch: TreeWatch? = none
  @is_following = true
  while not tasks.is_canceled() {
    // Without a watch, as when the folder is missing, polling still finds everything.
    if watch is none {
      watch = (some(start_watch(@folders.logger, files))) catch _ { none }
    }

    tasks.uncanceled(forever, () => {
      _ = @look(must_save: false)
      if @is_diary_stale and (@diary_due is not some(due) or due <= Clock.monotonic()) {
        @write_diary() catch e { Log.line("can't write {e}") }
      }
    })

    wait_for_change(edit watch, files)
  }
}

fn start_watch(folder: Path, files: Pattern?) -> TreeWatch {
  file_watch.watch_tree_filtered(folder, [], (path, _) => is_other(files, path))
}

fn is_other(files: Pattern?, path: [u8]) -> Bool { not names.matches(files, path.utf8_lossy()) }

fn wait_for_change(edit watch: TreeWatch?, files: Pattern?) {
  edit active = watch else {
    _ = tasks.sleep(poll_interval)
    return
  }

  changes = tasks.limit_waits(poll_interval, () => {
    active.next_skipping((path, _) => is_other(files, path))
  }) catch _ {
    watch = none
    _ = tasks.sleep(poll_interval)
    return
  }

  if changes is not none { _ = tasks.sleep(settle_time) }
}

// Takes one look and saves it, whatever it finds, and brings the diary up to date.
pub fn Watcher.look_once(edit self) {
  // This comes first, since a machine that's shutting down may not let the look finish.
  @is_following = false
  @save_away()

  while not @look(must_save: true) { _ = tasks.sleep(settle_time) }
  @write_diary()
}

fn Watcher.write_diary(edit self) {
  text = diary.text(@journal.history(), @local)
  @is_diary_stale = false
  @diary_due = Clock.monotonic() + Duration.from_seconds(text.size / diary_bytes_per_second)
  io.save("{@folders.diary}/diary.txt", text)
}

// Returns false if the look has to be taken again.
fn Watcher.look(edit self, must_save: Bool) -> Bool {
  clock = @read_clock()
  outcome = @scanner.scan(@journal.history().card, @journal.history().missed, clock)
  match outcome {
    :settled(scan) | :salvaged(scan) => @take_in(scan, must_save)
    :failed(scan) => @take_in_failure(scan, must_save)
    :unsettled => @save_away()  // A file that never rests can keep any lines from being saved.
  }

  outcome is :settled(_) | :failed(_)
}

fn Watcher.take_in(edit self, scan: Scan, must_save: Bool) {
  (look, clock) = (scan.look, scan.clock)
  @log_trouble(scan.trouble)
  is_corrected = @allow_for_new_date(scan)
  if must_save or is_corrected or @is_worth_saving(look) {
    @save_look(look, clock)
  } else if not look.saw_no_file() {
    @quiet = look
  }

  @unread = look.unread()
  if look.saw_no_file() { @save_away() } else if @is_following { @save_following(look, clock) }
}

// There's nothing to save of the folder's files, but a new date or option mustn't be forgotten.
fn Watcher.take_in_failure(edit self, scan: Scan, must_save: Bool) {
  (look, clock) = (scan.look, scan.clock)

  // One that revises the saved looks is saved with a look, which saw no file.
  if @journal.would_revise_looks(clock, look.began) { return @take_in(scan, must_save) }

  // Any other can still move an outage, or have it counted.
  @log_trouble(scan.trouble)
  is_corrected = @journal.correction(clock, look.began) is not none
  if is_corrected or @journal.has_new_logger() or @has_news(look) {
    @save_failed_look(look, clock)
  } else {
    @save_away()
  }
}

// Returns whether the machine's date has been moved since the last entry.
fn Watcher.allow_for_new_date(edit self, scan: Scan) -> Bool {
  by = @journal.correction(scan.clock, scan.look.began) else return false
  Log.line(
    "the clock was moved by {Duration.from_ms(by)}, and so are the times since the machine started"
  )
  @quiet = none  // It's by the old clock.
  true
}

fn Watcher.is_worth_saving(self, look: Look) -> Bool {
  is_due = @saved_at is not some(time) or (Clock.monotonic() - time).ms() >= heartbeat

  // The machine can go down at any moment, so the journal always has to say what can be read.
  is_due or look.unread() != @unread or @has_news(look)
}

// Whether the history would be wrong without this look.
fn Watcher.has_news(self, look: Look) -> Bool {
  not (look.changes.is_empty() and look.gone.is_empty() and look.back.is_empty())
    or @journal.history().would_take_back_at(look.ended)
}

fn Watcher.read_clock(self) -> MachineClock {
  MachineClock { boot_id: @boot_id, started: clocks.machine_started() }
}

fn Watcher.save_look(edit self, look: Look, clock: MachineClock) {
  quiet = @quiet.take()
  is_first = @saved_at is none
  @save(if is_first { :first_look(@settings(), quiet) } else { :later_look(quiet) }, look, clock)
  @saved_at = Clock.monotonic()
  @is_diary_stale = true
}

fn Watcher.save_failed_look(edit self, look: Look, clock: MachineClock) {
  // A blackout can last until the last look that saw the files.
  if @quiet.take() is some(quiet) { @save(:later_look(none), quiet, clock) }
  @save(:failed_look(@settings()), look, clock)
  @is_diary_stale = true
}

fn Watcher.save_following(edit self, look: Look, clock: MachineClock) {
  if @journal.history().presence.is_following { return }
  @save(:following, Look { began: look.began, ended: look.ended, sight: look.sight }, clock)
}

// It keeps to the last entry's clock, and leaves any new date for a look to find.
fn Watcher.save_away(edit self) {
  if @journal.followed_by() is some(clock) { @save(:away, Look.blind(clock.now()), clock) }
}

fn Watcher.save(edit self, take kind: Kind, look: Look, clock: MachineClock) {
  @journal.add(Entry { kind, look, clock })
}

fn Watcher.settings(self) -> read Logger { @journal.history().logger }

fn Watcher.log_trouble(edit self, trouble: Trouble?) {
  if trouble == @trouble { return }
  @trouble = trouble
  if trouble is some(found) { Log.line("{found}") } else { Log.line("all can be read again") }
}

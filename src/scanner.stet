// Takes a look at the logger's folder.
import io
import ./card { Card, Change }
import ./clocks { MachineClock }
import ./evidence { Time }
import ./looks { Look, Sight }
import ./missed { MissedFiles }
import ./names { Pattern }
import ./readings

pub type Scanner {
  folder: Path,
  files: Pattern?,
  // Each file as it was when it was last read, so that it needn't be read at every look.
  read: Map<Text, io.Stat> = Map(),
  // These outlast a look that has to be taken again, or a slow folder might never be caught still.
  unreported: Map<Text, Contents> = Map(),
  failed: Set<Text> = Set(),  // the files that the last look, or any try since, couldn't read
  put_off: Try? = none,       // the last try, if it wasn't reported
}

// What the folder says of each of the logger's files.
type Listing = Map<Text, Details>
type Details = known(io.Stat) | damaged(io.Error)

data Contents { bytes: List<u8>, modified: Time }

// It keeps the files, since their changes depend on what has been reported meanwhile.
data Try { scan: Scan, files: Map<Text, Contents> }

pub fn Scanner.new(folder: Path, files: Pattern? = none) -> Scanner { Scanner { folder, files } }

// What kept a look from reading all of the logger's files.
pub type Trouble = unreadable(io.Error) | no_match(Pattern)

Trouble is Shown {
  fn text(self) -> LogLine {
    match self {
      :unreadable(e) => "can't read {e}"
      :no_match(pattern) => "can't read the logger's files, since no file matches --files {pattern}"
    }
  }
}

pub data Scan {
  look: Look,
  clock: MachineClock,  // the one that the look's times are by
  trouble: Trouble?,
}

pub type Outcome =
  | settled(Scan)
  // The look has to be taken again, since files read at different moments could show a later line
  // without an earlier one.
  | unsettled
  // The same, but this is what the try before found. It can't wait, since some of its readings have
  // gone from the folder.
  | salvaged(Scan)
  | failed(Scan)  // The folder itself couldn't be read, so all its logs have gone.

// One time through the folder.
data Pass { began: Time, ended: Time, listing: Listing, failed: Set<Text>, last_error: io.Error? }

// Finds how the folder differs from `known` and `missed`, which have to take in any scan that's
// returned before the next call.
pub fn Scanner.scan(edit self, known: Card, missed: MissedFiles, clock: MachineClock) -> Outcome {
  @try_folder(known, missed, clock) catch e {
    look = Look { ..Look.blind(clock.now()), gone: missed.newly_gone(known.logs(), present: []) }
    :failed(Scan { look, clock, trouble: :unreadable(e) })
  }
}

fn Scanner.try_folder(edit self, known: Card, missed: MissedFiles, clock: MachineClock) -> Outcome {
  earlier = @put_off.take().map(last => last.rescan(known))
  pass = @read_files(clock)
  scan = Scan { look: @look_of(pass, known, missed), clock, trouble: @trouble_in(pass) }
  if earlier is some(found) and has_lost_readings(found.look, scan.look) {
    @put_off = Try { scan, files: copy @unreported }
    return :salvaged(found)
  }

  if @needs_another_try(pass, has_changes: not scan.look.changes.is_empty()) {
    @failed.add_all(pass.failed)
    @put_off = Try { scan, files: copy @unreported }
    return :unsettled
  }

  @unreported = Map()
  @failed = pass.failed
  :settled(scan)
}

// It leaves what it reads in `unreported`.
fn Scanner.read_files(edit self, clock: MachineClock) -> Pass {
  began = clock.now()
  listing = @list()
  var failed = Set<Text>(), last_error: io.Error? = none
  for name, details in listing {
    @read_if_changed(name, details) catch e {
      failed.add(name)
      last_error = e
    }
  }

  Pass { began, ended: clock.now(), listing, failed, last_error }
}

fn Scanner.look_of(self, pass: Pass, known: Card, missed: MissedFiles) -> Look {
  listed = pass.listing.keys()
  sight: Sight = if known.is_missing_from(listed) { :no_file } else { :all_but(pass.failed.keys()) }

  // A file that has gone since an earlier try read it is left for the next look to miss. Otherwise
  // its own last readings would seem to have been found after it went.
  present = listed + @unreported.keys()
  Look {
    began: pass.began,
    ended: pass.ended,
    changes: changes_in(@unreported, known),
    sight,
    gone: missed.newly_gone(known.logs(), present),
    back: missed.newly_back(present),
  }
}

fn Scanner.trouble_in(self, pass: Pass) -> Trouble? {
  if pass.last_error is some(e) { return :unreadable(e) }
  pattern = try @files
  if pass.listing.is_empty() and @has_other_files() { :no_match(pattern) } else { none }
}

fn Scanner.needs_another_try(self, pass: Pass, has_changes: Bool) -> Bool {
  // A file that has just failed gets a second chance before the others' lines overtake its own.
  if has_changes and not @failed.has_all(pass.failed) { return true }

  is_quiet = not has_changes and pass.failed.is_empty()
  not is_quiet and has_changed(pass.listing, @list(), pass.failed)
}

// A look says nothing of the files that it couldn't read, so their changes don't hold up the
// others.
fn has_changed(before: Listing, after: Listing, unread: Set<Text>) -> Bool {
  (before.keys() + after.keys()).any(name => match (before.get(name), after.get(name)) {
    (some(:damaged(_)), _) | (_, some(:damaged(_))) => false
    (some(earlier), some(later)) => earlier != later and not unread.has(name)
    else => true
  })
}

fn changes_in(files: Map<Text, Contents>, known: Card) -> List<Change> {
  files.filter_map((name, file) => known.change_to(name, file.bytes, file.modified))
}

// Its scan, with the changes from what's known by now.
fn Try.rescan(self, known: Card) -> Scan {
  Scan { ..@scan, look: Look { ..@scan.look, changes: changes_in(@files, known) } }
}

fn has_lost_readings(earlier: Look, later: Look) -> Bool {
  added = Map.of(later.changes, change => (change.name, change.added))
  earlier.changes.any(change => {
    is_still_there = added.get(change.name)?.starts_with(change.added) else false
    not is_still_there and change.added.lines().any(line => readings.is_reading(line))
  })
}

fn Scanner.read_if_changed(edit self, name: Str, details: Details) {
  if details is :known(stat) and @read.get(name) == stat { return }

  // What an earlier try read is out of date, even if this one fails.
  _ = @read.swap_remove(name)
  _ = @unreported.swap_remove(name)

  stat = match details {
    :known(found) => found
    :damaged(e) => fail e
  }

  bytes = io.read("{@folder}/{name}")
  if not could_change_unnoticed(bytes) { @read[name] = stat }
  @unreported[name] = Contents { bytes, modified: stat.modified.moment().ms() }
}

// A new boot can replace a file's only reading with one of the same size, and by the logger's clock
// at the same time. A file with more readings is seen to shrink first.
fn could_change_unnoticed(contents: [u8]) -> Bool {
  var found = 0
  for line in contents.split('\n') {
    if readings.is_reading(line.utf8_lossy()) { found += 1 }
    if found > 1 { break }
  }

  found == 1
}

// It only fails if the folder itself can't be read.
fn Scanner.list(self) -> Listing {
  var logs: Listing = Map()
  for name in io.list_names(@folder) {
    if names.matches(@files, name) and @details_of(name) is some(details) { logs[name] = details }
  }

  logs
}

fn Scanner.has_other_files(self) -> Bool {
  io.list_names(@folder).any(name => {
    not names.matches(@files, name) and @details_of(name) is not none
  })
}

// Returns none for a temporary file, and for anything that's known not to be a regular file.
fn Scanner.details_of(self, name: Str) -> Details? {
  if is_temporary(name) { return none }
  stat = try (io.stat_no_follow("{@folder}/{name}") catch e { return :damaged(e) })
  if stat.kind is :file { :known(stat) } else { none }
}

fn is_temporary(name: Str) -> Bool { name.starts_with(".") or name.ends_with("~") }

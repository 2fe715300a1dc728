// Takes a look at the logger's folder.
import io
import ./card { Card, Change }
import ./clocks { MachineClock }
import ./evidence { Time }
import ./looks { Look, Sight }
import ./missed { MissedFiles }
import ./names { Pattern }
import ./readings

pub type Scanner {
  folder: Path,
  files: Pattern?,
  // Each file as it was when it was last read, so that it needn't be read at every look.
  read: Map<Text, io.Stat> = Map(),
  // These outlast a look that has to be taken again, or a slow folder might never be caught still.
  unreported: Map<Text, Contents> = Map(),
  failed: Set<Text> = Set(),  // the files that the last look, or any try since, couldn't read
  put_off: Try? = none,       // the last try, if it wasn't reported
}

// What the folder says of each of the logger's files.
type Listing = Map<Text, Details>
type Details = known(io.Stat) | damaged(io.Error)

data Contents { bytes: List<u8>, modified: Time }

// It keeps the files, since their changes depend on what has been reported meanwhile.
data Try { scan: Scan, files: Map<Text, Contents> }

pub fn Scanner.new(folder: Path, files: Pattern? = none) -> Scanner { Scanner { folder, files } }

// What kept a look from reading all of the logger's files.
pub type Trouble = unreadable(io.Error) | no_match(Pattern)

Trouble is Shown {
  fn text(self) -> LogLine {
    match self {
      :unreadable(e) => "can't read {e}"
      :no_match(pattern) => "can't read the logger's files, since no file matches --files {pattern}"
    }
  }
}

pub data Scan {
  look: Look,
  clock: MachineClock,  // the one that the look's times are by
  trouble: Trouble?,
  is_outdated: Bool = false,  // whether the folder is known to have changed since
}

// Returns how the folder differs from `known`, which has to take in the changes before the next
// call. Returns none if the folder changed meanwhile, since files read at different moments could
// show a later line without an earlier one. For the same reason, it returns none to give a file
// that has just failed a second chance. But if the next try finds that some of the readings have
// gone, it returns what this one found.
pub fn Scanner.scan(edit self, known: Card, missed: MissedFiles, clock: MachineClock) -> Scan? {
  earlier = @put_off.take().map(last => last.scan.with_changes(last.files, known))
  began = clock.now()
  listing = @list()
  var unreadable: io.Error? = none, failed = Set<Text>()
  for name, details in listing {
    @read_if_changed(name, details) catch e {
      unreadable = e
      failed.add(name)
    }
  }

  sight: Sight = if known.is_missing_from(listing.keys()) {
    :no_file
  } else {
    :all_but(failed.keys())
  }

  look = Look { began, ended: clock.now(), sight }
  trouble: Trouble? = if unreadable is some(e) {
    :unreadable(e)
  } else if @files is some(pattern) and listing.is_empty() and @has_other_files() {
    :no_match(pattern)
  } else {
    none
  }

  var scan = Scan { look, clock, trouble }.with_changes(@unreported, known)

  // A file that has gone since an earlier try read it is left for the next look to miss. Otherwise
  // its own last readings would seem to have been found after it went.
  present = listing.keys() + @unreported.keys()
  (scan.look.gone, scan.look.back) =
    (missed.newly_gone(known.logs(), present), missed.newly_back(present))
  if earlier is some(found) and has_lost_readings(found.look, scan.look) {
    @put_off = Try { scan, files: copy @unreported }
    return Scan { ..found, is_outdated: true }
  }

  has_changes = not scan.look.changes.is_empty()
  has_just_failed = not @failed.has_all(failed)
  is_quiet = not has_changes and unreadable is none
  if (has_changes and has_just_failed) or (not is_quiet and has_changed(listing, @list(), failed)) {
    @failed.add_all(failed)
    @put_off = Try { scan, files: copy @unreported }
    return none
  }

  @unreported = Map()
  @failed = failed
  scan
}

// A look says nothing of the files that it couldn't read, so their changes don't hold up the
// others.
fn has_changed(before: Listing, after: Listing, unread: Set<Text>) -> Bool {
  (before.keys() + after.keys()).any(name => match (before.get(name), after.get(name)) {
    (some(:damaged(_)), _) | (_, some(:damaged(_))) => false
    (some(earlier), some(later)) => earlier != later and not unread.has(name)
    else => true
  })
}

fn Scan.with_changes(self, files: Map<Text, Contents>, known: Card) -> Scan {
  changes = files.filter_map((name, file) => known.change_to(name, file.bytes, file.modified))
  Scan { ..self, look: Look { ..@look, changes } }
}

fn has_lost_readings(earlier: Look, later: Look) -> Bool {
  added = Map.of(later.changes, change => (change.name, change.added))
  earlier.changes.any(change => {
    is_still_there = added.get(change.name)?.starts_with(change.added) else false
    not is_still_there and change.added.lines().any(line => readings.is_reading(line))
  })
}

fn Scanner.read_if_changed(edit self, name: Str, details: Details) {
  if details is :known(stat) and @read.get(name) == stat { return }

  // What an earlier try read is out of date, even if this one fails.
  _ = @read.swap_remove(name)
  _ = @unreported.swap_remove(name)

  stat = match details {
    :known(found) => found
    :damaged(e) => fail e
  }

  bytes = io.read("{@folder}/{name}")
  if not could_change_unnoticed(bytes) { @read[name] = stat }
  @unreported[name] = Contents { bytes, modified: stat.modified.moment().ms() }
}

// A new boot can replace a file's only reading with one of the same size, and by the logger's clock
// at the same time. A file with more readings is seen to shrink first.
fn could_change_unnoticed(contents: [u8]) -> Bool {
  var found = 0
  for line in contents.split('\n') {
    if readings.is_reading(line.utf8_lossy()) { found += 1 }
    if found > 1 { break }
  }

  found == 1
}

// It only fails if the folder itself can't be read.
fn Scanner.list(self) -> Listing {
  var logs: Listing = Map()
  for name in io.list_names(@folder) {
    if names.matches(@files, name) and @details_of(name) is some(details) { logs[name] = details }
  }

  logs
}

fn Scanner.has_other_files(self) -> Bool {
  io.list_names(@folder).any(name => {
    not names.matches(@files, name) and @details_of(name) is not none
  })
}

// Returns none for a temporary file, and for anything that's known not to be a regular file.
fn Scanner.details_of(self, name: Str) -> Details? {
  if is_temporary(name) { return none }
  stat = try (io.stat_no_follow("{@folder}/{name}") catch e { return :damaged(e) })
  if stat.kind is :file { :known(stat) } else { none }
}

fn is_temporary(name: Str) -> Bool { name.starts_with(".") or name.ends_with("~") }

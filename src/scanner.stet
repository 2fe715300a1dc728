// Takes a look at the logger's folder.
import io
import ./card { Card, Change }
import ./clocks { MachineClock }
import ./evidence { Time }
import ./history { Look }
import ./names { Pattern }
import ./readings

pub type Scanner {
  folder: Path,
  files: Pattern?,
  // Each file as it was when it was last read, so that it needn't be read at every look.
  read: Map<Text, io.Stat> = Map(),
  // These outlast a look that has to be taken again, or a slow folder might never be caught still.
  unreported: Map<Text, Contents> = Map(),
  unread: List<Text> = [],  // the files that the last try couldn't read
  put_off: Try? = none,     // the last try, if it wasn't reported
}

data Contents { bytes: List<u8>, modified: Time }

// It keeps the files, since their changes depend on what has been reported meanwhile.
data Try { scan: Scan, files: Map<Text, Contents> }

pub fn Scanner.new(folder: Path, files: Pattern? = none) -> Scanner { Scanner { folder, files } }

// What kept a look from reading all of the logger's files.
pub type Trouble = unreadable(io.Error) | no_match(Pattern)

Trouble is Shown {
  fn text(self) -> LogLine {
    match self {
      :unreadable(e) => "can't read {e}"
      :no_match(pattern) => "can't read the logger's files, since no file matches --files {pattern}"
    }
  }
}

pub data Scan {
  look: Look,
  clock: MachineClock,  // the one that the look's times are by
  trouble: Trouble?,
  is_outdated: Bool = false,  // whether the folder is known to have changed since
}

// Returns how the folder differs from `known`, which has to take in the changes before the next
// call. Returns none if the folder changed meanwhile, since files read at different moments could
// show a later line without an earlier one. For the same reason, it returns none to give a file
// that has just failed a second chance. But if the next try finds that some of the readings have
// gone, it returns what this one found.
pub fn Scanner.scan(edit self, known: Card, clock: MachineClock) -> Scan? {
  earlier = @put_off.take().map(last => last.scan.with_changes(last.files, known))
  began = clock.now()
  listing = @list()
  var unreadable: io.Error? = none
  failed_before = replace(edit @unread, [])
  for name, stat in listing {
    if @read.get(name) != stat {
      @read_file(name, stat) catch e {
        unreadable = e
        @unread.push(name)
      }
    }
  }

  is_card_missing = known.is_missing_from(listing.keys())
  is_partial = is_card_missing or unreadable is not none
  unread: List<Text> = if is_card_missing { [] } else { @unread }
  look = Look { began, ended: clock.now(), is_partial, unread }
  trouble: Trouble? = if unreadable is some(e) {
    :unreadable(e)
  } else if @files is some(pattern) and listing.is_empty() and @has_other_files() {
    :no_match(pattern)
  } else {
    none
  }

  scan = Scan { look, clock, trouble }.with_changes(@unreported, known)
  if earlier is some(found) and has_lost_readings(found.look, scan.look) {
    @put_off = Try { scan, files: copy @unreported }
    return Scan { ..found, is_outdated: true }
  }

  has_changes = not scan.look.changes.is_empty()
  has_just_failed = not Set.of(failed_before).has_all(Set.of(@unread))
  is_quiet = not has_changes and unreadable is none
  if (has_changes and has_just_failed) or (not is_quiet and @list() != listing) {
    @put_off = Try { scan, files: copy @unreported }
    return none
  }

  @unreported = Map()
  scan
}

fn Scan.with_changes(self, files: Map<Text, Contents>, known: Card) -> Scan {
  changes = files.filter_map((name, file) => known.change_to(name, file.bytes, file.modified))
  Scan { ..self, look: Look { ..@look, changes } }
}

fn has_lost_readings(earlier: Look, later: Look) -> Bool {
  added = Map.of(later.changes, change => (change.name, change.added))
  earlier.changes.any(change => {
    is_still_there = added.get(change.name)?.starts_with(change.added) else false
    not is_still_there and change.added.lines().any(line => readings.is_reading(line))
  })
}

fn Scanner.read_file(edit self, name: Str, stat: io.Stat) {
  // What an earlier try read is out of date, even if this one fails.
  _ = @read.swap_remove(name)
  _ = @unreported.swap_remove(name)

  bytes = io.read("{@folder}/{name}")
  if not could_change_unnoticed(bytes) { @read[name] = stat }
  @unreported[name] = Contents { bytes, modified: stat.modified.moment().ms() }
}

// A new boot can replace a file's only reading with one of the same size, and by the logger's clock
// at the same time. A file with more readings is seen to shrink first.
fn could_change_unnoticed(contents: [u8]) -> Bool {
  var found = 0
  for line in contents.split('\n') {
    if readings.is_reading(line.utf8_lossy()) { found += 1 }
    if found > 1 { break }
  }

  found == 1
}

// It doesn't look up the other files, since a failure there would fail the whole look.
fn Scanner.list(self) -> Map<Text, io.Stat> {
  var logs = Map<Text, io.Stat>()
  for name in io.list_names(@folder) {
    if names.matches(@files, name) and @stat_of_file(name) is some(stat) { logs[name] = stat }
  }

  logs
}

fn Scanner.has_other_files(self) -> Bool {
  io.list_names(@folder).any(name => {
    not names.matches(@files, name) and ((@stat_of_file(name) is not none) catch _ { true })
  })
}

// Returns none for anything but a regular file that isn't temporary.
fn Scanner.stat_of_file(self, name: Str) -> io.Stat? {
  if is_temporary(name) { return none }
  stat = try io.stat_no_follow("{@folder}/{name}")
  if stat.kind is :file { stat } else { none }
}

fn is_temporary(name: Str) -> Bool { name.starts_with(".") or name.ends_with("~") }

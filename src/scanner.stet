// Takes a look at the logger's folder.
import io
import ./card { Card, Change }
import ./clocks { MachineClock }
import ./history { Look }
import ./readings

pub type Scanner {
  folder: Path,
  // Each file as it was when it was last read, so that it needn't be read at every look.
  read: Map<Text, io.Stat> = Map(),
  // These outlast a look that has to be taken again, or a slow folder might never be caught still.
  unreported: Map<Text, Change> = Map(),
  unread: List<Text> = [],  // the files that the last try couldn't read
}

pub fn Scanner.new(folder: Path) -> Scanner { Scanner { folder } }

// `unreadable` is one of the failures that made the look partial.
pub data Scan { look: Look, unreadable: io.Error? }

// Returns how the folder differs from `known`, which has to take in the changes before the next
// call. Returns none if the folder changed meanwhile, since files read at different moments could
// show a later line without an earlier one. For the same reason, it returns none to give a file
// that has just failed a second chance.
pub fn Scanner.scan(edit self, known: Card, clock: MachineClock) -> Scan? {
  began = clock.now()
  listing = @list()
  var unreadable: io.Error? = none
  failed_before = replace(edit @unread, [])
  for name, stat in listing {
    if @read.get(name) != stat {
      @read_file(name, stat, known) catch e {
        unreadable = e
        @unread.push(name)
      }
    }
  }

  if not @unreported.is_empty() and not Set.of(failed_before).has_all(Set.of(@unread)) {
    return none
  }

  is_quiet = @unreported.is_empty() and unreadable is none
  if not is_quiet and @list() != listing { return none }
  changes = replace(edit @unreported, Map()).values()

  is_card_missing = known.is_missing_from(listing.keys())
  is_partial = is_card_missing or unreadable is not none
  unread: List<Text> = if is_card_missing { [] } else { @unread }
  Scan { look: Look { began, ended: clock.now(), changes, is_partial, unread }, unreadable }
}

fn Scanner.read_file(edit self, name: Str, stat: io.Stat, known: Card) {
  // What an earlier try read is out of date, even if this one fails.
  _ = @read.swap_remove(name)
  _ = @unreported.swap_remove(name)

  contents = io.read("{@folder}/{name}")
  if not could_change_unnoticed(contents) { @read[name] = stat }
  if known.change_to(name, contents, stat.modified.moment().ms()) is some(change) {
    @unreported[name] = change
  }
}

// A new boot can replace a file's only reading with one of the same size, and by the logger's clock
// at the same time. A file with more readings is seen to shrink first.
fn could_change_unnoticed(contents: [u8]) -> Bool {
  var found = 0
  for line in contents.split('\n') {
    if readings.is_reading(line.utf8_lossy()) { found += 1 }
    if found > 1 { break }
  }

  found == 1
}

fn Scanner.list(self) -> Map<Text, io.Stat> {
  logs = io.list(@folder).filter(entry => entry.stat.kind is :file and not is_temporary(entry.name))
  Map.of(logs, entry => (entry.name, entry.stat))
}

fn is_temporary(name: Str) -> Bool { name.starts_with(".") or name.ends_with("~") }

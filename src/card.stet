// The logger's files as the watcher last saw them. Files from several boots lie side by side
// there, since a short boot only overwrites the first few.
import ./evidence { Time }
import ./readings { Reading, Uptime }

// How one file differs from the last look: its first `kept` bytes, followed by `added`. `modified`
// may be by the logger's clock, so it's only ever compared with the other files'.
pub data Change { name: Text, kept: Size, added: Text, modified: Time }

// The added lines, each with how many of the file's bytes come before it.
pub fn Change.lines(self) -> List<(Size, Str)> {
  var found = List<(Size, Str)>(), at = @kept
  for line in @added.split('\n') {
    found.push((at, line))
    at += line.size + 1
  }

  found
}

// A line, by how many of its file's bytes come before it.
pub data LineStart { file: Text, at: Size }

type File {
  name: Text,
  text: Text = "",  // only whole lines
  readings: List<Reading> = [],
  bad_lines: List<Size> = [],  // where those with a garbled stamp start. They aren't in `readings`.
  modified: Time = 0,
  is_log: Bool = false,  // whether it has ever had a reading
  set_aside: Size = 0,   // how many of its first readings no run may have
}

pub type Card {
  files: List<File> = [],  // in the order that a boot writes them
  // The files that the latest look couldn't read. They may hold anything by now.
  unread: Set<Text> = Set(),
  left_out: Set<Text> = Set(),  // the same, for those that it didn't try
  gone: Set<Text> = Set(),      // the files that have had readings, and weren't there at that look
  pub readonly unreadable_lines: Int = 0,
  pub readonly bad_stamps: List<Reading> = [],  // every reading whose stamp was garbled
}

pub fn Card.new() -> Card { Card {} }

// Whether a folder with these files has none of the logger's. It may then be the mount point of a
// share that has dropped.
pub fn Card.is_missing_from(self, names: [Text]) -> Bool {
  if names.is_empty() { return not @files.is_empty() }
  @files.any(file => file.is_log) and not names.any(name => @file(name)?.is_log else false)
}

// The names of the files that have ever had a reading.
pub fn Card.logs(self) -> List<Text> {
  @files.filter_map(file => if file.is_log { some(copy file.name) } else { none })
}

// The logs that were there at the latest look, and aren't among these files.
pub fn Card.gone_from(self, names: [Text]) -> List<Text> {
  present = Set.of(names)
  @logs().filter(name => not present.has(name) and not @gone.has(name))
}

// The logs that weren't there at the latest look, and are among these files.
pub fn Card.back_among(self, names: [Text]) -> List<Text> { names.filter(name => @gone.has(name)) }

pub fn Card.note_gone(edit self, gone: [Text], back: [Text]) {
  for name in back { _ = @gone.swap_remove(name) }
  @gone.extend(gone)
}

// The place just before a file's reading of that index.
pub data Position { file: Text, index: Size }

pub fn Position.is_before(self, other: Position) -> Bool {
  if @file == other.file { @index < other.index } else { sort_key(@file) < sort_key(other.file) }
}

// Orders names by the value of their numbers, so that LOG9 comes before LOG10.
fn sort_key(name: Str) -> (List<u8>, Text) {
  var key = List<u8>()
  for part in name.bytes.chunks_by(byte => byte.is_digit()) {
    if part[0].is_digit() { key.grow_by(max(20 - part.size, 0), '0') }
    key.extend(part.lower_ascii())
  }

  (key, name)
}

// Where the file of this name is, or would go.
fn Card.slot_of(self, name: Str) -> Size {
  key = sort_key(name)
  @files.partition_point(file => sort_key(file.name) < key)
}

fn Card.file(self, name: Str) -> read File? {
  file = try @files.get(@slot_of(name))
  if file.name == name { file } else { none }
}

// Returns where the file of this name is, after adding an empty one if there's none.
fn Card.find_or_add(edit self, name: Str) -> Size {
  at = @slot_of(name)
  if @file(name) is none { @files.insert(at, File { name }) }
  at
}

pub fn Card.set_unread(edit self, names: [Text]) {
  @unread = Set.of(names)
  for name in names { _ = @find_or_add(name) }
}

pub fn Card.set_left_out(edit self, names: [Text]) {
  @left_out = Set.of(names)
  for name in names { _ = @find_or_add(name) }
}

fn Card.is_unread(self, file: File) -> Bool { @unread.has(file.name) or @left_out.has(file.name) }

// Keeps all that a file holds now out of every run, and returns its readings from `from` on.
pub fn Card.set_aside(edit self, from: Position) -> List<Reading> {
  edit file = @files[@slot_of(from.file)]
  file.set_aside = file.readings.size
  copy file.readings[from.index..]
}

// The index of a file's first reading that a run may have.
fn Card.first_usable(self, file: File) -> Size {
  if @is_unread(file) { file.readings.size } else { file.set_aside }
}

// Compares a file's contents with what's known of it, and returns none if nothing has changed.
pub fn Card.change_to(self, name: Str, contents: [u8], modified: Time) -> Change? {
  // A line isn't whole until its newline is there.
  text = contents[..(contents.find_last('\n').map(at => at + 1) else 0)].utf8_lossy()
  known = @file(name) else return Change { name, kept: 0, added: text, modified }
  if text == known.text and modified == known.modified { return none }
  if text.strip_prefix(known.text) is some(added) {
    return Change { name, kept: known.text.size, added, modified }
  }

  // A power cut can take the last lines off a file, or turn them to junk. What's left isn't news.
  kept = shared_lines_size(text, known.text)
  added = text[kept..]
  if modified <= known.modified and not added.lines().any(line => readings.is_reading(line)) {
    return Change { name, kept, added, modified }
  }

  Change { name, kept: 0, added: text, modified }
}

// The size of the whole lines that both begin with.
fn shared_lines_size(a: Str, b: Str) -> Size {
  var size: Size = 0
  for at, byte in a.bytes {
    if b.get(at) != byte { break }
    if byte == '\n' { size = at + 1 }
  }

  size
}

// A change that keeps bytes which the file never had, so some change before it is missing.
pub data DoesNotFit {}

// Returns where the change's new readings begin, if it has any.
pub fn Card.apply(edit self, change: Change, bad_lines: Set<LineStart> = Set()) -> Position? {
  at = @find_or_add(change.name)
  edit file = @files[at]
  if change.kept != file.text.size {
    file.text = file.text.slice(0, change.kept) else fail DoesNotFit {}
    file.bad_lines.retain(start => start < change.kept)
    file.readings.truncate(
      file.text.lines().count(line => readings.is_reading(line)) - file.bad_lines.size
    )
    file.set_aside = min(file.set_aside, file.readings.size)
  }

  first_new = file.readings.size
  file.text.add(change.added)
  file.modified = change.modified
  for (start, line) in change.lines() {
    reading = readings.parse(line) else {
      if not line.is_blank() { @unreadable_lines += 1 }
      continue
    }

    if bad_lines.has(LineStart { file: change.name, at: start }) {
      file.bad_lines.push(start)
      @bad_stamps.push(reading)
    } else {
      file.readings.push(reading)
      file.is_log = true
    }
  }

  if file.readings.size > first_new {
    Position { file: change.name, index: first_new }
  } else {
    none
  }
}

// Readings that one boot wrote one after another.
pub data Run {
  readings: List<Reading>,
  // The first of them that's certain to have arrived since the last look. Those before it look as
  // they did then, though a new boot may have written the same lines again.
  first_new: Reading,
  first_new_at: Position,
  end: Position,
}

pub fn Run.last_uptime(self) -> Uptime { @readings[@readings.size - 1].uptime }

// Returns the runs that have new readings, oldest first. `news` is what `apply` returned for each
// change of one look. The latest boot had got as far as `cursor`, and a run that only adds to that
// leaves out what came before.
pub fn Card.new_runs(self, news: [Position], cursor: Position?, longest_gap: Int) -> List<Run> {
  changed = news.map(position => @place_of(position)).sorted()
  first_new = Map.of_pairs(changed)
  var runs = List<Run>(), left = changed.size

  // A newer boot overwrites from the first file on, so the oldest readings are in the last files.
  while left > 0 {
    last = changed[left - 1].0
    var floor: Place = (0, 0)
    if left == changed.size and cursor is some(position) {
      resume = @place_of(position)
      if not @reaches_change_before(last, resume, changed, longest_gap) { floor = resume }
    }

    first = @chain_start(last, floor.0, longest_gap)
    runs.append(@runs_between(max((first, 0), floor), last, first_new))
    left = changed.partition_point(place => place.0 < first)
  }

  runs
}

// A Position by the file's index, which only holds until another file is added.
type Place = (Size, Size)

fn Card.place_of(self, position: Position) -> Place { (@slot_of(position.file), position.index) }

// Whether the files that lead up to `last` have changed somewhere before `limit`.
fn Card.reaches_change_before(
  self,
  last: Size,
  limit: Place,
  changed: [Place],
  longest_gap: Int,
) -> Bool {
  (nearest, _) = changed.last_where(place => place < limit) else return false
  @chain_start(last, nearest, longest_gap) == nearest
}

// Splits the readings from a place up to the end of file `last` wherever the clock
// starts over, and returns the parts that have something new.
fn Card.runs_between(self, from: Place, last: Size, first_new: Map<Size, Size>) -> List<Run> {
  var runs = List<Run>(), part = List<Reading>(), news: (Reading, Position)? = none
  var end = Position { file: "", index: 0 }
  for at in from.0..=last {
    file = @files[at]
    begin = max(@first_usable(file), if at == from.0 { from.1 } else { 0 })
    for index in begin..file.readings.size {
      reading = file.readings[index]
      if part.last() is some(previous) and reading.uptime < previous.uptime {
        if news.take() is some((first, first_at)) {
          runs.push(Run { readings: part, first_new: first, first_new_at: first_at, end })
        }

        part = []
      }

      if news is none and first_new.get(at) is some(new_from) and index >= new_from {
        news = (reading, Position { file: file.name, index })
      }

      part.push(reading)
      end = Position { file: file.name, index: index + 1 }
    }
  }

  if news is some((first, first_at)) {
    runs.push(Run { readings: part, first_new: first, first_new_at: first_at, end })
  }

  runs
}

// Returns the readings that lead up to `end` and seem to be of one boot, whether or not they're
// new.
pub fn Card.run_up_to(self, end: Position, longest_gap: Int) -> List<Reading> {
  last = @slot_of(end.file)
  var run = List<Reading>()
  for at in @chain_start(last, 0, longest_gap)..=last {
    file = @files[at]
    for index in @first_usable(file)..(if at == last { end.index } else { file.readings.size }) {
      reading = file.readings[index]
      if run.last() is some(previous) and reading.uptime < previous.uptime { run.clear() }
      run.push(reading)
    }
  }

  run
}

// Whether one boot seems to have written the first file, and gone on as far as the second.
pub fn Card.leads_to(self, first: Str, second: Str, longest_gap: Int) -> Bool {
  (from, to) = (@slot_of(first), @slot_of(second))
  from < to and @chain_start(to, from, longest_gap) == from
}

// Goes back from file `last`, as far as `floor` at most, while each file carries on from the one
// before it. Files without readings are passed over, and so are unread ones, which may fill a gap
// of any length. Each garbled line in between may have been a reading, and fills one more step.
fn Card.chain_start(self, last: Size, floor: Int, longest_gap: Int) -> Size {
  var first = last, garbled = 0, has_unread = false
  for at in reverse floor..last {
    file = @files[at]
    if @is_unread(file) {
      has_unread = true
      continue
    }

    garbled += file.garbled_at_end()
    if file.readings.is_empty() { continue }

    steps = 1 + garbled + @files[first].garbled_at_start()
    allowed_gap = if has_unread { Int.max_value() } else { steps * longest_gap }
    if not @files[first].carries_on_from(file, allowed_gap) { break }
    (first, garbled, has_unread) = (at, 0, false)
  }

  first
}

fn File.garbled_at_start(self) -> Int { count_garbled(@text.lines()) }

fn File.garbled_at_end(self) -> Int { count_garbled(@text.lines().reversed()) }

// How many lines that aren't blank come before the first reading.
fn count_garbled(lines: [Str]) -> Int {
  end = lines.find_where(line => readings.is_reading(line)) else lines.size
  lines[..end].count(line => not line.is_blank())
}

// FAT rounds a file's time by up to this much.
const modified_precision = 2000

fn File.carries_on_from(self, previous: File, longest_gap: Int) -> Bool {
  step = (@readings.first() else return false).uptime
    - (previous.readings.last() else return false).uptime

  // The stamps line up by chance if a boot stopped at the very end of a file, but then the next
  // file is the older of the two.
  0 <= step <= longest_gap and @modified >= previous.modified - modified_precision
}

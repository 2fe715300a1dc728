// The logger's files as the watcher last saw them. Files from several boots lie side by side
// there, since a short boot only overwrites the first few.
part runs

import ./evidence { Time }
import ./missed { MissedFiles }
import ./readings { Reading, Uptime }

// How one file differs from the last look: its first `kept` bytes, followed by `added`. `modified`
// may be by the logger's clock, so it's only ever compared with the other files'.
pub data Change { name: Text, kept: Size, added: Text, modified: Time }

// The added lines, each with how many of the file's bytes come before it.
pub fn Change.lines(self) -> List<(Size, Str)> {
  var found = List<(Size, Str)>(), at = @kept
  for line in @added.split('\n') {
    found.push((at, line))
    at += line.size + 1
  }

  found
}

// A line, by how many of its file's bytes come before it.
pub data LineStart { file: Text, at: Size }

type File {
  name: Text,
  text: Text = "",  // only whole lines
  readings: List<Reading> = [],
  bad_stamps: List<Size> = [],  // where their lines start. They aren't in `readings`.
  modified: Time = 0,
  is_log: Bool = false,  // whether it has ever had a reading
  set_aside: Size = 0,   // how many of its first readings no run may have
}

pub type Card {
  files: List<File> = [],                       // in the order that a boot writes them
  pub readonly junk_lines: Int = 0,             // how many have been found that aren't readings
  pub readonly bad_stamps: List<Reading> = [],  // every reading that has had a bad stamp
}

pub fn Card.new() -> Card { Card {} }

// Whether a folder with these files has none of the logger's. It may then be the mount point of a
// share that has dropped.
pub fn Card.is_missing_from(self, names: [Text]) -> Bool {
  if names.is_empty() { return not @files.is_empty() }
  @files.any(file => file.is_log) and not names.any(name => @file(name)?.is_log else false)
}

// The names of the files that have ever had a reading.
pub fn Card.logs(self) -> List<Text> {
  @files.filter_map(file => if file.is_log { some(copy file.name) } else { none })
}

// The place just before a file's reading of that index.
pub data Position { file: Text, index: Size }

pub fn Position.is_before(self, other: Position) -> Bool {
  if @file == other.file { @index < other.index } else { sort_key(@file) < sort_key(other.file) }
}

// Orders names by the value of their numbers, so that LOG9 comes before LOG10.
fn sort_key(name: Str) -> (List<u8>, Text) {
  var key = List<u8>()
  for part in name.bytes.chunks_by(byte => byte.is_digit()) {
    if part[0].is_digit() { key.grow_by(max(20 - part.size, 0), '0') }
    key.extend(part.lower_ascii())
  }

  (key, name)
}

// Where the file of this name is, or would go.
fn Card.slot_of(self, name: Str) -> Size {
  key = sort_key(name)
  @files.partition_point(file => sort_key(file.name) < key)
}

fn Card.file(self, name: Str) -> read File? {
  file = try @files.get(@slot_of(name))
  if file.name == name { file } else { none }
}

// Returns where the file of this name is, after adding an empty one if there's none.
fn Card.find_or_add(edit self, name: Str) -> Size {
  at = @slot_of(name)
  if @file(name) is none { @files.insert(at, File { name }) }
  at
}

// Gives each of these files its place among the others, even if it has never been read.
pub fn Card.add_names(edit self, names: [Text]) {
  for name in names { _ = @find_or_add(name) }
}

// Keeps all that a file holds now out of every run, and returns its readings from `from` on.
pub fn Card.set_aside(edit self, from: Position) -> List<Reading> {
  edit file = @files[@slot_of(from.file)]
  file.set_aside = file.readings.size
  copy file.readings[from.index..]
}

// Compares a file's contents with what's known of it, and returns none if nothing has changed.
pub fn Card.change_to(self, name: Str, contents: [u8], modified: Time) -> Change? {
  // A line isn't whole until its newline is there.
  text = contents[..(contents.find_last('\n').map(at => at + 1) else 0)].utf8_lossy()
  known = @file(name) else return Change { name, kept: 0, added: text, modified }
  if text == known.text and modified == known.modified { return none }
  if text.strip_prefix(known.text) is some(added) {
    return Change { name, kept: known.text.size, added, modified }
  }

  // A power cut can take the last lines off a file, or turn them to junk. What's left isn't news.
  kept = shared_lines_size(text, known.text)
  added = text[kept..]
  if modified <= known.modified and not added.lines().any(line => readings.is_reading(line)) {
    return Change { name, kept, added, modified }
  }

  Change { name, kept: 0, added: text, modified }
}

// The size of the whole lines that both begin with.
fn shared_lines_size(a: Str, b: Str) -> Size {
  var size: Size = 0
  for at, byte in a.bytes {
    if b.get(at) != byte { break }
    if byte == '\n' { size = at + 1 }
  }

  size
}

// A change that keeps bytes which the file never had, so some change before it is missing.
pub data DoesNotFit {}

// Returns where the change's new readings begin, if it has any.
pub fn Card.apply(edit self, change: Change, bad_stamps: Set<LineStart> = Set()) -> Position? {
  at = @find_or_add(change.name)
  edit file = @files[at]
  if change.kept != file.text.size {
    file.text = file.text.slice(0, change.kept) else fail DoesNotFit {}
    file.bad_stamps.retain(start => start < change.kept)
    file.readings.truncate(
      file.text.lines().count(line => readings.is_reading(line)) - file.bad_stamps.size
    )
    file.set_aside = min(file.set_aside, file.readings.size)
  }

  first_new = file.readings.size
  file.text.add(change.added)
  file.modified = change.modified
  for (start, line) in change.lines() {
    reading = readings.parse(line) else {
      if not line.is_blank() { @junk_lines += 1 }
      continue
    }

    if bad_stamps.has(LineStart { file: change.name, at: start }) {
      file.bad_stamps.push(start)
      @bad_stamps.push(reading)
    } else {
      file.readings.push(reading)
      file.is_log = true
    }
  }

  if file.readings.size > first_new {
    Position { file: change.name, index: first_new }
  } else {
    none
  }
}

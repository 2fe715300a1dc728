// Sorts the card's readings into runs, by which files carry on from which.
part of card

// Readings that one boot wrote one after another.
pub data Run {
  readings: List<Reading>,
  // The first of them that's certain to have arrived since the last look. Those before it look as
  // they did then, though a new boot may have written the same lines again.
  first_new: Reading,
  first_new_at: Position,
  end: Position,
}

pub fn Run.last_uptime(self) -> Uptime { @readings[@readings.size - 1].uptime }

// The card as one look has left it. The files that this look missed may hold anything by now.
pub type RunFinder {
  card: read Card,
  missed: read MissedFiles,
  unread: Set<Text>,
  longest_gap: Int,
}

// `unread` are the files that the look couldn't read.
pub fn RunFinder.new(
  card: Card,
  missed: MissedFiles,
  unread: [Text],
  longest_gap: Int,
) -> RunFinder {
  RunFinder { card, missed, unread: Set.of(unread), longest_gap }
}

fn RunFinder.is_missed(self, file: File) -> Bool {
  @unread.has(file.name) or @missed.is_left_out(file.name)
}

// The index of a file's first reading that a run may have.
fn RunFinder.first_usable(self, file: File) -> Size {
  if @is_missed(file) { file.readings.size } else { file.set_aside }
}

// Returns the runs that have new readings, oldest first. `news` is what `Card.apply` returned for
// each change of one look. The latest boot had got as far as `cursor`, and a run that only adds to
// that leaves out what came before.
pub fn RunFinder.new_runs(self, news: [Position], cursor: Position?) -> List<Run> {
  changed = news.map(position => @place_of(position)).sorted()
  first_new = Map.of_pairs(changed)
  var runs = List<Run>(), left = changed.size

  // A newer boot overwrites from the first file on, so the oldest readings are in the last files.
  while left > 0 {
    last = changed[left - 1].0
    var floor: Place = (0, 0)
    if left == changed.size and cursor is some(position) {
      resume = @place_of(position)
      if not @reaches_change_before(last, resume, changed) { floor = resume }
    }

    first = @chain_start(last, floor.0)
    runs.append(@runs_between(max((first, 0), floor), last, first_new))
    left = changed.partition_point(place => place.0 < first)
  }

  runs
}

// A Position by the file's index, which only holds until another file is added.
type Place = (Size, Size)

fn RunFinder.place_of(self, position: Position) -> Place {
  (@card.slot_of(position.file), position.index)
}

// Whether the files that lead up to `last` have changed somewhere before `limit`.
fn RunFinder.reaches_change_before(self, last: Size, limit: Place, changed: [Place]) -> Bool {
  (nearest, _) = changed.last_where(place => place < limit) else return false
  @chain_start(last, nearest) == nearest
}

// Splits the readings from a place up to the end of file `last` wherever the clock
// starts over, and returns the parts that have something new.
fn RunFinder.runs_between(self, from: Place, last: Size, first_new: Map<Size, Size>) -> List<Run> {
  var runs = List<Run>(), part = List<Reading>(), news: (Reading, Position)? = none
  var end = Position { file: "", index: 0 }
  for at in from.0..=last {
    file = @card.files[at]
    begin = max(@first_usable(file), if at == from.0 { from.1 } else { 0 })
    for index in begin..file.readings.size {
      reading = file.readings[index]
      if part.last() is some(previous) and reading.uptime < previous.uptime {
        if news.take() is some((first, first_at)) {
          runs.push(Run { readings: part, first_new: first, first_new_at: first_at, end })
        }

        part = []
      }

      if news is none and first_new.get(at) is some(new_from) and index >= new_from {
        news = (reading, Position { file: file.name, index })
      }

      part.push(reading)
      end = Position { file: file.name, index: index + 1 }
    }
  }

  if news is some((first, first_at)) {
    runs.push(Run { readings: part, first_new: first, first_new_at: first_at, end })
  }

  runs
}

// Returns the readings that lead up to `end` and seem to be of one boot, whether or not they're
// new.
pub fn RunFinder.run_up_to(self, end: Position) -> List<Reading> {
  last = @card.slot_of(end.file)
  var run = List<Reading>()
  for at in @chain_start(last, 0)..=last {
    file = @card.files[at]
    for index in @first_usable(file)..(if at == last { end.index } else { file.readings.size }) {
      reading = file.readings[index]
      if run.last() is some(previous) and reading.uptime < previous.uptime { run.clear() }
      run.push(reading)
    }
  }

  run
}

// Whether a file's new readings may be older or newer than some that were found while it was
// missed. The latest boot had got as far as `cursor`.
pub fn RunFinder.is_out_of_turn(self, name: Str, cursor: Position?) -> Bool {
  file = @missed.unread_file(name) else return false

  // A pattern that was too narrow has often just missed the rest of the latest boot.
  carries_on = file.was_left_out and cursor is some(end) and @leads_to(end.file, name)
  file.is_overtaken and not carries_on
}

// Whether one boot seems to have written the first file, and gone on as far as the second.
fn RunFinder.leads_to(self, first: Str, second: Str) -> Bool {
  (from, to) = (@card.slot_of(first), @card.slot_of(second))
  from < to and @chain_start(to, from) == from
}

// Goes back from file `last`, as far as `floor` at most, while each file carries on from the one
// before it. Files without readings are passed over, and so are missed ones, which may fill a gap
// of any length. Each junk line in between may have been a reading, and fills one more step.
fn RunFinder.chain_start(self, last: Size, floor: Int) -> Size {
  var first = last, junk = 0, has_missed = false
  for at in reverse floor..last {
    file = @card.files[at]
    if @is_missed(file) {
      has_missed = true
      continue
    }

    junk += file.junk_at_end()
    if file.readings.is_empty() { continue }

    steps = 1 + junk + @card.files[first].junk_at_start()
    allowed_gap = if has_missed { Int.max_value() } else { steps * @longest_gap }
    if not @card.files[first].carries_on_from(file, allowed_gap) { break }
    (first, junk, has_missed) = (at, 0, false)
  }

  first
}

fn File.junk_at_start(self) -> Int { count_junk(@text.lines()) }

fn File.junk_at_end(self) -> Int { count_junk(@text.lines().reversed()) }

// How many lines that aren't blank come before the first reading.
fn count_junk(lines: [Str]) -> Int {
  end = lines.find_where(line => readings.is_reading(line)) else lines.size
  lines[..end].count(line => not line.is_blank())
}

// FAT rounds a file's time by up to this much.
const modified_precision = 2000

fn File.carries_on_from(self, previous: File, longest_gap: Int) -> Bool {
  step = (@readings.first() else return false).uptime
    - (previous.readings.last() else return false).uptime

  // The stamps line up by chance if a boot stopped at the very end of a file, but then the next
  // file is the older of the two.
  0 <= step <= longest_gap and @modified >= previous.modified - modified_precision
}

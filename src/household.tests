// A made-up household, whose true times are known. It plays the logger and the watcher's comings
// and goings, and calls nothing of the program's but History's two ways in.
import random
import ./boots { Logger }
import ./history { History }
import ./looks { Look }
import ./readings { Reading, Source }

pub data Habits {
  // Whether every line has its boot's number in a further column, so that no two are the same.
  has_unique_lines: Bool,
  is_always_watching: Bool,
  pace: Pace,
  // Whether arrivals use all of the slack, either way. A boot's first lines can then be so far
  // apart that a restart had time to come between them.
  has_erratic_arrivals: Bool = false,
  // Whether some files can't be read for a while, which makes those looks partial.
  has_unreadable_files: Bool = false,
  // Whether stamps come at uneven steps and files fill up by their size, so that one file holds
  // different stamps in each boot.
  is_uneven: Bool = false,
  opening: Opening = :with_first_line,
  has_junk_lines: Bool = false,
}

// When the logger empties a file. If that's ahead of its first reading, a look can come between.
pub table Opening | header: Str {
  with_first_line | ""
  ahead           | ""
  with_header     | "seconds,source\n"
}

// How often the logger writes. At a line an hour, boots and blackouts can last for days.
pub table Pace | interval: Int {
  minutely     | 60_000
  hourly       | 3_600_000
}

pub const slack = 5000

// Whose clock the files' modification times are from.
pub type FileTimes = by_host | by_logger

// A way in which the logger falls silent while the house has power.
pub type Lapse =
  | skipping  // It leaves out some lines in the middle of a file.
  | holding   // Some lines of a boot arrive late and together, while the watcher is there.

pub data TrueBoot {
  start: Int,
  end: Int,
  readings: List<Reading>,
  // The stamps of the readings that were in the folder at some look.
  seen: Set<Int> = Set(),
  // How many it had written when it last made a file read differently. It may go on to replace
  // one-line files with the very same line, which no look can tell from a `touch`.
  noticeable: Size = 0,
}

pub data Household { boots: List<TrueBoot>, history: History }

// An hour before a midnight in UTC, so that many runs cross it.
const first_day = 1_803_942_000_000

// The logger adds to a file, which it empties first if this is the boot's first write to it.
// `index` says which of the boot's readings the text is, if any.
data Write {
  time: Int,
  boot: Size,
  index: Size?,
  text: Text,
  file: Text,
  is_first: Bool,
  is_held_up: Bool = false,
}

data LogFile { text: Text, boot: Size, uptimes: List<Int> }

fn make_boots(habits: Habits, edit rng: random.Rng) -> List<TrueBoot> {
  interval = habits.pace.interval
  var all = List<TrueBoot>(), start = first_day + rng.below(3_600_000)
  first_stamp = if rng.chance(0.5) { 0 } else { rng.below(interval / 1000) * 1000 }
  for _ in 0..1 + rng.below(7) {
    var source = if rng.chance(0.7) { Source.generator } else { Source.grid }
    var written = List<Reading>(), uptime = first_stamp
    most_lines = if rng.chance(0.3) { 4 } else if rng.chance(0.97) { 30 } else { 200 }
    for _ in 0..1 + rng.below(most_lines) {
      if rng.chance(0.05) { source = Source.all[rng.below(3)] }
      written.push(Reading { uptime, source })
      is_early = habits.is_uneven and rng.chance(0.2)
      uptime += if is_early { rng.between(15, interval / 1000) * 1000 } else { interval }
    }

    end = start + written[written.size - 1].uptime + rng.between(slack, interval)
    all.push(TrueBoot { start, end, readings: written })
    start = end + 12_000 + rng.below(if rng.chance(0.5) { 10_000 } else { 60 * interval })
  }

  all
}

// How late a line arrives. It can seem early too, if the logger's clock runs fast.
fn lateness(habits: Habits, edit rng: random.Rng) -> Int {
  if not habits.has_erratic_arrivals { return rng.below(4000) }
  if rng.chance(0.8) {
    rng.between(-slack, slack)
  } else if rng.chance(0.5) {
    slack
  } else {
    -slack
  }
}

const usual_line_size = 12

fn make_writes(
  all: [TrueBoot],
  habits: Habits,
  lapse: Lapse?,
  edit rng: random.Rng,
) -> List<Write> {
  lines_in_file = 1 + rng.below(12)
  var writes = List<Write>()
  for number, boot in all {
    mark = if habits.has_unique_lines { ",{number}" } else { "" }
    var files = 0, room = 0, skip_until = 0
    for index, reading in boot.readings {
      if lapse is some(:skipping) and room > 0 and index > skip_until and rng.chance(0.1) {
        skip_until = min(index + 1 + rng.below(20), boot.readings.size - 1)
      }

      if index < skip_until { continue }
      var is_first = room <= 0
      if is_first {
        files += 1
        room = lines_in_file * usual_line_size
      }

      time = boot.start + reading.uptime + lateness(habits, edit rng)
      file = "LOG{files - 1}.CSV"
      if is_first and habits.opening is not :with_first_line {
        header = habits.opening.header
        writes.push(Write {
          time: time - 2000,
          boot: number,
          index: none,
          text: header,
          file,
          is_first,
        })

        is_first = false
      }

      text = "{reading.uptime / 1000},{reading.source}{mark}\n"
      room -= if habits.is_uneven { text.size } else { usual_line_size }
      write = Write { time, boot: number, index, text, file, is_first }

      // README.md takes it for granted that no change of source goes unrecorded.
      is_switch = index > 0 and boot.readings[index - 1].source != reading.source
      is_junk = habits.has_junk_lines and not is_switch and rng.chance(0.1)
      writes.push(if is_junk { Write { ..write, index: none, text: "#{text}" } } else { write })
    }
  }

  if lapse is some(:holding) { hold_up(edit writes, edit rng) }
  writes
}

// Delays some stretches of two or more readings, each until some time before the next write.
fn hold_up(edit writes: [Write], edit rng: random.Rng) {
  var from = 0
  while from < writes.size {
    boot = writes[from].boot
    to = from + writes[from..].first_items(2 + rng.below(20)).count(write => write.boot == boot)
    if rng.chance(0.9) or writes[from..to].count(write => write.index is not none) < 2 {
      from += 1
      continue
    }

    due = writes[to - 1].time
    time = due + rng.below((writes.get(to)?.time else (due + 86_400_000)) - due - 1200)
    for edit write in writes[from..to] { (write.time, write.is_held_up) = (time, true) }
    from = to
  }
}

// A watcher that's there looks just before and just after each write.
// Each look also says whether it's the last before the watcher goes away.
fn look_times(writes: [Write], habits: Habits, edit rng: random.Rng) -> List<(Int, Bool)> {
  var times = List<(Int, Bool)>(), is_there = habits.is_always_watching or rng.chance(0.5)
  for at, write in writes {
    if write.is_held_up and at > 0 and writes[at - 1].time == write.time { continue }
    for time in [write.time - 1 - rng.below(1000), write.time + rng.below(100)] {
      if write.is_held_up {
        is_there = true
      } else if not habits.is_always_watching and rng.chance(if is_there { 0.1 } else { 0.04 }) {
        is_there = not is_there
        if edit times.last() is some(last) { last.1 = true }
      }

      if is_there { times.push((time, false)) }
    }
  }

  times + [(writes[writes.size - 1].time + 100 + rng.below(3_600_000), true)]
}

// The files that can't be read at the next look, given those that couldn't at the last.
fn next_unreadable(names: [Text], before: [Text], edit rng: random.Rng) -> List<Text> {
  var after = before.filter(_ => rng.chance(0.8))
  while rng.chance(0.2) and rng.choice(names) is some(name) { after.push_unique(name) }
  after
}

pub type Event =
  | write(name: Text, text: Text, modified: Int)
  | look(unread: List<Text>)
  | leave  // The watcher goes away until the next look.

// All that happens in one household, in order, with the true times.
pub data Story { boots: List<TrueBoot>, events: List<(Int, Event)> }

pub fn story(
  seed: Int,
  habits: Habits,
  file_times: FileTimes = :by_host,
  lapse: Lapse? = none,
) -> Story {
  var rng = random.new(seed)
  var all = make_boots(habits, edit rng), events = List<(Int, Event)>()
  writes = make_writes(all, habits, lapse, edit rng)
  var folder = Map<Text, LogFile>(), done = 0, unread = List<Text>()
  for (time, is_leaving) in look_times(writes, habits, edit rng) {
    while writes.get(done) is some(write) and write.time <= time {
      before = copy (folder.get(write.file)?.text else "")
      if write.is_first {
        folder[write.file] = LogFile { text: "", boot: write.boot, uptimes: [] }
      }

      edit file = folder[write.file]
      file.text.add(write.text)
      var uptime = write.time - all[write.boot].start
      if write.index is some(index) {
        uptime = all[write.boot].readings[index].uptime
        file.uptimes.push(uptime)
        if file.text != before { all[write.boot].noticeable = index + 1 }
      }

      modified = if file_times is :by_host { write.time } else { uptime }
      events.push((write.time, :write(write.file, file.text, modified)))
      done += 1
    }

    if habits.has_unreadable_files { unread = next_unreadable(folder.keys(), unread, edit rng) }
    for name, file in folder {
      if not unread.has(name) { all[file.boot].seen.extend(file.uptimes) }
    }

    events.push((time, :look(unread)))
    if is_leaving { events.push((time, :leave)) }
  }

  Story { boots: all, events }
}

// What a test can add to a household's habits. Those are generated, and these are chosen.
pub data Twists {
  file_times: FileTimes = :by_host,
  lapse: Lapse? = none,
  strays: List<Text> = [],  // files that aren't the logger's, and can never be read
  wrong_looks: Size = 0,  // how many of the first looks are at a folder without the logger's files
}

// Plays one household straight into a History. The tests in end_to_end/ play them through the whole
// program.
pub fn play(seed: Int, habits: Habits, twists: Twists = Twists {}) -> Household {
  play_look_by_look(seed, habits, twists, _ => {})
}

// The same, but `after_look` sees the history as it grows.
pub fn play_look_by_look(
  seed: Int,
  habits: Habits,
  twists: Twists,
  after_look: fn(History),
) -> Household {
  Story { boots, events } = story(seed, habits, twists.file_times, twists.lapse)
  var known = History(Logger { interval: habits.pace.interval, slack })
  var folder = Map<Text, (Text, Int)>(), looks = 0
  for (time, event) in events {
    if event is :look(_) { looks += 1 }
    match event {
      :write(name, text, modified) => folder[name] = (text, modified)
      :look(_) if looks <= twists.wrong_looks => known.add(Look { began: time, ended: time })
      :look(unread_logs) => {
        unread = unread_logs + twists.strays
        changes = folder.filter_map((name, file) => {
          if unread.has(name) { none } else { known.card.change_to(name, file.0, file.1) }
        })

        known.add(Look { began: time, ended: time, changes, sight: :all_but(unread) })
        after_look(known)
      }
      :leave => {}
    }
  }

  Household { boots, history: known }
}

// How long the generator really ran between two times. The source changes at some time between two
// readings, here `lead` milliseconds before the second, or at the first if they're closer than
// that.
pub fn generator_time(all: [TrueBoot], since: Int, until: Int, lead: Int) -> Int {
  var total = 0
  for boot in all {
    for at, reading in boot.readings {
      if reading.source is not :generator { continue }
      (from, to) = (boot.change_before(at, lead), boot.change_before(at + 1, lead))
      total += max(min(to, until) - max(from, since), 0)
    }
  }

  total
}

fn TrueBoot.change_before(self, index: Size, lead: Int) -> Int {
  if index == 0 { return @start }
  next = @readings.get(index) else return @end
  @start + max(next.uptime - lead, Int(@readings[index - 1].uptime))
}

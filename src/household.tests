// A made-up household, whose true times are known. It plays the logger and the watcher's comings
// and goings, and calls nothing of the program's but History's two ways in.
import random
import ./boots { Logger }
import ./history { History, Look }
import ./readings { Reading, Source }

pub data Habits {
  // Whether every line has its boot's number in a further column, so that no two are the same.
  has_unique_lines: Bool,
  is_always_watching: Bool,
  pace: Pace,
  // Whether arrivals use all of the slack, either way. A boot's first lines can then be so far
  // apart that a restart had time to come between them.
  has_erratic_arrivals: Bool = false,
  // Whether some files can't be read for a while, which makes those looks partial.
  has_unreadable_files: Bool = false,
}

// How often the logger writes. At a line an hour, boots and blackouts can last for days.
pub table Pace | interval: Int {
  minutely     | 60_000
  hourly       | 3_600_000
}

pub const slack = 5000

// Whose clock the files' modification times are from.
pub type FileTimes = by_host | by_logger

pub data TrueBoot {
  start: Int,
  end: Int,
  readings: List<Reading>,
  // The stamps of the readings that were in the folder at some look.
  seen: Set<Int> = Set(),
  // How many it had written when it last made a file read differently. It may go on to replace
  // one-line files with the very same line, which no look can tell from a `touch`.
  noticeable: Size = 0,
}

pub data Household { boots: List<TrueBoot>, history: History }

// An hour before a midnight in UTC, so that many runs cross it.
const first_day = 1_803_942_000_000

// The logger adds a line to a file, which it empties first if the line is the file's first.
data Write { time: Int, boot: Size, index: Size, reading: Reading, file: Text, is_first: Bool }

data LogFile { text: Text, boot: Size, uptimes: List<Int> }

fn make_boots(interval: Int, edit rng: random.Rng) -> List<TrueBoot> {
  var all = List<TrueBoot>(), start = first_day + rng.below(3_600_000)
  first_stamp = if rng.chance(0.5) { 0 } else { rng.below(interval / 1000) * 1000 }
  for _ in 0..1 + rng.below(7) {
    var source = if rng.chance(0.7) { Source.generator } else { Source.grid }
    var written = List<Reading>()
    most_lines = if rng.chance(0.3) { 4 } else if rng.chance(0.97) { 30 } else { 200 }
    for line in 0..1 + rng.below(most_lines) {
      if rng.chance(0.05) { source = Source.all[rng.below(3)] }
      written.push(Reading { uptime: first_stamp + line * interval, source })
    }

    end = start + written[written.size - 1].uptime + rng.between(slack, interval)
    all.push(TrueBoot { start, end, readings: written })
    start = end + 12_000 + rng.below(if rng.chance(0.5) { 10_000 } else { 60 * interval })
  }

  all
}

// How late a line arrives. It can seem early too, if the logger's clock runs fast.
fn lateness(habits: Habits, edit rng: random.Rng) -> Int {
  if not habits.has_erratic_arrivals { return rng.below(4000) }
  if rng.chance(0.8) {
    rng.between(-slack, slack)
  } else if rng.chance(0.5) {
    slack
  } else {
    -slack
  }
}

fn make_writes(all: [TrueBoot], habits: Habits, edit rng: random.Rng) -> List<Write> {
  lines_in_file = 1 + rng.below(12)
  var writes = List<Write>()
  for number, boot in all {
    for at, reading in boot.readings {
      writes.push(Write {
        time: boot.start + reading.uptime + lateness(habits, edit rng),
        boot: number,
        index: at,
        reading,
        file: "LOG{at / lines_in_file}.CSV",
        is_first: at % lines_in_file == 0,
      })
    }
  }

  writes
}

// A watcher that's there looks just before and just after each write.
// Each look also says whether it's the last before the watcher goes away.
fn look_times(writes: [Write], habits: Habits, edit rng: random.Rng) -> List<(Int, Bool)> {
  var times = List<(Int, Bool)>(), is_there = habits.is_always_watching or rng.chance(0.5)
  for write in writes {
    for time in [write.time - 1 - rng.below(1000), write.time + rng.below(100)] {
      if not habits.is_always_watching and rng.chance(if is_there { 0.1 } else { 0.04 }) {
        is_there = not is_there
        if edit times.last() is some(last) { last.1 = true }
      }

      if is_there { times.push((time, false)) }
    }
  }

  times + [(writes[writes.size - 1].time + 100 + rng.below(3_600_000), true)]
}

// The files that can't be read at the next look, given those that couldn't at the last.
fn next_unreadable(names: [Text], before: [Text], edit rng: random.Rng) -> List<Text> {
  var after = before.filter(_ => rng.chance(0.8))
  while rng.chance(0.2) and rng.choice(names) is some(name) { after.push_unique(name) }
  after
}

pub type Event =
  | write(name: Text, text: Text, modified: Int)
  | look(unread: List<Text>)
  | leave  // The watcher goes away until the next look.

// All that happens in one household, in order, with the true times.
pub data Story { boots: List<TrueBoot>, events: List<(Int, Event)> }

pub fn story(seed: Int, habits: Habits, file_times: FileTimes = :by_host) -> Story {
  var rng = random.new(seed)
  var all = make_boots(habits.pace.interval, edit rng), events = List<(Int, Event)>()
  writes = make_writes(all, habits, edit rng)
  var folder = Map<Text, LogFile>(), done = 0, unread = List<Text>()
  for (time, is_leaving) in look_times(writes, habits, edit rng) {
    while writes.get(done) is some(write) and write.time <= time {
      before = copy (folder.get(write.file)?.text else "")
      if write.is_first {
        folder[write.file] = LogFile { text: "", boot: write.boot, uptimes: [] }
      }

      edit file = folder[write.file]
      mark = if habits.has_unique_lines { ",{write.boot}" } else { "" }
      file.text.add("{write.reading.uptime / 1000},{write.reading.source}{mark}\n")
      file.uptimes.push(write.reading.uptime)
      if file.text != before { all[write.boot].noticeable = write.index + 1 }
      modified = if file_times is :by_host { write.time } else { write.reading.uptime }
      events.push((write.time, :write(write.file, file.text, modified)))
      done += 1
    }

    if habits.has_unreadable_files { unread = next_unreadable(folder.keys(), unread, edit rng) }
    for name, file in folder {
      if not unread.has(name) { all[file.boot].seen.extend(file.uptimes) }
    }

    events.push((time, :look(unread)))
    if is_leaving { events.push((time, :leave)) }
  }

  Story { boots: all, events }
}

// Plays one household straight into a History, which `after_look` sees as it grows. main.tests
// plays them through the whole program.
pub fn play(
  seed: Int,
  habits: Habits,
  after_look: fn(History),
  file_times: FileTimes = :by_host,
) -> Household {
  Story { boots, events } = story(seed, habits, file_times)
  var known = History(Logger { interval: habits.pace.interval, slack })
  var folder = Map<Text, (Text, Int)>()
  for (time, event) in events {
    match event {
      :write(name, text, modified) => folder[name] = (text, modified)
      :look(unread) => {
        changes = folder.filter_map((name, file) => {
          if unread.has(name) { none } else { known.card.change_to(name, file.0, file.1) }
        })

        is_partial = not unread.is_empty()
        known.add(Look { began: time, ended: time, changes, is_partial, unread })
        after_look(known)
      }
      :leave => {}
    }
  }

  Household { boots, history: known }
}

// How long the generator really ran between two times. The source changes at some time between two
// readings, here `lead` milliseconds before the second.
pub fn generator_time(all: [TrueBoot], since: Int, until: Int, lead: Int) -> Int {
  var total = 0
  for boot in all {
    for at, reading in boot.readings {
      if reading.source is not :generator { continue }
      from = if at == 0 { boot.start } else { boot.start + reading.uptime - lead }
      to = boot.readings.get(at + 1).map(next => boot.start + next.uptime - lead) else boot.end
      total += max(min(to, until) - max(from, since), 0)
    }
  }

  total
}

import random
import system { FakeDisk, FakeLog }
import ./card { Change }
import ./entries { Kind }
import ./fixtures { blackout_seconds, csv_and_diary, quiet_look }
import ./household { Habits, Story }
import ./looks { Sight }
import ./names { Pattern }
import ./periods { Period }
import ./printed
import ./readings

with Fs, Disk, FileInfo, FileControl = FakeDisk.new(), Log = FakeLog.new()

const path = "diary/journal"

fn open() -> Journal { Journal.open("diary", logger => logger) }

// The same entry, as the first that a watcher with these settings saves.
fn as_first(entry: Entry, settings: Logger = Logger {}) -> Entry {
  Entry { ..entry, kind: :first_look(settings, entry.quiet_look()) }
}

// The look that finds a boot's line of this number. Each line has 11 bytes.
fn finding(number: Int) -> Entry {
  time = 1_000_000 + number * 60_000
  added = "{(number * 60).zero_pad(5)},grid\n"
  changes: List<Change> = [Change { name: "1", kept: number * 11, added, modified: time }]
  look = Look { began: time, ended: time, changes }
  Entry {
    kind: :later_look(quiet_look(Duration.from_ms(time) - 1s)),
    look,
    clock: MachineClock { boot_id: "a", started: 0 },
  }
}

fn line_finding(number: Int) -> Text { line_of(finding(number).into_saved()) }

fn save_three() {
  var journal = open()
  for number in 0..3 { journal.add(finding(number)) }
}

fn saved_readings() -> Int { read("diary").boots().sum(boot => boot.readings.size) }

test "the history reads back as the watcher had it" {
  var journal = open()
  for number in 0..3 { journal.add(finding(number)) }
  expect read("diary").boots() == journal.history().boots() and saved_readings() == 3
}

test "the last description of the logger counts" {
  var journal = open()
  journal.add(as_first(finding(0), Logger { slack: 1000 }))
  journal.add(as_first(finding(1), Logger { slack: 9000 }))
  journal.add(finding(2))
  expect read("diary").logger.slack == 9000
}

test "a torn last entry is dropped, and can be added again" {
  save_three()
  lost = each(1, 2, 50)
  garbage = each("", "\0\0\0", "?\nold\nblocks")
  Fs.files[path].truncate(Fs.files[path].size - lost)
  Fs.files[path].extend(garbage)
  expect saved_readings() == 2

  var journal = open()
  journal.add(finding(2))
  expect saved_readings() == 3
}

test "damage before the end is refused, and nothing is cut off" {
  save_three()
  Fs.files[path][Fs.files[path].size / 2] ^= 1
  before = copy Fs.files[path]
  expect open() fails Damaged { line: 2 }
  expect Fs.files[path] == before
}

test "damage to the last two entries isn't taken for one torn entry" {
  save_three()
  for at in [Fs.files[path].size / 2, Fs.files[path].size - 5] { Fs.files[path][at] ^= 1 }
  before = copy Fs.files[path]
  expect open() fails Damaged { line: 2 }
  expect Fs.files[path] == before
}

test "a damaged newline doesn't make the last two entries one torn entry" {
  save_three()
  Fs.files[path][line_finding(0).size + line_finding(1).size - 1] ^= 1
  before = copy Fs.files[path]
  expect open() fails Damaged { line: 2 }
  expect Fs.files[path] == before
}

test "someone's own file named journal is refused, and left as it is" {
  text = each("Dear diary\n", "Dear diary", "aaaaaaaa \{\n")
  Fs.files[path] = copy text.bytes
  expect open() fails Damaged { line: 1 }
  expect Fs.files[path] == text.bytes
}

test "whichever byte is damaged, opening cuts off no more than the last entry" {
  earlier = line_finding(0) + line_finding(1)
  var damaged = (earlier + line_finding(2)).into_bytes()
  damaged[each(0..damaged.size)] = each(0, '\n', 'a')
  Fs.files[path] = damaged
  _ = open() catch Damaged { .. } {}
  expect Fs.files[path].starts_with(damaged[..earlier.size])
}

test "opening changes no file of lines that the watcher didn't write" (text: Text) {
  Fs.files[path] = "{text}\n".into_bytes()
  expect open() fails Damaged { line: 1 }
  expect Fs.files[path] == "{text}\n".bytes
}

test "wherever a crash cuts an entry short, the watcher starts with those before it" {
  saved = each(0, 1)
  torn = line_finding(saved)
  kept = each(0..torn.size)
  zeros = "\0".repeat(each(0, torn.size - kept))
  Fs.files[path] = concat([line_finding(0).repeat(saved), torn[..kept], zeros])

  var journal = open()
  journal.add(finding(saved))
  expect saved_readings() == saved + 1
}

test "a missing entry is refused" {
  Fs.files[path] = (line_finding(0) + line_finding(2)).into_bytes()
  expect read("diary") fails Damaged { line: 2 }
}

test "only one watcher can have the journal" {
  _first = open()
  expect open() fails io.Error { reason: :busy, .. }
}

// A note at this time, from a run of the machine that began at `started`.
fn noting(kind: Kind, time: Duration, boot_id: Str = "a", started: Duration = 0s) -> Entry {
  Entry { kind, look: quiet_look(time), clock: MachineClock { boot_id, started: started.ms() } }
}

// Saves three lines that a watcher followed. The last is found at 1,120 s.
fn follow_three() -> Journal {
  var journal = open()
  journal.add(finding(0))
  journal.add(noting(:following, 1000s))
  for number in 1..3 { journal.add(finding(number)) }
  journal
}

test "the notes show an outage, and change nothing else" {
  var journal = follow_three()
  before = copy journal.history()
  journal.add(noting(:started, 5035s, "b", started: 5000s))
  history = read("diary")
  expect history.presence.outages == [Period { from: 1_215_000, to: 4_880_000 }]
  expect history.boots() == before.boots() and history.look_dates.last == before.look_dates.last
}

test "both ends of an outage follow a correction of the date" {
  var journal = follow_three()
  clock = MachineClock { boot_id: "a", started: 70_000 }
  journal.add(Entry { kind: :later_look(none), look: quiet_look(1200s), clock })
  journal.add(noting(:started, 35s, "b", started: 0s))
  expect journal.history().presence.outages == []

  journal.add(noting(:away, 5100s, "b", started: 5000s))
  expect journal.history().presence.outages == [Period { from: 1_295_000, to: 4_880_000 }]
}

test "a watcher that saves no notes isn't taken to be following" {
  var journal = follow_three()
  journal.add(as_first(finding(3)))
  journal.add(noting(:started, 5035s, "b", started: 5000s))
  expect journal.history().presence.outages == []
}

// A look that finds nothing.
fn quiet(time: Duration) -> Entry {
  Entry {
    kind: :later_look(none),
    look: quiet_look(time),
    clock: MachineClock { boot_id: "a", started: 0 },
  }
}

test "an older build's journal shows no blackout while its watcher had lost the folder" {
  var journal = follow_three()
  journal.add(quiet(2000s))
  journal.add(noting(:away, 2001s))

  // After a short while it only noted that it was following again.
  journal.add(each(noting(:following, 2200s), Entry {
    ..quiet(2200s),
    kind: :later_look(quiet_look(2000s)),
  }))

  for time in [2200s, 3000s] { journal.add(quiet(time)) }
  expect blackout_seconds(read("diary")) == [(1215, 1905), (2295, 2905)]
}

test "a watcher that's stopped and started again doesn't interrupt a blackout" {
  var journal = follow_three()
  journal.add(noting(:away, 2000s))
  journal.add(quiet(2001s))
  journal.add(as_first(quiet(3000s)))
  expect blackout_seconds(read("diary")) == [(1215, 2905)]
}

const patterns: List<Pattern> = [
  "LOG#.CSV", "*", "LOG0.CSV", "LOG1*", "LOG2.CSV", "*0.CSV", "log#.csv",
]

// Each file's text and modification time.
type Folder = Map<Text, (Text, Int)>

// Saves a look as the watcher would, and returns the readings' lines that it could see.
fn Journal.save_look(edit self, folder: Folder, locked: [Text], time: Int) -> List<Text> {
  (logger, known) = (@history().logger, @history().card)
  listed = folder.keys().filter(name => names.matches(logger.files, name))
  readable = listed.filter(name => not locked.has(name))
  changes = readable.filter_map(name => known.change_to(name, folder[name].0, folder[name].1))
  unread = listed.filter(name => locked.has(name))
  sight: Sight = if known.is_missing_from(listed) { :no_file } else { :all_but(unread) }
  look = Look { began: time, ended: time, changes, sight }
  @add(Entry {
    kind: :first_look(logger, none),
    look,
    clock: MachineClock { boot_id: "a", started: 0 },
  })

  readable.flat_map(
    name => folder[name].0.lines().filter(line => line[0].is_digit()).map(line => copy line)
  )
}

test "however the pattern changes, putting it right loses no line and gives true ranges" (
  seed: u32,
  habits: Habits,
) {
  story = household.story(seed, habits)
  var rng = random.new(seed), folder: Folder = Map(), seen = Set<Text>(), journal: Journal? = none
  for at, (time, event) in story.events {
    if event is :write(name, text, modified) { folder[name] = (text, modified) }
    :look(locked) = event else continue

    is_last = at == story.events.size - 2
    if journal is none or is_last or rng.chance(0.05) {
      files = patterns[if is_last { 0 } else { rng.below(patterns.size) }]
      journal = none
      journal = Journal.open("diary", _ => Logger { interval: habits.pace.interval, files })
    }

    if edit journal is some(opened) { seen.extend(opened.save_look(folder, locked, time)) }
  }

  history = read("diary")
  expect journal?.history().boots() == history.boots()

  (csv, shown) = csv_and_diary(history)
  printed.expect_truthful(csv, shown, story.boots, habits.pace.interval)
  expect history.times_held_up() == 0
  if habits.has_unique_lines { expect csv.count("\n") - 1 == seen.size }
}

// Gives some lines a stamp that isn't between their neighbors'. It only picks those that a look
// sees with both, and none within two lines of another, whose neighbors would then be in doubt.
fn spoil_stamps(story: Story, interval: Int, take rng: random.Rng) -> Map<Text, Text> {
  var folder = Map<Text, Text>(), spoiled = Map<Text, Text>(), tried = Set<Text>()
  for (_, event) in story.events {
    if event is :write(name, text, _) { folder[name] = text }
    :look(locked) = event else continue
    for name, text in folder {
      lines = text.lines().filter(line => readings.is_reading(line))
      for at in 1..lines.size - 1 {
        if locked.has(name) or not tried.add(lines[at]) or rng.chance(0.7) { continue }
        (before, after) = (stamp_of(lines[at - 1]), stamp_of(lines[at + 1]))
        is_near_another = lines[max(at - 2, 0)..at].any(line => spoiled.has(line))
        if is_near_another or (after - before) * 2000 <= 3 * interval { continue }

        error = 1 + rng.below(if rng.chance(0.5) { 200 } else { 100_000 })
        stamp = if error <= before and rng.chance(0.5) { before - error } else { after + error }
        spoiled[lines[at]] = "{stamp},{lines[at].cut(',').1 else ""}"
      }
    }
  }

  spoiled
}

fn stamp_of(line: Str) -> Int {
  (readings.parse(line) else panic("it's a reading")).uptime / 1000
}

// Saves a story's looks, with some lines replaced. Returns the CSV and the diary.
fn printed_with_lines_replaced(
  story: Story,
  interval: Int,
  replaced: Map<Text, Text>,
) -> (Text, Text) {
  io.remove(path)
  var folder: Folder = Map(), journal = Journal.open("diary", _ => Logger { interval })
  for (time, event) in story.events {
    if event is :write(name, text, modified) {
      folder[name] =
        (text.lines().map(line => "{replaced.get(line) else line}\n").join(""), modified)
    }

    if event is :look(locked) { _ = journal.save_look(folder, locked, time) }
  }

  expect csv_and_diary(journal.history()) == csv_and_diary(read("diary"))
  csv_and_diary(journal.history())
}

test "bad stamps are each listed once, and all else is as if their lines weren't readings" (
  seed: u32,
  drawn: Habits,
) {
  set_time_limit(120s)
  story = household.story(seed, Habits { ..drawn, has_unique_lines: true, has_junk_lines: false })
  spoiled = spoil_stamps(story, drawn.pace.interval, random.new(seed))
  junk = Map.of(spoiled.keys(), line => (line, "#{line}"))
  (csv, shown) = printed_with_lines_replaced(story, drawn.pace.interval, spoiled)
  (junk_csv, junk_shown) = printed_with_lines_replaced(story, drawn.pace.interval, junk)

  expect csv.starts_with(junk_csv)
  rows = spoiled.values().map(line => ",{line.cut_last(',').0},,,,bad_stamp")
  expect csv[junk_csv.size..].lines().sorted().join("\n") == rows.sorted().join("\n")
  expect shown.lines()
      .filter(line => not line.contains("had a stamp out of order"))
      .filter(line => not line.contains("in the form"))
    == junk_shown.lines().filter(line => not line.contains("in the form"))
}

// Reads the CSV and the diary back as a person in Lagos would, and holds them against the truth.
// It calls none of the code that wrote them.
import time
import ./household { TrueBoot }
import ./readings { Reading, Source }

const day = 86_400_000

// From 1 January 1970.
const weekdays = ["Thu", "Fri", "Sat", "Sun", "Mon", "Tue", "Wed"]

fn moment(text: Str) -> Int { (time.parse(text) else panic("not a time: {text}")).ms() }

fn in_lagos(date: Str, clock: Str) -> Int { moment("{date}T{clock}+01:00") }

fn number(text: Str) -> Int { text.to_int() else panic("not a number: {text}") }

// Reads "12s" or "2h01m".
fn length(text: Str) -> Int {
  if text.strip_suffix("s") is some(seconds) { return number(seconds) * 1000 }
  (hours, minutes) = text.trim_suffix("m").cut('h')
  (number(hours) * 60 + number(minutes else "")) * 60_000
}

// Whether the truth is within an error such as "-5s/+6s" of the time that's shown.
fn is_within_error(truth: Int, shown: Int, error: Str) -> Bool {
  [earlier, later] = error.split('/').list() else panic("not an error range: {error}")
  (earlier == "-?" or shown - length(earlier[1..]) <= truth) and truth <= shown + length(later[1..])
}

data Row { boot: Int, reading: Reading, time: Int, earliest: Int?, latest: Int, note: Text }

fn row_of(line: Str) -> Row {
  [boot, seconds, source, shown, earliest, latest, note] =
    line.split(',').list() else panic("not a row: {line}")
  Row {
    boot: number(boot),
    reading: Reading {
      uptime: number(seconds) * 1000,
      source: Source.from_name(source) else panic("not a source: {source}"),
    },
    time: moment(shown),
    earliest: if earliest.is_empty() { none } else { moment(earliest) },
    latest: moment(latest),
    note,
  }
}

fn Row.could_be_from(self, boot: TrueBoot) -> Bool {
  truth = boot.start + @reading.uptime
  boot.readings.has(@reading) and (@earliest else truth) <= truth <= @latest
}

// Checks every range and every day's hours that are printed.
pub fn expect_truthful(csv: Str, diary: Str, truth: [TrueBoot], interval: Int) {
  rows = csv.lines()[1..].filter(line => not line.ends_with(",out_of_turn")).map(row_of)
  matched = match_boots(rows, truth)
  lines = diary.lines()
  up_to = lines[0].words().list()
  last_look = in_lagos(up_to[4], up_to[5])

  var midnight = 0, days = 0, spells = 0, boots = 0
  for line in lines {
    match line.words().list() {
      [weekday, date] if weekday.ends_with("day") => midnight = in_lagos(date, "00:00:00")
      ["Generator", _, "(at", "least", least, "at", "most", most] => {
        days += 1

        // The last look is only shown to the second.
        is_today = midnight <= last_look < midnight + day
        (end, late_end) = if is_today {
          (last_look, last_look + 999)
        } else {
          (midnight + day, midnight + day)
        }

        for lead in [0, interval - 1] {
          expect length(least.trim_suffix(","))
            <= household.generator_time(truth, midnight, late_end, lead)
          expect household.generator_time(truth, midnight, end, lead)
            <= length(most.trim_suffix(")"))
        }
      }
      [.., error, "boot", boot] if error.contains("/") => {
        spells += 1
        expect is_true_spell(line, midnight, truth[matched[number(boot) - 1]])
      }
      [boot, _, date, clock, error, ..] if error.contains("/") => {
        boots += 1
        expect is_within_error(truth[matched[number(boot) - 1]].start, in_lagos(date, clock), error)
      }
      else => {}
    }
  }

  // No kind of line was missed.
  expect boots == matched.size and spells >= boots and (days > 0) == (boots > 0)
}

// Finds a true boot for each one that's printed, in order and with no reading used twice.
fn match_boots(rows: [Row], truth: [TrueBoot]) -> List<Int> {
  var matched = List<Int>(), next = 0, previous: Row? = none
  for boot in rows.chunks_by(row => row.boot) {
    first = boot[0]
    expect first.boot == matched.size + 1 and first.note is "" | "may_continue"
    expect (previous?.time else first.time) <= first.time
    for at in 1..boot.size {
      expect boot[at].time - boot[at - 1].time
        == boot[at].reading.uptime - boot[at - 1].reading.uptime
      expect boot[at].time > boot[at - 1].time
    }

    can_continue = first.note == "may_continue"
      and previous is some(last)
      and last.reading.uptime < first.reading.uptime
    from = if can_continue { next - 1 } else { next }
    found = truth[from..].find_where(true_boot => boot.all(row => row.could_be_from(true_boot)))
    expect found is not none
    matched.push(from + (found else 0))
    next = matched[matched.size - 1] + 1
    previous = boot[boot.size - 1]
  }

  matched
}

// Reads a line such as "generator  Mon 23:29:59 to 00:59:59  -5s/+6s  boot 1", on the day that
// begins at `midnight`.
fn is_true_spell(line: Str, midnight: Int, boot: TrueBoot) -> Bool {
  words = line.words().list()
  (to, error) = (words.find("to") else return false, words[words.size - 3])
  from = time_shown(words[1..to], midnight, -day)
  until = time_shown(words[to + 1..words.size - 3], midnight, day)
  boot.readings.any(reading => {
    reading.source.name == words[0] and is_within_error(boot.start + reading.uptime, from, error)
  }) and boot.readings.any(reading => is_within_error(boot.start + reading.uptime, until, error))
}

// A weekday is the nearest of that name, looking back for a spell's start and forward for its end.
fn time_shown(words: [Str], midnight: Int, step: Int) -> Int {
  since_midnight = moment("1970-01-01T{words[words.size - 1]}Z")
  [name, clock] = words else return midnight + since_midnight
  if name.contains("-") { return in_lagos(name, clock) }

  var date = midnight
  while weekdays[date.ceil_div(day) % 7] != name { date += step }
  date + since_midnight
}

// The times of the rows such as "no power  10:00:35 to Wed 05:58:10  machine off".
pub fn outages_in(diary: Str) -> List<(Int, Int)> {
  var midnight = 0, found = List<(Int, Int)>()
  for line in diary.lines() {
    words = line.words().list()
    if words is [weekday, date] and weekday.ends_with("day") {
      midnight = in_lagos(date, "00:00:00")
    }

    if line.ends_with("machine off") and words.find("to") is some(to) {
      from = time_shown(words[2..to], midnight, -day)
      found.push((from, time_shown(words[to + 1..words.size - 2], midnight, day)))
    }
  }

  found
}

// Checks that no boot may have been running in any outage, by the CSV's ranges.
pub fn expect_outages_clear(csv: Str, diary: Str) {
  rows = csv.lines()[1..].filter(line => not line.contains(",,,")).map(row_of)
  for (from, to) in outages_in(diary) {
    for row in rows {
      // The outage's start is rounded down, and the reading's latest time up.
      is_before = row.latest <= from + 1000
      expect is_before or (row.earliest is some(time) and to <= time - row.reading.uptime)
    }
  }
}

// The generator's likeliest, least and most time on each day that's listed.
fn generator_by_day(diary: Str) -> Map<Text, (Int, Int, Int)> {
  var days = Map<Text, (Int, Int, Int)>()
  lines = diary.lines()
  for at, line in lines {
    if line.words().list() is ["Generator", hours, _, _, least, _, _, most] {
      days[lines[at - 1]] =
        (length(hours), length(least.trim_suffix(",")), length(most.trim_suffix(")")))
    }
  }

  days
}

// Checks a total's range against the truth, and its figures against the diary's days. Its first
// date is before the diary's first, and its last is after the last look.
pub fn expect_true_total(total: Str, diary: Str, truth: [TrueBoot], interval: Int) {
  [.., dates, figures] = total.lines() else panic("not a total: {total}")
  words = dates.words().list()
  (from, to) =
    (in_lagos(words[0], "00:00:00"), in_lagos(words[2].trim_suffix(","), "00:00:00") + day)
  (hours, least, most) = generator_by_day(total).get(dates) else panic("no hours in {figures}")
  expect total.lines()[0] == diary.lines()[0] and least <= hours <= most
  for lead in [0, interval - 1] {
    expect least <= household.generator_time(truth, from, to, lead) <= most
  }

  // Each day's rounding, and the total's, is by less than a minute.
  days = generator_by_day(diary).values()
  rounding = (days.size + 1) * 60_000
  expect 0 <= least - days.sum(listed => listed.1) < rounding
  expect (hours - days.sum(listed => listed.0)).abs() <= rounding / 2
}

// Checks that one diary has the other's spells, boots and hours, with "at most" no higher.
pub fn expect_only_lowered(before: Str, after: Str) {
  expect lines_on_boots(before) == lines_on_boots(after)
  (earlier, later) = (generator_by_day(before), generator_by_day(after))
  expect earlier.all((date, _) => later.has(date))
  for date, (hours, least, most) in later {
    was = earlier.get(date) else (0, 0, day)
    expect hours == was.0 and least == was.1 and most <= was.2
  }
}

fn lines_on_boots(diary: Str) -> List<Str> { diary.lines().filter(line => line.contains("/+")) }

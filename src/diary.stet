// The diary, as people read it.
import printf
import time { Date }
import unicode
import zone { Zone }
import ./boots { Boot }
import ./dating { DatedBoot }
import ./days { Day, Hours, TimedSpell }
import ./evidence { Time }
import ./export { round_down, round_up }
import ./history { History }
import ./names
import ./outages
import ./periods { Period }
import ./readings { Uptime }
import ./totals

const minute = 60_000

pub fn text(history: History, local: Zone) -> Text {
  var out = heading(history, local)
  if history.look_dates.last is none { return out + "\nThe watcher hasn't looked yet.\n" }
  dates = dating.date_boots(history.boots(), history.logger.slack)
  for warning in warnings(history, dates, local) { out.add("! {warning}\n") }
  if history.boots().is_empty() { return out + "\nThere are no readings yet.\n" }

  counted = outages.counted(history, dates)
  for day in days.days_of(history, dates, local) { out.add("\n{day_text(day, counted, local)}") }
  out
    + "\nOn a day that isn't listed, the generator may have run for any time.\n"
    + "\nBoots\n{boots_text(history.boots(), dates, local)}"
}

// The generator's hours from one date to another, with both included.
pub fn total_text(first: Date, last: Date, history: History, local: Zone) -> Text {
  var out = heading(history, local)
  dates = dating.date_boots(history.boots(), history.logger.slack)
  warned = warnings(history, dates, local).size
  if warned > 0 {
    out.add("! The diary has {warned.with_noun("warning", "warnings")}.\n")
  }

  day_count = last.day_number() - first.day_number() + 1
  out
    + "\n{first} to {last}, {day_count.with_noun("day", "days")}\n"
    + "  {generator_text(totals.between(first, last, history, dates, local))}\n"
}

fn heading(history: History, local: Zone) -> Text {
  last_look = history.look_dates.last else return "Power diary\n"
  "Power diary, up to {local.format("%F %T %Z", Moment.from_ms(last_look))}\n"
}

fn warnings(history: History, dates: [DatedBoot], local: Zone) -> List<Text> {
  var found = List<Text>()
  troubled = history.boots().size
    - dates.size
    + dates.count(dated => history.boots()[dated.position].evidence.is_contradictory())
  if troubled > 0 {
    found.push(
      "The evidence disagrees about {troubled.with_noun("boot", "boots")}. See the list at the end."
    )
  }

  if history.logger.files is none and names.two_unalike(history.card.logs()) is some((one, other)) {
    both = printf.replace_control_chars("\"{one}\" and \"{other}\"")
    found.push("Readings came from both {both}. Say which files are the logger's with --files.")
  }

  for setback in history.look_dates.setbacks {
    (from, to) = (date_and_time(setback.from, local), date_and_time(setback.to, local))
    found.push("The watcher's date went back from {from} to {to}, so times near both may be wrong.")
  }

  if as_times(history.times_held_up()) is some(times) {
    found.push("Lines were held up {times}, so the silence before them isn't counted as no power.")
  }

  if outage_warning(history, dates) is some(warning) { found.push(warning) }

  late = history.out_of_turn.size
  if late > 0 {
    found.push(
      "{late.with_noun("reading", "readings")} couldn't be read in turn, and counted as no record."
    )
  }

  bad_stamps = history.card.bad_stamps.size
  if bad_stamps > 0 {
    found.push(
      "{bad_stamps.with_noun("reading", "readings")} had a stamp out of order, and counted toward no day."
    )
  }

  gaps = history.boots().sum(boot => count_gaps(boot, history.logger.longest_gap()))
  if gaps > 0 {
    found.push(
      "{gaps.with_noun("gap", "gaps")} between readings exceeded --interval, and counted as no record."
    )
  }

  junk = history.card.junk_lines
  if junk > 0 {
    found.push("{junk.with_noun("line wasn't", "lines weren't")} in the form SECONDS,SOURCE.")
  }

  found
}

fn outage_warning(history: History, dates: [DatedBoot]) -> Text? {
  match history.logger.same_power {
    some(:yes) => {
      times = try as_times(outages.count_overruled(history, dates))
      "The logger ran while the watcher's machine was off {times}, so that time isn't counted as no power."
    }
    some(:no) => none
    none => {
      times = try as_times(outages.countable(history, dates).size)
      "The watcher's machine went down with the logger {times}. If they share the house's power, give --same-power yes."
    }
  }
}

fn as_times(count: Int) -> Text? {
  if count > 0 { count.with_noun("time", "times") } else { none }
}

fn date_and_time(time: Time, local: Zone) -> Text { local.format("%F %T", Moment.from_ms(time)) }

fn count_gaps(boot: Boot, longest_gap: Int) -> Int {
  var gaps = 0
  for at in 1..boot.readings.size {
    if boot.readings[at].uptime - boot.readings[at - 1].uptime > longest_gap { gaps += 1 }
  }

  gaps
}

// The least and the most that the generator ran, in whole minutes.
fn generator_range(hours: Hours) -> (Length, Length) {
  // Both are rounded outward, by less than a minute.
  claim 0 <= hours.least - result.0.ms() < 60_000
  claim 0 <= result.1.ms() - hours.most < 60_000

  (:minutes(hours.least.floor_div(minute)), :minutes(hours.most.ceil_div(minute)))
}

// Rounding never takes the likeliest hours outside their range.
pub proof fn rounding_keeps_the_order(hours: Hours) {
  require hours.are_in_order()
  claim if generator_range(hours) returns range and about(hours.likeliest) returns likeliest {
    range.0.ms() <= likeliest.ms() <= range.1.ms()
  }
}

fn generator_text(hours: Hours) -> Text {
  (least, most) = generator_range(hours)
  "Generator {about(hours.likeliest)} (at least {least}, at most {most})"
}

fn day_text(day: Day, counted: [Period], local: Zone) -> Text {
  """
    {local.format("%A %F", Moment.from_ms(day.period.from))}
      {generator_text(day.generator_hours())}
      Grid {about(day.likeliest(:grid))}, battery {about(day.likeliest(:battery))}, no power {about(day.no_power())}, no record {about(day.unaccounted())}
    {day_rows(day, counted, local)}
    """
}

// The spells' table, with the day's outages among its rows. Those leave its columns as they are.
fn day_rows(day: Day, counted: [Period], local: Zone) -> Text {
  spells = table(day.spells.map(timed => spell_row(timed, day, local)), "    ").lines()
  var rows = List<(Int, Text)>()
  for at, timed in day.spells {
    rows.push((timed.boot.time_of(timed.spell.from).likeliest, "{spells[at]}\n"))
  }

  for outage in counted {
    if day.period.overlap(outage.from, outage.to) == 0 { continue }
    (from, to) = (time_on(day, outage.from, local), time_on(day, outage.to, local))
    rows.push((outage.from, "    no power  {from} to {to}  machine off\n"))
  }

  rows.sorted_by(row => row.0).map(row => row.1).join("")
}

fn spell_row(timed: TimedSpell, day: Day, local: Zone) -> List<Text> {
  from = time_on(day, timed.boot.time_of(timed.spell.from).likeliest, local)
  until = time_on(day, timed.boot.time_of(timed.spell.until).likeliest, local)
  [
    "{timed.spell.source}",
    "{from} to {until}",
    error_range(timed.boot),
    "boot {timed.boot.position + 1}",
  ]
}

// Leaves out the date if it's this day's, and gives just the weekday if it's less than a week away.
fn time_on(day: Day, time: Int, local: Zone) -> Text {
  moment = Moment.from_ms(time)
  days_away = (local.to_local(moment).date.day_number() - day.date.day_number()).abs()
  local.format(
    if days_away == 0 { "%T" } else if days_away < 7 { "%a %T" } else { "%F %T" },
    moment,
  )
}

// How far the truth may be from a time that's shown to the second. `earlier` is none if it has no
// limit.
data Margins { earlier: Length?, later: Length }

fn margins(boot: DatedBoot) -> Margins {
  // They hold the true time of the boot's start, and of each of its readings.
  claim every start: Time {
    every uptime: Uptime {
      if boot.start.has(start) and uptime % 1000 == 0 {
        error = start + uptime - (boot.likeliest + uptime).floor_div(1000) * 1000
        (if result.earlier is some(margin) { -margin.ms() <= error }) and error <= result.later.ms()
      }
    }
  }

  claim (result.earlier is none) == (boot.start.earliest < 0)

  shown = round_down(boot.likeliest)
  Margins {
    earlier: if boot.start.is_open_ended() {
      none
    } else {
      at_most(shown - round_down(boot.start.earliest))
    },
    later: at_most(round_up(boot.start.latest) - shown),
  }
}

fn error_range(boot: DatedBoot) -> Text {
  Margins { earlier, later } = margins(boot)
  if earlier is some(known) { "-{known}/+{later}" } else { "-?/+{later}" }
}

fn boots_text(all: [Boot], dates: [DatedBoot], local: Zone) -> Text {
  by_position = Map.of(dates, dated => (dated.position, dated))
  var rows: List<List<Text>> = [["boot", "readings", "started", "error", ""]]
  for position, boot in all {
    dated = by_position.get(position)
    rows.push([
      "{position + 1}",
      "{boot.readings.size}",
      dated.map(known => date_and_time(known.likeliest, local)) else "",
      dated.map(known => error_range(known)) else "",
      dating.doubt_about(boot, dated is not none)?.explanation else "",
    ])
  }

  table(rows, "  ")
}

fn table(rows: [List<Text>], indent: Str) -> Text {
  unicode.format_table(rows, []).lines().map(line => "{indent}{line.trim_end()}\n").join("")
}

// A length of time, in the unit that it's printed in.
type Length = seconds(Int) | minutes(Int)

spec fn Length.ms(self) -> Int {
  match self {
    :seconds(count) => count * 1000
    :minutes(count) => count * 60_000
  }
}

Length is Shown {
  fn text(self) -> Text {
    match self {
      :seconds(count) => "{count}s"
      :minutes(count) => "{count / 60}h{(count % 60).zero_pad(2)}m"
    }
  }
}

fn at_most(length: Int) -> Length {
  claim length <= result.ms() < length + if length < 600_000 { 1000 } else { 60_000 }

  if length < 10 * minute {
    :seconds(length.ceil_div(1000))
  } else {
    :minutes(length.ceil_div(minute))
  }
}

// To the nearest minute.
fn about(length: Int) -> Length {
  claim (result.ms() - length).abs() <= 30_000

  :minutes((length + minute / 2).floor_div(minute))
}

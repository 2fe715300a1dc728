// Adds up each day's hours.
part proofs/days

import time { Date }
import zone { Zone }
import ./boots { Boot }
import ./dating { DatedBoot, are_in_order }
import ./evidence { Range, Time }
import ./history { History }
import ./outages
import ./periods { Period, are_apart, shared_time }
import ./readings { Source }
import ./spells { Spell }

// How much of a spell is in a period wherever in its range the boot started.
fn certain_overlap(period: Period, spell: Spell, start: Range) -> Int {
  claim every truth: Int {
    if start.has(truth) {
      result <= shared_time(period, truth + spell.from, truth + spell.to)
    }
  }

  claim any truth in [start.earliest, start.latest] {
    result == shared_time(period, truth + spell.from, truth + spell.to)
  }

  min(
    period.overlap(start.earliest + spell.from, start.earliest + spell.to),
    period.overlap(start.latest + spell.from, start.latest + spell.to),
  )
}

// A spell, with the boot that gives it true times.
pub data TimedSpell { boot: DatedBoot, spell: Spell }

// Whether its boot's likeliest start is a possible one, and it's guessed to last as long as it's
// known to have.
spec fn TimedSpell.has_sound_guesses(self) -> Bool {
  @boot.start.has(@boot.likeliest) and @spell.to <= @spell.until
}

// Lengths of time are in milliseconds.
pub type Day {
  pub readonly date: Date,
  pub readonly period: Period,  // It stops at the last look, if that was on this day.
  pub readonly spells: List<TimedSpell> = [],  // the spells that are likeliest to be on this day
  dark_times: List<Period> = [],  // the blackouts and the outages that are counted
}

pub spec fn Day.has_sound_guesses(self) -> Bool {
  every timed in @spells { timed.has_sound_guesses() }
}

spec fn Day.dark_length(self) -> Int {
  @dark_times.sum(dark => shared_time(@period, dark.from, dark.to))
}

spec fn TimedSpell.time_in(self, period: Period, start: Int) -> Int {
  shared_time(period, start + @spell.from, start + @spell.to)
}

spec fn Day.certain_time(self, source: Source) -> Int {
  @spells.sum(timed => if timed.spell.source == source {
    min(
      timed.time_in(@period, timed.boot.start.earliest),
      timed.time_in(@period, timed.boot.start.latest),
    )
  } else {
    0
  })
}

pub fn Day.no_power(self) -> Int {
  claim result == @dark_length()

  @dark_times.sum(dark => @period.overlap(dark.from, dark.to))
}

// The time that this source had on this day, wherever in their ranges the boots started.
pub fn Day.at_least(self, source: Source) -> Int {
  claim result == @certain_time(source)

  @spells.sum(timed => if timed.spell.source == source {
    certain_overlap(@period, timed.spell, timed.boot.start)
  } else {
    0
  })
}

pub fn Day.likeliest(self, source: Source) -> Int {
  claim if @has_sound_guesses() { @certain_time(source) <= result }

  @spells.filter(timed => timed.spell.source == source).sum(timed => {
    @period.overlap(
      timed.boot.likeliest + timed.spell.from,
      timed.boot.likeliest + timed.spell.until,
    )
  })
}

// The generator may have run whenever it isn't known not to have, since a boot can come and go
// without a trace while the watcher is away.
pub fn Day.generator_at_most(self) -> Int {
  spec left =
    @period.to - @period.from - @certain_time(:grid) - @certain_time(:battery) - @dark_length()
  claim result >= 0 and result >= left

  // It's no more than that, unless the likeliest time is.
  claim result == left or result == @likeliest(:generator)

  not_ruled_out = @period.length() - @at_least(:grid) - @at_least(:battery) - @no_power()

  // Evidence that's contradictory can put a spell inside a dark time.
  max(not_ruled_out, @likeliest(:generator))
}

// How long the generator ran, in milliseconds.
pub data Hours { least: Int, likeliest: Int, most: Int }

pub spec fn Hours.are_in_order(self) -> Bool { @least <= @likeliest <= @most }

pub fn Day.generator_hours(self) -> Hours {
  claim result.least == @at_least(:generator) and result.most == @generator_at_most()
  claim if @has_sound_guesses() { result.are_in_order() }

  Hours {
    least: @at_least(:generator),
    likeliest: @likeliest(:generator),
    most: @generator_at_most(),
  }
}

// The time that no spell or dark time is likeliest to cover.
pub fn Day.unaccounted(self) -> Int {
  logged = Source.all.sum(source => @likeliest(source))
  max(@period.length() - logged - @no_power(), 0)
}

// Whether one spell ends before the other begins.
spec fn TimedSpell.is_before(self, other: TimedSpell) -> Bool {
  @boot.position < other.boot.position
    or (@boot.position == other.boot.position and @spell.to <= other.spell.from)
}

// Whether the spells are in order, with none twice.
spec fn are_in_turn(timed_spells: [TimedSpell]) -> Bool {
  every i in 0..timed_spells.size {
    every j in i + 1..timed_spells.size { timed_spells[i].is_before(timed_spells[j]) }
  }
}

// Whether its boot's readings show all of this spell.
spec fn TimedSpell.is_shown_by(self, history: History) -> Bool {
  boot = history.boots().get(@boot.position) else return false
  boot.readings[0].uptime
      <= @spell.from
      <= @spell.to
      <= @spell.until
      <= boot.readings[boot.readings.size - 1].uptime
    and every uptime: Int {
      if @spell.from <= uptime < @spell.to {
        spells.shows(boot.readings, history.logger.longest_gap(), @spell.source, uptime)
      }
    }
}

fn timed_spells_of(history: History, dates: [DatedBoot]) -> List<TimedSpell> {
  claim if are_in_order(dates) { are_in_turn(result) }
  claim every timed in result { dates.has(timed.boot) and timed.is_shown_by(history) }

  var timed_spells = List<TimedSpell>()
  for at, boot in dates {
    invariant every timed in timed_spells {
      dates[..at].has(timed.boot) and timed.is_shown_by(history)
    }

    found = spells.spells_of(history.boots()[boot.position].readings, history.logger.longest_gap())
    timed_spells.append(found.map(spell => TimedSpell { boot, spell }))
  }

  timed_spells
}

spec fn is_dark_time_of(history: History, dates: [DatedBoot], dark: Period) -> Bool {
  if outages.dark_times(history, dates) returns all { all.has(dark) }
}

// Returns the days on which anything is known, in order.
pub fn days_of(history: History, dates: [DatedBoot], local: Zone) -> List<Day> {
  // No day makes up a spell or a dark time, or counts one twice.
  claim every day in result {
    (if are_in_order(dates) { are_in_turn(day.spells) })
      and every timed in day.spells { dates.has(timed.boot) and timed.is_shown_by(history) }
  }

  claim every day in result {
    are_apart(day.dark_times)
      and every dark in day.dark_times { is_dark_time_of(history, dates, dark) }
  }

  claim if every dated in dates { dated.start.has(dated.likeliest) } {
    every day in result { day.has_sound_guesses() }
  }

  var calendar = Calendar { local, furthest_look: history.look_dates.furthest else return [] }
  calendar.add_spells(timed_spells_of(history, dates))
  calendar.add_dark_times(outages.dark_times(history, dates))
  calendar.days.values().sorted_by(day => day.date.day_number())
}

// `power` says what the house really ran on in each millisecond, and is none if it had no power.
pub spec fn time_on(source: Source?, power: fn(Int) -> Source?, from: Int, to: Int) -> Int {
  range_list(from, to).count(time => power(time) == source)
}

// Whether the dated boots could have started at these times, which are by position, and the house
// have run on `power`, given the readings and the dark times.
pub spec fn could_have_happened(
  history: History,
  dates: [DatedBoot],
  starts: [Time],
  power: fn(Int) -> Source?,
) -> Bool {
  (all, logger) = (history.boots(), history.logger)
  starts.size == all.size
    and every dated in dates { dated.position < all.size }
    and dating.could_have_started(
      dates.map(dated => all[dated.position]),
      dates.map(dated => starts[dated.position]),
      logger.slack,
    )
    and every dated in dates {
      every source: Source {
        every uptime: Int {
          if spells.shows(all[dated.position].readings, logger.longest_gap(), source, uptime) {
            power(starts[dated.position] + uptime) == source
          }
        }
      }
    }
    and every dark: Period {
      if is_dark_time_of(history, dates, dark) {
        every time in dark.from..dark.to { power(time) is none }
      }
    }
}

// Whatever really happened, the time that the generator ran on a day is inside that day's range.
pub proof fn generator_hours_hold_the_truth(
  history: History,
  local: Zone,
  starts: [Time],
  power: fn(Int) -> Source?,
) {
  claim if dating.date_boots(history.boots(), history.logger.slack) returns dates
      and could_have_happened(history, dates, starts, power)
      and days_of(history, dates, local) returns days {
    every day in days {
      if day.at_least(:generator) returns least and day.generator_at_most() returns most {
        least <= time_on(:generator, power, day.period.from, day.period.to) <= most
      }
    }
  }

  if dating.date_boots(history.boots(), history.logger.slack) returns dates
      and could_have_happened(history, dates, starts, power)
      and days_of(history, dates, local) returns days {
    prove every day in days { day.is_honest(power) } by {
      day_is_honest(day, history, dates, starts, power)
    }
  }
}

// When a day begins and ends, whether or not it's listed.
pub fn period_of(date: Date, local: Zone, furthest_look: Time?) -> Period {
  from = local.start_of_day(date).ms()

  // No date comes after the end of the year 9999.
  to = date.plus_days(1).map(next => local.start_of_day(next).ms()) else from + 86_400_000
  Period { from, to: if furthest_look is some(look) and from <= look < to { look } else { to } }
}

type Calendar { local: Zone, furthest_look: Time, days: Map<Date, Day> = Map() }

fn Calendar.date_of(self, time: Time) -> Date { @local.to_local(Moment.from_ms(time)).date }

// Returns the dates from one time to another, and adds any of those days that are missing.
fn Calendar.open_days(edit self, from: Time, to: Time) -> List<Date> {
  claim every i in 0..result.size {
    every j in i + 1..result.size { result[i] != result[j] }
  }

  claim every date, day in @days {
    (old @days).get(date) == day or (day.spells.is_empty() and day.dark_times.is_empty())
  }

  dates = @date_of(from).through(@date_of(to))
  for date in dates {
    if not @days.has(date) {
      @days[date] = Day { date, period: period_of(date, @local, @furthest_look) }
    }
  }

  dates
}

fn Calendar.add_spells(edit self, timed_spells: [TimedSpell]) {
  proved require @days.is_empty()
  claim every _, day in @days {
    (if are_in_turn(timed_spells) { are_in_turn(day.spells) })
      and day.dark_times.is_empty()
      and every timed in day.spells { timed_spells.has(timed) }
  }

  for at, timed in timed_spells {
    invariant every _, day in @days {
      (if are_in_turn(timed_spells) { are_in_turn(day.spells) })
        and day.dark_times.is_empty()
        and every added in day.spells { timed_spells[..at].has(added) }
    }

    start = timed.boot.likeliest
    dates = @open_days(start + timed.spell.from, start + timed.spell.until)
    spec before = @days
    for done, date in dates {
      invariant every key, day in @days {
        before.get(key) is some(was)
          and day.dark_times == was.dark_times
          and day.spells == if dates[..done].has(key) { was.spells + [timed] } else { was.spells }
      }

      @days[date].spells.push(timed)
    }
  }
}

fn Calendar.add_dark_times(edit self, dark_times: [Period]) {
  proved require are_apart(dark_times) and every _, day in @days { day.dark_times.is_empty() }
  claim every date, day in @days {
    (day.spells.is_empty() or ((old @days).get(date) is some(was) and day.spells == was.spells))
      and are_apart(day.dark_times)
      and every dark in day.dark_times { dark_times.has(dark) }
  }

  for at, dark in dark_times {
    invariant every date, day in @days {
      (day.spells.is_empty() or ((old @days).get(date) is some(was) and day.spells == was.spells))
        and are_apart(day.dark_times)
        and every added in day.dark_times { dark_times[..at].has(added) }
    }

    dates = @open_days(dark.from, dark.to)
    spec before = @days
    for done, date in dates {
      invariant every key, day in @days {
        before.get(key) is some(was)
          and day.spells == was.spells
          and day.dark_times
            == if dates[..done].has(key) { was.dark_times + [dark] } else { was.dark_times }
      }

      @days[date].dark_times.push(dark)
    }
  }
}

// Adds up each day's hours.
part proofs/days

import time { Date }
import zone { Zone }
import ./boots { Boot }
import ./dating { DatedBoot, are_in_order }
import ./evidence { Range, Time }
import ./history { History }
import ./outages
import ./periods { Period, are_apart, shared_time }
import ./readings { Source }
import ./spells { Spell }

// How much of a spell is in a period wherever in its range the boot started.
fn certain_overlap(period: Period, spell: Spell, start: Range) -> Int {
  claim every truth: Int {
    if start.has(truth) {
      result <= shared_time(period, truth + spell.from, truth + spell.to)
    }
  }

  claim any truth in [start.earliest, start.latest] {
    result == shared_time(period, truth + spell.from, truth + spell.to)
  }

  min(
    period.overlap(start.earliest + spell.from, start.earliest + spell.to),
    period.overlap(start.latest + spell.from, start.latest + spell.to),
  )
}

pub data Entry { boot: DatedBoot, spell: Spell }

// Whether its boot's likeliest start is a possible one, and it's guessed to last as long as it's
// known to have.
spec fn Entry.has_sound_guesses(self) -> Bool {
  @boot.start.has(@boot.likeliest) and @spell.to <= @spell.until
}

// Lengths of time are in milliseconds.
pub type Day {
  pub readonly date: Date,
  pub readonly period: Period,             // It stops at the last look, if that was on this day.
  pub readonly entries: List<Entry> = [],  // the spells that are likeliest to be on this day
  blackouts: List<Period> = [],
}

pub spec fn Day.has_sound_guesses(self) -> Bool {
  every entry in @entries { entry.has_sound_guesses() }
}

spec fn Day.dark_time(self) -> Int {
  @blackouts.sum(blackout => shared_time(@period, blackout.from, blackout.to))
}

spec fn Entry.time_in(self, period: Period, start: Int) -> Int {
  shared_time(period, start + @spell.from, start + @spell.to)
}

spec fn Day.certain_time(self, source: Source) -> Int {
  @entries.sum(entry => if entry.spell.source == source {
    min(
      entry.time_in(@period, entry.boot.start.earliest),
      entry.time_in(@period, entry.boot.start.latest),
    )
  } else {
    0
  })
}

pub fn Day.blackout(self) -> Int {
  claim result == @dark_time()

  @blackouts.sum(blackout => @period.overlap(blackout.from, blackout.to))
}

// The time that this source had on this day, wherever in their ranges the boots started.
pub fn Day.at_least(self, source: Source) -> Int {
  claim result == @certain_time(source)

  @entries.sum(entry => if entry.spell.source == source {
    certain_overlap(@period, entry.spell, entry.boot.start)
  } else {
    0
  })
}

pub fn Day.likeliest(self, source: Source) -> Int {
  claim if @has_sound_guesses() { @certain_time(source) <= result }

  @entries.filter(entry => entry.spell.source == source).sum(entry => {
    @period.overlap(
      entry.boot.likeliest + entry.spell.from,
      entry.boot.likeliest + entry.spell.until,
    )
  })
}

// The generator may have run whenever it isn't known not to have, since a boot can come and go
// without a trace while the watcher is away.
pub fn Day.generator_at_most(self) -> Int {
  spec left =
    @period.to - @period.from - @certain_time(:grid) - @certain_time(:battery) - @dark_time()
  claim result >= 0 and result >= left

  // It's no more than that, unless the likeliest time is.
  claim result == left or result == @likeliest(:generator)

  not_ruled_out = @period.length() - @at_least(:grid) - @at_least(:battery) - @blackout()

  // Evidence that's contradictory can put a spell inside a blackout.
  max(not_ruled_out, @likeliest(:generator))
}

// How long the generator ran, in milliseconds.
pub data Hours { least: Int, likeliest: Int, most: Int }

pub spec fn Hours.are_in_order(self) -> Bool { @least <= @likeliest <= @most }

pub fn Day.generator_hours(self) -> Hours {
  claim result.least == @at_least(:generator) and result.most == @generator_at_most()
  claim if @has_sound_guesses() { result.are_in_order() }

  Hours {
    least: @at_least(:generator),
    likeliest: @likeliest(:generator),
    most: @generator_at_most(),
  }
}

// The time that no spell or blackout is likeliest to cover.
pub fn Day.unaccounted(self) -> Int {
  logged = Source.all.sum(source => @likeliest(source))
  max(@period.length() - logged - @blackout(), 0)
}

// Whether one spell ends before the other begins.
spec fn Entry.is_before(self, other: Entry) -> Bool {
  @boot.position < other.boot.position
    or (@boot.position == other.boot.position and @spell.to <= other.spell.from)
}

// Whether the spells are in order, with none twice.
spec fn are_in_turn(entries: [Entry]) -> Bool {
  every i in 0..entries.size {
    every j in i + 1..entries.size { entries[i].is_before(entries[j]) }
  }
}

// Whether its boot's readings show all of this spell.
spec fn Entry.is_shown_by(self, history: History) -> Bool {
  boot = history.boots().get(@boot.position) else return false
  boot.readings[0].uptime
      <= @spell.from
      <= @spell.to
      <= @spell.until
      <= boot.readings[boot.readings.size - 1].uptime
    and every uptime: Int {
      if @spell.from <= uptime < @spell.to {
        spells.shows(boot.readings, history.logger.longest_gap(), @spell.source, uptime)
      }
    }
}

fn entries_of(history: History, dates: [DatedBoot]) -> List<Entry> {
  claim if are_in_order(dates) { are_in_turn(result) }
  claim every entry in result { dates.has(entry.boot) and entry.is_shown_by(history) }

  var entries = List<Entry>()
  for at, boot in dates {
    invariant every entry in entries { dates[..at].has(entry.boot) and entry.is_shown_by(history) }

    found = spells.spells_of(history.boots()[boot.position].readings, history.logger.longest_gap())
    entries.append(found.map(spell => Entry { boot, spell }))
  }

  entries
}

spec fn is_blackout_of(history: History, dates: [DatedBoot], blackout: Period) -> Bool {
  if outages.dark_times(history, dates) returns all { all.has(blackout) }
}

// Returns the days on which anything is known, in order.
pub fn days_of(history: History, dates: [DatedBoot], local: Zone) -> List<Day> {
  // No day makes up a spell or a blackout, or counts one twice.
  claim every day in result {
    (if are_in_order(dates) { are_in_turn(day.entries) })
      and every entry in day.entries { dates.has(entry.boot) and entry.is_shown_by(history) }
  }

  claim every day in result {
    are_apart(day.blackouts)
      and every blackout in day.blackouts { is_blackout_of(history, dates, blackout) }
  }

  claim if every dated in dates { dated.start.has(dated.likeliest) } {
    every day in result { day.has_sound_guesses() }
  }

  var calendar = Calendar { local, furthest_look: history.look_dates.furthest else return [] }
  calendar.add_entries(entries_of(history, dates))
  calendar.add_blackouts(outages.dark_times(history, dates))
  calendar.days.values().sorted_by(day => day.date.day_number())
}

// `power` says what the house really ran on in each millisecond, and is none if it had no power.
pub spec fn time_on(source: Source?, power: fn(Int) -> Source?, from: Int, to: Int) -> Int {
  range_list(from, to).count(time => power(time) == source)
}

// Whether the dated boots could have started at these times, which are by position, and the house
// have run on `power`, given the readings and the blackouts.
pub spec fn could_have_happened(
  history: History,
  dates: [DatedBoot],
  starts: [Time],
  power: fn(Int) -> Source?,
) -> Bool {
  (all, logger) = (history.boots(), history.logger)
  starts.size == all.size
    and every dated in dates { dated.position < all.size }
    and dating.could_have_started(
      dates.map(dated => all[dated.position]),
      dates.map(dated => starts[dated.position]),
      logger.slack,
    )
    and every dated in dates {
      every source: Source {
        every uptime: Int {
          if spells.shows(all[dated.position].readings, logger.longest_gap(), source, uptime) {
            power(starts[dated.position] + uptime) == source
          }
        }
      }
    }
    and every blackout: Period {
      if is_blackout_of(history, dates, blackout) {
        every time in blackout.from..blackout.to { power(time) is none }
      }
    }
}

// Whatever really happened, the time that the generator ran on a day is inside that day's range.
pub proof fn generator_hours_hold_the_truth(
  history: History,
  local: Zone,
  starts: [Time],
  power: fn(Int) -> Source?,
) {
  claim if dating.date_boots(history.boots(), history.logger.slack) returns dates
      and could_have_happened(history, dates, starts, power)
      and days_of(history, dates, local) returns days {
    every day in days {
      if day.at_least(:generator) returns least and day.generator_at_most() returns most {
        least <= time_on(:generator, power, day.period.from, day.period.to) <= most
      }
    }
  }

  if dating.date_boots(history.boots(), history.logger.slack) returns dates
      and could_have_happened(history, dates, starts, power)
      and days_of(history, dates, local) returns days {
    prove every day in days { day.is_honest(power) } by {
      day_is_honest(day, history, dates, starts, power)
    }
  }
}

// When a day begins and ends, whether or not it's listed.
pub fn period_of(date: Date, local: Zone, furthest_look: Time?) -> Period {
  from = local.start_of_day(date).ms()

  // No date comes after the end of the year 9999.
  to = date.plus_days(1).map(next => local.start_of_day(next).ms()) else from + 86_400_000
  Period { from, to: if furthest_look is some(look) and from <= look < to { look } else { to } }
}

type Calendar { local: Zone, furthest_look: Time, days: Map<Date, Day> = Map() }

fn Calendar.date_of(self, time: Time) -> Date { @local.to_local(Moment.from_ms(time)).date }

// Returns the dates from one time to another, and adds any of those days that are missing.
fn Calendar.open_days(edit self, from: Time, to: Time) -> List<Date> {
  claim every i in 0..result.size {
    every j in i + 1..result.size { result[i] != result[j] }
  }

  claim every date, day in @days {
    (old @days).get(date) == day or (day.entries.is_empty() and day.blackouts.is_empty())
  }

  dates = @date_of(from).through(@date_of(to))
  for date in dates {
    if not @days.has(date) {
      @days[date] = Day { date, period: period_of(date, @local, @furthest_look) }
    }
  }

  dates
}

fn Calendar.add_entries(edit self, entries: [Entry]) {
  proved require @days.is_empty()
  claim every _, day in @days {
    (if are_in_turn(entries) { are_in_turn(day.entries) })
      and day.blackouts.is_empty()
      and every entry in day.entries { entries.has(entry) }
  }

  for at, entry in entries {
    invariant every _, day in @days {
      (if are_in_turn(entries) { are_in_turn(day.entries) })
        and day.blackouts.is_empty()
        and every added in day.entries { entries[..at].has(added) }
    }

    start = entry.boot.likeliest
    dates = @open_days(start + entry.spell.from, start + entry.spell.until)
    spec before = @days
    for done, date in dates {
      invariant every key, day in @days {
        before.get(key) is some(was)
          and day.blackouts == was.blackouts
          and day.entries
            == if dates[..done].has(key) { was.entries + [entry] } else { was.entries }
      }

      @days[date].entries.push(entry)
    }
  }
}

fn Calendar.add_blackouts(edit self, blackouts: [Period]) {
  proved require are_apart(blackouts) and every _, day in @days { day.blackouts.is_empty() }
  claim every date, day in @days {
    (day.entries.is_empty() or ((old @days).get(date) is some(was) and day.entries == was.entries))
      and are_apart(day.blackouts)
      and every blackout in day.blackouts { blackouts.has(blackout) }
  }

  for at, blackout in blackouts {
    invariant every date, day in @days {
      (day.entries.is_empty()
          or ((old @days).get(date) is some(was) and day.entries == was.entries))
        and are_apart(day.blackouts)
        and every added in day.blackouts { blackouts[..at].has(added) }
    }

    dates = @open_days(blackout.from, blackout.to)
    spec before = @days
    for done, date in dates {
      invariant every key, day in @days {
        before.get(key) is some(was)
          and day.entries == was.entries
          and day.blackouts
            == if dates[..done].has(key) { was.blackouts + [blackout] } else { was.blackouts }
      }

      @days[date].blackouts.push(blackout)
    }
  }
}

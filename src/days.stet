// Adds up each day's hours.
import time { Date }
import zone { Zone }
import ./dating { DatedBoot }
import ./evidence { Range, Time }
import ./history { History }
import ./readings { Source }
import ./spells { Spell }

// From `from` up to `to`, in milliseconds since 1970.
pub data Period { from: Time, to: Time }

fn Period.length(self) -> Int { @to - @from }

spec fn shared_time(period: Period, from: Int, to: Int) -> Int {
  max(min(period.to, to) - max(period.from, from), 0)
}

fn Period.overlap(self, from: Time, to: Time) -> Int {
  claim result == shared_time(self, from, to)

  max(min(@to, to) - max(@from, from), 0)
}

// How much of a spell is in this period wherever in its range the boot started.
fn Period.certain_overlap(self, spell: Spell, start: Range) -> Int {
  claim every truth: Int {
    if start.has(truth) {
      result <= shared_time(self, truth + spell.from, truth + spell.to)
    }
  }

  claim any truth in [start.earliest, start.latest] {
    result == shared_time(self, truth + spell.from, truth + spell.to)
  }

  min(
    @overlap(start.earliest + spell.from, start.earliest + spell.to),
    @overlap(start.latest + spell.from, start.latest + spell.to),
  )
}

pub data Entry { boot: DatedBoot, spell: Spell }

// Lengths of time are in milliseconds.
pub type Day {
  pub readonly date: Date,
  pub readonly period: Period,             // It stops at the last look, if that was on this day.
  pub readonly entries: List<Entry> = [],  // the spells that are likeliest to be on this day
  pub readonly blackout: Int = 0,
  pub readonly generator_at_least: Int = 0,
  certainly_on_others: Int = 0,
}

pub fn Day.likeliest(self, source: Source) -> Int {
  @entries.filter(entry => entry.spell.source == source).sum(entry => {
    @period.overlap(
      entry.boot.likeliest + entry.spell.from,
      entry.boot.likeliest + entry.spell.until,
    )
  })
}

// The generator may have run whenever it isn't known not to have, since a boot can come and go
// without a trace while the watcher is away.
pub fn Day.generator_at_most(self) -> Int {
  not_ruled_out = @period.length() - @certainly_on_others - @blackout

  // Evidence that's contradictory can put a spell inside a blackout.
  max(not_ruled_out, @likeliest(:generator))
}

// The time that no spell or blackout is likeliest to cover.
pub fn Day.unaccounted(self) -> Int {
  logged = Source.all.sum(source => @likeliest(source))
  max(@period.length() - logged - @blackout, 0)
}

// Returns the days on which anything is known, in order.
pub fn days_of(history: History, dates: [DatedBoot], local: Zone) -> List<Day> {
  var calendar = Calendar { local, last_look: history.last_look else return [] }
  for boot in dates {
    all = history.boots[boot.position].readings
    for spell in spells.spells_of(all, history.logger.longest_gap()) {
      calendar.each_day(boot.likeliest + spell.from, boot.likeliest + spell.until, (edit day) => {
        day.entries.push(Entry { boot, spell })
        certain = day.period.certain_overlap(spell, boot.start)
        match spell.source {
          :generator => day.generator_at_least += certain
          :grid | :battery => day.certainly_on_others += certain
        }
      })
    }
  }

  for blackout in history.blackouts {
    calendar.each_day(blackout.earliest, blackout.latest, (edit day) => {
      day.blackout += day.period.overlap(blackout.earliest, blackout.latest)
    })
  }

  calendar.days.values().sorted_by(day => day.date.day_number())
}

type Calendar { local: Zone, last_look: Time, days: Map<Date, Day> = Map() }

fn Calendar.date_of(self, time: Time) -> Date { @local.to_local(Moment.from_ms(time)).date }

fn Calendar.period_of(self, date: Date) -> Period {
  from = @local.start_of_day(date).ms()
  to = @local.start_of_day(date.plus_days(1) else panic("a day in the year 9999")).ms()
  Period { from, to: if from <= @last_look < to { @last_look } else { to } }
}

// Visits each day from one time to another.
fn Calendar.each_day(edit self, from: Time, to: Time, visit: fn(edit Day)) {
  for date in @date_of(from).through(@date_of(to)) {
    if not @days.has(date) { @days[date] = Day { date, period: @period_of(date) } }
    visit(edit @days[date])
  }
}

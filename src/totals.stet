// Adds up the generator's hours from one date to another.
part proofs/totals

import time { Date }
import zone { Zone }
import ./dating { DatedBoot }
import ./days { Hours, time_on }
import ./evidence { Time }
import ./history { History }
import ./periods { Period }
import ./readings { Source }

// Both dates are included.
pub fn between(
  first: Date,
  last: Date,
  history: History,
  dates: [DatedBoot],
  local: Zone,
) -> Hours {
  require first <= last
  proved require every dated in dates { dated.start.has(dated.likeliest) }
  claim result.are_in_order()

  listed = listed_between(first, last, days.days_of(history, dates, local))
  add_up(listed, period_between(first, last, history, local))
}

fn period_between(first: Date, last: Date, history: History, local: Zone) -> Period {
  Period {
    from: days.period_of(first, local, history.look_dates.furthest).from,
    to: days.period_of(last, local, history.look_dates.furthest).to,
  }
}

// A day that the diary lists.
data Listed { period: Period, hours: Hours }

fn listed_between(first: Date, last: Date, all: [days.Day]) -> List<Listed> {
  claim every listed in result {
    any day in all {
      listed.period == day.period and listed.hours == day.generator_hours()
    }
  }

  all
    .filter(day => first <= day.date <= last)
    .map(day => Listed { period: day.period, hours: day.generator_hours() })
}

// Whether they're in order between these two times, and none overlaps the next.
spec fn are_within(listed: [Listed], from: Int, to: Int) -> Bool {
  last = listed.last() else return from <= to
  last.period.to <= to and are_within(listed[..listed.size - 1], from, last.period.from)
}

spec fn least_of(listed: [Listed]) -> Int { listed.sum(day => day.hours.least) }

spec fn ruled_out(listed: [Listed]) -> Int {
  listed.sum(day => day.period.to - day.period.from - day.hours.most)
}

// The generator may have run at any time in `whole` that none of these days covers.
fn add_up(listed: [Listed], whole: Period) -> Hours {
  claim result.least == least_of(listed)
  claim result.likeliest == listed.sum(day => day.hours.likeliest)
  claim result.most == whole.to - whole.from - ruled_out(listed)
  claim if every day in listed { day.hours.are_in_order() } { result.are_in_order() }
  claim are_within(listed, whole.from, whole.to)

  var total = Hours { least: 0, likeliest: 0, most: 0 }, reached = whole.from
  for at, day in listed {
    invariant if every known in listed { known.hours.are_in_order() } { total.are_in_order() }
    invariant every to: Int {
      if reached <= to { are_within(listed[..at], whole.from, to) }
    }

    total.least += day.hours.least
    total.likeliest += day.hours.likeliest
    total.most += unlisted_time(reached, day.period.from) + day.hours.most
    reached = day.period.to
  }

  total.most += unlisted_time(reached, whole.to)
  total
}

fn unlisted_time(from: Time, to: Time) -> Int {
  require from <= to  // The days are in order, and none overlaps the next.

  to - from
}

// Whether the time that the generator really ran in this period is inside this range.
spec fn is_true(hours: Hours, period: Period, power: fn(Int) -> Source?) -> Bool {
  hours.least <= time_on(:generator, power, period.from, period.to) <= hours.most
}

// Whatever really happened, the time that the generator ran is inside a total's range, whether or
// not the diary lists all its days.
pub proof fn totals_hold_the_truth(
  first: Date,
  last: Date,
  history: History,
  local: Zone,
  starts: [Time],
  power: fn(Int) -> Source?,
) {
  require first <= last
  claim if dating.date_boots(history.boots(), history.logger.slack) returns dates
      and days.could_have_happened(history, dates, starts, power)
      and between(first, last, history, dates, local) returns total
      and period_between(first, last, history, local) returns whole {
    is_true(total, whole, power)
  }

  days.generator_hours_hold_the_truth(history, local, starts, power)
  if dating.date_boots(history.boots(), history.logger.slack) returns dates
      and days.could_have_happened(history, dates, starts, power)
      and days.days_of(history, dates, local) returns all
      and listed_between(first, last, all) returns listed
      and period_between(first, last, history, local) returns whole {
    sum_is_true(listed, whole, power)
  }
}

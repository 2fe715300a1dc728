// Adds up the generator's hours from one date to another.
import time { Date }
import zone { Zone }
import ./dating { DatedBoot }
import ./days { Day, Hours, Period }
import ./evidence { Time }
import ./history { History }

// Both dates are included.
pub fn between(
  first: Date,
  last: Date,
  history: History,
  dates: [DatedBoot],
  local: Zone,
) -> Hours {
  require first <= last
  proved require every dated in dates { dated.start.has(dated.likeliest) }
  claim result.are_in_order()

  whole = Period {
    from: days.period_of(first, local, history.furthest_look).from,
    to: days.period_of(last, local, history.furthest_look).to,
  }

  add_up(days.days_of(history, dates, local).filter(day => first <= day.date <= last), whole)
}

// The generator may have run at any time in `whole` that none of these days covers.
fn add_up(listed: [Day], whole: Period) -> Hours {
  claim if every day in listed { day.has_sound_guesses() } { result.are_in_order() }

  var total = Hours { least: 0, likeliest: 0, most: 0 }, reached = whole.from
  for day in listed {
    invariant if every known in listed { known.has_sound_guesses() } { total.are_in_order() }

    hours = day.generator_hours()
    total.least += hours.least
    total.likeliest += hours.likeliest
    total.most += unlisted_time(reached, day.period.from) + hours.most
    reached = day.period.to
  }

  total.most += unlisted_time(reached, whole.to)
  total
}

fn unlisted_time(from: Time, to: Time) -> Int {
  require from <= to  // The days are in order, and none overlaps the next.

  to - from
}

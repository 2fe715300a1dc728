// Adds up the generator's hours from one date to another.
import time { Date }
import zone { Zone }
import ./dating { DatedBoot }
import ./days { Day, Hours, Period }
import ./history { History }

// Both dates are included.
pub fn between(
  first: Date,
  last: Date,
  history: History,
  dates: [DatedBoot],
  local: Zone,
) -> Hours {
  require first <= last

  whole = Period {
    from: days.period_of(first, local, history.furthest_look).from,
    to: days.period_of(last, local, history.furthest_look).to,
  }

  add_up(days.days_of(history, dates, local).filter(day => first <= day.date <= last), whole)
}

// The generator may have run at any time in `whole` that none of these days covers.
fn add_up(listed: [Day], whole: Period) -> Hours {
  var total = Hours { least: 0, likeliest: 0, most: 0 }, covered = 0
  for day in listed {
    hours = day.generator_hours()
    total.least += hours.least
    total.likeliest += hours.likeliest
    total.most += hours.most
    covered += day.period.length()
  }

  total.most += whole.length() - covered
  total
}

import ./boots { Logger }
import ./fixtures { dated_boots, lagos, lagos_rule, london_rule, look_at_log, monday, zone_of }
import ./looks { Look }
import ./household { Habits }

const hour = 3_600_000

fn date(text: Str) -> Date { Date.parse(text) else panic("it's a valid date") }

fn History.total(self, first: Date, last: Date, local: Zone) -> Hours {
  between(first, last, self, dated_boots(self), local)
}

// The least, the likeliest and the most, in hours.
fn History.hours(self, first: Str, last: Str, rule: Str = lagos_rule) -> (Int, Int, Int) {
  Hours { least, likeliest, most } = @total(date(first), date(last), zone_of(rule))
  expect [least, likeliest, most].all(length => length % hour == 0)
  (least / hour, likeliest / hour, most / hour)
}

// The watcher sees an hour of generator and one of grid from 10:00 on Monday, is away on Tuesday,
// and sees the same on Wednesday. Its last look is at 13:00.
fn monday_and_wednesday() -> History {
  var history = History(Logger { interval: hour, slack: 0 }), text = ""
  for start in [10, 58] {
    for step, source in ["generator", "generator", "grid", "grid"] {
      look_at_log(edit history, monday + (start + step) * 1h, text)
      text = "{if step == 0 { "" } else { text[..] }}{step * 3600},{source},{start}\n"
      look_at_log(edit history, monday + (start + step) * 1h, text)
    }

    history.add(Look.blind(monday.ms() + (start + 3) * hour))
  }

  history
}

test "the days from one date to the other are added, and no others" {
  history = monday_and_wednesday()
  expect history.hours("2027-03-01", "2027-03-01") == (1, 2, 23)
  expect history.hours("2027-03-03", "2027-03-03") == (1, 2, 12)
  expect history.hours("2027-03-01", "2027-03-03") == (2, 4, 23 + 24 + 12)
}

test "the generator may have run for all of a day that isn't listed" {
  history = monday_and_wednesday()
  for day in ["2027-02-28", "2027-03-02", "2027-03-04"] {
    expect history.hours(day, day) == (0, 0, 24)
  }

  expect history.hours("2027-02-27", "2027-03-02") == (1, 2, 48 + 23 + 24)
}

test "a total that goes past the last look's day allows for the rest of that day too" {
  expect monday_and_wednesday().hours("2027-03-03", "2027-03-04") == (1, 2, 12 + 11 + 24)
}

test "a total stops at the last look, even if that day isn't listed" {
  var history = History(Logger {})
  expect history.hours("2027-03-01", "2027-03-02") == (0, 0, 48)
  look_at_log(edit history, monday + 30h, "")
  expect history.hours("2027-03-01", "2027-03-02") == (0, 0, 30)
}

test "a day on which the clocks change isn't 24 hours long" {
  (day, length) = each(("2027-03-28", 23), ("2027-10-31", 25))
  expect History(Logger {}).hours(day, day, london_rule) == (0, 0, length)
}

test "a total can reach the first and the last dates that there are" {
  (rule, history) = (each(lagos_rule, "UTC0", "EST5"), History(Logger {}))
  for day in ["0000-01-01", "9999-12-31"] { expect history.hours(day, day, rule) == (0, 0, 24) }
  expect monday_and_wednesday().hours("0000-01-01", "9999-12-31", rule)
    == (2, 4, 3_652_425 * 24 - 2)
}

test "the generator's true hours are in every total's range" (seed: u32, habits: Habits) {
  for number in 0..5 {
    played = household.play(Int(seed) * 5 + number, habits)
    last_look = played.history.look_dates.last else panic("every household has a look")
    lead = habits.pace.interval * number / 5
    for (first, last) in [(0, 0), (0, 1), (1, 1), (1, 2), (2, 4), (3, 9), (-3, 40)] {
      (from, end) = (monday.ms() + first * 24 * hour, monday.ms() + (last + 1) * 24 * hour)
      to = if end - 24 * hour <= last_look < end { last_look } else { end }
      total = played.history.total(from_monday(first), from_monday(last), lagos())
      expect total.least <= household.generator_time(played.boots, from, to, lead) <= total.most
      expect total.least <= total.likeliest <= total.most <= to - from
    }
  }
}

fn from_monday(count: Int) -> Date {
  Date.from_day_number(date("2027-03-01").day_number() + count)
}

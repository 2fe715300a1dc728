import ./boots { Logger }
import ./fixtures { dated_boots, lagos, look_at_log, tuesday }
import ./household { Habits, Pace, Twists }

const minute = 60_000

// The generator's least, likeliest and most minutes on each day.
fn History.generator_minutes(self) -> List<(Int, Int, Int)> {
  days_of(self, dated_boots(self), lagos()).map(
    day => (
      day.at_least(:generator) / minute,
      day.likeliest(:generator) / minute,
      day.generator_at_most() / minute,
    )
  )
}

test "a spell that crosses midnight is split, and a blackout isn't generator time" {
  var history = History(Logger { interval: 30 * minute, slack: 0 })
  var text = ""
  for step in 0..=3 {
    look_at_log(edit history, tuesday + (step - 1) * 30m, text)
    text.add("{step * 1800},generator\n")
    look_at_log(edit history, tuesday + (step - 1) * 30m, text)
  }

  look_at_log(edit history, tuesday + 10h, text)

  // Nothing is known of the first day until 23:30. The second has 45 minutes of doubt at each end
  // of its blackout.
  expect history.generator_minutes() == [(30, 30, 1440), (60, 60, 150)]
}

test "a spell that may be on either day is certain on neither" {
  var history = History(Logger { interval: 30 * minute, slack: 0 })
  look_at_log(edit history, tuesday - 2h, "0,grid\n")
  look_at_log(edit history, tuesday + 2h, "0,generator\n1800,generator\n")
  expect history.generator_minutes() == [(0, 15, 1440), (0, 15, 120)]
}

test "the generator's true hours are in each day's range" (seed: u32, habits: Habits) {
  for number in 0..20 {
    played = household.play(Int(seed) * 20 + number, habits)
    for day in days_of(played.history, dated_boots(played.history), Zone.new_utc()) {
      lead = habits.pace.interval * number / 20
      truth = household.generator_time(played.boots, day.period.from, day.period.to, lead)
      expect day.at_least(:generator) <= truth <= day.generator_at_most()
      expect day.at_least(:generator) <= day.likeliest(:generator)
    }
  }
}

test "the house never had power during a blackout" (seed: u32, habits: Habits) {
  for number in 0..20 {
    played = household.play(Int(seed) * 20 + number, habits)
    for blackout in played.history.blackouts() {
      expect played.boots.all(boot => boot.end <= blackout.from or blackout.to <= boot.start)
    }
  }
}

test "a time between two readings of one boot is never in a blackout" (seed: u32, habits: Habits) {
  for number in 0..20 {
    played = household.play(Int(seed) * 20 + number, habits, Twists { lapse: :skipping })

    // Nothing says which boot these are from.
    if not played.history.out_of_turn.is_empty() { continue }

    for boot in played.boots {
      first = boot.start + (boot.seen.keys().min() else continue)
      last = boot.start + (boot.seen.keys().max() else continue)
      expect played.history.blackouts().all(dark => last <= dark.from or dark.to <= first)
    }
  }
}

// A range of 0 to 24 hours would be honest too, so this shows that no spell or blackout is missed.
test "a watcher that's always there only doubts the edges of boots and spells" (
  seed: u32,
  pace: Pace,
) {
  habits = Habits { has_unique_lines: true, is_always_watching: true, pace }
  for number in 0..20 {
    played = household.play(Int(seed) * 20 + number, habits)
    days = days_of(played.history, dated_boots(played.history), lagos())
    first = played.boots[0].start + played.boots[0].readings[0].uptime
    var doubt = max(first - days[0].period.from, 0)
    for boot in played.boots {
      switches = boot.readings.chunks_by(reading => reading.source).size - 1
      doubt += (3 + switches) * pace.interval + 16_000
    }

    // Each midnight can cut a spell whose start is only known to within some seconds.
    expect days.sum(day => day.generator_at_most() - day.at_least(:generator))
      <= doubt + days.size * 11_100
    for at in 1..days.size { expect days[at].period.from == days[at - 1].period.to }
  }
}

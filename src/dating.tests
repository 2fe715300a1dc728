import ./evidence { Evidence }
import ./fixtures { dated_boots }
import ./household { Habits, Household, Pace, TrueBoot, Twists }
import ./readings { Reading }

// Each generated seed plays this many households.
const households = 20

fn could_be(boot: Boot, dated: DatedBoot, truth: TrueBoot) -> Bool {
  dated.start.earliest <= truth.start <= dated.start.latest
    and boot.readings.all(reading => truth.readings.has(reading) and truth.seen.has(reading.uptime))
}

// Whether the boots match true ones in order, with no reading used twice.
fn is_truthful(played: Household) -> Bool {
  all = played.history.boots()
  dates = dated_boots(played.history)
  var next = 0
  for dated in dates {
    boot = all[dated.position]
    if Set.of(boot.readings.map(reading => reading.uptime)).size < boot.readings.size {
      return false
    }

    can_continue = boot.may_continue and all[dated.position - 1].last_uptime() < boot.first_uptime()
    from = if can_continue { next - 1 } else { next }
    next = from
      + 1
      + (played.boots[from..].find_where(truth => could_be(boot, dated, truth)) else return false)
  }

  dates.size == all.size and not all.any(boot => boot.evidence.is_contradictory())
}

test "every true time is in its range" (seed: u32, habits: Habits) {
  for number in 0..households {
    expect is_truthful(household.play(Int(seed) * households + number, habits))
  }
}

test "every true time is in its range, however long the watcher first had the wrong folder" (
  seed: u32,
  habits: Habits,
  wrong_looks: u8,
) {
  for number in 0..households {
    played = household.play(Int(seed) * households + number, habits, Twists { wrong_looks })
    expect is_truthful(played) and played.history.times_held_up() == 0
  }
}

test "every line that was seen is in the history, if no two are the same" (
  seed: u32,
  drawn: Habits,
) {
  habits = Habits { ..drawn, has_unique_lines: true }
  for number in 0..households {
    played = household.play(Int(seed) * households + number, habits)
    expect played.history.boots().sum(boot => boot.readings.size) + played.history.out_of_turn.size
      == played.boots.sum(boot => boot.seen.size)
    expect habits.has_unreadable_files or played.history.out_of_turn.is_empty()
  }
}

test "a watcher that's always there has every boot, to within seconds" (
  seed: u32,
  is_unique: Bool,
  pace: Pace,
) {
  habits = Habits { has_unique_lines: is_unique, is_always_watching: true, pace }
  for number in 0..households {
    played = household.play(Int(seed) * households + number, habits)
    all = played.history.boots()
    noticeable = played.boots.map(boot => copy boot.readings[..boot.noticeable])
    expect all.map(boot => boot.readings) == noticeable.filter(written => not written.is_empty())
    for dated in dated_boots(played.history) {
      // The very first line gives no earliest time.
      expect if dated.position == 0 and all[0].readings.size == 1 {
        dated.start.is_open_ended()
      } else {
        dated.start.latest - dated.start.earliest <= 11_100
      }
    }
  }
}

test "a watcher that's always there doesn't need true times on the files" (
  seed: u32,
  is_unique: Bool,
  pace: Pace,
) {
  habits = Habits { has_unique_lines: is_unique, is_always_watching: true, pace }
  for number in 0..households {
    played =
      household.play(Int(seed) * households + number, habits, Twists { file_times: :by_logger })
    expect is_truthful(played)
    if is_unique {
      expect played.history.boots().map(boot => boot.readings)
        == played.boots.map(boot => boot.readings)
    }
  }
}

test "a stray file that can't be read changes no boot and no range" (seed: u32, habits: Habits) {
  stray: Text = each("a note", "notes")  // before the logger's files, and after them
  expect found_in(household.play(seed, habits, Twists { strays: [stray] }))
    == found_in(household.play(seed, habits))
}

fn found_in(played: Household) -> List<(List<Reading>, Evidence, Bool)> {
  played.history.boots().map(boot => (boot.readings, boot.evidence, boot.may_continue))
}

fn is_inside(inner: Range, outer: Range) -> Bool {
  outer.earliest <= inner.earliest and inner.latest <= outer.latest
}

test "no look ever widens the range of a boot's start" (seed: u32, habits: Habits) {
  var before = List<(Range, Bool)>()
  _ = household.play_look_by_look(seed, habits, Twists {}, history => {
    now = dated_boots(history).map(dated => dated.start)
    for at, (start, may_continue) in before {
      // A boot keeps its position, unless it's joined to one before it.
      candidates = if may_continue { now.first_items(at + 1) } else { now[at..at + 1] }
      expect candidates.any(range => is_inside(range, start))
    }

    before = List.filled_by(now.size, at => (now[at], history.boots()[at].may_continue))
  })
}

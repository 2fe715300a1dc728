import ./boots { Logger }
import ./looks { Look }
import ./fixtures {
  csv_and_diary, dated_boots, lagos, look_at, look_at_log, quiet_look, tuesday, watch_log_at,
}
import ./household { Habits, Household, Twists }
import ./presence { Start }
import ./printed
import ./readings

// Watches a boot write a line every half hour.
fn History.watch(edit self, start: Duration, before: Str, sources: [Str]) -> Text {
  var contents = ""
  for step, source in sources {
    next = contents + "{step * 1800},{source}\n"
    watch_log_at(edit self, start + step * 30m, if step == 0 { before } else { contents[..] }, next)
    contents = next
  }

  contents
}

fn History.in_lagos(self) -> Text { text(self, lagos()) }

test "the diary lays out two days, with a blackout and an absence" {
  var history = History(Logger { interval: 1_800_000 })
  first =
    history.watch(tuesday - 1h, "", ["grid", "generator", "generator", "generator", "generator"])
  _ = history.watch(tuesday + 6h, first, ["battery", "battery", "grid"])
  look_at_log(edit history, tuesday + 12h, "0,generator\n1800,generator\n3600,generator\n")
  expect history.in_lagos() == """
    Power diary, up to 2027-03-02 12:00:00 WAT

    Monday 2027-03-01
      Generator 0h30m (at least 0h29m, at most 24h00m)
      Grid 0h30m, battery 0h00m, no power 0h00m, no record 23h00m
        grid       22:59:59 to 23:29:59      -5s/+6s  boot 1
        generator  23:29:59 to Tue 00:59:59  -5s/+6s  boot 1

    Tuesday 2027-03-02
      Generator 2h00m (at least 1h59m, at most 8h01m)
      Grid 0h00m, battery 1h00m, no power 3h30m, no record 5h30m
        generator  Mon 23:29:59 to 00:59:59  -5s/+6s        boot 1
        battery    05:59:59 to 06:59:59      -5s/+6s        boot 2
        grid       06:59:59 to 06:59:59      -5s/+6s        boot 2
        generator  09:00:00 to 10:00:00      -2h01m/+2h01m  boot 3

    On a day that isn't listed, the generator may have run for any time.

    Boots
      boot  readings  started              error
      1     5         2027-03-01 22:59:59  -5s/+6s
      2     3         2027-03-02 05:59:59  -5s/+6s
      3     3         2027-03-02 09:00:00  -2h01m/+2h01m

    """
}

test "trouble is reported at the top, and beside its boot" {
  var history = History(Logger {})
  look_at_log(edit history, tuesday + 1h, "seconds,source\n0,grid\n")
  look_at_log(edit history, tuesday + 2h - 1s, "seconds,source\n0,grid\n")

  // Each of these seems punctual, but they can't all have been written in one second.
  look_at_log(edit history, tuesday + 2h, "0,battery\n")
  look_at_log(edit history, tuesday + 2h, "0,battery\n60,battery\n")
  look_at_log(edit history, tuesday + 2h, "0,battery\n60,battery\n600,battery\n")
  look_at_log(edit history, tuesday + 2h + 59s, "0,battery\n60,battery\n600,battery\n")

  // Nor can a boot that's this old have come after them.
  look_at_log(edit history, tuesday + 2h + 1m, "9000,grid\n")
  expect history.in_lagos() == """
    Power diary, up to 2027-03-02 02:01:00 WAT
    ! The evidence disagrees about 2 boots. See the list at the end.
    ! 1 gap between readings exceeded --interval, and counted as no record.
    ! 1 line wasn't in the form SECONDS,SOURCE.

    Tuesday 2027-03-02
      Generator 0h00m (at least 0h00m, at most 1h12m)
      Grid 0h00m, battery 0h01m, no power 0h48m, no record 1h12m
        grid     01:00:05 to 01:00:05  -?/+0s      boot 1
        battery  01:50:00 to 01:51:00  -5s/+0h11m  boot 2
        battery  02:00:00 to 02:00:00  -5s/+0h11m  boot 2

    On a day that isn't listed, the generator may have run for any time.

    Boots
      boot  readings  started              error
      1     1         2027-03-02 01:00:05  -?/+0s
      2     3         2027-03-02 01:50:00  -5s/+0h11m  arrivals disagree, so this may be wrong
      3     1                                          doesn't fit with the others, so left out

    """
}

test "a spell's ends are given by date if a weekday could mean another week's" {
  var history = History(Logger { interval: 1_800_000 })
  _ = history.watch(tuesday + 1h, "", List.filled(7 * 48 + 1, "grid"))
  shown = history.in_lagos()
  expect shown.contains("grid  00:59:59 to 2027-03-09 00:59:59 ")
  expect shown.contains("grid  Tue 00:59:59 to Tue 00:59:59 ")  // as the days between have it
  expect shown.contains("grid  2027-03-02 00:59:59 to 00:59:59 ")
}

test "every range that's printed holds the truth" (seed: u32, habits: Habits) {
  for number in 0..5 {
    expect_truthful(household.play(Int(seed) * 5 + number, habits))
  }
}

fn expect_truthful(played: Household) {
  (csv, diary) = csv_and_diary(played.history)
  printed.expect_truthful(csv, diary, played.boots, played.history.logger.interval)
}

// A delay leaves no trace if its lines look like old ones, or their file couldn't be read.
test "every range and every day's hours hold the truth, though lines are held up" (
  seed: u32,
  drawn: Habits,
) {
  habits = Habits { ..drawn, has_unique_lines: true, has_unreadable_files: false }
  for number in 0..5 {
    expect_truthful(household.play(Int(seed) * 5 + number, habits, Twists { lapse: :holding }))
  }
}

table Stamp | seconds: Int {
  zero      | 0
  minute    | 60
  two       | 120
  hour      | 3600
  last      | 0xffff_ffff
}

type FileNumber = Int where 0 <= it <= 2

type Step =
  | add_line(FileNumber, Stamp, readings.Source)
  | cut(FileNumber, u8)
  | look(after_seconds: i16, is_blind: Bool)
  | lose_power(for_seconds: i16)

test "whatever the files and the clock do, there's a diary with sane hours" (steps: List<Step>) {
  expect_sane_hours(steps)
}

test "the boot after one that can't be placed may be dated before the one before it" {
  expect_sane_hours([
    :look(0, false),
    :add_line(1, :last, :battery),
    :look(3708, true),
    :add_line(1, :hour, :grid),
    :add_line(1, :two, :grid),
    :add_line(0, :hour, :generator),
    :look(2, false),
    :add_line(0, :hour, :grid),
  ])
}

fn expect_sane_hours(steps: [Step]) {
  var history = History(Logger { same_power: :yes })
  var files = ["", "", ""].map(empty => copy empty), now = tuesday.ms()
  for step in steps + [:look(1, false)] {
    match step {
      :add_line(file, stamp, source) => files[file].add("{stamp.seconds},{source}\n")
      :cut(file, size) => files[file].truncate(size)
      :look(seconds, is_blind) => {
        now += Int(seconds) * 1000
        changes = [0, 1, 2].filter_map(at => history.card.change_to("{at}", files[at], now))
        look = Look {
          began: now,
          ended: now,
          changes,
          sight: if is_blind { :no_file } else { :all_but([]) },
        }

        history.add(look)
        history.set_following(look)
      }
      :lose_power(seconds) => {
        now += Int(seconds) * 1000
        history.add_start(Start { machine: now, watcher: now })
      }
    }
  }

  expect history.in_lagos()
    .starts_with("Power diary, up to {zone.format("%F %T", Moment.from_ms(now) + 1h)}")
  for day in days.days_of(history, dated_boots(history), Zone.new_utc()) {
    expect 0 <= day.at_least(:generator) <= day.generator_at_most() <= 24 * 60 * minute
  }
}

test "a run with a date in the past doesn't black out the days before it, or go unreported" {
  var history = History(Logger {})
  look_at_log(edit history, tuesday, "")
  look_at_log(edit history, tuesday + 10h, "0,generator\n")

  // The machine starts two days behind, and goes down before it learns the date.
  look_at_log(edit history, tuesday - 48h, "0,grid\n")
  look_at_log(edit history, tuesday + 12h, "0,grid\n")
  expect history.blackouts() == []
  expect history.in_lagos()
    .contains("! The watcher's date went back from 2027-03-02 10:00:00 to 2027-02-28 00:00:00")
}

test "a date that goes back is reported, and takes back just the blackout that it's inside" (
  steps: List<(i8, Bool)>,  // the hours until each look, and whether it finds a new boot
) {
  var history = History(Logger {}), now = tuesday, furthest = tuesday, contents = "0,grid\n"
  look_at_log(edit history, now, contents)
  for number, (hours, is_new) in steps {
    now += Int(hours) * 1h
    standing = without_any_at(history.blackouts(), now)
    if is_new { contents = "0,grid,{number}\n" }
    look_at_log(edit history, now, contents)

    // A blackout that goes on also takes in the margin that it had left at its end.
    until = furthest.ms() - 2 * minute
    expect dark_time(history.blackouts(), until) == dark_time(standing, until)
    furthest = max(furthest, now)
  }

  expect history.in_lagos().contains("date went back") == steps.any(((hours, _)) => hours < 0)
  for day in days.days_of(history, dated_boots(history), lagos()) {
    expect day.period.to >= min(day.period.from + 24 * 60 * minute, furthest.ms())
  }
}

test "an outage stands just until a later look is dated inside it" (
  steps: List<(i8, Bool, Bool)>,  // the hours until each, and whether it has a start and a look
) {
  var history = History(Logger {}), now = tuesday
  for (hours, has_start, has_look) in [(i8(0), false, true)] + steps {
    now += Int(hours) * 1h
    if has_start {
      history.add_start(Start { machine: now.ms(), watcher: now.ms() })
    }

    if has_look {
      standing = without_any_at(history.presence.outages, now)
      look_at_log(edit history, now, "0,grid\n")
      history.set_following(quiet_look(now))
      expect history.presence.outages == standing
    }
  }
}

fn without_any_at(all: [Period], time: Duration) -> List<Period> {
  all.filter(period => not (period.from <= time.ms() < period.to))
}

fn dark_time(blackouts: [Period], until: Int) -> Int {
  blackouts.sum(blackout => max(min(Int(blackout.to), until) - blackout.from, 0))
}

test "only files with readings are warned of, and their names can't break the line" {
  var history = History(Logger {})
  for name in ["LOG1", "LOG2", "notes", "x\ny"] {
    expect not history.in_lagos().contains("--files")
    look_at(
      edit history,
      tuesday,
      [(name, if name == "notes" { "hello\n" } else { "0,grid\n" })],
      modified: 0s,
    )
  }

  expect history.in_lagos().contains("both \"LOG1\" and \"x\u{fffd}y\".")
}

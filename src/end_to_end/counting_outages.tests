// Which outages are no power under --same-power.
import random
import server/scenarios {
  HostProcess, main_host, move_clock, power_loss, read_file, run_command, start_command, wait,
  write_file,
}
import ../household { Habits, Story, TrueBoot }
import ../journal
import ../main { switch_on, with_tool }
import ../printed
import ./helpers/commands {
  diary_after, has_all, look_once, outage_rows, printed_diary, printed_readings, readings_command,
  same_power, stop, stop_and_read_diary, warnings, watch_command,
}
import ./helpers/logger { log, run_logger, set_folder_readable, write_log_file }
import ./helpers/machine {
  Mishap, cut_power, power_fails, run_for_an_hour, saved_outages, start_up, wait_until,
  watch_the_grid,
}
import ./helpers/stories { play_in_time }

with scenarios

fn expect_the_morning_counted(shown: Str) {
  expect has_all(shown, [
    "Generator 1h00m (at least 0h59m, at most 1h04m)",
    "no power 1h58m, no record 0h03m",
  ])
  expect shown.contains("boot 1\n    no power  10:00:35 to 11:58:10  machine off\n    generator  ")
  expect outage_rows(shown).size == 1 and warnings(shown) == []
}

fn expect_nothing_counted(shown: Str) {
  expect has_all(shown, ["no power 0h00m", "at most 3h02m"]) and outage_rows(shown) == []
}

fn expect_no_record_and_no_warning(shown: Str) {
  expect_nothing_counted(shown)
  expect warnings(shown) == []
}

const logger_ran_once = "! The logger ran while the watcher's machine was off 1 time, so that time isn't counted as no power."

// The generator starts at 12:00, and the machine with a date in 2020. Returns the watcher.
fn start_up_in_2020() -> HostProcess {
  run_logger(12h, :generator, 0, 0)
  wait_until(12h + 10.1s)
  switch_on()
  wait_until(12h + 45s)
  move_clock(0s - seven_years)
  start_command(watch_command)
}

const seven_years = 7 * 365 * 24h

// Leaves the journal as a watcher would have saved it before there were notes, apart from its
// failed looks. Those have a `logger`, and rule out blackouts.
fn remove_notes() {
  looks = (read_file("out/journal") else "").lines()
    .filter(line => not line.contains(`"note"`) or line.contains(`"logger"`))
  write_file("out/journal", looks.join("\n") + "\n")
}

type Happening =
  | write(name: Text, text: Text, modified: Int)
  | switch_on(date_error: Duration)
  | start_watcher
  | set_date(by: Duration)
  | stop_watcher
  | lose_folder
  | lose_power

// One run of a machine that has power while this boot does. It keeps to README.md's limits, so the
// watcher starts before the power goes, and has a look by the right date.
fn run_of_machine(power: TrueBoot, edit rng: random.Rng) -> List<(Int, Happening)> {
  room = power.end - power.start - 3000
  machine = power.start + rng.below(min(room / 3, 120_000))
  watcher = machine + rng.below(min(room / 3, if rng.chance(0.8) { 60_000 } else { 600_000 }))
  date_set = rng.between(machine, power.start + room)
  error = rng.choice([0s, 0s, 61s, 0s - 61s, 0s - 3h, 400 * 24h]) else 0s
  var run: List<(Int, Happening)> = [
    (machine, :switch_on(error)),
    (watcher, :start_watcher),
    (date_set, :set_date(0s - error)),
    (power.end, :lose_power),
  ]

  if rng.chance(0.2) {
    mishap: Happening = if rng.chance(0.5) { :stop_watcher } else { :lose_folder }
    run.push((rng.between(max(watcher, date_set) + 500, power.end - 1500), mishap))
  }

  run
}

// Plays the story's logger, and a machine whose power comes and goes with these boots.
fn play_with_outages(story: Story, machine_power: [TrueBoot], take rng: random.Rng) {
  var all = List<(Int, Happening)>(), watcher: HostProcess? = none, is_folder_lost = false
  for (time, event) in story.events {
    if event is :write(name, text, modified) { all.push((time, :write(name, text, modified))) }
  }

  for power in machine_power { all.append(run_of_machine(power, edit rng)) }
  play_in_time(all.sorted_by(timed => timed.0), happening => match happening {
    :write(name, text, modified) => {
      if is_folder_lost { set_folder_readable(true) }
      write_log_file(name, text, modified, is_unread: false)
      if is_folder_lost { set_folder_readable(false) }
    }
    :switch_on(date_error) => {
      switch_on()
      move_clock(date_error)
    }
    :start_watcher => watcher = start_command(watch_command)
    :set_date(by) => move_clock(by)
    :stop_watcher => stop(watcher else panic("it has been started"))
    :lose_folder => {
      is_folder_lost = true
      set_folder_readable(false)
    }
    :lose_power => {
      power_loss()
      is_folder_lost = false
      set_folder_readable(true)
    }
  })
}

// Returns the CSV and the diary. It names a folder that isn't there, so that only a note is added.
fn printed_after_setting(options: Str) -> (Text, Text) {
  expect run_command("watch --logger gone --diary out --once {options}").exit_code == 1
  (run_command(readings_command).stdout, printed_diary())
}

fn expect_true_outages(seed: u32, habits: Habits, is_shared: Bool) {
  story = household.story(seed, habits)
  machine_power = if is_shared { story.boots } else { household.story(Int(seed) + 1, habits).boots }
  with_tool(() => {
    look_once("--interval {habits.pace.interval / 1000}s")
    play_with_outages(story, machine_power, random.new(seed))
    (csv, without) = printed_after_setting("--same-power no")
    (same_csv, shown) = printed_after_setting(same_power)
    expect same_csv == csv and printed.outages_in(without) == []
    printed.expect_only_lowered(without, shown)
    printed.expect_outages_clear(csv, shown)
    if is_shared {
      printed.expect_truthful(csv, shown, story.boots, habits.pace.interval)
      expect not shown.contains("The logger ran")
      for (from, to) in printed.outages_in(shown) {
        expect story.boots.all(boot => boot.end <= from or to <= boot.start)
      }
    }

    remove_notes()
    expect printed_diary() == without
  })
}

test "a blackout that takes the machine down is no power, even if the folder is slow to return" {
  is_slow = each(false, true)
  with_tool(() => {
    _ = watch_the_grid()
    cut_power(power_fails)
    run_logger(12h, :generator, 0, 0)
    set_folder_readable(not is_slow)
    process = start_up(12h)
    run_logger(12h, :generator, 1, 6)
    set_folder_readable(true)
    run_logger(12h, :generator, 7, 60)
    expect_the_morning_counted(stop_and_read_diary(process))
  })
}

test "each day of a long outage is listed, with its row" {
  with_tool(() => {
    _ = watch_the_grid()
    cut_power(power_fails)
    shown = run_for_an_hour(54h, :generator)
    expect shown.contains(
      """
        Tuesday 2027-03-02
          Generator 0h00m (at least 0h00m, at most 0h00m)
          Grid 0h00m, battery 0h00m, no power 24h00m, no record 0h00m
            no power  Mon 10:00:35 to Wed 05:58:10  machine off

        Wednesday
        """.trim_end()
    )

    expect has_all(shown, ["no power 13h59m", "no power 5h58m"])
    expect outage_rows(shown) == [
      "no power  10:00:35 to Wed 05:58:10  machine off",
      "no power  Mon 10:00:35 to Wed 05:58:10  machine off",
      "no power  Mon 10:00:35 to 05:58:10  machine off",
    ]
  })
}

test "the hours that the watcher can't vouch for stay no record" {
  mishap = each(Mishap.all)
  with_tool(() => {
    process = watch_the_grid()
    wait_until(power_fails - 20s)
    mishap.befall(process)
    cut_power(power_fails)
    set_folder_readable(true)
    expect_no_record_and_no_warning(run_for_an_hour(12h, :generator))
  })
}

test "the hours before a watcher that starts ten minutes after its machine stay no record" {
  with_tool(() => {
    _ = watch_the_grid()
    cut_power(power_fails)
    run_logger(12h, :generator, 0, 0)
    wait_until(12h + 10s)
    switch_on()
    run_logger(12h, :generator, 1, 10)
    process = start_command(watch_command)
    run_logger(12h, :generator, 11, 60)
    expect_no_record_and_no_warning(stop_and_read_diary(process))
  })
}

test "the hours after a watcher that's killed stay no record, if its machine stays up" {
  with_tool(() => {
    killed = watch_the_grid()
    wait_until(power_fails)
    killed.signal(:kill)
    run_logger(12h, :generator, 0, 0)
    wait_until(12h + 45s)
    process = start_command(watch_command)
    run_logger(12h, :generator, 1, 60)
    expect_no_record_and_no_warning(stop_and_read_diary(process))
  })
}

test "an outage isn't counted if a boot's range reaches into it" {
  with_tool(() => {
    _ = watch_the_grid()
    cut_power(power_fails)
    run_logger(12h, :generator, 0, 0)
    _ = start_up(12h)
    cut_power(12h + 50s)
    shown = run_for_an_hour(15h, :grid)
    expect outage_rows(shown) == ["no power  12:02:20 to 14:58:10  machine off"]
    expect has_all(shown, ["no power 2h56m", "at most 2h06m"]) and warnings(shown) == []
  })
}

test "an outage that the same boot goes on after isn't counted, and is warned of" {
  with_tool(() => {
    _ = watch_the_grid()
    cut_power(power_fails)
    run_logger(0h, :grid, 600, 720)
    process = start_up(12h)
    run_logger(0h, :grid, 721, 780)
    shown = stop_and_read_diary(process)
    expect has_all(shown, ["Grid 13h00m", "no power 0h00m"])
      and warnings(shown) == [logger_ran_once]
  })
}

test "an outage that a later boot must have begun in isn't counted, and is warned of" {
  with_tool(() => {
    _ = watch_the_grid()
    cut_power(power_fails)
    run_logger(11h, :generator, 0, 60)
    process = start_up(12h)
    run_logger(11h, :generator, 61, 120)
    shown = stop_and_read_diary(process)
    expect has_all(shown, ["Generator 2h00m (at least 1h59m, at most 3h02m)", "no power 0h00m"])
    expect warnings(shown) == [logger_ran_once]

    look_once("--same-power no")
    expect warnings(printed_diary()) == []
  })
}

test "an outage is counted once the machine has learned the date" {
  with_tool(() => {
    _ = watch_the_grid()
    cut_power(power_fails)
    process = start_up_in_2020()
    run_logger(12h - seven_years, :generator, 1, 3)
    move_clock(seven_years)
    run_logger(12h, :generator, 4, 60)
    expect_the_morning_counted(stop_and_read_diary(process))
  })
}

test "there's no outage on either side of a run that never learns the date" {
  with_tool(() => {
    _ = watch_the_grid()
    cut_power(power_fails)
    _ = start_up_in_2020()
    run_logger(12h - seven_years, :generator, 1, 60)
    cut_power(13h + 30s - seven_years)
    move_clock(seven_years)
    shown = run_for_an_hour(15h, :grid)
    expect saved_outages() == [] and outage_rows(shown) == [] and not shown.contains("logger ran")
  })
}

test "--same-power is hinted at, applies to all that's saved, and is remembered" {
  with_tool(() => {
    _ = watch_the_grid("")
    cut_power(power_fails)
    shown = run_for_an_hour(12h, :generator)
    expect_nothing_counted(shown)
    expect warnings(shown) == [
      "! The watcher's machine went down with the logger 1 time. If they share the house's power, give --same-power yes.",
    ]

    before = printed_readings()
    for options in [same_power, ""] {
      expect_the_morning_counted(diary_after(options))
      expect printed_readings() == before
    }

    expect_no_record_and_no_warning(diary_after("--same-power no"))
    expect printed_readings() == before

    saved = read_file("out/journal")
    expect run_command("{watch_command} --once --same-power maybe").exit_code == 2
    expect read_file("out/journal") == saved
  })
}

test "--same-power is remembered while the folder can't be read, and costs no earlier blackout" {
  with_tool(() => {
    log("LOG1", "0,grid")
    look_once()
    wait(1h)
    look_once()
    expect run_command("watch --logger gone --diary out --once {same_power}").exit_code == 1
    wait(30m)
    look_once()
    expect printed_diary().contains("no power 0h57m")
    expect main_host().run_function(() => journal.read("out").logger.same_power) == :yes
  })
}

test "a journal from before there were notes has no outage" {
  with_tool(() => {
    _ = watch_the_grid("")
    cut_power(power_fails)
    _ = run_for_an_hour(12h, :generator)
    remove_notes()
    for options in ["", same_power] { expect_no_record_and_no_warning(diary_after(options)) }
  })
}

test "outages only lower at most, keep clear of every boot, and are true if the power is shared" (
  seed: u32,
  drawn: Habits,
  is_shared: Bool,
) {
  set_time_limit(120s)
  expect_true_outages(seed, Habits { ..drawn, has_erratic_arrivals: false }, is_shared)
}

test "a household's outages keep clear of its boots if its folder is lost during a blackout" {
  habits = Habits { has_unique_lines: false, is_always_watching: false, pace: :hourly }
  expect_true_outages(3, habits, is_shared: false)
}

// The watcher's machine has a wrong date, and may learn the right one.
import server/scenarios {
  HostProcess, move_clock, power_loss, read_file, run_command, start_command, wait, write_file,
}
import ../fixtures { monday }
import ../main { boot_id_file, with_tool }
import ./helpers/commands {
  day_headings, diary_after, has_all, logs_only, look_once, monday_figures, outage_rows,
  printed_diary, printed_readings, same_power, stop, stop_and_read_diary, total_command,
  watch_command,
}
import ./helpers/logger {
  Absence, find_an_older_boot, log, run_logger, set_folder_readable, take_card_out,
}
import ./helpers/machine {
  cut_power, start_up, wait_until, watch_briefly, watch_from, watch_the_grid,
}

with scenarios

// A line arrives at 10:00:10, on a machine that has just started with its date out by `error`.
// Returns its reading once the date has been put right.
fn reading_after_wrong_date(error: Duration, until_set: Duration) -> Text {
  move_clock(error)
  find_an_older_boot()
  process = start_command(watch_command)
  wait(10.5s)
  log("LOG1", "0,grid")
  wait(2s)
  stop(process)
  wait(until_set)
  move_clock(0s - error)
  expect run_command("{watch_command} --once").exit_code == 0  // It logs the correction.
  [_, reading] = printed_readings().lines() else panic("there are two readings")
  reading
}

const a_year = 365 * 24h

// From Monday 23:00 to 23:05 the machine runs with a date that's a year ahead. On Tuesday at 00:00
// it starts with the right one. Returns the watcher.
fn run_a_year_ahead(has_boot: Bool) -> HostProcess {
  wait_until(23h)
  move_clock(a_year)
  _ = start_up(a_year + 23h)
  if has_boot { run_logger(a_year + 23h + 1m, :battery, 0, 2) }
  cut_power(a_year + 23h + 5m)
  move_clock(0s - a_year)
  start_up(24h)
}

test "when the machine learns the date, what it saw since it started is moved too" {
  with_tool(() => {
    var process = start_command(watch_command)
    wait(10.5s)
    log("LOG1", "0,grid")
    wait(10s)

    // The watcher needn't be running when the date is set.
    is_restarted = each(false, true)
    if is_restarted { stop(process) }
    move_clock(3h)
    if is_restarted { process = start_command(watch_command) }
    wait(50s)
    log("LOG1", "60,grid")
    wait(2s)
    expect printed_readings()
      == "1,0,grid,13:00:10,13:00:04,13:00:16,\n1,60,grid,13:01:10,13:01:04,13:01:16,"
    stop(process)
    expect read_file("out/diary.txt") == printed_diary()
  })
}

test "a date that was only 40s behind is corrected" {
  with_tool(() => {
    expect reading_after_wrong_date(0s - 40s, 1m) == "2,0,grid,10:00:10,10:00:05,10:00:16,"
  })
}

test "any error that drift couldn't explain is corrected" (seconds: u8, minutes: u8) {
  error = Duration.from_seconds((3 + Int(seconds)) * each(-1, 1))
  with_tool(() => {
    expect reading_after_wrong_date(error, Int(minutes) * 1m)
      == "2,0,grid,10:00:10,10:00:05,10:00:16,"
  })
}

test "mending a week's drift doesn't move what was seen at its start" {
  with_tool(() => {
    log("LOG1", "0,grid")
    look_once()
    wait(7 * 24h)
    move_clock(each(30s, 0s - 30s))
    look_once()
    expect printed_readings() == "1,0,grid,10:00:05,,10:00:06,"
  })
}

test "what an earlier run of the machine saw isn't moved" {
  with_tool(() => {
    log("LOG1", "0,grid")
    look_once()
    write_file(boot_id_file, "second\n")
    move_clock(3h)
    look_once()
    expect printed_readings() == "1,0,grid,10:00:05,,10:00:06,"
  })
}

test "a date that's set while the logger's folder is missing still corrects the readings" {
  with_tool(() => {
    log("LOG1", "0,grid")
    process = start_command(watch_command)
    wait(10s)
    take_card_out(:missing)
    wait(2s)
    move_clock(3h)
    wait(2s)
    expect printed_readings() == "1,0,grid,13:00:05,,13:00:06,"
    stop(process)
  })
}

test "a new date or option is remembered, however the card is out of reach" {
  absence = each(Absence.all)
  (moved, options, expected) = each(
    (3h, "", "1,0,grid,13:00:05,,13:00:06,"),
    (0s, "--slack 30s", "1,0,grid,10:00:30,,10:00:31,"),
  )

  with_tool(() => {
    log("LOG1", "0,grid")
    look_once()
    take_card_out(absence)
    move_clock(moved)
    _ = run_command("{watch_command} --once {options}")
    power_loss()
    expect printed_readings() == expected
    expect read_file("out/diary.txt") == printed_diary()
  })
}

test "five minutes with a date in the future leave no blackout" {
  has_boot = each(false, true)
  with_tool(() => {
    _ = watch_from(0h, logs_only)
    run_logger(8h, :grid, 0, 30)
    cut_power(9h)
    process = run_a_year_ahead(has_boot)
    run_logger(25h, :grid, 0, 60)
    _ = stop_and_read_diary(process)
    run_logger(27h, :generator, 0, 60)
    run_logger(29h, :battery, 0, 60)
    wait_until(49h)

    shown = diary_after("")
    days = day_headings(shown)
    expect days.size <= 3 and days.all(day => day.contains("no power 0h00m"))
    expect has_all(days[0], ["Monday 2027-03-01", "at most 23h30m"])
    expect has_all(days[1], ["Tuesday 2027-03-02", "at most 23h00m"])
    expect shown.contains("! The watcher's date went back from 2028-02-29 23:0")
    expect run_command("{total_command} --from 2027-03-02 --to 2027-03-02").stdout
      .contains("at most 23h00m")
  })
}

test "five minutes with a date in the future leave no outage" {
  with_tool(() => {
    _ = watch_briefly(same_power)
    cut_power(2m + 30s)
    shown = stop_and_read_diary(run_a_year_ahead(has_boot: true))
    expect outage_rows(shown) == []
      and day_headings(shown).all(day => day.contains("no power 0h00m"))
  })
}

test "five minutes with a date in 1970 cost no blackout" {
  with_tool(() => {
    process = watch_the_grid(logs_only)
    run_logger(12h, :generator, 0, 60)
    _ = stop_and_read_diary(process)
    error = monday
    move_clock(0s - error)
    _ = start_up(14h - error)
    cut_power(14h + 5m - error)
    move_clock(error)
    _ = stop_and_read_diary(start_up(15h))
    expect monday_figures().contains("no power 1h58m")
  })
}

test "a look takes back a blackout even if it finds nothing, until its date is corrected" {
  is_readable = each(true, false)
  with_tool(() => {
    _ = watch_briefly()
    run_logger(8m, :generator, 0, 0)
    cut_power(8m + 10s)

    // The blackout is from 00:03:35 to 00:06:24, so it falls between two heartbeats.
    set_folder_readable(is_readable)
    move_clock(0s - 7m)
    _ = start_up(2m)
    wait_until(3m)
    expect monday_figures().contains("no power 0h03m")
    wait_until(4m)
    expect monday_figures().contains("no power 0h00m")
    move_clock(7m)
    wait(2s)
    expect monday_figures().contains("no power 0h03m")
  })
}

// The times that readings are given.
import io
import random
import server/scenarios {
  main_host, move_clock, read_file, run_command, start_command, wait, write_file,
}
import ../fixtures { lines, london_rule, monday }
import ../household { Habits }
import ../main { with_tool }
import ../printed
import ./helpers/commands {
  day_headings, diary_after, has_all, logs_only, look_once, monday_figures, printed_diary,
  printed_readings, readings_command, stamps, stop, stop_and_read_diary, total_command, warnings,
  watch_command,
}
import ./helpers/logger { find_an_older_boot, log, run_logger, write_log_file }
import ./helpers/machine { wait_until, watch_from }
import ./helpers/stories { Machine, play }

with scenarios

fn expect_true_diary(seed: Int, habits: Habits, is_following: Bool) {
  story = household.story(seed, habits)
  with_tool(() => {
    command = "{watch_command} --interval {habits.pace.interval / 1000}s"
    play(story, Machine { command, is_following, rng: random.new(seed) })

    csv = run_command(readings_command).stdout
    diary = printed_diary()
    printed.expect_truthful(csv, diary, story.boots, habits.pace.interval)
    expect read_file("out/diary.txt") == diary

    total = run_command("{total_command} --from 2027-02-01 --to 2027-12-31").stdout
    printed.expect_true_total(total, diary, story.boots, habits.pace.interval)

    // A watcher that follows the folder looks more often than the story says.
    (found, seen) = (csv.count("\n") - 1, story.boots.sum(boot => boot.seen.size))
    if habits.has_unique_lines {
      expect if is_following { found >= seen } else { found == seen }
    }
  })
}

test "what was there before the first look has no earliest time" {
  with_tool(() => {
    write_file("card/LOG1", "0,grid\n")
    write_file("card/LOG2", "3600,battery\n")
    write_file("card/.hidden", "0,generator\n")
    look_once()
    look_once()
    expect printed_readings() == "1,3600,battery,10:00:05,,10:00:06,\n2,0,grid,10:00:05,,10:00:06,"
  })
}

test "a first boot that's followed on an empty card is dated by its second line" {
  with_tool(() => {
    _ = watch_from(0h, logs_only)
    run_logger(10h, :generator, 0, 1)
    wait(1s)
    expect printed_readings() == """
      1,0,generator,09:59:59,09:59:54,10:00:06,
      1,60,generator,10:00:59,10:00:54,10:01:06,
      """
  })
}

test "a first look at the wrong folder gives old readings no earliest time" {
  (has_readme, options) = (each(true, false), each(logs_only, ""))
  with_tool(() => {
    write_log_file("LOG1.CSV", lines(:generator, 0, 120), (monday - 7 * 24h).ms(), is_unread: false)
    main_host().run_function(() => io.make_folders("wrong"))
    if has_readme { write_file("wrong/README.TXT", "hello\n") }
    move_clock(0s - 2h)
    _ = run_command("watch --logger wrong --diary out --once {options}")
    wait_until(11h)
    look_once()
    expect stamps().size == 121
      and printed_readings().lines().all(row => row.split(',').get(4) == "")
    expect monday_figures().contains("at least 0h00m")
  })
}

test "lines found after an absence get a range, which the next arrival narrows" {
  with_tool(() => {
    find_an_older_boot()
    wait(1h)
    write_file("card/LOG1", "0,generator\n60,generator\n")
    process = start_command(watch_command)
    wait(20.5s)
    expect printed_readings() == """
      1,9000,battery,10:00:05,,10:00:06,
      2,0,generator,10:29:30,09:59:55,10:59:06,
      2,60,generator,10:30:30,10:00:55,11:00:06,
      """

    log("LOG1", "120,generator")
    wait(1s)
    expect printed_readings().contains("\n2,0,generator,10:58:20,10:58:15,10:58:26,\n")
    stop(process)
  })
}

test "the rest of a boot that's found after an absence is listed as a boot that may be more of it" {
  with_tool(() => {
    process = watch_from(0h)
    run_logger(10h, :generator, 0, 10)
    _ = stop_and_read_diary(process)
    run_logger(10h, :generator, 11, 30)
    wait_until(12h - 1s)  // "At most" is rounded up, so the look has to be over by noon.
    shown = diary_after("")
    [.., first, second] = shown.lines() else panic("the diary ends with its boots")
    expect first.starts_with("  1     11  ") and not first.contains("may be")
    expect second.starts_with("  2     20  ") and second.ends_with("may be more of the boot before")
    expect has_all(shown, ["Generator 0h29m (at least 0h28m, at most 12h00m)", "no power 0h00m"])
    expect warnings(shown) == []
  })
}

test "a day on which the clocks go forward has 23 hours, and its readings change their offset" {
  set_time_limit(120s)
  start = 26 * 24h + 23h  // That's 22:00 in London on Saturday 27 March.
  with_tool(zone: london_rule, () => {
    process = watch_from(start)
    run_logger(start, :generator, 0, 28 * 60)
    _ = stop_and_read_diary(process)
    [_, sunday, _] = day_headings(printed_diary()) else panic("it has three days")
    expect has_all(sunday, [
      "Sunday 2027-03-28",
      "Generator 23h00m (at least 23h00m, at most 23h00m)",
      "no record 0h00m",
    ])

    csv = run_command(readings_command).stdout
    expect csv.contains("\n1,10740,generator,2027-03-28T00:58:59+00:00,")
    expect csv.contains("\n1,10860,generator,2027-03-28T02:00:59+01:00,")
  })
}

// The commands take a little time of their own, which erratic arrivals would leave no slack for.
test "a household's ranges hold the truth, on a machine that starts with a wrong date" (
  seed: u32,
  drawn: Habits,
  is_following: Bool,
) {
  set_time_limit(120s)
  expect_true_diary(seed, Habits { ..drawn, has_erratic_arrivals: false }, is_following)
}

test "a household's ranges hold the truth if a file is overwritten just after it can be read again" {
  habits = Habits {
    has_unique_lines: true,
    is_always_watching: true,
    pace: :hourly,
    has_unreadable_files: true,
    opening: :ahead,
    has_junk_lines: true,
  }

  expect_true_diary(60_000, habits, is_following: true)
}

// A file that can't be read keeps no other's lines from being saved and dated.
import random
import server/scenarios {
  main_host, move_clock, read_file, run_command, start_command, wait, write_file,
}
import ../fixtures { lines }
import ../household { Habits }
import ../journal
import ../main { with_tool }
import ./helpers/commands {
  has_all, held_up_once, logs_only, look_once, printed_diary, printed_readings, stamps, stop,
  stop_and_read_diary, warnings, watch_command,
}
import ./helpers/logger { log, run_logger, set_mode, write_log_file }
import ./helpers/machine { wait_until, watch_from }
import ./helpers/stories { Machine, play }

with scenarios

// Leaves a boot's three files for the next look to find, with the second unreadable.
fn lock_the_middle_file() {
  write_file("card/LOG1", "")
  look_once()
  wait(3m)
  for number in 1..=3 { log("LOG{number}", "{(number - 1) * 60},grid") }
  set_mode("LOG2", 0)
}

test "a file that can't be read is reported once, and the others are still saved" {
  with_tool(() => {
    log("LOG1", "0,grid")
    log("notes", "private")
    set_mode("notes", 0)
    process = start_command(watch_command)
    wait(10s)
    stop(process)
    expect process.stderr().count("can't read") == 1
    expect printed_readings().starts_with("1,0,grid,")
  })
}

test "a file whose details can't be fetched is reported once, and the others are still saved" {
  with_tool(() => {
    write_file("card/LOG9.CSV", "7200,grid\n")
    main_host().edit_disk(disk => disk.denied.push("card/LOG9.CSV"))
    process = watch_from(0h, logs_only)
    run_logger(10h, :generator, 0, 60)
    run_logger(12h, :grid, 0, 60)
    expect has_all(stop_and_read_diary(process), ["Generator 1h00m", "no power 0h00m"])
    expect stamps().chunks_by(row => row[0]).map(boot => boot.size) == [61, 61]
    expect process.stderr().count("LOG9.CSV") == 1

    run_logger(12h, :grid, 61, 61)
    expect run_command("{watch_command} --once").exit_code == 1 and stamps().size == 123
  })
}

test "lines that are read out of turn are kept without times, and reported" {
  with_tool(() => {
    lock_the_middle_file()
    expect run_command("{watch_command} --once").exit_code == 1
    set_mode("LOG2", 0o644)
    look_once()
    expect printed_readings() == """
      1,0,grid,10:01:05,,10:01:06,
      1,120,grid,10:03:05,,10:03:06,
      ,60,grid,,,,out_of_turn
      """

    expect (read_file("out/diary.txt") else "").contains("! 1 reading couldn't be read in turn")
  })
}

test "a file that only fails once is still read in turn" {
  with_tool(() => {
    lock_the_middle_file()
    process = start_command(watch_command)
    wait(0.5s)  // The first try has failed, and the second hasn't begun.
    set_mode("LOG2", 0o644)
    wait(2s)
    stop(process)
    expect stamps() == ["1,0,grid", "1,60,grid", "1,120,grid"]
  })
}

test "a file that's read at one try and fails at the next loses no line" {
  with_tool(() => {
    lock_the_middle_file()
    process = start_command(watch_command)
    wait(0.5s)
    log("LOG3", "180,grid")
    set_mode("LOG3", 0)
    wait(5s)
    for name in ["LOG2", "LOG3"] { set_mode(name, 0o644) }
    wait(2s)
    stop(process)
    expect stamps() == ["1,0,grid", "1,120,grid", "1,180,grid", ",60,grid"]
  })
}

test "a line that's read at one try and overwritten before the next is saved" {
  with_tool(() => {
    lock_the_middle_file()
    process = start_command(watch_command)
    wait(0.5s)
    write_file("card/LOG1", "")
    wait(2s)
    stop(process)
    expect stamps() == ["1,0,grid", "1,120,grid"]
  })
}

test "the looks between lines still count if another file can't be read" {
  with_tool(() => {
    write_log_file("private", "", modified: 0, is_unread: true)
    process = watch_from(0h)
    run_logger(0h, :grid, 0, 1)
    wait_until(4m)
    write_file("card/LOG1.CSV", lines(:grid, 0, 3))
    wait_until(5m)
    write_file("card/LOG1.CSV", lines(:generator, 0, 0))
    wait_until(9m)
    write_file("card/LOG1.CSV", lines(:battery, 0, 0))
    expect warnings(stop_and_read_diary(process)) == [held_up_once]
    expect printed_readings().ends_with("\n4,0,battery,00:08:59,00:08:54,00:09:06,")

    look_once(logs_only)
    expect printed_diary().contains("no power 0h01m")
  })
}

test "a running watcher dates every boot to within seconds, beside a file that it can't read" (
  seed: u32,
  opening: household.Opening,
) {
  set_time_limit(120s)
  habits = Habits { has_unique_lines: true, is_always_watching: true, pace: :minutely, opening }
  story = household.story(seed, habits)
  with_tool(() => {
    write_log_file("private", "", modified: 0, is_unread: true)
    move_clock(Moment.from_ms(story.events[0].0) - 10s - Clock.now())
    (follower, rng) = (start_command(watch_command), random.new(seed))
    play(story, Machine { command: watch_command, is_following: true, rng, is_up: true, follower })
    saved = main_host().run_function(() => journal.read("out"))
    found = saved.boots()
    expect found.size == story.boots.size

    // The very first line gives no earliest time.
    dated = found[(if found[0].readings.size == 1 { 1 } else { 0 })..]
    expect dated.all(boot => boot.evidence.not_after - boot.evidence.not_before <= 13_000)
  })
}

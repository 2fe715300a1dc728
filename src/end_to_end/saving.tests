// Lines are saved as they appear, whatever fails, and the diary follows them.
import random
import sim
import unix
import server/scenarios {
  CommandResult, power_loss, read_file, run_command, set_disk_fault, start_command, wait,
  write_file,
}
import ../household { Habits }
import ../main { with_tool }
import ./helpers/commands {
  diary_command, look_once, monday_to_wednesday, printed_diary, printed_readings, readings_command,
  saved_files, stamps, stop, watch_command,
}
import ./helpers/logger { log, write_log_file }
import ./helpers/stories { Machine, play }

with scenarios

test "lines are saved as they appear, and outlast being overwritten" {
  with_tool(() => {
    write_file("card/LOG1", "")
    process = start_command(watch_command)
    wait(10.5s)
    log("LOG1", "0,grid")
    wait(1m)
    log("LOG1", "60,grid")
    wait(5m)
    write_file("card/LOG1", "0,generator\n")
    wait(2s)
    stop(process)
    expect printed_readings() == """
      1,0,grid,10:00:10,10:00:04,10:00:16,
      1,60,grid,10:01:10,10:01:04,10:01:16,
      2,0,generator,10:06:10,10:06:05,10:06:16,
      """
  })
}

test "a new boot's line is saved, even if its file keeps the same size and time" {
  with_tool(() => {
    process = start_command(watch_command)
    for volts in [229, 231] {
      wait(1m)
      write_log_file("LOG1", "0,grid,{volts}V\n", modified: 0, is_unread: false)
    }

    wait(2s)
    stop(process)
    expect stamps() == ["1,0,grid", "2,0,grid"]
  })
}

test "a line that comes at any point in a look is found once, and in order" {
  with_tool(() => {
    write_file("card/LOG1", "0,grid\n")
    write_file("card/LOG2", "9000,battery\n")
    look_once()
    wait(3m)
    log("LOG1", "60,grid")
    operation = each(1..=70)
    (_, paused) = sim.pause_at_file_operation(
      operation,
      1s,
      () => look_once(),
      _ => {
        log("LOG1", "120,grid")
        write_file("card/LOG2", "180,grid\n")
      },
    )

    if operation == 70 { expect paused is none }  // So no operation was left out.
    if paused is none { return }
    look_once()
    expect stamps().map(line => line[2..])
      == ["9000,battery", "0,grid", "60,grid", "120,grid", "180,grid"]
  })
}

test "whatever fails during a look, no line is lost or counted twice" {
  with_tool(() => {
    log("LOG1", "0,grid")
    look_once()
    wait(1m)
    log("LOG1", "60,battery")
    _ = simulate(() => run_command("{watch_command} --once"))
    expect run_command("{watch_command} --once").exit_code == 0

    write_file("card/LOG1", "")
    power_loss()
    expect stamps().map(line => line[2..]) == ["0,grid", "60,battery"]
  })
}

test "a full disk stops the watcher with a message, and the next run catches up" {
  with_tool(() => {
    process = start_command(watch_command)
    wait(10s)
    log("LOG1", "0,grid")
    set_disk_fault(:full)
    expect process.wait_for_exit(5s) == 1 and process.stderr().contains("out/journal")
    set_disk_fault(:ok)
    look_once()
    expect stamps() == ["1,0,grid"]
  })
}

test "a watcher that gets SIGINT or SIGHUP saves the line that has just come" {
  signal: unix.SignalKind = each(:int, :hup)
  with_tool(() => {
    log("LOG1", "0,grid")
    process = start_command(watch_command)
    wait(1m)
    expect stamps() == ["1,0,grid"]
    log("LOG1", "60,grid")
    process.signal(signal)
    expect process.wait_for_exit(5s) == 0
    expect stamps().map(row => row[2..]) == ["0,grid", "60,grid"]
    expect read_file("out/diary.txt") == printed_diary()
  })
}

test "a running watcher saves every line, with file times from the logger's own clock" (
  seed: u32,
  opening: household.Opening,
) {
  set_time_limit(120s)
  habits = Habits { has_unique_lines: true, is_always_watching: true, pace: :minutely, opening }
  story = household.story(seed, habits, :by_logger)
  with_tool(() => {
    play(story, Machine { command: watch_command, is_following: true, rng: random.new(seed) })
    expect stamps().size == story.boots.sum(boot => boot.readings.size)
  })
}

test "the diary is kept up to date while the watcher runs" {
  with_tool(() => {
    process = start_command(watch_command)
    wait(10.5s)
    expect read_file("out/diary.txt")
      == "Power diary, up to 2027-03-01 10:00:00 WAT\n\nThere are no readings yet.\n"

    for minute, source in ["grid", "generator", "generator", "generator", "battery"] {
      log("LOG1", "{minute * 60},{source}")
      wait(1m)
    }

    expect (read_file("out/diary.txt") else "").contains("Generator 0h03m (at least 0h02m,")
    stop(process)
    expect read_file("out/diary.txt") == printed_diary()
  })
}

test "lines are still saved while diary.txt can't be written" {
  with_tool(() => {
    write_file("out/diary.txt/in the way", "")
    process = start_command(watch_command)
    wait(10s)
    log("LOG1", "0,grid")
    wait(2s)
    expect process.exit_code() is none and process.stderr().contains("can't write")
    expect stamps() == ["1,0,grid"]
    process.signal(:term)
    expect process.wait_for_exit(5s) == 143  // It fails while stopping, so the signal ends it.
  })
}

test "an empty journal gives a diary that says so, no readings, and no new file" {
  with_tool(() => {
    write_file("out/journal", "")
    expect run_command(diary_command)
      == CommandResult { stdout: "Power diary\n\nThe watcher hasn't looked yet.\n" }
    expect run_command(readings_command)
      == CommandResult { stdout: "boot,seconds,source,time,earliest,latest,note\n" }
    expect saved_files() == [("journal", "")]
  })
}

test "a damaged journal is reported by every command, and left as it is" {
  with_tool(() => {
    look_once()
    damaged = "!" + (read_file("out/journal") else "").repeat(2)
    write_file("out/journal", damaged)
    command = each(diary_command, readings_command, monday_to_wednesday, watch_command)
    expect run_command(command)
      == CommandResult { exit_code: 1, stderr: "powerdiary: the journal is damaged at line 1\n" }
    expect read_file("out/journal") == damaged
  })
}

test "a second watcher is refused" {
  with_tool(() => {
    first = start_command(watch_command)
    wait(1s)
    expect run_command(watch_command) == CommandResult {
      exit_code: 1,
      stderr: "powerdiary: another watcher is keeping this diary\n",
    }

    stop(first)
  })
}

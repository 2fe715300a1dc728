// --files, and what a change of pattern does to all that's saved.
import random
import server/scenarios { read_file, remove_file, run_command, start_command, wait, write_file }
import ../fixtures { lines }
import ../household { Habits, Story }
import ../main { with_tool }
import ./helpers/commands {
  logs_only, look_once, printed_diary, printed_readings, readings_command, stamps,
  stop_and_read_diary, warnings, watch_command,
}
import ./helpers/logger { Absence, log, run_logger, set_mode, take_card_out, write_log_file }
import ./helpers/machine { wait_until, watch_from }
import ./helpers/stories { Machine, Meddling, Stray, play }

with scenarios

fn copy_a_log() {
  for name in ["LOG1.CSV", "LOG1 - Copy.CSV"] {
    write_file("card/{name}", lines(:generator, 0, 120))
  }
}

// Returns the CSV and the diary.
fn printed_for(story: Story, is_following: Bool, meddling: [(Stray, Meddling)]) -> List<Text> {
  var found = List<Text>()
  with_tool(() => {
    write_file("card/LOG0.CSV", "")
    command = "{watch_command} {logs_only}"
    play(story, Machine { command, is_following, rng: random.new(1), meddling })
    found = [run_command(readings_command).stdout, printed_diary()]
  })

  found
}

test "with --files, other files hide no blackout, hold up no look and stay out of the journal" {
  with_tool(() => {
    write_file("card/private.txt", "secret\n")
    set_mode("private.txt", 0)
    write_file("card/clip.mp4", "frame\n".repeat(3_500_000))
    process = watch_from(0h, logs_only)
    run_logger(0h, :grid, 0, 599)
    for step in 0..1000 {
      wait(0.01s)
      write_file("card/download.part", "piece {step}\n")
    }

    run_logger(12h, :generator, 0, 60)
    shown = stop_and_read_diary(process)
    expect shown.contains("Generator 1h00m (at least 0h59m, at most 1h04m)")
    expect shown.contains("no power 1h58m") and warnings(shown) == []
    look_once()
    saved = read_file("out/journal") else ""
    expect not ["private", "secret", "clip", "frame", "download", "piece"].any(
      word => saved.contains(word)
    )
  })
}

test "with --files, nothing that's done to other files changes what's printed" (
  seed: u32,
  drawn: Habits,
  is_following: Bool,
  meddling: List<(Stray, Meddling)>,
) {
  set_time_limit(120s)
  story = household.story(seed, Habits { ..drawn, pace: :minutely })
  expect printed_for(story, is_following, meddling) == printed_for(story, is_following, [])
}

test "hidden and temporary files match no pattern, and aren't reported as other files" {
  with_tool(() => {
    for name in [".LOG1", "LOG1~", "folder/LOG1"] { log(name, "0,grid") }
    look_once(each("--files *", "--files *LOG*", "--files other"))
    expect stamps() == []
  })
}

test "a folder in which nothing matches is reported, and shows no blackout" {
  with_tool(() => {
    log("LOG1", "0,generator")
    look_once("--files LOG#")
    take_card_out(:other_file)
    for _ in 0..2 {
      wait(1h)
      printed = run_command("{watch_command} --once")
      expect printed.exit_code == 1 and printed.stderr.contains("no file matches --files")
    }

    expect printed_diary().contains("no power 0h00m")
  })
}

test "even a few minutes in which nothing matches aren't no power" {
  with_tool(() => {
    write_log_file("LOG1", "0,grid\n", modified: 0, is_unread: false)
    process = start_command("{watch_command} --files LOG#")
    wait(10s)
    take_card_out(each(Absence.other_file, Absence.emptied))
    wait(4m)
    write_log_file("LOG1", "0,grid\n", modified: 0, is_unread: false)
    expect stop_and_read_diary(process).contains("no power 0h00m")
  })
}

test "a pattern applies to all that's saved, is remembered, and loses no line" {
  with_tool(() => {
    copy_a_log()
    look_once()
    expect stamps().size == 242
    expect warnings(printed_diary()) == [
      `! Readings came from both "LOG1 - Copy.CSV" and "LOG1.CSV". Say which files are the logger's with --files.`,
    ]

    for options in [logs_only, ""] {
      look_once(options)
      expect stamps().size == 121 and stamps().all(row => row.starts_with("1,"))
      expect warnings(printed_diary()) == []
    }

    if each(false, true) { remove_file("card/LOG1 - Copy.CSV") }
    look_once("--files *")
    expect stamps().size == 242
    expect warnings(printed_diary()) == []
  })
}

test "a pattern finds the blackouts that an unreadable file hid" {
  with_tool(() => {
    log("LOG1", "0,grid")
    write_log_file("private", "", modified: 0, is_unread: true)
    for _ in 0..2 {
      expect run_command("{watch_command} --once").exit_code == 1
      wait(1h)
    }

    look_once("--files LOG#")
    expect printed_diary().contains("no power 1h57m")
  })
}

test "a mistaken pattern is reported once, and its looks say nothing about the logger's file" {
  with_tool(() => {
    mistaken = watch_from(0h, "--files LOG#.csv")
    run_logger(0h, :generator, 0, 60)
    expect printed_diary().contains("no readings yet")
    _ = stop_and_read_diary(mistaken)
    expect mistaken.stderr().count("no file matches") == 1
    expect run_command("{watch_command} --once").exit_code == 1

    shown = stop_and_read_diary(start_command("{watch_command} {logs_only}"))
    expect shown.contains("no power 0h00m") and warnings(shown) == []
    expect stamps().size == 61
      and printed_readings().starts_with("1,0,generator,00:00:07,,00:00:08,\n")
  })
}

test "a pattern that's too narrow leaves no blackout and no wrong time once it's put right" {
  with_tool(() => {
    narrow = watch_from(0h, "--files LOG1.CSV")
    run_logger(0h, :generator, 0, 59)
    wait_until(1h)
    write_log_file("LOG2.CSV", lines(:generator, 60, 60), Clock.now().ms(), is_unread: false)
    wait_until(2h)
    expect stop_and_read_diary(narrow).contains("no power 0h58m")

    shown = stop_and_read_diary(start_command("{watch_command} {logs_only}"))
    expect shown.contains("no power 0h00m") and warnings(shown) == []
    expect stamps().size == 61
    expect printed_readings()
      .ends_with("\n2,3600,generator,00:59:59,00:58:54,02:00:08,may_continue")
    expect read_file("out/diary.txt") == shown
  })
}

test "a wider pattern keeps the blackouts, unless it takes in a file that was there" {
  was_there = each(false, true)
  with_tool(() => {
    log("LOG1", "0,grid")
    if was_there { log("notes", "") }
    look_once("--files LOG#")
    wait(1h)
    look_once()
    look_once("--files *")
    log("notes", "")
    look_once()
    expect printed_diary().contains("no power 0h57m") != was_there

    look_once("--files LOG#")
    expect printed_diary().contains("no power 0h57m")
  })
}

test "a file that was left out joins the boot that it carries on, and is otherwise out of turn" {
  with_tool(() => {
    for (name, line) in [("LOG1", "0,grid"), ("LOG2", "60,grid"), ("LOG3", "9000,battery")] {
      log(name, line)
    }

    look_once("--files LOG1")
    look_once("--files LOG#")
    expect stamps() == ["1,0,grid", "1,60,grid", ",9000,battery"]
  })
}

// A reading with a bad stamp is set aside.
import server/scenarios { read_file, run_command, start_command, write_file }
import ../fixtures { lines }
import ../main { with_tool }
import ./helpers/commands {
  diary_after, logs_only, look_once, monday_to_wednesday, printed_diary, printed_readings, stamps,
  stop_and_read_diary, warnings, watch_command,
}
import ./helpers/logger { log, run_logger }
import ./helpers/machine { wait_until, watch_from }

with scenarios

test "one bad stamp is set aside, and its boot is dated and counted without it" {
  (stamp, is_restarted) = (each(93_600, 36), each(false, true))
  with_tool(() => {
    var process = watch_from(0h, logs_only)
    run_logger(10h, :generator, 0, 59)
    wait_until(11h)
    log("LOG1.CSV", "{stamp},generator")
    if is_restarted {
      _ = stop_and_read_diary(process)
      process = start_command(watch_command)
    }

    run_logger(10h, :generator, 61, 180)
    shown = stop_and_read_diary(process)
    expect shown.contains("Generator 2h58m (at least 2h57m, at most 13h01m)")
    expect shown.ends_with("1     180       2027-03-01 09:59:59  -5s/+7s\n")
    expect warnings(shown) == [
      "! 1 reading had a stamp out of order, and counted toward no day.",
      "! 1 gap between readings exceeded --interval, and counted as no record.",
    ]

    rows = printed_readings().lines()
    expect rows[..180].all(row => row.starts_with("1,") and row.ends_with(","))
    expect rows[180..] == [",{stamp},generator,,,,bad_stamp"]
    expect read_file("out/diary.txt") == shown and warnings(diary_after("")) == warnings(shown)
  })
}

test "a stamp is bad just if it isn't between neighbors that are two or three steps apart" {
  (middle, after, is_bad) = each(
    (0, 690, false),
    (0, 691, true),
    (0, 780, true),
    (0, 781, false),
    (599, 720, true),
    (600, 720, false),
    (720, 720, false),
    (721, 720, true),
  )

  with_tool(() => {
    write_file("card/LOG1", "600,grid\njunk\n{middle},battery\n{after},grid\n")
    look_once()
    expect printed_readings().ends_with("\n,{middle},battery,,,,bad_stamp") == is_bad

    // The rule follows a new interval.
    look_once("--interval 10m")
    expect stamps().size == 3 and not printed_readings().contains("bad_stamp")
  })
}

test "a clock that starts over within a file has no bad stamp" {
  with_tool(() => {
    write_file("card/LOG1", lines(:grid, 0, 2) + lines(:grid, 0, 1))
    look_once()
    expect stamps() == ["1,0,grid", "1,60,grid", "1,120,grid", "2,0,grid", "2,60,grid"]
  })
}

test "a bad stamp in another file goes when a pattern leaves that out, and comes back with it" {
  with_tool(() => {
    write_file("card/LOG1.CSV", lines(:grid, 0, 2))
    write_file("card/old.txt", "0,grid\n9999,battery\n120,grid\n")
    look_once()
    at_first = printed_readings()
    expect stamps().size == 6 and at_first.ends_with("\n,9999,battery,,,,bad_stamp")
    expect warnings(diary_after(logs_only)) == [] and stamps().size == 3
    look_once("--files *")
    expect printed_readings() == at_first
  })
}

test "readings without times are listed last, and the warnings come in a fixed order" {
  with_tool(() => {
    write_file("card/LOG1.CSV", "0,grid\n9999,grid\n120,grid\noops\n")
    write_file("card/LOG2.CSV", "9000,battery\n")
    look_once("--files LOG1.CSV")
    look_once(logs_only)
    expect stamps()[..2] == ["1,0,grid", "1,120,grid"]
    expect printed_readings().lines()[2..]
      == [",9000,battery,,,,out_of_turn", ",9999,grid,,,,bad_stamp"]
    expect run_command(monday_to_wednesday).stdout.contains("\n! The diary has 4 warnings.\n")
    expect warnings(printed_diary()) == [
      "! 1 reading couldn't be read in turn, and counted as no record.",
      "! 1 reading had a stamp out of order, and counted toward no day.",
      "! 1 gap between readings exceeded --interval, and counted as no record.",
      "! 1 line wasn't in the form SECONDS,SOURCE.",
    ]
  })
}

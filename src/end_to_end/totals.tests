// The command `total`.
import io
import server/scenarios { CommandResult, main_host, run_command, wait, write_file }
import ../main { with_tool }
import ../readings { Source }
import ./helpers/commands {
  diary_command, look_once, monday_to_wednesday, printed_readings, same_power, saved_files, stop,
  total_command, warnings,
}
import ./helpers/logger { log, run_logger }
import ./helpers/machine {
  cut_power, power_fails, run_for_an_hour, start_up, watch_briefly, watch_from,
}

with scenarios

// The boot in these tests starts on Sunday at 22:00.
const sunday_night = 0s - 2h

// Writes that boot's lines from one time up to another, which are since Monday began.
fn run_on(source: Source, from: Duration, until: Duration) {
  (first, end) = ((from - sunday_night).seconds() / 60, (until - sunday_night).seconds() / 60)
  run_logger(sunday_night, source, first, end - 1)
}

// Plays it from this time to its last line, on Thursday at 02:00.
fn run_until_thursday(from: Duration) {
  run_on(:grid, from, 10h)
  run_on(:generator, 10h, 12h)
  run_on(:grid, 12h, 47h)
  run_on(:generator, 47h, 50h)
  run_on(:grid, 50h, 74h + 1m)
  wait(1s)
}

// The last two lines of the total from Monday to this day of March.
fn total_until(day: Int, setting: Str = "") -> List<Text> {
  shown = run_command("{setting} {total_command} --from 2027-03-01 --to 2027-03-0{day}")
  expect shown.exit_code == 0
  shown.stdout.lines().last_items(2).map(line => copy line.trim())
}

const three_days = """

  2027-03-01 to 2027-03-03, 3 days
    Generator 5h00m (at least 4h57m, at most 5h03m)

  """

const up_to_thursday = "Power diary, up to 2027-03-04 02:00:00 WAT\n"

test "a total is rounded once, by the local days, with or without a watcher, and changes no file" {
  set_time_limit(120s)
  with_tool(() => {
    process = watch_from(sunday_night)
    run_until_thursday(sunday_night)
    expected = CommandResult { stdout: "{up_to_thursday}{three_days}" }
    expect run_command(monday_to_wednesday) == expected
    stop(process)

    before = (saved_files(), printed_readings(), run_command(diary_command))
    expect total_until(3)[1] == "Generator 5h00m (at least 4h57m, at most 5h03m)"
    expect total_until(1)
      == ["2027-03-01 to 2027-03-01, 1 day", "Generator 2h00m (at least 1h59m, at most 2h02m)"]
    expect total_until(2)[1] == "Generator 3h00m (at least 2h58m, at most 3h03m)"
    expect total_until(2, "TZ=UTC0")[1] == "Generator 4h00m (at least 3h58m, at most 4h03m)"
    expect (saved_files(), printed_readings(), run_command(diary_command)) == before
  })
}

test "a total's hours go past 24" {
  set_time_limit(120s)
  with_tool(() => {
    _ = watch_from(sunday_night)
    run_on(:generator, sunday_night, 122h + 1m)
    expect total_until(5) == [
      "2027-03-01 to 2027-03-05, 5 days",
      "Generator 120h00m (at least 120h00m, at most 120h00m)",
    ]
  })
}

test "a total follows the remembered --same-power" {
  set_time_limit(120s)
  with_tool(() => {
    _ = watch_from(sunday_night, same_power)
    run_on(:grid, sunday_night, 10h)
    cut_power(power_fails)
    run_logger(30h, :generator, 0, 0)
    process = start_up(30h)
    run_logger(30h, :generator, 1, 20 * 60)
    wait(2s)
    stop(process)
    expect total_until(2)[1] == "Generator 18h00m (at least 17h59m, at most 18h04m)"
    look_once("--same-power no")
    expect total_until(2)[1] == "Generator 18h00m (at least 17h59m, at most 38h02m)"
  })
}

test "a total says that the diary has a warning" {
  set_time_limit(120s)
  with_tool(() => {
    _ = watch_from(sunday_night)
    run_on(:grid, sunday_night, sunday_night + 31m)
    log("LOG1.CSV", "oops")
    run_until_thursday(sunday_night + 31m)
    expect run_command(monday_to_wednesday)
      == CommandResult { stdout: "{up_to_thursday}! The diary has 1 warning.\n{three_days}" }
  })
}

test "a total counts a hint among the warnings" {
  with_tool(() => {
    _ = watch_briefly()
    log("LOG1.CSV", "oops")
    cut_power(2m + 30s)
    shown = run_for_an_hour(1h, :generator)
    expect warnings(shown).size == 2 and shown.contains("give --same-power yes")
    expect run_command(monday_to_wednesday).stdout.lines()[..3]
      == [shown.lines()[0], "! The diary has 2 warnings.", ""]
  })
}

test "before the first look, a total rules nothing out" {
  with_tool(() => {
    write_file("out/journal", "")
    expect run_command(monday_to_wednesday).stdout == """
      Power diary

      2027-03-01 to 2027-03-03, 3 days
        Generator 0h00m (at least 0h00m, at most 72h00m)

      """
  })
}

test "a total needs two real dates, in order and in just that form" {
  options = each(
    "--from 2027-03-01",
    "--to 2027-03-03",
    "--from 2027-02-29 --to 2027-03-03",
    "--from 2027-3-1 --to 2027-03-03",
    "--from 2027-03-03 --to 2027-03-01",
    "--from 20270301 --to 2027-03-03",
    "--from 20878 --to 2027-03-03",
    "--from ' 2027-03-01' --to 2027-03-03",
    "--from 2027-03-01 --to 2027-03-03T00:00:00Z",
    "--from 2027-03-01 --to ''",
  )

  with_tool(() => {
    look_once()
    refused = run_command("{total_command} {options}")
    expect refused.exit_code == 2 and refused.stdout == ""
  })
}

test "without a journal, a total fails as the diary does, and makes no file" {
  has_folder = each(false, true)
  with_tool(() => {
    if has_folder { main_host().run_function(() => io.make_folders("out")) }
    failed = run_command(monday_to_wednesday)
    expect failed.exit_code == 1 and failed == run_command(diary_command)
    expect if has_folder {
      saved_files() == []
    } else {
      not main_host().run_function(() => io.exists("out"))
    }
  })
}

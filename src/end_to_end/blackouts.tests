// Which of the logger's silences are no power.
import server/scenarios { start_command, write_file }
import ../fixtures { lines }
import ../main { with_tool }
import ./helpers/commands {
  held_up_once, printed_readings, stop, stop_and_read_diary, warnings, watch_command,
}
import ./helpers/logger { run_logger }
import ./helpers/machine { wait_until, watch_from }

with scenarios

test "a real blackout is no power, as far as it was watched" {
  (is_away, generator, no_power) = each(
    (false, "Generator 1h00m (at least 0h59m, at most 1h04m)", "no power 1h58m"),
    (true, "Generator 1h00m (at least 0h59m, at most 2h05m)", "no power 0h57m"),
  )

  with_tool(() => {
    var process = watch_from(0h)
    run_logger(0h, :grid, 0, 599)
    wait_until(11h - 1m)
    if is_away { stop(process) }
    run_logger(12h, :generator, 0, 60)
    if is_away { process = start_command(watch_command) }
    shown = stop_and_read_diary(process)
    expect shown.contains(generator) and shown.contains(no_power) and warnings(shown) == []
  })
}

test "an hour of lines that a boot skips isn't no power" {
  with_tool(() => {
    process = watch_from(0h)
    run_logger(0h, :grid, 0, 599)
    run_logger(10h, :generator, 0, 60)
    run_logger(10h, :generator, 120, 180)
    shown = stop_and_read_diary(process)
    expect shown.contains("Generator 2h00m (at least 1h59m, at most 3h02m)")
    expect shown.contains("no power 0h00m")
    expect warnings(shown)
      == ["! 1 gap between readings exceeded --interval, and counted as no record."]
  })
}

test "a boot's lines that are held up for an hour leave no blackout and no dispute" {
  with_tool(() => {
    process = watch_from(0h)
    run_logger(0h, :grid, 0, 599)
    run_logger(10h, :generator, 0, 60)
    wait_until(12h)
    write_file("card/LOG1.CSV", lines(:generator, 0, 119))
    run_logger(10h, :generator, 120, 180)
    shown = stop_and_read_diary(process)
    expect shown.contains("Generator 3h00m (at least 2h59m, ") and shown.contains("no power 0h00m")
    expect warnings(shown) == [held_up_once]
    expect shown.ends_with("2     181       2027-03-01 09:59:59  -5s/+7s\n")
  })
}

test "a whole boot that's held up until the next day may have run at any time in the silence" {
  with_tool(() => {
    process = watch_from(0h)
    run_logger(0h, :grid, 0, 1019)
    wait_until(28h)
    write_file("card/LOG1.CSV", lines(:generator, 0, 180))
    wait_until(36h)
    shown = stop_and_read_diary(process)
    expect shown.contains("""
      Monday 2027-03-01
        Generator 3h00m (at least 0h00m, at most 7h02m)
        Grid 16h59m, battery 0h00m, no power 0h00m, no record 4h01m
      """)

    expect shown.contains("""
      Tuesday 2027-03-02
        Generator 0h00m (at least 0h00m, at most 4h04m)
        Grid 0h00m, battery 0h00m, no power 7h57m, no record 4h03m
      """)

    expect warnings(shown) == [held_up_once]
    expect printed_readings().contains("\n2,0,generator,20:59:29,16:58:54,2027-03-02T01:00:06,\n")
  })
}

// When the journal shows that the watcher's machine was off.
import server/scenarios { move_clock, power_loss, remove_file, start_command, wait, write_file }
import ../main { switch_on, with_tool }
import ./helpers/commands {
  logs_only, monday_figures, outage_rows, same_power, stop_and_read_diary, watch_command,
}
import ./helpers/logger { run_in_two_files, run_logger, set_folder_readable, write_log_file }
import ./helpers/machine {
  Mishap, cut_power, saved_outages, start_up, wait_until, watch_briefly, watch_from,
}

with scenarios

// The machine loses power at 00:02:30, and is switched on again at 01:00:10.
fn outages_after_an_hour(options: Str = "") -> List<(Duration, Duration)> {
  cut_power(2m + 30s)
  _ = start_up(1h, options)
  saved_outages()
}

test "there's an outage if the machine goes down under a watcher, however that's next started" {
  (options, is_readable) = (each("", "--once"), each(true, false))
  with_tool(() => {
    _ = watch_briefly()
    cut_power(2m + 30s)
    set_folder_readable(is_readable)
    _ = start_up(1h, options)
    expect saved_outages() == [(3m + 35s, 58m + 10s)]
  })
}

test "there's no outage unless the watcher was following, and could read every file" {
  mishap = each(Mishap.all)
  with_tool(() => {
    mishap.befall(watch_briefly())
    expect outages_after_an_hour() == []
  })
}

test "an outage is counted from the look that could read the folder again" {
  with_tool(() => {
    _ = watch_briefly()
    set_folder_readable(false)
    wait_until(2m + 20s)
    set_folder_readable(true)
    [(from, _)] = outages_after_an_hour() else panic("there's one outage")
    expect 3m + 55s <= from <= 3m + 56s
  })
}

test "there's no outage after a file that never rests has held up the looks" {
  with_tool(() => {
    _ = watch_briefly()
    for step in 0..3000 {
      wait(1ms)
      write_file("card/download.part", "piece {step}\n")
    }

    power_loss()
    _ = start_up(1h)
    expect saved_outages() == []
  })
}

test "there's no outage if a file has gone, before it or by the next look that sees the folder" {
  (is_gone_before, is_slow) = (each(true, false), each(false, true))
  with_tool(() => {
    _ = watch_from(0h, same_power)
    run_in_two_files(:grid, 0, 301)
    wait(10s)
    if is_gone_before { remove_file("card/LOG2.CSV") }
    cut_power(301m + 30s)
    if not is_gone_before { remove_file("card/LOG2.CSV") }
    run_logger(12h, :generator, 0, 0)
    set_folder_readable(not is_slow)
    process = start_up(12h)
    wait(5s)
    set_folder_readable(true)
    run_logger(12h, :generator, 1, 5)
    expect outage_rows(stop_and_read_diary(process)) == []
    expect monday_figures().contains("no power 0h00m")
  })
}

test "a run of the machine in which the watcher never saw the folder ends an outage, and begins none" {
  with_tool(() => {
    _ = watch_briefly()
    cut_power(2m + 30s)
    set_folder_readable(false)
    _ = start_up(1h)
    cut_power(2h)
    set_folder_readable(true)
    _ = start_up(3h)
    expect saved_outages() == [(3m + 35s, 58m + 10s)]
  })
}

test "a pattern finds the outage that an unreadable file hid" {
  with_tool(() => {
    _ = watch_briefly()
    write_log_file("private", "", modified: 0, is_unread: true)
    expect outages_after_an_hour(logs_only).size == 1
  })
}

test "there's no outage after a look that left out one of the logger's files" {
  with_tool(() => {
    write_file("card/LOG2.CSV", "")
    _ = watch_briefly("--files LOG1.CSV")
    expect outages_after_an_hour(logs_only) == []
  })
}

test "an outage's end follows a date that's set while the folder can't be read" {
  with_tool(() => {
    _ = watch_briefly()
    cut_power(2m + 30s)
    wait_until(1h + 10.1s)
    switch_on()
    set_folder_readable(false)
    move_clock(0s - 3h)
    _ = start_command(watch_command)
    wait(1m)
    move_clock(3h)
    expect saved_outages() == [(3m + 35s, 58m + 10s)]

    // The files turn out to be unchanged, but that shows no blackout after they were out of reach.
    set_folder_readable(true)
    wait(2s)
    expect monday_figures().contains("no power 0h00m")
  })
}

// Time in which the logger's files are out of reach is never no power.
import io
import server/scenarios { main_host, remove_file, run_command, start_command, wait, write_file }
import ../journal
import ../main { with_tool }
import ./helpers/commands {
  has_all, logs_only, look_once, monday_figures, printed_diary, printed_readings, stamps, stop,
  stop_and_read_diary, watch_command,
}
import ./helpers/logger { Absence, log, put_card_back, run_in_two_files, run_logger, take_card_out }
import ./helpers/machine { wait_until, watch_from }

with scenarios

table Log | file: Str {
  latest  | "LOG1.CSV"
  older   | "LOG2.CSV"
}

type Handling = new_boot | take_off(Log) | put_on(Log) | card_out(Absence) | nothing

// The card as its owner knows it. `awaited` are the files that have gone since the last reading.
type HandledCard { off: Set<Log> = Set(), awaited: Set<Log> = Set(), absence: Absence? = none }

// A card that's out is put back by whatever comes next. Returns whether there's a new reading.
fn HandledCard.handle(edit self, handling: Handling) -> Bool {
  if @absence.take() is some(absence) {
    put_card_back(absence)
    return false
  }

  match handling {
    :new_boot => {
      write_file("card/LOG1.CSV", "0,grid,{Clock.now().ms()}\n")
      _ = @off.swap_remove(:latest)
      @awaited = Set()
    }
    :take_off(log) => if @off.add(log) {
      main_host().run_function(() => io.rename("card/{log.file}", "./{log.file}"))
      @awaited.add(log)
    }
    :put_on(log) => if @off.swap_remove(log) {
      main_host().run_function(() => io.rename("./{log.file}", "card/{log.file}"))
      _ = @awaited.swap_remove(log)
    }
    :card_out(absence) => {
      take_card_out(absence)
      @absence = absence
    }
    :nothing => {}
  }

  handling is :new_boot
}

test "a logger's folder that's missing is reported once, and waited for" {
  with_tool(() => {
    process = start_command("watch --logger later --diary out")
    wait(10.5s)
    write_file("later/LOG1", "0,grid\n")
    wait(2s)
    stop(process)
    expect process.stderr().count("can't read") == 1 and process.stderr().contains("read again")
    expect stamps() == ["1,0,grid"]
  })
}

test "a folder that's empty for a while doesn't show that a line came late" {
  with_tool(() => {
    write_file("card/LOG1", "")
    process = start_command(watch_command)
    wait(10.5s)
    log("LOG1", "0,grid")
    wait(10s)
    remove_file("card/LOG1")
    wait(10m)
    write_file("card/LOG1", "0,battery\n")
    wait(2s)
    stop(process)
    expect printed_readings() == """
      1,0,grid,10:00:15,,10:00:16,
      2,0,battery,10:05:20,10:00:14,10:10:26,
      """
  })
}

test "a share that drops isn't a blackout, even if there's a file under its mount point" {
  with_tool(() => {
    log("LOG1", "0,generator")
    look_once()
    remove_file("card/LOG1")
    write_file("card/NOT_MOUNTED", "")
    look_once()
    wait(1h)
    look_once()
    expect printed_diary().contains("no power 0h00m")
  })
}

test "looks that can't reach the logger's files say nothing about the power or the boots" {
  (absence, was_emptied) = (each(Absence.all), each(false, true))
  with_tool(() => {
    process = start_command(watch_command)
    wait(10.5s)
    log("LOG1", "0,grid")
    wait(5s)
    if was_emptied { write_file("card/LOG1", "") }
    wait(5s)
    take_card_out(absence)
    wait(10m)
    put_card_back(absence)
    write_file("card/LOG1", "0,generator\n")
    wait(2s)
    stop(process)
    expect printed_readings().ends_with("2,0,generator,10:05:20,10:00:14,10:10:26,")
    expect printed_diary().contains("no power 0h00m")
  })
}

test "a folder that's missing for a while, and comes back unchanged, shows no blackout" {
  with_tool(() => {
    log("LOG1", "0,grid")
    look_once()
    wait(30m)
    expect run_command("watch --logger gone --diary out --once").exit_code == 1
    wait(30m)
    look_once()
    expect printed_diary().contains("no power 0h00m")
  })
}

test "a card that's put back unchanged only shows a blackout from then on" {
  (absence, options) = (each(Absence.all), each(logs_only, ""))
  with_tool(() => {
    process = watch_from(0h, options)
    run_logger(0h, :generator, 0, 360)
    wait(30s)
    take_card_out(absence)
    wait_until(9h)
    put_card_back(absence)
    run_logger(11h, :grid, 0, 60)
    _ = stop_and_read_diary(process)
    expect has_all(monday_figures(), ["no power 1h57m", "at most 9h04m"])
  })
}

test "a boot whose file is removed before the watcher is back isn't no power" {
  with_tool(() => {
    process = watch_from(0h, logs_only)
    run_in_two_files(:grid, 0, 599)
    _ = stop_and_read_diary(process)
    run_logger(12h, :generator, 0, 60)
    remove_file("card/LOG1.CSV")
    wait_until(14h)
    look_once()
    expect has_all(monday_figures(), ["no power 0h00m", "at most 4h02m"])
  })
}

test "a file that's removed costs no blackout once a new reading has been found" {
  with_tool(() => {
    process = watch_from(0h, logs_only)
    run_in_two_files(:grid, 0, 420)
    wait(30s)
    remove_file("card/LOG1.CSV")
    run_in_two_files(:grid, 421, 599)
    run_logger(12h, :generator, 0, 60)
    _ = stop_and_read_diary(process)
    expect monday_figures().contains("no power 1h58m")
  })
}

test "a file that's deleted while the logger writes to it leaves no blackout" {
  with_tool(() => {
    process = watch_from(0h, logs_only)
    run_in_two_files(:generator, 0, 360)
    wait(30s)
    remove_file("card/LOG2.CSV")
    wait_until(8h - 3s)
    _ = stop_and_read_diary(process)
    expect has_all(monday_figures(), ["no power 0h00m", "at most 8h00m"])
  })
}

// The steps are closer together than the watcher's heartbeats, and far enough apart for a blackout.
test "however files come and go, the blackouts are just the silences in which none was awaited" (
  handlings: List<Handling>,
  is_following: Bool,
  has_pattern: Bool,
) {
  set_time_limit(120s)
  command = "{watch_command} {if has_pattern { logs_only } else { "" }}"
  with_tool(() => {
    log("LOG2.CSV", "9000,battery")
    var card = HandledCard {}, silences = List<(Int, Int)>(), was_silent = false
    follower = if is_following { some(start_command(command)) } else { none }
    for handling in [Handling.new_boot] + handlings {
      (has_reading, began) = (card.handle(handling), Clock.now().ms())
      for pause in [0s, 4m] {
        wait(pause)
        if not is_following { _ = run_command("{command} --once") }
      }

      is_silent = card.absence is none and card.awaited.is_empty()
      if is_silent {
        from = if was_silent and not has_reading { silences.pop()?.0 else began } else { began }
        silences.push((from, Clock.now().ms()))
      }

      was_silent = is_silent
    }

    if follower is some(process) { stop(process) }
    found = main_host().run_function(() => journal.read("out").blackouts())
    expect found.size == silences.size
    for at, (from, to) in silences {
      expect (found[at].from - (from + 95_000)).abs() <= 2000
      expect (found[at].to - (to - 95_000)).abs() <= 2000
    }
  })
}

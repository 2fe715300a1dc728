// Plays the watcher's machine. Times are since Monday began in Lagos.
import server/scenarios {
  HostProcess, main_host, move_clock, power_loss, remove_file, run_command, start_command, wait,
}
import ../../fixtures { monday }
import ../../journal
import ../../main { switch_on }
import ../../readings { Source }
import ./commands { same_power, stop, stop_and_read_diary, watch_command }
import ./logger { run_logger, set_folder_readable, write_log_file }

pub fn wait_until(since_monday: Duration) {
  wait(Moment.epoch() + monday + since_monday - Clock.now())
}

// Starts the watcher just before this time, which is since Monday began.
pub fn watch_from(start: Duration, options: Str = "") -> HostProcess {
  move_clock(Moment.epoch() + monday + start - 10.5s - Clock.now())
  start_command("{watch_command} {options}")
}

pub fn cut_power(at: Duration) {
  wait_until(at)
  power_loss()
}

// Starts the machine 10s after this time, and the watcher 35s after that.
pub fn start_up(at: Duration, options: Str = "") -> HostProcess {
  wait_until(at + 10.1s)  // The start is only known to a millisecond, and is printed rounded down.
  switch_on()
  wait_until(at + 45s)
  start_command("{watch_command} {options}")
}

// Plays Monday's first three lines.
pub fn watch_briefly(options: Str = "") -> HostProcess {
  process = watch_from(0h, options)
  run_logger(0h, :grid, 0, 2)
  wait_until(2m + 10s)
  process
}

// Plays Monday's grid boot, up to its last line at 09:59.
pub fn watch_the_grid(options: Str = same_power) -> HostProcess {
  process = watch_from(0h, options)
  run_logger(0h, :grid, 0, 599)
  process
}

pub const power_fails = 9h + 59m + 30s

// The power returns for an hour, and the logger's first line comes before the watcher is there.
pub fn run_for_an_hour(from: Duration, source: Source) -> Text {
  run_logger(from, source, 0, 0)
  process = start_up(from)
  run_logger(from, source, 1, 60)
  stop_and_read_diary(process)
}

// When the machine was off, by the time since Monday began.
pub fn saved_outages() -> List<(Duration, Duration)> {
  wait(2s)
  found = main_host().run_function(() => journal.read("out").presence.outages)
  found.map(outage => (since_monday(outage.from), since_monday(outage.to)))
}

fn since_monday(time: Int) -> Duration { Duration.from_seconds((time - monday.ms()) / 1000) }

// What leaves the watcher unable to vouch for the time after its machine goes down.
pub type Mishap =
  | stopped
  | stopped_without_folder
  | once_after_kill
  | once_without_folder
  | folder_locked
  | folder_emptied
  | file_locked

pub fn Mishap.befall(self, process: HostProcess) {
  if self is :once_after_kill | :once_without_folder { process.signal(:kill) }
  if self is :stopped_without_folder | :once_without_folder | :folder_locked {
    set_folder_readable(false)
  }

  match self {
    :stopped | :stopped_without_folder => stop(process)
    :once_after_kill | :once_without_folder => _ = run_command("{watch_command} --once")
    :folder_locked => {}
    :folder_emptied => remove_file("card/LOG1.CSV")
    :file_locked => write_log_file("LOG2.CSV", "", modified: 0, is_unread: true)
  }
}

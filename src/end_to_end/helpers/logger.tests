// Plays the logger, and all that can happen to its card.
import file_details
import io
import system
import server/scenarios { main_host, read_file, write_file }
import ../../fixtures { lines }
import ../../readings { Source }
import ./commands { look_once }
import ./machine { wait_until }

// Adds a line to one of the logger's files.
pub fn log(name: Str, line: Str) {
  write_file("card/{name}", ((scenarios.read_file("card/{name}") else "").bytes) + "{line}\n")
}

// The files' times are true ones, as a file server would give them.
pub fn write_log_file(name: Str, text: Str, modified: Int, is_unread: Bool) {
  write_file("card/{name}", text)
  time = system.FileTime.of(Moment.from_ms(modified))
  main_host().run_function(() => file_details.set_times("card/{name}", time, time))
  if is_unread { set_mode(name, 0) }
}

// Has the watcher find a first reading, since the looks before that give no earliest time. It's
// listed as boot 1.
pub fn find_an_older_boot() {
  write_file("card/LOG1", "")
  log("LOG9", "9000,battery")
  look_once()
}

// Writes a line a minute to LOG1.CSV, for a boot that starts so long after Monday does.
pub fn run_logger(start: Duration, source: Source, first: Int, last: Int) {
  for minute in first..=last {
    wait_until(start + minute * 1m)
    before = if minute == 0 { "" } else { read_file("card/LOG1.CSV") else "" }
    write_file("card/LOG1.CSV", before + lines(source, minute, minute))
  }
}

// Writes those lines on time, for a boot that starts with Monday and goes on into LOG2.CSV at
// 05:00.
pub fn run_in_two_files(source: Source, first: Int, last: Int) {
  for minute in first..=last {
    wait_until(minute * 1m)
    log(if minute < 300 { "LOG1.CSV" } else { "LOG2.CSV" }, "{minute * 60},{source}")
  }
}

pub fn set_mode(name: Str, mode: Int) {
  main_host().run_function(() => file_details.chmod("card/{name}", mode))
}

// Keeps the logger's folder from being read, or lets it be read again.
pub fn set_folder_readable(is_readable: Bool) {
  main_host().run_function(() => file_details.chmod("card", if is_readable { 0o755 } else { 0 }))
}

// What's left of the logger's folder while its card is out of reach.
pub type Absence =
  | missing
  | replaced         // by an empty one
  | emptied          // It's the same folder, with no files.
  | other_file       // The same, but there's one that isn't the logger's.
  | unreadable_file  // The same, but that can't be read.
  | locked
  | only_names  // A share that has dropped may still give its files' names, but nothing else.

pub fn take_card_out(absence: Absence) {
  main_host().run_function(() => match absence {
    :missing | :replaced => io.rename("card", "drawer")
    :emptied | :other_file | :unreadable_file => move_files("card", "drawer")
    :locked => file_details.chmod("card", 0)
    :only_names => file_details.chmod("card", 0o444)
  })

  if absence is :replaced { main_host().run_function(() => io.make_folders("card")) }
  if absence is :other_file | :unreadable_file { write_file("card/other", "not mounted\n") }
  if absence is :unreadable_file { set_mode("other", 0) }
}

pub fn put_card_back(absence: Absence) {
  main_host().run_function(() => match absence {
    :missing | :replaced => {
      io.remove("card")
      io.rename("drawer", "card")
    }
    :emptied | :other_file | :unreadable_file => {
      io.remove("card/other")
      move_files("drawer", "card")
      io.remove("drawer")
    }
    :locked | :only_names => file_details.chmod("card", 0o755)
  })
}

fn move_files(from: Path, to: Path) {
  io.make_folders(to)
  for name in io.list_names(from) { io.rename("{from}/{name}", "{to}/{name}") }
}

// Runs the program's commands, and picks out parts of what they print.
import io
import server/scenarios { CommandResult, HostProcess, main_host, read_file, run_command, wait }

pub const watch_command = "watch --logger card --diary out"
pub const diary_command = "diary --diary out"
pub const readings_command = "readings --diary out"
pub const total_command = "total --diary out"
pub const monday_to_wednesday = "total --diary out --from 2027-03-01 --to 2027-03-03"
pub const logs_only = "--files LOG#.CSV"
pub const same_power = "--same-power yes"

pub fn look_once(options: Str = "") {
  expect run_command("{watch_command} --once {options}") == CommandResult {}
}

pub fn stop(process: HostProcess) {
  process.signal(:term)
  expect process.wait_for_exit(5s) == 0
}

// The readings, without the header, the date and the zone.
pub fn printed_readings() -> Text {
  printed = run_command(readings_command)
  expect printed.exit_code == 0
  printed.stdout.lines()[1..].join("\n").replace("2027-03-01T", "").replace("+01:00", "")
}

// The boots, stamps and sources of the readings.
pub fn stamps() -> List<Text> {
  printed_readings().lines().map(line => line.split(',').list()[..3].join(","))
}

pub fn printed_diary() -> Text { run_command(diary_command).stdout }

pub fn diary_after(options: Str) -> Text {
  look_once(options)
  printed_diary()
}

pub fn stop_and_read_diary(process: HostProcess) -> Text {
  wait(2s)
  stop(process)
  printed_diary()
}

pub fn has_all(diary_text: Str, parts: [Str]) -> Bool {
  parts.all(part => diary_text.contains(part))
}

pub fn warnings(diary_text: Str) -> List<Text> {
  diary_text.lines().filter(line => line.starts_with("!")).map(line => copy line)
}

pub const held_up_once =
  "! Lines were held up 1 time, so the silence before them isn't counted as no power."

pub fn outage_rows(diary_text: Str) -> List<Text> {
  diary_text.lines().filter(line => line.ends_with("machine off")).map(line => copy line.trim())
}

// The three lines that begin each day of a diary.
pub fn day_headings(diary_text: Str) -> List<Text> {
  diary_text.split_text("\n\n")
    .filter(part => part.contains("Generator"))
    .map(day => { day.lines()[..3].join("\n") })
}

pub fn monday_figures() -> Text {
  days = day_headings(printed_diary())
  days.first_where(day => day.starts_with("Monday")) else panic("Monday isn't listed")
}

pub fn saved_files() -> List<(Text, Text?)> {
  names = main_host().run_function(() => io.list_names("out"))
  names.map(name => (name, read_file("out/{name}")))
}

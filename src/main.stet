// The command line, the signals and the exit codes.
import cli
import io
import sockets
import system
import tasks
import time { Date }
import zone { Zone }
import ./boots { Answer, Logger }
import ./clocks
import ./diary
import ./export
import ./journal { Journal }
import ./names { Pattern }
import ./watcher { Folders, Watcher }

// Gives true times to the readings of a power logger whose clock starts over at every blackout.
data Options { command: Command }

type Command =
  | watch(Watch)     // follow the logger's folder, and keep the diary
  | diary(Saved)     // print the diary as it stands
  | readings(Saved)  // print every reading with its true time, as CSV
  | total(Total)     // print the generator's hours from one date to another

data Watch {
  logger: cli.File,  // the folder that the logger writes to
  diary: cli.File,  // the folder to keep the diary in
  interval: Span?,  // the longest time between two lines (at first 1m, and then as last given)
  slack: Span?,  // how early or late a line may arrive (at first 5s, and then as last given)
  files: Pattern?,  // the logger's files, as in 'LOG#.CSV' (at first all, and then as last given)
  same_power: Answer?,  // whether this machine shares the logger's power (as last given)
  once: Bool,  // take one look, and stop
}

data Saved {
  diary: cli.File,  // the folder that the diary is kept in
}

data Total {
  diary: cli.File,  // the folder that the diary is kept in
  from: Date,       // the first day to count, as in 2027-03-01
  to: Date,         // the last day to count
}

type Span = Duration where 1s <= it <= 24h

Options is cli.Cli { command as "COMMAND" }

Watch is cli.Cli {
  logger as "--logger FOLDER"
  diary as "--diary FOLDER"
  interval as "--interval DURATION"
  slack as "--slack DURATION"
  files as "--files PATTERN"
  same_power as "--same-power ANSWER"
}

Saved is cli.Cli { diary as "--diary FOLDER" }

Total is cli.Cli {
  diary as "--diary FOLDER"
  from as "--from DATE"
  to as "--to DATE"
}

// How long the last look may take after a signal.
const grace = 30s

fn watch(options: Watch, local: Zone) -> u8 {
  // Nothing is written until the folders have been found to be apart.
  claim before io.make_folders(_, _) { last is_nested returned false }
  claim before Journal.open(_, _) { last is_nested returned false }

  start_delay = clocks.since_machine_start()  // A long journal takes a while to open.
  folders = Folders { logger: options.logger.path(), diary: options.diary.path() }
  if is_nested(folders) { return refuse_nested_folders() }
  io.make_folders(folders.diary)

  // --logger may be a link that led nowhere until now.
  if is_nested(folders) { return refuse_nested_folders() }

  opened = Journal.open(folders.diary, saved => Logger {
    interval: options.interval?.ms() else saved.interval,
    slack: options.slack?.ms() else saved.slack,
    files: options.files else saved.files,
    same_power: options.same_power else saved.same_power,
  }) catch io.Error { reason: :busy, .. } {
    return io.report(1, "powerdiary: another watcher is keeping this diary")
  }

  var follower = Watcher(folders, local, opened)
  follower.save_start(start_delay)
  if options.once {
    follower.look_once()
    return if follower.trouble is none { 0 } else { 1 }
  }

  _ = sockets.until_signal([:int, :term, :hup], grace, () => {
    follower.follow()
    tasks.uncanceled(forever, () => follower.look_once())
  })

  0
}

// Whether either folder is the other, or is inside it. The limits in package.stet allow writing
// anywhere in the diary's folder, so they only protect a logger's folder that's apart from it.
// One that can't be reached just now is taken to be apart, and the watcher reports it.
fn is_nested(folders: Folders) -> Bool {
  (io.is_within(folders.diary, folders.logger) catch _ { false })
    or (io.is_within(folders.logger, folders.diary) catch _ { false })
    or (io.is_same_file(folders.logger, folders.diary) catch _ { false })  // mounted twice
}

fn refuse_nested_folders() -> u8 {
  cli.report(cli.invalid("powerdiary", "neither --logger nor --diary can be inside the other"))
}

fn total(options: Total, local: Zone) -> u8 {
  // It changes no file.
  claim never uses files except [files.read]

  if options.from > options.to {
    return cli.report(cli.invalid("powerdiary", "--from is after --to"))
  }

  history = journal.read(options.diary.path())
  io.write_stdout(diary.total_text(options.from, options.to, history, local))
  0
}

fn run(command: Command) -> u8 {
  local = zone.local(system.time_zone())
  match command {
    :watch(options) => return watch(options, local)
    :diary(saved) => io.write_stdout(diary.text(journal.read(saved.diary.path()), local))
    :readings(saved) => {
      history = journal.read(saved.diary.path())
      io.with_stdout(add => export.write_readings(history, local, add))
    }
    :total(options) => return total(options, local)
  }

  0
}

fn main() -> u8 {
  options = cli.read<Options>("powerdiary") catch e { return cli.report(e) }
  run(options.command) catch e { io.report(1, "powerdiary: {e}") }
}

// Which options and folders are accepted.
import io
import server/scenarios { CommandResult, main_host, read_file, run_command, write_file }
import ../main { with_tool }
import ./helpers/commands { look_once, printed_readings, readings_command, watch_command }
import ./helpers/logger { log }

with scenarios

test "a wrong command line exits with 2, and a missing folder or journal with 1" {
  with_tool(() => {
    expect run_command("watch --logger card --diary card/.").exit_code == 2
    expect run_command("watch --logger new --diary new").exit_code == 2
    expect run_command("{watch_command} --slack 0s").exit_code == 2
    expect run_command("watch --logger nowhere --diary elsewhere --once").exit_code == 1
    expect run_command(readings_command).exit_code == 1
  })
}

test "an interval or a slack can be 24h" {
  with_tool(() => look_once(each("--interval 24h", "--slack 24h")))
}

test "an interval or a slack that's out of range is refused by name, and no folder is made" {
  (option, value) = each(("--interval", "25h"), ("--interval", "999ms"), ("--slack", "25h"))
  with_tool(() => {
    refused = run_command("{watch_command} --once {option} {value}")
    expect refused.exit_code == 2 and refused.stderr.contains(option)
    expect not main_host().run_function(() => io.exists("out"))
  })
}

test "a new slack applies to all that's saved, and is remembered" {
  with_tool(() => {
    log("LOG1", "0,grid")
    look_once()
    look_once("--slack 30s")
    look_once()
    expect printed_readings() == "1,0,grid,10:00:30,,10:00:31,"
  })
}

test "a pattern that's empty or has a slash is refused, and changes nothing" {
  with_tool(() => {
    if each(false, true) { look_once() }
    before = read_file("out/journal")
    printed = run_command("{watch_command} --once --files {each("''", "card/LOG#.CSV")}")
    expect printed.exit_code == 2 and printed.stderr.contains("--files")
    expect read_file("out/journal") == before
  })
}

test "neither folder can be inside the other, and nothing is made when they're refused" {
  (logger, diary) = each(
    ("card", "card/sub"),
    ("card", "card/sub/deeper"),
    ("card/", "./card/../card/sub"),
    ("card", "."),
    ("new", "new/sub"),
    ("new/card", "new"),
  )

  with_tool(() => {
    write_file("card/LOG1", "")
    printed = run_command("watch --logger {logger} --diary {diary} --once")
    expect printed.exit_code == 2 and printed.stderr.contains("inside the other")
    expect main_host().run_function(() => io.list_names("card")) == ["LOG1"]
    expect not main_host().run_function(() => io.exists("new") or io.exists("journal"))
  })
}

test "folders whose names only begin alike are apart" {
  with_tool(() => {
    expect run_command("watch --logger card --diary card2 --once") == CommandResult {}
    expect run_command("watch --logger card --diary car --once") == CommandResult {}
  })
}

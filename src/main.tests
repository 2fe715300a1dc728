// These tests run the real main on a simulated machine, whose clock starts at 09:00 UTC on
// 1 March 2027. That's 10:00 in Lagos.
import file_details
import random
import sim
import unix
import server/scenarios {
  CommandResult, HostProcess, main_host, move_clock, power_loss, read_file, remove_file,
  run_command, set_disk_fault, start_command, wait, write_file,
}
import ./fixtures { lagos_rule, lines, london_rule, monday }
import ./household { Habits, Story, TrueBoot }
import ./printed
import ./readings as logged { Source }

with scenarios

const boot_id_file = "/proc/sys/kernel/random/boot_id"
const watch_command = "watch --logger card --diary out"
const diary_command = "diary --diary out"
const readings_command = "readings --diary out"

// The logger's folder is card/, and starts empty. `zone` is a rule for TZ.
fn with_tool(zone: Str = lagos_rule, scene: fn()) {
  scenarios.run(
    main_since_switched_on,
    autostart: false,
    settings: ["TZ={zone}"],
    files: [(boot_id_file, "first\n")],
    () => {
      main_host().run_function(() => io.make_folders("card"))
      scene()
    },
  )
}

// The simulated machine's uptime goes on through a power cut. So `switch_on` saves what it was in
// this file, and the program is given the time since.
const switched_on_file = "switched_on"

type SinceSwitchedOn { zero: Int }

SinceSwitchedOn is unix.Process {
  fn read_clock(self, which: unix.SystemClock) -> Int {
    unix.Process.read_clock(which) - if which is :since_boot { @zero } else { 0 }
  }

  forward pid,
    user,
    group,
    identity,
    groups,
    is_alive,
    resource_limit,
    priority,
    host_name,
    program_name,
    program_path,
    system,
    uname,
    cpu_count,
    cpus,
    resource_usage
}

fn main_since_switched_on() -> u8 {
  saved = io.read_text(switched_on_file) catch _ { "0" }
  with unix.Process = SinceSwitchedOn {
    zero: saved.to_int() else panic("switch_on saves a number"),
  } {
    main()
  }
}

fn switch_on() {
  now = main_host().run_function(() => unix.Process.read_clock(:since_boot))
  write_file(switched_on_file, "{now}")
  write_file(boot_id_file, "{now}\n")
}

// Adds a line to one of the logger's files.
fn log(name: Str, line: Str) {
  write_file("card/{name}", ((scenarios.read_file("card/{name}") else "").bytes) + "{line}\n")
}

fn stop(process: HostProcess) {
  process.signal(:term)
  expect process.wait_for_exit(5s) == 0
}

fn printed_diary() -> Text { run_command(diary_command).stdout }

// The readings, without the header, the date and the zone.
fn readings() -> Text {
  printed = run_command(readings_command)
  expect printed.exit_code == 0
  printed.stdout.lines()[1..].join("\n").replace("2027-03-01T", "").replace("+01:00", "")
}

test "lines are saved as they appear, and outlast being overwritten" {
  with_tool(() => {
    write_file("card/LOG1", "")
    process = start_command(watch_command)
    wait(10.5s)
    log("LOG1", "0,grid")
    wait(1m)
    log("LOG1", "60,grid")
    wait(5m)
    write_file("card/LOG1", "0,generator\n")
    wait(2s)
    stop(process)
    expect readings() == """
      1,0,grid,10:00:10,10:00:04,10:00:16,
      1,60,grid,10:01:10,10:01:04,10:01:16,
      2,0,generator,10:06:10,10:06:05,10:06:16,
      """
  })
}

fn look_once(options: Str = "") {
  expect run_command("{watch_command} --once {options}") == CommandResult {}
}

// Has the watcher find a first reading, since the looks before that give no earliest time. It's
// listed as boot 1.
fn find_an_older_boot() {
  write_file("card/LOG1", "")
  log("LOG9", "9000,battery")
  look_once()
}

test "lines found after an absence get a range, which the next arrival narrows" {
  with_tool(() => {
    find_an_older_boot()
    wait(1h)
    write_file("card/LOG1", "0,generator\n60,generator\n")
    process = start_command(watch_command)
    wait(20.5s)
    expect readings() == """
      1,9000,battery,10:00:05,,10:00:06,
      2,0,generator,10:29:30,09:59:55,10:59:06,
      2,60,generator,10:30:30,10:00:55,11:00:06,
      """

    log("LOG1", "120,generator")
    wait(1s)
    expect readings().contains("\n2,0,generator,10:58:20,10:58:15,10:58:26,\n")
    stop(process)
  })
}

test "a new boot's line is saved, even if its file keeps the same size and time" {
  with_tool(() => {
    process = start_command(watch_command)
    for volts in [229, 231] {
      wait(1m)
      write_log_file("LOG1", "0,grid,{volts}V\n", modified: 0, is_unread: false)
    }

    wait(2s)
    stop(process)
    expect stamps() == ["1,0,grid", "2,0,grid"]
  })
}

test "what was there before the first look has no earliest time" {
  with_tool(() => {
    write_file("card/LOG1", "0,grid\n")
    write_file("card/LOG2", "3600,battery\n")
    write_file("card/.hidden", "0,generator\n")
    look_once()
    look_once()
    expect readings() == "1,3600,battery,10:00:05,,10:00:06,\n2,0,grid,10:00:05,,10:00:06,"
  })
}

test "a new slack applies to all that's saved, and is remembered" {
  with_tool(() => {
    log("LOG1", "0,grid")
    look_once()
    look_once("--slack 30s")
    look_once()
    expect readings() == "1,0,grid,10:00:30,,10:00:31,"
  })
}

test "a folder that's empty for a while doesn't show that a line came late" {
  with_tool(() => {
    write_file("card/LOG1", "")
    process = start_command(watch_command)
    wait(10.5s)
    log("LOG1", "0,grid")
    wait(10s)
    remove_file("card/LOG1")
    wait(10m)
    write_file("card/LOG1", "0,battery\n")
    wait(2s)
    stop(process)
    expect readings() == """
      1,0,grid,10:00:15,,10:00:16,
      2,0,battery,10:05:20,10:00:14,10:10:26,
      """
  })
}

test "a file that can't be read is reported once, and the others are still saved" {
  with_tool(() => {
    log("LOG1", "0,grid")
    log("notes", "private")
    set_mode("notes", 0)
    process = start_command(watch_command)
    wait(10s)
    stop(process)
    expect process.stderr().count("can't read") == 1
    expect readings().starts_with("1,0,grid,")
  })
}

fn set_mode(name: Str, mode: Int) {
  main_host().run_function(() => file_details.chmod("card/{name}", mode))
}

// Leaves a boot's three files for the next look to find, with the second unreadable.
fn lock_the_middle_file() {
  write_file("card/LOG1", "")
  look_once()
  wait(3m)
  for number in 1..=3 { log("LOG{number}", "{(number - 1) * 60},grid") }
  set_mode("LOG2", 0)
}

test "lines that are read out of turn are kept without times, and reported" {
  with_tool(() => {
    lock_the_middle_file()
    expect run_command("{watch_command} --once").exit_code == 1
    set_mode("LOG2", 0o644)
    look_once()
    expect readings() == """
      1,0,grid,10:01:05,,10:01:06,
      1,120,grid,10:03:05,,10:03:06,
      ,60,grid,,,,out_of_turn
      """

    expect (read_file("out/diary.txt") else "").contains("! 1 reading couldn't be read in turn")
  })
}

test "a file that only fails once is still read in turn" {
  with_tool(() => {
    lock_the_middle_file()
    process = start_command(watch_command)
    wait(0.5s)  // The first try has failed, and the second hasn't begun.
    set_mode("LOG2", 0o644)
    wait(2s)
    stop(process)
    expect stamps() == ["1,0,grid", "1,60,grid", "1,120,grid"]
  })
}

test "a file that's read at one try and fails at the next loses no line" {
  with_tool(() => {
    lock_the_middle_file()
    process = start_command(watch_command)
    wait(0.5s)
    log("LOG3", "180,grid")
    set_mode("LOG3", 0)
    wait(5s)
    for name in ["LOG2", "LOG3"] { set_mode(name, 0o644) }
    wait(2s)
    stop(process)
    expect stamps() == ["1,0,grid", "1,120,grid", "1,180,grid", ",60,grid"]
  })
}

test "a line that's read at one try and overwritten before the next is saved" {
  with_tool(() => {
    lock_the_middle_file()
    process = start_command(watch_command)
    wait(0.5s)
    write_file("card/LOG1", "")
    wait(2s)
    stop(process)
    expect stamps() == ["1,0,grid", "1,120,grid"]
  })
}

test "a logger's folder that's missing is reported once, and waited for" {
  with_tool(() => {
    process = start_command("watch --logger later --diary out")
    wait(10.5s)
    write_file("later/LOG1", "0,grid\n")
    wait(2s)
    stop(process)
    expect process.stderr().count("can't read") == 1 and process.stderr().contains("read again")
    expect stamps() == ["1,0,grid"]
  })
}

test "lines are still saved while diary.txt can't be written" {
  with_tool(() => {
    write_file("out/diary.txt/in the way", "")
    process = start_command(watch_command)
    wait(10s)
    log("LOG1", "0,grid")
    wait(2s)
    expect process.exit_code() is none and process.stderr().contains("can't write")
    expect stamps() == ["1,0,grid"]
    process.signal(:term)
    expect process.wait_for_exit(5s) == 143  // It fails while stopping, so the signal ends it.
  })
}

test "a damaged journal is reported by every command, and left as it is" {
  with_tool(() => {
    look_once()
    damaged = "!" + (read_file("out/journal") else "").repeat(2)
    write_file("out/journal", damaged)
    command = each(diary_command, readings_command, monday_to_wednesday, watch_command)
    expect run_command(command)
      == CommandResult { exit_code: 1, stderr: "powerdiary: the journal is damaged at line 1\n" }
    expect read_file("out/journal") == damaged
  })
}

test "a second watcher is refused" {
  with_tool(() => {
    first = start_command(watch_command)
    wait(1s)
    expect run_command(watch_command) == CommandResult {
      exit_code: 1,
      stderr: "powerdiary: another watcher is keeping this diary\n",
    }

    stop(first)
  })
}

test "mistakes on the command line" {
  with_tool(() => {
    expect run_command("watch --logger card --diary card/.").exit_code == 2
    expect run_command("watch --logger new --diary new").exit_code == 2
    expect run_command("{watch_command} --slack 0s").exit_code == 2
    expect run_command("watch --logger nowhere --diary elsewhere --once").exit_code == 1
    expect run_command(readings_command).exit_code == 1
  })
}

test "neither folder can be inside the other, and nothing is made when they're refused" {
  (logger, diary) = each(
    ("card", "card/sub"),
    ("card", "card/sub/deeper"),
    ("card/", "./card/../card/sub"),
    ("card", "."),
    ("new", "new/sub"),
    ("new/card", "new"),
  )

  with_tool(() => {
    write_file("card/LOG1", "")
    printed = run_command("watch --logger {logger} --diary {diary} --once")
    expect printed.exit_code == 2 and printed.stderr.contains("inside the other")
    expect main_host().run_function(() => io.list_names("card")) == ["LOG1"]
    expect not main_host().run_function(() => io.exists("new") or io.exists("journal"))
  })
}

test "folders whose names only begin alike are apart" {
  with_tool(() => {
    expect run_command("watch --logger card --diary card2 --once") == CommandResult {}
    expect run_command("watch --logger card --diary car --once") == CommandResult {}
  })
}

// The boots, stamps and sources of the readings.
fn stamps() -> List<Text> {
  readings().lines().map(line => line.split(',').list()[..3].join(","))
}

test "whatever fails during a look, no line is lost or counted twice" {
  with_tool(() => {
    log("LOG1", "0,grid")
    look_once()
    wait(1m)
    log("LOG1", "60,battery")
    _ = simulate(() => run_command("{watch_command} --once"))
    expect run_command("{watch_command} --once").exit_code == 0

    write_file("card/LOG1", "")
    power_loss()
    expect stamps().map(line => line[2..]) == ["0,grid", "60,battery"]
  })
}

test "a line that comes at any point in a look is found once, and in order" {
  with_tool(() => {
    write_file("card/LOG1", "0,grid\n")
    write_file("card/LOG2", "9000,battery\n")
    look_once()
    wait(3m)
    log("LOG1", "60,grid")
    operation = each(1..=70)
    (_, paused) = sim.pause_at_file_operation(
      operation,
      1s,
      () => look_once(),
      _ => {
        log("LOG1", "120,grid")
        write_file("card/LOG2", "180,grid\n")
      },
    )

    if operation == 70 { expect paused is none }  // So no operation was left out.
    if paused is none { return }
    look_once()
    expect stamps().map(line => line[2..])
      == ["9000,battery", "0,grid", "60,grid", "120,grid", "180,grid"]
  })
}

test "the diary is kept up to date while the watcher runs" {
  with_tool(() => {
    process = start_command(watch_command)
    wait(10.5s)
    expect read_file("out/diary.txt")
      == "Power diary, up to 2027-03-01 10:00:00 WAT\n\nThere are no readings yet.\n"

    for minute, source in ["grid", "generator", "generator", "generator", "battery"] {
      log("LOG1", "{minute * 60},{source}")
      wait(1m)
    }

    expect (read_file("out/diary.txt") else "").contains("Generator 0h03m (at least 0h02m,")
    stop(process)
    expect read_file("out/diary.txt") == printed_diary()
  })
}

test "when the machine learns the date, what it saw since it started is moved too" {
  with_tool(() => {
    var process = start_command(watch_command)
    wait(10.5s)
    log("LOG1", "0,grid")
    wait(10s)

    // The watcher needn't be running when the date is set.
    is_restarted = each(false, true)
    if is_restarted { stop(process) }
    move_clock(3h)
    if is_restarted { process = start_command(watch_command) }
    wait(50s)
    log("LOG1", "60,grid")
    wait(2s)
    expect readings()
      == "1,0,grid,13:00:10,13:00:04,13:00:16,\n1,60,grid,13:01:10,13:01:04,13:01:16,"
    stop(process)
    expect read_file("out/diary.txt") == printed_diary()
  })
}

// A line arrives at 10:00:10, on a machine that has just started with its date out by `error`.
// Returns its reading once the date has been put right.
fn reading_after_wrong_date(error: Duration, until_set: Duration) -> Text {
  move_clock(error)
  find_an_older_boot()
  process = start_command(watch_command)
  wait(10.5s)
  log("LOG1", "0,grid")
  wait(2s)
  stop(process)
  wait(until_set)
  move_clock(0s - error)
  expect run_command("{watch_command} --once").exit_code == 0  // It logs the correction.
  [_, reading] = readings().lines() else panic("there are two readings")
  reading
}

test "a date that was only 40s behind is corrected too" {
  with_tool(() => {
    expect reading_after_wrong_date(0s - 40s, 1m) == "2,0,grid,10:00:10,10:00:05,10:00:16,"
  })
}

test "any error that drift couldn't explain is corrected" (seconds: u8, minutes: u8) {
  error = Duration.from_seconds((3 + Int(seconds)) * each(-1, 1))
  with_tool(() => {
    expect reading_after_wrong_date(error, Int(minutes) * 1m)
      == "2,0,grid,10:00:10,10:00:05,10:00:16,"
  })
}

test "mending a week's drift doesn't move what was seen at its start" {
  with_tool(() => {
    log("LOG1", "0,grid")
    look_once()
    wait(7 * 24h)
    move_clock(each(30s, 0s - 30s))
    look_once()
    expect readings() == "1,0,grid,10:00:05,,10:00:06,"
  })
}

test "what an earlier run of the machine saw isn't moved" {
  with_tool(() => {
    log("LOG1", "0,grid")
    look_once()
    write_file(boot_id_file, "second\n")
    move_clock(3h)
    look_once()
    expect readings() == "1,0,grid,10:00:05,,10:00:06,"
  })
}

test "a full disk stops the watcher with a message, and the next run catches up" {
  with_tool(() => {
    process = start_command(watch_command)
    wait(10s)
    log("LOG1", "0,grid")
    set_disk_fault(:full)
    expect process.wait_for_exit(5s) == 1 and process.stderr().contains("out/journal")
    set_disk_fault(:ok)
    look_once()
    expect stamps() == ["1,0,grid"]
  })
}

test "a share that drops isn't a blackout, even if there's a file under its mount point" {
  with_tool(() => {
    log("LOG1", "0,generator")
    look_once()
    remove_file("card/LOG1")
    write_file("card/NOT_MOUNTED", "")
    look_once()
    wait(1h)
    look_once()
    expect printed_diary().contains("no power 0h00m")
  })
}

test "looks that can't reach the logger's files say nothing about the power or the boots" {
  (absence, was_emptied) = (each(Absence.all), each(false, true))
  with_tool(() => {
    process = start_command(watch_command)
    wait(10.5s)
    log("LOG1", "0,grid")
    wait(5s)
    if was_emptied { write_file("card/LOG1", "") }
    wait(5s)
    take_card_out(absence)
    wait(10m)
    put_card_back(absence)
    write_file("card/LOG1", "0,generator\n")
    wait(2s)
    stop(process)
    expect readings().ends_with("2,0,generator,10:05:20,10:00:14,10:10:26,")
    expect printed_diary().contains("no power 0h00m")
  })
}

test "a date that's set while the logger's folder is missing still corrects the readings" {
  with_tool(() => {
    log("LOG1", "0,grid")
    process = start_command(watch_command)
    wait(10s)
    take_card_out(:missing)
    wait(2s)
    move_clock(3h)
    wait(2s)
    expect readings() == "1,0,grid,13:00:05,,13:00:06,"
    stop(process)
  })
}

test "a new date or option is remembered, however the card is out of reach" {
  absence = each(Absence.all)
  (moved, options, expected) = each(
    (3h, "", "1,0,grid,13:00:05,,13:00:06,"),
    (0s, "--slack 30s", "1,0,grid,10:00:30,,10:00:31,"),
  )

  with_tool(() => {
    log("LOG1", "0,grid")
    look_once()
    take_card_out(absence)
    move_clock(moved)
    _ = run_command("{watch_command} --once {options}")
    power_loss()
    expect readings() == expected
    expect read_file("out/diary.txt") == printed_diary()
  })
}

test "a folder that's missing for a while, and comes back unchanged, shows no blackout" {
  with_tool(() => {
    log("LOG1", "0,grid")
    look_once()
    wait(30m)
    expect run_command("watch --logger gone --diary out --once").exit_code == 1
    wait(30m)
    look_once()
    expect printed_diary().contains("no power 0h00m")
  })
}

// The computer that the watcher runs on. It has no clock battery, and loses power whenever the
// watcher is away.
type Machine {
  command: Text,
  is_following: Bool,  // If not, the watcher is run with --once for each look.
  rng: random.Rng,
  is_up: Bool = false,
  date_error: Duration = 0s,
  follower: HostProcess? = none,
  unread: List<Text> = [],
  meddling: List<(Stray, Meddling)> = [],  // what's done to other files, one before each look
}

fn Machine.look(edit self, unread: [Text]) {
  if @meddling.pop() is some((stray, meddling)) { meddle(stray.file, meddling) }
  for name in @unread { set_mode(name, 0o644) }
  for name in unread { set_mode(name, 0) }
  is_any_unlocked = @unread.any(name => not unread.has(name))
  @unread = copy unread
  if not @is_up { @start() } else if @rng.chance(0.1) { @learn_date() }

  if not @is_following { @look_once() }

  // The story takes this look to have read such a file, though it may be overwritten at once.
  if @is_following and is_any_unlocked { wait(0.1s) }
}

fn Machine.look_once(self) {
  expect run_command("{@command} --once").exit_code == if @unread.is_empty() { 0 } else { 1 }
}

fn Machine.start(edit self) {
  @is_up = true
  write_file(boot_id_file, "{@rng.next()}\n")
  errors = [0s, 61s, 0s - 61s, 0s - 3h, 400 * 24h]
  @date_error = errors[@rng.below(errors.size)]
  move_clock(@date_error)
  if @is_following { @follower = start_command(@command) }
}

fn Machine.learn_date(edit self) { move_clock(0s - replace(edit @date_error, 0s)) }

// README.md takes it for granted that the watcher gets a look by the right date.
fn Machine.go_down(edit self) {
  wait(0.1s)
  @learn_date()
  if @follower.take() is some(process) { stop(process) } else { @look_once() }
  power_loss()
  @is_up = false
}

// The files' times are true ones, as a file server would give them.
fn write_log_file(name: Str, text: Str, modified: Int, is_unread: Bool) {
  write_file("card/{name}", text)
  time = system.FileTime.of(Moment.from_ms(modified))
  main_host().run_function(() => file_details.set_times("card/{name}", time, time))
  if is_unread { set_mode(name, 0) }
}

// Handles each event when its true time comes, whatever is done to the machine's date meanwhile.
fn play_in_time<T, E>(events: [(Int, T)], handle: fn(T) fails E) {
  (began, began_at) = (Clock.monotonic(), Clock.now().ms())
  for (time, event) in events {
    left = Duration.from_ms(time - began_at) - (Clock.monotonic() - began)
    if left > 0s { wait(left) }
    handle(event)
  }
}

fn play(story: Story, take machine: Machine) {
  play_in_time(story.events, event => match event {
    :write(name, text, modified) => write_log_file(name, text, modified, machine.unread.has(name))
    :look(unread) => machine.look(unread)
    :leave => machine.go_down()
  })
}

// The commands take a little time of their own, which erratic arrivals would leave no slack for.
test "households go through the whole program, on a machine that starts with a wrong date" (
  seed: u32,
  drawn: Habits,
  is_following: Bool,
) {
  set_time_limit(120s)
  expect_true_diary(seed, Habits { ..drawn, has_erratic_arrivals: false }, is_following)
}

test "a household in which a file is overwritten just after it can be read again" {
  habits = Habits {
    has_unique_lines: true,
    is_always_watching: true,
    pace: :hourly,
    has_unreadable_files: true,
    opening: :ahead,
    has_junk_lines: true,
  }

  expect_true_diary(60_000, habits, is_following: true)
}

fn expect_true_diary(seed: Int, habits: Habits, is_following: Bool) {
  story = household.story(seed, habits)
  with_tool(() => {
    command = "{watch_command} --interval {habits.pace.interval / 1000}s"
    play(story, Machine { command, is_following, rng: random.new(seed) })

    csv = run_command(readings_command).stdout
    diary = printed_diary()
    printed.expect_truthful(csv, diary, story.boots, habits.pace.interval)
    expect read_file("out/diary.txt") == diary

    total = run_command("{total_command} --from 2027-02-01 --to 2027-12-31").stdout
    printed.expect_true_total(total, diary, story.boots, habits.pace.interval)

    // A watcher that follows the folder looks more often than the story says.
    (found, seen) = (csv.count("\n") - 1, story.boots.sum(boot => boot.seen.size))
    if habits.has_unique_lines {
      expect if is_following { found >= seen } else { found == seen }
    }
  })
}

test "a running watcher saves every line, with file times from the logger's own clock" (
  seed: u32,
  opening: household.Opening,
) {
  set_time_limit(120s)
  habits = Habits { has_unique_lines: true, is_always_watching: true, pace: :minutely, opening }
  story = household.story(seed, habits, :by_logger)
  with_tool(() => {
    play(story, Machine { command: watch_command, is_following: true, rng: random.new(seed) })
    expect stamps().size == story.boots.sum(boot => boot.readings.size)
  })
}

fn wait_until(since_monday: Duration) { wait(Moment.epoch() + monday + since_monday - Clock.now()) }

// Starts the watcher just before this time, which is since Monday began.
fn watch_from(start: Duration, options: Str = "") -> HostProcess {
  move_clock(Moment.epoch() + monday + start - 10.5s - Clock.now())
  start_command("{watch_command} {options}")
}

// Writes a line a minute to LOG1.CSV, for a boot that starts so long after Monday does.
fn run_logger(start: Duration, source: Source, first: Int, last: Int) {
  for minute in first..=last {
    wait_until(start + minute * 1m)
    before = if minute == 0 { "" } else { read_file("card/LOG1.CSV") else "" }
    write_file("card/LOG1.CSV", before + lines(source, minute, minute))
  }
}

fn stop_and_read_diary(process: HostProcess) -> Text {
  wait(2s)
  stop(process)
  printed_diary()
}

fn warnings(diary_text: Str) -> List<Text> {
  diary_text.lines().filter(line => line.starts_with("!")).map(line => copy line)
}

test "a real blackout is no power, as far as it was watched" {
  (is_away, generator, no_power) = each(
    (false, "Generator 1h00m (at least 0h59m, at most 1h04m)", "no power 1h58m"),
    (true, "Generator 1h00m (at least 0h59m, at most 2h05m)", "no power 0h57m"),
  )

  with_tool(() => {
    var process = watch_from(0h)
    run_logger(0h, :grid, 0, 599)
    wait_until(11h - 1m)
    if is_away { stop(process) }
    run_logger(12h, :generator, 0, 60)
    if is_away { process = start_command(watch_command) }
    shown = stop_and_read_diary(process)
    expect shown.contains(generator) and shown.contains(no_power) and warnings(shown) == []
  })
}

test "an hour of lines that a boot skips isn't no power" {
  with_tool(() => {
    process = watch_from(0h)
    run_logger(0h, :grid, 0, 599)
    run_logger(10h, :generator, 0, 60)
    run_logger(10h, :generator, 120, 180)
    shown = stop_and_read_diary(process)
    expect shown.contains("Generator 2h00m (at least 1h59m, at most 3h02m)")
    expect shown.contains("no power 0h00m")
    expect warnings(shown)
      == ["! 1 gap between readings exceeded --interval, and counted as no record."]
  })
}

const held_up_once =
  "! Lines were held up 1 time, so the silence before them isn't counted as no power."

test "a boot's lines that are held up for an hour leave no blackout and no dispute" {
  with_tool(() => {
    process = watch_from(0h)
    run_logger(0h, :grid, 0, 599)
    run_logger(10h, :generator, 0, 60)
    wait_until(12h)
    write_file("card/LOG1.CSV", lines(:generator, 0, 119))
    run_logger(10h, :generator, 120, 180)
    shown = stop_and_read_diary(process)
    expect shown.contains("Generator 3h00m (at least 2h59m, ") and shown.contains("no power 0h00m")
    expect warnings(shown) == [held_up_once]
    expect shown.ends_with("2     181       2027-03-01 09:59:59  -5s/+7s\n")
  })
}

test "a whole boot that's held up until the next day may have run at any time in the silence" {
  with_tool(() => {
    process = watch_from(0h)
    run_logger(0h, :grid, 0, 1019)
    wait_until(28h)
    write_file("card/LOG1.CSV", lines(:generator, 0, 180))
    wait_until(36h)
    shown = stop_and_read_diary(process)
    expect shown.contains("""
      Monday 2027-03-01
        Generator 3h00m (at least 0h00m, at most 7h02m)
        Grid 16h59m, battery 0h00m, no power 0h00m, no record 4h01m
      """)

    expect shown.contains("""
      Tuesday 2027-03-02
        Generator 0h00m (at least 0h00m, at most 4h04m)
        Grid 0h00m, battery 0h00m, no power 7h57m, no record 4h03m
      """)

    expect warnings(shown) == [held_up_once]
    expect readings().contains("\n2,0,generator,20:59:29,16:58:54,2027-03-02T01:00:06,\n")
  })
}

const logs_only = "--files LOG#.CSV"

test "with --files, other files hide no blackout, hold up no look and stay out of the journal" {
  with_tool(() => {
    write_file("card/private.txt", "secret\n")
    set_mode("private.txt", 0)
    write_file("card/clip.mp4", "frame\n".repeat(3_500_000))
    process = watch_from(0h, logs_only)
    run_logger(0h, :grid, 0, 599)
    for step in 0..1000 {
      wait(0.01s)
      write_file("card/download.part", "piece {step}\n")
    }

    run_logger(12h, :generator, 0, 60)
    shown = stop_and_read_diary(process)
    expect shown.contains("Generator 1h00m (at least 0h59m, at most 1h04m)")
    expect shown.contains("no power 1h58m") and warnings(shown) == []
    look_once()
    saved = read_file("out/journal") else ""
    expect not ["private", "secret", "clip", "frame", "download", "piece"].any(
      word => saved.contains(word)
    )
  })
}

fn copy_a_log() {
  for name in ["LOG1.CSV", "LOG1 - Copy.CSV"] {
    write_file("card/{name}", lines(:generator, 0, 120))
  }
}

test "a pattern applies to all that's saved, is remembered, and loses no line" {
  with_tool(() => {
    copy_a_log()
    look_once()
    expect stamps().size == 242
    expect warnings(printed_diary()) == [
      `! Readings came from both "LOG1 - Copy.CSV" and "LOG1.CSV". Say which files are the logger's with --files.`,
    ]

    for options in [logs_only, ""] {
      look_once(options)
      expect stamps().size == 121 and stamps().all(row => row.starts_with("1,"))
      expect warnings(printed_diary()) == []
    }

    if each(false, true) { remove_file("card/LOG1 - Copy.CSV") }
    look_once("--files *")
    expect stamps().size == 242
    expect warnings(printed_diary()) == []
  })
}

table Stray  | file: Str {
  before     | "LOG.CSV"
  among      | "LOG0.CSV.bak"
  other_case | "log1.csv"
  after      | "notes"
}

type Meddling = copy_log | write_reading | lock | remove

fn meddle(name: Str, meddling: Meddling) {
  if read_file("card/{name}") is not none { remove_file("card/{name}") }
  match meddling {
    :copy_log => write_file("card/{name}", read_file("card/LOG0.CSV") else "")
    :write_reading => log(name, "60,generator")
    :lock => write_log_file(name, "private\n", modified: 0, is_unread: true)
    :remove => {}
  }
}

// Returns the CSV and the diary.
fn printed_for(story: Story, is_following: Bool, meddling: [(Stray, Meddling)]) -> List<Text> {
  var found = List<Text>()
  with_tool(() => {
    write_file("card/LOG0.CSV", "")
    command = "{watch_command} {logs_only}"
    play(story, Machine { command, is_following, rng: random.new(1), meddling })
    found = [run_command(readings_command).stdout, printed_diary()]
  })

  found
}

test "with --files, nothing that's done to other files changes what's printed" (
  seed: u32,
  drawn: Habits,
  is_following: Bool,
  meddling: List<(Stray, Meddling)>,
) {
  set_time_limit(120s)
  story = household.story(seed, Habits { ..drawn, pace: :minutely })
  expect printed_for(story, is_following, meddling) == printed_for(story, is_following, [])
}

test "a pattern that's empty or has a slash is refused, and changes nothing" {
  with_tool(() => {
    if each(false, true) { look_once() }
    before = read_file("out/journal")
    printed = run_command("{watch_command} --once --files {each("''", "card/LOG#.CSV")}")
    expect printed.exit_code == 2 and printed.stderr.contains("--files")
    expect read_file("out/journal") == before
  })
}

test "hidden and temporary files match no pattern, and aren't reported as other files" {
  with_tool(() => {
    for name in [".LOG1", "LOG1~", "folder/LOG1"] { log(name, "0,grid") }
    look_once(each("--files *", "--files *LOG*", "--files other"))
    expect stamps() == []
  })
}

test "a folder in which nothing matches is reported, and shows no blackout" {
  with_tool(() => {
    log("LOG1", "0,generator")
    look_once("--files LOG#")
    take_card_out(:other_file)
    for _ in 0..2 {
      wait(1h)
      printed = run_command("{watch_command} --once")
      expect printed.exit_code == 1 and printed.stderr.contains("no file matches --files")
    }

    expect printed_diary().contains("no power 0h00m")
  })
}

test "even a few minutes in which nothing matches aren't no power" {
  with_tool(() => {
    write_log_file("LOG1", "0,grid\n", modified: 0, is_unread: false)
    process = start_command("{watch_command} --files LOG#")
    wait(10s)
    take_card_out(each(Absence.other_file, Absence.emptied))
    wait(4m)
    write_log_file("LOG1", "0,grid\n", modified: 0, is_unread: false)
    expect stop_and_read_diary(process).contains("no power 0h00m")
  })
}

test "a pattern finds the blackouts that an unreadable file hid" {
  with_tool(() => {
    log("LOG1", "0,grid")
    write_log_file("private", "", modified: 0, is_unread: true)
    for _ in 0..2 {
      expect run_command("{watch_command} --once").exit_code == 1
      wait(1h)
    }

    look_once("--files LOG#")
    expect printed_diary().contains("no power 1h57m")
  })
}

test "a mistaken pattern is reported once, and its looks say nothing about the logger's file" {
  with_tool(() => {
    mistaken = watch_from(0h, "--files LOG#.csv")
    run_logger(0h, :generator, 0, 60)
    expect printed_diary().contains("no readings yet")
    _ = stop_and_read_diary(mistaken)
    expect mistaken.stderr().count("no file matches") == 1
    expect run_command("{watch_command} --once").exit_code == 1

    shown = stop_and_read_diary(start_command("{watch_command} {logs_only}"))
    expect shown.contains("no power 0h00m") and warnings(shown) == []
    expect stamps().size == 61 and readings().starts_with("1,0,generator,00:00:07,,00:00:08,\n")
  })
}

test "a pattern that's too narrow leaves no blackout and no wrong time once it's put right" {
  with_tool(() => {
    narrow = watch_from(0h, "--files LOG1.CSV")
    run_logger(0h, :generator, 0, 59)
    wait_until(1h)
    write_log_file("LOG2.CSV", lines(:generator, 60, 60), Clock.now().ms(), is_unread: false)
    wait_until(2h)
    expect stop_and_read_diary(narrow).contains("no power 0h58m")

    shown = stop_and_read_diary(start_command("{watch_command} {logs_only}"))
    expect shown.contains("no power 0h00m") and warnings(shown) == []
    expect stamps().size == 61
    expect readings().ends_with("\n2,3600,generator,00:59:59,00:58:54,02:00:08,may_continue")
    expect read_file("out/diary.txt") == shown
  })
}

test "a wider pattern keeps the blackouts, unless it takes in a file that was there" {
  was_there = each(false, true)
  with_tool(() => {
    log("LOG1", "0,grid")
    if was_there { log("notes", "") }
    look_once("--files LOG#")
    wait(1h)
    look_once()
    look_once("--files *")
    log("notes", "")
    look_once()
    expect printed_diary().contains("no power 0h57m") != was_there

    look_once("--files LOG#")
    expect printed_diary().contains("no power 0h57m")
  })
}

test "a file that was left out joins the boot that it carries on, and is otherwise out of turn" {
  with_tool(() => {
    for (name, line) in [("LOG1", "0,grid"), ("LOG2", "60,grid"), ("LOG3", "9000,battery")] {
      log(name, line)
    }

    look_once("--files LOG1")
    look_once("--files LOG#")
    expect stamps() == ["1,0,grid", "1,60,grid", ",9000,battery"]
  })
}

test "the looks between lines still count if another file can't be read" {
  with_tool(() => {
    write_log_file("private", "", modified: 0, is_unread: true)
    process = watch_from(0h)
    run_logger(0h, :grid, 0, 1)
    wait_until(4m)
    write_file("card/LOG1.CSV", lines(:grid, 0, 3))
    wait_until(5m)
    write_file("card/LOG1.CSV", lines(:generator, 0, 0))
    wait_until(9m)
    write_file("card/LOG1.CSV", lines(:battery, 0, 0))
    expect warnings(stop_and_read_diary(process)) == [held_up_once]
    expect readings().ends_with("\n4,0,battery,00:08:59,00:08:54,00:09:06,")

    look_once(logs_only)
    expect printed_diary().contains("no power 0h01m")
  })
}

test "a running watcher dates every boot to within seconds, beside a file that it can't read" (
  seed: u32,
  opening: household.Opening,
) {
  set_time_limit(120s)
  habits = Habits { has_unique_lines: true, is_always_watching: true, pace: :minutely, opening }
  story = household.story(seed, habits)
  with_tool(() => {
    write_log_file("private", "", modified: 0, is_unread: true)
    move_clock(Moment.from_ms(story.events[0].0) - 10s - Clock.now())
    (follower, rng) = (start_command(watch_command), random.new(seed))
    play(story, Machine { command: watch_command, is_following: true, rng, is_up: true, follower })
    saved = main_host().run_function(() => journal.read("out"))
    found = saved.boots()
    expect found.size == story.boots.size

    // The very first line gives no earliest time.
    dated = found[(if found[0].readings.size == 1 { 1 } else { 0 })..]
    expect dated.all(boot => boot.evidence.not_after - boot.evidence.not_before <= 13_000)
  })
}

fn cut_power(at: Duration) {
  wait_until(at)
  power_loss()
}

// Starts the machine 10s after this time, and the watcher 35s after that.
fn start_up(at: Duration, options: Str = "") -> HostProcess {
  wait_until(at + 10.1s)  // The start is only known to a millisecond, and is printed rounded down.
  switch_on()
  wait_until(at + 45s)
  start_command("{watch_command} {options}")
}

// When the machine was off, by the time since Monday began.
fn saved_outages() -> List<(Duration, Duration)> {
  wait(2s)
  found = main_host().run_function(() => journal.read("out").presence.outages)
  found.map(outage => (since_monday(outage.from), since_monday(outage.to)))
}

fn since_monday(time: Int) -> Duration { Duration.from_seconds((time - monday.ms()) / 1000) }

// Keeps the logger's folder from being read, or lets it be read again.
fn set_folder_readable(is_readable: Bool) {
  main_host().run_function(() => file_details.chmod("card", if is_readable { 0o755 } else { 0 }))
}

// Plays Monday's first three lines.
fn watch_briefly(options: Str = "") -> HostProcess {
  process = watch_from(0h, options)
  run_logger(0h, :grid, 0, 2)
  wait_until(2m + 10s)
  process
}

// The machine loses power at 00:02:30, and is switched on again at 01:00:10.
fn outages_after_an_hour(options: Str = "") -> List<(Duration, Duration)> {
  cut_power(2m + 30s)
  _ = start_up(1h, options)
  saved_outages()
}

test "there's an outage if the machine goes down under a watcher, however that's next started" {
  (options, is_readable) = (each("", "--once"), each(true, false))
  with_tool(() => {
    _ = watch_briefly()
    cut_power(2m + 30s)
    set_folder_readable(is_readable)
    _ = start_up(1h, options)
    expect saved_outages() == [(3m + 35s, 58m + 10s)]
  })
}

// What leaves the watcher unable to vouch for the time after its machine goes down.
type Mishap =
  | stopped
  | stopped_without_folder
  | once_after_kill
  | once_without_folder
  | folder_locked
  | folder_emptied
  | file_locked

fn Mishap.befall(self, process: HostProcess) {
  if self is :once_after_kill | :once_without_folder { process.signal(:kill) }
  if self is :stopped_without_folder | :once_without_folder | :folder_locked {
    set_folder_readable(false)
  }

  match self {
    :stopped | :stopped_without_folder => stop(process)
    :once_after_kill | :once_without_folder => _ = run_command("{watch_command} --once")
    :folder_locked => {}
    :folder_emptied => remove_file("card/LOG1.CSV")
    :file_locked => write_log_file("LOG2.CSV", "", modified: 0, is_unread: true)
  }
}

test "there's no outage unless the watcher was following, and could read every file" {
  mishap = each(Mishap.all)
  with_tool(() => {
    mishap.befall(watch_briefly())
    expect outages_after_an_hour() == []
  })
}

test "an outage is counted from the look that could read the folder again" {
  with_tool(() => {
    _ = watch_briefly()
    set_folder_readable(false)
    wait_until(2m + 20s)
    set_folder_readable(true)
    [(from, _)] = outages_after_an_hour() else panic("there's one outage")
    expect 3m + 55s <= from <= 3m + 56s
  })
}

test "there's no outage after a file that never rests has held up the looks" {
  with_tool(() => {
    _ = watch_briefly()
    for step in 0..3000 {
      wait(1ms)
      write_file("card/download.part", "piece {step}\n")
    }

    power_loss()
    _ = start_up(1h)
    expect saved_outages() == []
  })
}

test "a pattern finds the outage that an unreadable file hid" {
  with_tool(() => {
    _ = watch_briefly()
    write_log_file("private", "", modified: 0, is_unread: true)
    expect outages_after_an_hour(logs_only).size == 1
  })
}

test "there's no outage after a look that left out one of the logger's files" {
  with_tool(() => {
    write_file("card/LOG2.CSV", "")
    _ = watch_briefly("--files LOG1.CSV")
    expect outages_after_an_hour(logs_only) == []
  })
}

test "an outage's end follows a date that's set while the folder can't be read" {
  with_tool(() => {
    _ = watch_briefly()
    cut_power(2m + 30s)
    wait_until(1h + 10.1s)
    switch_on()
    set_folder_readable(false)
    move_clock(0s - 3h)
    _ = start_command(watch_command)
    wait(1m)
    move_clock(3h)
    expect saved_outages() == [(3m + 35s, 58m + 10s)]

    // The files turn out to be unchanged, but that shows no blackout after they were out of reach.
    set_folder_readable(true)
    wait(2s)
    expect monday_figures().contains("no power 0h00m")
  })
}

test "a run of the machine in which the watcher never saw the folder ends an outage, and begins none" {
  with_tool(() => {
    _ = watch_briefly()
    cut_power(2m + 30s)
    set_folder_readable(false)
    _ = start_up(1h)
    cut_power(2h)
    set_folder_readable(true)
    _ = start_up(3h)
    expect saved_outages() == [(3m + 35s, 58m + 10s)]
  })
}

const same_power = "--same-power yes"

// Plays Monday's grid boot, up to its last line at 09:59.
fn watch_the_grid(options: Str = same_power) -> HostProcess {
  process = watch_from(0h, options)
  run_logger(0h, :grid, 0, 599)
  process
}

const power_fails = 9h + 59m + 30s

// The power returns for an hour, and the logger's first line comes before the watcher is there.
fn run_for_an_hour(from: Duration, source: Source) -> Text {
  run_logger(from, source, 0, 0)
  process = start_up(from)
  run_logger(from, source, 1, 60)
  stop_and_read_diary(process)
}

fn has_all(diary_text: Str, parts: [Str]) -> Bool { parts.all(part => diary_text.contains(part)) }

fn outage_rows(diary_text: Str) -> List<Text> {
  diary_text.lines().filter(line => line.ends_with("machine off")).map(line => copy line.trim())
}

fn expect_the_morning_counted(shown: Str) {
  expect has_all(shown, [
    "Generator 1h00m (at least 0h59m, at most 1h04m)",
    "no power 1h58m, no record 0h03m",
  ])
  expect shown.contains("boot 1\n    no power  10:00:35 to 11:58:10  machine off\n    generator  ")
  expect outage_rows(shown).size == 1 and warnings(shown) == []
}

fn expect_nothing_counted(shown: Str) {
  expect has_all(shown, ["no power 0h00m", "at most 3h02m"]) and outage_rows(shown) == []
}

test "a blackout that takes the machine down is no power, even if the folder is slow to return" {
  is_slow = each(false, true)
  with_tool(() => {
    _ = watch_the_grid()
    cut_power(power_fails)
    run_logger(12h, :generator, 0, 0)
    set_folder_readable(not is_slow)
    process = start_up(12h)
    run_logger(12h, :generator, 1, 6)
    set_folder_readable(true)
    run_logger(12h, :generator, 7, 60)
    expect_the_morning_counted(stop_and_read_diary(process))
  })
}

test "each day of a long outage is listed, with its row" {
  with_tool(() => {
    _ = watch_the_grid()
    cut_power(power_fails)
    shown = run_for_an_hour(54h, :generator)
    expect shown.contains(
      """
        Tuesday 2027-03-02
          Generator 0h00m (at least 0h00m, at most 0h00m)
          Grid 0h00m, battery 0h00m, no power 24h00m, no record 0h00m
            no power  Mon 10:00:35 to Wed 05:58:10  machine off

        Wednesday
        """.trim_end()
    )

    expect has_all(shown, ["no power 13h59m", "no power 5h58m"])
    expect outage_rows(shown) == [
      "no power  10:00:35 to Wed 05:58:10  machine off",
      "no power  Mon 10:00:35 to Wed 05:58:10  machine off",
      "no power  Mon 10:00:35 to 05:58:10  machine off",
    ]
  })
}

fn expect_no_record_and_no_warning(shown: Str) {
  expect_nothing_counted(shown)
  expect warnings(shown) == []
}

test "the hours that the watcher can't vouch for stay no record" {
  mishap = each(Mishap.all)
  with_tool(() => {
    process = watch_the_grid()
    wait_until(power_fails - 20s)
    mishap.befall(process)
    cut_power(power_fails)
    set_folder_readable(true)
    expect_no_record_and_no_warning(run_for_an_hour(12h, :generator))
  })
}

test "the hours before a watcher that starts ten minutes after its machine stay no record" {
  with_tool(() => {
    _ = watch_the_grid()
    cut_power(power_fails)
    run_logger(12h, :generator, 0, 0)
    wait_until(12h + 10s)
    switch_on()
    run_logger(12h, :generator, 1, 10)
    process = start_command(watch_command)
    run_logger(12h, :generator, 11, 60)
    expect_no_record_and_no_warning(stop_and_read_diary(process))
  })
}

test "the hours after a watcher that's killed stay no record, if its machine stays up" {
  with_tool(() => {
    killed = watch_the_grid()
    wait_until(power_fails)
    killed.signal(:kill)
    run_logger(12h, :generator, 0, 0)
    wait_until(12h + 45s)
    process = start_command(watch_command)
    run_logger(12h, :generator, 1, 60)
    expect_no_record_and_no_warning(stop_and_read_diary(process))
  })
}

test "an outage isn't counted if a boot's range reaches into it" {
  with_tool(() => {
    _ = watch_the_grid()
    cut_power(power_fails)
    run_logger(12h, :generator, 0, 0)
    _ = start_up(12h)
    cut_power(12h + 50s)
    shown = run_for_an_hour(15h, :grid)
    expect outage_rows(shown) == ["no power  12:02:20 to 14:58:10  machine off"]
    expect has_all(shown, ["no power 2h56m", "at most 2h06m"]) and warnings(shown) == []
  })
}

test "--same-power is remembered while the folder can't be read, and costs no earlier blackout" {
  with_tool(() => {
    log("LOG1", "0,grid")
    look_once()
    wait(1h)
    look_once()
    expect run_command("watch --logger gone --diary out --once {same_power}").exit_code == 1
    wait(30m)
    look_once()
    expect printed_diary().contains("no power 0h57m")
    expect main_host().run_function(() => journal.read("out").logger.same_power) == :yes
  })
}

const logger_ran_once = "! The logger ran while the watcher's machine was off 1 time, so that time isn't counted as no power."

test "an outage that the same boot goes on after isn't counted, and is warned of" {
  with_tool(() => {
    _ = watch_the_grid()
    cut_power(power_fails)
    run_logger(0h, :grid, 600, 720)
    process = start_up(12h)
    run_logger(0h, :grid, 721, 780)
    shown = stop_and_read_diary(process)
    expect has_all(shown, ["Grid 13h00m", "no power 0h00m"])
      and warnings(shown) == [logger_ran_once]
  })
}

test "nor is one that a later boot must have begun in" {
  with_tool(() => {
    _ = watch_the_grid()
    cut_power(power_fails)
    run_logger(11h, :generator, 0, 60)
    process = start_up(12h)
    run_logger(11h, :generator, 61, 120)
    shown = stop_and_read_diary(process)
    expect has_all(shown, ["Generator 2h00m (at least 1h59m, at most 3h02m)", "no power 0h00m"])
    expect warnings(shown) == [logger_ran_once]

    look_once("--same-power no")
    expect warnings(printed_diary()) == []
  })
}

// The generator starts at 12:00, and the machine with a date in 2020. Returns the watcher.
fn start_up_in_2020() -> HostProcess {
  run_logger(12h, :generator, 0, 0)
  wait_until(12h + 10.1s)
  switch_on()
  wait_until(12h + 45s)
  move_clock(0s - seven_years)
  start_command(watch_command)
}

const seven_years = 7 * 365 * 24h

test "an outage is counted once the machine has learned the date" {
  with_tool(() => {
    _ = watch_the_grid()
    cut_power(power_fails)
    process = start_up_in_2020()
    run_logger(12h - seven_years, :generator, 1, 3)
    move_clock(seven_years)
    run_logger(12h, :generator, 4, 60)
    expect_the_morning_counted(stop_and_read_diary(process))
  })
}

test "there's no outage on either side of a run that never learns the date" {
  with_tool(() => {
    _ = watch_the_grid()
    cut_power(power_fails)
    _ = start_up_in_2020()
    run_logger(12h - seven_years, :generator, 1, 60)
    cut_power(13h + 30s - seven_years)
    move_clock(seven_years)
    shown = run_for_an_hour(15h, :grid)
    expect saved_outages() == [] and outage_rows(shown) == [] and not shown.contains("logger ran")
  })
}

fn diary_after(options: Str) -> Text {
  look_once(options)
  printed_diary()
}

test "--same-power is hinted at, applies to all that's saved, and is remembered" {
  with_tool(() => {
    _ = watch_the_grid("")
    cut_power(power_fails)
    shown = run_for_an_hour(12h, :generator)
    expect_nothing_counted(shown)
    expect warnings(shown) == [
      "! The watcher's machine went down with the logger 1 time. If they share the house's power, give --same-power yes.",
    ]

    before = readings()
    for options in [same_power, ""] {
      expect_the_morning_counted(diary_after(options))
      expect readings() == before
    }

    expect_no_record_and_no_warning(diary_after("--same-power no"))
    expect readings() == before

    saved = read_file("out/journal")
    expect run_command("{watch_command} --once --same-power maybe").exit_code == 2
    expect read_file("out/journal") == saved
  })
}

// Leaves the journal as a watcher would have saved it before there were notes, apart from its
// failed looks. Those have a `logger`, and rule out blackouts.
fn remove_notes() {
  looks = (read_file("out/journal") else "").lines()
    .filter(line => not line.contains(`"note"`) or line.contains(`"logger"`))
  write_file("out/journal", looks.join("\n") + "\n")
}

test "a journal from before there were notes has no outage" {
  with_tool(() => {
    _ = watch_the_grid("")
    cut_power(power_fails)
    _ = run_for_an_hour(12h, :generator)
    remove_notes()
    for options in ["", same_power] { expect_no_record_and_no_warning(diary_after(options)) }
  })
}

type Happening =
  | write(name: Text, text: Text, modified: Int)
  | switch_on(date_error: Duration)
  | start_watcher
  | set_date(by: Duration)
  | stop_watcher
  | lose_folder
  | lose_power

// One run of a machine that has power while this boot does. It keeps to README.md's limits, so the
// watcher starts before the power goes, and has a look by the right date.
fn run_of_machine(power: TrueBoot, edit rng: random.Rng) -> List<(Int, Happening)> {
  room = power.end - power.start - 3000
  machine = power.start + rng.below(min(room / 3, 120_000))
  watcher = machine + rng.below(min(room / 3, if rng.chance(0.8) { 60_000 } else { 600_000 }))
  date_set = rng.between(machine, power.start + room)
  error = rng.choice([0s, 0s, 61s, 0s - 61s, 0s - 3h, 400 * 24h]) else 0s
  var run: List<(Int, Happening)> = [
    (machine, :switch_on(error)),
    (watcher, :start_watcher),
    (date_set, :set_date(0s - error)),
    (power.end, :lose_power),
  ]

  if rng.chance(0.2) {
    mishap: Happening = if rng.chance(0.5) { :stop_watcher } else { :lose_folder }
    run.push((rng.between(max(watcher, date_set) + 500, power.end - 1500), mishap))
  }

  run
}

// Plays the story's logger, and a machine whose power comes and goes with these boots.
fn play_with_outages(story: Story, machine_power: [TrueBoot], take rng: random.Rng) {
  var all = List<(Int, Happening)>(), watcher: HostProcess? = none, is_folder_lost = false
  for (time, event) in story.events {
    if event is :write(name, text, modified) { all.push((time, :write(name, text, modified))) }
  }

  for power in machine_power { all.append(run_of_machine(power, edit rng)) }
  play_in_time(all.sorted_by(timed => timed.0), happening => match happening {
    :write(name, text, modified) => {
      if is_folder_lost { set_folder_readable(true) }
      write_log_file(name, text, modified, is_unread: false)
      if is_folder_lost { set_folder_readable(false) }
    }
    :switch_on(date_error) => {
      switch_on()
      move_clock(date_error)
    }
    :start_watcher => watcher = start_command(watch_command)
    :set_date(by) => move_clock(by)
    :stop_watcher => stop(watcher else panic("it has been started"))
    :lose_folder => {
      is_folder_lost = true
      set_folder_readable(false)
    }
    :lose_power => {
      power_loss()
      is_folder_lost = false
      set_folder_readable(true)
    }
  })
}

// Returns the CSV and the diary. It names a folder that isn't there, so that only a note is added.
fn printed_after_setting(options: Str) -> (Text, Text) {
  expect run_command("watch --logger gone --diary out --once {options}").exit_code == 1
  (run_command(readings_command).stdout, printed_diary())
}

test "outages only lower at most, keep clear of every boot, and are true if the power is shared" (
  seed: u32,
  drawn: Habits,
  is_shared: Bool,
) {
  set_time_limit(120s)
  expect_true_outages(seed, Habits { ..drawn, has_erratic_arrivals: false }, is_shared)
}

test "a household whose folder is lost during a blackout" {
  habits = Habits { has_unique_lines: false, is_always_watching: false, pace: :hourly }
  expect_true_outages(3, habits, is_shared: false)
}

fn expect_true_outages(seed: u32, habits: Habits, is_shared: Bool) {
  story = household.story(seed, habits)
  machine_power = if is_shared { story.boots } else { household.story(Int(seed) + 1, habits).boots }
  with_tool(() => {
    look_once("--interval {habits.pace.interval / 1000}s")
    play_with_outages(story, machine_power, random.new(seed))
    (csv, without) = printed_after_setting("--same-power no")
    (same_csv, shown) = printed_after_setting(same_power)
    expect same_csv == csv and printed.outages_in(without) == []
    printed.expect_only_lowered(without, shown)
    printed.expect_outages_clear(csv, shown)
    if is_shared {
      printed.expect_truthful(csv, shown, story.boots, habits.pace.interval)
      expect not shown.contains("The logger ran")
      for (from, to) in printed.outages_in(shown) {
        expect story.boots.all(boot => boot.end <= from or to <= boot.start)
      }
    }

    remove_notes()
    expect printed_diary() == without
  })
}

const total_command = "total --diary out"
const monday_to_wednesday = "total --diary out --from 2027-03-01 --to 2027-03-03"

// The boot in the tests of totals starts on Sunday at 22:00.
const sunday_night = 0s - 2h

// Writes that boot's lines from one time up to another, which are since Monday began.
fn run_on(source: Source, from: Duration, until: Duration) {
  (first, end) = ((from - sunday_night).seconds() / 60, (until - sunday_night).seconds() / 60)
  run_logger(sunday_night, source, first, end - 1)
}

// Plays it from this time to its last line, on Thursday at 02:00.
fn run_until_thursday(from: Duration) {
  run_on(:grid, from, 10h)
  run_on(:generator, 10h, 12h)
  run_on(:grid, 12h, 47h)
  run_on(:generator, 47h, 50h)
  run_on(:grid, 50h, 74h + 1m)
  wait(1s)
}

// The last two lines of the total from Monday to this day of March.
fn total_until(day: Int, setting: Str = "") -> List<Text> {
  shown = run_command("{setting} {total_command} --from 2027-03-01 --to 2027-03-0{day}")
  expect shown.exit_code == 0
  shown.stdout.lines().last_items(2).map(line => copy line.trim())
}

const three_days = """

  2027-03-01 to 2027-03-03, 3 days
    Generator 5h00m (at least 4h57m, at most 5h03m)

  """

const up_to_thursday = "Power diary, up to 2027-03-04 02:00:00 WAT\n"

fn saved_files() -> List<(Text, Text?)> {
  names = main_host().run_function(() => io.list_names("out"))
  names.map(name => (name, read_file("out/{name}")))
}

test "a total is rounded once, by the local days, with or without a watcher, and changes no file" {
  set_time_limit(120s)
  with_tool(() => {
    process = watch_from(sunday_night)
    run_until_thursday(sunday_night)
    expected = CommandResult { stdout: "{up_to_thursday}{three_days}" }
    expect run_command(monday_to_wednesday) == expected
    stop(process)

    before = (saved_files(), readings(), run_command(diary_command))
    expect total_until(3)[1] == "Generator 5h00m (at least 4h57m, at most 5h03m)"
    expect total_until(1)
      == ["2027-03-01 to 2027-03-01, 1 day", "Generator 2h00m (at least 1h59m, at most 2h02m)"]
    expect total_until(2)[1] == "Generator 3h00m (at least 2h58m, at most 3h03m)"
    expect total_until(2, "TZ=UTC0")[1] == "Generator 4h00m (at least 3h58m, at most 4h03m)"
    expect (saved_files(), readings(), run_command(diary_command)) == before
  })
}

test "a total's hours go past 24" {
  set_time_limit(120s)
  with_tool(() => {
    _ = watch_from(sunday_night)
    run_on(:generator, sunday_night, 122h + 1m)
    expect total_until(5) == [
      "2027-03-01 to 2027-03-05, 5 days",
      "Generator 120h00m (at least 120h00m, at most 120h00m)",
    ]
  })
}

test "a total follows the remembered --same-power" {
  set_time_limit(120s)
  with_tool(() => {
    _ = watch_from(sunday_night, same_power)
    run_on(:grid, sunday_night, 10h)
    cut_power(power_fails)
    run_logger(30h, :generator, 0, 0)
    process = start_up(30h)
    run_logger(30h, :generator, 1, 20 * 60)
    wait(2s)
    stop(process)
    expect total_until(2)[1] == "Generator 18h00m (at least 17h59m, at most 18h04m)"
    look_once("--same-power no")
    expect total_until(2)[1] == "Generator 18h00m (at least 17h59m, at most 38h02m)"
  })
}

test "a total says that the diary has a warning" {
  set_time_limit(120s)
  with_tool(() => {
    _ = watch_from(sunday_night)
    run_on(:grid, sunday_night, sunday_night + 31m)
    log("LOG1.CSV", "oops")
    run_until_thursday(sunday_night + 31m)
    expect run_command(monday_to_wednesday)
      == CommandResult { stdout: "{up_to_thursday}! The diary has 1 warning.\n{three_days}" }
  })
}

test "a total counts a hint among the warnings" {
  with_tool(() => {
    _ = watch_briefly()
    log("LOG1.CSV", "oops")
    cut_power(2m + 30s)
    shown = run_for_an_hour(1h, :generator)
    expect warnings(shown).size == 2 and shown.contains("give --same-power yes")
    expect run_command(monday_to_wednesday).stdout.lines()[..3]
      == [shown.lines()[0], "! The diary has 2 warnings.", ""]
  })
}

test "before the first look, a total rules nothing out" {
  with_tool(() => {
    write_file("out/journal", "")
    expect run_command(monday_to_wednesday).stdout == """
      Power diary

      2027-03-01 to 2027-03-03, 3 days
        Generator 0h00m (at least 0h00m, at most 72h00m)

      """
  })
}

test "a total needs two real dates, in order and in just that form" {
  options = each(
    "--from 2027-03-01",
    "--to 2027-03-03",
    "--from 2027-02-29 --to 2027-03-03",
    "--from 2027-3-1 --to 2027-03-03",
    "--from 2027-03-03 --to 2027-03-01",
    "--from 20270301 --to 2027-03-03",
    "--from 20878 --to 2027-03-03",
    "--from ' 2027-03-01' --to 2027-03-03",
    "--from 2027-03-01 --to 2027-03-03T00:00:00Z",
    "--from 2027-03-01 --to ''",
  )

  with_tool(() => {
    look_once()
    refused = run_command("{total_command} {options}")
    expect refused.exit_code == 2 and refused.stdout == ""
  })
}

test "without a journal, a total fails as the diary does, and makes no file" {
  has_folder = each(false, true)
  with_tool(() => {
    if has_folder { main_host().run_function(() => io.make_folders("out")) }
    failed = run_command(monday_to_wednesday)
    expect failed.exit_code == 1 and failed == run_command(diary_command)
    expect if has_folder {
      saved_files() == []
    } else {
      not main_host().run_function(() => io.exists("out"))
    }
  })
}

test "a file whose details can't be fetched is reported once, and the others are still saved" {
  with_tool(() => {
    write_file("card/LOG9.CSV", "7200,grid\n")
    main_host().edit_disk(disk => disk.denied.push("card/LOG9.CSV"))
    process = watch_from(0h, logs_only)
    run_logger(10h, :generator, 0, 60)
    run_logger(12h, :grid, 0, 60)
    expect has_all(stop_and_read_diary(process), ["Generator 1h00m", "no power 0h00m"])
    expect stamps().chunks_by(row => row[0]).map(boot => boot.size) == [61, 61]
    expect process.stderr().count("LOG9.CSV") == 1

    run_logger(12h, :grid, 61, 61)
    expect run_command("{watch_command} --once").exit_code == 1 and stamps().size == 123
  })
}

const a_year = 365 * 24h

// From Monday 23:00 to 23:05 the machine runs with a date that's a year ahead. On Tuesday at 00:00
// it starts with the right one. Returns the watcher.
fn run_a_year_ahead(has_boot: Bool) -> HostProcess {
  wait_until(23h)
  move_clock(a_year)
  _ = start_up(a_year + 23h)
  if has_boot { run_logger(a_year + 23h + 1m, :battery, 0, 2) }
  cut_power(a_year + 23h + 5m)
  move_clock(0s - a_year)
  start_up(24h)
}

// The three lines that begin each day of a diary.
fn day_headings(diary_text: Str) -> List<Text> {
  diary_text.split_text("\n\n")
    .filter(part => part.contains("Generator"))
    .map(day => { day.lines()[..3].join("\n") })
}

fn monday_figures() -> Text {
  days = day_headings(printed_diary())
  days.first_where(day => day.starts_with("Monday")) else panic("Monday isn't listed")
}

test "five minutes with a date in the future leave no blackout" {
  has_boot = each(false, true)
  with_tool(() => {
    _ = watch_from(0h, logs_only)
    run_logger(8h, :grid, 0, 30)
    cut_power(9h)
    process = run_a_year_ahead(has_boot)
    run_logger(25h, :grid, 0, 60)
    _ = stop_and_read_diary(process)
    run_logger(27h, :generator, 0, 60)
    run_logger(29h, :battery, 0, 60)
    wait_until(49h)

    shown = diary_after("")
    days = day_headings(shown)
    expect days.size <= 3 and days.all(day => day.contains("no power 0h00m"))
    expect has_all(days[0], ["Monday 2027-03-01", "at most 23h30m"])
    expect has_all(days[1], ["Tuesday 2027-03-02", "at most 23h00m"])
    expect shown.contains("! The watcher's date went back from 2028-02-29 23:0")
    expect run_command("{total_command} --from 2027-03-02 --to 2027-03-02").stdout
      .contains("at most 23h00m")
  })
}

test "nor do they leave an outage" {
  with_tool(() => {
    _ = watch_briefly(same_power)
    cut_power(2m + 30s)
    shown = stop_and_read_diary(run_a_year_ahead(has_boot: true))
    expect outage_rows(shown) == []
      and day_headings(shown).all(day => day.contains("no power 0h00m"))
  })
}

test "five minutes with a date in 1970 cost no blackout" {
  with_tool(() => {
    process = watch_the_grid(logs_only)
    run_logger(12h, :generator, 0, 60)
    _ = stop_and_read_diary(process)
    error = monday
    move_clock(0s - error)
    _ = start_up(14h - error)
    cut_power(14h + 5m - error)
    move_clock(error)
    _ = stop_and_read_diary(start_up(15h))
    expect monday_figures().contains("no power 1h58m")
  })
}

test "a look takes back a blackout even if it finds nothing, until its date is corrected" {
  is_readable = each(true, false)
  with_tool(() => {
    _ = watch_briefly()
    run_logger(8m, :generator, 0, 0)
    cut_power(8m + 10s)

    // The blackout is from 00:03:35 to 00:06:24, so it falls between two heartbeats.
    set_folder_readable(is_readable)
    move_clock(0s - 7m)
    _ = start_up(2m)
    wait_until(3m)
    expect monday_figures().contains("no power 0h03m")
    wait_until(4m)
    expect monday_figures().contains("no power 0h00m")
    move_clock(7m)
    wait(2s)
    expect monday_figures().contains("no power 0h03m")
  })
}

// Writes those lines on time, for a boot that starts with Monday and goes on into LOG2.CSV at
// 05:00.
fn run_in_two_files(source: Source, first: Int, last: Int) {
  for minute in first..=last {
    wait_until(minute * 1m)
    log(if minute < 300 { "LOG1.CSV" } else { "LOG2.CSV" }, "{minute * 60},{source}")
  }
}

test "a boot whose file is removed before the watcher is back isn't no power" {
  with_tool(() => {
    process = watch_from(0h, logs_only)
    run_in_two_files(:grid, 0, 599)
    _ = stop_and_read_diary(process)
    run_logger(12h, :generator, 0, 60)
    remove_file("card/LOG1.CSV")
    wait_until(14h)
    look_once()
    expect has_all(monday_figures(), ["no power 0h00m", "at most 4h02m"])
  })
}

test "a file that's removed costs no blackout once a new reading has been found" {
  with_tool(() => {
    process = watch_from(0h, logs_only)
    run_in_two_files(:grid, 0, 420)
    wait(30s)
    remove_file("card/LOG1.CSV")
    run_in_two_files(:grid, 421, 599)
    run_logger(12h, :generator, 0, 60)
    _ = stop_and_read_diary(process)
    expect monday_figures().contains("no power 1h58m")
  })
}

test "a file that's deleted while the logger writes to it leaves no blackout" {
  with_tool(() => {
    process = watch_from(0h, logs_only)
    run_in_two_files(:generator, 0, 360)
    wait(30s)
    remove_file("card/LOG2.CSV")
    wait_until(8h - 3s)
    _ = stop_and_read_diary(process)
    expect has_all(monday_figures(), ["no power 0h00m", "at most 8h00m"])
  })
}

// What's left of the logger's folder while its card is out of reach.
type Absence =
  | missing
  | replaced         // by an empty one
  | emptied          // It's the same folder, with no files.
  | other_file       // The same, but there's one that isn't the logger's.
  | unreadable_file  // The same, but that can't be read.
  | locked
  | only_names  // A share that has dropped may still give its files' names, but nothing else.

fn take_card_out(absence: Absence) {
  main_host().run_function(() => match absence {
    :missing | :replaced => io.rename("card", "drawer")
    :emptied | :other_file | :unreadable_file => move_files("card", "drawer")
    :locked => file_details.chmod("card", 0)
    :only_names => file_details.chmod("card", 0o444)
  })

  if absence is :replaced { main_host().run_function(() => io.make_folders("card")) }
  if absence is :other_file | :unreadable_file { write_file("card/other", "not mounted\n") }
  if absence is :unreadable_file { set_mode("other", 0) }
}

fn put_card_back(absence: Absence) {
  main_host().run_function(() => match absence {
    :missing | :replaced => {
      io.remove("card")
      io.rename("drawer", "card")
    }
    :emptied | :other_file | :unreadable_file => {
      io.remove("card/other")
      move_files("drawer", "card")
      io.remove("drawer")
    }
    :locked | :only_names => file_details.chmod("card", 0o755)
  })
}

fn move_files(from: Path, to: Path) {
  io.make_folders(to)
  for name in io.list_names(from) { io.rename("{from}/{name}", "{to}/{name}") }
}

test "a card that's put back unchanged only shows a blackout from then on" {
  (absence, options) = (each(Absence.all), each(logs_only, ""))
  with_tool(() => {
    process = watch_from(0h, options)
    run_logger(0h, :generator, 0, 360)
    wait(30s)
    take_card_out(absence)
    wait_until(9h)
    put_card_back(absence)
    run_logger(11h, :grid, 0, 60)
    _ = stop_and_read_diary(process)
    expect has_all(monday_figures(), ["no power 1h57m", "at most 9h04m"])
  })
}

test "there's no outage if a file has gone, before it or by the next look that sees the folder" {
  (is_gone_before, is_slow) = (each(true, false), each(false, true))
  with_tool(() => {
    _ = watch_from(0h, same_power)
    run_in_two_files(:grid, 0, 301)
    wait(10s)
    if is_gone_before { remove_file("card/LOG2.CSV") }
    cut_power(301m + 30s)
    if not is_gone_before { remove_file("card/LOG2.CSV") }
    run_logger(12h, :generator, 0, 0)
    set_folder_readable(not is_slow)
    process = start_up(12h)
    wait(5s)
    set_folder_readable(true)
    run_logger(12h, :generator, 1, 5)
    expect outage_rows(stop_and_read_diary(process)) == []
    expect monday_figures().contains("no power 0h00m")
  })
}

table Log | file: Str {
  latest  | "LOG1.CSV"
  older   | "LOG2.CSV"
}

type Handling = new_boot | take_off(Log) | put_on(Log) | card_out(Absence) | nothing

// The card as its owner knows it. `awaited` are the files that have gone since the last reading.
type HandledCard { off: Set<Log> = Set(), awaited: Set<Log> = Set(), absence: Absence? = none }

// A card that's out is put back by whatever comes next. Returns whether there's a new reading.
fn HandledCard.handle(edit self, handling: Handling) -> Bool {
  if @absence.take() is some(absence) {
    put_card_back(absence)
    return false
  }

  match handling {
    :new_boot => {
      write_file("card/LOG1.CSV", "0,grid,{Clock.now().ms()}\n")
      _ = @off.swap_remove(:latest)
      @awaited = Set()
    }
    :take_off(log) => if @off.add(log) {
      main_host().run_function(() => io.rename("card/{log.file}", "./{log.file}"))
      @awaited.add(log)
    }
    :put_on(log) => if @off.swap_remove(log) {
      main_host().run_function(() => io.rename("./{log.file}", "card/{log.file}"))
      _ = @awaited.swap_remove(log)
    }
    :card_out(absence) => {
      take_card_out(absence)
      @absence = absence
    }
    :nothing => {}
  }

  handling is :new_boot
}

// The steps are closer together than the watcher's heartbeats, and far enough apart for a blackout.
test "however files come and go, the blackouts are just the silences in which none was awaited" (
  handlings: List<Handling>,
  is_following: Bool,
  has_pattern: Bool,
) {
  set_time_limit(120s)
  command = "{watch_command} {if has_pattern { logs_only } else { "" }}"
  with_tool(() => {
    log("LOG2.CSV", "9000,battery")
    var card = HandledCard {}, silences = List<(Int, Int)>(), was_silent = false
    follower = if is_following { some(start_command(command)) } else { none }
    for handling in [Handling.new_boot] + handlings {
      (has_reading, began) = (card.handle(handling), Clock.now().ms())
      for pause in [0s, 4m] {
        wait(pause)
        if not is_following { _ = run_command("{command} --once") }
      }

      is_silent = card.absence is none and card.awaited.is_empty()
      if is_silent {
        from = if was_silent and not has_reading { silences.pop()?.0 else began } else { began }
        silences.push((from, Clock.now().ms()))
      }

      was_silent = is_silent
    }

    if follower is some(process) { stop(process) }
    found = main_host().run_function(() => journal.read("out").blackouts())
    expect found.size == silences.size
    for at, (from, to) in silences {
      expect (found[at].from - (from + 95_000)).abs() <= 2000
      expect (found[at].to - (to - 95_000)).abs() <= 2000
    }
  })
}

test "a first look at the wrong folder gives old readings no earliest time" {
  (has_readme, options) = (each(true, false), each(logs_only, ""))
  with_tool(() => {
    write_log_file("LOG1.CSV", lines(:generator, 0, 120), (monday - 7 * 24h).ms(), is_unread: false)
    main_host().run_function(() => io.make_folders("wrong"))
    if has_readme { write_file("wrong/README.TXT", "hello\n") }
    move_clock(0s - 2h)
    _ = run_command("watch --logger wrong --diary out --once {options}")
    wait_until(11h)
    look_once()
    expect stamps().size == 121 and readings().lines().all(row => row.split(',').get(4) == "")
    expect monday_figures().contains("at least 0h00m")
  })
}

test "a first boot that's followed on an empty card is dated by its second line" {
  with_tool(() => {
    _ = watch_from(0h, logs_only)
    run_logger(10h, :generator, 0, 1)
    wait(1s)
    expect readings() == """
      1,0,generator,09:59:59,09:59:54,10:00:06,
      1,60,generator,10:00:59,10:00:54,10:01:06,
      """
  })
}

test "one bad stamp is set aside, and its boot is dated and counted without it" {
  (stamp, is_restarted) = (each(93_600, 36), each(false, true))
  with_tool(() => {
    var process = watch_from(0h, logs_only)
    run_logger(10h, :generator, 0, 59)
    wait_until(11h)
    log("LOG1.CSV", "{stamp},generator")
    if is_restarted {
      _ = stop_and_read_diary(process)
      process = start_command(watch_command)
    }

    run_logger(10h, :generator, 61, 180)
    shown = stop_and_read_diary(process)
    expect shown.contains("Generator 2h58m (at least 2h57m, at most 13h01m)")
    expect shown.ends_with("1     180       2027-03-01 09:59:59  -5s/+7s\n")
    expect warnings(shown) == [
      "! 1 reading had a stamp out of order, and counted toward no day.",
      "! 1 gap between readings exceeded --interval, and counted as no record.",
    ]

    rows = readings().lines()
    expect rows[..180].all(row => row.starts_with("1,") and row.ends_with(","))
    expect rows[180..] == [",{stamp},generator,,,,bad_stamp"]
    expect read_file("out/diary.txt") == shown and warnings(diary_after("")) == warnings(shown)
  })
}

test "a clock that starts over within a file has no bad stamp" {
  with_tool(() => {
    write_file("card/LOG1", lines(:grid, 0, 2) + lines(:grid, 0, 1))
    look_once()
    expect stamps() == ["1,0,grid", "1,60,grid", "1,120,grid", "2,0,grid", "2,60,grid"]
  })
}

test "a stamp is bad just if it isn't between neighbors that are two or three steps apart" {
  (middle, after, is_bad) = each(
    (0, 690, false),
    (0, 691, true),
    (0, 780, true),
    (0, 781, false),
    (599, 720, true),
    (600, 720, false),
    (720, 720, false),
    (721, 720, true),
  )

  with_tool(() => {
    write_file("card/LOG1", "600,grid\njunk\n{middle},battery\n{after},grid\n")
    look_once()
    expect readings().ends_with("\n,{middle},battery,,,,bad_stamp") == is_bad

    // The rule follows a new interval.
    look_once("--interval 10m")
    expect stamps().size == 3 and not readings().contains("bad_stamp")
  })
}

test "an empty journal gives a diary that says so, no readings, and no new file" {
  with_tool(() => {
    write_file("out/journal", "")
    expect run_command(diary_command)
      == CommandResult { stdout: "Power diary\n\nThe watcher hasn't looked yet.\n" }
    expect run_command(readings_command)
      == CommandResult { stdout: "boot,seconds,source,time,earliest,latest,note\n" }
    expect saved_files() == [("journal", "")]
  })
}

test "a watcher that gets SIGINT or SIGHUP saves the line that has just come" {
  signal: unix.SignalKind = each(:int, :hup)
  with_tool(() => {
    log("LOG1", "0,grid")
    process = start_command(watch_command)
    wait(1m)
    expect stamps() == ["1,0,grid"]
    log("LOG1", "60,grid")
    process.signal(signal)
    expect process.wait_for_exit(5s) == 0
    expect stamps().map(row => row[2..]) == ["0,grid", "60,grid"]
    expect read_file("out/diary.txt") == printed_diary()
  })
}

test "an interval or a slack can be 24h" {
  with_tool(() => look_once(each("--interval 24h", "--slack 24h")))
}

test "an interval or a slack that's out of range is refused by name, and no folder is made" {
  (option, value) = each(("--interval", "25h"), ("--interval", "999ms"), ("--slack", "25h"))
  with_tool(() => {
    refused = run_command("{watch_command} --once {option} {value}")
    expect refused.exit_code == 2 and refused.stderr.contains(option)
    expect not main_host().run_function(() => io.exists("out"))
  })
}

test "readings without times are listed last, and the warnings come in a fixed order" {
  with_tool(() => {
    write_file("card/LOG1.CSV", "0,grid\n9999,grid\n120,grid\noops\n")
    write_file("card/LOG2.CSV", "9000,battery\n")
    look_once("--files LOG1.CSV")
    look_once(logs_only)
    expect stamps()[..2] == ["1,0,grid", "1,120,grid"]
    expect readings().lines()[2..] == [",9000,battery,,,,out_of_turn", ",9999,grid,,,,bad_stamp"]
    expect run_command(monday_to_wednesday).stdout.contains("\n! The diary has 4 warnings.\n")
    expect warnings(printed_diary()) == [
      "! 1 reading couldn't be read in turn, and counted as no record.",
      "! 1 reading had a stamp out of order, and counted toward no day.",
      "! 1 gap between readings exceeded --interval, and counted as no record.",
      "! 1 line wasn't in the form SECONDS,SOURCE.",
    ]
  })
}

test "a bad stamp in another file goes when a pattern leaves that out, and comes back with it" {
  with_tool(() => {
    write_file("card/LOG1.CSV", lines(:grid, 0, 2))
    write_file("card/old.txt", "0,grid\n9999,battery\n120,grid\n")
    look_once()
    at_first = readings()
    expect stamps().size == 6 and at_first.ends_with("\n,9999,battery,,,,bad_stamp")
    expect warnings(diary_after(logs_only)) == [] and stamps().size == 3
    look_once("--files *")
    expect readings() == at_first
  })
}

test "the rest of a boot that's found after an absence is listed as a boot that may be more of it" {
  with_tool(() => {
    process = watch_from(0h)
    run_logger(10h, :generator, 0, 10)
    _ = stop_and_read_diary(process)
    run_logger(10h, :generator, 11, 30)
    wait_until(12h - 1s)  // "At most" is rounded up, so the look has to be over by noon.
    shown = diary_after("")
    [.., first, second] = shown.lines() else panic("the diary ends with its boots")
    expect first.starts_with("  1     11  ") and not first.contains("may be")
    expect second.starts_with("  2     20  ") and second.ends_with("may be more of the boot before")
    expect has_all(shown, ["Generator 0h29m (at least 0h28m, at most 12h00m)", "no power 0h00m"])
    expect warnings(shown) == []
  })
}

test "a day on which the clocks go forward has 23 hours, and its readings change their offset" {
  set_time_limit(120s)
  start = 26 * 24h + 23h  // That's 22:00 in London on Saturday 27 March.
  with_tool(zone: london_rule, () => {
    process = watch_from(start)
    run_logger(start, :generator, 0, 28 * 60)
    _ = stop_and_read_diary(process)
    [_, sunday, _] = day_headings(printed_diary()) else panic("it has three days")
    expect has_all(sunday, [
      "Sunday 2027-03-28",
      "Generator 23h00m (at least 23h00m, at most 23h00m)",
      "no record 0h00m",
    ])

    csv = run_command(readings_command).stdout
    expect csv.contains("\n1,10740,generator,2027-03-28T00:58:59+00:00,")
    expect csv.contains("\n1,10860,generator,2027-03-28T02:00:59+01:00,")
  })
}

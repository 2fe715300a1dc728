// Plays a made-up household through the whole program.
import random
import server/scenarios {
  HostProcess, move_clock, power_loss, read_file, remove_file, run_command, start_command, wait,
  write_file,
}
import ../../household { Story }
import ../../main { boot_id_file }
import ./commands { stop }
import ./logger { log, set_mode, write_log_file }

// Handles each event when its true time comes, whatever is done to the machine's date meanwhile.
pub fn play_in_time<T, E>(events: [(Int, T)], handle: fn(T) fails E) {
  (began, began_at) = (Clock.monotonic(), Clock.now().ms())
  for (time, event) in events {
    left = Duration.from_ms(time - began_at) - (Clock.monotonic() - began)
    if left > 0s { wait(left) }
    handle(event)
  }
}

pub table Stray | file: Str {
  before        | "LOG.CSV"
  among         | "LOG0.CSV.bak"
  other_case    | "log1.csv"
  after         | "notes"
}

pub type Meddling = copy_log | write_reading | lock | remove

fn meddle(name: Str, meddling: Meddling) {
  if read_file("card/{name}") is not none { remove_file("card/{name}") }
  match meddling {
    :copy_log => write_file("card/{name}", read_file("card/LOG0.CSV") else "")
    :write_reading => log(name, "60,generator")
    :lock => write_log_file(name, "private\n", modified: 0, is_unread: true)
    :remove => {}
  }
}

// The computer that the watcher runs on. It has no clock battery, and loses power whenever the
// watcher is away.
pub data Machine {
  command: Text,
  is_following: Bool,  // If not, the watcher is run with --once for each look.
  rng: random.Rng,
  is_up: Bool = false,
  date_error: Duration = 0s,
  follower: HostProcess? = none,
  unread: List<Text> = [],
  meddling: List<(Stray, Meddling)> = [],  // what's done to other files, one before each look
}

fn Machine.look(edit self, unread: [Text]) {
  if @meddling.pop() is some((stray, meddling)) { meddle(stray.file, meddling) }
  for name in @unread { set_mode(name, 0o644) }
  for name in unread { set_mode(name, 0) }
  is_any_unlocked = @unread.any(name => not unread.has(name))
  @unread = copy unread
  if not @is_up { @start() } else if @rng.chance(0.1) { @learn_date() }

  if not @is_following { @look_once() }

  // The story takes this look to have read such a file, though it may be overwritten at once.
  if @is_following and is_any_unlocked { wait(0.1s) }
}

fn Machine.look_once(self) {
  expect run_command("{@command} --once").exit_code == if @unread.is_empty() { 0 } else { 1 }
}

fn Machine.start(edit self) {
  @is_up = true
  write_file(boot_id_file, "{@rng.next()}\n")
  errors = [0s, 61s, 0s - 61s, 0s - 3h, 400 * 24h]
  @date_error = errors[@rng.below(errors.size)]
  move_clock(@date_error)
  if @is_following { @follower = start_command(@command) }
}

fn Machine.learn_date(edit self) { move_clock(0s - replace(edit @date_error, 0s)) }

// README.md takes it for granted that the watcher gets a look by the right date.
fn Machine.go_down(edit self) {
  wait(0.1s)
  @learn_date()
  if @follower.take() is some(process) { stop(process) } else { @look_once() }
  power_loss()
  @is_up = false
}

pub fn play(story: Story, take machine: Machine) {
  play_in_time(story.events, event => match event {
    :write(name, text, modified) => write_log_file(name, text, modified, machine.unread.has(name))
    :look(unread) => machine.look(unread)
    :leave => machine.go_down()
  })
}

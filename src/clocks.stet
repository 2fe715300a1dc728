// The watcher's own clock may be wrong after a blackout too. A small computer has no battery for
// it, and only learns the date once the network is back. The time since the machine started never
// jumps, so comparing the two shows when the date was set, and by how much.
import io
import unix
import ./evidence { Time }

// `boot_id` is the kernel's name for this run of the machine, and `started` is when the clock now
// says that it began.
pub data MachineClock { boot_id: Text, started: Time }

// A smaller change is more likely to mend drift, which doesn't make the earlier times wrong. A
// computer's clock drifts by less than one part in 10,000.
fn smallest_correction(since_start: Int) -> Int { min(1000 + since_start / 10_000, 60_000) }

// How far the date was moved between an earlier reading and this one, at `now`, if it was.
pub fn MachineClock.correction_since(self, earlier: MachineClock, now: Time) -> Int? {
  moved = @started - earlier.started
  is_drift = moved.abs() < smallest_correction(now - @started)
  if @boot_id == earlier.boot_id and not is_drift { moved } else { none }
}

// Where /proc isn't there, each run of the watcher counts as a run of the machine.
pub fn read_boot_id() -> Text {
  id = io.read_text("/proc/sys/kernel/random/boot_id") catch io.Error { reason: :missing, .. } {
    "unknown {Random.below(1 << 62)}"
  }

  id.trim()
}

pub fn since_machine_start() -> Int { unix.Process.read_clock(:since_boot) / 1_000_000 }

// The time by this clock, even if the date has been set since it was read.
pub fn MachineClock.now(self) -> Time { @started + since_machine_start() }

pub fn machine_started() -> Time {
  loop {
    before = since_machine_start()
    now = Clock.now().ms()

    // If the machine slept between the two readings, they'd look like a correction.
    if since_machine_start() - before < 100 { return now - before }
  }
}

// The corrections that a series of clock readings shows. The latest date that a run of the machine
// was given is believed for the whole of that run.
pub type Corrections {
  pub readonly last: MachineClock? = none,
  // Each correction's size, and the numbers of the readings that it applies to, in order.
  found: List<Correction> = [],
  // The number of the first reading since the machine last started.
  pub readonly first_of_run: Int = 0,
}

data Correction { from: Int, before: Int, by: Int }

pub fn Corrections.new() -> Corrections { Corrections {} }

pub fn Corrections.would_add(self, clock: MachineClock, now: Time) -> Int? {
  clock.correction_since(try @last, now)
}

// The readings' numbers have to rise.
pub fn Corrections.add(edit self, number: Int, clock: MachineClock, now: Time) {
  if @would_add(clock, now) is some(by) {
    @found.push(Correction { from: @first_of_run, before: number, by })
  }

  if @last?.boot_id != clock.boot_id { @first_of_run = number }
  @last = clock
}

// What to add to a time that was taken with the reading of this number.
pub fn Corrections.shift_at(self, number: Int) -> Int {
  later = @found[@found.partition_point(correction => correction.before <= number)..]
  in_same_run = later[..later.partition_point(correction => correction.from <= number)]
  in_same_run.sum(correction => correction.by)
}

test "a correction reaches back to the machine's start, and drift isn't one" {
  var corrections = Corrections.new()
  seen = [("a", 0), ("b", 500_000), ("b", 900_000), ("b", 902_000), ("b", 802_000), ("c", 0)]
  for number, (boot_id, started) in seen {
    corrections.add(number, MachineClock { boot_id, started }, now: started + 86_400_000)
  }

  expect List.filled_by(6, number => corrections.shift_at(number))
    == [0, 300_000, -100_000, -100_000, 0, 0]
}

test "a reading's shift doesn't take longer to find as other runs' corrections pile up" {
  var corrections = Corrections.new()
  for number in 0..1_000_000 {
    clock = MachineClock { boot_id: "{number / 2}", started: number % 2 * 90_000 }
    corrections.add(number, clock, now: 100_000)
  }

  for number in 0..1_000_000 {
    expect corrections.shift_at(number) == (1 - number % 2) * 90_000
  }
}

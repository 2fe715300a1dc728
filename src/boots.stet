// One boot of the logger, and how readings that were found later relate to it.
import ./evidence { Evidence, Slack, Time, long_ago }
import ./names { Pattern }
import ./periods { Period }
import ./readings { Reading, Uptime }

// What the owner has told us about the logger, with times in milliseconds. It writes a line at
// least once in `interval`.
pub data Logger {
  interval: Interval = 60_000,
  slack: Slack = 5000,
  files: Pattern? = none,
  same_power: Answer? = none,  // whether the watcher's machine shares its power
}

pub type Answer = yes | no
pub type Interval = Int where 1 <= it <= 86_400_000

// Two readings further apart than this have lost one between them. It allows for some jitter.
pub fn Logger.longest_gap(self) -> Int {
  // Readings that are on time are never too far apart, and a missing one is never bridged.
  claim @interval <= result < 2 * @interval

  @interval + @interval / 2
}

// Two boots that write the same lines, and start closer together than this, are taken for one.
// Arrival times couldn't tell them apart.
pub fn Logger.shortest_boot(self) -> Int { 2 * @slack + 5000 }

pub spec fn is_in_order(all: [Reading]) -> Bool {
  every i in 0..all.size {
    every j in i..all.size { all[i].uptime <= all[j].uptime }
  }
}

// The time from one look that found a new reading to the next.
pub data Silence {
  // The times in it when no file changed for so long that the logger seemed to be off.
  still: List<Period> = [],
  // When a file first changed in it. That may have been a restart that wrote the same lines again.
  first_change: Time? = none,
}

// What the looks themselves show of a boot, even if its stamps and its arrivals disagree.
pub data Sightings {
  first_found: Time,  // when it had written a line
  last_absent: Time,  // when it had one still to write, or else `long_ago`
}

pub type Boot {
  pub readonly readings: List<Reading>,
  pub readonly evidence: Evidence,
  // Its lines look like more of the boot before, but there was time for a restart that wrote the
  // same lines again. Until an arrival settles that, it has a range of its own.
  pub readonly may_continue: Bool,
  // Any later boot started after this, or it would have overwritten these lines before we saw them.
  // For the first lines on a new card, it's up to `shortest_boot` later than that shows.
  next_not_before: Time,
  // The one that it ended. A boot keeps no silence that it went on after.
  pub readonly silence: Silence,
  sightings: Sightings,
}
  claim @readings.size > 0 and is_in_order(@readings)

pub fn Boot.new(
  take all: List<Reading>,
  evidence: Evidence,
  may_continue: Bool,
  next_not_before: Time,
  take silence: Silence,
  sightings: Sightings,
) -> Boot {
  require all.size > 0 and is_sorted_by_uptime(all)

  Boot { readings: all, evidence, may_continue, next_not_before, silence, sightings }
}

fn is_sorted_by_uptime(all: [Reading]) -> Bool {
  claim if result { is_in_order(all) }

  for at, reading in all {
    if at > 0 and reading.uptime < all[at - 1].uptime { return false }
  }

  true
}

pub fn Boot.first_uptime(self) -> Uptime {
  claim every reading in @readings { result <= reading.uptime }

  @readings[0].uptime
}

pub fn Boot.last_uptime(self) -> Uptime {
  claim every reading in @readings { reading.uptime <= result }

  @readings[@readings.size - 1].uptime
}

// Whether its stamps show that it was running at this time, by the arrival that was quickest.
pub spec fn Boot.spans(self, time: Int, slack: Slack) -> Bool {
  last = @readings[@readings.size - 1].uptime
  last > 0 and @evidence.not_after - 2 * slack <= time < @evidence.not_after + last
}

// The time from its start to its last reading. That can reach back into the silence before it, if
// its first lines were overlooked, skipped or late.
pub fn Boot.powered_time(self, slack: Slack) -> Period? {
  claim every time: Int {
    if @spans(time, slack) {
      result is some(powered) and powered.from <= time < powered.to
    }
  }

  if @last_uptime() == 0 { return none }
  var start = @evidence.not_after - 2 * slack

  // After an absence it may have been earlier, but not while the files were seen to be unchanged.
  if @silence.first_change is some(changed) {
    start = min(start, Int(max(@evidence.range(slack).earliest, changed)))
  }

  Period { from: start, to: @evidence.not_after + @last_uptime() }
}

// Whether it was seen to write both before this time and after it.
pub fn Boot.goes_on_after(self, time: Period) -> Bool {
  @sightings.first_found <= time.from and time.to <= @sightings.last_absent
}

pub type Relation = same_boot | restarted | unknown

// Decides whether readings that look like more of this boot really are.
pub fn Boot.relation_to(self, next: Boot, logger: Logger) -> Relation {
  // Readings are never joined to a boot if a later one could have written them.
  claim every start: Time {
    every restart: Time {
      if @evidence.allows(start) and next.evidence.allows(restart) and result is :same_boot {
        restart < start + @last_uptime()
          or restart < start + 2 * logger.slack + 5000
          or restart < @next_not_before
      }
    }
  }

  // Nor are they parted from one that could have.
  claim every start: Time {
    if @evidence.allows(start) and next.evidence.allows(start) { result is not :restarted }
  }

  // It only leaves the question open if the limits do.
  spec own = @evidence
  spec other = next.evidence
  claim if result is :unknown and own.allows(own.not_before) and other.allows(other.not_before) {
    other.not_before <= own.not_after
      and other.not_after >= own.not_before + max(Int(@last_uptime()), 2 * logger.slack + 5000)
      and other.not_after >= @next_not_before
  }

  start = @evidence.range(logger.slack)

  after_end = start.earliest + max(Int(@last_uptime()), logger.shortest_boot())
  if next.evidence.not_after < max(after_end, @next_not_before) { return :same_boot }

  if next.evidence.range(logger.slack).earliest > start.latest { :restarted } else { :unknown }
}

// Stops ruling out that a later boot had started by the time that these lines were seen.
pub fn Boot.allow_earlier_restart(edit self) { @next_not_before = long_ago }

// Takes in readings that have turned out to be this boot's.
pub fn Boot.absorb(edit self, take next: Boot) {
  require @last_uptime() <= next.first_uptime()
  claim @readings == old @readings + old next.readings
  claim @evidence == (old @evidence).combined_with(old next.evidence)
  claim @silence == old @silence

  @readings.extend(next.readings)
  @evidence = @evidence.combined_with(next.evidence)
  @next_not_before = max(@next_not_before, next.next_not_before)
  @sightings.last_absent = max(@sightings.last_absent, next.sightings.last_absent)
}

// Makes this a boot in its own right. `run` is what its files hold, including the first lines,
// which were overlooked because they're the same as the boot before's.
pub fn Boot.confirm_restart(edit self, run: [Reading]) {
  claim @evidence == old @evidence and @silence == old @silence
  claim every reading: Reading {
    @readings.count_of(reading) >= (old @readings).count_of(reading)
  }

  claim @readings.size >= (old @readings).size
  claim @readings[@readings.size - (old @readings).size..] == old @readings

  repeated = run.filter(reading => reading.uptime < @first_uptime())
  self = Boot(repeated + @readings, @evidence, false, @next_not_before, @silence, @sightings)
}

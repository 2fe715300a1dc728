// Decides which of the machine's outages were blackouts. The logger has the last word.
import ./dating { DatedBoot }
import ./evidence { Range, Time, far_ahead, long_ago }
import ./history { History }
import ./periods { Period, are_apart, is_in_any }

spec fn has_boot_after(dates: [DatedBoot], outage: Period) -> Bool {
  any dated in dates { outage.to <= dated.start.earliest }
}

// Whether a boot that started then was running for some of this time.
spec fn ran_in(history: History, dated: DatedBoot, start: Int, time: Period) -> Bool {
  boot = history.boots().get(dated.position) else return false
  start < time.to and time.from < start + boot.readings[boot.readings.size - 1].uptime
}

// The outages that are "no power" if the machine shares the house's.
pub fn countable(history: History, dates: [DatedBoot]) -> List<Period> {
  claim every outage in result {
    history.presence.outages.has(outage) and has_boot_after(dates, outage)
  }

  // Wherever in its range a boot started, it had ended before each of them, or began after it.
  claim every outage in result {
    every dated in dates {
      every start: Int {
        if dated.start.has(start) { not ran_in(history, dated, start, outage) }
      }
    }
  }

  last_boot = dates.last() else return []
  busy = dates.map(dated => may_have_run(history, dated)) + unplaced_times(history, dates)
  history.presence.outages.filter(outage => {
    outage.to <= last_boot.start.earliest
      and not busy.any(range => reaches_into(range, outage))
      and not history.boots().any(boot => boot.goes_on_after(outage))
  })
}

// Whether it does more than touch the outage.
fn reaches_into(range: Range, outage: Period) -> Bool {
  range.earliest < outage.to and outage.from < range.latest
}

pub fn counted(history: History, dates: [DatedBoot]) -> List<Period> {
  if history.logger.same_power is some(:yes) { countable(history, dates) } else { [] }
}

// How many outages the logger is known to have run in.
pub fn count_overruled(history: History, dates: [DatedBoot]) -> Int {
  history.presence.outages.count(outage => {
    dates.any(dated => must_have_run(history, dated, outage))
      or history.boots().any(boot => boot.goes_on_after(outage))
  })
}

// Whether a boot ran for some of this time, wherever in its range it started.
fn must_have_run(history: History, dated: DatedBoot, time: Period) -> Bool {
  claim if result {
    every start: Int {
      if dated.start.has(start) { ran_in(history, dated, start, time) }
    }
  }

  claim result or any start in [dated.start.earliest, dated.start.latest] {
    not ran_in(history, dated, start, time)
  }

  dated.start.latest < time.to
    and time.from < dated.start.earliest + history.boots()[dated.position].last_uptime()
}

// From the earliest that a boot may have started to the latest time of its last reading.
fn may_have_run(history: History, dated: DatedBoot) -> Range {
  last = history.boots()[dated.position].last_uptime()
  Range { earliest: dated.start.earliest, latest: dated.start.latest + last }
}

// A boot that isn't dated may have run at any time between those on either side of it. Their dates
// may be the wrong ones, so it may also have run when its last line arrived.
fn unplaced_times(history: History, dates: [DatedBoot]) -> List<Range> {
  var found = List<Range>(), next = 0
  for position, boot in history.boots() {
    if dates.get(next)?.position == position {
      next += 1
      continue
    }

    earliest: Time = dates.get(next - 1)?.start.earliest else long_ago
    latest: Time = dates.get(next).map(after => may_have_run(history, after).latest) else far_ahead
    arrived = boot.evidence.not_after + boot.last_uptime()
    found.extend([Range { earliest, latest }, Range { earliest: arrived, latest: arrived }])
  }

  found
}

// All the time that's "no power": the blackouts and the counted outages, with none of it twice.
pub fn dark_times(history: History, dates: [DatedBoot]) -> List<Period> {
  claim are_apart(result)

  // It keeps all of the silences' blackouts, and only adds outages on the owner's word.
  claim if history.blackouts() returns silent and countable(history, dates) returns off {
    every time: Int {
      is_in_any(result, time)
        == (is_in_any(silent, time)
          or (history.logger.same_power is some(:yes) and is_in_any(off, time)))
    }
  }

  periods.union(history.blackouts() + counted(history, dates))
}

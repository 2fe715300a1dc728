// Decides which of the machine's outages were blackouts. The logger has the last word.
import ./dating { DatedBoot }
import ./evidence { Range, Time, far_ahead, long_ago }
import ./history { History, add_blackout }

// The outages that are "no power" if the machine shares the house's.
pub fn countable(history: History, dates: [DatedBoot]) -> List<Range> {
  last_boot = dates.last() else return []
  busy = dates.map(dated => may_have_run(history, dated)) + unplaced_times(history, dates)
  history.presence.outages.filter(outage => {
    outage.latest <= last_boot.start.earliest
      and not busy.any(time => time.overlaps(outage))
      and not history.boots.any(boot => boot.goes_on_after(outage))
  })
}

pub fn counted(history: History, dates: [DatedBoot]) -> List<Range> {
  if history.logger.same_power is some(:yes) { countable(history, dates) } else { [] }
}

// How many outages the logger is known to have run in.
pub fn count_overruled(history: History, dates: [DatedBoot]) -> Int {
  history.presence.outages.count(outage => {
    dates.any(dated => must_have_run(history, dated, outage))
      or history.boots.any(boot => boot.goes_on_after(outage))
  })
}

// Whether a boot ran for some of this time, wherever in its range it started.
fn must_have_run(history: History, dated: DatedBoot, time: Range) -> Bool {
  dated.start.latest < time.latest
    and time.earliest < dated.start.earliest + history.boots[dated.position].last_uptime()
}

// From the earliest that a boot may have started to the latest time of its last reading.
fn may_have_run(history: History, dated: DatedBoot) -> Range {
  last = history.boots[dated.position].last_uptime()
  Range { earliest: dated.start.earliest, latest: dated.start.latest + last }
}

// A boot that isn't dated may have run at any time between those on either side of it. Their dates
// may be the wrong ones, so it may also have run when its last line arrived.
fn unplaced_times(history: History, dates: [DatedBoot]) -> List<Range> {
  var found = List<Range>(), next = 0
  for position, boot in history.boots {
    if dates.get(next)?.position == position {
      next += 1
      continue
    }

    earliest: Time = dates.get(next - 1)?.start.earliest else long_ago
    latest: Time = dates.get(next)?.start.latest else far_ahead
    arrived = boot.evidence.not_after + boot.last_uptime()
    found.extend([Range { earliest, latest }, Range { earliest: arrived, latest: arrived }])
  }

  found
}

// All the time that's "no power", with none of it twice.
pub fn dark_times(history: History, dates: [DatedBoot]) -> List<Range> {
  all = history.blackouts() + counted(history, dates)
  var joined = List<Range>()
  for range in all.sorted_by(range => range.earliest) {
    add_blackout(edit joined, range.earliest, range.latest)
  }

  joined
}

// Stretches of true time, such as days, blackouts and outages.
import ./evidence { Time }

// From `from` up to `to`, which it leaves out, so that the next can begin there.
pub data Period { from: Time, to: Time } where from <= to

pub fn Period.length(self) -> Int { @to - @from }

pub fn Period.covers(self, time: Time) -> Bool { @from <= time < @to }

pub fn Period.covers_any(self, times: [Time]) -> Bool {
  proved require times.is_sorted()
  claim result == any time in times { @from <= time < @to }

  times.get(times.partition_point(time => time < @from)) is some(time) and @covers(time)
}

pub spec fn shared_time(period: Period, from: Int, to: Int) -> Int {
  max(min(period.to, to) - max(period.from, from), 0)
}

pub fn Period.overlap(self, from: Time, to: Time) -> Int {
  claim result == shared_time(self, from, to)

  max(min(@to, to) - max(@from, from), 0)
}

// Whether each ends before the next begins, so that no time is counted twice.
pub spec fn are_apart(all: [Period]) -> Bool {
  every i in 0..all.size {
    every j in i + 1..all.size { all[i].to <= all[j].from }
  }
}

pub spec fn is_in_any(all: [Period], time: Int) -> Bool {
  any period in all { period.from <= time < period.to }
}

// Leaves out any part that's before the end of the last one. That's the part that's known, unless
// the watcher's clock has gone back.
pub fn add_at_end(edit all: List<Period>, from: Time, to: Time) {
  claim if are_apart(old all) { are_apart(all) }
  claim every time: Int {
    if is_in_any(all, time) { is_in_any(old all, time) or from <= time < to }
  }

  if all.last() is some(last) and from <= last.to {
    if last.to < to { all[all.size - 1] = Period { ..last, to } }
  } else if from < to {
    all.push(Period { from, to })
  }
}

pub fn union(all: [Period]) -> List<Period> {
  claim are_apart(result)
  claim every time: Int { is_in_any(result, time) == is_in_any(all, time) }

  in_order = all.sorted_by(period => period.from)
  var joined = List<Period>()
  for at, period in in_order {
    invariant if joined.last() is some(last) { at > 0 and last.from <= in_order[at - 1].from }
    invariant every time: Int { is_in_any(joined, time) == is_in_any(in_order[..at], time) }

    add_at_end(edit joined, period.from, period.to)
  }

  joined
}

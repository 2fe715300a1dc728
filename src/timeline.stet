// Puts boots on one timeline. Each has a range of its own, and since they come one after another,
// each also narrows its neighbors'.
import ./evidence { Range, Time }
import ./readings { Uptime }

// A boot, as the timeline sees it. It has the logger to itself from `from` to `to` on its own
// clock.
pub data Slot { start: Range, from: Uptime, to: Uptime } where from <= to

// Whether the boots could really have started at these times.
pub spec fn is_possible(slots: [Slot], starts: [Time]) -> Bool {
  starts.size == slots.size
    and every i in 0..slots.size { slots[i].start.has(starts[i]) }
    and every i in 1..slots.size { starts[i - 1] + slots[i - 1].to <= starts[i] + slots[i].from }
}

// Starts each boot as early as it can. Returns none if they can't all fit.
pub fn earliest_starts(slots: [Slot]) -> List<Time>? {
  claim if result is some(earliest) { is_possible(slots, earliest) }
  claim every truth: [Time] {
    if is_possible(slots, truth) {
      result is some(earliest) and every i in 0..slots.size { earliest[i] <= truth[i] }
    }
  }

  var starts = List<Time>()
  for at, slot in slots {
    invariant is_possible(slots[..at], starts)
    invariant every truth: [Time] {
      if is_possible(slots, truth) {
        every i in 0..at { starts[i] <= truth[i] }
      }
    }

    var start: Int = slot.start.earliest
    if at > 0 {
      start = max(start, starts[at - 1] + slots[at - 1].to - slot.from)
    }

    if start > slot.start.latest { return none }
    starts.push(start)
  }

  starts
}

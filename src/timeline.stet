// Puts boots on one timeline. Each has a range of its own, and since they come one after another,
// each also narrows its neighbors'.
import ./evidence { Range, Time }
import ./readings { Uptime }

// A boot, as the timeline sees it. It has the logger to itself from `from` to `to` on its own
// clock.
// `from` is above 0 only if these readings may belong to the boot before. `guess` is a
// start that's likelier than the middle of the range.
pub data Slot { start: Range, from: Uptime, to: Uptime, guess: Time? = none } where from <= to

// Whether the boots could really have started at these times.
pub spec fn is_possible(slots: [Slot], starts: [Time]) -> Bool {
  starts.size == slots.size
    and every i in 0..slots.size { slots[i].start.has(starts[i]) }
    and every i in 1..slots.size { starts[i - 1] + slots[i - 1].to <= starts[i] + slots[i].from }
}

// What holds between neighbors holds between any two boots.
pub proof fn no_two_overlap(slots: [Slot], starts: [Time]) {
  require is_possible(slots, starts)

  claim every i in 0..slots.size {
    every j in i + 1..slots.size { starts[i] + slots[i].to <= starts[j] + slots[j].from }
  }

  if slots.size > 1 {
    no_two_overlap(slots[..slots.size - 1], starts[..slots.size - 1])
  }
}

// Starts each boot as early as it can. Returns none if they can't all fit.
pub fn earliest_starts(slots: [Slot]) -> List<Time>? {
  claim if result is some(earliest) { is_possible(slots, earliest) }
  claim every truth: [Time] {
    if is_possible(slots, truth) {
      result is some(earliest) and every i in 0..slots.size { earliest[i] <= truth[i] }
    }
  }

  var starts = List<Time>()
  for at, slot in slots {
    invariant every truth: [Time] {
      if is_possible(slots, truth) {
        every i in 0..at { starts[i] <= truth[i] }
      }
    }

    var start: Int = slot.start.earliest
    if at > 0 {
      start = max(start, starts[at - 1] + slots[at - 1].to - slot.from)
    }

    if start > slot.start.latest { return none }
    starts.push(start)
  }

  starts
}

// Starts each boot as late as it can, but no later than its limit. `floor` is any possible
// timeline that keeps to the limits, which shows that there is one.
fn latest_starts(slots: [Slot], limits: [Time], floor: [Time]) -> List<Time> {
  proved require is_possible(slots, floor) and limits.size == slots.size
  proved require every i in 0..slots.size { floor[i] <= limits[i] <= slots[i].start.latest }
  claim is_possible(slots, result)
  claim every truth: [Time] {
    if is_possible(slots, truth) and is_no_later(truth, limits) { is_no_later(truth, result) }
  }

  var starts = copy limits
  for at in reverse 0..slots.size {
    invariant every i in 0..slots.size { floor[i] <= starts[i] <= limits[i] }

    // The boots that have been done don't overlap.
    invariant every i in at + 1..slots.size {
      starts[i - 1] + slots[i - 1].to <= starts[i] + slots[i].from
    }

    if at + 1 < slots.size {
      starts[at] = min(Int(starts[at]), starts[at + 1] + slots[at + 1].from - slots[at].to)
    }
  }

  starts
}

pub spec fn is_no_later(a: [Time], b: [Time]) -> Bool {
  a.size == b.size and every i in 0..a.size { a[i] <= b[i] }
}

// Three timelines, each with a start for every boot.
pub data Placement { earliest: List<Time>, likeliest: List<Time>, latest: List<Time> }

// Returns none if the boots can't all fit.
pub fn place(slots: [Slot]) -> Placement? {
  // No two boots overlap in any of the three, so the ranges are no wider than they have to be.
  claim if result is some(placed) {
    is_possible(slots, placed.earliest)
      and is_possible(slots, placed.likeliest)
      and is_possible(slots, placed.latest)
  }

  // Whatever really happened is inside the ranges.
  claim every truth: [Time] {
    if is_possible(slots, truth) {
      result is some(placed)
        and is_no_later(placed.earliest, truth)
        and is_no_later(truth, placed.latest)
    }
  }

  earliest = try earliest_starts(slots)
  latest = latest_starts(slots, slots.map(slot => slot.start.latest), earliest)
  likeliest = latest_starts(slots, preferred_starts(slots, earliest, latest), earliest)
  Placement { earliest, likeliest, latest }
}

// A guess for each boot, which may overlap the next one's.
fn preferred_starts(slots: [Slot], earliest: [Time], latest: [Time]) -> List<Time> {
  proved require earliest.size == slots.size and is_no_later(earliest, latest)
  claim is_no_later(earliest, result) and is_no_later(result, latest)

  var starts = List<Time>()
  for at, slot in slots {
    range = Range { earliest: earliest[at], latest: latest[at] }
    starts.push(
      if slot.guess is some(guess) {
        range.nearest_to(guess)
      } else if slot.from > 0 and at > 0 {
        range.nearest_to(starts[at - 1])  // It's most likely the boot before, carrying on.
      } else if range.is_open_ended() {
        range.latest
      } else {
        range.earliest + (range.latest - range.earliest) / 2
      }
    )
  }

  starts
}

// Whether `later` only adds to `earlier`: narrower ranges, longer boots, and more boots at the end.
pub spec fn adds_to(later: [Slot], earlier: [Slot]) -> Bool {
  later.size >= earlier.size and every i in 0..earlier.size {
    later[i].start.is_within(earlier[i].start)
      and later[i].from <= earlier[i].from
      and later[i].to >= earlier[i].to
  }
}

// Further evidence that fits can only narrow the ranges, of its own boot and of every other.
pub proof fn more_evidence_only_narrows(earlier: [Slot], later: [Slot]) {
  require adds_to(later, earlier)

  claim if place(later) is some(after) {
    place(earlier) is some(before) and every i in 0..earlier.size {
      before.earliest[i] <= after.earliest[i] and after.latest[i] <= before.latest[i]
    }
  }

  if place(later) is some(after) {
    prove is_possible(earlier, after.earliest[..earlier.size])
    prove is_possible(earlier, after.latest[..earlier.size])
  }
}

// One way to keep some of the boots: the last that it keeps, and the soonest that this can end.
type Chain { last: Size, end: Int }

// Returns the positions of as many boots as can fit in order. That's all of them, unless some
// evidence is wrong, and then one bad boot doesn't push all the others out of place.
pub fn most_that_fit(slots: [Slot]) -> List<Size> {
  claim every position in result { position < slots.size }
  claim every i in 0..result.size {
    every j in i + 1..result.size { result[i] < result[j] }
  }

  claim every truth: [Time] {
    if is_possible(slots, truth) {
      result.size == slots.size and every i in 0..slots.size { result[i] == i }
    }
  }

  if earliest_starts(slots) is not none { return List.filled_by(slots.size, at => Size(at)) }

  // `chains[n]` is the chain of n + 1 boots that ends soonest. `links` has each chain that was ever
  // there, by its last boot and its length, with the boot before that one.
  var chains = List<Chain>(), links = Map<(Size, Size), Size>()
  for at, slot in slots {
    for kept in reverse 0..chains.size + 1 {
      invariant every i in 0..min(kept - 1, chains.size) { chains[i].last < at }
      invariant every key, before in links { before < key.0 }

      unhindered: Int = slot.start.earliest
      start = if kept == 0 { unhindered } else { max(unhindered, chains[kept - 1].end - slot.from) }
      if start > slot.start.latest { continue }

      chain = Chain { last: at, end: start + slot.to }
      if kept == chains.size {
        chains.push(chain)
      } else if chain.end < chains[kept].end {
        chains[kept] = chain
      }

      if kept > 0 { links[(at, kept)] = chains[kept - 1].last }
      if start == unhindered { break }  // Keeping fewer wouldn't let it start sooner.
    }
  }

  var positions = List<Size>(), at = (chains.last() else return []).last
  for kept in reverse 0..chains.size {
    invariant at < slots.size and every position in positions { position < slots.size }
    invariant every i in 0..positions.size {
      every j in i + 1..positions.size { positions[j] < positions[i] }
    }

    invariant if kept > 0 {
      every position in positions { at < position }
    }

    positions.push(at)
    if kept > 0 { at = links[(at, kept)] }
  }

  positions.reversed()
}

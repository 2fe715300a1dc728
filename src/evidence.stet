// What the arrival times of its lines say about when one boot started.
import ./readings { Uptime }

// Milliseconds since 1970. The limits are far outside any date, and only keep sums from
// overflowing.
pub type Time = Int where -(1 << 50) <= it <= 1 << 50

// How far a line's arrival may be from its boot's start plus its stamp, either way, in
// milliseconds.
pub type Slack = Int where 0 <= it <= 86_400_000

// The first day of the year 1, which stands in for a lower limit where nothing gives one.
pub const long_ago = -62_135_596_800_000

// The same, for an upper limit.
pub const far_ahead = 1 << 50

// The possible times of something, including both ends.
pub data Range { earliest: Time, latest: Time } where earliest <= latest

pub spec fn Range.has(self, time: Int) -> Bool { @earliest <= time <= @latest }

pub spec fn Range.is_within(self, other: Range) -> Bool {
  other.earliest <= @earliest and @latest <= other.latest
}

// Whether nothing limits how early it was, as for lines that the watcher's first look found.
pub fn Range.is_open_ended(self) -> Bool { @earliest < 0 }

pub fn Range.nearest_to(self, time: Time) -> Time { time.clamp(@earliest, @latest) }

// The tightest limits on a boot's start. They cross if the arrivals contradict each other.
pub data Evidence { not_before: Time, not_after: Time }

// The evidence of lines that weren't there at `absent_at`, and were at `found_at`. `first` and
// `last` are their stamps. `absent_at` is none if no look limits how early they were written.
pub fn Evidence.of_arrival(
  first: Uptime,
  last: Uptime,
  absent_at: Time?,
  found_at: Time,
  slack: Slack,
) -> Evidence {
  // Exactly those starts are allowed that would have both lines arrive between the two looks.
  claim every start: Int {
    if start >= long_ago {
      result.allows(start)
        == (start + last - slack <= found_at
          and (if absent_at is some(time) { time <= start + first + slack }))
    }
  }

  Evidence {
    not_before: if absent_at is some(time) { time - first - slack } else { long_ago },
    not_after: found_at - last + slack,
  }
}

// Whether those lines span too long a time to have all been written between the two looks.
pub fn are_held_up(
  first: Uptime,
  last: Uptime,
  absent_at: Time,
  found_at: Time,
  slack: Slack,
) -> Bool {
  // They're held up just if no start of their boot would have had them arrive on time.
  claim if Evidence.of_arrival(first, last, absent_at, found_at, slack) returns limits {
    result == limits.is_contradictory()
  }

  last - first > found_at - absent_at + 2 * slack
}

pub spec fn Evidence.allows(self, start: Int) -> Bool { @not_before <= start <= @not_after }

pub fn Evidence.is_contradictory(self) -> Bool { @not_before > @not_after }

pub fn Evidence.combined_with(self, other: Evidence) -> Evidence {
  // A start is ruled out only if one of the two rules it out.
  claim every start: Int {
    result.allows(start) == (@allows(start) and other.allows(start))
  }

  Evidence {
    not_before: max(@not_before, other.not_before),
    not_after: min(@not_after, other.not_after),
  }
}

// When the boot may have started. Where arrivals contradict each other, nothing says which is
// right, so the range covers the lines on both sides, each with its slack.
pub fn Evidence.range(self, slack: Slack) -> Range {
  claim if not @is_contradictory() {
    every start: Int { result.has(start) == @allows(start) }
  }

  claim result.has(@not_before) and result.has(@not_after)

  if @is_contradictory() {
    Range { earliest: @not_after - 2 * slack, latest: @not_before + 2 * slack }
  } else {
    Range { earliest: @not_before, latest: @not_after }
  }
}

// Evidence that agrees with a boot's range, even on one possible start, can only narrow it.
pub proof fn agreement_only_narrows(known: Evidence, further: Evidence, start: Int, slack: Slack) {
  require known.allows(start) and further.allows(start)

  claim known.combined_with(further).range(slack).is_within(known.range(slack))
  claim known.combined_with(further).range(slack).has(start)
}

test "each arrival narrows the start" {
  after_absence = Evidence.of_arrival(0, 60_000, 100_000, 900_000, 5000)
  expect after_absence.range(5000) == Range { earliest: 95_000, latest: 845_000 }

  live = Evidence.of_arrival(120_000, 120_000, 919_000, 920_000, 5000)
  expect after_absence.combined_with(live).range(5000)
    == Range { earliest: 794_000, latest: 805_000 }
}

test "arrivals that disagree widen the range to cover both" {
  on_time = Evidence.of_arrival(0, 0, 99_000, 100_000, 5000)
  late = Evidence.of_arrival(60_000, 60_000, 199_000, 200_000, 5000)
  both = on_time.combined_with(late)
  expect both.is_contradictory()
  expect both.range(5000) == Range { earliest: 95_000, latest: 144_000 }
}

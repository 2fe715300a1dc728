// Gives the boots, and so their readings, true times.
import ./boots { Boot }
import ./evidence { Range, Slack, Time }
import ./readings { Uptime }
import ./timeline { Slot }

// When the boot at `position` in the history started. All its readings hang on this one start,
// which is what keeps their spacing.
pub data DatedBoot { position: Size, start: Range, likeliest: Time }

pub data TrueTime { earliest: Int, likeliest: Int, latest: Int }

pub fn DatedBoot.time_of(self, uptime: Uptime) -> TrueTime {
  TrueTime {
    earliest: @start.earliest + uptime,
    likeliest: @likeliest + uptime,
    latest: @start.latest + uptime,
  }
}

pub proof fn readings_keep_order_and_spacing(boot: Boot, dated: DatedBoot, i: Size, j: Size) {
  require i <= j < boot.readings.size

  spec (first, second) = (boot.readings[i].uptime, boot.readings[j].uptime)
  claim dated.time_of(first).likeliest <= dated.time_of(second).likeliest
  claim dated.time_of(second).likeliest - dated.time_of(first).likeliest == second - first
}

// How long after its start a boot is sure to have had the logger to itself.
spec fn own_from(boot: Boot) -> Int {
  if boot.may_continue { boot.readings[0].uptime } else { 0 }
}

spec fn own_to(boot: Boot) -> Int { boot.readings[boot.readings.size - 1].uptime }

fn slot_of(boot: Boot, slack: Slack) -> Slot {
  claim result.start == boot.evidence.range(slack)
  claim result.from == own_from(boot) and result.to == own_to(boot)

  Slot {
    start: boot.evidence.range(slack),
    from: if boot.may_continue { boot.first_uptime() } else { 0 },
    to: boot.last_uptime(),
    // A line is often held up, but it's seldom early, so the quickest arrival is believed.
    guess: if boot.evidence.is_contradictory() { boot.evidence.not_after - slack } else { none },
  }
}

// Whether the boots could really have started at these times: each as its own arrivals allow, and
// only once the one before had written its last line.
pub spec fn could_have_started(all: [Boot], starts: [Time], slack: Slack) -> Bool {
  starts.size == all.size
    and every i in 0..all.size { all[i].evidence.range(slack).has(starts[i]) }
    and every i in 1..all.size {
      starts[i - 1] + own_to(all[i - 1]) <= starts[i] + own_from(all[i])
    }
}

// What holds between neighbors holds between any two boots.
pub proof fn true_boots_dont_overlap(all: [Boot], starts: [Time], slack: Slack) {
  require could_have_started(all, starts, slack)

  claim every i in 0..all.size {
    every j in i + 1..all.size {
      starts[i] + all[i].readings[all[i].readings.size - 1].uptime
        <= starts[j] + all[j].readings[0].uptime
    }
  }

  if all.size > 1 {
    true_boots_dont_overlap(all[..all.size - 1], starts[..all.size - 1], slack)
  }
}

proof fn slots_allow_the_same(all: [Boot], slots: [Slot], slack: Slack) {
  require slots.size == all.size
  require every i in 0..all.size {
    slots[i].start == all[i].evidence.range(slack)
      and slots[i].from == own_from(all[i])
      and slots[i].to == own_to(all[i])
  }

  claim every starts: [Time] {
    could_have_started(all, starts, slack) == timeline.is_possible(slots, starts)
  }
}

pub spec fn are_in_order(dates: [DatedBoot]) -> Bool {
  every i in 0..dates.size {
    every j in i + 1..dates.size { dates[i].position < dates[j].position }
  }
}

// Dates the boots in order. It leaves out any that can't be fitted in with the rest.
pub fn date_boots(all: [Boot], slack: Slack) -> List<DatedBoot> {
  claim every dated in result {
    dated.position < all.size and dated.start.has(dated.likeliest)
  }

  // They're in order, so none is dated twice.
  claim are_in_order(result)

  // Each boot's last reading comes no later than the first one of any boot after it.
  claim every i in 0..result.size {
    every j in i + 1..result.size {
      result[i].likeliest + all[result[i].position].last_uptime()
        <= result[j].likeliest + all[result[j].position].first_uptime()
    }
  }

  // If the boots can all fit, none is left out.
  claim every truth: [Time] {
    if could_have_started(all, truth, slack) {
      result.size == all.size and every i in 0..all.size { result[i].position == i }
    }
  }

  // Whatever really happened is inside the ranges, even if some other boots were left out.
  spec dated_boots = result.map(dated => all[dated.position])
  claim every truth: [Time] {
    if could_have_started(dated_boots, truth, slack) {
      every i in 0..result.size { result[i].start.has(truth[i]) }
    }
  }

  // Both ends of every range could have happened, so none is wider than it has to be.
  claim could_have_started(dated_boots, result.map(dated => dated.start.earliest), slack)
  claim could_have_started(dated_boots, result.map(dated => dated.start.latest), slack)

  slots = all.map(boot => slot_of(boot, slack))
  kept = timeline.most_that_fit(slots)
  kept_slots = kept.map(position => slots[position])
  placed = timeline.place(kept_slots) else panic("most_that_fit chose boots that don't fit")
  proof timeline.no_two_overlap(kept_slots, placed.likeliest)

  dates = List.filled_by(kept.size, at => DatedBoot {
    position: kept[at],
    start: Range { earliest: placed.earliest[at], latest: placed.latest[at] },
    likeliest: placed.likeliest[at],
  })

  spec kept_boots = dates.map(dated => all[dated.position])
  proof slots_allow_the_same(all, slots, slack)
  proof slots_allow_the_same(kept_boots, kept_slots, slack)
  prove dates.map(dated => dated.start.earliest) == placed.earliest
  prove dates.map(dated => dated.start.latest) == placed.latest
  dates
}

// Whether `later` only adds to `earlier`: narrower limits, more readings, and more boots at the
// end.
pub spec fn adds_to(later: [Boot], earlier: [Boot], slack: Slack) -> Bool {
  later.size >= earlier.size and every i in 0..earlier.size {
    later[i].evidence.range(slack).is_within(earlier[i].evidence.range(slack))
      and own_from(later[i]) <= own_from(earlier[i])
      and own_to(later[i]) >= own_to(earlier[i])
  }
}

// Further evidence that fits can only narrow the ranges, of its own boot and of every other.
pub proof fn more_evidence_only_narrows(
  earlier: [Boot],
  later: [Boot],
  starts: [Time],
  slack: Slack,
) {
  require adds_to(later, earlier, slack) and could_have_started(later, starts, slack)

  claim if date_boots(earlier, slack) returns before and date_boots(later, slack) returns after {
    before.size == earlier.size
      and after.size == later.size
      and every i in 0..earlier.size { after[i].start.is_within(before[i].start) }
  }

  prove could_have_started(earlier, starts[..earlier.size], slack)

  if date_boots(earlier, slack) returns before and date_boots(later, slack) returns after {
    prove before.size == earlier.size and after.size == later.size
    prove before.map(dated => earlier[dated.position]) == earlier
    prove after.map(dated => later[dated.position]) == later
    prove could_have_started(
      earlier,
      after.map(dated => dated.start.earliest)[..earlier.size],
      slack,
    )
    prove could_have_started(earlier, after.map(dated => dated.start.latest)[..earlier.size], slack)
  }
}

pub table Doubt | explanation: Str {
  unplaced      | "doesn't fit with the others, so left out"
  disputed      | "arrivals disagree, so this may be wrong"
  may_continue  | "may be more of the boot before"
}

// The most serious doubt that the user should hear of.
pub fn doubt_about(boot: Boot, is_dated: Bool) -> Doubt? {
  // Evidence that disagrees is never hidden, and a boot with none isn't blamed.
  claim (result is some(:unplaced | :disputed))
    == (not is_dated or boot.evidence.not_before > boot.evidence.not_after)

  if not is_dated { return :unplaced }
  if boot.evidence.is_contradictory() { return :disputed }
  if boot.may_continue { :may_continue } else { none }
}

// Gives the boots, and so their readings, true times.
import ./boots { Boot }
import ./evidence { Range, Slack, Time }
import ./readings { Uptime }
import ./timeline { Slot }

// When the boot at `position` in the history started. All its readings hang on this one start,
// which is what keeps their spacing.
pub data DatedBoot { position: Size, start: Range, likeliest: Time }

pub data TrueTime { earliest: Int, likeliest: Int, latest: Int }

pub fn DatedBoot.time_of(self, uptime: Uptime) -> TrueTime {
  TrueTime {
    earliest: @start.earliest + uptime,
    likeliest: @likeliest + uptime,
    latest: @start.latest + uptime,
  }
}

pub proof fn readings_keep_order_and_spacing(boot: Boot, dated: DatedBoot, i: Size, j: Size) {
  require i <= j < boot.readings.size

  spec (first, second) = (boot.readings[i].uptime, boot.readings[j].uptime)
  claim dated.time_of(first).likeliest <= dated.time_of(second).likeliest
  claim dated.time_of(second).likeliest - dated.time_of(first).likeliest == second - first
}

fn slot_of(boot: Boot, slack: Slack) -> Slot {
  Slot {
    start: boot.evidence.range(slack),
    from: if boot.may_continue { boot.first_uptime() } else { 0 },
    to: boot.last_uptime(),
    // A line is often held up, but it's seldom early, so the quickest arrival is believed.
    guess: if boot.evidence.is_contradictory() { boot.evidence.not_after - slack } else { none },
  }
}

// Dates the boots in order. It leaves out any that can't be fitted in with the rest.
pub fn date_boots(all: [Boot], slack: Slack) -> List<DatedBoot> {
  claim every dated in result {
    dated.position < all.size and dated.start.has(dated.likeliest)
  }

  // Each boot's last reading comes no later than the first one of any boot after it.
  claim every i in 0..result.size {
    every j in i + 1..result.size {
      result[i].likeliest + all[result[i].position].last_uptime()
        <= result[j].likeliest + all[result[j].position].first_uptime()
    }
  }

  slots = all.map(boot => slot_of(boot, slack))
  kept = timeline.most_that_fit(slots)
  kept_slots = kept.map(position => slots[position])
  placed = timeline.place(kept_slots) else panic("most_that_fit chose boots that don't fit")
  proof timeline.no_two_overlap(kept_slots, placed.likeliest)

  List.filled_by(kept.size, at => DatedBoot {
    position: kept[at],
    start: Range { earliest: placed.earliest[at], latest: placed.latest[at] },
    likeliest: placed.likeliest[at],
  })
}

pub table Doubt | explanation: Str {
  unplaced      | "doesn't fit with the others, so left out"
  disputed      | "arrivals disagree, so this may be wrong"
  may_continue  | "may be more of the boot before"
}

// The most serious doubt that the user should hear of.
pub fn doubt_about(boot: Boot, is_dated: Bool) -> Doubt? {
  if not is_dated { return :unplaced }
  if boot.evidence.is_contradictory() { return :disputed }
  if boot.may_continue { :may_continue } else { none }
}

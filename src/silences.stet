// Finds the blackouts, which are the times when the logger wrote nothing for so long that it must
// have been off.
import ./boots { Boot, Logger, Silence }
import ./evidence { Slack, Time }
import ./looks { Look }
import ./periods { Period, are_apart, is_in_any }

// The silence that no reading has ended yet.
pub type OpenSilence {
  pub readonly so_far: Silence = Silence {},
  // Every look from this one on has found no change, and could have missed none.
  pub readonly quiet_since: Time? = none,
}

pub fn OpenSilence.new() -> OpenSilence { OpenSilence {} }

// Returns it, and begins the next.
pub fn OpenSilence.end(edit self) -> Silence { replace(edit @so_far, Silence {}) }

// Keeps any blackout from reaching back past this point.
pub fn OpenSilence.interrupt(edit self) { @quiet_since = none }

// `has_news` is whether the look found a new reading, and `is_sound` whether it would have found
// any that there was, and has a date that can be believed.
pub fn OpenSilence.add_look(edit self, look: Look, has_news: Bool, is_sound: Bool, logger: Logger) {
  if not has_news and not look.changes.is_empty() and @so_far.first_change is none {
    @so_far.first_change = look.began
  }

  if not is_sound {
    @interrupt()
  } else if look.changes.is_empty() and @quiet_since is some(since) {
    // The logger may have run for a while after its last line, and may have started again without
    // having written yet.
    margin = logger.longest_gap() + logger.slack
    periods.add_at_end(edit @so_far.still, since + margin, look.began - margin)
  } else {
    @quiet_since = look.ended
  }
}

// Whether this time is in a long stretch in which no file changed, and that isn't within a boot.
pub spec fn was_still(all: [Boot], open: Silence, time: Int) -> Bool {
  is_in_any(open.still, time) or was_still_before(all, time)
}

pub spec fn was_still_before(all: [Boot], time: Int) -> Bool {
  any boot in all { is_in_any(boot.silence.still, time) }
}

// The same as `was_still`, leaving out the times at which a boot may have been running after all.
pub spec fn could_be_off(all: [Boot], open: Silence, slack: Slack, time: Int) -> Bool {
  is_in_any(open.still, time) or any boot in all {
    is_in_any(boot.silence.still, time) and not boot.may_continue and not boot.spans(time, slack)
  }
}

// The blackouts before each of the boots, and after the last. A stretch with one of `dates_behind`
// inside it has none.
pub fn blackouts(all: [Boot], open: Silence, dates_behind: [Time], slack: Slack) -> List<Period> {
  claim are_apart(result)
  claim every time: Int {
    if is_in_any(result, time) { could_be_off(all, open, slack, time) }
  }

  claim every time in dates_behind { not is_in_any(result, time) }

  in_order = dates_behind.sorted()
  var found = List<Period>()
  for boot in all {
    if boot.may_continue { continue }
    for still in boot.silence.still {
      if still.covers_any(in_order) { continue }
      if boot.powered_time(slack) is some(powered) {
        periods.add_at_end(edit found, still.from, min(still.to, powered.from))
        periods.add_at_end(edit found, max(still.from, powered.to), still.to)
      } else {
        periods.add_at_end(edit found, still.from, still.to)
      }
    }
  }

  for still in open.still {
    if not still.covers_any(in_order) { periods.add_at_end(edit found, still.from, still.to) }
  }

  found
}

// When the watcher was there to see the logger write, and when its machine went down under it.
import ./boots { Logger }
import ./evidence { Time, long_ago }
import ./periods { Period }

// The watcher has to start this soon after its machine, or it wasn't started by the power's return.
const longest_start = 300_000

// The power may have been back for this long before the machine started.
const time_to_switch_on = 120_000

pub type Presence {
  // Whether the watcher was following the folder, the last that's known of it.
  pub readonly is_following: Bool = false,
  // When the last look ended, if it could read all of the logger's files.
  last_whole_look: Time? = none,
  // The times when the machine was off, oldest first. They say nothing yet about the house.
  pub readonly outages: List<Period> = [],
  // None of them ends after this, so a look that's dated later needn't go through them.
  off_until: Time = long_ago,
  // The last of them, until a look has seen the logger's folder since.
  unchecked: Period? = none,
}
  claim every outage in @outages { outage.to <= @off_until }

pub fn Presence.new() -> Presence { Presence {} }

pub fn Presence.set_last_look(edit self, ended: Time, is_whole: Bool) {
  @last_whole_look = if is_whole { ended } else { none }
}

pub fn Presence.set_following(edit self, is_following: Bool) { @is_following = is_following }

// Drops any outage that a look with this date is inside, since the dates can't all be right.
pub fn Presence.take_back_at(edit self, time: Time) {
  claim every outage: Period {
    @outages.has(outage) == ((old @outages).has(outage) and not (outage.from <= time < outage.to))
  }

  if @off_until <= time { return }
  @outages.retain(outage => not outage.covers(time))
  @off_until = @outages.map(outage => outage.to).max() else long_ago
}

// Takes in a look that could see the logger's folder. A file that has gone since the last one may
// have had readings from the outage in between.
pub fn Presence.check_last_outage(edit self, has_lost_file: Bool) {
  if @unchecked.take() is some(last) and has_lost_file { @outages.retain(outage => outage != last) }
}

// When a new run of the machine began, and when the watcher first started in it.
pub data Start { machine: Time, watcher: Time }

pub fn Presence.add_start(edit self, start: Start, furthest_look: Time?, logger: Logger) {
  // It adds an outage just if the watcher can vouch for both ends, and they're in order.
  spec to = start.machine - 2 * 60_000
  claim if old @last_whole_look is some(look)
      and old @is_following
      and start.watcher <= start.machine + 5 * 60_000
      and look + logger.interval * 3 / 2 + logger.slack < to
      and (if furthest_look is some(time) {
        time <= look + logger.interval * 3 / 2 + 2 * logger.slack
      }) {
    @outages.size == (old @outages).size + 1
      and @outages.last() is some(added)
      and added.from == look + logger.interval * 3 / 2 + logger.slack
      and added.to == to
      and (old @outages).is_prefix_of(@outages)
  } else {
    @outages == old @outages
  }

  if @outage_before(start, furthest_look, logger) is some(outage) {
    @outages.push(outage)
    @unchecked = outage
    @off_until = max(@off_until, outage.to)
  }

  @is_following = false
}

fn Presence.outage_before(self, start: Start, furthest_look: Time?, logger: Logger) -> Period? {
  if not @is_following or start.watcher - start.machine > longest_start { return none }

  // The watcher would have saved any line that was due before this.
  from = (try @last_whole_look) + logger.longest_gap() + logger.slack
  to = start.machine - time_to_switch_on
  is_behind = furthest_look is some(furthest) and from + logger.slack < furthest
  if from < to and not is_behind { Period { from, to } } else { none }
}

// The dates that the watcher's looks have had. They go back if its machine's date was wrong.
import ./evidence { Slack, Time }

pub type LookDates {
  pub readonly last: Time? = none,
  // The latest that any look has had. It's `last`, unless the date went back.
  pub readonly furthest: Time? = none,
  pub readonly setbacks: List<Setback> = [],
  // Those that were behind `furthest`. No other can be inside a blackout that was found before it.
  pub readonly behind: List<Time> = [],
}

// Two looks in a row whose dates can't both be right.
pub data Setback { from: Time, to: Time }

pub fn LookDates.new() -> LookDates { LookDates {} }

// Whether a look's date is before an earlier one's, by more than the slack covers.
pub fn is_behind(date: Time, earlier: Time?, slack: Slack) -> Bool {
  earlier is some(time) and date + slack < time
}

pub fn LookDates.add(edit self, began: Time, ended: Time, slack: Slack) {
  if @last is some(from) and is_behind(began, from, slack) {
    @setbacks.push(Setback { from, to: began })
  }

  @last = ended
  @furthest = max(@furthest else ended, ended)
}

pub fn LookDates.keep_behind(edit self, date: Time) { @behind.push(date) }

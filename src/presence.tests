const hour = 3_600_000

// A watcher that's following, and whose last look ended at time 0.
fn following() -> Presence {
  var presence = Presence()
  presence.set_last_look(0, is_whole: true)
  presence.set_following(true)
  presence
}

fn outages_after(take presence: Presence, start: Start, furthest_look: Time = 0) -> List<Period> {
  presence.add_start(start, furthest_look, Logger {})
  presence.outages
}

const an_hour_later = Start { machine: hour, watcher: hour + 35_000 }

test "an outage keeps clear of the last look, and of the machine's start" {
  expect outages_after(following(), an_hour_later) == [Period { from: 95_000, to: hour - 120_000 }]
}

test "there's no outage if its margins leave no time" {
  (machine, count) = each((-hour, 0), (215_000, 0), (215_001, 1))
  expect outages_after(following(), Start { machine, watcher: machine }).size == count
}

test "the watcher has five minutes to start" {
  (delay, count) = each((300_000, 1), (300_001, 0))
  expect outages_after(following(), Start { machine: hour, watcher: hour + delay }).size == count
}

test "there's no outage after a watcher that stopped, or that couldn't read every file" {
  var presence = following()
  if each(false, true) {
    presence.set_following(false)
  } else {
    presence.set_last_look(1000, is_whole: false)
  }

  expect outages_after(presence, an_hour_later) == []
}

test "an outage can't begin more than the slack before an earlier look" {
  (furthest_look, count) = each((100_000, 1), (100_001, 0))
  expect outages_after(following(), an_hour_later, furthest_look).size == count
}

test "there's no outage after a run in which the watcher started, but never looked" {
  var presence = following()
  presence.add_start(an_hour_later, 0, Logger {})
  expect outages_after(presence, Start { machine: 2 * hour, watcher: 2 * hour }) == presence.outages
}

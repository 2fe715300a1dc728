// Every reading with its true time, as CSV.
import zone { Zone }
import ./dating { DatedBoot }
import ./evidence { Time }
import ./history { History }
import ./readings { Uptime }

// The last second that's no later.
pub fn round_down(time: Int) -> Int {
  claim result % 1000 == 0 and time - 1000 < result <= time

  time.floor_div(1000) * 1000
}

// The first second that's no earlier.
pub fn round_up(time: Int) -> Int {
  claim result % 1000 == 0 and time <= result < time + 1000

  time.ceil_div(1000) * 1000
}

// A reading's times as they're printed, in whole seconds. `earliest` is none if it has no limit.
data ShownTimes { likeliest: Int, earliest: Int?, latest: Int }

fn shown_times(boot: DatedBoot, uptime: Uptime) -> ShownTimes {
  // Rounding keeps the true time inside the range.
  claim every start: Time {
    if boot.start.has(start) {
      (if result.earliest is some(time) { time <= start + uptime })
        and start + uptime <= result.latest
    }
  }

  // It moves each time by less than a second, and only leaves out a limit that's before 1970.
  claim result.latest % 1000 == 0 and result.latest < boot.start.latest + uptime + 1000
  claim result.likeliest % 1000 == 0 and 0 <= boot.likeliest + uptime - result.likeliest < 1000
  claim if result.earliest is some(time) {
    time % 1000 == 0 and time > boot.start.earliest + uptime - 1000
  } else {
    boot.start.earliest < 0
  }

  time = boot.time_of(uptime)
  ShownTimes {
    likeliest: round_down(time.likeliest),
    earliest: if boot.start.is_open_ended() { none } else { round_down(time.earliest) },
    latest: round_up(time.latest),
  }
}

fn stamp(time: Int, local: Zone) -> Text { local.format("%FT%T%:z", Moment.from_ms(time)) }

// A time that isn't known is left empty.
pub fn write_readings<E>(history: History, local: Zone, add: fn([u8]) fails E) {
  dates = Map.of(dating.date_boots(history.boots(), history.logger.slack), at => (at.position, at))
  add("boot,seconds,source,time,earliest,latest,note\n")
  for position, boot in history.boots() {
    dated = dates.get(position)
    note = dating.doubt_about(boot, dated is not none)?.name else ""
    for reading in boot.readings {
      var times = ",,"
      if dated is some(known) {
        shown = shown_times(known, reading.uptime)
        earliest = shown.earliest.map(time => stamp(time, local)) else ""
        times = "{stamp(shown.likeliest, local)},{earliest},{stamp(shown.latest, local)}"
      }

      add("{position + 1},{reading.uptime / 1000},{reading.source},{times},{note}\n")
    }
  }

  for reading in history.out_of_turn {
    add(",{reading.uptime / 1000},{reading.source},,,,out_of_turn\n")
  }

  for reading in history.card.bad_stamps {
    add(",{reading.uptime / 1000},{reading.source},,,,bad_stamp\n")
  }
}

// Every reading with its true time, as CSV.
import zone { Zone }
import ./dating
import ./history { History }

// The last second that's no later, and the first that's no earlier. Rounding a range outward keeps
// the true time inside it.
pub fn round_down(time: Int) -> Int { time.floor_div(1000) * 1000 }
pub fn round_up(time: Int) -> Int { time.ceil_div(1000) * 1000 }

fn stamp(time: Int, local: Zone) -> Text { local.format("%FT%T%:z", Moment.from_ms(time)) }

// A time that isn't known is left empty.
pub fn write_readings<E>(history: History, local: Zone, add: fn([u8]) fails E) {
  dates = Map.of(dating.date_boots(history.boots, history.logger.slack), at => (at.position, at))
  add("boot,seconds,source,time,earliest,latest,note\n")
  for position, boot in history.boots {
    dated = dates.get(position)
    note = dating.doubt_about(boot, dated is not none)?.name else ""
    for reading in boot.readings {
      var times = ",,"
      if dated is some(known) {
        time = known.time_of(reading.uptime)
        earliest = if known.start.is_open_ended() {
          ""
        } else {
          stamp(round_down(time.earliest), local)
        }

        times = "{stamp(round_down(time.likeliest), local)},{earliest},{stamp(round_up(time.latest), local)}"
      }

      add("{position + 1},{reading.uptime / 1000},{reading.source},{times},{note}\n")
    }
  }

  for reading in history.out_of_turn {
    add(",{reading.uptime / 1000},{reading.source},,,,out_of_turn\n")
  }
}

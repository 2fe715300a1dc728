// Finds the bad stamps, which don't fit between their neighbors. That only shows once the next line
// has come, which may be at any later look, so it's worked out ahead of the history.
import ./boots { Logger }
import ./card { Change, LineStart }
import ./readings { Reading, Uptime }

pub type Stamps {
  // The readings that each file holds.
  files: Map<Text, List<Seen>> = Map(),
  // By the number of the look that found them. Which are bad depends on the interval, which can
  // be changed afterward.
  suspects: Map<Int, List<Suspect>> = Map(),
}

data Seen { look: Int, at: Size, uptime: Uptime }

// A stamp that isn't between those on either side of it, which rise by so much.
data Suspect { line: LineStart, rise: Int }

// Whether they have room for just a reading or two between them, as if one boot wrote them all.
fn Suspect.is_bad(self, logger: Logger) -> Bool {
  logger.longest_gap() < @rise <= 3 * logger.interval
}

pub fn Stamps.new() -> Stamps { Stamps {} }

// Returns whether the look of this number shows that an earlier one found a bad stamp.
pub fn Stamps.add(edit self, number: Int, changes: [Change], logger: Logger) -> Bool {
  var revises_earlier = false
  for change in changes {
    edit seen = @files.get_or_insert(change.name, [])
    seen.truncate(seen.partition_point(reading => reading.at < change.kept))
    for (at, line) in change.lines() {
      Reading { uptime, .. } = readings.parse(line) else continue
      if seen is [.., before, middle] and not (before.uptime <= middle.uptime <= uptime) {
        suspect = Suspect {
          line: LineStart { file: change.name, at: middle.at },
          rise: uptime - before.uptime,
        }

        if middle.look < number and suspect.is_bad(logger) { revises_earlier = true }
        @suspects.get_or_insert(middle.look, []).push(suspect)
      }

      seen.push(Seen { look: number, at, uptime })
    }
  }

  revises_earlier
}

// The lines with a bad stamp that the look of this number found.
pub fn Stamps.bad_ones_at(self, number: Int, logger: Logger) -> Set<LineStart> {
  found = @suspects.get(number) else return Set()
  Set.of(found.filter(suspect => suspect.is_bad(logger)).map(suspect => suspect.line))
}

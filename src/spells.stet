// Stretches of one boot on one source of power.
import ./readings { Reading, Source, Uptime }

// The readings from `from` to `to` all name this source. It's guessed to have lasted until `until`,
// which is the next reading if that came in time.
pub data Spell { source: Source, from: Uptime, to: Uptime, until: Uptime }

// Readings more than `longest_gap` apart say nothing about the time between them.
pub fn spells_of(all: [Reading], longest_gap: Int) -> List<Spell> {
  var found = List<Spell>()
  for Reading { uptime, source } in all {
    if edit found.last() is some(last) and uptime - last.to <= longest_gap {
      last.until = uptime
      if last.source == source {
        last.to = uptime
        continue
      }
    }

    found.push(Spell { source, from: uptime, to: uptime, until: uptime })
  }

  found
}

test "a spell ends at another source, or at a gap" {
  all = ["0,grid", "1,grid", "2,battery", "9,battery"].filter_map(line => readings.parse(line))
  expect spells_of(all, 1500) == [
    Spell { source: :grid, from: 0, to: 1000, until: 2000 },
    Spell { source: :battery, from: 2000, to: 2000, until: 2000 },
    Spell { source: :battery, from: 9000, to: 9000, until: 9000 },
  ]
}

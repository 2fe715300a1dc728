// Stretches of one boot on one source of power.
import ./boots { is_in_order }
import ./readings { Reading, Source, Uptime }

// The readings from `from` to `to` all name this source. It's guessed to have lasted until `until`,
// which is the next reading if that came in time.
pub data Spell { source: Source, from: Uptime, to: Uptime, until: Uptime }

// Whether the readings just before and after this time name this source, and are close enough
// together to say what came between them.
pub spec fn shows(all: [Reading], longest_gap: Int, source: Source, uptime: Int) -> Bool {
  any i in 1..all.size {
    all[i - 1].uptime <= uptime < all[i].uptime
      and all[i].uptime - all[i - 1].uptime <= longest_gap
      and all[i - 1].source == source
      and all[i].source == source
  }
}

// Readings more than `longest_gap` apart say nothing about the time between them.
pub fn spells_of(all: [Reading], longest_gap: Int) -> List<Spell> {
  proved require is_in_order(all)

  // The spells are in order, and stay between the first reading and the last.
  claim every spell in result {
    all.size > 0
      and all[0].uptime <= spell.from <= spell.to <= spell.until <= all[all.size - 1].uptime
  }

  claim every i in 0..result.size {
    every j in i + 1..result.size { result[i].until <= result[j].from }
  }

  // They cover all the time that the readings show, and no other.
  claim every spell in result {
    every uptime: Int {
      if spell.from <= uptime < spell.to { shows(all, longest_gap, spell.source, uptime) }
    }
  }

  claim every i in 1..all.size {
    if all[i].uptime - all[i - 1].uptime <= longest_gap and all[i].source == all[i - 1].source {
      any spell in result {
        spell.source == all[i].source
          and spell.from <= all[i - 1].uptime
          and all[i].uptime <= spell.to
      }
    }
  }

  var found = List<Spell>()
  for at, Reading { uptime, source } in all {
    invariant (found.size == 0) == (at == 0)
    invariant if found.last() is some(last) {
      last.source == all[at - 1].source and last.to == all[at - 1].uptime and last.until == last.to
    }

    if edit found.last() is some(last) and uptime - last.to <= longest_gap {
      last.until = uptime
      if last.source == source {
        last.to = uptime
        continue
      }
    }

    found.push(Spell { source, from: uptime, to: uptime, until: uptime })
  }

  found
}

test "a spell ends at another source, or at a gap" {
  all = ["0,grid", "1,grid", "2,battery", "9,battery"].filter_map(line => readings.parse(line))
  expect spells_of(all, 1500) == [
    Spell { source: :grid, from: 0, to: 1000, until: 2000 },
    Spell { source: :battery, from: 2000, to: 2000, until: 2000 },
    Spell { source: :battery, from: 9000, to: 9000, until: 9000 },
  ]
}

import ./evidence { long_ago }

fn slot(earliest: Time, latest: Time, to: Uptime, from: Uptime = 0) -> Slot {
  Slot { start: Range { earliest, latest }, from, to }
}

test "boots found after an absence narrow each other" {
  expect place([slot(0, 70, 30), slot(0, 80, 20)])
    == Placement { earliest: [0, 30], likeliest: [25, 55], latest: [50, 80] }
}

test "a boot with no lower limit is guessed to be as late as it can be" {
  expect place([slot(long_ago, 90, 10), slot(40, 60, 5)])?.likeliest == [40, 50]
}

test "readings that may carry on a boot are guessed to do so" {
  expect place([slot(10, 20, 30), slot(5, 500, 90, from: 40)])?.likeliest == [15, 15]
}

test "one impossible boot is left out, and not its neighbors" {
  slots = [slot(0, 0, 10), slot(20, 20, 1000), slot(40, 40, 10), slot(60, 60, 10), slot(5, 5, 1)]
  expect place(slots) is none
  expect most_that_fit(slots) == [0, 2, 3]
}

type Small = Int where 0 <= it <= 20
type FewBoots = List<(Small, Small, Small, Small)> where it.size <= 7

test "as many boots are kept as by trying every choice" (boots: FewBoots) {
  slots =
    boots.map(((at, width, from, length)) => slot(at * 3, at * 3 + width, from + length, from))
  var most = 0
  for choice in 0..(1 << slots.size) {
    var chosen = List<Slot>()
    for at, each_slot in slots {
      if ((choice >> at) & 1) == 1 { chosen.push(each_slot) }
    }

    if place(chosen) is not none { most = max(most, chosen.size) }
  }

  kept = most_that_fit(slots)
  expect kept.size == most and kept.is_sorted() and Set.of(kept).size == most
  expect place(kept.map(at => slots[at])) is not none
}

const gap = 90_000

// Has the card see these files, all modified at one time, and returns where they have new readings.
fn Card.see(edit self, files: [(Str, Str)], modified: Time = 0) -> List<Position> {
  var news = List<Position>()
  for (name, text) in files {
    change = @change_to(name, text, modified) else continue
    if @apply(change) is some(position) { news.push(position) }
  }

  news
}

// The stamps of each new run, in seconds.
fn Card.stamps(self, news: [Position], cursor: Position? = none) -> List<List<Int>> {
  RunFinder(self, MissedFiles(), [], gap)
    .new_runs(news, cursor)
    .map(run => run.readings.map(reading => reading.uptime / 1000))
}

test "a line is only taken once it's whole" {
  var card = Card.new()
  expect card.see([("1", "0,gri")]) == []
  expect card.change_to("1", "0,grid\n60,gr", 0)?.added == "0,grid\n"
  expect card.see([("1", "0,grid\n60,gr")]) == [Position { file: "1", index: 0 }]
  expect card.change_to("1", "0,grid\n60,grid", 0) is none
}

test "a header is counted as junk, and a blank line isn't" {
  var card = Card.new()
  _ = card.see([("1", "time,source\r\n\r\n0,grid\r\n")])
  expect card.junk_lines == 1
}

test "a file that has lost its end isn't news, unless it has been written since" {
  var card = Card.new()
  _ = card.see([("1", "0,grid\n60,grid\n120,grid\n")], 500)
  expect card.see([("1", "0,grid\n60,grid\n\0\0\0")], 500) == []
  expect card.see([("1", "0,grid\n")], 900) == [Position { file: "1", index: 0 }]
}

test "a bad stamp stays out of a file that loses its end, and is listed once" {
  (kept, left) = each((7, "[[0, 180]]"), (16, "[[0, 180]]"), (25, "[[0, 120, 180]]"))
  var card = Card.new()
  first = Change {
    name: "1",
    kept: 0,
    added: "0,grid\n999,grid\n120,grid\n130,grid\n",
    modified: 0,
  }

  _ = card.apply(first, Set.of([LineStart { file: "1", at: 7 }]))
  news = [card.apply(Change { ..first, kept, added: "180,grid\n" })].filter_map(found => found)
  expect "{card.stamps(news)}" == left and card.bad_stamps.size == 1
}

test "a change that doesn't follow from the file is refused" {
  var card = Card.new()
  expect card.apply(Change { name: "1", kept: 7, added: "", modified: 0 }) fails DoesNotFit {}
}

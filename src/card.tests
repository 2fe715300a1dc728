const gap = 90_000

// Has the card see these files, all modified at one time, and returns where they have new readings.
fn Card.see(edit self, files: [(Str, Str)], modified: Time = 0) -> List<Position> {
  var news = List<Position>()
  for (name, text) in files {
    change = @change_to(name, text, modified) else continue
    if @apply(change) is some(position) { news.push(position) }
  }

  news
}

// The stamps of each new run, in seconds.
fn Card.stamps(self, news: [Position], cursor: Position? = none) -> List<List<Int>> {
  @new_runs(news, cursor, gap).map(run => run.readings.map(reading => reading.uptime / 1000))
}

test "a line is only taken once it's whole" {
  var card = Card.new()
  expect card.see([("1", "0,gri")]) == []
  expect card.change_to("1", "0,grid\n60,gr", 0)?.added == "0,grid\n"
  expect card.see([("1", "0,grid\n60,gr")]) == [Position { file: "1", index: 0 }]
  expect card.change_to("1", "0,grid\n60,grid", 0) is none
}

test "a header is counted as unreadable, and a blank line isn't" {
  var card = Card.new()
  _ = card.see([("1", "time,source\r\n\r\n0,grid\r\n")])
  expect card.unreadable_lines == 1
}

test "a file that has lost its end isn't news, unless it has been written since" {
  var card = Card.new()
  _ = card.see([("1", "0,grid\n60,grid\n120,grid\n")], 500)
  expect card.see([("1", "0,grid\n60,grid\n\0\0\0")], 500) == []
  expect card.see([("1", "0,grid\n")], 900) == [Position { file: "1", index: 0 }]
}

test "a garbled stamp stays out of a file that loses its end, and is listed once" {
  (kept, left) = each((7, "[[0, 180]]"), (16, "[[0, 180]]"), (25, "[[0, 120, 180]]"))
  var card = Card.new()
  first = Change {
    name: "1",
    kept: 0,
    added: "0,grid\n999,grid\n120,grid\n130,grid\n",
    modified: 0,
  }

  _ = card.apply(first, Set.of([LineStart { file: "1", at: 7 }]))
  news = [card.apply(Change { ..first, kept, added: "180,grid\n" })].filter_map(found => found)
  expect "{card.stamps(news)}" == left and card.bad_stamps.size == 1
}

test "a change that doesn't follow from the file is refused" {
  var card = Card.new()
  expect card.apply(Change { name: "1", kept: 7, added: "", modified: 0 }) fails DoesNotFit {}
}

test "files are joined in the order of their numbers" {
  var card = Card.new()
  news = card.see([("LOG10", "120,grid\n"), ("LOG9", "60,grid\n"), ("log08", "0,grid\n")])
  expect card.stamps(news) == [[0, 60, 120]]
}

test "what longer boots left in the later files is older" {
  var card = Card.new()
  news = card.see([("1", "0,grid\n"), ("2", "120,battery\n"), ("3", "240,grid\n300,grid\n")])
  expect card.stamps(news) == [[240, 300], [120], [0]]
}

test "an older file doesn't carry on a newer one, though their stamps line up" {
  var card = Card.new()
  news = card.see([("2", "120,battery\n")], 0) + card.see([("1", "0,grid\n60,grid\n")], 500_000)
  expect card.stamps(news) == [[120], [0, 60]]
}

test "a clock that starts over within a file begins a newer run" {
  var card = Card.new()
  news = card.see([("1", "0,grid\n60,grid\n0,battery\n")])
  expect card.stamps(news) == [[0, 60], [0]]
}

test "a run that adds to the latest boot leaves out what's known, and stale files" {
  var card = Card.new()
  _ = card.see([("1", "0,grid\n"), ("2", "120,grid\n180,grid\n"), ("4", "300,grid\n")])
  news = card.see([("1", "0,grid\n60,grid\n"), ("3", "240,grid\n")])

  // File 2 looks the same, but the logger can't have reached file 3 without writing it again.
  expect card.stamps(news, Position { file: "1", index: 1 }) == [[60, 120, 180, 240]]
}

test "the end of the latest boot is found behind the start of the next" {
  var card = Card.new()
  _ = card.see([("1", "0,grid\n60,grid\n"), ("2", "120,grid\n")])
  news = card.see([("1", "0,battery\n"), ("2", "120,grid\n180,grid\n")])
  expect card.stamps(news, Position { file: "2", index: 1 }) == [[180], [0]]
}

test "a new boot has all the files that lead up to its changes" {
  var card = Card.new()
  _ = card.see([("1", "0,grid\n"), ("2", "60,grid\n"), ("3", "120,grid\n")])
  news = card.see([("2", "60,battery\n"), ("3", "120,grid\n180,grid\n")])
  expect card.stamps(news, Position { file: "3", index: 1 }) == [[0, 60, 120, 180]]
  expect card.run_up_to(Position { file: "3", index: 1 }, gap).size == 3
}

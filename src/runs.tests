test "files are joined in the order of their numbers" {
  var card = Card.new()
  news = card.see([("LOG10", "120,grid\n"), ("LOG9", "60,grid\n"), ("log08", "0,grid\n")])
  expect card.stamps(news) == [[0, 60, 120]]
}

test "what longer boots left in the later files is older" {
  var card = Card.new()
  news = card.see([("1", "0,grid\n"), ("2", "120,battery\n"), ("3", "240,grid\n300,grid\n")])
  expect card.stamps(news) == [[240, 300], [120], [0]]
}

test "an older file doesn't carry on a newer one, though their stamps line up" {
  var card = Card.new()
  news = card.see([("2", "120,battery\n")], 0) + card.see([("1", "0,grid\n60,grid\n")], 500_000)
  expect card.stamps(news) == [[120], [0, 60]]
}

test "a clock that starts over within a file begins a newer run" {
  var card = Card.new()
  news = card.see([("1", "0,grid\n60,grid\n0,battery\n")])
  expect card.stamps(news) == [[0, 60], [0]]
}

test "a run that adds to the latest boot leaves out what's known, and stale files" {
  var card = Card.new()
  _ = card.see([("1", "0,grid\n"), ("2", "120,grid\n180,grid\n"), ("4", "300,grid\n")])
  news = card.see([("1", "0,grid\n60,grid\n"), ("3", "240,grid\n")])

  // File 2 looks the same, but the logger can't have reached file 3 without writing it again.
  expect card.stamps(news, Position { file: "1", index: 1 }) == [[60, 120, 180, 240]]
}

test "the end of the latest boot is found behind the start of the next" {
  var card = Card.new()
  _ = card.see([("1", "0,grid\n60,grid\n"), ("2", "120,grid\n")])
  news = card.see([("1", "0,battery\n"), ("2", "120,grid\n180,grid\n")])
  expect card.stamps(news, Position { file: "2", index: 1 }) == [[180], [0]]
}

test "a new boot has all the files that lead up to its changes" {
  var card = Card.new()
  _ = card.see([("1", "0,grid\n"), ("2", "60,grid\n"), ("3", "120,grid\n")])
  news = card.see([("2", "60,battery\n"), ("3", "120,grid\n180,grid\n")])
  expect card.stamps(news, Position { file: "3", index: 1 }) == [[0, 60, 120, 180]]
  expect RunFinder(card, MissedFiles(), [], gap).run_up_to(Position { file: "3", index: 1 }).size
    == 3
}

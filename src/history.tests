import ./readings { Source }

// Looks at a folder with these files at the given second, which is also when any of them changed.
fn History.look_at(edit self, second: Int, files: [(Str, Str)] = []) {
  time = second * 1000
  changes = files.filter_map(((name, text)) => @card.change_to(name, text, time))
  @add(Look { began: time, ended: time, changes })
}

// The same, for a watcher that also looked a second earlier.
fn History.watch_at(edit self, second: Int, files: [(Str, Str)]) {
  @look_at(second - 1)
  @look_at(second, files)
}

// A line a minute, from the first minute to the last.
fn lines(first: Int, last: Int, source: Source = :grid) -> Text {
  var text = ""
  for minute in first..=last { text.add("{minute * 60},{source}\n") }
  text
}

// Each boot's minutes and the seconds when it may have started, with ? if it may continue the one
// before, and ! if its evidence is contradictory.
fn History.summary(self) -> Text {
  @boots()
    .map(boot => {
      start = boot.evidence.range(@logger.slack)
      doubt = if boot.may_continue { "?" } else { "" }
      dispute = if boot.evidence.is_contradictory() { "!" } else { "" }
      earliest = if start.is_open_ended() { "" } else { "{start.earliest / 1000}" }
      "{doubt}{boot.readings.map(reading => reading.uptime / 60_000)} {earliest}..{start.latest / 1000}{dispute}"
    })
    .join("; ")
}

// The watcher has seen a boot that started at second 1000 write two lines.
fn watched_boot() -> History {
  var history = History(Logger {})
  history.watch_at(1000, [("1", lines(0, 0))])
  history.watch_at(1060, [("1", lines(0, 1))])
  history
}

test "a boot that's watched is known to within the slack" {
  expect watched_boot().summary() == "[0, 1] 994..1005"
}

test "lines from before the first look have no lower limit, until the next one arrives" {
  var history = History(Logger {})
  history.look_at(1150, [("1", lines(0, 2))])
  expect history.summary() == "[0, 1, 2] ..1035"
  history.watch_at(1180, [("1", lines(0, 3))])
  expect history.summary() == "[0, 1, 2, 3] 994..1005"
}

test "an overwritten file begins a boot, which has a wide range until it's seen to write" {
  var history = watched_boot()
  history.look_at(5000, [("1", lines(0, 1, :generator))])
  expect history.summary() == "[0, 1] 994..1005; [0, 1] 1055..4945"
  history.watch_at(5020, [("1", lines(0, 2, :generator))])
  expect history.summary() == "[0, 1] 994..1005; [0, 1, 2] 4894..4905"
}

test "lines found after an absence join the boot if there was no time for a restart" {
  var history = watched_boot()
  history.look_at(1250, [("1", lines(0, 4))])
  expect history.summary() == "[0, 1, 2, 3, 4] 994..1005"
}

test "a restart that wrote the same lines again is suspected, and then found out" {
  var history = watched_boot()
  history.look_at(5000, [("1", lines(0, 3))])
  expect history.summary() == "[0, 1] 994..1005; ?[2, 3] 935..4825"
  history.watch_at(5040, [("1", lines(0, 4))])
  expect history.summary() == "[0, 1] 994..1005; [0, 1, 2, 3, 4] 4794..4805"
}

test "a late line marks its boot as disputed, and widens its range" {
  var history = watched_boot()
  history.watch_at(1150, [("1", lines(0, 2))])
  expect history.summary() == "[0, 1, 2] 995..1034!"
}

test "a partial look doesn't show that a line wasn't there" {
  var history = watched_boot()
  history.add(Look.blind(4_000_000))
  history.look_at(4001, [("1", lines(0, 0, :battery))])
  expect history.summary() == "[0, 1] 994..1005; [0] 1055..4006"
  expect history.blackouts() == []
}

test "a long silence is one blackout, less a margin at each end" {
  var history = watched_boot()
  for second in [1100, 2000, 3000] { history.look_at(second) }
  history.watch_at(4000, [("1", lines(0, 0, :generator))])
  expect history.blackouts() == [Period { from: 1_155_000, to: 3_904_000 }]
}

test "a clock that goes back doesn't count a blackout twice, or at all if it's inside it" {
  (second, dark) = each((2000, List<(Int, Int)>()), (1100, [(1155, 2905)]))
  var history = watched_boot()
  history.look_at(3000)
  history.look_at(second, [("1", lines(0, 0, :generator))])
  history.look_at(4000)
  expect history.dark() == dark
}

test "a boot's end, found when the next has begun, doesn't take in that one's lines" {
  var history = watched_boot()

  // A boot that started at second 5000 has written file 1 again, and is about to reach file 2.
  history.look_at(5110, [("2", lines(2, 2))])
  history.watch_at(5180, [("2", lines(2, 3))])
  expect history.summary() == "[0, 1] 994..1005; ?[2] 935..4995; ?[3] 4994..5005"
}

// A look that can't read the files in `unread`.
fn History.look_without(edit self, second: Int, unread: Str, files: [(Str, Str)]) {
  time = second * 1000
  changes = files.filter_map(((name, text)) => @card.change_to(name, text, time))
  @add(Look { began: time, ended: time, changes, sight: :all_but([unread]) })
}

test "an unread file doesn't split its boot, and its lines aren't taken for a later boot's" {
  var history = watched_boot()
  history.look_without(5000, "2", [("1", lines(0, 1, :battery)), ("3", lines(4, 5, :battery))])
  history.look_at(5001, [("2", lines(2, 3, :battery))])
  history.watch_at(5030, [("3", lines(4, 6, :battery))])
  expect history.summary() == "[0, 1] 994..1005; [0, 1, 4, 5, 6] 4664..4675"
  expect history.out_of_turn.map(reading => reading.uptime) == [120_000, 180_000]
}

test "what an unread file used to hold isn't taken into a new boot" {
  var history = watched_boot()
  history.watch_at(1120, [("2", lines(2, 2))])
  history.look_without(5000, "1", [("2", lines(2, 3, :generator))])
  expect history.summary() == "[0, 1, 2] 994..1005; [2, 3] 995..4825"
}

test "an unread file's lines are in turn if no others were found meanwhile" {
  var history = watched_boot()
  history.look_without(1120, "1", [])
  history.look_at(1181, [("1", lines(0, 3))])
  expect history.summary() == "[0, 1, 2, 3] 994..1005" and history.out_of_turn == []
}

test "a file stays overtaken through a look that sees no files" {
  var history = watched_boot()
  history.look_without(1180, "1", [("2", lines(3, 3))])
  history.add(Look.blind(1_190_000))
  history.look_at(1200, [("1", lines(0, 2))])
  expect history.summary() == "[0, 1, 3] 994..1005" and history.out_of_turn.size == 1
}

test "a stray file that can't be read doesn't make a boot of each line" {
  var history = History(Logger {})
  for minute in 0..3 {
    history.look_without(999 + minute * 60, "notes", [])
    history.look_without(1000 + minute * 60, "notes", [("1", lines(0, minute))])
  }

  expect history.summary() == "[0, 1, 2] 994..1005"
}

test "a power cut that leaves junk in place of the last line doesn't repeat the boot" {
  var history = watched_boot()
  history.find_damage("1", "0,grid\n6\0\0\n", modified: 1_060_000)
  expect history.summary() == "[0, 1] 994..1005"
}

// Looks at one file, a day later.
fn History.find_damage(edit self, name: Str, contents: [u8], modified: Time) {
  changes = [name].filter_map(file => @card.change_to(file, contents, modified))
  @add(Look { began: 86_400_000, ended: 86_400_000, changes })
}

test "however much of a file's end turns to junk, the boots stay as they were" (
  kept: u8,
  junk: List<List<u8>>,
) {
  var history = History(Logger {})
  history.watch_at(3000, [("1", lines(0, 9)), ("2", lines(10, 30))])
  before = copy history.boots()

  // Junk that spells a reading is one, and it can't without a comma.
  junk_lines = junk.map(line => concat(["?", line.filter(byte => byte != ','), "\n"]))
  damaged = concat([lines(10, 30).first_bytes(kept), junk_lines.join([])])
  history.find_damage("2", damaged, modified: each(2_000_000, 3_000_000))
  expect history.boots() == before
}

test "a junk line where two files meet doesn't split their boot, or repeat it" {
  var history = watched_boot()
  history.look_at(1250, [("1", lines(0, 2)), ("2", "180,gr#d\n" + lines(4, 4))])
  expect history.summary() == "[0, 1, 2, 4] 994..1005"
}

// The seconds of each blackout.
fn History.dark(self) -> List<(Int, Int)> {
  @blackouts().map(blackout => (blackout.from / 1000, blackout.to / 1000))
}

test "all of a silence is taken back if the boot goes on, whatever broke it up" {
  var history = watched_boot()
  history.look_at(2000)
  history.look_at(2001, [("notes", "junk\n")])
  history.look_at(3000)
  history.look_without(3001, "1", [])
  for second in [3002, 4000] { history.look_at(second) }
  expect history.dark() == [(1155, 1905), (2096, 2905), (3097, 3905)]

  history.watch_at(4600, [("1", lines(0, 1) + lines(60, 60))])
  expect history.summary() == "[0, 1, 60] 994..1005" and history.dark() == []
}

test "a silence isn't a blackout while the boot may have gone on, until a restart is found out" {
  var history = watched_boot()
  history.look_at(3000)
  history.look_at(9000, [("1", lines(0, 1) + lines(60, 60))])
  expect history.summary() == "[0, 1] 994..1005; ?[60] ..5405" and history.dark() == []

  (minute, dark) = each((134, List<(Int, Int)>()), (61, [(1155, 2905)]))
  history.watch_at(9040, [("1", lines(0, 1) + lines(60, 60) + lines(minute, minute))])
  expect history.dark() == dark
}

test "a blackout stays if a boot that's found after an absence wrote the same lines" {
  var history = History(Logger {})
  for minute in 0..=100 {
    history.watch_at(4000 + minute * 60, [("1", lines(0, minute))])
  }

  history.look_at(14_000)
  history.look_at(30_000, [("1", lines(0, 200))])
  expect history.dark() == [(10_095, 13_905)]
}

test "a blackout ends at a restart's first lines, even if they were overlooked" {
  var history = watched_boot()
  history.look_at(3000)
  history.look_at(3100, [("1", lines(0, 1))])
  history.look_at(each(6000, 6609))

  // It started at second 3010, and skipped nearly an hour.
  history.look_at(each(6610, 20_000), [("1", lines(0, 1) + lines(60, 60))])
  expect history.dark().all(((_, until)) => until <= 3010)
}

test "a blackout ends when the next boot started, even if its first lines are missing" {
  var history = watched_boot()
  history.watch_at(5000, [("1", lines(30, 30))])
  expect history.dark() == [(1155, 3195)]
}

test "lines are held up if they span more than the time since the last look and twice the slack" {
  (since_last_look, times, dark) = each((50, 0, [(1155, 4855)]), (49, 1, List<(Int, Int)>()))
  var history = watched_boot()
  history.look_at(5000 - since_last_look)
  history.look_at(5000, [("1", lines(0, 1, :generator))])
  expect history.times_held_up() == times and history.dark() == dark
}

test "the silence before held-up lines stays uncounted once punctual ones have dated them" {
  var history = watched_boot()
  history.watch_at(5000, [("1", lines(0, 9, :generator))])
  history.watch_at(5030, [("1", lines(0, 10, :generator))])
  expect history.summary().ends_with(" 4424..4435") and history.dark() == []
}

test "held-up lines that come in two parts, or after an absence, are still their boot's" {
  var history = watched_boot()
  if each(false, true) {
    history.look_at(2000, [("1", lines(0, 2))])
  } else {
    history.watch_at(3999, [("1", lines(0, 20))])
  }

  history.watch_at(4000, [("1", lines(0, 49))])
  history.watch_at(4001, [("1", lines(0, 50))])
  expect history.boots().map(boot => boot.readings.size) == [51]
  expect history.summary().ends_with(" 995..1005") and history.dark() == []
}

test "a boot's last line isn't taken for a restart if it comes with the next boot's held-up lines" {
  var history = watched_boot()
  history.watch_at(5000, [("1", lines(0, 2) + lines(0, 3, :generator))])
  expect history.summary() == "[0, 1] 994..1005; ?[2] ..4885; [0, 1, 2, 3] ..4825"
  expect history.times_held_up() == 1
}

test "a boot that's found during a delay isn't joined to the one that overwrites it" {
  var history = History(Logger {})
  history.look_at(4999, [("1", lines(0, 0))])
  history.look_at(5000, [("1", "0,gener#tor\n"), ("2", lines(1, 3, :generator))])
  expect history.summary() == "[0] ..5004; ?[1, 2, 3] ..4825"
}

test "a date that goes back isn't taken for a delay" {
  var history = watched_boot()
  history.look_at(500, [("1", lines(0, 2))])
  expect history.times_held_up() == 0 and history.summary().ends_with("!")
}

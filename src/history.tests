import ./fixtures { blackout_seconds, lines, look_at }

// Looks at these files, as a watcher that also looked a second earlier.
fn watch_at(edit history: History, time: Duration, files: [(Str, [u8])]) {
  look_at(edit history, time - 1s)
  look_at(edit history, time, files)
}

// Each boot's minutes and the seconds when it may have started, with ? if it may continue the one
// before, and ! if its evidence is contradictory.
fn History.summary(self) -> Text {
  @boots()
    .map(boot => {
      start = boot.evidence.range(@logger.slack)
      doubt = if boot.may_continue { "?" } else { "" }
      dispute = if boot.evidence.is_contradictory() { "!" } else { "" }
      earliest = if start.is_open_ended() { "" } else { "{start.earliest / 1000}" }
      "{doubt}{boot.readings.map(reading => reading.uptime / 60_000)} {earliest}..{start.latest / 1000}{dispute}"
    })
    .join("; ")
}

// The watcher has seen a boot that started at second 1000 write two lines.
fn watched_boot() -> History {
  var history = History(Logger {})
  watch_at(edit history, 1000s, [("1", lines(:grid, 0, 0))])
  watch_at(edit history, 1060s, [("1", lines(:grid, 0, 1))])
  history
}

test "a boot that's watched is known to within the slack" {
  expect watched_boot().summary() == "[0, 1] 994..1005"
}

test "lines from before the first look have no lower limit, until the next one arrives" {
  var history = History(Logger {})
  look_at(edit history, 1150s, [("1", lines(:grid, 0, 2))])
  expect history.summary() == "[0, 1, 2] ..1035"
  watch_at(edit history, 1180s, [("1", lines(:grid, 0, 3))])
  expect history.summary() == "[0, 1, 2, 3] 994..1005"
}

test "an overwritten file begins a boot, which has a wide range until it's seen to write" {
  var history = watched_boot()
  look_at(edit history, 5000s, [("1", lines(:generator, 0, 1))])
  expect history.summary() == "[0, 1] 994..1005; [0, 1] 1055..4945"
  watch_at(edit history, 5020s, [("1", lines(:generator, 0, 2))])
  expect history.summary() == "[0, 1] 994..1005; [0, 1, 2] 4894..4905"
}

test "lines found after an absence join the boot if there was no time for a restart" {
  var history = watched_boot()
  look_at(edit history, 1250s, [("1", lines(:grid, 0, 4))])
  expect history.summary() == "[0, 1, 2, 3, 4] 994..1005"
}

test "a restart that wrote the same lines again is suspected, and then found out" {
  var history = watched_boot()
  look_at(edit history, 5000s, [("1", lines(:grid, 0, 3))])
  expect history.summary() == "[0, 1] 994..1005; ?[2, 3] 935..4825"
  watch_at(edit history, 5040s, [("1", lines(:grid, 0, 4))])
  expect history.summary() == "[0, 1] 994..1005; [0, 1, 2, 3, 4] 4794..4805"
}

test "a late line marks its boot as disputed, and widens its range" {
  var history = watched_boot()
  watch_at(edit history, 1150s, [("1", lines(:grid, 0, 2))])
  expect history.summary() == "[0, 1, 2] 995..1034!"
}

test "a partial look doesn't show that a line wasn't there" {
  var history = watched_boot()
  history.add(Look.blind(4_000_000))
  look_at(edit history, 4001s, [("1", lines(:battery, 0, 0))])
  expect history.summary() == "[0, 1] 994..1005; [0] 1055..4006"
  expect history.blackouts() == []
}

test "a long silence is one blackout, less a margin at each end" {
  var history = watched_boot()
  for time in [1100s, 2000s, 3000s] { look_at(edit history, time) }
  watch_at(edit history, 4000s, [("1", lines(:generator, 0, 0))])
  expect history.blackouts() == [Period { from: 1_155_000, to: 3_904_000 }]
}

test "a clock that goes back doesn't count a blackout twice, or at all if it's inside it" {
  (time, dark) = each<(Duration, List<(Int, Int)>)>((2000s, []), (1100s, [(1155, 2905)]))
  var history = watched_boot()
  look_at(edit history, 3000s)
  look_at(edit history, time, [("1", lines(:generator, 0, 0))])
  look_at(edit history, 4000s)
  expect blackout_seconds(history) == dark
}

test "a boot's end, found when the next has begun, doesn't take in that one's lines" {
  var history = watched_boot()

  // A boot that started at second 5000 has written file 1 again, and is about to reach file 2.
  look_at(edit history, 5110s, [("2", lines(:grid, 2, 2))])
  watch_at(edit history, 5180s, [("2", lines(:grid, 2, 3))])
  expect history.summary() == "[0, 1] 994..1005; ?[2] 935..4995; ?[3] 4994..5005"
}

test "an unread file doesn't split its boot, and its lines aren't taken for a later boot's" {
  var history = watched_boot()
  look_at(
    edit history,
    5000s,
    [("1", lines(:battery, 0, 1)), ("3", lines(:battery, 4, 5))],
    unread: ["2"],
  )
  look_at(edit history, 5001s, [("2", lines(:battery, 2, 3))])
  watch_at(edit history, 5030s, [("3", lines(:battery, 4, 6))])
  expect history.summary() == "[0, 1] 994..1005; [0, 1, 4, 5, 6] 4664..4675"
  expect history.out_of_turn.map(reading => reading.uptime) == [120_000, 180_000]
}

test "what an unread file used to hold isn't taken into a new boot" {
  var history = watched_boot()
  watch_at(edit history, 1120s, [("2", lines(:grid, 2, 2))])
  look_at(edit history, 5000s, [("2", lines(:generator, 2, 3))], unread: ["1"])
  expect history.summary() == "[0, 1, 2] 994..1005; [2, 3] 995..4825"
}

test "an unread file's lines are in turn if no others were found meanwhile" {
  var history = watched_boot()
  look_at(edit history, 1120s, unread: ["1"])
  look_at(edit history, 1181s, [("1", lines(:grid, 0, 3))])
  expect history.summary() == "[0, 1, 2, 3] 994..1005" and history.out_of_turn == []
}

test "a file stays overtaken through a look that sees no files" {
  var history = watched_boot()
  look_at(edit history, 1180s, [("2", lines(:grid, 3, 3))], unread: ["1"])
  history.add(Look.blind(1_190_000))
  look_at(edit history, 1200s, [("1", lines(:grid, 0, 2))])
  expect history.summary() == "[0, 1, 3] 994..1005" and history.out_of_turn.size == 1
}

test "a stray file that can't be read doesn't make a boot of each line" {
  var history = History(Logger {})
  for minute in 0..3 {
    look_at(edit history, 999s + minute * 1m, unread: ["notes"])
    look_at(edit history, 1000s + minute * 1m, [("1", lines(:grid, 0, minute))], unread: ["notes"])
  }

  expect history.summary() == "[0, 1, 2] 994..1005"
}

test "a power cut that leaves junk in place of the last line doesn't repeat the boot" {
  var history = watched_boot()
  look_at(edit history, 24h, [("1", "0,grid\n6\0\0\n")], modified: 1060s)
  expect history.summary() == "[0, 1] 994..1005"
}

test "however much of a file's end turns to junk, the boots stay as they were" (
  kept: u8,
  junk: List<List<u8>>,
) {
  var history = History(Logger {})
  watch_at(edit history, 3000s, [("1", lines(:grid, 0, 9)), ("2", lines(:grid, 10, 30))])
  before = copy history.boots()

  // Junk that spells a reading is one, and it can't without a comma.
  junk_lines = junk.map(line => concat(["?", line.filter(byte => byte != ','), "\n"]))
  damaged = concat([lines(:grid, 10, 30).first_bytes(kept), junk_lines.join([])])
  look_at(edit history, 24h, [("2", damaged)], modified: each(2000s, 3000s))
  expect history.boots() == before
}

test "a junk line where two files meet doesn't split their boot, or repeat it" {
  var history = watched_boot()
  look_at(edit history, 1250s, [
    ("1", lines(:grid, 0, 2)),
    ("2", "180,gr#d\n" + lines(:grid, 4, 4)),
  ])
  expect history.summary() == "[0, 1, 2, 4] 994..1005"
}

test "all of a silence is taken back if the boot goes on, whatever broke it up" {
  var history = watched_boot()
  look_at(edit history, 2000s)
  look_at(edit history, 2001s, [("notes", "junk\n")])
  look_at(edit history, 3000s)
  look_at(edit history, 3001s, unread: ["1"])
  for time in [3002s, 4000s] { look_at(edit history, time) }
  expect blackout_seconds(history) == [(1155, 1905), (2096, 2905), (3097, 3905)]

  watch_at(edit history, 4600s, [("1", lines(:grid, 0, 1) + lines(:grid, 60, 60))])
  expect history.summary() == "[0, 1, 60] 994..1005" and blackout_seconds(history) == []
}

test "a silence isn't a blackout while the boot may have gone on, until a restart is found out" {
  var history = watched_boot()
  look_at(edit history, 3000s)
  look_at(edit history, 9000s, [("1", lines(:grid, 0, 1) + lines(:grid, 60, 60))])
  expect history.summary() == "[0, 1] 994..1005; ?[60] ..5405" and blackout_seconds(history) == []

  (minute, dark) = each((134, List<(Int, Int)>()), (61, [(1155, 2905)]))
  watch_at(edit history, 9040s, [
    ("1", lines(:grid, 0, 1) + lines(:grid, 60, 60) + lines(:grid, minute, minute)),
  ])
  expect blackout_seconds(history) == dark
}

test "a blackout stays if a boot that's found after an absence wrote the same lines" {
  var history = History(Logger {})
  for minute in 0..=100 {
    watch_at(edit history, 4000s + minute * 1m, [("1", lines(:grid, 0, minute))])
  }

  look_at(edit history, 14_000s)
  look_at(edit history, 30_000s, [("1", lines(:grid, 0, 200))])
  expect blackout_seconds(history) == [(10_095, 13_905)]
}

test "a blackout ends at a restart's first lines, even if they were overlooked" {
  var history = watched_boot()
  look_at(edit history, 3000s)
  look_at(edit history, 3100s, [("1", lines(:grid, 0, 1))])
  look_at(edit history, each(6000s, 6609s))

  // It started at second 3010, and skipped nearly an hour.
  look_at(edit history, each(6610s, 20_000s), [("1", lines(:grid, 0, 1) + lines(:grid, 60, 60))])
  expect blackout_seconds(history).all(((_, until)) => until <= 3010)
}

test "a blackout ends when the next boot started, even if its first lines are missing" {
  var history = watched_boot()
  watch_at(edit history, 5000s, [("1", lines(:grid, 30, 30))])
  expect blackout_seconds(history) == [(1155, 3195)]
}

test "lines are held up if they span more than the time since the last look and twice the slack" {
  (since_last_look, times, dark) =
    each<(Duration, Int, List<(Int, Int)>)>((50s, 0, [(1155, 4855)]), (49s, 1, []))
  var history = watched_boot()
  look_at(edit history, 5000s - since_last_look)
  look_at(edit history, 5000s, [("1", lines(:generator, 0, 1))])
  expect history.times_held_up() == times and blackout_seconds(history) == dark
}

test "the silence before held-up lines stays uncounted once punctual ones have dated them" {
  var history = watched_boot()
  watch_at(edit history, 5000s, [("1", lines(:generator, 0, 9))])
  watch_at(edit history, 5030s, [("1", lines(:generator, 0, 10))])
  expect history.summary().ends_with(" 4424..4435") and blackout_seconds(history) == []
}

test "held-up lines that come in two parts, or after an absence, are still their boot's" {
  var history = watched_boot()
  if each(false, true) {
    look_at(edit history, 2000s, [("1", lines(:grid, 0, 2))])
  } else {
    watch_at(edit history, 3999s, [("1", lines(:grid, 0, 20))])
  }

  watch_at(edit history, 4000s, [("1", lines(:grid, 0, 49))])
  watch_at(edit history, 4001s, [("1", lines(:grid, 0, 50))])
  expect history.boots().map(boot => boot.readings.size) == [51]
  expect history.summary().ends_with(" 995..1005") and blackout_seconds(history) == []
}

test "a boot's last line isn't taken for a restart if it comes with the next boot's held-up lines" {
  var history = watched_boot()
  watch_at(edit history, 5000s, [("1", lines(:grid, 0, 2) + lines(:generator, 0, 3))])
  expect history.summary() == "[0, 1] 994..1005; ?[2] ..4885; [0, 1, 2, 3] ..4825"
  expect history.times_held_up() == 1
}

test "a boot that's found during a delay isn't joined to the one that overwrites it" {
  var history = History(Logger {})
  look_at(edit history, 4999s, [("1", lines(:grid, 0, 0))])
  look_at(edit history, 5000s, [("1", "0,gener#tor\n"), ("2", lines(:generator, 1, 3))])
  expect history.summary() == "[0] ..5004; ?[1, 2, 3] ..4825"
}

test "a date that goes back isn't taken for a delay" {
  var history = watched_boot()
  look_at(edit history, 500s, [("1", lines(:grid, 0, 2))])
  expect history.times_held_up() == 0 and history.summary().ends_with("!")
}

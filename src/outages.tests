import ./boots { Logger }
import ./dating
import ./looks { Look }
import ./presence { Start }

// Looks at a logger with one file, at the given second.
fn History.look_at(edit self, second: Int, text: Str) {
  time = second * 1000
  changes = [text].filter_map(contents => @card.change_to("1", contents, 0))
  look = Look { began: time, ended: time, changes }
  @add(look)
  @set_following(look)
}

// The same, for a watcher that also looked a second earlier.
fn History.watch_at(edit self, second: Int, before: Str, text: Str) {
  @look_at(second - 1, before)
  @look_at(second, text)
}

const first_boot = "0,grid\n60,grid\n"

// A boot starts at second 1000. The machine is off from 1155 to 1880, by its outage.
fn after_outage() -> History {
  var history = History(Logger { same_power: :yes })
  history.watch_at(1000, "", "0,grid\n")
  history.watch_at(1060, "0,grid\n", first_boot)
  history.add_start(Start { machine: 2_000_000, watcher: 2_000_000 })
  history
}

fn History.dates(self) -> List<DatedBoot> { dating.date_boots(@boots(), @logger.slack) }

// How many outages are counted, and how many overruled.
fn History.verdicts(self) -> (Int, Int) {
  (counted(self, @dates()).size, count_overruled(self, @dates()))
}

test "an outage waits for a later boot, and for its range to narrow" {
  var history = after_outage()
  expect history.verdicts() == (0, 0)
  history.look_at(2010, "0,generator\n")
  expect history.verdicts() == (0, 0)
  history.watch_at(2050, "0,generator\n", "0,generator\n60,generator\n")
  expect history.verdicts() == (1, 0)
}

test "time that's already no power counts once" {
  var history = after_outage()
  history.watch_at(3000, first_boot, "0,generator\n")
  expect history.verdicts() == (1, 0) and history.blackouts().size == 1
  expect dark_times(history, history.dates()) == history.blackouts()
}

test "lines that may carry on the boot before leave the question open" {
  var history = after_outage()
  history.look_at(2010, first_boot + "120,grid\n")
  expect history.boots()[1].may_continue and history.verdicts() == (0, 0)
}

test "a boot that goes on overrules an outage, even if a late line has blurred its range" {
  var history = after_outage(), text = copy first_boot
  for minute in 2..100 {
    lateness = if minute == 99 { 1500 } else { 0 }
    next = text + "{minute * 60},grid\n"
    if minute > 16 { history.watch_at(1000 + minute * 60 + lateness, text, next) }
    text = next
  }

  expect history.boots().size == 1
  expect not must_have_run(history, history.dates()[0], history.presence.outages[0])
  expect history.verdicts() == (0, 1)
}

test "a boot that can't be placed keeps only the outage beside it from counting" {
  var history = after_outage()
  is_beside = each(false, true)
  if not is_beside { history.watch_at(2010, first_boot, "0,battery\n") }
  history.look_at(2020, "9000000,battery\n")
  history.watch_at(2100, "9000000,battery\n", "0,generator\n")
  expect history.dates().size == history.boots().size - 1
  expect history.verdicts() == (if is_beside { 0 } else { 1 }, 0)
}

import ./boots { Logger }
import ./fixtures { dated_boots, look_at_log, quiet_look, watch_log_at }
import ./presence { Start }

const first_boot = "0,grid\n60,grid\n"

// A boot starts at second 1000. The machine is off from 1155 to 1880, by its outage.
fn after_outage() -> History {
  var history = History(Logger { same_power: :yes })
  watch_log_at(edit history, 1000s, "", "0,grid\n")
  watch_log_at(edit history, 1060s, "0,grid\n", first_boot)
  history.set_following(quiet_look(1060s))
  history.add_start(Start { machine: 2_000_000, watcher: 2_000_000 })
  history
}

// How many outages are counted, and how many overruled.
fn History.verdicts(self) -> (Int, Int) {
  (counted(self, dated_boots(self)).size, count_overruled(self, dated_boots(self)))
}

test "an outage waits for a later boot, and for its range to narrow" {
  var history = after_outage()
  expect history.verdicts() == (0, 0)
  look_at_log(edit history, 2010s, "0,generator\n")
  expect history.verdicts() == (0, 0)
  watch_log_at(edit history, 2050s, "0,generator\n", "0,generator\n60,generator\n")
  expect history.verdicts() == (1, 0)
}

test "time that's already no power counts once" {
  var history = after_outage()
  watch_log_at(edit history, 3000s, first_boot, "0,generator\n")
  expect history.verdicts() == (1, 0) and history.blackouts().size == 1
  expect dark_times(history, dated_boots(history)) == history.blackouts()
}

test "lines that may carry on the boot before leave the question open" {
  var history = after_outage()
  look_at_log(edit history, 2010s, first_boot + "120,grid\n")
  expect history.boots()[1].may_continue and history.verdicts() == (0, 0)
}

test "a boot that goes on overrules an outage, even if a late line has blurred its range" {
  var history = after_outage(), text = copy first_boot
  for minute in 2..100 {
    lateness = if minute == 99 { 1500s } else { 0s }
    next = text + "{minute * 60},grid\n"
    if minute > 16 {
      watch_log_at(edit history, 1000s + minute * 1m + lateness, text, next)
    }

    text = next
  }

  expect history.boots().size == 1
  expect not must_have_run(history, dated_boots(history)[0], history.presence.outages[0])
  expect history.verdicts() == (0, 1)
}

test "a boot that can't be placed keeps only the outage beside it from counting" {
  var history = after_outage()
  is_beside = each(false, true)
  if not is_beside { watch_log_at(edit history, 2010s, first_boot, "0,battery\n") }
  look_at_log(edit history, 2020s, "9000000,battery\n")
  watch_log_at(edit history, 2100s, "9000000,battery\n", "0,generator\n")
  expect dated_boots(history).size == history.boots().size - 1
  expect history.verdicts() == (if is_beside { 0 } else { 1 }, 0)
}

// Makes boots of the new readings that each look finds, and joins those that turn out to be one.
import ./boots { Boot, Logger, Sightings }
import ./card { Position, Run, RunFinder }
import ./evidence { Evidence, Time, long_ago }
import ./looks { Look }
import ./look_dates
import ./missed { MissedFiles }
import ./periods { is_in_any }
import ./readings { Reading }
import ./silences { OpenSilence, was_still, was_still_before }

pub type Joiner {
  pub readonly boots: List<Boot> = [],  // oldest first
  // Just past the last boot's last reading.
  pub readonly cursor: Position? = none,
  pub readonly times_held_up: Int = 0,  // how many looks have found lines that were held up
}

// How some new readings were found.
pub data Finding {
  look: read Look,
  missed: read MissedFiles,  // as the looks before this one left them
  finder: RunFinder,
  logger: read Logger,
}

// How many of the boots' readings are the same as this one.
pub spec fn copies_of(reading: Reading, all: [Boot]) -> Int {
  all.sum(boot => boot.readings.count_of(reading))
}

pub fn Joiner.new() -> Joiner { Joiner {} }

// Adds the readings that begin at `news`. The first of them ends the silence.
pub fn Joiner.add(edit self, news: [Position], finding: Finding, edit silence: OpenSilence) {
  claim every reading: Reading { copies_of(reading, @boots) >= copies_of(reading, old @boots) }

  // It makes no blackout, and leaves nothing of a silence that ends with held-up lines.
  claim every time: Time {
    if was_still(@boots, silence.so_far, time) {
      was_still_before(old @boots, time)
        or (@times_held_up == old @times_held_up and is_in_any((old silence).so_far.still, time))
    }
  }

  runs = finding.finder.new_runs(news, @cursor)

  // Whatever held up one boot's lines may have held up all that came with them.
  is_held_up = runs.any(run => was_held_up(run, finding))
  if is_held_up {
    _ = silence.end()
    @allow_for_delay(finding.look)
  }

  spec (boots_before, silence_before) = (@boots, silence.so_far)
  for run in runs {
    invariant every time: Time {
      if was_still(@boots, silence.so_far, time) { was_still(boots_before, silence_before, time) }
    }

    @add_run(run, finding, is_held_up, edit silence)
  }
}

fn was_held_up(run: Run, finding: Finding) -> Bool {
  (look, slack) = (finding.look, finding.logger.slack)
  absent_at = finding.missed.last_read_of(run.first_new_at.file) else return false

  // If the date went back, nothing says how long it was between the two looks.
  not look_dates.is_behind(look.began, absent_at, slack)
    and evidence.are_held_up(run.first_new.uptime, run.last_uptime(), absent_at, look.ended, slack)
}

fn Joiner.allow_for_delay(edit self, look: Look) {
  claim every reading: Reading { copies_of(reading, @boots) == copies_of(reading, old @boots) }
  claim every time: Time {
    was_still_before(@boots, time) == was_still_before(old @boots, time)
  }

  @times_held_up += 1

  // The overwriting of the last boot's lines may have been held up too, since before they were
  // found.
  cursor = @cursor else return
  is_overwritten = look.changes.any(change => {
    change.kept == 0 and Position { file: change.name, index: 0 }.is_before(cursor)
  })

  if is_overwritten and edit @boots.last() is some(boot) { boot.allow_earlier_restart() }
}

fn Joiner.add_run(
  edit self,
  run: Run,
  finding: Finding,
  is_held_up: Bool,
  edit silence: OpenSilence,
) {
  claim every reading: Reading {
    copies_of(reading, @boots) >= copies_of(reading, old @boots) + run.readings.count_of(reading)
  }

  // Nothing is left of a silence if the run is joined to the boot before it.
  claim every time: Time {
    if was_still(@boots, silence.so_far, time) {
      was_still_before(old @boots, time)
        or (@boots.size > (old @boots).size and is_in_any((old silence).so_far.still, time))
    }
  }

  (look, missed, logger) = (finding.look, finding.missed, finding.logger)
  (first, last) = (run.readings[0].uptime, run.last_uptime())

  // Only the readings before them limit how early held-up lines were. The look that found those
  // doesn't, since it may have come long after they were written.
  absent_at = if is_held_up { none } else { missed.last_read_of(run.first_new_at.file) }
  limits = Evidence.of_arrival(run.first_new.uptime, last, absent_at, look.ended, logger.slack)
  may_continue = @cursor is some(cursor)
    and not run.first_new_at.is_before(cursor)
    and @boots.last() is some(previous)
    and previous.last_uptime() <= first

  // The first line has no earliest time, so the second could always be from a restart that wrote it
  // again. No restart is allowed for so soon after a look that found no reading at all.
  not_rewritten_before = max(Int(look.began), missed.last_empty_look + logger.shortest_boot())
  next_not_before = not_rewritten_before - first - logger.slack
  sightings = Sightings { first_found: look.ended, last_absent: absent_at else long_ago }
  @boots.push(Boot(run.readings, limits, may_continue, next_not_before, silence.end(), sightings))
  @cursor = run.end
  @settle_last_boot(run.end, finding)
}

// Joins the last boot to those before it, or parts it from them, as far as the evidence allows.
fn Joiner.settle_last_boot(edit self, end: Position, finding: Finding) {
  claim every reading: Reading { copies_of(reading, @boots) >= copies_of(reading, old @boots) }
  claim @boots.size <= (old @boots).size
  claim every i in 0..@boots.size { @boots[i].silence == (old @boots)[i].silence }

  while @boots.size > 1 and @boots[@boots.size - 1].may_continue {
    last = @boots.size - 1
    match @boots[last - 1].relation_to(@boots[last], finding.logger) {
      :same_boot => {
        next = @boots.remove(last)
        @boots[last - 1].absorb(next)
      }
      :restarted => @boots[last].confirm_restart(finding.finder.run_up_to(end))
      :unknown => return
    }
  }
}

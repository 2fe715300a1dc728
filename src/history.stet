// All that the watcher's looks at the logger's folder add up to. It depends on nothing else, so
// going through the same looks again gives the same history.
import ./boots { Boot, Logger, Sightings }
import ./card { Card, Change, LineStart, Position, Run, RunFinder }
import ./evidence { Evidence, Time, long_ago }
import ./look_dates { LookDates }
import ./missed { MissedFiles }
import ./names { Pattern }
import ./periods { Period, are_apart, is_in_any }
import ./presence { Presence, Start }
import ./readings { Reading }
import ./silences { OpenSilence, was_still_before }

// One look at the logger's folder, which takes from `began` to `ended`.
pub data Look {
  began: Time,
  ended: Time,
  changes: List<Change> = [],
  // Whether some file couldn't be read. The look then doesn't show that the logger was silent.
  is_partial: Bool = false,
  // Which ones. It's empty if the look could see none of the logger's files.
  unread: List<Text> = [],
  // The files that have had readings, and have gone or come back since the look before. They all go
  // if the folder can't be read.
  gone: List<Text> = [],
  back: List<Text> = [],
}

// The look as it would have been if only the files that match had been read.
pub fn Look.limited_to(self, files: Pattern?) -> Look {
  // It keeps all that was found of those files, and nothing of the others.
  claim every change: Change {
    result.changes.has(change) == (@changes.has(change) and names.matches(files, change.name))
  }

  changes = @changes.filter(change => names.matches(files, change.name))
  unread = @unread.filter(name => names.matches(files, name))
  is_partial = @saw_no_file() or not unread.is_empty()
  gone = @gone.filter(name => names.matches(files, name))
  back = @back.filter(name => names.matches(files, name))
  Look { began: @began, ended: @ended, changes, is_partial, unread, gone, back }
}

// One that couldn't see the logger's files.
pub fn Look.blind(time: Time) -> Look { Look { began: time, ended: time, is_partial: true } }

pub fn Look.saw_no_file(self) -> Bool { @is_partial and @unread.is_empty() }

pub type History {
  pub readonly logger: Logger,
  pub readonly card: Card,
  pub readonly missed: MissedFiles = MissedFiles(),
  pub readonly boots: List<Boot> = [],  // oldest first
  silence: OpenSilence = OpenSilence(),
  // Readings that may be older or newer than some that were found before them, so they're in no
  // boot. Taking them for the newest could give them, and the boots around them, wrong times.
  pub readonly out_of_turn: List<Reading> = [],
  pub readonly times_held_up: Int = 0,  // how many looks have found lines that were held up
  pub readonly look_dates: LookDates = LookDates(),
  pub readonly presence: Presence = Presence(),
  // Just past the last boot's last reading.
  cursor: Position? = none,
}

// Whether this time is in a long stretch in which no file changed, and that isn't within a boot.
spec fn History.was_still(self, time: Int) -> Bool {
  is_in_any(@silence.so_far.still, time) or was_still_before(@boots, time)
}

// How many of the boots' readings are the same as this one.
spec fn copies_of(reading: Reading, all: [Boot]) -> Int {
  all.sum(boot => boot.readings.count_of(reading))
}

pub fn History.new(logger: Logger) -> History { History { logger, card: Card.new() } }

// The times when the logger wrote nothing for so long that it must have been off.
pub fn History.blackouts(self) -> List<Period> {
  claim are_apart(result)
  claim every time: Int {
    if is_in_any(result, time) {
      silences.could_be_off(@boots, @silence.so_far, @logger.slack, time)
    }
  }

  claim every time in @look_dates.behind { not is_in_any(result, time) }

  silences.blackouts(@boots, @silence.so_far, @look_dates.behind, @logger.slack)
}

// Takes back any blackout or outage that a look with this date is inside. Nothing says which of the
// dates was right.
pub fn History.take_back_at(edit self, time: Time) {
  @presence.take_back_at(time)
  if @is_behind(time) {
    @look_dates.keep_behind(time)
    @silence.interrupt()
  }
}

// Whether a look with this date has to be saved for that, even if it finds nothing.
pub fn History.would_take_back_at(self, time: Time) -> Bool {
  if @presence.outages.any(outage => outage.covers(time)) { return true }
  if not @is_behind(time) { return false }
  (@boots.flat_map(boot => boot.silence.still) + @silence.so_far.still).any(still => {
    still.covers(time) and not @look_dates.behind.any(earlier => still.covers(earlier))
  })
}

fn History.is_behind(self, date: Time) -> Bool {
  look_dates.is_behind(date, @look_dates.furthest, @logger.slack)
}

// Takes the looks from now on to say nothing about these files.
pub fn History.leave_out(edit self, files: [Text]) {
  @missed.leave_out(files)
  @card.add_names(files)
}

// Takes the watcher to be following from this look on. Nothing else is learned from the look.
pub fn History.note_following(edit self, look: Look) {
  @presence.set_following(true)
  @presence.note_look(look.ended, @missed.is_whole(look))
}

pub fn History.note_away(edit self) { @presence.set_following(false) }

// Takes the folder to have been out of reach at this look. Nothing is learned from its date.
pub fn History.note_failed_look(edit self, look: Look) {
  @missed.add_gone(look)
  @silence.interrupt()
}

pub fn History.note_start(edit self, start: Start) {
  @presence.note_start(start, @look_dates.furthest, @logger)
}

// `bad_lines` are those of its new lines whose stamps are garbled.
pub fn History.add(edit self, look: Look, bad_lines: Set<LineStart> = Set()) {
  // No look takes a reading away, whatever has become of its file.
  claim every reading: Reading { copies_of(reading, @boots) >= copies_of(reading, old @boots) }
  claim (old @out_of_turn).is_prefix_of(@out_of_turn)

  // A time only becomes a blackout if any line that was due around it would have been seen.
  spec reach = (old @logger).interval + (old @logger).slack
  claim every time: Time {
    if @was_still(time) and not (old self).was_still(time) {
      look.changes.is_empty()
        and look.gone.is_empty()
        and not look.is_partial
        and (old @missed).leaves_none_out()
        and old @silence.quiet_since is some(since)
        and since + reach <= time <= look.began - reach
    }
  }

  // Nothing is left of a silence that ends with held-up lines.
  claim every time: Time {
    if @times_held_up > old @times_held_up and @was_still(time) {
      was_still_before(old @boots, time)
    }
  }

  // A silence never reaches back past a look that found a change, or that could have missed one.
  claim if succeeds and @silence.quiet_since is some(since) {
    not look.is_partial
      and (old @missed).leaves_none_out()
      and @missed.awaited.is_empty()
      and (since == look.ended or (look.changes.is_empty() and old @silence.quiet_since == since))
  }

  // A file that has gone is awaited until it's back, or a look finds something written.
  claim every name: Text {
    if succeeds and look.changes.is_empty() {
      @missed.awaited.has(name)
        == (look.gone.has(name) or ((old @missed.awaited).has(name) and not look.back.has(name)))
    }
  }

  // A silence doesn't begin or go on at a look that's dated before an earlier one.
  claim if succeeds
      and @silence.quiet_since is not none
      and old @look_dates.furthest is some(furthest) {
    furthest <= look.began + (old @logger).slack
  }

  claim if succeeds {
    @look_dates.furthest == max(old @look_dates.furthest else look.ended, look.ended)
  }

  // Its date is kept for good if it could be inside a blackout, and leaves no outage around it.
  claim (old @look_dates.behind).is_prefix_of(@look_dates.behind)
  claim if succeeds
      and old @look_dates.furthest is some(furthest)
      and look.ended + (old @logger).slack < furthest {
    @look_dates.behind == old @look_dates.behind + [look.ended]
  }

  claim if succeeds { not is_in_any(@presence.outages, look.ended) }

  @take_back_at(look.ended)
  news = @apply_changes(look, bad_lines)
  runs = @run_finder(look).new_runs(news, @cursor)

  // Whatever held up one boot's lines may have held up all that came with them.
  is_held_up = runs.any(run => @was_held_up(run, look))
  if is_held_up { @note_delay(look) }
  spec before = self
  prove every time: Time {
    if is_held_up and before.was_still(time) { was_still_before(old @boots, time) }
  }

  for run in runs {
    invariant every time: Time {
      if @was_still(time) { before.was_still(time) }
    }

    @add_run(run, look, is_held_up)
  }

  has_news = not news.is_empty()
  prove if is_held_up { has_news and not look.changes.is_empty() }
  has_lost_file = @missed.add_look(look, has_news, has_boot: not @boots.is_empty())
  if has_news or not look.saw_no_file() { @presence.note_folder(has_lost_file) }
  @note_silence(look, has_news)
  @look_dates.add(look.began, look.ended, @logger.slack)
  @presence.note_look(look.ended, @missed.is_whole(look))
}

// Returns where the readings begin that are newer than all that were found before.
fn History.apply_changes(edit self, look: Look, bad_lines: Set<LineStart>) -> List<Position> {
  claim @boots == old @boots and @silence == old @silence

  @card.add_names(look.unread)
  var found = List<Position>()
  for change in look.changes {
    if @card.apply(change, bad_lines) is some(position) { found.push(position) }
  }

  finder = @run_finder(look)
  late = found.filter(position => @is_out_of_turn(position.file, finder))
  found.retain(position => not @is_out_of_turn(position.file, finder))
  for position in late { @out_of_turn.append(@card.set_aside(position)) }
  found
}

fn History.run_finder(self, look: Look) -> RunFinder {
  RunFinder(@card, @missed, look.unread, @logger.longest_gap())
}

fn History.is_out_of_turn(self, name: Str, finder: RunFinder) -> Bool {
  file = @missed.unread_file(name) else return false

  // A pattern that was too narrow has often just missed the rest of the latest boot.
  carries_on = file.was_left_out and @cursor is some(cursor) and finder.leads_to(cursor.file, name)
  file.is_overtaken and not carries_on
}

fn History.was_held_up(self, run: Run, look: Look) -> Bool {
  absent_at = @missed.last_read_of(run.first_new_at.file) else return false

  // If the date went back, nothing says how long it was between the two looks.
  not look_dates.is_behind(look.began, absent_at, @logger.slack)
    and evidence.are_held_up(
      run.first_new.uptime,
      run.last_uptime(),
      absent_at,
      look.ended,
      @logger.slack,
    )
}

fn History.note_delay(edit self, look: Look) {
  claim every reading: Reading { copies_of(reading, @boots) == copies_of(reading, old @boots) }
  claim every time: Time { @was_still(time) == was_still_before(old @boots, time) }

  @times_held_up += 1
  _ = @silence.end()

  // The overwriting of the last boot's lines may have been held up too, since before they were
  // found.
  cursor = @cursor else return
  is_overwritten = look.changes.any(change => {
    change.kept == 0 and Position { file: change.name, index: 0 }.is_before(cursor)
  })

  if is_overwritten and edit @boots.last() is some(boot) { boot.allow_earlier_restart() }
}

fn History.add_run(edit self, run: Run, look: Look, is_held_up: Bool) {
  claim every reading: Reading {
    copies_of(reading, @boots) >= copies_of(reading, old @boots) + run.readings.count_of(reading)
  }

  // Nothing is left of a silence if the run is joined to the boot before it.
  claim every time: Time {
    if @was_still(time) {
      was_still_before(old @boots, time)
        or (@boots.size > (old @boots).size and is_in_any((old @silence).so_far.still, time))
    }
  }

  (first, last) = (run.readings[0].uptime, run.last_uptime())

  // Only the readings before them limit how early held-up lines were. The look that found those
  // doesn't, since it may have come long after they were written.
  absent_at = if is_held_up { none } else { @missed.last_read_of(run.first_new_at.file) }
  limits = Evidence.of_arrival(run.first_new.uptime, last, absent_at, look.ended, @logger.slack)
  may_continue = @cursor is some(cursor)
    and not run.first_new_at.is_before(cursor)
    and @boots.last() is some(previous)
    and previous.last_uptime() <= first

  // The first line has no earliest time, so the second could always be from a restart that wrote it
  // again. No restart is allowed for so soon after a look that found no reading at all.
  not_rewritten_before = max(Int(look.began), @missed.last_empty_look + @logger.shortest_boot())
  next_not_before = not_rewritten_before - first - @logger.slack
  silence = @silence.end()
  sightings = Sightings { first_found: look.ended, last_absent: absent_at else long_ago }
  @boots.push(Boot(run.readings, limits, may_continue, next_not_before, silence, sightings))
  @cursor = run.end
  @settle_last_boot(run.end, look)
}

// Joins the last boot to those before it, or parts it from them, as far as the evidence allows.
fn History.settle_last_boot(edit self, end: Position, look: Look) {
  claim every reading: Reading { copies_of(reading, @boots) >= copies_of(reading, old @boots) }
  claim @boots.size <= (old @boots).size
  claim every i in 0..@boots.size { @boots[i].silence == (old @boots)[i].silence }

  while @boots.size > 1 and @boots[@boots.size - 1].may_continue {
    last = @boots.size - 1
    match @boots[last - 1].relation_to(@boots[last], @logger) {
      :same_boot => {
        next = @boots.remove(last)
        @boots[last - 1].absorb(next)
      }
      :restarted => @boots[last].confirm_restart(@run_finder(look).run_up_to(end))
      :unknown => return
    }
  }
}

fn History.note_silence(edit self, look: Look, has_news: Bool) {
  if not has_news and not look.changes.is_empty() { @silence.add_change(look) }

  // Until there's a reading, there may be no logger here at all.
  if @missed.is_whole(look) and not @boots.is_empty() and not @is_behind(look.began) {
    @silence.add_sound_look(look, @logger)
  } else {
    @silence.interrupt()
  }
}

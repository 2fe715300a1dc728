// All that the watcher's looks at the logger's folder add up to. It depends on nothing else, so
// going through the same looks again gives the same history.
import ./boots { Boot, Logger }
import ./card { Card, LineStart, Position, RunFinder }
import ./evidence { Time }
import ./joining { Finding, Joiner, copies_of }
import ./look_dates { LookDates }
import ./looks { Look }
import ./missed { MissedFiles }
import ./periods { Period, are_apart, is_in_any }
import ./presence { Presence, Start }
import ./readings { Reading }
import ./silences { OpenSilence, was_still_before }

pub type History {
  pub readonly logger: Logger,
  pub readonly card: Card = Card(),
  pub readonly missed: MissedFiles = MissedFiles(),
  joiner: Joiner = Joiner(),
  // Readings that may be older or newer than some that were found before them, so they're in no
  // boot. Taking them for the newest could give them, and the boots around them, wrong times.
  pub readonly out_of_turn: List<Reading> = [],
  silence: OpenSilence = OpenSilence(),
  pub readonly look_dates: LookDates = LookDates(),
  pub readonly presence: Presence = Presence(),
}

spec fn History.was_still(self, time: Int) -> Bool {
  silences.was_still(@joiner.boots, @silence.so_far, time)
}

pub fn History.new(logger: Logger) -> History { History { logger } }

// They're oldest first.
pub fn History.boots(self) -> read List<Boot> {
  // The claims about days and totals rest on this.
  claim result == @joiner.boots

  @joiner.boots
}

pub fn History.times_held_up(self) -> Int { @joiner.times_held_up }

// The times when the logger wrote nothing for so long that it must have been off.
pub fn History.blackouts(self) -> List<Period> {
  claim are_apart(result)
  claim every time: Int {
    if is_in_any(result, time) {
      silences.could_be_off(@joiner.boots, @silence.so_far, @logger.slack, time)
    }
  }

  claim every time in @look_dates.behind { not is_in_any(result, time) }

  silences.blackouts(@joiner.boots, @silence.so_far, @look_dates.behind, @logger.slack)
}

// Takes back any blackout or outage that a look with this date is inside. Nothing says which of the
// dates was right.
pub fn History.take_back_at(edit self, time: Time) {
  @presence.take_back_at(time)
  if @is_behind(time) {
    @look_dates.keep_behind(time)
    @silence.interrupt()
  }
}

// Whether a look with this date has to be saved for that, even if it finds nothing.
pub fn History.would_take_back_at(self, time: Time) -> Bool {
  if @presence.outages.any(outage => outage.covers(time)) { return true }
  if not @is_behind(time) { return false }
  (@joiner.boots.flat_map(boot => boot.silence.still) + @silence.so_far.still).any(still => {
    still.covers(time) and not @look_dates.behind.any(earlier => still.covers(earlier))
  })
}

fn History.is_behind(self, date: Time) -> Bool {
  look_dates.is_behind(date, @look_dates.furthest, @logger.slack)
}

// Takes the looks from now on to say nothing about these files.
pub fn History.leave_out(edit self, files: [Text]) {
  @missed.leave_out(files)
  @card.add_names(files)
}

// Takes the watcher to be following from this look on. Nothing else is learned from the look.
pub fn History.set_following(edit self, look: Look) {
  @presence.set_following(true)
  @presence.set_last_look(look.ended, @missed.is_whole(look))
}

pub fn History.set_away(edit self) { @presence.set_following(false) }

// Takes the folder to have been out of reach at this look. Nothing is learned from its date.
pub fn History.add_failed_look(edit self, look: Look) {
  @presence.set_following(false)
  @missed.add_gone(look)
  @silence.interrupt()
}

// Keeps any blackout from reaching back past this point.
pub fn History.interrupt_silence(edit self) { @silence.interrupt() }

pub fn History.add_start(edit self, start: Start) {
  @presence.add_start(start, @look_dates.furthest, @logger)
}

// `bad_stamps` says which of its new lines have one.
pub fn History.add(edit self, look: Look, bad_stamps: Set<LineStart> = Set()) {
  // No look takes a reading away, whatever has become of its file.
  claim every reading: Reading {
    copies_of(reading, @joiner.boots) >= copies_of(reading, old @joiner.boots)
  }

  claim (old @out_of_turn).is_prefix_of(@out_of_turn)

  // A time only becomes a blackout if any line that was due around it would have been seen.
  spec reach = (old @logger).interval + (old @logger).slack
  claim every time: Time {
    if @was_still(time) and not (old self).was_still(time) {
      look.changes.is_empty()
        and look.gone.is_empty()
        and not look.is_partial()
        and (old @missed).leaves_none_out()
        and old @silence.quiet_since is some(since)
        and since + reach <= time <= look.began - reach
    }
  }

  // Nothing is left of a silence that ends with held-up lines.
  claim every time: Time {
    if @joiner.times_held_up > old @joiner.times_held_up and @was_still(time) {
      was_still_before(old @joiner.boots, time)
    }
  }

  // A silence never reaches back past a look that found a change, or that could have missed one.
  claim if succeeds and @silence.quiet_since is some(since) {
    not look.is_partial()
      and (old @missed).leaves_none_out()
      and @missed.awaited.is_empty()
      and (since == look.ended or (look.changes.is_empty() and old @silence.quiet_since == since))
  }

  // A file that has gone is awaited until it's back, or a look finds something written.
  claim every name: Text {
    if succeeds and look.changes.is_empty() {
      @missed.awaited.has(name)
        == (look.gone.has(name) or ((old @missed.awaited).has(name) and not look.back.has(name)))
    }
  }

  // A silence doesn't begin or go on at a look that's dated before an earlier one.
  claim if succeeds
      and @silence.quiet_since is not none
      and old @look_dates.furthest is some(furthest) {
    furthest <= look.began + (old @logger).slack
  }

  claim if succeeds {
    @look_dates.furthest == max(old @look_dates.furthest else look.ended, look.ended)
  }

  // Its date is kept for good if it could be inside a blackout, and leaves no outage around it.
  claim (old @look_dates.behind).is_prefix_of(@look_dates.behind)
  claim if succeeds
      and old @look_dates.furthest is some(furthest)
      and look.ended + (old @logger).slack < furthest {
    @look_dates.behind == old @look_dates.behind + [look.ended]
  }

  claim if succeeds { not is_in_any(@presence.outages, look.ended) }

  // Each step uses what those above it have left. These two are about the dates of earlier looks,
  // so they come before this one's is added.
  @take_back_at(look.ended)
  is_behind = @is_behind(look.began)
  @look_dates.add(look.began, look.ended, @logger.slack)

  // New lines are dated by what the earlier looks missed, so `missed` hears of this one afterward.
  has_news = @add_changes(look, bad_stamps)
  has_boot = not @joiner.boots.is_empty()
  has_lost_file = @missed.add_look(look, has_news, has_boot)
  is_whole = @missed.is_whole(look)

  // Until there's a reading, there may be no logger here at all.
  is_sound = is_whole and has_boot and not is_behind
  @silence.add_look(look, has_news, is_sound, @logger)

  if has_news or not look.saw_no_file() { @presence.check_last_outage(has_lost_file) }
  @presence.set_last_look(look.ended, is_whole)
}

// Puts the look's changes on the card, and their readings in boots. Returns whether any of those is
// newer than all that were found before.
fn History.add_changes(edit self, look: Look, bad_stamps: Set<LineStart>) -> Bool {
  news = @apply_changes(look, bad_stamps)
  if news.is_empty() { return false }

  finder = RunFinder(@card, @missed, look.unread(), @logger.longest_gap())
  @joiner.add(news, Finding { look, missed: @missed, finder, logger: @logger }, edit @silence)
  true
}

// Returns where the new readings begin, apart from those that are out of turn.
fn History.apply_changes(edit self, look: Look, bad_stamps: Set<LineStart>) -> List<Position> {
  claim @joiner.boots == old @joiner.boots and @silence == old @silence

  @card.add_names(look.unread())
  var found = List<Position>()
  for change in look.changes {
    if @card.apply(change, bad_stamps) is some(position) { found.push(position) }
  }

  finder = RunFinder(@card, @missed, look.unread(), @logger.longest_gap())
  late = found.filter(position => finder.is_out_of_turn(position.file, @joiner.cursor))
  found.retain(position => not finder.is_out_of_turn(position.file, @joiner.cursor))
  for position in late { @out_of_turn.append(@card.set_aside(position)) }
  found
}

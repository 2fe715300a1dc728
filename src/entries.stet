// The kinds of entry that the journal has, and the form that they're saved in.
import json { Json }
import ./boots { Logger }
import ./card { Change }
import ./clocks { MachineClock }
import ./evidence { Time }
import ./looks { Look, Sight }

// `clock` is the one that its times were read from.
pub data Entry { kind: Kind, look: Look, clock: MachineClock }

// The first two are the history's looks. `quiet` is the last look that found nothing new, if there
// has been one since the entry before. Only its time and its unread files are saved.
//
// The others are notes, which are only about the watcher. A note's look has no changes, and is kept
// out of the boots' evidence. It never adds to a silence, but it can interrupt one or take back a
// blackout.
pub type Kind =
  | first_look(settings: Logger, quiet: Look?)  // the first that a run of the watcher saves
  | later_look(quiet: Look?)
  | failed_look(settings: Logger)  // It couldn't read the folder, so it isn't following.
  | started  // It started at the look's time, and the machine has been down since the last entry.
  | following  // It's following the folder, and can read what this look could.
  | away  // It has stopped following, or can't see the logger's files.

pub fn Entry.is_note(self) -> Bool { @kind is not :first_look(_, _) | :later_look(_) }

// The last entry that has these describes the logger for all of them, so that a wrong setting can
// be put right afterward.
pub fn Entry.settings(self) -> read Logger? {
  if @kind is :first_look(settings, _) | :failed_look(settings) { settings } else { none }
}

pub fn Entry.quiet_look(self) -> read Look? {
  if @kind is :first_look(_, some(quiet)) | :later_look(some(quiet)) { quiet } else { none }
}

// Returns none if it isn't an entry that this build knows.
pub fn decode(text: [u8]) -> Entry? {
  saved = json.decode_saved<SavedEntry>(text) catch _ { return none }
  saved.into_entry()
}

// The saved form, which grew a field at a time. A field that's none is left out of the JSON.
pub type SavedEntry {
  logger: Logger? = none,
  quiet_at: Time? = none,
  quiet_unread: List<Text>? = none,
  look: SavedLook,
  clock: MachineClock,
  note: Note? = none,
}

SavedEntry is Json { is_saved = true }

pub fn SavedEntry.encode(self) -> Text { json.encode(self) }

// The fields that a saved entry can begin with. It always has `look`, and only has `quiet_unread`
// after `quiet_at`.
pub const opening_fields: List<Text> = ["logger", "quiet_at", "look"]

type Note = started | following | away

data SavedLook {
  began: Time,
  ended: Time,
  changes: List<Change> = [],
  is_partial: Bool = false,
  unread: List<Text> = [],
  gone: List<Text> = [],
  back: List<Text> = [],
}

pub fn Entry.into_saved(take self) -> SavedEntry {
  note: Note? = match @kind {
    :first_look(_, _) | :later_look(_) => none
    :failed_look(_) | :away => :away
    :started => :started
    :following => :following
  }

  quiet = @quiet_look()
  SavedEntry {
    logger: @settings(),
    quiet_at: quiet?.began,
    quiet_unread: if quiet is some(last) and last.is_partial() { copy last.unread() } else { none },
    look: saved_look(take @look),
    clock: @clock,
    note,
  }
}

fn saved_look(take look: Look) -> SavedLook {
  (is_partial, unread) = (look.is_partial(), copy look.unread())
  Look { began, ended, changes, gone, back, .. } = take look
  SavedLook { began, ended, changes, is_partial, unread, gone, back }
}

pub fn SavedEntry.into_entry(take self) -> Entry {
  SavedEntry { logger, quiet_at, quiet_unread, look, clock, note } = take self
  quiet =
    quiet_at.map(time => Look { began: time, ended: time, sight: :all_but(quiet_unread else []) })
  kind: Kind = match (note, logger) {
    (none, some(settings)) => :first_look(settings, quiet)
    (none, none) => :later_look(quiet)
    (some(:away), some(settings)) => :failed_look(settings)
    (some(:away), none) => :away
    (some(:started), _) => :started
    (some(:following), _) => :following
  }

  Entry { kind, look: look.into_look(), clock }
}

fn SavedLook.into_look(take self) -> Look {
  SavedLook { began, ended, changes, is_partial, unread, gone, back } = take self
  sight: Sight = if is_partial and unread.is_empty() { :no_file } else { :all_but(unread) }
  Look { began, ended, changes, sight, gone, back }
}

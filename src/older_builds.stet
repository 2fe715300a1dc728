// Builds from before `Look.gone` only noted that they were away when they lost the logger's folder.
// This guesses from the notes when that was. A journal doesn't say which build wrote an entry, so
// it's given them all.
import ./entries { Kind }
import ./evidence { Time }

// A watcher that's stopping, or has to take a look again, takes one this soon after its note.
const longest_pause = 10_000

pub type LostFolderGuess {
  away_since: Time? = none,  // when the watcher noted that it was away, if it hasn't looked since
}

pub fn LostFolderGuess.new() -> LostFolderGuess { LostFolderGuess {} }

// Takes in the next entry, and returns whether the folder seems to have been lost until its time.
pub fn LostFolderGuess.was_lost_until(edit self, kind: Kind, time: Time) -> Bool {
  match kind {
    :away | :failed_look(_) => @away_since = time
    :later_look(_) | :following =>
      return @away_since.take() is some(since) and time - since > longest_pause
    :first_look(_, _) => @away_since = none  // The watcher that was away had stopped.
    :started => {}
  }

  false
}

# Notes

## Rules that must always hold
1. A line that the watcher has saved is never lost, and never counted twice, even one with a
   bad stamp.
2. Readings from one boot keep their order and spacing.
3. Two boots never overlap.
4. The true time of a reading is inside the range that I'm given, even if the watcher was away.
5. Further evidence that agrees with a range can only narrow it. Evidence that disagrees is
   reported, and never hidden.
6. The hours that my generator really ran on a day are inside the range that I'm given.
7. The watcher never changes the logger's files.
8. A time between two readings of one boot is never "no power".
9. With `--files`, no other file in the folder changes any answer.
10. No change of pattern loses a saved line, or gives a reading a range that misses its true time.
11. No counted outage overlaps a time at which any boot may have been running, by its range.
12. `--same-power` changes no reading, boot, range of times or "at least", and never raises "at
    most".
13. If the machine does share the power, rule 6 still holds with `--same-power yes`, within the
    limit that README.md gives.
14. Asking for a total changes no file, and the diary and the readings are as they were.
15. A total's likeliest hours are never below its "at least" or above its "at most".
16. A file that can't be read never keeps another file's lines from being saved.
17. No counted blackout or outage has a later look inside it, or comes from files going missing.

## Other rules
These are the ones that SPEC.md and README.md don't give. The *margin* is one and a half intervals
plus the slack. A look is *behind* if it's dated more than the slack before an earlier one.

**Files and lines**
- Only the regular files directly in the logger's folder are read, and never one whose name begins
  with `.` or ends with `~`. A file that's renamed there counts as a new one.
- A line counts once its newline is there. A junk line, which isn't a reading, is saved, and the
  diary says how many there were. Where two files meet, each one, even a header, may stand for a
  reading.
- A stamp is taken at its word until the next line arrives. If it's then marked `bad_stamp`, all
  else is as if its line weren't a reading.
- Readings that are `out_of_turn` are listed after the boots, and then those that are `bad_stamp`.
  They have no boot and no times, and count toward no day. The diary says how many there are of
  each.
- A file that's rewritten with exactly what it held isn't noticed until that boot writes something
  else. Nor is one whose end has only been lost or turned to junk, unless its modification time is
  later.
- A look is taken again if any file that it could read changed meanwhile, so one that never rests
  delays the others. What it read is saved anyway if the next try finds that some of those readings
  have gone.

**Files that a look misses**
- A folder or a file that can't be read is reported once and waited for. With `--once` that's a
  failure. The other files are still saved, after the unreadable one has had a second try. A file
  whose details can't be fetched counts as unreadable. A folder that has files, none of which
  matches `--files`, is reported in the same way, and otherwise counts as empty.
- A look under an earlier pattern counts as one that couldn't read the files which that left out,
  apart from any that a later look showed to be missing.
- A new line's range reaches back to the last look that could read its own file. A folder that has
  none of the files in which readings have been seen may be a share that has dropped, so a look at
  it counts as one that could read none.
- If readings are found in other files while one can't be read, its own new readings are
  `out_of_turn`. The exception is a file that was left out, and carries on from the one with the
  latest reading.

**Boots and their times**
- Lines that seem to carry on a boot are listed as a boot of their own, marked `may_continue`, if a
  restart had time to write the same lines. A later arrival may join or part the two, so the boots'
  numbers can change.
- Looks from before the first reading is found give no reading an earliest time, and find no lines
  held up.
- Lines are held up if one look finds new readings of one boot whose stamps span more than the time
  since the first one's file was last read, plus twice the slack. All that this look finds may have
  been written at any time since the reading before. That's the start of the silence, unless the
  watcher was away when that reading came. A look whose date went back finds none.
- A boot whose arrivals otherwise disagree is marked `disputed`. Its range is widened to cover both
  sides, and its likeliest time follows the quickest arrival. Any other boot's likeliest time is the
  middle of its range, or the end of one with no beginning.
- If the boots can't all fit in order, as few as possible are marked `unplaced`. Their readings are
  listed without times, and count toward no day.
- If the machine's date is moved by more than drift explains, the new date is believed for all that
  was seen since the machine started. That suits a computer with no clock battery. It's wrong for a
  virtual machine that was paused, or for one that drifted by a minute or more.

**Hours and blackouts**
- A source is taken to last until the next reading. Readings more than one and a half intervals
  apart say nothing about the time between them. Today's figures stop at the last look.
- A blackout is a time in which no file changed, less the margin at each end. It doesn't run through
  a look that couldn't read every file, or that's behind. If a file that has held readings goes,
  there's none from the last look that saw it, until it's back or a new reading is found, even by
  the look that misses it. All such files go if the folder is missing, empty or unreadable.
- A silence has no blackout if it ends with held-up lines, or if the same boot goes on after it. If
  that boot only may do, it has none until a later arrival shows a restart. Nor has any part of it
  in which the next boot's stamps show that it was running.
- The diary warns of a look that's dated more than the slack before the one before it. A look takes
  back a blackout or an outage by its corrected date, even if it couldn't read the folder. Such an
  outage gets no hint or warning of its own.

**Outages**
- There's an outage between two runs of the machine if the watcher was following when it went down,
  its last look could read all the logger's files, and it was next started at most 5 minutes after
  the machine. That start may be with `--once`, and needn't be able to read the folder. A watcher
  that stopped for a signal, or ran with `--once`, wasn't following. A look that has to be taken
  again hasn't read all the files.
- An outage counts even if the folder is slow to return, as long as all the files are there. There's
  none if a file has gone by the next look that can see the logger's files, or if one that had gone
  still ruled out a blackout at the last look before it.
- An outage begins the margin after the last saved look, and ends 2 minutes before the machine
  started. A look is always saved if it can read the files again. Both ends follow any correction of
  the date. There's no outage if that leaves no time, or if either end is dated more than the slack
  before an earlier look.
- An outage isn't counted if a boot may have been running in it, from its start to its last reading.
  One that's `unplaced` may have run at any time between the dated boots on either side of it, or
  when its last line arrived. With `--same-power yes`, the diary warns if a boot must have been
  running in it, or if the same boot goes on after it.
- Each day that a counted outage covers is listed, and has its `machine off` row, which isn't lined
  up with the spells' columns. Until `--same-power` is given, the diary has a hint if `yes` would
  count any outages.

**The journal, the diary and totals**
- The watcher stops if it can't add to the journal, and won't start on one that's damaged before its
  last entry. A damaged last entry is taken for one that a crash cut short, and is dropped. So is
  damage at the end that leaves no trace of where a second entry began. A `journal` is refused if
  its first line is neither an entry nor an unfinished one. Only one watcher can keep a diary at a
  time.
- While it runs, diary.txt may lag by a second for each 1,000 bytes of its size.
- A total is rounded as a day is, and is given even if there are no readings, or no look, yet. It
  counts all the diary's `!` lines as warnings, including hints, whatever dates they're on.

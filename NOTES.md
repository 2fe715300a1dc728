# Notes

## Open questions
SPEC.md doesn't describe the logger, so README.md's "What it takes for granted" is our guess. Please
check it against the real one. These matter most:

- **What does a line look like?** We take `SECONDS,SOURCE`. Another form only needs a change to
  src/readings.stet, and then applies to the lines that are already saved.
- **Does it empty a file before it overwrites it?** We take it so. Writing over the old bytes in
  place, or uploading a whole file again, would look like more boots than there were.
- **Whose clock sets the files' modification times?** If it's the logger's, one case can't be
  detected: while the watcher is away, a boot stops on the very last line of a file, and the next
  file is an older boot's. The two are then taken for one, and their range can be wrong. With
  headers, the line before the last will do too.
- **Does a silent logger mean no power?** We take it so. If it's unplugged while the generator
  runs, those hours are missed. If its lines are only held up, their boot is marked `disputed`, but
  the time still counts as "no power" too, so that day's "at most" can be too low.
- **Can it skip a line, or does anyone rename or copy files in its folder?** We take it not. A line
  that's missing without a trace where two files meet, while the watcher is away, can list the
  earlier file again as a boot of its own. So can a renamed or copied file, or one that's damaged
  before its end. Its hours then count twice. Ignoring such repeats would instead lose real boots
  that wrote the same lines.
- **Is the watcher's machine often off the network for a whole spell of power?** With no clock
  battery, that run's readings keep its wrong date, with narrow ranges. The diary only warns if the
  date went back. We could give such readings no latest time, but a machine that's never on the
  network would then have no diary at all.
- **May a file that has never been readable be ignored?** We take it that it may be the logger's, so
  no blackout is found while it's there.

## Rules that must always hold
1. A line that the watcher has saved is never lost, and never counted twice.
2. Readings from one boot keep their order and spacing.
3. Two boots never overlap.
4. The true time of a reading is inside the range that I'm given, even if the watcher was away.
5. Further evidence that agrees with a range can only narrow it. Evidence that disagrees is
   reported, and never hidden.
6. The hours that my generator really ran on a day are inside the range that I'm given.
7. The watcher never changes the logger's files.

## Other rules
- Neither of the two folders can be the other or be inside it, even by way of a link. That's a wrong
  command line.
- Every regular file directly in the logger's folder is read, unless its name begins with `.` or
  ends with `~`. A file that's renamed there counts as a new one.
- A line counts once its newline is there. One that isn't a reading is saved, and the diary says
  how many there were. Where two files meet, each such line, even a header, may stand for a reading.
- A file that's rewritten with exactly what it held isn't noticed until that boot writes something
  else. Nor is one whose end has only been lost or turned to junk, unless its modification time is
  later.
- Lines that seem to carry on a boot are listed as a boot of their own, marked `may_continue`, if a
  restart had time to write the same lines. A later arrival may join or part the two, so the boots'
  numbers can change.
- A boot whose arrivals disagree is marked `disputed`. Its range is widened to cover both sides, and
  its likeliest time follows the quickest arrival.
- If the boots can't all fit in order, as few as possible are marked `unplaced`. Their readings are
  listed without times, and count toward no day.
- The likeliest time is otherwise the middle of the range, or the end of one with no beginning.
- A source is taken to last until the next reading. Readings more than one and a half intervals
  apart say nothing about the time between them.
- "No power" is a time in which no file changed, less one and a half intervals and the slack at
  each end. Today's figures stop at the last look.
- If the machine's date is moved by more than drift explains, the new date is believed for all that
  was seen since the machine started. That suits a computer with no clock battery. It's wrong for a
  virtual machine that was paused, or for one that drifted by a minute or more.
- If a look is dated more than the slack before the one before it, the diary says so. No time counts
  as "no power" until the date has caught up with the latest that any look has had.
- A logger's folder or file that can't be read is reported once and waited for. With `--once` that's
  a failure. The other files are still saved, after the unreadable one has had a second try.
- A look during which any file changed is taken again, so a file that never rests holds up the rest.
  What it read is saved anyway if the next try finds that some of those readings have gone.
- A folder that has none of the files in which readings have been seen may be a share that has
  dropped, so looks at it narrow no range and find no blackout.
- While any file can't be read, even one that isn't the logger's, no time counts as "no power". A
  new line's range reaches back to the last look that could read its own file.
- If readings are found in other files while one can't be read, nothing says where its own new
  readings belong. They're listed last, marked `out_of_turn`, with no boot and no times. They count
  toward no day, and the diary says how many there are.
- The watcher stops if it can't add to the journal, and won't start on one that's damaged before its
  last entry. A damaged last entry is taken for one that a crash cut short, and is dropped. So is
  damage at the end that leaves no trace of where a second entry began. A `journal` is refused if
  its first line is neither an entry nor an unfinished one. Only one watcher can keep a diary at a
  time.
- While it runs, diary.txt may lag by a second for each 1,000 bytes of its size.

# Notes

## Open questions
- **Should held-up lines' ranges stop at the start of the silence?** They do if the watcher saw the
  reading before them arrive. If it was away, the delay may have begun before that reading was
  found, so we let them reach back to the reading itself, which rule 4 needs.
- **Is a silence "no power" if the next lines may or may not be the same boot's?** We take it not,
  which rule 8 needs. It's counted once a later arrival shows a restart.

## Rules that must always hold
1. A line that the watcher has saved is never lost, and never counted twice.
2. Readings from one boot keep their order and spacing.
3. Two boots never overlap.
4. The true time of a reading is inside the range that I'm given, even if the watcher was away.
5. Further evidence that agrees with a range can only narrow it. Evidence that disagrees is
   reported, and never hidden.
6. The hours that my generator really ran on a day are inside the range that I'm given.
7. The watcher never changes the logger's files.
8. A time between two readings of one boot is never "no power".
9. With `--files`, no other file in the folder changes any answer.
10. No change of pattern loses a saved line, or gives a reading a range that misses its true time.

## Other rules
- Neither of the two folders can be the other or be inside it, even by way of a link. That's a wrong
  command line.
- Every regular file directly in the logger's folder is read if it matches `--files`, or if no
  pattern has been given, unless its name begins with `.` or ends with `~`. A file that's renamed
  there counts as a new one.
- A folder that has files, none of which matches, is reported like one that can't be read. It
  otherwise counts as an empty folder.
- A look that was taken under an earlier pattern counts as one that couldn't read the files which
  that left out, so it finds no blackout. A file that a later look showed to be missing wasn't there
  to be left out.
- If readings were found in other files while one was left out, its own new readings are
  `out_of_turn`, unless they carry on from the file with the latest reading.
- A line counts once its newline is there. One that isn't a reading is saved, and the diary says
  how many there were. Where two files meet, each such line, even a header, may stand for a reading.
- A file that's rewritten with exactly what it held isn't noticed until that boot writes something
  else. Nor is one whose end has only been lost or turned to junk, unless its modification time is
  later.
- Lines that seem to carry on a boot are listed as a boot of their own, marked `may_continue`, if a
  restart had time to write the same lines. A later arrival may join or part the two, so the boots'
  numbers can change.
- Lines are held up if one look finds new readings of one boot whose stamps span more than the time
  since the first one's file was last read, plus twice the slack. All that this look finds may have
  been written at any time since the reading before. A look whose date went back finds none.
- A boot whose arrivals otherwise disagree is marked `disputed`. Its range is widened to cover both
  sides, and its likeliest time follows the quickest arrival.
- If the boots can't all fit in order, as few as possible are marked `unplaced`. Their readings are
  listed without times, and count toward no day.
- The likeliest time is otherwise the middle of the range, or the end of one with no beginning.
- A source is taken to last until the next reading. Readings more than one and a half intervals
  apart say nothing about the time between them.
- "No power" is a time in which no file changed, less one and a half intervals and the slack at
  each end. Today's figures stop at the last look.
- A silence is all the time since a new reading was last found. None of it is "no power" if it ends
  with held-up lines, or if the same boot goes on after it or may do. Nor is any part of it in which
  the next boot's stamps show that it was running.
- If the machine's date is moved by more than drift explains, the new date is believed for all that
  was seen since the machine started. That suits a computer with no clock battery. It's wrong for a
  virtual machine that was paused, or for one that drifted by a minute or more.
- If a look is dated more than the slack before the one before it, the diary says so. No time counts
  as "no power" until the date has caught up with the latest that any look has had.
- A logger's folder or file that can't be read is reported once and waited for. With `--once` that's
  a failure. The other files are still saved, after the unreadable one has had a second try.
- A look is taken again if any file that it reads changed meanwhile, so one that never rests holds
  up the others. What it read is saved anyway if the next try finds that some of those readings have
  gone.
- A folder that has none of the files in which readings have been seen may be a share that has
  dropped, so looks at it narrow no range and find no blackout.
- While any file that's to be read can't be, no time counts as "no power". A new line's range
  reaches back to the last look that could read its own file.
- If readings are found in other files while one can't be read, nothing says where its own new
  readings belong. They're listed last, marked `out_of_turn`, with no boot and no times. They count
  toward no day, and the diary says how many there are.
- The watcher stops if it can't add to the journal, and won't start on one that's damaged before its
  last entry. A damaged last entry is taken for one that a crash cut short, and is dropped. So is
  damage at the end that leaves no trace of where a second entry began. A `journal` is refused if
  its first line is neither an entry nor an unfinished one. Only one watcher can keep a diary at a
  time.
- While it runs, diary.txt may lag by a second for each 1,000 bytes of its size.

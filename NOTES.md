# Notes

## Open questions
- **Does an outage count if the logger's folder is only slow to return after it?** You asked before
  that it should, even if the folder can't be read for the first minutes. Now you ask that no time
  is "no power" from the last look that saw a file until it's back, which would drop that outage. We
  take it that it still counts, as long as all the files are there once the folder is. It rests on
  the machine's having been off, and a share that's slow to mount would otherwise cost every outage.
  The other choice is to count an outage only if the first look after it can see the files.

## Rules that must always hold
1. A line that the watcher has saved is never lost, and never counted twice, even one with a
   garbled stamp.
2. Readings from one boot keep their order and spacing.
3. Two boots never overlap.
4. The true time of a reading is inside the range that I'm given, even if the watcher was away.
5. Further evidence that agrees with a range can only narrow it. Evidence that disagrees is
   reported, and never hidden.
6. The hours that my generator really ran on a day are inside the range that I'm given.
7. The watcher never changes the logger's files.
8. A time between two readings of one boot is never "no power".
9. With `--files`, no other file in the folder changes any answer.
10. No change of pattern loses a saved line, or gives a reading a range that misses its true time.
11. No counted outage overlaps a time at which any boot may have been running, by its range.
12. `--same-power` changes no reading, boot, range of times or "at least", and never raises "at
    most".
13. If the machine does share the power, rule 6 still holds with `--same-power yes`, within the
    limit that README.md gives.
14. Asking for a total changes no file, and the diary and the readings are as they were.
15. A total's likeliest hours are never below its "at least" or above its "at most".
16. A file that can't be read never keeps another file's lines from being saved.
17. No counted blackout or outage has a later look inside it, or comes from files going missing.

## Other rules
- Neither of the two folders can be the other or be inside it, even by way of a link. That's a wrong
  command line.
- Every regular file directly in the logger's folder is read if it matches `--files`, or if no
  pattern has been given, unless its name begins with `.` or ends with `~`. A file that's renamed
  there counts as a new one.
- A folder that has files, none of which matches, is reported like one that can't be read. It
  otherwise counts as an empty folder.
- A look that was taken under an earlier pattern counts as one that couldn't read the files which
  that left out, so it finds no blackout. A file that a later look showed to be missing wasn't there
  to be left out.
- If readings were found in other files while one was left out, its own new readings are
  `out_of_turn`, unless they carry on from the file with the latest reading.
- A line counts once its newline is there. One that isn't a reading is saved, and the diary says
  how many there were. Where two files meet, each such line, even a header, may stand for a reading.
- A stamp is garbled if the readings on either side of it in its file rise by more than one and a
  half intervals and at most three, and it's below the first or above the second. That reading is
  listed last, after any that are `out_of_turn`, marked `bad_stamp`, with no boot and no times. The
  diary says how many there are, and all else is as if the line weren't a reading. Until the next
  line arrives, it's taken at its word.
- A file that's rewritten with exactly what it held isn't noticed until that boot writes something
  else. Nor is one whose end has only been lost or turned to junk, unless its modification time is
  later.
- Lines that seem to carry on a boot are listed as a boot of their own, marked `may_continue`, if a
  restart had time to write the same lines. A later arrival may join or part the two, so the boots'
  numbers can change.
- Looks from before the first reading is found give no reading an earliest time, and find no lines
  held up. A restart that wrote the same lines within twice the slack plus 5s of such a look isn't
  noticed, so that a first boot's second line can join its first.
- Lines are held up if one look finds new readings of one boot whose stamps span more than the time
  since the first one's file was last read, plus twice the slack. All that this look finds may have
  been written at any time since the reading before. That's the start of the silence, unless the
  watcher was away when that reading came. A look whose date went back finds none.
- A boot whose arrivals otherwise disagree is marked `disputed`. Its range is widened to cover both
  sides, and its likeliest time follows the quickest arrival.
- If the boots can't all fit in order, as few as possible are marked `unplaced`. Their readings are
  listed without times, and count toward no day.
- The likeliest time is otherwise the middle of the range, or the end of one with no beginning.
- A source is taken to last until the next reading. Readings more than one and a half intervals
  apart say nothing about the time between them.
- "No power" is a time in which no file changed, less one and a half intervals and the slack at
  each end, or an outage that's counted. Time that's both counts once. Today's figures stop at the
  last look.
- A silence is all the time since a new reading was last found. It shows no blackout if it ends with
  held-up lines, or if the same boot goes on after it. If that boot only may do, it shows none until
  a later arrival shows a restart. Nor does any part of it in which the next boot's stamps show that
  it was running.
- There's an outage between two runs of the machine if the watcher was following when it went down,
  its last look could read all the logger's files, and it was next started at most 5 minutes after
  the machine. That start may be with `--once`, and needn't be able to read the folder. A watcher
  that stopped for a signal, or ran with `--once`, wasn't following. A look that has to be taken
  again hasn't read all the files. There's none if a file that had gone still ruled out "no power"
  at that last look, or if one has gone by the next look that can see the logger's files.
- An outage begins one and a half intervals plus the slack after the last saved look, and ends 2
  minutes before the machine started. A look is always saved if it can read the files again. Both
  ends follow any correction of the date. There's no outage if that leaves no time, or if either end
  is dated more than the slack before an earlier look.
- With `--same-power yes`, an outage counts once a later boot has been found, and the ranges show
  that no boot was running in it, from its start to its last reading. Each day that it covers is
  listed, and has a `machine off` row for it, which isn't lined up with the spells' columns.
- An outage beside a boot that's `unplaced` isn't counted. Such a boot may have run at any time
  between the dated boots on either side of it, or when its last line arrived.
- If a boot must have been running in an outage, or the same boot goes on after it, none of it
  counts, and with `yes` the diary warns. If a boot only may have been, there's no warning.
- Until `--same-power` is given, the diary has a hint if `yes` would count any outages. What was
  saved before there was such an option has none.
- If the machine's date is moved by more than drift explains, the new date is believed for all that
  was seen since the machine started. That suits a computer with no clock battery. It's wrong for a
  virtual machine that was paused, or for one that drifted by a minute or more.
- If a look is dated more than the slack before the one before it, the diary says so. No time counts
  as "no power" until the date has caught up with the latest that any look has had.
- A blackout or an outage doesn't count at all if a later look is dated inside it, after any
  correction. That includes a look that couldn't read the folder. Such an outage gets no hint or
  warning of its own.
- A logger's folder or file that can't be read is reported once and waited for. With `--once` that's
  a failure. The other files are still saved, after the unreadable one has had a second try. A file
  whose details can't be fetched counts as one that can't be opened.
- A look is taken again if any file that it could read changed meanwhile, so one that never rests
  holds up the others. What it read is saved anyway if the next try finds that some of those
  readings have gone.
- A folder that has none of the files in which readings have been seen may be a share that has
  dropped, so looks at it narrow no range and find no blackout.
- When a file that has held readings goes, no time is "no power" from the last look that saw it,
  until it's back or a new reading is found, even by the look that misses it. All such files go if
  the folder is missing, empty or unreadable. For outages, see the open question.
- While any file that's to be read can't be, no time counts as "no power". A new line's range
  reaches back to the last look that could read its own file.
- If readings are found in other files while one can't be read, nothing says where its own new
  readings belong. They're listed last, marked `out_of_turn`, with no boot and no times. They count
  toward no day, and the diary says how many there are.
- The watcher stops if it can't add to the journal, and won't start on one that's damaged before its
  last entry. A damaged last entry is taken for one that a crash cut short, and is dropped. So is
  damage at the end that leaves no trace of where a second entry began. A `journal` is refused if
  its first line is neither an entry nor an unfinished one. Only one watcher can keep a diary at a
  time.
- While it runs, diary.txt may lag by a second for each 1,000 bytes of its size.
- A total adds up the days' figures before they're rounded, and rounds each of the three once, as a
  day's is. A day that the diary doesn't list adds its whole length to "at most", and nothing else.
  That holds even if there are no readings, or no look, yet.
- A total that ends on the day of the last look stops at that look. One that ends later adds all the
  time since to "at most", since the watcher may just have been stopped.
- A total counts all the diary's `!` lines as warnings, including hints, whatever dates they're on.
- A total needs both dates, as YYYY-MM-DD. One that doesn't exist, or a `--from` that's after
  `--to`, is a wrong command line.

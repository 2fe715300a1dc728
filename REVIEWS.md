# Reviews

## 2027-01-09, of 37ef265
I found three bugs. Each gives a wrong answer with no warning in the diary.

**What I tried.** With the built program and real files: 201 kills of a busy watcher while `total`
ran beside it; a journal cut short, replaced in use and restored; links to folders and files; folders
that come and go; odd names, lines, dates and time zones; and the program's output fed back to it.
With journals from a simulator of my own: 20,000 households with absences, identical boots, uneven
lines and shared power, whose ranges, days and totals all held the truth; 1,500 more checks that
ranges only narrow; and five shapes of year, each read in 3 s or less. I didn't try a file that can't
be read, or a real change of the machine's date.

### Bugs
The examples start with an empty folder `card`, and no diary.

**1. If one of the logger's files is removed, hours on the generator become "no power".**

    printf '0,grid\n60,grid\n' > card/LOG1.CSV; echo 120,grid > card/LOG2.CSV
    powerdiary watch --logger card --diary d --files 'LOG#.CSV' --once
    sleep 20; : > card/LOG1.CSV; echo 0,generator >> card/LOG1.CSV
    for s in 60 120 180 240 300 360; do sleep 60; echo $s,generator >> card/LOG1.CSV; done
    mv card/LOG1.CSV .      # the owner takes the latest file, and the older LOG2.CSV stays
    powerdiary watch --logger card --diary d --once

- Right: "no power 0h00m", with those six minutes as "no record" and inside "at most". The logger
  did all that the README asks, and LOG1.CSV isn't as it was. NOTES.md gives "no power" only to a
  time in which no file changed, and rule 6 has the true hours inside the range.
- Seen: exit 0, and "no power 0h03m". That's all the time between the looks, less the margins, and
  it comes off "at most" in the diary and in `total`. It stays after the next boot is found.
- A running watcher does the same. With a line a second, I deleted LOG2.CSV while the logger had it
  open, and left LOG1.CSV. The boot's last three minutes on the generator became "no power 0h03m".
- The README's limit on files that are gone only tells of a change of pattern. There's none here.

**2. A first look that can't find the logger's files gives old readings false, narrow times.**

    mkdir card/LOGS; echo hello > card/README.TXT
    printf '0,generator\n60,generator\n120,generator\n' > card/LOGS/LOG1.CSV
    touch -d '7 days ago' card/LOGS/LOG1.CSV
    powerdiary watch --logger card --diary d --files 'LOG#.CSV' --once   # the wrong folder
    sleep 130
    powerdiary watch --logger card/LOGS --diary d --once

- Right: no earliest time (`-?`) and "at least 0h00m", as a new diary gives for these files. The
  first run said "can't read the logger's files", and exited with 1. NOTES.md says that a range
  reaches back to the last look that could read the line's file, and rule 4 has the true time in it.
- Seen: the boot is dated between the two runs, to `-10s/+11s`, and today has "at least 0h01m". The
  lines were all there before the first run. Any boot that fits between the two runs is dated so.
- It's the same if the first look is at an empty folder, such as a share that isn't mounted yet.
  That looks just like a new card, so the owner may want it.

**3. Time in which the logger's folder can't be read counts as "no power".**

Run `watch --logger card --diary d --interval 1s --slack 1s --files 'LOG#.CSV'`, and log a few lines.
Then `mv card out`, wait three minutes, `mv out card`, and start a new boot three seconds later.
That's what the watcher sees if the card is taken out of the logger and put back.

- Right: "no power 0h00m". NOTES.md says "While any file that's to be read can't be, no time counts
  as 'no power'", and that looks at a folder with none of the logger's files find no blackout.
- Seen: it logs `can't read "card"`, and the diary has "no power 0h03m". If an empty `card` is left
  in its place, it's 0h00m with `--files`, but 0h03m without.
- The test "a folder that's missing for a while, and comes back unchanged, shows a blackout" asks for
  what I saw. So it may be the notes that should change.

### For the owner to decide
README.md, NOTES.md or a ticket allows each of these, but each could mislead you. I saw them all,
and the last four in journals that I wrote by hand.

With no warning:
- **Hours count twice,** in "at least" too, if there's room for the repeat since the last look. That
  happens if LOG1.CSV is copied to LOG99.CSV, or loses its last line and gets a later time, or is
  seen cut short and then whole again. It also happens if one line is missing where two files meet.
- **A boot is missed** if it writes the same lines as the last while the watcher is away. If the
  files' times come from the logger's clock, its hours on the generator are even "no power".
- **A logger that's unplugged** gives "no power". So does one that goes on into a file that's a link,
  since links are passed over in silence.
- **A `journal` that's a hard link** to an empty file of the logger's is written to.

With a warning:
- **One wrong stamp spoils a whole boot.** With `125125` for `125`, a boot that was watched
  throughout moved to two days earlier. With that or with `25`, all its later readings were
  `unplaced`, and counted toward no day. So were those after its file was deleted and begun again.

With no warning, in the journals written by hand:
- **A total's "at least" leaves out hours that are certain.** Three hours on the generator, found
  after an absence from Monday to Wednesday, give "at least 0h00m" for Monday to Wednesday. They're
  certain for the three days together, but not for any one of them.
- **A total that ends on the day that the watcher stopped** leaves out the rest of that day, however
  much later it's asked for. With a last look at 08:00, "1 day" had "at most 6h01m". Only the heading
  shows it.
- **With `--same-power yes`, a watcher that's killed outright** leaves "no power" from then until the
  machine next starts, if the next boot overwrites the lines that it missed.
- **A run of the machine that never learns the date** gives wrong times to `-5s/+6s`, as long as its
  date is after the last look.

## 2027-01-09, of f6b3014
I found two more bugs, in the two places that the review above didn't try. The code is unchanged
since then, so its three are still open.

**What I tried.** All of it was with the built program and real files. I gave it a false date, uptime
and boot id through ptrace, and disk errors through strace, so no real date was changed and no real
card was damaged.
- 1,000 households whose files can't be read for a while, half of them with changes of pattern too,
  and 1,200 whose machine starts with a wrong date and learns it later. They had absences, headers and
  identical boots, and looks by `--once`. Every range held the true time, and no line counted twice.
- These held too: a start in 1970 under `--same-power yes`; `nohup`; a watcher that's frozen and
  resumed; a diary's folder that's moved in use; floods of writes to hidden files and subfolders; a
  pipe or a folder with a log's name; a name that isn't UTF-8; and the README's example in a release.
  Over 200 quick boots, the watcher stayed at 3 MB and 13 open files.

### Bugs
**1. One damaged file on the card stops all the others from being saved, and whole boots are lost.**

The file is one whose details can't be fetched, which `ls -l` shows as `-?????????`. A power cut can
do that to a memory card. Start with an empty folder `card`, and no diary:

    echo 7200,grid > card/LOG9.CSV          # left by an old boot, and now damaged
    strace -D -f -o /dev/null -P LOG9.CSV -e inject=newfstatat:error=EIO \
      powerdiary watch --logger card --diary d --files 'LOG#.CSV' --interval 1s --slack 1s &
    for source in generator grid; do
      sleep 3; : > card/LOG1.CSV
      for s in 0 1 2 3 4; do echo $s,$source >> card/LOG1.CSV; sleep 1; done
    done
    kill $!; wait; cat d/diary.txt

- Right: both boots, with all ten lines of LOG1.CSV, which could be read throughout. NOTES.md says of
  a file that can't be read, "The other files are still saved, after the unreadable one has had a
  second try". They are saved if it's opening LOG9.CSV that fails.
- Seen: it logs `can't read "card/LOG9.CSV"` once, keeps running, and saves no line. The diary says
  "There are no readings yet", with no warning. A look after the fault has gone finds only the grid
  boot, so the generator's is lost for good. It's the same if the diary already has readings.

**2. Five minutes with a date in the future make every day until that date "no power".**

The watcher runs with `--files 'LOG#.CSV'` and `TZ=Africa/Lagos`, and the logger writes a line a
minute. On Monday 2027-03-01 it follows a grid boot from 08:00 to 08:30. At 23:00, with the logger
still off, its machine starts with a date that's 365 days ahead, and goes down at 23:05. From Tuesday
00:00 the machine is back, and its date is right. The watcher follows a grid boot from 01:00 to 02:00.
While it's away, a generator boot runs from 03:00 to 04:00, and a battery boot from 05:00 to 06:00
overwrites it. The last look is on Wednesday at 01:00.

- Right: Tuesday's "at most" takes in the hour on the generator (rule 6), and no time between the
  readings of one boot is "no power" (rule 8). Every look on Tuesday had the true date.
- Seen: Tuesday has "Generator 0h00m (at least 0h00m, at most 0h01m)" in the diary and in `total`,
  and "Grid 1h00m, battery 1h00m, no power 23h00m". The diary goes on to list the days after the last
  look, each with "no power 24h00m" and "at most 0h00m".
- If a boot is also found during the wrong date, Tuesday has "no power 24h00m" beside its hours on
  the grid and the battery, though the diary leaves that boot out as `unplaced`.
- The README's limit only says that such a run "keeps its wrong date", and the diary warns that
  "times near both" dates may be wrong. Here it's the whole year between them, on a machine whose
  date is right again, and no option takes it back.

### For the owner to decide
README.md or NOTES.md allows each of these, but each could mislead you. I saw them all.
- **The diary never says that the logger's files can't be read.** That's only in the watcher's log.
  If a share drops and leaves an empty folder, it isn't even there, and `--once` exits with 0.
- **A slow folder saves nothing while the logger writes,** with no message, if going through its files
  takes longer than the time between two lines. With 100 files at 15 ms each and a line a second,
  none of 60 lines was saved until the logger stopped. Then they all were.
- **Files that get their times from the watcher's machine** can be taken out of order if its date is
  set back, although the watcher corrects its own times. Of 300 such households, 18 went wrong. That
  included ranges that missed the true time and lines that counted twice, some with no warning. None
  of 600 did where the date was only set forward.
- **A logger that puts its newline before each line** has every reading dated a minute late, to
  `-5s/+7s`, and its boot's last line isn't saved. One that ends lines with a carriage return alone
  gives "There are no readings yet". Neither gets a warning.
- **A large file on the card stays in the journal for good,** if one look is taken without `--files`.
  A 300 MB file made a journal of 745 MB. After the file was removed and `--files` was given, `diary`
  and `watch` each still needed 2 GB of memory, which a small computer may not have.

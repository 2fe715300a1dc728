# Reviews

## 2027-01-09, of 37ef265
I found three bugs. Each gives a wrong answer with no warning in the diary.

**What I tried.** With the built program and real files: 201 kills of a busy watcher while `total`
ran beside it; a journal cut short, replaced in use and restored; links to folders and files; folders
that come and go; odd names, lines, dates and time zones; and the program's output fed back to it.
With journals from a simulator of my own: 20,000 households with absences, identical boots, uneven
lines and shared power, whose ranges, days and totals all held the truth; 1,500 more checks that
ranges only narrow; and five shapes of year, each read in 3 s or less. I didn't try a file that can't
be read, or a real change of the machine's date.

### Bugs
The examples start with an empty folder `card`, and no diary.

**1. If one of the logger's files is removed, hours on the generator become "no power".**

    printf '0,grid\n60,grid\n' > card/LOG1.CSV; echo 120,grid > card/LOG2.CSV
    powerdiary watch --logger card --diary d --files 'LOG#.CSV' --once
    sleep 20; : > card/LOG1.CSV; echo 0,generator >> card/LOG1.CSV
    for s in 60 120 180 240 300 360; do sleep 60; echo $s,generator >> card/LOG1.CSV; done
    mv card/LOG1.CSV .      # the owner takes the latest file, and the older LOG2.CSV stays
    powerdiary watch --logger card --diary d --once

- Right: "no power 0h00m", with those six minutes as "no record" and inside "at most". The logger
  did all that the README asks, and LOG1.CSV isn't as it was. NOTES.md gives "no power" only to a
  time in which no file changed, and rule 6 has the true hours inside the range.
- Seen: exit 0, and "no power 0h03m". That's all the time between the looks, less the margins, and
  it comes off "at most" in the diary and in `total`. It stays after the next boot is found.
- A running watcher does the same. With a line a second, I deleted LOG2.CSV while the logger had it
  open, and left LOG1.CSV. The boot's last three minutes on the generator became "no power 0h03m".
- The README's limit on files that are gone only tells of a change of pattern. There's none here.

**2. A first look that can't find the logger's files gives old readings false, narrow times.**

    mkdir card/LOGS; echo hello > card/README.TXT
    printf '0,generator\n60,generator\n120,generator\n' > card/LOGS/LOG1.CSV
    touch -d '7 days ago' card/LOGS/LOG1.CSV
    powerdiary watch --logger card --diary d --files 'LOG#.CSV' --once   # the wrong folder
    sleep 130
    powerdiary watch --logger card/LOGS --diary d --once

- Right: no earliest time (`-?`) and "at least 0h00m", as a new diary gives for these files. The
  first run said "can't read the logger's files", and exited with 1. NOTES.md says that a range
  reaches back to the last look that could read the line's file, and rule 4 has the true time in it.
- Seen: the boot is dated between the two runs, to `-10s/+11s`, and today has "at least 0h01m". The
  lines were all there before the first run. Any boot that fits between the two runs is dated so.
- It's the same if the first look is at an empty folder, such as a share that isn't mounted yet.
  That looks just like a new card, so the owner may want it.

**3. Time in which the logger's folder can't be read counts as "no power".**

Run `watch --logger card --diary d --interval 1s --slack 1s --files 'LOG#.CSV'`, and log a few lines.
Then `mv card out`, wait three minutes, `mv out card`, and start a new boot three seconds later.
That's what the watcher sees if the card is taken out of the logger and put back.

- Right: "no power 0h00m". NOTES.md says "While any file that's to be read can't be, no time counts
  as 'no power'", and that looks at a folder with none of the logger's files find no blackout.
- Seen: it logs `can't read "card"`, and the diary has "no power 0h03m". If an empty `card` is left
  in its place, it's 0h00m with `--files`, but 0h03m without.
- The test "a folder that's missing for a while, and comes back unchanged, shows a blackout" asks for
  what I saw. So it may be the notes that should change.

### For the owner to decide
README.md, NOTES.md or a ticket allows each of these, but each could mislead you. I saw them all,
and the last four in journals that I wrote by hand.

With no warning:
- **Hours count twice,** in "at least" too, if there's room for the repeat since the last look. That
  happens if LOG1.CSV is copied to LOG99.CSV, or loses its last line and gets a later time, or is
  seen cut short and then whole again. It also happens if one line is missing where two files meet.
- **A boot is missed** if it writes the same lines as the last while the watcher is away. If the
  files' times come from the logger's clock, its hours on the generator are even "no power".
- **A logger that's unplugged** gives "no power". So does one that goes on into a file that's a link,
  since links are passed over in silence.
- **A `journal` that's a hard link** to an empty file of the logger's is written to.

With a warning:
- **One wrong stamp spoils a whole boot.** With `125125` for `125`, a boot that was watched
  throughout moved to two days earlier. With that or with `25`, all its later readings were
  `unplaced`, and counted toward no day. So were those after its file was deleted and begun again.

With no warning, in the journals written by hand:
- **A total's "at least" leaves out hours that are certain.** Three hours on the generator, found
  after an absence from Monday to Wednesday, give "at least 0h00m" for Monday to Wednesday. They're
  certain for the three days together, but not for any one of them.
- **A total that ends on the day that the watcher stopped** leaves out the rest of that day, however
  much later it's asked for. With a last look at 08:00, "1 day" had "at most 6h01m". Only the heading
  shows it.
- **With `--same-power yes`, a watcher that's killed outright** leaves "no power" from then until the
  machine next starts, if the next boot overwrites the lines that it missed.
- **A run of the machine that never learns the date** gives wrong times to `-5s/+6s`, as long as its
  date is after the last look.

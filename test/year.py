#!/usr/bin/env python3
"""Runs the built program, $PROGRAM, on a year of readings, one a minute, in an empty folder."""
import json
import os
import subprocess
import time
import zlib

DAYS = 365
MINUTE = 60_000
NEW_YEAR = 1_735_686_000_000  # The start of 2025 in Lagos.


def run(*arguments):
    began = time.monotonic()
    output = subprocess.run(
        [os.environ["PROGRAM"], *arguments],
        env={"TZ": "WAT-1"}, stdout=subprocess.PIPE, text=True, check=True, timeout=120,
    ).stdout
    print(f"{arguments[0]}: {time.monotonic() - began:.1f} s")
    return output


def write_entry(journal, entry):
    body = json.dumps(entry)
    journal.write(f"{zlib.crc32(body.encode()):08x} {body}\n")


def write_watched_year(path, files=None, bad_minute=None):
    """Each day has ten hours of grid, a blackout, six hours of generator and another blackout."""
    sizes = {}
    with open(path, "w") as journal:
        for day in range(DAYS):
            for hour, hours, source in [(1, 10, "grid"), (14, 6, "generator")]:
                for minute in range(hours * 60 + 1):
                    now = NEW_YEAR + ((day * 24 + hour) * 60 + minute) * MINUTE
                    stamp = 93600 if minute == bad_minute else minute * 60
                    name, line = f"LOG{minute // 60}.CSV", f"{stamp},{source}\n"
                    kept = sizes[name] if minute % 60 else 0
                    sizes[name] = kept + len(line)
                    change = {"name": name, "kept": kept, "added": line, "modified": now}
                    write_entry(journal, {
                        **({"logger": {"files": files}} if files and minute == 0 else {}),
                        "quiet_at": now - 1000,
                        "look": {"began": now, "ended": now, "changes": [change]},
                        "clock": {"boot_id": "a", "started": 0},
                    })


os.mkdir("watched")
write_watched_year("watched/journal")
diary = run("diary", "--diary", "watched")
assert diary.count("Generator 6h00m (at least 6h00m, at most 6h0") == DAYS - 2, diary[:2000]
assert "!" not in diary
assert run("readings", "--diary", "watched").count("\n") == 1 + DAYS * (601 + 361)

# Each day adds six hours to a total. The last stops at the last look, so its final seconds aren't
# certain. The second total is for all the dates that there are.
assert "2025-12-31\n  Generator 6h00m (at least 5h59m," in diary
total = run("total", "--diary", "watched", "--from", "2025-01-02", "--to", "2025-12-30")
assert "363 days\n  Generator 2178h00m (at least 2178h00m, at most 22" in total, total
total = run("total", "--diary", "watched", "--from", "0000-01-01", "--to", "9999-12-31")
assert "3,652,425 days\n  Generator 2190h00m (at least 2189h59m, at most 8765" in total, total

# Every boot has a bad stamp.
os.mkdir("bad_stamps")
write_watched_year("bad_stamps/journal", bad_minute=90)
diary = run("diary", "--diary", "bad_stamps")
assert f"! {DAYS * 2} readings had a stamp out of order" in diary, diary[:2000]
assert diary.count("Generator 5h58m") == DAYS, diary[:2000]

# The first look finds one boot that lasted the whole year, in a file for each hour.
os.mkdir("card")
for hour in range(DAYS * 24):
    with open(f"card/LOG{hour}.CSV", "w") as file:
        file.writelines(f"{(hour * 60 + minute) * 60},grid\n" for minute in range(60))

run("watch", "--logger", "card", "--diary", "found", "--once")
assert run("readings", "--diary", "found").count("\n1,") == DAYS * 24 * 60

# All those files go, and come back.
os.mkdir("empty")
for folder in ["empty", "card"]:
    run("watch", "--logger", folder, "--diary", "found", "--once")

assert run("readings", "--diary", "found").count("\n") == 1 + DAYS * 24 * 60

# A wider pattern takes in thousands of files that a year of looks left out.
os.mkdir("narrow")
write_watched_year("narrow/journal", "LOG#.CSV")
os.mkdir("mixed")
for number in range(5000):
    open(f"mixed/note{number}.txt", "w").close()

run("watch", "--logger", "mixed", "--diary", "narrow", "--once", "--files", "*")
diary = run("diary", "--diary", "narrow")
assert diary.count("Generator 6h00m") == diary.count("no power 0h00m") == DAYS, diary[:2000]


def write_year_of_outages(path):
    """Each hour has half an hour of generator, and a blackout that takes the machine down too."""
    with open(path, "w") as journal:
        for hour in range(DAYS * 24):
            start, size = NEW_YEAR + hour * 60 * MINUTE, 0
            clock = {"boot_id": str(hour), "started": start + 10_000}
            first_look = {"began": start + 45_000, "ended": start + 45_000}
            write_entry(journal, {"look": first_look, "clock": clock, "note": "started"})
            for minute in range(31):
                now = max(start + minute * MINUTE, first_look["began"])
                line = f"{minute * 60},generator\n"
                change = {"name": "LOG1.CSV", "kept": size, "added": line, "modified": now}
                size += len(line)
                write_entry(journal, {
                    **({"quiet_at": now - 1000} if minute else {"logger": {"same_power": "yes"}}),
                    "look": {"began": now, "ended": now, "changes": [change]},
                    "clock": clock,
                })
                if minute == 0:
                    write_entry(journal, {"look": first_look, "clock": clock, "note": "following"})


os.mkdir("shared")
write_year_of_outages("shared/journal")
diary = run("diary", "--diary", "shared")
assert diary.count("machine off") == DAYS * 24 - 1, diary[:2000]
assert diary.count("no power 10h38m") == DAYS - 1, diary[:2000]
assert "!" not in diary

# The same year comes round again, and the looks take back every one of its outages.
with open("shared/journal", "a") as journal:
    for minute in range(DAYS * 24 * 60):
        now = NEW_YEAR + minute * MINUTE
        clock = {"boot_id": "again", "started": NEW_YEAR}
        write_entry(journal, {"look": {"began": now, "ended": now}, "clock": clock})

diary = run("diary", "--diary", "shared")
assert diary.count("no power 0h00m") == DAYS and "date went back" in diary, diary[:2000]

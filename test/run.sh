#!/bin/sh
# Runs the built program, $PROGRAM, with real files, time and signals, in an empty folder.
set -eu
export TZ=UTC

readings() { "$PROGRAM" readings --diary out; }

# wait_for PATTERN: waits up to twenty seconds for a reading that matches.
wait_for() {
  for _ in $(seq 200); do
    if readings 2> /dev/null | grep -q "$1"; then return; fi
    sleep 0.1
  done
  echo "no reading matches $1"; readings; cat log
  exit 1
}

# expect_within PATTERN BEFORE AFTER: the reading was written between those two seconds, so its
# range has to meet them.
expect_within() {
  line=$(readings | grep "$1")
  earliest=$(date -d "$(echo "$line" | cut -d, -f5)" +%s)
  latest=$(date -d "$(echo "$line" | cut -d, -f6)" +%s)
  if [ "$earliest" -gt "$3" ] || [ "$latest" -lt "$2" ]; then
    echo "$line was written from $2 to $3"; exit 1
  fi
}

start_watcher() {
  "$PROGRAM" watch --logger card --diary out --same-power yes 2>> log &
  watcher=$!
}
trap 'kill $watcher 2> /dev/null || true' EXIT

# The logger's folder isn't there yet.
start_watcher
sleep 0.5
mkdir card
echo 0,grid > card/LOG1.CSV
wait_for '^1,0,grid'

if "$PROGRAM" watch --logger card --diary out 2> /dev/null; then echo "a second one ran"; exit 1; fi

# A total needs no turn at the journal, and makes no folder.
total() { "$PROGRAM" total --diary "$1" --from 2020-01-01 --to 2020-01-02; }
total out | grep -qx '  Generator 0h00m (at least 0h00m, at most 48h00m)'
if total missing 2> /dev/null || [ -e missing ]; then echo "a total with no journal"; exit 1; fi

before=$(date +%s)
echo 0,generator > card/LOG1.CSV
after=$(date +%s)
wait_for '^2,0,generator'
expect_within '^2,0,generator' "$before" "$after"

# The folder is replaced, as when a card is put back in.
mv card old
mkdir card
echo 0,battery > card/LOG1.CSV
wait_for '^3,0,battery'

# A kill loses nothing, and the next run finds what was written meanwhile.
kill -KILL $watcher
wait $watcher 2> /dev/null || true
before=$(date +%s)
echo 0,grid > card/LOG1.CSV
after=$(date +%s)
start_watcher
wait_for '^4,0,grid'
expect_within '^4,0,grid' "$before" "$after"

kill -TERM $watcher
wait $watcher
test "$(readings | wc -l)" = 5
grep -q "^ *battery .* boot 3$" out/diary.txt
if grep "machine" out/diary.txt; then echo "the machine stayed up"; exit 1; fi
tail -n 2 out/journal | grep -q '"note":"away"'
test "$(cat card/*)" = 0,grid

# With a pattern, a link and a file that never rests are left alone.
ln -s /nowhere card/LOG2.CSV
timeout 30 sh -c 'while :; do echo 0,battery > card/download.part; done' &
writer=$!
trap 'kill $watcher $writer 2> /dev/null || true' EXIT
"$PROGRAM" watch --logger card --diary out --files 'LOG#.CSV' 2>> log &
watcher=$!
sleep 0.5
echo 0,generator > card/LOG1.CSV
wait_for '^5,0,generator'
kill -TERM $watcher
wait $watcher
if grep -q download out/journal; then echo "another file was saved"; exit 1; fi

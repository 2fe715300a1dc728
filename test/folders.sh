#!/bin/sh
# Tries to make the built program, $PROGRAM, write on the logger's card by way of real links.
set -eu

mkdir card
echo 0,grid > card/LOG1.CSV
describe_card() { ls -lAR --full-time card; cat card/LOG1.CSV; }
before=$(describe_card)

# expect_exit CODE LOGGER DIARY
expect_exit() {
  code=0
  "$PROGRAM" watch --once --logger "$2" --diary "$3" 2> log || code=$?
  if [ $code != "$1" ]; then echo "--logger $2 --diary $3 gave $code"; cat log; exit 1; fi
  if [ "$(describe_card)" != "$before" ]; then echo "--diary $3 changed the card"; exit 1; fi
}

ln -s card alias
expect_exit 2 card card/sub
expect_exit 2 card "$PWD/card/sub"
expect_exit 2 card alias/sub
expect_exit 2 alias card/sub
expect_exit 2 alias .

# These links lead nowhere until the diary's folder has been made.
ln -s new early
expect_exit 2 early new
ln -s card/sub planted
expect_exit 1 card planted

# The limits in package.stet refuse a link that leaves the diary's folder.
for name in journal diary.txt; do
  mkdir "with-$name"
  ln -s ../card/LOG1.CSV "with-$name/$name"
  expect_exit 1 card "with-$name"
done

expect_exit 0 alias out

# The limits can't see a hard link. The journal is refused, and diary.txt is replaced by a rename.
mkdir hard-journal hard-diary
ln card/LOG1.CSV hard-journal/journal
ln card/LOG1.CSV hard-diary/diary.txt
describe_card() { cat card/LOG1.CSV; }  # The count of its links may change.
before=$(describe_card)
expect_exit 1 card hard-journal
expect_exit 0 card hard-diary

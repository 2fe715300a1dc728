# Notes

## Open questions
SPEC.md doesn't describe the logger, so these are guesses. Please check them against the real one.

- **What does a line look like?** We take `SECONDS,SOURCE`, where SECONDS counts from the boot.
- **How does it overwrite?** We take it that each boot goes through the same file names in order,
  and empties each file as it reaches it.
- **Does a silent logger mean no power?** We take it so: the logger runs whenever the house has
  power. If it's unplugged while the generator runs, those hours are missed.

## Rules that must always hold
1. A line that the watcher has saved is never lost, and never counted twice.
2. Readings from one boot keep their order and spacing.
3. Two boots never overlap.
4. The true time of a reading is inside the range that I'm given, even if the watcher was away.
5. Further evidence that agrees with a range can only narrow it. Evidence that disagrees is
   reported, and never hidden.
6. The hours that my generator really ran on a day are inside the range that I'm given.
7. The watcher never changes the logger's files.

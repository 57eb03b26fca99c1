# Reviews

## 2027-01-08, at a663c2a
**No bug found.** All of this went through the built program:

- 4,000 random databases, in about 30,000 runs, with forks, lost and overlapping logs, ties, time
  errors, random offsets and shuffled entries, with and without `--whole-seconds`. Each answer matched
  a separate slow model. Where the inventory was true, each plan restored exactly the right changes.
- Odd times: limits of offsets, fractions and years, leap days, and a nanosecond each side of a rule.
- Odd JSON: repeated keys, escapes, bad UTF-8, 64-bit limits, deep nesting, an inventory given twice
  or inside another, and the example cut short at every byte.
- Links, pipes, slow input, a full or closed output, the program piped into itself, and README.md's examples.
- Half a million logs, snapshots or branches that chain, tie, overlap, contradict or form a circle.
  Each took under 5 seconds. Four million logs took 20 seconds and 2 GB.

### For the owner to decide
These follow NOTES.md and README.md, but could hurt a user. Times are on one day, in UTC.

1. **Should a restore from a sibling also rule out an ancestor's snapshot?** `main` lists a snapshot
   at position 100, finished at 11:00. `retry` forks from `main` at 09:00 and position 100, and has a
   log from 100 to 150, finished at 14:00. `side` forks from `main` at 12:00 and 300, and `again` from
   `side` at 10:00 and 200. That last fork shows that `main` was at 200 before the snapshot finished,
   so one of the two is listed wrongly, and the snapshot may hold changes that `retry` abandoned.
   Asking for `main` exits with 2 and names both. Asking for `retry` at 13:00 gets a plan from that
   snapshot, with no warning. If `again` names `main` as its parent, the snapshot is passed over.
2. **Should an inventory have to give `time_error_ms`?** With a snapshot at position 0, log `a` (0 to
   100) really finishes at 09:00:00 but is stamped 09:00:05, and `b` (100 to 200) is stamped 09:00:45.
   With no error declared, the plan for 09:00:03 has only `a`, and loses three seconds of changes with
   no warning. With 5000 it has both logs. README.md warns of this, but the default is 0.
3. **May `--whole-seconds` offer nothing when there's a good backup?** This is the open question in
   NOTES.md, and a snapshot whose logs have expired is enough to raise it. With just one snapshot,
   which needs no logs and finished at 12:00:00.25, asking for 13:00 offers 12:00:00.25. With the
   option both sides are null, as they are when nothing at all can be restored.
4. **Should a snapshot with a time error be of use on its own?** With `time_error_ms` of 1, that same
   snapshot can be restored to no instant, and both sides are null even without the option.

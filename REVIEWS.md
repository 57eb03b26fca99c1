# Reviews

## 2027-01-08, at a663c2a
**No bug found.** All of this went through the built program:

- 4,000 random databases, in about 30,000 runs, with forks, lost and overlapping logs, ties, time
  errors, random offsets and shuffled entries, with and without `--whole-seconds`. Each answer matched
  a separate slow model. Where the inventory was true, each plan restored exactly the right changes.
- Odd times: limits of offsets, fractions and years, leap days, and a nanosecond each side of a rule.
- Odd JSON: repeated keys, escapes, bad UTF-8, 64-bit limits, deep nesting, an inventory given twice
  or inside another, and the example cut short at every byte.
- Links, pipes, slow input, a full or closed output, the program piped into itself, and README.md's examples.
- Half a million logs, snapshots or branches that chain, tie, overlap, contradict or form a circle.
  Each took under 5 seconds. Four million logs took 20 seconds and 2 GB.

### For the owner to decide
These follow NOTES.md and README.md, but could hurt a user. Times are on one day, in UTC.

1. **Should a restore from a sibling also rule out an ancestor's snapshot?** `main` lists a snapshot
   at position 100, finished at 11:00. `retry` forks from `main` at 09:00 and position 100, and has a
   log from 100 to 150, finished at 14:00. `side` forks from `main` at 12:00 and 300, and `again` from
   `side` at 10:00 and 200. That last fork shows that `main` was at 200 before the snapshot finished,
   so one of the two is listed wrongly, and the snapshot may hold changes that `retry` abandoned.
   Asking for `main` exits with 2 and names both. Asking for `retry` at 13:00 gets a plan from that
   snapshot, with no warning. If `again` names `main` as its parent, the snapshot is passed over.
2. **Should an inventory have to give `time_error_ms`?** With a snapshot at position 0, log `a` (0 to
   100) really finishes at 09:00:00 but is stamped 09:00:05, and `b` (100 to 200) is stamped 09:00:45.
   With no error declared, the plan for 09:00:03 has only `a`, and loses three seconds of changes with
   no warning. With 5000 it has both logs. README.md warns of this, but the default is 0.
3. **May `--whole-seconds` offer nothing when there's a good backup?** This is the open question in
   NOTES.md, and a snapshot whose logs have expired is enough to raise it. With just one snapshot,
   which needs no logs and finished at 12:00:00.25, asking for 13:00 offers 12:00:00.25. With the
   option both sides are null, as they are when nothing at all can be restored.
4. **Should a snapshot with a time error be of use on its own?** With `time_error_ms` of 1, that same
   snapshot can be restored to no instant, and both sides are null even without the option.

## 2027-01-08, at 6e609a8
**One bug, of speed. No wrong answer found.** This review looked where the last one didn't, all
through the built program:

- The command line: every order of arguments, missing and joined values, and odd file names.
- How it's started: by a link or the PATH, from odd folders, with `main.foreign` missing or cut short,
  with other zones and settings, closed or nonblocking streams, and tight limits.
- Signals while it reads and prints, a 15-second pause, and its Go process killed. The inventory was
  also replaced, cut short and removed while in use. No run exited with 0 or 1 without a whole report.
- 1,500 plans whose ids have quotes, braces, control characters or emoji, and 3,000 instants from the
  years 1 to 9999. Each was printed as it should be. A time of 100 MB is refused in under 2 seconds.
- One core, a busy machine, and many runs at once.

### Bug: many runs at once take minutes, far longer than the same runs in turn
**Input.** One branch, `main`, with a snapshot at position 0 that finished at `2026-01-01T00:00:00Z`.
Log `i` goes from `i` to `i + 1`, and finishes `i + 1` minutes after that. Many requests start together,
as they might after an outage. With 50,000 logs the target is `2026-02-01T00:00:00Z`, and with 500,000:

    for i in $(seq 32); do
      tmp/main inventory.json --branch main --target 2026-12-01T00:00:00Z > plan.$i &
    done; wait

**The right answer** is the same plans in no more time than the runs take in turn, and on four cores in
much less, since they share nothing but a file that they read.

**What it did.** Every plan was right, but on four cores with memory to spare they took:

| Logs | Runs | One alone | In turn | At once, in two tries |
|-|-|-|-|-|
| 500,000 | 32 | 1.8 s | 55 s | 172 s and 143 s |
| 50,000 | 64 | 0.2 s | 12 s | 57 s and 53 s |
| 50,000 | 100 | 0.2 s | 15 s | 84 s and 89 s |

The first row used six to seven minutes of processor time at once, and under one in turn. In its second
try, no run finished in the first two minutes. Four at a time, it took 32 seconds. A hundred runs at
once on example/inventory.json take 0.2 seconds.

### For the owner to decide
These follow NOTES.md and README.md, but could hurt a user. In each, `main` has a snapshot at position 0,
finished at 02:00, and log `a` from 0 to 100, finished at 09:00. Times are on 2027-01-07, in UTC.

1. **Should another branch's fork be able to shorten a plan?** `main` also has log `b`, from 100 to 200,
   finished at 13:00, so the plan for 11:00 has both logs. Now add a restore that asked for 12:00 but ran
   out of logs at 100, and is listed with that time and position. The plan for `main` at 11:00 then has
   only `a`, and loses two hours of changes with no warning. The fork is listed wrongly, since `main`
   was past 100 at 12:00, but no record contradicts it, and a fork can have no `time_error_ms`.
2. **Should a time in the future be refused?** If `b` is stamped 2072 in place of 2027, a target of
   `2030-01-01T00:00:00Z` gets a plan from `a` and `b`. So does every instant after `b` really finished,
   though later changes aren't in them. `time_error_ms` can cover a day at most.
3. **Should a bad entry outside the history stop a restore?** `main` at 08:00 exits with 2 if a child's
   log has a time with no offset, or if an unrelated branch names a parent that has expired from the
   catalog. The message names the entry, but no branch can be restored until it's mended.

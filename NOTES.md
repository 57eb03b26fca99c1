# Notes

## Open questions
- Should a restore also count for a *descendant* that inherited its instant? Say that `side` forks from
  `main` at 12:00, wrongly listed at position 100, and has a snapshot at 100. `retry` forks from `side` at
  09:00 and 100. A restore from `main` at 10:00 and 200 suggests that `side` began with changes that `retry`
  abandoned. For now a restore only counts upward, so `retry` can use that snapshot. `side` itself is refused.

## Rules that must always hold
1. My restore never starts from a snapshot that finished after the instant I asked for.
2. My restore never has a change from an abandoned branch, whether by a log or by a snapshot. If a restore
   shows that an ancestor had surely made such a change by the time its snapshot finished, my plan never
   uses that snapshot, whichever branch the restore went through.
3. No change is lost or applied twice: the logs join with no gaps from the snapshot to my instant.
4. I get exactly the same plan whichever offset an instant is written with, and a time that could
   be misread is refused.
5. If the rules below let my instant be restored, I get a plan, and none that they allow reads fewer bytes.
6. If they don't, the instants that I'm offered get a plan, and none that does is nearer, to the nanosecond.
   With `--whole-seconds`, they still get a plan, never have a fraction, and no whole second that gets one is nearer.
7. If each backup really finished within its error, and the inventory is otherwise true, it's never
   refused for its times, and rules 1 to 3 hold wherever in their ranges the true times lie.
8. `--whole-seconds` never changes a plan, a reason or an exit code.
9. With memory to spare on several cores, requests that start together finish no later than in turn.

## Other rules
A backup finished from its *earliest* to its *latest*: `finished_at` minus and plus its `time_error_ms`.
Those may be outside the years 0 to 9999. A fork's are both its `restored_to`.

- A snapshot has finished by the target only if its latest is at or before the target.
- The goal is the lowest position among the history's records whose earliest is at or after the target.
  With no such record the instant is refused, even if the database was idle.
- A change made exactly at the target is restored. To leave out a mistake, ask for an earlier instant.
- A log counts for all of its bytes, however little of it is replayed.
- Of equally cheap plans, the one whose snapshot is listed as finishing last wins, and the report prints
  that listed time. The inventory's order never decides.
- From the instant that a branch was restored to until the restore ran, it holds the database as it was
  at the fork. What its parent did in that time is abandoned.
- A restore may go back to before its parent's own fork. It then keeps none of the parent's changes.
- An ancestor's backup is a record of the history if its latest is at or before the earliest instant that
  a restore in between went back to, or its `end` is below the lowest position of those forks.
- An ancestor's snapshot whose `end` isn't past the fork can be used, even if it finished after the fork.
  It's passed over only if a backup of that ancestor, or a restore from it, shows an abandoned change and
  has its latest at or before the snapshot's earliest. The request isn't refused for that, and another
  snapshot may serve.
- For that rule, a restore whose `restored_to` is at or before its parent's is also a restore from its
  grandparent, and so on upward, for as long as it's at or before that of every fork passed.
- A plan never uses a snapshot on a child or a sibling of the chosen branch, even one that had made no change.
- Two records contradict each other only if one has the higher position, and its latest is at or before
  the other's earliest. If both are in the chosen branch's history, the command exits with 2. So a fork
  that contradicts its parent stops the parent's restores too, until the entry is mended.
- That message names both entries: a log or a snapshot by its kind, id and branch, and a fork by its
  branch. Of several pairs, the inventory's order never decides which.
- If an ancestor's records contradict each other only after the fork, the child isn't refused, and the
  ancestor's logs are still replayed up to the fork.
- A backup is refused if it starts before its own branch's fork, or its latest is before `restored_to`.
- `--whole-seconds` moves only the offered instants, and only away from the target. Nothing is rounded up
  into the year 10000, so that side is null. The target and the inventory's times keep their fractions.
- Its offer is the nearest whole second on that side that gets a plan, however far away, or null.
- If `--target` or `--branch` is repeated, the last one counts, and the report names it.
- Unknown fields, unknown branches, and an id that's repeated among the branches, or among one
  branch's logs or its snapshots, are refused. So is a circle of forks, if the chosen branch leads into it.
- A malformed entry on any branch refuses the whole inventory. A fault in the JSON's shape is named first.
  Otherwise it's the first bad entry of `branches`, then of `snapshots`, then of `logs`.
- Positions and sizes are from 0 to 2^63 - 1, and all the sizes together have to fit in that too.
- A whole number, including `time_error_ms`, is written with no point or exponent, so `5000.0` is refused.
- As in Go, a time may have a comma before its fraction or a one-digit hour, but no leap second,
  and no lowercase `t` or `z`. Unlike in Go, an offset is at most 23:59, and the instant has to be in
  the years 0 to 9999 in UTC.

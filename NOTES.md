# Notes
README.md explains the terms that these rules use.

## Rules that must always hold
1. My restore never starts from a snapshot that finished after the instant I asked for.
2. My restore never has a change from an abandoned branch, whether by a log or by a snapshot. An
   ancestor's snapshot whose `end` isn't past the fork can be used, even if it finished after the fork.
   It's passed over exactly when a backup of that ancestor, or a restore from it, shows an abandoned
   change and has its latest at or before the snapshot's earliest. My request isn't refused for that,
   and another snapshot may serve. A restore counts only upward: for its parent, and for each older
   ancestor while its `restored_to` is at or before that of every fork passed, but never for a descendant.
3. No change is lost or applied twice: the logs join with no gaps from the snapshot to my instant.
4. I get exactly the same plan whichever offset an instant is written with, and a time that could
   be misread is refused.
5. If the rules here and in README.md let my instant be restored, I get a plan, and none that they
   allow reads fewer bytes.
6. If they don't, the instants that I'm offered get a plan, and none that does is nearer, to the nanosecond.
7. If each backup really finished within its error, and the inventory is otherwise true, it's never
   refused for its times, and rules 1 to 3 hold wherever in their ranges the true times lie.
8. `--whole-seconds` changes only the offers of rule 6, and never a plan, a reason or an exit code. Each
   becomes the nearest whole second on its side that gets a plan, however far away, or null if there's
   none. Nothing is rounded up into the year 10000.
9. With memory to spare on several cores, requests that start together finish no later than in turn.

## Other rules
### Plans and histories
- A change made exactly at the target is restored. To leave out a mistake, ask for an earlier instant.
- An instant after the history's last record is refused, even if the database was idle.
- A log counts for all of its bytes, however little of it is replayed.
- A plan prints its snapshot's listed time, whatever its error.
- From the instant that a branch was restored to until the restore ran, it holds the database as it was
  at the fork. What its parent did in that time is abandoned.
- A restore may go back to before its parent's own fork. It then keeps none of the parent's changes.
- A contradiction stops only the branches whose history has both records. So a fork that contradicts its
  parent stops the parent's restores too, until the entry is mended. But if an ancestor's records
  contradict each other only after the fork, the child isn't refused, and still replays that ancestor's
  logs up to the fork. The message names a backup by its kind, id and branch, and a fork by its branch.

### Input
- If `--target` or `--branch` is repeated, the last one counts, and the report names it.
- Unknown fields, unknown branches, and an id that's repeated among the branches, or among one
  branch's logs or its snapshots, are refused. So is a circle of forks, if the chosen branch leads into it.
- A malformed entry on any branch refuses the whole inventory. A fault in the JSON's shape is named first.
  Otherwise it's the first bad entry of `branches`, then of `snapshots`, then of `logs`.
- Positions and sizes are from 0 to 2^63 - 1, and all the sizes together have to fit in that too.
- A whole number, including `time_error_ms`, is written with no point or exponent, so `5000.0` is refused.
- As in Go, a time may have a comma before its fraction or a one-digit hour, but no leap second,
  and no lowercase `t` or `z`. Unlike in Go, an offset is at most 23:59, and the instant has to be in
  the years 0 to 9999 in UTC. A backup's earliest or latest may be outside those years.

# Notes

## Open questions
SPEC.md is a brief, so these were decided without the owner.

- **Is a change made exactly at the target restored?** Yes, to match a snapshot that finishes exactly
  at the target. To leave out a mistake, ask for an earlier instant than the mistake's own.
- **How many fractional digits are too many?** More than nine, which Go would drop silently. They
  are refused even if they're zeros.
- **What does a branch hold between the instant it was restored to and the day the restore ran?**
  The database as it was at the fork. What its parent did in that time is abandoned.
- **What if the inventory's times and positions contradict each other?** If that's in the chosen
  branch's history, the command refuses to answer, since it can't tell which entry is wrong. So
  a fork that contradicts its parent stops the parent's restores too, until the entry is mended.
- **What if an ancestor's records contradict each other only after the fork?** The child isn't
  refused, and the ancestor's logs are still replayed up to the fork. Refusing would be more careful,
  but a bad entry among the abandoned backups would then stop every restore.
- **May a plan use a snapshot on a child or a sibling of the chosen branch?** No, even if that branch
  had made no change, so that the data is the same. Using it could save bytes, or rescue an instant.
- **Should a repeated `--target` or `--branch` be refused?** It isn't. The last one counts, and the
  report names it.

## Rules that must always hold
1. My restore never starts from a snapshot that finished after the instant I asked for.
2. My restore never has a change from an abandoned branch, whether by a log or by a snapshot.
3. No change is lost or applied twice: the logs join with no gaps from the snapshot to my instant.
4. I get exactly the same plan whichever offset an instant is written with, and a time that could
   be misread is refused.
5. If my instant can be restored, I get a plan, and no other plan reads fewer bytes.
6. If it can't, the instants that I'm offered can be restored, and none that can is nearer.

## Other rules
- A log counts for all of its bytes, however little of it is replayed.
- Of equally cheap plans, the one whose snapshot finished last wins. The inventory's order never decides.
- An instant after the last one that the history records is refused, even if the database was idle.
- An ancestor's snapshot that finished after the fork can be used if the ancestor had made no change since.
  If the ancestor's backups, or a restore from it, show that it had, the snapshot is passed over.
- A restore may go back to before its parent's own fork. It then keeps none of the parent's changes.
- A backup that starts or finishes before its own branch's fork is refused.
- Unknown fields, unknown branches, and an id that's repeated among the branches, or among one
  branch's logs or its snapshots, are refused. So is a circle of forks, if the chosen branch leads into it.
- Positions and sizes are from 0 to 2^63 - 1, and all the sizes together have to fit in that too.
- As in Go, a time may have a comma before its fraction or a one-digit hour, but no leap second,
  and no lowercase `t` or `z`. Unlike in Go, an offset is at most 23:59, and the instant has to be in
  the years 0 to 9999 in UTC.

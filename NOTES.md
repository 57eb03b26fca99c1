# Notes

## Open questions
SPEC.md is a brief, so these were decided without the owner.

- **Is a change made exactly at the target restored?** Yes, to match a snapshot that finishes exactly
  at the target. To leave out a mistake, ask for an earlier instant than the mistake's own.
- **How many fractional digits are too many?** More than nine, which Go would drop silently. They
  are refused even if they're zeros.
- **What does a branch hold between the instant it was restored to and the day the restore ran?**
  The database as it was at the fork. What its parent did in that time is abandoned.
- **What if the inventory's times and positions contradict each other?** If that's in the chosen
  branch's history, the command refuses to answer, since it can't tell which entry is wrong.

## Rules that must always hold
1. My restore never starts from a snapshot that finished after the instant I asked for.
2. My restore never has a change from an abandoned branch, whether by a log or by a snapshot.
3. No change is lost or applied twice: the logs join with no gaps from the snapshot to my instant.
4. I get exactly the same plan whichever offset an instant is written with, and a time that could
   be misread is refused.
5. If my instant can be restored, I get a plan, and no other plan reads fewer bytes.
6. If it can't, the instants that I'm offered can be restored, and none that can is nearer.

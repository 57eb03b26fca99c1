# Restore Point Route Finder

Decides whether a database can be restored to an instant. It follows the chosen branch back through
earlier restores, and prints the snapshot and the unbroken chain of logs that read the fewest bytes.
If there are none, it prints the nearest instants that can be restored.

## Running it
Building needs Go 1.23 or later and a C compiler, since Go's `time.Parse` reads the times. Keep the
folder `main.foreign` beside the program.

    stet build
    tmp/main example/inventory.json --branch retry --target 2027-01-07T15:00:00+01:00
    tmp/main - --branch main --target 2027-01-07T11:00:00Z < example/inventory.json

The first run prints [a plan](example/planned.json). To carry it out, restore `snapshot`, replay each
of `logs` from its `start` to its `end`, and stop at the first change that was made after `target`.

The second falls in a gap, and prints [the nearest instants](example/unrecoverable.json), with null
for a side that has none. Its `reason` is the first of these that applies:

| Reason | Meaning |
|-|-|
| `no_snapshot` | No snapshot in the branch's history had finished by the target. |
| `not_archived` | The branch's history in the inventory stops before the target. |
| `log_gap` | Logs are missing between every such snapshot and the target. |

It exits with 0 for a plan, 1 for an instant that can't be restored, 2 for bad input and 3 if the
output was lost.

## The inventory
It's a JSON object with three lists, in any order, as in [the example](example/inventory.json).

- Each of `branches` has an `id`. One that a restore made also has a `fork`, with its `parent`, the
  instant that was `restored_to`, and the log `position` at that instant. The parent's changes from
  that position on are abandoned.
- Each of `logs` has an `id`, a `branch`, a size in `bytes`, and the changes from position `start` up
  to but not including `end`. At `finished_at`, the branch had made exactly the changes before `end`.
  Logs may overlap, and an empty one shows that the database was idle.
- Each of `snapshots` has the same fields. The branch went from `start` to `end` while it was copied,
  so it needs at least those changes replayed. For one that needs none, give the same position twice.

A time is RFC 3339, with `Z` or a numeric offset, and at most nine fractional digits. Times are
printed in UTC.

## What's proved
These hold for the inventory as it was read, whenever the planner returns an answer.

- A plan's snapshot finished by the target.
- A plan's snapshot and logs are in the inventory, belong to the chosen branch or an ancestor, and
  hold or replay nothing past any fork on the way to that branch.
- A plan's logs join with no gap or overlap, and replay each change exactly once, from the snapshot's
  start to the first position that the history records at or after the target. That's never short of
  the snapshot's end. Gathering those records of positions and times is only tested.
- If any snapshot and logs can do that, a plan is found. Its total is right, and none reads fewer bytes.

## What's only tested
- Reading times, and so that the offset makes no difference. The tests call the real Go library. The
  planner only sees nanoseconds in UTC.
- Reading the inventory, refusing a bad one and no other, passing each stage's result to the next,
  and printing.
- The reason for a refusal and the nearest instants, and that the inventory's order doesn't matter.
- That a plan restores the right data. Tests simulate databases with random restores and lost logs,
  carry out the plan for every instant of every branch, and compare each answer with a slow model.

Half a million logs across 336 branches take about 2 seconds and 250 MB.

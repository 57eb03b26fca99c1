# Restore Point Route Finder

Decides whether a database can be restored to an instant. It follows the chosen branch back through
earlier restores, and prints the snapshot and the unbroken chain of logs that read the fewest bytes.
If there are none, it prints the nearest instants that can be restored.

## Running it
Building needs Go 1.23 or later and a C compiler, since Go's `time.Parse` reads the times. Keep the
folder `main.foreign` beside the program.

    stet build
    tmp/main example/inventory.json --branch retry --target 2027-01-07T15:00:00+01:00
    tmp/main - --branch main --target 2027-01-07T11:00:00Z < example/inventory.json

The first run prints [a plan](example/planned.json). To carry it out, restore `snapshot`, replay each
of `logs` from its `start` to its `end`, and stop at the first change that was made after `target`.

The second falls in a gap, and prints [the nearest instants](example/unrecoverable.json), with null
for a side that has none. Its `reason` is the first of these that applies:

| Reason | Meaning |
|-|-|
| `no_snapshot` | No snapshot in the branch's history had finished by the target. |
| `not_archived` | The branch's history in the inventory stops before the target. |
| `log_gap` | Logs are missing between every such snapshot and the target. |

It exits with 0 for a plan, 1 for an instant that can't be restored, 2 for bad input and 3 if the
output was lost.

## The inventory
It's a JSON object with three lists, in any order, as in [the example](example/inventory.json).

- Each of `branches` has an `id`. One that a restore made also has a `fork`, with its `parent`, the
  instant that was `restored_to`, and the log `position` at that instant. The parent's changes from
  that position on are abandoned.
- Each of `logs` has an `id`, a `branch`, a size in `bytes`, and the changes from position `start` up
  to but not including `end`. At `finished_at`, the branch had made exactly the changes before `end`.
  Logs may overlap, and an empty one shows that the database was idle.
- Each of `snapshots` has the same fields. The branch went from `start` to `end` while it was copied,
  so it needs at least those changes replayed. For one that needs none, give the same position twice.

A time is RFC 3339, with `Z` or a numeric offset, and at most nine fractional digits. Times are
printed in UTC.

## What's proved
These hold for any inventory that the reader accepts, any branch and any target. They're the claims
of `decide` in [src/restore.stet](src/restore.stet), which `main` calls, and
[src/rules.stet](src/rules.stet) defines their terms.

A *record* is a time and a position that a fork, a log or a snapshot gives. A branch's history has
all of its own records, and each ancestor's up to the earliest instant that a restore in between
went back to. It also has the fork of any other restore to an instant in that past, such as a
child's. The *goal* is the position of the history's first record at or after the target.

- A plan's snapshot finished by the target. No backup of the snapshot's branch, and no restore from
  that branch, shows that an abandoned change had been made when it finished.
- A plan's snapshot and logs are in the inventory, belong to the chosen branch or an ancestor, and
  hold or replay nothing past any fork on the way to that branch.
- A plan's logs join with no gap or overlap, from the snapshot's start to the goal. That's never
  short of the snapshot's end, or of any position that the history records by the target.
- There's a plan exactly when such a snapshot has every change from its start to the goal in such
  logs. Its total is right, and no other way to the goal reads fewer bytes. Of those that read as
  many, none has a snapshot that finished later.
- Otherwise the reason is the first in the table above that applies. Asking for an instant that's
  offered gets a plan, and no nearer one on that side does. A side is null only if none on it does.
- A branch is refused as bad input exactly when it doesn't lead back to a branch with no fork, or
  two records contradict each other that are in its history by their time or their next change.
  The fork of a child or of a side branch counts only by its time.
- Deciding always ends, and never panics or overflows, though it could run out of memory.

Around that:

- An accepted time is the instant that Go returned for its text, and has at most nine fractional
  digits. The planner is given no offset.
- In an accepted inventory, no backup starts or finishes before its own branch's fork, and the sizes
  add up to a 64-bit number.
- A report is of the decision for the branch and the target on the command line. Once there is one,
  all of it is printed, or the command exits with 3.
- The inventory that's named on the command line is opened, and all that's read is parsed.
- If a command line is accepted but gets no report, the command exits with 2, unless it crashes.

The proofs take the inventory at its word. They can't tell whether a backup really holds what it
lists, and they leave it to the restore to stop at the first change after the target.

## What's only tested
- That Go reads a time rightly, and so that the offset makes no difference, and that other bad
  times are refused. The tests call the real Go library, with every offset.
- That an inventory's JSON is read as it was written, and that a bad one is refused and no
  other. Generated inventories are written out with random offsets and read back.
- That the report's JSON says what was decided, and that 0 and 1 are the right way round. Generated
  plans and refusals are read back from what's printed.
- That the inventory's order doesn't matter, even between backups that tie.
- That a plan restores the right data. Tests simulate databases with random restores and lost logs,
  carry out the plan for every instant of every branch, and compare each answer with a slow model.

The ranges of positions, sizes and instants are checked at run time, as each is read.

Half a million logs across 336 branches take about 2 seconds and 250 MB.

# Restore Point Route Finder

A customer asks a database service to go back to just before a mistake. This command reads a list of
their backups, called the *inventory*, and decides whether that instant can be restored. If it can, the
command prints the plan that reads the fewest bytes. If it can't, it prints the nearest instants that
can. It only plans the restore, and doesn't carry it out.

## An example
A database numbers its changes in order, and a *position* is a place between two of them. A *snapshot*
is a copy of the database, and a *log* holds the changes from one position to another.

A *branch* is one line of the database's life. Each restore starts a new branch, at a *fork* from its
parent. The parent's changes after the fork are *abandoned*, which means that the new branch never has them.

In [example/inventory.json](example/inventory.json), an earlier restore took `main` back to position
2500, and started the branch `retry`:

    {
      "branches": [
        {"id": "main"},
        {"id": "retry", "fork": {"parent": "main", "position": 2500, "restored_to": "2027-01-07T10:30:00+01:00"}}
      ],
      "snapshots": [
        {"id": "nightly", "branch": "main", "start": 900, "end": 1000, "finished_at": "2027-01-07T02:00:00Z", "bytes": 50000},
        {"id": "noon", "branch": "main", "start": 3900, "end": 4000, "finished_at": "2027-01-07T12:00:00Z", "bytes": 52000}
      ],
      "logs": [
        {"id": "001", "branch": "main", "start": 0, "end": 2000, "finished_at": "2027-01-07T09:00:00Z", "bytes": 800},
        {"id": "002", "branch": "main", "start": 2000, "end": 3000, "finished_at": "2027-01-07T10:00:00Z", "bytes": 400},
        {"id": "001-002", "branch": "main", "start": 0, "end": 3000, "finished_at": "2027-01-07T10:00:00Z", "bytes": 900},
        {"id": "004", "branch": "main", "start": 3800, "end": 4200, "finished_at": "2027-01-07T12:30:00Z", "bytes": 200},
        {"id": "001", "branch": "retry", "start": 2500, "end": 3100, "finished_at": "2027-01-07T10:00:00-05:00", "bytes": 300}
      ]
    }

These commands build the program, and ask for `retry` as it was at 14:00 UTC. Building needs Stet, Go 1.23
or later and a C compiler, since Go's `time.Parse` reads the times.

    stet build
    tmp/main example/inventory.json --branch retry --target 2027-01-07T15:00:00+01:00

The program prints this plan:

    {
      "status": "planned",
      "branch": "retry",
      "target": "2027-01-07T14:00:00Z",
      "total_bytes": 51200,
      "snapshot": {
        "id": "nightly",
        "branch": "main",
        "start": 900,
        "finished_at": "2027-01-07T02:00:00Z",
        "bytes": 50000
      },
      "logs": [
        {
          "id": "001-002",
          "branch": "main",
          "start": 900,
          "end": 2500,
          "bytes": 900
        },
        {
          "id": "001",
          "branch": "retry",
          "start": 2500,
          "end": 3100,
          "bytes": 300
        }
      ]
    }

To carry out a plan, restore its `snapshot`, replay each of its `logs` from `start` to `end`, and stop at
the first change that was made after `target`.

This plan starts from `nightly`, because `noon` holds changes that `retry` abandoned. It reads `001-002`,
which is smaller than `001` and `002` together, as far as the fork. Then it goes on with `retry`'s own log.

## Running it
    tmp/main INVENTORY --branch ID --target TIME [--whole-seconds]

Give `-` as the inventory to read it from standard input. If you move the program, keep the folder
`main.foreign` beside it.

Write each time in RFC 3339, with `Z` or a numeric offset, and at most nine fractional digits. The
program prints times in UTC.

It exits with 0 for a plan, 1 for an instant that can't be restored, 2 for bad input and 3 if the
output was lost.

## The inventory
The inventory is a JSON object with three lists, whose entries may be in any order.

- Each of `branches` has an `id`. One that a restore made also has a `fork`, with its `parent`, the
  instant that was `restored_to`, and the log `position` at that instant. The parent's changes from
  that position on are abandoned.
- Each of `logs` has an `id`, a `branch`, a size in `bytes`, and the changes from position `start` up
  to but not including `end`. At `finished_at`, the branch had made exactly the changes before `end`.
  Logs may overlap, and an empty one shows that the database was idle.
- Each of `snapshots` has the same fields. The branch went from `start` to `end` while it was copied,
  so it needs at least those changes replayed. For one that needs none, give the same position twice.

## How a plan is chosen
Each fork, log and snapshot is a *record* that a branch was at a position at some time. In the example,
log `002` is a record that `main` was at 3000 at 10:00. A backup's time can be declared to be
[a little off](#times-that-are-a-little-off), so *surely* on this page means wherever in that range the
true time lies.

A branch's *history* has its own records, and those of an ancestor that come before every fork in
between, by being surely no later in time or by being lower in position. It also has the fork of any
other restore to an instant in that past, such as a child's.

The *goal* is the lowest position among the history's records that are surely at or after the target.
Every change that was made by the target comes before it. A plan is the cheapest way to reach the goal,
by an unbroken chain of logs, from a snapshot that had surely finished by the target. An ancestor's
snapshot is passed over as *suspect* if another record shows that it surely finished after an abandoned change.

## When an instant can't be restored
The example has no log of `main` from 3000 to 3800, so this request falls in a gap:

    tmp/main example/inventory.json --branch main --target 2027-01-07T11:00:00Z

The program offers the nearest instant on each side that can be restored, or null for a side that has none:

    {
      "status": "unrecoverable",
      "branch": "main",
      "target": "2027-01-07T11:00:00Z",
      "reason": "log_gap",
      "nearest_before": "2027-01-07T10:00:00Z",
      "nearest_after": "2027-01-07T12:00:00Z"
    }

The `reason` is the first of these that applies:

| Reason | Meaning |
|-|-|
| `no_snapshot` | No snapshot in the branch's history had surely finished by the target. |
| `not_archived` | The branch's history has no record that's surely at or after the target. |
| `log_gap` | Logs are missing between every such snapshot and the target. |

## Whole seconds
If your restore form takes no fraction, add `--whole-seconds`. The offered instants then move away
from the target, to the nearest whole seconds that can be restored.

    tmp/main example/fractions.json --branch main --target 2027-01-07T10:00:00Z --whole-seconds

| | Without the option | With it |
|-|-|-|
| `nearest_before` | `2027-01-07T09:00:00.731942Z` | `2027-01-07T09:00:00Z` |
| `nearest_after` | `2027-01-07T12:00:00.25Z` | `2027-01-07T12:00:01Z` |

An offer still always gets a plan. So if the logs after `noon` stopped at 12:00:00.75, you wouldn't be
offered 12:00:01, but the next whole second that can be restored, however far away, or null if there's
none. Nothing else changes: the target and a snapshot's `finished_at` keep their fractions.

## Times that are a little off
If your catalog rounds its times, or stamps a log on upload, say how far off they can be with
`time_error_ms`, a whole number of milliseconds from 0 to 86400000. At the top level it covers every
backup, and is 0 by default. A log's or a snapshot's own replaces it, even if that's 0. Null is like
leaving it out. Positions, forks and the target are always exact. This is [example/rounded.json](example/rounded.json):

    {
      "time_error_ms": 5000,
      "branches": [{"id": "main"}],
      "snapshots": [
        {"id": "nightly", "branch": "main", "start": 0, "end": 0, "finished_at": "2027-01-07T02:00:00Z", "bytes": 5000, "time_error_ms": 60000}
      ],
      "logs": [
        {"id": "a", "branch": "main", "start": 0, "end": 100, "finished_at": "2027-01-07T09:00:00Z", "bytes": 10},
        {"id": "b", "branch": "main", "start": 100, "end": 200, "finished_at": "2027-01-07T09:00:00Z", "bytes": 20},
        {"id": "c", "branch": "main", "start": 200, "end": 300, "finished_at": "2027-01-07T10:00:00Z", "bytes": 30}
      ]
    }

A backup finished at some instant from its *earliest*, `finished_at` minus its error, to its *latest*,
`finished_at` plus its error. So `nightly` can be used from 02:01:00 on. A target up to 08:59:55 needs
only `a`, a later one needs all three logs, and one after 09:59:55 is `not_archived`.

Two records *contradict* each other if one has the higher position, and its latest is at or before the
other's earliest. Without the error, `a` and `b` would. If both are in the chosen branch's history, the
program exits with 2 and names them, so that you can mend one or declare its error.

## Limits
**A plan is only as safe as the error that's declared.** If a time is further off than that, a plan
may stop short of the target, or start from a snapshot that finished after it, with no warning. So
declare an error that covers the worst of your catalog's times.

**`restored_to` must be the instant that the restore really reached,** and not the one that it asked
for. A wrong one harms other branches' plans too. Say that `main` was at 100 at 09:00, and at 200 at
13:00. A restore asked for 12:00, but ran out of logs at 100. If it's listed at 12:00 and 100, that says
that `main` was idle until noon. The plan for `main` at 11:00 then stops at 100, and loses two hours with
no warning. List that fork at 09:00.

**A restore counts only upward.** It can cast doubt on a snapshot of the branch that it was made from, or
of an ancestor, but not of a descendant. So a fork that's listed at too low a position can leave a suspect
snapshot in use by a descendant, even though the fork's own branch is refused. If a branch is refused for
its fork, mend that entry before you restore any of its descendants.

**No time is compared with the clock,** so your catalog has to check for times in the future. If the
last log is stamped 2072 in place of 2027, a target in 2030 gets a plan, which lacks every change
after that log.

**Two nulls don't mean that there's no good backup.** An instant needs a snapshot that had surely
finished by then, and a record that's surely no earlier. With only a snapshot that finished at
12:00:00.25, both sides are null under `--whole-seconds`, or with any `time_error_ms` above 0. A later
log can make that snapshot usable, even an empty one if the database was idle.

**Each request holds the whole inventory in memory.** Half a million logs across 336 branches need about
280 MB, whatever their errors, so allow that for each request that runs at the same time. They take
roughly a second, which depends on the machine: we've measured from 0.4 to 1.2 seconds.

## What's proved
The compiler proves the statements below for any inventory that the reader accepts, any branch and any
target, with or without `--whole-seconds`. They're the claims about `decide` in
[src/restore.stet](src/restore.stet), which the command calls.

- A plan's snapshot had surely finished by the target. No backup of the snapshot's branch, and no
  restore from that branch, shows that it surely finished after an abandoned change. A restore from
  a descendant counts too, if its `restored_to` is at or before that of every fork in between.
- A plan's snapshot and logs are in the inventory, belong to the chosen branch or an ancestor, and
  hold or replay nothing past any fork on the way to that branch.
- A plan's logs join with no gap or overlap, from the snapshot's start to the goal. That's never
  short of the snapshot's end, or of any position that the history surely records by the target.
- There's a plan whenever one can keep the three rules above, unless the branch is refused.
- A plan's total is right, and no other plan that keeps those rules reads fewer bytes. In a tie, the
  snapshot that's listed as finishing last wins.
- If there's no plan, the reason is the first in the table of reasons that applies. Each side offers
  the nearest instant that gets a plan, or null if there's none.
- With `--whole-seconds`, each side offers the nearest whole second that gets a plan, or null if
  there's none. So an offer never moves toward the target. The option changes nothing else that's decided.
- A branch is refused as bad input exactly when it doesn't lead back to a branch with no fork, or
  two of its history's records contradict each other.
- Deciding always ends, and never panics or overflows, though it could run out of memory.

Suppose too that each backup really finished within its error, and that the positions and forks are
true. Then [src/truth.stet](src/truth.stet) proves these, wherever in their ranges the true times lie:

- No two records of a history contradict each other.
- An ancestor's snapshot is never passed over as suspect, unless its `end` is past a fork on the way.
- A plan's snapshot had really finished by the target, and holds no later change. Its logs reach
  every change that the branch had really made by then.

These are proved of reading the request and printing the answer:

- Each accepted time, in the request or the inventory, is the instant that Go returned for its text,
  and has at most nine fractional digits. The planner is given no offset.
- In an accepted inventory, no backup starts below its own branch's fork, or surely finished before
  it. The sizes add up to a 64-bit number.
- A report is made from the decision for the requested branch and target, with `--whole-seconds` if
  that was requested. All of it is printed, or the command exits with 3.
- The requested inventory is the one that's opened, and all that's read is parsed.
- If a command line is accepted but gets no report, the command exits with 2, unless it crashes.

The proofs take the inventory at its word. They can't tell whether a backup really holds what it
lists, and they leave it to the restore to stop at the first change after the target.

## What's only tested
- The command line is read as it was written, and a good request isn't refused before it's decided.
- Go reads a time rightly, so the offset makes no difference, and other bad times are refused. The
  tests call the real Go library, with every offset.
- An inventory's JSON is read as it was written, and only a bad one is refused. That includes which error
  a backup gets, that one whose latest isn't before its fork is accepted, and which of several bad entries
  is named. Generated inventories are written out with random offsets and errors, and read back.
- The report's JSON says what was decided, and prints a whole second with no fraction. Generated
  plans and refusals are read back from what's printed.
- A plan exits with 0, and an instant that can't be restored exits with 1.
- The inventory's order doesn't matter, even between backups that tie.
- A contradiction's message names the right two entries, and the same two in any order.
- A plan restores the right data. Tests simulate databases with random restores, lost logs and
  times that are off, carry out the plan for every millisecond of every branch, and compare each answer
  with a slow model. The same databases are run 200 times slower to check `--whole-seconds`.
- Requests that start together on four cores finish no later than in turn, and one call to Go
  reads many entries' times.

The ranges of positions, sizes and instants are checked at run time, as each is read.

## Working on the code
Run `stet prove --thorough` for the proofs, and `stet test --thorough --scripts` for the tests.
[NOTES.md](NOTES.md) has the rules that must always hold, and the details that this page leaves out.

A request goes through the modules in src/ in this order:

1. `main` reads the command line, and `inventory` reads the JSON. Both ask `instant` to parse times.
2. `restore` makes the decision. It first has `lineage` find how much of each ancestor the branch kept.
3. `history` collects the usable backups. For that, `relatives` and `records` find the history's records,
   `contradiction` checks that they agree, and `divergence` finds what makes a snapshot suspect.
4. `plan` and `routes` find the cheapest plan. If there's none, `nearest` finds the instants to offer.
5. `report` writes the answer.

`rules` and `truth` say what a right answer is, and src/proofs has the lemmas. Each module's tests are
beside it, src/simulation has the simulated databases and their slow model, and the scripts in test/ run
the built program.

// Short ways to write an inventory in a test. Times are nanoseconds since 1970.
import ./history { History }
import ./instant { Instant, TimeError }
import ./inventory { Backup, Branch, Fork, Inventory, Position, Record }
import ./lineage

pub fn root(id: Str) -> (Text, Branch) { (id, Branch { fork: none }) }

pub fn forked(id: Str, parent: Str, position: Position, at: Instant) -> (Text, Branch) {
  (id, Branch { fork: Fork { parent, record: Record { at, position } } })
}

// The id is the branch, a slash and a name, as in "main/a".
pub fn backup(id: Str, start: Position, end: Position, at: Instant, bytes: Size = 10) -> Backup {
  Backup { id, branch: id.cut('/').0, start, end, finished_at: at, bytes }
}

pub fn ms(count: Int, nanos: Int = 0) -> Instant { Instant(i128(count) * 1_000_000 + nanos) }

pub fn off_by(error_ms: TimeError, exact: Backup) -> Backup { Backup { ..exact, error_ms } }

pub fn inventory_of(
  branches: [(Text, Branch)],
  snapshots: [Backup] = [],
  logs: [Backup] = [],
) -> Inventory {
  Inventory { branches: Map.of_pairs(branches), snapshots, logs }
}

pub fn add_branch(edit inventory: Inventory, entry: (Text, Branch)) {
  inventory.branches[entry.0] = entry.1
}

// At 25, "main" was at 250. It ran on until 40, and was then restored to 25 as "retry".
pub fn forked_inventory() -> Inventory {
  inventory_of(
    [root("main"), forked("retry", "main", 250, at: 25)],
    snapshots: [
      backup("main/early", 90, 100, at: 10, bytes: 1000),
      backup("main/straddling", 240, 260, at: 26, bytes: 500),
    ],
    logs: [
      backup("main/a", 0, 200, at: 20),
      backup("main/b", 200, 300, at: 30),
      backup("main/c", 300, 400, at: 40),
      backup("retry/d", 250, 350, at: 60, bytes: 70),
    ],
  )
}

pub fn history_of(inventory: Inventory, branch: Str) -> History {
  History.of(inventory, lineage.find_cutoffs(inventory.branches, branch))
}

// Finds two records that contradict each other, and names their entries so that one can be mended.
import json
import ./frontier { is_frontier_of, lowest_from }
import ./inventory { Backup, Inventory, Record }
import ./lineage { Cutoffs }
import ./records { Forks, are_kept_forks, bears_on, is_kept }

// `ahead` has the higher position, though it's surely no later than `behind`.
pub data Contradiction { ahead: Record, behind: Record }

// Whether the first record is no further on than the second, unless it may be later.
pub spec fn agree(first: Record, second: Record) -> Bool {
  first.latest() > second.earliest() or first.position <= second.position
}

pub spec fn all_agree(records: [Record]) -> Bool {
  every first in records {
    every second in records { agree(first, second) }
  }
}

// Whether no two records that bear on the history contradict each other.
pub spec fn is_consistent(inventory: Inventory, cutoffs: Cutoffs) -> Bool {
  every first: Record {
    every second: Record {
      if bears_on(inventory, cutoffs, first) and bears_on(inventory, cutoffs, second) {
        agree(first, second)
      }
    }
  }
}

pub fn find(records: [Record], front: [Record]) -> Contradiction? {
  proved require is_frontier_of(front, records)
  claim (result is none) == all_agree(records)
  claim if result is some(found) {
    records.has(found.ahead) and records.has(found.behind) and not agree(found.ahead, found.behind)
  }

  for ahead in records {
    if lowest_from(front, ahead.latest()) is some(behind) and behind.position < ahead.position {
      return Contradiction { ahead, behind }
    }
  }

  none
}

pub fn Contradiction.message(self, inventory: Inventory, cutoffs: Cutoffs, forks: Forks) -> Text {
  proved require are_kept_forks(forks, inventory.branches, cutoffs)
  proved require bears_on(inventory, cutoffs, @ahead), bears_on(inventory, cutoffs, @behind)

  ahead = describe(@ahead, inventory, cutoffs, forks)
  behind = describe(@behind, inventory, cutoffs, forks)
  "the history contradicts itself: it's at position {ahead}, but at {behind}"
}

// Several entries may give one record. Taking the least name keeps the inventory's order out of it.
fn describe(record: Record, inventory: Inventory, cutoffs: Cutoffs, forks: Forks) -> Text {
  proved require are_kept_forks(forks, inventory.branches, cutoffs),
    bears_on(inventory, cutoffs, record)

  name = name_backup("log", inventory.logs, record, cutoffs)
    else name_backup("snapshot", inventory.snapshots, record, cutoffs)
    else name_fork(forks, record)
    else panic("each of a history's records came from an entry")

  error = if record.error_ms == 0 { "" } else { " give or take {record.error_ms} ms" }
  "{record.position} at {record.at.utc()}{error} ({name})"
}

fn name_backup(kind: Str, backups: [Backup], record: Record, cutoffs: Cutoffs) -> Text? {
  claim (result is not none) == any backup in backups {
    backup.record() == record and is_kept(record, backup.branch, cutoffs)
  }

  backups
    .filter(backup => backup.record() == record and is_kept(record, backup.branch, cutoffs))
    .map(backup => "{kind} {json.quote(backup.id)} of branch {json.quote(backup.branch)}")
    .min()
}

fn name_fork(forks: Forks, record: Record) -> Text? {
  claim (result is not none) == any _, fork in forks { fork == record }

  var names = List<Text>()
  for id, fork in forks {
    if fork == record { names.push("the fork of branch {json.quote(id)}") }
  }

  names.min()
}

// Finds two records that contradict each other, and names their entries so that one can be mended.
import json
import ./frontier { is_frontier_of, lowest_from }
import ./inventory { Backup, Inventory, Mark }
import ./lineage { Cutoffs }
import ./records { Forks, are_kept_forks, bears_on, is_kept }

// `ahead` has the higher position, though it's surely no later than `behind`.
pub data Contradiction { ahead: Mark, behind: Mark }

// Whether the first mark is no further on than the second, unless it may be later.
pub spec fn agree(first: Mark, second: Mark) -> Bool {
  first.latest() > second.earliest() or first.position <= second.position
}

pub spec fn all_agree(marks: [Mark]) -> Bool {
  every first in marks {
    every second in marks { agree(first, second) }
  }
}

// Whether no two marks that bear on the history contradict each other.
pub spec fn is_consistent(inventory: Inventory, cutoffs: Cutoffs) -> Bool {
  every first: Mark {
    every second: Mark {
      if bears_on(inventory, cutoffs, first) and bears_on(inventory, cutoffs, second) {
        agree(first, second)
      }
    }
  }
}

pub fn find(marks: [Mark], front: [Mark]) -> Contradiction? {
  proved require is_frontier_of(front, marks)
  claim (result is none) == all_agree(marks)
  claim if result is some(found) {
    marks.has(found.ahead) and marks.has(found.behind) and not agree(found.ahead, found.behind)
  }

  for ahead in marks {
    if lowest_from(front, ahead.latest()) is some(behind) and behind.position < ahead.position {
      return Contradiction { ahead, behind }
    }
  }

  none
}

pub fn Contradiction.message(self, inventory: Inventory, cutoffs: Cutoffs, forks: Forks) -> Text {
  proved require are_kept_forks(forks, inventory.branches, cutoffs)
  proved require bears_on(inventory, cutoffs, @ahead), bears_on(inventory, cutoffs, @behind)

  ahead = describe(@ahead, inventory, cutoffs, forks)
  behind = describe(@behind, inventory, cutoffs, forks)
  "the history contradicts itself: it's at position {ahead}, but at {behind}"
}

// Several entries may give one mark. Taking the least name keeps the inventory's order out of it.
fn describe(mark: Mark, inventory: Inventory, cutoffs: Cutoffs, forks: Forks) -> Text {
  proved require are_kept_forks(forks, inventory.branches, cutoffs),
    bears_on(inventory, cutoffs, mark)

  name = name_backup("log", inventory.logs, mark, cutoffs)
    else name_backup("snapshot", inventory.snapshots, mark, cutoffs)
    else name_fork(forks, mark)
    else panic("each of a history's marks came from an entry")

  error = if mark.error_ms == 0 { "" } else { " give or take {mark.error_ms} ms" }
  "{mark.position} at {mark.at.utc()}{error} ({name})"
}

fn name_backup(kind: Str, backups: [Backup], mark: Mark, cutoffs: Cutoffs) -> Text? {
  claim (result is not none) == any backup in backups {
    backup.mark() == mark and is_kept(mark, backup.branch, cutoffs)
  }

  backups
    .filter(backup => backup.mark() == mark and is_kept(mark, backup.branch, cutoffs))
    .map(backup => "{kind} {json.quote(backup.id)} of branch {json.quote(backup.branch)}")
    .min()
}

fn name_fork(forks: Forks, mark: Mark) -> Text? {
  claim (result is not none) == any _, fork in forks { fork == mark }

  var names = List<Text>()
  for id, fork in forks {
    if fork == mark { names.push("the fork of branch {json.quote(id)}") }
  }

  names.min()
}

// Says which two of the inventory's entries contradict each other, so that one can be mended.
import json
import ./history { bears_on, is_kept }
import ./inventory { Backup, Branch, Inventory, Mark, has_fork_at }
import ./lineage { Cutoffs, is_lineage }
import ./relatives { is_shared_fork }

// `ahead` has the higher position, though it's surely no later than `behind`.
pub data Contradiction { ahead: Mark, behind: Mark }

pub fn Contradiction.message(self, inventory: Inventory, cutoffs: Cutoffs) -> Text {
  proved require is_lineage(cutoffs, inventory.branches)
  proved require bears_on(inventory, cutoffs, @ahead), bears_on(inventory, cutoffs, @behind)

  "the history contradicts itself: it's at position {describe(@ahead, inventory, cutoffs)}, "
    + "but at {describe(@behind, inventory, cutoffs)}"
}

// Several entries may give one mark. Taking the least name keeps the inventory's order out of it.
fn describe(mark: Mark, inventory: Inventory, cutoffs: Cutoffs) -> Text {
  proved require is_lineage(cutoffs, inventory.branches), bears_on(inventory, cutoffs, mark)

  name = name_backup("log", inventory.logs, mark, cutoffs)
    else name_backup("snapshot", inventory.snapshots, mark, cutoffs)
    else name_fork(inventory.branches, mark, cutoffs)
    else panic("each of a history's marks came from an entry")

  error = if mark.error_ms == 0 { "" } else { " give or take {mark.error_ms} ms" }
  "{mark.position} at {mark.at.utc()}{error} ({name})"
}

fn name_backup(kind: Str, backups: [Backup], mark: Mark, cutoffs: Cutoffs) -> Text? {
  claim (result is not none) == any backup in backups {
    backup.mark() == mark and is_kept(mark, backup.branch, cutoffs)
  }

  backups
    .filter(backup => backup.mark() == mark and is_kept(mark, backup.branch, cutoffs))
    .map(backup => "{kind} {json.quote(backup.id)} of branch {json.quote(backup.branch)}")
    .min()
}

fn name_fork(branches: Map<Text, Branch>, mark: Mark, cutoffs: Cutoffs) -> Text? {
  proved require is_lineage(cutoffs, branches)
  claim (result is not none)
    == (is_shared_fork(mark, branches, cutoffs) or any id: Text {
      has_fork_at(branches, id, mark) and is_kept(mark, id, cutoffs)
    })

  pasts = relatives.find_shared_pasts(branches, cutoffs)
  proof relatives.pasts_are_exact(pasts, branches, cutoffs)

  var names = List<Text>()
  for id, branch in branches {
    invariant (names.size > 0) == any done, _ in branches {
      not _rest.has(done)
        and has_fork_at(branches, done, mark)
        and (is_kept(mark, done, cutoffs) or relatives.is_shared(pasts, cutoffs, done, mark.at))
    }

    if branch.fork?.mark == mark
        and (is_kept(mark, id, cutoffs) or relatives.is_shared(pasts, cutoffs, id, mark.at)) {
      names.push("the fork of branch {json.quote(id)}")
    }
  }

  names.min()
}

// Follows a branch back through earlier restores, to find how much of each ancestor it kept.
import json
import ./instant
import ./inventory { Branch, Invalid, Mark }

// For the chosen branch and each of its ancestors, the mark after which its changes were abandoned.
pub type Cutoffs = Map<Text, Mark>

// The chosen branch keeps all of its own changes.
pub const no_cutoff = Mark { at: instant.end_of_time, position: Int.max_value() }

// Whether each entry after the first is the parent of the one before, cut at the earliest fork yet.
spec fn is_ancestry(entries: [MapEntry<Text, Mark>], branches: Map<Text, Branch>) -> Bool {
  every i in 1..entries.size {
    is_parent(entries[i].key, entries[i].value, entries[i - 1], branches)
  }
}

spec fn is_parent(
  id: Str,
  cutoff: Mark,
  child: MapEntry<Text, Mark>,
  branches: Map<Text, Branch>,
) -> Bool {
  branches.get(child.key) is some(branch)
    and branch.fork is some(fork)
    and id == fork.parent
    and cutoff.position == min(child.value.position, fork.mark.position)
    and cutoff.at == min(child.value.at, fork.mark.at)
}

pub fn find_cutoffs(branches: Map<Text, Branch>, chosen: Str) -> Cutoffs {
  // The result runs from the chosen branch, parent by parent, to a branch that has none.
  claim if succeeds {
    entries = result.entry_list()
    entries.size > 0
      and entries[0].key == chosen
      and entries[0].value == no_cutoff
      and is_ancestry(entries, branches)
      and branches.get(entries[entries.size - 1].key) == Branch { fork: none }
  }

  // No ancestor is kept past any restore that lies between it and the chosen branch.
  claim if succeeds {
    entries = result.entry_list()
    every older in 0..entries.size {
      every younger in 0..older {
        branches.get(entries[younger].key) is some(branch)
          and branch.fork is some(fork)
          and entries[older].value.position <= fork.mark.position
      }
    }
  }

  var cutoffs = Map<Text, Mark>(), id = Text(chosen), cutoff = no_cutoff
  loop {
    invariant is_ancestry(cutoffs.entry_list(), branches)
    invariant if cutoffs.size == 0 {
      id == chosen and cutoff == no_cutoff
    } else {
      entries = cutoffs.entry_list()
      entries[0].key == chosen
        and entries[0].value == no_cutoff
        and is_parent(id, cutoff, entries[entries.size - 1], branches)
    }

    branch = branches.get(id) else fail Invalid { message: "there's no branch {json.quote(id)}" }
    if cutoffs.has(id) {
      fail Invalid { message: "branch {json.quote(id)} is its own ancestor" }
    }

    cutoffs[id] = cutoff

    fork = branch.fork else return cutoffs
    id = fork.parent

    // A restore may go back past its parent's own fork, which cuts the older branches shorter too.
    cutoff = Mark {
      at: min(cutoff.at, fork.mark.at),
      position: min(cutoff.position, fork.mark.position),
    }
  }
}

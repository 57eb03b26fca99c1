// Follows a branch back through earlier restores, to find how much of each ancestor it kept.
import json
import ./instant
import ./inventory { Branch, Invalid, Mark }

// For the chosen branch and each of its ancestors, the mark after which its changes were abandoned.
pub type Cutoffs = Map<Text, Mark>

// The chosen branch keeps all of its own changes.
pub const no_cutoff = Mark { at: instant.end_of_time, position: Int.max_value() }

pub fn find_cutoffs(branches: Map<Text, Branch>, chosen: Str) -> Cutoffs {
  var cutoffs = Map<Text, Mark>(), id = Text(chosen), cutoff = no_cutoff
  loop {
    branch = branches.get(id) else fail Invalid { message: "there's no branch {json.quote(id)}" }
    if cutoffs.has(id) {
      fail Invalid { message: "branch {json.quote(id)} is its own ancestor" }
    }

    cutoffs[id] = cutoff

    fork = branch.fork else return cutoffs
    id = fork.parent

    // A restore may go back past its parent's own fork, which cuts the older branches shorter too.
    cutoff = Mark {
      at: min(cutoff.at, fork.mark.at),
      position: min(cutoff.position, fork.mark.position),
    }
  }
}

// Why each record of a history is true of the chosen branch, whichever branch it came from.
part of truth

// A branch never goes backward, so this holds if it was at the position at any time in the range.
spec fn Truth.was_at(self, branch: Str, record: Record) -> Bool {
  @position(branch, record.earliest()) <= record.position <= @position(branch, record.latest())
}

proof fn record_is_true(truth: Truth, past: Past, record: Record) {
  require truth.bears_out(past.inventory)
  claim if past.has_record(record) { truth.was_at(past.chosen, record) }

  spec branches = past.inventory.branches
  prove every id: Text {
    if past.inventory.has_backup_or_own_fork(id, record)
        and (past.has_instant(id, record.latest()) or past.has_position(id, record.position + 1)) {
      truth.was_at(past.chosen, record)
    }
  } by {
    same_until(truth, branches, past.chosen, id, record.latest(), branches.size)
    same_below(truth, branches, past.chosen, id, record.position + 1, branches.size)
  }

  prove every id: Text {
    if has_own_fork(branches, id, record)
        and shares_instant(branches, past.chosen, id, record.at, branches.size) {
      truth.was_at(past.chosen, record)
    }
  } by {
    same_if_shared(truth, branches, past.chosen, id, record.at, branches.size)
  }
}

proof fn records_are_ahead(truth: Truth, past: Past, target: Instant) {
  require truth.bears_out(past.inventory)
  claim every record: Record {
    if past.has_record(record) and record.earliest() >= target {
      truth.position(past.chosen, target) <= record.position
    }
  } by {
    record_is_true(truth, past, record)
  }
}

proof fn snapshots_are_behind(truth: Truth, past: Past, target: Instant) {
  require truth.bears_out(past.inventory)

  spec branches = past.inventory.branches
  claim every snapshot in past.inventory.snapshots {
    if past.can_use(snapshot, target) { snapshot.end <= truth.position(past.chosen, target) }
  } by {
    same_below(truth, branches, past.chosen, snapshot.branch, snapshot.end, branches.size)
  }
}

proof fn same_until(
  truth: Truth,
  branches: Map<Text, Branch>,
  heir: Str,
  id: Str,
  until: Time,
  max_generations: Int,
) {
  require truth.has_forks(branches)
  claim if inherits_instant(branches, heir, id, until, max_generations) {
    every at: Time {
      if at <= until { truth.position(heir, at) == truth.position(id, at) }
    }
  }

  if max_generations > 0 and branches.get(heir)?.fork is some(fork) {
    same_until(truth, branches, fork.parent, id, until, max_generations - 1)
  }
}

// An ancestor that was below a fork's position hadn't come to the fork's instant yet.
proof fn same_below(
  truth: Truth,
  branches: Map<Text, Branch>,
  heir: Str,
  id: Str,
  position: Int,
  max_generations: Int,
) {
  require truth.has_forks(branches)
  claim every at: Time {
    if inherits_position(branches, heir, id, position, max_generations) {
      min(truth.position(heir, at), position) == min(truth.position(id, at), position)
    }
  } by {
    if max_generations > 0 and branches.get(heir)?.fork is some(fork) {
      same_below(truth, branches, fork.parent, id, position, max_generations - 1)
    }
  }
}

proof fn same_if_shared(
  truth: Truth,
  branches: Map<Text, Branch>,
  chosen: Str,
  id: Str,
  at: Time,
  max_generations: Int,
) {
  require truth.has_forks(branches)
  claim if shares_instant(branches, chosen, id, at, max_generations) {
    truth.position(chosen, at) == truth.position(id, at)
  }

  same_until(truth, branches, chosen, id, at, branches.size)
  if max_generations > 0 and branches.get(id)?.fork is some(fork) {
    same_if_shared(truth, branches, chosen, fork.parent, at, max_generations - 1)
  }
}

proof fn backup_or_descendant_fork_is_true(
  truth: Truth,
  inventory: Inventory,
  branch: Str,
  record: Record,
) {
  require truth.bears_out(inventory)
  claim if inventory.has_backup_or_descendant_fork(branch, record) { truth.was_at(branch, record) }

  spec branches = inventory.branches
  prove every heir: Text {
    if inherits_instant(branches, heir, branch, record.at, branches.size) {
      truth.position(heir, record.at) == truth.position(branch, record.at)
    }
  } by {
    same_until(truth, branches, heir, branch, record.at, branches.size)
  }
}

proof fn inherits_lower(
  branches: Map<Text, Branch>,
  heir: Str,
  id: Str,
  lower: Int,
  position: Int,
  max_generations: Int,
) {
  claim if lower <= position and inherits_position(branches, heir, id, position, max_generations) {
    inherits_position(branches, heir, id, lower, max_generations)
  }

  if max_generations > 0 and branches.get(heir)?.fork is some(fork) {
    inherits_lower(branches, fork.parent, id, lower, position, max_generations - 1)
  }
}

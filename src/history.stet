// The part of an inventory that belongs to one branch's history, with nothing that was abandoned.
part proofs/history

import json { Json }
import ./contradiction { Contradiction }
import ./divergence { has_diverged, was_past_cutoff }
import ./instant { Instant }
import ./inventory {
  Backup, Branch, ByteCount, Invalid, Inventory, Mark, Position, has_backup_at, has_fork_at,
}
import ./lineage { Cutoffs, is_lineage }
import ./relatives { is_shared_fork }

// Some of one log's changes. Using any of them means reading all of the log's bytes.
pub data Span is Json { id: Text, branch: Text, start: Position, end: Position, bytes: ByteCount }

// The lists are sorted on keys that never tie, so the inventory's own order can't affect a plan.
pub type History {
  pub readonly snapshots: List<Backup>,  // by when they finished
  pub readonly spans: List<Span>,        // by their starts
  pub readonly marks: List<Mark>,        // by time, and so by position too
}
  claim are_by_finish(@snapshots)
  claim every i in 1..@spans.size { @spans[i - 1].start <= @spans[i].start }
  claim every span in @spans { span.start < span.end }
  claim are_in_order(@marks)
  claim every snapshot in @snapshots { has_reached(@marks, snapshot.end, snapshot.finished_at) }

pub spec fn are_by_finish(snapshots: [Backup]) -> Bool {
  every i in 0..snapshots.size {
    every j in i..snapshots.size { snapshots[i].finished_at <= snapshots[j].finished_at }
  }
}

// Whether the marks are in order of time, never go backward, and have one position for an instant.
pub spec fn are_in_order(marks: [Mark]) -> Bool {
  every i in 0..marks.size {
    every j in i..marks.size {
      marks[i].at <= marks[j].at and agree(marks[i], marks[j]) and agree(marks[j], marks[i])
    }
  }
}

// Whether the first mark is no further on than the second, unless it's later.
pub spec fn agree(first: Mark, second: Mark) -> Bool {
  first.at > second.at or first.position <= second.position
}

// Whether the marks show that the database had come at least as far as the position by the instant.
pub spec fn has_reached(marks: [Mark], position: Int, at: Instant) -> Bool {
  any mark in marks { mark.at <= at and mark.position >= position }
}

// Whether none of the branch's changes before this position was abandoned.
pub spec fn keeps(cutoffs: Cutoffs, branch: Str, position: Int) -> Bool {
  cutoffs.get(branch) is some(cutoff) and position <= cutoff.position
}

pub spec fn keeps_instant(cutoffs: Cutoffs, branch: Str, at: Instant) -> Bool {
  cutoffs.get(branch) is some(cutoff) and at <= cutoff.at
}

// Whether the span is all that's kept of the log.
pub spec fn is_kept_part(span: Span, log: Backup, cutoffs: Cutoffs) -> Bool {
  span.id == log.id
    and span.branch == log.branch
    and span.bytes == log.bytes
    and span.start == log.start
    and cutoffs.get(log.branch) is some(cutoff)
    and span.end == min(log.end, cutoff.position)
}

pub spec fn is_kept_snapshot(snapshot: Backup, inventory: Inventory, cutoffs: Cutoffs) -> Bool {
  keeps(cutoffs, snapshot.branch, snapshot.end)
    and not was_past_cutoff(inventory, cutoffs, snapshot.branch, snapshot.earliest())
}

// Whether these are all of the snapshots that were kept, and none that was abandoned.
pub spec fn are_kept_snapshots(
  snapshots: [Backup],
  inventory: Inventory,
  cutoffs: Cutoffs,
) -> Bool {
  (every snapshot in snapshots {
    inventory.snapshots.has(snapshot) and is_kept_snapshot(snapshot, inventory, cutoffs)
  })
    and every snapshot in inventory.snapshots {
      if is_kept_snapshot(snapshot, inventory, cutoffs) { snapshots.has(snapshot) }
    }
}

// Whether these are all of the logged changes that were kept, and none that was abandoned.
pub spec fn are_kept_spans(spans: [Span], inventory: Inventory, cutoffs: Cutoffs) -> Bool {
  (every span in spans {
    any log in inventory.logs { is_kept_part(span, log, cutoffs) }
  })
    and every log in inventory.logs {
      if log.start < log.end and keeps(cutoffs, log.branch, log.start + 1) {
        any span in spans { is_kept_part(span, log, cutoffs) }
      }
    }
}

// Whether these are all of the shared forks and the marks from before the cutoffs' instants, and
// none is past a cutoff in time or in position.
pub spec fn are_kept_marks(marks: [Mark], inventory: Inventory, cutoffs: Cutoffs) -> Bool {
  (every mark in marks {
    is_shared_fork(mark, inventory.branches, cutoffs) or any branch: Text {
      inventory.records(branch, mark)
        and keeps_instant(cutoffs, branch, mark.at)
        and keeps(cutoffs, branch, mark.position)
    }
  })
    and (every mark: Mark {
      if is_shared_fork(mark, inventory.branches, cutoffs) { marks.has(mark) }
    })
    and every branch: Text {
      every mark: Mark {
        if inventory.records(branch, mark) and keeps_instant(cutoffs, branch, mark.at) {
          marks.has(mark)
        }
      }
    }
}

// Whether the mark is a shared fork, or is before its branch's cutoff by either its instant or its
// next change.
pub spec fn bears_on(inventory: Inventory, cutoffs: Cutoffs, mark: Mark) -> Bool {
  is_shared_fork(mark, inventory.branches, cutoffs) or any branch: Text {
    inventory.records(branch, mark)
      and (keeps_instant(cutoffs, branch, mark.at) or keeps(cutoffs, branch, mark.position + 1))
  }
}

// Whether no two marks that bear on the history contradict each other.
pub spec fn is_consistent(inventory: Inventory, cutoffs: Cutoffs) -> Bool {
  every first: Mark {
    every second: Mark {
      if bears_on(inventory, cutoffs, first) and bears_on(inventory, cutoffs, second) {
        agree(first, second)
      }
    }
  }
}

pub fn History.of(inventory: Inventory, cutoffs: Cutoffs) -> History {
  proved require is_lineage(cutoffs, inventory.branches)
  claim succeeds == is_consistent(inventory, cutoffs)
  claim if succeeds {
    are_kept_snapshots(result.snapshots, inventory, cutoffs)
      and are_kept_spans(result.spans, inventory, cutoffs)
      and are_kept_marks(result.marks, inventory, cutoffs)
  }

  claim if succeeds {
    result.spans.sum(span => span.bytes) <= inventory.logs.sum(log => log.bytes)
  }

  snapshots = kept_snapshots(inventory, cutoffs)
  spans = kept_spans(inventory, cutoffs)
  marks = kept_marks(inventory, cutoffs)
  proof nothing_abandoned_is_marked(marks, inventory, cutoffs)
  prove every snapshot in snapshots { has_reached(marks, snapshot.end, snapshot.finished_at) } by {
    snapshot_is_reached(snapshot, marks, inventory, cutoffs)
  }

  History { snapshots, spans, marks }
}

fn kept_snapshots(inventory: Inventory, cutoffs: Cutoffs) -> List<Backup> {
  claim are_kept_snapshots(result, inventory, cutoffs) and are_by_finish(result)

  // One that surely finished after an abandoned change may hold it, whatever its listed end.
  divergences = divergence.find(inventory, cutoffs)
  var snapshots = inventory.snapshots.filter(snapshot => {
    is_whole_kept(snapshot, cutoffs)
      and not has_diverged(divergences, snapshot.branch, snapshot.earliest())
  })

  snapshots.sort_by(snapshot => (snapshot.finished_at, snapshot.branch[..], snapshot.id[..]))
  snapshots
}

fn kept_spans(inventory: Inventory, cutoffs: Cutoffs) -> List<Span> {
  claim are_kept_spans(result, inventory, cutoffs)
  claim every i in 1..result.size { result[i - 1].start <= result[i].start }
  claim every span in result { span.start < span.end }
  claim result.sum(span => span.bytes) <= inventory.logs.sum(log => log.bytes)

  var spans = inventory.logs.filter_map(log => kept_span(log, cutoffs))
  spans.sort_by(span => (span.start, span.branch[..], span.id[..]))
  spans
}

// A snapshot can't be cut short as a log can, so one that runs past a fork is of no use.
fn is_whole_kept(snapshot: Backup, cutoffs: Cutoffs) -> Bool {
  cutoffs.get(snapshot.branch) is some(cutoff) and snapshot.end <= cutoff.position
}

fn kept_span(log: Backup, cutoffs: Cutoffs) -> Span? {
  cutoff = try cutoffs.get(log.branch)
  end = min(log.end, cutoff.position)
  if end <= log.start { return none }
  Span { id: log.id, branch: log.branch, start: log.start, end, bytes: log.bytes }
}

// An ancestor that sat idle at the fork's position says nothing of what its child did meanwhile, so
// that mark is dropped too. One that's past the fork only in time or only in position contradicts
// the fork, and is kept so that it's reported.
pub fn is_kept(mark: Mark, branch: Str, cutoffs: Cutoffs) -> Bool {
  cutoffs.get(branch) is some(cutoff) and (mark.at <= cutoff.at or mark.position < cutoff.position)
}

fn kept_marks(inventory: Inventory, cutoffs: Cutoffs) -> List<Mark> {
  proved require is_lineage(cutoffs, inventory.branches)
  claim succeeds == is_consistent(inventory, cutoffs)
  claim if succeeds {
    are_in_order(result) and are_gathered(result, inventory, cutoffs)
  }

  var marks = gather_marks(inventory, cutoffs)
  marks.sort_by(mark => (mark.at, mark.position))
  prove are_gathered(marks, inventory, cutoffs)
  check_marks(marks) catch found { fail Invalid { message: found.message(inventory, cutoffs) } }
  marks
}

fn check_marks(marks: [Mark]) {
  proved require every i in 1..marks.size { marks[i - 1].at <= marks[i].at }
  claim if succeeds { are_in_order(marks) }
  claim if fails {
    any i in 1..marks.size {
      not agree(marks[i - 1], marks[i]) or not agree(marks[i], marks[i - 1])
    }
  }

  for i in 1..marks.size { check_agreement(marks[i - 1], marks[i]) }
}

fn gather_marks(inventory: Inventory, cutoffs: Cutoffs) -> List<Mark> {
  proved require is_lineage(cutoffs, inventory.branches)
  claim are_gathered(result, inventory, cutoffs)

  var marks = fork_marks(inventory.branches, cutoffs)
  marks.append(relatives.shared_forks(inventory.branches, cutoffs))
  marks.append(backup_marks(inventory.snapshots, cutoffs))
  marks.append(backup_marks(inventory.logs, cutoffs))
  marks
}

fn fork_marks(branches: Map<Text, Branch>, cutoffs: Cutoffs) -> List<Mark> {
  claim every mark in result {
    any id, _ in branches {
      has_fork_at(branches, id, mark) and is_kept(mark, id, cutoffs)
    }
  }

  claim every id, branch in branches {
    if branch.fork is some(fork) and is_kept(fork.mark, id, cutoffs) { result.has(fork.mark) }
  }

  var marks = List<Mark>()
  for id, branch in branches {
    if branch.fork is some(fork) and is_kept(fork.mark, id, cutoffs) { marks.push(fork.mark) }
  }

  marks
}

fn backup_marks(backups: [Backup], cutoffs: Cutoffs) -> List<Mark> {
  claim every mark in result {
    any backup in backups {
      has_backup_at(backups, backup.branch, mark) and is_kept(mark, backup.branch, cutoffs)
    }
  }

  claim every backup in backups {
    if is_kept(backup.mark(), backup.branch, cutoffs) { result.has(backup.mark()) }
  }

  backups.filter_map(backup => {
    if is_kept(backup.mark(), backup.branch, cutoffs) { backup.mark() } else { none }
  })
}

// A database never goes backward, and is at just one position at any instant.
fn check_agreement(first: Mark, next: Mark) {
  if next.position < first.position { fail Contradiction { ahead: first, behind: next } }
  if next.at == first.at and next.position > first.position {
    fail Contradiction { ahead: next, behind: first }
  }
}

// Returns the first position that's known to come after every change made by the target. There's
// none if the inventory stops before the target.
pub fn History.position_covering(self, target: Instant) -> Position? {
  claim if result is some(position) {
    any mark in @marks { mark.at >= target and mark.position == position }
  }

  claim every mark in @marks {
    if mark.at >= target { result is some(position) and position <= mark.position }
  }

  @marks.get(@marks.partition_point(mark => mark.at < target))?.position
}

// Returns the last instant for which the changes before this position are known to be enough.
pub fn History.last_instant_covered(self, position: Position) -> Instant? {
  claim every at: Instant {
    (result is some(last) and at <= last)
      == (@position_covering(at) is some(goal) and goal <= position)
  }

  @marks.get(@marks.partition_point(mark => mark.position <= position) - 1)?.at
}

// The part of an inventory that belongs to one branch's history, with nothing that was abandoned.
import json { Json }
import ./instant { Instant }
import ./inventory { Backup, ByteCount, Invalid, Inventory, Mark, Position }
import ./lineage { Cutoffs }

// Some of one log's changes. Using any of them means reading all of the log's bytes.
pub data Span is Json { id: Text, branch: Text, start: Position, end: Position, bytes: ByteCount }

// The lists are sorted on keys that never tie, so the inventory's own order can't affect a plan.
pub type History {
  pub readonly snapshots: List<Backup>,  // by when they finished
  pub readonly spans: List<Span>,        // by their starts
  pub readonly marks: List<Mark>,        // by time, and so by position too
}
  claim every i in 1..@spans.size { @spans[i - 1].start <= @spans[i].start }
  claim every i in 1..@marks.size {
    @marks[i - 1].at <= @marks[i].at and @marks[i - 1].position <= @marks[i].position
  }

// Whether none of the branch's changes before this position was abandoned.
pub spec fn keeps(cutoffs: Cutoffs, branch: Str, position: Int) -> Bool {
  cutoffs.get(branch) is some(cutoff) and position <= cutoff.position
}

// Whether the span is all that's kept of the log.
pub spec fn is_kept_part(span: Span, log: Backup, cutoffs: Cutoffs) -> Bool {
  span.id == log.id
    and span.branch == log.branch
    and span.bytes == log.bytes
    and span.start == log.start
    and cutoffs.get(log.branch) is some(cutoff)
    and span.end == min(log.end, cutoff.position)
}

pub fn History.of(inventory: Inventory, cutoffs: Cutoffs) -> History {
  // It has nothing that was abandoned.
  claim if succeeds {
    every snapshot in result.snapshots {
      inventory.snapshots.has(snapshot) and keeps(cutoffs, snapshot.branch, snapshot.end)
    }
  }

  claim if succeeds {
    every span in result.spans {
      any log in inventory.logs { is_kept_part(span, log, cutoffs) }
    }
  }

  // It has everything else.
  claim if succeeds {
    every snapshot in inventory.snapshots {
      if keeps(cutoffs, snapshot.branch, snapshot.end) { result.snapshots.has(snapshot) }
    }
  }

  claim if succeeds {
    every log in inventory.logs {
      if log.start < log.end and keeps(cutoffs, log.branch, log.start + 1) {
        any span in result.spans { is_kept_part(span, log, cutoffs) }
      }
    }
  }

  var snapshots = inventory.snapshots.filter(snapshot => is_whole_kept(snapshot, cutoffs))
  snapshots.sort_by(snapshot => (snapshot.finished_at, snapshot.branch[..], snapshot.id[..]))

  var spans = inventory.logs.filter_map(log => kept_span(log, cutoffs))
  spans.sort_by(span => (span.start, span.branch[..], span.id[..]))

  History { snapshots, spans, marks: kept_marks(inventory, cutoffs) }
}

// A snapshot can't be cut short as a log can, so one that runs past a fork is of no use.
fn is_whole_kept(snapshot: Backup, cutoffs: Cutoffs) -> Bool {
  cutoffs.get(snapshot.branch) is some(cutoff) and snapshot.end <= cutoff.position
}

fn kept_span(log: Backup, cutoffs: Cutoffs) -> Span? {
  cutoff = try cutoffs.get(log.branch)
  end = min(log.end, cutoff.position)
  if end <= log.start { return none }
  Span { id: log.id, branch: log.branch, start: log.start, end, bytes: log.bytes }
}

// An ancestor that sat idle at the fork's position says nothing of what its child did meanwhile, so
// that mark is dropped too. One that's past the fork only in time or only in position contradicts
// the fork, and is kept so that it's reported.
fn is_kept(mark: Mark, branch: Str, cutoffs: Cutoffs) -> Bool {
  cutoffs.get(branch) is some(cutoff) and (mark.at <= cutoff.at or mark.position < cutoff.position)
}

fn kept_marks(inventory: Inventory, cutoffs: Cutoffs) -> List<Mark> {
  var marks = List<Mark>()
  for id, branch in inventory.branches {
    if branch.fork is some(fork) and is_kept(fork.mark, id, cutoffs) { marks.push(fork.mark) }
  }

  marks.append(backup_marks(inventory.snapshots, cutoffs))
  marks.append(backup_marks(inventory.logs, cutoffs))
  marks.sort_by(mark => (mark.at, mark.position))
  for i in 1..marks.size { check_agreement(marks[i - 1], marks[i]) }
  marks
}

fn backup_marks(backups: [Backup], cutoffs: Cutoffs) -> List<Mark> {
  backups.filter_map(backup => {
    if is_kept(backup.mark(), backup.branch, cutoffs) { backup.mark() } else { none }
  })
}

// A database never goes backward, and is at just one position at any instant.
fn check_agreement(first: Mark, next: Mark) {
  if next.position < first.position or (next.at == first.at and next.position != first.position) {
    fail Invalid {
      message: "the history contradicts itself: it's at position {first.position} at "
        + "{first.at.utc()}, but at {next.position} at {next.at.utc()}",
    }
  }
}

// Returns the first position that's known to come after every change made by the target. There's
// none if the inventory stops before the target.
pub fn History.position_covering(self, target: Instant) -> Position? {
  claim if result is some(position) {
    any mark in @marks { mark.at >= target and mark.position == position }
  }

  claim every mark in @marks {
    if mark.at >= target { result is some(position) and position <= mark.position }
  }

  @marks.get(@marks.partition_point(mark => mark.at < target))?.position
}

// Returns the last instant for which the changes before this position are known to be enough.
pub fn History.last_instant_covered(self, position: Position) -> Instant? {
  @marks.get(@marks.partition_point(mark => mark.position <= position) - 1)?.at
}

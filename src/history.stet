// The part of an inventory that belongs to one branch's history, with nothing that was abandoned.
import json { Json }
import ./instant { Instant }
import ./inventory { Backup, ByteCount, Invalid, Inventory, Mark, Position }
import ./lineage { Cutoffs }

// Some of one log's changes. Using any of them means reading all of the log's bytes.
pub data Span is Json { id: Text, branch: Text, start: Position, end: Position, bytes: ByteCount }

// The lists are sorted on keys that never tie, so the inventory's own order can't affect a plan.
pub type History {
  pub readonly snapshots: List<Backup>,  // by when they finished
  pub readonly spans: List<Span>,        // by their starts
  marks: List<Mark>,                     // by time, and so by position too
}

pub fn History.of(inventory: Inventory, cutoffs: Cutoffs) -> History {
  var snapshots = inventory.snapshots.filter(snapshot => is_whole_kept(snapshot, cutoffs))
  snapshots.sort_by(snapshot => (snapshot.finished_at, snapshot.branch[..], snapshot.id[..]))

  var spans = inventory.logs.filter_map(log => kept_span(log, cutoffs))
  spans.sort_by(span => (span.start, span.branch[..], span.id[..]))

  History { snapshots, spans, marks: kept_marks(inventory, cutoffs) }
}

// A snapshot can't be cut short as a log can, so one that runs past a fork is of no use.
fn is_whole_kept(snapshot: Backup, cutoffs: Cutoffs) -> Bool {
  cutoffs.get(snapshot.branch) is some(cutoff) and snapshot.end <= cutoff.position
}

fn kept_span(log: Backup, cutoffs: Cutoffs) -> Span? {
  cutoff = try cutoffs.get(log.branch)
  end = min(log.end, cutoff.position)
  if end <= log.start { return none }
  Span { id: log.id, branch: log.branch, start: log.start, end, bytes: log.bytes }
}

// An ancestor that sat idle at the fork's position says nothing of what its child did meanwhile, so
// that mark is dropped too. One that's past the fork only in time or only in position contradicts
// the fork, and is kept so that it's reported.
fn is_kept(mark: Mark, branch: Str, cutoffs: Cutoffs) -> Bool {
  cutoffs.get(branch) is some(cutoff) and (mark.at <= cutoff.at or mark.position < cutoff.position)
}

fn kept_marks(inventory: Inventory, cutoffs: Cutoffs) -> List<Mark> {
  var marks = List<Mark>()
  for id, branch in inventory.branches {
    if branch.fork is some(fork) and is_kept(fork.mark, id, cutoffs) { marks.push(fork.mark) }
  }

  marks.append(backup_marks(inventory.snapshots, cutoffs))
  marks.append(backup_marks(inventory.logs, cutoffs))
  marks.sort_by(mark => (mark.at, mark.position))
  for i in 1..marks.size { check_agreement(marks[i - 1], marks[i]) }
  marks
}

fn backup_marks(backups: [Backup], cutoffs: Cutoffs) -> List<Mark> {
  backups.filter_map(backup => {
    if is_kept(backup.mark(), backup.branch, cutoffs) { backup.mark() } else { none }
  })
}

// A database never goes backward, and is at just one position at any instant.
fn check_agreement(first: Mark, next: Mark) {
  if next.position < first.position or (next.at == first.at and next.position != first.position) {
    fail Invalid {
      message: "the history contradicts itself: it's at position {first.position} at "
        + "{first.at.utc()}, but at {next.position} at {next.at.utc()}",
    }
  }
}

// Returns the first position that's known to come after every change made by the target. There's
// none if the inventory stops before the target.
pub fn History.position_covering(self, target: Instant) -> Position? {
  @marks.get(@marks.partition_point(mark => mark.at < target))?.position
}

// Returns the last instant for which the changes before this position are known to be enough.
pub fn History.last_instant_covered(self, position: Position) -> Instant? {
  @marks.get(@marks.partition_point(mark => mark.position <= position) - 1)?.at
}

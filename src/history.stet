// The part of an inventory that belongs to one branch's history, with nothing that was abandoned.
part proofs/history

import json { Json }
import ./contradiction { all_agree, is_consistent }
import ./divergence { forks_agree, has_diverged, was_past_cutoff }
import ./frontier { find_frontier, is_frontier_of, last_time_within, lowest_from }
import ./instant { Instant, Time }
import ./inventory { Backup, ByteCount, Invalid, Inventory, Position, Record }
import ./lineage { Cutoffs, is_lineage, keeps_instant, keeps_position }
import ./records { are_gathered, kept_forks, kept_records }
import ./relatives { SharedPasts, are_shared_pasts, find_shared_pasts, is_shared_fork }

// Some of one log's changes. Using any of them means reading all of the log's bytes.
pub data Span is Json { id: Text, branch: Text, start: Position, end: Position, bytes: ByteCount }

// The lists are sorted on keys that never tie, so the inventory's own order can't affect a plan.
pub type History {
  pub readonly snapshots: List<Backup>,  // by their listed times
  pub readonly spans: List<Span>,        // by their starts
  pub readonly records: ProofOnly<List<Record>>,
  frontier: List<Record>,
}
  claim are_by_finish(@snapshots)
  claim every i in 1..@spans.size { @spans[i - 1].start <= @spans[i].start }
  claim every span in @spans { span.start < span.end }
  claim all_agree(@records), is_frontier_of(@frontier, @records)
  claim every snapshot in @snapshots { has_reached(@records, snapshot.end, snapshot.latest()) }

pub spec fn are_by_finish(snapshots: [Backup]) -> Bool {
  every i in 0..snapshots.size {
    every j in i..snapshots.size { snapshots[i].finished_at <= snapshots[j].finished_at }
  }
}

// Whether the records show that the database had come at least as far as the position by the
// instant.
pub spec fn has_reached(records: [Record], position: Int, at: Time) -> Bool {
  any record in records { record.latest() <= at and record.position >= position }
}

// Whether the span is all that's kept of the log.
pub spec fn is_kept_part(span: Span, log: Backup, cutoffs: Cutoffs) -> Bool {
  span.id == log.id
    and span.branch == log.branch
    and span.bytes == log.bytes
    and span.start == log.start
    and cutoffs.get(log.branch) is some(cutoff)
    and span.end == min(log.end, cutoff.position)
}

pub spec fn is_kept_snapshot(snapshot: Backup, inventory: Inventory, cutoffs: Cutoffs) -> Bool {
  keeps_position(cutoffs, snapshot.branch, snapshot.end)
    and not was_past_cutoff(inventory, cutoffs, snapshot.branch, snapshot.earliest())
}

// Whether these are all of the snapshots that were kept, and none that was abandoned.
pub spec fn are_kept_snapshots(
  snapshots: [Backup],
  inventory: Inventory,
  cutoffs: Cutoffs,
) -> Bool {
  (every snapshot in snapshots {
    inventory.snapshots.has(snapshot) and is_kept_snapshot(snapshot, inventory, cutoffs)
  })
    and every snapshot in inventory.snapshots {
      if is_kept_snapshot(snapshot, inventory, cutoffs) { snapshots.has(snapshot) }
    }
}

// Whether these are all of the logged changes that were kept, and none that was abandoned.
pub spec fn are_kept_spans(spans: [Span], inventory: Inventory, cutoffs: Cutoffs) -> Bool {
  (every span in spans {
    any log in inventory.logs { is_kept_part(span, log, cutoffs) }
  })
    and every log in inventory.logs {
      if log.start < log.end and keeps_position(cutoffs, log.branch, log.start + 1) {
        any span in spans { is_kept_part(span, log, cutoffs) }
      }
    }
}

// Whether these are just the records that bear on the history, and none is past a cutoff in
// position, or surely past it in time.
pub spec fn are_kept_records(records: [Record], inventory: Inventory, cutoffs: Cutoffs) -> Bool {
  are_gathered(records, inventory, cutoffs) and every record in records {
    is_shared_fork(record, inventory.branches, cutoffs) or any branch: Text {
      inventory.has_backup_or_own_fork(branch, record)
        and keeps_instant(cutoffs, branch, record.earliest())
        and keeps_position(cutoffs, branch, record.position)
    }
  }
}

pub fn History.of(inventory: Inventory, cutoffs: Cutoffs) -> History {
  proved require is_lineage(cutoffs, inventory.branches)
  claim succeeds == is_consistent(inventory, cutoffs)
  claim if succeeds {
    are_kept_snapshots(result.snapshots, inventory, cutoffs)
      and are_kept_spans(result.spans, inventory, cutoffs)
      and are_kept_records(result.records, inventory, cutoffs)
  }

  claim if succeeds {
    result.spans.sum(span => span.bytes) <= inventory.logs.sum(log => log.bytes)
  }

  spans = kept_spans(inventory, cutoffs)
  pasts = find_shared_pasts(inventory.branches, cutoffs)
  forks = kept_forks(inventory.branches, cutoffs, pasts)
  records = kept_records(inventory, cutoffs, forks)
  front = find_frontier(records)
  if contradiction.find(records, front) is some(found) {
    fail Invalid { message: found.message(inventory, cutoffs, forks) }
  }

  proof kept_forks_agree(records, inventory, cutoffs)
  snapshots = kept_snapshots(inventory, cutoffs, pasts)

  proof nothing_abandoned_is_recorded(records, inventory, cutoffs)
  prove every snapshot in snapshots { has_reached(records, snapshot.end, snapshot.latest()) } by {
    snapshot_is_reached(snapshot, records, inventory, cutoffs)
  }

  History { snapshots, spans, records: proof_only(records), frontier: front }
}

fn kept_snapshots(inventory: Inventory, cutoffs: Cutoffs, pasts: SharedPasts) -> List<Backup> {
  proved require is_lineage(cutoffs, inventory.branches), forks_agree(inventory.branches, cutoffs)
  proved require are_shared_pasts(pasts, inventory.branches, cutoffs)
  claim are_kept_snapshots(result, inventory, cutoffs) and are_by_finish(result)

  // One that surely finished after an abandoned change may hold it, whatever its listed end.
  divergences = divergence.find(inventory, cutoffs, pasts)
  var snapshots = inventory.snapshots.filter(snapshot => {
    is_whole_kept(snapshot, cutoffs)
      and not has_diverged(divergences, snapshot.branch, snapshot.earliest())
  })

  snapshots.sort_by(snapshot => (snapshot.finished_at, snapshot.branch[..], snapshot.id[..]))
  snapshots
}

fn kept_spans(inventory: Inventory, cutoffs: Cutoffs) -> List<Span> {
  claim are_kept_spans(result, inventory, cutoffs)
  claim every i in 1..result.size { result[i - 1].start <= result[i].start }
  claim every span in result { span.start < span.end }
  claim result.sum(span => span.bytes) <= inventory.logs.sum(log => log.bytes)

  var spans = inventory.logs.filter_map(log => kept_span(log, cutoffs))
  spans.sort_by(span => (span.start, span.branch[..], span.id[..]))
  spans
}

// A snapshot can't be cut short as a log can, so one that runs past a fork is of no use.
fn is_whole_kept(snapshot: Backup, cutoffs: Cutoffs) -> Bool {
  cutoffs.get(snapshot.branch) is some(cutoff) and snapshot.end <= cutoff.position
}

fn kept_span(log: Backup, cutoffs: Cutoffs) -> Span? {
  cutoff = try cutoffs.get(log.branch)
  end = min(log.end, cutoff.position)
  if end <= log.start { return none }
  Span { id: log.id, branch: log.branch, start: log.start, end, bytes: log.bytes }
}

// Returns the first position that's known to come after every change made by the target. There's
// none if the inventory stops before the target.
pub fn History.position_covering(self, target: Instant) -> Position? {
  claim if result is some(position) {
    any record in @records { record.earliest() >= target and record.position == position }
  }

  claim every record in @records {
    if record.earliest() >= target { result is some(position) and position <= record.position }
  }

  lowest_from(@frontier, target)?.position
}

// Returns the last instant for which the changes before this position are known to be enough.
pub fn History.last_instant_covered(self, position: Position) -> Time? {
  claim every at: Instant {
    (result is some(last) and at <= last)
      == (@position_covering(at) is some(goal) and goal <= position)
  }

  last_time_within(@frontier, position)
}

// Answers a request, from the inventory and the chosen branch to a plan or the nearest instants.
part proofs/restore

import ./contradiction
import ./history { History, Span }
import ./instant { Instant, Precision, Time }
import ./inventory { Backup, Inventory, Position, Record }
import ./lineage { Cutoffs }
import ./nearest { Nearest, are_nearest }
import ./plan { Obstacle, Plan, is_no_worse }
import ./routes { bytes_read, end_of }
import ./rules { Past }

pub type Decision = planned(Plan) | unrecoverable(Obstacle, Nearest)

// The precision is that of the instants to offer. The target is always taken as it is.
pub fn decide(
  inventory: Inventory,
  branch: Str,
  target: Instant,
  precision: Precision = :nanoseconds,
) -> Decision {
  spec past = Past { inventory, chosen: branch }
  proved require inventory.can_be_totaled()
  claim never panics
  claim terminates
  claim succeeds == past.makes_sense()

  // Rules 1 to 3.
  claim if succeeds and result is :planned(found) {
    past.is_restore(found.snapshot, found.steps, target)
      and found.bytes == found.snapshot.bytes + bytes_read(found.steps)
  }

  // The replay never stops short of a change that the branch is known to have made by the target.
  // Nor does the snapshot, which can't be undone, hold one that's known to have come after it.
  claim if succeeds and result is :planned(found) {
    every record: Record {
      if past.has_record(record) {
        (record.latest() > target or record.position <= end_of(found.steps, found.snapshot.start))
          and (record.earliest() < target or found.snapshot.end <= record.position)
      }
    }
  }

  // Rule 5.
  claim if succeeds { (result is :planned(_)) == past.can_restore(target) }
  claim if succeeds {
    every snapshot in inventory.snapshots {
      every steps: List<Span> {
        if past.is_restore(snapshot, steps, target) {
          result is :planned(found)
            and is_no_worse(
              found.snapshot,
              found.bytes,
              snapshot,
              snapshot.bytes + bytes_read(steps),
            )
        }
      }
    }
  }

  // Rule 6, and the offers of rule 8.
  claim if succeeds and result is :unrecoverable(_, instants) {
    are_nearest(instants, target, at => precision.allows(at) and past.can_restore(at))
  }

  // A refusal gives the first reason that applies.
  claim if succeeds and result is :unrecoverable(obstacle, _) {
    obstacle
      == if not any snapshot in inventory.snapshots { past.can_use(snapshot, target) } {
        Obstacle.no_snapshot
      } else if not any record: Record { past.has_record(record) and record.earliest() >= target } {
        Obstacle.not_archived
      } else {
        Obstacle.log_gap
      }
  }

  cutoffs = lineage.find_cutoffs(inventory.branches, branch)
  proof same_contradictions(past, cutoffs)
  history = History.of(inventory, cutoffs)
  proof {
    same_records(history, past, cutoffs)
    same_recoverable(history, past, cutoffs)
  }

  match plan.find(history, target) {
    :planned(found) => :planned(found)
    :blocked(obstacle) => :unrecoverable(obstacle, nearest.find(history, target, precision))
  }
}

// Someone who asks again for an instant that they were offered gets a plan, at either precision.
pub proof fn an_offer_is_kept(
  inventory: Inventory,
  branch: Str,
  target: Instant,
  offer: Instant,
  precision: Precision,
  next_precision: Precision,
) {
  require inventory.can_be_totaled()
  claim if decide(inventory, branch, target, precision) returns :unrecoverable(_, instants)
      and (instants.before == offer or instants.after == offer) {
    decide(inventory, branch, offer, next_precision) is :planned(_)
  }
}

// A whole second has no fraction, and is never nearer to the target than the exact offer is.
pub proof fn whole_seconds_move_away(inventory: Inventory, branch: Str, target: Instant) {
  require inventory.can_be_totaled()
  claim if decide(inventory, branch, target, :whole_seconds) returns :unrecoverable(_, whole) {
    decide(inventory, branch, target, :nanoseconds) is :unrecoverable(_, exact)
      and (if whole.before is some(second) {
        i128(second) % 1_000_000_000 == 0 and exact.before is some(at) and second <= at < target
      })
      and (if whole.after is some(second) {
        i128(second) % 1_000_000_000 == 0 and exact.after is some(at) and target < at <= second
      })
  }
}

// Rule 8. Whether a branch is refused doesn't depend on the precision either, by `decide`'s claims.
pub proof fn only_offers_change(inventory: Inventory, branch: Str, target: Instant) {
  require inventory.can_be_totaled()
  claim if decide(inventory, branch, target, :nanoseconds) returns usual {
    whole = decide(inventory, branch, target, :whole_seconds)
    match usual {
      :planned(_) => whole == usual
      :unrecoverable(reason, _) => whole is :unrecoverable(obstacle, _) and obstacle == reason
    }
  }
}

// The backup inventory, and how it's read from JSON.
import json { Json }
import ./instant { Instant, ParsedTime, Time, TimeError, is_read_from }
import ./lineage { has_descendant_fork }

// A place in the change log, between two changes.
pub type Position = Int where it >= 0
pub type ByteCount = Int where it >= 0

// What a fork, a log or a snapshot says: at some time within the error of `at`, the database had
// made exactly the changes before this position.
pub data Record { at: Instant, position: Position, error_ms: TimeError = 0 }

pub fn Record.earliest(self) -> Time { instant.earliest(@at, @error_ms) }
pub fn Record.latest(self) -> Time { instant.latest(@at, @error_ms) }

// A restore took the parent back to the record, and a new branch went on from there.
pub data Fork { parent: Text, record: Record } where record.error_ms == 0
pub data Branch { fork: Fork? }

// A snapshot or a log, which finished when its branch was at `end`. A log holds the changes from
// `start` to `end`. A snapshot was copied while those were made, so it's whole only up to `start`,
// though it may hold any change before `end`.
pub data Backup {
  id: Text,
  branch: Text,
  start: Position,
  end: Position,
  finished_at: Instant,
  bytes: ByteCount,
  error_ms: TimeError = 0,
} where start <= end

pub fn Backup.record(self) -> Record {
  Record { at: @finished_at, position: @end, error_ms: @error_ms }
}

pub fn Backup.earliest(self) -> Time { @record().earliest() }
pub fn Backup.latest(self) -> Time { @record().latest() }

pub data Inventory { branches: Map<Text, Branch>, snapshots: List<Backup>, logs: List<Backup> }

// Whether the record is one of the branch's backups, or the fork that made the branch. A history's
// records are chosen from these.
pub spec fn Inventory.has_backup_or_own_fork(self, branch: Str, record: Record) -> Bool {
  has_own_fork(@branches, branch, record)
    or has_backup(@snapshots, branch, record)
    or has_backup(@logs, branch, record)
}

// Whether the record is one of the branch's backups, or a descendant's fork in the branch's past.
// These are what can cast doubt on one of its snapshots.
pub spec fn Inventory.has_backup_or_descendant_fork(self, branch: Str, record: Record) -> Bool {
  has_backup(@snapshots, branch, record)
    or has_backup(@logs, branch, record)
    or has_descendant_fork(@branches, branch, record)
}

pub spec fn has_own_fork(branches: Map<Text, Branch>, id: Str, record: Record) -> Bool {
  branches.get(id) is some(branch) and branch.fork is some(fork) and fork.record == record
}

pub spec fn has_backup(backups: [Backup], branch: Str, record: Record) -> Bool {
  any backup in backups {
    backup.branch == branch
      and backup.finished_at == record.at
      and backup.end == record.position
      and backup.error_ms == record.error_ms
  }
}

// Whether all of the sizes add up to an Int, so that no plan's total can overflow.
pub spec fn Inventory.can_be_totaled(self) -> Bool {
  @snapshots.sum(snapshot => snapshot.bytes) + @logs.sum(log => log.bytes) <= Int.max_value()
}

// Whether the backup's branch is listed, and it claims nothing from before that branch's fork.
spec fn is_on_its_branch(backup: Backup, branches: Map<Text, Branch>) -> Bool {
  branches.get(backup.branch) is some(branch)
    and if branch.fork is some(fork) {
      backup.start >= fork.record.position and backup.latest() >= fork.record.at
    }
}

pub data Invalid { message: Text }

// The file's own shapes, in which a time is still text.
data Listing is Json {
  time_error_ms: TimeError?,
  branches: List<BranchEntry>,
  snapshots: List<BackupEntry>,
  logs: List<BackupEntry>,
}

data BranchEntry { id: Text, fork: ForkEntry? }
data ForkEntry { parent: Text, position: Position, restored_to: Text }

data BackupEntry {
  id: Text,
  branch: Text,
  start: Position,
  end: Position,
  finished_at: Text,
  time_error_ms: TimeError?,
  bytes: ByteCount,
}

spec fn have_listed_times(backups: [Backup], entries: [BackupEntry]) -> Bool {
  backups.size == entries.size
    and every i, backup in backups { is_read_from(backup.finished_at, entries[i].finished_at) }
}

spec fn have_listed_fork_times(branches: Map<Text, Branch>, entries: [BranchEntry]) -> Bool {
  branches.size == entries.size and every entry in entries {
    if entry.fork is some(listed) {
      branches.get(entry.id)?.fork is some(fork)
        and is_read_from(fork.record.at, listed.restored_to)
    }
  }
}

// Unknown fields are refused, since a misspelled "fork" would cut a branch off from its history.
pub fn Inventory.parse(source: [u8]) -> Inventory {
  claim if succeeds { result.can_be_totaled() }
  claim if succeeds {
    (every snapshot in result.snapshots { is_on_its_branch(snapshot, result.branches) })
      and every log in result.logs { is_on_its_branch(log, result.branches) }
  }

  // Each entry gets the instant that Go returned for its own text.
  claim if succeeds {
    any json.decode_strict<Listing>(_) returned listing {
      have_listed_fork_times(result.branches, listing.branches)
        and have_listed_times(result.snapshots, listing.snapshots)
        and have_listed_times(result.logs, listing.logs)
    }
  }

  listing = json.decode_strict<Listing>(source) catch e {
    fail Invalid { message: "the inventory: {e}" }
  }

  branches = read_branches(listing.branches)
  default_error = listing.time_error_ms else 0
  snapshots = read_backups("snapshots", listing.snapshots, branches, default_error)
  logs = read_backups("logs", listing.logs, branches, default_error)

  if snapshots.sum(each => i128(each.bytes)) + logs.sum(each => i128(each.bytes))
      > Int.max_value() {
    fail Invalid { message: "the backups add up to more than {Int.max_value()} bytes" }
  }

  Inventory { branches, snapshots, logs }
}

// What's wrong with one field of an entry. The loop over the entries adds which entry it is.
data BadField { name: Text, reason: Text }

fn BadField.in_entry(self, list: Str, index: Int) -> Invalid {
  Invalid { message: "{list}[{index}].{@name}: {@reason}" }
}

// Each list is read in batches, with one call to Go for a batch's times. It isn't all one batch, so
// that a bad entry stops the reading early.
const entries_per_batch = 4096

// A refused time only fails here, in its field's turn, so that the first bad field is named.
fn read_instant(name: Str, text: Str, time: ParsedTime) -> Instant {
  match time {
    :accepted(at) => at
    :refused(problem) => fail BadField { name, reason: "{json.quote(text)} {problem.message}" }
  }
}

fn read_branches(entries: [BranchEntry]) -> Map<Text, Branch> {
  claim if succeeds { have_listed_fork_times(result, entries) }

  ids = Set.of(entries.map(entry => entry.id[..]))
  var branches = Map<Text, Branch>()
  for first in 0..entries.size by entries_per_batch {
    // Each entry of the earlier batches got its own time.
    invariant have_listed_fork_times(branches, entries[..first])

    batch = entries[first..].first_items(entries_per_batch)
    times = parse_fork_times(batch)
    for i, entry in batch {
      invariant have_listed_fork_times(branches, entries[..first + i])

      {
        if branches.has(entry.id) { fail BadField { name: "id", reason: "is listed twice" } }
        fork = entry.fork.map(listed => read_fork(listed, times[listed.restored_to], ids))
        branches[entry.id] = Branch { fork }
      } catch field {
        fail field.in_entry("branches", first + i)
      }
    }
  }

  branches
}

// Not every branch has a fork, so these times are found by their text and not by their index.
fn parse_fork_times(batch: [BranchEntry]) -> Map<Str, ParsedTime> {
  claim every text, time in result {
    if time is :accepted(at) { is_read_from(at, text) }
  }

  texts = batch.filter_map(entry => entry.fork?.restored_to[..])
  var times = Map<Str, ParsedTime>()
  for i, time in instant.parse_batch(texts) { times[texts[i]] = time }
  times
}

fn read_fork(entry: ForkEntry, time: ParsedTime, ids: Set<Str>) -> Fork {
  if not ids.has(entry.parent) {
    fail BadField { name: "fork.parent", reason: "isn't a branch" }
  }

  at = read_instant("fork.restored_to", entry.restored_to, time)
  Fork { parent: entry.parent, record: Record { at, position: entry.position } }
}

fn read_backups(
  list: Str,
  entries: [BackupEntry],
  branches: Map<Text, Branch>,
  default_error: TimeError,
) -> List<Backup> {
  claim if succeeds { have_listed_times(result, entries) }
  claim if succeeds {
    every backup in result { is_on_its_branch(backup, branches) }
  }

  var backups = List<Backup>(), seen = Set<(Text, Text)>()
  for first in 0..entries.size by entries_per_batch {
    // Each entry of the earlier batches got its own time.
    invariant have_listed_times(backups, entries[..first])

    batch = entries[first..].first_items(entries_per_batch)
    times = instant.parse_batch(batch.map(entry => entry.finished_at[..]))
    for i, entry in batch {
      invariant have_listed_times(backups, entries[..first + i])

      {
        if not seen.add((entry.branch, entry.id)) {
          fail BadField { name: "id", reason: "is listed twice for its branch" }
        }

        backups.push(read_backup(entry, times[i], branches, default_error))
      } catch field {
        fail field.in_entry(list, first + i)
      }
    }
  }

  backups
}

fn read_backup(
  entry: BackupEntry,
  time: ParsedTime,
  branches: Map<Text, Branch>,
  default_error: TimeError,
) -> Backup {
  BackupEntry { id, start, end, bytes, .. } = entry
  branch = branches.get(entry.branch)
    else fail BadField { name: "branch", reason: "isn't a branch" }

  finished_at = read_instant("finished_at", entry.finished_at, time)
  error_ms = entry.time_error_ms else default_error
  if end < start { fail BadField { name: "end", reason: "is before its start" } }
  if branch.fork is some(fork) {
    reason = "is before its branch's fork"
    if start < fork.record.position { fail BadField { name: "start", reason } }
    if instant.latest(finished_at, error_ms) < fork.record.at {
      fail BadField { name: "finished_at", reason }
    }
  }

  Backup { id, branch: entry.branch, start, end, finished_at, bytes, error_ms }
}

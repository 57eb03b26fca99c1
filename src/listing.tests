// Writes an inventory's JSON for a test. These shapes follow README.md, and are kept apart from the
// reader's so that a wrong name there fails a test.
import json { Json }

data Listing is Json {
  time_error_ms: Int?,
  branches: List<ListedBranch>,
  snapshots: List<ListedBackup>,
  logs: List<ListedBackup>,
}

pub data ListedBranch { id: Text, fork: ListedFork? = none }
pub data ListedFork { parent: Text, position: Int, restored_to: Text }

pub data ListedBackup {
  id: Text,
  branch: Text,
  start: Int,
  end: Int,
  finished_at: Text,
  bytes: Int,
  time_error_ms: Int? = none,
}

pub const main_branch = ListedBranch { id: "main" }

pub fn listing(
  branches: [ListedBranch],
  snapshots: [ListedBackup],
  logs: [ListedBackup],
  error_ms: Int? = none,
) -> Text {
  json.encode(Listing { time_error_ms: error_ms, branches, snapshots, logs })
}

import ./listing { ListedBackup, ListedBranch, ListedFork, listing, main_branch }

const sample = """
  \{"branches": [
    \{"id": "retry", "fork":
      \{"parent": "main", "position": 150, "restored_to": "1970-01-01T01:00:01+01:00"}},
    \{"id": "main"}],
  "snapshots": [\{"id": "s", "branch": "main", "start": 90, "end": 100,
    "finished_at": "1970-01-01T00:00:00Z", "bytes": 5000}],
  "logs": [\{"id": "a", "branch": "retry", "start": 160, "end": 200,
    "finished_at": "1970-01-01T00:00:02Z", "bytes": 40}]}
  """

// Returns why the source is refused, or "accepted".
fn refusal(source: Str) -> Text {
  _ = Inventory.parse(source) catch invalid { return invalid.message }
  "accepted"
}

// Returns why the sample is refused once `from` is changed to `to`.
fn refusal_with(from: Str, to: Str) -> Text { refusal(sample.replace(from, to)) }

test "an inventory is read, with a branch before its parent" {
  inventory = Inventory.parse(sample)
  fork = Fork { parent: "main", record: Record { at: 1_000_000_000, position: 150 } }
  expect inventory.branches
    == Map.of_pairs([("main", Branch { fork: none }), ("retry", Branch { fork })])
  expect inventory.snapshots
    == [Backup { id: "s", branch: "main", start: 90, end: 100, finished_at: 0, bytes: 5000 }]
  expect inventory.logs.map(log => log.record()) == [Record { at: 2_000_000_000, position: 200 }]
}

test "a bad time is refused, with its place" {
  expect refusal_with("02Z", "02")
    == `logs[0].finished_at: "1970-01-01T00:00:02" needs an offset, such as Z or +01:00`
  expect refusal_with("01+01:00", "01.0123456789Z")
    == `branches[0].fork.restored_to: "1970-01-01T01:00:01.0123456789Z" has more than 9 `
      + "fractional digits"
}

test "names have to be known and distinct" {
  expect refusal_with(`"parent": "main"`, `"parent": "x"`)
    == "branches[0].fork.parent: isn't a branch"
  expect refusal_with(`"branch": "main"`, `"branch": "x"`) == "snapshots[0].branch: isn't a branch"
  expect refusal_with(`{"id": "main"}`, `{"id": "main"}, {"id": "main"}`)
    == "branches[2].id: is listed twice"
}

test "an id may be used again only on another branch" {
  another = `40}, {"id": "a", "start": 200, "end": 200, "finished_at": "1971-01-01T00:00:00Z",`
  expect refusal_with("40}", another + `"bytes": 0, "branch": "main"}`) == "accepted"
  expect refusal_with("40}", another + `"bytes": 0, "branch": "retry"}`)
    == "logs[1].id: is listed twice for its branch"
}

test "a backup runs forward, from its branch's fork on" {
  expect refusal_with("200", "159") == "logs[0].end: is before its start"
  expect refusal_with("160", "149") == "logs[0].start: is before its branch's fork"
  expect refusal_with("02Z", "00.9Z") == "logs[0].finished_at: is before its branch's fork"
  expect refusal_with("160", "150") == "accepted" and refusal_with("02Z", "01Z") == "accepted"
}

// Gives the top level or an entry a time error, by putting it before this member.
fn with_error(member: Str, error: Str) -> Text { `"time_error_ms": ` + "{error}, {member}" }

// Returns the errors of the snapshot, which has none of its own, and of the log.
fn errors_read(of_inventory: Str, of_log: Str) -> (Int, Int) {
  inventory = Inventory.parse(
    sample
      .replace(`"logs"`, with_error(`"logs"`, of_inventory))
      .replace(`"id": "a"`, with_error(`"id": "a"`, of_log))
  )

  (inventory.snapshots[0].error_ms, inventory.logs[0].error_ms)
}

test "a backup's own error replaces the inventory's, unless it's null" {
  expect errors_read("5", "86400000") == (5, 86_400_000)
  expect errors_read("86400000", "0") == (86_400_000, 0)
  expect errors_read("5", "null") == (5, 5)
  expect errors_read("null", "7") == (0, 7)
}

test "any other error is refused, by the field's name" {
  (member, place) = each((`"logs"`, ""), (`"id": "s"`, "snapshots[0]."), (`"id": "a"`, "logs[0]."))
  error = each("-1", "86400001", "99999999999999999999", "0.5", "5.0", "5e3", `"5"`, "true", "[]")
  expect refusal_with(member, with_error(member, error))
    .starts_with("the inventory: \"{place}time_error_ms\": ")
}

test "a branch or a fork can't have an error" {
  member = each(`"id": "main"`, `"parent"`)
  expect refusal_with(member, with_error(member, "0")).ends_with("isn't allowed here")
}

test "a backup is before its fork only if its latest is" {
  listed = `"finished_at": "1970-01-01T00:00:02Z"`
  expect refusal_with(listed, with_error(`"finished_at": "1970-01-01T00:00:00.9Z"`, "100"))
    == "accepted"
  expect refusal_with(listed, with_error(`"finished_at": "1970-01-01T00:00:00.899999999Z"`, "100"))
    == "logs[0].finished_at: is before its branch's fork"
}

test "a file that isn't JSON is named as the inventory" {
  expect refusal("") == "the inventory: must be JSON, but is empty"
  expect refusal(`{"branches": [`) == "the inventory: must be JSON, but ends too soon"
}

test "a misspelled field or a negative number is refused" {
  expect refusal_with(`"fork"`, `"forks"`).contains("forks")
  expect refusal_with("5000", "-1").contains("snapshots[0].bytes")
  expect refusal_with("90", "-1").contains("snapshots[0].start")
}

test "a field that's repeated, missing or not whole is refused" {
  place = `the inventory: "snapshots[0].start": `
  expect refusal_with(`"start": 90,`, `"start": 90, "start": 0,`) == place + "appears twice"
  expect refusal_with(`"start": 90,`, "") == place + "is needed"
  expect refusal_with(`"start": 90,`, `"start": 90.5,`) == place + "must be a whole number"
}

test "the sizes have to add up to a 64-bit number" {
  expect refusal_with("5000", "{Int.max_value() - 40}") == "accepted"
  expect refusal_with("5000", "{Int.max_value() - 39}")
    == "the backups add up to more than 9223372036854775807 bytes"
}

test "a damaged inventory doesn't crash or hang the reader" (position: u16, new_byte: u8?) {
  var source = copy sample.bytes
  index = Int(position) % source.size
  if new_byte is some(byte) { source[index] = byte } else { source.truncate(index) }
  _ = Inventory.parse(source) catch _ {}
}

test "of any two faults, the one that's checked first is named" {
  // Each changes one value of the sample. They're in the order that they're checked.
  faults = [
    (`"parent": "main"`, `"parent": "x"`),
    ("01+01:00", "01"),
    (`{"id": "main"}`, `{"id": "main"}, {"id": "main"}`),
    (`"branch": "main"`, `"branch": "x"`),
    ("00:00:00Z", "00:00:00.0123456789Z"),
    (`"end": 100`, `"end": 89`),
    (`"branch": "retry"`, `"branch": "x"`),
    ("02Z", "62Z"),
    (`"start": 160`, `"start": 149`),
  ]

  for index, (from, to) in faults {
    message = refusal_with(from, to)
    for (later_from, later_to) in faults[index + 1..] {
      both = sample.replace(from, to).replace(later_from, later_to)
      expect refusal(both) == message and refusal_with(later_from, later_to) != message
    }
  }
}

// Log n finished n seconds into 1970.
fn many_logs(count: Size) -> List<ListedBackup> {
  List.filled_by(count, n => {
    finished_at = second(n).utc()
    ListedBackup { id: "{n}", branch: "main", start: 0, end: n, finished_at, bytes: 0 }
  })
}

fn second(n: Int) -> Instant { Instant(i128(n) * 1_000_000_000) }

test "each entry of a long list gets its own time, and a bad one is named by its place" {
  count = each(1, 4095, 4096, 4097, 10_000)
  source = listing([main_branch], [], many_logs(count))
  expect Inventory.parse(source).logs.map(log => log.record())
    == List.filled_by(count, n => Record { at: second(n), position: n })

  last = second(count - 1).utc().trim_suffix("Z")
  expect refusal(source.replace("{last}Z", last))
    == "logs[{count - 1}].finished_at: \"{last}\" needs an offset, such as Z or +01:00"
}

test "a long list of branches is read the same way, though only some have a fork" {
  var branches = List.filled_by(10_000, n => {
    fork = ListedFork { parent: "0", position: n, restored_to: second(n).utc() }
    ListedBranch { id: "{n}", fork: if n % 3 == 0 { none } else { fork } }
  })

  expect Inventory.parse(listing(branches, [], [])).branches.map((_, each) => each.fork?.record.at)
    == List.filled_by(10_000, n => if n % 3 == 0 { none } else { second(n) })

  index = each(4095, 4096, 9999)
  branches[index].fork = ListedFork { parent: "0", position: 0, restored_to: "noon" }
  expect refusal(listing(branches, [], [])).starts_with("branches[{index}].fork.restored_to: ")
}

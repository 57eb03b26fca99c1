// These tests run the real main on a simulated machine.
import server/scenarios { CommandResult, run_command, start_command, write_file }
import ./go_time { GoTime }
import ./listing { ListedBackup, ListedBranch, ListedFork, listing, main_branch }

const example: Str = embed "../example/inventory.json"
const example_plan: Str = embed "../example/planned.json"
const example_refusal: Str = embed "../example/unrecoverable.json"
const example_rounded: Str = embed "../example/rounded.json"
const example_fractions: Str = embed "../example/fractions.json"

fn with_tool(scene: fn()) {
  scenarios.run(main, autostart: false, files: [("inventory", example)], scene)
}

fn refused(message: Str) -> CommandResult {
  CommandResult { exit_code: 2, stderr: "restore-route: {message}\n" }
}

// A time that has no date is on 7 January 2027, both in the helpers below and in a summary.
const usual_date = "2027-01-07T"

fn dated(time: Str) -> Text {
  if time.contains("T") { time } else { usual_date + time }
}

// The name is a branch, a slash and an id.
fn backup(
  name: Str,
  start: Int,
  end: Int,
  at: Str,
  bytes: Int,
  error_ms: Int? = none,
) -> ListedBackup {
  (branch, some(id)) = name.cut('/') else panic("a name has a slash")
  ListedBackup { id, branch, start, end, finished_at: dated(at), bytes, time_error_ms: error_ms }
}

fn forked(id: Str, parent: Str, position: Int, at: Str) -> ListedBranch {
  ListedBranch { id, fork: ListedFork { parent, position, restored_to: dated(at) } }
}

// Gives the command this inventory on its standard input.
fn ask(input: Str, branch: Str, target: Str, whole_seconds: Bool = false) -> CommandResult {
  option = if whole_seconds { " --whole-seconds" } else { "" }
  run_command("- --branch {branch} --target {dated(target)}{option}", input: input)
}

// Returns the exit code and all of the report's values, with a comma before each backup.
fn summary(result: CommandResult) -> Text {
  var values = "{result.exit_code}"
  for line in result.stdout.replace(usual_date, "").lines() {
    (name, some(value)) = line.trim().cut_text(": ") else continue
    if name == `"id"` { values.add(",") }
    if value is not "\{" | "[" { values.add(" " + value.trim_chars(ascii_set(`",`))) }
  }

  values + result.stderr
}

const nightly = backup("main/nightly", 0, 0, "02:00:00Z", 5000)
const first_log = backup("main/a", 0, 100, "09:00:00Z", 10)

// ---- The command line and the exit codes ----

test "one instant gets one plan, whatever its offset" with scenarios {
  target =
    each("2027-01-07T14:00:00Z", "2027-01-08T03:45:00.000+13:45", "2027-01-07T06:00:00-08:00")
  with_tool(() => {
    expect run_command("inventory --branch retry --target {target}")
      == CommandResult { stdout: example_plan }
  })
}

test "the inventory's offsets don't matter either" with scenarios {
  input = example
    .replace("2027-01-07T02:00:00Z", "2027-01-06T21:00:00-05:00")
    .replace("10:30:00+01:00", "09:30:00Z")

  with_tool(() => {
    expect ask(input, "retry", "14:00:00Z") == CommandResult { stdout: example_plan }
  })
}

test "the last of a repeated option counts" with scenarios {
  first = "--branch main --target 2027-01-07T11:00:00Z"
  with_tool(() => {
    expect run_command("inventory {first} --branch retry --target 2027-01-07T14:00:00Z")
      == CommandResult { stdout: example_plan }
  })
}

test "an instant in a gap gets the nearest ones" with scenarios {
  with_tool(() => {
    expect run_command("inventory --branch main --target 2027-01-07T11:00:00Z")
      == CommandResult { exit_code: 1, stdout: example_refusal }
  })
}

test "a nanosecond past the last log has no later instant" with scenarios {
  with_tool(() => {
    result = run_command("inventory --branch retry --target 2027-01-07T15:00:00.000000001Z")
    expect result.exit_code == 1 and result.stdout.contains(`"reason": "not_archived"`)
    expect result.stdout.contains(`"nearest_before": "2027-01-07T15:00:00Z"`)
    expect result.stdout.contains(`"nearest_after": null`)
  })
}

test "a plan that can't be delivered exits with 3" with scenarios {
  with_tool(() => {
    process = start_command("inventory --branch retry --target 2027-01-07T14:00:00Z")
    process.close_output()
    expect process.wait_for_exit(1m) == 3
  })
}

// ---- Choosing a plan ----

test "an older snapshot and a bundle win if they read fewer bytes" with scenarios {
  snapshots = [
    backup("main/nightly", 20, 40, "02:00:00Z", 5000),
    backup("main/morning", 200, 200, "10:30:00Z", 5026),
  ]

  logs = [
    first_log,
    backup("main/b", 100, 200, "10:00:00Z", 20),
    backup("main/bundle", 0, 200, "10:00:00Z", 25),
    backup("main/c", 150, 300, "12:00:00Z", 30),
  ]

  with_tool(() => {
    write_file("backups/inventory.json", listing([main_branch], snapshots, logs))
    result = run_command("backups/inventory.json --branch main --target 2027-01-07T11:00:00Z")
    expect summary(result)
      == "0 planned main 11:00:00Z 5055, nightly main 20 02:00:00Z 5000, bundle main 20 200 25, "
        + "c main 200 300 30"
  })
}

test "of two plans that read as many bytes, the later snapshot's wins" with scenarios {
  morning = backup("main/morning", 100, 100, "09:30:00Z", 5010)
  logs = [first_log, backup("main/b", 100, 200, "12:00:00Z", 20)]
  input = listing([main_branch], [morning, nightly], logs)
  with_tool(() => {
    expect summary(ask(input, "main", "11:00:00Z"))
      == "0 planned main 11:00:00Z 5030, morning main 100 09:30:00Z 5010, b main 100 200 20"
  })
}

test "a restore to before its parent's fork uses none of the parent's backups" with scenarios {
  branches = [
    main_branch,
    forked("retry", "main", 200, "10:00:00Z"),
    forked("again", "retry", 50, "08:00:00Z"),
  ]

  snapshots = [
    nightly,
    backup("main/morning", 100, 100, "09:00:00Z", 1),
    backup("retry/fresh", 200, 200, "11:00:00Z", 1),
  ]

  logs = [
    first_log,
    backup("main/b", 100, 200, "10:00:00Z", 20),
    backup("retry/r", 200, 300, "12:00:00Z", 3),
    backup("again/g", 50, 300, "15:00:00Z", 70),
  ]

  input = listing(branches, snapshots, logs)
  with_tool(() => {
    expect summary(ask(input, "again", "14:00:00Z"))
      == "0 planned again 14:00:00Z 5080, nightly main 0 02:00:00Z 5000, a main 0 50 10, "
        + "g again 50 300 70"
  })
}

test "neither a child's snapshot nor an abandoned log fills a gap" with scenarios {
  branches = [
    main_branch,
    forked("retry", "main", 100, "09:00:00Z"),
    forked("child", "retry", 200, "14:00:00Z"),
  ]

  snapshots = [nightly, backup("child/fresh", 200, 200, "14:30:00Z", 1)]
  logs = [
    backup("main/a", 0, 200, "10:00:00Z", 10),
    backup("retry/r", 150, 200, "14:00:00Z", 5),
    backup("retry/idle", 200, 200, "16:00:00Z", 0),
  ]

  input = listing(branches, snapshots, logs)
  with_tool(() => {
    expect summary(ask(input, "retry", "15:00:00Z"))
      == "1 unrecoverable retry 15:00:00Z log_gap 09:00:00Z null"
  })
}

// ---- Bad input ----

test "bad input exits with 2, and prints no plan" with scenarios {
  target = "--target 2027-01-07T14:00:00"
  with_tool(() => {
    expect run_command("inventory --branch main {target}")
      == refused(`--target: "2027-01-07T14:00:00" needs an offset, such as Z or +01:00`)
    expect run_command("inventory --branch main {target}.1234567891Z")
      == refused(`--target: "2027-01-07T14:00:00.1234567891Z" has more than 9 fractional digits`)
    expect run_command("inventory --branch x {target}Z") == refused(`there's no branch "x"`)
    expect run_command("x --branch main {target}Z") == refused(`"x": no such file or folder`)
    expect run_command("- --branch main {target}Z", input: example.replace("4200", "1"))
      == refused("logs[3].end: is before its start")
    expect run_command("inventory {target}Z").exit_code == 2
  })
}

test "an error of over a day exits with 2" with scenarios {
  log = backup("main/a", 0, 100, "09:00:00Z", 10, error_ms: 86_400_001)
  input = listing([main_branch], [nightly], [log], error_ms: 1000)
  with_tool(() => {
    expect ask(input, "main", "08:00:00Z")
      == refused(`the inventory: "logs[0].time_error_ms": must be 0 to 86400000`)
  })
}

test "of two bad entries, the first is named, though the second has a bad time" with scenarios {
  logs = [backup("main/a", 100, 0, "09:00:00Z", 10), backup("main/b", 100, 200, "13:00:00", 20)]
  input = listing([main_branch], [nightly], logs)
  with_tool(() => {
    expect ask(input, "main", "13:00:00Z") == refused("logs[0].end: is before its start")
  })
}

test "a contradiction exits with 2, and names both entries" with scenarios {
  logs = [
    backup("main/wal-0041", 0, 100, "09:00:02Z", 10),
    backup("main/wal-0042", 100, 200, "09:00:00Z", 20),
  ]

  message = "the history contradicts itself: it's at position 200 at 2027-01-07T09:00:00Z "
    + `give or take 1000 ms (log "wal-0042" of branch "main"), but at 100 at `
    + `2027-01-07T09:00:02Z give or take 1000 ms (log "wal-0041" of branch "main")`

  input = listing([main_branch], [nightly], logs, error_ms: 1000)
  with_tool(() => { expect ask(input, "main", "08:00:00Z") == refused(message) })
}

test "two forks that contradict each other are both named" with scenarios {
  branches = [
    main_branch,
    forked("retry", "main", 100, "10:00:00Z"),
    forked("odd", "retry", 101, "09:00:00Z"),
  ]

  message = "the history contradicts itself: it's at position 101 at 2027-01-07T09:00:00Z "
    + `(the fork of branch "odd"), but at 100 at 2027-01-07T10:00:00Z (the fork of branch "retry")`

  input = listing(branches, [nightly], [backup("main/a", 0, 50, "08:00:00Z", 10)])
  with_tool(() => { expect ask(input, "odd", "07:00:00Z") == refused(message) })
}

test "an unrelated circle of forks, a one-digit hour and a comma are accepted" with scenarios {
  branches = [main_branch, forked("x", "y", 0, "03:00:00Z"), forked("y", "x", 0, "03:00:00Z")]
  input = listing(branches, [nightly], [first_log])
  with_tool(() => {
    expect summary(ask(input, "main", "9:30:00,5+01:00"))
      == "0 planned main 08:30:00.5Z 5010, nightly main 0 02:00:00Z 5000, a main 0 100 10"
  })
}

// ---- Times that are a little off ----

test "the example of rounded times does what README.md says" with scenarios {
  with_tool(() => {
    for (target, expected) in [
      ("02:00:59.999999999", "no_snapshot"),
      ("02:01:00", `"total_bytes": 5010`),
      ("08:59:55", `"total_bytes": 5010`),
      ("08:59:55.000000001", `"total_bytes": 5060`),
      ("09:59:55", `"total_bytes": 5060`),
      ("09:59:55.000000001", "not_archived"),
    ] {
      result = ask(example_rounded, "main", "{target}Z")
      expect result.stdout.contains(expected)
    }
  })
}

test "logs in one second, or out of order, get a plan within their error" with scenarios {
  logs = [
    backup("main/a", 0, 100, "09:00:00Z", 10),
    backup("main/b", 100, 200, "09:00:00Z", 20),
    backup("main/c", 200, 300, "09:30:03Z", 30),
    backup("main/d", 300, 400, "09:30:00Z", 40),
    backup("main/e", 400, 500, "10:00:00Z", 50),
    backup("main/f", 500, 600, "11:00:00Z", 60),
  ]

  input = listing([main_branch], [nightly], logs, error_ms: 5000)
  with_tool(() => {
    expect summary(ask(input, "main", "10:59:55+01:00"))
      == "0 planned main 09:59:55Z 5150, nightly main 0 02:00:00Z 5000, a main 0 100 10, "
        + "b main 100 200 20, c main 200 300 30, d main 300 400 40, e main 400 500 50"
  })
}

test "a plan relies on no backup whose own error spans the target" with scenarios {
  morning = backup("main/morning", 100, 100, "09:59:00Z", 4000, error_ms: 60_000)
  logs = [
    backup("main/a", 0, 100, "09:00:00Z", 10),
    backup("main/b", 100, 200, "10:00:00Z", 20, error_ms: 5000),
    backup("main/c", 200, 300, "11:00:00Z", 30),
  ]

  input = listing([main_branch], [nightly, morning], logs)
  with_tool(() => {
    expect summary(ask(input, "main", "09:59:55.000000001Z"))
      == "0 planned main 09:59:55.000000001Z 5060, nightly main 0 02:00:00Z 5000, "
        + "a main 0 100 10, b main 100 200 20, c main 200 300 30"
  })
}

test "a gap is wider by the errors on each side of it" with scenarios {
  noon = backup("main/noon", 300, 300, "12:00:00Z", 5000, error_ms: 60_000)
  logs = [backup("main/a", 0, 100, "09:00:00Z", 10), backup("main/c", 200, 400, "13:00:00Z", 30)]
  input = listing([main_branch], [nightly, noon], logs, error_ms: 2500)
  with_tool(() => {
    expect summary(ask(input, "main", "09:00:00Z"))
      == "1 unrecoverable main 09:00:00Z log_gap 08:59:57.5Z 12:01:00Z"
  })
}

test "the history stops at the last earliest, which needn't be the last log's" with scenarios {
  logs = [
    backup("main/a", 0, 100, "09:59:30Z", 10, error_ms: 0),
    backup("main/b", 100, 200, "10:00:00Z", 20),
  ]

  input = listing([main_branch], [nightly], logs, error_ms: 60_000)
  with_tool(() => {
    expect summary(ask(input, "main", "09:59:45Z"))
      == "1 unrecoverable main 09:59:45Z not_archived 09:59:30Z null"
  })
}

test "logs may be listed on the wrong side of a fork, within their error" with scenarios {
  logs = [
    backup("main/a", 0, 100, "10:00:06Z", 10),
    backup("main/b", 100, 200, "10:00:05Z", 20),
    backup("retry/r1", 150, 160, "10:00:05Z", 3),
    backup("retry/r2", 160, 250, "12:00:00Z", 7),
  ]

  branches = [main_branch, forked("retry", "main", 150, "10:00:05.3Z")]
  input = listing(branches, [nightly], logs, error_ms: 1000)
  with_tool(() => {
    expect summary(ask(input, "retry", "11:00:00Z"))
      == "0 planned retry 11:00:00Z 5040, nightly main 0 02:00:00Z 5000, a main 0 100 10, "
        + "b main 100 150 20, r1 retry 150 160 3, r2 retry 160 250 7"
  })
}

// ---- Passing over a suspect snapshot ----

// "main/late" is listed at the position where "retry" left "main", but two hours after it did.
const late_snapshot = backup("main/late", 100, 100, "11:00:00Z", 4000)
const retry_log = backup("retry/r", 100, 150, "14:00:00Z", 15)
const late_plan = "0 planned retry 13:00:00Z 4015, late main 100 11:00:00Z 4000, r retry 100 150 15"

const retry_and_side: List<ListedBranch> = [
  main_branch,
  forked("retry", "main", 100, "09:00:00Z"),
  forked("side", "main", 300, "12:00:00Z"),
]

test "a restore through a sibling rules out a snapshot, as a direct one does" with scenarios {
  again = forked("again", each("main", "side"), 200, "10:00:00Z")
  input = listing(retry_and_side + [again], [late_snapshot], [retry_log])
  with_tool(() => {
    expect summary(ask(input, "retry", "13:00:00Z"))
      == "1 unrecoverable retry 13:00:00Z no_snapshot null null"
  })
}

test "a restore counts through several forks, and another snapshot may serve" with scenarios {
  middle = forked("middle", "side", 250, "11:30:00Z")
  again = forked("again", "middle", 200, "12:00:00+01:00")
  input =
    listing(retry_and_side + [middle, again], [nightly, late_snapshot], [first_log, retry_log])
  with_tool(() => {
    expect summary(ask(input, "retry", "13:00:00Z"))
      == "0 planned retry 13:00:00Z 5025, nightly main 0 02:00:00Z 5000, a main 0 100 10, "
        + "r retry 100 150 15"
  })
}

test "a restore doesn't count past a fork that's earlier than it" with scenarios {
  middle = forked("middle", "side", 100, "09:30:00Z")
  again = forked("again", "middle", 200, "10:00:00Z")
  input =
    listing(retry_and_side + [middle, again], [nightly, late_snapshot], [first_log, retry_log])
  with_tool(() => {
    expect summary(ask(input, "retry", "13:00:00Z")) == late_plan
  })
}

test "a snapshot is used if it may have come before a distant restore's instant" with scenarios {
  middle = forked("middle", "side", 250, "11:30:00Z")
  again = forked("again", "middle", 200, "12:00:00+01:00")
  blurred = backup("main/late", 100, 100, "11:00:00Z", 4000, error_ms: 1)
  input = listing(retry_and_side + [middle, again], [nightly, blurred], [first_log, retry_log])
  with_tool(() => {
    expect summary(ask(input, "retry", "13:00:00Z")) == late_plan
  })
}

test "a parent's snapshot is used if it may have come before the abandoned log" with scenarios {
  late = backup("main/late", 150, 150, "10:00:06Z", 4000)
  logs = [backup("main/b", 100, 200, "10:00:05Z", 20), backup("retry/r", 150, 250, "12:00:00Z", 7)]
  branches = [main_branch, forked("retry", "main", 150, "10:00:05.3Z")]
  input = listing(branches, [late], logs, error_ms: 1000)
  with_tool(() => {
    expect summary(ask(input, "retry", "10:00:07Z"))
      == "0 planned retry 10:00:07Z 4007, late main 150 10:00:06Z 4000, r retry 150 250 7"
  })
}

// ---- Whole seconds ----

test "fractions are offered, unless --whole-seconds moves them outward" with scenarios {
  with_tool(() => {
    exact = ask(example_fractions, "main", "10:00:00Z")
    expect summary(exact) == "1 unrecoverable main 10:00:00Z log_gap 09:00:00.731942Z 12:00:00.25Z"

    stdout = exact.stdout.replace("09:00:00.731942Z", "09:00:00Z").replace("00.25Z", "01Z")
    expect ask(example_fractions, "main", "10:00:00Z", whole_seconds: true)
      == CommandResult { exit_code: 1, stdout }
  })
}

test "--whole-seconds moves neither a whole second nor the target" with scenarios {
  input = example_fractions.replace("12:00:00.25Z", "13:00:00+01:00").replace("00.731942Z", "00Z")
  with_tool(() => {
    expect summary(ask(input, "main", "11:00:00.5+01:00", whole_seconds: true))
      == "1 unrecoverable main 10:00:00.5Z log_gap 09:00:00Z 12:00:00Z"
  })
}

test "--whole-seconds may come before the other options, and leaves a null" with scenarios {
  command = "- --whole-seconds --branch main --target 2027-01-07T02:00:00.25Z"
  with_tool(() => {
    expect summary(run_command(command, input: example_fractions))
      == "1 unrecoverable main 02:00:00.25Z no_snapshot null 02:00:01Z"
  })
}

test "--whole-seconds leaves a plan's fractions" with scenarios {
  with_tool(() => {
    expect summary(ask(example_fractions, "main", "12:00:00.3Z", whole_seconds: true))
      == "0 planned main 12:00:00.3Z 6040, noon main 300 12:00:00.25Z 6000, d main 300 400 40"
  })
}

test "--whole-seconds rounds after the error is allowed for, on a fork too" with scenarios {
  branches = [forked("retry", "main", 50, "08:00:00.125Z"), main_branch]
  snapshots = [
    backup("main/nightly", 0, 0, "02:00:00.5Z", 5000),
    backup("main/noon", 300, 300, "12:00:00.25Z", 6000),
  ]

  logs = [
    backup("retry/a", 50, 90, "15:00:00.2Z", 7),
    backup("main/a", 0, 100, "09:00:00.731942Z", 10),
    backup("main/c", 200, 300, "11:00:00.4Z", 30),
    backup("main/d", 300, 400, "13:00:00.999999999Z", 40),
  ]

  input = listing(branches, snapshots, logs, error_ms: 1500)
  with_tool(() => {
    expect summary(ask(input, "retry", "16:00:00Z", whole_seconds: true))
      == "1 unrecoverable retry 16:00:00Z not_archived 14:59:58Z null"
  })
}

test "--whole-seconds rounds the same way before 1970" with scenarios {
  snapshots = [
    backup("main/s", 0, 0, "1969-12-31T20:00:00Z", 5),
    backup("main/t", 30, 30, "1969-12-31T23:59:59.000000001Z", 5),
  ]

  logs = [
    backup("main/a", 0, 10, "1969-12-31T22:00:00.75Z", 1),
    backup("main/c", 30, 40, "1970-01-01T01:00:00Z", 1),
  ]

  input = listing([main_branch], snapshots, logs)
  with_tool(() => {
    expect summary(ask(input, "main", "1969-12-31T23:00:00Z", whole_seconds: true))
      == "1 unrecoverable main 1969-12-31T23:00:00Z log_gap "
        + "1969-12-31T22:00:00Z 1970-01-01T00:00:00Z"
  })
}

test "--whole-seconds doesn't offer a second that would be refused" with scenarios {
  input = example_fractions.replace("13:00:00.999999999Z", "12:00:00.75Z")
  with_tool(() => {
    expect ask(input, "main", "12:00:00.25Z", whole_seconds: true).exit_code == 0
    expect ask(input, "main", "12:00:01Z", whole_seconds: true).exit_code == 1
    expect summary(ask(input, "main", "10:00:00Z", whole_seconds: true))
      == "1 unrecoverable main 10:00:00Z log_gap 09:00:00Z null"
  })
}

test "--whole-seconds takes no value, and doesn't excuse bad input" with scenarios {
  target = "2027-01-07T10:00:00"
  with_tool(() => {
    expect ask(example_fractions, "main", "{target}.0000000001Z", whole_seconds: true)
      == refused("--target: \"{target}.0000000001Z\" has more than 9 fractional digits")

    result = run_command("inventory --branch main --target {target}Z --whole-seconds=true")
    expect result.exit_code == 2 and result.stdout == ""
  })
}

// ---- Calls to Go ----

type EntryCount = Int where 1 <= it <= 200

fn expect_few_calls(forks: Size, snapshots: Size, logs: Size) {
  input = listing(
    List.filled_by(forks, n => forked("b{n}", "main", 0, "02:00:00.{n}Z")) + [main_branch],
    List.filled_by(snapshots, n => backup("main/{n}", 0, 0, "03:00:00.{n}Z", 1)),
    List.filled_by(logs, n => backup("main/{n}", 0, 0, "05:00:00.{n}Z", 1)),
  )

  expect ask(input, "main", "04:00:00Z").exit_code == 0
  expect GoTime.parse.calls.size <= 4 + (forks + snapshots + logs) / 1000
}

// On a busy machine, each call waits until Go's process gets a core.
test "a request calls Go only a few times, whatever its entries are" (
  forks: EntryCount,
  snapshots: EntryCount,
  logs: EntryCount,
) with scenarios {
  with_tool(() => expect_few_calls(forks, snapshots, logs))
}

test "a thousand more entries cost at most one more call to Go" with scenarios {
  with_tool(() => expect_few_calls(10_000, 10_000, 10_000))
}

// ---- The limits that README.md gives, where the inventory can't settle the answer ----

test "a fork listed with the instant that it asked for shortens its parent's plan" with scenarios {
  logs = [first_log, backup("main/b", 100, 200, "13:00:00Z", 20)]
  as_asked = listing([main_branch, forked("short", "main", 100, "12:00:00Z")], [nightly], logs)
  as_reached = listing([main_branch, forked("short", "main", 100, "09:00:00Z")], [nightly], logs)
  with_tool(() => {
    expect summary(ask(as_asked, "main", "11:00:00Z"))
      == "0 planned main 11:00:00Z 5010, nightly main 0 02:00:00Z 5000, a main 0 100 10"
    expect summary(ask(as_reached, "main", "11:00:00Z"))
      == "0 planned main 11:00:00Z 5030, nightly main 0 02:00:00Z 5000, a main 0 100 10, "
        + "b main 100 200 20"
  })
}

test "a fork listed too low stops its branch, but a child uses its snapshot" with scenarios {
  branches = [
    main_branch,
    forked("side", "main", 100, "12:00:00Z"),
    forked("retry", "side", 100, "09:00:00Z"),
    forked("again", "main", 200, "10:00:00Z"),
  ]

  message = "the history contradicts itself: it's at position 200 at 2027-01-07T10:00:00Z "
    + `(the fork of branch "again"), but at 100 at 2027-01-07T12:00:00Z (the fork of branch "side")`

  input = listing(branches, [backup("side/fresh", 100, 100, "12:30:00Z", 4000)], [retry_log])
  with_tool(() => {
    expect ask(input, "side", "12:30:00Z") == refused(message)
    expect summary(ask(input, "retry", "13:00:00Z"))
      == "0 planned retry 13:00:00Z 4015, fresh side 100 12:30:00Z 4000, r retry 100 150 15"
  })
}

test "a time in the future is believed" with scenarios {
  input = listing([main_branch], [nightly], [backup("main/a", 0, 100, "2072-01-07T09:00:00Z", 10)])
  with_tool(() => {
    expect summary(ask(input, "main", "2030-01-01T00:00:00Z"))
      == "0 planned main 2030-01-01T00:00:00Z 5010, nightly main 0 02:00:00Z 5000, a main 0 100 10"
  })
}

test "a lone snapshot may not be offered until there's a later log" with scenarios {
  (whole_seconds, error_ms, offer) = each((true, 0, "12:30:00Z"), (false, 1, "12:29:59.999Z"))
  only = backup("main/only", 0, 0, "12:00:00.25Z", 5000)
  alone = listing([main_branch], [only], [], error_ms)
  with_log = listing([main_branch], [only], [backup("main/idle", 0, 0, "12:30:00Z", 0)], error_ms)
  with_tool(() => {
    expect summary(ask(alone, "main", "13:00:00Z", whole_seconds))
      == "1 unrecoverable main 13:00:00Z not_archived null null"
    expect summary(ask(with_log, "main", "13:00:00Z", whole_seconds))
      == "1 unrecoverable main 13:00:00Z not_archived {offer} null"
  })
}

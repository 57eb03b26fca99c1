// These tests run the real main on a simulated machine.
import server/scenarios { CommandResult, run_command, start_command }
import ./go_time { GoTime }

const example: Str = embed "../example/inventory.json"
const example_plan: Str = embed "../example/planned.json"
const example_refusal: Str = embed "../example/unrecoverable.json"
const example_rounded: Str = embed "../example/rounded.json"
const example_fractions: Str = embed "../example/fractions.json"

fn with_tool(scene: fn()) {
  scenarios.run(main, autostart: false, files: [("inventory", example)], scene)
}

fn refused(message: Str) -> CommandResult {
  CommandResult { exit_code: 2, stderr: "restore-route: {message}\n" }
}

test "one instant gets one plan, whatever its offset" with scenarios {
  target =
    each("2027-01-07T14:00:00Z", "2027-01-08T03:45:00.000+13:45", "2027-01-07T06:00:00-08:00")
  with_tool(() => {
    expect run_command("inventory --branch retry --target {target}")
      == CommandResult { stdout: example_plan }
  })
}

test "the inventory's offsets don't matter either" with scenarios {
  input = example
    .replace("2027-01-07T02:00:00Z", "2027-01-06T21:00:00-05:00")
    .replace("10:30:00+01:00", "09:30:00Z")

  with_tool(() => {
    expect run_command("- --branch retry --target 2027-01-07T14:00:00Z", input: input)
      == CommandResult { stdout: example_plan }
  })
}

test "the last of a repeated option counts" with scenarios {
  first = "--branch main --target 2027-01-07T11:00:00Z"
  with_tool(() => {
    expect run_command("inventory {first} --branch retry --target 2027-01-07T14:00:00Z")
      == CommandResult { stdout: example_plan }
  })
}

test "an instant in a gap gets the nearest ones" with scenarios {
  with_tool(() => {
    expect run_command("inventory --branch main --target 2027-01-07T11:00:00Z")
      == CommandResult { exit_code: 1, stdout: example_refusal }
  })
}

test "a nanosecond past the last log has no later instant" with scenarios {
  with_tool(() => {
    result = run_command("inventory --branch retry --target 2027-01-07T15:00:00.000000001Z")
    expect result.exit_code == 1 and result.stdout.contains(`"reason": "not_archived"`)
    expect result.stdout.contains(`"nearest_before": "2027-01-07T15:00:00Z"`)
    expect result.stdout.contains(`"nearest_after": null`)
  })
}

test "bad input exits with 2, and prints no plan" with scenarios {
  target = "--target 2027-01-07T14:00:00"
  with_tool(() => {
    expect run_command("inventory --branch main {target}")
      == refused(`--target: "2027-01-07T14:00:00" needs an offset, such as Z or +01:00`)
    expect run_command("inventory --branch main {target}.1234567891Z")
      == refused(`--target: "2027-01-07T14:00:00.1234567891Z" has more than 9 fractional digits`)
    expect run_command("inventory --branch x {target}Z") == refused(`there's no branch "x"`)
    expect run_command("x --branch main {target}Z") == refused(`"x": no such file or folder`)
    expect run_command("- --branch main {target}Z", input: example.replace("4200", "1"))
      == refused("logs[3].end: is before its start")
    expect run_command("inventory {target}Z").exit_code == 2
  })
}

test "a plan that can't be delivered exits with 3" with scenarios {
  with_tool(() => {
    process = start_command("inventory --branch retry --target 2027-01-07T14:00:00Z")
    process.close_output()
    expect process.wait_for_exit(1m) == 3
  })
}

test "the example of rounded times does what README.md says" with scenarios {
  with_tool(() => {
    for (target, expected) in [
      ("02:00:59.999999999", "no_snapshot"),
      ("02:01:00", `"total_bytes": 5010`),
      ("08:59:55", `"total_bytes": 5010`),
      ("08:59:55.000000001", `"total_bytes": 5060`),
      ("09:59:55", `"total_bytes": 5060`),
      ("09:59:55.000000001", "not_archived"),
    ] {
      result = run_command("- --branch main --target 2027-01-07T{target}Z", input: example_rounded)
      expect result.stdout.contains(expected)
    }
  })
}

const nightly = backup("main/nightly", 0, 0, "02:00:00", 5000)

// The name is a branch, a slash and an id. Every time from here on is on 7 January 2027.
fn backup(name: Str, start: Int, end: Int, at: Str, bytes: Int, error_ms: Int? = none) -> Text {
  (branch, some(id)) = name.cut('/') else panic("a name has a slash")
  """
    \{{error_member(error_ms)}"id": "{id}", "branch": "{branch}", "start": {start}, "end": {end},
    "finished_at": "2027-01-07T{at}Z", "bytes": {bytes}}
    """
}

fn error_member(error_ms: Int?) -> Text {
  if error_ms is some(error) { "\"time_error_ms\": {error}, " } else { "" }
}

// Lists "main", and "retry" too if that's the branch.
fn listing(error_ms: Int?, snapshots: [Text], logs: [Text], branch: Str = "main") -> Text {
  retry = `, {"id": "retry", "fork": `
    + `{"parent": "main", "position": 150, "restored_to": "2027-01-07T10:00:05.3Z"}}`

  """
    \{{error_member(error_ms)}"branches": [\{"id": "main"}{if branch == "retry" { retry } else { "" }}],
    "snapshots": [{snapshots.join(",")}], "logs": [{logs.join(",")}]}
    """
}

fn ask(
  target: Str,
  error_ms: Int?,
  snapshots: [Text],
  logs: [Text],
  branch: Str = "main",
) -> CommandResult {
  input = listing(error_ms, snapshots, logs, branch)
  run_command("- --branch {branch} --target 2027-01-07T{target}", input: input)
}

// Returns the exit code and all of the report's values, with a comma before each backup.
fn summary(result: CommandResult) -> Text {
  var values = "{result.exit_code}"
  for line in result.stdout.replace("2027-01-07T", "").lines() {
    (name, some(value)) = line.trim().cut_text(": ") else continue
    if name == `"id"` { values.add(",") }
    if value is not "\{" | "[" { values.add(" " + value.trim_chars(ascii_set(`",`))) }
  }

  values + result.stderr
}

test "logs in one second, or out of order, get a plan within their error" with scenarios {
  logs = [
    backup("main/a", 0, 100, "09:00:00", 10),
    backup("main/b", 100, 200, "09:00:00", 20),
    backup("main/c", 200, 300, "09:30:03", 30),
    backup("main/d", 300, 400, "09:30:00", 40),
    backup("main/e", 400, 500, "10:00:00", 50),
    backup("main/f", 500, 600, "11:00:00", 60),
  ]

  with_tool(() => {
    expect summary(ask("10:59:55+01:00", 5000, [nightly], logs))
      == "0 planned main 09:59:55Z 5150, nightly main 0 02:00:00Z 5000, a main 0 100 10, "
        + "b main 100 200 20, c main 200 300 30, d main 300 400 40, e main 400 500 50"
  })
}

test "a plan relies on no backup whose own error spans the target" with scenarios {
  morning = backup("main/morning", 100, 100, "09:59:00", 4000, error_ms: 60_000)
  logs = [
    backup("main/a", 0, 100, "09:00:00", 10),
    backup("main/b", 100, 200, "10:00:00", 20, error_ms: 5000),
    backup("main/c", 200, 300, "11:00:00", 30),
  ]

  with_tool(() => {
    expect summary(ask("09:59:55.000000001Z", none, [nightly, morning], logs))
      == "0 planned main 09:59:55.000000001Z 5060, nightly main 0 02:00:00Z 5000, "
        + "a main 0 100 10, b main 100 200 20, c main 200 300 30"
  })
}

test "a gap is wider by the errors on each side of it" with scenarios {
  noon = backup("main/noon", 300, 300, "12:00:00", 5000, error_ms: 60_000)
  logs = [backup("main/a", 0, 100, "09:00:00", 10), backup("main/c", 200, 400, "13:00:00", 30)]
  with_tool(() => {
    expect summary(ask("09:00:00Z", 2500, [nightly, noon], logs))
      == "1 unrecoverable main 09:00:00Z log_gap 08:59:57.5Z 12:01:00Z"
  })
}

test "the history stops at the last earliest, which needn't be the last log's" with scenarios {
  logs = [
    backup("main/a", 0, 100, "09:59:30", 10, error_ms: 0),
    backup("main/b", 100, 200, "10:00:00", 20),
  ]

  with_tool(() => {
    expect summary(ask("09:59:45Z", 60_000, [nightly], logs))
      == "1 unrecoverable main 09:59:45Z not_archived 09:59:30Z null"
  })
}

test "logs may be listed on the wrong side of a fork, within their error" with scenarios {
  logs = [
    backup("main/a", 0, 100, "10:00:06", 10),
    backup("main/b", 100, 200, "10:00:05", 20),
    backup("retry/r1", 150, 160, "10:00:05", 3),
    backup("retry/r2", 160, 250, "12:00:00", 7),
  ]

  with_tool(() => {
    expect summary(ask("11:00:00Z", 1000, [nightly], logs, branch: "retry"))
      == "0 planned retry 11:00:00Z 5040, nightly main 0 02:00:00Z 5000, a main 0 100 10, "
        + "b main 100 150 20, r1 retry 150 160 3, r2 retry 160 250 7"
  })
}

test "a parent's snapshot is used if it may have come before the abandoned log" with scenarios {
  late = backup("main/late", 150, 150, "10:00:06", 4000)
  logs = [backup("main/b", 100, 200, "10:00:05", 20), backup("retry/r", 150, 250, "12:00:00", 7)]
  with_tool(() => {
    expect summary(ask("10:00:07Z", 1000, [late], logs, branch: "retry"))
      == "0 planned retry 10:00:07Z 4007, late main 150 10:00:06Z 4000, r retry 150 250 7"
  })
}

test "a contradiction exits with 2, and names both entries" with scenarios {
  logs = [
    backup("main/wal-0041", 0, 100, "09:00:02", 10),
    backup("main/wal-0042", 100, 200, "09:00:00", 20),
  ]

  message = "the history contradicts itself: it's at position 200 at 2027-01-07T09:00:00Z "
    + `give or take 1000 ms (log "wal-0042" of branch "main"), but at 100 at `
    + `2027-01-07T09:00:02Z give or take 1000 ms (log "wal-0041" of branch "main")`

  with_tool(() => {
    expect ask("08:00:00Z", 1000, [nightly], logs) == refused(message)
  })
}

test "an error of over a day exits with 2" with scenarios {
  log = backup("main/a", 0, 100, "09:00:00", 10, error_ms: 86_400_001)
  with_tool(() => {
    expect ask("08:00:00Z", 1000, [nightly], [log])
      == refused(`the inventory: "logs[0].time_error_ms": must be 0 to 86400000`)
  })
}

fn ask_whole(target: Str, input: Str = example_fractions, branch: Str = "main") -> CommandResult {
  run_command("- --branch {branch} --target {target} --whole-seconds", input: input)
}

test "fractions are offered, unless --whole-seconds moves them outward" with scenarios {
  with_tool(() => {
    exact = run_command("- --branch main --target 2027-01-07T10:00:00Z", input: example_fractions)
    expect summary(exact) == "1 unrecoverable main 10:00:00Z log_gap 09:00:00.731942Z 12:00:00.25Z"

    stdout = exact.stdout.replace("09:00:00.731942Z", "09:00:00Z").replace("00.25Z", "01Z")
    expect ask_whole("2027-01-07T10:00:00Z") == CommandResult { exit_code: 1, stdout }
  })
}

test "--whole-seconds moves neither a whole second nor the target" with scenarios {
  input = example_fractions.replace("12:00:00.25Z", "13:00:00+01:00").replace("00.731942Z", "00Z")
  with_tool(() => {
    expect summary(ask_whole("2027-01-07T11:00:00.5+01:00", input))
      == "1 unrecoverable main 10:00:00.5Z log_gap 09:00:00Z 12:00:00Z"
  })
}

test "--whole-seconds may come before the other options, and leaves a null" with scenarios {
  command = "- --whole-seconds --branch main --target 2027-01-07T02:00:00.25Z"
  with_tool(() => {
    expect summary(run_command(command, input: example_fractions))
      == "1 unrecoverable main 02:00:00.25Z no_snapshot null 02:00:01Z"
  })
}

test "--whole-seconds leaves a plan's fractions" with scenarios {
  with_tool(() => {
    expect summary(ask_whole("2027-01-07T12:00:00.3Z"))
      == "0 planned main 12:00:00.3Z 6040, noon main 300 12:00:00.25Z 6000, d main 300 400 40"
  })
}

test "--whole-seconds rounds after the error is allowed for, on a fork too" with scenarios {
  retry = `{"id": "retry", "fork": `
    + `{"parent": "main", "position": 50, "restored_to": "2027-01-07T08:00:00.125Z"}}`

  input = example_fractions
    .replace(`"branches": [`, `"time_error_ms": 1500, "branches": [` + retry + ",")
    .replace(`"logs": [`, `"logs": [` + backup("retry/a", 50, 90, "15:00:00.2", 7) + ",")

  with_tool(() => {
    expect summary(ask_whole("2027-01-07T16:00:00Z", input, branch: "retry"))
      == "1 unrecoverable retry 16:00:00Z not_archived 14:59:58Z null"
  })
}

test "--whole-seconds rounds the same way before 1970" with scenarios {
  snapshots = [
    backup("main/s", 0, 0, "20:00:00", 5),
    backup("main/t", 30, 30, "23:59:59.000000001", 5),
  ]
  logs = [backup("main/a", 0, 10, "22:00:00.75", 1), backup("main/c", 30, 40, "01:00:00", 1)]
  input = listing(none, snapshots, logs)
    .replace("2027-01-07T01", "1970-01-01T01")
    .replace("2027-01-07", "1969-12-31")

  with_tool(() => {
    expect summary(ask_whole("1969-12-31T23:00:00Z", input))
      == "1 unrecoverable main 1969-12-31T23:00:00Z log_gap "
        + "1969-12-31T22:00:00Z 1970-01-01T00:00:00Z"
  })
}

test "--whole-seconds doesn't offer a second that would be refused" with scenarios {
  input = example_fractions.replace("13:00:00.999999999Z", "12:00:00.75Z")
  with_tool(() => {
    expect ask_whole("2027-01-07T12:00:00.25Z", input).exit_code == 0
    expect ask_whole("2027-01-07T12:00:01Z", input).exit_code == 1
    expect summary(ask_whole("2027-01-07T10:00:00Z", input))
      == "1 unrecoverable main 10:00:00Z log_gap 09:00:00Z null"
  })
}

test "--whole-seconds takes no value, and doesn't excuse bad input" with scenarios {
  target = "2027-01-07T10:00:00"
  with_tool(() => {
    expect ask_whole("{target}.0000000001Z")
      == refused("--target: \"{target}.0000000001Z\" has more than 9 fractional digits")

    result = run_command("inventory --branch main --target {target}Z --whole-seconds=true")
    expect result.exit_code == 2 and result.stdout == ""
  })
}

fn restored(id: Str, parent: Str, position: Int, at: Str) -> Text {
  """
    \{"id": "{id}",
    "fork": \{"parent": "{parent}", "position": {position}, "restored_to": "2027-01-07T{at}"}}
    """
}

// Lists "main" and these other branches.
fn family_listing(branches: [Text], snapshots: [Text], logs: [Text]) -> Text {
  listing(none, snapshots, logs)
    .replace(`"branches": [`, `"branches": [` + branches.join(",") + ",")
}

const late_snapshot = backup("main/late", 100, 100, "11:00:00", 4000)
const first_log = backup("main/a", 0, 100, "09:00:00", 10)

// "retry" left "main" at 09:00 and 100, and "side" left it at 12:00 and 300.
fn ask_retry(restores: [Text], snapshots: [Text], logs: [Text]) -> Text {
  retry = restored("retry", "main", 100, "09:00:00Z")
  side = restored("side", "main", 300, "12:00:00Z")
  own_log = backup("retry/r", 100, 150, "14:00:00", 15)
  input = family_listing([retry, side] + restores, snapshots, logs + [own_log])
  summary(run_command("- --branch retry --target 2027-01-07T13:00:00Z", input: input))
}

test "a restore through a sibling rules out a snapshot, as a direct one does" with scenarios {
  again = restored("again", each("main", "side"), 200, "10:00:00Z")
  with_tool(() => {
    expect ask_retry([again], [late_snapshot], [])
      == "1 unrecoverable retry 13:00:00Z no_snapshot null null"
  })
}

test "a restore counts through several forks, and another snapshot may serve" with scenarios {
  middle = restored("middle", "side", 250, "11:30:00Z")
  again = restored("again", "middle", 200, "12:00:00+01:00")
  with_tool(() => {
    expect ask_retry([middle, again], [nightly, late_snapshot], [first_log])
      == "0 planned retry 13:00:00Z 5025, nightly main 0 02:00:00Z 5000, a main 0 100 10, "
        + "r retry 100 150 15"
  })
}

const late_plan = "0 planned retry 13:00:00Z 4015, late main 100 11:00:00Z 4000, r retry 100 150 15"

test "a snapshot is used if it may have come before a distant restore's instant" with scenarios {
  middle = restored("middle", "side", 250, "11:30:00Z")
  again = restored("again", "middle", 200, "12:00:00+01:00")
  blurred = backup("main/late", 100, 100, "11:00:00", 4000, error_ms: 1)
  with_tool(() => {
    expect ask_retry([middle, again], [nightly, blurred], [first_log]) == late_plan
  })
}

test "a restore doesn't count past a fork that's earlier than it" with scenarios {
  middle = restored("middle", "side", 100, "09:30:00Z")
  again = restored("again", "middle", 200, "10:00:00Z")
  with_tool(() => {
    expect ask_retry([middle, again], [nightly, late_snapshot], [first_log]) == late_plan
  })
}

type EntryCount = Int where 1 <= it <= 200

fn expect_few_calls(forks: Size, snapshots: Size, logs: Size) {
  input = family_listing(
    List.filled_by(forks, n => restored("b{n}", "main", 0, "02:00:00.{n}Z")),
    List.filled_by(snapshots, n => backup("main/{n}", 0, 0, "03:00:00.{n}", 1)),
    List.filled_by(logs, n => backup("main/{n}", 0, 0, "05:00:00.{n}", 1)),
  )

  expect run_command("- --branch main --target 2027-01-07T04:00:00Z", input: input).exit_code == 0
  expect GoTime.parse.calls.size <= 4 + (forks + snapshots + logs) / 1000
}

// On a busy machine, each call waits until Go's process gets a core.
test "a request calls Go only a few times, whatever its entries are" (
  forks: EntryCount,
  snapshots: EntryCount,
  logs: EntryCount,
) with scenarios {
  with_tool(() => expect_few_calls(forks, snapshots, logs))
}

test "a thousand more entries cost at most one more call to Go" with scenarios {
  with_tool(() => expect_few_calls(10_000, 10_000, 10_000))
}

test "of two bad entries, the first is named, though the second has a bad time" with scenarios {
  logs = [backup("main/a", 100, 0, "09:00:00", 10), backup("main/b", 100, 200, "13:00:00", 20)]
  input = listing(none, [nightly], logs).replace("13:00:00Z", "13:00:00")
  with_tool(() => {
    expect run_command("- --branch main --target 2027-01-07T13:00:00Z", input: input)
      == refused("logs[0].end: is before its start")
  })
}

// The next three are the limits that README.md gives, where the inventory can't settle the answer.
test "a fork listed with the instant that it asked for shortens its parent's plan" with scenarios {
  (restored_to, bytes) = each(("12:00:00Z", 5010), ("09:00:00Z", 5030))
  logs = [first_log, backup("main/b", 100, 200, "13:00:00", 20)]
  input = family_listing([restored("short", "main", 100, restored_to)], [nightly], logs)
  with_tool(() => {
    expect summary(run_command("- --branch main --target 2027-01-07T11:00:00Z", input: input))
      == "0 planned main 11:00:00Z {bytes}, nightly main 0 02:00:00Z 5000, a main 0 100 10"
        + if bytes == 5030 { ", b main 100 200 20" } else { "" }
  })
}

test "a time in the future is believed" with scenarios {
  input = listing(none, [nightly], [first_log.replace("2027", "2072")])
  with_tool(() => {
    expect summary(run_command("- --branch main --target 2030-01-01T00:00:00Z", input: input))
      == "0 planned main 2030-01-01T00:00:00Z 5010, nightly main 0 02:00:00Z 5000, a main 0 100 10"
  })
}

test "a lone snapshot may not be offered until there's a later log" with scenarios {
  (option, error_ms, offer) = each((" --whole-seconds", 0, "12:30:00Z"), ("", 1, "12:29:59.999Z"))
  command = "- --branch main --target 2027-01-07T13:00:00Z{option}"
  only = backup("main/only", 0, 0, "12:00:00.25", 5000)
  idle = backup("main/idle", 0, 0, "12:30:00", 0)
  with_tool(() => {
    expect summary(run_command(command, input: listing(error_ms, [only], [])))
      == "1 unrecoverable main 13:00:00Z not_archived null null"
    expect summary(run_command(command, input: listing(error_ms, [only], [idle])))
      == "1 unrecoverable main 13:00:00Z not_archived {offer} null"
  })
}

// These tests run the real main on a simulated machine.
import server/scenarios { CommandResult, run_command, start_command }

const example: Str = embed "../example/inventory.json"
const example_plan: Str = embed "../example/planned.json"
const example_refusal: Str = embed "../example/unrecoverable.json"

fn with_tool(scene: fn()) {
  scenarios.run(main, autostart: false, files: [("inventory", example)], scene)
}

fn refused(message: Str) -> CommandResult {
  CommandResult { exit_code: 2, stderr: "restore-route: {message}\n" }
}

test "one instant gets one plan, whatever its offset" with scenarios {
  target =
    each("2027-01-07T14:00:00Z", "2027-01-08T03:45:00.000+13:45", "2027-01-07T06:00:00-08:00")
  with_tool(() => {
    expect run_command("inventory --branch retry --target {target}")
      == CommandResult { stdout: example_plan }
  })
}

test "the inventory's offsets don't matter either" with scenarios {
  input = example
    .replace("2027-01-07T02:00:00Z", "2027-01-06T21:00:00-05:00")
    .replace("10:30:00+01:00", "09:30:00Z")

  with_tool(() => {
    expect run_command("- --branch retry --target 2027-01-07T14:00:00Z", input: input)
      == CommandResult { stdout: example_plan }
  })
}

test "an instant in a gap gets the nearest ones" with scenarios {
  with_tool(() => {
    expect run_command("inventory --branch main --target 2027-01-07T11:00:00Z")
      == CommandResult { exit_code: 1, stdout: example_refusal }
  })
}

test "a nanosecond past the last log has no later instant" with scenarios {
  with_tool(() => {
    result = run_command("inventory --branch retry --target 2027-01-07T15:00:00.000000001Z")
    expect result.exit_code == 1 and result.stdout.contains(`"reason": "not_archived"`)
    expect result.stdout.contains(`"nearest_before": "2027-01-07T15:00:00Z"`)
    expect result.stdout.contains(`"nearest_after": null`)
  })
}

test "bad input exits with 2, and prints no plan" with scenarios {
  target = "--target 2027-01-07T14:00:00"
  with_tool(() => {
    expect run_command("inventory --branch main {target}")
      == refused(`--target: "2027-01-07T14:00:00" needs an offset, such as Z or +01:00`)
    expect run_command("inventory --branch main {target}.1234567891Z")
      == refused(`--target: "2027-01-07T14:00:00.1234567891Z" has more than 9 fractional digits`)
    expect run_command("inventory --branch x {target}Z") == refused(`there's no branch "x"`)
    expect run_command("x --branch main {target}Z") == refused(`"x": no such file or folder`)
    expect run_command("- --branch main {target}Z", input: example.replace("4200", "1"))
      == refused("logs[3].end: is before its start")
    expect run_command("inventory {target}Z").exit_code == 2
  })
}

test "a plan that can't be delivered exits with 3" with scenarios {
  with_tool(() => {
    process = start_command("inventory --branch retry --target 2027-01-07T14:00:00Z")
    process.close_output()
    expect process.wait_for_exit(1m) == 3
  })
}

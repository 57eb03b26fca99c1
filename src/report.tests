// These read the output back by the names in README.md, as a customer's script would.
import ./instant
import ./inventory { Backup }

fn instant_at(node: json.Node) -> Instant? { instant.parse(try node.opt_text()) }

test "any plan is printed whole" (branch: Text, target: Instant, plan: Plan) {
  printed = json.parse(planned(branch, target, plan))
  expect printed.at("status").text() == "planned" and printed.at("branch").text() == branch
  expect instant_at(printed.at("target")) == target
  expect printed.at("total_bytes").int() == plan.bytes

  snapshot = printed.at("snapshot")
  expect plan.snapshot == Backup {
    id: snapshot.at("id").text(),
    branch: snapshot.at("branch").text(),
    start: snapshot.at("start").int(),
    end: plan.snapshot.end,            // This isn't printed.
    error_ms: plan.snapshot.error_ms,  // Nor is this.
    finished_at: instant.parse(snapshot.at("finished_at").text()),
    bytes: snapshot.at("bytes").int(),
  }

  expect plan.steps == printed.at("logs").items().map(log => Span {
    id: log.at("id").text(),
    branch: log.at("branch").text(),
    start: log.at("start").int(),
    end: log.at("end").int(),
    bytes: log.at("bytes").int(),
  })
}

test "any refusal is printed whole" (
  branch: Text,
  target: Instant,
  reason: Obstacle,
  nearest: Nearest,
) {
  printed = json.parse(unrecoverable(branch, target, reason, nearest))
  expect printed.at("status").text() == "unrecoverable" and printed.at("branch").text() == branch
  expect instant_at(printed.at("target")) == target
  expect printed.at("reason").text() == reason.name
  expect instant_at(printed.at("nearest_before")) == nearest.before
  expect instant_at(printed.at("nearest_after")) == nearest.after
}

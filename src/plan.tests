import ./inventory { Inventory }
import ./samples { backup, forked_inventory, history_of }

fn summary(inventory: Inventory, branch: Str, target: Instant) -> Text {
  match find(history_of(inventory, branch), target) {
    :blocked(obstacle) => obstacle.name
    :planned(plan) => {
      steps = plan.steps.map(step => ", {step.id} {step.start}-{step.end}").join("")
      "{plan.snapshot.id}{steps}: {plan.bytes}"
    }
  }
}

test "a plan crosses a fork in the middle of a log" {
  expect summary(forked_inventory(), "retry", 50)
    == "main/early, main/a 90-200, main/b 200-250, retry/d 250-350: 1090"
}

test "an instant up to the fork needs none of the child's logs" {
  expect summary(forked_inventory(), "retry", 25)
    == "main/early, main/a 90-200, main/b 200-250: 1020"
}

test "a snapshot can be used from the nanosecond that it finishes" {
  expect summary(forked_inventory(), "main", 9) == "no_snapshot"
  expect summary(forked_inventory(), "main", 10) == "main/early, main/a 90-100: 1010"
  expect summary(forked_inventory(), "main", 25)
    == "main/early, main/a 90-200, main/b 200-250: 1020"
  expect summary(forked_inventory(), "main", 26) == "main/straddling, main/b 240-260: 510"
}

test "an older snapshot wins if it's cheaper in all, and a newer one wins a tie" {
  var inventory = forked_inventory()
  inventory.snapshots[0].bytes = 490
  expect summary(inventory, "main", 30) == "main/straddling, main/b 240-300: 510"
  inventory.snapshots[0].bytes = 489
  expect summary(inventory, "main", 30) == "main/early, main/a 90-200, main/b 200-300: 509"
}

test "an idle database needs no logs, for as long as it's known to be idle" {
  var inventory = forked_inventory()
  inventory.snapshots.push(backup("main/idle", 400, 400, at: 45))
  inventory.logs.push(backup("main/empty", 400, 400, at: 70))
  expect summary(inventory, "main", each(45, 70)) == "main/idle: 10"
  expect summary(inventory, "main", 71) == "not_archived"
}

test "an abandoned log doesn't fill a gap" {
  var inventory = forked_inventory()
  inventory.logs[3].start = 251
  expect summary(inventory, "retry", 50) == "log_gap"
}

import ./samples { backup, forked_inventory }

test "a plan may read as many bytes as an inventory can list" {
  var inventory = forked_inventory()
  inventory.snapshots = [backup("main/early", 90, 100, at: 10, bytes: 1)]
  inventory.logs = [backup("main/a", 0, 200, at: 20, bytes: 1), backup("main/b", 200, 300, at: 30)]
  inventory.logs[1].bytes = Int.max_value() - 2
  expect decide(inventory, "main", 30) is :planned(found) and found.bytes == Int.max_value()
}

test "the last position can be reached, at the last instant" {
  var inventory = forked_inventory()
  inventory.logs.push(backup("retry/last", 350, Int.max_value(), at: instant.end_of_time))
  expect decide(inventory, "retry", instant.end_of_time) is :planned(found)
    and found.steps.last()?.end == Int.max_value()
}

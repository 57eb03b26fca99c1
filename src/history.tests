import ./samples { backup, forked, forked_inventory, history_of }

fn History.span_texts(self) -> List<Text> {
  @spans.map(span => "{span.id} {span.start}-{span.end}")
}

test "a parent's logs are cut at the fork, and a snapshot that runs past it is dropped" {
  history = history_of(forked_inventory(), "retry")
  expect history.span_texts() == ["main/a 0-200", "main/b 200-250", "retry/d 250-350"]
  expect history.snapshots.map(snapshot => snapshot.id) == ["main/early"]
}

test "a parent keeps all of its own history, and none of its child's" {
  history = history_of(forked_inventory(), "main")
  expect history.span_texts() == ["main/a 0-200", "main/b 200-300", "main/c 300-400"]
  expect history.snapshots.size == 2
}

test "an instant is covered by the first mark that isn't before it" {
  history = history_of(forked_inventory(), "retry")
  expect history.position_covering(20) == 200
  expect history.position_covering(each(21, 25)) == 250
  expect history.position_covering(each(26, 60)) == 350
  expect history.position_covering(61) is none
}

test "a parent that was idle after the fork doesn't speak for its child" {
  var inventory = forked_inventory()
  inventory.snapshots = []
  inventory.logs = [backup("main/idle", 0, 250, at: 90)]
  expect history_of(inventory, "main").position_covering(26) == 250
  expect history_of(inventory, "retry").position_covering(26) is none
}

test "a history that goes backward is refused" {
  var inventory = forked_inventory()
  inventory.logs.push(backup("main/late", 0, 199, at: 21))
  expect history_of(inventory, "main") fails Invalid {
    message: "the history contradicts itself: it's at position 200 at "
      + `1970-01-01T00:00:00.00000002Z (log "main/a" of branch "main"), but at 199 at `
      + `1970-01-01T00:00:00.000000021Z (log "main/late" of branch "main")`,
  }
}

test "two positions at one instant are refused" {
  var inventory = forked_inventory()
  inventory.logs.push(backup("main/twin", 0, each(199, 201), at: 20))
  expect history_of(inventory, "main") fails Invalid { .. }
}

test "a fork that contradicts its parent is refused, but only in histories that have its instant" {
  var inventory = forked_inventory()
  (id, branch) = forked("odd", "main", each(150, 350), at: 35)
  inventory.branches[id] = branch
  inventory.logs.push(backup("main/e", 300, 360, at: 34))
  expect history_of(inventory, each("odd", "main")) fails Invalid { .. }
  expect history_of(inventory, "retry").spans.size == 3
}

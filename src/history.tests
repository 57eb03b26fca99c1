import ./samples {
  add_branch, backup, forked, forked_inventory, history_of, inventory_of, ms, off_by, root,
}

fn History.span_texts(self) -> List<Text> {
  @spans.map(span => "{span.id} {span.start}-{span.end}")
}

test "a parent's logs are cut at the fork, and a snapshot that runs past it is dropped" {
  history = history_of(forked_inventory(), "retry")
  expect history.span_texts() == ["main/a 0-200", "main/b 200-250", "retry/d 250-350"]
  expect history.snapshots.map(snapshot => snapshot.id) == ["main/early"]
}

test "a parent keeps all of its own history, and none of its child's" {
  history = history_of(forked_inventory(), "main")
  expect history.span_texts() == ["main/a 0-200", "main/b 200-300", "main/c 300-400"]
  expect history.snapshots.size == 2
}

test "an instant is covered by the first record that isn't before it" {
  history = history_of(forked_inventory(), "retry")
  expect history.position_covering(20) == 200
  expect history.position_covering(each(21, 25)) == 250
  expect history.position_covering(each(26, 60)) == 350
  expect history.position_covering(61) is none
}

test "a parent that was idle after the fork doesn't speak for its child" {
  var inventory = forked_inventory()
  inventory.snapshots = []
  inventory.logs = [backup("main/idle", 0, 250, at: 90)]
  expect history_of(inventory, "main").position_covering(26) == 250
  expect history_of(inventory, "retry").position_covering(26) is none
}

test "a history that goes backward is refused" {
  var inventory = forked_inventory()
  inventory.logs.push(backup("main/late", 0, 199, at: 21))
  expect history_of(inventory, "main") fails Invalid {
    message: "the history contradicts itself: it's at position 200 at "
      + `1970-01-01T00:00:00.00000002Z (log "main/a" of branch "main"), but at 199 at `
      + `1970-01-01T00:00:00.000000021Z (log "main/late" of branch "main")`,
  }
}

test "two positions at one instant are refused" {
  var inventory = forked_inventory()
  inventory.logs.push(backup("main/twin", 0, each(199, 201), at: 20))
  expect history_of(inventory, "main") fails Invalid { .. }
}

test "a fork that contradicts its parent is refused, but only in histories that have its instant" {
  var inventory = forked_inventory()
  add_branch(edit inventory, forked("odd", "main", each(150, 350), at: 35))
  inventory.logs.push(backup("main/e", 300, 360, at: 34))
  expect history_of(inventory, each("odd", "main")) fails Invalid { .. }
  expect history_of(inventory, "retry").spans.size == 3
}

const forked_at_20_ms = [root("main"), forked("retry", "main", 200, at: ms(20))]

test "an instant is covered by the lowest record that surely isn't before it" {
  inventory = inventory_of(forked_at_20_ms, logs: [
    off_by(1, backup("main/a", 0, 100, at: ms(10))),
    off_by(5, backup("main/b", 100, 150, at: ms(8))),
    off_by(2, backup("main/c", 150, 170, at: ms(15))),
  ])

  history = history_of(inventory, "main")
  expect history.position_covering(ms(each(0, 3, 9))) == 100
  expect history.position_covering(each(ms(9, nanos: 1), ms(13))) == 170
  expect history.position_covering(ms(13, nanos: 1)) == 200
  expect history.last_instant_covered(each(100, 150)) == ms(9)
}

test "two records contradict each other only if the higher one surely isn't later" {
  var inventory = inventory_of(forked_at_20_ms, logs: [
    off_by(1, backup("main/a", 0, 100, at: ms(10))),
    off_by(9, backup("main/between", 100, 120, at: ms(8))),
    off_by(2, backup("main/b", 120, 150, at: ms(7))),
  ])

  expect history_of(inventory, "main") fails Invalid {
    message: "the history contradicts itself: it's at position 150 at 1970-01-01T00:00:00.007Z "
      + `give or take 2 ms (log "main/b" of branch "main"), but at 100 at `
      + `1970-01-01T00:00:00.01Z give or take 1 ms (log "main/a" of branch "main")`,
  }

  inventory.logs[2].finished_at = ms(7, nanos: 1)
  expect history_of(inventory, "main").spans.size == 3
}

test "a parent's backup is a record if it surely finished by the fork" {
  var inventory =
    inventory_of(forked_at_20_ms, logs: [off_by(3, backup("main/a", 0, 201, at: ms(17)))])
  expect history_of(inventory, "retry") fails Invalid { .. }

  // Once it isn't a record, it can't contradict the child's own either.
  inventory.logs[0].finished_at = ms(17, nanos: 1)
  inventory.logs.push(backup("retry/idle", 200, 200, at: ms(30)))
  expect history_of(inventory, "retry").position_covering(ms(14)) == 200
}

test "a parent's backup is a record if it ends below the fork, even if it's listed after it" {
  var inventory =
    inventory_of(forked_at_20_ms, logs: [off_by(3, backup("main/a", 0, 199, at: ms(22)))])
  expect history_of(inventory, "retry").position_covering(ms(19)) == 199

  inventory.logs[0].finished_at = ms(23)
  expect history_of(inventory, "retry") fails Invalid { .. }
}

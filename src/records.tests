import ./samples { forked, root }

fn family() -> Map<Text, Branch> {
  Map.of_pairs([
    forked("nephew", "sibling", 150, at: 15),
    forked("niece", "sibling", 500, at: 50),
    forked("sibling", "main", 400, at: 40),
    forked("child", "main", 200, at: 20),
    root("main"),
    root("stranger"),
    forked("unrelated", "stranger", 10, at: 1),
    forked("circle", "circle", 20, at: 2),
  ])
}

fn fork_positions(branches: Map<Text, Branch>, chosen: Str) -> List<Int> {
  cutoffs = lineage.find_cutoffs(branches, chosen)
  forks = kept_forks(branches, cutoffs, relatives.find_shared_pasts(branches, cutoffs))
  forks.values().map(fork => Int(fork.position)).sorted()
}

test "a fork is shared only by the branches that had the same past until then" {
  expect fork_positions(family(), "child") == [150, 200]
  expect fork_positions(family(), "main") == [150, 200, 400]
  expect fork_positions(family(), "sibling") == [150, 200, 400, 500]
  expect fork_positions(family(), "nephew") == [150]
  expect fork_positions(family(), "stranger") == [10]
}

test "an ancestor's later fork is kept only if it's below the cutoff" {
  ancestors = [root("main"), forked("child", "main", 200, at: 20)]
  level = Map.of_pairs(ancestors[..] + [forked("odd", "child", 200, at: 19)])
  above = Map.of_pairs(ancestors[..] + [forked("odd", "child", 201, at: 19)])
  expect fork_positions(level, "odd") == [200]
  expect fork_positions(above, "odd") == [200, 201]
}

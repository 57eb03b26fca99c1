import ./samples { forked, root }

fn family() -> Map<Text, Branch> {
  Map.of_pairs([
    forked("nephew", "sibling", 150, at: 15),
    forked("niece", "sibling", 500, at: 50),
    forked("sibling", "main", 400, at: 40),
    forked("child", "main", 200, at: 20),
    root("main"),
    root("stranger"),
    forked("unrelated", "stranger", 10, at: 1),
    forked("circle", "circle", 20, at: 2),
  ])
}

fn shared_positions(chosen: Str) -> List<Int> {
  marks = shared_forks(family(), lineage.find_cutoffs(family(), chosen))
  marks.map(mark => Int(mark.position)).sorted()
}

test "a fork is shared only by the branches that had the same past until then" {
  expect shared_positions("child") == [150, 200]
  expect shared_positions("main") == [150, 200, 400]
  expect shared_positions("sibling") == [150, 200, 400, 500]
  expect shared_positions("nephew") == [150]
  expect shared_positions("stranger") == [10]
}

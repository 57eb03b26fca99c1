import ./samples { forked, root }

fn family() -> Map<Text, Branch> {
  Map.of_pairs([
    root("main"),
    forked("child", "main", 200, at: 20),
    forked("later", "child", 300, at: 50),
    forked("earlier", "child", 100, at: 10),
  ])
}

test "a branch keeps each ancestor up to a fork, and nothing of its siblings or children" {
  expect find_cutoffs(family(), "main") == Map.of_pairs([("main", no_cutoff)])
  expect find_cutoffs(family(), "later") == Map.of_pairs([
    ("later", no_cutoff),
    ("child", Cutoff { at: 50, position: 300 }),
    ("main", Cutoff { at: 20, position: 200 }),
  ])
}

test "a restore to before the parent's fork cuts the grandparent there too" {
  expect find_cutoffs(family(), "earlier")["main"] == Cutoff { at: 10, position: 100 }
}

test "an unknown branch is refused" {
  expect find_cutoffs(family(), "x") fails Invalid { message: `there's no branch "x"` }
}

test "a circle of forks is refused" {
  branches = Map.of_pairs([
    forked("a", "b", 0, at: 0),
    forked("b", each("b", "c"), 0, at: 0),
    forked("c", "b", 0, at: 0),
  ])

  expect find_cutoffs(branches, "a") fails Invalid { message: `branch "b" is its own ancestor` }
}

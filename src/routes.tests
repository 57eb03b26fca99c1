fn span(id: Str, start: Position, end: Position, bytes: ByteCount) -> Span {
  Span { id, branch: "main", start, end, bytes }
}

fn chain(spans: [Span], start: Position, goal: Position) -> Text? {
  steps = try Routes.toward(goal, spans).steps_from(start)
  steps.map(step => "{step.id} {step.start}-{step.end}").join(", ")
}

test "overlapping logs are trimmed so that they join" {
  expect chain([span("a", 0, 20, 1), span("b", 10, 40, 1)], 5, 30) == "a 5-20, b 20-30"
}

test "a gap of one position breaks the chain" {
  spans = [span("a", 0, 20, 1), span("b", 21, 40, 1)]
  expect chain(spans, 0, 40) is none
  expect chain(spans, 21, 40) == "b 21-40"
  expect chain(spans, 21, 41) is none
}

test "a bundle is read only where it's cheaper than its parts" {
  spans = [span("a", 0, 10, 4), span("all", 0, 30, 9), span("b", 10, 20, 4), span("c", 20, 30, 4)]
  expect chain(spans, 0, 30) == "all 0-30"
  expect chain(spans, 10, 30) == "b 10-20, c 20-30"
  expect chain(spans, 0, 20) == "a 0-10, b 10-20"
}

test "no log is read from the goal itself" {
  expect chain([span("a", 0, 20, 0), span("b", 10, 20, 0)], 10, 10) == ""
}

test "logs of no bytes are still all replayed" {
  expect chain([span("a", 0, 10, 0), span("b", 10, 20, 0)], 0, 20) == "a 0-10, b 10-20"
}

type Small = Int where 0 <= it <= 8

// Tries every log that could come next.
fn slow_bytes_from(spans: [Span], position: Position, goal: Position) -> Int? {
  if position >= goal { return 0 }
  spans
    .filter_map(span => {
      if not span.start <= position < span.end { return none }
      span.bytes + try slow_bytes_from(spans, span.end, goal)
    })
    .min()
}

test "the route is as cheap as the best of all chains" (
  drawn: List<(Small, Small, Small)>,
  goal: Small,
) {
  spans = drawn.sorted().map(((start, size, bytes)) => span("log", start, start + size + 1, bytes))
  routes = Routes.toward(goal, spans)
  for start in 0..=goal {
    expected = slow_bytes_from(spans, start, goal)
    expect routes.bytes_from(start) == expected
    expect routes.steps_from(start).map(steps => steps.sum(step => step.bytes)) == expected
  }
}

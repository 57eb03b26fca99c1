// The cheapest chain of logs from any position to one goal. Logs may overlap, as when a service
// keeps a compacted bundle beside the small logs that it was made from.
import ./history { Span }
import ./inventory { ByteCount, Position }

// A way to the goal from `from`, or from any later position, that reads `bytes` in all.
data Route { from: Position, bytes: ByteCount, leg: Leg? }

// A route reads this span, and then goes on by the route at index `next`.
data Leg { span: Span, next: Size }

// Each route starts no later than the one before it, and costs no less. So the first that starts
// early enough for a position is the cheapest. The route at 0 is the goal itself, and has no leg.
pub type Routes { goal: Position, routes: List<Route> }

// Works back from the goal, in O(n log n) time.
pub fn Routes.toward(goal: Position, spans: [Span]) -> Routes {
  require every i in 1..spans.size { spans[i - 1].start <= spans[i].start }

  var found = Routes { goal, routes: [Route { from: goal, bytes: 0, leg: none }] }
  for span in reverse spans {
    if span.start < goal { found.add(span) }
  }

  found
}

fn Routes.add(edit self, span: Span) {
  next = @find_cheapest(span.end) else return
  bytes = @routes[next].bytes + span.bytes

  // The new route starts earliest, so it replaces all that cost more. Those that cost the same
  // stay, since it may go on by one of them if its own log has no bytes.
  @routes.truncate(@routes.partition_point(route => route.bytes <= bytes))
  @routes.push(Route { from: span.start, bytes, leg: Leg { span, next } })
}

fn Routes.find_cheapest(self, position: Position) -> Size? {
  index = @routes.partition_point(route => route.from > position)
  if index < @routes.size { index } else { none }
}

// Returns none if there's a gap on the way.
pub fn Routes.bytes_from(self, start: Position) -> ByteCount? {
  @routes[try @find_cheapest(start)].bytes
}

// Each step is trimmed to begin where the one before it ended, and the last ends at the goal.
pub fn Routes.steps_from(self, start: Position) -> List<Span>? {
  var index = try @find_cheapest(start), position = start, steps = List<Span>()
  while @routes[index].leg is some(leg) {
    end = min(leg.span.end, @goal)
    steps.push(Span { ..leg.span, start: position, end })
    position = end
    index = leg.next
  }

  steps
}

// The cheapest chain of logs from any position to one goal. Logs may overlap, as when a service
// keeps a compacted bundle beside the small logs that it was made from.
part proofs/routes

import ./history { Span }
import ./inventory { ByteCount, Position }

// A way to the goal from `from`, or from any later position, that reads `bytes` in all.
data Route { from: Position, bytes: ByteCount, leg: Leg? }

// A route reads this span, and then goes on by the route at index `next`.
data Leg { span: Span, next: Size }

// Whether the steps are parts of the spans, and join with no gap or overlap from start to goal.
pub spec fn is_chain(steps: [Span], spans: [Span], start: Int, goal: Int) -> Bool {
  end_of(steps, start) == goal
    and every i, step in steps { step.start == end_of(steps[..i], start) }
    and every step in steps {
      any span in spans { is_part_of(step, span) }
    }
}

pub spec fn end_of(steps: [Span], start: Int) -> Int {
  if steps.size == 0 { start } else { steps[steps.size - 1].end }
}

pub spec fn is_part_of(step: Span, span: Span) -> Bool {
  step.id == span.id
    and step.branch == span.branch
    and step.bytes == span.bytes
    and span.start <= step.start < step.end <= span.end
}

pub spec fn bytes_read(steps: [Span]) -> Int { steps.sum(step => step.bytes) }

// Whether every change from start to goal is in some span.
pub spec fn is_covered(spans: [Span], start: Int, goal: Int) -> Bool {
  every change in start..goal { holds(spans, change) }
}

pub spec fn holds(spans: [Span], change: Int) -> Bool {
  any span in spans { span.start <= change < span.end }
}

// Each route starts no later than the one before it, and costs no less. So the first that starts
// early enough for a position is the cheapest. The route at 0 is the goal itself, and has no leg.
pub type Routes {
  pub readonly goal: Position,
  pub readonly spans: ProofOnly<List<Span>>,
  routes: List<Route>,
}
  claim is_ordered(@routes), is_linked(@routes, @spans, @goal)
  claim every span in @spans { is_no_shortcut(span, @routes) }
  claim every route in @routes { route.bytes <= bytes_read(@spans) }

// Works back from the goal, in O(n log n) time.
pub fn Routes.toward(goal: Position, spans: [Span]) -> Routes {
  require every i in 1..spans.size { spans[i - 1].start <= spans[i].start }
  proved require bytes_read(spans) <= Int.max_value()
  claim result.goal == goal and result.spans == spans

  var routes: List<Route> = [Route { from: goal, bytes: 0, leg: none }]
  for at, span in reverse spans {
    invariant is_ordered(routes) and is_linked(routes, spans, goal)
    invariant every i in at..spans.size { is_no_shortcut(spans[i], routes) }
    invariant every route in routes { route.bytes <= bytes_read(spans[at..]) }
    invariant every i in 0..at {
      every route in routes { route.leg is none or spans[i].start <= route.from }
    }

    if span.start < goal { add_route(edit routes, span) }
  }

  Routes { goal, spans: proof_only(spans), routes }
}

fn add_route(edit routes: List<Route>, span: Span) {
  proved require is_ordered(routes)
  proved require every route in routes { route.bytes + span.bytes <= Int.max_value() }

  next = find_cheapest(routes, span.end) else return
  bytes = routes[next].bytes + span.bytes

  // The new route starts earliest, so it replaces all that cost more. Those that cost the same
  // stay, since it may go on by one of them if its own log has no bytes.
  routes.truncate(routes.partition_point(route => route.bytes <= bytes))
  routes.push(Route { from: span.start, bytes, leg: Leg { span, next } })
}

fn find_cheapest(routes: [Route], position: Position) -> Size? {
  proved require is_ordered(routes)
  claim if result is some(index) { index < routes.size and routes[index].from <= position }
  claim every i in 0..(result else routes.size) { routes[i].from > position }

  index = routes.partition_point(route => route.from > position)
  if index < routes.size { index } else { none }
}

// Returns none if there's a gap on the way.
pub fn Routes.bytes_from(self, start: Position) -> ByteCount? {
  claim every rival: List<Span> {
    if is_chain(rival, @spans, start, @goal) {
      result is some(bytes) and bytes <= bytes_read(rival)
    }
  } by {
    if is_chain(rival, @spans, start, @goal) {
      no_chain_is_cheaper(@routes, @spans, rival, start, @goal)
    }
  }

  claim if is_covered(@spans, start, @goal) { result is not none } by {
    covered_can_finish(@routes, @spans, start, @goal)
  }

  @routes[try find_cheapest(@routes, start)].bytes
}

// Each step is trimmed to begin where the one before it ended, and the last ends at the goal.
pub fn Routes.steps_from(self, start: Position) -> List<Span>? {
  require start <= @goal
  claim (result is none) == (@bytes_from(start) is none)
  claim if result is some(steps) {
    is_chain(steps, @spans, start, @goal) and @bytes_from(start) == bytes_read(steps)
  }

  first = try find_cheapest(@routes, start)
  var index = first, position = start, steps = List<Span>()
  while @routes[index].leg is some(leg) {
    decreases index
    invariant 0 <= index < @routes.size and @routes[index].from <= position <= @goal
    invariant index == 0 or @routes[index - 1].from > position
    invariant is_chain(steps, @spans, start, position)
    invariant bytes_read(steps) + @routes[index].bytes == @routes[first].bytes

    end = min(leg.span.end, @goal)
    steps.push(Span { ..leg.span, start: position, end })
    position = end
    index = leg.next
  }

  steps
}

// Why the routes join up, and why no other chain is cheaper.
part of routes

spec fn is_ordered(routes: [Route]) -> Bool {
  every i in 0..routes.size {
    every j in i..routes.size {
      routes[i].from >= routes[j].from and routes[i].bytes <= routes[j].bytes
    }
  }
}

// Each route but the goal's reads a real span, and goes on by the cheapest route from its end.
spec fn is_linked(routes: [Route], spans: [Span], goal: Int) -> Bool {
  routes.size > 0
    and routes[0].from == goal
    and routes[0].bytes == 0
    and routes[0].leg is none
    and every i in 1..routes.size {
      routes[i].leg is some(leg)
        and spans.has(leg.span)
        and routes[i].from == leg.span.start
        and leg.next < i
        and routes[leg.next].from <= leg.span.end
        and (leg.next == 0 or routes[leg.next - 1].from > leg.span.end)
        and routes[i].bytes == leg.span.bytes + routes[leg.next].bytes
    }
}

spec fn can_finish(routes: [Route], position: Int, bytes: Int) -> Bool {
  any route in routes { route.from <= position and route.bytes <= bytes }
}

// Reading the span and then taking a route is never cheaper than a route that's already known.
spec fn is_no_shortcut(span: Span, routes: [Route]) -> Bool {
  every route in routes {
    if route.from <= span.end { can_finish(routes, span.start, span.bytes + route.bytes) }
  }
}

// If no one span is a shortcut, then no chain of them is.
proof fn no_chain_is_cheaper(routes: [Route], spans: [Span], steps: [Span], start: Int, goal: Int) {
  require can_finish(routes, goal, 0) and every span in spans { is_no_shortcut(span, routes) }
  require is_chain(steps, spans, start, goal)
  claim can_finish(routes, start, bytes_read(steps))

  if steps.size > 0 {
    no_chain_is_cheaper(routes, spans, steps[1..], steps[0].end, goal)
  }
}

pub proof fn replays_each_once(steps: [Span], spans: [Span], start: Int, goal: Int) {
  require is_chain(steps, spans, start, goal)
  claim start <= goal
  claim every change: Int {
    steps.count(step => step.start <= change < step.end)
      == if start <= change < goal { 1 } else { 0 }
  }

  if steps.size > 0 { replays_each_once(steps[1..], spans, steps[0].end, goal) }
}

proof fn covered_can_finish(routes: [Route], spans: [Span], start: Int, goal: Int) {
  require can_finish(routes, goal, 0) and every span in spans { is_no_shortcut(span, routes) }
  require is_covered(spans, start, goal)
  decreases max(goal - start, 0)
  claim any route in routes { route.from <= start }

  if start < goal { covered_can_finish(routes, spans, start + 1, goal) }
}

pub proof fn chain_is_covered(steps: [Span], spans: [Span], start: Int, goal: Int) {
  require is_chain(steps, spans, start, goal)
  claim is_covered(spans, start, goal)

  if steps.size > 0 { chain_is_covered(steps[1..], spans, steps[0].end, goal) }
}

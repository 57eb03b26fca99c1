// A mark shows that the database was no further than its position until its earliest. With errors,
// marks that are in order of position needn't be in order of time. A frontier leaves out those that
// add nothing to a lower one, so that the rest are in both orders, and can be searched by either.
import ./instant { Time }
import ./inventory { Mark, Position }

pub spec fn is_frontier_of(frontier: [Mark], marks: [Mark]) -> Bool {
  is_rising(frontier) and (every kept in frontier { marks.has(kept) }) and every mark in marks {
    any kept in frontier {
      kept.position <= mark.position and kept.earliest() >= mark.earliest()
    }
  }
}

spec fn is_rising(frontier: [Mark]) -> Bool {
  every i in 0..frontier.size {
    every j in i..frontier.size {
      frontier[i].position <= frontier[j].position
        and frontier[i].earliest() <= frontier[j].earliest()
    }
  }
}

pub fn find_frontier(marks: [Mark]) -> List<Mark> {
  proved require every i in 1..marks.size { marks[i - 1].position <= marks[i].position }
  claim is_frontier_of(result, marks)

  var frontier = List<Mark>()
  for index, mark in marks {
    invariant is_frontier_of(frontier, marks[..index])

    if frontier.last() is some(last) and last.earliest() >= mark.earliest() { continue }
    frontier.push(mark)
  }

  frontier
}

// Returns the lowest of the marks that surely weren't before the time.
pub fn lowest_from(frontier: [Mark], at: Time) -> Mark? {
  proved require is_rising(frontier)
  claim if result is some(lowest) { frontier.has(lowest) and lowest.earliest() >= at }
  claim every mark in frontier {
    if mark.earliest() >= at { result is some(lowest) and lowest.position <= mark.position }
  }

  frontier.get(frontier.partition_point(mark => mark.earliest() < at))
}

// Returns the last time at which the database surely wasn't past the position.
pub fn last_time_within(frontier: [Mark], position: Position) -> Time? {
  proved require is_rising(frontier)
  claim if result is some(last) {
    any mark in frontier { mark.position <= position and mark.earliest() == last }
  }

  claim every mark in frontier {
    if mark.position <= position { result is some(last) and mark.earliest() <= last }
  }

  frontier.get(frontier.partition_point(mark => mark.position <= position) - 1)?.earliest()
}

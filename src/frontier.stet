// A record shows that the database was no further than its position until its earliest. With
// errors, records that are in order of position needn't be in order of time. A frontier leaves out
// those that add nothing to a lower one, so that the rest are in both orders, and can be searched
// by either.
import ./instant { Time }
import ./inventory { Position, Record }

pub spec fn is_frontier_of(frontier: [Record], records: [Record]) -> Bool {
  is_rising(frontier)
    and (every kept in frontier { records.has(kept) })
    and every record in records {
      any kept in frontier {
        kept.position <= record.position and kept.earliest() >= record.earliest()
      }
    }
}

spec fn is_rising(frontier: [Record]) -> Bool {
  every i in 0..frontier.size {
    every j in i..frontier.size {
      frontier[i].position <= frontier[j].position
        and frontier[i].earliest() <= frontier[j].earliest()
    }
  }
}

pub fn find_frontier(records: [Record]) -> List<Record> {
  proved require every i in 1..records.size { records[i - 1].position <= records[i].position }
  claim is_frontier_of(result, records)

  var frontier = List<Record>()
  for index, record in records {
    invariant is_frontier_of(frontier, records[..index])

    if frontier.last() is some(last) and last.earliest() >= record.earliest() { continue }
    frontier.push(record)
  }

  frontier
}

// Returns the lowest of the records that surely weren't before the time.
pub fn lowest_from(frontier: [Record], at: Time) -> Record? {
  proved require is_rising(frontier)
  claim if result is some(lowest) { frontier.has(lowest) and lowest.earliest() >= at }
  claim every record in frontier {
    if record.earliest() >= at {
      result is some(lowest) and lowest.position <= record.position
    }
  }

  frontier.get(frontier.partition_point(record => record.earliest() < at))
}

// Returns the last time at which the database surely wasn't past the position.
pub fn last_time_within(frontier: [Record], position: Position) -> Time? {
  proved require is_rising(frontier)
  claim if result is some(last) {
    any record in frontier { record.position <= position and record.earliest() == last }
  }

  claim every record in frontier {
    if record.position <= position { result is some(last) and record.earliest() <= last }
  }

  frontier.get(frontier.partition_point(record => record.position <= position) - 1)?.earliest()
}

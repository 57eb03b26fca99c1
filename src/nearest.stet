// Finds the recoverable instants on each side of one that can't be recovered.
import ./history { History, Span }
import ./instant { Instant }
import ./inventory { Position }

pub data Nearest { before: Instant?, after: Instant? }

// One snapshot can be brought forward to every instant from `first` to `last`.
data Window { first: Instant, last: Instant }

// Positions that the logs cover with no gap.
data Run { start: Position, end: Position }

pub fn find(history: History, target: Instant) -> Nearest {
  windows = find_windows(history)
  Nearest {
    before: windows.map(window => window.last).filter(last => last < target).max(),
    after: windows.map(window => window.first).filter(first => first > target).min(),
  }
}

fn find_windows(history: History) -> List<Window> {
  runs = merge(history.spans)
  history.snapshots.filter_map(snapshot => {
    last = try history.last_instant_covered(furthest_from(snapshot.start, runs))
    if snapshot.finished_at <= last { Window { first: snapshot.finished_at, last } } else { none }
  })
}

// The spans are in order of their starts, and so are the runs.
fn merge(spans: [Span]) -> List<Run> {
  var runs = List<Run>()
  for span in spans {
    if edit runs.last() is some(run) and span.start <= run.end {
      run.end = max(run.end, span.end)
    } else {
      runs.push(Run { start: span.start, end: span.end })
    }
  }

  runs
}

fn furthest_from(start: Position, runs: [Run]) -> Position {
  run = runs.get(runs.partition_point(each => each.start <= start) - 1) else return start
  max(start, run.end)
}

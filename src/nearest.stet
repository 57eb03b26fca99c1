// Finds the recoverable instants on each side of one that can't be recovered.
import ./history { History, Span }
import ./instant { Instant, Precision }
import ./inventory { Backup, Position }
import ./plan { is_recoverable, can_roll_forward }
import ./routes { holds, is_covered }

pub data Nearest { before: Instant?, after: Instant? }

// One snapshot can be brought forward to every instant from `first` to `last`.
data Window { first: Instant, last: Instant }

// Positions that the logs cover with no gap.
data Run { start: Position, end: Position }

// Whether each instant that's offered passes the test, and no nearer one on its side does.
pub spec fn are_nearest(nearest: Nearest, target: Instant, passes: fn(Instant) -> Bool) -> Bool {
  (if nearest.before is some(before) { before < target and passes(before) })
    and (if nearest.after is some(after) { after > target and passes(after) })
    and every at: Instant {
      if passes(at) {
        (nearest.before is some(before) and at <= before)
          or (nearest.after is some(after) and at >= after)
      }
    }
}

pub fn find(history: History, target: Instant, precision: Precision) -> Nearest {
  proved require not is_recoverable(history, target)
  claim are_nearest(result, target, at => precision.allows(at) and is_recoverable(history, at))

  windows = find_windows(history, precision)
  Nearest {
    before: windows.map(window => window.last).filter(last => last < target).max(),
    after: windows.map(window => window.first).filter(first => first > target).min(),
  }
}

fn find_windows(history: History, precision: Precision) -> List<Window> {
  claim every window in result {
    window.first <= window.last and precision.allows(window.first) and precision.allows(window.last)
  }

  // All that's in a window can be restored, and what's left out is only what the precision forbids.
  claim every at: Instant {
    if any window in result { window.first <= at <= window.last } {
      is_recoverable(history, at)
    } else {
      not (precision.allows(at) and is_recoverable(history, at))
    }
  }

  runs = merge(history.spans)
  var windows = List<Window>()
  for snapshot in history.snapshots {
    exact = window_of(snapshot, history, runs) else continue
    if exact.narrowed_to(precision) is some(window) { windows.push(window) }
  }

  windows
}

// Rounds both ends inward, so that they can still be restored. A window that lies between two whole
// seconds has neither to offer.
fn Window.narrowed_to(self, precision: Precision) -> Window? {
  first = try @first.round_up(precision)
  last = @last.round_down(precision)
  if first <= last { Window { first, last } } else { none }
}

fn window_of(snapshot: Backup, history: History, runs: [Run]) -> Window? {
  proved require are_runs_of(runs, history.spans)
  claim if result is some(window) { window.first <= window.last }
  claim every at: Instant {
    can_roll_forward(snapshot, history, at)
      == (result is some(window) and window.first <= at <= window.last)
  }

  last = try history.last_instant_covered(furthest_from(snapshot.start, runs))
  first = snapshot.latest()

  // An error only moves `first` later and `last` earlier, so a window stays in the years 0 to 9999.
  if first <= last { Window { first: Instant(first), last: Instant(last) } } else { none }
}

spec fn are_runs_of(runs: [Run], spans: [Span]) -> Bool {
  are_apart(runs) and every change: Int { is_in_run(runs, change) == holds(spans, change) }
}

// Whether the runs are in order, with a gap after each.
spec fn are_apart(runs: [Run]) -> Bool {
  every i in 0..runs.size {
    runs[i].start < runs[i].end and every j in i + 1..runs.size { runs[i].end < runs[j].start }
  }
}

spec fn is_in_run(runs: [Run], change: Int) -> Bool {
  any run in runs { run.start <= change < run.end }
}

fn merge(spans: [Span]) -> List<Run> {
  proved require every i in 1..spans.size { spans[i - 1].start <= spans[i].start }
  proved require every span in spans { span.start < span.end }
  claim are_runs_of(result, spans)

  var runs = List<Run>()
  for at, span in spans {
    // The spans come in order of their starts, so only the last run can grow.
    invariant are_runs_of(runs, spans[..at])
    invariant at == 0 or every run in runs { run.start <= spans[at - 1].start }

    if edit runs.last() is some(run) and span.start <= run.end {
      run.end = max(run.end, span.end)
    } else {
      runs.push(Run { start: span.start, end: span.end })
    }
  }

  runs
}

// Returns the first change from `start` on that no log holds.
fn furthest_from(start: Position, runs: [Run]) -> Position {
  proved require are_apart(runs)
  claim result >= start and not is_in_run(runs, result)
  claim every change in start..result { is_in_run(runs, change) }

  run = runs.get(runs.partition_point(each => each.start <= start) - 1) else return start
  max(start, run.end)
}

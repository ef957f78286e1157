// Sets of minutes, kept as runs so that their cost doesn't depend on how long they are.

import ./span { Span }

// The minutes from `start` up to `end`. Unlike a Span, it may be empty, or relative to another
// time.
pub data Run { start: Int, end: Int }

// The runs are in order, none is empty, and no two touch.
pub type TimeSet { pub readonly runs: List<Run> }

// The runs may be empty, overlapping or in any order.
pub fn TimeSet.of(take runs: List<Run>) -> TimeSet {
  runs.sort_by(run => run.start)
  var merged = List<Run>()
  for run in runs {
    if run.start >= run.end { continue }
    if edit merged.last() is some(last) and run.start <= last.end {
      last.end = max(last.end, run.end)
    } else {
      merged.push(run)
    }
  }

  TimeSet { runs: merged }
}

pub fn TimeSet.of_spans(spans: [Span]) -> TimeSet {
  TimeSet.of(spans.map(span => Run { start: span.start, end: span.end }))
}

pub fn TimeSet.is_empty(self) -> Bool { @runs.is_empty() }

pub fn TimeSet.has(self, minute: Int) -> Bool { @run_at(minute) is not none }

pub fn TimeSet.run_at(self, minute: Int) -> Run? {
  run = try @runs_from(minute).first()
  if run.start <= minute { run } else { none }
}

// The part of the set from `start` up to `end`.
pub fn TimeSet.between(self, start: Int, end: Int) -> TimeSet {
  var runs = List<Run>()
  for run in @runs_from(start) {
    part = Run { start: max(run.start, start), end: min(run.end, end) }
    if part.start >= part.end { break }
    runs.push(part)
  }

  TimeSet { runs }
}

pub fn TimeSet.intersection(self, other: TimeSet) -> TimeSet {
  TimeSet { runs: @runs.flat_map(run => other.between(run.start, run.end).runs) }
}

// The set without the minutes of `other`, once those have been moved later by `shift`.
pub fn TimeSet.without(self, other: TimeSet, shift: Int = 0) -> TimeSet {
  var runs = List<Run>()
  for run in @runs {
    var start = run.start
    for hole in other.runs_from(run.start - shift) {
      if hole.start + shift >= run.end { break }
      if start < hole.start + shift { runs.push(Run { start, end: hole.start + shift }) }
      start = hole.end + shift
    }

    if start < run.end { runs.push(Run { start, end: run.end }) }
  }

  TimeSet { runs }
}

// The whole of each run that shares a minute with `other`.
pub fn TimeSet.runs_touched_by(self, other: TimeSet) -> TimeSet {
  var runs = List<Run>()
  for part in other.runs {
    for run in @runs_from(part.start) {
      if run.start >= part.end { break }
      if runs.last() != run { runs.push(run) }
    }
  }

  TimeSet { runs }
}

// The times at which something can start, if `part` of it has to be inside this set. The part is
// relative to that start.
pub fn TimeSet.starts_that_fit(self, part: Run) -> TimeSet {
  require part.start < part.end

  TimeSet.of(@runs.map(run => Run { start: run.start - part.start, end: run.end - part.end + 1 }))
}

// The runs that have a minute at or after this one.
fn TimeSet.runs_from(self, minute: Int) -> [Run] {
  @runs[@runs.partition_point(run => run.end <= minute)..]
}

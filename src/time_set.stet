// Sets of minutes, kept as runs so that their cost doesn't depend on how long they are.

import ./span { Span }

// The minutes from `start` up to `end`. Unlike a Span, it may be empty, or relative to another
// time.
pub data Run { start: Int, end: Int }

pub type TimeSet { pub readonly runs: List<Run> }
  claim is_canonical(@runs)

// The runs are in order, none is empty, and no two touch.
pub spec fn is_canonical(runs: [Run]) -> Bool {
  every j, later in runs {
    later.start < later.end and every i in 0..j { runs[i].end < later.start }
  }
}

// What a list of runs means. Each operation's claim says which minutes its result has.
pub spec fn is_in(minute: Int, runs: [Run]) -> Bool {
  any run in runs { run.start <= minute < run.end }
}

// The runs may be empty, overlapping or in any order.
pub fn TimeSet.of(take runs: List<Run>) -> TimeSet {
  claim every minute: Int { is_in(minute, result.runs) == is_in(minute, old runs) }

  runs.sort_by(run => run.start)
  var merged = List<Run>()
  for done, run in runs {
    invariant every kept in merged {
      every i in done..runs.size { kept.start <= runs[i].start }
    }

    invariant every minute: Int { is_in(minute, merged) == is_in(minute, runs[..done]) }

    if run.start >= run.end { continue }
    if edit merged.last() is some(last) and run.start <= last.end {
      last.end = max(last.end, run.end)
    } else {
      merged.push(run)
    }
  }

  TimeSet { runs: merged }
}

pub fn TimeSet.of_spans(spans: [Span]) -> TimeSet {
  claim every minute: Int {
    is_in(minute, result.runs) == any span in spans { span.start <= minute < span.end }
  }

  TimeSet.of(spans.map(span => Run { start: span.start, end: span.end }))
}

pub fn TimeSet.union(sets: [TimeSet]) -> TimeSet {
  claim every minute: Int {
    is_in(minute, result.runs) == any set in sets { is_in(minute, set.runs) }
  }

  TimeSet.of(sets.flat_map(set => set.runs))
}

pub fn TimeSet.is_empty(self) -> Bool {
  claim result == every minute: Int { not is_in(minute, @runs) }

  prove @runs.is_empty() or is_in(@runs[0].start, @runs)
  @runs.is_empty()
}

pub fn TimeSet.has(self, minute: Int) -> Bool {
  claim result == is_in(minute, @runs)

  @run_at(minute) is not none
}

pub fn TimeSet.run_at(self, minute: Int) -> Run? {
  claim (result is not none) == is_in(minute, @runs)
  claim if result is some(found) { @runs.has(found) and found.start <= minute < found.end }

  run = try @runs_from(minute).first()
  if run.start <= minute { run } else { none }
}

// The part of the set from `start` up to `end`.
pub fn TimeSet.between(self, start: Int, end: Int) -> TimeSet {
  claim every minute: Int {
    is_in(minute, result.runs) == (is_in(minute, @runs) and start <= minute < end)
  }

  claim every run in result.runs { start <= run.start and run.end <= end }

  var runs = List<Run>()
  rest = @runs_from(start)
  for done, run in rest {
    invariant runs.size == done and is_canonical(runs)
    invariant every i in 0..done {
      runs[i].start == max(rest[i].start, start) and runs[i].end == min(rest[i].end, end)
    }

    part = Run { start: max(run.start, start), end: min(run.end, end) }
    if part.start >= part.end { break }
    runs.push(part)
  }

  TimeSet { runs }
}

pub fn TimeSet.intersection(self, other: TimeSet) -> TimeSet {
  claim every minute: Int {
    is_in(minute, result.runs) == (is_in(minute, @runs) and is_in(minute, other.runs))
  }

  var runs = List<Run>()
  for done, run in @runs {
    invariant every kept in runs { done > 0 and kept.end <= @runs[done - 1].end }

    runs.append(other.between(run.start, run.end).runs)
  }

  TimeSet { runs }
}

const everything = Run { start: Int.min_value(), end: Int.max_value() }

// The part of the set inside `bounds`, without the minutes of `other`, once those have been moved
// later by `shift`. The search's inner loop uses this, since `between` would make a second set.
pub fn TimeSet.without(self, other: TimeSet, shift: Int = 0, bounds: Run = everything) -> TimeSet {
  claim every minute: Int {
    is_in(minute, result.runs)
      == (is_in(minute, @runs)
        and bounds.start <= minute < bounds.end
        and not is_in(minute - shift, other.runs))
  }

  var runs = List<Run>()
  for done, whole in @runs {
    invariant every kept in runs { done > 0 and kept.end <= @runs[done - 1].end }

    // The result so far is the runs that are done, without their holes.
    invariant every minute: Int {
      is_in(minute, runs)
        == (is_in(minute, @runs[..done])
          and bounds.start <= minute < bounds.end
          and not is_in(minute - shift, other.runs))
    }

    run = Run { start: max(whole.start, bounds.start), end: min(whole.end, bounds.end) }
    if run.start >= run.end { continue }

    var start = run.start
    holes = other.runs_from(run.start - shift)
    for passed, hole in holes {
      invariant start == if passed == 0 { run.start } else { holes[passed - 1].end + shift }
      invariant every kept in runs { kept.end < start and kept.end <= run.end }
      invariant every minute: Int {
        is_in(minute, runs)
          == ((is_in(minute, @runs[..done]) or run.start <= minute < min(start, run.end))
            and bounds.start <= minute < bounds.end
            and not is_in(minute - shift, other.runs))
      }

      if hole.start + shift >= run.end { break }
      if start < hole.start + shift { runs.push(Run { start, end: hole.start + shift }) }
      start = hole.end + shift
    }

    if start < run.end { runs.push(Run { start, end: run.end }) }
  }

  TimeSet { runs }
}

// The whole of each run that shares a minute with `other`.
pub fn TimeSet.runs_touched_by(self, other: TimeSet) -> TimeSet {
  claim every run: Run {
    result.runs.has(run) == (@runs.has(run) and touches(run, other.runs))
  }

  var runs = List<Run>()
  for done, part in other.runs {
    invariant is_canonical(runs)
    invariant every run in runs { @runs.has(run) and touches(run, other.runs[..done]) }

    rest = @runs_from(part.start)
    for passed, run in rest {
      invariant is_canonical(runs)
      invariant every kept in runs {
        kept.start < part.start or (passed > 0 and kept.start <= rest[passed - 1].start)
      }

      invariant every i in 0..passed { runs.has(rest[i]) }

      if run.start >= part.end { break }
      if runs.last() != run { runs.push(run) }
    }
  }

  TimeSet { runs }
}

pub spec fn touches(run: Run, others: [Run]) -> Bool {
  any other in others { run.start < other.end and other.start < run.end }
}

// The times at which something can start, if `part` of it has to be inside this set. The part is
// relative to that start.
pub fn TimeSet.starts_that_fit(self, part: Run) -> TimeSet {
  require part.start < part.end
  claim every start: Int {
    is_in(start, result.runs) == has_all(@runs, start + part.start, start + part.end)
  }

  prove every start: Int {
    has_all(@runs, start + part.start, start + part.end) == any run in @runs {
      run.start <= start + part.start and start + part.end <= run.end
    }
  } by {
    one_run_has_all(@runs, start + part.start, start + part.end)
  }

  TimeSet.of(@runs.map(run => Run { start: run.start - part.start, end: run.end - part.end + 1 }))
}

// Whether the runs have each minute from `start` up to `end`.
pub spec fn has_all(runs: [Run], start: Int, end: Int) -> Bool {
  every minute in start..end { is_in(minute, runs) }
}

// Since runs don't touch, a stretch that's in the set is in a single one.
pub proof fn one_run_has_all(runs: [Run], start: Int, end: Int) {
  require is_canonical(runs), start < end
  claim has_all(runs, start, end) == any run in runs { run.start <= start and end <= run.end }

  if has_all(runs, start, end) {
    prove every run in runs { not is_in(run.end, runs) }
  }
}

// The runs that have a minute at or after this one.
fn TimeSet.runs_from(self, minute: Int) -> [Run] {
  claim result.size <= @runs.size and result == @runs[@runs.size - result.size..]
  claim every i, run in @runs { (minute < run.end) == (i >= @runs.size - result.size) }
  claim is_canonical(result) and every run in result { minute < run.end }
  claim every later: Int {
    if minute <= later { is_in(later, result) == is_in(later, @runs) }
  }

  @runs[@runs.partition_point(run => run.end <= minute)..]
}

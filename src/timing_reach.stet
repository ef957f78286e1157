// Rules out a stage in which the client would lie idle for too long. Otherwise the search would try
// every way of filling the time, and find each one too short.

part of timing

// Whether the other treatments, with a full pause after each, could last until this one can start.
fn Interleaver.can_wait_for(self, stage: Stage, next: Pending) -> Bool {
  earliest = next.earliest_start() else return false
  earliest <= stage.latest_start
    or earliest - stage.latest_start
      <= stage.pending.sum(other => @time_filled_by(other, next, earliest))
}

// The most time that `other` could fill if it starts before this minute, and leaves room for
// `next`.
fn Interleaver.time_filled_by(self, other: Pending, next: Pending, minute: Int) -> Int {
  early = Pending { ..other, starts: other.starts.map(starts => starts.between(0, minute)) }
  if @pair_has_room(early, next) { @longest[other.index] + @max_pause } else { 0 }
}

fn Pending.earliest_start(self) -> Int? {
  var earliest: Int? = none
  for starts in @starts {
    if starts.runs.first() is some(run) { earliest = min(run.start, earliest else run.start) }
  }

  earliest
}

// The latest that a visit from `start` could end, or none if nothing can start then. It can't go
// on past a time, such as a lone technician's lunch, that no treatment and its pause could cover.
fn Interleaver.end_of_reach(self, pending: [Pending], start: Int) -> Int? {
  var covered = List<Run>()
  for next in pending {
    for pace, starts in next.starts {
      minutes = @shapes[next.index][pace].minutes + @max_pause
      for run in starts.runs {
        covered.push(Run { start: run.start, end: run.end - 1 + minutes })
      }
    }
  }

  stretch = try TimeSet.of(covered).run_at(start)
  stretch.end - @max_pause
}

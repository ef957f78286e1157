// Rules out a stage or an end that would leave the client lying idle for too long. Otherwise the
// search would try every way of filling the time, and find each one too short.

part of timing

// Whether the other treatments, with a full pause after each, could last until this one can start.
fn Interleaver.can_wait_for(self, stage: Stage, next: Pending) -> Bool {
  proved require are_distinct(stage.pending, @shapes.size), stage.pending.has(next)
  claim every plan: Plan {
    if @completes(plan, stage) { result }
  }

  earliest = next.earliest_start() else return false
  prove every plan: Plan {
    if @completes(plan, stage) {
      earliest
        <= stage.latest_start
          + stage.pending.sum(other => @time_begun_before(plan, other, earliest))
    }
  } by {
    those_before_fill_the_time(self, plan, stage, next, earliest)
  }

  earliest <= stage.latest_start
    or earliest - stage.latest_start
      <= stage.pending.sum(other => @time_filled_by(other, next, earliest))
}

// The most time that `other` could fill, if it starts before this minute and lets `next` fit.
fn Interleaver.time_filled_by(self, other: Pending, next: Pending, minute: Int) -> Int {
  claim result >= 0
  claim every plan: Plan {
    if @is_left_open(plan, [other, next]) and minute <= plan.starts[next.index] {
      @time_begun_before(plan, other, minute) <= result
    }
  }

  early = Pending {
    ..other,
    starts: other.starts.map(starts => starts.between(Int.min_value(), minute)),
  }

  if @pair_has_room(early, next) { @longest[other.index] + @max_pause } else { 0 }
}

fn Pending.earliest_start(self) -> Int? {
  claim every starts in @starts {
    every run in starts.runs { result is some(earliest) and earliest <= run.start }
  }

  var earliest: Int? = none
  for starts in @starts {
    if starts.runs.first() is some(run) { earliest = min(run.start, earliest else run.start) }
  }

  earliest
}

// The latest that a visit from `start` could end, or none if nothing can start then. It can't go
// on past a time, such as a lone technician's lunch, that no treatment and its pause could cover.
fn Interleaver.end_of_reach(self, pending: [Pending], start: Int) -> Int? {
  proved require pending.size == @shapes.size, every i, next in pending { next.index == i }
  claim every plan: Plan {
    if @is_left_open(plan, pending) and plan.start == start {
      result is some(end) and plan.end <= end
    }
  }

  var covered = List<Run>()
  for done, next in pending {
    invariant every plan: Plan {
      if @is_left_open(plan, pending) {
        every i in 0..done { @is_covered(plan, i, covered) }
      }
    }

    for pace, starts in next.starts {
      invariant every plan: Plan {
        if @is_left_open(plan, pending) and plan.paces[done] < pace {
          @is_covered(plan, done, covered)
        }
      }

      minutes = @shapes[next.index][pace].minutes + @max_pause
      for run in starts.runs {
        covered.push(Run { start: run.start, end: run.end - 1 + minutes })
      }
    }
  }

  spec runs = covered
  stretches = TimeSet.of(covered)
  prove every plan: Plan {
    if @is_left_open(plan, pending) {
      any run in stretches.runs { run.start <= plan.start and plan.end + @max_pause <= run.end }
    }
  } by {
    one_run_covers_the_visit(self, plan, runs, stretches)
  }

  stretch = try stretches.run_at(start)
  stretch.end - @max_pause
}

// The most that a treatment and a pause after it could last, if it starts before this minute.
spec fn Interleaver.time_begun_before(self, plan: Plan, next: Pending, minute: Int) -> Int {
  minutes = @longest.get(next.index) else return 0
  start = plan.starts.get(next.index) else return 0
  if start < minute { minutes + @max_pause } else { 0 }
}

// Up to a treatment's start, the client is kept busy by those that start before it.
proof fn those_before_fill_the_time(
  interleaver: Interleaver,
  plan: Plan,
  stage: Stage,
  next: Pending,
  minute: Int,
) {
  require is_good_plan(interleaver.visit, plan), interleaver.follows_on(plan, stage)
  require stage.pending.has(next), minute <= plan.starts[next.index]
  decreases plan.starts[next.index] - plan.start
  claim minute
    <= stage.latest_start
      + stage.pending.sum(other => interleaver.time_begun_before(plan, other, minute))

  if stage.pending.first_where(
    other => comes_soon_after(interleaver.visit, plan, next.index, other.index)
  ) is some(earlier) {
    spec start = min(minute, plan.starts[earlier.index])
    those_before_fill_the_time(interleaver, plan, stage, earlier, start)
    beginning_adds_time(interleaver, plan, stage.pending, start, minute)
  }
}

proof fn beginning_adds_time(
  interleaver: Interleaver,
  plan: Plan,
  pending: [Pending],
  start: Int,
  minute: Int,
) {
  require start <= minute

  spec added = pending.sum(next => interleaver.time_begun_before(plan, next, minute))
    - pending.sum(next => interleaver.time_begun_before(plan, next, start))
  claim added >= 0 and every next in pending {
    interleaver.time_begun_before(plan, next, minute)
        - interleaver.time_begun_before(plan, next, start)
      <= added
  }

  if not pending.is_empty() {
    beginning_adds_time(interleaver, plan, pending[..pending.size - 1], start, minute)
  }
}

// No visit lasts longer than its treatments would one by one, with a full pause after each.
proof fn no_plan_is_longer(interleaver: Interleaver, plan: Plan, stage: Stage) {
  spec pending = stage.pending

  require is_good_plan(interleaver.visit, plan), stage.latest_start == plan.start
  require pending.size == plan.starts.size, every i, next in pending { next.index == i }

  spec total = interleaver.longest.sum(minutes => minutes + interleaver.max_pause)
  claim plan.end <= plan.start + total

  prove interleaver.follows_on(plan, stage)

  prove every i, minutes in interleaver.longest {
    plan.starts[i] + minutes <= plan.start + total
  } by {
    those_before_fill_the_time(interleaver, plan, stage, pending[i], plan.starts[i])

    // The treatment's own minutes aren't among those begun before it, so they fit in the total too.
    beginning_adds_time(interleaver, plan, pending, plan.starts[i], plan.end)
  }
}

// Whether one of the runs has all of this treatment, and a full pause after it.
spec fn Interleaver.is_covered(self, plan: Plan, index: Int, runs: [Run]) -> Bool {
  start = plan.starts.get(index) else return false
  treatment = plan.treatments.get(index) else return false
  any run in runs {
    run.start <= start and start + length_of(treatment.steps) + @max_pause <= run.end
  }
}

proof fn one_run_covers_the_visit(
  interleaver: Interleaver,
  plan: Plan,
  covered: [Run],
  stretches: TimeSet,
) {
  require is_good_plan(interleaver.visit, plan)
  require every i in 0..plan.starts.size { interleaver.is_covered(plan, i, covered) }
  require every minute: Int { is_in(minute, stretches.runs) == is_in(minute, covered) }

  spec end = plan.end + interleaver.max_pause
  claim any run in stretches.runs { run.start <= plan.start and end <= run.end }

  prove every i, treatment in plan.treatments {
    has_all(
      covered,
      plan.start,
      plan.starts[i] + length_of(treatment.steps) + interleaver.max_pause,
    )
  } by {
    no_gap_before(interleaver, plan, covered, i)
  }

  one_run_has_all(stretches.runs, plan.start, end)
}

proof fn no_gap_before(interleaver: Interleaver, plan: Plan, covered: [Run], next: Int) {
  require is_good_plan(interleaver.visit, plan), 0 <= next < plan.starts.size
  require every i in 0..plan.starts.size { interleaver.is_covered(plan, i, covered) }
  decreases plan.starts[next] - plan.start

  spec end = plan.starts[next] + length_of(plan.treatments[next].steps) + interleaver.max_pause
  claim has_all(covered, plan.start, end)

  if range_list(0, plan.starts.size)
        .first_where(i => comes_soon_after(interleaver.visit, plan, next, i))
      is some(earlier) {
    no_gap_before(interleaver, plan, covered, earlier)
  }
}

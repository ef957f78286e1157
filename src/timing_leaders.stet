// Why `place_next` loses no plan. In any plan, some pending treatment starts first, or "leads". The
// search rules out each treatment as the leader, at one pace and start after another.

part of timing

// Whether the plan is a good one, and each pending treatment still has its start in it.
spec fn Interleaver.is_left_open(self, plan: Plan, pending: [Pending]) -> Bool {
  is_good_plan(@visit, plan)
    and every next in pending { starts_among(plan, next.index, next.starts) }
}

// Whether each pending treatment starts by the stage's latest start, or soon after another.
spec fn Interleaver.follows_on(self, plan: Plan, stage: Stage) -> Bool {
  every next in stage.pending {
    next.index < plan.starts.size
      and (plan.starts[next.index] <= stage.latest_start
        or any other in stage.pending { comes_soon_after(@visit, plan, next.index, other.index) })
  }
}

// Whether the plan is one of the ways to go on from this stage.
spec fn Interleaver.completes(self, plan: Plan, stage: Stage) -> Bool {
  @is_left_open(plan, stage.pending) and @follows_on(plan, stage) and stage.end <= plan.end
}

spec fn Interleaver.is_dead_end(self, stage: Stage, deadline: Int) -> Bool {
  every plan: Plan {
    if @completes(plan, stage) { plan.end > deadline }
  }
}

spec fn Interleaver.leads(self, plan: Plan, stage: Stage, position: Int, deadline: Int) -> Bool {
  @completes(plan, stage)
    and plan.end <= deadline
    and 0 <= position < stage.pending.size
    and every other in stage.pending {
      plan.starts[stage.pending[position].index] <= plan.starts[other.index]
    }
}

// None of the first `count` pending treatments leads a plan that ends by the deadline.
spec fn Interleaver.cannot_lead(self, stage: Stage, count: Int, deadline: Int) -> Bool {
  every plan: Plan {
    every position in 0..count { not @leads(plan, stage, position, deadline) }
  }
}

// Nor does this one, at any of its first `count` paces.
spec fn Interleaver.cannot_lead_at_paces(
  self,
  stage: Stage,
  position: Int,
  count: Int,
  deadline: Int,
) -> Bool {
  every plan: Plan {
    if @leads(plan, stage, position, deadline) {
      count <= plan.paces[stage.pending[position].index]
    }
  }
}

spec fn Interleaver.cannot_lead_before(
  self,
  stage: Stage,
  position: Int,
  pace: Int,
  minute: Int,
  deadline: Int,
) -> Bool {
  every plan: Plan {
    if @leads(plan, stage, position, deadline)
        and plan.paces[stage.pending[position].index] == pace {
      minute <= plan.starts[stage.pending[position].index]
    }
  }
}

// Whether `other` can still start at this pace and minute, once `first` has started at `start`.
spec fn Interleaver.can_still_start(
  self,
  other: Pending,
  pace: Int,
  minute: Int,
  first: Shape,
  start: Int,
  deadline: Int,
) -> Bool {
  0 <= pace < other.starts.size
    and is_in(minute, other.starts[pace].runs)
    and other.index < @shapes.size
    and pace < @shapes[other.index].size
    and start <= minute <= deadline - @shapes[other.index][pace].minutes
    and other.index < first.bad_delays.size
    and pace < first.bad_delays[other.index].size
    and not is_in(minute - start, first.bad_delays[other.index][pace].runs)
}

spec fn Interleaver.has_none_left(
  self,
  other: Pending,
  first: Shape,
  start: Int,
  deadline: Int,
) -> Bool {
  every pace in 0..other.starts.size {
    every minute: Int {
      not @can_still_start(other, pace, minute, first, start, deadline)
    }
  }
}

spec fn Interleaver.keeps_all_left(
  self,
  kept: Pending,
  other: Pending,
  first: Shape,
  start: Int,
  deadline: Int,
) -> Bool {
  kept.index == other.index
    and kept.starts.size == other.starts.size
    and every pace, starts in kept.starts {
      every minute: Int {
        if @can_still_start(other, pace, minute, first, start, deadline) {
          is_in(minute, starts.runs)
        }
      }
    }
}

spec fn Interleaver.is_rest_of(
  self,
  rest: [Pending],
  pending: [Pending],
  placed: Int,
  shape: Shape,
  start: Int,
  deadline: Int,
) -> Bool {
  every other in pending {
    other.index == placed or any kept in rest { kept.index == other.index }
  }
    and every kept in rest {
      kept.index != placed
        and any other in pending { @keeps_all_left(kept, other, shape, start, deadline) }
    }
}

// The deadline moves only to just before the end of the best timing.
spec fn Progress.improves_on(self, before: Progress) -> Bool {
  @start == before.start
    and ((@deadline == before.deadline and @best == before.best)
      or (@best is some(timing) and @start + timing.minutes == @deadline + 1 <= before.deadline))
}

spec fn Interleaver.remembers_only_dead_ends(self, progress: Progress) -> Bool {
  every stage in progress.tried { @is_dead_end(stage, progress.deadline) }
}

// What holds each time that the search reaches a stage.
spec fn Interleaver.can_search(self, stage: Stage, progress: Progress) -> Bool {
  are_distinct(stage.pending, @shapes.size)
    and stage.latest_start <= stage.end + @max_pause
    and @remembers_only_dead_ends(progress)
}

proof fn something_leads(interleaver: Interleaver, stage: Stage, deadline: Int) {
  require stage.pending.size > 0, interleaver.cannot_lead(stage, stage.pending.size, deadline)
  claim interleaver.is_dead_end(stage, deadline)

  prove every plan: Plan {
    if interleaver.completes(plan, stage) { plan.end > deadline }
  } by {
    prove not interleaver.leads(plan, stage, first_to_start(plan, stage.pending), deadline)
  }
}

spec fn first_to_start(plan: Plan, pending: [Pending]) -> Int {
  require pending.size > 0, every next in pending { next.index < plan.starts.size }
  claim 0 <= result < pending.size
  claim every other in pending {
    plan.starts[pending[result].index] <= plan.starts[other.index]
  }

  last = pending.size - 1
  if last == 0 { return 0 }
  first = first_to_start(plan, pending[..last])
  if plan.starts[pending[last].index] < plan.starts[pending[first].index] { last } else { first }
}

proof fn too_late_to_lead(
  interleaver: Interleaver,
  stage: Stage,
  position: Int,
  pace: Int,
  start: Int,
  minute: Int,
  deadline: Int,
) {
  require are_distinct(stage.pending, interleaver.shapes.size), 0 <= position < stage.pending.size
  require interleaver.cannot_lead_before(stage, position, pace, start, deadline)

  spec leader = stage.pending[position]

  require 0 <= pace < interleaver.shapes[leader.index].size

  spec shape = interleaver.shapes[leader.index][pace]
  spec work = interleaver.work_besides(stage.pending, position) + shape.hands_on_minutes

  require max(stage.end, start + max(shape.minutes, work)) > deadline

  claim interleaver.cannot_lead_before(
    stage,
    position,
    pace,
    min(minute, stage.latest_start + 1),
    deadline,
  )

  prove every plan: Plan {
    if interleaver.leads(plan, stage, position, deadline) and plan.paces[leader.index] == pace {
      start + work <= deadline
    }
  } by {
    work_needs_time(interleaver, plan, stage.pending, start)
    no_pace_is_quicker(interleaver, plan, stage.pending)
  }
}

proof fn dead_end_rules_out_start(
  interleaver: Interleaver,
  stage: Stage,
  position: Int,
  pace: Int,
  start: Int,
  rest: [Pending],
  old_deadline: Int,
  deadline: Int,
) {
  require 0 <= position < stage.pending.size, are_distinct(stage.pending, interleaver.shapes.size)
  require deadline <= old_deadline, stage.latest_start <= stage.end + interleaver.max_pause

  spec placed = stage.pending[position].index

  require 0 <= pace < interleaver.shapes[placed].size

  spec shape = interleaver.shapes[placed][pace]
  spec end = max(stage.end, start + shape.minutes)
  spec next = Stage { pending: rest, latest_start: end + interleaver.max_pause, end }

  require interleaver.is_rest_of(rest, stage.pending, placed, shape, start, old_deadline),
    interleaver.is_dead_end(next, deadline)
  require interleaver.cannot_lead_before(stage, position, pace, start, old_deadline)

  claim interleaver.cannot_lead_before(stage, position, pace, start + 1, deadline)

  prove every plan: Plan {
    if interleaver.leads(plan, stage, position, old_deadline)
        and plan.paces[placed] == pace
        and plan.starts[placed] == start {
      interleaver.completes(plan, next)
    }
  }
}

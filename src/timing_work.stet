// Rules out a start that leaves too little time for the hands-on work that's still to be done.

part of timing

// The hands-on minutes of the quickest pace that has a start left.
fn Interleaver.least_work(self, next: Pending) -> Int {
  claim result == @work_floor(next)

  var least: Int? = none
  for pace, starts in next.starts {
    invariant least == @least_work_among(next, pace)

    work = @shapes[next.index][pace].hands_on_minutes
    if not starts.is_empty() { least = min(work, least else work) }
  }

  least else 0
}

// Hands-on steps never overlap, so treatments need at least the sum of those minutes.
proof fn work_needs_time(interleaver: Interleaver, plan: Plan, pending: [Pending], start: Int) {
  require is_good_plan(interleaver.visit, plan), are_distinct(pending, plan.starts.size)
  require start <= plan.end, every next in pending { start <= plan.starts[next.index] }
  claim start + pending.sum(next => work_of(plan, next)) <= plan.end

  no_more_work_than_minutes(interleaver.visit, plan, pending, start, plan.end)
  all_work_is_done(interleaver, plan, pending)
}

// The hands-on minutes of the quickest of the first `count` paces that has a start left.
spec fn Interleaver.least_work_among(self, next: Pending, count: Int) -> Int? {
  claim every pace in 0..count {
    if @work_at(next, pace) is some(work) { result is some(least) and least <= work }
  }

  if count <= 0 { return none }
  earlier = @least_work_among(next, count - 1)
  last = @work_at(next, count - 1) else return earlier
  min(last, earlier else last)
}

spec fn Interleaver.work_at(self, next: Pending, pace: Int) -> Int? {
  starts = try next.starts.get(pace)
  shapes = try @shapes.get(next.index)
  shape = try shapes.get(pace)
  if starts.runs.is_empty() { none } else { shape.hands_on_minutes }
}

spec fn Interleaver.work_floor(self, next: Pending) -> Int {
  @least_work_among(next, next.starts.size) else 0
}

// The least hands-on minutes of all the pending treatments but the one at this position.
spec fn Interleaver.work_besides(self, pending: [Pending], position: Int) -> Int {
  require 0 <= position < pending.size

  pending.sum(next => @work_floor(next)) - @work_floor(pending[position])
}

// A plan has at least the work of one treatment at its own pace, and the others at their quickest.
proof fn no_pace_is_quicker(interleaver: Interleaver, plan: Plan, pending: [Pending]) {
  require is_good_plan(interleaver.visit, plan)
  require every next in pending { starts_among(plan, next.index, next.starts) }

  spec extra =
    pending.sum(next => work_of(plan, next)) - pending.sum(next => interleaver.work_floor(next))
  claim extra >= 0
    and every next in pending { work_of(plan, next) - interleaver.work_floor(next) <= extra }

  if pending.last() is some(last) {
    no_pace_is_quicker(interleaver, plan, pending[..pending.size - 1])
    prove interleaver.work_at(last, plan.paces[last.index]) == work_of(plan, last)
  }
}

spec fn work_of(plan: Plan, next: Pending) -> Int {
  treatment = plan.treatments.get(next.index) else return 0
  work_in(treatment.steps)
}

// The hands-on minutes of a treatment, before this minute from its start.
spec fn work_before(steps: [Step], minute: Int) -> Int {
  claim minute > 0 or result == 0
  claim minute < length_of(steps) or result == work_in(steps)

  last = steps.last() else return 0
  earlier = steps[..steps.size - 1]
  work_before(earlier, minute)
    + if last.kind is :wait { 0 } else { (minute - length_of(earlier)).clamp(0, last.minutes) }
}

spec fn all_work_before(plan: Plan, pending: [Pending], minute: Int) -> Int {
  last = pending.last() else return 0
  treatment = plan.treatments.get(last.index) else return 0
  start = plan.starts.get(last.index) else return 0
  all_work_before(plan, pending[..pending.size - 1], minute)
    + work_before(treatment.steps, minute - start)
}

proof fn all_work_is_done(interleaver: Interleaver, plan: Plan, pending: [Pending]) {
  require is_good_plan(interleaver.visit, plan), are_distinct(pending, plan.starts.size)
  claim all_work_before(plan, pending, plan.end) == pending.sum(next => work_of(plan, next))

  if not pending.is_empty() {
    all_work_is_done(interleaver, plan, pending[..pending.size - 1])
  }
}

proof fn no_more_work_than_minutes(
  visit: PacedVisit,
  plan: Plan,
  pending: [Pending],
  start: Int,
  end: Int,
) {
  require is_good_plan(visit, plan), are_distinct(pending, plan.starts.size)
  require start <= end, every next in pending { start <= plan.starts[next.index] }
  decreases end - start
  claim all_work_before(plan, pending, end) <= end - start

  if start < end {
    no_more_work_than_minutes(visit, plan, pending, start, end - 1)
  }

  one_step_at_a_time(visit, plan, pending, end - 1)
}

proof fn one_step_at_a_time(visit: PacedVisit, plan: Plan, pending: [Pending], minute: Int) {
  require is_good_plan(visit, plan), are_distinct(pending, plan.starts.size)

  spec before = all_work_before(plan, pending, minute)
  spec after = all_work_before(plan, pending, minute + 1)
  claim after == 0 or any next in pending { plan.starts[next.index] <= minute }
  claim after <= before
    or (after == before + 1 and any next in pending {
      is_hands_on(plan.treatments[next.index].steps, minute - plan.starts[next.index])
    })

  if pending.last() is some(last) {
    one_step_at_a_time(visit, plan, pending[..pending.size - 1], minute)
    only_hands_on_adds_work(plan.treatments[last.index].steps, minute - plan.starts[last.index])
  }
}

proof fn only_hands_on_adds_work(steps: [Step], minute: Int) {
  spec added = work_before(steps, minute + 1) - work_before(steps, minute)
  claim added == 0 or (added == 1 and is_hands_on(steps, minute))

  if not steps.is_empty() {
    spec earlier = steps[..steps.size - 1]
    only_hands_on_adds_work(earlier, minute)
  }
}

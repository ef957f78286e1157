// Interleaves a visit's treatments.
//
// A treatment's steps run back to back, so its start and its pace fix all of them. And since the
// client has one pair of hands on them at a time, no choice of technician for one treatment can
// block another. So this search needs to know only when each treatment could start at each pace,
// and not with whom.

// The first three parts rule out what needn't be tried, and the next says why the rest is all
// tried.
part timing_reach, timing_room, timing_work, timing_leaders, timing_ties

import ./fitting {
  Plan, comes_soon_after, is_allowed, is_bad_delay, is_good_plan, is_hands_on, length_of, offset_of,
  starts_among, work_in,
}
import ./paces { PacedVisit }
import ./request { Step, Treatment }
import ./span { last_minute }
import ./time_set { Run, TimeSet, has_all, is_in, one_run_has_all }

// A treatment's start, in minutes from the start of the visit, and which of its paces it goes at.
pub data Placement { offset: Int, pace: Size = 0 }

// Where each treatment goes, and how long the visit takes.
pub data Timing { placements: List<Placement>, minutes: Int }

pub type Interleaver {
  // By treatment and pace.
  shapes: List<List<Shape>>,
  // Each treatment's minutes at its slowest pace.
  longest: List<Int>,
  max_pause: Int,
  pub readonly visit: ProofOnly<PacedVisit>,
}
  claim @max_pause == @visit.max_pause and @shapes.size == @visit.paces.size == @longest.size
  claim every i, shapes in @shapes {
    shapes.size == @visit.paces[i].size and @longest[i] >= 0 and every pace, shape in shapes {
      shape.describes(@visit.paces[i][pace], @visit) and shape.minutes <= @longest[i]
    }
  }

type Shape {
  minutes: Int,
  hands_on_minutes: Int,
  // For each treatment at each pace, the delays after this one's start at which it can't start.
  bad_delays: List<List<TimeSet>>,
}

spec fn Shape.describes(self, treatment: Treatment, visit: PacedVisit) -> Bool {
  @minutes == length_of(treatment.steps)
    and @hands_on_minutes == work_in(treatment.steps)
    and @bad_delays.size == visit.paces.size
    and every i, others in visit.paces {
      @bad_delays[i].size == others.size and every pace, other in others {
        every delay: Int {
          if is_in(delay, @bad_delays[i][pace].runs) { is_bad_delay(treatment, other, delay) }
        }
      }
    }
}

// A treatment that's still to be placed, and the starts that are left for it at each pace.
type Pending { index: Size, starts: List<TimeSet> }

// What's still to be placed, the latest that the next may start, and when the rest finish.
type Stage { pending: List<Pending>, latest_start: Int, end: Int }

spec fn are_distinct(pending: [Pending], count: Int) -> Bool {
  every j, next in pending {
    next.index < count and every i in 0..j { pending[i].index != next.index }
  }
}

type Progress {
  start: Int,
  placements: List<Placement>,
  // A timing has to end by this time to be any better than `best`.
  deadline: Int,
  best: Timing? = none,
  // Stages that have been searched to their end.
  tried: Set<Stage> = Set(),
}

pub fn Interleaver.new(visit: PacedVisit) -> Interleaver {
  claim result.visit == visit

  shapes = visit.paces.map(all => all.map(treatment => Shape.new(treatment, visit)))
  longest = shapes.map(all => all.map(shape => shape.minutes).max() else 0)
  Interleaver { shapes, longest, max_pause: visit.max_pause, visit: proof_only(visit) }
}

fn Shape.new(treatment: Treatment, visit: PacedVisit) -> Shape {
  claim result.describes(treatment, visit)

  Shape {
    minutes: treatment.minutes(),
    hands_on_minutes: treatment.hands_on_minutes(),
    bad_delays: visit.paces.map(others => others.map(other => bad_delays(treatment, other))),
  }
}

// The shortest timing that begins at `start` and ends by `deadline`, in which each treatment starts
// at one of the times that are `allowed` for it at its pace.
pub fn Interleaver.shortest(self, allowed: [List<TimeSet>], start: Int, deadline: Int) -> Timing? {
  require allowed.size == @shapes.size
  claim if result is some(timing) and allowed.size > 0 { start + timing.minutes <= deadline }
  claim every plan: Plan {
    if is_good_plan(@visit, plan)
        and plan.start == start
        and plan.end <= deadline
        and is_allowed(plan, allowed) {
      result is some(timing) and start + timing.minutes <= plan.end
    }
  }

  // No visit lasts longer than its treatments would one by one, with a full pause after each.
  latest_end = min(deadline, start + @longest.sum(minutes => minutes + @max_pause))
  pending = List.filled_by(allowed.size, index => {
    Pending { index, starts: allowed[index].map(starts => starts.between(start, latest_end)) }
  })

  stage = Stage { pending, latest_start: start, end: start }
  prove every plan: Plan {
    if is_good_plan(@visit, plan)
        and plan.start == start
        and plan.end <= deadline
        and is_allowed(plan, allowed) {
      plan.end <= latest_end and @completes(plan, stage)
    }
  } by {
    no_plan_is_longer(self, plan, stage)
  }

  reach = try @end_of_reach(stage.pending, start)
  placements = List.filled(allowed.size, Placement { offset: 0 })
  var progress = Progress { start, placements, deadline: min(latest_end, reach) }
  @place_next(edit progress, stage)
  progress.best
}

// Tries each pending treatment as the next to start, at each of its paces.
// allow(may-not-terminate): each level of the recursion has one treatment fewer.
fn Interleaver.place_next(self, edit progress: Progress, take stage: Stage) {
  // When it returns, no way to go on from here beats the best timing. See timing_leaders.stet.
  proved require @can_search(stage, progress)
  claim @is_dead_end(old stage, progress.deadline)
  claim if (old stage).end <= (old progress).deadline or not (old stage).pending.is_empty() {
    progress.improves_on(old progress) and @remembers_only_dead_ends(progress)
  }

  if stage.pending.is_empty() {
    progress.best = Timing { placements: progress.placements, minutes: stage.end - progress.start }
    progress.deadline = stage.end - 1
    return
  }

  if @rules_out(stage, progress) { return }

  work_left = stage.pending.sum(next => @least_work(next))
  var is_worth_remembering = false
  spec entry = progress
  for position, next in stage.pending {
    // No plan that would beat the best so far begins with a treatment that has been tried here.
    invariant @cannot_lead(stage, position, progress.deadline)

    other_work = work_left - @least_work(next)
    for pace in 0..next.starts.size {
      // The deadline only moves earlier, so what was ruled out stays so.
      invariant progress.improves_on(entry) and @remembers_only_dead_ends(progress)
      invariant @cannot_lead(stage, position, progress.deadline)
      invariant @cannot_lead_at_paces(stage, position, pace, progress.deadline)

      if @try_starts(edit progress, stage, position, pace, other_work) {
        is_worth_remembering = true
      }
    }
  }

  proof something_leads(self, stage, progress.deadline)

  // A stage that the bounds rule out at once is quicker to search again than to remember.
  if is_worth_remembering { progress.tried.add(stage) }
}

// Whether it's clear, without placing anything, that no way to go on beats the best timing.
fn Interleaver.rules_out(self, stage: Stage, progress: Progress) -> Bool {
  proved require @can_search(stage, progress)
  claim if result { @is_dead_end(stage, progress.deadline) }

  pending = stage.pending
  if not pending.all(next => @can_wait_for(stage, next)) { return true }
  if not @each_pair_has_room(pending) { return true }

  // Many orders of the earlier treatments leave the same choices for the rest.
  if progress.tried.has(stage) { return true }

  // This costs more, and if just three are left, it's no quicker than placing them.
  pending.size > 3 and not @each_trio_has_room(pending)
}

// Tries each start of the pending treatment at this position and pace, if it leaves time for the
// others' hands-on work. Returns whether any did.
fn Interleaver.try_starts(
  self,
  edit progress: Progress,
  stage: Stage,
  position: Size,
  pace: Size,
  other_work: Int,
) -> Bool {
  proved require @can_search(stage, progress), position < stage.pending.size
  proved require other_work == @work_besides(stage.pending, position)
  claim progress.improves_on(old progress) and @remembers_only_dead_ends(progress)
  claim @cannot_lead_before(stage, position, pace, stage.latest_start + 1, progress.deadline)

  next = stage.pending[position]
  shape = @shapes[next.index][pace]
  runs = next.starts[pace].runs
  var has_tried = false
  for done, run in runs {
    invariant done == 0
      or @cannot_lead_before(stage, position, pace, runs[done - 1].end, progress.deadline)

    for start in run.start..min(run.end, stage.latest_start + 1) {
      invariant @cannot_lead_before(stage, position, pace, start, progress.deadline)

      // Hands-on steps never overlap, so all that are left have to fit after this start.
      end = max(stage.end, start + shape.minutes)
      if max(end, start + shape.hands_on_minutes + other_work) > progress.deadline {
        proof too_late_to_lead(self, stage, position, pace, start, run.end, progress.deadline)
        break
      }

      has_tried = true
      @place_at(edit progress, stage, position, pace, start)
    }
  }

  has_tried
}

// Starts the pending treatment at this position, and goes on to place the rest.
fn Interleaver.place_at(
  self,
  edit progress: Progress,
  stage: Stage,
  position: Size,
  pace: Size,
  start: Int,
) {
  proved require @can_search(stage, progress), position < stage.pending.size
  proved require pace < @shapes[stage.pending[position].index].size
  proved require max(stage.end, start + @shapes[stage.pending[position].index][pace].minutes)
    <= progress.deadline
  proved require @cannot_lead_before(stage, position, pace, start, progress.deadline)
  claim progress.improves_on(old progress) and @remembers_only_dead_ends(progress)
  claim @cannot_lead_before(stage, position, pace, start + 1, progress.deadline)

  index = stage.pending[position].index
  shape = @shapes[index][pace]
  rest = @pending_after(stage.pending, index, shape, start, progress.deadline) else return

  progress.placements[index] = Placement { offset: start - progress.start, pace }
  end = max(stage.end, start + shape.minutes)
  spec left = rest
  @place_next(edit progress, Stage { pending: rest, latest_start: end + @max_pause, end })
  proof dead_end_rules_out_start(
    self,
    stage,
    position,
    pace,
    start,
    left,
    (old progress).deadline,
    progress.deadline,
  )
}

// What's left once the treatment `placed` starts at `start` with this shape, or none if another
// then can't fit.
fn Interleaver.pending_after(
  self,
  pending: [Pending],
  placed: Size,
  shape: Shape,
  start: Int,
  deadline: Int,
) -> List<Pending>? {
  proved require are_distinct(pending, @shapes.size)
  claim if result is some(rest) {
    are_distinct(rest, @shapes.size) and @is_rest_of(rest, pending, placed, shape, start, deadline)
  } else {
    any other in pending {
      other.index != placed and @has_none_left(other, shape, start, deadline)
    }
  }

  var rest = List<Pending>()
  for done, other in pending {
    invariant @is_rest_of(rest, pending[..done], placed, shape, start, deadline)

    if other.index == placed { continue }
    rest.push(try @left_for(other, shape, start, deadline))
  }

  rest
}

// The starts that `other` still has once `first` starts at `start`, or none if it has none.
fn Interleaver.left_for(self, other: Pending, first: Shape, start: Int, deadline: Int) -> Pending? {
  claim if result is some(kept) {
    @keeps_all_left(kept, other, first, start, deadline)
  } else {
    @has_none_left(other, first, start, deadline)
  }

  index = other.index
  starts = List.filled_by(other.starts.size, pace => {
    in_time = Run { start, end: deadline - @shapes[index][pace].minutes + 1 }
    other.starts[pace].without(first.bad_delays[index][pace], shift: start, bounds: in_time)
  })

  if starts.all(each => each.is_empty()) { none } else { Pending { index, starts } }
}

// When a treatment needs its technician, in minutes from its start.
pub fn hands_on_runs(treatment: Treatment) -> List<Run> {
  claim every run in result { 0 <= run.start < run.end <= length_of(treatment.steps) }
  claim every run in result {
    every minute in run.start..run.end { is_hands_on(treatment.steps, minute) }
  }

  var runs = List<Run>()
  for i, run in step_runs(treatment) {
    if treatment.steps[i].kind is :hands_on { runs.push(run) }
  }

  runs
}

fn step_runs(treatment: Treatment) -> List<Run> {
  claim result.size == treatment.steps.size and every i, run in result {
    run.start == offset_of(treatment.steps, i) and run.end == offset_of(treatment.steps, i + 1)
  }

  var runs = List<Run>(), start = 0
  for done, step in treatment.steps {
    invariant runs.size == done and start == offset_of(treatment.steps, done)

    runs.push(Run { start, end: start + step.minutes })
    start += step.minutes
  }

  runs
}

// The delays after the start of `first` at which `second` can't start. A negative one is before it.
fn bad_delays(first: Treatment, second: Treatment) -> TimeSet {
  claim every delay: Int {
    if is_in(delay, result.runs) { is_bad_delay(first, second, delay) }
  }

  var delays = List<Run>()
  if first.after.has(second.name) {
    delays.push(Run { start: 1 - second.minutes(), end: last_minute })
  }

  if second.after.has(first.name) {
    delays.push(Run { start: -last_minute, end: first.minutes() })
  }

  second_runs = step_runs(second)
  for i, a in step_runs(first) {
    invariant every run in delays {
      every delay in run.start..run.end { is_bad_delay(first, second, delay) }
    }

    for j, b in second_runs {
      if first.steps[i].clashes_with(second.steps[j]) {
        delays.push(Run { start: a.start - b.end + 1, end: a.end - b.start })
      }
    }
  }

  TimeSet.of(delays)
}

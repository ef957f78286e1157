// Interleaves a visit's treatments.
//
// A treatment's steps run back to back, so its start fixes all of them. And since the client has
// one pair of hands on them at a time, no choice of technician for one treatment can block another.
// So this search needs to know only when each treatment could start, and not with whom.

part timing_bounds, timing_choices

import ./fitting {
  Plan, comes_soon_after, is_bad_delay, is_good_plan, is_hands_on, length_of, offset_of, work_in,
}
import ./request { Step, Treatment, Visit }
import ./span { last_minute }
import ./time_set { Run, TimeSet, is_in }

// When each treatment starts, and when the last one ends, in minutes from the start of the visit.
pub data Timing { offsets: List<Int>, minutes: Int }

pub type Interleaver { shapes: List<Shape>, max_pause: Int, pub readonly visit: ProofOnly<Visit> }
  claim @max_pause == @visit.max_pause and @shapes.size == @visit.treatments.size
  claim every i, shape in @shapes { shape.describes(@visit.treatments[i], @visit) }

type Shape {
  minutes: Int,
  hands_on_minutes: Int,
  // For each treatment, the delays after this one's start at which it can't start.
  bad_delays: List<TimeSet>,
}

spec fn Shape.describes(self, treatment: Treatment, visit: Visit) -> Bool {
  @minutes == length_of(treatment.steps)
    and @hands_on_minutes == work_in(treatment.steps)
    and @bad_delays.size == visit.treatments.size
    and every i, other in visit.treatments {
      every delay: Int {
        if is_in(delay, @bad_delays[i].runs) { is_bad_delay(treatment, other, delay) }
      }
    }
}

// A treatment that's still to be placed, and the starts that are left for it.
type Pending { index: Size, starts: TimeSet }

type Progress {
  start: Int,
  offsets: List<Int>,
  // A timing has to end by this time to be any better than `best`.
  deadline: Int,
  best: Timing? = none,
  // What was left to place, and when the rest finished, in each case that has been searched.
  tried: Set<(List<Pending>, Int)> = Set(),
}

pub fn Interleaver.new(visit: Visit) -> Interleaver {
  claim result.visit == visit

  shapes = visit.treatments.map(treatment => Shape {
    minutes: treatment.minutes(),
    hands_on_minutes: treatment.hands_on_minutes(),
    bad_delays: visit.treatments.map(other => bad_delays(treatment, other)),
  })

  Interleaver { shapes, max_pause: visit.max_pause, visit: proof_only(visit) }
}

// The shortest timing that begins at `start` and ends by `deadline`, in which each treatment starts
// at one of its `allowed` times.
pub fn Interleaver.shortest(self, allowed: [TimeSet], start: Int, deadline: Int) -> Timing? {
  require allowed.size == @shapes.size
  claim every plan: Plan {
    if is_good_plan(@visit, plan)
        and plan.start == start
        and plan.end <= deadline
        and every i, starts in allowed { is_in(plan.starts[i], starts.runs) } {
      result is some(timing) and start + timing.minutes <= plan.end
    }
  }

  // No visit lasts longer than its treatments would one by one, with a full pause after each.
  latest_end = min(deadline, start + @shapes.sum(shape => shape.minutes + @max_pause))
  pending = List.filled_by(allowed.size, index => {
    Pending { index, starts: allowed[index].between(start, latest_end) }
  })

  prove every plan: Plan {
    if is_good_plan(@visit, plan)
        and plan.start == start
        and plan.end <= deadline
        and every i, starts in allowed { is_in(plan.starts[i], starts.runs) } {
      plan.end <= latest_end
        and @completes(plan, Stage { pending, latest_start: start, end: start })
    }
  } by {
    no_plan_is_longer(self, plan)
  }

  var progress = Progress { start, offsets: List.filled(allowed.size, 0), deadline: latest_end }
  @place_next(edit progress, pending, latest_start: start, end: start)
  progress.best
}

// The timings from `start` that are worth comparing, given one of the shortest. For two treatments,
// that's all those that are as short. More than two can have thousands, so it's just the one, if
// it's allowed.
pub fn Interleaver.choices(self, allowed: [TimeSet], start: Int, shortest: Timing) -> List<Timing> {
  claim every timing in result { timing.minutes == shortest.minutes }

  if @shapes.size != 2 {
    is_allowed = every i, starts in allowed { starts.has(start + shortest.offsets[i]) }
    return if is_allowed { [shortest] } else { [] }
  }

  minutes = shortest.minutes
  var timings = List<Timing>()
  for (first, second) in [(0, 1), (1, 0)] {
    if not allowed[first].has(start) { continue }

    // A pause that's too long would make the visit longer than `shortest`, so this rules it out.
    in_time = allowed[second].between(start, start + minutes - @shapes[second].minutes + 1)
    for run in in_time.without(@shapes[first].bad_delays[second], shift: start).runs {
      for delay in run.start - start..run.end - start {
        timings.push(Timing { offsets: if first == 0 { [0, delay] } else { [delay, 0] }, minutes })
      }
    }
  }

  timings
}

// Tries each pending treatment as the next to start, at each time up to `latest_start`. The ones
// that are already placed finish at `end`.
// allow(may-not-terminate): each level of the recursion has one treatment fewer.
fn Interleaver.place_next(
  self,
  edit progress: Progress,
  pending: [Pending],
  latest_start: Int,
  end: Int,
) {
  // When it returns, no way to go on from here beats the best timing. See timing_choices.stet.
  spec stage = Stage { pending, latest_start, end }
  proved require are_distinct(pending, @shapes.size) and latest_start <= end + @max_pause
  proved require @remembers_only_dead_ends(progress, pending.size)
  claim @is_dead_end(stage, progress.deadline)
  claim if end <= (old progress).deadline or not pending.is_empty() {
    progress.improves_on(old progress)
  }

  claim every case in progress.tried {
    (old progress).tried.has(case)
      or (case.0 == pending and case.1 == end)
      or @is_later_dead_end(case, pending.size, progress.deadline)
  }

  if pending.is_empty() {
    progress.best = Timing { offsets: progress.offsets, minutes: end - progress.start }
    progress.deadline = end - 1
    return
  }

  // Many orders of the earlier treatments leave the same choices for the rest.
  if not progress.tried.add((copy pending, end)) { return }

  // Hands-on steps never overlap, so all of these minutes have to fit after the next start.
  work_left = pending.sum(next => @shapes[next.index].hands_on_minutes)

  spec entry = progress
  for done, next in pending {
    // No plan that would beat the best so far begins with a treatment that has been tried here.
    invariant @cannot_lead(stage, done, progress.deadline)

    for runs_done, run in next.starts.runs {
      invariant runs_done == 0
        or @cannot_lead_before(stage, done, next.starts.runs[runs_done - 1].end, progress.deadline)

      for start in run.start..min(run.end, latest_start + 1) {
        invariant @has_searched_on(entry, progress, pending.size)
        invariant @cannot_lead(stage, done, progress.deadline)
        invariant @cannot_lead_before(stage, done, start, progress.deadline)

        new_end = max(end, start + @shapes[next.index].minutes)
        if max(new_end, start + work_left) > progress.deadline {
          proof too_late_to_lead(self, stage, done, start, run.end, progress.deadline)
          break
        }

        rest = @pending_after(pending, next.index, start, progress.deadline) else {
          proof no_room_rules_out_start(self, stage, done, start, progress.deadline)
          continue
        }

        progress.offsets[next.index] = start - progress.start
        spec before = progress
        @place_next(edit progress, rest, latest_start: new_end + @max_pause, end: new_end)
        proof dead_end_rules_out_start(
          self, stage, done, start, rest, before.deadline, progress.deadline,
        )
      }
    }
  }

  proof something_leads(self, stage, progress.deadline)
}

// What's left once the treatment `placed` starts at `start`, or none if another then can't fit.
fn Interleaver.pending_after(
  self,
  pending: [Pending],
  placed: Size,
  start: Int,
  deadline: Int,
) -> List<Pending>? {
  proved require are_distinct(pending, @shapes.size), placed < @shapes.size
  claim if result is some(rest) {
    are_distinct(rest, @shapes.size) and @is_rest_of(rest, pending, placed, start, deadline)
  } else {
    any other in pending {
      other.index != placed
        and every minute: Int { not @is_left(other, minute, placed, start, deadline) }
    }
  }

  claim if result is some(rest) and any next in pending { next.index == placed } {
    rest.size < pending.size
  }

  var rest = List<Pending>()
  for done, other in pending {
    invariant @is_rest_of(rest, pending[..done], placed, start, deadline)
    invariant rest.size <= done
      and (rest.size < done or every i in 0..done { pending[i].index != placed })

    if other.index == placed { continue }
    in_time = other.starts.between(start, deadline - @shapes[other.index].minutes + 1)
    starts = in_time.without(@shapes[placed].bad_delays[other.index], shift: start)
    if starts.is_empty() { return none }
    rest.push(Pending { index: other.index, starts })
  }

  rest
}

// When a treatment needs its technician, in minutes from its start.
pub fn hands_on_runs(treatment: Treatment) -> List<Run> {
  claim every run in result { 0 <= run.start < run.end <= length_of(treatment.steps) }
  claim every run in result {
    every minute in run.start..run.end { is_hands_on(treatment.steps, minute) }
  }

  var runs = List<Run>()
  for i, run in step_runs(treatment) {
    if treatment.steps[i].kind is :hands_on { runs.push(run) }
  }

  runs
}

fn step_runs(treatment: Treatment) -> List<Run> {
  claim result.size == treatment.steps.size and every i, run in result {
    run.start == offset_of(treatment.steps, i) and run.end == offset_of(treatment.steps, i + 1)
  }

  var runs = List<Run>(), start = 0
  for done, step in treatment.steps {
    invariant runs.size == done and start == offset_of(treatment.steps, done)

    runs.push(Run { start, end: start + step.minutes })
    start += step.minutes
  }

  runs
}

// The delays after the start of `first` at which `second` can't start.
fn bad_delays(first: Treatment, second: Treatment) -> TimeSet {
  claim every delay: Int {
    if is_in(delay, result.runs) { is_bad_delay(first, second, delay) }
  }

  var delays = List<Run>()
  if first.after.has(second.name) { delays.push(Run { start: 0, end: last_minute }) }
  if second.after.has(first.name) { delays.push(Run { start: 0, end: first.minutes() }) }

  second_runs = step_runs(second)
  for i, a in step_runs(first) {
    invariant every run in delays {
      every delay in run.start..run.end { is_bad_delay(first, second, delay) }
    }

    for j, b in second_runs {
      if first.steps[i].clashes_with(second.steps[j]) {
        delays.push(Run { start: a.start - b.end + 1, end: a.end - b.start })
      }
    }
  }

  TimeSet.of(delays)
}

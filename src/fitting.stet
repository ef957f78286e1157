// When treatments fit, said of their starts alone. Only claims use this. The search's stages claim
// to lose no start that fits.

import ./paces { PacedVisit }
import ./promises { is_during, is_eligible }
import ./request { Salon, SkinTest, Step, Technician, Treatment }
import ./span { Span, last_minute }
import ./time_set { TimeSet, is_in }

pub spec fn length_of(steps: [Step]) -> Int { steps.sum(step => step.minutes) }

// When the step at this position begins, in minutes from its treatment's start.
pub spec fn offset_of(steps: [Step], position: Int) -> Int {
  claim result >= 0

  length_of(steps[..position.clamp(0, steps.size)])
}

// Whether this minute, counted from the treatment's start, is in a hands-on step.
pub spec fn is_hands_on(steps: [Step], minute: Int) -> Bool {
  any i, step in steps {
    step.kind is :hands_on and offset_of(steps, i) <= minute < offset_of(steps, i + 1)
  }
}

pub spec fn is_in_any(minute: Int, times: [Span]) -> Bool {
  any time in times { is_during(minute, time) }
}

pub spec fn is_working(salon: Salon, name: Text, minute: Int) -> Bool {
  any appointment in salon.appointments {
    any work in appointment.timeline { work.technician == name and is_during(minute, work.time) }
  }
}

pub spec fn is_reserved(salon: Salon, bed: Text, minute: Int) -> Bool {
  any appointment in salon.appointments {
    appointment.bed == bed and is_during(minute, appointment.time)
  }
}

pub spec fn can_do(salon: Salon, technician: Technician, treatment: Treatment, start: Int) -> Bool {
  is_eligible(technician, treatment) and every minute in start..start + length_of(treatment.steps) {
    is_in_any(minute, technician.shifts)
      and not (is_hands_on(treatment.steps, minute - start)
        and is_working(salon, technician.name, minute))
  }
}

pub spec fn is_tested(tests: [SkinTest], treatment: Treatment, start: Int) -> Bool {
  kind = treatment.skin_test else return 0 <= start < last_minute
  any passed in tests {
    passed.kind == kind
      and passed.valid.start <= start <= passed.valid.end - length_of(treatment.steps)
  }
}

pub spec data Plan {
  // Which of its paces each of a visit's treatments goes at, and the treatment at that pace.
  paces: List<Int>,
  treatments: List<Treatment>,
  starts: List<Int>,
  // When the client arrives and leaves.
  start: Int,
  end: Int,
}

// Whether each treatment starts at one of the times that are given for it at its pace.
pub spec fn is_allowed(plan: Plan, allowed: [List<TimeSet>]) -> Bool {
  allowed.size == plan.starts.size and every i, starts in allowed { starts_among(plan, i, starts) }
}

pub spec fn starts_among(plan: Plan, index: Int, starts: [TimeSet]) -> Bool {
  0 <= index < plan.starts.size
    and index < plan.paces.size
    and 0 <= plan.paces[index] < starts.size
    and is_in(plan.starts[index], starts[plan.paces[index]].runs)
}

// Whether the plan suits the client, whoever is free to do it.
pub spec fn is_good_plan(visit: PacedVisit, plan: Plan) -> Bool {
  plan.starts.size == plan.treatments.size == plan.paces.size == visit.paces.size
    and every i, pace in plan.paces {
      0 <= pace < visit.paces[i].size and plan.treatments[i] == visit.paces[i][pace]
    }
    and every i, treatment in plan.treatments {
      treatment.steps.size > 0
        and plan.start <= plan.starts[i] <= plan.end - length_of(treatment.steps)
    }
    and any i, treatment in plan.treatments {
      plan.starts[i] + length_of(treatment.steps) == plan.end
    }
    and every i, first in plan.treatments {
      every j, second in plan.treatments {
        i == j or not is_bad_delay(first, second, plan.starts[j] - plan.starts[i])
      }
    }
    and every i in 0..plan.starts.size {
      plan.starts[i] == plan.start
        or any j in 0..plan.starts.size { comes_soon_after(visit, plan, i, j) }
    }
}

// Whether the treatment `later` starts during `earlier`, or within a pause of its end.
pub spec fn comes_soon_after(visit: PacedVisit, plan: Plan, later: Int, earlier: Int) -> Bool {
  0 <= later < plan.starts.size
    and 0 <= earlier < plan.starts.size
    and earlier < plan.treatments.size
    and 0
      < plan.starts[later] - plan.starts[earlier]
      <= length_of(plan.treatments[earlier].steps) + visit.max_pause
}

// Whether `second` can't start this long after `first` does.
pub spec fn is_bad_delay(first: Treatment, second: Treatment, delay: Int) -> Bool {
  (first.after.has(second.name) and delay > -length_of(second.steps))
    or (second.after.has(first.name) and delay < length_of(first.steps))
    or any i, a in first.steps {
      any j, b in second.steps {
        ((a.kind is :hands_on and b.kind is :hands_on) or any area in a.areas { b.areas.has(area) })
          and offset_of(first.steps, i) < delay + offset_of(second.steps, j + 1)
          and delay + offset_of(second.steps, j) < offset_of(first.steps, i + 1)
      }
    }
}

pub spec fn work_in(steps: [Step]) -> Int {
  steps.sum(step => if step.kind is :hands_on { Int(step.minutes) } else { 0 })
}

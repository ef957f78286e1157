// When treatments fit, said of their starts alone. Only claims use this. The search's stages claim
// to lose no start that fits.

import ./promises { is_during, is_eligible }
import ./request { Salon, SkinTest, Step, Technician, Treatment, Visit }
import ./span { Span, last_minute }

pub spec fn length_of(steps: [Step]) -> Int { steps.sum(step => step.minutes) }

// When the step at this position begins, in minutes from its treatment's start.
pub spec fn offset_of(steps: [Step], position: Int) -> Int {
  claim result >= 0

  length_of(steps[..position.clamp(0, steps.size)])
}

// Whether this minute, counted from the treatment's start, is in a hands-on step.
pub spec fn is_hands_on(steps: [Step], minute: Int) -> Bool {
  any i, step in steps {
    step.kind is :hands_on and offset_of(steps, i) <= minute < offset_of(steps, i + 1)
  }
}

pub spec fn is_in_any(minute: Int, times: [Span]) -> Bool {
  any time in times { is_during(minute, time) }
}

pub spec fn is_working(salon: Salon, name: Text, minute: Int) -> Bool {
  any appointment in salon.appointments {
    any work in appointment.timeline { work.technician == name and is_during(minute, work.time) }
  }
}

pub spec fn is_reserved(salon: Salon, bed: Text, minute: Int) -> Bool {
  any appointment in salon.appointments {
    appointment.bed == bed and is_during(minute, appointment.time)
  }
}

pub spec fn can_do(salon: Salon, technician: Technician, treatment: Treatment, start: Int) -> Bool {
  is_eligible(technician, treatment) and every minute in start..start + length_of(treatment.steps) {
    is_in_any(minute, technician.shifts)
      and not (is_hands_on(treatment.steps, minute - start)
        and is_working(salon, technician.name, minute))
  }
}

pub spec fn is_tested(tests: [SkinTest], treatment: Treatment, start: Int) -> Bool {
  kind = treatment.skin_test else return 0 <= start < last_minute
  any passed in tests {
    passed.kind == kind
      and passed.valid.start <= start <= passed.valid.end - length_of(treatment.steps)
  }
}

// When each of a visit's treatments starts, and when the client arrives and leaves.
pub spec data Plan { starts: List<Int>, start: Int, end: Int }

// Whether the plan suits the client, whoever is free to do it.
pub spec fn is_good_plan(visit: Visit, plan: Plan) -> Bool {
  plan.starts.size == visit.treatments.size
    and every i, treatment in visit.treatments {
      treatment.steps.size > 0
        and plan.start <= plan.starts[i] <= plan.end - length_of(treatment.steps)
    }
    and any i, treatment in visit.treatments {
      plan.starts[i] + length_of(treatment.steps) == plan.end
    }
    and every i, first in visit.treatments {
      every j, second in visit.treatments {
        i == j or not is_bad_delay(first, second, plan.starts[j] - plan.starts[i])
      }
    }
    and every i in 0..plan.starts.size {
      plan.starts[i] == plan.start
        or any j in 0..plan.starts.size { comes_soon_after(visit, plan, i, j) }
    }
}

// Whether the treatment `later` starts during `earlier`, or within a pause of its end.
pub spec fn comes_soon_after(visit: Visit, plan: Plan, later: Int, earlier: Int) -> Bool {
  0 <= later < plan.starts.size
    and 0 <= earlier < plan.starts.size
    and earlier < visit.treatments.size
    and 0
      < plan.starts[later] - plan.starts[earlier]
      <= length_of(visit.treatments[earlier].steps) + visit.max_pause
}

// Whether `second` can't start this long after `first` does.
pub spec fn is_bad_delay(first: Treatment, second: Treatment, delay: Int) -> Bool {
  (first.after.has(second.name) and delay >= 0)
    or (second.after.has(first.name) and delay < length_of(first.steps))
    or any i, a in first.steps {
      any j, b in second.steps {
        ((a.kind is :hands_on and b.kind is :hands_on) or any area in a.areas { b.areas.has(area) })
          and offset_of(first.steps, i) < delay + offset_of(second.steps, j + 1)
          and delay + offset_of(second.steps, j) < offset_of(first.steps, i + 1)
      }
    }
}

pub spec fn work_in(steps: [Step]) -> Int {
  steps.sum(step => if step.kind is :hands_on { Int(step.minutes) } else { 0 })
}

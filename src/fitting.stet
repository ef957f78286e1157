// When a treatment fits, said of its start alone. Only claims use this. The search's stages claim
// to lose no start that fits.

import ./promises { is_during }
import ./request { Salon, SkinTest, Step, Technician, Treatment }
import ./span { Span, last_minute }

pub spec fn length_of(steps: [Step]) -> Int { steps.sum(step => step.minutes) }

// When the step at this position begins, in minutes from its treatment's start.
pub spec fn offset_of(steps: [Step], position: Int) -> Int {
  claim result >= 0

  length_of(steps[..position.clamp(0, steps.size)])
}

// Whether this minute, counted from the treatment's start, is in a hands-on step.
pub spec fn is_hands_on(steps: [Step], minute: Int) -> Bool {
  any i, step in steps {
    step.kind is :hands_on and offset_of(steps, i) <= minute < offset_of(steps, i + 1)
  }
}

pub proof fn offsets_rise(steps: [Step]) {
  claim offset_of(steps, 0) == 0 and offset_of(steps, steps.size) == length_of(steps)
  claim every i, step in steps {
    offset_of(steps, i + 1) == offset_of(steps, i) + step.minutes
  }

  claim every i in 0..=steps.size { offset_of(steps, i) <= length_of(steps) }
  claim length_of(steps) >= steps.size
}

pub spec fn is_in_any(minute: Int, times: [Span]) -> Bool {
  any time in times { is_during(minute, time) }
}

pub spec fn is_working(salon: Salon, name: Text, minute: Int) -> Bool {
  any appointment in salon.appointments {
    any work in appointment.timeline { work.technician == name and is_during(minute, work.time) }
  }
}

pub spec fn is_reserved(salon: Salon, bed: Text, minute: Int) -> Bool {
  any appointment in salon.appointments {
    appointment.bed == bed and is_during(minute, appointment.time)
  }
}

pub spec fn can_do(salon: Salon, technician: Technician, treatment: Treatment, start: Int) -> Bool {
  technician.skills.has(treatment.skill)
    and every minute in start..start + length_of(treatment.steps) {
      is_in_any(minute, technician.shifts)
        and not (is_hands_on(treatment.steps, minute - start)
          and is_working(salon, technician.name, minute))
    }
}

pub spec fn is_tested(tests: [SkinTest], treatment: Treatment, start: Int) -> Bool {
  kind = treatment.skin_test else return 0 <= start < last_minute
  any passed in tests {
    passed.kind == kind
      and passed.valid.start <= start <= passed.valid.end - length_of(treatment.steps)
  }
}

// The paces at which a visit's treatments could be done.

import ./promises { is_eligible, own_minutes }
import ./request { Salon, Step, Treatment, Visit }
import ./span { Minutes }

// A pace is a treatment with some technician's lengths for its steps.
pub data PacedVisit {
  // By treatment, in the visit's order.
  paces: List<List<Treatment>>,
  max_pause: Minutes,
}

pub fn PacedVisit.new(salon: Salon, visit: Visit) -> PacedVisit {
  claim result.has_every_pace(salon, visit)

  paces = visit.treatments.map(treatment => paces_of(salon, treatment))
  PacedVisit { paces, max_pause: visit.max_pause }
}

// Technicians who take the same times share a pace, so the search tries it only once. The quickest
// come first, because the sooner it finds a short visit, the more it can skip.
fn paces_of(salon: Salon, treatment: Treatment) -> List<Treatment> {
  claim has_everyones_pace(result, salon, treatment)

  var paces = List<Treatment>()
  for technician in salon.technicians {
    if technician.may_do(treatment) { paces.push_unique(pace_of(technician.name, treatment)) }
  }

  paces.sorted_by(pace => pace.minutes())
}

pub fn pace_of(technician: Str, treatment: Treatment) -> Treatment {
  claim is_pace_of(result, technician, treatment)

  steps = List.filled_by(treatment.steps.size, i => {
    Step { ..treatment.steps[i], minutes: treatment.minutes_with(technician, i) }
  })

  Treatment { ..treatment, steps, terms: [] }
}

pub spec fn PacedVisit.has_every_pace(self, salon: Salon, visit: Visit) -> Bool {
  @max_pause == visit.max_pause
    and @paces.size == visit.treatments.size
    and every i, treatment in visit.treatments { has_everyones_pace(@paces[i], salon, treatment) }
}

spec fn has_everyones_pace(paces: [Treatment], salon: Salon, treatment: Treatment) -> Bool {
  every technician in salon.technicians {
    if is_eligible(technician, treatment) {
      any pace in paces { is_pace_of(pace, technician.name, treatment) }
    }
  }
}

// Whether `pace` is just the treatment, with this technician's lengths in place of its terms.
pub spec fn is_pace_of(pace: Treatment, name: Text, treatment: Treatment) -> Bool {
  pace == Treatment { ..treatment, steps: pace.steps, terms: [] }
    and pace.steps.size == treatment.steps.size
    and every i, step in pace.steps {
      step == Step { ..treatment.steps[i], minutes: step.minutes }
        and step.minutes == own_minutes(treatment, name, i)
    }
}

// The paces at which a visit's treatments could be done.

import ./request { Salon, Step, Treatment, Visit }
import ./span { Minutes }

// A pace is a treatment with some technician's lengths for its steps.
pub data PacedVisit {
  // By treatment, in the visit's order.
  paces: List<List<Treatment>>,
  max_pause: Minutes,
}

pub fn PacedVisit.new(salon: Salon, visit: Visit) -> PacedVisit {
  paces = visit.treatments.map(treatment => paces_of(salon, treatment))
  PacedVisit { paces, max_pause: visit.max_pause }
}

// Technicians who take the same times share a pace, so the search tries it only once. The quickest
// come first, because the sooner it finds a short visit, the more it can skip.
fn paces_of(salon: Salon, treatment: Treatment) -> List<Treatment> {
  var paces = List<Treatment>()
  for technician in salon.technicians {
    if technician.may_do(treatment) { paces.push_unique(pace_of(technician.name, treatment)) }
  }

  paces.sorted_by(pace => pace.minutes())
}

pub fn pace_of(technician: Str, treatment: Treatment) -> Treatment {
  steps = List.filled_by(treatment.steps.size, i => {
    Step { ..treatment.steps[i], minutes: treatment.minutes_with(technician, i) }
  })

  Treatment { ..treatment, steps, terms: [] }
}

// The paces at which a visit's treatments could be done.

import ./request { Treatment, Visit }
import ./span { Minutes }

// A pace is a treatment with some technician's lengths for its steps.
pub data PacedVisit {
  // By treatment, in the visit's order.
  paces: List<List<Treatment>>,
  max_pause: Minutes,
}

pub fn PacedVisit.new(visit: Visit) -> PacedVisit {
  paces: List<List<Treatment>> = visit.treatments.map(treatment => [treatment])
  PacedVisit { paces, max_pause: visit.max_pause }
}

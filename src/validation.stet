// Refuses a request that's contradictory or ambiguous. The types already limit each single value.

import ./request { Price, Salon, Treatment, Visit }
import ./span { Span }

pub type Problem =
  | no_treatments
  | no_steps(Text)
  | repeated_name(Text)
  | circular_order
  | price_too_large
  | unknown_bed(Text)
  | unknown_technician(Text)
  | needs_skin_test(Text)

Problem is Shown {
  fn text(self) -> Text {
    match self {
      :no_treatments => "the visit has no treatments"
      :no_steps(name) => "the treatment \"{name}\" has no steps"
      :repeated_name(name) => "the name \"{name}\" is listed twice"
      :circular_order => "the treatments have to come after one another in a circle"
      :price_too_large => "the total price doesn't fit in 64 bits"
      :unknown_bed(name) => "an appointment is on \"{name}\", which isn't one of the beds"
      :unknown_technician(name) => "an appointment is with \"{name}\", who isn't a technician"
      :needs_skin_test(kind) => "the client has no \"{kind}\" skin test that's valid on those dates"
    }
  }
}

pub fn validate(salon: Salon, visit: Visit) fails Problem {
  validate_salon(salon)
  validate_visit(visit)
}

// Lets the caller tell a client who needs a skin test from one who has found the salon full.
pub fn validate_skin_tests(visit: Visit, window: Span) fails Problem {
  for treatment in visit.treatments {
    kind = treatment.skin_test else continue
    if not visit.skin_tests.any(passed => passed.kind == kind and passed.valid.overlaps(window)) {
      fail :needs_skin_test(kind)
    }
  }
}

pub fn total_price(treatments: [Treatment]) -> Price fails Problem {
  claim if succeeds { result == treatments.sum(treatment => treatment.price) }

  var total: Price = 0
  for treatment in treatments {
    total = total.checked_add(treatment.price) else fail :price_too_large
  }

  total
}

fn validate_salon(salon: Salon) fails Problem {
  beds = distinct_names(salon.beds)
  technicians = distinct_names(salon.technicians.map(technician => technician.name))

  // If a misspelled name were ignored, that bed or technician would look free, and be booked twice.
  for appointment in salon.appointments {
    if not beds.has(appointment.bed) { fail :unknown_bed(appointment.bed) }
    for work in appointment.timeline {
      if not technicians.has(work.technician) { fail :unknown_technician(work.technician) }
    }
  }
}

fn validate_visit(visit: Visit) fails Problem {
  if visit.treatments.is_empty() { fail :no_treatments }
  for treatment in visit.treatments {
    if treatment.steps.is_empty() { fail :no_steps(treatment.name) }
  }

  _ = total_price(visit.treatments)

  var waiting = distinct_names(visit.treatments.map(treatment => treatment.name))
  while not waiting.is_empty() {
    ready = visit.treatments.first_where(treatment => {
      waiting.has(treatment.name) and not treatment.after.any(name => waiting.has(name))
    }) else fail :circular_order

    _ = waiting.swap_remove(ready.name)
  }
}

fn distinct_names(names: [Text]) -> Set<Text> fails Problem {
  var seen = Set<Text>()
  for name in names {
    if seen.has(name) { fail :repeated_name(name) }
    seen.add(name)
  }

  seen
}

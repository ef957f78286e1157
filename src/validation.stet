// Refuses a request that's contradictory or ambiguous. The types already limit each single value.

import ./offer { Offer }
import ./promises {
  has_known_names, has_no_repeats, has_sound_terms, has_sound_wishes, has_tests_in,
  has_work_in_place, is_first_misplaced, is_well_formed, keeps_promises, makes_sense, prices_fit,
  top_price,
}
import ./request { Appointment, Price, Salon, Treatment, Visit }
import ./span { Minute, Span, utc_text }

pub type Problem =
  | no_treatments
  | no_steps(Text)
  | repeated_name(Text)
  | circular_order
  | price_too_large
  | unknown_bed(Text)
  | unknown_technician(Text)
  | misplaced_work(technician: Text, bed: Text, start: Minute)
  | not_in_salon(treatment: Text, technician: Text)
  | named_twice(treatment: Text, technician: Text)
  | wrong_length_count(treatment: Text, technician: Text)
  | lacks_skill(treatment: Text, technician: Text)
  | nobody_does_all
  | needs_skin_test(Text)
  | needs_new_tests(List<Text>)

Problem is Shown {
  fn text(self) -> Text {
    match self {
      :no_treatments => "the visit has no treatments"
      :no_steps(name) => "the treatment \"{name}\" has no steps"
      :repeated_name(name) => "the name \"{name}\" is listed twice"
      :circular_order => "the treatments have to come after one another in a circle"
      :price_too_large => "the total price doesn't fit in 64 bits"
      :unknown_bed(name) => "an appointment is on \"{name}\", which isn't one of the beds"
      :unknown_technician(name) => "an appointment is with \"{name}\", who isn't a technician"
      :misplaced_work(technician, bed, start) => {
        appointment = "its appointment on \"{bed}\", which starts at {utc_text(start)}"
        "work by \"{technician}\" is outside the time of {appointment}"
      }
      :not_in_salon(treatment, technician) => {
        "the terms or wishes for \"{treatment}\" name \"{technician}\", who isn't a technician"
      }
      :named_twice(treatment, technician) => {
        "the terms or wishes for \"{treatment}\" name \"{technician}\" twice"
      }
      :wrong_length_count(treatment, technician) => {
        "the terms for \"{treatment}\" with \"{technician}\" need one length for each hands-on step"
      }
      :lacks_skill(treatment, technician) => {
        "the wishes for \"{treatment}\" name \"{technician}\", who lacks its skill"
      }
      :nobody_does_all => "no one technician is accepted for every treatment and has all the skills"
      :needs_skin_test(kind) => "the client has no \"{kind}\" skin test that's valid on those dates"
      :needs_new_tests(kinds) => {
        names = kinds.map(kind => "\"{kind}\"").join(", ")
        "there would be room if these skin tests were valid for the whole window: {names}"
      }
    }
  }
}

pub fn validate(salon: Salon, visit: Visit) fails Problem {
  claim if succeeds { is_well_formed(salon, visit) }

  claim if fails :misplaced_work(technician, bed, start) {
    is_first_misplaced(salon.appointments, technician, bed, start)
  }

  claim never fails :needs_skin_test(_) | :needs_new_tests(_)
  claim every elsewhere: Salon {
    every offer: Offer {
      if makes_sense(salon, visit) and keeps_promises(elsewhere, visit, offer) { succeeds }
    }
  }

  // If several things are wrong, this order decides which one the caller is told of. Each check
  // claims which problems it can report, since the claims above depend on who reports what.
  validate_salon(salon)
  validate_steps(visit)
  validate_total(salon, visit)
  validate_order(visit)
  validate_timelines(salon.appointments)
  validate_terms(salon, visit)
  validate_wishes(salon, visit)
}

// Lets the caller tell a client who needs a skin test from one who has found the salon full.
pub fn validate_skin_tests(visit: Visit, window: Span) fails Problem {
  claim succeeds == has_tests_in(window, visit)
  claim succeeds or fails :needs_skin_test(_)

  for treatment in visit.treatments {
    kind = treatment.skin_test else continue
    if not visit.skin_tests.any(passed => passed.kind == kind and passed.valid.overlaps(window)) {
      fail :needs_skin_test(kind)
    }
  }
}

fn validate_salon(salon: Salon) fails Problem {
  claim succeeds
    == (has_no_repeats(salon.beds)
      and has_no_repeats(salon.technicians.map(technician => technician.name))
      and has_known_names(salon))

  claim succeeds or fails :repeated_name(_) | :unknown_bed(_) | :unknown_technician(_)

  beds = distinct_names(salon.beds)
  technicians = distinct_names(salon.technicians.map(technician => technician.name))

  // If a misspelled name were ignored, that bed or technician would look free, and be booked twice.
  for appointment in salon.appointments {
    if not beds.has(appointment.bed) { fail :unknown_bed(appointment.bed) }
    for work in appointment.timeline {
      if not technicians.has(work.technician) { fail :unknown_technician(work.technician) }
    }
  }
}

fn validate_steps(visit: Visit) fails Problem {
  claim succeeds
    == (visit.treatments.size > 0 and every each in visit.treatments { each.steps.size > 0 })
  claim succeeds or fails :no_treatments | :no_steps(_)

  if visit.treatments.is_empty() { fail :no_treatments }
  for treatment in visit.treatments {
    if treatment.steps.is_empty() { fail :no_steps(treatment.name) }
  }
}

// Once the most that the visit could cost fits, the search can add up any staff's prices.
fn validate_total(salon: Salon, visit: Visit) fails Problem {
  claim succeeds == prices_fit(salon, visit)
  claim succeeds or fails :price_too_large

  var total: Price = 0
  for treatment in visit.treatments {
    total = total.checked_add(highest_price(salon, treatment)) else fail :price_too_large
  }
}

fn highest_price(salon: Salon, treatment: Treatment) -> Price {
  claim result == top_price(salon, treatment)

  staff = salon.technicians.filter(technician => technician.may_do(treatment))
  staff.map(technician => treatment.price_with(technician.name)).max() else treatment.price
}

// An order goes by the treatments' names, so each needs its own, and they can't form a circle.
fn validate_order(visit: Visit) fails Problem {
  spec names = visit.treatments.map(treatment => treatment.name)
  claim if succeeds { has_no_repeats(names) }
  claim every offer: Offer {
    if has_no_repeats(names) and can_be_ordered(visit, offer) { succeeds }
  }

  claim succeeds or fails :repeated_name(_) | :circular_order

  var waiting = distinct_names(visit.treatments.map(treatment => treatment.name))
  while not waiting.is_empty() {
    prove every offer: Offer {
      if can_be_ordered(visit, offer) {
        any treatment in visit.treatments { is_ready(treatment, waiting) }
      }
    } by {
      one_is_ready(visit, offer, waiting)
    }

    ready = visit.treatments.first_where(treatment => {
      waiting.has(treatment.name) and not treatment.after.any(name => waiting.has(name))
    }) else fail :circular_order

    _ = waiting.swap_remove(ready.name)
  }
}

// If an appointment has moved without its timeline, its technician would look free at the new time.
fn validate_timelines(calendar: [Appointment]) fails Problem {
  claim succeeds == has_work_in_place(calendar)
  claim succeeds or fails :misplaced_work(_, _, _)
  claim if fails :misplaced_work(technician, bed, start) {
    is_first_misplaced(calendar, technician, bed, start)
  }

  for appointment in calendar {
    for work in appointment.timeline {
      if not appointment.time.contains(work.time) {
        fail :misplaced_work(work.technician, appointment.bed, appointment.time.start)
      }
    }
  }
}

fn validate_terms(salon: Salon, visit: Visit) fails Problem {
  claim succeeds == has_sound_terms(salon, visit)
  claim succeeds or fails :not_in_salon(_, _) | :named_twice(_, _) | :wrong_length_count(_, _)

  for treatment in visit.treatments {
    validate_staff_list(salon, treatment, treatment.terms.map(terms => terms.technician))
    needed = treatment.steps.count(step => step.kind is :hands_on)
    for terms in treatment.terms {
      if not terms.hands_on.is_empty() and terms.hands_on.size != needed {
        fail :wrong_length_count(treatment.name, terms.technician)
      }
    }
  }
}

fn validate_wishes(salon: Salon, visit: Visit) fails Problem {
  claim succeeds == has_sound_wishes(salon, visit)
  claim succeeds
    or fails :not_in_salon(_, _) | :named_twice(_, _) | :lacks_skill(_, _) | :nobody_does_all

  for treatment in visit.treatments {
    validate_staff_list(salon, treatment, treatment.accepted)
    for name in treatment.accepted {
      if not salon.technicians.any(each => each.name == name and each.skills.has(treatment.skill)) {
        fail :lacks_skill(treatment.name, name)
      }
    }
  }

  if visit.one_technician and not salon.technicians.any(technician => {
    visit.treatments.all(treatment => technician.may_do(treatment))
  }) {
    fail :nobody_does_all
  }
}

fn validate_staff_list(salon: Salon, treatment: Treatment, names: [Text]) fails Problem {
  claim succeeds
    == (has_no_repeats(names) and every name in names {
      any technician in salon.technicians { technician.name == name }
    })

  claim succeeds or fails :not_in_salon(_, _) | :named_twice(_, _)

  for done, name in names {
    if not salon.technicians.any(technician => technician.name == name) {
      fail :not_in_salon(treatment.name, name)
    }

    if names[..done].has(name) { fail :named_twice(treatment.name, name) }
  }
}

fn distinct_names(names: [Text]) -> Set<Text> fails Problem {
  claim succeeds == has_no_repeats(names)
  claim if succeeds {
    every name: Text { result.has(name) == names.has(name) }
  }

  claim succeeds or fails :repeated_name(_)

  var seen = Set<Text>()
  for done, name in names {
    invariant has_no_repeats(names[..done])
      and every other: Text { seen.has(other) == names[..done].has(other) }

    if seen.has(name) { fail :repeated_name(name) }
    seen.add(name)
  }

  seen
}

// What an offer shows about its visit. In particular, the order has no circle, since each treatment
// starts later than those that it comes after.
spec fn can_be_ordered(visit: Visit, offer: Offer) -> Bool {
  0 < visit.treatments.size == offer.treatments.size and every j, later in visit.treatments {
    later.steps.size > 0 and every i, earlier in visit.treatments {
      if later.after.has(earlier.name) {
        offer.treatments[i].time.start < offer.treatments[j].time.start
      }
    }
  }
}

spec fn is_ready(treatment: Treatment, waiting: Set<Text>) -> Bool {
  waiting.has(treatment.name) and every name in treatment.after { not waiting.has(name) }
}

proof fn one_is_ready(visit: Visit, offer: Offer, waiting: Set<Text>) {
  require can_be_ordered(visit, offer), not waiting.is_empty()
  require every name in waiting {
    any treatment in visit.treatments { treatment.name == name }
  }

  claim any treatment in visit.treatments { is_ready(treatment, waiting) }

  prove every i, treatment in visit.treatments {
    if waiting.has(treatment.name) {
      any other in visit.treatments { is_ready(other, waiting) }
    }
  } by {
    it_or_an_earlier_one_is_ready(visit, offer, waiting, i)
  }
}

proof fn it_or_an_earlier_one_is_ready(
  visit: Visit,
  offer: Offer,
  waiting: Set<Text>,
  position: Int,
) {
  require can_be_ordered(visit, offer), 0 <= position < visit.treatments.size
  require every name in waiting {
    any treatment in visit.treatments { treatment.name == name }
  }

  require waiting.has(visit.treatments[position].name)
  decreases offer.treatments[position].time.start
  claim any treatment in visit.treatments { is_ready(treatment, waiting) }

  spec later = visit.treatments[position]
  if visit.treatments.find_where(
    earlier => waiting.has(earlier.name) and later.after.has(earlier.name)
  ) is some(earlier) {
    it_or_an_earlier_one_is_ready(visit, offer, waiting, earlier)
  }
}

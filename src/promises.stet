// What an offer promises, minute by minute, in the words of NOTES.md. Only claims use this.

import ./offer { Offer, PlannedStep, PlannedTreatment }
import ./request { Appointment, Salon, Search, Technician, Treatment, Visit, Work }
import ./span { Span }

pub spec fn keeps_promises(salon: Salon, visit: Visit, offer: Offer) -> Bool {
  is_what_was_asked(visit, offer)
    and wishes_are_kept(visit, offer)
    and no_wait_is_stretched(visit, offer)
    and timeline_has_all_work(offer)
    and timeline_has_nothing_else(offer)
    and skin_tests_are_valid(visit, offer)
    and nothing_clashes(visit, offer)
    and staff_are_able(salon, visit, offer)
    and nobody_works_twice(salon, offer.appointment)
    and bed_stays_reserved(salon, offer)
    and bed_is_held_no_longer(offer)
    and pauses_are_short(visit, offer)
}

// The visit is inside the search's window, and starts a whole number of intervals into it.
pub spec fn is_when_asked(search: Search, offer: Offer) -> Bool {
  time = offer.appointment.time
  is_inside(time, search.window) and (time.start - search.window.start) % search.start_every == 0
}

// Whether the search could rightly return this offer, whoever made it.
pub spec fn is_an_answer(salon: Salon, visit: Visit, search: Search, offer: Offer) -> Bool {
  keeps_promises(salon, visit, offer) and is_when_asked(search, offer)
}

// Every time at which the visit fits is offered, unless the caller has all that they asked for.
pub spec fn misses_no_time(salon: Salon, visit: Visit, search: Search, offers: [Offer]) -> Bool {
  offers.size == search.max_offers or every rival: Offer {
    if is_an_answer(salon, visit, search, rival) {
      any offer in offers { offer.appointment.time.start == rival.appointment.time.start }
    }
  }
}

// Two offers are too near each other only if every time that fits is too near some offer.
pub spec fn are_spread_out(salon: Salon, visit: Visit, search: Search, offers: [Offer]) -> Bool {
  are_apart = every j, later in offers {
    every i in 0..j {
      not are_too_near(search, offers[i].appointment.time.start, later.appointment.time.start)
    }
  }

  are_apart or every rival: Offer {
    if is_an_answer(salon, visit, search, rival) {
      any offer in offers {
        are_too_near(search, offer.appointment.time.start, rival.appointment.time.start)
      }
    }
  }
}

pub spec fn are_too_near(search: Search, a: Int, b: Int) -> Bool {
  a - search.spacing < b < a + search.spacing
}

pub spec fn fits(salon: Salon, visit: Visit, search: Search) -> Bool {
  any offer: Offer { is_an_answer(salon, visit, search, offer) }
}

// The visit doesn't fit, whatever skin tests the client might take.
pub spec fn has_no_room(salon: Salon, visit: Visit, search: Search) -> Bool {
  every retested: Visit {
    if differs_only_in_tests(retested, visit) { not fits(salon, retested, search) }
  }
}

pub spec fn differs_only_in_tests(a: Visit, b: Visit) -> Bool {
  a.treatments == b.treatments
    and a.max_pause == b.max_pause
    and a.one_technician == b.one_technician
}

// No visit that starts at the same time could end sooner.
pub spec fn is_shortest(salon: Salon, visit: Visit, search: Search, start: Int, end: Int) -> Bool {
  every rival: Offer {
    if is_an_answer(salon, visit, search, rival) and rival.appointment.time.start == start {
      end <= rival.appointment.time.end
    }
  }
}

// Each start is offered once. The fewest stranded minutes come first, then the shortest, and then
// the earliest.
pub spec fn are_ranked(offers: [Offer]) -> Bool {
  every j, later in offers {
    every i in 0..j {
      offers[i].appointment.time.start != later.appointment.time.start
        and rank_of(offers[i]) < rank_of(later)
    }
  }
}

pub spec fn rank_of(offer: Offer) -> (Int, Int, Int) {
  time = offer.appointment.time
  (offer.stranded_minutes, time.end - time.start, time.start)
}

// Nothing is listed twice, and the calendar names only the salon's own beds and technicians.
pub spec fn has_clear_names(salon: Salon, visit: Visit) -> Bool {
  has_no_repeats(salon.beds)
    and has_no_repeats(salon.technicians.map(technician => technician.name))
    and has_no_repeats(visit.treatments.map(treatment => treatment.name))
    and has_known_names(salon)
}

pub spec fn has_known_names(salon: Salon) -> Bool {
  every appointment in salon.appointments {
    salon.beds.has(appointment.bed) and every work in appointment.timeline {
      any technician in salon.technicians { technician.name == work.technician }
    }
  }
}

// Terms are for the salon's own technicians, and nobody has two sets for a treatment. They give a
// length for every hands-on step or for none.
pub spec fn has_sound_terms(salon: Salon, visit: Visit) -> Bool {
  every treatment in visit.treatments {
    has_no_repeats(treatment.terms.map(terms => terms.technician))
      and every terms in treatment.terms {
        any technician in salon.technicians { technician.name == terms.technician }
          and (terms.hands_on.is_empty()
            or terms.hands_on.size == treatment.steps.count(step => step.kind is :hands_on))
      }
  }
}

// The total fits in 64 bits, whoever does each treatment.
pub spec fn prices_fit(salon: Salon, visit: Visit) -> Bool {
  visit.treatments.sum(treatment => top_price(salon, treatment)) <= Int.max_value()
}

pub spec fn top_price(salon: Salon, treatment: Treatment) -> Int {
  claim result >= 0

  eligible = salon.technicians.filter(technician => is_eligible(technician, treatment))
  eligible.map(technician => own_price(treatment, technician.name)).max() else treatment.price
}

// The client names only technicians who have the skill, and each only once for a treatment. If they
// ask for one technician, somebody could be that one.
pub spec fn has_sound_wishes(salon: Salon, visit: Visit) -> Bool {
  one_could_do_all = any technician in salon.technicians {
    every treatment in visit.treatments { is_eligible(technician, treatment) }
  }

  (one_could_do_all or not visit.one_technician) and every treatment in visit.treatments {
    has_no_repeats(treatment.accepted) and every name in treatment.accepted {
      any technician in salon.technicians {
        technician.name == name and technician.skills.has(treatment.skill)
      }
    }
  }
}

pub spec fn is_accepted(name: Text, treatment: Treatment) -> Bool {
  treatment.accepted.is_empty() or treatment.accepted.has(name)
}

pub spec fn is_eligible(technician: Technician, treatment: Treatment) -> Bool {
  technician.skills.has(treatment.skill) and is_accepted(technician.name, treatment)
}

// Whenever a timeline has a technician at work, its client is there.
pub spec fn has_work_in_place(calendar: [Appointment]) -> Bool {
  every appointment in calendar {
    every work in appointment.timeline { is_inside(work.time, appointment.time) }
  }
}

// Whether the first appointment that has work outside it is on this bed and has this start, and
// some of that work is this technician's.
pub spec fn is_first_misplaced(calendar: [Appointment], name: Text, bed: Text, start: Int) -> Bool {
  any i, appointment in calendar {
    has_work_in_place(calendar[..i])
      and appointment.bed == bed
      and appointment.time.start == start
      and any work in appointment.timeline {
        work.technician == name and not is_inside(work.time, appointment.time)
      }
  }
}

pub spec fn has_no_repeats(names: [Text]) -> Bool {
  every j, name in names {
    every i in 0..j { names[i] != name }
  }
}

// Each kind of skin test that the visit needs is valid at some time in the window.
pub spec fn has_tests_in(window: Span, visit: Visit) -> Bool {
  every treatment in visit.treatments {
    if treatment.skin_test is some(kind) {
      any passed in visit.skin_tests {
        passed.kind == kind and share_a_minute(passed.valid, window)
      }
    }
  }
}

// Each kind of skin test that the visit needs is valid for all of the window.
pub spec fn has_tests_throughout(window: Span, visit: Visit) -> Bool {
  every treatment in visit.treatments {
    if treatment.skin_test is some(kind) { one_test_covers(window, visit, kind) }
  }
}

// The list has each kind that the visit needs and no one test covers, once, and nothing else.
pub spec fn are_uncovered_kinds(kinds: [Text], window: Span, visit: Visit) -> Bool {
  has_no_repeats(kinds) and every kind: Text {
    kinds.has(kind)
      == (any treatment in visit.treatments { treatment.skin_test == kind }
        and not one_test_covers(window, visit, kind))
  }
}

pub spec fn one_test_covers(window: Span, visit: Visit, kind: Text) -> Bool {
  any passed in visit.skin_tests { passed.kind == kind and is_inside(window, passed.valid) }
}

// What's true of every request that isn't refused as invalid.
pub spec fn is_well_formed(salon: Salon, visit: Visit) -> Bool {
  has_clear_names(salon, visit)
    and has_work_in_place(salon.appointments)
    and has_sound_terms(salon, visit)
    and has_sound_wishes(salon, visit)
}

// A request like this is called invalid only if no salon could meet it.
pub spec fn makes_sense(salon: Salon, visit: Visit) -> Bool {
  is_well_formed(salon, visit)
    and prices_fit(salon, visit)
    and every treatment in visit.treatments { not treatment.after.has(treatment.name) }
}

pub spec fn is_what_was_asked(visit: Visit, offer: Offer) -> Bool {
  offer.treatments.size == visit.treatments.size
    and every i, treatment in visit.treatments { offer.treatments[i].name == treatment.name }
    and offer.price == own_total(visit, offer, visit.treatments.size)
}

// What the first `count` treatments cost, with the offer's technicians.
pub spec fn own_total(visit: Visit, offer: Offer, count: Int) -> Int {
  require 0 <= count <= offer.treatments.size == visit.treatments.size

  range_list(0, count).sum(i => own_price(visit.treatments[i], offer.treatments[i].technician))
}

// Each treatment on the receipt has its own technician's price.
pub spec fn shows_own_prices(visit: Visit, offer: Offer) -> Bool {
  offer.treatments.size == visit.treatments.size and every i, planned in offer.treatments {
    planned.price == own_price(visit.treatments[i], planned.technician)
  }
}

pub spec fn own_price(treatment: Treatment, name: Text) -> Int {
  terms = treatment.terms.first_where(each => each.technician == name) else return treatment.price
  terms.price else treatment.price
}

pub spec fn wishes_are_kept(visit: Visit, offer: Offer) -> Bool {
  offer.treatments.size == visit.treatments.size and every i, planned in offer.treatments {
    is_accepted(planned.technician, visit.treatments[i])
      and (not visit.one_technician or planned.technician == offer.treatments[0].technician)
  }
}

pub spec fn no_wait_is_stretched(visit: Visit, offer: Offer) -> Bool {
  offer.treatments.size == visit.treatments.size
    and every i, treatment in visit.treatments { runs_exactly(treatment, offer.treatments[i]) }
}

// A technician's lengths go to the hands-on steps in order, and never to a wait.
pub spec fn own_minutes(treatment: Treatment, name: Text, position: Int) -> Int {
  step = treatment.steps.get(position) else return 0
  if step.kind is :wait { return step.minutes }

  terms = treatment.terms.first_where(each => each.technician == name) else return step.minutes
  earlier = treatment.steps[..position].count(each => each.kind is :hands_on)
  terms.hands_on.get(earlier) else step.minutes
}

// Each step takes its technician's time, and the next one begins the minute that it ends.
pub spec fn runs_exactly(treatment: Treatment, planned: PlannedTreatment) -> Bool {
  steps = planned.steps
  steps.size == treatment.steps.size
    and steps.size > 0
    and steps[0].time.start == planned.time.start
    and steps[steps.size - 1].time.end == planned.time.end
    and every i in 1..steps.size { steps[i].time.start == steps[i - 1].time.end }
    and every i, step in treatment.steps {
      steps[i].name == step.name
        and steps[i].kind == step.kind
        and steps[i].time.end == steps[i].time.start + own_minutes(treatment, planned.technician, i)
    }
}

pub spec fn timeline_has_all_work(offer: Offer) -> Bool {
  every planned in offer.treatments {
    every step in planned.steps {
      step.kind is :wait
        or any work in offer.appointment.timeline { describes(work, planned, step) }
    }
  }
}

// No step is there twice either, since its technician would then work twice.
pub spec fn timeline_has_nothing_else(offer: Offer) -> Bool {
  every work in offer.appointment.timeline {
    any planned in offer.treatments {
      any step in planned.steps { step.kind is :hands_on and describes(work, planned, step) }
    }
  }
}

spec fn describes(work: Work, planned: PlannedTreatment, step: PlannedStep) -> Bool {
  work == Work {
    technician: planned.technician,
    time: step.time,
    treatment: planned.name,
    step: step.name,
  }
}

pub spec fn skin_tests_are_valid(visit: Visit, offer: Offer) -> Bool {
  offer.treatments.size == visit.treatments.size and every i, treatment in visit.treatments {
    if treatment.skin_test is some(kind) {
      any passed in visit.skin_tests {
        passed.kind == kind and is_inside(offer.treatments[i].time, passed.valid)
      }
    }
  }
}

pub spec fn nothing_clashes(visit: Visit, offer: Offer) -> Bool {
  offer.treatments.size == visit.treatments.size and every i, first in visit.treatments {
    every j, second in visit.treatments {
      i == j or keep_apart(first, offer.treatments[i], second, offer.treatments[j])
    }
  }
}

pub spec fn keep_apart(
  a: Treatment,
  plan_a: PlannedTreatment,
  b: Treatment,
  plan_b: PlannedTreatment,
) -> Bool {
  plan_a.steps.size == a.steps.size
    and plan_b.steps.size == b.steps.size
    and (not b.after.has(a.name) or plan_a.time.end <= plan_b.time.start)
    and every i, step_a in a.steps {
      every j, step_b in b.steps {
        if share_a_minute(plan_a.steps[i].time, plan_b.steps[j].time) {
          (step_a.kind is :wait or step_b.kind is :wait)
            and every area in step_a.areas { not step_b.areas.has(area) }
        }
      }
    }
}

pub spec fn staff_are_able(salon: Salon, visit: Visit, offer: Offer) -> Bool {
  offer.treatments.size == visit.treatments.size and every i, planned in offer.treatments {
    any technician in salon.technicians {
      technician.name == planned.technician
        and technician.skills.has(visit.treatments[i].skill)
        and every minute in planned.time.start..planned.time.end {
          any shift in technician.shifts { is_during(minute, shift) }
        }
    }
  }
}

pub spec fn nobody_works_twice(salon: Salon, appointment: Appointment) -> Bool {
  every i, work in appointment.timeline {
    every j, other in appointment.timeline { i == j or not is_double_booked(work, other) }
      and every existing in salon.appointments {
        every other in existing.timeline { not is_double_booked(work, other) }
      }
  }
}

pub spec fn is_double_booked(a: Work, b: Work) -> Bool {
  a.technician == b.technician and share_a_minute(a.time, b.time)
}

pub spec fn bed_stays_reserved(salon: Salon, offer: Offer) -> Bool {
  ours = offer.appointment
  salon.beds.has(ours.bed)
    and every planned in offer.treatments {
      every step in planned.steps { is_inside(step.time, ours.time) }
    }
    and every existing in salon.appointments {
      existing.bed != ours.bed or not share_a_minute(existing.time, ours.time)
    }
}

// A treatment is in progress in the appointment's first minute, and in its last.
pub spec fn bed_is_held_no_longer(offer: Offer) -> Bool {
  time = offer.appointment.time
  is_treated_in(offer, time.start, time.start + 1) and is_treated_in(offer, time.end - 1, time.end)
}

// Any stretch of the appointment that's longer than `max_pause` has something in progress.
pub spec fn pauses_are_short(visit: Visit, offer: Offer) -> Bool {
  time = offer.appointment.time
  every minute in time.start..time.end - visit.max_pause {
    is_treated_in(offer, minute, minute + visit.max_pause + 1)
  }
}

// Whether a treatment is in progress at some time from `start` up to `end`.
pub spec fn is_treated_in(offer: Offer, start: Int, end: Int) -> Bool {
  any planned in offer.treatments { planned.time.start < end and start < planned.time.end }
}

pub spec fn is_during(minute: Int, time: Span) -> Bool { time.start <= minute < time.end }

pub spec fn is_inside(inner: Span, outer: Span) -> Bool {
  claim result == (outer.start <= inner.start and inner.end <= outer.end)

  every minute in inner.start..inner.end { is_during(minute, outer) }
}

pub spec fn share_a_minute(a: Span, b: Span) -> Bool {
  claim result == (a.start < b.end and b.start < a.end)

  prove if a.start < b.end and b.start < a.end { is_during(max(a.start, b.start), b) }

  any minute in a.start..a.end { is_during(minute, b) }
}

// The terms in which lashbrow.stet says what's proved. Only claims use them. This file has what one
// offer promises, minute by minute, in the order that `keeps_promises` lists. Its parts have:
// - promises_search.stet: what a search promises of its list of offers.
// - promises_requests.stet: which requests are invalid.
// - promises_skin_tests.stet: when a client is sent for a skin test.

part promises_search, promises_requests, promises_skin_tests

import ./offer { Offer, PlannedStep, PlannedTreatment }
import ./request { Appointment, Salon, Search, Technician, Treatment, Visit, Work }
import ./span { Span }

pub spec fn keeps_promises(salon: Salon, visit: Visit, offer: Offer) -> Bool {
  is_what_was_asked(visit, offer)
    and wishes_are_kept(visit, offer)
    and steps_take_exact_times(visit, offer)
    and timeline_has_all_work(offer)
    and timeline_has_nothing_else(offer)
    and skin_tests_are_valid(visit, offer)
    and nothing_clashes(visit, offer)
    and staff_are_able(salon, visit, offer)
    and nobody_works_twice(salon, offer.appointment)
    and bed_stays_reserved(salon, offer)
    and bed_is_held_no_longer(offer)
    and pauses_are_short(visit, offer)
}

pub spec fn is_what_was_asked(visit: Visit, offer: Offer) -> Bool {
  offer.treatments.size == visit.treatments.size
    and every i, treatment in visit.treatments { offer.treatments[i].name == treatment.name }
    and offer.price == own_total(visit, offer, visit.treatments.size)
}

// What the first `count` treatments cost, with the offer's technicians.
pub spec fn own_total(visit: Visit, offer: Offer, count: Int) -> Int {
  require 0 <= count <= offer.treatments.size == visit.treatments.size

  range_list(0, count).sum(i => own_price(visit.treatments[i], offer.treatments[i].technician))
}

pub spec fn wishes_are_kept(visit: Visit, offer: Offer) -> Bool {
  offer.treatments.size == visit.treatments.size and every i, planned in offer.treatments {
    is_accepted(planned.technician, visit.treatments[i])
      and (not visit.one_technician or planned.technician == offer.treatments[0].technician)
  }
}

// No wait is stretched or cut short, and each hands-on step takes its technician's own time.
pub spec fn steps_take_exact_times(visit: Visit, offer: Offer) -> Bool {
  offer.treatments.size == visit.treatments.size
    and every i, treatment in visit.treatments { runs_exactly(treatment, offer.treatments[i]) }
}

// Each step takes its technician's time, and the next one begins the minute that it ends.
pub spec fn runs_exactly(treatment: Treatment, planned: PlannedTreatment) -> Bool {
  steps = planned.steps
  steps.size == treatment.steps.size
    and steps.size > 0
    and steps[0].time.start == planned.time.start
    and steps[steps.size - 1].time.end == planned.time.end
    and every i in 1..steps.size { steps[i].time.start == steps[i - 1].time.end }
    and every i, step in treatment.steps {
      steps[i].name == step.name
        and steps[i].kind == step.kind
        and steps[i].time.end == steps[i].time.start + own_minutes(treatment, planned.technician, i)
    }
}

pub spec fn timeline_has_all_work(offer: Offer) -> Bool {
  every planned in offer.treatments {
    every step in planned.steps {
      step.kind is :wait
        or any work in offer.appointment.timeline { describes(work, planned, step) }
    }
  }
}

// No step is there twice either, since its technician would then work twice.
pub spec fn timeline_has_nothing_else(offer: Offer) -> Bool {
  every work in offer.appointment.timeline {
    any planned in offer.treatments {
      any step in planned.steps { step.kind is :hands_on and describes(work, planned, step) }
    }
  }
}

spec fn describes(work: Work, planned: PlannedTreatment, step: PlannedStep) -> Bool {
  work == Work {
    technician: planned.technician,
    time: step.time,
    treatment: planned.name,
    step: step.name,
  }
}

pub spec fn skin_tests_are_valid(visit: Visit, offer: Offer) -> Bool {
  offer.treatments.size == visit.treatments.size and every i, treatment in visit.treatments {
    if treatment.skin_test is some(kind) {
      any passed in visit.skin_tests {
        passed.kind == kind and is_inside(offer.treatments[i].time, passed.valid)
      }
    }
  }
}

pub spec fn nothing_clashes(visit: Visit, offer: Offer) -> Bool {
  offer.treatments.size == visit.treatments.size and every i, first in visit.treatments {
    every j, second in visit.treatments {
      i == j or keep_apart(first, offer.treatments[i], second, offer.treatments[j])
    }
  }
}

pub spec fn keep_apart(
  a: Treatment,
  plan_a: PlannedTreatment,
  b: Treatment,
  plan_b: PlannedTreatment,
) -> Bool {
  plan_a.steps.size == a.steps.size
    and plan_b.steps.size == b.steps.size
    and (not b.after.has(a.name) or plan_a.time.end <= plan_b.time.start)
    and every i, step_a in a.steps {
      every j, step_b in b.steps {
        if share_a_minute(plan_a.steps[i].time, plan_b.steps[j].time) {
          (step_a.kind is :wait or step_b.kind is :wait)
            and every area in step_a.areas { not step_b.areas.has(area) }
        }
      }
    }
}

pub spec fn staff_are_able(salon: Salon, visit: Visit, offer: Offer) -> Bool {
  offer.treatments.size == visit.treatments.size and every i, planned in offer.treatments {
    any technician in salon.technicians {
      technician.name == planned.technician
        and technician.skills.has(visit.treatments[i].skill)
        and every minute in planned.time.start..planned.time.end {
          any shift in technician.shifts { is_during(minute, shift) }
        }
    }
  }
}

pub spec fn nobody_works_twice(salon: Salon, appointment: Appointment) -> Bool {
  every i, work in appointment.timeline {
    every j, other in appointment.timeline { i == j or not is_double_booked(work, other) }
      and every existing in salon.appointments {
        every other in existing.timeline { not is_double_booked(work, other) }
      }
  }
}

pub spec fn is_double_booked(a: Work, b: Work) -> Bool {
  a.technician == b.technician and share_a_minute(a.time, b.time)
}

pub spec fn bed_stays_reserved(salon: Salon, offer: Offer) -> Bool {
  ours = offer.appointment
  salon.beds.has(ours.bed)
    and every planned in offer.treatments {
      every step in planned.steps { is_inside(step.time, ours.time) }
    }
    and every existing in salon.appointments {
      existing.bed != ours.bed or not share_a_minute(existing.time, ours.time)
    }
}

// A treatment is in progress in the appointment's first minute, and in its last.
pub spec fn bed_is_held_no_longer(offer: Offer) -> Bool {
  time = offer.appointment.time
  is_treated_in(offer, time.start, time.start + 1) and is_treated_in(offer, time.end - 1, time.end)
}

// Any stretch of the appointment that's longer than `max_pause` has something in progress.
pub spec fn pauses_are_short(visit: Visit, offer: Offer) -> Bool {
  time = offer.appointment.time
  every minute in time.start..time.end - visit.max_pause {
    is_treated_in(offer, minute, minute + visit.max_pause + 1)
  }
}

// Whether a treatment is in progress at some time from `start` up to `end`.
pub spec fn is_treated_in(offer: Offer, start: Int, end: Int) -> Bool {
  any planned in offer.treatments { planned.time.start < end and start < planned.time.end }
}

// The rest are terms that several promises share.

pub spec fn is_accepted(name: Text, treatment: Treatment) -> Bool {
  treatment.accepted.is_empty() or treatment.accepted.has(name)
}

pub spec fn is_eligible(technician: Technician, treatment: Treatment) -> Bool {
  technician.skills.has(treatment.skill) and is_accepted(technician.name, treatment)
}

pub spec fn own_price(treatment: Treatment, name: Text) -> Int {
  terms = treatment.terms.first_where(each => each.technician == name) else return treatment.price
  terms.price else treatment.price
}

// A technician's lengths go to the hands-on steps in order, and never to a wait.
pub spec fn own_minutes(treatment: Treatment, name: Text, position: Int) -> Int {
  step = treatment.steps.get(position) else return 0
  if step.kind is :wait { return step.minutes }

  terms = treatment.terms.first_where(each => each.technician == name) else return step.minutes
  earlier = treatment.steps[..position].count(each => each.kind is :hands_on)
  terms.hands_on.get(earlier) else step.minutes
}

pub spec fn is_during(minute: Int, time: Span) -> Bool { time.start <= minute < time.end }

pub spec fn is_inside(inner: Span, outer: Span) -> Bool {
  claim result == (outer.start <= inner.start and inner.end <= outer.end)

  every minute in inner.start..inner.end { is_during(minute, outer) }
}

pub spec fn share_a_minute(a: Span, b: Span) -> Bool {
  claim result == (a.start < b.end and b.start < a.end)

  prove if a.start < b.end and b.start < a.end { is_during(max(a.start, b.start), b) }

  any minute in a.start..a.end { is_during(minute, b) }
}

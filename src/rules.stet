// The rules that every offer keeps. This judges the search. They share a few small helpers, such as
// `Step.clashes_with`, but the claims here are in terms of promises.stet, which doesn't use those.

import ./offer { Offer, PlannedStep, PlannedTreatment }
import ./promises
import ./request { Appointment, Salon, Search, SkinTest, Treatment, Visit, Work }
import ./span { Span }

// A rule that an offer breaks.
pub table Breach         | reason: Str {
  wrong_treatments       | "its treatments or its price aren't the visit's"
  against_wishes         | "its technicians aren't those that the client asked for"
  wrong_steps            | "its steps don't run back to back for their exact times"
  wrong_timeline         | "its timeline doesn't match its hands-on steps"
  no_skin_test           | "a treatment isn't within the dates of its skin test"
  clash                  | "two of its treatments clash, or are in the wrong order"
  long_pause             | "the client would lie idle for too long"
  technician_unavailable | "a technician lacks the skill, or isn't on shift"
  technician_busy        | "a technician would have two hands-on steps at once"
  bed_unavailable        | "the bed isn't the client's for the whole visit"
}

pub fn first_breach(salon: Salon, visit: Visit, offer: Offer) -> Breach? {
  claim (result is none) == promises.keeps_promises(salon, visit, offer)

  if not matches_visit(visit, offer) { return :wrong_treatments }
  if not keeps_wishes(visit, offer) { return :against_wishes }
  if not has_exact_steps(visit, offer) { return :wrong_steps }
  if not has_true_timeline(offer) { return :wrong_timeline }
  if not has_skin_tests(visit, offer) { return :no_skin_test }
  if not has_no_clash(visit, offer) { return :clash }
  if not fills_its_appointment(visit, offer) { return :long_pause }
  if not has_able_staff(salon, visit, offer) { return :technician_unavailable }
  if not has_free_staff(salon, offer.appointment) { return :technician_busy }
  if not has_own_bed(salon, offer) { return :bed_unavailable }
  none
}

// This isn't a Breach, since an offer can be booked whichever search it came from.
pub fn matches_search(search: Search, offer: Offer) -> Bool {
  claim result == promises.is_when_asked(search, offer)

  time = offer.appointment.time
  search.window.contains(time)
    and time.start % search.start_every == search.window.start % search.start_every
}

fn matches_visit(visit: Visit, offer: Offer) -> Bool {
  claim result == promises.is_what_was_asked(visit, offer)

  offer.treatments.size == visit.treatments.size
    and every i, treatment in visit.treatments { offer.treatments[i].name == treatment.name }
    and price_due(visit, offer) == offer.price
}

// This may pass 64 bits, since an offer can name staff whose prices the validation didn't count.
fn price_due(visit: Visit, offer: Offer) -> i128 {
  proved require offer.treatments.size == visit.treatments.size
  claim result == promises.own_total(visit, offer, offer.treatments.size)

  var total: i128 = 0
  for i, planned in offer.treatments { total += visit.treatments[i].price_with(planned.technician) }

  total
}

fn keeps_wishes(visit: Visit, offer: Offer) -> Bool {
  proved require offer.treatments.size == visit.treatments.size
  claim result == promises.wishes_are_kept(visit, offer)

  every i, planned in offer.treatments {
    visit.treatments[i].accepts(planned.technician)
      and (not visit.one_technician or planned.technician == offer.treatments[0].technician)
  }
}

fn has_exact_steps(visit: Visit, offer: Offer) -> Bool {
  proved require offer.treatments.size == visit.treatments.size
  claim result == promises.steps_take_exact_times(visit, offer)

  every i, treatment in visit.treatments { follows(offer.treatments[i], treatment) }
}

fn follows(planned: PlannedTreatment, treatment: Treatment) -> Bool {
  steps = planned.steps
  if steps.is_empty() or steps.size != treatment.steps.size { return false }

  steps[0].time.start == planned.time.start
    and steps[steps.size - 1].time.end == planned.time.end
    and every i in 1..steps.size { steps[i].time.start == steps[i - 1].time.end }
    and every i, step in treatment.steps {
      steps[i].name == step.name
        and steps[i].kind == step.kind
        and steps[i].time.minutes() == treatment.minutes_with(planned.technician, i)
    }
}

fn has_true_timeline(offer: Offer) -> Bool {
  claim result
    == (promises.timeline_has_all_work(offer) and promises.timeline_has_nothing_else(offer))

  timeline = offer.appointment.timeline
  offer.treatments.all(planned => planned.steps.all(step => {
    step.kind is :wait or timeline.any(work => is_work_for(work, planned, step))
  }))
    and timeline.all(work => offer.treatments.any(planned => {
      planned.steps.any(step => step.kind is :hands_on and is_work_for(work, planned, step))
    }))
}

fn is_work_for(work: Work, planned: PlannedTreatment, step: PlannedStep) -> Bool {
  work.technician == planned.technician
    and work.time == step.time
    and work.treatment == planned.name
    and work.step == step.name
}

fn has_skin_tests(visit: Visit, offer: Offer) -> Bool {
  proved require offer.treatments.size == visit.treatments.size
  claim result == promises.skin_tests_are_valid(visit, offer)

  every i, treatment in visit.treatments {
    is_tested_for(treatment, offer.treatments[i].time, visit.skin_tests)
  }
}

fn is_tested_for(treatment: Treatment, time: Span, tests: [SkinTest]) -> Bool {
  kind = treatment.skin_test else return true
  tests.any(passed => passed.kind == kind and passed.valid.contains(time))
}

fn has_no_clash(visit: Visit, offer: Offer) -> Bool {
  proved require promises.steps_take_exact_times(visit, offer)
  claim result == promises.nothing_clashes(visit, offer)

  every i, first in visit.treatments {
    every j, second in visit.treatments {
      i == j or go_together(first, offer.treatments[i], second, offer.treatments[j])
    }
  }
}

fn go_together(
  a: Treatment,
  plan_a: PlannedTreatment,
  b: Treatment,
  plan_b: PlannedTreatment,
) -> Bool {
  proved require plan_a.steps.size == a.steps.size, plan_b.steps.size == b.steps.size
  claim result == promises.keep_apart(a, plan_a, b, plan_b)

  if b.after.has(a.name) and plan_b.time.start < plan_a.time.end { return false }

  every i, step_a in a.steps {
    every j, step_b in b.steps {
      not (step_a.clashes_with(step_b) and plan_a.steps[i].time.overlaps(plan_b.steps[j].time))
    }
  }
}

// The bed is held no longer than the treatments last, and no pause between them is too long. That
// is, the appointment begins and ends with a treatment, and each other one starts soon enough.
fn fills_its_appointment(visit: Visit, offer: Offer) -> Bool {
  claim if result {
    promises.bed_is_held_no_longer(offer) and promises.pauses_are_short(visit, offer)
  }

  claim if promises.bed_is_held_no_longer(offer)
      and promises.pauses_are_short(visit, offer)
      and every planned in offer.treatments { offer.appointment.time.contains(planned.time) } {
    result
  }

  time = offer.appointment.time
  is_prompt = offer.treatments.any(planned => planned.time.end == time.end)
    and offer.treatments.all(next => {
      next.time.start == time.start or offer.treatments.any(earlier => {
        earlier.time.start < next.time.start <= earlier.time.end + visit.max_pause
      })
    })

  proof one_is_next(offer.treatments, -1)
  prove every minute in time.start..time.end {
    if is_prompt {
      promises.is_treated_in(offer, minute, minute + visit.max_pause + 1)
    }
  } by {
    one_is_next(offer.treatments, minute)
  }

  prove every next in offer.treatments {
    if promises.pauses_are_short(visit, offer)
        and time.start + visit.max_pause < next.time.start <= time.end {
      promises.is_treated_in(offer, next.time.start - visit.max_pause - 1, next.time.start)
    }
  }

  is_prompt
}

// Of the treatments that aren't over by this minute, one is the first to start.
proof fn one_is_next(treatments: [PlannedTreatment], minute: Int) {
  claim if any planned in treatments { minute < planned.time.end } {
    any next in treatments {
      minute < next.time.end and every other in treatments {
        other.time.end <= minute or next.time.start <= other.time.start
      }
    }
  }

  left = treatments.filter(planned => minute < planned.time.end)
  if left.min_by(planned => planned.time.start) is some(next) { prove treatments.has(next) }
}

fn has_able_staff(salon: Salon, visit: Visit, offer: Offer) -> Bool {
  proved require offer.treatments.size == visit.treatments.size
  claim result == promises.staff_are_able(salon, visit, offer)

  every i, planned in offer.treatments {
    salon.technicians.any(technician => {
      technician.name == planned.technician
        and technician.skills.has(visit.treatments[i].skill)
        and covers(technician.shifts, planned.time)
    })
  }
}

// This goes by the minute, so that one shift can take over where another ends.
fn covers(shifts: [Span], time: Span) -> Bool {
  every minute in time.start..time.end { shifts.any(shift => shift.has(minute)) }
}

fn has_free_staff(salon: Salon, appointment: Appointment) -> Bool {
  claim result == promises.nobody_works_twice(salon, appointment)

  timeline = appointment.timeline
  every i, work in timeline {
    every j in 0..i { not collide(work, timeline[j]) }
      and salon.appointments.all(other => other.timeline.all(booked => not collide(work, booked)))
  }
}

fn collide(a: Work, b: Work) -> Bool { a.time.overlaps(b.time) and a.technician == b.technician }

fn has_own_bed(salon: Salon, offer: Offer) -> Bool {
  claim result == promises.bed_stays_reserved(salon, offer)

  Appointment { bed, time, .. } = offer.appointment
  salon.beds.has(bed)
    and offer.treatments.all(planned => planned.steps.all(step => time.contains(step.time)))
    and not salon.appointments.any(other => other.time.overlaps(time) and other.bed == bed)
}

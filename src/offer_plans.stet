// Why the search's stages can see every offer that keeps the promises, whoever made it.

import ./availability { Availability, Team }
import ./fitting {
  Plan, can_do, comes_soon_after, is_allowed, is_bad_delay, is_good_plan, is_hands_on, is_tested,
  is_working, length_of, offset_of, starts_among,
}
import ./offer { Offer, PlannedTreatment }
import ./paces { PacedVisit, is_pace_of }
import ./promises { has_clear_names, is_treated_in, keep_apart, keeps_promises, runs_exactly }
import ./request { Salon, Technician, Treatment, Visit }
import ./time_set { is_in, one_run_has_all }

// Whether the plan has the offer's times, with each treatment at its technician's pace.
pub spec fn is_plan_of(plan: Plan, offer: Offer, visit: Visit, paced: PacedVisit) -> Bool {
  count = visit.treatments.size
  plan.start == offer.appointment.time.start
    and plan.end == offer.appointment.time.end
    and count == offer.treatments.size == paced.paces.size
    and count == plan.starts.size == plan.paces.size == plan.treatments.size
    and every i, planned in offer.treatments {
      plan.starts[i] == planned.time.start
        and 0 <= plan.paces[i] < paced.paces[i].size
        and plan.treatments[i] == paced.paces[i][plan.paces[i]]
        and is_pace_of(plan.treatments[i], planned.technician, visit.treatments[i])
    }
}

pub spec fn plan_of(salon: Salon, visit: Visit, paced: PacedVisit, offer: Offer) -> Plan {
  require keeps_promises(salon, visit, offer), paced.has_every_pace(salon, visit)
  claim is_plan_of(result, offer, visit, paced)

  prove every i, planned in offer.treatments {
    any pace in paced.paces[i] { is_pace_of(pace, planned.technician, visit.treatments[i]) }
  }

  positions = range_list(0, offer.treatments.size)
  paces = positions.map(
    i => find_pace(paced.paces[i], offer.treatments[i].technician, visit.treatments[i])
  )

  Plan {
    paces,
    treatments: positions.map(i => paced.paces[i][paces[i]]),
    starts: offer.treatments.map(planned => planned.time.start),
    start: offer.appointment.time.start,
    end: offer.appointment.time.end,
  }
}

spec fn find_pace(paces: [Treatment], name: Text, treatment: Treatment) -> Int {
  claim if any pace in paces { is_pace_of(pace, name, treatment) } {
    0 <= result < paces.size and is_pace_of(paces[result], name, treatment)
  }

  paces.find_where(pace => is_pace_of(pace, name, treatment)) else 0
}

pub proof fn offer_is_a_good_plan(
  salon: Salon,
  visit: Visit,
  paced: PacedVisit,
  offer: Offer,
  plan: Plan,
) {
  require keeps_promises(salon, visit, offer), is_plan_of(plan, offer, visit, paced)
  require paced.max_pause == visit.max_pause
  claim is_good_plan(paced, plan)
  claim any i in 0..plan.starts.size { plan.starts[i] == plan.start }

  prove every i, planned in offer.treatments {
    runs_exactly(plan.treatments[i], planned)
      and planned.time.end == planned.time.start + length_of(plan.treatments[i].steps)
      and plan.start <= planned.time.start
      and planned.time.end <= plan.end
  } by {
    runs_at_its_pace(visit.treatments[i], plan.treatments[i], planned)
    steps_are_at_their_offsets(plan.treatments[i], planned)
  }

  prove every i, first in plan.treatments {
    every j, second in plan.treatments {
      if i != j {
        keep_apart(first, offer.treatments[i], second, offer.treatments[j])
      }
    }
  }

  prove every i, first in plan.treatments {
    every j, second in plan.treatments {
      if i != j {
        not is_bad_delay(first, second, plan.starts[j] - plan.starts[i])
      }
    }
  } by {
    delay_is_good(first, offer.treatments[i], second, offer.treatments[j])
  }

  prove every i in 0..plan.starts.size {
    if plan.starts[i] != plan.start {
      any j in 0..plan.starts.size { comes_soon_after(paced, plan, i, j) }
    }
  } by {
    spec idle_from = max(plan.start, plan.starts[i] - visit.max_pause - 1)
    prove is_treated_in(offer, idle_from, plan.starts[i])
  }
}

pub proof fn starts_are_available(
  salon: Salon,
  visit: Visit,
  offer: Offer,
  availability: Availability,
  plan: Plan,
) {
  require keeps_promises(salon, visit, offer), availability.has_every_start(salon, visit)
  require has_clear_names(salon, visit), is_plan_of(plan, offer, visit, availability.visit)
  claim any team in availability.teams { is_allowed(plan, team.starts) }

  // The team of the first treatment's technician has all the others too.
  spec name = offer.treatments[0].technician
  if salon.technicians.find_where(technician => technician.name == name) is some(position) {
    spec team = availability.teams[if visit.one_technician { position } else { 0 }]
    team_allows_plan(salon, visit, availability.visit, offer, plan, team)
  }
}

proof fn team_allows_plan(
  salon: Salon,
  visit: Visit,
  paced: PacedVisit,
  offer: Offer,
  plan: Plan,
  team: Team,
) {
  require keeps_promises(salon, visit, offer), is_plan_of(plan, offer, visit, paced)
  require team.starts.size == paced.paces.size
  require every planned in offer.treatments {
    every technician in salon.technicians {
      if technician.name == planned.technician {
        team.has_every_start_of(technician, salon, visit, paced)
      }
    }
  }

  claim is_allowed(plan, team.starts)

  prove every i, starts in team.starts { starts_among(plan, i, starts) } by {
    treatment_fits(salon, visit, offer, i, paced.paces[i][plan.paces[i]])
  }
}

pub proof fn a_bed_is_available(
  salon: Salon,
  visit: Visit,
  offer: Offer,
  availability: Availability,
) {
  require keeps_promises(salon, visit, offer), availability.has_every_free_bed(salon)

  spec time = offer.appointment.time
  claim any bed in availability.beds {
    any run in bed.unreserved.runs { run.start <= time.start and time.end <= run.end }
  }

  if salon.beds.find(offer.appointment.bed) is some(position) {
    spec runs = availability.beds[position].unreserved.runs
    one_run_has_all(runs, time.start, time.end)
  }
}

proof fn steps_are_at_their_offsets(treatment: Treatment, planned: PlannedTreatment) {
  require runs_exactly(treatment, planned), treatment.terms.is_empty()
  claim planned.time.end == planned.time.start + length_of(treatment.steps)
  claim every i, step in planned.steps {
    step.time.start == planned.time.start + offset_of(treatment.steps, i)
      and step.time.end == planned.time.start + offset_of(treatment.steps, i + 1)
  }

  prove every i in 0..planned.steps.size {
    planned.steps[i].time.start == planned.time.start + offset_of(treatment.steps, i)
  }
}

proof fn runs_at_its_pace(treatment: Treatment, pace: Treatment, planned: PlannedTreatment) {
  require runs_exactly(treatment, planned), is_pace_of(pace, planned.technician, treatment)
  claim runs_exactly(pace, planned)
}

proof fn delay_is_good(
  a: Treatment,
  plan_a: PlannedTreatment,
  b: Treatment,
  plan_b: PlannedTreatment,
) {
  require runs_exactly(a, plan_a), runs_exactly(b, plan_b), a.terms.is_empty(), b.terms.is_empty()
  require keep_apart(a, plan_a, b, plan_b), keep_apart(b, plan_b, a, plan_a)
  claim not is_bad_delay(a, b, plan_b.time.start - plan_a.time.start)

  steps_are_at_their_offsets(a, plan_a)
  steps_are_at_their_offsets(b, plan_b)
}

proof fn treatment_fits(
  salon: Salon,
  visit: Visit,
  offer: Offer,
  position: Int,
  treatment: Treatment,
) {
  require keeps_promises(salon, visit, offer), 0 <= position < visit.treatments.size

  spec planned = offer.treatments[position]
  spec start = planned.time.start

  require is_pace_of(treatment, planned.technician, visit.treatments[position])

  claim is_tested(visit.skin_tests, treatment, start)
  claim any technician in salon.technicians {
    technician.name == planned.technician and can_do(salon, technician, treatment, start)
  }

  steps_are_at_their_offsets(treatment, planned)
  prove every step in planned.steps {
    if step.kind is :hands_on {
      every minute in step.time.start..step.time.end {
        not is_working(salon, planned.technician, minute)
      }
    }
  }

  prove every minute in start..planned.time.end {
    if is_hands_on(treatment.steps, minute - start) {
      not is_working(salon, planned.technician, minute)
    }
  }
}

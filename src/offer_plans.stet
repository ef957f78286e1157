// Why the search's stages can see every offer that keeps the promises, whoever made it.

import ./availability { Availability }
import ./fitting {
  Plan, can_do, comes_soon_after, is_bad_delay, is_good_plan, is_hands_on, is_tested, is_working,
  length_of, offset_of,
}
import ./offer { Offer, PlannedTreatment }
import ./paces { PacedVisit }
import ./promises { is_treated_in, keep_apart, keeps_promises, runs_exactly }
import ./request { Salon, Treatment, Visit }
import ./time_set { is_in, one_run_has_all }

pub spec fn plan_of(visit: Visit, offer: Offer) -> Plan {
  claim result.starts.size == offer.treatments.size
  claim every i, planned in offer.treatments { result.starts[i] == planned.time.start }

  time = offer.appointment.time
  Plan {
    paces: visit.treatments.map(_ => 0),
    treatments: visit.treatments,
    starts: offer.treatments.map(planned => planned.time.start),
    start: time.start,
    end: time.end,
  }
}

pub proof fn offer_is_a_good_plan(salon: Salon, visit: Visit, offer: Offer) {
  require keeps_promises(salon, visit, offer)

  spec plan = plan_of(visit, offer)
  spec paced = PacedVisit.new(salon, visit)
  claim is_good_plan(paced, plan)
  claim any i in 0..plan.starts.size { plan.starts[i] == plan.start }

  treatments_are_in_the_stay(salon, visit, offer)
  prove every i, first in visit.treatments {
    every j, second in visit.treatments {
      if i != j {
        not is_bad_delay(first, second, plan.starts[j] - plan.starts[i])
      }
    }
  } by {
    delay_is_good(first, offer.treatments[i], second, offer.treatments[j])
  }

  prove every i in 0..plan.starts.size {
    if plan.starts[i] != plan.start {
      any j in 0..plan.starts.size { comes_soon_after(paced, plan, i, j) }
    }
  } by {
    spec idle_from = max(plan.start, plan.starts[i] - visit.max_pause - 1)
    prove is_treated_in(offer, idle_from, plan.starts[i])
  }
}

pub proof fn starts_are_available(
  salon: Salon,
  visit: Visit,
  offer: Offer,
  availability: Availability,
) {
  require keeps_promises(salon, visit, offer), availability.has_every_start(salon, visit)
  claim any team in availability.teams {
    every i, planned in offer.treatments { is_in(planned.time.start, team.starts[i][0].runs) }
  }
}

pub proof fn a_bed_is_available(
  salon: Salon,
  visit: Visit,
  offer: Offer,
  availability: Availability,
) {
  require keeps_promises(salon, visit, offer), availability.has_every_free_bed(salon)

  spec time = offer.appointment.time
  claim any bed in availability.beds {
    any run in bed.unreserved.runs { run.start <= time.start and time.end <= run.end }
  }

  if salon.beds.find(offer.appointment.bed) is some(position) {
    spec runs = availability.beds[position].unreserved.runs
    one_run_has_all(runs, time.start, time.end)
  }
}

proof fn steps_are_at_their_offsets(treatment: Treatment, planned: PlannedTreatment) {
  require runs_exactly(treatment, planned)
  claim planned.time.end == planned.time.start + length_of(treatment.steps)
  claim every i, step in planned.steps {
    step.time.start == planned.time.start + offset_of(treatment.steps, i)
      and step.time.end == planned.time.start + offset_of(treatment.steps, i + 1)
  }

  prove every i in 0..planned.steps.size {
    planned.steps[i].time.start == planned.time.start + offset_of(treatment.steps, i)
  }
}

proof fn treatments_are_in_the_stay(salon: Salon, visit: Visit, offer: Offer) {
  require keeps_promises(salon, visit, offer)

  spec stay = offer.appointment.time
  claim every i, planned in offer.treatments {
    planned.time.end == planned.time.start + length_of(visit.treatments[i].steps)
      and stay.start <= planned.time.start
      and planned.time.end <= stay.end
  } by {
    steps_are_at_their_offsets(visit.treatments[i], planned)
  }
}

proof fn delay_is_good(
  a: Treatment,
  plan_a: PlannedTreatment,
  b: Treatment,
  plan_b: PlannedTreatment,
) {
  require runs_exactly(a, plan_a), runs_exactly(b, plan_b)
  require keep_apart(a, plan_a, b, plan_b), keep_apart(b, plan_b, a, plan_a)
  claim not is_bad_delay(a, b, plan_b.time.start - plan_a.time.start)

  steps_are_at_their_offsets(a, plan_a)
  steps_are_at_their_offsets(b, plan_b)
}

proof fn treatment_fits(salon: Salon, visit: Visit, offer: Offer, position: Int) {
  require keeps_promises(salon, visit, offer), 0 <= position < visit.treatments.size

  spec treatment = visit.treatments[position]
  spec planned = offer.treatments[position]
  spec start = planned.time.start
  claim is_tested(visit.skin_tests, treatment, start)
  claim any technician in salon.technicians { can_do(salon, technician, treatment, start) }

  steps_are_at_their_offsets(treatment, planned)
  prove every step in planned.steps {
    if step.kind is :hands_on {
      every minute in step.time.start..step.time.end {
        not is_working(salon, planned.technician, minute)
      }
    }
  }

  prove every minute in start..planned.time.end {
    if is_hands_on(treatment.steps, minute - start) {
      not is_working(salon, planned.technician, minute)
    }
  }
}

// What the caller gets back.

import ./promises { runs_exactly }
import ./request { Appointment, Price, StepKind, Treatment, Work }
import ./span { Minute, Span }

pub data PlannedStep { name: Text, kind: StepKind, time: Span }

pub data PlannedTreatment {
  name: Text,
  technician: Text,
  time: Span,
  steps: List<PlannedStep>,
  // This is for the receipt. Confirming checks only the offer's total, since older offers lack it.
  price: Price = 0,
}

pub data Offer {
  // What to add to the calendar if the client accepts. Its timeline is in order of time.
  appointment: Appointment,
  // In the order of the visit's treatments.
  treatments: List<PlannedTreatment>,
  price: Price,
  // How many more minutes, of technicians and of beds, would be in gaps too short to sell. It's
  // negative if the visit uses up more such minutes than it makes.
  stranded_minutes: Int = 0,
}

// Lays out a treatment's steps back to back, on the technician's own terms.
pub fn plan_treatment(treatment: Treatment, technician: Str, start: Minute) -> PlannedTreatment {
  claim runs_exactly(treatment, result)

  var steps = List<PlannedStep>(), now = start
  for done, step in treatment.steps {
    invariant now == if done == 0 { start } else { steps[done - 1].time.end }
    invariant done == 0 or steps[0].time.start == start

    time = Span { start: now, end: now + treatment.minutes_with(technician, done) }
    steps.push(PlannedStep { name: step.name, kind: step.kind, time })
    now = time.end
  }

  PlannedTreatment {
    name: treatment.name,
    technician,
    time: Span { start, end: now },
    steps,
    price: treatment.price_with(technician),
  }
}

// The appointment that reserves a bed for all of the treatments, and the staff for their work.
pub fn appointment_for(treatments: [PlannedTreatment], bed: Str) -> Appointment {
  require not treatments.is_empty()

  var timeline = List<Work>(), time = treatments[0].time
  for planned in treatments {
    time = Span { start: min(time.start, planned.time.start), end: max(time.end, planned.time.end) }
    for step in planned.steps {
      if step.kind is :hands_on { timeline.push(planned.work_for(step)) }
    }
  }

  timeline.sort_by(work => work.time.start)
  Appointment { bed, time, timeline }
}

fn PlannedTreatment.work_for(self, step: PlannedStep) -> Work {
  Work { technician: @technician, time: step.time, treatment: @name, step: step.name }
}

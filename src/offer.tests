import ./request { Terms }
import ./samples { brow_tint, lash_lift, span }

test "a treatment's steps run back to back" {
  planned = plan_treatment(brow_tint(), "Ana", 600)
  expect planned.time == span(600, 620)
  expect planned.steps == [
    PlannedStep { name: "apply tint", kind: :hands_on, time: span(600, 608) },
    PlannedStep { name: "develop", kind: :wait, time: span(608, 615) },
    PlannedStep { name: "remove tint", kind: :hands_on, time: span(615, 620) },
  ]
}

test "a technician's own lengths leave the wait alone" {
  tint = Treatment { ..brow_tint(), terms: [Terms { technician: "Bea", hands_on: [12, 3] }] }
  expect plan_treatment(tint, "Bea", 600).steps.map(step => step.time)
    == [span(600, 612), span(612, 619), span(619, 622)]
  expect plan_treatment(tint, "Ana", 600) == plan_treatment(brow_tint(), "Ana", 600)
}

test "an appointment holds the bed throughout, and lists the hands-on steps in order of time" {
  treatments = [plan_treatment(brow_tint(), "Bea", 617), plan_treatment(lash_lift(), "Ana", 600)]
  appointment = appointment_for(treatments, "back")
  expect appointment.bed == "back" and appointment.time == span(600, 645)
  expect appointment.timeline.map(work => (work.technician, work.step, work.time)) == [
    ("Ana", "apply lotion", span(600, 615)),
    ("Bea", "apply tint", span(617, 625)),
    ("Ana", "apply fixer", span(625, 630)),
    ("Bea", "remove tint", span(632, 637)),
    ("Ana", "clean", span(640, 645)),
  ]
}

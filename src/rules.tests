import ./offer { appointment_for, plan_treatment }
import ./request { Terms }
import ./samples {
  booked, brow_tint, lash_lift, lift_and_tint, quick, small_salon, span, technician, visit_for,
}

fn offer_at(visit: Visit, starts: [Int]) -> Offer {
  treatments =
    List.filled_by(starts.size, i => plan_treatment(visit.treatments[i], "Ana", starts[i]))
  Offer {
    appointment: appointment_for(treatments, "back"),
    treatments,
    price: visit.treatments.sum(treatment => treatment.price),
  }
}

// The tint goes on at 617 and comes off at 632, each during one of the lift's waits.
fn good_offer() -> Offer { offer_at(lift_and_tint(), [600, 617]) }

fn judge(offer: Offer) -> Breach? { first_breach(small_salon(), lift_and_tint(), offer) }

fn judge_in(salon: Salon) -> Breach? { first_breach(salon, lift_and_tint(), good_offer()) }

fn judge_visit(visit: Visit, starts: [Int]) -> Breach? {
  first_breach(small_salon(), visit, offer_at(visit, starts))
}

fn salon_with(appointment: Appointment) -> Salon {
  Salon { ..small_salon(), appointments: [appointment] }
}

fn salon_with_shifts(shifts: List<Span>) -> Salon {
  Salon { ..small_salon(), technicians: [technician("Ana", shifts)] }
}

expect judge(good_offer()) is none

test "an offer has every treatment, at the right price" {
  expect judge(Offer { ..good_offer(), price: 8999 }) == :wrong_treatments
  expect judge(offer_at(lift_and_tint(), [600])) == :wrong_treatments
}

test "the total is by the technicians' own prices, whatever the receipt shows" {
  var visit = lift_and_tint()
  visit.treatments[1].terms = [Terms { technician: "Ana", price: 0 }]
  expect first_breach(small_salon(), visit, good_offer()) == :wrong_treatments
  expect first_breach(small_salon(), visit, Offer { ..good_offer(), price: 6500 }) is none

  visit.treatments[1].terms[0].price = Int.max_value()
  expect first_breach(small_salon(), visit, good_offer()) == :wrong_treatments
}

test "each treatment is done by someone whom the client accepts for it" {
  var visit = lift_and_tint()
  visit.treatments[0].accepted = ["Bea", "Ana"]
  expect judge_visit(visit, [600, 617]) is none
  visit.treatments[1].accepted = ["Bea"]
  expect judge_visit(visit, [600, 617]) == :against_wishes
}

test "a wait can't be stretched, by a late next step or by its own length" {
  var offer = good_offer()
  offer.treatments[1].steps[2].time = span(633, 638)
  offer.treatments[1].time = span(617, 638)
  expect judge(offer) == :wrong_steps
  offer.treatments[1].steps[1].time = span(625, 633)
  expect judge(offer) == :wrong_steps
}

test "the timeline has every hands-on step, and nothing else" {
  var short = good_offer(), padded = good_offer()
  _ = short.appointment.timeline.pop()
  padded.appointment.timeline.push(Work { technician: "Ana", time: span(615, 617) })
  expect judge(short) == :wrong_timeline and judge(padded) == :wrong_timeline
}

test "the timeline has no wait, no wrong label and no step twice" {
  var waiting = good_offer(), mislabeled = good_offer(), doubled = good_offer()
  waiting.appointment.timeline.push(Work {
    technician: "Ana",
    time: span(615, 625),
    treatment: "lash lift",
    step: "lift",
  })

  mislabeled.appointment.timeline[0].treatment = "brow tint"
  doubled.appointment.timeline.push(doubled.appointment.timeline[0])
  expect judge(waiting) == :wrong_timeline and judge(mislabeled) == :wrong_timeline
  expect judge(doubled) == :technician_busy
}

fn judge_with_test(kind: Str, valid: Span) -> Breach? {
  judge_visit(Visit { ..lift_and_tint(), skin_tests: [SkinTest { kind, valid }] }, [600, 617])
}

test "a skin test of the right kind covers the whole treatment" {
  expect judge_with_test("tint", span(617, 637)) is none
  expect judge_with_test("tint", each(span(618, 637), span(617, 636))) == :no_skin_test
  expect judge_with_test("glue", span(0, 1440)) == :no_skin_test
}

test "treatments don't share hands or an area, and keep their order" {
  expect judge_visit(lift_and_tint(), [600, 618]) == :clash
  expect judge_visit(visit_for([lash_lift(), quick("comb", 5, "lashes")]), [600, 615]) == :clash

  ordered = visit_for([lash_lift(), Treatment { ..brow_tint(), after: ["lash lift"] }])
  expect judge_visit(ordered, [600, 617]) == :clash
  expect judge_visit(ordered, [600, 645]) is none
}

test "the client isn't left idle" {
  patient = Visit { ..lift_and_tint(), max_pause: 5 }
  expect judge_visit(patient, [600, 650]) is none
  expect judge_visit(patient, [600, 651]) == :long_pause

  var padded = good_offer()
  padded.appointment.time = each(span(599, 645), span(600, 646))
  expect judge(padded) == :long_pause
}

test "the technician has the skill, and is on shift even through a wait" {
  expect judge_in(salon_with_shifts([span(620, 645), span(600, 620)])) is none
  expect judge_in(salon_with_shifts([span(600, 615), span(616, 645)])) == :technician_unavailable

  var salon = small_salon()
  salon.technicians[0].skills = ["lashes"]
  expect judge_in(salon) == :technician_unavailable
}

test "the technician may work elsewhere only in their free minutes" {
  expect judge_in(salon_with(booked("Ana", "window", span(615, 617)))) is none
  expect judge_in(salon_with(booked("Ana", "window", each(span(614, 617), span(615, 618)))))
    == :technician_busy
}

test "the bed is taken even while nobody works on the client" {
  expect judge_in(salon_with(Appointment { bed: "back", time: span(645, 700) })) is none
  expect judge_in(salon_with(Appointment { bed: "back", time: span(615, 617) })) == :bed_unavailable
  expect judge_in(Salon { ..small_salon(), beds: ["window"] }) == :bed_unavailable
}

fn is_good_offer_in(window: Span, start_every: Int) -> Bool {
  matches_search(Search { window, start_every, max_offers: 1 }, good_offer())
}

test "an offer is inside the window, at an interval from the window's start" {
  expect is_good_offer_in(span(600, 645), 1000) and is_good_offer_in(span(586, 645), 7)
  expect not is_good_offer_in(each(span(601, 645), span(600, 644)), 1)
  expect not is_good_offer_in(span(586, 645), 5)
}

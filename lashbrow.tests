import ./src/request { Appointment, SkinTest, Technician, Treatment }
import ./src/samples {
  booked, brow_tint, lash_lift, lift_and_tint, quick, small_salon, span, technician, visit_for,
}
import ./src/span as spans { Span, last_minute }

fn offers_in(salon: Salon, visit: Visit, window: Span = span(0, 1440)) -> List<Offer> {
  find_offers(salon, visit, Search { window, start_every: 5, max_offers: 1000 })
}

fn starts_of(offers: [Offer]) -> List<Int> {
  offers.map(offer => Int(offer.appointment.time.start))
}

test "a lash lift and a brow tint take 45 minutes together" {
  [offer] = offers_in(small_salon(), lift_and_tint(), span(600, 645)) else panic("there's one")
  expect offer.price == 9000
  expect offer.appointment.bed == "window" and offer.appointment.time == span(600, 645)
  expect offer.appointment.timeline.map(work => (work.step, work.time)) == [
    ("apply lotion", span(600, 615)),
    ("apply tint", span(615, 623)),
    ("apply fixer", span(625, 630)),
    ("remove tint", span(630, 635)),
    ("clean", span(640, 645)),
  ]
}

test "each treatment goes to someone with its skill" {
  technicians: List<Technician> = [
    Technician { name: "Ana", skills: ["brows"], shifts: [span(600, 645)] },
    Technician { name: "Bea", skills: ["lashes"], shifts: [span(600, 645)] },
  ]
  offers = offers_in(Salon { ..small_salon(), technicians }, lift_and_tint())
  expect offers[0].treatments.map(planned => planned.technician) == ["Bea", "Ana"]
  expect offers_in(Salon { ..small_salon(), technicians: technicians[..1] }, lift_and_tint()) == []
}

test "a technician serves a second client during the first one's waits, on another bed" {
  lift = offers_in(small_salon(), visit_for([lash_lift()]), span(600, 645))[0]
  salon = Salon { ..small_salon(), appointments: [lift.appointment] }
  wax = visit_for([quick("wax", 10)])

  offers = offers_in(salon, wax, span(600, 645))
  expect starts_of(offers) == [615, 630] and offers.all(offer => offer.appointment.bed == "back")
  expect offers_in(Salon { ..salon, beds: ["window"] }, wax, span(600, 645)) == []
}

test "a client doesn't change beds" {
  appointments: List<Appointment> = [
    Appointment { bed: "window", time: span(540, 620) },
    Appointment { bed: "back", time: span(620, 1020) },
  ]
  offers = offers_in(Salon { ..small_salon(), appointments }, lift_and_tint(), span(575, 665))
  expect starts_of(offers) == [575, 620]
}

test "a treatment is offered only while its skin test is valid" {
  visit = Visit {
    treatments: [brow_tint()],
    skin_tests: [
      SkinTest { kind: "tint", valid: span(600, 625) },
      SkinTest { kind: "tint", valid: span(625, 645) },
      SkinTest { kind: "glue", valid: span(0, 1440) },
    ],
  }

  expect starts_of(offers_in(small_salon(), visit)) == [600, 605, 625]
  expect offers_in(
    small_salon(),
    visit,
    each(span(0, 600), span(645, 1440)),
  ) fails :needs_skin_test("tint")
}

test "two tests that only cover the window together don't spare the client a new one" {
  visit = Visit {
    treatments: [brow_tint(), Treatment { ..quick("lash tint", 5, "lashes"), skin_test: "tint" }],
    skin_tests: [
      SkinTest { kind: "tint", valid: span(0, 610) },
      SkinTest { kind: "tint", valid: span(610, 1440) },
    ],
  }

  expect offers_in(small_salon(), visit, span(600, 620)) fails :needs_new_tests(["tint"])
  expect offers_in(small_salon(), visit, span(600, 619)) == []
}

test "starts are counted from the window's start, and only so many are returned" {
  search = Search { window: span(533, 1440), start_every: 15, max_offers: 3 }
  expect starts_of(find_offers(small_salon(), lift_and_tint(), search)) == [548, 563, 578]
}

test "times that leave no unusable gap come first" {
  salon = Salon {
    technicians: [technician("Ana", [span(540, 660)])],
    beds: ["back"],
    appointments: [booked("Ana", "back", span(540, 600))],
    useful_gap: 20,
  }

  offers = offers_in(salon, visit_for([quick("wax", 40)]))
  expect starts_of(offers) == [600, 620, 605, 610, 615]
  expect offers.map(offer => offer.stranded_minutes) == [0, 0, 40, 40, 40]
}

test "the technician and the bed whose gap the visit fills are chosen" {
  salon = Salon {
    technicians: [technician("Ana", [span(540, 1020)]), technician("Bea", [span(540, 1020)])],
    beds: ["window", "back"],
    appointments: [booked("Bea", "back", span(540, 600)), booked("Bea", "back", span(615, 700))],
    useful_gap: 20,
  }

  best = offers_in(salon, visit_for([quick("wax", 15)]))[0]
  expect best.appointment.time == span(600, 615) and best.stranded_minutes == -30
  expect best.appointment.bed == "back" and best.treatments[0].technician == "Bea"
}

test "a wax goes in whichever of a lift's waits leaves no unusable gap" {
  technicians: List<Technician> = [
    Technician { name: "Ana", skills: ["lashes"], shifts: [span(600, 645), span(700, 745)] },
    Technician { name: "Bea", skills: ["brows"], shifts: [span(600, 640), span(715, 740)] },
  ]
  salon = Salon { ..small_salon(), technicians, useful_gap: 20 }

  // Ana's two waits strand 20 minutes at either time.
  offers = offers_in(salon, visit_for([lash_lift(), quick("wax", 10)]))
  expect starts_of(offers) == [600, 700] and offers[0].treatments[1].time == span(630, 640)
  expect offers.map(offer => offer.stranded_minutes) == [20, 35]
}

test "two treatments go in the order that leaves no unusable gap, however they're listed" {
  technicians: List<Technician> = [
    Technician { name: "Ana", skills: ["lashes"], shifts: [span(600, 700)] },
    Technician { name: "Bea", skills: ["brows"], shifts: [span(520, 620)] },
  ]
  salon = Salon { ..small_salon(), technicians, useful_gap: 20 }
  treatments: List<Treatment> = [quick("comb", 10, "lashes"), quick("wax", 10)]

  best = offers_in(salon, visit_for(each(treatments, treatments.reversed())), span(600, 620))[0]
  expect best.appointment.timeline.map(work => work.step) == ["comb", "wax"]
  expect best.stranded_minutes == 0
}

test "one technician does both treatments, where sharing them would strand no less" {
  technicians: List<Technician> = [
    Technician { name: "Ana", skills: ["lashes"], shifts: [span(540, 1020)] },
    technician("Bea", [span(540, 1020)]),
  ]
  salon = Salon { ..small_salon(), technicians, useful_gap: each(0, 20) }
  best = offers_in(salon, lift_and_tint())[0]
  expect best.treatments.map(planned => planned.technician) == ["Bea", "Bea"]
}

test "a client who wants one technician isn't handed over as the shifts change" {
  technicians: List<Technician> = [
    technician("Ana", [span(590, 610)]),
    technician("Bea", [span(610, 630)]),
  ]
  salon = Salon { ..small_salon(), technicians }
  visit = visit_for([quick("comb", 10, "lashes"), quick("wax", 10)])
  expect starts_of(offers_in(salon, visit)) == [590, 600, 610]
  expect starts_of(offers_in(salon, Visit { ..visit, one_technician: true })) == [590, 610]
}

test "a search may cover all of time" {
  shifts: List<Span> = [span(last_minute - 45, last_minute), span(0, 45)]
  salon = Salon { ..small_salon(), technicians: [technician("Ana", shifts)] }
  visit = Visit { treatments: [lash_lift()], max_pause: last_minute }
  expect starts_of(offers_in(salon, visit, span(0, last_minute))) == [0, last_minute - 45]
}

test "a salon with no beds or no staff has no offers" {
  expect offers_in(Salon { ..small_salon(), beds: [] }, lift_and_tint()) == []
  expect offers_in(Salon { ..small_salon(), technicians: [] }, lift_and_tint()) == []
}

test "an offer goes stale once its technician or its bed is booked" {
  offer = offers_in(small_salon(), lift_and_tint(), span(600, 645))[0]
  expect check_offer(small_salon(), lift_and_tint(), offer) is none

  for (other, breach) in [
    (booked("Ana", "back", span(644, 700)), Breach.technician_busy),
    (booked("Ana", "window", span(635, 640)), Breach.bed_unavailable),
  ] {
    salon = Salon { ..small_salon(), appointments: [other] }
    expect check_offer(salon, lift_and_tint(), offer) == breach
  }
}

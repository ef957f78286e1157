// Compares the search with the long model, for a real menu and a calendar of several weeks.

import random
import /lashbrow { find_offers }
import /src/offer { Offer, appointment_for, plan_treatment }
import /src/request { Appointment, Salon, Search, SkinTest, Technician, Terms, Treatment, Visit }
import /src/samples { brow_tint, hands_on, lash_lift, quick, span, wait }
import ./long_model { shortest_stays, shortest_stays_with_any_staff }
import ./model { far_apart, filled_up, plan_of, rank_of, stay_of, stranded }

const day = 1440

// 20:00 UTC on 1 March 2027. Each shift is within a day of this time, and many pass midnight.
const opening = 20_878 * day + 1200

fn menu() -> List<Treatment> {
  lamination = Treatment {
    name: "lamination",
    skill: "brows",
    price: 5500,
    steps: [
      hands_on("apply lotion", 7, "brows"),
      wait("soften", 8, "brows"),
      hands_on("apply fixer", 4, "brows"),
      wait("set", 8, "brows"),
      hands_on("rinse", 3, "brows"),
      wait("dry", 2, "brows"),
      hands_on("oil", 2, "brows"),
    ],
  }

  lash_tint = Treatment {
    name: "lash tint",
    skill: "lashes",
    price: 2000,
    skin_test: "tint",
    after: ["lash lift"],
    steps: [
      hands_on("apply", 6, "lashes"),
      wait("develop", 9, "lashes"),
      hands_on("rinse", 4, "lashes"),
    ],
  }

  mask = Treatment {
    name: "mask",
    skill: "skin",
    price: 1800,
    steps: [hands_on("apply", 3, "skin"), wait("soak in", 15, "skin")],
  }

  tint = Treatment { ..brow_tint(), after: ["lamination"] }
  [lash_lift(), tint, lamination, lash_tint, mask, quick("lip wax", 7, "skin")]
}

// Each technician lacks at most one skill, has a break, and takes some days off. The bookings are
// dropped anywhere, so they leave gaps of every length.
fn busy_salon(edit rng: random.Rng, days: Int) -> Salon {
  skills: List<Text> = ["lashes", "brows", "skin"]
  var technicians = List.filled_by(3, i => {
    Technician {
      name: "technician {i}",
      skills: skills.filter(skill => i == 0 or skill != skills[i]),
      shifts: [],
    }
  })

  beds: List<Text> = ["window", "back", "side"]
  var appointments = List<Appointment>()
  for date in 0..days {
    morning = opening + date * day
    for edit technician in technicians {
      if rng.below(4) == 0 { continue }
      lunch = morning + 180 + rng.below(90)
      technician.shifts.push(span(morning + rng.below(60), lunch))
      technician.shifts.push(span(lunch + 15 * rng.below(4), morning + 480 + rng.below(120)))
    }

    for _ in 0..8 + rng.below(16) {
      technician = technicians[rng.below(3)].name
      planned = plan_treatment(menu()[rng.below(6)], technician, morning + rng.below(540))
      appointments.push(appointment_for([planned], beds[rng.below(3)]))
    }
  }

  rng.shuffle(edit appointments)
  Salon { technicians, beds, appointments, useful_gap: 10 + rng.below(25) }
}

// The client's first skin test runs out during a shift, and their second begins on a later day.
fn visit_from_menu(edit rng: random.Rng, count: Int, days: Int) -> Visit {
  var treatments = menu()
  rng.shuffle(edit treatments)
  treatments.truncate(count)
  expiry = opening + days / 2 * day + rng.below(480)
  skin_tests: List<SkinTest> = [
    SkinTest { kind: "tint", valid: span(opening - 180 * day, expiry) },
    SkinTest { kind: "tint", valid: span(expiry + day, expiry + 180 * day) },
  ]

  Visit { treatments, skin_tests, max_pause: 5 * rng.below(3) }
}

// The technician who has every skill is slow, and another is quick.
fn add_paces_and_wishes(edit rng: random.Rng, edit visit: Visit) {
  for edit treatment in visit.treatments {
    steps = treatment.steps.filter(step => step.kind == :hands_on)
    for (technician, percent) in [("technician 0", 150), ("technician 1", 80)] {
      treatment.terms.push(Terms {
        technician,
        hands_on: steps.map(step => step.minutes * percent / 100),
      })
    }

    if rng.below(5) == 0 { treatment.accepted = ["technician 0"] }
  }

  visit.one_technician = rng.below(3) == 0
}

// Counts over just the offer's day, since the model is slow, and no gap lasts through a night.
fn stranded_by(salon: Salon, visit: Visit, offer: Offer) -> Int {
  morning = opening + (offer.appointment.time.start - opening) / day * day
  hours = span(morning, morning + 600)
  appointments = salon.appointments.filter(other => hours.start <= other.time.start < hours.end)
  today = Salon { ..salon, appointments }
  stranded(today, visit, plan_of(offer), hours) - stranded(today, visit, none, hours)
}

// Returns the number of offers.
fn compare_with_long_model(
  seed: Int,
  treatments: Int,
  days: Int,
  has_terms_and_wishes: Bool = false,
) -> Int {
  var rng = random.new(u64(seed))
  salon = busy_salon(edit rng, days)
  var visit = visit_from_menu(edit rng, treatments, days)
  if has_terms_and_wishes { add_paces_and_wishes(edit rng, edit visit) }
  window = span(opening + rng.below(200), opening + (days - 1) * day + 300 + rng.below(200))
  search = Search { window, start_every: [5, 7, 15][seed % 3], max_offers: 1_000_000 }

  expected = if has_terms_and_wishes {
    shortest_stays_with_any_staff(salon, visit, search)
  } else {
    shortest_stays(salon, visit, search)
  }

  if expected.is_empty() {
    retested = Visit { ..visit, skin_tests: [SkinTest { kind: "tint", valid: window }] }
    if not shortest_stays_with_any_staff(salon, retested, search).is_empty() {
      expect find_offers(salon, visit, search) fails :needs_new_tests(["tint"])
      return 0
    }
  }

  offers = find_offers(salon, visit, search)
  expect offers.map(offer => stay_of(offer)).sorted() == expected
  expect offers.map(offer => rank_of(offer)).is_sorted()
  expect find_offers(salon, visit, Search { ..search, max_offers: 10 }) == offers.first_items(10)
  for i in 0..offers.size by offers.size / 3 + 1 {
    expect offers[i].stranded_minutes == stranded_by(salon, visit, offers[i])
  }

  spaced = Search { ..search, max_offers: 10, spacing: [20, 60, day, 7 * day][seed % 4] }
  expect find_offers(salon, visit, spaced) == filled_up(far_apart(offers, spaced), offers, spaced)

  offers.size
}

test "no time is missed in four weeks" {
  set_time_limit(120s)
  var offers = 0
  for seed in 0..12 {
    offers += compare_with_long_model(seed, 2 + seed % 2, days: 28)
  }

  expect offers > 6000
}

test "no time is missed for a visit of four or five treatments" {
  set_time_limit(120s)
  var offers = 0
  for seed in 12..24 {
    offers += compare_with_long_model(seed, 4 + seed % 2, days: 2)
  }

  expect offers > 200
}

test "no time is missed with technicians at three paces" {
  set_time_limit(480s)
  var offers = 0
  for seed in 24..42 {
    offers += compare_with_long_model(seed, 2 + seed / 3 % 3, days: 2, has_terms_and_wishes: true)
  }

  expect offers > 400
}

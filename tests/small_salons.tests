// Draws salons and visits that are small enough for the model to try every plan. Their shifts and
// bookings come in any order, and may touch or overlap.

import random
import /src/request {
  Appointment, Salon, SkinTest, Step, Technician, Terms, Treatment, Visit, Work,
}
import /src/span { Span }
import ./model { day_end }

pub const names: List<Text> = ["a", "b", "c", "d"]

fn some_of(edit rng: random.Rng, items: [Text], percent: Int) -> List<Text> {
  items.filter(_ => rng.below(100) < percent)
}

pub fn one_of(edit rng: random.Rng, items: [Text]) -> Text { items[rng.below(items.size)] }

pub fn random_span(edit rng: random.Rng, shortest: Int, longest: Int) -> Span {
  minutes = shortest + rng.below(longest - shortest + 1)
  start = rng.below(day_end - minutes + 1)
  Span { start, end: start + minutes }
}

pub fn random_salon(edit rng: random.Rng) -> Salon {
  staff = names[..1 + rng.below(3)]
  var beds = copy names[..1 + rng.below(3)]
  rng.shuffle(edit beds)  // So that the first one listed isn't always the first by name.
  technicians = staff.map(name => Technician {
    name,
    skills: some_of(edit rng, ["lashes", "brows"], 85),
    shifts: List.filled_by(1 + rng.below(3), _ => random_span(edit rng, 4, 18)),
  })

  appointments = List.filled_by(rng.below(5), _ => {
    time = random_span(edit rng, 1, 6)
    timeline = List.filled_by(rng.below(4), _ => {
      start = time.start + rng.below(time.end - time.start)
      end = min(start + 1 + rng.below(2), time.end)
      Work { technician: one_of(edit rng, staff), time: Span { start, end } }
    })

    Appointment { bed: one_of(edit rng, beds), time, timeline }
  })

  Salon { technicians, beds, appointments, useful_gap: rng.below(7) }
}

pub fn random_visit(edit rng: random.Rng) -> Visit {
  var treatments = List.filled_by(1 + rng.below(4), i => Treatment {
    name: names[i],
    skill: one_of(edit rng, ["lashes", "brows"]),
    steps: List.filled_by(1 + rng.below(3), j => Step {
      name: names[j],
      kind: if rng.below(5) < 3 { :hands_on } else { :wait },
      minutes: 1 + rng.below(3),
      areas: some_of(edit rng, ["lashes", "brows"], 20),
    }),
    price: rng.below(100),
    skin_test: if rng.below(4) == 0 { "tint" } else { none },
    after: some_of(edit rng, names[..i], 20),
  })

  rng.shuffle(edit treatments)

  skin_tests = List.filled_by(rng.below(4), _ => {
    SkinTest {
      kind: one_of(edit rng, ["tint", "tint", "glue"]),
      valid: random_span(edit rng, 4, 20),
    }
  })

  Visit { treatments, skin_tests, max_pause: rng.below(3) }
}

// Most of its treatments need a test, and the client has several short ones.
pub fn visit_with_short_tests(edit rng: random.Rng) -> Visit {
  kinds: List<Text> = ["tint", "glue", "lift"]
  var visit = random_visit(edit rng)
  visit.treatments.truncate(3)
  for edit treatment in visit.treatments {
    treatment.skin_test = if rng.below(5) == 0 { none } else { one_of(edit rng, kinds) }
  }

  visit.skin_tests = List.filled_by(4 + rng.below(5), _ => {
    valid = if rng.below(6) == 0 {
      random_span(edit rng, 20, 24)
    } else {
      random_span(edit rng, 1, 7)
    }

    SkinTest { kind: one_of(edit rng, kinds), valid }
  })

  visit
}

// Gives the visit terms and wishes that the salon wouldn't refuse.
pub fn add_terms_and_wishes(edit rng: random.Rng, salon: Salon, edit visit: Visit) {
  for edit treatment in visit.treatments {
    skilled = salon.technicians.filter(technician => technician.skills.has(treatment.skill))
    treatment.accepted = some_of(edit rng, skilled.map(technician => technician.name), 25)
    rng.shuffle(edit treatment.accepted)

    staff = some_of(edit rng, salon.technicians.map(technician => technician.name), 70)
    hands_on = treatment.steps.filter(step => step.kind == :hands_on)
    treatment.terms = staff.map(technician => Terms {
      technician,
      price: if rng.below(3) == 0 { none } else { 25 * rng.below(5) },
      hands_on: if rng.below(3) == 0 { [] } else { hands_on.map(_ => 1 + rng.below(4)) },
    })

    rng.shuffle(edit treatment.terms)
  }

  visit.one_technician = rng.below(3) == 0 and salon.technicians.any(technician => {
    visit.treatments.all(treatment => technician.may_do(treatment))
  })
}

import ./request { Terms }
import ./samples { booked, brow_tint, lash_lift, small_salon, span, technician, visit_for }

fn validate_treatments(treatments: List<Treatment>) {
  validate(small_salon(), visit_for(treatments))
}

fn validate_with(salon: Salon) { validate(salon, visit_for([lash_lift()])) }

test "a visit needs treatments, each with steps and a name of its own" {
  validate_treatments([lash_lift(), brow_tint()])
  expect validate_treatments([]) fails :no_treatments
  expect validate_treatments([Treatment { ..lash_lift(), steps: [] }]) fails :no_steps("lash lift")
  expect validate_treatments([lash_lift(), lash_lift()]) fails :repeated_name("lash lift")
}

test "an order may name a treatment that's not in the visit, but can't be circular" {
  tint = Treatment { ..brow_tint(), after: ["lash lift"] }
  validate_treatments([tint])
  validate_treatments([tint, lash_lift()])
  expect validate_treatments([
    tint,
    Treatment { ..lash_lift(), after: ["brow tint"] },
  ]) fails :circular_order
  expect validate_treatments([
    Treatment { ..lash_lift(), after: ["lash lift"] },
  ]) fails :circular_order
}

test "an order among three treatments is refused exactly if it has a circle" {
  // Each of nine bits says whether one treatment comes after another, or after itself.
  bits = each(0..512)
  names: List<Text> = ["0", "1", "2"]
  treatments = List.filled_by(3, i => {
    after = names.filter(name => {
      earlier = names.find(name) else panic("it's one of the names")
      ((bits >> (3 * i + earlier)) & 1) == 1
    })

    Treatment { ..lash_lift(), name: names[i], after }
  })

  orders: List<Text> = ["012", "021", "102", "120", "201", "210"]
  can_be_done = orders.any(order => treatments.all(later => {
    (done_before, _) = order.cut_text(later.name)
    later.after.all(name => done_before.contains(name))
  }))

  if can_be_done {
    validate_treatments(treatments)
  } else {
    expect validate_treatments(treatments) fails :circular_order
  }
}

test "the skin test that's named is the one that's missing" {
  glued = Treatment { ..lash_lift(), skin_test: "glue" }
  treatments: List<Treatment> = [brow_tint(), glued]
  visit = visit_for(each(treatments, treatments.reversed()))
  expect validate_skin_tests(visit, span(0, 1440)) fails :needs_skin_test("glue")
}

test "a total price that overflows is refused" {
  costly = Treatment { ..lash_lift(), price: Int.max_value() }
  validate_treatments([costly, Treatment { ..brow_tint(), price: 0 }])
  expect validate_treatments([costly, Treatment { ..brow_tint(), price: 1 }]) fails :price_too_large
  expect validate_treatments([costly, brow_tint()]) fails :price_too_large
}

test "a technician's own price counts toward that only if they could be chosen" {
  var salon = small_salon()
  salon.technicians.push(technician("Bea", []))
  var visit = visit_for([lash_lift(), brow_tint()])
  visit.treatments[0].terms = [Terms { technician: "Bea", price: Int.max_value() }]
  expect validate(salon, visit) fails :price_too_large
  visit.treatments[0].accepted = ["Ana"]
  validate(salon, visit)
}

fn validate_lift_terms(terms: List<Terms>) {
  validate_treatments([brow_tint(), Treatment { ..lash_lift(), terms }])
}

test "terms are for the salon's technicians, one set each" {
  anas = Terms { technician: "Ana" }
  validate_lift_terms([anas])
  expect validate_lift_terms([anas, anas]) fails :named_twice("lash lift", "Ana")
  expect validate_lift_terms([Terms { technician: "ana" }]) fails :not_in_salon("lash lift", "ana")
}

test "terms give a length for each hands-on step, or for none" {
  count = each(0..=5)
  terms = Terms { technician: "Ana", hands_on: List.filled(count, 7) }
  if count is 0 | 3 {
    validate_lift_terms([terms])
  } else {
    expect validate_lift_terms([terms]) fails :wrong_length_count("lash lift", "Ana")
  }
}

test "beds and technicians are listed once" {
  salon = small_salon()
  expect validate_with(Salon { ..salon, beds: ["back", "back"] }) fails :repeated_name("back")
  expect validate_with(Salon {
    ..salon,
    technicians: salon.technicians + salon.technicians,
  }) fails :repeated_name("Ana")
}

test "an appointment with a misspelled name is refused" {
  salon = small_salon()
  expect validate_with(Salon {
    ..salon,
    appointments: [booked("ana", "back", span(540, 600))],
  }) fails :unknown_technician("ana")

  expect validate_with(Salon {
    ..salon,
    appointments: [booked("Ana", "Back", span(540, 600))],
  }) fails :unknown_bed("Back")
}

fn validate_accepting(accepted: List<Text>, skill: Str = "lashes") {
  validate_treatments([brow_tint(), Treatment { ..lash_lift(), skill, accepted }])
}

test "a client accepts only technicians who have the skill, and names each once" {
  validate_accepting(["Ana"])
  expect validate_accepting(["Ana", "ana"]) fails :not_in_salon("lash lift", "ana")
  expect validate_accepting(["Ana", "Ana"]) fails :named_twice("lash lift", "Ana")
  expect validate_accepting(["Ana"], skill: "nails") fails :lacks_skill("lash lift", "Ana")
}

test "one technician can be asked for only if somebody is accepted and skilled for it all" {
  var salon = small_salon()
  salon.technicians.push(technician("Bea", []))
  var visit = Visit { ..visit_for([lash_lift(), brow_tint()]), one_technician: true }
  visit.treatments[0].accepted = ["Bea"]
  validate(salon, visit)

  if each(true, false) {
    visit.treatments[1].accepted = ["Ana"]
  } else {
    salon.technicians[1].skills = ["lashes"]
  }

  expect validate(salon, visit) fails :nobody_does_all
  validate(salon, Visit { ..visit, one_technician: false })
}

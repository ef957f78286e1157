// Compares the library with the model, in small random salons.

import random
import /lashbrow { check_offer, find_offers }
import /src/offer { Offer, appointment_for, plan_treatment }
import /src/request { Appointment, Salon, Search, Treatment, Visit, Work }
import ./model {
  Plan, all_plans, far_apart, filled_up, head_count, is_in, longest_cover, plan_of, prices, rank_of,
  stay, stay_of, stranded,
}
import ./small_salons {
  add_terms_and_wishes, names, one_of, random_salon, random_span, random_visit,
  visit_with_short_tests,
}

fn plans_for(salon: Salon, visit: Visit, search: Search) -> List<Plan> {
  all_plans(salon, visit).filter(plan => {
    (start, end) = stay(visit, plan.slots)
    search.window.start <= start
      and end <= search.window.end
      and (start - search.window.start) % search.start_every == 0
  })
}

fn starts_of(plan: Plan) -> List<Int> { plan.slots.map(slot => slot.start) }

// How often each case came up, so that the test can't pass by never meeting it.
data Seen {
  searches_with_offers: Int = 0,
  staff_ties: Int = 0,
  price_ties: Int = 0,
  bed_ties: Int = 0,
  costlier_timings: Int = 0,
  spread_lists: Int = 0,
  filled_lists: Int = 0,
}

// An offer has to be as good as each of its rivals. For two treatments, those are all the plans
// that start and end when it does. For more, they're the ones that also start each treatment when
// it does.
fn are_rivals(visit: Visit, a: Plan, b: Plan) -> Bool {
  if visit.treatments.size > 2 and starts_of(a) != starts_of(b) { return false }
  stay(visit, a.slots) == stay(visit, b.slots)
}

// Among rivals, lower is better, and each field only breaks a tie in those before it.
data Cost { stranded: Int, people: Int, price: Int, bed: Int }

Cost is Ordered

fn cost(salon: Salon, visit: Visit, plan: Plan) -> Cost {
  Cost {
    stranded: stranded(salon, visit, plan),
    people: head_count(plan.slots),
    price: prices(visit, plan.slots).sum(),
    bed: salon.beds.find(plan.bed) else panic("a plan's bed is the salon's"),
  }
}

// A request, with the plans that the model allows and every offer that the library gave.
data Trial { salon: Salon, visit: Visit, search: Search, plans: List<Plan>, offers: List<Offer> }

// Each start that has a plan is offered once, with the earliest end.
fn Trial.expect_every_start(self) {
  var earliest = @plans.map(plan => stay(@visit, plan.slots)).sorted()
  earliest.dedup_by(times => times.0)
  expect @offers.map(offer => stay_of(offer)).sorted() == earliest
}

// The offer is one of the plans, and gives that plan's prices and stranded minutes.
fn Trial.expect_true_details(self, offer: Offer) {
  plan = plan_of(offer)
  expect @plans.has(plan)
  expect offer.appointment.timeline.map(work => work.time.start).is_sorted()
  expect offer.price == prices(@visit, plan.slots).sum()
  expect offer.treatments.map(planned => Int(planned.price)) == prices(@visit, plan.slots)
  expect offer.stranded_minutes == stranded(@salon, @visit, plan) - stranded(@salon, @visit, none)
}

fn Trial.expect_no_better_rival(self, plan: Plan, edit seen: Seen) {
  ours = cost(@salon, @visit, plan)
  for rival in @plans {
    if not are_rivals(@visit, plan, rival) { continue }
    theirs = cost(@salon, @visit, rival)
    expect theirs >= ours
    if theirs.stranded == ours.stranded {
      if theirs.people != ours.people { seen.staff_ties += 1 }
      if theirs.people == ours.people and theirs.price != ours.price { seen.price_ties += 1 }
      if theirs.bed != ours.bed { seen.bed_ties += 1 }
    } else if starts_of(rival) != starts_of(plan) {
      seen.costlier_timings += 1
    }
  }
}

// The best offers come first, and a shorter list is the top of the whole one.
fn Trial.expect_ranking(self) {
  expect @offers.map(offer => rank_of(offer)).is_sorted()
  expect find_offers(@salon, @visit, Search { ..@search, max_offers: 2 }) == @offers.first_items(2)
}

fn Trial.expect_spacing(self, max_offers: Int, spacing: Int, edit seen: Seen) {
  spaced = Search { ..@search, max_offers, spacing }
  apart = far_apart(@offers, spaced)
  spread = find_offers(@salon, @visit, spaced)
  expect spread == filled_up(apart, @offers, spaced)
  expect spread.first_items(1) == @offers.first_items(1)
  if spread != @offers.first_items(max_offers) { seen.spread_lists += 1 }
  if spread != apart { seen.filled_lists += 1 }
}

fn compare_search(seed: Int, has_terms_and_wishes: Bool, edit seen: Seen) {
  var rng = random.new(u64(seed))
  salon = random_salon(edit rng)
  var visit = random_visit(edit rng)
  if has_terms_and_wishes { add_terms_and_wishes(edit rng, salon, edit visit) }
  window = random_span(edit rng, 16, 24)
  search = Search { window, start_every: 1 + rng.below(3), max_offers: 99 }

  plans = plans_for(salon, visit, search)
  offers = find_offers(salon, visit, search) catch :needs_skin_test(_) | :needs_new_tests(_) {
    expect plans.is_empty()
    return
  }

  if not offers.is_empty() { seen.searches_with_offers += 1 }
  trial = Trial { salon, visit, search, plans, offers }
  trial.expect_every_start()
  for offer in trial.offers {
    trial.expect_true_details(offer)
    trial.expect_no_better_rival(plan_of(offer), edit seen)
  }

  trial.expect_ranking()
  for _ in 0..4 {
    trial.expect_spacing(1 + rng.below(4), rng.below(9), edit seen)
  }
}

test "the search agrees with trying every plan" {
  set_time_limit(480s)
  var seen = Seen {}
  for seed in 0..1000 { compare_search(seed, has_terms_and_wishes: false, edit seen) }
  expect seen.searches_with_offers > 400 and seen.staff_ties > 500 and seen.bed_ties > 500
  expect seen.costlier_timings > 500 and seen.spread_lists > 200 and seen.filled_lists > 200
}

test "a search with terms and wishes agrees with trying every plan" {
  set_time_limit(480s)
  var seen = Seen {}
  for seed in 0..2000 { compare_search(seed, has_terms_and_wishes: true, edit seen) }
  expect seen.searches_with_offers > 800 and seen.staff_ties > 200 and seen.costlier_timings > 500
  expect seen.price_ties > 200 and seen.spread_lists > 200 and seen.filled_lists > 200
}

test "a client who can't be booked is told exactly which tests would help, or that there's no room" {
  set_time_limit(120s)
  has_terms_and_wishes = each(false, true)
  var untested = 0, full = 0, named_several = 0, spared_one = 0
  for seed in 0..1000 {
    var rng = random.new(u64(seed))
    salon = random_salon(edit rng)
    var visit = visit_with_short_tests(edit rng)
    if has_terms_and_wishes { add_terms_and_wishes(edit rng, salon, edit visit) }
    window = random_span(edit rng, 12, 24)
    search = Search { window, start_every: 1 + rng.below(3), max_offers: 1 + rng.below(3) }

    var needed = List<Text>()
    for treatment in visit.treatments { needed.push_unique(treatment.skin_test else continue) }
    missing = needed.filter(kind => longest_cover(visit, kind, window) == 0)
    short = needed.filter(kind => longest_cover(visit, kind, window) < window.end - window.start)
    exempt = Visit {
      ..visit,
      treatments: visit.treatments.map(treatment => Treatment { ..treatment, skin_test: none }),
    }

    if missing.first() is some(kind) {
      expect find_offers(salon, visit, search) fails :needs_skin_test(kind)
      untested += 1
    } else if not plans_for(salon, visit, search).is_empty() {
      expect not find_offers(salon, visit, search).is_empty()
    } else if plans_for(salon, exempt, search).is_empty() {
      expect find_offers(salon, visit, search) == []
      full += 1
    } else {
      expect find_offers(salon, visit, search) fails :needs_new_tests(short)
      if short.size > 1 { named_several += 1 }
      if short.size < needed.size { spared_one += 1 }
    }
  }

  expect untested > 100 and full > 100 and named_several > 20 and spared_one > 10
}

test "a plan passes the check exactly if the model allows it" {
  set_time_limit(120s)
  has_terms_and_wishes = each(false, true)
  var allowed = 0, refused = 0
  for seed in 0..300 {
    var rng = random.new(u64(seed))
    salon = random_salon(edit rng)
    var visit = random_visit(edit rng)
    if has_terms_and_wishes { add_terms_and_wishes(edit rng, salon, edit visit) }
    plans = all_plans(salon, visit)

    // Each is a good plan with a small change, so that it's near the edge of some rule.
    for _ in 0..20 {
      var plan = copy (rng.choice(plans) else break)
      edit slot = plan.slots[rng.below(plan.slots.size)]
      slot.start = max(0, slot.start + rng.below(5) - 2)
      if rng.below(3) == 0 { slot.technician = one_of(edit rng, names) }
      if rng.below(3) == 0 { plan.bed = one_of(edit rng, names) }

      treatments = List.filled_by(plan.slots.size, i => {
        plan_treatment(visit.treatments[i], plan.slots[i].technician, plan.slots[i].start)
      })

      price = prices(visit, plan.slots).sum()
      offer = Offer { appointment: appointment_for(treatments, plan.bed), treatments, price }
      expect (check_offer(salon, visit, offer) is none) == plans.has(plan)
      if plans.has(plan) { allowed += 1 } else { refused += 1 }
    }
  }

  expect allowed > 500 and refused > 500
}

test "work outside its appointment is refused first, by its technician, bed and start" {
  var refused = 0
  for seed in 0..1000 {
    var rng = random.new(u64(seed))
    var salon = random_salon(edit rng)
    visit = random_visit(edit rng)
    if salon.appointments.is_empty() { continue }
    edit appointment = salon.appointments[rng.below(salon.appointments.size)]
    technician = salon.technicians[rng.below(salon.technicians.size)].name
    time = random_span(edit rng, 1, 8)
    if every minute in time.start..time.end { is_in([appointment.time], minute) } { continue }
    appointment.timeline.insert(rng.below(appointment.timeline.size + 1), Work { technician, time })
    bed = appointment.bed
    start = appointment.time.start

    search = Search { window: random_span(edit rng, 1, 24), start_every: 1, max_offers: 1 }
    offer = Offer { appointment: Appointment { bed, time }, treatments: [], price: 0 }
    expect find_offers(salon, visit, search) fails :misplaced_work(technician, bed, start)
    expect check_offer(salon, visit, offer) fails :misplaced_work(technician, bed, start)
    refused += 1
  }

  expect refused > 500
}

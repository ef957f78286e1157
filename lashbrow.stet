// Finds appointment times for several beauty treatments in one visit.

import ./src/excerpt { Excerpt }
import ./src/offer { Offer }
import ./src/promises {
  are_ranked, are_spread_out, are_uncovered_kinds, fits, has_clear_names, has_no_room, has_tests_in,
  has_tests_throughout, has_work_in_place, is_an_answer, is_first_misplaced, is_shortest,
  is_well_formed, is_when_asked, keeps_promises, makes_sense, misses_no_time, shows_own_prices,
}
import ./src/request { Salon, Search, Visit }
import ./src/retesting { no_other_tests_help, uncovered_kinds, with_new_tests }
import ./src/rules { Breach, first_breach, matches_search }
import ./src/search { propose_offers }
import ./src/validation { Problem, validate, validate_skin_tests }

// Returns the shortest way to do the visit from each start time, with staff whom the client
// accepts. Those that strand the fewest minutes come first, then the shortest, then the earliest.
// They're alternatives, and may overlap one another. The list is empty if the visit doesn't fit
// anywhere within the client's wishes, even with new skin tests.
//
// An offer that starts within the search's spacing of a better one that was chosen is passed over,
// and is returned only if the list would otherwise be short.
export fn find_offers(salon: Salon, visit: Visit, search: Search) -> List<Offer> fails Problem {
  // This holds because `check_proposals` checks each offer.
  claim if succeeds {
    every offer in result {
      keeps_promises(salon, visit, offer) and is_when_asked(search, offer)
    }
  }

  claim if succeeds {
    every offer in result { shows_own_prices(visit, offer) }
  }

  // If the list is full, that it has the best of the times is only tested.
  claim if succeeds {
    result.size <= search.max_offers and misses_no_time(salon, visit, search, result)
  }

  claim if succeeds {
    every offer in result {
      is_shortest(salon, visit, search, offer.appointment.time.start, offer.appointment.time.end)
    }
  }

  claim if succeeds { are_ranked(result) }
  claim if succeeds { are_spread_out(salon, visit, search, result) }
  claim if succeeds { is_well_formed(salon, visit) }

  // The error for misplaced work leads to the very appointment that holds it.
  claim if fails :misplaced_work(technician, bed, start) {
    is_first_misplaced(salon.appointments, technician, bed, start)
  }

  // A client with no skin test for these dates is refused, and not told that there's no room.
  claim if succeeds { has_tests_in(search.window, visit) }

  // Nobody is told that the salon is full when a skin test would get them in.
  claim if succeeds and result.is_empty() { has_no_room(salon, visit, search) }

  // A client is sent for new tests only if nothing else is in the way, and none is missing.
  claim if fails :needs_new_tests(kinds) {
    not fits(salon, visit, search)
      and not has_no_room(salon, visit, search)
      and has_tests_in(search.window, visit)
      and are_uncovered_kinds(kinds, search.window, visit)
  }

  // Nobody is sent for a test if theirs cover the window, or if the request needs correcting.
  claim if fails :needs_skin_test(_) | :needs_new_tests(_) {
    not has_tests_throughout(search.window, visit) and is_well_formed(salon, visit)
  }

  // A client whom some salon could book gets no other error, even if this one is full.
  claim every elsewhere: Salon {
    every rival: Offer {
      if makes_sense(salon, visit) and is_an_answer(elsewhere, visit, search, rival) {
        succeeds or fails :needs_new_tests(_)
      }
    }
  }

  validate(salon, visit)
  validate_skin_tests(visit, search.window)

  offers = propose_offers(salon, visit, search, :best)
  check_proposals(salon, visit, search, offers)
  if offers.is_empty() and tests_in_the_way(salon, visit, search) is some(kinds) {
    fail :needs_new_tests(kinds)
  }

  offers
}

// For a visit that doesn't fit, the kinds of skin test to take, or none if that wouldn't help.
fn tests_in_the_way(salon: Salon, visit: Visit, search: Search) -> List<Text>? {
  proved require has_clear_names(salon, visit), has_work_in_place(salon.appointments)
  proved require not fits(salon, visit, search)
  claim (result is none) == has_no_room(salon, visit, search)
  claim if result is some(kinds) {
    are_uncovered_kinds(kinds, search.window, visit)
      and not has_tests_throughout(search.window, visit)
  }

  kinds = uncovered_kinds(visit, search.window)
  proof no_other_tests_help(salon, visit, search)
  if kinds.is_empty() { return none }

  retested = with_new_tests(visit, search.window)
  offers = propose_offers(salon, retested, Search { ..search, max_offers: 1 }, :earliest)
  check_proposals(salon, retested, search, offers)
  proof no_other_tests_help(salon, retested, search)
  if offers.is_empty() { none } else { kinds }
}

// Each offer is checked against just its own day, since there can be thousands of them.
fn check_proposals(salon: Salon, visit: Visit, search: Search, offers: [Offer]) {
  proved require has_work_in_place(salon.appointments)
  claim every offer in offers { is_an_answer(salon, visit, search, offer) }

  in_order = offers.sorted_by(offer => offer.appointment.time.start)
  first = in_order.first() else return
  var excerpt = Excerpt.new(salon, first.appointment.time)
  for done, offer in in_order {
    invariant excerpt.stands_for(salon)
    invariant every checked in in_order[..done] { is_an_answer(salon, visit, search, checked) }

    time = offer.appointment.time
    if not excerpt.days.contains(time) { excerpt = Excerpt.new(salon, time) }
    if first_breach(excerpt.salon, visit, offer) is some(breach) {
      panic("the search proposed a bad offer: {breach.reason}")
    }

    if not matches_search(search, offer) {
      panic("the search proposed a time that wasn't asked for")
    }
  }
}

// Returns a rule that the offer breaks, or none if it can be booked. Call this with the latest
// calendar when confirming, since another client may have taken the time since it was offered.
export fn check_offer(salon: Salon, visit: Visit, offer: Offer) -> Breach? fails Problem {
  claim if succeeds { (result is none) == keeps_promises(salon, visit, offer) }
  claim if succeeds { is_well_formed(salon, visit) }

  claim if fails :misplaced_work(technician, bed, start) {
    is_first_misplaced(salon.appointments, technician, bed, start)
  }

  // An offer that has gone stale breaks a rule. It doesn't make the request invalid.
  claim every earlier: Salon {
    if makes_sense(salon, visit) and keeps_promises(earlier, visit, offer) { succeeds }
  }

  validate(salon, visit)
  first_breach(salon, visit, offer)
}

export fn problem_message(problem: Problem) -> Text { "{problem}" }

export fn breach_message(breach: Breach) -> Text { breach.reason }

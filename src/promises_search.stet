// What a search promises of its list of offers. `find_offers` claims these.

part of promises

// Whether the search could rightly return this offer, whoever made it.
pub spec fn is_an_answer(salon: Salon, visit: Visit, search: Search, offer: Offer) -> Bool {
  keeps_promises(salon, visit, offer) and is_when_asked(search, offer)
}

// The visit is inside the search's window, and starts a whole number of intervals into it.
pub spec fn is_when_asked(search: Search, offer: Offer) -> Bool {
  time = offer.appointment.time
  is_inside(time, search.window) and (time.start - search.window.start) % search.start_every == 0
}

pub spec fn fits(salon: Salon, visit: Visit, search: Search) -> Bool {
  any offer: Offer { is_an_answer(salon, visit, search, offer) }
}

// Every time at which the visit fits is offered, unless the caller has all that they asked for.
pub spec fn misses_no_time(salon: Salon, visit: Visit, search: Search, offers: [Offer]) -> Bool {
  offers.size == search.max_offers or every rival: Offer {
    if is_an_answer(salon, visit, search, rival) {
      any offer in offers { offer.appointment.time.start == rival.appointment.time.start }
    }
  }
}

// No visit that starts at the same time could end sooner.
pub spec fn is_shortest(salon: Salon, visit: Visit, search: Search, start: Int, end: Int) -> Bool {
  every rival: Offer {
    if is_an_answer(salon, visit, search, rival) and rival.appointment.time.start == start {
      end <= rival.appointment.time.end
    }
  }
}

// Each start is offered once. The fewest stranded minutes come first, then the shortest, and then
// the earliest.
pub spec fn are_ranked(offers: [Offer]) -> Bool {
  every j, later in offers {
    every i in 0..j {
      offers[i].appointment.time.start != later.appointment.time.start
        and rank_of(offers[i]) < rank_of(later)
    }
  }
}

pub spec fn rank_of(offer: Offer) -> (Int, Int, Int) {
  time = offer.appointment.time
  (offer.stranded_minutes, time.end - time.start, time.start)
}

// Two offers are too near each other only if every time that fits is too near some offer.
pub spec fn are_spread_out(salon: Salon, visit: Visit, search: Search, offers: [Offer]) -> Bool {
  are_apart = every j, later in offers {
    every i in 0..j {
      not are_too_near(search, offers[i].appointment.time.start, later.appointment.time.start)
    }
  }

  are_apart or every rival: Offer {
    if is_an_answer(salon, visit, search, rival) {
      any offer in offers {
        are_too_near(search, offer.appointment.time.start, rival.appointment.time.start)
      }
    }
  }
}

pub spec fn are_too_near(search: Search, a: Int, b: Int) -> Bool {
  a - search.spacing < b < a + search.spacing
}

// Each treatment on the receipt has its own technician's price.
pub spec fn shows_own_prices(visit: Visit, offer: Offer) -> Bool {
  offer.treatments.size == visit.treatments.size and every i, planned in offer.treatments {
    planned.price == own_price(visit.treatments[i], planned.technician)
  }
}

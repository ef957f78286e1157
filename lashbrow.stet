// Finds appointment times for several beauty treatments in one visit.

import ./src/offer { Offer }
import ./src/request { Salon, Visit }
import ./src/rules { Breach, first_breach }
import ./src/validation { Problem, validate }

// Returns a rule that the offer breaks, or none if it can be booked. Call this with the latest
// calendar when confirming, since another client may have taken the time since it was offered.
export fn check_offer(salon: Salon, visit: Visit, offer: Offer) -> Breach? fails Problem {
  validate(salon, visit)
  first_breach(salon, visit, offer)
}

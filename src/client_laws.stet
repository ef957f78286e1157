// The harm that terms and wishes must never do, said from the client's side. These don't use the
// helpers in promises.stet that look up terms and wishes, so they'd show a slip in those.

import ./offer { Offer }
import ./promises { keeps_promises, shows_own_prices }
import ./request { Salon, Visit }

// This is about the timeline, since that's what the staff go by.
pub proof fn only_accepted_hands_touch_the_client(salon: Salon, visit: Visit, offer: Offer) {
  require keeps_promises(salon, visit, offer)

  spec timeline = offer.appointment.timeline
  claim every work in timeline {
    any treatment in visit.treatments {
      treatment.name == work.treatment
        and (treatment.accepted.size == 0
          or any name in treatment.accepted { name == work.technician })
    }
  }

  claim if visit.one_technician {
    every one in timeline {
      every other in timeline { one.technician == other.technician }
    }
  }
}

pub proof fn no_terms_change_a_wait(salon: Salon, visit: Visit, offer: Offer) {
  require keeps_promises(salon, visit, offer)
  claim every i, treatment in visit.treatments {
    every j, step in treatment.steps {
      if step.kind is :wait { offer.treatments[i].steps[j].time.minutes() == step.minutes }
    }
  }
}

pub proof fn nobody_gets_anothers_terms(salon: Salon, visit: Visit, offer: Offer) {
  require keeps_promises(salon, visit, offer)
  require every i, treatment in visit.treatments {
    every terms in treatment.terms { terms.technician != offer.treatments[i].technician }
  }

  claim offer.price == visit.treatments.sum(treatment => treatment.price)
  claim every i, treatment in visit.treatments {
    every j, step in treatment.steps { offer.treatments[i].steps[j].time.minutes() == step.minutes }
  }
}

pub proof fn the_receipt_adds_up(salon: Salon, visit: Visit, offer: Offer) {
  require keeps_promises(salon, visit, offer), shows_own_prices(visit, offer)
  claim offer.price == offer.treatments.sum(planned => planned.price)
}

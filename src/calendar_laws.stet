// The harm that must never happen, said of the whole calendar and not of one offer.

import ./offer { Offer }
import ./promises { has_work_in_place, keeps_promises }
import ./request { Appointment, Salon, Visit }

// Whenever a technician is at work, it's on one step of one appointment.
pub spec fn each_technician_does_one_thing(calendar: [Appointment]) -> Bool {
  every a, first in calendar {
    every b, second in calendar {
      every i, one in first.timeline {
        every j, other in second.timeline {
          every minute in one.time.start..one.time.end {
            if other.time.start <= minute < other.time.end and one.technician == other.technician {
              a == b and i == j
            }
          }
        }
      }
    }
  }
}

pub spec fn each_bed_has_one_client(calendar: [Appointment]) -> Bool {
  every a, first in calendar {
    every b, second in calendar {
      every minute in first.time.start..first.time.end {
        if second.time.start <= minute < second.time.end and first.bed == second.bed { a == b }
      }
    }
  }
}

pub proof fn booking_an_offer_double_books_nothing(salon: Salon, visit: Visit, offer: Offer) {
  require keeps_promises(salon, visit, offer)

  spec booked = salon.appointments + [offer.appointment]
  claim if each_technician_does_one_thing(salon.appointments) {
    each_technician_does_one_thing(booked)
  }

  claim if each_bed_has_one_client(salon.appointments) { each_bed_has_one_client(booked) }
}

pub proof fn booking_an_offer_misplaces_no_work(salon: Salon, visit: Visit, offer: Offer) {
  require keeps_promises(salon, visit, offer), has_work_in_place(salon.appointments)
  claim has_work_in_place(salon.appointments + [offer.appointment])
}

// Cuts a salon down to a few days, so that checking an offer needn't read the whole calendar.

import ./offer { Offer }
import ./promises {
  bed_stays_reserved, has_work_in_place, keeps_promises, nobody_works_twice, staff_are_able,
}
import ./request { Appointment, Salon, Technician, Visit }
import ./span { Span }

const day = 1440

// The salon without the shifts and appointments that are outside these days.
pub data Excerpt { days: Span, salon: Salon }

// Takes the days, in UTC, that have any of this time.
pub fn Excerpt.new(salon: Salon, time: Span) -> Excerpt {
  proved require has_work_in_place(salon.appointments)
  claim result.days.contains(time) and result.stands_for(salon)

  days = Span { start: time.start / day * day, end: time.end.round_up(day) }
  technicians = salon.technicians.map(technician => Technician {
    name: technician.name,
    skills: technician.skills,
    shifts: technician.shifts.filter(shift => shift.overlaps(days)),
  })

  appointments = salon.appointments.filter(appointment => appointment.time.overlaps(days))
  part = Salon { technicians, beds: salon.beds, appointments, useful_gap: salon.useful_gap }

  prove every offer: Offer {
    if is_all_within(offer, days) {
      nobody_works_twice(part, offer.appointment) == nobody_works_twice(salon, offer.appointment)
    }
  }

  prove every visit: Visit {
    every offer: Offer {
      if is_all_within(offer, days) {
        staff_are_able(part, visit, offer) == staff_are_able(salon, visit, offer)
      }
    }
  }

  prove every visit: Visit {
    every offer: Offer {
      if days.contains(offer.appointment.time) {
        keeps_promises(part, visit, offer) == keeps_promises(salon, visit, offer)
      }
    }
  } by {
    nothing_is_outside_the_stay(part, visit, offer, days)
    nothing_is_outside_the_stay(salon, visit, offer, days)
  }

  Excerpt { days, salon: part }
}

// An offer on these days is judged just as it would be in the whole salon.
pub spec fn Excerpt.stands_for(self, whole: Salon) -> Bool {
  every visit: Visit {
    every offer: Offer {
      if @days.contains(offer.appointment.time) {
        keeps_promises(@salon, visit, offer) == keeps_promises(whole, visit, offer)
      }
    }
  }
}

spec fn is_all_within(offer: Offer, days: Span) -> Bool {
  every planned in offer.treatments { days.contains(planned.time) }
    and every work in offer.appointment.timeline { days.contains(work.time) }
}

proof fn nothing_is_outside_the_stay(salon: Salon, visit: Visit, offer: Offer, days: Span) {
  claim if keeps_promises(salon, visit, offer) and days.contains(offer.appointment.time) {
    is_all_within(offer, days)
  }
}

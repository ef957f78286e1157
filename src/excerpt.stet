// Cuts a salon down to a few days, so that checking an offer needn't read the whole calendar.

import ./offer { Offer }
import ./promises { has_work_in_place, keeps_promises }
import ./request { Appointment, Salon, Technician, Visit }
import ./span { Span }

const day = 1440

// The salon without the shifts and appointments that are outside these days.
pub data Excerpt { days: Span, salon: Salon }

// Takes the days, in UTC, that have any of this time.
pub fn Excerpt.new(salon: Salon, time: Span) -> Excerpt {
  proved require has_work_in_place(salon.appointments)
  claim result.days.contains(time) and result.stands_for(salon)

  days = Span { start: time.start / day * day, end: time.end.round_up(day) }
  technicians = salon.technicians.map(technician => Technician {
    name: technician.name,
    skills: technician.skills,
    shifts: technician.shifts.filter(shift => shift.overlaps(days)),
  })

  appointments = salon.appointments.filter(appointment => appointment.time.overlaps(days))
  prove every appointment in salon.appointments {
    every work in appointment.timeline {
      if work.time.overlaps(days) { appointments.has(appointment) }
    }
  }

  Excerpt {
    days,
    salon: Salon { technicians, beds: salon.beds, appointments, useful_gap: salon.useful_gap },
  }
}

// An offer on these days is judged just as it would be in the whole salon.
pub spec fn Excerpt.stands_for(self, whole: Salon) -> Bool {
  every visit: Visit {
    every offer: Offer {
      if @days.contains(offer.appointment.time) {
        keeps_promises(@salon, visit, offer) == keeps_promises(whole, visit, offer)
      }
    }
  }
}

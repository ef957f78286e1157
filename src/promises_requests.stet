// Which requests are refused as invalid, and which never are. Both calls claim these.

part of promises

// Both calls refuse any request that isn't like this.
pub spec fn is_well_formed(salon: Salon, visit: Visit) -> Bool {
  has_clear_names(salon, visit)
    and has_work_in_place(salon.appointments)
    and has_sound_terms(salon, visit)
    and has_sound_wishes(salon, visit)
}

// A request like this is called invalid only if no salon could meet it.
pub spec fn makes_sense(salon: Salon, visit: Visit) -> Bool {
  is_well_formed(salon, visit)
    and prices_fit(salon, visit)
    and every treatment in visit.treatments { not treatment.after.has(treatment.name) }
}

// Nothing is listed twice, and the calendar names only the salon's own beds and technicians.
pub spec fn has_clear_names(salon: Salon, visit: Visit) -> Bool {
  has_no_repeats(salon.beds)
    and has_no_repeats(salon.technicians.map(technician => technician.name))
    and has_no_repeats(visit.treatments.map(treatment => treatment.name))
    and has_known_names(salon)
}

pub spec fn has_known_names(salon: Salon) -> Bool {
  every appointment in salon.appointments {
    salon.beds.has(appointment.bed) and every work in appointment.timeline {
      any technician in salon.technicians { technician.name == work.technician }
    }
  }
}

pub spec fn has_no_repeats(names: [Text]) -> Bool {
  every j, name in names {
    every i in 0..j { names[i] != name }
  }
}

// Whenever a timeline has a technician at work, its client is there.
pub spec fn has_work_in_place(calendar: [Appointment]) -> Bool {
  every appointment in calendar {
    every work in appointment.timeline { is_inside(work.time, appointment.time) }
  }
}

// Whether the first appointment that has work outside it is on this bed and has this start, and
// some of that work is this technician's.
pub spec fn is_first_misplaced(calendar: [Appointment], name: Text, bed: Text, start: Int) -> Bool {
  any i, appointment in calendar {
    has_work_in_place(calendar[..i])
      and appointment.bed == bed
      and appointment.time.start == start
      and any work in appointment.timeline {
        work.technician == name and not is_inside(work.time, appointment.time)
      }
  }
}

// Terms are for the salon's own technicians, and nobody has two sets for a treatment. They give a
// length for every hands-on step or for none.
pub spec fn has_sound_terms(salon: Salon, visit: Visit) -> Bool {
  every treatment in visit.treatments {
    has_no_repeats(treatment.terms.map(terms => terms.technician))
      and every terms in treatment.terms {
        any technician in salon.technicians { technician.name == terms.technician }
          and (terms.hands_on.is_empty()
            or terms.hands_on.size == treatment.steps.count(step => step.kind is :hands_on))
      }
  }
}

// The client names only technicians who have the skill, and each only once for a treatment. If they
// ask for one technician, somebody could be that one.
pub spec fn has_sound_wishes(salon: Salon, visit: Visit) -> Bool {
  one_could_do_all = any technician in salon.technicians {
    every treatment in visit.treatments { is_eligible(technician, treatment) }
  }

  (one_could_do_all or not visit.one_technician) and every treatment in visit.treatments {
    has_no_repeats(treatment.accepted) and every name in treatment.accepted {
      any technician in salon.technicians {
        technician.name == name and technician.skills.has(treatment.skill)
      }
    }
  }
}

// The total fits in 64 bits, whoever does each treatment.
pub spec fn prices_fit(salon: Salon, visit: Visit) -> Bool {
  visit.treatments.sum(treatment => top_price(salon, treatment)) <= Int.max_value()
}

pub spec fn top_price(salon: Salon, treatment: Treatment) -> Int {
  claim result >= 0

  eligible = salon.technicians.filter(technician => is_eligible(technician, treatment))
  eligible.map(technician => own_price(treatment, technician.name)).max() else treatment.price
}

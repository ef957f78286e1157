// A slow model of the rules, which goes minute by minute and tries every plan. It calls none of the
// library's functions.

import /src/offer { Offer }
import /src/request { Salon, Search, Step, Treatment, Visit }
import /src/span { PositiveMinutes, Span }

// The model only looks at minutes before this one.
pub const day_end = 24

pub data Slot { start: Int, technician: Text }

// One slot for each treatment.
pub data Plan { slots: List<Slot>, bed: Text }

pub fn all_plans(salon: Salon, visit: Visit) -> List<Plan> {
  var partial: List<List<Slot>> = [[]]
  for treatment in visit.treatments {
    var longer = List<List<Slot>>()
    for start in 0..day_end {
      for technician in salon.technicians {
        slot = Slot { start, technician: technician.name }
        if not can_do(salon, visit, treatment, slot) { continue }
        for slots in partial {
          if every i, other in slots {
            are_compatible(visit.treatments[i], other, treatment, slot)
          } {
            longer.push(slots + [slot])
          }
        }
      }
    }

    partial = longer
  }

  partial
    .filter(slots => longest_pause(visit, slots) <= visit.max_pause)
    .filter(slots => not visit.one_technician or head_count(slots) == 1)
    .flat_map(slots => salon.beds.map(bed => Plan { slots, bed }))
    .filter(plan => {
      (start, end) = stay(visit, plan.slots)
      every minute in start..end { not is_reserved(salon, plan.bed, minute) }
    })
}

pub fn head_count(slots: [Slot]) -> Int { Set.of(slots.map(slot => slot.technician)).size }

// What each treatment costs.
pub fn prices(visit: Visit, slots: [Slot]) -> List<Int> {
  List.filled_by(slots.size, i => {
    for terms in visit.treatments[i].terms {
      if terms.technician == slots[i].technician and terms.price is some(own) { return Int(own) }
    }

    Int(visit.treatments[i].price)
  })
}

// When the client arrives and leaves.
pub fn stay(visit: Visit, slots: [Slot]) -> (Int, Int) {
  var start = slots[0].start, end = 0
  for i, slot in slots {
    start = min(start, slot.start)
    end = max(end, end_of(visit.treatments[i], slot))
  }

  (start, end)
}

// The minutes in unusable gaps in the whole day, once the plan is booked.
pub fn stranded(
  salon: Salon,
  visit: Visit,
  plan: Plan?,
  day: Span = Span { start: 0, end: day_end },
) -> Int {
  by_staff = salon.technicians.sum(technician => short_runs(day, salon.useful_gap, minute => {
    is_given_work = plan is some(chosen) and any i, slot in chosen.slots {
      slot.technician == technician.name
        and step_at(visit.treatments[i], slot, minute)?.kind == :hands_on
    }

    is_in(technician.shifts, minute)
      and not is_working(salon, technician.name, minute)
      and not is_given_work
  }))

  by_beds = salon.beds.sum(bed => {
    (start, end) = if plan is some(chosen) and chosen.bed == bed {
      stay(visit, chosen.slots)
    } else {
      (0, 0)
    }

    short_runs(day, salon.useful_gap, minute => {
      is_open = salon.technicians.any(technician => is_in(technician.shifts, minute))
      is_open and not is_reserved(salon, bed, minute) and not (start <= minute < end)
    })
  })

  by_staff + by_beds
}

fn short_runs(day: Span, useful_gap: Int, is_free: fn(Int) -> Bool) -> Int {
  var total = 0, run = 0
  for minute in day.start..=day.end {
    if is_free(minute) {
      run += 1
    } else {
      if run < useful_gap { total += run }
      run = 0
    }
  }

  total
}

fn can_do(salon: Salon, visit: Visit, treatment: Treatment, slot: Slot) -> Bool {
  technician = salon.technicians.first_where(each => each.name == slot.technician) else return false
  if treatment.accepted.size > 0 and not treatment.accepted.has(slot.technician) { return false }

  end = end_of(treatment, slot)
  is_tested = treatment.skin_test is none or visit.skin_tests.any(passed => {
    passed.kind == treatment.skin_test
      and every minute in slot.start..end { is_in([passed.valid], minute) }
  })

  is_tested and technician.skills.has(treatment.skill) and every minute in slot.start..end {
    is_in(technician.shifts, minute)
      and not (step_at(treatment, slot, minute)?.kind == :hands_on
        and is_working(salon, slot.technician, minute))
  }
}

// The most minutes of the window for which any one test of this kind is valid.
pub fn longest_cover(visit: Visit, kind: Str, window: Span) -> Int {
  var longest = 0
  for passed in visit.skin_tests {
    var minutes = 0
    for minute in window.start..window.end {
      if passed.kind == kind and is_in([passed.valid], minute) { minutes += 1 }
    }

    longest = max(longest, minutes)
  }

  longest
}

pub fn are_compatible(a: Treatment, at_a: Slot, b: Treatment, at_b: Slot) -> Bool {
  if a.after.has(b.name) and at_a.start < end_of(b, at_b) { return false }
  if b.after.has(a.name) and at_b.start < end_of(a, at_a) { return false }

  for minute in at_a.start..end_of(a, at_a) {
    x = step_at(a, at_a, minute) else continue
    y = step_at(b, at_b, minute) else continue
    if x.kind == :hands_on and y.kind == :hands_on { return false }
    if x.areas.any(area => y.areas.has(area)) { return false }
  }

  true
}

pub fn longest_pause(visit: Visit, slots: [Slot]) -> Int {
  (start, end) = stay(visit, slots)
  var longest = 0, pause = 0
  for minute in start..end {
    is_busy = any i, slot in slots { step_at(visit.treatments[i], slot, minute) is not none }
    pause = if is_busy { 0 } else { pause + 1 }
    longest = max(longest, pause)
  }

  longest
}

pub fn step_at(treatment: Treatment, slot: Slot, minute: Int) -> read Step? {
  var left = minute - slot.start, own = own_lengths(treatment, slot.technician)
  for step in treatment.steps {
    var length = step.minutes
    if step.kind == :hands_on and own.size > 0 {
      length = own[0]
      own = own[1..]
    }

    if 0 <= left < length { return step }
    left -= length
  }

  none
}

pub fn end_of(treatment: Treatment, slot: Slot) -> Int {
  own = own_lengths(treatment, slot.technician)
  usual = treatment.steps.sum(step => if step.kind == :wait or own.size == 0 {
    Int(step.minutes)
  } else {
    0
  })

  slot.start + usual + own.sum(length => length)
}

pub fn own_lengths(treatment: Treatment, technician: Str) -> [PositiveMinutes] {
  for terms in treatment.terms {
    if terms.technician == technician { return terms.hands_on }
  }

  []
}

pub fn is_in(spans: [Span], minute: Int) -> Bool {
  spans.any(time => time.start <= minute < time.end)
}

fn is_reserved(salon: Salon, bed: Str, minute: Int) -> Bool {
  salon.appointments.any(other => other.bed == bed and is_in([other.time], minute))
}

fn is_working(salon: Salon, name: Str, minute: Int) -> Bool {
  salon.appointments.any(other => {
    other.timeline.any(work => work.technician == name and is_in([work.time], minute))
  })
}

// Takes every offer, best first, and passes over those that start too near one already chosen.
pub fn far_apart(offers: [Offer], search: Search) -> List<Offer> {
  var chosen = List<Offer>()
  for offer in offers {
    if chosen.size == search.max_offers { break }
    start = offer.appointment.time.start
    is_too_near = chosen.any(other => {
      start - search.spacing < other.appointment.time.start < start + search.spacing
    })

    if not is_too_near { chosen.push(offer) }
  }

  chosen
}

// Adds the best of the other offers until the list is full, and puts it in the order of `offers`.
pub fn filled_up(chosen: [Offer], offers: [Offer], search: Search) -> List<Offer> {
  others = offers.filter(offer => not chosen.has(offer))
  added = others.first_items(search.max_offers - chosen.size)
  offers.filter(offer => chosen.has(offer) or added.has(offer))
}

pub fn plan_of(offer: Offer) -> Plan {
  slots = offer.treatments.map(planned => {
    Slot { start: planned.time.start, technician: planned.technician }
  })

  Plan { slots, bed: offer.appointment.bed }
}

pub fn stay_of(offer: Offer) -> (Int, Int) {
  (offer.appointment.time.start, offer.appointment.time.end)
}

// Offers are listed from the lowest rank to the highest.
pub fn rank_of(offer: Offer) -> (Int, Int, Int) {
  (start, end) = stay_of(offer)
  (offer.stranded_minutes, end - start, start)
}

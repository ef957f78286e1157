// Proposes offers. The caller judges them by the rules.

import ./availability { Availability }
import ./offer { Offer, appointment_for, plan_treatment }
import ./request { Price, Salon, Search, Visit }
import ./time_set { TimeSet }
import ./timing { Interleaver, Timing }

pub fn propose_offers(salon: Salon, visit: Visit, search: Search, price: Price) -> List<Offer> {
  availability = Availability.new(salon, visit)
  interleaver = Interleaver.new(visit)
  window = search.window

  var offers = List<Offer>()
  any_start = TimeSet.of(availability.starts.flat_map(starts => starts.runs))
  for run in any_start.between(window.start, window.end).runs {
    first = window.start + (run.start - window.start).round_up(search.start_every)
    for start in first..run.end by search.start_every {
      deadline = min(window.end, availability.bed_free_until(start) else continue)
      timing = interleaver.shortest(availability.starts, start, deadline) else continue
      offers.push(offer_for(visit, availability, start, timing, price))
      if offers.size == search.max_offers { return offers }
    }
  }

  offers
}

fn offer_for(
  visit: Visit,
  availability: Availability,
  start: Int,
  timing: Timing,
  price: Price,
) -> Offer {
  bed = availability.beds.first_where(bed => bed.is_free(start, start + timing.minutes))
    else panic("a timing ends while some bed is still free")
  treatments = List.filled_by(visit.treatments.size, i => {
    at = start + timing.offsets[i]
    technician = availability.technicians.first_where(technician => technician.starts[i].has(at))
      else panic("a timing starts each treatment when somebody can")
    plan_treatment(visit.treatments[i], technician.name, at)
  })

  Offer { appointment: appointment_for(treatments, bed.name), treatments, price }
}

// Proposes the best offers. The caller judges them by the rules.

import ./availability { Availability }
import ./offer { Offer, appointment_for, plan_treatment }
import ./request { Price, Salon, Search, Visit }
import ./staffing { Job, Staffing, best_staffing }
import ./time_set { Run, TimeSet }
import ./timing { Interleaver, Timing, hands_on_runs }

// The way to do the visit from one start time.
type Candidate { start: Int, timing: Timing, staffing: Staffing, bed: Size, stranded_minutes: Int }

pub fn propose_offers(salon: Salon, visit: Visit, search: Search, price: Price) -> List<Offer> {
  availability = Availability.new(salon, visit)
  interleaver = Interleaver.new(visit)
  window = search.window

  var best = Heap<Candidate>()
  any_start = TimeSet.union(availability.starts)
  for run in any_start.between(window.start, window.end).runs {
    first = window.start + (run.start - window.start).round_up(search.start_every)
    for start in first..run.end by search.start_every {
      deadline = min(window.end, availability.bed_free_until(start) else continue)
      timing = interleaver.shortest(availability.starts, start, deadline) else continue
      best.push(candidate_for(visit, availability, start, timing), is_worse)
      if best.size > search.max_offers { _ = best.pop(is_worse) }
    }
  }

  ranked = best.unordered().sorted_by(candidate => candidate.rank())
  ranked.map(candidate => candidate.offer(salon, visit, price))
}

// Chooses the staff and the bed that strand the fewest minutes.
fn candidate_for(
  visit: Visit,
  availability: Availability,
  start: Int,
  take timing: Timing,
) -> Candidate {
  jobs = List.filled_by(visit.treatments.size, i => {
    at = start + timing.offsets[i]
    hands_on = hands_on_runs(visit.treatments[i])
    Job {
      start: at,
      hands_on: hands_on.map(run => Run { start: at + run.start, end: at + run.end }),
    }
  })

  staffing = best_staffing(availability.technicians, jobs)

  stay = Run { start, end: start + timing.minutes }
  (stranded_on_bed, bed) =
    availability.best_bed(stay) else panic("a timing ends while some bed is still free")
  stranded_minutes = staffing.stranded_minutes + stranded_on_bed
  Candidate { start, timing, staffing, bed, stranded_minutes }
}

// Lower is better.
fn Candidate.rank(self) -> (Int, Int, Int) { (@stranded_minutes, @timing.minutes, @start) }

fn is_worse(a: Candidate, b: Candidate) -> Bool { a.rank() > b.rank() }

fn Candidate.offer(self, salon: Salon, visit: Visit, price: Price) -> Offer {
  treatments = List.filled_by(visit.treatments.size, i => {
    position = @staffing.technicians[i] else panic("the best staffing covers every job")
    plan_treatment(
      visit.treatments[i],
      salon.technicians[position].name,
      @start + @timing.offsets[i],
    )
  })

  appointment = appointment_for(treatments, salon.beds[@bed])
  Offer { appointment, treatments, price, stranded_minutes: @stranded_minutes }
}

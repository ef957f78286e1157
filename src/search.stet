// Proposes the best offers. The caller judges them by the rules.

import ./availability { Availability, Team }
import ./fitting { Plan, is_allowed, is_good_plan }
import ./offer { Offer, appointment_for, plan_treatment }
import ./offer_plans { a_bed_is_available, offer_is_a_good_plan, plan_of, starts_are_available }
import ./promises {
  are_ranked, are_spread_out, has_clear_names, is_an_answer, is_shortest, misses_no_time,
  shows_own_prices,
}
import ./request { Salon, Search, Visit }
import ./spacing { is_on_interval, shortlist_size, spread_out }
import ./staffing { Job, Staffing, best_staffing }
import ./time_set { Run, TimeSet, is_in }
import ./timing { Interleaver, Placement, Timing, hands_on_runs }

// The way to do the visit from one start time.
type Candidate {
  start: Int,
  timing: Timing,
  // The staffing's positions are in this team.
  team: Size,
  staffing: Staffing,
  bed: Size,
  stranded_minutes: Int,
}

// Which times to keep if there are more than `max_offers`. Finding the best takes the whole window.
pub type Keep = best | earliest

pub fn propose_offers(salon: Salon, visit: Visit, search: Search, keep: Keep) -> List<Offer> {
  proved require has_clear_names(salon, visit)
  claim are_ranked(result)
  claim are_spread_out(salon, visit, search, result)
  claim every offer in result { shows_own_prices(visit, offer) }
  claim result.size <= search.max_offers and misses_no_time(salon, visit, search, result)
  claim every offer in result {
    is_shortest(salon, visit, search, offer.appointment.time.start, offer.appointment.time.end)
  }

  availability = Availability.new(salon, visit)
  var ranked = best_candidates(salon, visit, search, availability, keep).into_list()
  ranked.sort_by(candidate => candidate.rank())
  kept = spread_out(ranked.map(candidate => candidate.start), search)
  kept.map(position => ranked[position].offer(salon, visit, availability.teams))
}

fn best_candidates(
  salon: Salon,
  visit: Visit,
  search: Search,
  availability: Availability,
  keep: Keep,
) -> Heap<Candidate> {
  proved require has_clear_names(salon, visit)
  proved require availability.has_every_start(salon, visit), availability.has_every_free_bed(salon)
  claim start_apart(result.items())
  claim every kept in result.items() { is_on_interval(search, kept.start) }
  claim are_shortest(salon, visit, search, result.items())
  claim misses_none_before(salon, visit, search, result.items(), search.window.end)

  interleaver = Interleaver.new(availability.visit)
  window = search.window
  enough = shortlist_size(search)

  var best = Heap<Candidate>()
  runs = possible_starts(salon, visit, search, availability).runs
  for done, run in runs {
    invariant start_apart(best.items())
      and every kept in best.items() { done > 0 and kept.start < runs[done - 1].end }
    invariant done == 0
      or misses_none_before(salon, visit, search, best.items(), runs[done - 1].end)

    var start = window.start + (run.start - window.start).round_up(search.start_every)
    proof none_start_between(salon, visit, search, best.items(), run.start, start)
    while start < run.end {
      invariant (start - window.start) % search.start_every == 0
      invariant every kept in best.items() { is_on_interval(search, kept.start) }
      invariant are_shortest(salon, visit, search, best.items())
      invariant start_apart(best.items())
        and every kept in best.items() { kept.start < min(start, run.end) }
      invariant misses_none_before(salon, visit, search, best.items(), start)

      if shortest_from(salon, visit, search, availability, interleaver, start) is some(timing) {
        best.push(best_from(availability, interleaver, start, timing), is_worse)
        if best.size > enough { _ = best.pop(is_worse) }
        if keep is :earliest and best.size == enough { return best }
      }

      prove misses_none_before(salon, visit, search, best.items(), start + 1)
      start += search.start_every
    }
  }

  best
}

spec fn start_apart(candidates: [Candidate]) -> Bool {
  every j, later in candidates {
    every i in 0..j { candidates[i].start != later.start }
  }
}

spec fn are_shortest(salon: Salon, visit: Visit, search: Search, candidates: [Candidate]) -> Bool {
  candidates.size <= shortlist_size(search) and every candidate in candidates {
    is_shortest(salon, visit, search, candidate.start, candidate.start + candidate.timing.minutes)
  }
}

spec fn misses_none_before(
  salon: Salon,
  visit: Visit,
  search: Search,
  candidates: [Candidate],
  minute: Int,
) -> Bool {
  candidates.size == shortlist_size(search) or every rival: Offer {
    if is_an_answer(salon, visit, search, rival) and rival.appointment.time.start < minute {
      any candidate in candidates { candidate.start == rival.appointment.time.start }
    }
  }
}

// No visit starts between two of the search's intervals.
proof fn none_start_between(
  salon: Salon,
  visit: Visit,
  search: Search,
  candidates: [Candidate],
  minute: Int,
  next: Int,
) {
  require misses_none_before(salon, visit, search, candidates, minute)
  require (next - search.window.start) % search.start_every == 0, next - search.start_every < minute
  claim misses_none_before(salon, visit, search, candidates, next)
}

// The minutes of the window at which some treatment could start.
fn possible_starts(
  salon: Salon,
  visit: Visit,
  search: Search,
  availability: Availability,
) -> TimeSet {
  proved require has_clear_names(salon, visit)
  proved require availability.has_every_start(salon, visit)
  claim every rival: Offer {
    if is_an_answer(salon, visit, search, rival) {
      is_in(rival.appointment.time.start, result.runs)
    }
  } by {
    spec plan = plan_of(salon, visit, availability.visit, rival)
    offer_is_a_good_plan(salon, visit, availability.visit, rival, plan)
    starts_are_available(salon, visit, rival, availability, plan)
  }

  starts = TimeSet.union(
    availability.teams.flat_map(team => team.starts.map(by_pace => TimeSet.union(by_pace)))
  )
  starts.between(search.window.start, search.window.end)
}

fn shortest_from(
  salon: Salon,
  visit: Visit,
  search: Search,
  availability: Availability,
  interleaver: Interleaver,
  start: Int,
) -> Timing? {
  proved require has_clear_names(salon, visit)
  proved require availability.has_every_start(salon, visit),
    availability.has_every_free_bed(salon),
    interleaver.visit == availability.visit
  claim every rival: Offer {
    if is_an_answer(salon, visit, search, rival) and rival.appointment.time.start == start {
      result is some(timing) and start + timing.minutes <= rival.appointment.time.end
    }
  } by {
    spec plan = plan_of(salon, visit, availability.visit, rival)
    offer_is_a_good_plan(salon, visit, availability.visit, rival, plan)
    starts_are_available(salon, visit, rival, availability, plan)
    a_bed_is_available(salon, visit, rival, availability)
  }

  deadline = min(search.window.end, try availability.bed_free_until(start))
  shortest_by_any(availability.teams, interleaver, start, deadline)
}

fn shortest_by_any(teams: [Team], interleaver: Interleaver, start: Int, deadline: Int) -> Timing? {
  claim every plan: Plan {
    if is_plan_for(teams, interleaver, plan, start) and plan.end <= deadline {
      result is some(timing) and start + timing.minutes <= plan.end
    }
  }

  var shortest: Timing? = none, latest_end = deadline
  for done, team in teams {
    invariant latest_end == if shortest is some(best) { start + best.minutes - 1 } else { deadline }

    // No team that has been tried could beat the shortest so far.
    invariant every plan: Plan {
      if is_plan_for(teams[..done], interleaver, plan, start) { plan.end > latest_end }
    }

    timing = interleaver.shortest(team.starts, start, latest_end) else continue
    latest_end = start + timing.minutes - 1
    shortest = timing
  }

  shortest
}

spec fn is_plan_for(teams: [Team], interleaver: Interleaver, plan: Plan, start: Int) -> Bool {
  is_good_plan(interleaver.visit, plan)
    and plan.start == start
    and any team in teams { is_allowed(plan, team.starts) }
}

// Chooses among the timings that are as short. The bed is the same for all, so the staff decide.
fn best_from(
  availability: Availability,
  interleaver: Interleaver,
  start: Int,
  shortest: Timing,
) -> Candidate {
  claim result.start == start and result.timing.minutes == shortest.minutes

  var candidates = List<Candidate>()
  for position, team in availability.teams {
    for timing in interleaver.ties(team.starts, start, shortest) {
      candidates.push(candidate_for(availability, position, start, timing))
    }
  }

  candidates.min_by(each => each.staffing.cost) else panic("the shortest timing is a choice")
}

// Chooses the staff and the bed that strand the fewest minutes.
fn candidate_for(
  availability: Availability,
  team: Size,
  start: Int,
  take timing: Timing,
) -> Candidate {
  claim result.start == start and result.timing == old timing

  jobs = List.filled_by(timing.placements.size, i => {
    Placement { offset, pace } = timing.placements[i]
    at = start + offset
    hands_on = hands_on_runs(availability.visit.paces[i][pace])
    Job {
      start: at,
      pace,
      hands_on: hands_on.map(run => Run { start: at + run.start, end: at + run.end }),
    }
  })

  staffing = best_staffing(availability.teams[team].technicians, jobs)

  stay = Run { start, end: start + timing.minutes }
  (stranded_on_bed, bed) =
    availability.best_bed(stay) else panic("a timing ends while some bed is still free")
  stranded_minutes = staffing.cost.stranded_minutes + stranded_on_bed
  Candidate { start, timing, team, staffing, bed, stranded_minutes }
}

// Lower is better.
fn Candidate.rank(self) -> (Int, Int, Int) { (@stranded_minutes, @timing.minutes, @start) }

fn is_worse(a: Candidate, b: Candidate) -> Bool { a.rank() > b.rank() }

fn Candidate.offer(self, salon: Salon, visit: Visit, teams: [Team]) -> Offer {
  claim result.appointment.time.start == @start
    and result.appointment.time.end == @start + @timing.minutes
  claim result.stranded_minutes == @stranded_minutes and shows_own_prices(visit, result)

  treatments = List.filled_by(visit.treatments.size, i => {
    position = @staffing.technicians[i] else panic("the best staffing covers every job")
    plan_treatment(
      visit.treatments[i],
      teams[@team].technicians[position].name,
      @start + @timing.placements[i].offset,
    )
  })

  appointment = appointment_for(treatments, salon.beds[@bed])
  if appointment.time.start != @start or appointment.time.minutes() != @timing.minutes {
    panic("an offer isn't for the stay that was ranked")
  }

  Offer {
    appointment,
    treatments,
    price: @staffing.cost.price,
    stranded_minutes: @stranded_minutes,
  }
}

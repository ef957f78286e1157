// A model of the search for calendars that are too long to list every plan in. It charts each
// minute once, and then tries every order of the treatments with every delay between them. Like
// the small model, it calls none of the library's functions.

import /src/request { Salon, Search, Step, Technician, Treatment, Visit }
import /src/span { Span }
import ./model { Slot, are_compatible, end_of, is_in, own_lengths, step_at }

// Its minutes are counted from the window's start.
type Chart {
  lengths: List<Int>,
  max_pause: Int,
  // By treatment and minute.
  can_start: List<List<Bool>>,
  // By treatment, a later treatment, and the delay between their starts.
  can_follow: List<List<List<Bool>>>,
  // By bed and minute.
  is_reserved: List<List<Bool>>,
}

// The same as `shortest_stays`, for a visit with terms and wishes. It tries every choice of staff.
pub fn shortest_stays_with_any_staff(
  salon: Salon,
  visit: Visit,
  search: Search,
) -> List<(Int, Int)> {
  // Each choice becomes a plain visit, in a salon where a technician's only skill is their name.
  var choices: List<List<Treatment>> = [[]]
  for treatment in visit.treatments {
    staff = salon.technicians.filter(technician => {
      technician.skills.has(treatment.skill)
        and (treatment.accepted.size == 0 or treatment.accepted.has(technician.name))
    })

    choices = choices.flat_map(
      chosen => staff.map(technician => chosen + [only_by(technician.name, treatment)])
    )
  }

  if visit.one_technician {
    choices.retain(chosen => chosen.all(each => each.skill == chosen[0].skill))
  }

  technicians = salon.technicians.map(each => Technician { ..each, skills: [each.name] })
  var stays = choices.flat_map(treatments => {
    shortest_stays(Salon { ..salon, technicians }, Visit { ..visit, treatments }, search)
  })

  stays.sort()
  stays.dedup_by(times => times.0)
  stays
}

fn only_by(technician: Str, treatment: Treatment) -> Treatment {
  var own = own_lengths(treatment, technician).reversed()
  steps = treatment.steps.map(step => {
    if step.kind == :hands_on and own.pop() is some(minutes) {
      Step { ..step, minutes }
    } else {
      step
    }
  })

  Treatment { ..treatment, skill: technician, steps, terms: [], accepted: [] }
}

// The start and the earliest end of a plain visit, for each time at which it fits.
pub fn shortest_stays(salon: Salon, visit: Visit, search: Search) -> List<(Int, Int)> {
  window = search.window
  chart = Chart.new(salon, visit, window)
  var stays = List<(Int, Int)>()
  for start in 0..window.end - window.start by search.start_every {
    end = chart.earliest_end([], start, start) else continue
    if chart.is_reserved.any(bed => not bed[start..end].has(true)) {
      stays.push((window.start + start, window.start + end))
    }
  }

  stays
}

fn Chart.new(salon: Salon, visit: Visit, window: Span) -> Chart {
  treatments = visit.treatments
  lengths = treatments.map(treatment => end_of(treatment, at(0)))
  longest_visit = lengths.sum(length => length + visit.max_pause)
  Chart {
    lengths,
    max_pause: visit.max_pause,
    can_start: treatments.map(treatment => starts_for(salon, visit, treatment, window)),
    can_follow: treatments.map(first => treatments.map(second => {
      List.filled_by(longest_visit, delay => are_compatible(first, at(0), second, at(delay)))
    })),
    is_reserved: salon.beds.map(bed => {
      minutes_in(
        salon.appointments.filter(other => other.bed == bed).map(other => other.time),
        window,
      )
    }),
  }
}

// `placed` has the treatments that have started, and when. They're all over at `end`.
fn Chart.earliest_end(self, placed: [(Int, Int)], from: Int, end: Int) -> Int? {
  if placed.size == @lengths.size { return end }

  latest = if placed.is_empty() { from } else { end + @max_pause }
  var ends = List<Int>()
  for next, length in @lengths {
    if placed.any(other => other.0 == next) { continue }
    for start in from..=latest {
      if @can_start[next].get(start) != true { continue }
      if not placed.all(other => @can_follow[other.0][next][start - other.1]) { continue }
      ends.push(
        @earliest_end(placed + [(next, start)], start, max(end, start + length)) else continue
      )
    }
  }

  ends.min()
}

fn starts_for(salon: Salon, visit: Visit, treatment: Treatment, window: Span) -> List<Bool> {
  length = end_of(treatment, at(0))
  is_hands_on =
    List.filled_by(length, minute => step_at(treatment, at(0), minute)?.kind == :hands_on)
  var starts = List.filled(window.end - window.start, false)
  for technician in salon.technicians {
    if not technician.skills.has(treatment.skill) { continue }
    is_on_shift = minutes_in(technician.shifts, window)
    is_working = minutes_in(work_of(salon, technician), window)
    for start in 0..=starts.size - length {
      is_free = every minute in 0..length {
        is_on_shift[start + minute] and not (is_hands_on[minute] and is_working[start + minute])
      }

      if is_free and is_tested(visit, treatment, window.start + start) { starts[start] = true }
    }
  }

  starts
}

fn is_tested(visit: Visit, treatment: Treatment, start: Int) -> Bool {
  treatment.skin_test is none or visit.skin_tests.any(passed => {
    passed.kind == treatment.skin_test
      and is_in([passed.valid], start)
      and is_in([passed.valid], end_of(treatment, at(start)) - 1)
  })
}

fn work_of(salon: Salon, technician: Technician) -> List<Span> {
  timeline = salon.appointments.flat_map(other => other.timeline)
  timeline.filter(work => work.technician == technician.name).map(work => work.time)
}

fn minutes_in(spans: [Span], window: Span) -> List<Bool> {
  var minutes = List.filled(window.end - window.start, false)
  for time in spans {
    for minute in max(time.start, window.start)..min(time.end, window.end) {
      minutes[minute - window.start] = true
    }
  }

  minutes
}

fn at(start: Int) -> Slot { Slot { start, technician: "" } }

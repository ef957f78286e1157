// Works out when each technician and bed is free, and when each treatment could start.

import ./fitting { can_do, is_hands_on, is_reserved, is_tested, is_working, length_of }
import ./gaps { FreeTime }
import ./paces { PacedVisit, is_pace_of, pace_of }
import ./promises { is_eligible }
import ./request { Price, Salon, SkinTest, Technician, Treatment, Visit }
import ./span { Span, last_minute }
import ./time_set { Run, TimeSet, is_in }
import ./timing { hands_on_runs }

pub data TechnicianTime {
  name: Text,
  free: FreeTime,
  prices: List<Price>,
  // For each treatment at each pace, when this technician could start it. Only their own has any.
  starts: List<List<TimeSet>>,
}

// Technicians who may share the visit between them.
pub data Team {
  technicians: List<TechnicianTime>,
  // For each treatment at each pace, when it could start with one of them and a valid skin test.
  starts: List<List<TimeSet>>,
}

pub data BedTime {
  unreserved: TimeSet,
  // A bed can be sold only while somebody is on shift.
  free: FreeTime,
}

// The lists are in the order of the salon's, and of the visit's.
pub data Availability {
  visit: PacedVisit,
  // If the client wants one technician, each is a team alone. Otherwise they're all one team.
  teams: List<Team>,
  beds: List<BedTime>,
}

pub fn Availability.new(salon: Salon, visit: Visit) -> Availability {
  claim result.has_every_start(salon, visit) and result.has_every_free_bed(salon)

  paced = PacedVisit.new(salon, visit)
  work = work_by_technician(salon)
  technicians = salon.technicians.map(technician => {
    technician_time(salon, technician, work.get(technician.name) else [], visit, paced)
  })

  teams: List<Team> = if visit.one_technician {
    technicians.map(technician => Team.new([technician], paced, visit.skin_tests))
  } else {
    [Team.new(technicians, paced, visit.skin_tests)]
  }

  reservations = reservations_by_bed(salon)
  open = TimeSet.of_spans(salon.technicians.flat_map(technician => technician.shifts))
  beds = salon.beds.map(name => {
    reserved = TimeSet.of_spans(reservations.get(name) else [])
    free = FreeTime { minutes: open.without(reserved), useful_gap: salon.useful_gap }
    BedTime { unreserved: all_time().without(reserved), free }
  })

  Availability { visit: paced, teams, beds }
}

fn Team.new(take technicians: List<TechnicianTime>, visit: PacedVisit, tests: [SkinTest]) -> Team {
  claim every technician in old technicians { result.has_tested_starts(technician, visit, tests) }

  starts = List.filled_by(visit.paces.size, i => List.filled_by(visit.paces[i].size, pace => {
    staffed = TimeSet.union(technicians.map(technician => technician.starts[i][pace]))
    staffed.intersection(tested_starts(visit.paces[i][pace], tests))
  }))

  Team { technicians, starts }
}

pub spec fn Availability.has_every_start(self, salon: Salon, visit: Visit) -> Bool {
  @visit.has_every_pace(salon, visit) and every position, technician in salon.technicians {
    @teams.get(if visit.one_technician { position } else { 0 }) is some(team)
      and team.has_every_start_of(technician, salon, visit, @visit)
  }
}

pub spec fn Team.has_every_start_of(
  self,
  technician: Technician,
  salon: Salon,
  visit: Visit,
  paced: PacedVisit,
) -> Bool {
  @starts.size == paced.paces.size == visit.treatments.size and every i, all in paced.paces {
    @starts[i].size == all.size and every pace, treatment in all {
      every start: Int {
        if is_pace_of(treatment, technician.name, visit.treatments[i])
            and can_do(salon, technician, treatment, start)
            and is_tested(visit.skin_tests, treatment, start) {
          is_in(start, @starts[i][pace].runs)
        }
      }
    }
  }
}

spec fn Team.has_tested_starts(
  self,
  technician: TechnicianTime,
  visit: PacedVisit,
  tests: [SkinTest],
) -> Bool {
  @starts.size == visit.paces.size and every i, all in visit.paces {
    @starts[i].size == all.size and every pace, treatment in all {
      every start: Int {
        if technician.can_start(i, pace, start) and is_tested(tests, treatment, start) {
          is_in(start, @starts[i][pace].runs)
        }
      }
    }
  }
}

spec fn TechnicianTime.has_every_start(
  self,
  technician: Technician,
  salon: Salon,
  visit: Visit,
  paced: PacedVisit,
) -> Bool {
  paced.paces.size == visit.treatments.size and every i, all in paced.paces {
    every pace, treatment in all {
      every start: Int {
        if is_pace_of(treatment, technician.name, visit.treatments[i])
            and can_do(salon, technician, treatment, start) {
          @can_start(i, pace, start)
        }
      }
    }
  }
}

spec fn TechnicianTime.can_start(self, index: Int, pace: Int, start: Int) -> Bool {
  0 <= index < @starts.size
    and 0 <= pace < @starts[index].size
    and is_in(start, @starts[index][pace].runs)
}

pub spec fn Availability.has_every_free_bed(self, salon: Salon) -> Bool {
  @beds.size == salon.beds.size and every i, bed in salon.beds {
    every minute in 0..last_minute {
      is_reserved(salon, bed, minute) or is_in(minute, @beds[i].unreserved.runs)
    }
  }
}

// The latest that a client who arrives at `start` can stay on one bed, or none if all are taken.
pub fn Availability.bed_free_until(self, start: Int) -> Int? {
  claim every bed in @beds {
    every run in bed.unreserved.runs {
      if run.start <= start < run.end { result is some(latest) and run.end <= latest }
    }
  }

  @beds.filter_map(bed => bed.unreserved.run_at(start)?.end).max()
}

// The fewest minutes that a stay strands on a bed that's free for it, and that bed's position.
pub fn Availability.best_bed(self, stay: Run) -> (Int, Size)? {
  booking = TimeSet.of([stay])
  var choices = List<(Int, Size)>()
  for position, bed in @beds {
    if bed.unreserved.run_at(stay.start) is some(run) and stay.end <= run.end {
      choices.push((bed.free.stranded_by(booking), position))
    }
  }

  choices.min()
}

fn work_by_technician(salon: Salon) -> Map<Text, List<Span>> {
  claim has_only_real_work(salon, result)

  var work = Map<Text, List<Span>>()
  for appointment in salon.appointments {
    for step in appointment.timeline { work.get_or_insert(step.technician, []).push(step.time) }
  }

  work
}

spec fn has_only_real_work(salon: Salon, work: Map<Text, List<Span>>) -> Bool {
  every name, times in work { is_real_work(salon, name, times) }
}

spec fn is_real_work(salon: Salon, name: Text, times: [Span]) -> Bool {
  every time in times {
    every minute in time.start..time.end { is_working(salon, name, minute) }
  }
}

fn reservations_by_bed(salon: Salon) -> Map<Text, List<Span>> {
  claim every bed, times in result {
    every time in times {
      every minute in time.start..time.end { is_reserved(salon, bed, minute) }
    }
  }

  var reservations = Map<Text, List<Span>>()
  for appointment in salon.appointments {
    reservations.get_or_insert(appointment.bed, []).push(appointment.time)
  }

  reservations
}

fn technician_time(
  salon: Salon,
  technician: Technician,
  work: [Span],
  visit: Visit,
  paced: PacedVisit,
) -> TechnicianTime {
  proved require paced.paces.size == visit.treatments.size
  claim if is_real_work(salon, technician.name, work) {
    result.has_every_start(technician, salon, visit, paced)
  }

  on_shift = TimeSet.of_spans(technician.shifts)
  free = on_shift.without(TimeSet.of_spans(work))
  prove every treatment: Treatment {
    every start: Int {
      if is_real_work(salon, technician.name, work)
          and can_do(salon, technician, treatment, start) {
        is_workable(treatment, on_shift, free, start)
      }
    }
  }

  starts = List.filled_by(visit.treatments.size, i => {
    starts_by_pace(technician, visit.treatments[i], paced.paces[i], on_shift, free)
  })

  TechnicianTime {
    name: technician.name,
    free: FreeTime { minutes: free, useful_gap: salon.useful_gap },
    prices: visit.treatments.map(treatment => treatment.price_with(technician.name)),
    starts,
  }
}

fn starts_by_pace(
  technician: Technician,
  treatment: Treatment,
  paces: [Treatment],
  on_shift: TimeSet,
  free: TimeSet,
) -> List<TimeSet> {
  claim result.size == paces.size and every i, pace in paces {
    every start: Int {
      if is_pace_of(pace, technician.name, treatment)
          and is_eligible(technician, pace)
          and is_workable(pace, on_shift, free, start) {
        is_in(start, result[i].runs)
      }
    }
  }

  own = pace_of(technician.name, treatment)
  paces.map(pace => {
    if pace != own or not technician.may_do(pace) { return TimeSet.of([]) }
    workable_starts(pace, on_shift, free)
  })
}

fn workable_starts(treatment: Treatment, on_shift: TimeSet, free: TimeSet) -> TimeSet {
  claim every start: Int {
    if is_workable(treatment, on_shift, free, start) { is_in(start, result.runs) }
  }

  var fitting = on_shift.starts_that_fit(whole(treatment))
  for run in hands_on_runs(treatment) { fitting = fitting.intersection(free.starts_that_fit(run)) }

  fitting
}

spec fn is_workable(treatment: Treatment, on_shift: TimeSet, free: TimeSet, start: Int) -> Bool {
  every minute in start..start + length_of(treatment.steps) {
    is_in(minute, on_shift.runs)
      and (is_in(minute, free.runs) or not is_hands_on(treatment.steps, minute - start))
  }
}

// Each test counts alone, so a treatment can't begin under one and end under another.
fn tested_starts(treatment: Treatment, tests: [SkinTest]) -> TimeSet {
  claim every start: Int {
    is_in(start, result.runs) == is_tested(tests, treatment, start)
  }

  kind = treatment.skin_test else return all_time()
  minutes = treatment.minutes()
  TimeSet.of(tests.filter(passed => passed.kind == kind).map(passed => {
    Run { start: passed.valid.start, end: passed.valid.end - minutes + 1 }
  }))
}

fn whole(treatment: Treatment) -> Run { Run { start: 0, end: treatment.minutes() } }

fn all_time() -> TimeSet {
  claim every minute: Int { is_in(minute, result.runs) == (0 <= minute < last_minute) }

  TimeSet.of([Run { start: 0, end: last_minute }])
}

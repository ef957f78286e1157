// Works out when each technician and bed is free, and when each treatment could start.

import ./gaps { FreeTime }
import ./request { Salon, SkinTest, Technician, Treatment, Visit }
import ./span { Span, last_minute }
import ./time_set { Run, TimeSet }
import ./timing { hands_on_runs }

pub data TechnicianTime {
  free: FreeTime,
  // For each treatment, when this technician could start it.
  starts: List<TimeSet>,
}

pub data BedTime {
  unreserved: TimeSet,
  // A bed can be sold only while somebody is on shift.
  free: FreeTime,
}

// The lists are in the order of the salon's, and of the visit's.
pub data Availability {
  technicians: List<TechnicianTime>,
  beds: List<BedTime>,
  // For each treatment, when it could start with some technician and a valid skin test.
  starts: List<TimeSet>,
}

pub fn Availability.new(salon: Salon, visit: Visit) -> Availability {
  var work = Map<Text, List<Span>>(), reservations = Map<Text, List<Span>>()
  for appointment in salon.appointments {
    reservations.get_or_insert(appointment.bed, []).push(appointment.time)
    for step in appointment.timeline { work.get_or_insert(step.technician, []).push(step.time) }
  }

  technicians = salon.technicians.map(technician => {
    technician_time(
      technician,
      work.get(technician.name) else [],
      visit.treatments,
      salon.useful_gap,
    )
  })

  open = TimeSet.of_spans(salon.technicians.flat_map(technician => technician.shifts))
  beds = salon.beds.map(name => {
    reserved = TimeSet.of_spans(reservations.get(name) else [])
    free = FreeTime { minutes: open.without(reserved), useful_gap: salon.useful_gap }
    BedTime { unreserved: all_time().without(reserved), free }
  })

  starts = List.filled_by(visit.treatments.size, i => {
    staffed = TimeSet.of(technicians.flat_map(technician => technician.starts[i].runs))
    staffed.intersection(tested_starts(visit.treatments[i], visit.skin_tests))
  })

  Availability { technicians, beds, starts }
}

// The latest that a client who arrives at `start` can stay on one bed, or none if all are taken.
pub fn Availability.bed_free_until(self, start: Int) -> Int? {
  @beds.filter_map(bed => bed.unreserved.run_at(start)?.end).max()
}

// The fewest minutes that a stay strands on a bed that's free for it, and that bed's position.
pub fn Availability.best_bed(self, stay: Run) -> (Int, Size)? {
  booking = TimeSet.of([stay])
  var choices = List<(Int, Size)>()
  for position, bed in @beds {
    if bed.unreserved.run_at(stay.start) is some(run) and stay.end <= run.end {
      choices.push((bed.free.stranded_by(booking), position))
    }
  }

  choices.min()
}

fn technician_time(
  technician: Technician,
  work: [Span],
  treatments: [Treatment],
  useful_gap: Int,
) -> TechnicianTime {
  on_shift = TimeSet.of_spans(technician.shifts)
  free = on_shift.without(TimeSet.of_spans(work))
  starts = treatments.map(treatment => {
    if not technician.skills.has(treatment.skill) { return TimeSet.of([]) }
    var fitting = on_shift.starts_that_fit(whole(treatment))
    for run in hands_on_runs(treatment) {
      fitting = fitting.intersection(free.starts_that_fit(run))
    }

    fitting
  })

  TechnicianTime { free: FreeTime { minutes: free, useful_gap }, starts }
}

// Each test counts alone, so a treatment can't begin under one and end under another.
fn tested_starts(treatment: Treatment, tests: [SkinTest]) -> TimeSet {
  kind = treatment.skin_test else return all_time()
  TimeSet.of(tests.filter(passed => passed.kind == kind).flat_map(passed => {
    TimeSet.of_spans([passed.valid]).starts_that_fit(whole(treatment)).runs
  }))
}

fn whole(treatment: Treatment) -> Run { Run { start: 0, end: treatment.minutes() } }

fn all_time() -> TimeSet { TimeSet.of([Run { start: 0, end: last_minute }]) }

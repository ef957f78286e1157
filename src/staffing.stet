// Chooses who does each treatment, once their times are fixed.

import ./availability { TechnicianTime }
import ./request { Price }
import ./time_set { Run, TimeSet }

// A treatment at its time and pace.
pub data Job { start: Int, pace: Size, hands_on: List<Run> }

pub data Staffing {
  // For each job, the position of its technician, once it has one.
  technicians: List<Size?>,
  stranded_minutes: Int,
  head_count: Int,
  price: Price,
}

// The staffing that strands the fewest minutes, then uses the fewest people, and then costs least.
// Somebody has to be able to do each job.
//
// What a technician is left with depends on all of their jobs together, since one may fill
// another's waits. So this goes through the technicians, and keeps the best staffing for each set
// of jobs.
pub fn best_staffing(technicians: [TechnicianTime], jobs: [Job]) -> Staffing {
  var best = Map<List<Bool>, Staffing>()
  keep_if_best(edit best, Staffing {
    technicians: jobs.map(_ => none),
    stranded_minutes: 0,
    head_count: 0,
    price: 0,
  })

  for position, technician in technicians {
    without_them = best.values()
    for share in shares_for(technician, jobs) {
      stranded = technician.free.stranded_by(TimeSet.of(share.flat_map(i => jobs[i].hands_on)))
      price = share.sum(i => technician.prices[i])
      for staffing in without_them {
        if share.any(i => staffing.technicians[i] is not none) { continue }
        keep_if_best(edit best, staffing.with_share(share, position, stranded, price))
      }
    }
  }

  best.get(jobs.map(_ => true)) else panic("somebody can do each job")
}

// Each set of one or more jobs that the technician could take.
fn shares_for(technician: TechnicianTime, jobs: [Job]) -> List<List<Size>> {
  var shares = List<List<Size>>()
  for i, job in jobs {
    if not technician.starts[i][job.pace].has(job.start) { continue }
    shares.append(shares.map(share => share + [i]))
    shares.push([i])
  }

  shares
}

fn Staffing.with_share(
  self,
  share: [Size],
  technician: Size,
  stranded: Int,
  price: Price,
) -> Staffing {
  var technicians = @technicians
  for i in share { technicians[i] = technician }
  Staffing {
    technicians,
    stranded_minutes: @stranded_minutes + stranded,
    head_count: @head_count + 1,
    price: @price + price,
  }
}

// Lower is better.
pub fn Staffing.cost(self) -> (Int, Int, Int) { (@stranded_minutes, @head_count, @price) }

fn keep_if_best(edit best: Map<List<Bool>, Staffing>, take staffing: Staffing) {
  staffed = staffing.technicians.map(technician => technician is not none)
  if best.get(staffed) is some(rival) and rival.cost() <= staffing.cost() { return }
  best[staffed] = staffing
}

// Chooses who does each treatment, once their times are fixed.

import ./availability { TechnicianTime }
import ./request { Price }
import ./time_set { Run, TimeSet }

// A treatment at its time and pace.
pub data Job { start: Int, pace: Size, hands_on: List<Run> }

// Lower is better, and each field only breaks a tie in those before it.
pub data Cost { stranded_minutes: Int = 0, head_count: Int = 0, price: Price = 0 }

pub Cost is Ordered

pub data Staffing {
  // For each job, the position of its technician, once it has one.
  technicians: List<Size?>,
  cost: Cost,
}

// The staffing that strands the fewest minutes, then uses the fewest people, and then costs least.
// Somebody has to be able to do each job.
//
// What a technician is left with depends on all of their jobs together, since one may fill
// another's waits. So this goes through the technicians, and keeps the best staffing for each set
// of jobs.
pub fn best_staffing(technicians: [TechnicianTime], jobs: [Job]) -> Staffing {
  var best = Map<List<Bool>, Staffing>()
  var staffed = jobs.map(_ => false)
  best[staffed] = Staffing { technicians: jobs.map(_ => none), cost: Cost {} }

  for position, technician in technicians {
    shares = shares_for(technician, jobs)
    if shares.is_empty() { continue }

    without_them = best.values()
    for share in shares {
      stranded = technician.free.stranded_by(TimeSet.of(share.flat_map(i => jobs[i].hands_on)))
      price = share.sum(i => technician.prices[i])
      for staffing in without_them {
        if share.any(i => staffing.technicians[i] is not none) { continue }

        // Most of these lose, so nothing is allocated until one wins.
        for i, chosen in staffing.technicians { staffed[i] = chosen is not none }
        for i in share { staffed[i] = true }
        cost = Cost {
          stranded_minutes: staffing.cost.stranded_minutes + stranded,
          head_count: staffing.cost.head_count + 1,
          price: staffing.cost.price + price,
        }

        if best.get(staffed) is some(rival) and rival.cost <= cost { continue }

        var chosen = staffing.technicians
        for i in share { chosen[i] = position }
        best[staffed] = Staffing { technicians: chosen, cost }
      }
    }
  }

  best.get(jobs.map(_ => true)) else panic("somebody can do each job")
}

// Each set of one or more jobs that the technician could take.
fn shares_for(technician: TechnicianTime, jobs: [Job]) -> List<List<Size>> {
  var shares = List<List<Size>>()
  for i, job in jobs {
    if not technician.starts[i][job.pace].has(job.start) { continue }
    shares.append(shares.map(share => share + [i]))
    shares.push([i])
  }

  shares
}

// Measures the time that a booking leaves too short to sell.

import ./time_set { Run, TimeSet }

// The time that a technician or a bed has left to sell.
pub data FreeTime { minutes: TimeSet, useful_gap: Int }

// How many more minutes are in unusable gaps once `booking` is taken out. It's negative if the
// booking uses up more such minutes than it makes.
pub fn FreeTime.stranded_by(self, booking: TimeSet) -> Int {
  touched = @minutes.runs_touched_by(booking)
  @stranded(touched.without(booking).runs) - @stranded(touched.runs)
}

fn FreeTime.stranded(self, gaps: [Run]) -> Int {
  gaps.sum(gap => if gap.end - gap.start < @useful_gap { gap.end - gap.start } else { 0 })
}

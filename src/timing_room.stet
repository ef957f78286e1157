// Rules out a stage in which a few of the pending treatments have no room beside one another.
// Otherwise the search would find that out again for each minute at which it could put the rest.

part of timing

fn Interleaver.each_pair_has_room(self, pending: [Pending]) -> Bool {
  proved require are_distinct(pending, @shapes.size)
  claim every plan: Plan {
    if @is_left_open(plan, pending) { result }
  }

  for j, b in pending {
    for a in pending[..j] {
      if not @pair_has_room(a, b) { return false }
    }
  }

  true
}

// Whether the two have starts, at some paces, at which they don't clash.
fn Interleaver.pair_has_room(self, a: Pending, b: Pending) -> Bool {
  claim every plan: Plan {
    if @pair_fits(plan, a, b) { result }
  }

  for a_pace, a_starts in a.starts {
    invariant every plan: Plan {
      if @pair_fits(plan, a, b) { a_pace <= plan.paces[a.index] }
    }

    for b_pace, b_starts in b.starts {
      invariant every plan: Plan {
        if @pair_fits(plan, a, b) and plan.paces[a.index] == a_pace {
          b_pace <= plan.paces[b.index]
        }
      }

      bad_delays = @shapes[a.index][a_pace].bad_delays[b.index][b_pace]
      if can_avoid(bad_delays, a_starts, b_starts) { return true }
    }
  }

  false
}

// Whether some start of `first` and some start of `second` have a delay that isn't a bad one.
fn can_avoid(bad_delays: TimeSet, first: TimeSet, second: TimeSet) -> Bool {
  claim every a: Int {
    every b: Int {
      if is_in(a, first.runs) and is_in(b, second.runs) and not is_in(b - a, bad_delays.runs) {
        result
      }
    }
  }

  for a_run in first.runs {
    for b_run in second.runs {
      // These two runs allow each delay from the shortest to the longest.
      shortest = b_run.start - (a_run.end - 1)
      longest = b_run.end - 1 - a_run.start
      bad = bad_delays.run_at(shortest) else return true
      if bad.end <= longest { return true }
    }
  }

  false
}

fn Interleaver.each_trio_has_room(self, pending: [Pending]) -> Bool {
  proved require are_distinct(pending, @shapes.size)
  claim every plan: Plan {
    if @is_left_open(plan, pending) { result }
  }

  for k, c in pending {
    for j, b in pending[..k] {
      for a in pending[..j] {
        if not @trio_has_room(a, b, c) { return false }
      }
    }
  }

  true
}

// If three treatments have room, they can move earlier together until one is at the start of a run.
fn Interleaver.trio_has_room(self, a: Pending, b: Pending, c: Pending) -> Bool {
  claim every plan: Plan {
    if @trio_fits(plan, a, b, c) { result }
  }

  is_anchored = @can_anchor(a, b, c) or @can_anchor(b, a, c) or @can_anchor(c, a, b)
  prove every plan: Plan {
    if @trio_fits(plan, a, b, c) { is_anchored }
  } by {
    spec minutes = min(a.slack(plan), min(b.slack(plan), c.slack(plan)))
    spec moved = moved_earlier(plan, minutes)
    stays_good_when_moved(@visit, plan, minutes)
    prove @trio_fits(moved, a, b, c)
    prove @is_anchored(moved, a, b, c)
      or @is_anchored(moved, b, a, c)
      or @is_anchored(moved, c, a, b)
  }

  is_anchored
}

// Whether `a` and `b` have room while `anchor` is at the start of one of its runs.
fn Interleaver.can_anchor(self, anchor: Pending, a: Pending, b: Pending) -> Bool {
  claim every plan: Plan {
    if @is_anchored(plan, anchor, a, b) { result }
  }

  for pace, starts in anchor.starts {
    invariant every plan: Plan {
      if @is_anchored(plan, anchor, a, b) { pace <= plan.paces[anchor.index] }
    }

    shape = @shapes[anchor.index][pace]
    for done, run in starts.runs {
      invariant every plan: Plan {
        if @is_anchored(plan, anchor, a, b) and plan.paces[anchor.index] == pace {
          every i in 0..done { starts.runs[i].start != plan.starts[anchor.index] }
        }
      }

      if @pair_has_room(a.beside(shape, run.start), b.beside(shape, run.start)) { return true }
    }
  }

  false
}

// Just the starts, before or after this one, that don't clash with a treatment that starts then.
fn Pending.beside(self, shape: Shape, start: Int) -> Pending {
  claim result.index == @index and result.starts.size == @starts.size
  claim every pace, starts in result.starts {
    every minute: Int {
      is_in(minute, starts.runs)
        == (is_in(minute, @starts[pace].runs)
          and not is_in(minute - start, shape.bad_delays[@index][pace].runs))
    }
  }

  starts = List.filled_by(@starts.size, pace => {
    @starts[pace].without(shape.bad_delays[@index][pace], shift: start)
  })

  Pending { index: @index, starts }
}

spec fn Interleaver.pair_fits(self, plan: Plan, a: Pending, b: Pending) -> Bool {
  a.index != b.index and @is_left_open(plan, [a, b])
}

spec fn Interleaver.trio_fits(self, plan: Plan, a: Pending, b: Pending, c: Pending) -> Bool {
  @pair_fits(plan, a, b) and @pair_fits(plan, a, c) and @pair_fits(plan, b, c)
}

spec fn Interleaver.is_anchored(self, plan: Plan, anchor: Pending, a: Pending, b: Pending) -> Bool {
  @trio_fits(plan, anchor, a, b) and any run in anchor.starts[plan.paces[anchor.index]].runs {
    run.start == plan.starts[anchor.index]
  }
}

// How far the treatment's start in the plan is from the start of its run.
spec fn Pending.slack(self, plan: Plan) -> Int {
  require starts_among(plan, @index, @starts)

  minutes_into_run(plan.starts[@index], @starts[plan.paces[@index]].runs)
}

spec fn minutes_into_run(minute: Int, runs: [Run]) -> Int {
  claim if is_in(minute, runs) {
    any run in runs {
      run.start == minute - result and run.start <= minute < run.end
    }
  }

  run = runs.first_where(run => run.start <= minute < run.end) else return 0
  minute - run.start
}

spec fn moved_earlier(plan: Plan, minutes: Int) -> Plan {
  starts = plan.starts.map(start => start - minutes)
  Plan { ..plan, starts, start: plan.start - minutes, end: plan.end - minutes }
}

proof fn stays_good_when_moved(visit: PacedVisit, plan: Plan, minutes: Int) {
  require is_good_plan(visit, plan)
  claim is_good_plan(visit, moved_earlier(plan, minutes))
}

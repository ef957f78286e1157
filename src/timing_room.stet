// Rules out a stage in which a few of the pending treatments have no room beside one another.
// Otherwise the search would find that out again for each minute at which it could put the rest.

part of timing

fn Interleaver.each_pair_has_room(self, pending: [Pending]) -> Bool {
  for j, b in pending {
    for a in pending[..j] {
      if not @pair_has_room(a, b) { return false }
    }
  }

  true
}

// Whether the two have starts, at some paces, at which they don't clash.
fn Interleaver.pair_has_room(self, a: Pending, b: Pending) -> Bool {
  for a_pace, a_starts in a.starts {
    for b_pace, b_starts in b.starts {
      bad_delays = @shapes[a.index][a_pace].bad_delays[b.index][b_pace]
      for a_run in a_starts.runs {
        for b_run in b_starts.runs {
          // These two runs allow each delay from the shortest to the longest.
          shortest = b_run.start - (a_run.end - 1)
          longest = b_run.end - 1 - a_run.start
          bad = bad_delays.run_at(shortest) else return true
          if bad.end <= longest { return true }
        }
      }
    }
  }

  false
}

// If three treatments have room, they can move earlier together until one is at the start of a run.
fn Interleaver.each_trio_has_room(self, pending: [Pending]) -> Bool {
  for k, c in pending {
    for j, b in pending[..k] {
      for a in pending[..j] {
        if not (@can_anchor(a, b, c) or @can_anchor(b, a, c) or @can_anchor(c, a, b)) {
          return false
        }
      }
    }
  }

  true
}

// Whether `a` and `b` have room while `anchor` is at the start of one of its runs.
fn Interleaver.can_anchor(self, anchor: Pending, a: Pending, b: Pending) -> Bool {
  for pace, starts in anchor.starts {
    shape = @shapes[anchor.index][pace]
    for run in starts.runs {
      if @pair_has_room(a.beside(shape, run.start), b.beside(shape, run.start)) { return true }
    }
  }

  false
}

// Just the starts, before or after this one, that don't clash with a treatment that starts then.
fn Pending.beside(self, shape: Shape, start: Int) -> Pending {
  starts = List.filled_by(@starts.size, pace => {
    @starts[pace].without(shape.bad_delays[@index][pace], shift: start)
  })

  Pending { index: @index, starts }
}

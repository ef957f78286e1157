// Lists the timings that tie for shortest, so that the search can choose among them by their staff.

part of timing

// The allowed timings from `start` that are worth comparing, given that none is shorter than
// `shortest`. For two treatments, that's all those that are as short. More than two can have
// thousands, so it's just those in which each treatment starts when it does in `shortest`.
pub fn Interleaver.ties(
  self,
  allowed: [List<TimeSet>],
  start: Int,
  shortest: Timing,
) -> List<Timing> {
  claim every timing in result { timing.minutes == shortest.minutes }

  minutes = shortest.minutes
  ties = if @shapes.size == 2 {
    @pairs_within(allowed, start, minutes)
  } else {
    @at_every_pace(allowed, start, shortest)
  }

  ties.map(placements => Timing { placements, minutes })
}

// Each way to place two treatments, one of them at `start`, so that they take at most `minutes`.
fn Interleaver.pairs_within(
  self,
  allowed: [List<TimeSet>],
  start: Int,
  minutes: Int,
) -> List<List<Placement>> {
  var pairs = List<List<Placement>>()
  for (first, second) in [(0, 1), (1, 0)] {
    for first_pace, earlier in @shapes[first] {
      if earlier.minutes > minutes or not allowed[first][first_pace].has(start) { continue }

      lead = Placement { offset: 0, pace: first_pace }
      for pace, later in @shapes[second] {
        latest = start + min(minutes - later.minutes, earlier.minutes + @max_pause)
        in_time = allowed[second][pace].between(start, latest + 1)
        for run in in_time.without(earlier.bad_delays[second][pace], shift: start).runs {
          for offset in run.start - start..run.end - start {
            next = Placement { offset, pace }
            pairs.push(if first == 0 { [lead, next] } else { [next, lead] })
          }
        }
      }
    }
  }

  pairs
}

// Each choice of paces that keeps the timing's starts, and takes no longer.
fn Interleaver.at_every_pace(
  self,
  allowed: [List<TimeSet>],
  start: Int,
  timing: Timing,
) -> List<List<Placement>> {
  var choices: List<List<Placement>> = [[]]
  for index, shapes in @shapes {
    offset = timing.placements[index].offset
    var longer = List<List<Placement>>()
    for pace, shape in shapes {
      is_in_time = offset + shape.minutes <= timing.minutes
      if not (is_in_time and allowed[index][pace].has(start + offset)) { continue }

      next = Placement { offset, pace }
      for placed in choices {
        if @can_join(placed, next) { longer.push(placed + [next]) }
      }
    }

    choices = longer
  }

  choices.filter(placements => @has_short_pauses(placements))
}

// Whether the treatment that's listed after those in `placed` can go at `next` without a clash.
fn Interleaver.can_join(self, placed: [Placement], next: Placement) -> Bool {
  index = placed.size
  every i, other in placed {
    not @shapes[i][other.pace].bad_delays[index][next.pace].has(next.offset - other.offset)
  }
}

// A quicker pace can leave the client lying idle before the next treatment.
fn Interleaver.has_short_pauses(self, placements: [Placement]) -> Bool {
  placements.all(next => {
    next.offset == 0 or any i, earlier in placements {
      0 < next.offset - earlier.offset <= @shapes[i][earlier.pace].minutes + @max_pause
    }
  })
}

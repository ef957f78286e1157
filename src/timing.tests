import ./samples { brow_tint, lash_lift, quick, span, visit_for }

fn all_day() -> TimeSet { TimeSet.of_spans([span(0, 1440)]) }

fn shortest_for(treatments: List<Treatment>, deadline: Int = 1440) -> Timing? {
  Interleaver.new(visit_for(treatments)).shortest(treatments.map(_ => all_day()), 600, deadline)
}

test "a brow tint fits inside a lash lift's waits" {
  expect shortest_for([lash_lift(), brow_tint()]) == Timing { offsets: [0, 15], minutes: 45 }
  expect shortest_for([brow_tint(), lash_lift()]) == Timing { offsets: [15, 0], minutes: 45 }
}

test "a step that's a minute too long for a wait doesn't stretch it" {
  expect shortest_for([lash_lift(), quick("wax", 10)]) == Timing { offsets: [0, 15], minutes: 45 }
  expect shortest_for([lash_lift(), quick("wax", 11)]) == Timing { offsets: [0, 45], minutes: 56 }
}

test "treatments on one area don't overlap" {
  expect shortest_for([lash_lift(), quick("comb", 5, "lashes")])?.minutes == 50
}

test "a treatment waits for the one that it comes after" {
  tint = Treatment { ..brow_tint(), after: ["lash lift"] }
  expect shortest_for([tint, lash_lift()]) == Timing { offsets: [45, 0], minutes: 65 }
}

test "a visit ends by its deadline" {
  expect shortest_for([lash_lift(), brow_tint()], 645) is not none
  expect shortest_for([lash_lift(), brow_tint()], 644) is none
}

test "the client pauses only as long as they allow" {
  allowed = [all_day(), TimeSet.of_spans([span(650, 1440)])]
  visit = visit_for([lash_lift(), brow_tint()])
  expect Interleaver.new(Visit { ..visit, max_pause: 4 }).shortest(allowed, 600, 1440) is none
  expect Interleaver.new(Visit { ..visit, max_pause: 5 }).shortest(allowed, 600, 1440)
    == Timing { offsets: [0, 50], minutes: 70 }
}

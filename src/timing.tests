import ./samples { brow_tint, lash_lift, quick, span }

fn all_day() -> TimeSet { TimeSet.of_spans([span(0, 1440)]) }

fn from(start: Int) -> TimeSet { TimeSet.of_spans([span(start, 1440)]) }

fn timing(offsets: [Int], minutes: Int) -> Timing {
  Timing { placements: offsets.map(offset => Placement { offset }), minutes }
}

fn interleaver_for(paces: List<List<Treatment>>, max_pause: Int = 0) -> Interleaver {
  Interleaver.new(PacedVisit { paces, max_pause })
}

fn shortest_for(treatments: List<Treatment>, deadline: Int = 1440) -> Timing? {
  allowed: List<List<TimeSet>> = treatments.map(_ => [all_day()])
  interleaver_for(treatments.map(treatment => [treatment])).shortest(allowed, 600, deadline)
}

test "a brow tint fits inside a lash lift's waits" {
  expect shortest_for([lash_lift(), brow_tint()]) == timing([0, 15], minutes: 45)
  expect shortest_for([brow_tint(), lash_lift()]) == timing([15, 0], minutes: 45)
}

test "a step that's a minute too long for a wait doesn't stretch it" {
  expect shortest_for([lash_lift(), quick("wax", 10)]) == timing([0, 15], minutes: 45)
  expect shortest_for([lash_lift(), quick("wax", 11)]) == timing([0, 45], minutes: 56)
}

test "treatments on one area don't overlap" {
  expect shortest_for([lash_lift(), quick("comb", 5, "lashes")])?.minutes == 50
}

test "a treatment waits for the one that it comes after" {
  tint = Treatment { ..brow_tint(), after: ["lash lift"] }
  expect shortest_for([tint, lash_lift()]) == timing([45, 0], minutes: 65)
}

test "a visit ends by its deadline" {
  expect shortest_for([lash_lift(), brow_tint()], 645) is not none
  expect shortest_for([lash_lift(), brow_tint()], 644) is none
}

test "the client pauses only as long as they allow" {
  allowed: List<List<TimeSet>> = [[all_day()], [from(650)]]
  paces: List<List<Treatment>> = [[lash_lift()], [brow_tint()]]
  expect interleaver_for(paces, max_pause: 4).shortest(allowed, 600, 1440) is none
  expect interleaver_for(paces, max_pause: 5).shortest(allowed, 600, 1440)
    == timing([0, 50], minutes: 70)
}

// The paces of each timing from 10:00 that's worth comparing.
fn paces_of_ties(interleaver: Interleaver, allowed: [List<TimeSet>]) -> List<List<Size>> {
  shortest = interleaver.shortest(allowed, 600, 1440) else return []
  interleaver.ties(allowed, 600, shortest).map(tie => tie.placements.map(each => each.pace))
}

test "a slower pace is chosen if a quick one would leave the client lying idle" {
  count = each(2, 3)
  paces: List<List<Treatment>> = [
    [quick("wax", 10), quick("wax", 15)],
    [quick("comb", 5)],
    [quick("oil", 5)],
  ]
  allowed: List<List<TimeSet>> = [[all_day(), all_day()], [from(615)], [from(615)]]
  expect paces_of_ties(interleaver_for(paces[..count], 4), allowed[..count]).map(each => each[0])
    == [1]
  expect paces_of_ties(interleaver_for(paces[..count], 5), allowed[..count]).map(each => each[0])
    == [0, 1]
}

test "each pace that fits in the same wait is a choice" {
  waxes: List<Treatment> = [quick("wax", 8), quick("wax", 11), quick("wax", 10)]
  interleaver = interleaver_for([[lash_lift()], waxes, [quick("oil", 10)]])
  allowed: List<List<TimeSet>> = [[all_day()], waxes.map(_ => all_day()), [all_day()]]
  expect paces_of_ties(interleaver, allowed) == [[0, 0, 0], [0, 2, 0]]
}

// The treatment at this position, with one pace, may start from `first` through `last`.
fn pending(index: Size, first: Int, last: Int) -> Pending {
  Pending { index, starts: [TimeSet.of_spans([span(first, last + 1)])] }
}

test "a pair has room only if one can get out of the other's way" {
  interleaver = interleaver_for([[quick("wax", 10)], [quick("oil", 5)]])
  wax = pending(0, 600, 600)
  expect not interleaver.pair_has_room(wax, pending(1, 596, 609))
  expect interleaver.pair_has_room(wax, each(pending(1, 595, 609), pending(1, 596, 610)))
}

test "a pair has no room in the wrong order" {
  oil = Treatment { ..quick("oil", 5), after: ["wax"] }
  interleaver = interleaver_for([[quick("wax", 10)], [oil]])
  last = each(609, 610)
  expect interleaver.pair_has_room(pending(0, 600, 700), pending(1, 0, last)) == (last == 610)
  expect interleaver.pair_has_room(pending(1, 0, last), pending(0, 600, 700)) == (last == 610)
}

test "a client can wait for a late treatment only as long as those before it could last" {
  is_oil_last = each(false, true)
  oil = Treatment { ..quick("oil", 5), after: if is_oil_last { ["comb"] } else { [] } }
  interleaver = interleaver_for([[quick("wax", 10)], [oil], [quick("comb", 5)]], max_pause: 3)
  start = each(600..630)
  comb = pending(2, start, 700)
  stage = Stage {
    pending: [pending(0, 600, 700), pending(1, 600, 800), comb],
    latest_start: 600,
    end: 597,
  }

  expect interleaver.can_wait_for(stage, comb) == (start <= if is_oil_last { 613 } else { 621 })
}

test "a visit reaches past a break only if the pause covers it" {
  paces: List<List<Treatment>> = [[quick("wax", 10)], [quick("oil", 5)]]
  treatments: List<Pending> = [pending(0, 600, 650), pending(1, 690, 700)]
  expect interleaver_for(paces, max_pause: 29).end_of_reach(treatments, 600) == 660
  expect interleaver_for(paces, max_pause: 30).end_of_reach(treatments, 600) == 705
}

test "three treatments may have no room, though each two of them have" {
  interleaver = interleaver_for(List.filled(3, [quick("wax", 10)]))
  last = each(619, 620)
  earliest = each(0..3)
  trio = List.filled_by(3, i => pending(i, if i == earliest { 600 } else { 601 }, last))
  expect interleaver.each_pair_has_room(trio)
  expect interleaver.each_trio_has_room(trio) == (last == 620)
}

test "a treatment joins another only in their order, whichever is listed first" {
  wax = quick("wax", 10)
  oil = Treatment { ..quick("oil", 5), after: ["wax"] }
  delay = each(-20..=20)
  waxing = Placement { offset: 20 }
  oiling = Placement { offset: 20 + delay }
  expect interleaver_for([[wax], [oil]]).can_join([waxing], oiling) == (delay >= 10)
  expect interleaver_for([[oil], [wax]]).can_join([oiling], waxing) == (delay >= 10)
}

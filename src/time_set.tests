type Small = Int where -10 <= it <= 10

fn set_of(pairs: [(Small, Small)]) -> TimeSet {
  TimeSet.of(pairs.map(((start, end)) => Run { start, end }))
}

fn is_listed(pairs: [(Small, Small)], minute: Int) -> Bool {
  pairs.any(((start, end)) => start <= minute < end)
}

fn expect_minutes(set: TimeSet, is_member: fn(Int) -> Bool) {
  for minute in -40..40 { expect set.has(minute) == is_member(minute) }
  for i, run in set.runs {
    expect run.start < run.end and (i == 0 or set.runs[i - 1].end < run.start)
  }
}

test "a set has the minutes of its runs" (pairs: List<(Small, Small)>) {
  expect_minutes(set_of(pairs), minute => is_listed(pairs, minute))
}

test "a part of a set" (pairs: List<(Small, Small)>, start: Small, end: Small) {
  part = set_of(pairs).between(start, end)
  expect_minutes(part, minute => is_listed(pairs, minute) and start <= minute < end)
}

test "two sets combine" (a: List<(Small, Small)>, b: List<(Small, Small)>, shift: Small) {
  expect_minutes(
    set_of(a).intersection(set_of(b)),
    minute => is_listed(a, minute) and is_listed(b, minute),
  )
  rest = set_of(a).without(set_of(b), shift)
  expect_minutes(rest, minute => is_listed(a, minute) and not is_listed(b, minute - shift))
}

test "a part of a set, without another" (
  a: List<(Small, Small)>,
  b: List<(Small, Small)>,
  start: Small,
  end: Small,
) {
  rest = set_of(a).without(set_of(b), shift: 3, bounds: Run { start, end })
  expect_minutes(
    rest,
    minute => is_listed(a, minute) and start <= minute < end and not is_listed(b, minute - 3),
  )
}

test "the starts that fit a part" (pairs: List<(Small, Small)>, offset: Small) {
  part = Run { start: offset, end: offset + each(1, 2, 5) }
  expect_minutes(set_of(pairs).starts_that_fit(part), start => {
    every minute in part.start..part.end { is_listed(pairs, start + minute) }
  })
}

test "the runs that another set touches" (a: List<(Small, Small)>, b: List<(Small, Small)>) {
  expect set_of(a).runs_touched_by(set_of(b)).runs == set_of(a).runs.filter(run => {
    any minute in run.start..run.end { is_listed(b, minute) }
  })
}

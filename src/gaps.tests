import ./samples { span }

fn stranded(start: Int, end: Int) -> Int {
  free = FreeTime { minutes: TimeSet.of_spans([span(0, 60), span(70, 80)]), useful_gap: 20 }
  free.stranded_by(TimeSet.of_spans([span(start, end)]))
}

test "a gap is unusable only if it's shorter than a useful one" {
  expect stranded(0, 60) == 0 and stranded(20, 40) == 0
  expect stranded(19, 40) == 19 and stranded(5, 50) == 15
}

test "using an unusable gap counts in a booking's favor" {
  expect stranded(70, 80) == -10 and stranded(72, 76) == -4
}

import ./samples { span }
import ./span as spans { last_minute }

fn search_for(max_offers: Int, spacing: Int) -> Search {
  Search { window: span(0, 1440), start_every: 5, max_offers, spacing }
}

fn kept(starts: [Int], max_offers: Int, spacing: Int) -> List<Int> {
  search = Search { ..search_for(max_offers, spacing), start_every: 1 }
  spread_out(starts, search).map(position => starts[position])
}

test "exactly the spacing apart is far enough, before or after" {
  expect kept([100, 159, 41, 160, 40], max_offers: 3, spacing: 60) == [100, 160, 40]
}

test "a start that was passed over keeps no other away" {
  expect kept([0, 50, 100], max_offers: 2, spacing: 60) == [0, 100]
}

test "with no spacing, the best are kept" {
  expect kept([10, 0, 5], max_offers: 2, spacing: 0) == [10, 0]
}

test "the best that were passed over fill a short list, in their usual places" {
  expect kept([10, 5, 0, 70, 75], max_offers: 3, spacing: 60) == [10, 5, 70]
  expect kept([10, 5, 0, 70, 75], max_offers: 9, spacing: 60) == [10, 5, 0, 70, 75]
  expect kept([], max_offers: 3, spacing: 60) == []
}

test "the shortlist grows only if the spacing can pass over a start" {
  expect shortlist_size(search_for(3, spacing: each(0, 1, 5))) == 3
  expect shortlist_size(search_for(3, spacing: 6)) == 7
  expect shortlist_size(search_for(1, spacing: last_minute)) == 1
  expect shortlist_size(search_for(Int.max_value(), spacing: last_minute)) > Int.max_value()
}

// Chooses which times to offer, so that they're spread out.

import ./promises { are_too_near }
import ./request { Search }
import ./span { Minutes }

// How many of the best times can matter. Each offer before the last accounts for its own start, and
// at most for those that are too near it on either side.
pub fn shortlist_size(search: Search) -> i128 {
  claim result >= search.max_offers

  each_side = max(search.spacing - 1, 0) / search.start_every
  i128(search.max_offers - 1) * (2 * each_side + 1) + 1
}

// Takes the offers' starts, best first, and returns the positions of those to keep, in order.
pub fn spread_out(starts: [Int], search: Search) -> List<Size> {
  proved require are_start_times(search, starts)
  claim result.size == min(starts.size, search.max_offers)
  claim every j, later in result {
    later < starts.size and every i in 0..j { result[i] < later }
  }

  claim if starts.size <= search.max_offers {
    every i, position in result { position == i }
  }

  // The best comes first, whatever the spacing.
  claim starts.is_empty() or result.first() == 0

  // Two are too near only if the shortlist had room for every time, and each is near one that's
  // kept.
  claim every j, later in result {
    every i in 0..j { not are_too_near(search, starts[result[i]], starts[later]) }
  }
    or (starts.size < shortlist_size(search) and every start in starts {
      any position in result { are_too_near(search, starts[position], start) }
    })

  is_chosen = choose_apart(starts, search)
  proof shortlist_is_enough(search, starts, is_chosen)

  // No time may be missed while the list has room, so the best that were passed over fill it.
  var spare = search.max_offers - is_chosen.count(chosen => chosen)
  var kept = List<Size>()
  for position, chosen in is_chosen {
    invariant spare >= 0
      and kept.size + spare + is_chosen[position..].count(later => later) == search.max_offers
    invariant kept.size == position or (spare == 0 and starts.size > search.max_offers)
    invariant every j, later in kept {
      j <= later <= j + position - kept.size and every i in 0..j { kept[i] < later }
    }

    invariant every i in 0..position { not is_chosen[i] or kept.has(i) }
    invariant if is_chosen.count(each => each) == search.max_offers {
      spare == 0 and every i in kept { is_chosen[i] }
    }

    if chosen {
      kept.push(position)
    } else if spare > 0 {
      kept.push(position)
      spare -= 1
    }
  }

  kept
}

// Chooses each start that's far enough from those already chosen, until the list is full.
fn choose_apart(starts: [Int], search: Search) -> List<Bool> {
  claim result.size == starts.size and result.count(chosen => chosen) <= search.max_offers
  claim is_chosen_in_turn(search, starts, result)

  var is_chosen = List<Bool>(), places = Int(search.max_offers)
  var taken = SpacedStarts { spacing: search.spacing }
  for done, start in starts {
    invariant 0 <= places == search.max_offers - is_chosen.count(earlier => earlier)
    invariant is_chosen.size == done and is_chosen_in_turn(search, starts, is_chosen)
    invariant every minute: Int {
      taken.rules_out(minute)
        == any i in 0..done { is_chosen[i] and are_too_near(search, starts[i], minute) }
    }

    chosen = places > 0 and taken.add(start)
    if chosen { places -= 1 }
    is_chosen.push(chosen)
  }

  is_chosen
}

spec fn is_chosen_in_turn(search: Search, starts: [Int], is_chosen: [Bool]) -> Bool {
  is_chosen.size <= starts.size and every j, chosen in is_chosen {
    chosen
      == (is_chosen[..j].count(earlier => earlier) < search.max_offers and every i in 0..j {
        not (is_chosen[i] and are_too_near(search, starts[i], starts[j]))
      })
  }
}

// Time is cut into periods as long as the spacing. Each can hold only one start, so a new one is
// compared with three at most, however long the list is.
type SpacedStarts { spacing: Minutes, by_period: Map<Int, Int> = Map() }
  claim every period, start in @by_period { @spacing > 0 and start.floor_div(@spacing) == period }

spec fn SpacedStarts.rules_out(self, minute: Int) -> Bool {
  any _, start in @by_period { start - @spacing < minute < start + @spacing }
}

// Returns false, and adds nothing, if the start is too near another.
fn SpacedStarts.add(edit self, start: Int) -> Bool {
  claim @spacing == old @spacing
  claim result == not (old self).rules_out(start)
  claim every minute: Int {
    @rules_out(minute)
      == ((old self).rules_out(minute) or (result and start - @spacing < minute < start + @spacing))
  }

  if @spacing == 0 { return true }

  period = start.floor_div(@spacing)
  for nearby in period - 1..=period + 1 {
    if @by_period.get(nearby) is some(other) and (start - other).abs() < @spacing { return false }
  }

  @by_period[period] = start
  true
}

pub spec fn is_on_interval(search: Search, start: Int) -> Bool {
  (start - search.window.start) % search.start_every == 0
}

spec fn are_start_times(search: Search, starts: [Int]) -> Bool {
  starts.all_distinct(start => start) and every start in starts { is_on_interval(search, start) }
}

// A full shortlist has enough starts that are far apart, so no time beyond it could be chosen.
proof fn shortlist_is_enough(search: Search, starts: [Int], is_chosen: [Bool]) {
  require are_start_times(search, starts)
  require is_chosen.size == starts.size, is_chosen_in_turn(search, starts, is_chosen)
  claim if search.spacing > 0 and is_chosen.count(chosen => chosen) < search.max_offers {
    starts.size < shortlist_size(search) and are_covered(search, starts, starts, is_chosen)
  }

  if search.spacing > 0 and is_chosen.count(chosen => chosen) < search.max_offers {
    few_are_covered(search, starts, starts, is_chosen)
  }
}

// Each of `times` is too near a chosen start.
spec fn are_covered(search: Search, times: [Int], starts: [Int], is_chosen: [Bool]) -> Bool {
  is_chosen.size <= starts.size and every time in times {
    any i, chosen in is_chosen { chosen and are_too_near(search, starts[i], time) }
  }
}

spec fn most_near_one(search: Search) -> Int { 2 * ((search.spacing - 1) / search.start_every) + 1 }

proof fn few_are_covered(search: Search, times: [Int], starts: [Int], is_chosen: [Bool]) {
  require search.spacing > 0, are_start_times(search, times)
  require are_start_times(search, starts), are_covered(search, times, starts, is_chosen)
  claim times.size <= is_chosen.count(chosen => chosen) * most_near_one(search)

  if is_chosen.is_empty() { return }
  last = is_chosen.size - 1
  if is_chosen[last] {
    near = times.filter(time => are_too_near(search, starts[last], time))
    far = times.filter(time => not are_too_near(search, starts[last], time))
    few_are_near(search, near, starts[last])
    few_are_covered(search, far, starts, is_chosen[..last])
  } else {
    few_are_covered(search, times, starts, is_chosen[..last])
  }
}

proof fn few_are_near(search: Search, times: [Int], start: Int) {
  require search.spacing > 0, are_start_times(search, times), is_on_interval(search, start)
  require every time in times { are_too_near(search, start, time) }
  claim times.size <= most_near_one(search)

  each_side = (search.spacing - 1) / search.start_every
  pigeonhole_in_range(times, time => (time - start) / search.start_every, -each_side, each_side + 1)
}

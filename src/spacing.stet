// Chooses which times to offer, so that they're spread out.

import ./request { Search }
import ./span { Minutes }

// How many of the best times can matter. Each offer before the last accounts for its own start, and
// at most for those that are too near it on either side.
pub fn shortlist_size(search: Search) -> i128 {
  claim result >= search.max_offers

  each_side = max(search.spacing - 1, 0) / search.start_every
  i128(search.max_offers - 1) * (2 * each_side + 1) + 1
}

// Takes the offers' starts, best first, and returns the positions of those to keep, in order.
pub fn spread_out(starts: [Int], search: Search) -> List<Size> {
  claim result.size == min(starts.size, search.max_offers)
  claim every j, later in result {
    later < starts.size and every i in 0..j { result[i] < later }
  }

  claim if starts.size <= search.max_offers {
    every i, position in result { position == i }
  }

  is_chosen = choose_apart(starts, search)

  // No time may be missed while the list has room, so the best that were passed over fill it.
  var spare = search.max_offers - is_chosen.count(chosen => chosen)
  var kept = List<Size>()
  for position, chosen in is_chosen {
    invariant spare >= 0
      and kept.size + spare + is_chosen[position..].count(later => later) == search.max_offers
    invariant kept.size == position or (spare == 0 and starts.size > search.max_offers)
    invariant every j, later in kept {
      j <= later <= j + position - kept.size and every i in 0..j { kept[i] < later }
    }

    if chosen {
      kept.push(position)
    } else if spare > 0 {
      kept.push(position)
      spare -= 1
    }
  }

  kept
}

// Chooses each start that's far enough from those already chosen, until the list is full.
fn choose_apart(starts: [Int], search: Search) -> List<Bool> {
  claim result.size == starts.size and result.count(chosen => chosen) <= search.max_offers

  var is_chosen = List<Bool>(), places = Int(search.max_offers)
  var taken = SpacedStarts { spacing: search.spacing }
  for start in starts {
    invariant 0 <= places == search.max_offers - is_chosen.count(earlier => earlier)

    chosen = places > 0 and taken.add(start)
    if chosen { places -= 1 }
    is_chosen.push(chosen)
  }

  is_chosen
}

// Time is cut into periods as long as the spacing. Each can hold only one start, so a new one is
// compared with three at most, however long the list is.
type SpacedStarts { spacing: Minutes, by_period: Map<Int, Int> = Map() }

// Returns false, and adds nothing, if the start is too near another.
fn SpacedStarts.add(edit self, start: Int) -> Bool {
  if @spacing == 0 { return true }

  period = start.floor_div(@spacing)
  for nearby in period - 1..=period + 1 {
    if @by_period.get(nearby) is some(other) and (start - other).abs() < @spacing { return false }
  }

  @by_period[period] = start
  true
}

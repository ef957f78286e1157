// When a search sends a client for a skin test, and when it says that there's no room.

part of promises

// Each kind of skin test that the visit needs is valid at some time in the window.
pub spec fn has_tests_in(window: Span, visit: Visit) -> Bool {
  every treatment in visit.treatments {
    if treatment.skin_test is some(kind) {
      any passed in visit.skin_tests {
        passed.kind == kind and share_a_minute(passed.valid, window)
      }
    }
  }
}

// Each kind of skin test that the visit needs is valid for all of the window.
pub spec fn has_tests_throughout(window: Span, visit: Visit) -> Bool {
  every treatment in visit.treatments {
    if treatment.skin_test is some(kind) { one_test_covers(window, visit, kind) }
  }
}

// The list has each kind that the visit needs and no one test covers, once, and nothing else.
pub spec fn are_uncovered_kinds(kinds: [Text], window: Span, visit: Visit) -> Bool {
  has_no_repeats(kinds) and every kind: Text {
    kinds.has(kind)
      == (any treatment in visit.treatments { treatment.skin_test == kind }
        and not one_test_covers(window, visit, kind))
  }
}

pub spec fn one_test_covers(window: Span, visit: Visit, kind: Text) -> Bool {
  any passed in visit.skin_tests { passed.kind == kind and is_inside(window, passed.valid) }
}

// The visit doesn't fit, whatever skin tests the client might take.
pub spec fn has_no_room(salon: Salon, visit: Visit, search: Search) -> Bool {
  every retested: Visit {
    if differs_only_in_tests(retested, visit) { not fits(salon, retested, search) }
  }
}

pub spec fn differs_only_in_tests(a: Visit, b: Visit) -> Bool {
  a.treatments == b.treatments
    and a.max_pause == b.max_pause
    and a.one_technician == b.one_technician
}

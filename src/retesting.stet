// Works out which new skin tests would let a client come at any time in a window.

import ./promises {
  are_uncovered_kinds, differs_only_in_tests, fits, has_no_room, has_tests_throughout,
}
import ./request { Salon, Search, SkinTest, Visit }
import ./span { Span }

// The kinds that the visit needs and no one test covers, in the order of its treatments.
pub fn uncovered_kinds(visit: Visit, window: Span) -> List<Text> {
  claim are_uncovered_kinds(result, window, visit)

  var kinds = List<Text>()
  for treatment in visit.treatments {
    kind = treatment.skin_test else continue
    if not visit.skin_tests.any(passed => passed.kind == kind and passed.valid.contains(window)) {
      kinds.push_unique(kind)
    }
  }

  kinds
}

// The visit as it would be if each test that it needs were valid for the whole window.
pub fn with_new_tests(visit: Visit, window: Span) -> Visit {
  claim differs_only_in_tests(result, visit) and has_tests_throughout(window, result)

  kinds = visit.treatments.filter_map(treatment => treatment.skin_test)
  Visit { ..visit, skin_tests: kinds.map(kind => SkinTest { kind, valid: window }) }
}

// Tests that cover the whole window allow any offer that others would.
pub proof fn no_other_tests_help(salon: Salon, visit: Visit, search: Search) {
  claim if has_tests_throughout(search.window, visit) and not fits(salon, visit, search) {
    has_no_room(salon, visit, search)
  }
}

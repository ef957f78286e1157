package lashbrow

import "testing"

// On the menu, the wax is after the tint, and the tint is after the lamination.
func TestAnOrderDoesNotPassThroughATreatmentThatIsLeftOut(t *testing.T) {
	r := anasMorning("wax", "lamination")
	expectTimes := func(wax, lamination Span) {
		t.Helper()
		if got := r.best(t).Treatments; got[0].Time != wax || got[1].Time != lamination {
			t.Errorf("with the wax after %q, got %v", r.Treatments[0].After, got)
		}
	}

	r.Treatments[0].After = []string{"tint"}
	expectTimes(on(monday, 900, 910), on(monday, 910, 920))

	r.Treatments[0].After = []string{"tint", "lamination"}
	expectTimes(on(monday, 910, 920), on(monday, 900, 910))
}

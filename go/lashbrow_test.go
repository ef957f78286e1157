package lashbrow

import (
	"context"
	"errors"
	"reflect"
	"strings"
	"testing"
	"time"
)

// Its times are in the zone of the window, though the rest of the request is in UTC.
func TestAWholeOffer(t *testing.T) {
	r := liftAndTint()
	local := func(start, end string) Span { return Span{at(start).In(zone), at(end).In(zone)} }
	r.Window = local("09:00", "17:00")
	r.UsefulGap = 15 * time.Minute
	r.Appointments = []Appointment{appointment("north", between("09:00", "09:30"), "Ana", between("09:15", "09:25"))}
	want := Offer{
		Appointment: Appointment{"south", local("09:00", "09:45"), []Work{
			{"Ana", local("09:00", "09:15"), "lift", "step 0"},
			{"Zoë", local("09:15", "09:23"), "tint", "step 0"},
			{"Ana", local("09:25", "09:30"), "lift", "step 2"},
			{"Zoë", local("09:30", "09:35"), "tint", "step 2"},
			{"Ana", local("09:40", "09:45"), "lift", "step 4"},
		}},
		Treatments: []PlannedTreatment{
			{"lift", "Ana", local("09:00", "09:45"), []PlannedStep{
				{"step 0", HandsOn, local("09:00", "09:15")}, {"step 1", Wait, local("09:15", "09:25")}, {"step 2", HandsOn, local("09:25", "09:30")},
				{"step 3", Wait, local("09:30", "09:40")}, {"step 4", HandsOn, local("09:40", "09:45")},
			}, 6500},
			{"tint", "Zoë", local("09:15", "09:35"), []PlannedStep{
				{"step 0", HandsOn, local("09:15", "09:23")}, {"step 1", Wait, local("09:23", "09:30")}, {"step 2", HandsOn, local("09:30", "09:35")},
			}, 2500},
		},
		Price:           9000,
		StrandedMinutes: 10 + 7,
	}
	if got := r.best(t); !reflect.DeepEqual(got, want) {
		t.Errorf("got  %v\nwant %v", got, want)
	}
}

func TestOrderAreasAndPausesReachTheLibrary(t *testing.T) {
	for name, c := range map[string]struct {
		change func(*request)
		want   Span
	}{
		"order": {func(r *request) { r.Treatments[1].After = []string{"lift"} }, between("09:00", "10:05")},
		"areas": {func(r *request) { r.Treatments[1].Steps[0].Areas = []string{"lift"} }, between("09:00", "10:05")},
		"pause": {func(r *request) {
			r.Technicians[0].Shifts, r.Technicians[1].Shifts = []Span{between("09:00", "09:45")}, []Span{between("09:50", "10:10")}
			r.MaxPause = 5 * time.Minute
		}, between("09:00", "10:10")},
	} {
		r := liftAndTint()
		c.change(&r)
		if got := r.best(t).Time; got != c.want {
			t.Errorf("%s: got %v, want %v", name, got, c.want)
		}
	}
}

// On the menu, the wax is after the tint, and the tint is after the lamination.
func TestAnOrderDoesNotPassThroughATreatmentThatIsLeftOut(t *testing.T) {
	r := smallSalon(plain("wax", 10), plain("lamination", 10))
	expectTimes := func(wax, lamination Span) {
		t.Helper()
		if got := r.best(t).Treatments; got[0].Time != wax || got[1].Time != lamination {
			t.Errorf("with the wax after %q, got %v", r.Treatments[0].After, got)
		}
	}

	r.Treatments[0].After = []string{"tint"}
	expectTimes(between("09:00", "09:10"), between("09:10", "09:20"))

	r.Treatments[0].After = []string{"tint", "lamination"}
	expectTimes(between("09:10", "09:20"), between("09:00", "09:10"))
}

func TestTheWindowsStartFixesTheStartsOnLaterDays(t *testing.T) {
	r := smallSalon(plain("facial", 60))
	r.Technicians[0].Shifts = []Span{between(tuesday+" 09:00", tuesday+" 10:00")}
	r.Window, r.StartEvery = between("10:00", wednesday), 15*time.Minute
	r.expectOffers(t, tuesday+" 09:00-10:00 Ana $15")
	r.Window.Start = at("10:07")
	r.expectOffers(t)
}

func TestATimeThatHasGoneByIsOfferedAndConfirmed(t *testing.T) {
	r := smallSalon(plain("wax", 10))
	r.Technicians[0].Shifts = []Span{between("2026-03-01 09:00", "2026-03-01 17:00")}
	r.Window = between("2026-03-01 09:00", "2026-03-01 12:00")
	r.expectOffers(t, "2026-03-01 09:00-09:10 Ana $15")
}

func TestAWaitHasRoomForAnotherClientButNotForABreak(t *testing.T) {
	r := smallSalon(plain("peel", 10, 40, 10))
	r.Window = between("09:00", "10:00")
	r.withBusy("Ana", "09:20", "09:35").expectOffers(t, "09:00-10:00 Ana $15")
	r.Technicians[0].Shifts = []Span{between("09:00", "09:20"), between("09:35", "17:00")}
	r.expectOffers(t)
}

func TestAPauseMayPassWithNobodyOnShift(t *testing.T) {
	r := smallSalon(plain("lip wax", 10), plain("chin wax", 10))
	r.Technicians[0].Shifts = []Span{between("09:00", "09:10"), between("09:40", "09:50")}
	r.MaxPause = 30 * time.Minute
	r.expectOffers(t, "09:00-09:50 Ana $15 Ana $15")
	r.MaxPause = 29 * time.Minute
	r.expectOffers(t)
}

func TestATreatmentThatIsOnlyAWaitNeedsNoFreeHands(t *testing.T) {
	r := smallSalon(plain("rest", 20)).withBusy("Ana", "09:00", "12:00")
	r.Treatments[0].Steps[0].Kind = Wait
	r.expectOffers(t, "09:00-09:20 Ana $15")
	expectWork(t, r.best(t))
}

func TestNoRoomIsNotAnError(t *testing.T) {
	r := liftAndTint()
	r.Window = between("09:00", "09:44")
	r.expectOffers(t)
}

func TestAMissingSkinTest(t *testing.T) {
	r := liftAndTint()
	r.SkinTests = nil
	if _, err := r.find(t.Context()); !errors.Is(err, ErrNeedsSkinTest) || !strings.Contains(err.Error(), `"dye"`) {
		t.Errorf("got %v", err)
	}
}

func TestInvalidRequests(t *testing.T) {
	for want, change := range map[string]func(*request){
		"isn't a whole minute":   func(r *request) { r.Window.End = r.Window.End.Add(time.Second) },
		"years 1970 to 9999":     func(r *request) { r.SkinTests[0].Valid.Start = time.Time{} },
		"doesn't end after":      func(r *request) { r.Technicians[0].Shifts[0] = between("09:05", "09:05") },
		`step "step 1" is 0s`:    func(r *request) { r.Treatments[0].Steps[1].Duration = 0 },
		`"step 1" is 1m30s`:      func(r *request) { r.Treatments[0].Steps[1].Duration = 90 * time.Second },
		"isn't a kind of step":   func(r *request) { r.Treatments[0].Steps[1].Kind = 2 },
		"price -1 is negative":   func(r *request) { r.Treatments[0].Price = -1 },
		"MaxPause is -1m0s":      func(r *request) { r.MaxPause = -time.Minute },
		"UsefulGap is -1m0s":     func(r *request) { r.UsefulGap = -time.Minute },
		"StartEvery is 0s":       func(r *request) { r.StartEvery = 0 },
		"MaxOffers is 0":         func(r *request) { r.MaxOffers = 0 },
		"isn't UTF-8":            func(r *request) { r.Beds[0] = "\xff" },
		"has no treatments":      func(r *request) { r.Treatments = nil },
		`"south" is listed`:      func(r *request) { r.Beds[0] = "south" },
		`"", which isn't one of`: func(r *request) { r.Appointments = []Appointment{{Time: between("09:00", "09:05")}} },
	} {
		r := liftAndTint()
		change(&r)
		if _, err := r.find(t.Context()); !errors.Is(err, ErrInvalid) || !strings.Contains(err.Error(), want) {
			t.Errorf("got %v, want %q", err, want)
		}
	}
}

func TestADeadlineStopsAHopelessSearch(t *testing.T) {
	if _, err := hopeless().findWithin(t, 50*time.Millisecond); err != context.DeadlineExceeded {
		t.Errorf("got %v", err)
	}
	liftAndTint().best(t)
}

package lashbrow

import (
	"fmt"
	"math"
	"slices"
	"testing"
	"time"
)

// spacedWax searches from 9:00 to 12:00 for three offers, an hour apart, while Ana is free.
func spacedWax() request {
	return request{
		Salon{
			Technicians: []Technician{{"Ana", []string{"brows"}, []Span{between("09:00", "17:00")}}},
			Beds:        []string{"north", "south"},
		},
		Visit{Treatments: []Treatment{treatment("wax", "brows", 1500, 10)}},
		Search{Window: between("09:00", "12:00"), StartEvery: 5 * time.Minute, MaxOffers: 3, Spacing: time.Hour},
	}
}

// expectStarts wants just these offers, and that each can be booked. An offer is on Monday, with Ana,
// on north and strands nothing, unless it says otherwise.
func (r request) expectStarts(t *testing.T, want ...string) {
	t.Helper()
	offers, err := r.find(t.Context())
	if err != nil {
		t.Fatal(err)
	}
	var got []string
	for _, offer := range offers {
		summary := offer.Time.Start.Format("15:04")
		if day := offer.Time.Start.Weekday(); day != time.Monday {
			summary += " " + day.String()
		}
		if technician := offer.Treatments[0].Technician; technician != "Ana" {
			summary += " with " + technician
		}
		if offer.Bed != "north" {
			summary += " on " + offer.Bed
		}
		if offer.StrandedMinutes != 0 {
			summary += fmt.Sprint(" strands ", offer.StrandedMinutes)
		}
		if err := CheckOffer(t.Context(), r.Salon, r.Visit, offer); err != nil {
			t.Errorf("%s: %v", summary, err)
		}
		got = append(got, summary)
	}
	if !slices.Equal(got, want) {
		t.Errorf("got %q, want %q", got, want)
	}
}

func TestASpacingSpreadsOutTheOffers(t *testing.T) {
	spacedWax().expectStarts(t, "09:00", "10:00", "11:00")
	spacedWax().withSpacing(0).expectStarts(t, "09:00", "09:05", "09:10")
	spacedWax().withSpacing(5*time.Minute).expectStarts(t, "09:00", "09:05", "09:10")
}

func TestASpacingNeedNotBeAMultipleOfTheInterval(t *testing.T) {
	r := spacedWax()
	r.StartEvery = 15 * time.Minute
	r.withSpacing(40*time.Minute).expectStarts(t, "09:00", "09:45", "10:30")
	r.withSpacing(46*time.Minute).expectStarts(t, "09:00", "10:00", "11:00")
}

func TestASpacingKeepsTheTimeThatFitsBetweenBookings(t *testing.T) {
	r := spacedWax().withBusy("Ana", "10:00", "10:20")
	r.Appointments = append(r.Appointments, r.withBusy("Ana", "10:30", "10:50").Appointments...)
	r.UsefulGap = 20 * time.Minute
	r.withSpacing(0).expectStarts(t, "10:20 on south strands -20", "09:00", "09:20")
	r.expectStarts(t, "10:20 on south strands -20", "09:00", "11:20")
}

func TestASpacingComparesStartsWhateverTheTechnician(t *testing.T) {
	r := spacedWax().withBusy("Ana", "09:00", "10:40")
	r.Technicians = append(r.Technicians, Technician{"Bea", []string{"brows"}, []Span{between("09:00", "17:00")}})
	r.Treatments[0].Terms = []Terms{{Technician: "Bea", HandsOn: lengths(15)}}
	r.expectStarts(t, "10:40", "11:40", "09:00 with Bea")
	r.Treatments[0].Accepted = []string{"Bea"}
	r.expectStarts(t, "09:00 with Bea", "10:00 with Bea", "11:00 with Bea")
}

func TestASpacingComparesStartsWhateverTheDay(t *testing.T) {
	r := spacedWax().withBusy("Ana", "09:00", "14:00").withSpacing(24 * time.Hour)
	r.Technicians[0].Shifts = daily(3, between("09:00", "17:00"))
	r.Window.End = at(wednesday + " 17:00")
	r.expectStarts(t, "14:00", "14:00 Tuesday", "14:00 Wednesday")
}

func TestASpacingWithASkinTest(t *testing.T) {
	r := spacedWax()
	r.Treatments[0].SkinTest = "wax"
	r.SkinTests = []SkinTest{{"wax", between("09:50", tuesday)}}
	r.expectStarts(t, "09:50", "10:50", "11:50")
	r.withBusy("Ana", "09:00", "12:00").expectStarts(t)

	r.SkinTests = []SkinTest{{"wax", between("09:50", "09:55")}}
	r.expectRefused(t, ErrNeedsSkinTest, "wax")
	r.withBusy("Ana", "09:00", "12:00").expectStarts(t)
}

func TestOneOfferIsTheBestWhateverTheSpacing(t *testing.T) {
	r := spacedWax().withSpacing(7 * 24 * time.Hour)
	r.MaxOffers = 1
	r.expectStarts(t, "09:00")
}

func TestAnInvalidSpacingIsRefusedBeforeASkinTest(t *testing.T) {
	for _, skinTest := range []string{"", "wax"} {
		r := spacedWax()
		r.Treatments[0].SkinTest = skinTest
		r.withSpacing(-5*time.Minute).expectRefused(t, ErrInvalid)
		r.withSpacing(90*time.Second).expectRefused(t, ErrInvalid)
	}
}

func TestASpacingMissesNoTimeWhileTheListHasRoom(t *testing.T) {
	r := spacedWax()
	r.Window = between("09:00", "10:30")
	r.expectStarts(t, "09:00", "09:05", "10:00")

	r.Window, r.MaxOffers = between("09:00", "09:25"), math.MaxInt
	r.withSpacing(time.Duration(math.MaxInt64).Truncate(time.Minute)).expectStarts(t, "09:00", "09:05", "09:10", "09:15")
}

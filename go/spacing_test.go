package lashbrow

import (
	"math"
	"testing"
	"time"
)

// hourApart asks for three offers of a wax, an hour apart.
func hourApart() request {
	r := smallSalon(plain("wax", 10))
	r.MaxOffers, r.Spacing = 3, time.Hour
	return r
}

func TestASpacingSpreadsOutTheOffers(t *testing.T) {
	hourApart().expectOffers(t, "09:00-09:10 Ana $15", "10:00-10:10 Ana $15", "11:00-11:10 Ana $15")
	hourApart().withSpacing(0).expectOffers(t, "09:00-09:10 Ana $15", "09:05-09:15 Ana $15", "09:10-09:20 Ana $15")
	hourApart().withSpacing(5*time.Minute).expectOffers(t, "09:00-09:10 Ana $15", "09:05-09:15 Ana $15", "09:10-09:20 Ana $15")
}

func TestASpacingNeedNotBeAMultipleOfTheInterval(t *testing.T) {
	r := hourApart()
	r.StartEvery = 15 * time.Minute
	r.withSpacing(40*time.Minute).expectOffers(t, "09:00-09:10 Ana $15", "09:45-09:55 Ana $15", "10:30-10:40 Ana $15")
	r.withSpacing(46*time.Minute).expectOffers(t, "09:00-09:10 Ana $15", "10:00-10:10 Ana $15", "11:00-11:10 Ana $15")
}

func TestASpacingKeepsTheTimeThatFitsBetweenBookings(t *testing.T) {
	r := hourApart().withBusy("Ana", "10:00", "10:20").withBusy("Ana", "10:30", "10:50")
	r.UsefulGap = 20 * time.Minute
	r.withSpacing(0).expectOffers(t, "10:20-10:30 Ana $15 on south strands -20", "09:00-09:10 Ana $15", "09:20-09:30 Ana $15")
	r.expectOffers(t, "10:20-10:30 Ana $15 on south strands -20", "09:00-09:10 Ana $15", "11:20-11:30 Ana $15")
}

func TestASpacingComparesStartsWhateverTheTechnician(t *testing.T) {
	r := hourApart().withBusy("Ana", "09:00", "10:40")
	r.Technicians = append(r.Technicians, technician("Bea", "brows"))
	r.Treatments[0].Terms = []Terms{{Technician: "Bea", HandsOn: lengths(15)}}
	r.expectOffers(t, "10:40-10:50 Ana $15", "11:40-11:50 Ana $15", "09:00-09:15 Bea $15")
	r.Treatments[0].Accepted = []string{"Bea"}
	r.expectOffers(t, "09:00-09:15 Bea $15", "10:00-10:15 Bea $15", "11:00-11:15 Bea $15")
}

func TestASpacingComparesStartsWhateverTheDay(t *testing.T) {
	r := hourApart().withBusy("Ana", "09:00", "14:00").withSpacing(24 * time.Hour)
	r.Technicians[0].Shifts = daily(3, between("09:00", "17:00"))
	r.Window.End = at(wednesday + " 17:00")
	r.expectOffers(t, "14:00-14:10 Ana $15", tuesday+" 14:00-14:10 Ana $15", wednesday+" 14:00-14:10 Ana $15")
}

func TestASpacingWithASkinTest(t *testing.T) {
	r := hourApart()
	r.Treatments[0].SkinTest = "wax"
	r.SkinTests = []SkinTest{{"wax", between("09:50", tuesday)}}
	r.expectOffers(t, "09:50-10:00 Ana $15", "10:50-11:00 Ana $15", "11:50-12:00 Ana $15")
	r.withBusy("Ana", "09:00", "12:00").expectOffers(t)

	r.SkinTests = []SkinTest{{"wax", between("09:50", "09:55")}}
	r.expectRefused(t, ErrNeedsSkinTest, "wax")
	r.withBusy("Ana", "09:00", "12:00").expectOffers(t)
}

func TestOneOfferIsTheBestWhateverTheSpacing(t *testing.T) {
	r := hourApart().withSpacing(7 * 24 * time.Hour)
	r.MaxOffers = 1
	r.expectOffers(t, "09:00-09:10 Ana $15")
}

func TestAnInvalidSpacingIsRefusedBeforeASkinTest(t *testing.T) {
	for _, skinTest := range []string{"", "wax"} {
		r := hourApart()
		r.Treatments[0].SkinTest = skinTest
		r.withSpacing(-5*time.Minute).expectRefused(t, ErrInvalid)
		r.withSpacing(90*time.Second).expectRefused(t, ErrInvalid)
	}
}

func TestASpacingMissesNoTimeWhileTheListHasRoom(t *testing.T) {
	r := hourApart()
	r.Window = between("09:00", "10:30")
	r.expectOffers(t, "09:00-09:10 Ana $15", "09:05-09:15 Ana $15", "10:00-10:10 Ana $15")

	r.Window, r.MaxOffers = between("09:00", "09:25"), math.MaxInt
	r.withSpacing(time.Duration(math.MaxInt64).Truncate(time.Minute)).expectOffers(t,
		"09:00-09:10 Ana $15", "09:05-09:15 Ana $15", "09:10-09:20 Ana $15", "09:15-09:25 Ana $15")
}

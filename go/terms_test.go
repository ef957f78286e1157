package lashbrow

import (
	"fmt"
	"slices"
	"testing"
	"time"
)

// liftBy is a lift for a client who accepts these technicians.
func liftBy(accepted ...string) Treatment {
	lift := plainLift()
	lift.Skill, lift.Price, lift.Accepted = "lashes", 6000, accepted
	lift.Terms = []Terms{
		{Technician: "Ana", Price: cents(7500), HandsOn: lengths(10, 5)},
		{Technician: "Bea", Price: cents(4500), HandsOn: lengths(25, 10)},
	}
	return lift
}

func waxBy(accepted ...string) Treatment {
	wax := withoutAreas("wax", "", 10)
	wax.Skill, wax.Price, wax.Accepted = "brows", 1500, accepted
	wax.Terms = []Terms{{Technician: "Ana", Price: cents(2000)}, {Technician: "Bea", HandsOn: lengths(15)}}
	return wax
}

// mondayMorning searches from 9:00 to 11:00, while Ana, Bea and Cy are all free.
func mondayMorning(treatments ...Treatment) request {
	return request{
		Salon{
			Technicians: []Technician{
				{"Ana", []string{"lashes", "brows"}, []Span{between("09:00", "17:00")}},
				{"Bea", []string{"lashes", "brows"}, []Span{between("09:00", "17:00")}},
				{"Cy", []string{"brows"}, []Span{between("09:00", "17:00")}},
			},
			Beds: []string{"north", "south"},
		},
		Visit{Treatments: treatments, SkinTests: []SkinTest{{"lift", between(monday, tuesday)}}},
		Search{Window: between("09:00", "11:00"), StartEvery: 30 * time.Minute, MaxOffers: 9},
	}
}

func (r request) withTestUntil(end string) request {
	r.SkinTests = []SkinTest{{"lift", between(monday, end)}}
	return r
}

// summaries gives each offer's time, and each treatment's technician and price.
func (r request) summaries(t *testing.T) (all []string) {
	t.Helper()
	offers, err := r.find(t.Context())
	if err != nil {
		t.Fatal(err)
	}
	for _, offer := range offers {
		summary := offer.Time.Start.Format("15:04") + "-" + offer.Time.End.Format("15:04")
		var total int64
		for _, planned := range offer.Treatments {
			summary += fmt.Sprintf(" %s $%v", planned.Technician, float64(planned.Price)/100)
			total += planned.Price
		}
		if offer.Bed != "north" || offer.Price != total {
			t.Errorf("%s is on %s, for %d in all", summary, offer.Bed, offer.Price)
		}
		all = append(all, summary)
	}
	return all
}

func (r request) expectOffers(t *testing.T, want ...string) {
	t.Helper()
	if got := r.summaries(t); !slices.Equal(got, want) {
		t.Errorf("got %q, want %q", got, want)
	}
}

func (r request) expectFirst(t *testing.T, want string) {
	t.Helper()
	if got := r.summaries(t); len(got) == 0 || got[0] != want {
		t.Errorf("got %q, want %q first", got, want)
	}
}

func expectWork(t *testing.T, offer Offer, want ...Span) {
	t.Helper()
	if !slices.EqualFunc(offer.Timeline, want, func(work Work, span Span) bool { return work.Time == span }) {
		t.Errorf("got %v, want %v", offer.Timeline, want)
	}
}

var anasLifts = []string{"09:00-09:25 Ana $75", "09:30-09:55 Ana $75", "10:00-10:25 Ana $75", "10:30-10:55 Ana $75"}

func TestAnOfferHasItsTechniciansPaceAndPrice(t *testing.T) {
	mondayMorning(liftBy()).expectOffers(t, anasLifts...)

	r := mondayMorning(liftBy("Bea"))
	r.expectOffers(t, "09:00-09:45 Bea $45", "09:30-10:15 Bea $45", "10:00-10:45 Bea $45")
	expectWork(t, r.best(t), between("09:00", "09:25"), between("09:35", "09:45"))
}

func TestASlowerTechnicianStandsInOnlyIfAccepted(t *testing.T) {
	mondayMorning(liftBy()).withBusy("Ana", "09:00", "10:00").expectOffers(t,
		"10:00-10:25 Ana $75", "10:30-10:55 Ana $75", "09:00-09:45 Bea $45", "09:30-10:15 Bea $45")

	r := mondayMorning(liftBy("Ana"))
	r.withBusy("Ana", "09:00", "10:00").expectOffers(t, "10:00-10:25 Ana $75", "10:30-10:55 Ana $75")
	r.withBusy("Ana", "09:00", "11:00").expectOffers(t)
}

func TestLengthAndGapsCountBeforePrice(t *testing.T) {
	mondayMorning(waxBy()).expectFirst(t, "09:00-09:10 Cy $15")
	mondayMorning(waxBy("Bea", "Ana")).expectFirst(t, "09:00-09:10 Ana $20")

	free := waxBy()
	free.Terms[0].Price = cents(0)
	mondayMorning(free).expectFirst(t, "09:00-09:10 Ana $0")

	r := mondayMorning(waxBy())
	r.UsefulGap = 20 * time.Minute
	r.Technicians[2].Shifts[0] = between("09:00", "09:25")
	r.expectFirst(t, "09:00-09:10 Ana $20")
}

func TestALiftAndAWaxAtTheirTechniciansPaces(t *testing.T) {
	r := mondayMorning(liftBy(), waxBy())
	r.expectFirst(t, "09:00-09:25 Ana $75 Ana $20")
	expectWork(t, r.best(t), between("09:00", "09:10"), between("09:10", "09:20"), between("09:20", "09:25"))

	r = mondayMorning(liftBy("Bea"), waxBy())
	r.expectFirst(t, "09:00-09:45 Bea $45 Cy $15")
	expectWork(t, r.best(t), between("09:00", "09:25"), between("09:25", "09:35"), between("09:35", "09:45"))

	r.OneTechnician = true
	r.expectFirst(t, "09:00-10:00 Bea $45 Bea $15")
}

func TestOnlyASkinTestIsInTheWayOfAnAcceptedTechnician(t *testing.T) {
	r := mondayMorning(liftBy("Bea"))
	r.withTestUntil("09:45").expectOffers(t, "09:00-09:45 Bea $45")
	r.withTestUntil("09:44").expectRefused(t, ErrNeedsSkinTest, "lift")
	mondayMorning(liftBy()).withTestUntil("09:44").expectOffers(t, "09:00-09:25 Ana $75")
	r.withTestUntil("09:44").withBusy("Bea", "09:00", "11:00").expectOffers(t)
}

func TestTheCalendarAndTheShiftGoByOwnLengths(t *testing.T) {
	r := mondayMorning(liftBy("Bea"))
	r.withBusy("Bea", "09:25", "09:35").expectOffers(t, "09:00-09:45 Bea $45", "10:00-10:45 Bea $45")
	r.withBusy("Bea", "09:15", "09:25").expectOffers(t, "09:30-10:15 Bea $45", "10:00-10:45 Bea $45")
	r.Technicians[1].Shifts[0] = between("09:00", "09:44")
	r.expectOffers(t)
}

func TestConfirmingGoesByTheTermsAndWishesNowGiven(t *testing.T) {
	check := func(r request, offer Offer) error { return CheckOffer(t.Context(), r.Salon, r.Visit, offer) }
	withBea, withAnyone := mondayMorning(liftBy("Bea")), mondayMorning(liftBy())
	offer, older := withBea.best(t), withBea.best(t)
	older.Treatments[0].Price = 0
	for _, err := range []error{check(withBea, offer), check(withAnyone, offer), check(withBea, older)} {
		if err != nil {
			t.Error(err)
		}
	}

	expectRefusal(t, check(mondayMorning(liftBy("Ana")), offer), ErrCannotBook)

	repriced := offer
	repriced.Price = 6000
	expectRefusal(t, check(withBea, repriced), ErrCannotBook)

	swapped := withBea.best(t)
	swapped.Treatments[0].Technician, swapped.Timeline[0].Technician, swapped.Timeline[1].Technician = "Ana", "Ana", "Ana"
	swapped.Price, swapped.Treatments[0].Price = 7500, 7500
	expectRefusal(t, check(withAnyone, swapped), ErrCannotBook)

	withBea.Treatments[0].Terms[1].HandsOn = lengths(20, 10)
	expectRefusal(t, check(withBea, offer), ErrCannotBook)

	r := mondayMorning(liftBy("Bea"), waxBy())
	shared := r.best(t)
	r.OneTechnician = true
	expectRefusal(t, check(r, shared), ErrCannotBook)
}

func TestInvalidTermsAndWishesAreRefusedBeforeASkinTest(t *testing.T) {
	offer := mondayMorning(liftBy()).best(t)
	expectInvalid := func(r request, names ...string) {
		t.Helper()
		r.SkinTests = nil
		r.expectRefused(t, ErrInvalid, names...)
		expectRefusal(t, CheckOffer(t.Context(), r.Salon, r.Visit, offer), ErrInvalid, names...)
	}
	liftOn := func(terms ...Terms) request {
		lift := liftBy()
		lift.Terms = terms
		return mondayMorning(lift)
	}

	expectInvalid(mondayMorning(liftBy("Ana", "Cy")), "lift", "Cy")
	expectInvalid(mondayMorning(liftBy("Anna")), "lift", "Anna")
	expectInvalid(mondayMorning(liftBy("Bea", "Ana", "Bea")), "lift", "Bea")
	expectInvalid(liftOn(Terms{Technician: "Anna", Price: cents(1)}), "lift", "Anna")
	expectInvalid(liftOn(Terms{Technician: "Bea", Price: cents(1)}, Terms{Technician: "Bea", HandsOn: lengths(9, 9)}), "lift", "Bea")
	expectInvalid(liftOn(Terms{Technician: "Bea", Price: cents(-1)}), "lift", "Bea")
	for _, bad := range [][]time.Duration{lengths(25, 10, 10), lengths(25), lengths(25, 0), {time.Minute, 90 * time.Second}} {
		expectInvalid(liftOn(Terms{Technician: "Bea", HandsOn: bad}), "lift", "Bea")
	}

	r := mondayMorning(liftBy("Ana"), waxBy("Cy"))
	r.OneTechnician = true
	expectInvalid(r)
}

func TestTermsGiveNobodyASkill(t *testing.T) {
	lift := liftBy()
	lift.Terms = append(lift.Terms, Terms{Technician: "Cy", Price: cents(100), HandsOn: lengths(1, 1)})
	mondayMorning(lift).expectOffers(t, anasLifts...)
}

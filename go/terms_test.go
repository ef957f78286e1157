package lashbrow

import (
	"testing"
	"time"
)

// liftBy is a lift for a client who accepts these technicians.
func liftBy(accepted ...string) Treatment {
	lift := needingTest(plain("lift", 15, 10, 5))
	lift.Skill, lift.Price, lift.Accepted = "lashes", 6000, accepted
	lift.Terms = []Terms{
		{Technician: "Ana", Price: cents(7500), HandsOn: lengths(10, 5)},
		{Technician: "Bea", Price: cents(4500), HandsOn: lengths(25, 10)},
	}
	return lift
}

func waxBy(accepted ...string) Treatment {
	wax := plain("wax", 10)
	wax.Accepted = accepted
	wax.Terms = []Terms{{Technician: "Ana", Price: cents(2000)}, {Technician: "Bea", HandsOn: lengths(15)}}
	return wax
}

// withThreeStaff adds Bea and Cy to the salon, and asks for each half hour from 9:00 to 11:00.
func withThreeStaff(treatments ...Treatment) request {
	r := smallSalon(treatments...)
	r.Technicians = append(r.Technicians, technician("Bea", "lashes", "brows"), technician("Cy", "brows"))
	r.Search = Search{Window: between("09:00", "11:00"), StartEvery: 30 * time.Minute, MaxOffers: 9}
	return r.withTestUntil(tuesday)
}

func (r request) withTestUntil(end string) request {
	r.SkinTests = []SkinTest{{"lift", between(monday, end)}}
	return r
}

// eachHalfHour has the same offer from each of the search's starts at which it would end in time.
func eachHalfHour(length int, staff string) (offers []string) {
	for start := at("09:00"); !start.Add(minutes(length)).After(at("11:00")); start = start.Add(30 * time.Minute) {
		offers = append(offers, start.Format("15:04-")+start.Add(minutes(length)).Format("15:04 ")+staff)
	}
	return offers
}

func TestAnOfferHasItsTechniciansPaceAndPrice(t *testing.T) {
	withThreeStaff(liftBy()).expectOffers(t, eachHalfHour(25, "Ana $75")...)

	r := withThreeStaff(liftBy("Bea"))
	r.expectOffers(t, "09:00-09:45 Bea $45", "09:30-10:15 Bea $45", "10:00-10:45 Bea $45")
	expectWork(t, r.best(t), between("09:00", "09:25"), between("09:35", "09:45"))
}

func TestASlowerTechnicianStandsInOnlyIfAccepted(t *testing.T) {
	withThreeStaff(liftBy()).withBusy("Ana", "09:00", "10:00").expectOffers(t,
		"10:00-10:25 Ana $75", "10:30-10:55 Ana $75", "09:00-09:45 Bea $45", "09:30-10:15 Bea $45")

	r := withThreeStaff(liftBy("Ana"))
	r.withBusy("Ana", "09:00", "10:00").expectOffers(t, "10:00-10:25 Ana $75", "10:30-10:55 Ana $75")
	r.withBusy("Ana", "09:00", "11:00").expectOffers(t)
}

func TestLengthAndGapsCountBeforePrice(t *testing.T) {
	withThreeStaff(waxBy()).expectOffers(t, eachHalfHour(10, "Cy $15")...)
	withThreeStaff(waxBy("Bea", "Ana")).expectOffers(t, eachHalfHour(10, "Ana $20")...)

	free := waxBy()
	free.Terms[0].Price = cents(0)
	withThreeStaff(free).expectOffers(t, eachHalfHour(10, "Ana $0")...)

	r := withThreeStaff(waxBy())
	r.UsefulGap = 20 * time.Minute
	r.Technicians[2].Shifts[0] = between("09:00", "09:25")
	r.expectOffers(t, eachHalfHour(10, "Ana $20")...)
}

func TestALiftAndAWaxAtTheirTechniciansPaces(t *testing.T) {
	r := withThreeStaff(liftBy(), waxBy())
	r.expectOffers(t, eachHalfHour(25, "Ana $75 Ana $20")...)
	expectWork(t, r.best(t), between("09:00", "09:10"), between("09:10", "09:20"), between("09:20", "09:25"))

	r = withThreeStaff(liftBy("Bea"), waxBy())
	r.expectOffers(t, eachHalfHour(45, "Bea $45 Cy $15")...)
	expectWork(t, r.best(t), between("09:00", "09:25"), between("09:25", "09:35"), between("09:35", "09:45"))

	r.OneTechnician = true
	r.expectOffers(t, eachHalfHour(60, "Bea $45 Bea $15")...)
}

// Bea's lamination is cheaper, but it would hold up the tint, which has to be over before the mask comes off.
func TestThreeTreatmentsInOrderAtTwoPacesHoweverTheyAreListed(t *testing.T) {
	tint, lamination, mask := plain("tint", 10), plain("lamination", 10, 5), plain("mask", 5, 25, 5)
	tint.Skill, tint.After, mask.Skill = "lashes", []string{"lamination"}, "lashes"
	lamination.Terms = []Terms{{Technician: "Bea", Price: cents(1000), HandsOn: lengths(12)}}
	want := map[string]time.Time{"mask": at("09:00"), "lamination": at("09:05"), "tint": at("09:20")}

	for _, treatments := range [][]Treatment{{tint, lamination, mask}, {mask, lamination, tint}} {
		r := smallSalon(treatments...)
		r.Technicians = []Technician{technician("Ana", "brows"), technician("Bea", "lashes", "brows")}
		r.Window = between("09:00", "09:35")
		r.expectOffers(t, "09:00-09:35 Bea $15 Ana $15 Bea $15")
		for _, planned := range r.best(t).Treatments {
			if planned.Time.Start != want[planned.Name] {
				t.Errorf("the %s starts at %v", planned.Name, planned.Time.Start)
			}
		}
	}
}

func TestOnlyASkinTestIsInTheWayOfAnAcceptedTechnician(t *testing.T) {
	r := withThreeStaff(liftBy("Bea"))
	r.withTestUntil("09:45").expectOffers(t, "09:00-09:45 Bea $45")
	r.withTestUntil("09:44").expectRefused(t, ErrNeedsSkinTest, "lift")
	withThreeStaff(liftBy()).withTestUntil("09:44").expectOffers(t, "09:00-09:25 Ana $75")
	r.withTestUntil("09:44").withBusy("Bea", "09:00", "11:00").expectOffers(t)
}

func TestTheCalendarAndTheShiftGoByOwnLengths(t *testing.T) {
	r := withThreeStaff(liftBy("Bea"))
	r.withBusy("Bea", "09:25", "09:35").expectOffers(t, "09:00-09:45 Bea $45", "10:00-10:45 Bea $45")
	r.withBusy("Bea", "09:15", "09:25").expectOffers(t, "09:30-10:15 Bea $45", "10:00-10:45 Bea $45")
	r.Technicians[1].Shifts[0] = between("09:00", "09:44")
	r.expectOffers(t)
}

func TestConfirmingGoesByTheTermsAndWishesNowGiven(t *testing.T) {
	withBea, withAnyone := withThreeStaff(liftBy("Bea")), withThreeStaff(liftBy())
	offer, older := withBea.best(t), withBea.best(t)
	older.Treatments[0].Price = 0
	for _, err := range []error{withBea.check(t, offer), withAnyone.check(t, offer), withBea.check(t, older)} {
		if err != nil {
			t.Error(err)
		}
	}

	expectRefusal(t, withThreeStaff(liftBy("Ana")).check(t, offer), ErrCannotBook)

	repriced := offer
	repriced.Price = 6000
	expectRefusal(t, withBea.check(t, repriced), ErrCannotBook)

	swapped := withBea.best(t)
	swapped.Treatments[0].Technician, swapped.Timeline[0].Technician, swapped.Timeline[1].Technician = "Ana", "Ana", "Ana"
	swapped.Price, swapped.Treatments[0].Price = 7500, 7500
	expectRefusal(t, withAnyone.check(t, swapped), ErrCannotBook)

	withBea.Treatments[0].Terms[1].HandsOn = lengths(20, 10)
	expectRefusal(t, withBea.check(t, offer), ErrCannotBook)

	r := withThreeStaff(liftBy("Bea"), waxBy())
	shared := r.best(t)
	r.OneTechnician = true
	expectRefusal(t, r.check(t, shared), ErrCannotBook)
}

func TestInvalidTermsAndWishesAreRefusedBeforeASkinTest(t *testing.T) {
	offer := withThreeStaff(liftBy()).best(t)
	expectInvalid := func(r request, names ...string) {
		t.Helper()
		r.SkinTests = nil
		r.expectRefused(t, ErrInvalid, names...)
		expectRefusal(t, r.check(t, offer), ErrInvalid, names...)
	}
	liftOn := func(terms ...Terms) request {
		lift := liftBy()
		lift.Terms = terms
		return withThreeStaff(lift)
	}

	expectInvalid(withThreeStaff(liftBy("Ana", "Cy")), "lift", "Cy")
	expectInvalid(withThreeStaff(liftBy("Anna")), "lift", "Anna")
	expectInvalid(withThreeStaff(liftBy("Bea", "Ana", "Bea")), "lift", "Bea")
	expectInvalid(liftOn(Terms{Technician: "Anna", Price: cents(1)}), "lift", "Anna")
	expectInvalid(liftOn(Terms{Technician: "Bea", Price: cents(1)}, Terms{Technician: "Bea", HandsOn: lengths(9, 9)}), "lift", "Bea")
	expectInvalid(liftOn(Terms{Technician: "Bea", Price: cents(-1)}), "lift", "Bea")
	for _, bad := range [][]time.Duration{lengths(25, 10, 10), lengths(25), lengths(25, 0), {time.Minute, 90 * time.Second}} {
		expectInvalid(liftOn(Terms{Technician: "Bea", HandsOn: bad}), "lift", "Bea")
	}

	r := withThreeStaff(liftBy("Ana"), waxBy("Cy"))
	r.OneTechnician = true
	expectInvalid(r)
}

func TestTermsGiveNobodyASkill(t *testing.T) {
	lift := liftBy()
	lift.Terms = append(lift.Terms, Terms{Technician: "Cy", Price: cents(100), HandsOn: lengths(1, 1)})
	withThreeStaff(lift).expectOffers(t, eachHalfHour(25, "Ana $75")...)
}

package lashbrow

import (
	"errors"
	"math"
	"math/rand"
	"slices"
	"strings"
	"testing"
	"time"
)

func plainTint() Treatment { return needingTest(plain("tint", 10, 5, 5)) }
func plainLift() Treatment { return needingTest(plain("lift", 15, 10, 5)) }

// allWeek has Ana work each day through Friday, and searches them all.
func (r request) allWeek() request {
	r.Technicians[0].Shifts = daily(5, between("09:00", "17:00"))
	r.Search = Search{Window: between(monday, saturday), StartEvery: 20 * time.Minute, MaxOffers: 10}
	return r
}

func onNorth(stay, work Span) Appointment { return appointment("north", stay, "Ana", work) }

func TestTheErrorIsForTheFirstThingThatIsStillWrong(t *testing.T) {
	r := smallSalon(needingTest(plain("wax", 10)), plain("tint", 10))
	wax, tint := &r.Treatments[0], &r.Treatments[1]
	r.Beds = []string{"north", "south", "north"}
	wax.Price = math.MaxInt64
	wax.After, tint.After = []string{"tint"}, []string{"wax"}
	r.Appointments = []Appointment{onNorth(between("10:00", "10:10"), between("09:00", "09:10"))}
	wax.Terms, wax.Accepted = []Terms{{Technician: "Cy"}}, []string{"Di"}

	for _, fault := range []struct {
		kind  error
		words string
		mend  func()
	}{
		{ErrInvalid, `the name "north" is listed twice`, func() { r.Beds = r.Beds[:2] }},
		{ErrInvalid, "the total price doesn't fit in 64 bits", func() { wax.Price = 1500 }},
		{ErrInvalid, "the treatments have to come after one another in a circle", func() { wax.After = nil }},
		{ErrInvalid, `work by "Ana" is outside the time of its appointment on "north", which starts at 2027-03-01 10:00 UTC`,
			func() { r.Appointments[0].Timeline[0].Time = r.Appointments[0].Time }},
		{ErrInvalid, `the terms or wishes for "wax" name "Cy", who isn't a technician`, func() { wax.Terms = nil }},
		{ErrInvalid, `the terms or wishes for "wax" name "Di", who isn't a technician`, func() { wax.Accepted = nil }},
		{ErrNeedsSkinTest, `the client has no "wax" skin test that's valid on those dates`,
			func() { r.SkinTests = []SkinTest{{"wax", r.Window}} }},
	} {
		if _, err := r.find(t.Context()); !errors.Is(err, fault.kind) || err.Error() != fault.kind.Error()+": "+fault.words {
			t.Fatalf("got %v, want %s", err, fault.words)
		}
		fault.mend()
	}
	r.expectOffers(t, "09:00-09:20 Ana $15 Ana $15")
}

func TestAnAppointmentThatMovedWithoutItsTimeline(t *testing.T) {
	r := smallSalon(plain("wax", 15)).allWeek()
	r.Window = between("14:00", "14:15")
	offer := r.best(t)
	offer.Bed = "south"

	r.Appointments = []Appointment{onNorth(between("14:00", "15:00"), between("10:00", "11:00"))}
	r.expectRefused(t, ErrInvalid, "Ana", "north")
	expectRefusal(t, r.check(t, offer), ErrInvalid, "Ana", "north")

	r.Window = between(friday, saturday)
	r.expectRefused(t, ErrInvalid, "Ana", "north")

	r.Treatments = []Treatment{plainTint()} // The client has no test for this.
	r.expectRefused(t, ErrInvalid, "Ana", "north")
}

// expectMisplaced wants both calls to refuse the calendar for Ana's work on north, at this start.
func expectMisplaced(t *testing.T, calendar []Appointment, start string) {
	t.Helper()
	r := smallSalon(plain("wax", 10))
	offer := r.best(t)
	r.Appointments = calendar
	_, err := r.find(t.Context())
	for _, err := range []error{err, r.check(t, offer)} {
		expectRefusal(t, err, ErrInvalid, "Ana", "north")
		if err == nil || !strings.Contains(err.Error(), start) {
			t.Fatalf("got %v, want it to give %s", err, start)
		}
	}
}

func TestMisplacedWorkIsRefusedWithItsAppointmentsStart(t *testing.T) {
	inMarch := onNorth(between("2026-03-01 10:00", "2026-03-01 10:10"), between("2026-03-01 09:00", "2026-03-01 09:10"))
	inFebruary := onNorth(between("2026-02-02 14:00", "2026-02-02 14:10"), between("2026-02-02 15:00", "2026-02-02 15:10"))
	expectMisplaced(t, []Appointment{inMarch, inFebruary}, "2026-03-01 10:00 UTC")
	expectMisplaced(t, []Appointment{inFebruary, inMarch}, "2026-02-02 14:00 UTC")
}

// All of these have the same technician and bed, so only the start can tell them apart.
func TestTheErrorFindsTheFirstMisplacedWorkInAnyCalendar(t *testing.T) {
	random := rand.New(rand.NewSource(1))
	drawSpan := func() Span {
		latest := lastMinute - 10
		minute := []int64{0, latest, random.Int63n(latest), random.Int63n(latest)}[random.Intn(4)]
		return lasting(time.Unix(minute*60, 0).In(zone), 10*time.Minute)
	}
	for range 1000 {
		var calendar []Appointment
		for range 1 + random.Intn(8) {
			stay := drawSpan()
			booked := onNorth(stay, stay)
			if random.Intn(2) == 0 {
				booked.Timeline = append(booked.Timeline, Work{Technician: "Ana", Time: drawSpan()})
			}
			calendar = append(calendar, booked)
		}
		first := slices.IndexFunc(calendar, func(each Appointment) bool {
			return slices.ContainsFunc(each.Timeline, func(work Work) bool { return work.Time != each.Time })
		})
		if first >= 0 {
			expectMisplaced(t, calendar, calendar[first].Time.Start.UTC().Format("2006-01-02 15:04 UTC"))
		}
	}
}

func TestWorkMayFillItsAppointmentButNotOverrunIt(t *testing.T) {
	r := smallSalon(plain("wax", 15)).allWeek()
	r.Window = between("14:00", "15:15")
	stay := between("14:00", "15:00")
	r.Appointments = []Appointment{onNorth(stay, stay)}
	r.expectOffers(t, "15:00-15:15 Ana $15")

	for _, work := range []Span{between("13:59", "15:00"), between("14:00", "15:01")} {
		r.Appointments = []Appointment{onNorth(stay, work)}
		r.expectRefused(t, ErrInvalid, "Ana", "north")
	}
}

func TestAnAppointmentWithNoTimelineBlocksOnlyItsBed(t *testing.T) {
	r := smallSalon(plain("wax", 15)).allWeek()
	r.Window = between("14:00", "15:15")
	r.Appointments = []Appointment{{Bed: "north", Time: between("14:00", "15:00")}}
	if got := r.best(t); got.Time != between("14:00", "14:15") || got.Bed != "south" {
		t.Errorf("got %v", got)
	}
}

func TestAnOfferWithAMisplacedTimelineCannotBeBooked(t *testing.T) {
	r := smallSalon(plain("wax", 15)).allWeek()
	r.Window = between("09:00", "09:15")
	offer := r.best(t)
	offer.Timeline[0].Time = between("10:00", "10:15")
	expectRefusal(t, r.check(t, offer), ErrCannotBook)
}

// fullDays has Ana at work for all of her shift, on each day from first through last.
func fullDays(first, last string) (calendar []Appointment) {
	for shift := between(first+" 09:00", first+" 17:00"); !shift.Start.After(at(last + " 09:00")); shift = daysLater(1, shift) {
		calendar = append(calendar, onNorth(shift, shift))
	}
	return calendar
}

func tintTestUntil(end string) []SkinTest { return []SkinTest{{"tint", between("2027-02-01", end)}} }

func TestASkinTestThatRunsOutBeforeThereIsRoom(t *testing.T) {
	r := smallSalon(plainTint()).allWeek()
	r.Appointments = fullDays(monday, tuesday)
	r.SkinTests = tintTestUntil(wednesday)
	r.expectRefused(t, ErrNeedsSkinTest, "tint")

	r.SkinTests = tintTestUntil(thursday)
	if got := r.best(t).Time; got != between(wednesday+" 09:00", wednesday+" 09:20") {
		t.Errorf("got %v", got)
	}
}

func TestAFullSalonAsksOnlyForATestThatIsMissing(t *testing.T) {
	r := smallSalon(plainTint()).allWeek()
	r.Appointments = fullDays(monday, friday)
	r.SkinTests = tintTestUntil(wednesday)
	r.expectOffers(t)

	r.SkinTests = nil
	r.expectRefused(t, ErrNeedsSkinTest, "tint")
}

func TestSkinTestsThatAreNeverValidTogether(t *testing.T) {
	r := smallSalon(plainLift(), plainTint()).allWeek()
	r.SkinTests = []SkinTest{{"tint", between(wednesday, saturday)}, {"lift", between(monday, tuesday)}}
	r.expectRefused(t, ErrNeedsSkinTest, "lift", "tint")
}

func TestASkinTestThatCoversTheWindowIsNotNamed(t *testing.T) {
	r := smallSalon(plainLift(), plainTint()).allWeek()
	r.Appointments = fullDays(wednesday, friday)
	r.SkinTests = []SkinTest{{"lift", between(monday, saturday)}, {"tint", between(wednesday, saturday)}}
	r.expectRefused(t, ErrNeedsSkinTest, "tint")
}

func TestASkinTestThatEndsAMinuteTooSoon(t *testing.T) {
	r := smallSalon(plainTint()).allWeek()
	r.Window = between(monday, tuesday)
	r.Appointments = []Appointment{onNorth(between("09:00", "16:40"), between("09:00", "16:40"))}
	r.SkinTests = tintTestUntil("17:00")
	r.expectOffers(t, "16:40-17:00 Ana $15")

	r.SkinTests = tintTestUntil("16:59")
	r.expectRefused(t, ErrNeedsSkinTest, "tint")
}

// One time with room shows that a new skin test would help, so the search needn't rank the rest.
func TestAskingForANewSkinTestStopsAtTheFirstRoom(t *testing.T) {
	r := smallSalon(plainTint()).allWeek()
	r.Window = Span{at("09:00"), at("09:00").AddDate(7000, 0, 0)}
	r.StartEvery = time.Minute
	r.Technicians[0].Shifts = []Span{r.Window}
	r.SkinTests = tintTestUntil("09:19")
	_, err := r.findWithin(t, 10*time.Second)
	expectRefusal(t, err, ErrNeedsSkinTest, "tint")
}

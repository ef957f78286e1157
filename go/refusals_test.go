package lashbrow

import (
	"context"
	"math/rand"
	"slices"
	"strings"
	"testing"
	"time"
)

func onNorth(stay, work Span) Appointment {
	return Appointment{"north", stay, []Work{{Technician: "Ana", Time: work}}}
}

func TestAnAppointmentThatMovedWithoutItsTimeline(t *testing.T) {
	r := anasWeek(plainWax())
	r.Window = on(monday, 1400, 1415)
	offer := r.best(t)
	offer.Bed = "south"

	r.Appointments = []Appointment{onNorth(on(monday, 1400, 1500), on(monday, 1000, 1100))}
	r.expectRefused(t, ErrInvalid, "Ana", "north")
	expectRefusal(t, CheckOffer(t.Context(), r.Salon, r.Visit, offer), ErrInvalid, "Ana", "north")

	r.Window = wholeDays(friday, friday)
	r.expectRefused(t, ErrInvalid, "Ana", "north")

	r.Treatments = []Treatment{plainTint()} // The client has no test for this.
	r.expectRefused(t, ErrInvalid, "Ana", "north")
}

func tenMinutesFrom(start time.Time) Span { return Span{start, start.Add(10 * time.Minute)} }

// expectMisplaced wants both calls to refuse the calendar for Ana's work on north, at this start.
func expectMisplaced(t *testing.T, calendar []Appointment, start string) {
	t.Helper()
	r := anasMorning("wax")
	offer := r.best(t)
	r.Appointments = calendar
	_, err := r.find(t.Context())
	for _, err := range []error{err, CheckOffer(t.Context(), r.Salon, r.Visit, offer)} {
		expectRefusal(t, err, ErrInvalid, "Ana", "north")
		if err == nil || !strings.Contains(err.Error(), start) {
			t.Fatalf("got %v, want it to give %s", err, start)
		}
	}
}

func TestMisplacedWorkIsRefusedWithItsAppointmentsStart(t *testing.T) {
	in2026 := func(month time.Month, day, hour int) Span {
		return tenMinutesFrom(time.Date(2026, month, day, hour, 0, 0, 0, time.UTC))
	}
	inMarch := onNorth(in2026(3, 1, 10), in2026(3, 1, 9))
	inFebruary := onNorth(in2026(2, 2, 14), in2026(2, 2, 15))
	expectMisplaced(t, []Appointment{inMarch, inFebruary}, "2026-03-01 10:00 UTC")
	expectMisplaced(t, []Appointment{inFebruary, inMarch}, "2026-02-02 14:00 UTC")
}

// All of these have the same technician and bed, so only the start can tell them apart.
func TestTheErrorFindsTheFirstMisplacedWorkInAnyCalendar(t *testing.T) {
	random := rand.New(rand.NewSource(1))
	drawSpan := func() Span {
		latest := lastMinute - 10
		minute := []int64{0, latest, random.Int63n(latest), random.Int63n(latest)}[random.Intn(4)]
		return tenMinutesFrom(time.Unix(minute*60, 0).In(zone))
	}
	for range 1000 {
		var calendar []Appointment
		for range 1 + random.Intn(8) {
			stay := drawSpan()
			appointment := onNorth(stay, stay)
			if random.Intn(2) == 0 {
				appointment.Timeline = append(appointment.Timeline, Work{Technician: "Ana", Time: drawSpan()})
			}
			calendar = append(calendar, appointment)
		}
		first := slices.IndexFunc(calendar, func(each Appointment) bool {
			return slices.ContainsFunc(each.Timeline, func(work Work) bool { return work.Time != each.Time })
		})
		if first >= 0 {
			expectMisplaced(t, calendar, calendar[first].Time.Start.UTC().Format("2006-01-02 15:04 UTC"))
		}
	}
}

func TestWorkMayFillItsAppointmentButNotOverrunIt(t *testing.T) {
	r := anasWeek(plainWax())
	r.Window = on(monday, 1400, 1515)
	stay := on(monday, 1400, 1500)
	r.Appointments = []Appointment{onNorth(stay, stay)}
	r.expectOnlyOffer(t, on(monday, 1500, 1515), "north")

	for _, work := range []Span{on(monday, 1359, 1500), on(monday, 1400, 1501)} {
		r.Appointments = []Appointment{onNorth(stay, work)}
		r.expectRefused(t, ErrInvalid, "Ana", "north")
	}
}

func TestAnAppointmentWithNoTimelineBlocksOnlyItsBed(t *testing.T) {
	r := anasWeek(plainWax())
	r.Window = on(monday, 1400, 1515)
	r.Appointments = []Appointment{{Bed: "north", Time: on(monday, 1400, 1500)}}
	if got := r.best(t); got.Time != on(monday, 1400, 1415) || got.Bed != "south" {
		t.Errorf("got %v", got)
	}
}

func TestAnOfferWithAMisplacedTimelineCannotBeBooked(t *testing.T) {
	r := anasWeek(plainWax())
	r.Window = on(monday, 900, 915)
	offer := r.best(t)
	offer.Timeline[0].Time = on(monday, 1000, 1015)
	expectRefusal(t, CheckOffer(t.Context(), r.Salon, r.Visit, offer), ErrCannotBook)
}

func fullDays(first, last int) (calendar []Appointment) {
	for day := first; day <= last; day++ {
		calendar = append(calendar, onNorth(on(day, 900, 1700), on(day, 900, 1700)))
	}
	return calendar
}

func tintTestUntil(end time.Time) []SkinTest {
	return []SkinTest{{"tint", Span{time.Date(2027, 2, 1, 0, 0, 0, 0, time.UTC), end}}}
}

func TestASkinTestThatRunsOutBeforeThereIsRoom(t *testing.T) {
	r := anasWeek(plainTint())
	r.Appointments = fullDays(monday, tuesday)
	r.SkinTests = tintTestUntil(march(wednesday, 0, 0))
	r.expectRefused(t, ErrNeedsSkinTest, "tint")

	r.SkinTests = tintTestUntil(march(thursday, 0, 0))
	if got := r.best(t).Time; got != on(wednesday, 900, 920) {
		t.Errorf("got %v", got)
	}
}

func TestAFullSalonAsksOnlyForATestThatIsMissing(t *testing.T) {
	r := anasWeek(plainTint())
	r.Appointments = fullDays(monday, friday)
	r.SkinTests = tintTestUntil(march(wednesday, 0, 0))
	if offers, err := r.find(t.Context()); len(offers) != 0 || err != nil {
		t.Errorf("got %v and %v", offers, err)
	}

	r.SkinTests = nil
	r.expectRefused(t, ErrNeedsSkinTest, "tint")
}

func TestSkinTestsThatAreNeverValidTogether(t *testing.T) {
	r := anasWeek(plainLift(), plainTint())
	r.SkinTests = []SkinTest{{"tint", wholeDays(wednesday, friday)}, {"lift", wholeDays(monday, monday)}}
	r.expectRefused(t, ErrNeedsSkinTest, "lift", "tint")
}

func TestASkinTestThatCoversTheWindowIsNotNamed(t *testing.T) {
	r := anasWeek(plainLift(), plainTint())
	r.Appointments = fullDays(wednesday, friday)
	r.SkinTests = []SkinTest{{"lift", wholeDays(monday, friday)}, {"tint", wholeDays(wednesday, friday)}}
	r.expectRefused(t, ErrNeedsSkinTest, "tint")
}

func TestASkinTestThatEndsAMinuteTooSoon(t *testing.T) {
	r := anasWeek(plainTint())
	r.Window = wholeDays(monday, monday)
	r.Appointments = []Appointment{onNorth(on(monday, 900, 1640), on(monday, 900, 1640))}
	r.SkinTests = tintTestUntil(march(monday, 17, 0))
	r.expectOnlyOffer(t, on(monday, 1640, 1700), "north")

	r.SkinTests = tintTestUntil(march(monday, 16, 59))
	r.expectRefused(t, ErrNeedsSkinTest, "tint")
}

// One time with room shows that a new skin test would help, so the search needn't rank the rest.
func TestAskingForANewSkinTestStopsAtTheFirstRoom(t *testing.T) {
	r := anasWeek(plainTint())
	r.Window = Span{march(monday, 9, 0), march(monday, 9, 0).AddDate(7000, 0, 0)}
	r.StartEvery = time.Minute
	r.Technicians[0].Shifts = []Span{r.Window}
	r.SkinTests = tintTestUntil(march(monday, 9, 19))
	ctx, cancel := context.WithTimeout(t.Context(), 10*time.Second)
	defer cancel()
	_, err := r.find(ctx)
	expectRefusal(t, err, ErrNeedsSkinTest, "tint")
}

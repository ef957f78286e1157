package lashbrow

import (
	"errors"
	"math/rand"
	"regexp"
	"slices"
	"strings"
	"testing"
	"time"
)

// Days of March 2027.
const (
	monday = 1 + iota
	tuesday
	wednesday
	thursday
	friday
)

func march(day, hour, minute int) time.Time {
	return time.Date(2027, 3, day, hour, minute, 0, 0, time.UTC)
}

// on takes its times as a clock shows them, so 1415 is a quarter past two.
func on(day, start, end int) Span {
	return Span{march(day, start/100, start%100), march(day, end/100, end%100)}
}

func wholeDays(first, last int) Span { return Span{march(first, 0, 0), march(last+1, 0, 0)} }

func withoutAreas(name, skinTest string, minutes ...int) Treatment {
	t := treatment(name, name, 1000, minutes...)
	t.SkinTest = skinTest
	for i := range t.Steps {
		t.Steps[i].Areas = nil
	}
	return t
}

func plainWax() Treatment  { return withoutAreas("wax", "", 15) }
func plainTint() Treatment { return withoutAreas("tint", "tint", 10, 5, 5) }
func plainLift() Treatment { return withoutAreas("lift", "lift", 15, 10, 5) }

// anasWeek searches an empty week, in which Ana works from 9:00 to 17:00 each day.
func anasWeek(treatments ...Treatment) request {
	ana := Technician{Name: "Ana", Skills: []string{"wax", "tint", "lift"}}
	for day := monday; day <= friday; day++ {
		ana.Shifts = append(ana.Shifts, on(day, 900, 1700))
	}
	return request{
		Salon{Technicians: []Technician{ana}, Beds: []string{"north", "south"}},
		Visit{Treatments: treatments},
		Search{Window: wholeDays(monday, friday), StartEvery: 20 * time.Minute, MaxOffers: 10},
	}
}

func onNorth(stay, work Span) Appointment {
	return Appointment{"north", stay, []Work{{Technician: "Ana", Time: work}}}
}

// expectRefusal wants an error of just this kind, which quotes just these names, in this order.
func expectRefusal(t *testing.T, err, want error, names ...string) {
	t.Helper()
	for _, kind := range []error{ErrInvalid, ErrNeedsSkinTest, ErrCannotBook} {
		if errors.Is(err, kind) != (kind == want) {
			t.Errorf("got %v, want %v", err, want)
			return
		}
	}
	var quoted []string
	for _, match := range regexp.MustCompile(`"(.*?)"`).FindAllStringSubmatch(err.Error(), -1) {
		quoted = append(quoted, match[1])
	}
	if !slices.Equal(quoted, names) {
		t.Errorf("got %v, want it to name %q", err, names)
	}
}

func (r request) expectOnlyOffer(t *testing.T, stay Span, bed string) {
	t.Helper()
	offers, err := r.find(t.Context())
	if err != nil || len(offers) != 1 || offers[0].Time != stay || offers[0].Bed != bed {
		t.Errorf("got %v and %v, want just %v on %s", offers, err, stay, bed)
	}
}

func (r request) expectRefused(t *testing.T, want error, names ...string) {
	t.Helper()
	_, err := r.find(t.Context())
	expectRefusal(t, err, want, names...)
}

func TestAnAppointmentThatMovedWithoutItsTimeline(t *testing.T) {
	r := anasWeek(plainWax())
	r.Window = on(monday, 1400, 1415)
	offer := r.best(t)
	offer.Bed = "south"

	r.Appointments = []Appointment{onNorth(on(monday, 1400, 1500), on(monday, 1000, 1100))}
	r.expectRefused(t, ErrInvalid, "Ana", "north")
	expectRefusal(t, CheckOffer(t.Context(), r.Salon, r.Visit, offer), ErrInvalid, "Ana", "north")

	r.Window = wholeDays(friday, friday)
	r.expectRefused(t, ErrInvalid, "Ana", "north")

	r.Treatments = []Treatment{plainTint()} // The client has no test for this.
	r.expectRefused(t, ErrInvalid, "Ana", "north")
}

// anasMorning searches 9:00 to 12:00 on Monday for one offer. Each treatment is ten minutes of brow work.
func anasMorning(names ...string) request {
	r := anasWeek()
	r.Technicians[0] = Technician{"Ana", []string{"brows"}, []Span{on(monday, 900, 1700)}}
	for _, name := range names {
		r.Treatments = append(r.Treatments, treatment(name, "brows", 1000, 10))
	}
	r.Search = Search{Window: on(monday, 900, 1200), StartEvery: 5 * time.Minute, MaxOffers: 1}
	return r
}

func tenMinutesFrom(start time.Time) Span { return Span{start, start.Add(10 * time.Minute)} }

// expectMisplaced wants both calls to refuse the calendar for Ana's work on north, at this start.
func expectMisplaced(t *testing.T, calendar []Appointment, start string) {
	t.Helper()
	r := anasMorning("wax")
	offer := r.best(t)
	r.Appointments = calendar
	_, err := r.find(t.Context())
	for _, err := range []error{err, CheckOffer(t.Context(), r.Salon, r.Visit, offer)} {
		expectRefusal(t, err, ErrInvalid, "Ana", "north")
		if err == nil || !strings.Contains(err.Error(), start) {
			t.Fatalf("got %v, want it to give %s", err, start)
		}
	}
}

func TestMisplacedWorkIsRefusedWithItsAppointmentsStart(t *testing.T) {
	in2026 := func(month time.Month, day, hour int) Span {
		return tenMinutesFrom(time.Date(2026, month, day, hour, 0, 0, 0, time.UTC))
	}
	inMarch := onNorth(in2026(3, 1, 10), in2026(3, 1, 9))
	inFebruary := onNorth(in2026(2, 2, 14), in2026(2, 2, 15))
	expectMisplaced(t, []Appointment{inMarch, inFebruary}, "2026-03-01 10:00 UTC")
	expectMisplaced(t, []Appointment{inFebruary, inMarch}, "2026-02-02 14:00 UTC")
}

// All of these have the same technician and bed, so only the start can tell them apart.
func TestTheErrorFindsTheFirstMisplacedWorkInAnyCalendar(t *testing.T) {
	random := rand.New(rand.NewSource(1))
	drawSpan := func() Span {
		latest := lastMinute - 10
		minute := []int64{0, latest, random.Int63n(latest), random.Int63n(latest)}[random.Intn(4)]
		return tenMinutesFrom(time.Unix(minute*60, 0).In(zone))
	}
	for range 1000 {
		var calendar []Appointment
		for range 1 + random.Intn(8) {
			stay := drawSpan()
			appointment := onNorth(stay, stay)
			if random.Intn(2) == 0 {
				appointment.Timeline = append(appointment.Timeline, Work{Technician: "Ana", Time: drawSpan()})
			}
			calendar = append(calendar, appointment)
		}
		first := slices.IndexFunc(calendar, func(each Appointment) bool {
			return slices.ContainsFunc(each.Timeline, func(work Work) bool { return work.Time != each.Time })
		})
		if first >= 0 {
			expectMisplaced(t, calendar, calendar[first].Time.Start.UTC().Format("2006-01-02 15:04 UTC"))
		}
	}
}

func TestWorkMayFillItsAppointmentButNotOverrunIt(t *testing.T) {
	r := anasWeek(plainWax())
	r.Window = on(monday, 1400, 1515)
	stay := on(monday, 1400, 1500)
	r.Appointments = []Appointment{onNorth(stay, stay)}
	r.expectOnlyOffer(t, on(monday, 1500, 1515), "north")

	for _, work := range []Span{on(monday, 1359, 1500), on(monday, 1400, 1501)} {
		r.Appointments = []Appointment{onNorth(stay, work)}
		r.expectRefused(t, ErrInvalid, "Ana", "north")
	}
}

func TestAnAppointmentWithNoTimelineBlocksOnlyItsBed(t *testing.T) {
	r := anasWeek(plainWax())
	r.Window = on(monday, 1400, 1515)
	r.Appointments = []Appointment{{Bed: "north", Time: on(monday, 1400, 1500)}}
	if got := r.best(t); got.Time != on(monday, 1400, 1415) || got.Bed != "south" {
		t.Errorf("got %v", got)
	}
}

func TestAnOfferWithAMisplacedTimelineCannotBeBooked(t *testing.T) {
	r := anasWeek(plainWax())
	r.Window = on(monday, 900, 915)
	offer := r.best(t)
	offer.Timeline[0].Time = on(monday, 1000, 1015)
	expectRefusal(t, CheckOffer(t.Context(), r.Salon, r.Visit, offer), ErrCannotBook)
}

func fullDays(first, last int) (calendar []Appointment) {
	for day := first; day <= last; day++ {
		calendar = append(calendar, onNorth(on(day, 900, 1700), on(day, 900, 1700)))
	}
	return calendar
}

func tintTestUntil(end time.Time) []SkinTest {
	return []SkinTest{{"tint", Span{time.Date(2027, 2, 1, 0, 0, 0, 0, time.UTC), end}}}
}

func TestASkinTestThatRunsOutBeforeThereIsRoom(t *testing.T) {
	r := anasWeek(plainTint())
	r.Appointments = fullDays(monday, tuesday)
	r.SkinTests = tintTestUntil(march(wednesday, 0, 0))
	r.expectRefused(t, ErrNeedsSkinTest, "tint")

	r.SkinTests = tintTestUntil(march(thursday, 0, 0))
	if got := r.best(t).Time; got != on(wednesday, 900, 920) {
		t.Errorf("got %v", got)
	}
}

func TestAFullSalonAsksOnlyForATestThatIsMissing(t *testing.T) {
	r := anasWeek(plainTint())
	r.Appointments = fullDays(monday, friday)
	r.SkinTests = tintTestUntil(march(wednesday, 0, 0))
	if offers, err := r.find(t.Context()); len(offers) != 0 || err != nil {
		t.Errorf("got %v and %v", offers, err)
	}

	r.SkinTests = nil
	r.expectRefused(t, ErrNeedsSkinTest, "tint")
}

func TestSkinTestsThatAreNeverValidTogether(t *testing.T) {
	r := anasWeek(plainLift(), plainTint())
	r.SkinTests = []SkinTest{{"tint", wholeDays(wednesday, friday)}, {"lift", wholeDays(monday, monday)}}
	r.expectRefused(t, ErrNeedsSkinTest, "lift", "tint")
}

func TestASkinTestThatCoversTheWindowIsNotNamed(t *testing.T) {
	r := anasWeek(plainLift(), plainTint())
	r.Appointments = fullDays(wednesday, friday)
	r.SkinTests = []SkinTest{{"lift", wholeDays(monday, friday)}, {"tint", wholeDays(wednesday, friday)}}
	r.expectRefused(t, ErrNeedsSkinTest, "tint")
}

func TestASkinTestThatEndsAMinuteTooSoon(t *testing.T) {
	r := anasWeek(plainTint())
	r.Window = wholeDays(monday, monday)
	r.Appointments = []Appointment{onNorth(on(monday, 900, 1640), on(monday, 900, 1640))}
	r.SkinTests = tintTestUntil(march(monday, 17, 0))
	r.expectOnlyOffer(t, on(monday, 1640, 1700), "north")

	r.SkinTests = tintTestUntil(march(monday, 16, 59))
	r.expectRefused(t, ErrNeedsSkinTest, "tint")
}

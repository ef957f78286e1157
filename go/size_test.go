package lashbrow

import (
	"context"
	"fmt"
	"math"
	"testing"
	"time"
)

// With -v, this prints how long each search takes.
func TestFourWeeksOfALargeSalon(t *testing.T) {
	for _, visitsADay := range []int{0, 30, 55} {
		salon := largeSalon(t, visitsADay)
		expectNoDoubleBooking(t, salon.Appointments)
		for count := 2; count <= 6; count++ {
			visit := Visit{Treatments: menu()[:count], MaxPause: 5 * time.Minute}
			ctx, cancel := context.WithTimeout(t.Context(), time.Minute)
			began := time.Now()
			search := Search{Window: firstDays(days), StartEvery: 5 * time.Minute, MaxOffers: 10}
			offers, err := FindOffers(ctx, salon, visit, search)
			cancel()
			t.Logf("%d appointments, %d treatments: %v", len(salon.Appointments), count, time.Since(began))
			if len(offers) != 10 {
				t.Errorf("got %d offers and the error %v", len(offers), err)
			}
		}
	}
}

// With -v, this prints how long each search takes.
func TestFourWeeksAtThreePaces(t *testing.T) {
	for _, visitsADay := range []int{0, 30, 55} {
		salon := largeSalon(t, visitsADay)
		for _, count := range []int{2, 4, 6} {
			visit := Visit{Treatments: atThreePaces(salon, menu()[:count]), MaxPause: 5 * time.Minute}
			window := firstDays(days)
			if count == 6 && testing.Short() {
				window = firstDays(3) // slow/paces.sh searches all four weeks.
			}
			ctx, cancel := context.WithTimeout(t.Context(), 2*time.Minute)
			began := time.Now()
			search := Search{Window: window, StartEvery: 5 * time.Minute, MaxOffers: 10}
			offers, err := FindOffers(ctx, salon, visit, search)
			took := time.Since(began)
			cancel()
			t.Logf("%d appointments, %d treatments: %v", len(salon.Appointments), count, took)
			if len(offers) != 10 || (count == 2 && took >= time.Second) {
				t.Errorf("got %d offers and the error %v, in %v", len(offers), err, took)
			}
		}
	}
}

// With -v, this prints how long each search takes.
func TestFourWeeksTakeAboutAsLongWithASpacing(t *testing.T) {
	r := request{largeSalon(t, 0), Visit{Treatments: menu()[:2]}, Search{Window: firstDays(days), StartEvery: 5 * time.Minute}}
	timeWith := func(spacing time.Duration) time.Duration {
		began := time.Now()
		if offers, err := r.withSpacing(spacing).find(t.Context()); len(offers) != r.MaxOffers {
			t.Fatalf("got %d offers and the error %v", len(offers), err)
		}
		return time.Since(began)
	}
	for _, r.MaxOffers = range []int{10, 1000} {
		for _, spacing := range []time.Duration{10 * time.Minute, time.Hour, 7 * 24 * time.Hour} {
			// It gets three tries, since another program may slow one down.
			var plain, spaced time.Duration
			for try := 0; try == 0 || (try < 3 && spaced > 3*plain); try++ {
				plain, spaced = timeWith(0), timeWith(spacing)
			}
			t.Logf("%d offers: %v, or %v with a spacing of %v", r.MaxOffers, plain, spaced, spacing)
			if spaced > 3*plain {
				t.Error("the spacing slowed the search down")
			}
		}
	}
}

// These can go in any order, and the search mustn't try them all.
func TestEightTreatmentsWithoutWaits(t *testing.T) {
	visit := Visit{MaxPause: 5 * time.Minute}
	for i := range 8 {
		visit.Treatments = append(visit.Treatments, treatment(fmt.Sprint("wax ", i), "wax", 1000, 5+i))
	}
	ctx, cancel := context.WithTimeout(t.Context(), time.Minute)
	defer cancel()
	search := Search{Window: firstDays(7), StartEvery: 5 * time.Minute, MaxOffers: 10}
	offers, err := FindOffers(ctx, largeSalon(t, 30), visit, search)
	if len(offers) != 10 {
		t.Errorf("got %d offers and the error %v", len(offers), err)
	}
}

// repeated has the salon's four weeks so many times over.
func repeated(salon Salon, times int) Salon {
	long := Salon{Beds: salon.Beds, UsefulGap: salon.UsefulGap}
	for _, technician := range salon.Technicians {
		long.Technicians = append(long.Technicians, Technician{Name: technician.Name, Skills: technician.Skills})
	}
	for round := range times {
		later := func(span Span) Span { return daysLater(round*days, span) }
		for i, technician := range salon.Technicians {
			for _, span := range technician.Shifts {
				long.Technicians[i].Shifts = append(long.Technicians[i].Shifts, later(span))
			}
		}
		for _, appointment := range salon.Appointments {
			moved := Appointment{Bed: appointment.Bed, Time: later(appointment.Time)}
			for _, work := range appointment.Timeline {
				moved.Timeline = append(moved.Timeline, Work{Technician: work.Technician, Time: later(work.Time)})
			}
			long.Appointments = append(long.Appointments, moved)
		}
	}
	return long
}

// timeOf is how long it takes to search the first weeks of a salon, four weeks to a round.
func timeOf(t *testing.T, salon Salon, rounds, maxOffers int) time.Duration {
	t.Helper()
	long, visit := repeated(salon, rounds), Visit{Treatments: menu()[:2]}
	began := time.Now()
	search := Search{Window: firstDays(rounds * days), StartEvery: 5 * time.Minute, MaxOffers: maxOffers}
	offers, err := FindOffers(t.Context(), long, visit, search)
	if len(offers) < 10 {
		t.Fatalf("got %d offers and the error %v", len(offers), err)
	}
	return time.Since(began)
}

// A page that shows which days have room has to ask for every offer. Sixteen times the calendar
// should take 16 times as long, and work that grows with its square would take 256 times.
func TestTimeGrowsWithTheCalendarAndNotItsSquare(t *testing.T) {
	for _, visitsADay := range []int{0, 30, 55} {
		salon := largeSalon(t, visitsADay)
		for _, maxOffers := range []int{10, math.MaxInt} {
			// It gets three tries, since another program may slow one down.
			var short, long time.Duration
			for try := 0; try == 0 || (try < 3 && long > 64*short); try++ {
				short = timeOf(t, salon, 1, maxOffers)
				long = timeOf(t, salon, 16, maxOffers)
			}
			if long > 64*short {
				t.Errorf("%d visits a day, up to %d offers: %v grew to %v", visitsADay, maxOffers, short, long)
			}
		}
	}
}

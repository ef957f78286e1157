package lashbrow

import (
	"fmt"
	"math"
	"testing"
	"time"
)

func TestFourWeeksOfALargeSalon(t *testing.T) {
	for _, visitsADay := range []int{0, 30, 55} {
		salon := largeSalon(t, visitsADay)
		expectNoDoubleBooking(t, salon.Appointments)
		for count := 2; count <= 6; count++ {
			visit := Visit{Treatments: menu()[:count], MaxPause: 5 * time.Minute}
			request{salon, visit, fourWeeks}.expectCount(t, 10, time.Minute)
		}
	}
}

func TestFourWeeksAtThreePaces(t *testing.T) {
	for _, visitsADay := range []int{0, 30, 55} {
		salon := largeSalon(t, visitsADay)
		for _, count := range []int{2, 4, 6} {
			visit := Visit{Treatments: atThreePaces(salon, menu()[:count]), MaxPause: 5 * time.Minute}
			r, limit := request{salon, visit, fourWeeks}, 2*time.Minute
			if count == 2 {
				limit = time.Second
			}
			if count == 6 && testing.Short() {
				r.Window = firstDays(3) // slow/paces.sh searches all four weeks.
			}
			r.expectCount(t, 10, limit)
		}
	}
}

// expectAtMostTimes wants the second search to take at most so many times as long as the first, and
// each to have at least so many offers. It gets three tries, since another program may slow one down.
func expectAtMostTimes(t *testing.T, factor time.Duration, first, second request, leastOffers int) {
	t.Helper()
	for range 3 {
		var took [2]time.Duration
		for i, r := range []request{first, second} {
			var offers []Offer
			if offers, took[i] = r.timed(t, 2*time.Minute); len(offers) < leastOffers || len(offers) > r.MaxOffers {
				t.Fatalf("got %d offers", len(offers))
			}
		}
		t.Logf("%v, and then %v", took[0], took[1])
		if took[1] <= factor*took[0] {
			return
		}
	}
	t.Errorf("the second search took over %d times as long", factor)
}

func TestFourWeeksTakeAboutAsLongWithASpacing(t *testing.T) {
	r := request{largeSalon(t, 0), Visit{Treatments: menu()[:2]}, fourWeeks}
	for _, r.MaxOffers = range []int{10, 1000} {
		for _, spacing := range []time.Duration{10 * time.Minute, time.Hour, 7 * 24 * time.Hour} {
			t.Run(fmt.Sprint(r.MaxOffers, " offers ", spacing, " apart"), func(t *testing.T) {
				expectAtMostTimes(t, 3, r, r.withSpacing(spacing), r.MaxOffers)
			})
		}
	}
}

// These can go in any order, and the search mustn't try them all.
func TestEightTreatmentsWithoutWaits(t *testing.T) {
	visit := Visit{MaxPause: 5 * time.Minute}
	for i := range 8 {
		visit.Treatments = append(visit.Treatments, treatment(fmt.Sprint("wax ", i), "wax", 1000, 5+i))
	}
	r := request{largeSalon(t, 30), visit, fourWeeks}
	r.Window = firstDays(7)
	r.expectCount(t, 10, time.Minute)
}

// repeated has the salon's four weeks so many times over.
func repeated(salon Salon, times int) Salon {
	long := Salon{Beds: salon.Beds, UsefulGap: salon.UsefulGap}
	for _, technician := range salon.Technicians {
		long.Technicians = append(long.Technicians, Technician{Name: technician.Name, Skills: technician.Skills})
	}
	for round := range times {
		later := func(span Span) Span { return daysLater(round*days, span) }
		for i, technician := range salon.Technicians {
			for _, span := range technician.Shifts {
				long.Technicians[i].Shifts = append(long.Technicians[i].Shifts, later(span))
			}
		}
		for _, appointment := range salon.Appointments {
			moved := Appointment{Bed: appointment.Bed, Time: later(appointment.Time)}
			for _, work := range appointment.Timeline {
				moved.Timeline = append(moved.Timeline, Work{Technician: work.Technician, Time: later(work.Time)})
			}
			long.Appointments = append(long.Appointments, moved)
		}
	}
	return long
}

// A page that shows which days have room has to ask for every offer. Sixteen times the calendar
// should take 16 times as long, and work that grows with its square would take 256 times.
func TestTimeGrowsWithTheCalendarAndNotItsSquare(t *testing.T) {
	for _, visitsADay := range []int{0, 30, 55} {
		salon := largeSalon(t, visitsADay)
		for _, maxOffers := range []int{10, math.MaxInt} {
			over := func(rounds int) request {
				search := Search{Window: firstDays(rounds * days), StartEvery: 5 * time.Minute, MaxOffers: maxOffers}
				return request{repeated(salon, rounds), Visit{Treatments: menu()[:2]}, search}
			}
			t.Run(fmt.Sprint(visitsADay, " a day, up to ", maxOffers, " offers"), func(t *testing.T) {
				expectAtMostTimes(t, 64, over(1), over(16), 10)
			})
		}
	}
}

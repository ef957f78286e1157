package lashbrow

// The salon in which size_test.go and hard_visits_test.go search, and how they time a search.

import (
	"fmt"
	"math"
	"math/rand"
	"testing"
	"time"
)

const days = 28

// firstDays is a window of so many days, from when the salon opens on Monday.
func firstDays(count int) Span { return Span{at("09:00"), at("09:00").AddDate(0, 0, count)} }

var (
	fourWeeks = Search{Window: firstDays(days), StartEvery: 5 * time.Minute, MaxOffers: 10}
	firstDay  = Search{Window: firstDays(1), StartEvery: 5 * time.Minute, MaxOffers: math.MaxInt}
)

func menu() []Treatment {
	lashTint := treatment("lash tint", "lashes", 2000, 6, 9, 4)
	lashTint.After = []string{"lash lift"}
	browTint := treatment("brow tint", "brows", 2500, 8, 7, 5)
	browTint.After = []string{"lamination"}
	return []Treatment{
		treatment("lash lift", "lashes", 6500, 15, 10, 5, 10, 5),
		browTint,
		treatment("lamination", "brows", 5500, 7, 8, 4, 8, 6),
		lashTint,
		treatment("lip wax", "wax", 1200, 7),
		treatment("mask", "wax", 1800, 3, 15, 3),
		treatment("chin wax", "wax", 1200, 6),
		treatment("lip mask", "wax", 900, 2, 10, 1),
	}
}

// largeSalon has eight technicians and six beds for four weeks, and tries to book so many visits a day.
func largeSalon(t testing.TB, visitsADay int) Salon {
	salon := Salon{Beds: []string{"1", "2", "3", "4", "5", "6"}, UsefulGap: 20 * time.Minute}
	skills := []string{"lashes", "brows", "wax", "lashes", "brows"}
	for i := range 8 {
		technician := Technician{Name: fmt.Sprint("technician ", i), Skills: skills[i%3 : i%3+2+i%2]}
		lunch := lasting(at("12:00").Add(minutes(15*i)), 30*time.Minute)
		technician.Shifts = daily(days, Span{at("09:00"), lunch.Start}, Span{lunch.End, at("19:00")})
		salon.Technicians = append(salon.Technicians, technician)
	}

	random := rand.New(rand.NewSource(1))
	for day := range days {
		today := salon
		today.Appointments = nil
		for range visitsADay {
			first, start := random.Intn(5), at("09:00").AddDate(0, 0, day).Add(minutes(5*random.Intn(110)))
			visit := Visit{Treatments: menu()[first : first+1+random.Intn(2)]}
			search := Search{Window: lasting(start, 90*time.Minute), StartEvery: 5 * time.Minute, MaxOffers: 1}
			offers, err := FindOffers(t.Context(), today, visit, search)
			if err != nil {
				t.Fatal(err)
			}
			if len(offers) > 0 {
				today.Appointments = append(today.Appointments, offers[0].Appointment)
			}
		}
		salon.Appointments = append(salon.Appointments, today.Appointments...)
	}
	return salon
}

// atThreePaces makes three technicians take 80% of the usual time, and two take 150%.
func atThreePaces(salon Salon, treatments []Treatment) []Treatment {
	for i, usual := range treatments {
		for j, technician := range salon.Technicians {
			percent := []int64{100, 80, 150}[j/3]
			terms := Terms{Technician: technician.Name, Price: cents(usual.Price * 100 / percent)}
			for _, step := range usual.Steps {
				if step.Kind == HandsOn {
					terms.HandsOn = append(terms.HandsOn, (step.Duration * time.Duration(percent) / 100).Round(time.Minute))
				}
			}
			treatments[i].Terms = append(treatments[i].Terms, terms)
		}
	}
	return treatments
}

// timed fails the test if the search gives an error, or takes longer than the limit.
func (r request) timed(t *testing.T, limit time.Duration) ([]Offer, time.Duration) {
	t.Helper()
	began := time.Now()
	offers, err := r.findWithin(t, limit)
	took := time.Since(began)
	if err != nil || took >= limit {
		t.Fatalf("got the error %v, in %v", err, took)
	}
	return offers, took
}

// expectCount wants so many offers within the limit, each of which can be booked. With -v, it prints
// how long the search took.
func (r request) expectCount(t *testing.T, count int, limit time.Duration) []Offer {
	t.Helper()
	offers, took := r.timed(t, limit)
	t.Logf("%d appointments, %d treatments: %v", len(r.Appointments), len(r.Treatments), took)
	if len(offers) != count {
		t.Fatalf("got %d offers, want %d", len(offers), count)
	}
	r.expectBookable(t, offers)
	return offers
}

package lashbrow

import (
	"context"
	"fmt"
	"math"
	"math/rand"
	"testing"
	"time"
)

const days = 28

func menu() []Treatment {
	lashTint := treatment("lash tint", "lashes", 2000, 6, 9, 4)
	lashTint.After = []string{"lash lift"}
	browTint := treatment("brow tint", "brows", 2500, 8, 7, 5)
	browTint.After = []string{"lamination"}
	return []Treatment{
		treatment("lash lift", "lashes", 6500, 15, 10, 5, 10, 5),
		browTint,
		treatment("lamination", "brows", 5500, 7, 8, 4, 8, 6),
		lashTint,
		treatment("lip wax", "wax", 1200, 7),
		treatment("mask", "wax", 1800, 3, 15, 3),
		treatment("chin wax", "wax", 1200, 6),
		treatment("lip mask", "wax", 900, 2, 10, 1),
	}
}

// largeSalon has eight technicians and six beds for four weeks, and tries to book so many visits a day.
func largeSalon(t testing.TB, visitsADay int) Salon {
	salon := Salon{Beds: []string{"1", "2", "3", "4", "5", "6"}, UsefulGap: 20 * time.Minute}
	skills := []string{"lashes", "brows", "wax", "lashes", "brows"}
	for i := range 8 {
		technician := Technician{Name: fmt.Sprint("technician ", i), Skills: skills[i%3 : i%3+2+i%2]}
		for day := range days {
			start, lunch := day*1440, day*1440+180+15*i
			technician.Shifts = append(technician.Shifts, at(start, lunch), at(lunch+30, start+600))
		}
		salon.Technicians = append(salon.Technicians, technician)
	}

	random := rand.New(rand.NewSource(1))
	for day := range days {
		today := salon
		today.Appointments = nil
		for range visitsADay {
			first, start := random.Intn(5), day*1440+5*random.Intn(110)
			visit := Visit{Treatments: menu()[first : first+1+random.Intn(2)]}
			search := Search{Window: at(start, start+90), StartEvery: 5 * time.Minute, MaxOffers: 1}
			offers, err := FindOffers(t.Context(), today, visit, search)
			if err != nil {
				t.Fatal(err)
			}
			if len(offers) > 0 {
				today.Appointments = append(today.Appointments, offers[0].Appointment)
			}
		}
		salon.Appointments = append(salon.Appointments, today.Appointments...)
	}
	return salon
}

// With -v, this prints how long each search takes.
func TestFourWeeksOfALargeSalon(t *testing.T) {
	for _, visitsADay := range []int{0, 30, 55} {
		salon := largeSalon(t, visitsADay)
		expectNoDoubleBooking(t, salon.Appointments)
		for count := 2; count <= 6; count++ {
			visit := Visit{Treatments: menu()[:count], MaxPause: 5 * time.Minute}
			ctx, cancel := context.WithTimeout(t.Context(), time.Minute)
			began := time.Now()
			search := Search{Window: at(0, days*1440), StartEvery: 5 * time.Minute, MaxOffers: 10}
			offers, err := FindOffers(ctx, salon, visit, search)
			cancel()
			t.Logf("%d appointments, %d treatments: %v", len(salon.Appointments), count, time.Since(began))
			if len(offers) != 10 {
				t.Errorf("got %d offers and the error %v", len(offers), err)
			}
		}
	}
}

// atThreePaces makes three technicians take 80% of the usual time, and two take 150%.
func atThreePaces(salon Salon, treatments []Treatment) []Treatment {
	for i, usual := range treatments {
		for j, technician := range salon.Technicians {
			percent := []int64{100, 80, 150}[j/3]
			terms := Terms{Technician: technician.Name, Price: cents(usual.Price * 100 / percent)}
			for _, step := range usual.Steps {
				if step.Kind == HandsOn {
					terms.HandsOn = append(terms.HandsOn, (step.Duration * time.Duration(percent) / 100).Round(time.Minute))
				}
			}
			treatments[i].Terms = append(treatments[i].Terms, terms)
		}
	}
	return treatments
}

// With -v, this prints how long each search takes.
func TestFourWeeksAtThreePaces(t *testing.T) {
	for _, visitsADay := range []int{0, 30, 55} {
		salon := largeSalon(t, visitsADay)
		for _, count := range []int{2, 4, 6} {
			visit := Visit{Treatments: atThreePaces(salon, menu()[:count]), MaxPause: 5 * time.Minute}
			window := at(0, days*1440)
			if count == 6 && testing.Short() {
				window = at(0, 3*1440) // slow/paces.sh searches all four weeks.
			}
			ctx, cancel := context.WithTimeout(t.Context(), 2*time.Minute)
			began := time.Now()
			search := Search{Window: window, StartEvery: 5 * time.Minute, MaxOffers: 10}
			offers, err := FindOffers(ctx, salon, visit, search)
			took := time.Since(began)
			cancel()
			t.Logf("%d appointments, %d treatments: %v", len(salon.Appointments), count, took)
			if len(offers) != 10 || (count == 2 && took >= time.Second) {
				t.Errorf("got %d offers and the error %v, in %v", len(offers), err, took)
			}
		}
	}
}

// With -v, this prints how long each search takes.
func TestFourWeeksTakeAboutAsLongWithASpacing(t *testing.T) {
	r := request{largeSalon(t, 0), Visit{Treatments: menu()[:2]}, Search{Window: at(0, days*1440), StartEvery: 5 * time.Minute}}
	timeWith := func(spacing time.Duration) time.Duration {
		began := time.Now()
		if offers, err := r.withSpacing(spacing).find(t.Context()); len(offers) != r.MaxOffers {
			t.Fatalf("got %d offers and the error %v", len(offers), err)
		}
		return time.Since(began)
	}
	for _, r.MaxOffers = range []int{10, 1000} {
		for _, spacing := range []time.Duration{10 * time.Minute, time.Hour, 7 * 24 * time.Hour} {
			// It gets three tries, since another program may slow one down.
			var plain, spaced time.Duration
			for try := 0; try == 0 || (try < 3 && spaced > 3*plain); try++ {
				plain, spaced = timeWith(0), timeWith(spacing)
			}
			t.Logf("%d offers: %v, or %v with a spacing of %v", r.MaxOffers, plain, spaced, spacing)
			if spaced > 3*plain {
				t.Error("the spacing slowed the search down")
			}
		}
	}
}

// These can go in any order, and the search mustn't try them all.
func TestEightTreatmentsWithoutWaits(t *testing.T) {
	visit := Visit{MaxPause: 5 * time.Minute}
	for i := range 8 {
		visit.Treatments = append(visit.Treatments, treatment(fmt.Sprint("wax ", i), "wax", 1000, 5+i))
	}
	ctx, cancel := context.WithTimeout(t.Context(), time.Minute)
	defer cancel()
	search := Search{Window: at(0, 7*1440), StartEvery: 5 * time.Minute, MaxOffers: 10}
	offers, err := FindOffers(ctx, largeSalon(t, 30), visit, search)
	if len(offers) != 10 {
		t.Errorf("got %d offers and the error %v", len(offers), err)
	}
}

// repeated has the salon's four weeks so many times over.
func repeated(salon Salon, times int) Salon {
	long := Salon{Beds: salon.Beds, UsefulGap: salon.UsefulGap}
	for _, technician := range salon.Technicians {
		long.Technicians = append(long.Technicians, Technician{Name: technician.Name, Skills: technician.Skills})
	}
	for round := range times {
		shift := time.Duration(round) * days * 24 * time.Hour
		later := func(span Span) Span { return Span{span.Start.Add(shift), span.End.Add(shift)} }
		for i, technician := range salon.Technicians {
			for _, span := range technician.Shifts {
				long.Technicians[i].Shifts = append(long.Technicians[i].Shifts, later(span))
			}
		}
		for _, appointment := range salon.Appointments {
			moved := Appointment{Bed: appointment.Bed, Time: later(appointment.Time)}
			for _, work := range appointment.Timeline {
				moved.Timeline = append(moved.Timeline, Work{Technician: work.Technician, Time: later(work.Time)})
			}
			long.Appointments = append(long.Appointments, moved)
		}
	}
	return long
}

// timeOf is how long it takes to search the first weeks of a salon, four weeks to a round.
func timeOf(t *testing.T, salon Salon, rounds, maxOffers int) time.Duration {
	t.Helper()
	long, visit := repeated(salon, rounds), Visit{Treatments: menu()[:2]}
	began := time.Now()
	search := Search{Window: at(0, rounds*days*1440), StartEvery: 5 * time.Minute, MaxOffers: maxOffers}
	offers, err := FindOffers(t.Context(), long, visit, search)
	if len(offers) < 10 {
		t.Fatalf("got %d offers and the error %v", len(offers), err)
	}
	return time.Since(began)
}

// A page that shows which days have room has to ask for every offer. Sixteen times the calendar
// should take 16 times as long, and work that grows with its square would take 256 times.
func TestTimeGrowsWithTheCalendarAndNotItsSquare(t *testing.T) {
	for _, visitsADay := range []int{0, 30, 55} {
		salon := largeSalon(t, visitsADay)
		for _, maxOffers := range []int{10, math.MaxInt} {
			// It gets three tries, since another program may slow one down.
			var short, long time.Duration
			for try := 0; try == 0 || (try < 3 && long > 64*short); try++ {
				short = timeOf(t, salon, 1, maxOffers)
				long = timeOf(t, salon, 16, maxOffers)
			}
			if long > 64*short {
				t.Errorf("%d visits a day, up to %d offers: %v grew to %v", visitsADay, maxOffers, short, long)
			}
		}
	}
}

// One time with room shows that a new skin test would help, so the search needn't rank the rest.
func TestAskingForANewSkinTestStopsAtTheFirstRoom(t *testing.T) {
	r := anasWeek(plainTint())
	r.Window = Span{march(monday, 9, 0), march(monday, 9, 0).AddDate(7000, 0, 0)}
	r.StartEvery = time.Minute
	r.Technicians[0].Shifts = []Span{r.Window}
	r.SkinTests = tintTestUntil(march(monday, 9, 19))
	ctx, cancel := context.WithTimeout(t.Context(), 10*time.Second)
	defer cancel()
	_, err := r.find(ctx)
	expectRefusal(t, err, ErrNeedsSkinTest, "tint")
}

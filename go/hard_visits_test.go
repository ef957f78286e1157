package lashbrow

import (
	"fmt"
	"math/rand"
	"slices"
	"testing"
	"time"
)

// expectFirstDay asks for every offer, and checks their number, their range and some of their lengths.
func expectFirstDay(t *testing.T, salon Salon, visit Visit, count int, first, last string, lasts map[string]int) {
	t.Helper()
	var starts []string
	got := map[string]int{}
	for _, offer := range (request{salon, visit, firstDay}).expectCount(t, count, 10*time.Second) {
		start := offer.Time.Start.Format("15:04")
		starts = append(starts, start)
		got[start] = int(offer.Time.End.Sub(offer.Time.Start) / time.Minute)
	}
	if slices.Min(starts) != first || slices.Max(starts) != last {
		t.Errorf("got offers at %v", starts)
	}
	for start, want := range lasts {
		if got[start] != want {
			t.Errorf("the offer at %s lasts %d minutes, want %d", start, got[start], want)
		}
	}
}

// withHours gives one technician the same shift each day.
func withHours(salon Salon, technician int, shift Span) Salon {
	salon.Technicians = slices.Clone(salon.Technicians)
	salon.Technicians[technician].Shifts = daily(days, shift)
	return salon
}

// withLateTechnician has six treatments. Those that are wished for need technician 0, who starts at 13:00.
func withLateTechnician(t *testing.T, pause time.Duration, wishedFor ...string) (Salon, Visit) {
	salon := withHours(largeSalon(t, 0), 0, between("13:00", "19:00"))
	visit := Visit{Treatments: atThreePaces(salon, menu()[:6]), MaxPause: pause}
	for i, each := range visit.Treatments {
		if slices.Contains(wishedFor, each.Name) {
			visit.Treatments[i].Accepted = []string{"technician 0"}
		}
	}
	return salon, visit
}

func TestFourWeeksWithAPauseAndALateTechnician(t *testing.T) {
	for _, pause := range []time.Duration{15 * time.Minute, 30 * time.Minute, time.Hour} {
		t.Run(fmt.Sprint(pause), func(t *testing.T) {
			salon, visit := withLateTechnician(t, pause, "lash lift", "lash tint")
			request{salon, visit, fourWeeks}.expectCount(t, 10, 10*time.Second)
		})
	}
}

// The lash tint could start at 9:00, but it can't fill the morning, since it comes after the lift.
func TestFourWeeksWithALateTechnicianForJustTheLift(t *testing.T) {
	salon, visit := withLateTechnician(t, 30*time.Minute, "lash lift")
	request{salon, visit, fourWeeks}.expectCount(t, 10, 10*time.Second)
}

func TestEveryOfferWithAPauseAndALateTechnician(t *testing.T) {
	salon, visit := withLateTechnician(t, 30*time.Minute, "lash lift", "lash tint")
	lasts := map[string]int{"09:15": 289, "12:30": 94, "12:55": 83}
	for start := at("13:00"); !start.After(at("17:35")); start = start.Add(5 * time.Minute) {
		lasts[start.Format("15:04")] = 82
	}
	expectFirstDay(t, salon, visit, 101, "09:15", "17:35", lasts)
}

func longWaits() []Treatment {
	return []Treatment{
		treatment("lash tint", "lashes", 2000, 5, 10, 5),
		treatment("microblading", "brows", 30000, 20, 45, 75, 10, 10),
		treatment("foot peel", "wax", 3000, 5, 60, 5),
		treatment("lip wax", "wax", 1200, 7),
		treatment("lip blush", "wax", 25000, 5, 40, 90),
		treatment("hand mask", "wax", 1800, 3, 30, 3),
	}
}

func TestFourWeeksWithLongWaits(t *testing.T) {
	for _, visitsADay := range []int{0, 30} {
		salon := largeSalon(t, visitsADay)
		t.Run(fmt.Sprint(visitsADay, " a day"), func(t *testing.T) {
			request{salon, Visit{Treatments: longWaits()}, fourWeeks}.expectCount(t, 10, 10*time.Second)
		})
		t.Run(fmt.Sprint(visitsADay, " a day at three paces"), func(t *testing.T) {
			request{salon, Visit{Treatments: atThreePaces(salon, longWaits())}, fourWeeks}.expectCount(t, 10, 10*time.Second)
		})
	}
}

// Each technician's lunch is longer than the pause, so a morning's visit can't go on after it.
func TestFourWeeksWithLongWaitsAndOneTechnician(t *testing.T) {
	salon := largeSalon(t, 0)
	visit := Visit{Treatments: atThreePaces(salon, longWaits()), MaxPause: 15 * time.Minute, OneTechnician: true}
	request{salon, visit, fourWeeks}.expectCount(t, 10, 10*time.Second)
}

// Any two of the long treatments would be over much sooner than all three.
func TestFourWeeksWithThreeLongTreatments(t *testing.T) {
	salon := largeSalon(t, 0)
	treatments := append(longWaits()[1:], treatment("extensions", "lashes", 9000, 60, 20, 15))
	r := request{salon, Visit{Treatments: atThreePaces(salon, treatments), MaxPause: time.Hour}, fourWeeks}
	limit := time.Minute
	if testing.Short() {
		r.Window, limit = firstDays(4), 10*time.Second // slow/paces.sh searches all four weeks.
	}
	r.expectCount(t, 10, limit)
}

func TestEveryOfferWithLongWaits(t *testing.T) {
	lasts := map[string]int{"09:00": 280, "09:10": 345, "12:40": 285, "14:20": 280}
	expectFirstDay(t, largeSalon(t, 0), Visit{Treatments: longWaits()}, 65, "09:00", "14:20", lasts)
}

func TestEveryOfferWithLongWaitsAtThreePaces(t *testing.T) {
	salon := largeSalon(t, 0)
	lasts := map[string]int{"09:00": 241, "09:15": 307, "11:15": 259, "14:55": 241}
	expectFirstDay(t, salon, Visit{Treatments: atThreePaces(salon, longWaits())}, 72, "09:00", "14:55", lasts)
}

// drawVisit has six treatments from a wide menu, with any mix of paces, pause, odd hours and wishes.
func drawVisit(random *rand.Rand, salon Salon) (Salon, Visit) {
	others := []Treatment{
		treatment("henna", "brows", 3500, 12, 35, 8),
		treatment("extensions", "lashes", 9000, 60, 20, 15),
		treatment("face peel", "wax", 5000, 10, 50, 6, 20, 4),
	}
	everything := slices.Concat(menu()[:3], menu()[5:], longWaits(), others)
	treatments := [][]Treatment{menu(), longWaits(), everything, everything}[random.Intn(4)]
	random.Shuffle(len(treatments), func(i, j int) { treatments[i], treatments[j] = treatments[j], treatments[i] })
	visit := Visit{Treatments: treatments[:6], MaxPause: []time.Duration{0, 0, 5, 15, 30, 60}[random.Intn(6)] * time.Minute}
	for _, each := range visit.Treatments {
		for i, step := range each.Steps {
			each.Steps[i].Duration = (step.Duration * time.Duration(75+random.Intn(51)) / 100).Round(time.Minute)
		}
	}
	if random.Intn(2) == 0 {
		visit.Treatments = atThreePaces(salon, visit.Treatments)
	}

	switch random.Intn(4) {
	case 0:
		visit.OneTechnician = true
	case 1, 2:
		favorite, start := random.Intn(8), 30*random.Intn(15)
		end := min(start+180+30*random.Intn(10), 600)
		salon = withHours(salon, favorite, Span{at("09:00").Add(minutes(start)), at("09:00").Add(minutes(end))})
		technician := salon.Technicians[favorite]
		for i, each := range visit.Treatments {
			if slices.Contains(technician.Skills, each.Skill) && random.Intn(2) == 0 {
				visit.Treatments[i].Accepted = []string{technician.Name}
			}
		}
	}
	return salon, visit
}

// Whatever the client asks for, a day's offers come while a booking page is still waiting.
func TestADayIsQuickForSixDrawnTreatments(t *testing.T) {
	salons := []Salon{largeSalon(t, 0), largeSalon(t, 30)}
	draws := 1000 // slow/paces.sh tries them all.
	if testing.Short() {
		draws = 100
	}
	for seed := range draws {
		t.Run(fmt.Sprint(seed), func(t *testing.T) {
			salon, visit := drawVisit(rand.New(rand.NewSource(int64(seed))), salons[seed%2])
			r := request{salon, visit, firstDay}
			offers, took := r.timed(t, 3*time.Second)
			t.Log(took)
			r.expectBookable(t, offers)
		})
	}
}

package lashbrow

import (
	"context"
	"errors"
	"fmt"
	"reflect"
	"strings"
	"testing"
	"time"
)

var zone = time.FixedZone("salon", 5*3600+1800)

// at is a span, in minutes from 9:00 on the tests' day.
func at(start, end int) Span {
	return Span{time.Date(2027, 3, 5, 9, start, 0, 0, zone), time.Date(2027, 3, 5, 9, end, 0, 0, zone)}
}

// treatment has hands-on steps and waits in turn, of the given minutes.
func treatment(name, skill string, price int64, minutes ...int) Treatment {
	t := Treatment{Name: name, Skill: skill, Price: price}
	for i, n := range minutes {
		kind := []StepKind{HandsOn, Wait}[i%2]
		t.Steps = append(t.Steps, Step{fmt.Sprint("step ", i), kind, time.Duration(n) * time.Minute, []string{name}})
	}
	return t
}

func cents(price int64) *int64 { return &price }

type request struct {
	Salon
	Visit
	Search
}

func liftAndTint() request {
	tint := treatment("tint", "brows", 2500, 8, 7, 5)
	tint.SkinTest = "dye"
	return request{
		Salon{
			Technicians: []Technician{
				{"Ana", []string{"lashes"}, []Span{at(0, 480)}},
				{"Zoë", []string{"brows"}, []Span{at(0, 480)}},
			},
			Beds: []string{"window", "back"},
		},
		Visit{
			Treatments: []Treatment{treatment("lift", "lashes", 6500, 15, 10, 5, 10, 5), tint},
			SkinTests:  []SkinTest{{"dye", at(0, 480)}},
		},
		Search{Window: at(0, 480), StartEvery: 5 * time.Minute, MaxOffers: 3},
	}
}

func (r request) find(ctx context.Context) ([]Offer, error) {
	return FindOffers(ctx, r.Salon, r.Visit, r.Search)
}

func (r request) best(t *testing.T) Offer {
	t.Helper()
	offers, err := r.find(t.Context())
	if err != nil || len(offers) == 0 {
		t.Fatalf("got %d offers and the error %v", len(offers), err)
	}
	return offers[0]
}

func TestAWholeOffer(t *testing.T) {
	r := liftAndTint()
	r.UsefulGap = 15 * time.Minute
	r.Appointments = []Appointment{{"window", at(0, 30), []Work{{Technician: "Ana", Time: at(15, 25)}}}}
	want := Offer{
		Appointment: Appointment{"back", at(0, 45), []Work{
			{"Ana", at(0, 15), "lift", "step 0"},
			{"Zoë", at(15, 23), "tint", "step 0"},
			{"Ana", at(25, 30), "lift", "step 2"},
			{"Zoë", at(30, 35), "tint", "step 2"},
			{"Ana", at(40, 45), "lift", "step 4"},
		}},
		Treatments: []PlannedTreatment{
			{"lift", "Ana", at(0, 45), []PlannedStep{
				{"step 0", HandsOn, at(0, 15)}, {"step 1", Wait, at(15, 25)}, {"step 2", HandsOn, at(25, 30)},
				{"step 3", Wait, at(30, 40)}, {"step 4", HandsOn, at(40, 45)},
			}, 6500},
			{"tint", "Zoë", at(15, 35), []PlannedStep{
				{"step 0", HandsOn, at(15, 23)}, {"step 1", Wait, at(23, 30)}, {"step 2", HandsOn, at(30, 35)},
			}, 2500},
		},
		Price:           9000,
		StrandedMinutes: 10 + 7,
	}
	if got := r.best(t); !reflect.DeepEqual(got, want) {
		t.Errorf("got  %v\nwant %v", got, want)
	}
}

func TestOrderAreasAndPausesReachTheLibrary(t *testing.T) {
	for name, c := range map[string]struct {
		change func(*request)
		want   Span
	}{
		"order": {func(r *request) { r.Treatments[1].After = []string{"lift"} }, at(0, 65)},
		"areas": {func(r *request) { r.Treatments[1].Steps[0].Areas = []string{"lift"} }, at(0, 65)},
		"pause": {func(r *request) {
			r.Technicians[0].Shifts, r.Technicians[1].Shifts = []Span{at(0, 45)}, []Span{at(50, 70)}
			r.MaxPause = 5 * time.Minute
		}, at(0, 70)},
	} {
		r := liftAndTint()
		c.change(&r)
		if got := r.best(t).Time; got != c.want {
			t.Errorf("%s: got %v, want %v", name, got, c.want)
		}
	}
}

func TestNoRoomIsNotAnError(t *testing.T) {
	r := liftAndTint()
	r.Window = at(0, 44)
	if offers, err := r.find(t.Context()); len(offers) != 0 || err != nil {
		t.Errorf("got %v and %v", offers, err)
	}
}

func TestAMissingSkinTest(t *testing.T) {
	r := liftAndTint()
	r.SkinTests = nil
	if _, err := r.find(t.Context()); !errors.Is(err, ErrNeedsSkinTest) || !strings.Contains(err.Error(), `"dye"`) {
		t.Errorf("got %v", err)
	}
}

func TestInvalidRequests(t *testing.T) {
	for want, change := range map[string]func(*request){
		"isn't a whole minute":   func(r *request) { r.Window.End = r.Window.End.Add(time.Second) },
		"years 1970 to 9999":     func(r *request) { r.SkinTests[0].Valid.Start = time.Time{} },
		"doesn't end after":      func(r *request) { r.Technicians[0].Shifts[0] = at(5, 5) },
		`step "step 1" is 0s`:    func(r *request) { r.Treatments[0].Steps[1].Duration = 0 },
		`"step 1" is 1m30s`:      func(r *request) { r.Treatments[0].Steps[1].Duration = 90 * time.Second },
		"isn't a kind of step":   func(r *request) { r.Treatments[0].Steps[1].Kind = 2 },
		"price -1 is negative":   func(r *request) { r.Treatments[0].Price = -1 },
		"MaxPause is -1m0s":      func(r *request) { r.MaxPause = -time.Minute },
		"UsefulGap is -1m0s":     func(r *request) { r.UsefulGap = -time.Minute },
		"StartEvery is 0s":       func(r *request) { r.StartEvery = 0 },
		"MaxOffers is 0":         func(r *request) { r.MaxOffers = 0 },
		"isn't UTF-8":            func(r *request) { r.Beds[0] = "\xff" },
		"has no treatments":      func(r *request) { r.Treatments = nil },
		`"back" is listed`:       func(r *request) { r.Beds[0] = "back" },
		`"", which isn't one of`: func(r *request) { r.Appointments = []Appointment{{Time: at(0, 5)}} },
	} {
		r := liftAndTint()
		change(&r)
		if _, err := r.find(t.Context()); !errors.Is(err, ErrInvalid) || !strings.Contains(err.Error(), want) {
			t.Errorf("got %v, want %q", err, want)
		}
	}
}

// hopeless has far too many treatments for a search to finish.
func hopeless() request {
	r := liftAndTint()
	for i := range 30 {
		r.Treatments = append(r.Treatments, treatment(fmt.Sprint(i), "brows", 0, 2+i%3, 3+i, 2))
	}
	return r
}

func TestADeadlineStopsAHopelessSearch(t *testing.T) {
	ctx, cancel := context.WithTimeout(t.Context(), 50*time.Millisecond)
	defer cancel()
	if _, err := hopeless().find(ctx); err != context.DeadlineExceeded {
		t.Errorf("got %v", err)
	}
	liftAndTint().best(t)
}

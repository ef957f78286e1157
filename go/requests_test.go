package lashbrow

// The requests that the tests share. A helper that just one file uses is in that file.

import (
	"fmt"
	"time"
)

type request struct {
	Salon
	Visit
	Search
}

// treatment has hands-on steps and waits in turn, of the given minutes.
func treatment(name, skill string, price int64, steps ...int) Treatment {
	t := Treatment{Name: name, Skill: skill, Price: price}
	for i, n := range steps {
		kind := []StepKind{HandsOn, Wait}[i%2]
		t.Steps = append(t.Steps, Step{fmt.Sprint("step ", i), kind, minutes(n), []string{name}})
	}
	return t
}

func withoutAreas(name, skinTest string, steps ...int) Treatment {
	t := treatment(name, name, 1000, steps...)
	t.SkinTest = skinTest
	for i := range t.Steps {
		t.Steps[i].Areas = nil
	}
	return t
}

func plainWax() Treatment  { return withoutAreas("wax", "", 15) }
func plainTint() Treatment { return withoutAreas("tint", "tint", 10, 5, 5) }
func plainLift() Treatment { return withoutAreas("lift", "lift", 15, 10, 5) }

func cents(price int64) *int64 { return &price }

func liftAndTint() request {
	tint := treatment("tint", "brows", 2500, 8, 7, 5)
	tint.SkinTest = "dye"
	return request{
		Salon{
			Technicians: []Technician{
				{"Ana", []string{"lashes"}, []Span{between("09:00", "17:00")}},
				{"Zoë", []string{"brows"}, []Span{between("09:00", "17:00")}},
			},
			Beds: []string{"window", "back"},
		},
		Visit{
			Treatments: []Treatment{treatment("lift", "lashes", 6500, 15, 10, 5, 10, 5), tint},
			SkinTests:  []SkinTest{{"dye", between("09:00", "17:00")}},
		},
		Search{Window: between("09:00", "17:00"), StartEvery: 5 * time.Minute, MaxOffers: 3},
	}
}

// anasWeek searches an empty week, in which Ana works from 9:00 to 17:00 each day.
func anasWeek(treatments ...Treatment) request {
	ana := Technician{Name: "Ana", Skills: []string{"wax", "tint", "lift"}, Shifts: daily(5, between("09:00", "17:00"))}
	return request{
		Salon{Technicians: []Technician{ana}, Beds: []string{"north", "south"}},
		Visit{Treatments: treatments},
		Search{Window: between(monday, saturday), StartEvery: 20 * time.Minute, MaxOffers: 10},
	}
}

// anasMorning searches 9:00 to 12:00 on Monday for one offer. Each treatment is ten minutes of brow work.
func anasMorning(names ...string) request {
	r := anasWeek()
	r.Technicians[0] = Technician{"Ana", []string{"brows"}, []Span{between("09:00", "17:00")}}
	for _, name := range names {
		r.Treatments = append(r.Treatments, treatment(name, "brows", 1000, 10))
	}
	r.Search = Search{Window: between("09:00", "12:00"), StartEvery: 5 * time.Minute, MaxOffers: 1}
	return r
}

// hopeless has far too many treatments for a search to finish.
func hopeless() request {
	r := liftAndTint()
	for i := range 30 {
		r.Treatments = append(r.Treatments, treatment(fmt.Sprint(i), "brows", 0, 2+i%3, 3+i, 2))
	}
	return r
}

func (r request) withBusy(technician string, start, end string) request {
	stay := between(start, end)
	r.Appointments = []Appointment{{"south", stay, []Work{{Technician: technician, Time: stay}}}}
	return r
}

func (r request) withSpacing(spacing time.Duration) request {
	r.Spacing = spacing
	return r
}

package lashbrow

// The requests that the tests share. A helper that just one file uses is in that file.

import (
	"fmt"
	"slices"
	"time"
)

type request struct {
	Salon
	Visit
	Search
}

// treatment has hands-on steps and waits in turn, of the given minutes. They tie up an area of its own.
func treatment(name, skill string, price int64, steps ...int) Treatment {
	t := Treatment{Name: name, Skill: skill, Price: price}
	for i, n := range steps {
		kind := []StepKind{HandsOn, Wait}[i%2]
		t.Steps = append(t.Steps, Step{fmt.Sprint("step ", i), kind, minutes(n), []string{name}})
	}
	return t
}

// plain is a treatment for $15 whose steps name no area.
func plain(name string, steps ...int) Treatment {
	t := treatment(name, "brows", 1500, steps...)
	for i := range t.Steps {
		t.Steps[i].Areas = nil
	}
	return t
}

// needingTest makes a treatment need a skin test of its own name.
func needingTest(t Treatment) Treatment {
	t.SkinTest = t.Name
	return t
}

func cents(price int64) *int64 { return &price }

// technician works from 9:00 to 17:00 on Monday.
func technician(name string, skills ...string) Technician {
	return Technician{name, skills, []Span{between("09:00", "17:00")}}
}

// smallSalon is where each small test starts, and a test changes only what it's about. Ana has every
// skill, and the search is for one offer on Monday morning.
func smallSalon(treatments ...Treatment) request {
	return request{
		Salon{Technicians: []Technician{technician("Ana", "lashes", "brows")}, Beds: []string{"north", "south"}},
		Visit{Treatments: treatments},
		Search{Window: between("09:00", "12:00"), StartEvery: 5 * time.Minute, MaxOffers: 1},
	}
}

// liftAndTint needs Ana for the lift, and Zoë and a skin test for the tint. It searches all of Monday.
func liftAndTint() request {
	r := smallSalon(treatment("lift", "lashes", 6500, 15, 10, 5, 10, 5), treatment("tint", "brows", 2500, 8, 7, 5))
	r.Technicians = []Technician{technician("Ana", "lashes"), technician("Zoë", "brows")}
	r.Window, r.MaxOffers = between("09:00", "17:00"), 3
	r.Treatments[1].SkinTest, r.SkinTests = "dye", []SkinTest{{"dye", r.Window}}
	return r
}

// hopeless has far too many treatments for a search to finish.
func hopeless() request {
	r := liftAndTint()
	for i := range 30 {
		r.Treatments = append(r.Treatments, treatment(fmt.Sprint(i), "brows", 0, 2+i%3, 3+i, 2))
	}
	return r
}

// appointment has one stretch of work, which needn't be inside the stay.
func appointment(bed string, stay Span, technician string, work Span) Appointment {
	return Appointment{bed, stay, []Work{{Technician: technician, Time: work}}}
}

// withBusy adds another client to the calendar, whom the technician works on throughout, on south.
func (r request) withBusy(technician, start, end string) request {
	stay := between(start, end)
	r.Appointments = append(slices.Clone(r.Appointments), appointment("south", stay, technician, stay))
	return r
}

func (r request) withSpacing(spacing time.Duration) request {
	r.Spacing = spacing
	return r
}

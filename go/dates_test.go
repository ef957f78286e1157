package lashbrow

import (
	"testing"
	"time"
	_ "time/tzdata"
)

func location(t *testing.T, name string) *time.Location {
	t.Helper()
	salon, err := time.LoadLocation(name)
	if err != nil {
		t.Fatal(err)
	}
	return salon
}

func date(month time.Month, day int) time.Time {
	return time.Date(2027, month, day, 0, 0, 0, 0, time.UTC)
}

func TestASkinTestCoversItsFirstAndLastDays(t *testing.T) {
	r := liftAndTint()
	r.Treatments = r.Treatments[1:]
	r.Technicians[1].Shifts = []Span{Dates(date(3, 1), date(3, 9), zone)}
	r.SkinTests[0].Valid = Dates(date(3, 4), date(3, 5), zone)
	r.Search = Search{r.Technicians[1].Shifts[0], time.Minute, 10000}

	offers, err := r.find(t.Context())
	if err != nil {
		t.Fatal(err)
	}
	got := Span{offers[0].Time.Start, offers[len(offers)-1].Time.End}
	if want := at(-33*60, 15*60); got != want {
		t.Errorf("got %v, want %v", got, want)
	}
}

func TestADayWhoseMidnightIsSkipped(t *testing.T) {
	day := Dates(date(3, 14), date(3, 14), location(t, "America/Havana"))
	if got := day.Start.Format(time.DateTime); got != "2027-03-14 01:00:00" || day.End.Sub(day.Start) != 23*time.Hour {
		t.Errorf("got %v", day)
	}
}

func TestAChangeOfTheClocksDoesNotStretchAWait(t *testing.T) {
	r := liftAndTint()
	r.Treatments = r.Treatments[:1]
	start := date(10, 31).Add(40 * time.Minute).In(location(t, "Europe/London"))
	r.Window = Span{start, start.Add(45 * time.Minute)}
	r.Technicians[0].Shifts = []Span{r.Window}

	wait := r.best(t).Treatments[0].Steps[1].Time
	if got := wait.Start.Format("15:04 MST ") + wait.End.Format("15:04 MST"); got != "01:55 BST 01:05 GMT" {
		t.Errorf("got %s", got)
	}
}

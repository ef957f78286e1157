package lashbrow

import (
	"archive/zip"
	"errors"
	"fmt"
	"go/build"
	"math"
	"path/filepath"
	"testing"
	"time"
	_ "time/tzdata"
)

func location(t *testing.T, name string) *time.Location {
	t.Helper()
	salon, err := time.LoadLocation(name)
	if err != nil {
		t.Fatal(err)
	}
	return salon
}

func TestASkinTestCoversItsFirstAndLastDays(t *testing.T) {
	r := liftAndTint()
	r.Treatments = r.Treatments[1:]
	r.Technicians[1].Shifts = []Span{Dates(at("2027-03-01"), at("2027-03-09"), zone)}
	r.SkinTests[0].Valid = Dates(at("2027-03-04"), at("2027-03-05"), zone)
	r.Search = Search{Window: r.Technicians[1].Shifts[0], StartEvery: time.Minute, MaxOffers: 10000}

	offers, err := r.find(t.Context())
	if err != nil {
		t.Fatal(err)
	}
	got := Span{offers[0].Time.Start, offers[len(offers)-1].Time.End}
	if want := (Span{time.Date(2027, 3, 4, 0, 0, 0, 0, zone), time.Date(2027, 3, 6, 0, 0, 0, 0, zone)}); got != want {
		t.Errorf("got %v, want %v", got, want)
	}
}

func TestADayWhoseMidnightIsSkipped(t *testing.T) {
	day := Dates(at("2027-03-14"), at("2027-03-14"), location(t, "America/Havana"))
	if got := day.Start.Format(time.DateTime); got != "2027-03-14 01:00:00" || day.End.Sub(day.Start) != 23*time.Hour {
		t.Errorf("got %v", day)
	}
}

func TestASkinTestEndsAtTheFirstOfTwoMidnights(t *testing.T) {
	last := at("2021-10-28")
	end := Dates(last, last, location(t, "Asia/Amman")).End
	if got := end.Format(time.RFC3339); got != "2021-10-29T00:00:00+03:00" {
		t.Errorf("got %s", got)
	}
}

func TestAChangeOfTheClocksDoesNotStretchAWait(t *testing.T) {
	r := liftAndTint()
	r.Treatments = r.Treatments[:1]
	start := at("2027-10-31 00:40").In(location(t, "Europe/London"))
	r.Window = Span{start, start.Add(45 * time.Minute)}
	r.Technicians[0].Shifts = []Span{r.Window}

	wait := r.best(t).Treatments[0].Steps[1].Time
	if got := wait.Start.Format("15:04 MST ") + wait.End.Format("15:04 MST"); got != "01:55 BST 01:05 GMT" {
		t.Errorf("got %s", got)
	}
}

// These places have changed their clocks at or near midnight, in one direction or both.
func TestEachDayBeginsWhenItsDateIsFirstShown(t *testing.T) {
	for _, name := range []string{
		"Africa/Cairo", "America/Havana", "America/Nuuk", "America/Santiago", "America/St_Johns", "Asia/Amman",
		"Asia/Beirut", "Asia/Gaza", "Atlantic/Azores", "Australia/Lord_Howe", "Europe/London", "Pacific/Apia",
	} {
		salon := location(t, name)
		// This goes through time by quarter hours, and so needs no knowledge of the rules.
		now := at("2011-11-30").In(salon)
		for day := at("2011-12-02"); day.Year() < 2030; day = day.AddDate(0, 0, 1) {
			for y, m, d := now.Date(); time.Date(y, m, d, 0, 0, 0, 0, time.UTC).Before(day); y, m, d = now.Date() {
				now = now.Add(15 * time.Minute)
			}
			yesterday := day.AddDate(0, 0, -1)
			start, end := Dates(day, day, salon).Start, Dates(yesterday, yesterday, salon).End
			if !start.Equal(now) || !end.Equal(now) {
				t.Errorf("%s: got %v and %v, want %v", name, start, end, now)
			}
		}
	}
}

// A database often says "never expires" by the last day of 9999.
func TestASkinTestThatNeverExpires(t *testing.T) {
	r := liftAndTint()
	r.SkinTests[0].Valid = Dates(at("2027-01-01"), at("9999-12-31"), location(t, "America/New_York"))
	r.best(t)
}

// Go code often says it by the largest Time, which is out of range.
func TestTheLargestTimeIsRefused(t *testing.T) {
	r := liftAndTint()
	r.SkinTests[0].Valid = promptDates(t, at("2027-01-01"), time.Unix(1<<63-62135596801, 999999999), zone)
	if _, err := r.find(t.Context()); !errors.Is(err, ErrInvalid) {
		t.Errorf("got %v", err)
	}
}

// promptDates is Dates, but fails the test if that hangs.
func promptDates(t *testing.T, first, last time.Time, salon *time.Location) Span {
	t.Helper()
	done := make(chan Span, 1)
	go func() { done <- Dates(first, last, salon) }()
	select {
	case span := <-done:
		return span
	case <-time.After(20 * time.Second):
		t.Fatalf("Dates(%v, %v, %v) hangs", first, last, salon)
		return Span{}
	}
}

func TestDatesAreAcceptedExactlyIfTheirYearsAre(t *testing.T) {
	end := at("9999-12-31").AddDate(0, 0, 1)
	days := []time.Time{{}, at("2027-03-05")}
	for _, edge := range []time.Time{at("1970-01-01"), end, time.Unix(math.MinInt64, 0), time.Unix(1<<63-62135596801, 0)} {
		for offset := -2; offset <= 1; offset++ {
			days = append(days, edge.UTC().AddDate(0, 0, offset))
		}
	}
	isInRange := func(day time.Time) bool { return 1970 <= day.Year() && day.Year() <= 9999 }

	for hours := -12; hours <= 14; hours++ {
		salon := time.FixedZone("salon", hours*3600)
		for _, first := range days {
			for _, last := range days {
				got := promptDates(t, first, last, salon)
				var e encoder
				e.span(got)
				if (e.err == nil) != (isInRange(first) && isInRange(last) && !last.Before(first)) {
					t.Fatalf("%v to %v at UTC%+d: got %v and %v", first, last, hours, got, e.err)
				}

				// It has every minute of those days that could be booked, and no other.
				from := max(first.Unix()-int64(hours)*3600, 0)
				until := min(last.Unix()+int64(24-hours)*3600, end.Unix())
				if e.err == nil && (got.Start.Unix() != from || got.End.Unix() != until) {
					t.Fatalf("%v to %v at UTC%+d: got %v", first, last, hours, got)
				}
			}
		}
	}
}

func expectSpan(t *testing.T, got, want Span) {
	t.Helper()
	if !got.Start.Equal(want.Start) || !got.End.Equal(want.End) {
		t.Errorf("got %v to %v, want %v to %v", got.Start.UTC(), got.End.UTC(), want.Start, want.End)
	}
}

// Until 1972, Monrovia was 44 minutes and 30 seconds behind UTC.
func TestDaysThatDoNotBeginOnAWholeMinute(t *testing.T) {
	monrovia := location(t, "Africa/Monrovia")
	day := at("1971-06-01")
	expectSpan(t, Dates(day, day, monrovia), between("1971-06-01 00:45", "1971-06-02 00:44"))

	r := smallSalon(needingTest(plain("wax", 10)))
	r.SkinTests = []SkinTest{{"wax", Dates(at("1970-01-01"), at("2027-12-01"), monrovia)}}
	r.expectOffers(t, "09:00-09:10 Ana $15")

	r.SkinTests[0].Valid.Start = time.Date(1970, 1, 1, 0, 0, 0, 0, monrovia)
	r.expectRefused(t, ErrInvalid)
}

// At 2:00 on 5 March 2010, Casey's clocks went back to 23:00 on the 4th.
func TestADayThatIsLeftAndBegunAgain(t *testing.T) {
	casey := location(t, "Antarctica/Casey")
	fourth, fifth := at("2010-03-04"), at("2010-03-05")
	expectSpan(t, Dates(fifth, fifth, casey), between("2010-03-04 13:00", "2010-03-05 16:00"))
	expectSpan(t, Dates(fourth, fourth, casey), between("2010-03-03 13:00", "2010-03-04 13:00"))
}

// Samoa went from 29 to 31 December 2011.
func TestADateThatTheClocksSkipped(t *testing.T) {
	apia, skipped := location(t, "Pacific/Apia"), at("2011-12-30")
	expectSpan(t, Dates(at("2011-12-29"), skipped, apia), between("2011-12-29 10:00", "2011-12-30 10:00"))
	expectSpan(t, Dates(skipped, at("2011-12-31"), apia), between("2011-12-30 10:00", "2011-12-31 10:00"))

	r := smallSalon(needingTest(plain("wax", 10)))
	r.SkinTests = []SkinTest{{"wax", Dates(skipped, skipped, apia)}}
	r.expectRefused(t, ErrInvalid)
}

// everyZone has the time zones that come with Go.
func everyZone(t *testing.T) (zones []*time.Location) {
	archive, err := zip.OpenReader(filepath.Join(build.Default.GOROOT, "lib", "time", "zoneinfo.zip"))
	if err != nil {
		t.Fatal(err)
	}
	defer archive.Close()
	for _, file := range archive.File {
		zones = append(zones, location(t, file.Name))
	}
	if len(zones) < 500 {
		t.Fatalf("got only %d zones", len(zones))
	}
	return zones
}

// firstShown watches the salon's clocks until they show this day or a later one.
func firstShown(day time.Time, salon *time.Location) time.Time {
	isShown := func(now time.Time) bool {
		y, m, d := now.In(salon).Date()
		return !time.Date(y, m, d, 0, 0, 0, 0, time.UTC).Before(day)
	}
	now := day.Add(-15 * time.Hour)
	for !isShown(now) {
		now = now.Add(15 * time.Minute)
	}
	for isShown(now.Add(-time.Second)) {
		now = now.Add(-time.Second)
	}
	return now
}

// oddDays has the days around each change of the salon's clocks, and around each new year.
func oddDays(salon *time.Location, firstYear, lastYear int) (days []time.Time) {
	offsetOn := func(day time.Time) int {
		_, offset := day.In(salon).Zone()
		return offset
	}
	for day := at(fmt.Sprint(firstYear, "-01-01")); day.Year() <= lastYear; day = day.Add(24 * time.Hour) {
		if day.YearDay() <= 2 || day.YearDay() >= 365 || offsetOn(day.Add(-24*time.Hour)) != offsetOn(day.Add(48*time.Hour)) {
			days = append(days, day)
		}
	}
	return days
}

func TestADayIsItsWholeMinutesInEveryZone(t *testing.T) {
	for _, salon := range everyZone(t) {
		t.Run(salon.String(), func(t *testing.T) {
			t.Parallel()
			for _, day := range append(oddDays(salon, 1970, 2040), oddDays(salon, 9996, 9999)...) {
				begins, ends := firstShown(day, salon), firstShown(day.Add(24*time.Hour), salon)
				start, end := max(begins.Unix()+59, 0)/60*60, min(ends.Unix()/60, lastMinute)*60
				got := Dates(day, day, salon)
				expectSpan(t, got, Span{time.Unix(start, 0).UTC(), time.Unix(end, 0).UTC()})

				// A date that the clocks skipped, as Samoa's did 30 December 2011, has no minutes.
				var e encoder
				if e.span(got); (e.err != nil) != begins.Equal(ends) {
					t.Errorf("%v gave the error %v", day, e.err)
				}
			}
		})
	}
}

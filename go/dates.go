package lashbrow

import "time"

// Dates is the whole of the salon's days from first through last, as for a skin test's validity.
// Only the year, month and day of first and last count, whatever their own location. A date outside
// the years 1970 to 9999 makes a span that's refused with ErrInvalid.
func Dates(first, last time.Time, salon *time.Location) Span {
	return Span{startOfDay(first, 0, salon), startOfDay(last, 1, salon)}
}

func startOfDay(date time.Time, daysLater int, salon *time.Location) time.Time {
	day := dateOf(date).AddDate(0, 0, daysLater)
	if date.Year() < 1970 || date.Year() > 9999 {
		return day // This will be refused, and the steps below could overflow.
	}

	start := time.Date(day.Year(), day.Month(), day.Day(), 0, 0, 0, 0, salon)
	// Where the clocks skip midnight, time.Date can give the day before.
	for dateOf(start).Before(day) {
		start = start.Add(time.Minute)
	}
	// Where they repeat it, it can give the second one.
	for !dateOf(start.Add(-time.Minute)).Before(day) {
		start = start.Add(-time.Minute)
	}
	// The salon's 1970 may begin before UTC's, or its 9999 end later. Nothing can be booked then.
	return time.Unix(min(max(start.Unix(), 0), lastMinute*60), 0).In(salon)
}

// dateOf is the date that t shows, in a form that can be compared with another location's.
func dateOf(t time.Time) time.Time {
	year, month, day := t.Date()
	return time.Date(year, month, day, 0, 0, 0, 0, time.UTC)
}

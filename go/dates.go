package lashbrow

import "time"

// Dates is the whole of the salon's days from first through last, as for a skin test's validity.
// Only the year, month and day of first and last count, whatever their own location. If a day doesn't
// begin on a whole minute, the span has just the whole minutes inside those days. A date outside
// the years 1970 to 9999 makes a span that's refused with ErrInvalid.
func Dates(first, last time.Time, salon *time.Location) Span {
	start, end := startOfDay(first, 0, salon), startOfDay(last, 1, salon)
	return Span{start.Add(time.Minute - 1).Truncate(time.Minute), end.Truncate(time.Minute)}
}

func startOfDay(date time.Time, daysLater int, salon *time.Location) time.Time {
	day := time.Date(date.Year(), date.Month(), date.Day()+daysLater, 0, 0, 0, 0, time.UTC)
	if date.Year() < 1970 || date.Year() > 9999 {
		return day // This will be refused, and the steps below could overflow.
	}

	// The clocks may skip midnight or pass it twice, so this follows them from two days before.
	now := time.Date(day.Year(), day.Month(), day.Day()-2, 0, 0, 0, 0, salon)
	for {
		_, offset := now.Zone()
		untilMidnight := day.Sub(now) - time.Duration(offset)*time.Second
		if untilMidnight <= 0 {
			break
		}
		midnight := now.Add(untilMidnight)
		// On the last day of a leap year, ZoneBounds can give an end that has already passed.
		if _, change := now.ZoneBounds(); change.After(now) && change.Before(midnight) {
			now = change
		} else {
			now = midnight
		}
	}
	// The salon's 1970 may begin before UTC's, or its 9999 end later. Nothing can be booked then.
	return time.Unix(min(max(now.Unix(), 0), lastMinute*60), 0).In(salon)
}

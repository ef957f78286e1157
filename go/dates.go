package lashbrow

import "time"

// Dates is the whole of the salon's days from first through last, as for a skin test's validity.
// Only the year, month and day of first and last count, whatever their own location.
func Dates(first, last time.Time, salon *time.Location) Span {
	return Span{startOfDay(first, 0, salon), startOfDay(last, 1, salon)}
}

func startOfDay(date time.Time, daysLater int, salon *time.Location) time.Time {
	year, month, day := date.Date()
	midnight := time.Date(year, month, day+daysLater, 0, 0, 0, 0, salon)
	// Where the clocks skip midnight, time.Date can give the evening before.
	if midnight.Hour() > 12 {
		_, midnight = midnight.ZoneBounds()
	}
	return midnight
}

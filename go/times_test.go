package lashbrow

// How the tests write times.

import (
	"time"
)

var zone = time.FixedZone("salon", 5*3600+1800)

var epoch = time.Unix(0, 0)

// Days of March 2027.
const (
	monday = 1 + iota
	tuesday
	wednesday
	thursday
	friday
)

// at is a span, in minutes from 9:00 on the tests' day.
func at(start, end int) Span {
	return Span{time.Date(2027, 3, 5, 9, start, 0, 0, zone), time.Date(2027, 3, 5, 9, end, 0, 0, zone)}
}

func march(day, hour, minute int) time.Time {
	return time.Date(2027, 3, day, hour, minute, 0, 0, time.UTC)
}

// on takes its times as a clock shows them, so 1415 is a quarter past two.
func on(day, start, end int) Span {
	return Span{march(day, start/100, start%100), march(day, end/100, end%100)}
}

func wholeDays(first, last int) Span { return Span{march(first, 0, 0), march(last+1, 0, 0)} }

func date(month time.Month, day int) time.Time {
	return time.Date(2027, month, day, 0, 0, 0, 0, time.UTC)
}

func utc(year int, month time.Month, day, hour, minute int) time.Time {
	return time.Date(year, month, day, hour, minute, 0, 0, time.UTC)
}

func lengths(minutes ...time.Duration) []time.Duration {
	for i := range minutes {
		minutes[i] *= time.Minute
	}
	return minutes
}

package lashbrow

// How the tests write times.

import (
	"strings"
	"time"
)

// zone is for the tests that need a salon that isn't on UTC.
var zone = time.FixedZone("salon", 5*3600+1800)

const (
	monday    = "2027-03-01"
	tuesday   = "2027-03-02"
	wednesday = "2027-03-03"
	thursday  = "2027-03-04"
	friday    = "2027-03-05"
	saturday  = "2027-03-06"
)

// at reads a time in UTC, such as "2026-02-02 14:00". With no date it's on Monday, and a date by
// itself is the midnight that begins it.
func at(text string) time.Time {
	if !strings.Contains(text, "-") {
		text = monday + " " + text
	} else if !strings.Contains(text, ":") {
		text += " 00:00"
	}
	moment, err := time.Parse("2006-01-02 15:04", text)
	if err != nil {
		panic(err)
	}
	return moment
}

func between(start, end string) Span { return Span{at(start), at(end)} }

func lasting(start time.Time, length time.Duration) Span { return Span{start, start.Add(length)} }

func daysLater(days int, span Span) Span {
	return Span{span.Start.AddDate(0, 0, days), span.End.AddDate(0, 0, days)}
}

// daily has the spans on so many days in a row.
func daily(days int, spans ...Span) (all []Span) {
	for day := range days {
		for _, span := range spans {
			all = append(all, daysLater(day, span))
		}
	}
	return all
}

func minutes(count int) time.Duration { return time.Duration(count) * time.Minute }

func lengths(counts ...int) (all []time.Duration) {
	for _, count := range counts {
		all = append(all, minutes(count))
	}
	return all
}

package lashbrow

// How the tests make a request, and judge its answer.

import (
	"context"
	"errors"
	"regexp"
	"slices"
	"testing"
	"time"
)

func (r request) find(ctx context.Context) ([]Offer, error) {
	return FindOffers(ctx, r.Salon, r.Visit, r.Search)
}

// findWithin fails the test if the search takes longer, or if any of its offers can't be booked.
func (r request) findWithin(t *testing.T, limit time.Duration) []Offer {
	t.Helper()
	ctx, cancel := context.WithTimeout(t.Context(), limit)
	defer cancel()
	began := time.Now()
	offers, err := r.find(ctx)
	if err != nil {
		t.Fatal(err)
	}
	t.Log(time.Since(began))
	for _, offer := range offers {
		if err := CheckOffer(t.Context(), r.Salon, r.Visit, offer); err != nil {
			t.Error(err)
		}
	}
	return offers
}

func (r request) best(t *testing.T) Offer {
	t.Helper()
	offers, err := r.find(t.Context())
	if err != nil || len(offers) == 0 {
		t.Fatalf("got %d offers and the error %v", len(offers), err)
	}
	return offers[0]
}

func (r request) expectOnlyOffer(t *testing.T, stay Span, bed string) {
	t.Helper()
	offers, err := r.find(t.Context())
	if err != nil || len(offers) != 1 || offers[0].Time != stay || offers[0].Bed != bed {
		t.Errorf("got %v and %v, want just %v on %s", offers, err, stay, bed)
	}
}

func (r request) expectRefused(t *testing.T, want error, names ...string) {
	t.Helper()
	_, err := r.find(t.Context())
	expectRefusal(t, err, want, names...)
}

// expectRefusal wants an error of just this kind, which quotes just these names, in this order.
func expectRefusal(t *testing.T, err, want error, names ...string) {
	t.Helper()
	for _, kind := range []error{ErrInvalid, ErrNeedsSkinTest, ErrCannotBook} {
		if errors.Is(err, kind) != (kind == want) {
			t.Errorf("got %v, want %v", err, want)
			return
		}
	}
	var quoted []string
	for _, match := range regexp.MustCompile(`"(.*?)"`).FindAllStringSubmatch(err.Error(), -1) {
		quoted = append(quoted, match[1])
	}
	if !slices.Equal(quoted, names) {
		t.Errorf("got %v, want it to name %q", err, names)
	}
}

func expectNoDoubleBooking(t *testing.T, calendar []Appointment) {
	t.Helper()
	type use struct {
		who    string
		minute int64
	}
	taken := map[use]bool{}
	take := func(who string, span Span) {
		for now := span.Start; now.Before(span.End); now = now.Add(time.Minute) {
			if taken[use{who, now.Unix()}] {
				t.Fatalf("%s is booked twice at %v", who, now)
			}
			taken[use{who, now.Unix()}] = true
		}
	}
	for _, appointment := range calendar {
		take("the bed "+appointment.Bed, appointment.Time)
		for _, work := range appointment.Timeline {
			take(work.Technician, work.Time)
		}
	}
}

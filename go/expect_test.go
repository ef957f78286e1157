package lashbrow

// How the tests make a request, and judge its answer.

import (
	"context"
	"errors"
	"fmt"
	"regexp"
	"slices"
	"strings"
	"testing"
	"time"
)

func (r request) find(ctx context.Context) ([]Offer, error) {
	return FindOffers(ctx, r.Salon, r.Visit, r.Search)
}

func (r request) check(t *testing.T, offer Offer) error {
	return CheckOffer(t.Context(), r.Salon, r.Visit, offer)
}

func (r request) findWithin(t *testing.T, limit time.Duration) ([]Offer, error) {
	ctx, cancel := context.WithTimeout(t.Context(), limit)
	defer cancel()
	return r.find(ctx)
}

func (r request) best(t *testing.T) Offer {
	t.Helper()
	offers, err := r.find(t.Context())
	if err != nil || len(offers) == 0 {
		t.Fatalf("got %d offers and the error %v", len(offers), err)
	}
	return offers[0]
}

// describe gives an offer's time, and each treatment's technician and price, as in "09:00-09:10 Ana $15".
// It adds the date unless that's Monday, the bed unless that's north, and any stranded minutes.
func describe(offer Offer) string {
	text := strings.TrimPrefix(offer.Time.Start.Format("2006-01-02 15:04"), monday+" ") + offer.Time.End.Format("-15:04")
	for _, planned := range offer.Treatments {
		text += fmt.Sprintf(" %s $%v", planned.Technician, float64(planned.Price)/100)
	}
	if offer.Bed != "north" {
		text += " on " + offer.Bed
	}
	if offer.StrandedMinutes != 0 {
		text += fmt.Sprint(" strands ", offer.StrandedMinutes)
	}
	return text
}

// expectOffers wants no error and just these offers, in this order, as describe gives them.
func (r request) expectOffers(t *testing.T, want ...string) {
	t.Helper()
	offers, err := r.find(t.Context())
	if err != nil {
		t.Fatal(err)
	}
	var got []string
	for _, offer := range offers {
		got = append(got, describe(offer))
	}
	if !slices.Equal(got, want) {
		t.Errorf("got %q, want %q", got, want)
	}
	r.expectBookable(t, offers)
}

// expectBookable wants each offer to pass the check, and its receipt to add up.
func (r request) expectBookable(t *testing.T, offers []Offer) {
	t.Helper()
	for _, offer := range offers {
		var total int64
		for _, planned := range offer.Treatments {
			total += planned.Price
		}
		if err := r.check(t, offer); err != nil || offer.Price != total {
			t.Errorf("%s, for %d in all: %v", describe(offer), offer.Price, err)
		}
	}
}

func (r request) expectRefused(t *testing.T, want error, names ...string) {
	t.Helper()
	_, err := r.find(t.Context())
	expectRefusal(t, err, want, names...)
}

// expectRefusal wants an error of just this kind, which quotes just these names, in this order.
func expectRefusal(t *testing.T, err, want error, names ...string) {
	t.Helper()
	for _, kind := range []error{ErrInvalid, ErrNeedsSkinTest, ErrCannotBook} {
		if errors.Is(err, kind) != (kind == want) {
			t.Errorf("got %v, want %v", err, want)
			return
		}
	}
	var quoted []string
	for _, match := range regexp.MustCompile(`"(.*?)"`).FindAllStringSubmatch(err.Error(), -1) {
		quoted = append(quoted, match[1])
	}
	if !slices.Equal(quoted, names) {
		t.Errorf("got %v, want it to name %q", err, names)
	}
}

func expectNoDoubleBooking(t *testing.T, calendar []Appointment) {
	t.Helper()
	type use struct {
		who    string
		minute int64
	}
	taken := map[use]bool{}
	take := func(who string, span Span) {
		for now := span.Start; now.Before(span.End); now = now.Add(time.Minute) {
			if taken[use{who, now.Unix()}] {
				t.Fatalf("%s is booked twice at %v", who, now)
			}
			taken[use{who, now.Unix()}] = true
		}
	}
	for _, appointment := range calendar {
		take("the bed "+appointment.Bed, appointment.Time)
		for _, work := range appointment.Timeline {
			take(work.Technician, work.Time)
		}
	}
}

func expectWork(t *testing.T, offer Offer, want ...Span) {
	t.Helper()
	if !slices.EqualFunc(offer.Timeline, want, func(work Work, span Span) bool { return work.Time == span }) {
		t.Errorf("got %v, want %v", offer.Timeline, want)
	}
}

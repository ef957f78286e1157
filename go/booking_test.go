package lashbrow

import (
	"context"
	"errors"
	"slices"
	"strings"
	"sync"
	"testing"
	"time"
)

func TestAnOfferGoesStale(t *testing.T) {
	r := liftAndTint()
	offer := r.best(t)
	if err := r.check(t, offer); err != nil {
		t.Fatal(err)
	}

	r.Appointments = []Appointment{{Bed: offer.Bed, Time: between("09:23", "09:25")}}
	err := r.check(t, offer)
	if !errors.Is(err, ErrCannotBook) || !strings.Contains(err.Error(), "the bed") {
		t.Errorf("got %v", err)
	}

	r.Beds = nil
	if err := r.check(t, offer); !errors.Is(err, ErrInvalid) {
		t.Errorf("got %v", err)
	}
}

// Each client searches a copy of the calendar, and confirms under a lock, until the day is full.
// Meanwhile others give up on their searches, which mustn't stop anyone else's.
func TestClientsBookAtTheSameTime(t *testing.T) {
	var lock sync.Mutex
	var calendar []Appointment
	book := func() (full bool) {
		r := liftAndTint()
		lock.Lock()
		r.Appointments = slices.Clone(calendar)
		lock.Unlock()
		offers, err := r.find(t.Context())
		if err != nil {
			t.Error(err)
		}
		if len(offers) == 0 {
			return true
		}

		lock.Lock()
		defer lock.Unlock()
		r.Appointments = calendar
		if err := r.check(t, offers[0]); err == nil {
			calendar = append(calendar, offers[0].Appointment)
		} else if !errors.Is(err, ErrCannotBook) {
			t.Error(err)
			return true
		}
		return false
	}

	var clients sync.WaitGroup
	for i := range 8 {
		clients.Add(2)
		go func() {
			defer clients.Done()
			for !book() {
			}
		}()
		go func() {
			defer clients.Done()
			if _, err := hopeless().findWithin(t, time.Duration(i)*time.Millisecond); err != context.DeadlineExceeded {
				t.Errorf("got %v", err)
			}
		}()
	}
	clients.Wait()

	if len(calendar) < 480/45 {
		t.Errorf("only %d visits were booked", len(calendar))
	}
	expectNoDoubleBooking(t, calendar)
}

func TestEachBreachReachesTheCaller(t *testing.T) {
	for want, change := range map[string]func(*request, *Offer){
		"its price":      func(_ *request, o *Offer) { o.Price++ },
		"back to back":   func(_ *request, o *Offer) { o.Treatments[0].Steps[1].Time = between("09:15", "09:26") },
		"its timeline":   func(_ *request, o *Offer) { o.Timeline = o.Timeline[1:] },
		"skin test":      func(r *request, _ *Offer) { r.SkinTests[0].Valid = between("09:00", "09:34") },
		"wrong order":    func(r *request, _ *Offer) { r.Treatments[1].After = []string{"lift"} },
		"lie idle":       func(_ *request, o *Offer) { o.Time = between("09:00", "09:46") },
		"isn't on shift": func(r *request, _ *Offer) { r.Technicians[0].Shifts[0] = between("09:01", "17:00") },
		"two hands-on":   func(r *request, _ *Offer) { *r = r.withBusy("Ana", "09:00", "09:05") },
		"the bed":        func(r *request, _ *Offer) { r.Beds = r.Beds[1:] },
	} {
		r := liftAndTint()
		offer := r.best(t)
		change(&r, &offer)
		err := r.check(t, offer)
		if !errors.Is(err, ErrCannotBook) || !strings.Contains(err.Error(), want) {
			t.Errorf("got %v, want %q", err, want)
		}
	}
}

func TestAnOfferWithABadValueIsInvalid(t *testing.T) {
	r := liftAndTint()
	offer := r.best(t)
	offer.Time.End = offer.Time.End.Add(time.Second)
	if err := r.check(t, offer); !errors.Is(err, ErrInvalid) {
		t.Errorf("got %v", err)
	}
}

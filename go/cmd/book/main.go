// Book finds, confirms and saves one booking.
package main

import (
	"context"
	"errors"
	"fmt"
	"log"
	"sync"
	"time"

	"lashbrow"
)

func monday(hour, minute int) time.Time { return time.Date(2027, 3, 1, hour, minute, 0, 0, time.UTC) }

// A real service uses time.Now, and keeps its salon in a database.
var (
	now   = func() time.Time { return monday(9, 52) }
	lock  sync.Mutex
	salon = lashbrow.Salon{
		Technicians: []lashbrow.Technician{{
			Name:   "Ana",
			Skills: []string{"lashes", "brows"},
			Shifts: []lashbrow.Span{{Start: monday(9, 0), End: monday(17, 0)}},
		}},
		Beds:      []string{"north", "south"},
		UsefulGap: 20 * time.Minute,
	}
)

func main() {
	lashes, brows := []string{"lashes"}, []string{"brows"}
	lift := lashbrow.Treatment{Name: "lash lift", Skill: "lashes", Price: 6500, Steps: []lashbrow.Step{
		{Name: "apply", Kind: lashbrow.HandsOn, Duration: 15 * time.Minute, Areas: lashes},
		{Name: "set", Kind: lashbrow.Wait, Duration: 20 * time.Minute, Areas: lashes},
		{Name: "clean", Kind: lashbrow.HandsOn, Duration: 10 * time.Minute, Areas: lashes},
	}}
	tint := lashbrow.Treatment{Name: "brow tint", Skill: "brows", Price: 2500, SkinTest: "tint", Steps: []lashbrow.Step{
		{Name: "apply", Kind: lashbrow.HandsOn, Duration: 10 * time.Minute, Areas: brows},
		{Name: "develop", Kind: lashbrow.Wait, Duration: 5 * time.Minute, Areas: brows},
		{Name: "remove", Kind: lashbrow.HandsOn, Duration: 5 * time.Minute, Areas: brows},
	}}
	valid := lashbrow.Dates(now().AddDate(0, 0, -7), now().AddDate(0, 0, 90), time.UTC)
	visit := lashbrow.Visit{
		Treatments: []lashbrow.Treatment{lift, tint},
		SkinTests:  []lashbrow.SkinTest{{Kind: "tint", Valid: valid}},
	}

	offers, err := find(visit)
	if err != nil {
		log.Fatal(err)
	}
	if len(offers) == 0 {
		log.Fatal("there's no room")
	}
	offer := offers[0] // This client chooses the best one.
	if err := book(visit, offer); err != nil {
		log.Fatal(err)
	}

	fmt.Printf("Booked on the %s bed, for %d cents\n", offer.Bed, offer.Price)
	for _, work := range offer.Timeline {
		start, end := work.Time.Start.Format("15:04"), work.Time.End.Format("15:04")
		fmt.Printf("%s-%s  %s  %s: %s\n", start, end, work.Technician, work.Treatment, work.Step)
	}
}

// find returns the three best times from the next quarter of an hour until closing.
func find(visit lashbrow.Visit) ([]lashbrow.Offer, error) {
	ctx, cancel := context.WithTimeout(context.Background(), 5*time.Second)
	defer cancel()
	lock.Lock()
	latest := salon
	lock.Unlock()

	const every = 15 * time.Minute
	window := lashbrow.Span{Start: now().Truncate(every).Add(every), End: monday(17, 0)}
	return lashbrow.FindOffers(ctx, latest, visit, lashbrow.Search{Window: window, StartEvery: every, MaxOffers: 3})
}

// book confirms the offer and saves it under one lock, so that nobody takes its time in between.
func book(visit lashbrow.Visit, offer lashbrow.Offer) error {
	ctx, cancel := context.WithTimeout(context.Background(), 5*time.Second)
	defer cancel()
	lock.Lock()
	defer lock.Unlock()

	if offer.Time.Start.Before(now()) {
		return errors.New("that time has gone by")
	}
	if err := lashbrow.CheckOffer(ctx, salon, visit, offer); err != nil {
		return err
	}
	salon.Appointments = append(salon.Appointments, offer.Appointment)
	return nil
}

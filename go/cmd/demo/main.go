// Demo plays the salon's booking service. It keeps a calendar, and takes four clients in turn.
package main

import (
	"context"
	"errors"
	"fmt"
	"log"
	"time"

	"lashbrow"
)

func step(name string, kind lashbrow.StepKind, minutes time.Duration, area string) lashbrow.Step {
	return lashbrow.Step{Name: name, Kind: kind, Duration: minutes * time.Minute, Areas: []string{area}}
}

var (
	lashLift = lashbrow.Treatment{Name: "lash lift", Skill: "lashes", Price: 6500, Steps: []lashbrow.Step{
		step("apply lotion", lashbrow.HandsOn, 15, "lashes"),
		step("lift", lashbrow.Wait, 10, "lashes"),
		step("apply fixer", lashbrow.HandsOn, 5, "lashes"),
		step("set", lashbrow.Wait, 10, "lashes"),
		step("clean", lashbrow.HandsOn, 5, "lashes"),
	}}
	browTint = lashbrow.Treatment{Name: "brow tint", Skill: "brows", Price: 2500, SkinTest: "tint", Steps: []lashbrow.Step{
		step("apply tint", lashbrow.HandsOn, 10, "brows"),
		step("develop", lashbrow.Wait, 5, "brows"),
		step("remove tint", lashbrow.HandsOn, 5, "brows"),
	}}
	browWax = lashbrow.Treatment{Name: "brow wax", Skill: "brows", Price: 1500, Steps: []lashbrow.Step{
		step("wax", lashbrow.HandsOn, 10, "brows"),
	}}
)

func friday(hour, minute int) time.Time { return time.Date(2027, 3, 5, hour, minute, 0, 0, time.Local) }

func main() {
	morning := lashbrow.Span{Start: friday(9, 0), End: friday(12, 0)}
	salon := lashbrow.Salon{
		Technicians: []lashbrow.Technician{
			{Name: "Ana", Skills: []string{"lashes", "brows"}, Shifts: []lashbrow.Span{morning}},
		},
		Beds:      []string{"window", "back"},
		UsefulGap: 20 * time.Minute,
	}
	search := lashbrow.Search{Window: morning, StartEvery: 5 * time.Minute, MaxOffers: 3}

	// This salon's tint test is valid from the 2nd day after it's taken through the 180th.
	// Take care with months: by AddDate, six months after 31 August is in March.
	taken := friday(0, 0).AddDate(0, -1, 0)
	tested := []lashbrow.SkinTest{
		{Kind: "tint", Valid: lashbrow.Dates(taken.AddDate(0, 0, 2), taken.AddDate(0, 0, 180), time.Local)},
	}

	for _, client := range []struct {
		name  string
		visit lashbrow.Visit
	}{
		{"Maya", lashbrow.Visit{Treatments: []lashbrow.Treatment{lashLift, browTint}, SkinTests: tested}},
		{"Noor", lashbrow.Visit{Treatments: []lashbrow.Treatment{lashLift}}},
		{"Olga", lashbrow.Visit{Treatments: []lashbrow.Treatment{browWax}}},
		{"Pia", lashbrow.Visit{Treatments: []lashbrow.Treatment{browTint}}},
	} {
		if err := book(&salon, client.name, client.visit, search); err != nil {
			log.Fatal(err)
		}
	}
}

// book gives the client the best offer.
func book(salon *lashbrow.Salon, client string, visit lashbrow.Visit, search lashbrow.Search) error {
	ctx, cancel := context.WithTimeout(context.Background(), 5*time.Second)
	defer cancel()

	offers, err := lashbrow.FindOffers(ctx, *salon, visit, search)
	switch {
	case errors.Is(err, lashbrow.ErrNeedsSkinTest):
		fmt.Printf("%s needs a skin test first\n", client)
		return nil
	case err != nil:
		return err
	case len(offers) == 0:
		fmt.Printf("There's no room for %s\n", client)
		return nil
	}

	// A real service does these two under one lock or transaction, with the latest calendar.
	offer := offers[0]
	if err := lashbrow.CheckOffer(ctx, *salon, visit, offer); err != nil {
		return err
	}
	salon.Appointments = append(salon.Appointments, offer.Appointment)

	fmt.Printf("%s: %s on the %s bed, $%d.%02d\n", client, clock(offer.Time), offer.Bed, offer.Price/100, offer.Price%100)
	for _, work := range offer.Timeline {
		fmt.Printf("  %s  %s  %s: %s\n", clock(work.Time), work.Technician, work.Treatment, work.Step)
	}
	return nil
}

func clock(span lashbrow.Span) string {
	return span.Start.Format("15:04") + "-" + span.End.Format("15:04")
}

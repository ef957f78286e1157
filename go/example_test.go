package lashbrow_test

import (
	"context"
	"fmt"
	"log"
	"time"

	"lashbrow"
)

func ExampleTerms() {
	nine := time.Date(2027, 3, 1, 9, 0, 0, 0, time.UTC)
	day := lashbrow.Span{Start: nine, End: nine.Add(8 * time.Hour)}
	salon := lashbrow.Salon{
		Technicians: []lashbrow.Technician{
			{Name: "Ana", Skills: []string{"lashes", "brows"}, Shifts: []lashbrow.Span{day}},
			{Name: "Bea", Skills: []string{"lashes", "brows"}, Shifts: []lashbrow.Span{day}},
		},
		Beds: []string{"north"},
	}
	search := lashbrow.Search{Window: day, StartEvery: 30 * time.Minute, MaxOffers: 1}
	lift := lashbrow.Treatment{Name: "lift", Skill: "lashes", Price: 6000, Steps: []lashbrow.Step{
		{Name: "apply", Kind: lashbrow.HandsOn, Duration: 15 * time.Minute},
		{Name: "lift", Kind: lashbrow.Wait, Duration: 10 * time.Minute},
		{Name: "clean", Kind: lashbrow.HandsOn, Duration: 5 * time.Minute},
	}}
	wax := lashbrow.Treatment{Name: "wax", Skill: "brows", Price: 1500, Steps: []lashbrow.Step{
		{Name: "wax", Kind: lashbrow.HandsOn, Duration: 10 * time.Minute},
	}}
	ctx, cancel := context.WithTimeout(context.Background(), 5*time.Second)
	defer cancel()

	// On the menu. Ana is quicker and dearer, and Bea is slower at the usual price.
	anasPrice := int64(7500)
	lift.Terms = []lashbrow.Terms{
		{Technician: "Ana", Price: &anasPrice, HandsOn: []time.Duration{10 * time.Minute, 5 * time.Minute}},
		{Technician: "Bea", HandsOn: []time.Duration{25 * time.Minute, 10 * time.Minute}},
	}

	// This client wants Bea for the lift, and the same technician for the wax.
	visit := lashbrow.Visit{Treatments: []lashbrow.Treatment{lift, wax}, OneTechnician: true}
	visit.Treatments[0].Accepted = []string{"Bea"}

	offers, err := lashbrow.FindOffers(ctx, salon, visit, search)
	if err != nil {
		log.Fatal(err)
	}
	for _, offer := range offers {
		for _, planned := range offer.Treatments {
			fmt.Println(planned.Name, "with", planned.Technician, planned.Time.End.Sub(planned.Time.Start), planned.Price)
		}
		fmt.Println("total", offer.Price)
	}
	// Output:
	// lift with Bea 45m0s 6000
	// wax with Bea 10m0s 1500
	// total 7500
}

func ExampleSearch_spacing() {
	nine := time.Date(2027, 3, 1, 9, 0, 0, 0, time.UTC)
	morning := lashbrow.Span{Start: nine, End: nine.Add(3 * time.Hour)}
	salon := lashbrow.Salon{
		Technicians: []lashbrow.Technician{{Name: "Ana", Skills: []string{"brows"}, Shifts: []lashbrow.Span{morning}}},
		Beds:        []string{"north"},
	}
	wax := lashbrow.Treatment{Name: "wax", Skill: "brows", Price: 1500, Steps: []lashbrow.Step{
		{Name: "wax", Kind: lashbrow.HandsOn, Duration: 10 * time.Minute},
	}}
	visit := lashbrow.Visit{Treatments: []lashbrow.Treatment{wax}}
	ctx, cancel := context.WithTimeout(context.Background(), 5*time.Second)
	defer cancel()

	search := lashbrow.Search{Window: morning, StartEvery: 5 * time.Minute, MaxOffers: 3, Spacing: time.Hour}
	offers, err := lashbrow.FindOffers(ctx, salon, visit, search)
	if err != nil {
		log.Fatal(err)
	}
	for _, offer := range offers {
		fmt.Println(offer.Time.Start.Format("15:04"))
	}
	// Output:
	// 09:00
	// 10:00
	// 11:00
}

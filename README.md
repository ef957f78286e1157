# Lash and Brow Appointments

This is a library for a salon's Go booking service. It finds times at which a client can have several
beauty treatments in one visit. A treatment has hands-on steps, and waits while a product works, so the
library fits one treatment's steps into another's waits. You give it the staff, the beds, the calendar
and what the client wants, and it returns offers, each with a staff timeline and a price. It keeps no
state, so your service owns the calendar and saves the bookings.

Each offer is checked before it's returned. The library is written in Stet, whose compiler proves that
the check passes no offer that books a technician or a bed twice, stretches a wait or falls outside a
skin test's dates. That a full list has the best of the times is only tested.
[The last section](#whats-proved-and-whats-only-tested) says just what's proved, and what isn't.

## Book a visit
You need Stet, Go and a C compiler. From this folder, build the library and run the example:

    stet release lashbrow.stet --lib c --cancelable -o go/lib
    cd go
    go run ./cmd/book

The example, [go/cmd/book/main.go](go/cmd/book/main.go), books a 45-minute lash lift and a 20-minute
brow tint, in 45 minutes:

```go
// Book finds, confirms and saves one booking.
package main

import (
	"context"
	"errors"
	"fmt"
	"log"
	"sync"
	"time"

	"lashbrow"
)

func monday(hour, minute int) time.Time { return time.Date(2027, 3, 1, hour, minute, 0, 0, time.UTC) }

// A real service uses time.Now, and keeps its salon in a database.
var (
	now   = func() time.Time { return monday(9, 52) }
	lock  sync.Mutex
	salon = lashbrow.Salon{
		Technicians: []lashbrow.Technician{{
			Name:   "Ana",
			Skills: []string{"lashes", "brows"},
			Shifts: []lashbrow.Span{{Start: monday(9, 0), End: monday(17, 0)}},
		}},
		Beds:      []string{"north", "south"},
		UsefulGap: 20 * time.Minute,
	}
)

func main() {
	lashes, brows := []string{"lashes"}, []string{"brows"}
	lift := lashbrow.Treatment{Name: "lash lift", Skill: "lashes", Price: 6500, Steps: []lashbrow.Step{
		{Name: "apply", Kind: lashbrow.HandsOn, Duration: 15 * time.Minute, Areas: lashes},
		{Name: "set", Kind: lashbrow.Wait, Duration: 20 * time.Minute, Areas: lashes},
		{Name: "clean", Kind: lashbrow.HandsOn, Duration: 10 * time.Minute, Areas: lashes},
	}}
	tint := lashbrow.Treatment{Name: "brow tint", Skill: "brows", Price: 2500, SkinTest: "tint", Steps: []lashbrow.Step{
		{Name: "apply", Kind: lashbrow.HandsOn, Duration: 10 * time.Minute, Areas: brows},
		{Name: "develop", Kind: lashbrow.Wait, Duration: 5 * time.Minute, Areas: brows},
		{Name: "remove", Kind: lashbrow.HandsOn, Duration: 5 * time.Minute, Areas: brows},
	}}
	valid := lashbrow.Dates(now().AddDate(0, 0, -7), now().AddDate(0, 0, 90), time.UTC)
	visit := lashbrow.Visit{
		Treatments: []lashbrow.Treatment{lift, tint},
		SkinTests:  []lashbrow.SkinTest{{Kind: "tint", Valid: valid}},
	}

	offers, err := find(visit)
	if err != nil {
		log.Fatal(err)
	}
	if len(offers) == 0 {
		log.Fatal("there's no room")
	}
	offer := offers[0] // This client chooses the best one.
	if err := book(visit, offer); err != nil {
		log.Fatal(err)
	}

	fmt.Printf("Booked on the %s bed, for %d cents\n", offer.Bed, offer.Price)
	for _, work := range offer.Timeline {
		start, end := work.Time.Start.Format("15:04"), work.Time.End.Format("15:04")
		fmt.Printf("%s-%s  %s  %s: %s\n", start, end, work.Technician, work.Treatment, work.Step)
	}
}

// find returns the three best times from the next quarter of an hour until closing.
func find(visit lashbrow.Visit) ([]lashbrow.Offer, error) {
	ctx, cancel := context.WithTimeout(context.Background(), 5*time.Second)
	defer cancel()
	lock.Lock()
	latest := salon
	lock.Unlock()

	const every = 15 * time.Minute
	window := lashbrow.Span{Start: now().Truncate(every).Add(every), End: monday(17, 0)}
	return lashbrow.FindOffers(ctx, latest, visit, lashbrow.Search{Window: window, StartEvery: every, MaxOffers: 3})
}

// book confirms the offer and saves it under one lock, so that nobody takes its time in between.
func book(visit lashbrow.Visit, offer lashbrow.Offer) error {
	ctx, cancel := context.WithTimeout(context.Background(), 5*time.Second)
	defer cancel()
	lock.Lock()
	defer lock.Unlock()

	if offer.Time.Start.Before(now()) {
		return errors.New("that time has gone by")
	}
	if err := lashbrow.CheckOffer(ctx, salon, visit, offer); err != nil {
		return err
	}
	salon.Appointments = append(salon.Appointments, offer.Appointment)
	return nil
}
```

It prints:

```text
Booked on the north bed, for 9000 cents
10:00-10:15  Ana  lash lift: apply
10:15-10:25  Ana  brow tint: apply
10:30-10:35  Ana  brow tint: remove
10:35-10:45  Ana  lash lift: clean
```

Every booking takes those three steps.
1. `FindOffers` returns the best offers, or none if there's no room. They're alternatives, and may
   overlap one another.
2. Once the client has chosen, `CheckOffer` confirms the offer against the latest calendar.
3. Under the same lock or transaction, your service saves `offer.Appointment`. Pass it in with its
   timeline from then on, so that other clients can be fitted into its waits.

To use the library in your own module, run `go mod edit -require lashbrow@v0.0.0 -replace lashbrow=DIR/go`,
with this folder as DIR, and then import `"lashbrow"`. [go/types.go](go/types.go) describes each field.
`go run ./cmd/demo` books several clients in turn, and `go test ./...` runs the Go tests.

## Which offers you get
One technician does all of a treatment, and its steps run back to back. Different treatments may have
different technicians, but the client has only one pair of hands on them at a time. Steps that name the
same area, such as "lashes", never overlap. The client may lie with nothing in progress for up to
`MaxPause`, which is 0 unless you set it.

Each start time gets at most one offer. It's the shortest visit from that time by any staff whom the
client accepts, even if a longer one would leave fewer gaps or cost less. A tie goes to the fewest
stranded minutes, then the fewest people, and then the lowest price. A minute is stranded if it's in a
free stretch, of a technician or a bed, that's shorter than `UsefulGap` and so can't be sold.

The offers that strand the fewest minutes come first, then the shortest, and then the earliest. The
list's order ignores price.

### Skin tests
Pass in only the tests that the client has passed, and work out their valid dates yourself.
`Dates(first, last, location)` makes a test's valid span from its first and last days. One test has to
be valid throughout the treatment that needs it.

### Treatments that go in order
`After` counts only the visit's own treatments, since the request doesn't hold the menu. So **an order
is lost if its middle treatment is left out.** If the wax is after just the tint, and the tint is after
the lamination, a client who skips the tint may be waxed before her lamination. The menu has to list
every earlier treatment, and not just the last one:
```go
tint.After = []string{"lamination"}
wax.After = []string{"tint", "lamination"} // Not just "tint".
```

### Offers that are spread out
Set `Spacing` to keep the offered times apart:
```go
search := lashbrow.Search{Window: morning, StartEvery: 5 * time.Minute, MaxOffers: 3, Spacing: time.Hour}
offers, err := lashbrow.FindOffers(ctx, salon, visit, search)
```
In a free morning this offers 09:00, 10:00 and 11:00, and not 09:00, 09:05 and 09:10.
[go/example_test.go](go/example_test.go) runs it.

- The search goes through all of the window's offers, best first, until the list is full. It passes
  over one that starts less than `Spacing` before or after any already chosen. Only starts are
  compared, in elapsed minutes, whatever the day, the technician or the bed.
- **If too few starts are that far apart, the best of those passed over fill the list.** If the morning
  ends at 10:30, the offers are 09:00, 09:05 and 10:00. So a list that's shorter than `MaxOffers` still
  has every free time, and a spacing does nothing if you ask for every offer. Ask for as many as you'll
  show.
- The list is in the usual order, with the best first, and each offer is what it would be with no spacing.
- `Spacing` is 0 unless you set it, which means none. It needn't be a multiple of `StartEvery`.

### A technician's terms, and a client's wishes
A technician may have their own pace and price, and a client may choose whom they'll have:
```go
// On the menu. Ana is quicker and dearer, and Bea is slower at the usual price.
anasPrice := int64(7500)
lift.Terms = []lashbrow.Terms{
	{Technician: "Ana", Price: &anasPrice, HandsOn: []time.Duration{10 * time.Minute, 5 * time.Minute}},
	{Technician: "Bea", HandsOn: []time.Duration{25 * time.Minute, 10 * time.Minute}},
}

// This client wants Bea for the lift, and the same technician for the wax.
visit := lashbrow.Visit{Treatments: []lashbrow.Treatment{lift, wax}, OneTechnician: true}
visit.Treatments[0].Accepted = []string{"Bea"}

offers, err := lashbrow.FindOffers(ctx, salon, visit, search)
```
[go/example_test.go](go/example_test.go) runs this, and prints the receipt.

- `Terms` give a price, a length for each hands-on step in order, or both. A nil `Price` or an empty
  `HandsOn` means the usual, and a price of 0 is free. They change no wait, and give nobody a skill.
- `Accepted` names the technicians whom the client will have for that treatment. If it's empty, anyone
  will do. `OneTechnician` asks for the same one throughout. If they're busy or off, there are no offers
  and no error, even if others are free.
- A slower, cheaper technician is offered only where nobody accepted would make the visit shorter.
- Each of `offer.Treatments` has its own `Price` for the receipt, and `offer.Price` is their sum.
- Pass `CheckOffer` the client's wishes and today's terms. It fails with `ErrCannotBook` if the offer
  goes against the wishes, or its lengths or its total aren't its technicians'. It doesn't check the
  treatments' own prices, so an offer that was stored without them still passes.

## Errors
Test for each of these with `errors.Is`. The error's text has the details.

**`ErrCannotBook`** means that `CheckOffer` found a rule that the offer breaks. Usually another client
has taken the time, so search again.

**`ErrNeedsSkinTest`** means that the client needs a test first, and it has two causes. A kind of test
that the visit needs and that isn't valid anywhere in the window is refused first, even in a full salon.
Otherwise a search fails with it if it has no offers, but would have one within the client's wishes if
each test that it needs were valid for the whole window. That error names each such kind that no one
test covers for the whole window, even if renewing just one of them would do. It names each once, in
the order of the treatments.

**`ErrInvalid`** means that the request needs correcting. Both calls give it, before any error about a
skin test, in these cases:
- A time or a duration isn't whole minutes, since the library rounds nothing.
- A value is out of range, such as a time outside UTC's years 1970 to 9999, an empty span, a step of no
  minutes, or a negative price or `Spacing`.
- The visit has no treatments, a treatment has no steps, or the treatments' order is circular.
- A bed, a technician or a treatment is listed twice, or an appointment has an unknown bed or technician.
- Some work in the calendar isn't wholly inside its own appointment. The error is for the first that's
  listed, and gives its technician, its bed and that appointment's start, as in "2026-03-01 10:00 UTC".

They also give it for these five faults in terms and wishes. For the first three, the error names the
treatment and the technician.
- `Terms` or `Accepted` names someone who isn't in the salon, or names someone twice. So when a
  technician leaves, take them out of the menu's terms and the clients' wishes too.
- Terms have a negative price, the wrong number of lengths, or a length that a step couldn't have.
- `Accepted` names someone who lacks the treatment's skill.
- `OneTechnician` is set, and nobody is accepted for every treatment and has all the skills.
- The total wouldn't fit in an `int64`, with each treatment done by its dearest accepted technician.

## Limits
- **The window's start fixes every later start time,** so round it up, as the example does, and don't
  take it from the clock. With starts every 15 minutes, a window from 10:00 finds tomorrow's one free
  hour at 09:00, but a window from 10:07 gives no offers and no error. Starts are counted in elapsed
  minutes, so those that are 24 hours apart fall at another hour once the clocks change.
- **The library doesn't know what time it is.** It offers and confirms a time in the past if you pass in
  a shift for it. So your service has to refuse an offer whose start has gone by, as the example does.
- **When you move an appointment, move its timeline too,** or both calls refuse the calendar. An
  appointment with no timeline just blocks its bed, as for cleaning. The library can't tell that from a
  timeline that was dropped, so if you drop one, its technician can be booked twice.
- **A misspelled technician is refused, but other names in a treatment aren't,** since the library isn't
  given the menu. One in `After` or in a step's `Areas` is ignored, so the order or the clash isn't kept.
  One in `Skill` looks like a full salon to a client with no wishes, and one in `SkinTest` like a test
  that the client hasn't taken.
- For three or more treatments, the search keeps the treatments' starts from the first of the shortest
  interleavings that it finds, because comparing them all is too slow. It chooses among all the staff
  who fit those starts, at any pace. Other starts may leave fewer gaps, need fewer people or cost less,
  and the order in which the treatments are listed can change the offers.
- Where a day doesn't begin on a whole minute, as in Africa/Monrovia before 1972, `Dates` keeps the whole
  minutes inside those days. A span of just a date that the zone's clocks skipped is empty, and so invalid.
- `go mod vendor` leaves out the C files in go/lib, so a service can't vendor this package.

## How long a search takes
The work grows with the number of start times, and exponentially with the number of treatments, so
give `ctx` a deadline. These times are for four weeks of eight technicians and six beds, every five
minutes. The low end is for a busy calendar, and the high end for an empty one. The three paces are
80%, 100% and 150% of the usual. `go test -run FourWeeks -v` measures them on your machine.

| Treatments | With no terms | At three paces |
|-|-|-|
| Two | 0.02 to 0.05 s | 0.02 to 0.05 s |
| Four | 0.02 to 0.1 s | 0.02 to 0.1 s |
| Six | 0.1 to 1 s | 0.3 to 2 s |

Those have waits of up to 15 minutes, a pause of up to 5, and no wishes. These visits of six treatments
are harder, and are timed in the same way. [go/hard_visits_test.go](go/hard_visits_test.go) has them.

| Visit | Time |
|-|-|
| Waits of up to an hour | 0.1 to 0.4 s |
| The same at three paces | 0.4 to 1.3 s |
| Those waits and paces, a pause of 15 minutes, and a wish for one technician | 0.4 s, if empty |
| Three paces, a pause of 15 to 60 minutes, and a wish for a technician who starts at 13:00 | 1 to 2 s, if empty |
| Three paces, a pause of an hour, and three treatments of 95 to 160 minutes | 5 to 8 s, if empty |

**What still makes a search slow.** It quickly sees when two or three treatments can't all fit, or when
the client would wait too long for one. But where that doesn't rule out a shorter visit, it
tries each minute for each treatment. So more treatments cost the most: eight with no terms took 8 s.
Each pace, long wait and long pause gives it more to try, and a wish for a technician with odd hours
leaves more time to fill. Three paces, a pause of two hours and three wishes for the late technician
took 4 s. Among 1,000 random visits of six treatments that mix all these, one day took 0.03 s for the
middle one, over 0.25 s for about one in a hundred, and 1.1 s for the worst. Four weeks are 28 times
that. `sh slow/paces.sh` times those random visits and both tables.

Two treatments took up to 0.5 s if one has an hour's wait, or 0.7 s at three paces, because all their
interleavings are compared. A search that has no offers, for a client whose tests don't cover the
window, runs once more, as far as the first time that has room. A call that needs over 1 GiB fails with
an error.

A search with a spacing takes about as long, but holds more times in memory: up to about
2 × `MaxOffers` × `Spacing` / `StartEvery`, if the window has that many free. For one treatment,
2.6 million fitted in the 1 GiB, and 5.3 million didn't.

## What's proved, and what's only tested
The proofs are of the Stet code, and not of the Go package that passes values in and out. They don't
say how long a call takes, or rule out an error from a deadline, the memory limit or a failed check.
They take the request as it's given, so they know nothing of a dropped timeline or a misspelled order
or area. They don't cover an error's words. The claims are in [lashbrow.stet](lashbrow.stet), and
[src/promises.stet](src/promises.stet) and its parts define their terms.

### Checked on every call
`FindOffers` puts each offer through the same check as `CheckOffer`, and returns an error if its own
search ever proposes a bad one. It's proved that the check can't be skipped, and that if the request
isn't refused, an offer passes exactly if all of these hold:
- No technician has two hands-on steps in the same minute.
- One of the salon's beds is the client's alone, from the start of the first step to the end of the
  last, and is held for no longer.
- Each hands-on step takes exactly its technician's time, each wait takes its usual time, and the next
  step begins as one ends. So no wait is stretched, whoever does the treatment.
- Each treatment's technician is one whom the client accepts, and is the same for all if they asked.
- A treatment that needs a skin test is wholly within the dates of one test of that kind.
- Each treatment's technician has the skill, and is on shift throughout.
- Two hands-on steps, or two steps on one area, never overlap, and the required order is kept.
- The client never lies with nothing in progress for longer than `MaxPause`.
- The timeline has each hands-on step once, and nothing else.
- It has exactly the treatments that were asked for, and its price is the sum of their technicians'.

`FindOffers` also checks that each offer is inside the window, starts on the interval, and has the
start and the length that the search chose. It's proved that those checks can't be skipped either.

### Proved
These hold for any salon, visit and window:
- No time is missed. If any offer would pass those checks, however slow its staff, one with the same
  start is returned, unless the list already has `MaxOffers`. It never has more.
- No visit from the same start, by any accepted staff, could end sooner than the one that's offered.
- Each treatment in a search's offer shows its technician's price, and those add up to the offer's.
- The offers are in order of their `StrandedMinutes`, length and start, and no start is there twice.
- The offers start at least `Spacing` apart, unless no free time is left that's that far from them all.
- Both calls refuse unclear names: a bed, a technician or a treatment that's listed twice, or an
  appointment with an unknown bed or technician.
- A full salon doesn't make a search invalid, as long as some salon could do the visit in the window.
  And an offer that has gone stale can't be booked, but isn't called invalid. Both rules assume clear
  names, no treatment that comes after itself, no work outside its appointment, and none of the five
  faults in terms and wishes above.
- Invalid terms and wishes are always refused, by both calls, and a search doesn't blame a skin test
  for them. But refusing a negative price, an impossible length or too large a total is only tested.
- A search is always refused if a skin test that it needs isn't valid anywhere in the window.
- No offers and no error means that there's no room within the client's wishes at any of the search's
  start times, whatever skin tests they might take.
- A client is told that new skin tests would make room only if the visit doesn't fit with their own,
  and would with others. Just the kinds that they need and that no one test covers are named, once each.
- A client with a test for the whole window, of each kind that they need, is never told to take one.
- A calendar with work outside its own appointment is always refused, by both calls, and a search
  doesn't blame a skin test for it. Adding an offer that passes the check never makes such a calendar.
- An error for misplaced work has the bed and the start of the first appointment that holds any, and a
  technician whose work it is. Writing that start as a date and a time is only tested.
- Adding an offer that passes the check to a calendar with no double booking leaves it with none.

### Only tested
These are compared with a model that tries every plan in small salons, with and without terms and wishes:
- The search never proposes a bad offer, which would make the call fail.
- The count of stranded minutes is right, and a full list has the best of the times. Most searches fill
  their list, so this is usually what decides which times are offered.
- With a spacing, the best offer comes first, and the rest are the best that are far enough apart. The
  best of those passed over fill a short list, and each offer is the same as with no spacing.
- The timeline is in order of time.
- The right one of the two skin-test errors is given, and it names the right kinds in the right order.
- The best staff and bed are chosen, and a tie goes to the fewest people, the lowest price and the first bed.
- For two treatments, no other interleaving that's as short would be a better choice. For three or
  more, one might.

A second model compares the starts and lengths for a real menu, with up to three treatments over four
weeks and up to five over two days, or four at three paces. The stranded minutes of a few offers from
each such search are recounted too, and each search is tried with a spacing of up to a week. Circular
orders are tried in every way among three treatments. Random misplaced work is tested to be refused by
its technician, bed and start. Which reason and names are given for any other refusal, and the refusal
of other requests that can't be met, have example tests.

The Go package's tests copy random values through every field, in and out, and put a bad value in each.
They fail if Go's fields and Stet's differ, or if the example above isn't as shown. `Dates` is tried on
every day from 2012 to 2029 in twelve time zones, around each change of the clocks from 1970 to 2040 in
every zone, and on the first and last dates that it takes. Hard visits, both fixed and random, are
tested against a time limit. Cancellation, each kind of error for a bad request or offer, and several
clients booking at once have example tests.

[NOTES.md](NOTES.md) has the rules that must always hold, and the smaller ones that this page leaves out.

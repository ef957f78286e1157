# Lash and Brow Appointments

A library for a salon's Go booking service. Give it the staff, beds and calendar, and the treatments
that a client wants in one visit. It fits one treatment's hands-on steps into another's waits, and
returns offers with a staff timeline and a price. Times that leave the fewest minutes too short to
sell come first. It keeps no state: the service owns the calendar and confirms the bookings.

## Build it and try it
You need Stet, Go and a C compiler.

    stet release lashbrow.stet --lib c --cancelable -o go/lib
    cd go
    go run ./cmd/demo
    go test ./...

The demo, [go/cmd/demo/main.go](go/cmd/demo/main.go), is a whole caller to start from. Its first
client has a 45-minute lash lift and a 20-minute brow tint, in 45 minutes:

    Maya: 09:00-09:45 on the window bed, $90.00
      09:00-09:15  Ana  lash lift: apply lotion
      09:15-09:25  Ana  brow tint: apply tint
      09:25-09:30  Ana  lash lift: apply fixer
      09:30-09:35  Ana  brow tint: remove tint
      09:40-09:45  Ana  lash lift: clean

## Call it from Go
In your service's module, with DIR as this folder, run
`go mod edit -require lashbrow@v0.0.0 -replace lashbrow=DIR/go`, and then import `"lashbrow"`.
[go/types.go](go/types.go) describes each field. Times and durations are whole minutes.

1. `FindOffers(ctx, salon, visit, search)` returns the best offers, or none if there's no room. It
   fails with `ErrNeedsSkinTest` if the client needs a test first, and `ErrInvalid` for bad input.
2. Once the client has chosen, call `CheckOffer(ctx, salon, visit, offer)` with the latest calendar.
   It fails with `ErrCannotBook` if the time has gone.
3. Under the same lock or transaction, save `offer.Appointment`. Pass it in with its timeline from
   then on, so that other clients can be fitted into its waits.

`Dates(first, last, location)` makes a skin test's valid span from its first and last days.

The work grows exponentially with the number of treatments, so give `ctx` a deadline. Searching four
weeks of eight technicians and six beds, every five minutes, took about 15 ms for two treatments,
0.1 s for four, 1 s for six and 15 s for eight. A call that needs over 1 GiB fails with an error.

## What's proved, and what isn't
**Checked on every call.** `FindOffers` puts each offer through the same check as `CheckOffer`, and
returns an error if its own search ever proposes a bad one. It's proved that the check can't be
skipped, and that in any offer that passes it:
- No technician has two hands-on steps in the same minute, counting the appointments passed in.
- One bed is the client's alone, through every step.
- Each step takes exactly its time, and the next begins as it ends, so no wait is stretched.
- A treatment that needs a skin test is wholly within the dates of one test of that kind.
- Each treatment's technician has the skill, and is on shift throughout.
- Two hands-on steps, or two steps on one area, never overlap, and the required order is kept.
- It has exactly the treatments that were asked for, and its price is their sum.

It's also proved that adding such an offer to a calendar with no double booking leaves it with none.

**Only tested.** These are compared with a model that tries every plan in small salons:
- Every start time that fits is found, each with its shortest visit, inside the search's window.
- The ranking, the count of stranded minutes, and the choice of staff and bed.
- The check accepts every good offer, and limits the client's pauses.

The refusal of bad input, the timeline's order and all of the Go code, including its conversion of
times and dates, have example tests. So do cancellation, and several clients booking at once.

[NOTES.md](NOTES.md) has the decisions that the specification left open.

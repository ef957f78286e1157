# Reviews

## 8 January 2027, at 80e121a
One bug, of speed. I found no double booking, stretched wait, skin-test breach or missed time.

### What I tried
All of it went through the Go package, on a release build.
- 60,000 random small salons against a new minute-by-minute model, with up to three treatments, terms,
  wishes, pauses, skin tests and odd names. It agreed on 398,000 offers (start, length, stranded
  minutes, price, and the ties for staff and bed), and on when a skin test is asked for. Each best offer
  was confirmed, booked, and then refused a second time.
- 300,000 searches of those salons with a spacing, against picking from the list of every offer by
  NOTES.md's rule. They included the largest `Spacing` and `MaxOffers`.
- Bad spacings, a 24-hour spacing over a change of the clocks, the first and last hours allowed, an offer
  stored as JSON, and 16 callers searching four weeks at once with random deadlines.
- Timings for up to six treatments, varying the pause, the wishes, the paces, the shifts and the bookings.

### Bug: allowing a pause makes a search take minutes, if the client's technician starts late
**Input,** with the helpers in go/size_test.go. Technician 0 works 13:00–19:00 each day, and the client
wants her for both lash treatments.
```go
salon := largeSalon(t, 0)
salon.Technicians[0].Shifts = nil
for day := range days {
	salon.Technicians[0].Shifts = append(salon.Technicians[0].Shifts, at(day*1440+240, day*1440+600))
}
visit := Visit{Treatments: atThreePaces(salon, menu()[:6]), MaxPause: 30 * time.Minute}
visit.Treatments[0].Accepted = []string{"technician 0"}
visit.Treatments[3].Accepted = []string{"technician 0"}
search := Search{Window: at(0, days*1440), StartEvery: 5 * time.Minute, MaxOffers: 10}
```
**The right answer** is ten offers in seconds. README.md gives 1 to 6 s for this menu, at these paces, in
a salon of this size. It warns of more treatments and more start times, but not of a pause or a wish.

**The program** took two and a half minutes, and gave the same ten offers that it finds in 2.5 s with no
pause. A service that sets its deadline by README.md's table gives this client an error and no offers.

| Change to the input | Time |
|-|-|
| None | 151 s |
| `MaxPause` of 0 | 2.5 s |
| `MaxPause` of 5 minutes, as in README.md's own timings | 15 s* |
| `MaxPause` of 15 minutes | 60 s |
| `MaxPause` of 60 minutes | 385 s* |
| No `Accepted` | 4.6 s |
| No terms | 17 s* |
| Five treatments | 7 s* |

\* These ran beside other searches, which added about a quarter.

### For the owner to decide
README.md or NOTES.md names each of these, so I don't count them as bugs. I saw each one happen.
1. **A spacing still gives bunched offers if the list would be short.** Ask the ticket's case 1 for five
   offers, and they're 09:00, 09:05, 09:10, 10:00 and 11:00. The ticket's words give just 09:00, 10:00
   and 11:00, but the older rule that no time is missed forbids that. It's NOTES.md's open question, and
   an ordinary search of one morning meets it. Nothing marks the offers that only fill the list.
2. **A misspelled order or area is ignored.** A lash tint that's after "Lift", and not "lift", is offered
   before the lift. If its area is also "Lashes", and not "lashes", it's applied during the lift's wait.
3. **A dropped timeline lets a technician be booked twice.** With Ana's 09:00 appointment passed in
   without one, she's offered at 09:00 on the other bed, and `CheckOffer` passes it.
4. **A misspelled skill looks like a full salon.** "brow" for "brows" gives no offers and no error.
   Likewise a client with a "Wax" test is told to take a "wax" one.
5. **With three treatments, their listed order changes the gaps.** Ana waxes lips and chins, Bea does
   brows, each takes 10 minutes, and the useful gap is 20. In 09:00–09:30, as their shifts begin, "lip,
   brow, chin" strands 20 minutes and "lip, chin, brow" strands none.
6. **A client may be left with nobody on shift.** With shifts of 09:00–09:10 and 09:40–09:50 and a
   `MaxPause` of 30 minutes, two waxes are offered at 09:00–09:50.
7. **A wrong receipt is confirmed.** A $15 offer passes with its one treatment marked as $999.
8. **A client can be offered two beds at once.** After booking 09:00 with Ana, she's offered 09:00 with Bea.
9. **One stale record stops a search.** A misplaced timeline from a year ago makes it invalid, and the
   error doesn't give that appointment's date. Terms for a technician who has left make it invalid too.
10. **Two skin tests don't join.** With one valid until 09:05 and another from 09:05, a search of
    09:00–09:10 for a 10-minute wax asks for a new test.
11. **The past counts as time that can be sold.** With a useful gap of 20, a shift from 09:00 and a
    window from 10:00, a start at 10:15 strands nothing.

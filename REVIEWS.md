# Reviews

## 8 January 2027, at 80e121a
One bug, of speed. I found no double booking, stretched wait, skin-test breach or missed time.

### What I tried
All of it went through the Go package, on a release build.
- 60,000 random small salons against a new minute-by-minute model, with up to three treatments, terms,
  wishes, pauses, skin tests and odd names. It agreed on 398,000 offers (start, length, stranded
  minutes, price, and the ties for staff and bed), and on when a skin test is asked for. Each best offer
  was confirmed, booked, and then refused a second time.
- 300,000 searches of those salons with a spacing, against picking from the list of every offer by
  NOTES.md's rule. They included the largest `Spacing` and `MaxOffers`.
- Bad spacings, a 24-hour spacing over a change of the clocks, the first and last hours allowed, an offer
  stored as JSON, and 16 callers searching four weeks at once with random deadlines.
- Timings for up to six treatments, varying the pause, the wishes, the paces, the shifts and the bookings.

### Bug: allowing a pause makes a search take minutes, if the client's technician starts late
**Input,** with the helpers in go/size_test.go. Technician 0 works 13:00–19:00 each day, and the client
wants her for both lash treatments.
```go
salon := largeSalon(t, 0)
salon.Technicians[0].Shifts = nil
for day := range days {
	salon.Technicians[0].Shifts = append(salon.Technicians[0].Shifts, at(day*1440+240, day*1440+600))
}
visit := Visit{Treatments: atThreePaces(salon, menu()[:6]), MaxPause: 30 * time.Minute}
visit.Treatments[0].Accepted = []string{"technician 0"}
visit.Treatments[3].Accepted = []string{"technician 0"}
search := Search{Window: at(0, days*1440), StartEvery: 5 * time.Minute, MaxOffers: 10}
```
**The right answer** is ten offers in seconds. README.md gives 1 to 6 s for this menu, at these paces, in
a salon of this size. It warns of more treatments and more start times, but not of a pause or a wish.

**The program** took two and a half minutes, and gave the same ten offers that it finds in 2.5 s with no
pause. A service that sets its deadline by README.md's table gives this client an error and no offers.

| Change to the input | Time |
|-|-|
| None | 151 s |
| `MaxPause` of 0 | 2.5 s |
| `MaxPause` of 5 minutes, as in README.md's own timings | 15 s* |
| `MaxPause` of 15 minutes | 60 s |
| `MaxPause` of 60 minutes | 385 s* |
| No `Accepted` | 4.6 s |
| No terms | 17 s* |
| Five treatments | 7 s* |

\* These ran beside other searches, which added about a quarter.

### For the owner to decide
README.md or NOTES.md names each of these, so I don't count them as bugs. I saw each one happen.
1. **A spacing still gives bunched offers if the list would be short.** Ask the ticket's case 1 for five
   offers, and they're 09:00, 09:05, 09:10, 10:00 and 11:00. The ticket's words give just 09:00, 10:00
   and 11:00, but the older rule that no time is missed forbids that. It's NOTES.md's open question, and
   an ordinary search of one morning meets it. Nothing marks the offers that only fill the list.
2. **A misspelled order or area is ignored.** A lash tint that's after "Lift", and not "lift", is offered
   before the lift. If its area is also "Lashes", and not "lashes", it's applied during the lift's wait.
3. **A dropped timeline lets a technician be booked twice.** With Ana's 09:00 appointment passed in
   without one, she's offered at 09:00 on the other bed, and `CheckOffer` passes it.
4. **A misspelled skill looks like a full salon.** "brow" for "brows" gives no offers and no error.
   Likewise a client with a "Wax" test is told to take a "wax" one.
5. **With three treatments, their listed order changes the gaps.** Ana waxes lips and chins, Bea does
   brows, each takes 10 minutes, and the useful gap is 20. In 09:00–09:30, as their shifts begin, "lip,
   brow, chin" strands 20 minutes and "lip, chin, brow" strands none.
6. **A client may be left with nobody on shift.** With shifts of 09:00–09:10 and 09:40–09:50 and a
   `MaxPause` of 30 minutes, two waxes are offered at 09:00–09:50.
7. **A wrong receipt is confirmed.** A $15 offer passes with its one treatment marked as $999.
8. **A client can be offered two beds at once.** After booking 09:00 with Ana, she's offered 09:00 with Bea.
9. **One stale record stops a search.** A misplaced timeline from a year ago makes it invalid, and the
   error doesn't give that appointment's date. Terms for a technician who has left make it invalid too.
10. **Two skin tests don't join.** With one valid until 09:05 and another from 09:05, a search of
    09:00–09:10 for a 10-minute wax asks for a new test.
11. **The past counts as time that can be sold.** With a useful gap of 20, a shift from 09:00 and a
    window from 10:00, a start at 10:15 strands nothing.

## 8 January 2027, a second review, at 58a5207
One more bug of speed, and a tiny one in `Dates`. I found no wrong offer. The code is as it was at the
review above, so that review's bug and questions still stand.

### What I tried
All of it went through the Go package, on a release build.
- 30,000 salons built around a known visit of four to six treatments, with terms, wishes, pauses, skin
  tests, and treatments that begin or end with a wait, or are only waits. The known start was always
  offered, and ended no later. I recounted the stranded minutes of all 271,000 offers. For one offer in
  each salon, no other staff or bed with the same starts was better.
- The same salons with one argument changed. Fewer offers gave the top of the list, and a window cut
  down to one offer gave that offer. Reversing the calendar, shifts, terms and wishes changed nothing.
  Reversing the staff, beds and treatments changed no start or length.
- Size: 194,000 appointments read from JSON (0.8 s), every minute of a year (202,000 offers, 11 s), and
  64 technicians at their own paces (about 1 s for four treatments, and 17 s for two if one has an
  hour's wait). I also timed about 100 visits of three to six treatments from a menu with long ones.
- 250,000 calls from four callers, many refused or cut off by a deadline, and three that ran out of
  memory. Memory didn't grow, and the next call worked. A caller in a module of its own ran, as
  README.md says, and a few of the Go tests passed under `cgocheck2`.
- `Dates` on every day from 2 January 1970 through 2045, in all 598 time zones.

### Bug 1: long waits make a search take minutes, with no pause, wishes or terms
**Input,** with the helpers in go/size_test.go. The lengths are hands-on steps and waits in turn.
```go
salon := largeSalon(t, 0)
visit := Visit{Treatments: []Treatment{
	treatment("lash tint", "lashes", 2000, 5, 10, 5),
	treatment("microblading", "brows", 30000, 20, 45, 75, 10, 10),
	treatment("foot peel", "wax", 3000, 5, 60, 5),
	treatment("lip wax", "wax", 1200, 7),
	treatment("lip blush", "wax", 25000, 5, 40, 90),
	treatment("hand mask", "wax", 1800, 3, 30, 3),
}}
search := Search{Window: at(0, days*1440), StartEvery: 5 * time.Minute, MaxOffers: 10}
```
**The right answer** is ten offers in seconds. For six treatments with no terms, in this salon and
window, README.md gives 0.2 to 2 s. Its only word on long waits is 1.3 s for two treatments. A visit of
nearly five hours is rare, but filling such waits is what the library is for.

**The program** took 105 s. At three paces, where README.md gives 1 to 6 s, it had no answer after eight
minutes, and a search of just one day took 99 s. Unlike the first review's bug, this has a `MaxPause`
of 0 and no `Accepted`, so check a fix against both.

| Change to the input | Time |
|-|-|
| None | 105 s |
| Each wait is 10 minutes | 1 s |
| A busy calendar, `largeSalon(t, 30)` | 46 s |
| The treatments in reverse order | 137 s |
| No hand mask | 3.8 s |
| No hand mask, and `atThreePaces` | 75 s |
| `atThreePaces`, and the window `at(0, 600)` | 99 s |
| `atThreePaces` | stopped at 480 s, beside other searches |

### Bug 2, which hardly matters: `Dates` is wrong on some old days in two time zones
NOTES.md says that it takes any date from 1970, in any zone, and that a day begins when the clocks first
show its date.
- **Input:** a skin test valid for `Dates` of 1 January 1970 through 1 December 2027, in
  Africa/Monrovia, as a caller might write "since always". **The right answer** for a search in March
  2027 is offers. **The program** fails with `ErrInvalid`: "the time 1970-01-01 00:00:00 -0044 MMT isn't
  a whole minute". `Dates` gives such a time for each day there until January 1972.
- **Input:** 5 March 2010 in Antarctica/Casey, where the clocks went back over midnight. **The right
  answer** is the first midnight. **The program** gives the second, at +08.

### More for the owner to decide
These follow from README.md or NOTES.md, so I don't count them as bugs. I saw each one happen.

12. **An order is lost if its middle treatment is left out.** The wax is after the tint, and the tint is
    after the lamination. Ask for just the wax and the lamination, and the wax is offered first. A menu
    has to list every earlier treatment in `After`, and README.md doesn't say so.
13. **One minute beats any price.** Ana waxes in 9 minutes for $40, and Bea in 10 for $15. On a free
    day, all 95 offers are with Ana.
14. **The window's start fixes the start times on every later day.** With starts every 15 minutes, a
    window from 10:00 finds tomorrow's one free hour, at 09:00. A window from 10:07, as from the clock,
    gives no offers and no error. Likewise, starts every 24 hours from 09:00 on 29 October 2027, in
    London, find two of seven free days, since they fall at 08:00 once the clocks go back.
15. **A technician can't take a break during a wait.** A treatment of 10 minutes, a wait of 40 and 10
    more isn't offered at 09:00 if her break is 09:20–09:35. It is if she spends that time on another client.
16. **An offer in the past is confirmed.** `CheckOffer` passes one from January 2026 if its shift is
    still passed in. So the service has to refuse an offer whose start went by while the client chose.

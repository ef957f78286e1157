# Notes

## Rules that must always hold
1. No technician has two hands-on steps in the same minute, in one visit or across the calendar.
2. The client's bed is theirs alone, from the first step to the last, and is held for no longer.
3. Each treatment takes its own technician's time, and costs that technician's price. But a product is
   left on for exactly its waiting time, never longer or shorter, whoever applies it.
4. A treatment that needs a skin test happens only within that test's valid dates.
5. Each treatment is done by someone who has the skill, is on shift and is accepted by the client. A
   client who asked for one technician is never offered or booked with two.
6. The client gets every treatment that they asked for, and the price is the sum of those. The offer's
   timeline has each of their hands-on steps once, and nothing else.
7. A treatment never happens at the same time as something that it clashes with, and the client never
   lies with nothing in progress for longer than the visit's `max_pause`.
8. An offer is inside the search's window, and starts at the window's start or a whole number of
   `start_every` after it.
9. A time at which any staff whom the client accepts could do the visit is never missed, however slow
   they are, unless the search has all the offers it asked for. No offer is longer than the shortest
   such visit from its start.
10. The best offer comes first, whatever the spacing. A spacing only chooses among offers, and never
    changes one's length, staff, bed, price or stranded minutes.
11. No offers and no error means that there is no room within the client's wishes, whatever skin tests
    they might take. A client who has a valid test for the whole window, of each kind that they need,
    is never told to take one.
12. No time is offered or confirmed from a calendar that has work outside its own appointment, and the
    error gives the start of the very appointment that holds it. Saving an offer that passed the check
    never makes a calendar like that.
13. A skin test's days, from 1970 to 9999 in any time zone, make a span that's accepted and has just
    the whole minutes inside those days. A day begins when the salon's clocks first show its date, even
    if they skip or repeat midnight, or go back to the day before. The one exception is a span of only
    a date that the clocks skipped, such as 30 December 2011 in Samoa. It has no minutes, and is refused.

## Other rules that a user would notice
SPEC.md and README.md give the rest.

- A wait that names no area keeps no other step away.
- A technician may work on another client during a treatment's wait, but can't take a break in it.
- A pause between treatments may pass with nobody on shift.
- Only a visit's start is tied to `start_every`. Later treatments in it may start at any minute.
- Any bed suits any treatment. The one that strands the fewest minutes is chosen, and on a tie the first
  listed.
- A technician's stranded minute and a bed's count the same, but a bed's gaps count only while some
  technician is on shift. Using up an existing unusable gap counts in an offer's favor.
- Time before the window counts as free. If the window opens now, at 10:00, a start at 10:15 strands
  nothing when the technician has been free since 9:00. To count those 15 minutes, the caller has to
  cut the past out of the shifts.
- Shifts that touch or overlap count as one. Existing appointments are taken as they are, even if they
  overlap one another or are outside a shift.
- Appointments don't name their client, so the caller keeps a client's own visits apart.
- Work may begin as its appointment begins, and end as it ends. An offer whose own timeline is misplaced
  can't be booked, but isn't invalid.
- Terms that give nothing, or are for someone who lacks the skill or isn't accepted, change no offer.
  They're still refused if they're malformed.
- If nobody is skilled and accepted for a treatment, its usual price counts toward the total that has
  to fit in 64 bits.
- A planned treatment's own price is invalid if it's negative, though confirming compares it with nothing.
- Names are compared exactly.
- If a request has several faults, the error is for the first of these: a value that's out of range, the
  salon's names, no treatments or no steps, the total, the treatments' names, a circular order,
  misplaced work, terms, wishes, and a skin test.

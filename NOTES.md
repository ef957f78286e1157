# Notes

## Open questions for the owner
**What should a skin test be if its only day never happened?** Samoa's clocks skipped 30 December 2011,
and a few other Pacific zones have such a date. Rule 20 wants `Dates` of just that day to be accepted,
but it has no minutes, and an empty span is invalid. Giving it a minute of another day would break
rule 4, so it's still refused. A span that has any other day too is accepted.

## Rules that must always hold
1. No technician has two hands-on steps in the same minute, in one visit or across the calendar.
2. The client's bed is theirs alone, from the first step to the last, and is held for no longer.
3. A product is left on for exactly its waiting time, never longer or shorter, whoever applies it.
4. A treatment that needs a skin test happens only within that test's valid dates.
5. Each treatment is done by someone who has the skill and is on shift, and never at the same time
   as something that it clashes with.
6. The client gets every treatment that they asked for, and the price is the sum of those.
7. A time at which any staff whom the client accepts could do the visit is never missed, however slow
   they are, unless the search has all the offers it asked for.
8. An offer is inside the search's window, and starts at the window's start or a whole number of
   `start_every` after it.
9. The client never lies with nothing in progress for longer than the visit's `max_pause`.
10. An offer's timeline has each of its hands-on steps once, and nothing else.
11. No time is offered or confirmed from a calendar that has work outside its own appointment, and
    saving an offer that passed the check never makes a calendar like that.
12. No offers and no error means that there is no room within the client's wishes, whatever skin tests
    they might take.
13. A client who has a valid test for the whole window, of each kind that they need, is never told to
    take one.
14. A client is never offered or booked with a technician whom they didn't accept, or with two if they
    asked for one.
15. Each treatment takes its own technician's time, and costs that technician's price.
16. The best offer comes first, whatever the spacing.
17. Spacing only chooses among offers. It never changes one's length, staff, bed, price or stranded
    minutes.
18. No offer is longer than the shortest visit from its start, by any staff whom the client accepts.
19. The error for misplaced work gives the start of the very appointment that holds it.
20. A skin test's days, from 1970 to 9999 in any time zone, make a span that's accepted, and that keeps
    to the rule for `Dates` below. The open question has the one exception.

## Other rules that a user would notice
- The client has one pair of hands on them at a time, so a hands-on step only overlaps another
  treatment's wait. Steps that name the same area, such as "lashes", never overlap, but a wait that
  names no area keeps nothing away.
- One technician does all of a treatment's steps, and is on shift through its waits too. Different
  treatments in a visit may have different technicians.
- All of a treatment's steps run back to back, even two hands-on ones.
- One skin test has to be valid throughout its treatment. The caller passes only tests that the client
  passed, and works out their valid dates.
- An unusable gap is a free stretch, of a technician or a bed, that is shorter than `useful_gap`.
- Time before the window counts as free, since the library doesn't know what time it is now. If the
  window opens now, at 10:00, a start at 10:15 strands nothing when the technician has been free since
  9:00. To count those 15 minutes, the caller has to cut the past out of the shifts.
- Only a visit's start is tied to `start_every`. Later treatments in it may start at any minute.
- Each start time gets at most one offer: the shortest visit from that time by any accepted staff, even
  if a longer one would leave fewer gaps or cost less. For two treatments, all the interleavings that
  are as short are compared. For more, the first one found fixes when each treatment starts, and all
  the staff who could keep those starts and end as soon are compared, whatever their pace.
- The interleaving and the staff that strand the fewest minutes are chosen, on a tie the fewest people,
  and then the cheapest. The bed is the one that strands the fewest, and on a tie the first listed.
- Offers are ranked by stranded minutes, then by length, then by start, and never by price. A
  technician's minute and a bed's count the same, and using up an existing unusable gap counts in an
  offer's favor.
- With a spacing, offers are chosen best first until the list is full, passing over any that starts
  less than the spacing before or after a chosen one. Every start in the window is considered. Only
  starts are compared, in elapsed minutes, whatever the day, the technician or the bed. Any places
  that are left go to the best of those passed over, by rule 7. The whole list is in the usual order.
- A spacing of 0 is none, and a spacing needn't be a multiple of `start_every`. One that's negative or
  isn't whole minutes is invalid, before any error about a skin test.
- Whatever a technician's terms don't give is the treatment's usual one. A price of 0 is a real price,
  but an empty list of lengths gives none. Terms that give nothing, or are for someone who lacks the
  skill or isn't accepted, change no offer. They're still refused if they're malformed.
- Confirming checks an offer's lengths and total by the terms now given. A planned treatment's own
  price isn't compared with anything, though like any price it's invalid if it's negative.
- Both calls refuse these as invalid, before any error about a skin test: terms or wishes that name
  someone who isn't in the salon, or name someone twice in one list; terms with a negative price, the
  wrong number of lengths or a length that no step could have; an accepted technician who lacks the
  skill; and a wish for one technician when nobody is accepted and skilled for every treatment.
- A visit is invalid if its total wouldn't fit in 64 bits with each treatment at the highest price of
  anyone skilled and accepted for it, or at its usual price if nobody is.
- The offers from one search are alternatives, and may overlap.
- `max_pause` is 0 unless the caller sets it. A pause may pass with nobody on shift.
- Any bed suits any treatment. Its gaps count only while some technician is on shift. An appointment
  with no timeline blocks a bed, as for cleaning.
- Shifts that touch or overlap count as one. Existing appointments are taken as they are, even if they
  overlap one another or are outside a shift.
- Work may begin as its appointment begins, and end as it ends. If several are misplaced, the first
  listed is named. An offer whose own timeline is misplaced can't be booked, but isn't invalid.
- Each kind of skin test that doesn't cover the window is named, even if renewing just one of them
  would do. Two tests that cover it only together don't count as one.
- Appointments don't name their client, so the caller keeps a client's own visits apart.
- Names are compared exactly. An appointment with an unknown bed or technician is refused, and so is a
  bed, technician or treatment that's listed twice.
- A name in a treatment's `after` that isn't in the visit is ignored, so no order passes through a
  treatment that's left out. A circular order is refused.
- A time that the caller gives is refused, and not rounded, if it isn't a whole minute or is outside
  UTC's years 1970 to 9999.
- For `Dates`, a day begins when the salon's clocks first show its date, even if they skip or repeat
  midnight, or go back to the day before. If that isn't on a whole minute, the span keeps just the whole
  minutes inside its days.

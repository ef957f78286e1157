# Notes

## Open questions for the owner
SPEC.md leaves these open. Each has the answer that the library gives today.

- **Which steps are compatible?** The client has one pair of hands on them at a time, so a hands-on
  step only overlaps another treatment's wait. Steps that name the same area, such as "lashes",
  never overlap. Should two technicians ever work on one client at once?
- **May a treatment change hands partway?** No. One technician does all of its steps, and is on
  shift through its waits too, since a product is on the client. Different treatments in a visit may
  have different technicians.
- **May there be a pause between two hands-on steps of one treatment?** No. The library can't tell
  whether a product is working then, so all of a treatment's steps run back to back.
- **Must a skin test be valid at the treatment's start, or throughout?** Throughout, and by one test.
  The caller passes only tests that the client passed, and works out their valid dates.
- **What is an unusable gap?** A free stretch, of a technician or a bed, that is shorter than the
  salon's `useful_gap`.

## Rules that must always hold
1. No technician has two hands-on steps in the same minute, in one visit or across the calendar.
2. The client's bed is theirs alone, from the first step to the last.
3. A product is left on for exactly its waiting time, never longer or shorter.
4. A treatment that needs a skin test happens only within that test's valid dates.
5. Each treatment is done by someone who has the skill and is on shift, and never at the same time
   as something that it clashes with.
6. The client gets every treatment that they asked for, and the price is the sum of those.
7. A time at which the visit fits is never missed.

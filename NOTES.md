# Notes

## Open questions
- Does rule 14 cover the reasons for refusing a set time? For now it doesn't, since those were settled as
  they are. So "Your time is over the contact limit." is given even if, without that limit, your time would
  leave the band too dark or lift it too far.

## Rules that must always hold
1. I'm never asked to do two things at once, and each job gets all the time that I said it takes.
2. Whatever I apply is applied once, and is rinsed off after I've finished applying it.
3. No band is in lightener for longer than my contact limit, even if that leaves it too dark.
4. Lightener never takes a band past my damage limit, even if that leaves it too dark.
5. Lightener never takes a band's predicted level past the top of my tolerance, even if that leaves it
   or others too dark.
6. Every band that misses my target is named, and no other is.
7. I'm warned of every band whose first and last hairs will end more than a level apart, and no other
   band is called uneven.
8. The predictions are for the timetable that's printed, and every band has one.
9. I never apply from a bowl that's past its time, and never mix more bowls than I allowed.
10. Each band's prediction, limits and warning are for the bowl that the timetable really applies it from.
11. When a band whose time I set gets lightener, it gets exactly that time.
12. Unless I set its time, a band that gets lightener reaches the target or goes at least a quarter of
    the way.
13. I'm warned of every set time that's only safe in a weakened bowl, and of no other.
14. A limit is only blamed if the band would get there without the limits.
15. A set time that would pass a limit or the top of the tolerance, or is too short to apply and rinse,
    gets the band no lightener, and it's named with the reason.

## Other rules
- A band that's already within the tolerance, or lighter, gets no lightener. Nor does one that it
  wouldn't bring closer to the target, even with a set time. A section with nothing applied isn't rinsed.
- The quarter of the way is from a band's level now to the target level, and not to the edge of the
  tolerance. It's judged on the printed level, and exactly a quarter is enough. A band that's left alone
  for this has no reason of its own, and gets the usual one.
- The timetable starts at minute 0, when the first bowl is ready. A job without `bowls` has no other,
  and may use that one at any age.
- Mixing a later bowl is a step of its own. The bowl is at full strength as that step ends, and an
  application starts at that very minute. The old bowl is thrown away.
- Each band gets one coat, from the latest bowl, and weakens by that bowl's age. Bands of one section may
  have different bowls, and one bowl may serve several sections.
- An application has to end within `use_within_minutes` of its bowl being ready. Exactly that long is
  allowed, and the rinse may come later. That limit and `most` hold even if bands are left too dark.
- A sheet never has more misses than the same job gets with `most` at 1.
- The colorist never waits for the bowl to weaken with no lightener on the hair. So a band that lifts
  too fast in a fresh mixture is named, and may get none, though a wait could get it there.
- A band that's already over the damage limit gets no lightener, and a warning.
- Other bands don't stop at the shade of one that's held back. Each aims for the target.
- A section is rinsed as a whole. Each of its bands is applied at its own time.
- A set time counts as Contact does, from the start of the band's application to the end of its section's
  rinse. It stands even if another would come closer to the target. The planner still chooses when the
  band is applied, and from which bowl.
- A set time doesn't promise a band lightener, or put it ahead of the others. Two bands of one section
  whose times would have them applied at once can't both get it, and the usual weights choose.
- A set time that's too strong for a fresh bowl may still be given from one that has weakened meanwhile.
- Warmth isn't part of the target. It's printed for choosing a toner, and can't make a band miss.
- The planner cares most about how many bands miss and by how much. Then come closeness to the target,
  finishing sooner and less damage. So a band may end at either edge of the tolerance, or too dark, to
  help another. Each bowl after the first weighs as much as finishing 30 minutes later.
- A band that can't be stopped in time gets no lightener, even if slightly too light would be closer.
- A miss and the top of the tolerance are judged on the level as it's printed, to the nearest tenth.
  Exactly at the top is allowed. Damage is rounded up if it's really over a tenth, and may just
  reach the limit.
- A band's shade is that of its average hair, for the table, for misses and for the top of the tolerance.
- A band's first and last hairs are each rounded to the nearest tenth before they're compared, and
  exactly 1.0 apart gets no warning. A band that gets no lightener is never called uneven.
- The warnings follow the misses or "Every band reaches the target.", in the job's order of bands. The
  one about a weakened bowl comes after any other for the same band.
- A band that takes longer to apply than a bowl lasts gets no lightener. If it's too dark, that's the
  reason that's given, ahead of any other.
- A band that gets its set time and ends too dark has "It stays on for the time that you set." as its
  reason. If it gets no lightener, the reason is what its time would do to it alone, with a fresh bowl.
  The first of these is named: too short to apply and rinse, over the contact limit, past the damage
  limit, too light, too dark. If it would hit, the reason is that no time was found for it.
- A clash replaces just those last two reasons. It's given when another band of the section gets its own
  set time, and the two applications would overlap. If several would, the first in the job's order is
  named.
- Any other reason for a miss is what would happen to that band alone, with a fresh bowl. To get there
  without the limits, some whole minute has to stop it within the tolerance, even if that takes more than
  a day or a damage of 100. If both limits are in its way, the one that it meets first is named. A weaker
  mixture can sometimes get a band that's blamed on a limit there.
- Two sections, or two bands of one section, can't have names that differ only in case, spacing or
  invisible characters. Nor can two bands be called the same on the sheet, as "a / b" with "c" and "a"
  with "b / c" would be. A history has to match its test strand's name exactly.
- The same job always gets the same sheet.

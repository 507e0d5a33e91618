# Notes

## Rules that must always hold
1. I'm never asked to do two things at once, and each step gets all the time that I said it takes.
2. Whatever I apply is applied once, and is rinsed off after I've finished applying it.
3. Lightener never takes a band past my contact limit, my damage limit or, by its predicted level, the top
   of my tolerance, even if that leaves it or others too dark.
4. I never apply from a bowl that's past its time, and never mix more bowls than I allowed.
5. A band whose time I set gets exactly that time, or no lightener. If that time would break rule 3, or is
   too short to apply and rinse, the band gets none, and it's named with the reason.
6. Unless I set its time, a band that gets lightener reaches the target or goes at least a quarter of
   the way.
7. Every band has a prediction. That, its limits and its warnings are for the timetable that's printed, and
   for the bowl that it's really applied from.
8. Every band that misses my target is named, and no other is.
9. Unless I set a band's time, a limit is only blamed if the band would get there without the limits.
10. I'm warned of every band whose first and last hairs will end more than a level apart, and of every set
    time that's only safe in a weakened bowl. No other band gets either warning.

## Other rules
- **Bands that are left alone.** A band gets no lightener if it's already within the tolerance or lighter,
  or if lightener wouldn't bring it closer to the target. A section with nothing applied isn't rinsed.
- **Waiting.** I never wait for the bowl to weaken with no lightener on the hair. So a band that can't be
  stopped in time in a fresh mixture may get none, even if a wait could get it there, or slightly too light
  would be closer.
- **Choosing a timetable.** The planner cares most about how many bands miss and by how much. Then come
  closeness to the target, finishing sooner and less damage. So a band may end at either edge of the
  tolerance, or too dark, to help another. Each band aims for the target, and not for the shade of one
  that's held back. A set time doesn't put its band ahead of the others, so these weights also choose
  between two set times that clash.
- **Rounding.** Misses, the top of the tolerance, the quarter of the way and the gap between first and last
  hairs are all judged on levels to the nearest tenth, as they're printed. Damage is rounded up if it's
  really over a tenth. A band may just reach any limit, and an application may end just as its bowl's
  time does.
- **Warnings** are in the job's order of bands, and the one about a weakened bowl comes after any other for
  the same band. A band that gets no lightener is never called uneven.
- **The reason for a miss** is the first of these that applies. The last two go by what would happen to
  that band alone, with a fresh bowl.
  1. It gets the time that I set.
  2. It's too light already.
  3. It takes longer to apply than a bowl lasts.
  4. I set its time, and that's too short to apply and rinse, is over the contact limit, passes the damage
     limit, lifts it too far or leaves it too dark, in that order. A limit is named even if my time would
     miss without it. If my time would hit, no time was found for it. A clash replaces just that reason and
     "too dark". It's given when another band of the section gets its own set time and the two applications
     would overlap, and it names the first such band in the job.
  5. I didn't set its time, and one bowl can't lift it that far, or it lifts too fast, or a limit is in its
     way, or else no time was found for it. To get there without the limits, some whole minute has to stop
     it within the tolerance, even if that takes more than a day or a damage of 100. If both limits are in
     its way, the one that it meets first is named. A weaker mixture can sometimes get a band that's blamed
     on a limit there.
- **Names.** Two sections, or two bands of one section, can't have names that differ only in case, spacing
  or invisible characters. Nor can two bands be called the same on the sheet, as "a / b" with "c" and "a"
  with "b / c" would be. A history has to match its test strand's name exactly.

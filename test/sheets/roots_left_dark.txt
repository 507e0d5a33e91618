Target: level 6.5, give or take 0.2
Limits: 50 minutes of contact, damage 60.0

MISSES THE TARGET: 1 of 3 bands
  back / roots: level 5.6, too dark. It could get there alone, with a fresh bowl, but no time was found for it.
WARNING: back / roots will be uneven, from level 4.4 to 6.9. Split its section.

TIMETABLE, in minutes from mixing the bowl
From  To  Do     Where
   0   8  apply  back / lengths
   8  16  apply  back / roots
  16  17  wait
  17  19  RINSE  back

PREDICTIONS
Band            Contact  Level now  Level after  Warmth left  Damage
back / roots     11 min        4.0          5.6          4.3    13.3  MISS
back / lengths   19 min        5.0          6.7          6.1    34.1
back / ends        none        6.5          6.5          7.0    16.0

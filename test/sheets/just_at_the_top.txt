Target: level 7.0, give or take 0.2
Limits: 50 minutes of contact, damage 60.0

MISSES THE TARGET: 2 of 3 bands
  back / roots: level 6.3, too dark. It could get there alone, with a fresh bowl, but no time was found for it.
  back / ends: level 6.5, too dark. It could get there alone, with a fresh bowl, but no time was found for it.
WARNING: back / roots will be uneven, from level 4.7 to 7.7. Split its section.
WARNING: back / lengths will be uneven, from level 6.6 to 7.7. Split its section.

TIMETABLE, in minutes from mixing the bowl
From  To  Do     Where
   0  10  apply  back / lengths
  10  14  apply  back / ends
  14  24  apply  back / roots
  24  26  wait
  26  28  RINSE  back

PREDICTIONS
Band            Contact  Level now  Level after  Warmth left  Damage
back / roots     14 min        4.0          6.3          6.4    19.2  MISS
back / lengths   28 min        4.5          7.2          4.0    42.8
back / ends      18 min        4.5          6.5          5.4    31.8  MISS

Target: level 7.0, give or take 0.2
Limits: 60 minutes of contact, damage 60.0

MISSES THE TARGET: 1 of 3 bands
  back / ends: level 5.0, too dark. It could get there alone, with a fresh bowl, but no time was found for it.
WARNING: back / roots will be uneven, from level 6.2 to 7.7. Split its section.
WARNING: back / lengths will be uneven, from level 6.3 to 7.6. Split its section.

TIMETABLE, in minutes from mixing the bowl
From  To  Do     Where
   0  10  apply  back / lengths
  10  17  apply  back / roots
  17  22  wait
  22  24  RINSE  back

PREDICTIONS
Band            Contact  Level now  Level after  Warmth left  Damage
back / roots     14 min        5.0          7.0          5.6    15.6
back / lengths   24 min        4.5          7.0          5.0    40.7
back / ends        none        5.0          5.0          6.0    19.0  MISS

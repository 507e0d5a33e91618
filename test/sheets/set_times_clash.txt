Target: level 8.0, give or take 0.3
Limits: 55 minutes of contact, damage 50.0

MISSES THE TARGET: 1 of 3 bands
  back / ends: level 5.5, too dark. It gets no lightener. Your time clashes with the one for back / lengths.

TIMETABLE, in minutes from mixing the bowl
From  To  Do     Where
   0   4  apply  back / lengths
   4  17  wait
  17  20  apply  back / roots
  20  32  wait
  32  35  RINSE  back

PREDICTIONS
Band            Contact  Level now  Level after  Warmth left  Damage
back / roots     18 min        5.0          8.0          4.6    21.2
back / lengths   35 min        4.0          7.7          5.9    39.6
back / ends        none        5.5          5.5          6.0    12.0  MISS

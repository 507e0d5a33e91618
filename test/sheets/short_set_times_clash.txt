Target: level 8.0, give or take 0.3
Limits: 55 minutes of contact, damage 50.0

MISSES THE TARGET: 2 of 3 bands
  back / lengths: level 6.1, too dark. It stays on for the time that you set.
  back / ends: level 5.5, too dark. It gets no lightener. Your time clashes with the one for back / lengths.

TIMETABLE, in minutes from mixing the bowl
From  To  Do     Where
   0   4  apply  back / lengths
   4   7  apply  back / roots
   7  17  wait
  17  20  RINSE  back

PREDICTIONS
Band            Contact  Level now  Level after  Warmth left  Damage
back / roots     16 min        5.0          7.8          4.8    20.3
back / lengths   20 min        4.0          6.1          7.0    25.5  MISS
back / ends        none        5.5          5.5          6.0    12.0  MISS

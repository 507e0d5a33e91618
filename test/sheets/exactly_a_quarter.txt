Target: level 8.0, give or take 0.3
Limits: 55 minutes of contact, damage 50.0

MISSES THE TARGET: 2 of 2 bands
  back / lengths: level 5.0, too dark. It would pass the damage limit before it got there.
  back / ends: level 4.1, too dark. It stays on for the time that you set.

TIMETABLE, in minutes from mixing the bowl
From  To  Do     Where
   0   2  apply  back / ends
   2   6  apply  back / lengths
   6  11  wait
  11  14  RINSE  back

PREDICTIONS
Band            Contact  Level now  Level after  Warmth left  Damage
back / lengths   12 min        4.0          5.0          7.6    49.6  MISS
back / ends      14 min        4.0          4.1          7.3    19.9  MISS

Target: level 8.0, give or take 0.3
Limits: 55 minutes of contact, damage 60.0

MISSES THE TARGET: 1 of 1 band
  back / roots: level 7.0, too dark. It stays on for the time that you set.

TIMETABLE, in minutes from mixing the bowl
From  To  Do     Where
   0   3  apply  back / roots
   3   9  wait
   9  12  RINSE  back

PREDICTIONS
Band          Contact  Level now  Level after  Warmth left  Damage
back / roots   12 min        5.0          7.0          5.5    14.5  MISS

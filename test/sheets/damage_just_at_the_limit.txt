Target: level 7.4, give or take 0.3
Limits: 55 minutes of contact, damage 25.0

MISSES THE TARGET: 1 of 1 band
  back / roots: level 7.0, too dark. It stays on for the time that you set.

TIMETABLE, in minutes from mixing the bowl
From  To  Do     Where
   0   3  apply  back / roots
   3  17  wait
  17  20  RINSE  back

PREDICTIONS
Band          Contact  Level now  Level after  Warmth left  Damage
back / roots   20 min        5.0          7.0          5.5    25.0  MISS

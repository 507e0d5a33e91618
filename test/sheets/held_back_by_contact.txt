Target: level 8.0, give or take 0.3
Limits: 30 minutes of contact, damage 50.0

MISSES THE TARGET: 1 of 2 bands
  back / lengths: level 7.2, too dark. The contact limit is too short for it, even with a fresh bowl.

TIMETABLE, in minutes from mixing the bowl
From  To  Do     Where
   0   4  apply  back / lengths
   4  13  wait
  13  16  apply  back / roots
  16  27  wait
  27  30  RINSE  back

PREDICTIONS
Band            Contact  Level now  Level after  Warmth left  Damage
back / roots     17 min        5.0          7.9          4.7    20.4
back / lengths   30 min        4.0          7.2          6.2    35.0  MISS

Target: level 8.0, give or take 0.3
Limits: 55 minutes of contact, damage 60.0

Every band reaches the target.

TIMETABLE, in minutes from mixing the bowl
From  To  Do     Where
   0   3  apply  back / roots
   3  13  wait
  13  16  RINSE  back

PREDICTIONS
Band          Contact  Level now  Level after  Warmth left  Damage
back / roots   16 min        5.0          7.9          4.7    20.9
back / ends      none        7.8          7.8          6.0    12.0

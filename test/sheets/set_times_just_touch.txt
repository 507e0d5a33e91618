Target: level 8.0, give or take 0.3
Limits: 55 minutes of contact, damage 50.0

Every band reaches the target.

TIMETABLE, in minutes from mixing the bowl
From  To  Do     Where
   0   4  apply  back / lengths
   4   6  apply  back / ends
   6  33  wait
  33  36  RINSE  back

PREDICTIONS
Band            Contact  Level now  Level after  Warmth left  Damage
back / lengths   36 min        4.0          7.7          5.9    40.5
back / ends      32 min        5.5          8.1          3.7    41.8

Target: level 8.0, give or take 0.3
Limits: 55 minutes of contact, damage 50.0

Every band reaches the target.
WARNING: back / ends is only safe for your time once the bowl has weakened. Don't apply it early.

TIMETABLE, in minutes from mixing the bowl
From  To  Do     Where
   0   4  apply  back / lengths
   4   9  wait
   9  11  apply  back / ends
  11  35  wait
  35  38  RINSE  back

PREDICTIONS
Band            Contact  Level now  Level after  Warmth left  Damage
back / lengths   38 min        4.0          7.8          5.8    41.1
back / ends      29 min        5.5          7.8          4.0    47.6

Target: level 8.0, give or take 0.3
Limits: 55 minutes of contact, damage 50.0

MISSES THE TARGET: 1 of 3 bands
  front / ends: level 7.0, too dark. It would pass the damage limit before it got there.

TIMETABLE, in minutes from mixing the bowl
From  To  Do     Where
   0   4  apply  front / lengths
   4  18  wait
  18  20  apply  front / ends
  20  23  apply  front / roots
  23  32  wait
  32  35  RINSE  front

PREDICTIONS
Band             Contact  Level now  Level after  Warmth left  Damage
front / roots     15 min        5.0          7.8          4.9    19.3
front / lengths   35 min        4.5          8.1          5.7    42.6
front / ends      17 min        5.5          7.0          4.8    50.0  MISS

Target: level 8.0, give or take 0.3
Limits: 55 minutes of contact, damage 60.0

Every band reaches the target.

TIMETABLE, in minutes from mixing the bowl
From  To  Do     Where
   0   2  apply  front / ends
   2   6  apply  back / lengths
   6  12  wait
  12  15  apply  front / roots
  15  24  wait
  24  27  RINSE  front
  27  38  wait
  38  41  RINSE  back

PREDICTIONS
Band            Contact  Level now  Level after  Warmth left  Damage
back / lengths   39 min        4.0          7.9          5.7    42.6
front / roots    15 min        5.0          7.9          4.7    20.5
front / ends     27 min        5.5          8.0          3.8    40.0

Target: level 7.5, give or take 0.2
Limits: 35 minutes of contact, damage 60.0
Bowls: 1 of at most 2, each used within 8 minutes

MISSES THE TARGET: 1 of 2 bands
  back / lengths: level 4.0, too dark. It takes longer to apply than a bowl lasts. Split its section.
WARNING: back / roots will be uneven, from level 6.9 to 8.0. Split its section.

TIMETABLE, in minutes from mixing the first bowl
From  To  Do     Where
   0   4  apply  back / roots
   4   9  wait
   9  11  RINSE  back

PREDICTIONS
Band            Bowl  Contact  Level now  Level after  Warmth left  Damage
back / roots       1   11 min        5.0          7.5          5.1    18.9
back / lengths  none     none        4.0          4.0          8.0    10.0  MISS

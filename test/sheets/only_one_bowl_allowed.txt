Target: level 8.0, give or take 0.2
Limits: 45 minutes of contact, damage 60.0
Bowls: 1 of at most 1, each used within 15 minutes

MISSES THE TARGET: 1 of 2 bands
  back / lengths: level 6.5, too dark. It could get there alone, with a fresh bowl, but no time was found for it.

TIMETABLE, in minutes from mixing the first bowl
From  To  Do     Where
   0   8  apply  back / lengths
   8  12  wait
  12  15  apply  back / roots
  15  25  wait
  25  27  RINSE  back

PREDICTIONS
Band            Bowl  Contact  Level now  Level after  Warmth left  Damage
back / roots       1   15 min        5.5          8.1          4.7    20.4
back / lengths     1   27 min        4.0          6.5          6.7    30.0  MISS

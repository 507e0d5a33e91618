Target: level 8.0, give or take 0.3
Limits: 55 minutes of contact, damage 50.0

MISSES THE TARGET: 1 of 3 bands
  back / lengths: level 4.0, too dark. One bowl can't lift it that far, however long it's left on.

TIMETABLE, in minutes from mixing the bowl
From  To  Do     Where
   0   2  apply  back / ends
   2  13  wait
  13  16  apply  back / roots
  16  27  wait
  27  30  RINSE  back

PREDICTIONS
Band            Contact  Level now  Level after  Warmth left  Damage
back / roots     17 min        5.0          7.9          4.7    20.4
back / lengths     none        4.0          4.0          8.0    10.0  MISS
back / ends      30 min        5.5          8.0          3.8    40.8

Target: level 8.0, give or take 0.3
Limits: 55 minutes of contact, damage 50.0

MISSES THE TARGET: 2 of 3 bands
  back / roots: level 5.0, too dark. It gets no lightener. Your time is too short to apply and rinse it.
  back / lengths: level 4.0, too dark. It gets no lightener. Your time is over the contact limit.

TIMETABLE, in minutes from mixing the bowl
From  To  Do     Where
   0   2  apply  back / ends
   2  27  wait
  27  30  RINSE  back

PREDICTIONS
Band            Contact  Level now  Level after  Warmth left  Damage
back / roots       none        5.0          5.0          7.0     0.0  MISS
back / lengths     none        4.0          4.0          8.0    10.0  MISS
back / ends      30 min        5.5          8.0          3.8    40.8

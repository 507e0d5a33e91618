Target: level 8.0, give or take 0.3
Limits: 55 minutes of contact, damage 50.0

MISSES THE TARGET: 1 of 1 band
  back / ends: level 7.0, too dark. It gets no lightener. Your time wouldn't get it there, even with a fresh bowl.

TIMETABLE
There's nothing to apply.

PREDICTIONS
Band         Contact  Level now  Level after  Warmth left  Damage
back / ends     none        7.0          7.0          6.0    12.0  MISS

Target: level 6.5, give or take 0.3
Limits: 40 minutes of contact, damage 60.0

MISSES THE TARGET: 1 of 2 bands
  back / roots: level 5.0, too dark. In a fresh mixture it lifts too fast to be stopped on target.

TIMETABLE
There's nothing to apply.

PREDICTIONS
Band            Contact  Level now  Level after  Warmth left  Damage
back / roots       none        5.0          5.0          5.0     0.0  MISS
back / lengths     none        6.5          6.5          8.0     5.0

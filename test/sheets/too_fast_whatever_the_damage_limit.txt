Target: level 8.0, give or take 0.3
Limits: 55 minutes of contact, damage 50.0

MISSES THE TARGET: 1 of 1 band
  back / roots: level 7.6, too dark. In a fresh mixture it lifts too fast to be stopped on target.

TIMETABLE
There's nothing to apply.

PREDICTIONS
Band          Contact  Level now  Level after  Warmth left  Damage
back / roots     none        7.6          7.6          7.0    35.0  MISS

Target: level 8.0, give or take 0.3
Limits: 55 minutes of contact, damage 50.0

MISSES THE TARGET: 2 of 2 bands
  back / roots: level 5.0, too dark. It gets no lightener. In a fresh mixture, your time would lift it too far.
  back / ends: level 5.5, too dark. It gets no lightener. Your time would leave it over the damage limit.

TIMETABLE
There's nothing to apply.

PREDICTIONS
Band          Contact  Level now  Level after  Warmth left  Damage
back / roots     none        5.0          5.0          7.0     0.0  MISS
back / ends      none        5.5          5.5          6.0    35.0  MISS

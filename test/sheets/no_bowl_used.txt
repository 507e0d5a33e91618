Target: level 7.5, give or take 0.2
Limits: 35 minutes of contact, damage 60.0
Bowls: 0 of at most 2, each used within 1 minute

MISSES THE TARGET: 2 of 2 bands
  back / roots: level 8.5, too light. It's that light already.
  back / lengths: level 4.0, too dark. It takes longer to apply than a bowl lasts. Split its section.

TIMETABLE
There's nothing to apply.

PREDICTIONS
Band            Bowl  Contact  Level now  Level after  Warmth left  Damage
back / roots    none     none        8.5          8.5          7.0     0.0  MISS
back / lengths  none     none        4.0          4.0          8.0    10.0  MISS

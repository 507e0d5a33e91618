Target: level 8.0, give or take 0.3
Limits: 55 minutes of contact, damage 50.0

MISSES THE TARGET: 2 of 3 bands
  back / lengths: level 4.0, too dark. It would pass the damage limit before it got there.
  back / ends: level 9.0, too light. It's that light already.
WARNING: back / lengths is already over the damage limit. Keep lightener off it.
WARNING: back / roots will be uneven, from level 6.9 to 8.8. Split its section.
WARNING: back / ends is already over the damage limit. Keep lightener off it.

TIMETABLE, in minutes from mixing the bowl
From  To  Do     Where
   0   9  apply  back / roots
   9  15  wait
  15  18  RINSE  back

PREDICTIONS
Band            Contact  Level now  Level after  Warmth left  Damage
back / lengths     none        4.0          4.0          8.0    55.0  MISS
back / roots     18 min        5.0          8.0          4.6    28.8
back / ends        none        9.0          9.0          6.0    60.0  MISS

Target: level 7.5, give or take 0.3
Limits: 35 minutes of contact, damage 60.0
Bowls: 3 of at most 3, each used within 10 minutes

Every band reaches the target.
WARNING: back / roots will be uneven, from level 6.7 to 8.1. Split its section.

TIMETABLE, in minutes from mixing the first bowl
From  To  Do     Where
   0  10  apply  back / lengths
  10  13  MIX    bowl 2
  13  17  apply  back / ends
  17  20  MIX    bowl 3
  20  25  apply  back / roots
  25  29  wait
  29  32  RINSE  back

PREDICTIONS
Band            Bowl  Contact  Level now  Level after  Warmth left  Damage
back / roots       3   12 min        5.0          7.5          5.2    20.6
back / lengths     1   32 min        4.5          7.8          6.0    42.3
back / ends        2   19 min        5.5          7.2          4.6    34.5

Target: level 7.0, give or take 0.5
Limits: 35 minutes of contact, damage 60.0
Bowls: 2 of at most 3, each used within 12 minutes

Every band reaches the target.
WARNING: back / lengths will be uneven, from level 6.5 to 7.6. Split its section.
WARNING: front / roots will be uneven, from level 6.2 to 7.7. Split its section.

TIMETABLE, in minutes from mixing the first bowl
From  To  Do     Where
   0   9  apply  back / lengths
   9  11  MIX    bowl 2
  11  16  apply  front / ends
  16  21  apply  front / roots
  21  23  wait
  23  26  RINSE  front
  26  29  RINSE  back

PREDICTIONS
Band            Bowl  Contact  Level now  Level after  Warmth left  Damage
back / lengths     1   29 min        4.5          7.1          6.5    33.9
front / roots      2   10 min        5.5          7.0          5.8    14.7
front / ends       2   15 min        6.0          7.0          5.1    33.3

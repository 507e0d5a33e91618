Target: level 7.5, give or take 0.5
Limits: 45 minutes of contact, damage 60.0
Bowls: 1 of at most 3, each used within 20 minutes

Every band reaches the target.

TIMETABLE, in minutes from mixing the first bowl
From  To  Do     Where
   0   6  apply  back / lengths
   6  17  wait
  17  20  apply  back / roots
  20  26  wait
  26  30  RINSE  back

PREDICTIONS
Band            Bowl  Contact  Level now  Level after  Warmth left  Damage
back / roots       1   13 min        5.0          7.5          5.1    18.9
back / lengths     1   30 min        4.0          7.3          6.2    37.5

Target: level 8.0, give or take 0.2
Limits: 45 minutes of contact, damage 60.0
Bowls: 2 of at most 2, each used within 15 minutes

Every band reaches the target.

TIMETABLE, in minutes from mixing the first bowl
From  To  Do     Where
   0   8  apply  back / lengths
   8  30  wait
  30  32  MIX    bowl 2
  32  35  apply  back / roots
  35  43  wait
  43  45  RINSE  back

PREDICTIONS
Band            Bowl  Contact  Level now  Level after  Warmth left  Damage
back / roots       2   13 min        5.5          8.0          4.9    19.7
back / lengths     1   45 min        4.0          7.9          5.7    43.7

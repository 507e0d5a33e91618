Target: level 8.0, give or take 0.3
Limits: 55 minutes of contact, damage 60.0
Bowls: 2 of at most 2, each used within 10 minutes

Every band reaches the target.

TIMETABLE, in minutes from mixing the first bowl
From  To  Do     Where
   0   4  apply  back / lengths
   4  20  wait
  20  22  MIX    bowl 2
  22  25  apply  back / roots
  25  36  wait
  36  39  RINSE  back

PREDICTIONS
Band            Bowl  Contact  Level now  Level after  Warmth left  Damage
back / roots       2   17 min        5.0          8.1          4.5    22.5
back / lengths     1   39 min        4.0          8.0          5.7    43.1

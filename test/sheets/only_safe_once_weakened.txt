Target: level 8.0, give or take 0.3
Limits: 55 minutes of contact, damage 50.0

Every band reaches the target.
WARNING: back / roots is only safe for your time once the bowl has weakened. Don't apply it early.

TIMETABLE, in minutes from mixing the bowl
From  To  Do     Where
   0   4  apply  back / lengths
   4  21  wait
  21  24  apply  back / roots
  24  39  wait
  39  42  RINSE  back

PREDICTIONS
Band            Contact  Level now  Level after  Warmth left  Damage
back / roots     21 min        5.0          8.3          4.2    24.7
back / lengths   42 min        4.0          8.1          5.5    45.8

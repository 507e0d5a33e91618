Target: level 8.0, give or take 0.3
Limits: 55 minutes of contact, damage 60.0

Every band reaches the target.

TIMETABLE, in minutes from mixing the bowl
From  To  Do     Where
   0   4  apply  back / lengths
   4  18  wait
  18  21  apply  back / roots
  21  33  wait
  33  36  RINSE  back

PREDICTIONS
Band            Contact  Level now  Level after  Warmth left  Damage
back / roots     18 min        5.0          8.0          4.6    21.0
back / lengths   36 min        4.0          7.7          5.9    40.5

Target: level 8.0, give or take 0.3
Limits: 55 minutes of contact, damage 60.0

Every band reaches the target.

TIMETABLE, in minutes from mixing the bowl
From  To  Do     Where
   0   3  apply  back / roots
   3  14  wait
  14  17  RINSE  back

PREDICTIONS
Band          Contact  Level now  Level after  Warmth left  Damage
back / roots   17 min        5.0          8.1          4.5    22.5

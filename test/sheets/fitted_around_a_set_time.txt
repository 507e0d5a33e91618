Target: level 8.0, give or take 0.3
Limits: 55 minutes of contact, damage 60.0

Every band reaches the target.

TIMETABLE, in minutes from mixing the bowl
From  To  Do     Where
   0   4  apply  back / lengths
   4  15  wait
  15  18  apply  back / roots
  18  29  wait
  29  32  RINSE  back

PREDICTIONS
Band            Contact  Level now  Level after  Warmth left  Damage
back / roots     17 min        5.0          7.9          4.8    20.1
back / lengths   32 min        5.0          7.9          6.1    36.8

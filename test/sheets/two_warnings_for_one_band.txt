Target: level 8.0, give or take 0.3
Limits: 55 minutes of contact, damage 50.0

Every band reaches the target.
WARNING: back / roots will be uneven, from level 7.6 to 8.9. Split its section.
WARNING: back / roots is only safe for your time once the bowl has weakened. Don't apply it early.

TIMETABLE, in minutes from mixing the bowl
From  To  Do     Where
   0   4  apply  back / lengths
   4  19  wait
  19  29  apply  back / roots
  29  42  wait
  42  45  RINSE  back

PREDICTIONS
Band            Contact  Level now  Level after  Warmth left  Damage
back / roots     26 min        5.0          8.3          4.2    29.4
back / lengths   45 min        4.0          8.2          5.4    46.6

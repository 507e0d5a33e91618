Target: level 8.0, give or take 0.3
Limits: 55 minutes of contact, damage 50.0

Every band reaches the target.
WARNING: back / roots will be uneven, from level 6.7 to 8.9. Split its section.

TIMETABLE, in minutes from mixing the bowl
From  To  Do     Where
   0  10  apply  back / roots
  10  15  wait
  15  18  RINSE  back

PREDICTIONS
Band          Contact  Level now  Level after  Warmth left  Damage
back / roots   18 min        5.0          8.1          4.6    31.4

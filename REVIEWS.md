# Reviews

## 2027-01-09, at fad1571

Two small bugs, both in why a band is said to miss. No sheet broke a limit, a set time or a rule about
bowls, and no miss went unnamed.

### Bugs

**1. A limit is blamed for a band that wouldn't get there without it.**

    {"target": {"level": 8, "tolerance": 0.3}, "limits": {"contact_minutes": 55, "damage": 50},
     "bowl_half_life_minutes": 90,
     "test_strands": {"virgin": {"thickness_microns": 70, "celsius": 22, "soak_minutes": 4, "minutes": 20,
       "level_before": 5, "level_after": 7.4, "warmth_before": 7, "warmth_after": 5.2, "damage_added": 12}},
     "sections": [{"name": "back", "thickness_microns": 60, "rinse_minutes": 3, "bands": [
       {"name": "roots", "history": "virgin", "celsius": 35, "level": 7.6, "warmth": 7, "damage": 35,
        "apply_minutes": 10}]}]}

- Right: `In a fresh mixture it lifts too fast to be stopped on target.` NOTES.md says "A limit is only
  blamed if the band would get there without the limits." This one wouldn't. Its shortest contact, 13
  minutes, takes it to 8.6, and with limits of 1440 and 100 the program itself gives that reason.
- Printed: `back / roots: level 7.6, too dark. It would pass the damage limit before it got there.` With
  limits of 12 and 100 it's `The contact limit is too short for it, even with a fresh bowl.`
- So the colorist is led to loosen a safety limit that can't help. In 2,000 drawn jobs, 51 of the 1,132
  bands that were blamed on a limit got another reason, and still missed, with the limits at their widest.

**2. Damage that's exactly at the limit can count as over it, and the band then loses its set time.**

    {"target": {"level": 7.4, "tolerance": 0.3}, "limits": {"contact_minutes": 55, "damage": 25},
     "bowl_half_life_minutes": 90,
     "test_strands": {"virgin": {"thickness_microns": 70, "celsius": 22, "soak_minutes": 4, "minutes": 20,
       "level_before": 5, "level_after": 7.4, "warmth_before": 7, "warmth_after": 5.2, "damage_added": 25}},
     "sections": [{"name": "back", "thickness_microns": 70, "rinse_minutes": 3, "bands": [
       {"name": "roots", "history": "virgin", "celsius": 22, "level": 5, "warmth": 7, "damage": 0,
        "apply_minutes": 3, "leave_on_minutes": 20}]}]}

- Right: the band gets its 20 minutes, and ends at level 7.0 with damage 25.0. It's just like its strand,
  which gained 25 in 20 minutes, and README.md says that a band may reach the limit. With both 25s changed
  to 24, or to 26, that's what happens.
- Printed: `back / roots: level 5.0, too dark. It gets no lightener. Your time would leave it over the
  damage limit.` With a limit of 25.1 it gets its time, and its damage is printed as 25.1.
- It's rare, and errs on the safe side. A test in src/forecast.tests knowingly allows the extra tenth.

### For the owner to decide

These are as README.md or NOTES.md says, but could hurt a client. Each uses examples/regrowth.json, with
just the bands that are named.

- **Should a set time that's a minute too long leave the band with no lightener?** This is the open
  question in NOTES.md. Back / roots reaches 8.2 when it's set to 18 minutes. At 19 it stays at 5.0. It's
  named, but the reason doesn't say what time would do. Other bands go ahead: with roots set to 25, the
  lengths beside them are lifted to 8.0.
- **Should the sheet say when two set times clash?** With all of back, and lengths and ends both set to
  20, lengths gets its time and ends gets none: "It gets no lightener. Your time wouldn't get it there,
  even with a fresh bowl." Lengths falls short too, so that isn't why. With both at 35, ends is told only
  that "no time was found for it".
- **Should the warning about unevenness count a slow rinse?** Back / roots, with `apply_minutes` 5 and
  `rinse_minutes` 10, gets level 8.0 and no warning, since every hair counts as clean halfway through the
  rinse. By my own model, a hair that's coated first and rinsed last ends near 9.0, and one that's coated
  last and rinsed first near 6.3. The top of the tolerance is 8.3.

### What I tried

- 2,000 drawn jobs of up to 9 bands, a third with values at the ends of their ranges, with and without
  bowls and set times. I checked each printed sheet against its job. None panicked or took over 15 seconds.
- Each band that was blamed on a limit, or on finding no time, was run again alone. That found bug 1.
- 240 heads of up to 18 bands, with a sheet's own Contact times given back as set times. None missed more.
  Their 2,145 predictions match a separate model, from the series for a cylinder, to within rounding.
- 300 heads with their sections and bands reversed: two got one more miss, which README.md allows. The 200
  with bowls were also given one more bowl, and none missed more.
- The 23 given cases and README.md's two sheets match. 195 jobs without set times get the same sheet as
  before the ticket. A job with bowls gets the same sheet on one core as on four.
- Set times at each edge and of the wrong type, repeated fields, odd names, a file that's cut short,
  doubled, empty or behind a link, a sheet piped back in, and a full disk.
- With set times, 300 bands took 4 seconds, and 60 bands with 20 bowls and a day's contact limit took 36.

## 2027-01-09, a second look, at 6fa100c

No new bug. The code hasn't changed since the review above, so its two bugs and three questions stand.

### For the owner to decide

Both are as NOTES.md says, but could hurt a client. Each uses examples/regrowth.json.

- **Should a band that barely lifts be taken almost to the damage limit?** Keep just the back, and give the
  "old dye" strand a `level_after` of 4.1, as for a dye that won't shift. The lengths get 46 minutes, and go
  from level 4.0 to 4.3 while their damage goes from 10 to 49.2. With limits of 180 and 80 they get 86
  minutes, level 4.5 and damage 78.3. They're named as a miss, and lose some warmth, but the sheet doesn't
  suggest leaving them alone. For a band that's too dark, a tenth of a level outweighs any damage that the
  limit allows.
- **Should the sheet say when it holds a section back so that a set time meets a weaker bowl?** Set back /
  roots to 24 minutes, which is too long for a fresh bowl. The back then isn't started until the front is
  rinsed, the roots go on at minute 61 and reach 8.1, and the visit takes 85 minutes in place of 44. Nothing
  says why, or that the time is only safe that late. A colorist who does the back first, or keeps "24" on
  the record card, would lift the roots too far. With the back alone, the program refuses that same time.

### What I tried

- **The search against the best timetable there is,** from an exact solver of my own, for 2,204 jobs of one
  or two sections, with and without bowls and set times. They include the example with each band set in turn
  to every time from 5 to 55. By the planner's weights, 2,180 sheets were the best, and just one of the rest
  had an extra miss. In six, the best had more misses than `most` at 1 gets, so it's rightly ruled out.
- 3,000 jobs that are hard to plan: short-lived bowls, slow mixing, tolerances down to 0, bands that are
  nearly there, and tight set times. None panicked, waited with no lightener on the hair, or had a needless
  coat or rinse. 980 were also run with `most` at 1, and none missed less.
- Their 6,903 reasons for a miss. Those about set times, a bowl's life and finding no time all match a
  separate model. For the others I checked only that the band couldn't hit alone, so bug 1 wouldn't show.
- 240 heads with a bowl for each section, against their sections planned one by one: one got an extra miss.
- 120 heads with a limit or the tolerance loosened, or with a section added that needs nothing. Of 520 runs,
  8 got more misses, but each of those left the head less dark in all, and no head without a miss gained one.
- Lopsided heads, from 300 sections of one band to one section of 300. Those of 18 bands took at most 13
  seconds. One section of 300 one-minute bands with a contact limit of 240 took 58 to 85, where README.md
  says up to 30. No head is like that, and the same bands in 100 sections took 6.
- Names in other scripts or that nearly match, numbers spelled in other ways, a byte-order mark, UTF-16, deep
  nesting, odd file names, a folder, a pipe that stalls for 40 seconds, and closed input or output.

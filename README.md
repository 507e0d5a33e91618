# lighten

lighten is a command that tells a hair colorist when to apply and rinse lightener, so that roots, lengths
and ends reach one shade together. Warm roots lighten faster than ends, and old dye behaves differently
again, so each needs its own time.

You describe the head as **sections**, such as the back and the front, that are each rinsed as a whole. A
section is made of **bands**, such as its roots and its ends, that are each applied at their own time. You
also give the results of your test strands, the shade that you want, and your limits on contact time and
damage. The command prints a timetable for one colorist, predicts how each band will end, and names every
band that misses the target.

**The predictions come from a simple model that hasn't been compared with real hair.** Keep checking the
hair as it develops, and follow the maker's instructions.

## Running it

With Stet installed, run these two commands in this folder. The first builds the program, and the second
plans a head of two sections.

    stet build
    tmp/main examples/regrowth.json

That prints:

    Target: level 8.0, give or take 0.3
    Limits: 55 minutes of contact, damage 50.0

    MISSES THE TARGET: 1 of 6 bands
      front / ends: level 7.0, too dark. It would pass the damage limit before it got there.

    TIMETABLE, in minutes from mixing the bowl
    From  To  Do     Where
       0   4  apply  back / lengths
       4   7  wait
       7   9  apply  back / ends
       9  13  apply  front / lengths
      13  21  wait
      21  24  apply  back / roots
      24  26  wait
      26  28  apply  front / ends
      28  31  apply  front / roots
      31  36  wait
      36  39  RINSE  back
      39  41  wait
      41  44  RINSE  front

    PREDICTIONS
    Band             Contact  Level now  Level after  Warmth left  Damage
    back / roots      18 min        5.0          7.9          4.7    20.6
    back / lengths    39 min        4.0          8.0          5.7    43.1
    back / ends       32 min        5.5          8.0          3.7    41.2
    front / roots     16 min        5.0          7.8          4.8    19.6
    front / lengths   35 min        4.5          8.0          5.8    40.5
    front / ends      18 min        5.5          7.0          4.8    50.0  MISS

To plan your own client's hair, copy that file and [change it](#describing-the-job). You can give `-` in
place of the file's name to read standard input.

## Reading the sheet

**Read the misses and the warnings before you mix the bowl.** They come first on the sheet.

A **miss** is a band that's predicted to end outside your tolerance, and each comes with its reason. The
sheet never takes a band past your contact limit, your damage limit or the top of the tolerance, even if
that leaves it or others too dark. In the example, the front ends stop at level 7.0 because any longer would
damage them too much. The planner may not find the best timetable there is, so now and then a band misses
that could have hit.

A band that would still miss only gets lightener if that takes it at least a quarter of the way from its
level now to the target level, or if you set its time. So a dye that won't shift is left alone.

The **timetable** has one thing for you to do at a time. It starts at minute 0, when the first bowl is ready.

The **predictions** have a row for each band:
- "Contact" runs from the start of the band's application to the end of its section's rinse.
- "Level after" is for the band's average hair, so **single hairs may still end outside the tolerance,** on
  either side.
- "Warmth left" is for choosing a toner. It isn't part of the target, and can't make a band miss.
- "Damage" is for the band's worst hair, which is coated first and rinsed last.

### The three warnings

Warnings are printed just below the misses, whether their bands hit or not. A warning isn't a miss, and
changes neither the timetable nor the exit code.

A band that's already over your damage limit gets no lightener, and this warning:

    WARNING: back / ends is already over the damage limit. Keep lightener off it.

The first hair that you coat has longer than the last. If those two will end more than a level apart, the
sheet says so:

    WARNING: back / roots will be uneven, from level 6.7 to 8.9. Split its section.

That counts every hair as clean halfway through the rinse, so **a slow rinse can leave a band more uneven
than the sheet shows.**

A [time that you set](#setting-a-bands-time) may be one that would pass the damage limit or the top of the
tolerance in a fresh bowl. It may still be given, if other work lets the bowl weaken first. Then **don't get
ahead of the sheet,** which warns you:

    WARNING: back / roots is only safe for your time once the bowl has weakened. Don't apply it early.

## Describing the job

A job is one JSON file. Start from a copy of [examples/regrowth.json](examples/regrowth.json). Every
field but `bowls` and `leave_on_minutes` is required.

| Field | Meaning |
|-|-|
| `target` | The `level` that you want, and the `tolerance` either side of it that still counts. |
| `limits` | The most `contact_minutes` and the highest `damage` that any band may reach. |
| `bowl_half_life_minutes` | How long the mixture takes to lose half its strength. |
| `bowls` | How you [mix fresh bowls](#mixing-fresh-bowls). Without it there's one bowl, used at any age. |
| `test_strands` | One strand for each history of hair, under a name that you choose. |
| `sections` | The parts of the head. Each is rinsed as a whole. |

A **test strand** gives the rates for its history, as what a freshly mixed bowl did to it.

| Field | Meaning |
|-|-|
| `thickness_microns`, `celsius` | The diameter of its hairs, and its temperature in the test. |
| `soak_minutes` | How long it takes to soak up half the lightener that it can hold. Porous hair is quicker. |
| `minutes` | How long the test lasted. |
| `level_before`, `level_after` | Its shade, which gives the dark pigment's rate. It has to end below 10. |
| `warmth_before`, `warmth_after` | Its warmth, which gives the warm pigment's rate. It has to end above 0. |
| `damage_added` | How much its damage score rose. |

A **section** has a `name`, `thickness_microns`, the `rinse_minutes` that you need for it, and
`bands`. A **band** has a `name`, a `history` that names a test strand, its `celsius` on the head,
its `level`, `warmth` and `damage` as it is now, and the `apply_minutes` that you need for it. It
may also have [`leave_on_minutes`](#setting-a-bands-time).

Levels run from 1 (black) to 10 (no dark pigment), warmth from 0 to 10, damage from 0 to 100 on your
own scale, and temperatures from 0 to 60. Those, `tolerance` (0 to 9) and `soak_minutes` (0.1 to
1440) may have one decimal place. Other times are whole minutes from 1 to 1440, and a thickness is
a whole number from 10 to 300.

## Mixing fresh bowls

Lightener weakens in the bowl, so a long job may do better with a fresh one.
[examples/fresh_bowls.json](examples/fresh_bowls.json) allows that with this line:

    "bowls": { "most": 3, "mix_minutes": 2, "use_within_minutes": 20 },

| Field | Meaning |
|-|-|
| `most` | How many bowls you allow, from 1 to 20, counting the first. |
| `mix_minutes` | How long you need to mix each later bowl. The first is ready at minute 0. |
| `use_within_minutes` | How soon after its bowl is ready an application has to end. The rinse may come later. |

All three are required. `tmp/main examples/fresh_bowls.json` prints:

    Target: level 8.0, give or take 0.3
    Limits: 55 minutes of contact, damage 50.0
    Bowls: 2 of at most 3, each used within 20 minutes

    Every band reaches the target.

    TIMETABLE, in minutes from mixing the first bowl
    From  To  Do     Where
       0   4  apply  back / lengths
       4   6  wait
       6  10  apply  front / lengths
      10  12  MIX    bowl 2
      12  14  apply  back / ends
      14  15  wait
      15  17  apply  front / ends
      17  23  wait
      23  26  apply  back / roots
      26  27  wait
      27  30  apply  front / roots
      30  38  wait
      38  41  RINSE  back
      41  44  RINSE  front

    PREDICTIONS
    Band             Bowl  Contact  Level now  Level after  Warmth left  Damage
    back / roots        2   18 min        5.0          7.9          4.7    20.6
    back / lengths      1   41 min        4.0          7.9          5.7    42.2
    back / ends         2   29 min        5.5          7.9          3.9    38.8
    front / roots       2   17 min        5.0          8.0          4.6    20.9
    front / lengths     1   38 min        4.5          8.0          5.8    40.3
    front / ends        2   29 min        5.5          8.0          3.8    39.8

At each `MIX`, throw the old bowl away. The new one is at full strength as that step ends. Bands of one
section may have different bowls, and one bowl may serve several sections.

Another bowl is only planned if it gains more than finishing 30 minutes sooner would, and a sheet never has
more misses than it would with `most` at 1. `most` and `use_within_minutes` hold even if that leaves bands
too dark, and a band that takes longer to apply than a bowl lasts gets no lightener.

## Setting a band's time

If your record card says "roots, 17 minutes", give that band one more field:

    "leave_on_minutes": 17

It's counted as Contact is, from the start of the band's application to the end of its section's rinse.
The sheet still chooses when the band is applied, and from which bowl, and fits the other bands around
it. Any number of bands may have a time. Yours stands even if another would come closer to the target:

      back / roots: level 7.0, too dark. It stays on for the time that you set.

**A band gets exactly your time, or no lightener.** It gets none if your time would pass the contact
limit, the damage limit or the top of the tolerance, or is too short to apply and rinse it:

      back / roots: level 5.0, too dark. It gets no lightener. Your time is over the contact limit.

It also gets none if it's light enough already, if your time wouldn't lift it, or if it can't be fitted
in. A section is rinsed as a whole, so two of its bands can't both get the same time. Their times have
to differ by at least the `apply_minutes` of the one that stays on longer. If they don't, the sheet says so:

      back / ends: level 5.5, too dark. It gets no lightener. Your time clashes with the one for back / lengths.

## Exit codes and running times

The command exits with 0 if it printed a sheet, even one with misses. It exits with 1 for a mistake in the
job, with 2 if the file can't be read or the command line is wrong, and with 3 if the sheet couldn't be
written.

These times were measured on four cores. A job with bowls or set times can take four times as long on one.

| Job | Time |
|-|-|
| The first example | Under a second |
| A head of 18 bands | 1 to 4 seconds |
| The same with a contact limit of a day | 3 to 11 seconds |
| 300 bands in 100 sections | From a second to about half a minute |
| 300 bands in one section | About a minute |

## How it works

**The model** treats a hair as a cylinder of 16 rings. Lightener diffuses inward in steps of three seconds,
and weakens all the while. Hair that's twice as thick soaks four times as slowly. In each ring, dark and warm
pigment fade exponentially with the lightener that has reached them, and damage adds up, at rates that
reproduce the test strand. Soaking, fading and damage go twice as fast for each 10 °C. A band's average hair
is coated halfway through the application, and is clean halfway through the rinse. All of it follows the age
of the band's own bowl.

**The planner** fits the sections in one at a time, and a search then improves the timetable by trying random
changes. A job is planned with one bowl first, and then with all that you allow. If a band still misses, the
head is also tried in two halves, with a bowl for each. Set times are harder to fit in, so a head that has
them is searched four times, unless it has more than 60 bands.

The code is in src/, and [NOTES.md](NOTES.md) has the rules that it has to keep.

| Purpose | Modules |
|-|-|
| Reading the job | `main`, `job` |
| Predicting a band | `fiber` soaks one hair, and `forecast` gives shade, warmth and damage. |
| Choosing among searches | `planner`, `halves` |
| Running one search | `search` tries `moves`, and compares timetables by their `cost`. |
| Fitting a section in | `placement` chooses its rinse, and `slots` each band's time and bowl. |
| Putting steps right after a move | `spacing`, `mixing`, `set_times` |
| Checking a timetable | `timetable` has the rules, and uses none of the planner's code. |
| Telling the colorist | `sheet` works it all out, `causes` explains each miss, and `report` prints it. |

## What's proved and what's tested

Stet's compiler proves some rules for every job, and the rest are only tested on some jobs. To check both,
run `stet prove --thorough` and then `stet test --thorough --scripts`.

The proofs have two gaps in common:
- **They take the model's predictions as they are,** and don't show that those are right.
- **They're about the sheet as it's worked out, before it's printed.** The lines that name a miss or
  give a warning are proved too. The printing of the timetable and of the predictions is only tested.

### Checked on every run

The search isn't proved. Its timetable is checked, and if that fails the program stops without a sheet.
It's proved that no sheet is written without that check, and that on every sheet:
- No two steps overlap, none is repeated, and each has the time that you gave for it.
- Every band that's applied is rinsed afterward, and the rinse ends within the contact limit.
- A band whose time you set gets exactly that time, or no lightener.
- Every application ends within `use_within_minutes` of the latest bowl being ready.
- There are no more bowls than `most`, or than one in a job without `bowls`. They're numbered in order,
  and an application starts just as each later one is ready.
- No band's predicted damage is over the limit, unless it came that way and gets no lightener.
- No band's average hair is predicted to end above the top of the tolerance, unless it came that way
  and gets no lightener. Single hairs may.
- Unless you set its time, a band that gets lightener is predicted to reach the target, or to go at least
  a quarter of the way.

### Proved of every sheet

- Each band of your job has one row, and there are no other rows.
- A row's bowl is the latest one when the band's application starts. Its contact runs from then to the
  end of the rinse.
- A row's prediction is the model's answer for the timetable's own times, counted from when that bowl
  was ready.
- A band is a miss if its predicted level is outside the tolerance, and only then. Each miss is printed
  with its name, its level, and whether it's too dark or too light.
- A miss is put down to your set time if the band gets that time, and only then.
- A miss is only put down to a clash if the band gets no lightener, another of its section gets its set
  time, and their applications would overlap. That every clash is named, and which band, is only tested.
- A band is said to be over the damage limit if it came that way, and only then. Each gets a warning with
  its name.
- A band is uneven if its first and last hairs are predicted to end more than a level apart, and only
  then. Each gets a warning with its name and both levels, darker first.
- A band needs a weakened bowl if it gets your set time, and in a fresh bowl that's predicted to pass the
  damage limit or the top of the tolerance, and only then. Each gets a warning with its name.

### Partly proved, about the planner

- Allowing more bowls never brings more misses than `most` at 1. The planner checks this on every run,
  and keeps its one-bowl timetable if it finds no other that passes. That check is proved. It's only
  tested that it compares with the right timetable, and counts misses as the sheet does.
- The planner prefers shades that are nearer the target. It's proved that its score for one band rules
  out just the shades that are too light, puts a hit ahead of a miss, and puts the closer of two shades
  on the same side first. How the search uses that score, and weighs one band against another, is only
  tested.
- The same job always gets the same sheet. The compiler checks that the planner can't read a clock or
  draw a fresh random seed.

### Only tested

- The model's numbers are only tested, including that each band follows its own strand, thickness and
  temperature, and that an older bowl is weaker. They're compared with the textbook solution for a cylinder
  and with a second, slower simulation, and a band that's like a generated strand has to do what that
  strand did, to the tenth.
- Tests check that the job's values are read as you wrote them and are in range, and that no two bands are
  called the same.
- It's only tested that a band gets lightener when it can, whether or not you set its time. A timetable that
  applied nothing, and named every miss, would meet all that's proved.
- It's only tested that the search finds a timetable that passes the check, and a good one. It's compared
  with trying every timetable for a band on its own, and for a fixed set of sections with two bands, with
  one bowl or two, and with set times or without. A few heads that can be done in two halves, or whose set
  times are known to fit, have to have no misses.
- Every other reason for a miss is only tested, as are the words for all of them. Unless its time is set, a
  generated band that's blamed on a limit is tried at every minute without the limits, and has to hit at one.
- The rest of the printed text is only tested: the heading, both tables, the order of the warnings, and that
  no other band is called a miss or given a warning. A test reads the text back for generated targets,
  limits, bowls, set times and mixes of histories, and checks the rules above against it.

import ./forecast { Exposure, Forecast }
import ./job { Job, Target, Tenths }
import ./sample_sheets { planned, searched, with_steps }
import ./samples { DrawnBowls, DrawnJob, DrawnTimes, apply, job_with, plain_band, rinse }

// The words on each line of the table under a title.
fn table_under(title: Str, text: Str) -> List<List<Text>> {
  part =
    text.split_text("\n\n").first_where(part => part.starts_with(title)) else panic("no {title}")
  part.lines()[2..].map(line => line.words().map(word => "{word}"))
}

fn whole(word: Str) -> Int { word.to_int() else panic("{word} isn't a whole number") }
fn tenths(word: Str) -> Tenths { Tenths.read(word) else panic("{word} isn't a number") }

// Models a band as if the job had no other, so that a mix-up between bands can't affect it.
fn modeled_alone(request: Job, section: job.Section, band: job.Band) -> ModeledBand {
  forecast.model_bands(Job { ..request, sections: [job.Section { ..section, bands: [band] }] })[0]
}

// The level of a hair that's coated at this minute. It's the average hair of a band that's applied
// from a minute before until a minute after.
fn level_of_hair(
  request: Job,
  section: job.Section,
  band: job.Band,
  coated_at: Int,
  rinse_at: Int,
) -> Tenths {
  limits = job.Limits { ..request.limits, contact_minutes: request.limits.contact_minutes + 1 }
  modeled_alone(Job { ..request, limits }, section, job.Band { ..band, apply_minutes: 2 })
    .level(Exposure { apply_at: coated_at - 1, rinse_at })
}

// Returns the number of the bowl that each application is from, and the minute when it was ready.
fn expect_bowls_kept(request: Job, text: Str) -> Map<Text, (Int, Int)> {
  lines = table_under("TIMETABLE", text)
  var bowl = 1, ready_at = 0, sources = Map<Text, (Int, Int)>()
  for at, words in lines {
    if words[2] == "MIX" {
      bowl += 1
      ready_at = whole(words[1])
      expect words[3..].join(" ") == "bowl {bowl}"
      expect ready_at - whole(words[0]) == request.bowls?.mix_minutes
      expect lines[0][2] == "apply" and lines[at + 1][2] == "apply"
    } else if words[2] == "apply" {
      sources[words[3..].join(" ")] = (bowl, ready_at)
      if request.bowls is some(bowls) {
        expect whole(words[1]) - ready_at <= bowls.use_within_minutes
      }
    }
  }

  if request.bowls is some(bowls) {
    expect bowl <= bowls.most
    expect text.lines()[2].starts_with(
      "Bowls: {if lines.is_empty() { 0 } else { bowl }} of at most {bowls.most}, each used within {bowls.use_within_minutes} minute"
    )
    expect lines.is_empty() or text.contains("\nTIMETABLE, in minutes from mixing the first bowl\n")
  } else {
    expect not text.contains("Bowl") and not text.contains("first bowl")
  }

  sources
}

// This reads only the job and the printed words, as the colorist would.
fn expect_every_rule_kept(request: Job) {
  text = render(searched(request))
  target = request.target
  expect text.starts_with("Target: level {target.level}, give or take {target.tolerance}\n")
  expect text.contains("\nLimits: {request.limits.contact_minutes} minute")
  expect text.contains(" of contact, damage {request.limits.damage}\n")

  // The lines cover the time with no gap and no overlap.
  var now = 0, spans = Map<Text, (Int, Int)>()
  for words in table_under("TIMETABLE", text) {
    expect whole(words[0]) == now < whole(words[1])
    work = words[2..].join(" ")
    expect work == "wait" or not spans.has(work)
    spans[work] = (now, whole(words[1]))
    now = whole(words[1])
  }

  sources = expect_bowls_kept(request, text)
  contact_column = if request.bowls is none { 3 } else { 4 }
  rows = table_under("PREDICTIONS", text)
  expect rows.size == request.sections.sum(section => section.bands.size)
  var misses = 0, warnings = ""
  for section in request.sections {
    for band in section.bands {
      name = "{section.name} / {band.name}"
      row = rows.first_where(words => words[..3].join(" ") == name) else panic("no row for {name}")
      numbers = row[3..].filter(word => word.contains(".")).map(word => tenths(word))
      [level_now, level, warmth, damage] = numbers else panic("a row has four scores")
      expect level_now == band.level
      if spans.get("apply {name}") is some((applied, coated)) {
        (rinsing, rinsed) = spans.get("RINSE {section.name}") else panic("{name} isn't rinsed")
        expect coated - applied == band.apply_minutes and rinsed - rinsing == section.rinse_minutes
        expect coated <= rinsing
        (bowl, ready_at) = sources.get(name) else panic("{name} has no bowl")
        expect request.bowls is none or whole(row[3]) == bowl
        expect whole(row[contact_column]) == rinsed - applied <= request.limits.contact_minutes
        if band.leave_on_minutes is some(minutes) { expect rinsed - applied == minutes }
        expect band.damage < damage <= request.limits.damage
        expect band.level < level <= target.level + target.tolerance
        expect warmth <= band.warmth
        expect Forecast { level, warmth, damage }
          == modeled_alone(request, section, band)
            .forecast(Exposure { apply_at: applied - ready_at, rinse_at: rinsing - ready_at })

        // It needed lightener, and is closer to the target for it.
        expect band.level < target.level - target.tolerance
        expect (level - target.level).abs() < target.level - band.level

        // Unless its time was set, it hits or has at most three quarters of the way left to go.
        expect band.leave_on_minutes is not none
          or target.level - level <= target.tolerance
          or (target.level - level) * 4 <= (target.level - band.level) * 3

        first = level_of_hair(request, section, band, applied - ready_at, rinsing - ready_at)
        last = level_of_hair(request, section, band, coated - ready_at, rinsing - ready_at)
        if first - last > 1 {
          warnings += "WARNING: {name} will be uneven, from level {last} to {first}. Split its section.\n"
        }
      } else {
        expect row[3] == "none"
          and row[contact_column] == "none"
          and (level, warmth, damage) == (band.level, band.warmth, band.damage)
      }

      is_too_dark = target.level - level > target.tolerance
      is_too_light = level - target.level > target.tolerance
      expect text.contains("  {name}: level {level}, too dark.") == is_too_dark
      expect text.contains("  {name}: level {level}, too light.") == is_too_light
      outlasts_bowl = request.bowls is some(bowls) and band.apply_minutes > bowls.use_within_minutes
      expect text.contains(
        "  {name}: level {level}, too dark. It takes longer to apply than a bowl lasts."
      ) == (is_too_dark and outlasts_bowl)
      gets_set_time = band.leave_on_minutes is not none and spans.has("apply {name}")
      expect text.contains(
        "  {name}: level {level}, too dark. It stays on for the time that you set.\n"
      ) == (is_too_dark and gets_set_time)
      expect row.has("MISS") == (is_too_dark or is_too_light)
      if is_too_dark or is_too_light { misses += 1 }
      if damage > request.limits.damage {
        warnings += "WARNING: {name} is already over the damage limit. Keep lightener off it.\n"
      }

      if gets_set_time and band.leave_on_minutes is some(minutes) {
        fresh = modeled_alone(request, section, band)
          .forecast(Exposure { apply_at: 0, rinse_at: minutes - section.rinse_minutes })
        if fresh.damage > request.limits.damage or fresh.level - target.level > target.tolerance {
          warnings += "WARNING: {name} is only safe for your time once the bowl has weakened. Don't apply it early.\n"
        }
      }
    }
  }

  // The warnings come last before the timetable, in the job's order, and there are no others.
  expect text.contains(".\n{warnings}\nTIMETABLE")
  expect text.count("WARNING") == warnings.count("WARNING")

  expect text.contains("Every band reaches the target.") == not text.contains("MISS")
  expect text.contains("MISSES THE TARGET: {misses} of {rows.size} band") == (misses > 0)
  expect text.count(", too dark.") + text.count(", too light.") == misses
}

test "a colorist who follows the printed sheet keeps every rule" (drawn: DrawnJob) {
  expect_every_rule_kept(drawn.request())
}

test "a colorist who follows a sheet with bowls keeps every rule" (
  drawn: DrawnJob,
  bowls: DrawnBowls,
) {
  expect_every_rule_kept(drawn.request_with(bowls))
}

test "a colorist who follows a sheet with set times keeps every rule" (
  drawn: DrawnJob,
  times: DrawnTimes,
  bowls: DrawnBowls,
) {
  expect_every_rule_kept(samples.with_times(drawn.request(), times))
  expect_every_rule_kept(samples.with_times(drawn.request_with(bowls), times))
}

test "the sheet keeps every rule for bands that are slow to apply" (drawn: DrawnJob) {
  var request = drawn.request()
  request.limits = job.Limits { contact_minutes: 60, damage: 100 }
  for edit section in request.sections {
    for edit band in section.bands { band.apply_minutes *= 3 }
  }

  expect_every_rule_kept(request)
}

test "the example's sheet keeps every rule, for a dark target as for a light one" {
  var request = job.read(samples.example)
  request.target = Target {
    level: Tenths.units(each(10, 45, 60, 80, 95, 100)),
    tolerance: Tenths.units(each(0, 3, 10)),
  }

  expect_every_rule_kept(request)
}

type Slack = Tenths where 0 <= it <= 1
type Delay = Int where 0 <= it <= 30
type Development = Int where 5 <= it <= 40

test "a set time is warned of just if getting ahead of the sheet would be unsafe" (
  drawn: samples.DrawnBand,
  delay: Delay,
  development: Development,
  spare_damage: Slack,
  spare_level: Slack,
) {
  band = job.Band {
    ..plain_band(),
    history: drawn.history.name,
    level: drawn.level,
    celsius: drawn.celsius,
    leave_on_minutes: development + 2,
  }

  // The band goes on late, and one of its two limits is just above where that takes it.
  var request = job_with([band])
  late = modeled_alone(request, request.sections[0], band)
    .forecast(Exposure { apply_at: delay, rinse_at: delay + development })
  if late.damage + spare_damage > 100 { return }
  (request.target, request.limits.damage) = each(
    (Target { level: late.level, tolerance: spare_level }, 100),
    (Target { level: 10, tolerance: 0 }, late.damage + spare_damage),
  )

  bands = forecast.model_bands(request)
  timetables = List.filled_by(delay + 1, start => [apply(0, start), rinse(0, start + development)])
  expect verdict(with_steps(request, timetables[delay])).contains("Don't apply it early.")
    == timetables.any(steps => not timetable.is_safe(request, bands, steps))
}

test "the warning about a weakened bowl follows the band's other one, and precedes the next band's" {
  request = job_with([
    job.Band {
      ..plain_band(),
      name: "roots",
      celsius: 32,
      apply_minutes: 10,
      leave_on_minutes: 25,
    },
    job.Band { ..plain_band(), name: "ends", level: 8, damage: 60 },
  ])
  steps = [apply(0, 40, minutes: 10), rinse(0, 63)]
  expect verdict(with_steps(request, steps)).lines() == [
    "Every band reaches the target.",
    "WARNING: back / roots will be uneven, from level 7.6 to 8.8. Split its section.",
    "WARNING: back / roots is only safe for your time once the bowl has weakened. Don't apply it early.",
    "WARNING: back / ends is already over the damage limit. Keep lightener off it.",
  ]
}

test "says so when the hair needs nothing" {
  text = render(searched(job_with([job.Band { ..plain_band(), level: 8 }])))
  expect text.contains("Every band reaches the target.\n\nTIMETABLE\nThere's nothing to apply.\n")
}

test "each miss is printed with its own side of the target, and its own reason" {
  var request = job_with([
    job.Band { ..plain_band(), name: "light", level: 6.5 },
    job.Band { ..plain_band(), name: "cold", level: 1, celsius: 5 },
    job.Band { ..plain_band(), name: "worn", level: 3, damage: 49 },
    job.Band { ..plain_band(), name: "hot", level: 5.5, celsius: 45, apply_minutes: 10 },
    job.Band { ..plain_band(), name: "skipped" },
  ])
  request.target = Target { level: 6, tolerance: 0.2 }
  expect verdict(with_steps(request, [])).lines() == [
    "MISSES THE TARGET: 5 of 5 bands",
    "  back / light: level 6.5, too light. It's that light already.",
    "  back / cold: level 1.0, too dark. The contact limit is too short for it, even with a fresh bowl.",
    "  back / worn: level 3.0, too dark. It would pass the damage limit before it got there.",
    "  back / hot: level 5.5, too dark. In a fresh mixture it lifts too fast to be stopped on target.",
    "  back / skipped: level 5.0, too dark. It could get there alone, with a fresh bowl, but no time was found for it.",
  ]
}

test "a band that doesn't get its set time is told what that time would do" {
  request = job_with([
    job.Band { ..plain_band(), name: "rushed", leave_on_minutes: 3 },
    job.Band { ..plain_band(), name: "long", leave_on_minutes: 51 },
    job.Band { ..plain_band(), name: "worn", damage: 40, leave_on_minutes: 29 },
    job.Band { ..plain_band(), name: "hot", celsius: 32, leave_on_minutes: 29 },
    job.Band { ..plain_band(), name: "short", leave_on_minutes: 10 },
    job.Band { ..plain_band(), name: "skipped", leave_on_minutes: 29 },
  ])
  expect verdict(with_steps(request, [])).lines()[1..] == [
    "  back / rushed: level 5.0, too dark. It gets no lightener. Your time is too short to apply and rinse it.",
    "  back / long: level 5.0, too dark. It gets no lightener. Your time is over the contact limit.",
    "  back / worn: level 5.0, too dark. It gets no lightener. Your time would leave it over the damage limit.",
    "  back / hot: level 5.0, too dark. It gets no lightener. In a fresh mixture, your time would lift it too far.",
    "  back / short: level 5.0, too dark. It gets no lightener. Your time wouldn't get it there, even with a fresh bowl.",
    "  back / skipped: level 5.0, too dark. It could get there alone, with a fresh bowl, but no time was found for it.",
  ]
}

// The minutes during which a band is applied, if it has its set time and the rinse ends at 0.
fn minutes_taken(band: job.Band) -> List<Int> {
  minutes = band.leave_on_minutes else return []
  List.filled_by(band.apply_minutes, at => at - minutes)
}

type CloseTime = Int where 24 <= it <= 31

test "a clash is named just if a band's minutes are taken by another with a set time" (
  drawn: DrawnJob,
  times: [[CloseTime?; 5]; 5],
) {
  // The times are close together, and suit the bands or are a little off, so that many clash.
  var request = Job { ..samples.job_of(drawn.request().sections), bowl_half_life_minutes: 1440 }
  for at, edit section in request.sections {
    section.thickness_microns = 70
    for index, edit band in section.bands {
      band = job.Band {
        ..plain_band(),
        name: band.name,
        apply_minutes: band.apply_minutes,
        leave_on_minutes: times[at][index],
      }
    }
  }

  text = render(searched(request))
  for section in request.sections {
    applied = section.bands.filter(band => text.contains("apply  {section.name} / {band.name}\n"))
    for band in section.bands {
      opening = "  {section.name} / {band.name}: "
      line = text.lines().first_where(line => line.starts_with(opening)) else continue
      if band.leave_on_minutes is none or applied.has(band) {
        expect not line.contains("clashes")
        continue
      }

      // Only two of the reasons that it would have alone give way to a clash.
      alone = Job { ..request, sections: [job.Section { ..section, bands: [band] }] }
      usual = verdict(with_steps(alone, [])).lines()[1]
      rival = applied.first_where(
        other => minutes_taken(other).any(minute => minutes_taken(band).has(minute))
      )
      if rival is some(other)
          and (usual.contains("no time was found") or usual.contains("wouldn't get it there")) {
        expect line
          == "{opening}level 5.0, too dark. It gets no lightener. Your time clashes with the one for {section.name} / {other.name}."
      } else {
        expect line == usual
      }
    }
  }
}

test "a band that one bowl can't lift far enough isn't blamed on a limit" {
  // The bowl is spent within two hours, and leaves the band more than a level short.
  var request = job_with([job.Band { ..plain_band(), level: 1, damage: each(Tenths.units(0), 40) }])
  request.target.level = 9.5
  request.bowl_half_life_minutes = 20
  request.limits.contact_minutes = each(50, 1440)
  expect verdict(with_steps(request, [])).lines()[1]
    == "  back / lengths: level 1.0, too dark. One bowl can't lift it that far, however long it's left on."
}

// Jobs that the owner supplied, each beside the sheet that it should get.
const sheets = embed "../test/sheets/"

test "the owner's jobs get the owner's sheets" {
  (name, source) = each(sheets.filter(file => file.0.ends_with(".json")))
  (_, expected) = sheets.first_where(file => file.0 == name.replace(".json", ".txt"))
    else panic("{name} has no sheet")
  expect render(planned(job.read(source))) == expected.utf8_lossy()
}

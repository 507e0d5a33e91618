import ./forecast { Exposure, Forecast }
import ./job { Job, Target, Tenths }
import ./printed { Line, PrintedBand, PrintedCoat }
import ./sample_sheets { planned, searched, with_steps }
import ./samples { DrawnBowls, DrawnJob, DrawnTimes, apply, job_with, plain_band, rinse }

// Models a band as if the job had no other, so that a mix-up between bands can't affect it.
fn modeled_alone(request: Job, section: job.Section, band: job.Band) -> ModeledBand {
  forecast.model_bands(Job { ..request, sections: [job.Section { ..section, bands: [band] }] })[0]
}

// The level of a hair that's coated at this minute of its bowl. It's the average hair of a band
// that's applied from a minute before until a minute after.
fn level_of_hair(request: Job, band: PrintedBand, coated_at: Int, rinse_at: Int) -> Tenths {
  limits = job.Limits { ..request.limits, contact_minutes: request.limits.contact_minutes + 1 }
  modeled_alone(Job { ..request, limits }, band.section, job.Band {
    ..band.given,
    apply_minutes: 2,
  }).level(Exposure { apply_at: coated_at - 1, rinse_at })
}

// This reads only the job and the printed words, as the colorist would.
fn expect_every_rule_kept(request: Job) {
  text = render(searched(request))
  lines = printed.lines_of(text)
  expect_target_and_limits_shown(request, text)
  expect_one_thing_at_a_time(lines)
  expect_bowls_kept(request, lines)
  expect_bowls_shown(request, lines, text)

  bands = printed.bands_of(request, text)
  for band in bands {
    expect band.level_now == band.given.level
    if band.coat is some(coat) {
      expect_times_kept(band, coat)
      expect_limits_kept(request, band, coat)
      expect_row_true_to_timetable(request, band, coat)
      expect_lightener_worth_it(request.target, band)
    } else {
      expect_left_as_it_was(band)
    }

    expect_named_just_if_missed(request, band, text)
  }

  expect_misses_counted(bands, text)
  expect_just_these_warnings(bands.flat_map(band => warnings_due(request, band)), text)
}

fn expect_target_and_limits_shown(request: Job, text: Str) {
  target = request.target
  expect text.starts_with("Target: level {target.level}, give or take {target.tolerance}\n")
  expect text.contains("\nLimits: {request.limits.contact_minutes} minute")
  expect text.contains(" of contact, damage {request.limits.damage}\n")
}

// The lines cover the time with no gap and no overlap, and no work is repeated.
fn expect_one_thing_at_a_time(lines: [Line]) {
  for at, line in lines {
    expect line.start == (lines[..at].last()?.end else 0) < line.end
    expect line.work == "wait" or lines[..at].all(earlier => earlier.work != line.work)
  }
}

fn expect_bowls_kept(request: Job, lines: [Line]) {
  var bowl = 1, ready_at = 0
  for at, line in lines {
    if line.work.starts_with("MIX") {
      bowl += 1
      ready_at = line.end
      expect line.work == "MIX bowl {bowl}" and line.end - line.start == request.bowls?.mix_minutes
      expect lines[0].work.starts_with("apply ") and lines[at + 1].work.starts_with("apply ")
    } else if line.work.starts_with("apply ") and request.bowls is some(bowls) {
      expect line.end - ready_at <= bowls.use_within_minutes
    }
  }

  expect bowl <= (request.bowls?.most else 1)
}

fn expect_bowls_shown(request: Job, lines: [Line], text: Str) {
  if request.bowls is some(bowls) {
    used = if lines.is_empty() { 0 } else { 1 + lines.count(line => line.work.starts_with("MIX")) }
    expect text.lines()[2].starts_with(
      "Bowls: {used} of at most {bowls.most}, each used within {bowls.use_within_minutes} minute"
    )
    expect lines.is_empty() or text.contains("\nTIMETABLE, in minutes from mixing the first bowl\n")
  } else {
    expect not text.contains("Bowl") and not text.contains("first bowl")
  }
}

fn expect_times_kept(band: PrintedBand, coat: PrintedCoat) {
  expect coat.application.end - coat.application.start == band.given.apply_minutes
  expect coat.rinse.end - coat.rinse.start == band.section.rinse_minutes
  expect coat.application.end <= coat.rinse.start
  if band.given.leave_on_minutes is some(minutes) { expect coat.contact_minutes() == minutes }
}

fn expect_limits_kept(request: Job, band: PrintedBand, coat: PrintedCoat) {
  expect coat.contact_minutes() <= request.limits.contact_minutes
  expect band.after.damage <= request.limits.damage
  expect band.after.level <= request.target.level + request.target.tolerance
}

fn expect_row_true_to_timetable(request: Job, band: PrintedBand, coat: PrintedCoat) {
  if band.bowl_cell is some(cell) { expect cell == "{coat.bowl}" }
  expect band.contact_cell == "{coat.contact_minutes()}"
  expect band.after == modeled_alone(request, band.section, band.given).forecast(coat.exposure())
  expect band.after.level > band.given.level and band.after.damage > band.given.damage
  expect band.after.warmth <= band.given.warmth
}

fn expect_lightener_worth_it(target: Target, band: PrintedBand) {
  // It needed lightener, and is closer to the target for it.
  (whole_way, way_left) = (target.level - band.given.level, target.level - band.after.level)
  expect whole_way > target.tolerance and way_left.abs() < whole_way

  // Unless its time was set, it hits or has at most three quarters of the way left to go.
  expect band.given.leave_on_minutes is not none
    or way_left <= target.tolerance
    or way_left * 4 <= whole_way * 3
}

fn expect_left_as_it_was(band: PrintedBand) {
  given = band.given
  expect (band.bowl_cell else "none") == "none" and band.contact_cell == "none"
  expect band.after == Forecast { level: given.level, warmth: given.warmth, damage: given.damage }
}

fn expect_named_just_if_missed(request: Job, band: PrintedBand, text: Str) {
  is_too_dark = request.target.level - band.after.level > request.target.tolerance
  is_too_light = band.after.level - request.target.level > request.target.tolerance
  opening = "  {band.name}: level {band.after.level}, too"
  expect text.contains("{opening} dark.") == is_too_dark
  expect text.contains("{opening} light.") == is_too_light
  expect band.is_marked_as_miss == (is_too_dark or is_too_light)

  outlasts_bowl =
    request.bowls is some(bowls) and band.given.apply_minutes > bowls.use_within_minutes
  expect text.contains("{opening} dark. It takes longer to apply than a bowl lasts.")
    == (is_too_dark and outlasts_bowl)
  gets_set_time = band.given.leave_on_minutes is not none and band.coat is not none
  expect text.contains("{opening} dark. It stays on for the time that you set.\n")
    == (is_too_dark and gets_set_time)
}

fn expect_misses_counted(bands: [PrintedBand], text: Str) {
  misses = bands.count(band => band.is_marked_as_miss)
  expect text.contains("Every band reaches the target.") == not text.contains("MISS")
  expect text.contains("MISSES THE TARGET: {misses} of {bands.size} band") == (misses > 0)
  expect text.count(", too dark.") + text.count(", too light.") == misses
}

fn warnings_due(request: Job, band: PrintedBand) -> List<Text> {
  var warnings = List<Text>()
  if band.coat is some(coat) {
    times = coat.exposure()
    first = level_of_hair(request, band, times.apply_at, times.rinse_at)
    last = level_of_hair(request, band, coat.application.end - coat.ready_at, times.rinse_at)
    if first - last > 1 {
      warnings.push(
        "WARNING: {band.name} will be uneven, from level {last} to {first}. Split its section.\n"
      )
    }
  }

  if band.after.damage > request.limits.damage {
    warnings.push("WARNING: {band.name} is already over the damage limit. Keep lightener off it.\n")
  }

  if band.coat is not none and band.given.leave_on_minutes is some(minutes) {
    fresh = modeled_alone(request, band.section, band.given)
      .forecast(Exposure { apply_at: 0, rinse_at: minutes - band.section.rinse_minutes })
    if fresh.damage > request.limits.damage
        or fresh.level - request.target.level > request.target.tolerance {
      warnings.push(
        "WARNING: {band.name} is only safe for your time once the bowl has weakened. Don't apply it early.\n"
      )
    }
  }

  warnings
}

// The warnings come last before the timetable, in this order, and there are no others.
fn expect_just_these_warnings(warnings: [Text], text: Str) {
  expect text.contains(".\n{warnings.join("")}\nTIMETABLE")
  expect text.count("WARNING") == warnings.size
}

test "a colorist who follows the printed sheet keeps every rule" (drawn: DrawnJob) {
  expect_every_rule_kept(drawn.request())
}

test "a colorist who follows a sheet with bowls keeps every rule" (
  drawn: DrawnJob,
  bowls: DrawnBowls,
) {
  expect_every_rule_kept(drawn.request_with(bowls))
}

test "a colorist who follows a sheet with set times keeps every rule" (
  drawn: DrawnJob,
  times: DrawnTimes,
  bowls: DrawnBowls,
) {
  expect_every_rule_kept(samples.with_times(drawn.request(), times))
  expect_every_rule_kept(samples.with_times(drawn.request_with(bowls), times))
}

test "the sheet keeps every rule for bands that are slow to apply" (drawn: DrawnJob) {
  var request = drawn.request()
  request.limits = job.Limits { contact_minutes: 60, damage: 100 }
  for edit section in request.sections {
    for edit band in section.bands { band.apply_minutes *= 3 }
  }

  expect_every_rule_kept(request)
}

test "the example's sheet keeps every rule, for a dark target as for a light one" {
  var request = job.read(samples.example)
  request.target = Target {
    level: Tenths.units(each(10, 45, 60, 80, 95, 100)),
    tolerance: Tenths.units(each(0, 3, 10)),
  }

  expect_every_rule_kept(request)
}

type Slack = Tenths where 0 <= it <= 1
type Delay = Int where 0 <= it <= 30
type Development = Int where 5 <= it <= 40

test "a set time is warned of just if getting ahead of the sheet would be unsafe" (
  drawn: samples.DrawnBand,
  delay: Delay,
  development: Development,
  spare_damage: Slack,
  spare_level: Slack,
) {
  band = job.Band {
    ..plain_band(),
    history: drawn.history.name,
    level: drawn.level,
    celsius: drawn.celsius,
    leave_on_minutes: development + 2,
  }

  // The band goes on late, and one of its two limits is just above where that takes it.
  var request = job_with([band])
  late = modeled_alone(request, request.sections[0], band)
    .forecast(Exposure { apply_at: delay, rinse_at: delay + development })
  if late.damage + spare_damage > 100 { return }
  (request.target, request.limits.damage) = each(
    (Target { level: late.level, tolerance: spare_level }, 100),
    (Target { level: 10, tolerance: 0 }, late.damage + spare_damage),
  )

  bands = forecast.model_bands(request)
  timetables = List.filled_by(delay + 1, start => [apply(0, start), rinse(0, start + development)])
  expect verdict(with_steps(request, timetables[delay])).contains("Don't apply it early.")
    == timetables.any(steps => not timetable.is_safe(request, bands, steps))
}

test "the warning about a weakened bowl follows the band's other one, and precedes the next band's" {
  request = job_with([
    job.Band {
      ..plain_band(),
      name: "roots",
      celsius: 32,
      apply_minutes: 10,
      leave_on_minutes: 25,
    },
    job.Band { ..plain_band(), name: "ends", level: 8, damage: 60 },
  ])
  steps = [apply(0, 40, minutes: 10), rinse(0, 63)]
  expect verdict(with_steps(request, steps)).lines() == [
    "Every band reaches the target.",
    "WARNING: back / roots will be uneven, from level 7.6 to 8.8. Split its section.",
    "WARNING: back / roots is only safe for your time once the bowl has weakened. Don't apply it early.",
    "WARNING: back / ends is already over the damage limit. Keep lightener off it.",
  ]
}

test "the sheet says so when the hair needs nothing" {
  text = render(searched(job_with([job.Band { ..plain_band(), level: 8 }])))
  expect text.contains("Every band reaches the target.\n\nTIMETABLE\nThere's nothing to apply.\n")
}

test "each miss is printed with its own side of the target, and its own reason" {
  var request = job_with([
    job.Band { ..plain_band(), name: "light", level: 6.5 },
    job.Band { ..plain_band(), name: "cold", level: 1, celsius: 5 },
    job.Band { ..plain_band(), name: "worn", level: 3, damage: 49 },
    job.Band { ..plain_band(), name: "hot", level: 5.5, celsius: 45, apply_minutes: 10 },
    job.Band { ..plain_band(), name: "skipped" },
  ])
  request.target = Target { level: 6, tolerance: 0.2 }
  expect verdict(with_steps(request, [])).lines() == [
    "MISSES THE TARGET: 5 of 5 bands",
    "  back / light: level 6.5, too light. It's that light already.",
    "  back / cold: level 1.0, too dark. The contact limit is too short for it, even with a fresh bowl.",
    "  back / worn: level 3.0, too dark. It would pass the damage limit before it got there.",
    "  back / hot: level 5.5, too dark. In a fresh mixture it lifts too fast to be stopped on target.",
    "  back / skipped: level 5.0, too dark. It could get there alone, with a fresh bowl, but no time was found for it.",
  ]
}

test "a band that doesn't get its set time is told what that time would do" {
  request = job_with([
    job.Band { ..plain_band(), name: "rushed", leave_on_minutes: 3 },
    job.Band { ..plain_band(), name: "long", leave_on_minutes: 51 },
    job.Band { ..plain_band(), name: "worn", damage: 40, leave_on_minutes: 29 },
    job.Band { ..plain_band(), name: "hot", celsius: 32, leave_on_minutes: 29 },
    job.Band { ..plain_band(), name: "short", leave_on_minutes: 10 },
    job.Band { ..plain_band(), name: "skipped", leave_on_minutes: 29 },
  ])
  expect verdict(with_steps(request, [])).lines()[1..] == [
    "  back / rushed: level 5.0, too dark. It gets no lightener. Your time is too short to apply and rinse it.",
    "  back / long: level 5.0, too dark. It gets no lightener. Your time is over the contact limit.",
    "  back / worn: level 5.0, too dark. It gets no lightener. Your time would leave it over the damage limit.",
    "  back / hot: level 5.0, too dark. It gets no lightener. In a fresh mixture, your time would lift it too far.",
    "  back / short: level 5.0, too dark. It gets no lightener. Your time wouldn't get it there, even with a fresh bowl.",
    "  back / skipped: level 5.0, too dark. It could get there alone, with a fresh bowl, but no time was found for it.",
  ]
}

// The minutes during which a band is applied, if it has its set time and the rinse ends at 0.
fn minutes_taken(band: job.Band) -> List<Int> {
  minutes = band.leave_on_minutes else return []
  List.filled_by(band.apply_minutes, at => at - minutes)
}

type CloseTime = Int where 24 <= it <= 31

test "a clash is named just if a band's minutes are taken by another with a set time" (
  drawn: DrawnJob,
  times: [[CloseTime?; 5]; 5],
) {
  // The times are close together, and suit the bands or are a little off, so that many clash.
  var request = Job { ..samples.job_of(drawn.request().sections), bowl_half_life_minutes: 1440 }
  for at, edit section in request.sections {
    section.thickness_microns = 70
    for index, edit band in section.bands {
      band = job.Band {
        ..plain_band(),
        name: band.name,
        apply_minutes: band.apply_minutes,
        leave_on_minutes: times[at][index],
      }
    }
  }

  text = render(searched(request))
  for section in request.sections {
    applied = section.bands.filter(band => text.contains("apply  {section.name} / {band.name}\n"))
    for band in section.bands {
      opening = "  {section.name} / {band.name}: "
      line = text.lines().first_where(line => line.starts_with(opening)) else continue
      if band.leave_on_minutes is none or applied.has(band) {
        expect not line.contains("clashes")
        continue
      }

      // Only two of the reasons that it would have alone give way to a clash.
      alone = Job { ..request, sections: [job.Section { ..section, bands: [band] }] }
      usual = verdict(with_steps(alone, [])).lines()[1]
      rival = applied.first_where(
        other => minutes_taken(other).any(minute => minutes_taken(band).has(minute))
      )
      if rival is some(other)
          and (usual.contains("no time was found") or usual.contains("wouldn't get it there")) {
        expect line
          == "{opening}level 5.0, too dark. It gets no lightener. Your time clashes with the one for {section.name} / {other.name}."
      } else {
        expect line == usual
      }
    }
  }
}

test "a band that one bowl can't lift far enough isn't blamed on a limit" {
  // The bowl is spent within two hours, and leaves the band more than a level short.
  var request = job_with([job.Band { ..plain_band(), level: 1, damage: each(Tenths.units(0), 40) }])
  request.target.level = 9.5
  request.bowl_half_life_minutes = 20
  request.limits.contact_minutes = each(50, 1440)
  expect verdict(with_steps(request, [])).lines()[1]
    == "  back / lengths: level 1.0, too dark. One bowl can't lift it that far, however long it's left on."
}

// Jobs that the owner supplied, each beside the sheet that it should get.
const sheets = embed "../test/sheets/"

test "the owner's jobs get the owner's sheets" {
  (name, source) = each(sheets.filter(file => file.0.ends_with(".json")))
  (_, expected) = sheets.first_where(file => file.0 == name.replace(".json", ".txt"))
    else panic("{name} has no sheet")
  expect render(planned(job.read(source))) == expected.utf8_lossy()
}

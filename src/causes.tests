import ./forecast { Forecast }
import ./job { Target, Tenths }
import ./sample_sheets { planned, with_steps }
import ./samples { DrawnJob, apply, job_with, plain_band, rinse, strand_time }
import ./sheet { Miss }

test "a band that overshoots before it can be rinsed is named" {
  request = job_with([job.Band { ..plain_band(), level: 7.6, celsius: 45, apply_minutes: 10 }])
  expect planned(request).misses == [Miss { band: 0, cause: :held_back(:lifts_too_fast) }]
}

test "a dark band that outlasts its bowl gets no lightener, and that reason ahead of any other" {
  slow = job.Band { ..plain_band(), apply_minutes: 11 }
  request = job_with([
    job.Band { ..slow, apply_minutes: 10 },
    slow,
    job.Band { ..slow, level: 1, celsius: 0 },
    job.Band { ..slow, damage: 80 },
    job.Band { ..slow, level: 8 },
    job.Band { ..slow, level: 9 },
  ])
  sheet = planned(samples.with_bowls(request, most: each(1, 3), use_within_minutes: 10))
  expect sheet.steps.map(step => step.work) == [:apply(0), :rinse(0)]
  expect sheet.misses.map(miss => (miss.band, miss.cause))
    == [(1, :outlasts_bowl), (2, :outlasts_bowl), (3, :outlasts_bowl), (5, :already_lighter)]
}

// The reason that's given for the only band, when no time was found for it.
fn cause_if_left_out(request: Job) -> Cause { with_steps(request, []).misses[0].cause }

test "a band that gets there just as it reaches a limit isn't held back by it" {
  var request = job_with([plain_band()])
  request.target = Target { level: strand_time.level + 0.2, tolerance: 0.2 }
  request.limits = strand_time.limits()
  request.bowl_half_life_minutes = 1440
  expect cause_if_left_out(request) == :no_time_found
  request.limits = job.Limits {
    ..strand_time.limits(),
    contact_minutes: strand_time.contact_minutes - 1,
  }

  expect cause_if_left_out(request) == :held_back(:contact_limit)
  request.limits = job.Limits { ..strand_time.limits(), damage: strand_time.damage - 0.1 }
  expect cause_if_left_out(request) == :held_back(:damage_limit)
}

test "a band that needs longer than any contact limit is only blamed on it if it would get there" {
  var request = job_with([job.Band { ..plain_band(), apply_minutes: 1440 }])
  request.sections[0].rinse_minutes = 1440
  request.bowl_half_life_minutes = 1440
  request.limits = job.Limits { contact_minutes: 1440, damage: 100 }
  expect cause_if_left_out(request) == :held_back(:lifts_too_fast)

  // This dye barely shifts and is never damaged. It gets there on the second day.
  request.sections = [samples.section_of("back", [job.Band { ..plain_band(), celsius: 10 }])]
  request.test_strands["virgin"] = job.TestStrand {
    ..samples.virgin_strand(),
    level_after: 5.1,
    damage_added: 0,
  }

  expect cause_if_left_out(request) == :held_back(:contact_limit)
}

// The level that each rinse would give a band from a fresh bowl, up to this much contact.
fn levels_until(band: ModeledBand, contact_minutes: Int) -> List<Tenths> {
  var levels = List<Tenths>()
  for rinse_at in band.given.apply_minutes..=contact_minutes - band.rinse_minutes {
    levels.push(band.level(Exposure { apply_at: 0, rinse_at }))
  }

  levels
}

fn is_hit(level: Tenths, target: Target) -> Bool {
  (level - target.level).abs() <= target.tolerance
}

test "each reason is true of what a fresh bowl could do for that band alone" (drawn: DrawnJob) {
  request = drawn.request()
  (target, limits) = (request.target, request.limits)
  sheet = with_steps(request, [])

  // After four hours, every drawn band lifts slowly enough to be stopped at any level.
  widest = job.Limits { contact_minutes: 240, damage: 100 }
  unlimited = forecast.model_bands(Job { ..request, limits: widest })
  for miss in sheet.misses {
    band = sheet.bands[miss.band]
    var in_time = List<Forecast>()
    for rinse_at in band.given.apply_minutes..=limits.contact_minutes - band.rinse_minutes {
      in_time.push(band.forecast(Exposure { apply_at: 0, rinse_at }))
    }

    safe = in_time.filter(result => result.damage <= limits.damage)
    levels = levels_until(unlimited[miss.band], widest.contact_minutes)
    expected: Cause = if band.given.level > target.level {
      :already_lighter
    } else if safe.any(result => is_hit(result.level, target)) {
      :no_time_found
    } else if levels.any(level => level > target.level)
        and not levels.any(level => is_hit(level, target)) {
      :held_back(:lifts_too_fast)
    } else if band.final_level() < target.level - target.tolerance {
      :held_back(:bowl_too_weak)
    } else if safe.size < in_time.size {
      :held_back(:damage_limit)
    } else {
      :held_back(:contact_limit)
    }

    expect miss.cause == expected
  }
}

test "a band that gets its set time and misses has that as its reason, in place of any other" {
  band = each(
    plain_band(),
    job.Band { ..plain_band(), damage: 40 },
    job.Band { ..plain_band(), level: 1, celsius: 15 },
    job.Band { ..plain_band(), level: 1, celsius: 0 },
  )
  sheet = planned(job_with([job.Band { ..band, leave_on_minutes: 15 }]))
  expect sheet.misses == [Miss { band: 0, cause: :gets_set_time }]
}

test "a set time doesn't change the reason for a band that's too light or outlasts its bowl" {
  band = job.Band { ..plain_band(), leave_on_minutes: each(1, 25, 99) }
  request = job_with([job.Band { ..band, level: 9 }, job.Band { ..band, apply_minutes: 11 }])
  expect planned(samples.with_bowls(request, most: 2, use_within_minutes: 10)).misses
    == [Miss { band: 0, cause: :already_lighter }, Miss { band: 1, cause: :outlasts_bowl }]
}

test "a set time is only blamed for a limit that it passes" {
  var request =
    job_with([job.Band { ..plain_band(), leave_on_minutes: strand_time.contact_minutes }])
  request.target = Target { level: strand_time.level, tolerance: 0 }
  request.limits = strand_time.limits()
  expect cause_if_left_out(request) == :no_time_found
  request.target.level = strand_time.level + 0.1
  expect cause_if_left_out(request) == :set_time_fails(:falls_short)
  request.target.level = strand_time.level - 0.1
  expect cause_if_left_out(request) == :set_time_fails(:lifts_too_far)
  request.limits.damage -= 0.1
  expect cause_if_left_out(request) == :set_time_fails(:over_damage_limit)
  request.limits.contact_minutes -= 1
  expect cause_if_left_out(request) == :set_time_fails(:over_contact_limit)
  request.sections[0].rinse_minutes = strand_time.contact_minutes - plain_band().apply_minutes
  expect cause_if_left_out(request) == :set_time_fails(:over_contact_limit)
  request.sections[0].rinse_minutes += 1
  expect cause_if_left_out(request) == :set_time_fails(:leaves_no_room)
}

test "a clash names the first band that gets its own set time and is in the way" {
  timed = job.Band { ..plain_band(), apply_minutes: 4 }
  (minutes, cause) = each(
    (30, Cause.no_time_found),  // It would end just as band 3 starts.
    (29, :set_time_clashes(3)),
    (26, :set_time_clashes(3)),
    (25, :set_time_clashes(2)),  // Band 3 is in its way too.
    (19, :set_time_clashes(2)),
    (18, :set_time_fails(:falls_short)),  // It would start just as band 2 ends.
  )
  request = samples.job_of([
    samples.section_of("back", [
      job.Band { ..timed, leave_on_minutes: minutes },
      job.Band { ..timed, leave_on_minutes: minutes },  // This gets no lightener either.
      job.Band { ..timed, leave_on_minutes: 22 },
      job.Band { ..timed, leave_on_minutes: 26 },
      timed,
    ]),
    samples.section_of("front", [job.Band { ..timed, leave_on_minutes: 30 }]),
  ])
  sheet = with_steps(request, [
    apply(4, 0, minutes: 4),
    apply(3, 4, minutes: 4),
    apply(2, 8, minutes: 4),
    apply(5, 12, minutes: 4),
    rinse(0, 28),
    rinse(1, 40),
  ])
  expect sheet.misses[0] == Miss { band: 0, cause }
}

type ShortHalfLife = Int where 1 <= it <= 30

test "a limit is only blamed for a band that would get there without the limits" (
  drawn: DrawnJob,
  half_life: ShortHalfLife,
) {
  var request = drawn.request()
  request.sections.truncate(1)
  request.bowl_half_life_minutes = half_life

  // After 40 half-lives, nothing is left of the mixture.
  until_spent = Exposure { apply_at: 0, rinse_at: 40 * half_life }
  limits = job.Limits { contact_minutes: until_spent.rinse_at + 5, damage: 100 }
  unlimited = forecast.model_bands(Job { ..request, limits })
  for miss in with_steps(request, []).misses {
    shortfall = request.target.level - unlimited[miss.band].level(until_spent)
    if miss.cause is :held_back(:bowl_too_weak) { expect shortfall > request.target.tolerance }
    if miss.cause is :held_back(:contact_limit | :damage_limit) {
      levels = levels_until(unlimited[miss.band], limits.contact_minutes)
      expect levels.any(level => is_hit(level, request.target))
    }
  }
}

test "a band on its own never misses for want of a time" (drawn: DrawnJob) {
  var request = drawn.request()
  request.sections.truncate(1)
  request.sections[0].bands.truncate(1)
  expect planned(request).misses.all(miss => miss.cause != :no_time_found)
}

test "a band on its own gets its set time, unless its reason says why not" (
  drawn: DrawnJob,
  minutes: samples.Contact,
) {
  var request = drawn.request()
  request.sections.truncate(1)
  request.sections[0].bands.truncate(1)
  request.sections[0].bands[0].leave_on_minutes = minutes
  sheet = planned(request)
  band = sheet.bands[0]
  exposure = Exposure { apply_at: 0, rinse_at: minutes - band.rinse_minutes }
  for miss in sheet.misses {
    expect miss.cause != :no_time_found
    expect miss.cause != :set_time_fails(:falls_short) or band.level(exposure) == band.given.level
  }
}

test "a set time that wouldn't lift the band at all gets it no lightener" {
  sheet =
    planned(job_with([job.Band { ..plain_band(), level: 7, celsius: 0, leave_on_minutes: 4 }]))
  expect sheet.steps.is_empty()
    and sheet.misses == [Miss { band: 0, cause: :set_time_fails(:falls_short) }]
}

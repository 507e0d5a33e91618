import ./samples { job_of, job_with, plain_band, section_of, virgin_strand }

const half_hour = Exposure { apply_at: 0, rinse_at: 30 }

fn modeled(given: job.Band) -> Band { model_bands(job_with([given]))[0] }

test "a band that's like its test strand does what the strand did" {
  // The average hair is in lightener from minute 0.5 to 20.5, and the bowl barely weakens.
  var request = job_with([job.Band { ..plain_band(), apply_minutes: 1 }])
  request.sections[0].rinse_minutes = 1
  request.bowl_half_life_minutes = 1440
  band = model_bands(request)[0]
  result = band.forecast(Exposure { apply_at: 0, rinse_at: 20 })
  expect (result.level, result.warmth) == (7.4, 5.2)
  expect band.damage(Exposure { apply_at: 0, rinse_at: 19 }) == 12
}

test "a band with no lightener stays as it is" {
  expect modeled(plain_band()).forecast(none) == Forecast { level: 5, warmth: 7, damage: 0 }
}

test "warm roots lighten faster than cool ends, and are damaged faster" {
  roots = modeled(job.Band { ..plain_band(), celsius: 32 }).forecast(half_hour)
  ends = modeled(plain_band()).forecast(half_hour)
  expect roots.level > ends.level and roots.warmth < ends.warmth and roots.damage > ends.damage
}

test "coarse hair lightens more slowly than fine hair" {
  section = section_of("back", [plain_band()])
  bands = model_bands(job_of([section, job.Section { ..section, thickness_microns: 110 }]))
  expect bands[0].level(half_hour) > bands[1].level(half_hour)
}

test "a bowl that has stood for one half-life does half the damage" {
  band = modeled(plain_band())
  expect band.damage(Exposure { apply_at: 0, rinse_at: 18 }) == 12
  expect band.damage(Exposure { apply_at: 90, rinse_at: 108 }) == 6
}

// Steps everything at once, by the explicit method on rings of equal thickness, and returns the
// shares of the dark and the warm pigment that are left, and the damage that's added.
fn slow_model(soak_minutes: F64, rates: Rates, from: F64, until: F64) -> (F64, F64, F64) {
  rings = 20
  steps = ((until - from) * 100.0).round().to_int() else panic("the time is finite")
  weakening = F64(0.5).pow(0.01 / 90.0)
  flow = 0.06306 / soak_minutes * 0.01 * 400.0
  var bowl = F64(0.5).pow(from / 90.0), damage = 0.0
  var inside = List.filled(rings, 0.0)
  var dark = List.filled(rings, 1.0)
  var warm = List.filled(rings, 1.0)
  for _ in 0..steps {
    before = copy inside
    for i in 0..rings {
      outer = if i + 1 < rings { before[i + 1] - before[i] } else { 2.0 * (bowl - before[i]) }
      inner = if i > 0 { before[i - 1] - before[i] } else { 0.0 }
      inside[i] += flow * (F64(i + 1) * outer + F64(i) * inner) / (F64(i) + 0.5)
      inside[i] *= weakening
      dark[i] *= 1.0 - rates.dark * inside[i] * 0.01
      warm[i] *= 1.0 - rates.warm * inside[i] * 0.01
      damage += rates.damage * inside[i] * 0.01 * F64(2 * i + 1) / 400.0
    }

    bowl *= weakening
  }

  var dark_left = 0.0, warm_left = 0.0
  for i in 0..rings {
    dark_left += dark[i] * F64(2 * i + 1) / 400.0
    warm_left += warm[i] * F64(2 * i + 1) / 400.0
  }

  (dark_left, warm_left, damage)
}

test "matches a slow model that steps the bowl, the soaking and the pigments together" {
  (celsius, speed) = each((Tenths.units(220), 1.0), (Tenths.units(320), 2.0))
  (microns, soak_minutes) = each((70, 4.0), (105, 9.0))
  (apply_at, rinse_at) = each((0, 12), (25, 60))
  given = job.Band { ..plain_band(), celsius, level: 3, warmth: 9, damage: 5, apply_minutes: 5 }
  section = job.Section { ..section_of("back", [given]), thickness_microns: microns }
  result = model_bands(job_of([section]))[0].forecast(Exposure { apply_at, rinse_at })

  fitted = fit_rates(virgin_strand(), 90.0)
  rates = Rates {
    dark: fitted.dark * speed,
    warm: fitted.warm * speed,
    damage: fitted.damage * speed,
  }

  (dark, warm, _) =
    slow_model(soak_minutes / speed, rates, F64(apply_at) + 2.5, F64(rinse_at) + 1.0)
  (_, _, damage) = slow_model(soak_minutes / speed, rates, F64(apply_at), F64(rinse_at) + 2.0)
  expect float(result.level).is_near(10.0 - 7.0 * dark, 0.07)
  expect float(result.warmth).is_near(9.0 * warm, 0.07)
  expect float(result.damage).is_near(5.05 + damage, 0.1)
}

test "any strand can be fitted, and an earlier start never leaves less lift or damage" (
  strand: TestStrand,
  celsius: job.Celsius,
  half_life: Minutes,
) {
  var request = job_with([job.Band { ..plain_band(), celsius }])
  request.test_strands["virgin"] = strand
  request.bowl_half_life_minutes = half_life
  band = model_bands(request)[0]
  var later = band.forecast(none)
  for apply_at in reverse 0..=28 {
    earlier = band.forecast(Exposure { apply_at, rinse_at: 30 })
    expect later.level <= earlier.level <= 10
    expect 0 <= earlier.warmth <= later.warmth
    expect later.damage <= earlier.damage
    later = earlier
  }
}

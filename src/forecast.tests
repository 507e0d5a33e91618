import ./samples {
  dyed_strand, job_of, job_with, plain_band, porous_strand, section_of, virgin_strand,
}

const half_hour = Exposure { apply_at: 0, rinse_at: 30 }

fn modeled(given: job.Band) -> ModeledBand { model_bands(job_with([given]))[0] }

test "a band that's like its test strand does what the strand did" {
  // The average hair is in lightener from minute 0.5 to 20.5, and the bowl barely weakens.
  var request = job_with([job.Band { ..plain_band(), apply_minutes: 1 }])
  request.sections[0].rinse_minutes = 1
  request.bowl_half_life_minutes = 1440
  band = model_bands(request)[0]
  result = band.forecast(Exposure { apply_at: 0, rinse_at: 20 })
  expect (result.level, result.warmth) == (7.4, 5.2)
  expect band.damage(Exposure { apply_at: 0, rinse_at: 19 }) == 12
}

test "a band that's like any test strand, in any conditions, does what that strand did" (
  drawn: TestStrand,
) {
  // The band needs one more minute of contact than the strand had, and the limit is at most a day.
  strand = TestStrand { ..drawn, minutes: min(drawn.minutes, 1439) }
  var request = job_with([
    job.Band {
      ..plain_band(),
      history: "dyed",
      celsius: strand.celsius,
      level: strand.level_before,
      warmth: strand.warmth_before,
      apply_minutes: 1,
    },
  ])
  request.test_strands["dyed"] = strand
  request.sections[0].thickness_microns = strand.thickness_microns
  request.sections[0].rinse_minutes = 1
  request.bowl_half_life_minutes = 1440
  request.limits.contact_minutes = strand.minutes + 1

  band = model_bands(request)[0]
  result = band.forecast(Exposure { apply_at: 0, rinse_at: strand.minutes })
  expect (result.level, result.warmth) == (strand.level_after, strand.warmth_after)

  expect band.damage(Exposure { apply_at: 0, rinse_at: strand.minutes - 1 }) == strand.damage_added
}

type CoolCelsius = Tenths where 0 <= it <= 40
type HalfLives = Int where 0 <= it <= 5

test "damage that's a whole number of tenths stays so, and any other is rounded up" (
  damage_added: job.Damage,
  celsius: CoolCelsius,
  half_lives: HalfLives,
) {
  // Hair that's 20 °C warmer and twice as thick soaks as the strand did, with four times the
  // damage.
  var request = job_with([job.Band { ..plain_band(), celsius: celsius + 20 }])
  request.test_strands["virgin"] = TestStrand { ..virgin_strand(), celsius, damage_added }
  request.sections[0].thickness_microns = 140
  apply_at = half_lives * request.bowl_half_life_minutes
  expect model_bands(request)[0].damage(Exposure { apply_at, rinse_at: apply_at + 18 }).units
    == (4 * damage_added.units).ceil_div(2.pow(half_lives))
}

test "the least damage that's really over a tenth is rounded up" {
  // After 30 half-lives, the mixture has a billionth of its strength.
  var request = job_with([plain_band()])
  request.test_strands["virgin"] = TestStrand { ..virgin_strand(), minutes: 30 }
  request.bowl_half_life_minutes = 1
  band = model_bands(request)[0]
  expect band.damage(Exposure { apply_at: 0, rinse_at: 29 }) == 12.1
  expect band.damage(Exposure { apply_at: 100, rinse_at: 129 }) == 0.1
}

test "a band with no lightener stays as it is" {
  expect modeled(plain_band()).forecast(none) == Forecast { level: 5, warmth: 7, damage: 0 }
}

test "warm roots lighten faster than cool ends, and are damaged faster" {
  roots = modeled(job.Band { ..plain_band(), celsius: 32 }).forecast(half_hour)
  ends = modeled(plain_band()).forecast(half_hour)
  expect roots.level > ends.level and roots.warmth < ends.warmth and roots.damage > ends.damage
}

test "coarse hair lightens more slowly than fine hair" {
  section = section_of("back", [plain_band()])
  bands = model_bands(job_of([section, job.Section { ..section, thickness_microns: 110 }]))
  expect bands[0].level(half_hour) > bands[1].level(half_hour)
}

test "a bowl that has stood for one half-life does half the damage" {
  band = modeled(plain_band())
  expect band.damage(Exposure { apply_at: 0, rinse_at: 18 }) == 12
  expect band.damage(Exposure { apply_at: 90, rinse_at: 108 }) == 6
}

// Steps everything at once, by the explicit method on rings of equal thickness, and returns the
// shares of the dark and the warm pigment that are left, and the damage that's added.
fn slow_model(
  soak_minutes: F64,
  rates: Rates,
  from: F64,
  until: F64,
  half_life: F64 = 90.0,
) -> (F64, F64, F64) {
  rings = 20
  steps = ((until - from) * 100.0).round().to_int() else panic("the time is finite")
  weakening = F64(0.5).pow(0.01 / half_life)
  flow = 0.06306 / soak_minutes * 0.01 * 400.0
  var bowl = F64(0.5).pow(from / half_life), damage = 0.0
  var inside = List.filled(rings, 0.0)
  var dark = List.filled(rings, 1.0)
  var warm = List.filled(rings, 1.0)
  for _ in 0..steps {
    before = copy inside
    for i in 0..rings {
      outer = if i + 1 < rings { before[i + 1] - before[i] } else { 2.0 * (bowl - before[i]) }
      inner = if i > 0 { before[i - 1] - before[i] } else { 0.0 }
      inside[i] += flow * (F64(i + 1) * outer + F64(i) * inner) / (F64(i) + 0.5)
      inside[i] *= weakening
      dark[i] *= 1.0 - rates.dark * inside[i] * 0.01
      warm[i] *= 1.0 - rates.warm * inside[i] * 0.01
      damage += rates.damage * inside[i] * 0.01 * F64(2 * i + 1) / 400.0
    }

    bowl *= weakening
  }

  var dark_left = 0.0, warm_left = 0.0
  for i in 0..rings {
    dark_left += dark[i] * F64(2 * i + 1) / 400.0
    warm_left += warm[i] * F64(2 * i + 1) / 400.0
  }

  (dark_left, warm_left, damage)
}

fn faster(rates: Rates, speed: F64) -> Rates {
  Rates { dark: rates.dark * speed, warm: rates.warm * speed, damage: rates.damage * speed }
}

test "a forecast matches a slow model that steps the bowl, the soaking and the pigments together" {
  (celsius, speed) = each((Tenths.units(220), 1.0), (Tenths.units(320), 2.0))
  (microns, soak_minutes) = each((70, 4.0), (105, 9.0))
  (apply_at, rinse_at) = each((0, 12), (25, 60))
  given = job.Band { ..plain_band(), celsius, level: 3, warmth: 9, damage: 5, apply_minutes: 5 }
  section = job.Section { ..section_of("back", [given]), thickness_microns: microns }
  result = model_bands(job_of([section]))[0].forecast(Exposure { apply_at, rinse_at })

  rates = faster(fit_rates(virgin_strand(), 90.0), speed)
  (dark, warm, _) =
    slow_model(soak_minutes / speed, rates, F64(apply_at) + 2.5, F64(rinse_at) + 1.0)
  (_, _, damage) = slow_model(soak_minutes / speed, rates, F64(apply_at), F64(rinse_at) + 2.0)
  expect float(result.level).is_near(10.0 - 7.0 * dark, 0.07)
  expect float(result.warmth).is_near(9.0 * warm, 0.07)
  expect float(result.damage).is_near(5.05 + damage, 0.1)
}

test "a single hair matches the slow model, from its coating until halfway through the rinse" {
  (coated_at, rinse_at) = each((0, 12), (10, 12), (12, 12), (25, 60))
  band = modeled(job.Band { ..plain_band(), celsius: 32, level: 3, apply_minutes: 10 })
  rates = faster(fit_rates(virgin_strand(), 90.0), 2.0)
  (dark, _, _) = slow_model(2.0, rates, F64(coated_at), F64(rinse_at) + 1.0)
  expect float(band.level_of_hair(coated_at, rinse_at)).is_near(10.0 - 7.0 * dark, 0.07)
}

test "a strand's fitted rates give its readings in the slow model too" {
  strand = each(virgin_strand(), dyed_strand(), porous_strand())
  half_life = each(25.0, 90.0)
  rates = fit_rates(strand, half_life)
  (dark, warm, damage) =
    slow_model(float(strand.soak_minutes), rates, 0.0, F64(strand.minutes), half_life)
  level = 10.0 - (10.0 - float(strand.level_before)) * dark
  expect level.is_near(float(strand.level_after), 0.02)
  expect (float(strand.warmth_before) * warm).is_near(float(strand.warmth_after), 0.02)
  expect damage.is_near(float(strand.damage_added), 0.1)
}

test "each band of a mixed head follows its own strand, section and temperature" {
  // These were worked out by hand from the strands, as in 9.5 minutes × (75 / 100)² / 0.5.
  (at, speed, soak_minutes) =
    each((0, 2.0, 4.5), (1, 1.0, 6.615), (2, 0.5, 10.6875), (3, 2.0, 1.6875))
  half_life = each(25, 240)
  given = job.Band { ..plain_band(), level: 3, warmth: 9, damage: 5, apply_minutes: 5 }
  var request = job_of([
    section_of("back", [
      job.Band { ..given, name: "roots", celsius: 32 },
      job.Band { ..given, history: "porous", celsius: 18 },
    ]),
    section_of("front", [
      job.Band { ..given, name: "roots", history: "dyed", celsius: 20 },
      job.Band { ..given, history: "porous", celsius: 28 },
    ]),
  ])
  request.sections[0].thickness_microns = 105
  request.sections[1].thickness_microns = 75
  request.bowl_half_life_minutes = half_life
  result = model_bands(request)[at].forecast(Exposure { apply_at: 10, rinse_at: 35 })

  strand = [virgin_strand(), porous_strand(), dyed_strand(), porous_strand()][at]
  rates = faster(fit_rates(strand, F64(half_life)), speed)
  (dark, warm, _) = slow_model(soak_minutes, rates, 12.5, 36.0, F64(half_life))
  (_, _, damage) = slow_model(soak_minutes, rates, 10.0, 37.0, F64(half_life))
  expect float(result.level).is_near(10.0 - 7.0 * dark, 0.07)
  expect float(result.warmth).is_near(9.0 * warm, 0.07)
  expect float(result.damage).is_near(5.05 + damage, 0.1)
}

test "any strand can be fitted, and an earlier start never leaves less lift or damage" (
  strand: TestStrand,
  celsius: job.Celsius,
  half_life: Minutes,
) {
  var request = job_with([job.Band { ..plain_band(), celsius }])
  request.test_strands["virgin"] = strand
  request.bowl_half_life_minutes = half_life
  band = model_bands(request)[0]
  var later = band.forecast(none)
  for apply_at in reverse 0..=28 {
    earlier = band.forecast(Exposure { apply_at, rinse_at: 30 })
    expect later.level <= earlier.level <= 10
    expect 0 <= earlier.warmth <= later.warmth
    expect later.damage <= earlier.damage
    later = earlier
  }
}

// The band is dark, so that it has the most to gain, and its hair may be very slow to soak.
test "after half a day no band gains more than a tenth of a level in a minute" (
  strand: TestStrand,
  celsius: job.Celsius,
  microns: job.Microns,
) {
  var request = job_with([job.Band { ..plain_band(), level: 1, celsius }])
  request.test_strands["virgin"] = strand
  request.sections[0].thickness_microns = microns
  request.bowl_half_life_minutes = 1440
  request.limits.contact_minutes = 1440
  band = model_bands(request)[0]
  for rinse_at in minutes_until_slow..1438 {
    expect band.level(Exposure { apply_at: 0, rinse_at: rinse_at + 1 })
      <= band.level(Exposure { apply_at: 0, rinse_at }) + 0.1
  }
}

import ./samples { DrawnJob, job_with, plain_band }

test "only the bands that are darker than the tolerance allows are lightened" {
  level = job.Tenths.units(each(40, 60, 95))
  offsets: List<job.Tenths> = [-0.3, -0.2, 0, 0.3]
  var request = job_with(offsets.map(offset => job.Band { ..plain_band(), level: level + offset }))
  request.target = job.Target { level, tolerance: 0.2 }
  expect bands_to_lighten(request, forecast.model_bands(request), 0) == [0]
}

type RinseTime = Int where 5 <= it <= 90

test "bisection finds the same start as trying each one" (drawn: DrawnJob, rinse_at: RinseTime) {
  request = drawn.request()
  for band in forecast.model_bands(request) {
    var earliest: Int? = none
    for apply_at in reverse 0..=rinse_at - band.given.apply_minutes {
      exposure = Exposure { apply_at, rinse_at }
      if band.contact_minutes(exposure) <= request.limits.contact_minutes
          and band.damage(exposure) <= request.limits.damage
          and band.level(exposure) <= request.target.level {
        earliest = apply_at
      }
    }

    start = ideal_start(request, band, rinse_at)
    if earliest is some(expected) {
      expect start == expected
    } else {
      expect start + band.given.apply_minutes > rinse_at
    }
  }
}

test "bisection finds the same time in a fresh bowl as trying each one" (drawn: DrawnJob) {
  request = drawn.request()
  for band in forecast.model_bands(request) {
    var longest = band.given.apply_minutes - 1
    for rinse_at in band.given.apply_minutes..=request.limits.contact_minutes - band.rinse_minutes {
      result = band.forecast(Exposure { apply_at: 0, rinse_at })
      if result.damage <= request.limits.damage and result.level <= request.target.level {
        longest = rinse_at
      }
    }

    expect ideal_fresh_minutes(request, band) == longest
  }
}

test "a quick look finds the one rinse that gives a band its set time of hours" {
  minutes = each(200..210)
  band = job.Band { ..plain_band(), celsius: 0, leave_on_minutes: minutes }
  var request = job_with([band])
  request.limits.contact_minutes = 1440
  var steps = List<Step>()
  add_section(request, forecast.model_bands(request), 0, [0], :quick, 1, edit steps)
  expect steps.map(step => (step.start, step.end)) == [(0, 2), (minutes - 2, minutes)]
}

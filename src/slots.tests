import ./samples { DrawnJob }

type RinseTime = Int where 5 <= it <= 90

test "bisection finds the same start as trying each one" (drawn: DrawnJob, rinse_at: RinseTime) {
  request = drawn.request()
  for band in forecast.model_bands(request) {
    var earliest: Int? = none
    for apply_at in reverse 0..=rinse_at - band.given.apply_minutes {
      exposure = Exposure { apply_at, rinse_at }
      if band.contact_minutes(exposure) <= request.limits.contact_minutes
          and band.damage(exposure) <= request.limits.damage
          and band.level(exposure) <= request.target.level {
        earliest = apply_at
      }
    }

    start = ideal_start(request, band, rinse_at)
    if earliest is some(expected) {
      expect start == expected
    } else {
      expect start + band.given.apply_minutes > rinse_at
    }
  }
}

test "bisection finds the same time in a fresh bowl as trying each one" (drawn: DrawnJob) {
  request = drawn.request()
  for band in forecast.model_bands(request) {
    var longest = band.given.apply_minutes - 1
    for rinse_at in band.given.apply_minutes..=request.limits.contact_minutes - band.rinse_minutes {
      result = band.forecast(Exposure { apply_at: 0, rinse_at })
      if result.damage <= request.limits.damage and result.level <= request.target.level {
        longest = rinse_at
      }
    }

    expect ideal_fresh_minutes(request, band) == longest
  }
}

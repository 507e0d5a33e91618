import ./forecast
import ./samples { job_with, plain_band }

test "a closer shade is better, and too dark is better than too light" {
  best_first: List<Tenths> = [8, 7.9, 8.2, 7.7, 7.6, 8.4, 7, 9]
  costs = best_first.map(level => of_level(level, Target { level: 8, tolerance: 0.3 }))
  expect costs.is_sorted() and Set.of(costs).size == costs.size
}

test "a shade's cost depends on how far it is from the target, wherever that is" (
  level: job.Level,
  target: Target,
) {
  expect of_level(level, target)
    == of_level(level - target.level + 5, Target { ..target, level: 5 })
}

test "a miss has a price, which grows twice as fast for too light as for too dark" {
  target = Target { level: 5, tolerance: Tenths.units(each(0, 3, 10)) }
  anything_goes = Target { ..target, tolerance: 9 }
  beyond = Tenths.units(each(1, 5, 20))
  prices = [target.darkest() - beyond, target.lightest() + beyond].map(
    level => of_level(level, target) - of_level(level, anything_goes)
  )
  expect prices[1] - per_miss == 2 * (prices[0] - per_miss) > 0
}

test "one band that just misses is worse than two at the edge of the tolerance" {
  target = Target { level: 6, tolerance: 1.5 }
  expect of_level(4.4, target) + of_level(6, target) > 2 * of_level(4.5, target)
}

fn cost_for(request: Job, exposure: Exposure) -> Int? {
  of_exposure(request, forecast.model_bands(request)[0], exposure)
}

test "an exposure may just reach either limit" {
  // This is the test strand's own 20 minutes, which added 12.
  exposure = Exposure { apply_at: 0, rinse_at: 18 }
  var request = job_with([plain_band()])
  request.limits = job.Limits { contact_minutes: 20, damage: 12 }
  expect cost_for(request, exposure) is not none
  request.limits = each(
    job.Limits { contact_minutes: 19, damage: 12 },
    job.Limits { contact_minutes: 20, damage: 11.9 },
  )
  expect cost_for(request, exposure) is none
}

test "of two ways to the same shade, the gentler is better" {
  exposure = Exposure { apply_at: 0, rinse_at: 18 }
  var request = job_with([plain_band()])
  harsh = cost_for(request, exposure)
  request.test_strands["virgin"] = job.TestStrand { ..samples.virgin_strand(), damage_added: 6 }
  expect cost_for(request, exposure) is some(gentle) and harsh is some(other) and gentle < other
}

test "lightener that would change nothing isn't worth applying" {
  var request = job_with([plain_band()])
  request.test_strands["virgin"] = job.TestStrand {
    ..samples.virgin_strand(),
    level_after: 5,
    damage_added: 0,
  }

  expect cost_for(request, Exposure { apply_at: 0, rinse_at: 18 }) is none
}

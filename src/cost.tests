import ./forecast
import ./samples {
  apply, job_of, job_with, mix, plain_band, rinse, section_of, strand_time, with_bowls,
}

fn price(level: Tenths, target: Target) -> Int {
  of_level(level, target) else panic("{level} is ruled out")
}

test "a closer shade is better, and one that's too light is ruled out" {
  target = Target { level: 8, tolerance: 0.3 }
  best_first: List<Tenths> = [8, 7.9, 8.2, 7.7, 7.6, 7]
  costs = best_first.map(level => price(level, target))
  expect costs.is_sorted() and Set.of(costs).size == costs.size
  expect of_level(8.3, target) == price(7.7, target)
  expect of_level(8.4, target) is none and of_level(9, target) is none
}

test "a shade's cost depends on how far it is from the target, wherever that is" (
  level: job.Level,
  target: Target,
) {
  expect of_level(level, target)
    == of_level(level - target.level + 5, Target { ..target, level: 5 })
}

test "a miss has a price, which grows with each tenth that it's too dark" {
  target = Target { level: 5, tolerance: Tenths.units(each(0, 3, 10)) }
  anything_goes = Target { ..target, tolerance: 9 }
  beyond = each(1, 5, 20)
  level = target.darkest() - Tenths.units(beyond)
  extra = price(level, target) - price(level, anything_goes)
  expect extra - per_miss == beyond * per_tenth_too_dark > 0
}

test "one band that just misses is worse than two at the edge of the tolerance" {
  target = Target { level: 6, tolerance: 1.5 }
  expect price(4.4, target) + price(6, target) > 2 * price(4.5, target)
}

fn cost_for(request: Job, exposure: Exposure) -> Int? {
  of_exposure(request, forecast.model_bands(request)[0], exposure)
}

test "an exposure may just reach either limit" {
  exposure = Exposure { apply_at: 0, rinse_at: strand_time.rinse_at }
  var request = job_with([plain_band()])
  request.limits = strand_time.limits()
  expect cost_for(request, exposure) is not none
  request.limits = each(
    job.Limits { ..strand_time.limits(), contact_minutes: strand_time.contact_minutes - 1 },
    job.Limits { ..strand_time.limits(), damage: strand_time.damage - 0.1 },
  )
  expect cost_for(request, exposure) is none
}

test "an application may end just as its bowl's time does" {
  request = samples.with_bowls(job_with([plain_band()]), most: 1, use_within_minutes: 10)
  expect cost_for(request, Exposure { apply_at: 8, rinse_at: 30 }) is not none
  expect cost_for(request, Exposure { apply_at: 9, rinse_at: 30 }) is none
}

test "a set time rules out any other, whenever the band is applied" {
  request = job_with([job.Band { ..plain_band(), leave_on_minutes: 20 }])
  (apply_at, minutes) = (each(0, 7), each(17, 18, 19))
  exposure = Exposure { apply_at, rinse_at: apply_at + minutes }
  expect cost_for(request, exposure)
    == if minutes == 18 { cost_for(job_with([plain_band()]), exposure) } else { none }
}

test "of two ways to the same shade, the gentler is better" {
  exposure = Exposure { apply_at: 0, rinse_at: 18 }
  var request = job_with([plain_band()])
  harsh = cost_for(request, exposure)
  request.test_strands["virgin"] = job.TestStrand { ..samples.virgin_strand(), damage_added: 6 }
  expect cost_for(request, exposure) is some(gentle) and harsh is some(other) and gentle < other
}

test "lightener is worth applying for a quarter of the way, or for less if that's a hit" {
  // Ten minutes take it from 5.0 to 5.9.
  exposure = Exposure { apply_at: 0, rinse_at: 8 }
  var request = job_with([plain_band()])
  request.target = each(Target { level: 8.6, tolerance: 0 }, Target { level: 9, tolerance: 3.1 })
  expect cost_for(request, exposure) is not none
  request.target.level += 0.1
  expect cost_for(request, exposure) is none
}

test "lightener that would change nothing isn't worth applying" {
  var request = job_with([plain_band()])
  request.test_strands["virgin"] = job.TestStrand {
    ..samples.virgin_strand(),
    level_after: 5,
    damage_added: 0,
  }

  expect cost_for(request, Exposure { apply_at: 0, rinse_at: 18 }) is none
}

test "a second bowl weighs as much as finishing 30 minutes later" {
  head = job_of([section_of("back", [plain_band()]), section_of("front", [plain_band()])])
  request = with_bowls(head, most: 2, use_within_minutes: 10)
  bands = forecast.model_bands(request)
  back: List<Step> = [apply(0, 0), rinse(0, 20)]
  front: List<Step> = [mix(2, 22), apply(1, 24), rinse(1, 44)]
  expect of_timetable(request, bands, back) is some(alone)
    and of_timetable(request, bands, back + front) == 2 * alone + (2 + 30) * per_minute
}

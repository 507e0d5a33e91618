import random
import sim
import tasks
import ./cost
import ./sample_sheets { planned, searched, with_steps }
import ./samples { DrawnJob, apply, job_with, mix, plain_band, rinse }

test "a band at the edge of the tolerance is on target, and one just past it is named" {
  levels: List<job.Level> = [7.6, 7.7, 8.3, 8.4]
  sheet = with_steps(job_with(levels.map(level => job.Band { ..plain_band(), level })), [])
  expect sheet.misses
    == [Miss { band: 0, cause: :no_time_found }, Miss { band: 3, cause: :already_lighter }]
}

test "each band that's held back is named with its limit" {
  sheet = planned(job_with([
    job.Band { ..plain_band(), level: 1, celsius: 15 },
    plain_band(),
    job.Band { ..plain_band(), damage: 40 },
    job.Band { ..plain_band(), damage: 80 },
  ]))
  expect sheet.misses == [
    Miss { band: 0, cause: :held_back(:contact_limit) },
    Miss { band: 2, cause: :held_back(:damage_limit) },
    Miss { band: 3, cause: :held_back(:damage_limit) },
  ]
  expect sheet.rows[3] == Row {
    coat: none,
    forecast: Forecast { level: 5, warmth: 7, damage: 80 },
    warnings: [:already_over_damage_limit],
  }
}

test "there's no sheet for steps that leave lightener on the hair" {
  request = job_with([plain_band()])
  sim.allow_panics(1)
  expect tasks.isolated(() => with_steps(request, [apply(0, 0)]).rows.size) fails tasks.StopReport {
    ..,
  }
}

test "a band from a later bowl is predicted, and warned of, just as if that were the first" {
  roots = job.Band { ..plain_band(), celsius: 32, apply_minutes: 10 }
  var request = samples.with_bowls(job_with([plain_band(), roots]), most: 2, use_within_minutes: 10)
  request.bowl_half_life_minutes = 20
  alone = with_steps(request, [apply(1, 0, minutes: 10), rinse(0, 14)]).rows[1]
  steps = [apply(0, 0), mix(2, 8), apply(1, 10, minutes: 10), rinse(0, 24)]
  later = with_steps(request, steps).rows[1]
  expect alone.warnings is [:uneven(_)]
  second_bowl = timetable.Bowl { number: 2, ready_at: 10 }
  expect later == Row { ..alone, coat: alone.coat.map(coat => Coat { ..coat, bowl: second_bowl }) }
}

// The seeds are fixed to keep this quick. The targets are hard, so that some bands miss.
test "a sheet has no more misses than the same job gets with one bowl" {
  set_time_limit(120s)
  var rng = random.new(each(0..20))
  var head = job_with(List.filled_by(3, _ => job.Band {
    ..plain_band(),
    celsius: Tenths.units(rng.between(220, 340)),
    level: Tenths.units(rng.between(40, 55)),
    apply_minutes: rng.between(3, 10),
  }))

  head.target = Target { level: Tenths.units(rng.between(80, 90)), tolerance: 0.2 }
  head.limits.contact_minutes = 35
  minutes = rng.between(8, 15)
  single = planned(samples.with_bowls(head, most: 1, use_within_minutes: minutes))
  several = planned(samples.with_bowls(head, most: 2, use_within_minutes: minutes))
  expect several.misses.size <= single.misses.size

  // The planner's own count is the sheet's.
  expect cost.count_misses(several.request, several.bands, several.steps) == several.misses.size
}

test "any target and any test strand get a sheet" (
  drawn: DrawnJob,
  target: Target,
  strand: job.TestStrand,
) {
  var request = drawn.request()
  request.target = target
  request.test_strands["virgin"] = strand
  expect searched(request).rows.size == request.sections.sum(section => section.bands.size)
}

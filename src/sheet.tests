import sim
import tasks
import ./planner
import ./samples { DrawnJob, job_with, plain_band }

fn planned(request: Job) -> Sheet {
  bands = forecast.model_bands(request)
  Sheet(request, bands, planner.plan(request, bands))
}

fn with_steps(request: Job, steps: List<Step>) -> Sheet {
  Sheet(request, forecast.model_bands(request), steps)
}

test "a band at the edge of the tolerance is on target, and one just past it is named" {
  levels: List<job.Level> = [7.6, 7.7, 8.3, 8.4]
  sheet = with_steps(job_with(levels.map(level => job.Band { ..plain_band(), level })), [])
  expect sheet.misses
    == [Miss { band: 0, cause: :no_time_found }, Miss { band: 3, cause: :already_lighter }]
}

test "each band that's held back is named with its limit" {
  sheet = planned(job_with([
    job.Band { ..plain_band(), level: 1, celsius: 15 },
    plain_band(),
    job.Band { ..plain_band(), damage: 40 },
    job.Band { ..plain_band(), damage: 80 },
  ]))
  expect sheet.misses == [
    Miss { band: 0, cause: :contact_limit },
    Miss { band: 2, cause: :damage_limit },
    Miss { band: 3, cause: :damage_limit },
  ]
  expect sheet.rows[3]
    == Row { exposure: none, forecast: Forecast { level: 5, warmth: 7, damage: 80 } }
}

test "a band that overshoots before it can be rinsed is named" {
  request = job_with([job.Band { ..plain_band(), level: 7.6, celsius: 45, apply_minutes: 10 }])
  expect planned(request).misses == [Miss { band: 0, cause: :lifts_too_fast }]
}

test "there's no sheet for steps that leave lightener on the hair" {
  request = job_with([plain_band()])
  steps: List<Step> = [Step { start: 0, end: 2, work: :apply(0) }]
  sim.allow_panics(1)
  expect tasks.isolated(() => with_steps(request, steps).rows.size) fails tasks.StopReport { .. }
}

test "a band on its own never misses for want of a time" (drawn: DrawnJob) {
  var request = drawn.request()
  request.sections.truncate(1)
  request.sections[0].bands.truncate(1)
  expect planned(request).misses.all(miss => miss.cause != :no_time_found)
}

test "any target and any test strand get a sheet" (
  drawn: DrawnJob,
  target: Target,
  strand: job.TestStrand,
) {
  var request = drawn.request()
  request.target = target
  request.test_strands["virgin"] = strand
  bands = forecast.model_bands(request)
  sheet = Sheet(request, bands, planner.search(request, bands, rounds: 300))
  expect sheet.rows.size == request.sections.sum(section => section.bands.size)
}

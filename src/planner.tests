import ./samples { DrawnJob, job_of, job_with, plain_band, section_of }

fn steps_for(request: Job) -> List<Step> { plan(request, forecast.model_bands(request)) }

fn forecasts_for(request: Job) -> List<forecast.Forecast> {
  bands = forecast.model_bands(request)
  steps = plan(request, bands)
  List.filled_by(
    bands.size,
    at => bands[at].forecast(timetable.exposure_of(steps, at, bands[at].section)),
  )
}

test "warm roots are applied after the lengths, and both reach the target" {
  request = job_with([job.Band { ..plain_band(), name: "roots", celsius: 32 }, plain_band()])
  expect steps_for(request).map(step => step.work) == [:apply(1), :apply(0), :rinse(0)]
  expect forecasts_for(request).all(result => 7.9 <= result.level <= 8.1)
}

test "a second section is applied while the first one develops" {
  request = job_of([section_of("back", [plain_band()]), section_of("front", [plain_band()])])
  expect steps_for(request).map(step => step.work is :apply(_)) == [true, true, false, false]
  expect forecasts_for(request).all(result => 7.9 <= result.level <= 8.1)
}

test "the contact limit leaves a band darker than requested" {
  var request = job_with([plain_band()])
  request.limits.contact_minutes = 15
  expect steps_for(request).map(step => (step.start, step.end)) == [(0, 2), (13, 15)]
  expect forecasts_for(request)[0].level < 7.7
}

test "the damage limit leaves a band darker than requested, but not its neighbor" {
  results = forecasts_for(job_with([job.Band { ..plain_band(), damage: 40 }, plain_band()]))
  expect 49 <= results[0].damage <= 50 and 5 < results[0].level < 7.7
  expect 7.9 <= results[1].level <= 8.1
}

test "a band gets no lightener if it's light enough, too damaged or too slow to apply" {
  band = each(
    job.Band { ..plain_band(), level: 7.7 },
    job.Band { ..plain_band(), level: 9 },
    job.Band { ..plain_band(), damage: 50 },
    job.Band { ..plain_band(), damage: 80 },
    job.Band { ..plain_band(), apply_minutes: 49 },
  )
  expect steps_for(job_with([band])).is_empty()
}

test "every plan keeps the rules, and rinses only what was applied" (drawn: DrawnJob) {
  request = drawn.request()
  bands = forecast.model_bands(request)
  steps = plan(request, bands)
  expect timetable.is_safe(request, bands, steps)
  for step in steps {
    :rinse(section) = step.work else continue
    expect steps.any(other => other.work is :apply(band) and bands[band].section == section)
  }
}

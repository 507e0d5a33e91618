import ./samples { job_with, plain_band }

test "only the bands that are darker than the tolerance allows are lightened" {
  level = job.Tenths.units(each(40, 60, 95))
  offsets: List<job.Tenths> = [-0.3, -0.2, 0, 0.3]
  var request = job_with(offsets.map(offset => job.Band { ..plain_band(), level: level + offset }))
  request.target = job.Target { level, tolerance: 0.2 }
  expect bands_to_lighten(request, forecast.model_bands(request), 0) == [0]
}

test "a quick look finds the one rinse that gives a band its set time of hours" {
  minutes = each(200..210)
  band = job.Band { ..plain_band(), celsius: 0, leave_on_minutes: minutes }
  var request = job_with([band])
  request.limits.contact_minutes = 1440
  var steps = List<Step>()
  add_section(request, forecast.model_bands(request), 0, [0], :quick, 1, edit steps)
  expect steps.map(step => (step.start, step.end)) == [(0, 2), (minutes - 2, minutes)]
}

import ./samples { apply, job_of, mix, plain_band, rinse, section_of, strand_time }

const tolerance: job.Tolerance = 0.3

// The job has two sections with one band each, and a contact limit of 50 minutes. No band can
// pass the default target.
fn accepts(
  steps: [Step],
  damage_limit: job.Damage = 50,
  target: job.Level = 10,
  bowls: job.Bowls? = none,
) -> Bool {
  var request = job_of([section_of("back", [plain_band()]), section_of("front", [plain_band()])])
  request.limits.damage = damage_limit
  request.bowls = bowls
  request.target = job.Target { level: target, tolerance }
  is_safe(request, forecast.model_bands(request), steps)
}

test "one step may start just as another ends, but no sooner" {
  expect accepts([])
  expect accepts([apply(0, 0), apply(1, 2), rinse(0, 20), rinse(1, 22)])
  expect not accepts([apply(0, 0), apply(1, 1), rinse(0, 20), rinse(1, 22)])
  expect not accepts([apply(0, 0), apply(1, 2), rinse(0, 20), rinse(1, 20)])
  expect not accepts([apply(0, 0), rinse(0, 20), apply(1, 21), rinse(1, 40)])
}

test "steps are in order, after the mixing, and take their full time" {
  expect not accepts([rinse(0, 20), apply(0, 0)])
  expect not accepts([apply(0, -1), rinse(0, 20)])
  expect not accepts([apply(0, 0, minutes: 1), rinse(0, 20)])
  expect not accepts([apply(0, 0), rinse(0, 20, minutes: 1)])
}

test "a band is applied once, and its own section is rinsed afterward" {
  expect not accepts([apply(0, 0)])
  expect not accepts([apply(0, 0), rinse(1, 20)])
  expect not accepts([rinse(0, 0), apply(0, 2)])
  expect not accepts([apply(0, 0), apply(0, 2), rinse(0, 20)])
  expect not accepts([apply(2, 0), rinse(2, 20)])
}

test "contact counts until the rinse ends, and may just reach the limit" {
  expect accepts([apply(0, 5), rinse(0, 53)])
  expect not accepts([apply(0, 5), rinse(0, 54)])
}

test "damage may just reach the limit" {
  steps = [apply(0, 0), rinse(0, strand_time.rinse_at)]
  expect accepts(steps, damage_limit: strand_time.damage)
  expect not accepts(steps, damage_limit: strand_time.damage - 0.1)
}

test "a band may just reach the top of the tolerance" {
  steps = [apply(0, 0), rinse(0, strand_time.rinse_at)]
  expect accepts(steps, target: strand_time.level - tolerance)
  expect not accepts(steps, target: strand_time.level - tolerance - 0.1)
}

test "a band with a set time gets just that, or no lightener" {
  request = samples.job_with([job.Band { ..plain_band(), leave_on_minutes: 17 }, plain_band()])
  bands = forecast.model_bands(request)
  rinse_at = each(16, 17, 18)
  expect is_safe(request, bands, [apply(1, 0), apply(0, 2), rinse(0, rinse_at)]) == (rinse_at == 17)
  expect is_safe(request, bands, [apply(1, 0), rinse(0, rinse_at)])
}

test "a band that would still miss has to go a quarter of the way, unless its time is set" {
  // Ten minutes take it from 5.0 to 5.9.
  steps = [apply(0, 0), rinse(0, 8)]
  expect accepts(steps, target: 8.6)
  expect not accepts(steps, target: 8.7)

  var request = samples.job_with([job.Band { ..plain_band(), leave_on_minutes: 10 }])
  request.target.level = 10
  expect is_safe(request, forecast.model_bands(request), steps)
}

const two_bowls = job.Bowls { most: 2, mix_minutes: 3, use_within_minutes: 10 }

test "an application may end just as its bowl's time does, and the rinse may come later" {
  expect accepts([apply(0, 0), apply(1, 8), rinse(0, 20), rinse(1, 22)], bowls: two_bowls)
  expect not accepts([apply(0, 0), apply(1, 9), rinse(0, 20), rinse(1, 22)], bowls: two_bowls)
}

// The first band is applied at minute 0, and both are rinsed from minute 40.
fn around(middle: [Step]) -> List<Step> { [apply(0, 0)] + middle + [rinse(0, 40), rinse(1, 42)] }

test "mixing is a step that takes its full time, and only a job with bowls to spare has one" {
  steps = around([mix(2, 20, minutes: 3), apply(1, 23)])
  expect accepts(steps, bowls: two_bowls)
  expect not accepts(steps)
  expect not accepts(steps, bowls: job.Bowls { ..two_bowls, most: 1 })
  expect not accepts(steps, bowls: job.Bowls { ..two_bowls, mix_minutes: each(2, 4) })
  expect accepts(around([mix(2, 2, minutes: 3), apply(1, 5)]), bowls: two_bowls)
  expect not accepts(around([mix(2, 1, minutes: 3), apply(1, 4)]), bowls: two_bowls)
}

test "bowls are numbered in order, and none stands or goes unused" {
  bowls = job.Bowls { ..two_bowls, most: 5 }
  expect not accepts(around([mix(each(1, 3), 20, minutes: 3), apply(1, 23)]), bowls: bowls)
  expect not accepts(around([mix(2, 20, minutes: 3), apply(1, 24)]), bowls: bowls)
  expect not accepts(
    around([mix(2, 17, minutes: 3), mix(3, 20, minutes: 3), apply(1, 23)]),
    bowls: bowls,
  )
  expect not accepts(around([apply(1, 2), mix(2, 37, minutes: 3)]), bowls: bowls)
  expect not accepts([apply(0, 0), rinse(0, 20), mix(2, 22, minutes: 3)], bowls: bowls)
  expect not accepts([mix(2, 0, minutes: 3), apply(0, 3), rinse(0, 20)], bowls: bowls)
}

test "a later bowl's time counts from the end of its own mixing" {
  request = job_of([section_of("back", [plain_band(), plain_band(), plain_band()])])
  (start, is_in_time) = each((21, true), (22, false))
  steps = [apply(0, 0), mix(2, 10, minutes: 3), apply(1, 13), apply(2, start), rinse(0, 30)]
  expect is_safe(Job { ..request, bowls: two_bowls }, forecast.model_bands(request), steps)
    == is_in_time
}

test "the limits are judged for the fresh bowl that a band is applied from" {
  steps = [
    apply(0, 0),
    rinse(0, 10),
    mix(2, 87, minutes: 3),
    apply(1, 90),
    rinse(1, 90 + strand_time.rinse_at),
  ]
  expect accepts(
    steps,
    damage_limit: strand_time.damage,
    target: strand_time.level - tolerance,
    bowls: two_bowls,
  )
  expect not accepts(steps, damage_limit: strand_time.damage - 0.1, bowls: two_bowls)
  expect not accepts(steps, target: strand_time.level - tolerance - 0.1, bowls: two_bowls)
}

test "a band keeps the bowl that it was applied from, whatever is mixed before its rinse" {
  steps = [
    apply(0, 0),
    mix(2, 2, minutes: 3),
    apply(1, 5),
    apply(2, 9),
    mix(3, 11, minutes: 3),
    apply(3, 14),
    rinse(0, 30),
  ]
  expect [0, 1, 2, 3, 4].map(band => coat_of(steps, band, 0)?.bowl.number) == [1, 2, 2, 3, none]
  expect coat_of(steps, 0, 0)?.exposure == Exposure { apply_at: 0, rinse_at: 30 }
  expect coat_of(steps, 2, 0)?.exposure == Exposure { apply_at: 4, rinse_at: 25 }
  expect coat_of(steps, 3, 0)?.exposure == Exposure { apply_at: 0, rinse_at: 16 }
}

test "a band's exposure runs from its application to its section's rinse" {
  steps = [apply(3, 0), apply(0, 2), rinse(0, 20), rinse(1, 22)]
  expect coat_of(steps, 3, 1)?.exposure == Exposure { apply_at: 0, rinse_at: 22 }
  expect coat_of(steps, 1, 0) is none
}

import ./samples { job_of, plain_band, section_of }

fn apply(band: Size, start: Int) -> Step { Step { start, end: start + 2, work: :apply(band) } }

fn rinse(section: Size, start: Int) -> Step {
  Step { start, end: start + 2, work: :rinse(section) }
}

// The job has two sections with one band each, and a contact limit of 50 minutes. No band can
// pass the default target.
fn accepts(
  steps: [Step],
  damage_limit: job.Damage = 50,
  target: job.Level = 10,
  bowls: job.Bowls? = none,
) -> Bool {
  var request = job_of([section_of("back", [plain_band()]), section_of("front", [plain_band()])])
  request.limits.damage = damage_limit
  request.bowls = bowls
  request.target = job.Target { level: target, tolerance: 0.3 }
  is_safe(request, forecast.model_bands(request), steps)
}

test "one step may start just as another ends, but no sooner" {
  expect accepts([])
  expect accepts([apply(0, 0), apply(1, 2), rinse(0, 20), rinse(1, 22)])
  expect not accepts([apply(0, 0), apply(1, 1), rinse(0, 20), rinse(1, 22)])
  expect not accepts([apply(0, 0), apply(1, 2), rinse(0, 20), rinse(1, 20)])
  expect not accepts([apply(0, 0), rinse(0, 20), apply(1, 21), rinse(1, 40)])
}

test "steps are in order, after the mixing, and take their full time" {
  expect not accepts([rinse(0, 20), apply(0, 0)])
  expect not accepts([apply(0, -1), rinse(0, 20)])
  expect not accepts([Step { ..apply(0, 0), end: 1 }, rinse(0, 20)])
  expect not accepts([apply(0, 0), Step { ..rinse(0, 20), end: 21 }])
}

test "a band is applied once, and its own section is rinsed afterward" {
  expect not accepts([apply(0, 0)])
  expect not accepts([apply(0, 0), rinse(1, 20)])
  expect not accepts([rinse(0, 0), apply(0, 2)])
  expect not accepts([apply(0, 0), apply(0, 2), rinse(0, 20)])
  expect not accepts([apply(2, 0), rinse(2, 20)])
}

test "contact counts until the rinse ends, and may just reach the limit" {
  expect accepts([apply(0, 5), rinse(0, 53)])
  expect not accepts([apply(0, 5), rinse(0, 54)])
}

test "damage may just reach the limit" {
  // This is the test strand's own 20 minutes, which added 12.
  expect accepts([apply(0, 0), rinse(0, 18)], damage_limit: 12)
  expect not accepts([apply(0, 0), rinse(0, 18)], damage_limit: 11.9)
}

test "a band may just reach the top of the tolerance" {
  // The test strand's own 20 minutes take the average hair to 7.2.
  expect accepts([apply(0, 0), rinse(0, 18)], target: 6.9)
  expect not accepts([apply(0, 0), rinse(0, 18)], target: 6.8)
}

const two_bowls = job.Bowls { most: 2, mix_minutes: 3, use_within_minutes: 10 }

test "an application may end just as its bowl's time does, and the rinse may come later" {
  expect accepts([apply(0, 0), apply(1, 8), rinse(0, 20), rinse(1, 22)], bowls: two_bowls)
  expect not accepts([apply(0, 0), apply(1, 9), rinse(0, 20), rinse(1, 22)], bowls: two_bowls)
}

test "a band's exposure runs from its application to its section's rinse" {
  steps = [apply(3, 0), apply(0, 2), rinse(0, 20), rinse(1, 22)]
  expect exposure_of(steps, 3, 1) == Exposure { apply_at: 0, rinse_at: 22 }
  expect exposure_of(steps, 1, 0) is none
}

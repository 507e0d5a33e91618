import ./job { Tenths }
import ./sample_sheets { contacts_of, cost_of, lowest_cost_alone, misses_of, searched, with_steps }
import ./samples {
  DrawnBowls, DrawnJob, DrawnTimes, drawn_head, half_of, job_of, job_with, plain_band, section_of,
  with_bowls,
}
import ./sheet { Sheet }

test "a search keeps the rules, loses no ground, and has no needless wait or rinse" (
  drawn: DrawnJob,
) {
  expect_sound_search(drawn.request())
}

test "a search with bowls keeps the rules, loses no ground, and has no needless wait or rinse" (
  drawn: DrawnJob,
  bowls: DrawnBowls,
) {
  expect_sound_search(drawn.request_with(bowls))
}

test "a search with set times keeps the rules, loses no ground, and has no needless wait or rinse" (
  drawn: DrawnJob,
  times: DrawnTimes,
  bowls: DrawnBowls,
) {
  expect_sound_search(samples.with_times(drawn.request(), times))
  expect_sound_search(samples.with_times(drawn.request_with(bowls), times))
}

fn expect_sound_search(request: Job) {
  sheet = searched(request)
  bands = sheet.bands
  steps = sheet.steps
  expect cost_of(sheet) <= cost_of(searched(request, rounds: 0))
  expect timetable.is_safe(request, bands, steps)

  // There's only a wait while something develops.
  for at, step in steps {
    done = steps[..at]
    if step.start == (done.last()?.end else 0) { continue }
    expect done.any(
      earlier => earlier.work is :apply(band)
        and done.all(other => other.work != :rinse(bands[band].section))
    )
  }

  for step in steps {
    :rinse(section) = step.work else continue
    expect steps.any(other => other.work is :apply(band) and bands[band].section == section)
  }
}

test "the search fits in a crowded head that placing each section in turn can't" {
  var request = job.read(samples.example)
  request.limits.contact_minutes = 45
  back = copy request.sections[0]
  request.sections = List.filled_by(5, at => job.Section { ..back, name: "section {at}" })
  expect misses_of(searched(request, rounds: 0)) > 0
  expect misses_of(searched(request, rounds: 20_000)) == 0
}

test "a half gets the timetable that it would get as a job of its own" {
  var rng = random.new(1)
  request = drawn_head(edit rng).with_one_bowl()
  half = half_of(request, [1, 3])
  within_head =
    from_scratch(request, forecast.model_bands(request), [1, 3], Effort { rounds: 3000 })
  alone = searched(half, rounds: 3000).steps
  expect within_head.map(step => (step.start, step.end))
    == alone.map(step => (step.start, step.end))
}

test "each of many sections gets a bowl of its own, until there are none left" {
  most = each(1, 7, 20)
  head = job_of(List.filled_by(21, at => section_of("section {at}", [plain_band()])))
  sheet = searched(with_bowls(head, most, use_within_minutes: 2), rounds: 1000)
  expect timetable.is_safe(sheet.request, sheet.bands, sheet.steps)
  expect timetable.bowls_used(sheet.steps) == most and misses_of(sheet) == 21 - most
}

test "the timetable is only empty if no band could be helped on its own" {
  var rng = random.new(each(0..200))
  var request = job_with(List.filled_by(3, _ => job.Band {
    ..plain_band(),
    history: ["virgin", "dyed", "porous"][rng.below(3)],
    celsius: Tenths.units(rng.between(280, 400)),
    level: Tenths.units(rng.between(40, 55)),
    apply_minutes: rng.between(6, 12),
  }))

  request.target = job.Target { level: 6, tolerance: Tenths.units(rng.below(3)) }
  request.limits.contact_minutes = 25
  request.bowl_half_life_minutes = rng.between(10, 30)
  sheet = searched(request, rounds: 0)
  expect sheet.steps.is_empty() == sheet.bands.all(band => lowest_cost_alone(request, [band]) == 0)
}

// The sheet's job again, with every band set to the time that the sheet gives it.
fn with_times_of(sheet: Sheet) -> Job {
  contacts = contacts_of(sheet)
  var request = sheet.request, at = 0
  for edit section in request.sections {
    for edit band in section.bands {
      band.leave_on_minutes = contacts[at]
      at += 1
    }
  }

  request
}

// The seeds are fixed, because a search can be unlucky with a rare job.
test "a search fits in a head whose set times are known to fit" {
  var rng = random.new(each(0..12))
  var free = drawn_head(edit rng)
  free.bowls = none
  free.target.tolerance = 0.3
  free.limits.contact_minutes = 55
  known = searched(free, rounds: 10_000)
  request = with_times_of(known)
  expect misses_of(with_steps(request, known.steps)) == 0
  expect misses_of(searched(request, rounds: 20_000)) == 0
}

import ./job
import ./samples { apply, job_of, mix, plain_band, rinse, section_of }

// Each of two sections has a band with a set time, and then one without. Every step takes 2
// minutes.
fn bands_with(back: job.Minutes, front: job.Minutes) -> List<ModeledBand> {
  forecast.model_bands(job_of([back, front].map(minutes => section_of("{minutes}", [
    job.Band { ..plain_band(), leave_on_minutes: minutes },
    plain_band(),
  ]))))
}

// The two sections are interleaved, with the back's other band in between.
fn steps_at(starts: [Int]) -> List<Step> {
  [
    apply(0, starts[0]),
    apply(2, starts[1]),
    apply(1, starts[2]),
    rinse(0, starts[3]),
    rinse(1, starts[4]),
  ]
}

fn restored(bands: [ModeledBand], direction: Direction, starts: [Int]) -> List<Int> {
  var steps = steps_at(starts)
  restore(bands, direction, edit steps)
  expect steps == steps_at(steps.map(step => step.start))
  for at in 1..steps.size { expect steps[at - 1].end <= steps[at].start }
  steps.map(step => step.start)
}

test "steps that give each band its time stay where they are" {
  expect restored(bands_with(20, 25), each(Direction.all), [0, 2, 9, 18, 25]) == [0, 2, 9, 18, 25]
}

test "a rinse that's too late draws its application after it, or goes back" {
  bands = bands_with(20, 25)
  expect restored(bands, :later, [0, 2, 9, 21, 25]) == [3, 5, 9, 21, 28]
  expect restored(bands, :earlier, [0, 2, 9, 21, 25]) == [0, 2, 9, 18, 25]
}

test "a rinse that's too early draws its application before it, or goes back" {
  bands = bands_with(20, 25)
  expect restored(bands, :earlier, [0, 2, 9, 18, 22]) == [-3, -1, 9, 15, 22]
  expect restored(bands, :later, [0, 2, 9, 18, 22]) == [0, 2, 9, 18, 25]
}

type Wait = Int where 0 <= it <= 20

test "two set times are both restored just if the order of the steps has room for them" (
  waits: [Wait; 5],
  back: samples.Contact,
  front: samples.Contact,
  direction: Direction,
) {
  before = List.filled_by(5, at => waits[..=at].sum() + 2 * at)
  after = restored(bands_with(back, front), direction, before)

  // Each section has two other steps to fit between its application and its rinse.
  expect (after[3] + 2 - after[0] == back and after[4] + 2 - after[1] == front)
    == (back >= 8 and front >= 8)
}

test "after a set time is restored, a bowl is still ready just as its first application starts" {
  var steps: List<Step> = [apply(1, 0), mix(2, 2), apply(0, 4), rinse(0, 30)]
  (direction, minutes, starts) =
    each((Direction.later, 20, [0, 10, 12, 30]), (Direction.earlier, 30, [-2, 0, 2, 30]))
  restore(bands_with(minutes, 25), direction, edit steps)
  expect steps.map(step => step.start) == starts
}

import random
import ./samples

type Start = Int where -10 <= it <= 40
type Length = Int where 1 <= it <= 6

test "steps that are pushed apart keep their order and lengths, and none overlaps" (
  drawn: List<(Start, Length)>,
  seed: u64,
) {
  before = List.filled_by(drawn.size, at => {
    (start, minutes) = drawn[at]
    samples.apply(at, start, minutes)
  })

  var steps = copy before, rng = random.new(seed)
  push_apart(edit steps, edit rng)
  expect steps.map(step => (step.work, step.end - step.start))
    == before.map(step => (step.work, step.end - step.start))
  for at, step in steps {
    expect step.start >= if at == 0 { 0 } else { steps[at - 1].end }
  }

  // Once they're apart, they stay where they are.
  apart = copy steps
  push_apart(edit steps, edit rng)
  expect steps == apart
}

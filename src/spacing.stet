// Keeps a timetable's steps in order, with no overlaps and no needless waits.
import random { Rng }
import ./forecast { ModeledBand }
import ./timetable { Step }

pub fn finish_of(steps: [Step]) -> Int { steps.last()?.end else 0 }

pub fn insert(edit steps: List<Step>, step: Step) {
  steps.insert(steps.partition_point(other => other.start < step.start), step)
}

// Has the first step start no earlier than this minute, and pushes those that follow out of its
// way. It stops at the first one that needn't move.
pub fn push_later(edit steps: [Step], earliest_start: Int) {
  var free_at = earliest_start
  for edit step in steps {
    if step.start >= free_at { return }
    step.move_by(free_at - step.start)
    free_at = step.end
  }
}

// Has the last step end no later than this minute, and pushes those before it out of its way. It
// stops at the first one that needn't move.
pub fn push_earlier(edit steps: [Step], latest_end: Int) {
  var busy_from = latest_end
  for edit step in reverse steps {
    if step.end <= busy_from { return }
    step.move_by(busy_from - step.end)
    busy_from = step.start
  }
}

// Keeps the steps in their order, and removes each overlap by moving them earlier or later. None is
// left before minute 0.
pub fn push_apart(edit steps: List<Step>, edit rng: Rng) {
  if rng.chance(0.5) {
    for at in reverse 1..steps.size {
      if steps[at - 1].end > steps[at].start { push_earlier(edit steps[..at], steps[at].start) }
    }
  }

  push_later(edit steps, 0)
  for at in 1..steps.size {
    if steps[at - 1].end > steps[at].start { push_later(edit steps[at..], steps[at - 1].end) }
  }
}

// Removes any wait during which there's no lightener on the hair. A weaker mixture is a little
// easier to control, so the search would otherwise leave a client sitting while the bowl goes
// stale.
pub fn close_gaps(bands: [ModeledBand], edit steps: List<Step>) {
  var developing = Set<Size>(), free_at = 0, minutes_saved = 0
  for edit step in steps {
    if developing.is_empty() { minutes_saved = step.start - free_at }
    step.move_by(-minutes_saved)
    free_at = step.end
    match step.work {
      :apply(band) => _ = developing.add(bands[band].section)
      :rinse(section) => _ = developing.swap_remove(section)
      :mix(_) => {}
    }
  }
}

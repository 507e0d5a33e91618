// A set time ties a band's application to its section's rinse. Most of the search's changes pull
// such a pair out of place, so this puts them right again.
import ./forecast { ModeledBand }
import ./timetable { Step }

pub type Direction = earlier | later

// Moving one pair can upset another, and with some orders of steps that never ends.
const most_passes = 6

// An application and its rinse, by their positions among the steps, and how far apart they start.
data Tie { application: Size, rinse: Size, minutes: Int }

pub fn any_in(bands: [ModeledBand], sections: [Size]) -> Bool {
  bands.any(band => band.given.leave_on_minutes is not none and sections.has(band.section))
}

// Moves steps in one direction until each band has its set time. They keep their order and never
// overlap, even if that can't be done.
pub fn restore(bands: [ModeledBand], direction: Direction, edit steps: List<Step>) {
  ties = ties_of(bands, steps)
  for _ in 0..most_passes {
    var is_settled = true
    for tie in ties {
      excess = steps[tie.rinse].start - steps[tie.application].start - tie.minutes
      if excess == 0 { continue }
      is_settled = false
      (too_early, too_late) = if excess > 0 {
        (tie.application, tie.rinse)
      } else {
        (tie.rinse, tie.application)
      }

      match direction {
        :later => delay_first(edit steps[too_early..], excess.abs())
        :earlier => advance_last(edit steps[..=too_late], excess.abs())
      }
    }

    if is_settled { return }
  }
}

fn ties_of(bands: [ModeledBand], steps: [Step]) -> List<Tie> {
  var ties = List<Tie>()
  for at, step in steps {
    :apply(band) = step.work else continue
    minutes = bands[band].set_minutes_to_rinse() else continue
    ahead = steps[at..].find_where(other => other.work == :rinse(bands[band].section)) else continue
    ties.push(Tie { application: at, rinse: at + ahead, minutes })
  }

  ties
}

// Starts the first step later, and pushes those that follow out of its way.
fn delay_first(edit steps: [Step], minutes: Int) {
  var free_at = steps[0].start + minutes
  for edit step in steps {
    if step.start >= free_at { return }
    step.move_by(free_at - step.start)
    free_at = step.end
  }
}

// Starts the last step earlier, and pushes those before it out of its way.
fn advance_last(edit steps: [Step], minutes: Int) {
  var busy_from = steps[steps.size - 1].end - minutes
  for edit step in reverse steps {
    if step.end <= busy_from { return }
    step.move_by(busy_from - step.end)
    busy_from = step.start
  }
}

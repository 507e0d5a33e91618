// A set time ties a band's application to its section's rinse. Most of the search's changes pull
// such a pair out of place, so this puts them right again.
import ./forecast { ModeledBand }
import ./spacing
import ./timetable { Step }

pub type Direction = earlier | later

// Moving one pair can upset another, and with some orders of steps that never ends.
const most_passes = 6

// An application and its rinse, by their positions among the steps, and how far apart they start.
data Tie { application: Size, rinse: Size, minutes: Int }

pub fn any_in(bands: [ModeledBand], sections: [Size]) -> Bool {
  bands.any(band => band.given.leave_on_minutes is not none and sections.has(band.section))
}

// Moves steps in one direction until each band has its set time. Even if that can't be done, they
// keep their order and never overlap, and a bowl is still ready just as its first application
// starts.
pub fn restore(bands: [ModeledBand], direction: Direction, edit steps: List<Step>) {
  ties = ties_of(bands, steps)
  for _ in 0..most_passes {
    var is_settled = true
    for tie in ties {
      excess = steps[tie.rinse].start - steps[tie.application].start - tie.minutes
      if excess == 0 { continue }
      is_settled = false
      (too_early, too_late) = if excess > 0 {
        (tie.application, tie.rinse)
      } else {
        (tie.rinse, tie.application)
      }

      match direction {
        :later => {
          first = with_its_mixing(steps, too_early)
          spacing.push_later(edit steps[first..], steps[first].start + excess.abs())
        }
        :earlier =>
          spacing.push_earlier(edit steps[..=too_late], steps[too_late].end - excess.abs())
      }
    }

    if is_settled { return }
  }
}

fn ties_of(bands: [ModeledBand], steps: [Step]) -> List<Tie> {
  var ties = List<Tie>()
  for at, step in steps {
    :apply(band) = step.work else continue
    minutes = bands[band].set_minutes_to_rinse() else continue
    ahead = steps[at..].find_where(other => other.work == :rinse(bands[band].section)) else continue
    ties.push(Tie { application: at, rinse: at + ahead, minutes })
  }

  ties
}

// The position of the mixing that comes just before this step, or else of the step itself.
fn with_its_mixing(steps: [Step], at: Size) -> Size {
  if at > 0 and steps[at - 1].work is :mix(_) { at - 1 } else { at }
}

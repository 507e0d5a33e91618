// The random changes that a search tries. Each may break a rule, and the search then drops it.
//
// Drawing one number more or fewer here, or in another order, changes the timetables that jobs get.
import random { Rng }
import ./forecast { ModeledBand }
import ./job { Job }
import ./mixing
import ./placement
import ./set_times
import ./spacing
import ./timetable { Step }

const longest_shift_minutes = 12
const chance_of_reordering = 0.25
const chance_of_own_bowl = 0.25
const chance_of_leaving_out = 0.15
const chance_of_remixing = 0.15
const chance_of_mixing_in_replan = 0.7
const chance_of_set_times_first = 0.7

// Takes out up to three sections, and puts them back in any order.
pub fn replan(
  request: Job,
  bands: [ModeledBand],
  sections: [Size],
  edit steps: List<Step>,
  edit rng: Rng,
) {
  var taken = List<Size>()
  for _ in 0..=rng.below(3) { taken.push_unique(sections[rng.below(sections.size)]) }
  steps.retain(step => not (section_for(bands, step) is some(section) and taken.has(section)))

  // Any bowl that only they used is free to be mixed again.
  if request.may_mix_again() { tidy(request, bands, edit steps, edit rng) }
  for section in taken {
    var members = placement.bands_to_lighten(request, bands, section)
    rng.shuffle(edit members)

    // If a bowl expires, its time is scarce, so it may be better to leave a band out.
    if request.do_bowls_expire() and members.size > 1 and rng.chance(chance_of_leaving_out) {
      _ = members.pop()
    }

    // A band with a set time has only one start, so it usually gets to take that first.
    if set_times.any_in(bands, [section]) and rng.chance(chance_of_set_times_first) {
      members.sort_by(band => bands[band].given.leave_on_minutes is none)
    }

    // A section takes any bowl that helps it, so sometimes it has to leave them for the others.
    may_mix = tries_mixing(request, chance_of_mixing_in_replan, edit rng)
    most_bowls = if may_mix { request.most_bowls() } else { 1 }
    placement.add_section(request, bands, section, members, :quick, most_bowls, edit steps)
  }
}

// Makes one small change, or two.
pub fn nudge(request: Job, bands: [ModeledBand], edit steps: List<Step>, edit rng: Rng) {
  if tries_mixing(request, chance_of_remixing, edit rng) {
    remix(request, edit steps, edit rng)
    if rng.chance(0.5) { shift(bands, edit steps, edit rng) }
  } else if rng.chance(chance_of_reordering) {
    reorder(request, bands, edit steps, edit rng)
    if rng.chance(0.5) { shift(bands, edit steps, edit rng) }
  } else {
    shift(bands, edit steps, edit rng)
  }
}

// After a change, has each bowl mixed just as it's needed, and removes the needless waits.
pub fn tidy(request: Job, bands: [ModeledBand], edit steps: List<Step>, edit rng: Rng) {
  if request.may_mix_again() {
    mixing.settle(request, edit steps)
    spacing.push_apart(edit steps, edit rng)
  }

  spacing.close_gaps(bands, edit steps)
}

// Whether a move should mix a bowl this time. It never does if the job allows only one.
fn tries_mixing(request: Job, chance: F64, edit rng: Rng) -> Bool {
  request.may_mix_again() and rng.chance(chance)
}

// Does without one of the bowls, or mixes one more, or both.
fn remix(request: Job, edit steps: List<Step>, edit rng: Rng) {
  mixes = steps.filter(step => step.work is :mix(_))
  has_no_spare = timetable.bowls_used(steps) == request.most_bowls()
  if (has_no_spare or rng.chance(0.5)) and rng.choice(mixes) is some(dropped) {
    steps.retain(step => step != dropped)
    if rng.chance(0.5) { return }
  }

  at = rng.below(steps.size)
  steps.insert(at, mixing.unnumbered_step(request, steps[at].start))
}

// Gives one band a new place before its section's rinse, even if it had none, and pushes the other
// steps out of its way. It may get a fresh bowl too. Replanning can't find these timetables, since
// there each band takes the time that's best for itself and moves no other.
fn reorder(request: Job, bands: [ModeledBand], edit steps: List<Step>, edit rng: Rng) {
  section = section_for(bands, steps[rng.below(steps.size)]) else return
  band = rng.choice(placement.bands_to_lighten(request, bands, section))
    else panic("a section is only planned if it has a band to lighten")
  own_steps = steps.filter(step => section_for(bands, step) == section)
  minutes = bands[band].given.apply_minutes
  start = rng.between(own_steps[0].start - minutes, own_steps[own_steps.size - 1].start)

  steps.retain(step => step.work != :apply(band))
  spacing.insert(edit steps, Step { start, end: start + minutes, work: :apply(band) })
  if tries_mixing(request, chance_of_own_bowl, edit rng) {
    at = steps.find_where(step => step.work == :apply(band)) else panic("it was just put in")
    steps.insert(at, mixing.unnumbered_step(request, start))
  }

  spacing.push_apart(edit steps, edit rng)
}

type Group = one_step | its_section | all_that_follow

// Moves some steps by a few minutes, and pushes the others out of their way.
fn shift(bands: [ModeledBand], edit steps: List<Step>, edit rng: Rng) {
  chosen = rng.below(steps.size)
  section = section_for(bands, steps[chosen])
  group = Group.all[rng.below(Group.all.size)]
  distance = 1 + rng.below(1 + rng.below(longest_shift_minutes))  // Short shifts are commonest.
  minutes = if rng.chance(0.5) { distance } else { -distance }
  var is_moved = false
  for at, edit step in reverse steps {
    // A bowl goes with its first application.
    is_moved = (is_moved and step.work is :mix(_)) or match group {
      :one_step => at == chosen
      :its_section => section_for(bands, step) == section
      :all_that_follow => at >= chosen
    }

    if is_moved { step.move_by(minutes) }
  }

  steps.sort_by(step => step.start + step.end)
  spacing.push_apart(edit steps, edit rng)
}

// Returns none for mixing, since a bowl may serve several sections.
fn section_for(bands: [ModeledBand], step: Step) -> Size? {
  match step.work {
    :apply(band) => bands[band].section
    :rinse(section) => section
    :mix(_) => none
  }
}

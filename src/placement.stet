// Fits one section into a timetable. Every list of steps here is in order, with no overlaps.
import ./cost
import ./forecast { ModeledBand, Exposure }
import ./job { Job }
import ./mixing { Spell }
import ./slots
import ./timetable { Step }
import ./spacing

// Which rinse times are tried. A quick look tries a long wait in steps of a thirtieth of its
// length, since a minute more or less then seldom matters.
pub type Look = every_minute | quick
const steps_per_wait = 30

// A band that's already light enough is spared, and so is one that would outlast its bowl, or whose
// set time no timetable could give it.
pub fn bands_to_lighten(request: Job, bands: [ModeledBand], section: Size) -> List<Size> {
  var wanted = List<Size>()
  for index, band in bands {
    if band.section == section
        and band.given.level < request.target.darkest()
        and request.bowl_lasts(band.given.apply_minutes)
        and can_have_its_time(request, band) {
      wanted.push(index)
    }
  }

  wanted
}

fn can_have_its_time(request: Job, band: ModeledBand) -> Bool {
  minutes = band.set_minutes_to_rinse() else return true
  band.given.apply_minutes <= minutes <= request.limits.contact_minutes - band.rinse_minutes
}

// Fits a section around the steps that are already there. For each rinse time that's tried,
// its bands take turns to choose when they're applied. It's left out if nothing would help it.
// They may mix new bowls until the timetable has `most_bowls`.
pub fn add_section(
  request: Job,
  bands: [ModeledBand],
  section: Size,
  members: [Size],
  look: Look,
  most_bowls: Int,
  edit steps: List<Step>,
) {
  longest_application = members.map(index => bands[index].given.apply_minutes).max() else return
  contact_minutes = request.limits.contact_minutes
  finish = spacing.finish_of(steps)
  spells_so_far = mixing.spells_of(steps)

  // A fresh bowl's mixing comes before the contact begins.
  may_mix = spells_so_far.size < most_bowls
  lead = if may_mix { mixing.minutes(request) } else { 0 }
  ready = finish + lead
  fresh_minutes: List<Int> = if may_mix {
    members.map(index => slots.ideal_fresh_minutes(request, bands[index]))
  } else {
    []
  }

  // A band with a set time can't go on early, so it can only follow the last step at these times.
  var times = rinse_times(look, ready + longest_application, ready + contact_minutes)
  for minutes in members.filter_map(index => bands[index].set_minutes_to_rinse()) {
    times.push_unique(finish + minutes)
    times.push_unique(ready + minutes)
  }

  var best = List<Step>(), best_cost = 0

  // These start afresh for each rinse time, and are only kept to reuse their memory.
  var nearby = List<Step>(), spells = List<Spell>()
  for rinse_at in times {
    end = rinse_at + request.sections[section].rinse_minutes
    rinse = Step { start: rinse_at, end, work: :rinse(section) }
    if not during(steps, rinse.start, rinse.end).is_empty() { continue }

    nearby.clear()
    nearby.extend(during(steps, end - contact_minutes - lead, rinse_at))
    spells.clear()
    spells.extend(spells_so_far)
    var added: List<Step> = [rinse], total = cost.per_minute * max(end - finish, 0)
    for at, index in members {
      band = bands[index]
      if_fresh: Int? = if spells.size < most_bowls { rinse_at - fresh_minutes[at] } else { none }
      choice = slots.best_for(request, band, rinse_at, nearby, spells, if_fresh) else continue
      application = Step {
        start: choice.start,
        end: choice.start + band.given.apply_minutes,
        work: :apply(index),
      }

      if choice.is_fresh {
        mix = mixing.step_before(request, application.start)
        spacing.insert(edit nearby, mix)
        added.push(mix)
        mixing.note_step(edit spells, choice.spell, mix)
      }

      mixing.note_step(edit spells, choice.spell + if choice.is_fresh { 1 } else { 0 }, application)
      spacing.insert(edit nearby, application)
      added.push(application)
      total += choice.cost
    }

    // The colorist never waits with no lightener on the hair, so the first band may go on early.
    added.sort_by(step => step.start)
    first = added[0]
    if first.start > finish {
      :apply(index) = first.work else continue
      bowl = timetable.bowl_at(steps, finish)
      early = cost.of_exposure(request, bands[index], bowl.exposure(finish, rinse_at)) else continue
      counted = cost.of_exposure(request, bands[index], bowl.exposure(first.start, rinse_at))
        else panic("its slot was chosen")

      total += early - counted
      added[0] = Step { ..first, start: finish, end: finish + bands[index].given.apply_minutes }
    }

    leaves_first_bowl_unused = steps.is_empty() and first.work is :mix(_)
    if total < best_cost and not leaves_first_bowl_unused {
      best = added
      best_cost = total
    }
  }

  for step in best { spacing.insert(edit steps, step) }
}

// The times before `end` at which a rinse is tried.
fn rinse_times(look: Look, waiting_from: Int, end: Int) -> List<Int> {
  var times = List<Int>(), time = 1
  while time < end {
    times.push(time)
    time += if look is :quick { max((time - waiting_from) / steps_per_wait, 1) } else { 1 }
  }

  times
}

// The steps that are under way at some time from `start` until `end`.
fn during(steps: [Step], start: Int, end: Int) -> [Step] {
  rest = steps[steps.partition_point(step => step.end <= start)..]
  rest[..rest.partition_point(step => step.start < end)]
}

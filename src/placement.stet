// Fits one section into a timetable. Every list of steps here is in order, with no overlaps.
import ./cost
import ./forecast { Band, Exposure }
import ./job { Job }
import ./timetable { Step }

// Which rinse times are tried. A quick look tries a long wait in steps of a thirtieth of its
// length, since a minute more or less then seldom matters.
pub type Look = every_minute | quick
const steps_per_wait = 30

// A band that's already light enough is spared, and so is one that would outlast its bowl.
pub fn bands_to_lighten(request: Job, bands: [Band], section: Size) -> List<Size> {
  var wanted = List<Size>()
  for index, band in bands {
    if band.section == section
        and band.given.level < request.target.darkest()
        and request.bowl_lasts(band.given.apply_minutes) {
      wanted.push(index)
    }
  }

  wanted
}

// Fits a section around the steps that are already there. For each rinse time that's tried,
// its bands take turns to choose when they're applied. It's left out if nothing would help it.
pub fn add_section(
  request: Job,
  bands: [Band],
  section: Size,
  members: [Size],
  look: Look,
  edit steps: List<Step>,
) {
  longest_application = members.map(index => bands[index].given.apply_minutes).max() else return
  contact_minutes = request.limits.contact_minutes
  finish = finish_of(steps)
  var best = List<Step>(), best_cost = 0
  for rinse_at in rinse_times(look, finish + longest_application, finish + contact_minutes) {
    end = rinse_at + request.sections[section].rinse_minutes
    rinse = Step { start: rinse_at, end, work: :rinse(section) }
    if not during(steps, rinse.start, rinse.end).is_empty() { continue }

    var nearby = copy during(steps, end - contact_minutes, rinse_at)
    var added: List<Step> = [rinse], total = cost.per_minute * max(end - finish, 0)
    for index in members {
      (start, band_cost) = best_start(request, bands[index], rinse_at, nearby) else continue
      application = Step {
        start,
        end: start + bands[index].given.apply_minutes,
        work: :apply(index),
      }

      insert(edit nearby, application)
      added.push(application)
      total += band_cost
    }

    // The colorist never waits with no lightener on the hair, so the first band may go on early.
    added.sort_by(step => step.start)
    first = added[0]
    if first.start > finish {
      :apply(index) = first.work else continue
      early = cost.of_exposure(request, bands[index], Exposure { apply_at: finish, rinse_at })
        else continue
      counted = cost.of_exposure(request, bands[index], Exposure {
        apply_at: first.start,
        rinse_at,
      }) else panic("best_start chose it")

      total += early - counted
      added[0] = Step { ..first, start: finish, end: finish + bands[index].given.apply_minutes }
    }

    if total < best_cost {
      best = added
      best_cost = total
    }
  }

  for step in best { insert(edit steps, step) }
}

// The times before `end` at which a rinse is tried.
fn rinse_times(look: Look, waiting_from: Int, end: Int) -> List<Int> {
  var times = List<Int>(), time = 1
  while time < end {
    times.push(time)
    time += if look is :quick { max((time - waiting_from) / steps_per_wait, 1) } else { 1 }
  }

  times
}

// Returns the best free time to apply a band, and its cost, or none if it's better left alone.
fn best_start(request: Job, band: Band, rinse_at: Int, steps: [Step]) -> (Int, Int)? {
  minutes = band.given.apply_minutes
  ideal = ideal_start(request, band, rinse_at)
  last_start = (request.bowls?.use_within_minutes else rinse_at) - minutes
  [free_from(steps, ideal, minutes), free_until(steps, min(ideal - 1, last_start), minutes)]
    .filter_map(
      apply_at => (apply_at, try cost.of_exposure(request, band, Exposure { apply_at, rinse_at }))
    )
    .min_by(choice => choice.1)
}

// The earliest start that passes neither a limit nor the target. An earlier start means a stronger
// mixture for a longer time, so both lift and damage only grow with it, and bisection finds this.
fn ideal_start(request: Job, band: Band, rinse_at: Int) -> Int {
  var low = max(rinse_at + band.rinse_minutes - request.limits.contact_minutes, 0)
  var high = rinse_at - band.given.apply_minutes + 1
  while low < high {
    exposure = Exposure { apply_at: (low + high) / 2, rinse_at }
    if band.damage(exposure) > request.limits.damage
        or band.level(exposure) > request.target.level {
      low = exposure.apply_at + 1
    } else {
      high = exposure.apply_at
    }
  }

  low
}

// The first start, no earlier than `earliest`, at which the colorist has this many minutes free.
fn free_from(steps: [Step], earliest: Int, minutes: Int) -> Int {
  var start = earliest
  for step in steps {
    if step.start < start + minutes and start < step.end { start = step.end }
  }

  start
}

// The last such start that's no later than `latest`.
fn free_until(steps: [Step], latest: Int, minutes: Int) -> Int {
  var start = latest
  for step in reverse steps {
    if step.start < start + minutes and start < step.end { start = step.start - minutes }
  }

  start
}

// The steps that are under way at some time from `start` until `end`.
fn during(steps: [Step], start: Int, end: Int) -> [Step] {
  rest = steps[steps.partition_point(step => step.end <= start)..]
  rest[..rest.partition_point(step => step.start < end)]
}

pub fn insert(edit steps: List<Step>, step: Step) {
  steps.insert(steps.partition_point(other => other.start < step.start), step)
}

pub fn finish_of(steps: [Step]) -> Int { steps.last()?.end else 0 }

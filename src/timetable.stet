// The colorist's steps, and the rules that any timetable has to keep, however it was planned.
import ./forecast { Exposure, ModeledBand }
import ./job { Job }

// A band is its position among all the job's bands, and a section is its position in the job. A
// bowl is its number on the sheet.
pub type Work = apply(band: Size) | rinse(section: Size) | mix(bowl: Int)

// The times are minutes from the mixing of the first bowl. The next step may start at `end`.
pub data Step { start: Int, end: Int, work: Work }

pub fn Step.move_by(edit self, minutes: Int) {
  @start += minutes
  @end += minutes
}

pub data Bowl { number: Int, ready_at: Int }

// It takes no step.
pub const first_bowl = Bowl { number: 1, ready_at: 0 }

// The latest bowl that's ready by this minute.
pub fn bowl_at(steps: [Step], minute: Int) -> Bowl {
  claim if minute >= 0
      and is_one_at_a_time(steps)
      and steps.all(step => 0 <= step.start <= step.end) {
    is_latest_bowl(steps, minute, result)
  }

  var bowl = first_bowl
  for step in steps {
    if step.work is :mix(number) and step.end <= minute {
      bowl = Bowl { number, ready_at: step.end }
    }
  }

  bowl
}

pub fn Bowl.exposure(self, apply_at: Int, rinse_at: Int) -> Exposure {
  Exposure { apply_at: apply_at - @ready_at, rinse_at: rinse_at - @ready_at }
}

pub fn bowls_used(steps: [Step]) -> Int {
  if steps.is_empty() { 0 } else { 1 + steps.count(step => step.work is :mix(_)) }
}

// The lightener that a band gets: the bowl that it's from, and its times by that bowl's age.
pub data Coat { bowl: Bowl, exposure: Exposure }

// Returns none unless the steps both apply the band and rinse its section.
pub fn coat_of(steps: [Step], band: Size, section: Size) -> Coat? {
  application = try steps.first_where(step => step.work == :apply(band))
  rinse = try steps.first_where(step => step.work == :rinse(section))
  bowl = bowl_at(steps, application.start)
  Coat { bowl, exposure: bowl.exposure(application.start, rinse.start) }
}

pub fn is_safe(request: Job, bands: [ModeledBand], steps: [Step]) -> Bool {
  claim if result { is_one_at_a_time(steps) and is_nothing_repeated(steps) }
  claim if result {
    every step in steps { has_its_time(request, bands, step) }
  }

  claim if result {
    every step in steps {
      if step.work is :apply(band) {
        any rinse in steps {
          ends_safely(request, bands[band], bowl_at(steps, step.start), step, rinse)
        }
      }
    }
  }

  claim if result { keeps_to_its_bowls(request, steps) }
  claim if result {
    every step in steps {
      if step.work is :apply(_) and request.bowls is some(bowls) {
        step.end - bowl_at(steps, step.start).ready_at <= bowls.use_within_minutes
      }
    }
  }

  for at, step in steps {
    if step.start < 0 or minutes_for(request, bands, step.work) != step.end - step.start {
      return false
    }

    if steps[..at].any(earlier => earlier.end > step.start or earlier.work == step.work) {
      return false
    }

    if step.work is :mix(number) and not is_mixed_in_turn(steps, at, number) { return false }
  }

  bowls_used(steps) <= request.most_bowls() and steps.all(step => match step.work {
    :apply(band) => is_application_allowed(request, bands[band], step, steps)
    :rinse(_) | :mix(_) => true
  })
}

// The bowl takes the next number, comes after the first has been used, and is applied at once.
fn is_mixed_in_turn(steps: [Step], at: Size, number: Int) -> Bool {
  next = steps.get(at + 1) else return false
  number == bowls_used(steps[..at]) + 1
    and steps[..at].any(earlier => earlier.work is :apply(_))
    and next.work is :apply(_)
    and next.start == steps[at].end
}

// Returns none for a band or a section that the job doesn't have, or for mixing if it has no bowls.
fn minutes_for(request: Job, bands: [ModeledBand], work: Work) -> Int? {
  match work {
    :apply(band) => bands.get(band)?.given.apply_minutes
    :rinse(section) => request.sections.get(section)?.rinse_minutes
    :mix(_) => request.bowls?.mix_minutes
  }
}

// Every rule about one band: its bowl's life, its rinse, the limits, its set time and its gain.
fn is_application_allowed(
  request: Job,
  band: ModeledBand,
  application: Step,
  steps: [Step],
) -> Bool {
  rinse = steps.first_where(step => step.work == :rinse(band.section)) else return false
  bowl = bowl_at(steps, application.start)
  exposure = bowl.exposure(application.start, rinse.start)
  request.bowl_lasts(application.end - bowl.ready_at)
    and application.end <= rinse.start
    and rinse.end - application.start <= request.limits.contact_minutes
    and band.given.may_stay_on_for(rinse.end - application.start)
    and band.damage(exposure) <= request.limits.damage
    and band.level(exposure) <= request.target.lightest()
    and band.given.gains_enough_at(band.level(exposure), request.target)
}

// Each step is over before any later one in the list begins.
pub spec fn is_one_at_a_time(steps: [Step]) -> Bool {
  every later in 0..steps.size {
    every earlier in 0..later { steps[earlier].end <= steps[later].start }
  }
}

pub spec fn is_nothing_repeated(steps: [Step]) -> Bool {
  every later in 0..steps.size {
    every earlier in 0..later { steps[earlier].work != steps[later].work }
  }
}

// The step comes after the first bowl is mixed, and lasts as long as the colorist said that it
// takes.
pub spec fn has_its_time(request: Job, bands: [ModeledBand], step: Step) -> Bool {
  step.start >= 0 and match step.work {
    :apply(band) => band < bands.size and step.end == step.start + bands[band].given.apply_minutes
    :rinse(section) => section < request.sections.size
      and step.end == step.start + request.sections[section].rinse_minutes
    :mix(_) => request.bowls is some(bowls) and step.end == step.start + bowls.mix_minutes
  }
}

// `rinse` washes the band after its application, and soon enough for both limits and for the top of
// the tolerance. If the band has a set time, it ends just as that does. If not, it's late enough to
// be worth the damage.
pub spec fn ends_safely(
  request: Job,
  band: ModeledBand,
  bowl: Bowl,
  application: Step,
  rinse: Step,
) -> Bool {
  exposure = bowl.exposure(application.start, rinse.start)
  rinse.work == :rinse(band.section)
    and application.end <= rinse.start
    and rinse.end - application.start <= request.limits.contact_minutes
    and (if band.given.leave_on_minutes is some(minutes) {
      rinse.end - application.start == minutes
    })
    and band.damage(exposure) <= request.limits.damage
    and band.level(exposure).units <= request.target.level.units + request.target.tolerance.units
    and band.given.gains_enough_at(band.level(exposure), request.target)
}

// It's the first bowl or one that a step mixed, it's ready by this minute, and no other has been
// mixed since.
pub spec fn is_latest_bowl(steps: [Step], minute: Int, bowl: Bowl) -> Bool {
  bowl.ready_at <= minute
    and ((bowl.number == 1 and bowl.ready_at == 0)
      or any step in steps { step.work == :mix(bowl.number) and step.end == bowl.ready_at })
    and (every step in steps {
      if step.work is :mix(_) and step.end <= minute { step.end <= bowl.ready_at }
    })
}

spec fn mixings(steps: [Step]) -> Int { steps.count(step => step.work is :mix(_)) }

// There are no more bowls than the job allows. They're numbered in order, and an application starts
// just as each later one is ready.
pub spec fn keeps_to_its_bowls(request: Job, steps: [Step]) -> Bool {
  1 + mixings(steps) <= (if request.bowls is some(bowls) { bowls.most } else { 1 })
    and (every at, step in steps {
      if step.work is :mix(number) {
        number == 2 + mixings(steps[..at])
          and at + 1 < steps.size
          and steps[at + 1].work is :apply(_)
          and steps[at + 1].start == step.end
      }
    })
}

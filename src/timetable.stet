// The colorist's steps, and the rules that any timetable has to keep, however it was planned.
import ./forecast { Band, Exposure }
import ./job { Job }

// A band is its position among all the job's bands, and a section is its position in the job.
pub type Work = apply(band: Size) | rinse(section: Size)

// The times are minutes from the mixing of the bowl. The next step may start at `end`.
pub data Step { start: Int, end: Int, work: Work }

// Returns when a band is applied and rinsed, or none if the steps don't do both.
pub fn exposure_of(steps: [Step], band: Size, section: Size) -> Exposure? {
  application = try steps.first_where(step => step.work == :apply(band))
  rinse = try steps.first_where(step => step.work == :rinse(section))
  Exposure { apply_at: application.start, rinse_at: rinse.start }
}

pub fn is_safe(request: Job, bands: [Band], steps: [Step]) -> Bool {
  claim if result { is_one_at_a_time(steps) and is_nothing_repeated(steps) }
  claim if result {
    every step in steps { has_its_time(request, bands, step) }
  }

  claim if result {
    every step in steps {
      if step.work is :apply(band) {
        any rinse in steps { ends_safely(request, bands[band], step, rinse) }
      }
    }
  }

  for at, step in steps {
    if step.start < 0 or minutes_for(request, bands, step.work) != step.end - step.start {
      return false
    }

    if steps[..at].any(earlier => earlier.end > step.start or earlier.work == step.work) {
      return false
    }
  }

  steps.all(step => match step.work {
    :apply(band) => is_rinsed_in_time(request, bands[band], step, steps)
    :rinse(_) => true
  })
}

// Returns none for a band or a section that the job doesn't have.
fn minutes_for(request: Job, bands: [Band], work: Work) -> Int? {
  match work {
    :apply(band) => bands.get(band)?.given.apply_minutes
    :rinse(section) => request.sections.get(section)?.rinse_minutes
  }
}

fn is_rinsed_in_time(request: Job, band: Band, application: Step, steps: [Step]) -> Bool {
  rinse = steps.first_where(step => step.work == :rinse(band.section)) else return false
  exposure = Exposure { apply_at: application.start, rinse_at: rinse.start }
  request.bowl_lasts(application.end)
    and application.end <= rinse.start
    and rinse.end - application.start <= request.limits.contact_minutes
    and band.damage(exposure) <= request.limits.damage
    and band.level(exposure) <= request.target.lightest()
}

// Each step is over before any later one in the list begins.
pub spec fn is_one_at_a_time(steps: [Step]) -> Bool {
  every later in 0..steps.size {
    every earlier in 0..later { steps[earlier].end <= steps[later].start }
  }
}

pub spec fn is_nothing_repeated(steps: [Step]) -> Bool {
  every later in 0..steps.size {
    every earlier in 0..later { steps[earlier].work != steps[later].work }
  }
}

// The step comes after the bowl is mixed, and lasts as long as the colorist said that it takes.
pub spec fn has_its_time(request: Job, bands: [Band], step: Step) -> Bool {
  step.start >= 0 and match step.work {
    :apply(band) => band < bands.size and step.end == step.start + bands[band].given.apply_minutes
    :rinse(section) => section < request.sections.size
      and step.end == step.start + request.sections[section].rinse_minutes
  }
}

// `rinse` washes the band after its application, and soon enough for both limits and for the top of
// the tolerance.
pub spec fn ends_safely(request: Job, band: Band, application: Step, rinse: Step) -> Bool {
  exposure = Exposure { apply_at: application.start, rinse_at: rinse.start }
  rinse.work == :rinse(band.section)
    and application.end <= rinse.start
    and rinse.end - application.start <= request.limits.contact_minutes
    and band.damage(exposure) <= request.limits.damage
    and band.level(exposure).units <= request.target.level.units + request.target.tolerance.units
}

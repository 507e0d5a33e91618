// Searches for a good timetable for some of a job's sections, by simulated annealing.
import parallel
import random
import ./cost
import ./forecast { ModeledBand }
import ./job { Job }
import ./moves
import ./placement
import ./set_times
import ./spacing
import ./timetable { Step }

// The effort is a count and the seed is fixed, so that a job always gets the same sheet.
const rounds_per_band = 15_000
const most_rounds = 200_000
const first_seed = 1

// How much worse a timetable may be and still be tried, in cost's units, at the start and the end.
// The search can't pass through a timetable that takes a band too light, so it starts out willing
// to give up a whole miss to get around one.
const first_temperature = 30_000.0
const last_temperature = 15.0

// A bowl that expires walls good timetables off from each other, even if it's the only one, so a
// small job with such a bowl is searched several times. Set times do that far more, so with those a
// whole head is too, up to this many bands.
const most_tries = 4
const largest_head = 60

pub data Effort {
  rounds: Size,
  seed: Size = first_seed,
  temperature: F64 = first_temperature,  // At the start.
  most_misses: Int? = none,              // No change is taken that would leave more.
}

pub fn rounds_for(bands: [ModeledBand], sections: [Size]) -> Size {
  min(rounds_per_band * bands.count(band => sections.has(band.section)), most_rounds)
}

// The best of as many tries as the size of these sections allows.
pub fn best_of_several(request: Job, bands: [ModeledBand], sections: [Size]) -> List<Step> {
  rounds = rounds_for(bands, sections)
  is_a_head = bands.count(band => sections.has(band.section)) <= largest_head
  tries = if is_a_head and set_times.any_in(bands, sections) {
    most_tries
  } else if request.do_bowls_expire() {
    min(most_rounds / rounds, most_tries)
  } else {
    1
  }

  found = parallel.filled_by(tries, at => from_scratch(request, bands, sections, Effort {
    rounds,
    seed: first_seed + at,
  }))

  found.min_by(steps => cost.of_allowed(request, bands, steps)) else panic("there's always one try")
}

// One search, which makes a first timetable and improves it.
pub fn from_scratch(
  request: Job,
  bands: [ModeledBand],
  sections: [Size],
  effort: Effort,
) -> List<Step> {
  improve(request, bands, sections, first_timetable(request, bands, sections), effort)
}

// Tries a change to these sections in each round, and returns the best timetable that it met.
pub fn improve(
  request: Job,
  bands: [ModeledBand],
  sections: [Size],
  take start: List<Step>,
  effort: Effort,
) -> List<Step> {
  var rng = random.new(u64(effort.seed)), next_replan = 0
  has_set_times = set_times.any_in(bands, sections)
  var current = start
  moves.tidy(request, bands, edit current, edit rng)
  var current_cost = cost.of_allowed(request, bands, current)
  var best = copy current, best_cost = current_cost
  for round in 0..effort.rounds {
    if current.is_empty() { break }
    var trial = copy current
    if round == next_replan {
      moves.replan(request, bands, sections, edit trial, edit rng)
      next_replan += rounds_per_replan(request, current)
    } else {
      moves.nudge(request, bands, edit trial, edit rng)
    }

    moves.tidy(request, bands, edit trial, edit rng)
    if has_set_times {
      set_times.restore(bands, if rng.chance(0.5) { :earlier } else { :later }, edit trial)
      spacing.close_gaps(bands, edit trial)
    }

    trial_cost = cost.of_timetable(request, bands, trial) else continue
    progress = F64(round) / F64(effort.rounds)
    temperature = effort.temperature * (last_temperature / effort.temperature).pow(progress)
    if rng.float() >= (F64(current_cost - trial_cost) / temperature).exp() { continue }
    if effort.most_misses is some(most) and cost.count_misses(request, bands, trial) > most {
      continue
    }

    current = trial
    current_cost = trial_cost
    if current_cost < best_cost {
      best = current
      best_cost = current_cost
    }
  }

  best
}

// Replanning costs about as much as a hundred shifts, or more if the timetable lasts for hours.
// With several bowls, each band also tries all those that its contact limit reaches back to.
fn rounds_per_replan(request: Job, steps: [Step]) -> Int {
  reach = if request.may_mix_again() { min(2 * request.limits.contact_minutes, 1000) } else { 0 }
  max(spacing.finish_of(steps) / 2, max(reach, 100))
}

// Places the sections one after another, and shares the bowls out among them.
fn first_timetable(request: Job, bands: [ModeledBand], sections: [Size]) -> List<Step> {
  var steps = List<Step>()
  for at, section in sections {
    members = placement.bands_to_lighten(request, bands, section)
    most_bowls = (request.most_bowls() * (at + 1)).ceil_div(sections.size)
    placement.add_section(request, bands, section, members, :every_minute, most_bowls, edit steps)
  }

  // If the bands all got in each other's way, one on its own gives the search a start.
  for section in sections {
    for band in placement.bands_to_lighten(request, bands, section) {
      if not steps.is_empty() { return steps }
      placement.add_section(request, bands, section, [band], :every_minute, 1, edit steps)
    }
  }

  steps
}

// Searches for a good timetable by simulated annealing. Nothing here is trusted: the sheet checks
// what it proposes.
import parallel
import random
import ./cost
import ./forecast { ModeledBand }
import ./halves { Split }
import ./job { Job }
import ./mixing
import ./moves
import ./placement
import ./set_times
import ./timetable { Step }
import ./spacing

// The effort is a count and the seed is fixed, so that a job always gets the same sheet.
const rounds_per_band = 15_000
const most_rounds = 200_000
const first_seed = 1

// Replanning costs about as much as a hundred shifts, or more if the timetable lasts for hours.
// With several bowls, each band also tries all those that its contact limit reaches back to.
fn rounds_per_replan(request: Job, steps: [Step]) -> Int {
  reach = if request.most_bowls() > 1 { min(2 * request.limits.contact_minutes, 1000) } else { 0 }
  max(spacing.finish_of(steps) / 2, max(reach, 100))
}

// How much worse a timetable may be and still be tried, in cost's units, at the start and the end.
// The search can't pass through a timetable that takes a band too light, so it starts out willing
// to give up a whole miss to get around one.
const first_temperature = 30_000.0
const last_temperature = 15.0

// This is too cool to give up a hit, so it keeps what's good about the timetable that it starts
// from.
const polishing_temperature = 3000.0

// Each way to halve a head gets a search that's this many times shorter, and only a few get a whole
// one.
const haste_of_first_look = 12
const splits_searched_in_full = 3

// Bowls wall good timetables off from each other, so a small job with bowls is searched several
// times. Set times do that far more, so with those a whole head is too, up to this many bands.
const most_tries = 4
const largest_head = 60

fn rounds_for(bands: [ModeledBand], sections: [Size]) -> Size {
  min(rounds_per_band * bands.count(band => sections.has(band.section)), most_rounds)
}

pub fn plan(request: Job, bands: [ModeledBand]) -> List<Step> uses nothing {
  single = full_search(request.with_one_bowl(), bands, all_sections(request))
  if request.most_bowls() == 1 { single } else { with_more_bowls(request, bands, single) }
}

// `single` is the timetable that the job gets with one bowl.
fn with_more_bowls(request: Job, bands: [ModeledBand], single: List<Step>) -> List<Step> {
  claim cost.count_misses(request, bands, result) <= cost.count_misses(request, bands, single)

  rounds = rounds_for(bands, all_sections(request))
  most_misses = cost.count_misses(request, bands, single)
  several = full_search(request, bands, all_sections(request))
  var best = better(request, bands, single, several, most_misses)
  if cost.count_misses(request, bands, best) > 0 and in_halves(request, bands) is some(halved) {
    // The second half can often start before the first is rinsed.
    polish = Effort { rounds: rounds / 2, temperature: polishing_temperature }
    overlapped = improve(request, bands, all_sections(request), halved, polish)
    best = better(request, bands, best, halved, most_misses)
    best = better(request, bands, best, overlapped, most_misses)
  }

  // The lowest cost may be several slight misses in place of one bad one. But more bowls may never
  // bring more misses, so then the search starts again, and keeps to that.
  if cost.count_misses(request, bands, several) > most_misses {
    again = improve(request, bands, all_sections(request), best, Effort { rounds, most_misses })
    best = better(request, bands, best, again, most_misses)
  }

  best
}

// Returns `other` if it costs less than `best` and hasn't too many misses, and otherwise `best`.
fn better(
  request: Job,
  bands: [ModeledBand],
  take best: List<Step>,
  take other: List<Step>,
  most_misses: Int,
) -> List<Step> {
  is_cheaper = cost.of_allowed(request, bands, other) < cost.of_allowed(request, bands, best)
  if is_cheaper and cost.count_misses(request, bands, other) <= most_misses { other } else { best }
}

// A search of a whole head can settle on the wrong sections to share a bowl, so this tries the
// ways to share them out. Returns none if the head can't be done in two halves.
fn in_halves(request: Job, bands: [ModeledBand]) -> List<Step>? {
  splits = halves.splits(request, bands)
  quick = parallel.map(splits, split => plan_split(request, bands, split, :quick))
  costs = quick.map(steps => cost.of_allowed(request, bands, steps))
  best = quick[try costs.find_min_by(total => total)]
  if cost.count_misses(request, bands, best) == 0 { return best }

  // The job's own order is always among the few, since it's the one that a colorist would try.
  ranked = List.filled_by(splits.size, at => at).sorted_by(at => (at > 0, costs[at]))
  few = ranked.first_items(splits_searched_in_full)
  full = parallel.map(few, at => plan_split(request, bands, splits[at], :full))
  (full + [best]).min_by(steps => cost.of_allowed(request, bands, steps))
}

type Depth = quick | full

// Does one half and then the other. With a full search, each gets just the timetable that it would
// get as a job of its own with one bowl.
fn plan_split(request: Job, bands: [ModeledBand], split: Split, depth: Depth) -> List<Step> {
  one_bowl = request.with_one_bowl()
  var steps = List<Step>()
  for sections in [split.first, split.second] {
    var half = match depth {
      :quick => search_sections(one_bowl, bands, sections, Effort {
        rounds: rounds_for(bands, sections) / haste_of_first_look,
      })
      :full => full_search(one_bowl, bands, sections)
    }

    if not steps.is_empty() and not half.is_empty() {
      ready_at = spacing.finish_of(steps) + mixing.minutes(request)
      steps.push(mixing.step_before(request, ready_at, bowl: 2))
      for edit step in half { step.move_by(ready_at) }
    }

    steps.append(half)
  }

  steps
}

// The best of as many tries as the size of these sections allows.
fn full_search(request: Job, bands: [ModeledBand], sections: [Size]) -> List<Step> {
  rounds = rounds_for(bands, sections)
  is_a_head = bands.count(band => sections.has(band.section)) <= largest_head
  tries = if is_a_head and set_times.any_in(bands, sections) {
    most_tries
  } else if request.bowls is none {
    1
  } else {
    min(most_rounds / rounds, most_tries)
  }

  found = parallel.filled_by(tries, at => search_sections(request, bands, sections, Effort {
    rounds,
    seed: first_seed + at,
  }))

  found.min_by(steps => cost.of_allowed(request, bands, steps)) else panic("there's always one try")
}

// One search of the whole head, which starts from a first timetable and improves it.
pub fn search(request: Job, bands: [ModeledBand], rounds: Size) -> List<Step> {
  search_sections(request, bands, all_sections(request), Effort { rounds })
}

fn search_sections(
  request: Job,
  bands: [ModeledBand],
  sections: [Size],
  effort: Effort,
) -> List<Step> {
  improve(request, bands, sections, first_timetable(request, bands, sections), effort)
}

fn all_sections(request: Job) -> List<Size> {
  List.filled_by(request.sections.size, section => section)
}

data Effort {
  rounds: Size,
  seed: Size = first_seed,
  temperature: F64 = first_temperature,  // At the start.
  most_misses: Int? = none,              // No change is taken that would leave more.
}

// Tries a change to these sections in each round, and returns the best timetable that it met.
fn improve(
  request: Job,
  bands: [ModeledBand],
  sections: [Size],
  take start: List<Step>,
  effort: Effort,
) -> List<Step> {
  var rng = random.new(u64(effort.seed)), next_replan = 0
  has_set_times = set_times.any_in(bands, sections)
  var current = start
  moves.tidy(request, bands, edit current, edit rng)
  var current_cost = cost.of_allowed(request, bands, current)
  var best = copy current, best_cost = current_cost
  for round in 0..effort.rounds {
    if current.is_empty() { break }
    var trial = copy current
    if round == next_replan {
      moves.replan(request, bands, sections, edit trial, edit rng)
      next_replan += rounds_per_replan(request, current)
    } else {
      moves.nudge(request, bands, edit trial, edit rng)
    }

    moves.tidy(request, bands, edit trial, edit rng)
    if has_set_times {
      set_times.restore(bands, if rng.chance(0.5) { :earlier } else { :later }, edit trial)
      spacing.close_gaps(bands, edit trial)
    }

    trial_cost = cost.of_timetable(request, bands, trial) else continue
    progress = F64(round) / F64(effort.rounds)
    temperature = effort.temperature * (last_temperature / effort.temperature).pow(progress)
    if rng.float() >= (F64(current_cost - trial_cost) / temperature).exp() { continue }
    if effort.most_misses is some(most) and cost.count_misses(request, bands, trial) > most {
      continue
    }

    current = trial
    current_cost = trial_cost
    if current_cost < best_cost {
      best = current
      best_cost = current_cost
    }
  }

  best
}

// Places the sections one after another, and shares the bowls out among them.
fn first_timetable(request: Job, bands: [ModeledBand], sections: [Size]) -> List<Step> {
  var steps = List<Step>()
  for at, section in sections {
    members = placement.bands_to_lighten(request, bands, section)
    most_bowls = (request.most_bowls() * (at + 1)).ceil_div(sections.size)
    placement.add_section(request, bands, section, members, :every_minute, most_bowls, edit steps)
  }

  // If the bands all got in each other's way, one on its own gives the search a start.
  for section in sections {
    for band in placement.bands_to_lighten(request, bands, section) {
      if not steps.is_empty() { return steps }
      placement.add_section(request, bands, section, [band], :every_minute, 1, edit steps)
    }
  }

  steps
}

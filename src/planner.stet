// Searches for a good timetable by simulated annealing. Nothing here is trusted: the sheet checks
// what it proposes.
import parallel
import random { Rng }
import ./cost
import ./forecast { ModeledBand }
import ./halves { Split }
import ./job { Job }
import ./mixing
import ./placement
import ./set_times
import ./timetable { Bowl, Step }
import ./spacing

// The effort is a count and the seed is fixed, so that a job always gets the same sheet.
const rounds_per_band = 15_000
const most_rounds = 200_000
const first_seed = 1

// Replanning costs about as much as a hundred shifts, or more if the timetable lasts for hours.
// With several bowls, each band also tries all those that its contact limit reaches back to.
fn rounds_per_replan(request: Job, steps: [Step]) -> Int {
  reach = if request.most_bowls() > 1 { min(2 * request.limits.contact_minutes, 1000) } else { 0 }
  max(spacing.finish_of(steps) / 2, max(reach, 100))
}

const longest_shift_minutes = 12
const chance_of_reordering = 0.25
const chance_of_own_bowl = 0.25
const chance_of_leaving_out = 0.15
const chance_of_remixing = 0.15
const chance_of_mixing_in_replan = 0.7
const chance_of_set_times_first = 0.7

// How much worse a timetable may be and still be tried, in cost's units, at the start and the end.
// The search can't pass through a timetable that takes a band too light, so it starts out willing
// to give up a whole miss to get around one.
const first_temperature = 30_000.0
const last_temperature = 15.0

// This is too cool to give up a hit, so it keeps what's good about the timetable that it starts
// from.
const polishing_temperature = 3000.0

// Each way to halve a head gets a search that's this many times shorter, and only a few get a whole
// one.
const haste_of_first_look = 12
const splits_searched_in_full = 3

// Bowls wall good timetables off from each other, so a small job with bowls is searched several
// times. Set times do that far more, so with those a whole head is too, up to this many bands.
const most_tries = 4
const largest_head = 60

fn rounds_for(bands: [ModeledBand], sections: [Size]) -> Size {
  min(rounds_per_band * bands.count(band => sections.has(band.section)), most_rounds)
}

pub fn plan(request: Job, bands: [ModeledBand]) -> List<Step> uses nothing {
  single = full_search(request.with_one_bowl(), bands, all_sections(request))
  if request.most_bowls() == 1 { single } else { with_more_bowls(request, bands, single) }
}

// `single` is the timetable that the job gets with one bowl.
fn with_more_bowls(request: Job, bands: [ModeledBand], single: List<Step>) -> List<Step> {
  claim cost.count_misses(request, bands, result) <= cost.count_misses(request, bands, single)

  rounds = rounds_for(bands, all_sections(request))
  most_misses = cost.count_misses(request, bands, single)
  several = full_search(request, bands, all_sections(request))
  var best = better(request, bands, single, several, most_misses)
  if cost.count_misses(request, bands, best) > 0 and in_halves(request, bands) is some(halved) {
    // The second half can often start before the first is rinsed.
    polish = Effort { rounds: rounds / 2, temperature: polishing_temperature }
    overlapped = improve(request, bands, all_sections(request), halved, polish)
    best = better(request, bands, best, halved, most_misses)
    best = better(request, bands, best, overlapped, most_misses)
  }

  // The lowest cost may be several slight misses in place of one bad one. But more bowls may never
  // bring more misses, so then the search starts again, and keeps to that.
  if cost.count_misses(request, bands, several) > most_misses {
    again = improve(request, bands, all_sections(request), best, Effort { rounds, most_misses })
    best = better(request, bands, best, again, most_misses)
  }

  best
}

// Returns `other` if it costs less than `best` and hasn't too many misses, and otherwise `best`.
fn better(
  request: Job,
  bands: [ModeledBand],
  take best: List<Step>,
  take other: List<Step>,
  most_misses: Int,
) -> List<Step> {
  is_cheaper = cost.of_allowed(request, bands, other) < cost.of_allowed(request, bands, best)
  if is_cheaper and cost.count_misses(request, bands, other) <= most_misses { other } else { best }
}

// A search of a whole head can settle on the wrong sections to share a bowl, so this tries the
// ways to share them out. Returns none if the head can't be done in two halves.
fn in_halves(request: Job, bands: [ModeledBand]) -> List<Step>? {
  splits = halves.splits(request, bands)
  quick = parallel.map(splits, split => plan_split(request, bands, split, :quick))
  costs = quick.map(steps => cost.of_allowed(request, bands, steps))
  best = quick[try costs.find_min_by(total => total)]
  if cost.count_misses(request, bands, best) == 0 { return best }

  // The job's own order is always among the few, since it's the one that a colorist would try.
  ranked = List.filled_by(splits.size, at => at).sorted_by(at => (at > 0, costs[at]))
  few = ranked.first_items(splits_searched_in_full)
  full = parallel.map(few, at => plan_split(request, bands, splits[at], :full))
  (full + [best]).min_by(steps => cost.of_allowed(request, bands, steps))
}

type Depth = quick | full

// Does one half and then the other. With a full search, each gets just the timetable that it would
// get as a job of its own with one bowl.
fn plan_split(request: Job, bands: [ModeledBand], split: Split, depth: Depth) -> List<Step> {
  one_bowl = request.with_one_bowl()
  var steps = List<Step>()
  for sections in [split.first, split.second] {
    var half = match depth {
      :quick => search_sections(one_bowl, bands, sections, Effort {
        rounds: rounds_for(bands, sections) / haste_of_first_look,
      })
      :full => full_search(one_bowl, bands, sections)
    }

    if not steps.is_empty() and not half.is_empty() {
      ready_at = spacing.finish_of(steps) + mixing.minutes(request)
      steps.push(mixing.step_before(request, ready_at, bowl: 2))
      for edit step in half { step.move_by(ready_at) }
    }

    steps.append(half)
  }

  steps
}

// The best of as many tries as the size of these sections allows.
fn full_search(request: Job, bands: [ModeledBand], sections: [Size]) -> List<Step> {
  rounds = rounds_for(bands, sections)
  is_a_head = bands.count(band => sections.has(band.section)) <= largest_head
  tries = if is_a_head and set_times.any_in(bands, sections) {
    most_tries
  } else if request.bowls is none {
    1
  } else {
    min(most_rounds / rounds, most_tries)
  }

  found = parallel.filled_by(tries, at => search_sections(request, bands, sections, Effort {
    rounds,
    seed: first_seed + at,
  }))

  found.min_by(steps => cost.of_allowed(request, bands, steps)) else panic("there's always one try")
}

// One search of the whole head, which starts from a first timetable and improves it.
pub fn search(request: Job, bands: [ModeledBand], rounds: Size) -> List<Step> {
  search_sections(request, bands, all_sections(request), Effort { rounds })
}

fn search_sections(
  request: Job,
  bands: [ModeledBand],
  sections: [Size],
  effort: Effort,
) -> List<Step> {
  improve(request, bands, sections, first_timetable(request, bands, sections), effort)
}

fn all_sections(request: Job) -> List<Size> {
  List.filled_by(request.sections.size, section => section)
}

data Effort {
  rounds: Size,
  seed: Size = first_seed,
  temperature: F64 = first_temperature,  // At the start.
  most_misses: Int? = none,              // No change is taken that would leave more.
}

// Tries a change to these sections in each round, and returns the best timetable that it met.
fn improve(
  request: Job,
  bands: [ModeledBand],
  sections: [Size],
  take start: List<Step>,
  effort: Effort,
) -> List<Step> {
  var rng = random.new(u64(effort.seed)), next_replan = 0
  has_set_times = set_times.any_in(bands, sections)
  var current = start
  tidy(request, bands, edit current, edit rng)
  var current_cost = cost.of_allowed(request, bands, current)
  var best = copy current, best_cost = current_cost
  for round in 0..effort.rounds {
    if current.is_empty() { break }
    var trial = copy current
    if round == next_replan {
      replan(request, bands, sections, edit trial, edit rng)
      next_replan += rounds_per_replan(request, current)
    } else if request.most_bowls() > 1 and rng.chance(chance_of_remixing) {
      remix(request, edit trial, edit rng)
      if rng.chance(0.5) { shift(bands, edit trial, edit rng) }
    } else if rng.chance(chance_of_reordering) {
      reorder(request, bands, edit trial, edit rng)
      if rng.chance(0.5) { shift(bands, edit trial, edit rng) }
    } else {
      shift(bands, edit trial, edit rng)
    }

    tidy(request, bands, edit trial, edit rng)
    if has_set_times {
      set_times.restore(bands, if rng.chance(0.5) { :earlier } else { :later }, edit trial)
      spacing.close_gaps(bands, edit trial)
    }

    trial_cost = cost.of_timetable(request, bands, trial) else continue
    progress = F64(round) / F64(effort.rounds)
    temperature = effort.temperature * (last_temperature / effort.temperature).pow(progress)
    if rng.float() >= (F64(current_cost - trial_cost) / temperature).exp() { continue }
    if effort.most_misses is some(most) and cost.count_misses(request, bands, trial) > most {
      continue
    }

    current = trial
    current_cost = trial_cost
    if current_cost < best_cost {
      best = current
      best_cost = current_cost
    }
  }

  best
}

// Places the sections one after another, and shares the bowls out among them.
fn first_timetable(request: Job, bands: [ModeledBand], sections: [Size]) -> List<Step> {
  var steps = List<Step>()
  for at, section in sections {
    members = placement.bands_to_lighten(request, bands, section)
    most_bowls = (request.most_bowls() * (at + 1)).ceil_div(sections.size)
    placement.add_section(request, bands, section, members, :every_minute, most_bowls, edit steps)
  }

  // If the bands all got in each other's way, one on its own gives the search a start.
  for section in sections {
    for band in placement.bands_to_lighten(request, bands, section) {
      if not steps.is_empty() { return steps }
      placement.add_section(request, bands, section, [band], :every_minute, 1, edit steps)
    }
  }

  steps
}

// Takes out up to three sections, and puts them back in any order.
fn replan(
  request: Job,
  bands: [ModeledBand],
  sections: [Size],
  edit steps: List<Step>,
  edit rng: Rng,
) {
  var taken = List<Size>()
  for _ in 0..=rng.below(3) { taken.push_unique(sections[rng.below(sections.size)]) }
  steps.retain(step => not (section_for(bands, step) is some(section) and taken.has(section)))
  if request.most_bowls() > 1 { tidy(request, bands, edit steps, edit rng) }
  for section in taken {
    var members = placement.bands_to_lighten(request, bands, section)
    rng.shuffle(edit members)

    // A bowl's time is scarce, so it may be better to leave a band out.
    if request.bowls is not none and members.size > 1 and rng.chance(chance_of_leaving_out) {
      _ = members.pop()
    }

    // A band with a set time has only one start, so it usually gets to take that first.
    if set_times.any_in(bands, [section]) and rng.chance(chance_of_set_times_first) {
      members.sort_by(band => bands[band].given.leave_on_minutes is none)
    }

    // A section takes any bowl that helps it, so sometimes it has to leave them for the others.
    may_mix = request.most_bowls() > 1 and rng.chance(chance_of_mixing_in_replan)
    most_bowls = if may_mix { request.most_bowls() } else { 1 }
    placement.add_section(request, bands, section, members, :quick, most_bowls, edit steps)
  }
}

// Does without one of the bowls, or mixes one more, or both.
fn remix(request: Job, edit steps: List<Step>, edit rng: Rng) {
  mixes = steps.filter(step => step.work is :mix(_))
  has_no_spare = timetable.bowls_used(steps) == request.most_bowls()
  if (has_no_spare or rng.chance(0.5)) and rng.choice(mixes) is some(dropped) {
    steps.retain(step => step != dropped)
    if rng.chance(0.5) { return }
  }

  at = rng.below(steps.size)
  steps.insert(at, mixing.step_before(request, steps[at].start))
}

// After a change, has each bowl mixed just as it's needed, and removes the needless waits.
fn tidy(request: Job, bands: [ModeledBand], edit steps: List<Step>, edit rng: Rng) {
  if request.most_bowls() > 1 {
    mixing.settle(request, edit steps)
    spacing.push_apart(edit steps, edit rng)
  }

  spacing.close_gaps(bands, edit steps)
}

// Gives one band a new place before its section's rinse, even if it had none, and pushes the other
// steps out of its way. It may get a fresh bowl too. Replanning can't find these timetables, since
// there each band takes the time that's best for itself and moves no other.
fn reorder(request: Job, bands: [ModeledBand], edit steps: List<Step>, edit rng: Rng) {
  section = section_for(bands, steps[rng.below(steps.size)]) else return
  band = rng.choice(placement.bands_to_lighten(request, bands, section))
    else panic("a section is only planned if it has a band to lighten")
  own_steps = steps.filter(step => section_for(bands, step) == section)
  minutes = bands[band].given.apply_minutes
  start = rng.between(own_steps[0].start - minutes, own_steps[own_steps.size - 1].start)

  steps.retain(step => step.work != :apply(band))
  spacing.insert(edit steps, Step { start, end: start + minutes, work: :apply(band) })
  if request.most_bowls() > 1 and rng.chance(chance_of_own_bowl) {
    at = steps.find_where(step => step.work == :apply(band)) else panic("it was just put in")
    steps.insert(at, mixing.step_before(request, start))
  }

  spacing.push_apart(edit steps, edit rng)
}

type Group = one_step | its_section | all_that_follow

// Moves some steps by a few minutes, and pushes the others out of their way.
fn shift(bands: [ModeledBand], edit steps: List<Step>, edit rng: Rng) {
  chosen = rng.below(steps.size)
  section = section_for(bands, steps[chosen])
  group = Group.all[rng.below(Group.all.size)]
  distance = 1 + rng.below(1 + rng.below(longest_shift_minutes))  // Short shifts are commonest.
  minutes = if rng.chance(0.5) { distance } else { -distance }
  var is_moved = false
  for at, edit step in reverse steps {
    // A bowl goes with its first application.
    is_moved = (is_moved and step.work is :mix(_)) or match group {
      :one_step => at == chosen
      :its_section => section_for(bands, step) == section
      :all_that_follow => at >= chosen
    }

    if is_moved { step.move_by(minutes) }
  }

  steps.sort_by(step => step.start + step.end)
  spacing.push_apart(edit steps, edit rng)
}

// Returns none for mixing, since a bowl may serve several sections.
fn section_for(bands: [ModeledBand], step: Step) -> Size? {
  match step.work {
    :apply(band) => bands[band].section
    :rinse(section) => section
    :mix(_) => none
  }
}

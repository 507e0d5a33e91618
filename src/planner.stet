// Chooses among searches for a job's timetable. Nothing here is trusted: the sheet checks what it
// proposes.
import parallel
import ./cost
import ./forecast { ModeledBand }
import ./halves { Split }
import ./job { Job }
import ./mixing
import ./search { Effort }
import ./spacing
import ./timetable { Step }

// This is too cool to give up a hit, so it keeps what's good about the timetable that it starts
// from.
const polishing_temperature = 3000.0

// Each way to halve a head gets a search that's this many times shorter, and only a few get a whole
// one.
const haste_of_first_look = 12
const splits_searched_in_full = 3

pub fn plan(request: Job, bands: [ModeledBand]) -> List<Step> uses nothing {
  single = search.best_of_several(request.with_one_bowl(), bands, request.all_sections())
  if request.most_bowls() == 1 { single } else { with_more_bowls(request, bands, single) }
}

// `single` is the timetable that the job gets with one bowl.
fn with_more_bowls(request: Job, bands: [ModeledBand], single: List<Step>) -> List<Step> {
  claim cost.count_misses(request, bands, result) <= cost.count_misses(request, bands, single)

  sections = request.all_sections()
  rounds = search.rounds_for(bands, sections)
  most_misses = cost.count_misses(request, bands, single)
  several = search.best_of_several(request, bands, sections)
  var best = better(request, bands, single, several, most_misses)
  if cost.count_misses(request, bands, best) > 0 and in_halves(request, bands) is some(halved) {
    // The second half can often start before the first is rinsed.
    polish = Effort { rounds: rounds / 2, temperature: polishing_temperature }
    overlapped = search.improve(request, bands, sections, halved, polish)
    best = better(request, bands, best, halved, most_misses)
    best = better(request, bands, best, overlapped, most_misses)
  }

  // The lowest cost may be several slight misses in place of one bad one. But more bowls may never
  // bring more misses, so then the search starts again, and keeps to that.
  if cost.count_misses(request, bands, several) > most_misses {
    again = search.improve(request, bands, sections, best, Effort { rounds, most_misses })
    best = better(request, bands, best, again, most_misses)
  }

  best
}

// Returns `other` if it costs less than `best` and hasn't too many misses, and otherwise `best`.
fn better(
  request: Job,
  bands: [ModeledBand],
  take best: List<Step>,
  take other: List<Step>,
  most_misses: Int,
) -> List<Step> {
  is_cheaper = cost.of_allowed(request, bands, other) < cost.of_allowed(request, bands, best)
  if is_cheaper and cost.count_misses(request, bands, other) <= most_misses { other } else { best }
}

// A search of a whole head can settle on the wrong sections to share a bowl, so this tries the
// ways to share them out. Returns none if the head can't be done in two halves.
fn in_halves(request: Job, bands: [ModeledBand]) -> List<Step>? {
  splits = halves.splits(request, bands)
  quick = parallel.map(splits, split => plan_split(request, bands, split, :quick))
  costs = quick.map(steps => cost.of_allowed(request, bands, steps))
  best = quick[try costs.find_min_by(total => total)]
  if cost.count_misses(request, bands, best) == 0 { return best }

  // The job's own order is always among the few, since it's the one that a colorist would try.
  ranked = List.filled_by(splits.size, at => at).sorted_by(at => (at > 0, costs[at]))
  few = ranked.first_items(splits_searched_in_full)
  full = parallel.map(few, at => plan_split(request, bands, splits[at], :full))
  (full + [best]).min_by(steps => cost.of_allowed(request, bands, steps))
}

type Depth = quick | full

// Does one half and then the other. With a full search, each gets just the timetable that it would
// get as a job of its own with one bowl.
fn plan_split(request: Job, bands: [ModeledBand], split: Split, depth: Depth) -> List<Step> {
  one_bowl = request.with_one_bowl()
  var steps = List<Step>()
  for sections in [split.first, split.second] {
    var half = match depth {
      :quick => search.from_scratch(one_bowl, bands, sections, Effort {
        rounds: search.rounds_for(bands, sections) / haste_of_first_look,
      })
      :full => search.best_of_several(one_bowl, bands, sections)
    }

    if not steps.is_empty() and not half.is_empty() {
      ready_at = spacing.finish_of(steps) + mixing.minutes(request)
      steps.push(mixing.step_before(request, ready_at, bowl: 2))
      for edit step in half { step.move_by(ready_at) }
    }

    steps.append(half)
  }

  steps
}

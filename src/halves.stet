// Plans a head in two halves, with a bowl for each.
import parallel
import random
import ./cost
import ./forecast { ModeledBand }
import ./job { Job }
import ./mixing
import ./placement
import ./search { Effort }
import ./spacing
import ./timetable { Bowl, Step }

// Each half lists its sections in the job's order.
data Split { first: List<Size>, second: List<Size> }

// There are ten ways to halve five or six sections. With more, this many are drawn.
const most_splits = 10
const draws = 200
const seed = 1

// Each way to halve a head gets a search that's this many times shorter, and only a few get a whole
// one.
const haste_of_first_look = 12
const splits_searched_in_full = 3

// A search of a whole head can settle on the wrong sections to share a bowl, so this tries the
// ways to share them out. Returns none if the head can't be done in two halves.
pub fn plan(request: Job, bands: [ModeledBand]) -> List<Step>? {
  splits = ways_to_split(request, bands)
  quick = parallel.map(splits, split => plan_split(request, bands, split, :quick))
  costs = quick.map(steps => cost.of_allowed(request, bands, steps))
  best = quick[try costs.find_min_by(total => total)]
  if cost.count_misses(request, bands, best) == 0 { return best }

  // The job's own order is always among the few, since it's the one that a colorist would try.
  ranked = List.filled_by(splits.size, at => at).sorted_by(at => (at > 0, costs[at]))
  few = ranked.first_items(splits_searched_in_full)
  full = parallel.map(few, at => plan_split(request, bands, splits[at], :full))
  (full + [best]).min_by(steps => cost.of_allowed(request, bands, steps))
}

type Depth = quick | full

// Does one half and then the other. With a full search, each gets just the timetable that it would
// get as a job of its own with one bowl.
fn plan_split(request: Job, bands: [ModeledBand], split: Split, depth: Depth) -> List<Step> {
  one_bowl = request.with_one_bowl()
  var steps = List<Step>()
  for sections in [split.first, split.second] {
    var half = match depth {
      :quick => search.from_scratch(one_bowl, bands, sections, Effort {
        rounds: search.rounds_for(bands, sections) / haste_of_first_look,
      })
      :full => search.best_of_several(one_bowl, bands, sections)
    }

    if not steps.is_empty() and not half.is_empty() {
      ready_at = spacing.finish_of(steps) + mixing.minutes(request)
      steps.push(mixing.step_for(request, Bowl { number: 2, ready_at }))
      for edit step in half { step.move_by(ready_at) }
    }

    steps.append(half)
  }

  steps
}

// Returns the splits in which each half could be applied before its bowl is past its time. The
// job's own order comes first.
fn ways_to_split(request: Job, bands: [ModeledBand]) -> List<Split> {
  var order = request.all_sections()
  var rng = random.new(seed), found = List<Split>()
  if order.size < 2 { return found }

  for _ in 0..draws {
    split = split_at(order, order.size / 2)
    if fits(request, bands, split.first) and fits(request, bands, split.second) {
      found.push_unique(split)
    }

    if found.size == most_splits { break }
    rng.shuffle(edit order)
  }

  found
}

// It makes no difference which half is done first, so that's always the one with the first section.
fn split_at(order: [Size], middle: Size) -> Split {
  (a, b) = (order[..middle].sorted(), order[middle..].sorted())
  if a[0] < b[0] { Split { first: a, second: b } } else { Split { first: b, second: a } }
}

fn fits(request: Job, bands: [ModeledBand], half: [Size]) -> Bool {
  wanted = half.flat_map(section => placement.bands_to_lighten(request, bands, section))
  request.bowl_lasts(wanted.sum(band => bands[band].given.apply_minutes))
}

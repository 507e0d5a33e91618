// The ways to do a head in two halves, with a bowl for each.
import random
import ./forecast { ModeledBand }
import ./job { Job }
import ./placement

// Each half lists its sections in the job's order.
pub data Split { first: List<Size>, second: List<Size> }

// There are ten ways to halve five or six sections. With more, this many are drawn.
const most_splits = 10
const draws = 200
const seed = 1

// Returns the splits in which each half could be applied before its bowl is past its time. The
// job's own order comes first.
pub fn splits(request: Job, bands: [ModeledBand]) -> List<Split> {
  var order = request.all_sections()
  var rng = random.new(seed), found = List<Split>()
  if order.size < 2 { return found }

  for _ in 0..draws {
    split = split_at(order, order.size / 2)
    if fits(request, bands, split.first) and fits(request, bands, split.second) {
      found.push_unique(split)
    }

    if found.size == most_splits { break }
    rng.shuffle(edit order)
  }

  found
}

// It makes no difference which half is done first, so that's always the one with the first section.
fn split_at(order: [Size], middle: Size) -> Split {
  (a, b) = (order[..middle].sorted(), order[middle..].sorted())
  if a[0] < b[0] { Split { first: a, second: b } } else { Split { first: b, second: a } }
}

fn fits(request: Job, bands: [ModeledBand], half: [Size]) -> Bool {
  wanted = half.flat_map(section => placement.bands_to_lighten(request, bands, section))
  request.bowl_lasts(wanted.sum(band => bands[band].given.apply_minutes))
}

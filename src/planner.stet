// Chooses among searches for a job's timetable. Nothing that a search does is trusted: the sheet
// checks what it proposes.
import ./cost
import ./forecast { ModeledBand }
import ./halves
import ./job { Job }
import ./search { Effort }
import ./timetable { Step }

// This is too cool to give up a hit, so it keeps what's good about the timetable that it starts
// from.
const polishing_temperature = 3000.0

pub fn plan(request: Job, bands: [ModeledBand]) -> List<Step> uses nothing {
  single = search.best_of_several(request.with_one_bowl(), bands, request.all_sections())
  if request.may_mix_again() { with_more_bowls(request, bands, single) } else { single }
}

// `single` is the timetable that the job gets with one bowl.
fn with_more_bowls(request: Job, bands: [ModeledBand], single: List<Step>) -> List<Step> {
  claim cost.count_misses(request, bands, result) <= cost.count_misses(request, bands, single)

  sections = request.all_sections()
  rounds = search.rounds_for(bands, sections)
  most_misses = cost.count_misses(request, bands, single)
  several = search.best_of_several(request, bands, sections)
  var best = better(request, bands, single, several, most_misses)
  if cost.count_misses(request, bands, best) > 0 and halves.plan(request, bands) is some(halved) {
    // The second half can often start before the first is rinsed.
    polish = Effort { rounds: rounds / 2, temperature: polishing_temperature }
    overlapped = search.improve(request, bands, sections, halved, polish)
    best = better(request, bands, best, halved, most_misses)
    best = better(request, bands, best, overlapped, most_misses)
  }

  // The lowest cost may be several slight misses in place of one bad one. But more bowls may never
  // bring more misses, so then the search starts again, and keeps to that.
  if cost.count_misses(request, bands, several) > most_misses {
    again = search.improve(request, bands, sections, best, Effort { rounds, most_misses })
    best = better(request, bands, best, again, most_misses)
  }

  best
}

// Returns `other` if it costs less than `best` and hasn't too many misses, and otherwise `best`.
fn better(
  request: Job,
  bands: [ModeledBand],
  take best: List<Step>,
  take other: List<Step>,
  most_misses: Int,
) -> List<Step> {
  is_cheaper = cost.of_allowed(request, bands, other) < cost.of_allowed(request, bands, best)
  if is_cheaper and cost.count_misses(request, bands, other) <= most_misses { other } else { best }
}

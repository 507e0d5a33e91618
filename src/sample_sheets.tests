// The ways that a test gets from a job to a sheet, and reads one. An unsafe timetable makes them
// panic.
import ./cost
import ./forecast { ModeledBand }
import ./job { Job }
import ./planner
import ./samples { apply, rinse }
import ./search { Effort }
import ./sheet { Sheet }
import ./timetable { Step }

// What the command would print.
pub fn planned(request: Job) -> Sheet {
  bands = forecast.model_bands(request)
  Sheet(request, bands, planner.plan(request, bands))
}

// One search of the whole head, which is far quicker than planning unless it has many rounds.
pub fn searched(request: Job, rounds: Size = 300) -> Sheet {
  bands = forecast.model_bands(request)
  steps = search.from_scratch(request, bands, request.all_sections(), Effort { rounds })
  Sheet(request, bands, steps)
}

pub fn with_steps(request: Job, steps: List<Step>) -> Sheet {
  Sheet(request, forecast.model_bands(request), steps)
}

// The tests' own count, which shares no code with the sheet's or the planner's.
pub fn misses_of(sheet: Sheet) -> Int {
  target = sheet.request.target
  sheet.rows.count(row => (row.forecast.level - target.level).abs() > target.tolerance)
}

pub fn cost_of(sheet: Sheet) -> Int { cost.of_allowed(sheet.request, sheet.bands, sheet.steps) }

// Each band's contact time, or none if it gets no lightener.
pub fn contacts_of(sheet: Sheet) -> List<Int?> {
  List.filled_by(
    sheet.rows.size,
    at => sheet.bands[at].contact_minutes(try sheet.rows[at].coat?.exposure),
  )
}

pub fn levels_of(sheet: Sheet) -> List<job.Tenths> { sheet.rows.map(row => row.forecast.level) }

// Tries every rinse for a job with one band.
pub fn lowest_cost_alone(request: Job, bands: [ModeledBand]) -> Int {
  var lowest = 0
  for rinse_at in 0..request.limits.contact_minutes {
    steps = [apply(0, 0, bands[0].given.apply_minutes), rinse(0, rinse_at, bands[0].rinse_minutes)]
    lowest = min(lowest, cost.of_timetable(request, bands, steps) else continue)
  }

  lowest
}

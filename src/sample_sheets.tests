// The ways that a test gets from a job to a sheet. Like any sheet, these panic at an unsafe step.
import ./cost
import ./forecast
import ./job { Job }
import ./planner
import ./sheet { Sheet }
import ./timetable { Step }

// What the command would print.
pub fn planned(request: Job) -> Sheet {
  bands = forecast.model_bands(request)
  Sheet(request, bands, planner.plan(request, bands))
}

// One search of the whole head, which is far quicker than planning unless it has many rounds.
pub fn searched(request: Job, rounds: Size = 300) -> Sheet {
  bands = forecast.model_bands(request)
  Sheet(request, bands, planner.search(request, bands, rounds))
}

pub fn with_steps(request: Job, steps: List<Step>) -> Sheet {
  Sheet(request, forecast.model_bands(request), steps)
}

// The tests' own count, which shares no code with the sheet's or the planner's.
pub fn misses_of(sheet: Sheet) -> Int {
  target = sheet.request.target
  sheet.rows.count(row => (row.forecast.level - target.level).abs() > target.tolerance)
}

pub fn cost_of(sheet: Sheet) -> Int { cost.of_allowed(sheet.request, sheet.bands, sheet.steps) }

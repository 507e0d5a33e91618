// How the planner compares timetables that keep the limits. The lowest total is the best.
import ./forecast { Band, Exposure }
import ./job { Job, Target, Tenths }

// Hitting the target comes first. A miss is as bad as half a level of distance, and too light
// counts double, since hair can be lightened again but can't be given its pigment back.
const per_miss = 20_000
const per_tenth_too_dark = 4000
const per_tenth_too_light = 8000

// After that, it's better to be close to the target, to finish sooner and to do less damage.
const per_squared_tenth_off = 40
pub const per_minute = 10
const per_tenth_of_damage = 1

fn of_level(level: Tenths, target: Target) -> Int {
  miss = if level < target.darkest() {
    per_miss + per_tenth_too_dark * (target.darkest() - level).units
  } else if level > target.lightest() {
    per_miss + per_tenth_too_light * (level - target.lightest()).units
  } else {
    0
  }

  miss + per_squared_tenth_off * (level - target.level).units.pow(2)
}

// What an exposure costs compared with leaving the band alone, which is a negative number. Returns
// none if the limits don't allow it, or if the band would be better off without it.
pub fn of_exposure(request: Job, band: Band, exposure: Exposure) -> Int? {
  if exposure.apply_at < 0 or exposure.rinse_at < exposure.apply_at + band.given.apply_minutes {
    return none
  }

  if band.contact_minutes(exposure) > request.limits.contact_minutes { return none }
  damage = band.damage(exposure)
  if damage > request.limits.damage { return none }

  change = of_level(band.level(exposure), request.target)
    - of_level(band.given.level, request.target)
    + per_tenth_of_damage * (damage - band.given.damage).units
  if change < 0 { change } else { none }
}

test "a closer shade is better, and too dark is better than too light" {
  best_first: List<Tenths> = [8, 7.9, 8.2, 7.7, 7.6, 8.4, 7, 9]
  costs = best_first.map(level => of_level(level, Target { level: 8, tolerance: 0.3 }))
  expect costs.is_sorted() and Set.of(costs).size == costs.size
}

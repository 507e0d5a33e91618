// How the planner compares timetables that keep the limits. The lowest total is the best.
import ./forecast { Exposure, ModeledBand }
import ./job { Job, Target, Tenths }
import ./spacing
import ./timetable { Bowl, Step }

// Hitting the target comes first. A miss is as bad as half a level of distance.
const per_miss = 20_000
const per_tenth_too_dark = 4000

// After that, it's better to be close to the target, to finish sooner and to do less damage.
const per_squared_tenth_off = 40
pub const per_minute = 10
const per_tenth_of_damage = 1

// Product costs money, so each bowl after the first weighs as much as finishing half an hour later.
pub const per_bowl = 30 * per_minute

// Returns none for a level that's too light. No gain makes up for that, since hair can be lightened
// again but can't be given its pigment back.
fn of_level(level: Tenths, target: Target) -> Int? {
  if level > target.lightest() { return none }

  miss = if level < target.darkest() {
    per_miss + per_tenth_too_dark * (target.darkest() - level).units
  } else {
    0
  }

  miss + per_squared_tenth_off * (level - target.level).units.pow(2)
}

// What an exposure costs compared with leaving the band alone, which is a negative number. Returns
// none if the limits or the band's set time don't allow it, or if it would gain too little.
pub fn of_exposure(request: Job, band: ModeledBand, exposure: Exposure) -> Int? {
  if exposure.apply_at < 0 or exposure.rinse_at < exposure.apply_at + band.given.apply_minutes {
    return none
  }

  if not request.bowl_lasts(exposure.apply_at + band.given.apply_minutes) { return none }
  if band.contact_minutes(exposure) > request.limits.contact_minutes { return none }
  if not band.given.may_stay_on_for(band.contact_minutes(exposure)) { return none }
  damage = band.damage(exposure)
  if damage > request.limits.damage { return none }

  level = band.level(exposure)
  if not band.given.gains_enough_at(level, request.target) { return none }

  after = try of_level(level, request.target)
  before = try of_level(band.given.level, request.target)
  change = after - before + per_tenth_of_damage * (damage - band.given.damage).units
  if change < 0 { change } else { none }
}

// Returns none if there are too many bowls, or if a band is applied too late for its bowl or its
// rinse, would pass a limit, wouldn't get its set time or gains too little.
pub fn of_timetable(request: Job, bands: [ModeledBand], steps: [Step]) -> Int? {
  var rinse_at = List<Int?>.filled(request.sections.size, none)
  for step in steps {
    if step.work is :rinse(section) { rinse_at[section] = step.start }
  }

  var total = per_minute * spacing.finish_of(steps), bowl = timetable.first_bowl
  for step in steps {
    match step.work {
      :rinse(_) => {}
      :mix(number) => {
        if number > request.most_bowls() { return none }
        bowl = Bowl { number, ready_at: step.end }
        total += per_bowl
      }
      :apply(band) => {
        exposure = bowl.exposure(step.start, try rinse_at[bands[band].section])
        total += try of_exposure(request, bands[band], exposure)
      }
    }
  }

  total
}

// The same, for steps that the planner has already kept within the rules.
pub fn of_allowed(request: Job, bands: [ModeledBand], steps: [Step]) -> Int {
  of_timetable(request, bands, steps) else panic("placement and the search keep the limits")
}

// How many bands these steps leave outside the tolerance.
pub fn count_misses(request: Job, bands: [ModeledBand], steps: [Step]) -> Int {
  var misses = 0
  for at, band in bands {
    level = band.forecast(timetable.coat_of(steps, at, band.section)?.exposure).level
    if request.target.is_missed_by(level) { misses += 1 }
  }

  misses
}

// Whatever the target, just the shades that are too light are ruled out. Of the others, a hit beats
// a miss, and closer beats farther.
pub proof fn prefers_the_target(a: job.Level, b: job.Level, target: Target) {
  spec a_off = a.units - target.level.units
  spec b_off = b.units - target.level.units
  claim (of_level(a, target) is none) == (a_off > target.tolerance.units)
  claim if of_level(a, target) is some(a_cost) and of_level(b, target) is some(b_cost) {
    (if a_off.abs() <= target.tolerance.units < b_off.abs() { a_cost < b_cost })
      and (if b_off < a_off <= 0 or 0 <= a_off < b_off { a_cost < b_cost })
  }

  prove a_off.power(2) == a_off * a_off and b_off.power(2) == b_off * b_off
}

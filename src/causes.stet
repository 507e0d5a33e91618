// Why a band misses the target.
import ./forecast { Exposure, ModeledBand }
import ./job { Job }
import ./timetable { Coat, Step }

pub type Cause =
  | gets_set_time                 // It stays on for its set time, and that isn't enough.
  | already_lighter               // It came lighter than the tolerance allows.
  | outlasts_bowl                 // It takes longer to apply than a bowl lasts.
  | set_time_clashes(band: Size)  // This other band is applied when it would have to be.
  | set_time_fails(SetTimeFault)  // It gets no lightener, and its set time wouldn't do.
  | held_back(Obstacle)           // Its time isn't set, and no time would do.
  | no_time_found                 // It would hit alone, with a fresh bowl.

// What's wrong with a band's set time, for that band alone with a fresh bowl.
pub type SetTimeFault =
  | leaves_no_room
  | over_contact_limit
  | over_damage_limit
  | lifts_too_far
  | falls_short

// What stops a band from hitting at any time, for that band alone with a fresh bowl.
pub type Obstacle = bowl_too_weak | lifts_too_fast | contact_limit | damage_limit

pub fn of_miss(
  request: Job,
  bands: [ModeledBand],
  steps: [Step],
  band: ModeledBand,
  coat: Coat?,
) -> Cause {
  claim (result is :gets_set_time) == (band.given.leave_on_minutes is not none and coat is not none)
  claim if result is :set_time_clashes(other) {
    coat is none and is_kept_out_by(bands, steps, band, other)
  }

  has_set_time = band.given.leave_on_minutes is not none
  if has_set_time and coat is not none { return :gets_set_time }
  if band.given.level > request.target.lightest() { return :already_lighter }
  if not request.bowl_lasts(band.given.apply_minutes) { return :outlasts_bowl }
  if not has_set_time {
    return if obstacle_for(request, band) is some(found) {
      :held_back(found)
    } else {
      :no_time_found
    }
  }

  // A time that falls short is still given if it helps, so there a clash is the better reason.
  fault = set_time_fault(request, band)
  if fault is none | some(:falls_short) and first_clash(bands, steps, band) is some(other) {
    return :set_time_clashes(other)
  }

  if fault is some(found) { :set_time_fails(found) } else { :no_time_found }
}

// Returns none if the band has no set time, or if that time would take it to the target.
pub fn set_time_fault(request: Job, band: ModeledBand) -> SetTimeFault? {
  fresh = Exposure { apply_at: 0, rinse_at: try band.set_minutes_to_rinse() }
  if fresh.rinse_at < band.given.apply_minutes { return :leaves_no_room }
  if band.contact_minutes(fresh) > request.limits.contact_minutes { return :over_contact_limit }
  if band.damage(fresh) > request.limits.damage { return :over_damage_limit }
  level = band.level(fresh)
  if level > request.target.lightest() { return :lifts_too_far }
  if level < request.target.darkest() { :falls_short } else { none }
}

// Returns none if some time would take the band to the target.
fn obstacle_for(request: Job, band: ModeledBand) -> Obstacle? {
  if band.final_level() < request.target.darkest() { return :bowl_too_weak }
  if band.skips_over(request.target) { return :lifts_too_fast }

  // Without the limits it would get there. Leave it in a fresh mixture a minute longer each time,
  // and see what happens first.
  var exposure = Exposure { apply_at: 0, rinse_at: band.given.apply_minutes }
  while band.contact_minutes(exposure) <= request.limits.contact_minutes {
    if band.damage(exposure) > request.limits.damage { return :damage_limit }
    if band.level(exposure) >= request.target.darkest() { return none }
    exposure.rinse_at += 1
  }

  :contact_limit
}

// The first band that gets its own set time, and is applied when this one would have to be.
fn first_clash(bands: [ModeledBand], steps: [Step], band: ModeledBand) -> Size? {
  for index, other in bands {
    if band.clashes_with(other) and steps.any(step => step.work == :apply(index)) { return index }
  }

  none
}

// The times are counted back from the end of the rinse.
pub spec fn would_overlap(a: ModeledBand, b: ModeledBand) -> Bool {
  a.section == b.section
    and a.given.leave_on_minutes is some(a_start)
    and b.given.leave_on_minutes is some(b_start)
    and max(a_start - a.given.apply_minutes, b_start - b.given.apply_minutes)
      < min(a_start, b_start)
}

pub spec fn is_kept_out_by(
  bands: [ModeledBand],
  steps: [Step],
  band: ModeledBand,
  other: Size,
) -> Bool {
  other < bands.size
    and steps.any(step => step.work == :apply(other))
    and would_overlap(band, bands[other])
}

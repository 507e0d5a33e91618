// Finds the best time and bowl for one band, once its section's rinse has a time. Every list of
// steps here is in order, with no overlaps.
import ./cost
import ./forecast { Exposure, ModeledBand }
import ./job { Job }
import ./mixing { Spell }
import ./timetable { Step }

// A band is applied from the bowl of one of the spells, or from a fresh one that follows it.
pub data Slot { start: Int, cost: Int, spell: Size, is_fresh: Bool }

// The ideal start from a fresh bowl is the same after any spell, so it's found once and passed in.
type Source = spells_own | fresh(ideal_start: Int)

// A bowl that a band could be applied from, and the time within which that has to be done. A fresh
// bowl has to be mixed within that time too.
data Window { spell: Size, source: Source, from: Int, until: Int }

// Returns the best bowl and free time for a band, or none if it's better left alone. A fresh bowl
// only comes after another's last application, so that no other band's bowl changes.
pub fn best_for(
  request: Job,
  band: ModeledBand,
  rinse_at: Int,
  steps: [Step],
  spells: [Spell],
  ideal_fresh_start: Int?,  // None if there's no bowl to spare.
) -> Slot? {
  var best: Slot? = none
  for at, spell in spells {
    until = min(spells.get(at + 1)?.mixed_at else rinse_at, rinse_at)
    expires_at = spell.ready_at + (request.bowls?.use_within_minutes else until)
    own = Window {
      spell: at,
      source: :spells_own,
      from: spell.ready_at,
      until: min(until, expires_at),
    }

    try_window(request, band, rinse_at, steps, own, edit best)
    if ideal_fresh_start is some(start) {
      fresh = Window { spell: at, source: :fresh(start), from: spell.used_until, until }
      try_window(request, band, rinse_at, steps, fresh, edit best)
    }
  }

  best
}

// Tries the nearest free time on each side of the band's ideal start, and keeps any that's cheaper
// than `best`, or than leaving the band alone.
fn try_window(
  request: Job,
  band: ModeledBand,
  rinse_at: Int,
  steps: [Step],
  window: Window,
  edit best: Slot?,
) {
  // These times are for when the colorist begins work, which for a fresh bowl is its mixing.
  is_fresh = window.source is :fresh(_)
  mix_minutes = if is_fresh { mixing.minutes(request) } else { 0 }
  work_minutes = mix_minutes + band.given.apply_minutes
  latest = window.until - work_minutes
  if latest < max(window.from, earliest_start(request, band, rinse_at) - mix_minutes) { return }

  ideal = match window.source {
    :spells_own => window.from + ideal_start(request, band, rinse_at - window.from)
    :fresh(start) => start - mix_minutes
  }

  for begins_at in [
    free_from(steps, max(ideal, window.from), work_minutes),
    free_until(steps, min(ideal - 1, latest), work_minutes),
  ] {
    if not (window.from <= begins_at <= latest) { continue }
    start = begins_at + mix_minutes
    (ready_at, bowl_cost) = if is_fresh { (start, cost.per_bowl) } else { (window.from, 0) }
    exposure = Exposure { apply_at: start - ready_at, rinse_at: rinse_at - ready_at }
    total = bowl_cost + (cost.of_exposure(request, band, exposure) else continue)
    if total < (best?.cost else 0) {
      best = Slot { start, cost: total, spell: window.spell, is_fresh }
    }
  }
}

// The earliest start that the contact limit allows.
fn earliest_start(request: Job, band: ModeledBand, rinse_at: Int) -> Int {
  rinse_at + band.rinse_minutes - request.limits.contact_minutes
}

// The earliest start that passes neither a limit nor the target. An earlier start means a stronger
// mixture for a longer time, so both lift and damage only grow with it, and bisection finds this.
// A band with a set time has just one start, wherever that takes it.
fn ideal_start(request: Job, band: ModeledBand, rinse_at: Int) -> Int {
  if band.set_minutes_to_rinse() is some(minutes) { return rinse_at - minutes }

  var low = max(earliest_start(request, band, rinse_at), 0)
  var high = rinse_at - band.given.apply_minutes + 1
  while low < high {
    exposure = Exposure { apply_at: (low + high) / 2, rinse_at }
    if goes_too_far(request, band, exposure) {
      low = exposure.apply_at + 1
    } else {
      high = exposure.apply_at
    }
  }

  low
}

// The longest time from a fresh bowl until the rinse that passes neither a limit nor the target,
// unless the band's time is set.
pub fn ideal_fresh_minutes(request: Job, band: ModeledBand) -> Int {
  if band.set_minutes_to_rinse() is some(minutes) { return minutes }

  var low = band.given.apply_minutes - 1
  var high = request.limits.contact_minutes - band.rinse_minutes
  while low < high {
    exposure = Exposure { apply_at: 0, rinse_at: (low + high + 1) / 2 }
    if goes_too_far(request, band, exposure) {
      high = exposure.rinse_at - 1
    } else {
      low = exposure.rinse_at
    }
  }

  low
}

fn goes_too_far(request: Job, band: ModeledBand, exposure: Exposure) -> Bool {
  band.damage(exposure) > request.limits.damage or band.level(exposure) > request.target.level
}

// The first start, no earlier than `earliest`, at which the colorist has this many minutes free.
fn free_from(steps: [Step], earliest: Int, minutes: Int) -> Int {
  var start = earliest
  for step in steps {
    if step.start < start + minutes and start < step.end { start = step.end }
  }

  start
}

// The last such start that's no later than `latest`.
fn free_until(steps: [Step], latest: Int, minutes: Int) -> Int {
  var start = latest
  for step in reverse steps {
    if step.start < start + minutes and start < step.end { start = step.start - minutes }
  }

  start
}

// Fits one section into a timetable. Every list of steps here is in order, with no overlaps.
import ./cost
import ./forecast { ModeledBand, Exposure }
import ./job { Job }
import ./mixing
import ./timetable { Step }
import ./spacing

// Which rinse times are tried. A quick look tries a long wait in steps of a thirtieth of its
// length, since a minute more or less then seldom matters.
pub type Look = every_minute | quick
const steps_per_wait = 30

// A band that's already light enough is spared, and so is one that would outlast its bowl, or whose
// set time no timetable could give it.
pub fn bands_to_lighten(request: Job, bands: [ModeledBand], section: Size) -> List<Size> {
  var wanted = List<Size>()
  for index, band in bands {
    if band.section == section
        and band.given.level < request.target.darkest()
        and request.bowl_lasts(band.given.apply_minutes)
        and can_have_its_time(request, band) {
      wanted.push(index)
    }
  }

  wanted
}

fn can_have_its_time(request: Job, band: ModeledBand) -> Bool {
  minutes = band.set_minutes_to_rinse() else return true
  band.given.apply_minutes <= minutes <= request.limits.contact_minutes - band.rinse_minutes
}

// Fits a section around the steps that are already there. For each rinse time that's tried,
// its bands take turns to choose when they're applied. It's left out if nothing would help it.
// They may mix new bowls until the timetable has `most_bowls`.
pub fn add_section(
  request: Job,
  bands: [ModeledBand],
  section: Size,
  members: [Size],
  look: Look,
  most_bowls: Int,
  edit steps: List<Step>,
) {
  longest_application = members.map(index => bands[index].given.apply_minutes).max() else return
  contact_minutes = request.limits.contact_minutes
  finish = spacing.finish_of(steps)
  spells_so_far = spells_of(steps)

  // A fresh bowl's mixing comes before the contact begins.
  may_mix = spells_so_far.size < most_bowls
  lead = if may_mix { mixing.minutes(request) } else { 0 }
  ready = finish + lead
  fresh_minutes: List<Int> = if may_mix {
    members.map(index => ideal_fresh_minutes(request, bands[index]))
  } else {
    []
  }

  // A band with a set time can't go on early, so it can only follow the last step at these times.
  var times = rinse_times(look, ready + longest_application, ready + contact_minutes)
  for minutes in members.filter_map(index => bands[index].set_minutes_to_rinse()) {
    times.push_unique(finish + minutes)
    times.push_unique(ready + minutes)
  }

  var best = List<Step>(), best_cost = 0

  // These start afresh for each rinse time, and are only kept to reuse their memory.
  var nearby = List<Step>(), spells = List<Spell>()
  for rinse_at in times {
    end = rinse_at + request.sections[section].rinse_minutes
    rinse = Step { start: rinse_at, end, work: :rinse(section) }
    if not during(steps, rinse.start, rinse.end).is_empty() { continue }

    nearby.clear()
    nearby.extend(during(steps, end - contact_minutes - lead, rinse_at))
    spells.clear()
    spells.extend(spells_so_far)
    var added: List<Step> = [rinse], total = cost.per_minute * max(end - finish, 0)
    for at, index in members {
      band = bands[index]
      if_fresh: Int? = if spells.size < most_bowls { rinse_at - fresh_minutes[at] } else { none }
      choice = best_choice(request, band, rinse_at, nearby, spells, if_fresh) else continue
      application = Step {
        start: choice.start,
        end: choice.start + band.given.apply_minutes,
        work: :apply(index),
      }

      if choice.is_fresh {
        mix = mixing.step_before(request, application.start)
        spacing.insert(edit nearby, mix)
        added.push(mix)
        spells.insert(choice.spell + 1, spell_from(mix, application.end))
      } else {
        spells[choice.spell].used_until = max(spells[choice.spell].used_until, application.end)
      }

      spacing.insert(edit nearby, application)
      added.push(application)
      total += choice.cost
    }

    // The colorist never waits with no lightener on the hair, so the first band may go on early.
    added.sort_by(step => step.start)
    first = added[0]
    if first.start > finish {
      :apply(index) = first.work else continue
      bowl = timetable.bowl_at(steps, finish)
      early = cost.of_exposure(request, bands[index], bowl.exposure(finish, rinse_at)) else continue
      counted = cost.of_exposure(request, bands[index], bowl.exposure(first.start, rinse_at))
        else panic("best_choice chose it")

      total += early - counted
      added[0] = Step { ..first, start: finish, end: finish + bands[index].given.apply_minutes }
    }

    leaves_first_bowl_unused = steps.is_empty() and first.work is :mix(_)
    if total < best_cost and not leaves_first_bowl_unused {
      best = added
      best_cost = total
    }
  }

  for step in best { spacing.insert(edit steps, step) }
}

// The times before `end` at which a rinse is tried.
fn rinse_times(look: Look, waiting_from: Int, end: Int) -> List<Int> {
  var times = List<Int>(), time = 1
  while time < end {
    times.push(time)
    time += if look is :quick { max((time - waiting_from) / steps_per_wait, 1) } else { 1 }
  }

  times
}

// A bowl's time in use, from the start of its mixing until the end of its last application.
data Spell { mixed_at: Int, ready_at: Int, used_until: Int }

fn spell_from(mix: Step, used_until: Int) -> Spell {
  Spell { mixed_at: mix.start, ready_at: mix.end, used_until }
}

fn spells_of(steps: [Step]) -> List<Spell> {
  var spells: List<Spell> = [Spell { mixed_at: 0, ready_at: 0, used_until: 0 }]
  for step in steps {
    match step.work {
      :mix(_) => spells.push(spell_from(step, step.end))
      :apply(_) => spells[spells.size - 1].used_until = step.end
      :rinse(_) => {}
    }
  }

  spells
}

// A band is applied from the bowl of one of the spells, or from a fresh one that follows it.
data Choice { start: Int, cost: Int, spell: Size, is_fresh: Bool }

// Returns the best bowl and free time for a band, or none if it's better left alone. A fresh bowl
// only comes after another's last application, so that no other band's bowl changes.
fn best_choice(
  request: Job,
  band: ModeledBand,
  rinse_at: Int,
  steps: [Step],
  spells: [Spell],
  if_fresh: Int?,  // Its ideal start from a fresh bowl, or none if there's no bowl to spare.
) -> Choice? {
  var best: Choice? = none
  for at, spell in spells {
    until = min(spells.get(at + 1)?.mixed_at else rinse_at, rinse_at)
    if best_start(request, band, rinse_at, steps, spell.ready_at, until) is some((start, price))
        and price < (best?.cost else 0) {
      best = Choice { start, cost: price, spell: at, is_fresh: false }
    }

    if if_fresh is some(ideal)
        and best_fresh_start(request, band, rinse_at, steps, ideal, spell.used_until, until)
          is some((start, price))
        and price < (best?.cost else 0) {
      best = Choice { start, cost: price, spell: at, is_fresh: true }
    }
  }

  best
}

// Returns the best free time to apply a band from the bowl that's ready at `ready_at` and is there
// until `until`, and its cost, or none if it's better left alone.
fn best_start(
  request: Job,
  band: ModeledBand,
  rinse_at: Int,
  steps: [Step],
  ready_at: Int,
  until: Int,
) -> (Int, Int)? {
  minutes = band.given.apply_minutes
  latest = min(until, ready_at + (request.bowls?.use_within_minutes else until)) - minutes
  if latest < max(ready_at, earliest_start(request, band, rinse_at)) { return none }

  ideal = ready_at + ideal_start(request, band, rinse_at - ready_at)
  var best: (Int, Int)? = none
  for start in [
    free_from(steps, ideal, minutes),
    free_until(steps, min(ideal - 1, latest), minutes),
  ] {
    if start > latest { continue }
    exposure = Exposure { apply_at: start - ready_at, rinse_at: rinse_at - ready_at }
    price = cost.of_exposure(request, band, exposure) else continue
    if price < (best.map(choice => choice.1) else 0) { best = (start, price) }
  }

  best
}

// The same for a bowl of its own, which is mixed and applied between `from` and `until`.
fn best_fresh_start(
  request: Job,
  band: ModeledBand,
  rinse_at: Int,
  steps: [Step],
  wanted_start: Int,
  from: Int,
  until: Int,
) -> (Int, Int)? {
  lead = mixing.minutes(request)
  minutes = lead + band.given.apply_minutes
  latest = until - minutes
  if latest < max(from, earliest_start(request, band, rinse_at) - lead) { return none }

  ideal = wanted_start - lead
  [free_from(steps, max(ideal, from), minutes), free_until(steps, min(ideal - 1, latest), minutes)]
    .filter_map(mix_at => {
      if not (from <= mix_at <= latest) { return none }
      exposure = Exposure { apply_at: 0, rinse_at: rinse_at - mix_at - lead }
      (mix_at + lead, cost.per_bowl + (try cost.of_exposure(request, band, exposure)))
    })
    .min_by(choice => choice.1)
}

// The earliest start that the contact limit allows.
fn earliest_start(request: Job, band: ModeledBand, rinse_at: Int) -> Int {
  rinse_at + band.rinse_minutes - request.limits.contact_minutes
}

// The earliest start that passes neither a limit nor the target. An earlier start means a stronger
// mixture for a longer time, so both lift and damage only grow with it, and bisection finds this.
// A band with a set time has just one start, wherever that takes it.
fn ideal_start(request: Job, band: ModeledBand, rinse_at: Int) -> Int {
  if band.set_minutes_to_rinse() is some(minutes) { return rinse_at - minutes }

  var low = max(earliest_start(request, band, rinse_at), 0)
  var high = rinse_at - band.given.apply_minutes + 1
  while low < high {
    exposure = Exposure { apply_at: (low + high) / 2, rinse_at }
    if goes_too_far(request, band, exposure) {
      low = exposure.apply_at + 1
    } else {
      high = exposure.apply_at
    }
  }

  low
}

// The longest time from a fresh bowl until the rinse that passes neither a limit nor the target,
// unless the band's time is set.
fn ideal_fresh_minutes(request: Job, band: ModeledBand) -> Int {
  if band.set_minutes_to_rinse() is some(minutes) { return minutes }

  var low = band.given.apply_minutes - 1
  var high = request.limits.contact_minutes - band.rinse_minutes
  while low < high {
    exposure = Exposure { apply_at: 0, rinse_at: (low + high + 1) / 2 }
    if goes_too_far(request, band, exposure) {
      high = exposure.rinse_at - 1
    } else {
      low = exposure.rinse_at
    }
  }

  low
}

fn goes_too_far(request: Job, band: ModeledBand, exposure: Exposure) -> Bool {
  band.damage(exposure) > request.limits.damage or band.level(exposure) > request.target.level
}

// The first start, no earlier than `earliest`, at which the colorist has this many minutes free.
fn free_from(steps: [Step], earliest: Int, minutes: Int) -> Int {
  var start = earliest
  for step in steps {
    if step.start < start + minutes and start < step.end { start = step.end }
  }

  start
}

// The last such start that's no later than `latest`.
fn free_until(steps: [Step], latest: Int, minutes: Int) -> Int {
  var start = latest
  for step in reverse steps {
    if step.start < start + minutes and start < step.end { start = step.start - minutes }
  }

  start
}

// The steps that are under way at some time from `start` until `end`.
fn during(steps: [Step], start: Int, end: Int) -> [Step] {
  rest = steps[steps.partition_point(step => step.end <= start)..]
  rest[..rest.partition_point(step => step.start < end)]
}

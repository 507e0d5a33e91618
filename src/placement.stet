// Fits one section into a timetable. Every list of steps here is in order, with no overlaps.
import ./cost
import ./forecast { ModeledBand }
import ./job { Job }
import ./mixing { Spell }
import ./slots
import ./spacing
import ./timetable { Step }

// Which rinse times are tried. A quick look tries a long wait in steps of a thirtieth of its
// length, since a minute more or less then seldom matters.
pub type Look = every_minute | quick
const steps_per_wait = 30

// A band that's already light enough is spared, and so is one that would outlast its bowl, or whose
// set time no timetable could give it.
pub fn bands_to_lighten(request: Job, bands: [ModeledBand], section: Size) -> List<Size> {
  var wanted = List<Size>()
  for index, band in bands {
    if band.section == section
        and band.given.level < request.target.darkest()
        and request.bowl_lasts(band.given.apply_minutes)
        and can_have_its_time(request, band) {
      wanted.push(index)
    }
  }

  wanted
}

fn can_have_its_time(request: Job, band: ModeledBand) -> Bool {
  minutes = band.set_minutes_to_rinse() else return true
  band.given.apply_minutes <= minutes <= request.limits.contact_minutes - band.rinse_minutes
}

// A band of the section, and how long before the rinse it would ideally go on from a fresh bowl.
// That's none if the timetable has no bowl to spare.
data Member { band: Size, ideal_fresh_minutes: Int? }

// One way to fit the section in, with its rinse at one time.
type Draft {
  rinse_at: Int = 0,
  added: List<Step> = [],    // The section's own steps, in order.
  cost: Int = 0,             // What they add to the timetable's cost.
  nearby: List<Step> = [],   // The steps, old and new, that could be in a band's way.
  spells: List<Spell> = [],  // The bowls, old and new.
}

// Fits a section around the steps that are already there. For each rinse time that's tried,
// its bands take turns to choose when they're applied. It's left out if nothing would help it.
// They may mix new bowls until the timetable has `most_bowls`.
pub fn add_section(
  request: Job,
  bands: [ModeledBand],
  section: Size,
  in_turn: [Size],
  look: Look,
  most_bowls: Int,
  edit steps: List<Step>,
) {
  finish = spacing.finish_of(steps)
  spells = mixing.spells_of(steps)
  may_mix = spells.size < most_bowls
  mix_minutes = if may_mix { mixing.minutes(request) } else { 0 }
  members = in_turn.map(band => Member {
    band,
    ideal_fresh_minutes: if may_mix {
      slots.ideal_fresh_minutes(request, bands[band])
    } else {
      none
    },
  })

  var best = List<Step>(), best_cost = 0, draft = Draft {}
  for start in rinse_times(request, bands, in_turn, look, finish, mix_minutes) {
    end = start + request.sections[section].rinse_minutes
    if not during(steps, start, end).is_empty() { continue }

    // A fresh bowl's mixing comes before the contact begins.
    nearby = during(steps, end - request.limits.contact_minutes - mix_minutes, start)
    draft.restart(Step { start, end, work: :rinse(section) }, finish, nearby, spells)
    for member in members { draft.place(request, bands[member.band], member, most_bowls) }
    if draft.follow_on(request, bands, steps) and draft.cost < best_cost {
      best = draft.added
      best_cost = draft.cost
    }
  }

  for step in best { spacing.insert(edit steps, step) }
}

// The times at which a rinse is tried for these bands, in a timetable that ends at `finish`.
// `mix_minutes` is 0 if they can't have a fresh bowl.
fn rinse_times(
  request: Job,
  bands: [ModeledBand],
  in_turn: [Size],
  look: Look,
  finish: Int,
  mix_minutes: Int,
) -> List<Int> {
  longest_application = in_turn.map(band => bands[band].given.apply_minutes).max() else return []
  latest_first_start = finish + mix_minutes
  waiting_from = latest_first_start + longest_application
  var times = List<Int>(), time = 1
  while time < latest_first_start + request.limits.contact_minutes {
    times.push(time)
    time += if look is :quick { max((time - waiting_from) / steps_per_wait, 1) } else { 1 }
  }

  // A band with a set time can't go on early, so it can only follow the last step at these times.
  for minutes in in_turn.filter_map(band => bands[band].set_minutes_to_rinse()) {
    times.push_unique(finish + minutes)
    times.push_unique(finish + mix_minutes + minutes)
  }

  times
}

// Leaves just a rinse, in a timetable that ends at `finish`. A draft is only reused for its memory.
fn Draft.restart(edit self, rinse: Step, finish: Int, nearby: [Step], spells: [Spell]) {
  @rinse_at = rinse.start
  @cost = cost.per_minute * max(rinse.end - finish, 0)
  @added.clear()
  @added.push(rinse)
  @nearby.clear()
  @nearby.extend(nearby)
  @spells.clear()
  @spells.extend(spells)
}

// Gives a band the best slot that's left, if any would help it.
fn Draft.place(edit self, request: Job, band: ModeledBand, member: Member, most_bowls: Int) {
  ideal_fresh_start: Int? = if @spells.size < most_bowls {
    member.ideal_fresh_minutes.map(minutes => @rinse_at - minutes)
  } else {
    none
  }

  slot = slots.best_for(request, band, @rinse_at, @nearby, @spells, ideal_fresh_start) else return
  var spell = slot.spell
  if slot.is_fresh {
    @add(mixing.unnumbered_step(request, slot.start), spell)
    spell += 1
  }

  end = slot.start + band.given.apply_minutes
  @add(Step { start: slot.start, end, work: :apply(member.band) }, spell)
  @cost += slot.cost
}

fn Draft.add(edit self, step: Step, spell: Size) {
  spacing.insert(edit @added, step)
  spacing.insert(edit @nearby, step)
  mixing.note_step(edit @spells, spell, step)
}

// The colorist never waits with no lightener on the hair, so a draft that begins after the last of
// these steps has its first band go on early. Returns false if that can't be done, or if the draft
// would leave the first bowl unused.
fn Draft.follow_on(edit self, request: Job, bands: [ModeledBand], steps: [Step]) -> Bool {
  first = @added[0]
  finish = spacing.finish_of(steps)
  if steps.is_empty() and first.work is :mix(_) { return false }
  if first.start <= finish { return true }

  :apply(band) = first.work else return false
  bowl = timetable.bowl_at(steps, finish)
  early_cost =
    cost.of_exposure(request, bands[band], bowl.exposure(finish, @rinse_at)) else return false
  slot_cost = cost.of_exposure(request, bands[band], bowl.exposure(first.start, @rinse_at))
    else panic("its slot was chosen")

  @cost += early_cost - slot_cost
  @added[0].move_by(finish - first.start)
  true
}

// The steps that are under way at some time from `start` until `end`.
fn during(steps: [Step], start: Int, end: Int) -> [Step] {
  rest = steps[steps.partition_point(step => step.end <= start)..]
  rest[..rest.partition_point(step => step.start < end)]
}

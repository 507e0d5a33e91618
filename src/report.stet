// Writes a sheet as plain text.
import unicode
import ./causes { Cause }
import ./forecast { ModeledBand }
import ./job
import ./sheet { Miss, Sheet, Warning }
import ./timetable { bowls_used }

fn explanation(plan: Sheet, cause: Cause) -> Text {
  match cause {
    :already_lighter => "It's that light already."
    :outlasts_bowl => "It takes longer to apply than a bowl lasts. Split its section."
    :gets_set_time => "It stays on for the time that you set."
    :held_back(:bowl_too_weak) => "One bowl can't lift it that far, however long it's left on."
    :held_back(:contact_limit) => "The contact limit is too short for it, even with a fresh bowl."
    :held_back(:damage_limit) => "It would pass the damage limit before it got there."
    :held_back(:lifts_too_fast) => "In a fresh mixture it lifts too fast to be stopped on target."
    :no_time_found => "It could get there alone, with a fresh bowl, but no time was found for it."
    :set_time_fails(:leaves_no_room) =>
      "It gets no lightener. Your time is too short to apply and rinse it."
    :set_time_fails(:over_contact_limit) =>
      "It gets no lightener. Your time is over the contact limit."
    :set_time_fails(:over_damage_limit) =>
      "It gets no lightener. Your time would leave it over the damage limit."
    :set_time_fails(:lifts_too_far) =>
      "It gets no lightener. In a fresh mixture, your time would lift it too far."
    :set_time_fails(:falls_short) =>
      "It gets no lightener. Your time wouldn't get it there, even with a fresh bowl."
    :set_time_clashes(other) => "It gets no lightener. Your time clashes with the one for {full_name(plan, plan.bands[other])}."
  }
}

// The misses come before the timetable, so that they're read before the bowl is mixed.
pub fn render(plan: Sheet) -> Text {
  claim every miss in plan.misses { result.contains(miss_line(plan, miss)) }
  claim every band, row in plan.rows {
    every warning in row.warnings { result.contains(warning_line(plan, band, warning)) }
  }

  [heading(plan), verdict(plan), timetable(plan), predictions(plan)].join("\n")
}

fn heading(plan: Sheet) -> Text {
  target = plan.request.target
  limits = plan.request.limits
  "Target: level {target.level}, give or take {target.tolerance}\n"
    + "Limits: {limits.contact_minutes.with_noun("minute", "minutes")} of contact, damage {limits.damage}\n"
    + bowls_line(plan)
}

// Returns no text for a job without bowls.
fn bowls_line(plan: Sheet) -> Text {
  bowls = plan.request.bowls else return ""
  minutes = bowls.use_within_minutes.with_noun("minute", "minutes")
  "Bowls: {bowls_used(plan.steps)} of at most {bowls.most}, each used within {minutes}\n"
}

fn verdict(plan: Sheet) -> Text {
  claim every miss in plan.misses { result.contains(miss_line(plan, miss)) }
  claim every band, row in plan.rows {
    every warning in row.warnings { result.contains(warning_line(plan, band, warning)) }
  }

  var text = if plan.misses.is_empty() {
    "Every band reaches the target.\n"
  } else {
    "MISSES THE TARGET: {plan.misses.size} of {plan.bands.size.with_noun("band", "bands")}\n"
  }

  for at, miss in plan.misses {
    // These invariants aren't essential, but without them the proof takes a long search.
    invariant every done in plan.misses[..at] { text.contains(miss_line(plan, done)) }

    text += miss_line(plan, miss)
  }

  for index in 0..plan.rows.size {
    // A warning is added after the misses and the earlier warnings, and leaves them as they are.
    invariant every miss in plan.misses { text.contains(miss_line(plan, miss)) }
    invariant every done in 0..index {
      every warning in plan.rows[done].warnings { text.contains(warning_line(plan, done, warning)) }
    }

    text += warning_lines(plan, index)
  }

  text
}

fn miss_line(plan: Sheet, miss: Miss) -> Text {
  proved require miss.band < plan.bands.size

  // It names the band as the job does, with its predicted level and its side of the target.
  spec band = plan.bands[miss.band]
  spec section = plan.request.sections[band.section]
  spec predicted = plan.rows[miss.band].forecast.level
  spec opening = "  {section.name} / {band.given.name}: level {predicted}, too "
  claim if predicted < plan.request.target.level { result.starts_with("{opening}dark.") }
  claim if predicted > plan.request.target.level { result.starts_with("{opening}light.") }

  level = plan.rows[miss.band].forecast.level
  side = if level < plan.request.target.level { "too dark" } else { "too light" }
  "  {full_name(plan, plan.bands[miss.band])}: level {level}, {side}. {explanation(plan, miss.cause)}\n"
}

fn warning_lines(plan: Sheet, index: Size) -> Text {
  proved require index < plan.bands.size

  // It has a line for each of the band's warnings, and nothing else.
  spec warnings = plan.rows[index].warnings
  claim every warning in warnings { result.contains(warning_line(plan, index, warning)) }
  claim result.size == warnings.sum(warning => warning_line(plan, index, warning).size)

  plan.rows[index].warnings.map(warning => warning_line(plan, index, warning)).join("")
}

fn warning_line(plan: Sheet, index: Size, warning: Warning) -> Text {
  proved require index < plan.bands.size

  // It names the band as the job does, and says what's wrong with it.
  spec band = plan.bands[index]
  spec opening = "WARNING: {plan.request.sections[band.section].name} / {band.given.name}"
  claim match warning {
    :already_over_damage_limit => result.starts_with("{opening} is already over the damage limit.")
    :uneven(levels) => result.starts_with(
      "{opening} will be uneven, from level {levels.darker} to {levels.lighter}."
    )
    :needs_weakened_bowl => result.starts_with("{opening} is only safe for your time")
  }

  name = full_name(plan, plan.bands[index])
  match warning {
    :already_over_damage_limit =>
      "WARNING: {name} is already over the damage limit. Keep lightener off it.\n"
    :uneven(spread) => "WARNING: {name} will be uneven, from level {spread.darker} to {spread.lighter}. Split its section.\n"
    :needs_weakened_bowl => "WARNING: {name} is only safe for your time once the bowl has weakened. Don't apply it early.\n"
  }
}

fn timetable(plan: Sheet) -> Text {
  if plan.steps.is_empty() { return "TIMETABLE\nThere's nothing to apply.\n" }

  var rows: List<List<Text>> = [["From", "To", "Do", "Where"]], free_at = 0
  for step in plan.steps {
    if free_at < step.start { rows.push(["{free_at}", "{step.start}", "wait"]) }
    rows.push(match step.work {
      :apply(band) => ["{step.start}", "{step.end}", "apply", full_name(plan, plan.bands[band])]
      :rinse(section) => [
        "{step.start}",
        "{step.end}",
        "RINSE",
        plan.request.sections[section].name,
      ]
      :mix(bowl) => ["{step.start}", "{step.end}", "MIX", "bowl {bowl}"]
    })

    free_at = step.end
  }

  which_bowl = if plan.request.bowls is none { "the bowl" } else { "the first bowl" }
  "TIMETABLE, in minutes from mixing {which_bowl}\n" + unicode.format_table(rows, [:right, :right])
}

fn predictions(plan: Sheet) -> Text {
  var rows: List<List<Text>> = [
    ["Band", "Bowl", "Contact", "Level now", "Level after", "Warmth left", "Damage"],
  ]
  for index, row in plan.rows {
    band = plan.bands[index]
    var cells: List<Text> = [
      full_name(plan, band),
      if row.coat is some(coat) { "{coat.bowl.number}" } else { "none" },
      if row.coat is some(coat) { "{band.contact_minutes(coat.exposure)} min" } else { "none" },
      "{band.given.level}",
      "{row.forecast.level}",
      "{row.forecast.warmth}",
      "{row.forecast.damage}",
    ]
    if plan.misses.any(miss => miss.band == index) { cells.push("MISS") }
    rows.push(cells)
  }

  // A job without bowls has no column for them.
  var alignments: List<unicode.Align> = [:left, :right, :right, :right, :right, :right, :right]
  if plan.request.bowls is none {
    _ = alignments.remove(1)
    for edit cells in rows { _ = cells.remove(1) }
  }

  "PREDICTIONS\n" + unicode.format_table(rows, alignments)
}

fn full_name(plan: Sheet, band: ModeledBand) -> Text {
  job.full_name(plan.request.sections[band.section].name, band.given.name)
}

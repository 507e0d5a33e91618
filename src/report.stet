// Writes a sheet as plain text.
import unicode
import ./causes { Cause }
import ./forecast { ModeledBand }
import ./job
import ./sheet { Miss, Sheet, Warning }
import ./timetable

fn explanation(sheet: Sheet, cause: Cause) -> Text {
  match cause {
    :already_lighter => "It's that light already."
    :outlasts_bowl => "It takes longer to apply than a bowl lasts. Split its section."
    :gets_set_time => "It stays on for the time that you set."
    :held_back(:bowl_too_weak) => "One bowl can't lift it that far, however long it's left on."
    :held_back(:contact_limit) => "The contact limit is too short for it, even with a fresh bowl."
    :held_back(:damage_limit) => "It would pass the damage limit before it got there."
    :held_back(:lifts_too_fast) => "In a fresh mixture it lifts too fast to be stopped on target."
    :no_time_found => "It could get there alone, with a fresh bowl, but no time was found for it."
    :set_time_fails(:leaves_no_room) =>
      "It gets no lightener. Your time is too short to apply and rinse it."
    :set_time_fails(:over_contact_limit) =>
      "It gets no lightener. Your time is over the contact limit."
    :set_time_fails(:over_damage_limit) =>
      "It gets no lightener. Your time would leave it over the damage limit."
    :set_time_fails(:lifts_too_far) =>
      "It gets no lightener. In a fresh mixture, your time would lift it too far."
    :set_time_fails(:falls_short) =>
      "It gets no lightener. Your time wouldn't get it there, even with a fresh bowl."
    :set_time_clashes(other) => "It gets no lightener. Your time clashes with the one for {full_name(sheet, sheet.bands[other])}."
  }
}

// The misses come before the timetable, so that they're read before the bowl is mixed.
pub fn render(sheet: Sheet) -> Text {
  claim every miss in sheet.misses { result.contains(miss_line(sheet, miss)) }
  claim every band, row in sheet.rows {
    every warning in row.warnings { result.contains(warning_line(sheet, band, warning)) }
  }

  [heading(sheet), verdict(sheet), step_table(sheet), prediction_table(sheet)].join("\n")
}

fn heading(sheet: Sheet) -> Text {
  target = sheet.request.target
  limits = sheet.request.limits
  "Target: level {target.level}, give or take {target.tolerance}\n"
    + "Limits: {limits.contact_minutes.with_noun("minute", "minutes")} of contact, damage {limits.damage}\n"
    + bowls_line(sheet)
}

// Returns no text for a job without bowls.
fn bowls_line(sheet: Sheet) -> Text {
  bowls = sheet.request.bowls else return ""
  minutes = bowls.use_within_minutes.with_noun("minute", "minutes")
  "Bowls: {timetable.bowls_used(sheet.steps)} of at most {bowls.most}, each used within {minutes}\n"
}

fn verdict(sheet: Sheet) -> Text {
  claim every miss in sheet.misses { result.contains(miss_line(sheet, miss)) }
  claim every band, row in sheet.rows {
    every warning in row.warnings { result.contains(warning_line(sheet, band, warning)) }
  }

  var text = if sheet.misses.is_empty() {
    "Every band reaches the target.\n"
  } else {
    "MISSES THE TARGET: {sheet.misses.size} of {sheet.bands.size.with_noun("band", "bands")}\n"
  }

  for at, miss in sheet.misses {
    // These invariants aren't essential, but without them the proof takes a long search.
    invariant every done in sheet.misses[..at] { text.contains(miss_line(sheet, done)) }

    text += miss_line(sheet, miss)
  }

  for index in 0..sheet.rows.size {
    // A warning is added after the misses and the earlier warnings, and leaves them as they are.
    invariant every miss in sheet.misses { text.contains(miss_line(sheet, miss)) }
    invariant every done in 0..index {
      every warning in sheet.rows[done].warnings {
        text.contains(warning_line(sheet, done, warning))
      }
    }

    text += warning_lines(sheet, index)
  }

  text
}

fn miss_line(sheet: Sheet, miss: Miss) -> Text {
  proved require miss.band < sheet.bands.size

  // It names the band as the job does, with its predicted level and its side of the target.
  spec band = sheet.bands[miss.band]
  spec section = sheet.request.sections[band.section]
  spec predicted = sheet.rows[miss.band].forecast.level
  spec opening = "  {section.name} / {band.given.name}: level {predicted}, too "
  claim if predicted < sheet.request.target.level { result.starts_with("{opening}dark.") }
  claim if predicted > sheet.request.target.level { result.starts_with("{opening}light.") }

  level = sheet.rows[miss.band].forecast.level
  side = if level < sheet.request.target.level { "too dark" } else { "too light" }
  "  {full_name(sheet, sheet.bands[miss.band])}: level {level}, {side}. {explanation(sheet, miss.cause)}\n"
}

fn warning_lines(sheet: Sheet, index: Size) -> Text {
  proved require index < sheet.bands.size

  // It has a line for each of the band's warnings, and nothing else.
  spec warnings = sheet.rows[index].warnings
  claim every warning in warnings { result.contains(warning_line(sheet, index, warning)) }
  claim result.size == warnings.sum(warning => warning_line(sheet, index, warning).size)

  sheet.rows[index].warnings.map(warning => warning_line(sheet, index, warning)).join("")
}

fn warning_line(sheet: Sheet, index: Size, warning: Warning) -> Text {
  proved require index < sheet.bands.size

  // It names the band as the job does, and says what's wrong with it.
  spec band = sheet.bands[index]
  spec opening = "WARNING: {sheet.request.sections[band.section].name} / {band.given.name}"
  claim match warning {
    :already_over_damage_limit => result.starts_with("{opening} is already over the damage limit.")
    :uneven(levels) => result.starts_with(
      "{opening} will be uneven, from level {levels.darker} to {levels.lighter}."
    )
    :needs_weakened_bowl => result.starts_with("{opening} is only safe for your time")
  }

  name = full_name(sheet, sheet.bands[index])
  match warning {
    :already_over_damage_limit =>
      "WARNING: {name} is already over the damage limit. Keep lightener off it.\n"
    :uneven(spread) => "WARNING: {name} will be uneven, from level {spread.darker} to {spread.lighter}. Split its section.\n"
    :needs_weakened_bowl => "WARNING: {name} is only safe for your time once the bowl has weakened. Don't apply it early.\n"
  }
}

fn step_table(sheet: Sheet) -> Text {
  if sheet.steps.is_empty() { return "TIMETABLE\nThere's nothing to apply.\n" }

  var rows: List<List<Text>> = [["From", "To", "Do", "Where"]], free_at = 0
  for step in sheet.steps {
    if free_at < step.start { rows.push(["{free_at}", "{step.start}", "wait"]) }
    rows.push(match step.work {
      :apply(band) => ["{step.start}", "{step.end}", "apply", full_name(sheet, sheet.bands[band])]
      :rinse(section) => [
        "{step.start}",
        "{step.end}",
        "RINSE",
        sheet.request.sections[section].name,
      ]
      :mix(bowl) => ["{step.start}", "{step.end}", "MIX", "bowl {bowl}"]
    })

    free_at = step.end
  }

  which_bowl = if sheet.request.bowls is none { "the bowl" } else { "the first bowl" }
  "TIMETABLE, in minutes from mixing {which_bowl}\n" + unicode.format_table(rows, [:right, :right])
}

fn prediction_table(sheet: Sheet) -> Text {
  var rows: List<List<Text>> = [
    ["Band", "Bowl", "Contact", "Level now", "Level after", "Warmth left", "Damage"],
  ]
  for index, row in sheet.rows {
    band = sheet.bands[index]
    var cells: List<Text> = [
      full_name(sheet, band),
      if row.coat is some(coat) { "{coat.bowl.number}" } else { "none" },
      if row.coat is some(coat) { "{band.contact_minutes(coat.exposure)} min" } else { "none" },
      "{band.given.level}",
      "{row.forecast.level}",
      "{row.forecast.warmth}",
      "{row.forecast.damage}",
    ]
    if sheet.misses.any(miss => miss.band == index) { cells.push("MISS") }
    rows.push(cells)
  }

  // A job without bowls has no column for them.
  var alignments: List<unicode.Align> = [:left, :right, :right, :right, :right, :right, :right]
  if sheet.request.bowls is none {
    _ = alignments.remove(1)
    for edit cells in rows { _ = cells.remove(1) }
  }

  "PREDICTIONS\n" + unicode.format_table(rows, alignments)
}

fn full_name(sheet: Sheet, band: ModeledBand) -> Text {
  job.full_name(sheet.request.sections[band.section].name, band.given.name)
}

import ./samples { example, job_of, plain_band, section_of }

// Returns the complaint about the example with one piece of it replaced.
fn complaint(before: Str, after: Str) -> Text {
  _ = read(example.replace(before, after)) catch e { return e.message }
  "accepted"
}

test "the example job is read as it's written" {
  job = read(example)
  expect job.target == Target { level: 8, tolerance: 0.3 }
  expect job.limits == Limits { contact_minutes: 55, damage: 50 }
  expect job.sections.map(section => section.bands.size) == [3, 3]
}

test "refuses a value that's out of range, missing or misspelled" {
  expect complaint(`"level": 8`, `"level": 11`) == "target.level: must be 1 to 10"
  expect complaint("55", "0") == "limits.contact_minutes: must be 1 to 1440"
  expect complaint("32", "90") == "sections[0].bands[0].celsius: must be 0 to 60"
  expect complaint(`, "damage": 50`, "") == "limits.damage: is needed"
  expect complaint(`"damage": 50`, `"damge": 50`).contains("Did you mean damage?")
  expect complaint("90,", "90") == "must be JSON, but has a syntax error at line 5, column 3"
}

test "each value may reach both ends of its range in README.md, but not pass them" {
  (field, usual, inside, outside) = each(
    ("level", "8", ["1", "10"], ["0.9", "10.1"]),
    ("tolerance", "0.3", ["0", "9"], ["-0.1", "9.1"]),
    ("contact_minutes", "55", ["1", "1440"], ["0", "1441"]),
    ("damage", "50", ["0", "100"], ["-0.1", "100.1"]),
    ("soak_minutes", "4", ["0.1", "1440"], ["0", "1440.1"]),
    ("thickness_microns", "80", ["10", "300"], ["9", "301"]),
    ("celsius", "32", ["0", "60"], ["-0.1", "60.1"]),
    ("warmth", "7", ["0", "10"], ["-0.1", "10.1"]),
  )
  key = "\"{field}\": "
  for value in inside { expect complaint(key + usual, key + value) == "accepted" }
  for value in outside {
    expect complaint(key + usual, key + value).contains("{field}: must be ")
  }
}

// The same, for the example with these bowls.
fn complaint_about_bowls(bowls: Str) -> Text {
  complaint(`"test_strands"`, `"bowls": ` + bowls + `, "test_strands"`)
}

const some_bowls = `{ "most": 3, "mix_minutes": 2, "use_within_minutes": 30 }`

test "bowls may be left out, but need all three fields and no other" {
  expect read(example).bowls is none
  expect complaint_about_bowls(some_bowls) == "accepted"
  expect complaint_about_bowls(some_bowls.replace(`"most": 3,`, "")) == "bowls.most: is needed"
  expect complaint_about_bowls(some_bowls.replace(`"mix_minutes": 2,`, ""))
    == "bowls.mix_minutes: is needed"
  expect complaint_about_bowls(some_bowls.replace(`, "use_within_minutes": 30`, ""))
    == "bowls.use_within_minutes: is needed"
  expect complaint_about_bowls(some_bowls.replace("}", `, "grams": 60 }`))
    .starts_with("bowls.grams: ")
  expect complaint_about_bowls("null").starts_with("bowls: ")
}

test "each field of bowls is a whole number, and may reach both ends of its range" {
  (field, usual, top) =
    each(("most", 3, 20), ("mix_minutes", 2, 1440), ("use_within_minutes", 30, 1440))
  (value, is_allowed) =
    each(("0", false), ("1", true), ("1.5", false), ("{top}", true), ("{top + 1}", false))
  message =
    complaint_about_bowls(some_bowls.replace("\"{field}\": {usual}", "\"{field}\": {value}"))
  expect message.starts_with(if is_allowed { "accepted" } else { "bowls.{field}: " })
}

test "a band's time may be left out, and is otherwise a whole number from 1 to 1440" {
  expect read(example).sections[0].bands[0].leave_on_minutes is none
  with_time = `"apply_minutes": 3, "leave_on_minutes": `
  for minutes in [1, 17, 1440] {
    job = read(example.replace(`"apply_minutes": 3`, "{with_time}{minutes}"))
    expect job.sections[0].bands.map(band => band.leave_on_minutes) == [minutes, none, none]
  }

  mistake = each("0", "-17", "1441", "17.5", `"17"`, "null", "true", "[17]")
  expect complaint(`"apply_minutes": 3`, with_time + mistake)
    .starts_with("sections[0].bands[0].leave_on_minutes: ")
}

test "a limit with too many decimal places is refused, and not rounded" {
  expect complaint(`"damage": 50`, `"damage": 49.96`).starts_with("limits.damage: ")
  expect complaint("55", "54.5").starts_with("limits.contact_minutes: ")
}

test "a test strand may show no change" {
  expect complaint("7.4", "5") == "accepted" and complaint("5.2", "7") == "accepted"
}

test "refuses a test strand that gives no rate" {
  expect complaint("7.4", "4") == "test_strands.virgin: level_after can't be below level_before"
  expect complaint("5.2", "7.1") == "test_strands.virgin: warmth_after can't be above warmth_before"
  expect complaint("7.4", "10").contains("level_after must be below 10")
  expect complaint("5.2", "0").contains("warmth_after must be above 0")
}

test "refuses names that would make the sheet unclear" {
  expect complaint(`"back"`, `" "`) == "sections[0].name: must be one line of text, and not blank"
  expect complaint(`"back"`, `"a\nb"`) == complaint(`"back"`, `" "`)
  expect complaint(`"back"`, `"Front "`) == `two sections are named "front"`
  expect complaint(`"ends"`, `"roots"`) == `two bands of "back" are named "roots"`
  expect complaint(`"ends"`, `" Roots"`) == `two bands of "back" are named " Roots"`
}

test "names may have slashes, unless two bands would then be called the same" {
  slashed = example.replace(`"back"`, `"front / left"`)
  expect complaint(example, slashed) == "accepted"
  expect complaint(example, slashed.replace(`"lengths"`, `"left / ends"`))
    == `two bands would both be called "front / left / ends"`
  expect complaint(example, slashed.replace(`"lengths"`, `" Left / ends"`))
    == `two bands would both be called "front /  Left / ends"`
}

test "a stray space or an invisible character doesn't make a name different" {
  clashing = example.replace(`"back"`, `"front / left "`).replace(`"lengths"`, `"left  / ends"`)
  expect complaint(example, clashing) == `two bands would both be called "front / left  / ends"`
  expect complaint(`"back"`, `"front\u200b"`) == `two sections are named "front"`
  expect complaint(`"back"`, `"\u200b"`) == complaint(`"back"`, `" "`)
}

table Padding      | text: Str {
  nothing          | ""
  space            | " "
  no_break_space   | "\u{a0}"
  zero_width_space | "\u{200b}"
  soft_hyphen      | "\u{ad}"
}

// One of the ways to type a word, which all read the same.
data Spelling { before: Padding, is_upper: Bool, after: Padding }

fn spelled(words: [Str], spellings: [Spelling]) -> List<Text> {
  List.filled_by(words.size, at => {
    word = if spellings[at].is_upper { words[at].upper_ascii() } else { "{words[at]}" }
    "{spellings[at].before.text}{word}{spellings[at].after.text}"
  })
}

fn band_named(name: Str) -> Band { Band { ..plain_band(), name: "{name}" } }

fn is_accepted(sections: List<Section>) -> Bool {
  _ = read(json.encode(job_of(sections))) catch _ { return false }
  true
}

test "names are refused just when they read the same, however they're typed" (
  first: [Spelling; 3],
  second: [Spelling; 3],
  middle_differs: Bool,
) {
  a = spelled(["back", "left", "ends"], first)
  b = spelled(["back", if middle_differs { "right" } else { "left" }, "ends"], second)
  two_sections = [a, b].map(words => section_of(words.join(" "), [plain_band()]))
  two_bands = [a, b].map(words => band_named(words.join(" ")))
  expect is_accepted(two_sections) == middle_differs
  expect is_accepted([section_of("back", two_bands)]) == middle_differs
  expect is_accepted([
    section_of("{a[0]} / {a[1]}", [band_named(a[2])]),
    section_of(b[0], [band_named("{b[1]} / {b[2]}")]),
  ]) == middle_differs
}

test "each band has exactly one test strand" {
  expect complaint(`"virgin":`, `"new":`) == `back / roots: no test strand is named "virgin"`
  expect complaint(`"virgin":`, `"Virgin":`) == complaint(`"virgin":`, `"new":`)
  expect complaint(`"old dye":`, `"virgin":`) == "test_strands.virgin: appears twice"
}

test "refuses a job with no hair in it" {
  (before_bands, _) = example.cut_text(`"bands"`)
  expect complaint(example, before_bands + `"bands": []}]}`)
    == "sections[0]: needs at least one band"

  (before_sections, _) = example.cut_text(`"sections"`)
  expect complaint(example, before_sections + `"sections": []}`) == "needs at least one section"
}

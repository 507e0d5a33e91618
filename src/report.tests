import ./forecast
import ./job { Job, Tenths }
import ./planner
import ./samples { DrawnJob, job_with, plain_band }

fn printed(request: Job) -> Text {
  bands = forecast.model_bands(request)
  render(Sheet(request, bands, planner.search(request, bands, rounds: 300)))
}

// The words on each line of the table under a title.
fn table_under(title: Str, text: Str) -> List<List<Text>> {
  part =
    text.split_text("\n\n").first_where(part => part.starts_with(title)) else panic("no {title}")
  part.lines()[2..].map(line => line.words().map(word => "{word}"))
}

fn whole(word: Str) -> Int { word.to_int() else panic("{word} isn't a whole number") }
fn tenths(word: Str) -> Tenths { Tenths.read(word) else panic("{word} isn't a number") }

// This reads only the job and the printed words, as the colorist would.
test "a colorist who follows the printed sheet keeps every rule" (drawn: DrawnJob) {
  request = drawn.request()
  text = printed(request)

  // The lines cover the time with no gap and no overlap.
  var now = 0, spans = Map<Text, (Int, Int)>()
  for words in table_under("TIMETABLE", text) {
    expect whole(words[0]) == now < whole(words[1])
    work = words[2..].join(" ")
    expect work == "wait" or not spans.has(work)
    spans[work] = (now, whole(words[1]))
    now = whole(words[1])
  }

  rows = table_under("PREDICTIONS", text)
  expect rows.size == request.sections.sum(section => section.bands.size)
  for section in request.sections {
    for band in section.bands {
      name = "{section.name} / {band.name}"
      row = rows.first_where(words => words[..3].join(" ") == name) else panic("no row for {name}")
      numbers = row[3..].filter(word => word.contains(".")).map(word => tenths(word))
      [level_now, level, warmth, damage] = numbers else panic("a row has four scores")
      expect level_now == band.level
      if spans.get("apply {name}") is some((applied, coated)) {
        (rinsing, rinsed) = spans.get("RINSE {section.name}") else panic("{name} isn't rinsed")
        expect coated - applied == band.apply_minutes and rinsed - rinsing == section.rinse_minutes
        expect coated <= rinsing
        expect whole(row[3]) == rinsed - applied <= request.limits.contact_minutes
        expect band.damage < damage <= request.limits.damage
        expect level > band.level and warmth <= band.warmth
      } else {
        expect row[3] == "none"
          and (level, warmth, damage) == (band.level, band.warmth, band.damage)
      }

      expect text.contains("  {name}: level {level}, too dark.") == (level < 7.7)
      expect text.contains("  {name}: level {level}, too light.") == (level > 8.3)
      expect row.has("MISS") == (level < 7.7 or level > 8.3)
      expect text.contains("WARNING: {name} ") == (damage > request.limits.damage)
    }
  }

  expect text.contains("Every band reaches the target.") == not text.contains("MISS")
}

test "says so when the hair needs nothing" {
  text = printed(job_with([job.Band { ..plain_band(), level: 8 }]))
  expect text.contains("Every band reaches the target.\n\nTIMETABLE\nThere's nothing to apply.\n")
}

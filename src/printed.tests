// Reads a sheet back from its printed words, as the colorist would. It uses none of the code that
// works a sheet out.
import ./forecast { Exposure, Forecast }
import ./job { Job, Tenths }

// A line of the timetable, with work such as "apply back / roots", "MIX bowl 2" or "wait".
pub data Line { start: Int, end: Int, work: Text }

// The lines that apply and rinse a band, and the bowl that was the latest when it was applied.
pub data PrintedCoat { application: Line, rinse: Line, bowl: Int, ready_at: Int }

pub fn PrintedCoat.contact_minutes(self) -> Int { @rinse.end - @application.start }

pub fn PrintedCoat.exposure(self) -> Exposure {
  Exposure { apply_at: @application.start - @ready_at, rinse_at: @rinse.start - @ready_at }
}

// A band of the job, with its row of the predictions and its lines of the timetable.
pub data PrintedBand {
  name: Text,
  section: job.Section,
  given: job.Band,
  bowl_cell: Text?,  // None if the job has no bowls, and so no such column.
  contact_cell: Text,
  level_now: Tenths,
  after: Forecast,
  is_marked_as_miss: Bool,
  coat: PrintedCoat?,
}

pub fn lines_of(text: Str) -> List<Line> {
  table_under("TIMETABLE", text)
    .map(words => Line { start: whole(words[0]), end: whole(words[1]), work: words[2..].join(" ") })
}

// Returns the job's bands in its order, and expects one row for each and no others.
pub fn bands_of(request: Job, text: Str) -> List<PrintedBand> {
  lines = lines_of(text)
  rows = table_under("PREDICTIONS", text)
  expect rows.size == request.sections.sum(section => section.bands.size)

  has_bowl_column = request.bowls is not none
  request.sections.flat_map(section => section.bands.map(given => {
    name = "{section.name} / {given.name}"
    row = rows.first_where(words => words[..3].join(" ") == name) else panic("no row for {name}")
    cells = row[3..]
    scores = cells.filter(word => word.contains(".")).map(word => tenths(word))
    [level_now, level, warmth, damage] = scores else panic("a row has four scores")
    PrintedBand {
      name,
      section,
      given,
      bowl_cell: if has_bowl_column { cells[0] } else { none },
      contact_cell: cells[if has_bowl_column { 1 } else { 0 }],
      level_now,
      after: Forecast { level, warmth, damage },
      is_marked_as_miss: cells.has("MISS"),
      coat: coat_of(lines, section.name, name),
    }
  }))
}

fn coat_of(lines: [Line], section: Str, band: Str) -> PrintedCoat? {
  at = try lines.find_where(line => line.work == "apply {band}")
  rinse =
    lines.first_where(line => line.work == "RINSE {section}") else panic("{band} isn't rinsed")
  mixings = lines[..at].filter(line => line.work.starts_with("MIX "))
  PrintedCoat {
    application: lines[at],
    rinse,
    bowl: 1 + mixings.size,
    ready_at: mixings.last()?.end else 0,
  }
}

// The words on each line of the table under a title.
fn table_under(title: Str, text: Str) -> List<List<Text>> {
  part =
    text.split_text("\n\n").first_where(part => part.starts_with(title)) else panic("no {title}")
  part.lines()[2..].map(line => line.words().map(word => "{word}"))
}

fn whole(word: Str) -> Int { word.to_int() else panic("{word} isn't a whole number") }
fn tenths(word: Str) -> Tenths { Tenths.read(word) else panic("{word} isn't a number") }

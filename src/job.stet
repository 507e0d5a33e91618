// What the colorist supplies: the hair, the test strands, the target and the limits. Every value's
// range is checked here, as the file is read.
import json { Json }
import unicode

pub type Tenths = Decimal(1)

// The colorists' scale of shades, from 1 for black to 10 for hair with no dark pigment left.
pub type Level = Tenths where 1 <= it <= 10
pub type Warmth = Tenths where 0 <= it <= 10
pub type Damage = Tenths where 0 <= it <= 100
pub type Tolerance = Tenths where 0 <= it <= 9

// These ranges are far wider than any salon's. They catch a value that's in the wrong unit.
pub type Minutes = Int where 1 <= it <= 1440
pub type SoakMinutes = Tenths where 0.1 <= it <= 1440
pub type Microns = Int where 10 <= it <= 300
pub type Celsius = Tenths where 0 <= it <= 60

pub type Name = Text where is_printable_name(it), "must be one line of text, and not blank"

pub data Target { level: Level, tolerance: Tolerance }
pub data Limits { contact_minutes: Minutes, damage: Damage }

pub type BowlCount = Int where 1 <= it <= 20

// `most` counts the first bowl.
pub data Bowls { most: BowlCount, mix_minutes: Minutes, use_within_minutes: Minutes }

// The rates for one history of hair, given as what a freshly mixed bowl did to it in `minutes`.
pub data TestStrand {
  thickness_microns: Microns,
  celsius: Celsius,
  soak_minutes: SoakMinutes,  // How long it takes to soak up half of what it can hold.
  minutes: Minutes,
  level_before: Level,
  level_after: Level,
  warmth_before: Warmth,
  warmth_after: Warmth,
  damage_added: Damage,
}
  where level_before <= level_after, "level_after can't be below level_before",
    warmth_after <= warmth_before, "warmth_after can't be above warmth_before",
    // A pigment that's all gone could have gone at any time, so it gives no rate.
    level_after < 10, "level_after must be below 10, so read the strand sooner",
    warmth_after > 0, "warmth_after must be above 0, so read the strand sooner"

pub data Band {
  name: Name,
  history: Text,  // The name of its test strand.
  celsius: Celsius,
  level: Level,
  warmth: Warmth,
  damage: Damage,
  apply_minutes: Minutes,
  leave_on_minutes: Minutes? = none,  // Its contact time. Without this the planner chooses one.
}

pub data Section {
  name: Name,
  thickness_microns: Microns,
  rinse_minutes: Minutes,
  bands: List<Band>,
} where not bands.is_empty(), "needs at least one band"

pub data Job {
  target: Target,
  limits: Limits,
  bowl_half_life_minutes: Minutes,
  bowls: Bowls? = none,  // Without this there's one bowl, which may be used at any age.
  test_strands: Map<Text, TestStrand>,
  sections: List<Section>,
} where not sections.is_empty(), "needs at least one section"

pub Job is Json { null_is_none = false }
pub Band is Json { null_is_none = false }

pub fn Target.darkest(self) -> Tenths { @level - @tolerance }
pub fn Target.lightest(self) -> Tenths { @level + @tolerance }
pub fn Target.is_missed_by(self, level: Tenths) -> Bool { not (@darkest() <= level <= @lightest()) }

// Whether the colorist lets it have this much contact, which is any if they set no time.
pub fn Band.may_stay_on_for(self, minutes: Int) -> Bool {
  minutes == (@leave_on_minutes else minutes)
}

// Whether ending at this level is worth the damage. A band that would still miss has to go at least
// a quarter of the way to the target level, unless the colorist set its time.
pub fn Band.gains_enough_at(self, level: Tenths, target: Target) -> Bool {
  @leave_on_minutes is not none
    or level >= target.darkest()
    or (level - @level) * 4 >= target.level - @level
}

// The position of each section.
pub fn Job.all_sections(self) -> List<Size> { List.filled_by(@sections.size, section => section) }

pub fn Job.most_bowls(self) -> BowlCount { @bowls?.most else 1 }

// These two differ for a job whose `most` is 1. It has no second bowl, but its one bowl expires.
pub fn Job.may_mix_again(self) -> Bool { @most_bowls() > 1 }
pub fn Job.do_bowls_expire(self) -> Bool { @bowls is not none }

// The same job with `most` at 1.
pub fn Job.with_one_bowl(self) -> Job {
  Job { ..self, bowls: @bowls.map(bowls => Bowls { ..bowls, most: 1 }) }
}

// Whether an application may end this long after its bowl was ready.
pub fn Job.bowl_lasts(self, minutes: Int) -> Bool {
  bowls = @bowls else return true
  minutes <= bowls.use_within_minutes
}

// What the colorist sees a band called.
pub fn full_name(section: Str, band: Str) -> Text { "{section} / {band}" }

pub data Invalid { message: Text }

// A name as someone would read it, without its case, its spacing or any invisible characters.
fn reading(name: Str) -> Text {
  var visible = ""
  for c in name.chars {
    if not unicode.is_default_ignorable(c) { visible.push_char(c) }
  }

  unicode.name_key(unicode.words(visible).join(" "))
}

fn is_printable_name(name: Str) -> Bool {
  not reading(name).is_empty() and not name.chars.any(c => c.is_unsafe_to_print())
}

pub fn read(source: [u8]) -> Job {
  job = json.decode_strict<Job>(source) catch e {
    fail Invalid { message: if e.path.is_empty() { "{e.reason}" } else { "{e.path}: {e.reason}" } }
  }

  check_names(job)
  job
}

// The sheet has to say which band it means, and each band needs a test strand.
fn check_names(job: Job) {
  var section_names = Set<Text>(), full_names = Set<Text>()
  for section in job.sections {
    if not section_names.add(reading(section.name)) {
      fail Invalid { message: "two sections are named \"{section.name}\"" }
    }

    var band_names = Set<Text>()
    for band in section.bands {
      if not band_names.add(reading(band.name)) {
        fail Invalid { message: "two bands of \"{section.name}\" are named \"{band.name}\"" }
      }

      // A name may have a slash of its own, so different pairs can read the same.
      name = full_name(section.name, band.name)
      if not full_names.add(reading(name)) {
        fail Invalid { message: "two bands would both be called \"{name}\"" }
      }

      if not job.test_strands.has(band.history) {
        fail Invalid { message: "{name}: no test strand is named \"{band.history}\"" }
      }
    }
  }
}

// Jobs and steps for the tests of several modules to start from.
import random { Rng }
import ./job { Band, Job, Limits, Section, Target, TestStrand }
import ./timetable { Step }

pub const example: Str = embed "../examples/regrowth.json"

pub fn virgin_strand() -> TestStrand {
  TestStrand {
    thickness_microns: 70,
    celsius: 22,
    soak_minutes: 4,
    minutes: 20,
    level_before: 5,
    level_after: 7.4,
    warmth_before: 7,
    warmth_after: 5.2,
    damage_added: 12,
  }
}

// This strand and the next differ from the virgin one, and from each other, in every field.
pub fn dyed_strand() -> TestStrand {
  TestStrand {
    thickness_microns: 100,
    celsius: 30,
    soak_minutes: 9.5,
    minutes: 35,
    level_before: 3,
    level_after: 6.2,
    warmth_before: 9,
    warmth_after: 7.1,
    damage_added: 31,
  }
}

pub fn porous_strand() -> TestStrand {
  TestStrand {
    thickness_microns: 50,
    celsius: 18,
    soak_minutes: 1.5,
    minutes: 8,
    level_before: 6.5,
    level_after: 7.7,
    warmth_before: 4,
    warmth_after: 2.5,
    damage_added: 7.5,
  }
}

// A band that's just like the virgin strand.
pub fn plain_band() -> Band {
  Band {
    name: "lengths",
    history: "virgin",
    celsius: 22,
    level: 5,
    warmth: 7,
    damage: 0,
    apply_minutes: 2,
  }
}

pub data KnownResult {
  contact_minutes: job.Minutes,
  rinse_at: Int,
  damage: job.Damage,
  level: job.Level,
}

// The plain band, applied from a fresh bowl at minute 0, with the test strand's own 20 minutes of
// contact. That adds just the strand's damage. Its average hair has less time, so it ends darker.
pub const strand_time = KnownResult { contact_minutes: 20, rinse_at: 18, damage: 12, level: 7.2 }

// The tightest limits that allow that result.
pub fn KnownResult.limits(self) -> Limits {
  Limits { contact_minutes: @contact_minutes, damage: @damage }
}

pub fn section_of(name: Str, bands: List<Band>) -> Section {
  Section { name: "{name}", thickness_microns: 70, rinse_minutes: 2, bands }
}

pub fn job_of(sections: List<Section>) -> Job {
  Job {
    target: Target { level: 8, tolerance: 0.3 },
    limits: Limits { contact_minutes: 50, damage: 50 },
    bowl_half_life_minutes: 90,
    test_strands: Map.of_pairs([
      ("virgin", virgin_strand()),
      ("dyed", dyed_strand()),
      ("porous", porous_strand()),
    ]),
    sections,
  }
}

// A job with one section.
pub fn job_with(bands: List<Band>) -> Job { job_of([section_of("back", bands)]) }

pub fn with_bowls(request: Job, most: job.BowlCount, use_within_minutes: job.Minutes) -> Job {
  Job { ..request, bowls: job.Bowls { most, mix_minutes: 2, use_within_minutes } }
}

// Unless they're told otherwise, these three take as long as they do in the jobs above.
pub fn apply(band: Size, start: Int, minutes: Int = 2) -> Step {
  Step { start, end: start + minutes, work: :apply(band) }
}

pub fn rinse(section: Size, start: Int, minutes: Int = 2) -> Step {
  Step { start, end: start + minutes, work: :rinse(section) }
}

pub fn mix(bowl: Int, start: Int, minutes: Int = 2) -> Step {
  Step { start, end: start + minutes, work: :mix(bowl) }
}

// Generated jobs draw from these small ranges, so that limits bind and steps compete for time.
type Few = Int where 1 <= it <= 5
pub type Contact = Int where 1 <= it <= 60
type HalfLife = Int where 1 <= it <= 200
type DarkLevel = job.Tenths where 3 <= it <= 9
type SkinCelsius = job.Tenths where 15 <= it <= 40
type SomeDamage = job.Tenths where 0 <= it <= 60
type WantedLevel = job.Tenths where 4 <= it <= 10
type CloseTolerance = job.Tenths where 0 <= it <= 1
type UseWithin = Int where 1 <= it <= 40
pub type History = virgin | dyed | porous

pub data DrawnBand {
  history: History,
  level: DarkLevel,
  celsius: SkinCelsius,
  damage: SomeDamage,
  apply_minutes: Few,
}

pub data DrawnSection { microns: job.Microns, rinse_minutes: Few, size: Few, bands: [DrawnBand; 5] }

pub data DrawnBowls { most: Few, mix_minutes: Few, use_within_minutes: UseWithin }

pub data DrawnJob {
  level: WantedLevel,
  tolerance: CloseTolerance,
  contact_minutes: Contact,
  damage_limit: job.Damage,
  half_life: HalfLife,
  size: Few,
  sections: [DrawnSection; 5],
}

pub fn DrawnJob.request(self) -> Job {
  var sections = List<Section>()
  for at, drawn in @sections[..@size] {
    var bands = List<Band>()
    for index, band in drawn.bands[..drawn.size] {
      bands.push(Band {
        ..plain_band(),
        name: "b{index}",
        history: band.history.name,
        level: band.level,
        celsius: band.celsius,
        damage: band.damage,
        apply_minutes: band.apply_minutes,
      })
    }

    sections.push(Section {
      name: "s{at}",
      thickness_microns: drawn.microns,
      rinse_minutes: drawn.rinse_minutes,
      bands,
    })
  }

  Job {
    ..job_of(sections),
    target: Target { level: @level, tolerance: @tolerance },
    limits: Limits { contact_minutes: @contact_minutes, damage: @damage_limit },
    bowl_half_life_minutes: @half_life,
  }
}

pub fn DrawnJob.request_with(self, bowls: DrawnBowls) -> Job {
  Job {
    ..@request(),
    bowls: job.Bowls {
      most: bowls.most,
      mix_minutes: bowls.mix_minutes,
      use_within_minutes: bowls.use_within_minutes,
    },
  }
}

// A time, or none, for each band that a drawn job may have.
pub data DrawnTimes { sections: [[Contact?; 5]; 5] }

pub fn with_times(take request: Job, times: DrawnTimes) -> Job {
  for at, edit section in request.sections {
    for index, edit band in section.bands { band.leave_on_minutes = times.sections[at][index] }
  }

  request
}

// Four sections of roots, lengths and ends, which one bowl can seldom do in time.
pub fn drawn_head(edit rng: random.Rng) -> Job {
  var request = with_bowls(job.read(example), most: 2, use_within_minutes: rng.between(25, 30))
  request.target = Target { level: 7.5, tolerance: 0.2 }
  request.limits = Limits { contact_minutes: 45, damage: 60 }
  request.bowl_half_life_minutes = rng.between(45, 90)
  back = copy request.sections[0]
  request.sections = List.filled_by(4, at => Section { ..back, name: "section {at}" })
  for edit section in request.sections {
    section.thickness_microns = rng.between(60, 80)
    for edit band in section.bands {
      band.level += job.Tenths.units(rng.between(-5, 5))
      band.apply_minutes += rng.below(4)
    }
  }

  request
}

// These sections as a job of their own, with one bowl.
pub fn half_of(request: Job, sections: [Int]) -> Job {
  Job { ..request.with_one_bowl(), sections: sections.map(at => request.sections[at]) }
}

// Predicts what lightener does to each band, from its test strand, thickness and temperature.
import ./fiber { Rings }
import ./job { Job, Minutes, Section, Target, Tenths, TestStrand }

// The level of hair that has no dark pigment left. Each level below it is one unit of pigment.
const lightest_level = 10.0

// Soaking, fading and damage all go twice as fast in hair that's this much warmer.
const doubling_celsius = 10.0

// Hair that has been in lightener for this long gains less than a tenth of a level in a minute,
// whatever its rates are.
const minutes_until_slow = 720

// Floats can leave a result too high by up to this share of itself, which mustn't count as damage.
const float_error = 1e-12

// The minutes, from when a band's own bowl was ready, at which its application and its rinse begin.
pub data Exposure { apply_at: Int, rinse_at: Int }

pub data Forecast { level: Tenths, warmth: Tenths, damage: Tenths }

// What a dose of 1 does. A pigment fades exponentially, and damage adds up.
data Rates { dark: F64, warm: F64, damage: F64 }

// A band, with all that's needed to predict it for any exposure within the contact limit.
pub type ModeledBand {
  pub readonly section: Size,  // Its section's position in the job.
  pub readonly given: job.Band,
  pub readonly rinse_minutes: Minutes,
  soak_minutes: F64,
  half_life_minutes: F64,
  rates: Rates,
  doses: List<Rings>,
  final_dose: Rings,
}

// How many bands these sections have. A band's position counts those of the sections before it.
pub spec fn band_count(sections: [Section]) -> Int { sections.sum(section => section.bands.size) }

// The list has each band of these sections, as it was given and in that order, and nothing else.
pub spec fn are_bands_of(sections: [Section], bands: [ModeledBand]) -> Bool {
  bands.size == band_count(sections)
    and (every at, section in sections {
      every index, given in section.bands {
        is_band_at(bands, band_count(sections[..at]) + index, at, given)
      }
    })
    and (every band in bands {
      band.section < sections.size and band.rinse_minutes == sections[band.section].rinse_minutes
    })
}

spec fn is_band_at(bands: [ModeledBand], position: Int, section: Int, given: job.Band) -> Bool {
  0 <= position < bands.size
    and bands[position].section == section
    and bands[position].given == given
}

pub fn model_bands(request: Job) -> List<ModeledBand> {
  claim are_bands_of(request.sections, result)

  half_life_minutes = F64(request.bowl_half_life_minutes)
  var strand_rates = Map<Text, Rates>()
  for name, strand in request.test_strands {
    strand_rates[name] = fit_rates(strand, half_life_minutes)
  }

  var bands = List<ModeledBand>()
  for section_index, section in request.sections {
    invariant are_bands_of(request.sections[..section_index], bands)

    spec earlier = bands
    for index, given in section.bands {
      invariant bands.size == earlier.size + index
      invariant every at in 0..earlier.size { identical(bands[at], earlier[at]) }
      invariant every at in 0..index {
        is_band_at(bands, earlier.size + at, section_index, section.bands[at])
      }

      invariant every at in earlier.size..bands.size {
        bands[at].section == section_index and bands[at].rinse_minutes == section.rinse_minutes
      }

      strand = request.test_strands.get(given.history) else panic("job.read checks each history")
      rates = strand_rates.get(given.history) else panic("every strand was fitted")
      speed = ((float(given.celsius) - float(strand.celsius)) / doubling_celsius).exp2()
      thickness = F64(section.thickness_microns) / F64(strand.thickness_microns)
      soak_minutes = float(strand.soak_minutes) * thickness * thickness / speed
      bands.push(ModeledBand {
        section: section_index,
        given,
        rinse_minutes: section.rinse_minutes,
        soak_minutes,
        half_life_minutes,
        rates: Rates {
          dark: rates.dark * speed,
          warm: rates.warm * speed,
          damage: rates.damage * speed,
        },
        doses: fiber.doses(soak_minutes, half_life_minutes, request.limits.contact_minutes),
        final_dose: fiber.final_dose(soak_minutes, half_life_minutes),
      })
    }
  }

  bands
}

// Finds the rates at which the model does to the strand just what the colorist saw.
fn fit_rates(strand: TestStrand, half_life_minutes: F64) -> Rates {
  history = fiber.doses(float(strand.soak_minutes), half_life_minutes, strand.minutes)
  dose = history[2 * strand.minutes]
  dark_before = lightest_level - float(strand.level_before)
  dark_after = lightest_level - float(strand.level_after)
  Rates {
    dark: fit_fading(dose, dark_after / dark_before),
    warm: fit_fading(dose, float(strand.warmth_after) / float(strand.warmth_before)),
    damage: float(strand.damage_added) / fiber.average(dose, ring => ring),
  }
}

// Finds, by bisection, the rate at which a dose leaves this share of a pigment.
fn fit_fading(dose: Rings, share: F64) -> F64 {
  var low = 0.0, high = 1.0
  while share_left(dose, high) > share { high *= 2.0 }
  for _ in 0..60 {
    middle = (low + high) / 2.0
    if share_left(dose, middle) > share { low = middle } else { high = middle }
  }

  low
}

fn share_left(dose: Rings, rate: F64) -> F64 { fiber.average(dose, ring => (-rate * ring).exp()) }

// Contact lasts from the first stroke of the brush to the end of the rinse.
pub fn ModeledBand.contact_minutes(self, exposure: Exposure) -> Int {
  exposure.rinse_at + @rinse_minutes - exposure.apply_at
}

// How long before its rinse begins a band with a set time has to be applied.
pub fn ModeledBand.set_minutes_to_rinse(self) -> Int? {
  (try @given.leave_on_minutes) - @rinse_minutes
}

// Whether the two share a rinse, and their set times would have them applied at once. One may end
// just as the other starts.
pub fn ModeledBand.clashes_with(self, other: ModeledBand) -> Bool {
  own_minutes = @given.leave_on_minutes else return false
  other_minutes = other.given.leave_on_minutes else return false
  @section == other.section
    and own_minutes - @given.apply_minutes < other_minutes
    and other_minutes - other.given.apply_minutes < own_minutes
}

// The band after an exposure, or as it is now if it gets none.
pub fn ModeledBand.forecast(self, exposure: Exposure?) -> Forecast {
  times = exposure
    else return Forecast { level: @given.level, warmth: @given.warmth, damage: @given.damage }

  coated_at = @average_coating(times.apply_at)
  warmth = float(@given.warmth) * @pigment_left(coated_at, @average_dose(times), @rates.warm)
  Forecast { level: @level(times), warmth: nearest_tenths(warmth), damage: @damage(times) }
}

pub fn ModeledBand.level(self, exposure: Exposure) -> Tenths {
  @level_after(@average_coating(exposure.apply_at), @average_dose(exposure))
}

// The level of one hair that's coated at this minute, and is clean halfway through the rinse.
pub fn ModeledBand.level_of_hair(self, coated_at: Int, rinse_at: Int) -> Tenths {
  @level_after(F64(coated_at), @doses[2 * (rinse_at - coated_at) + @rinse_minutes])
}

// The lightest that one bowl can make it: applied fresh, and left on until the mixture is spent.
pub fn ModeledBand.final_level(self) -> Tenths { @level_after(@average_coating(0), @final_dose) }

// Whether, in a fresh mixture and with no limits, the first rinse that leaves it light enough
// leaves it too light. It needn't look past `minutes_until_slow`: from then on the level goes
// through every tenth, so it can't step over a target, even one with no tolerance.
pub fn ModeledBand.skips_over(self, target: Target) -> Bool {
  var unlimited = copy self
  for minutes in 0..=minutes_until_slow {
    exposure = Exposure { apply_at: 0, rinse_at: @given.apply_minutes + minutes }
    contact = @contact_minutes(exposure)

    // Its doses stop at the contact limit. Modeling twice what's needed keeps this from being slow.
    if unlimited.doses.size <= 2 * contact {
      unlimited.doses = fiber.doses(@soak_minutes, @half_life_minutes, 2 * contact)
    }

    level = unlimited.level(exposure)
    if level >= target.darkest() { return level > target.lightest() }
  }

  false
}

fn ModeledBand.level_after(self, coated_at: F64, dose: Rings) -> Tenths {
  dark = (lightest_level - float(@given.level)) * @pigment_left(coated_at, dose, @rates.dark)
  nearest_tenths(lightest_level - dark)
}

// Color is predicted for the band's average hair, which is coated halfway through the application
// and is clean halfway through the rinse.
fn ModeledBand.average_coating(self, apply_at: Int) -> F64 {
  F64(apply_at) + F64(@given.apply_minutes) / 2.0
}

fn ModeledBand.average_dose(self, exposure: Exposure) -> Rings {
  @doses[2 * @contact_minutes(exposure) - @given.apply_minutes - @rinse_minutes]
}

// `dose` is what a fresh mixture would give, so it's scaled to the strength of the one that's
// applied.
fn ModeledBand.pigment_left(self, coated_at: F64, dose: Rings, rate: F64) -> F64 {
  share_left(dose, rate * fiber.strength(coated_at, @half_life_minutes))
}

// Damage is predicted for the worst hair, which is coated first and rinsed last. It's rounded up,
// so that rounding can't hide that a limit was passed.
pub fn ModeledBand.damage(self, exposure: Exposure) -> Tenths {
  fresh_dose = fiber.average(@doses[2 * @contact_minutes(exposure)], ring => ring)
  added = @rates.damage * fresh_dose * fiber.strength(F64(exposure.apply_at), @half_life_minutes)
  tenths = (added * 10.0 * (1.0 - float_error)).ceil()
  @given.damage + Tenths.units(tenths.to_int() else panic("damage is finite"))
}

fn float(value: Tenths) -> F64 { F64(value.units) / 10.0 }

fn nearest_tenths(value: F64) -> Tenths {
  Tenths.units((value * 10.0).round().to_int() else panic("a level or a warmth is from 0 to 10"))
}

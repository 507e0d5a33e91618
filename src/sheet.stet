// Everything that the colorist is told: the steps, each band's prediction, the misses, and which
// bands need a warning.
import ./causes { Cause }
import ./forecast { Exposure, Forecast, ModeledBand }
import ./job { Job, Target, Tenths }
import ./timetable { Coat, Step }

// A band is uneven if its first and last hairs end further apart than this.
const widest_even_spread: Tenths = 1

// The levels of a band's first and last hairs.
pub data Spread { darker: Tenths, lighter: Tenths }

pub type Warning =
  | already_over_damage_limit
  | uneven(Spread)
  | needs_weakened_bowl  // It gets its set time, which wouldn't be safe in a fresh bowl.

pub data Row {
  coat: Coat?,  // None if the band gets no lightener.
  forecast: Forecast,
  warnings: List<Warning>,  // In the order that they're printed.
}

pub data Miss { band: Size, cause: Cause }

// Only `new` can make one, so these claims hold for any sheet that's printed.
pub type Sheet {
  pub readonly request: Job,
  pub readonly bands: List<ModeledBand>,
  pub readonly steps: List<Step>,
  pub readonly rows: List<Row>,  // One for each band.
  pub readonly misses: List<Miss>,
}
  // The bands are the job's own, with none left out or added, and were modeled from this job.
  claim forecast.are_bands_of(@request.sections, @bands)
  claim identical(@bands, forecast.model_bands(@request))

  // The colorist does one thing at a time, does it once, and has the time for it.
  claim timetable.is_one_at_a_time(@steps) and timetable.is_nothing_repeated(@steps)
  claim every step in @steps { timetable.has_its_time(@request, @bands, step) }

  // Whatever is applied is rinsed off within both limits, and before it's too light.
  claim every step in @steps {
    if step.work is :apply(band) {
      any rinse in @steps {
        timetable.ends_safely(
          @request,
          @bands[band],
          timetable.bowl_at(@steps, step.start),
          step,
          rinse,
        )
      }
    }
  }

  // No more bowls are mixed than the job allows, and none stands or goes unused.
  claim timetable.keeps_to_its_bowls(@request, @steps)

  // A band has a coat just if it's applied.
  claim every band, row in @rows {
    (row.coat is none) == @steps.all(step => step.work != :apply(band))
  }

  // A band's bowl is the latest when its application starts, and is still in time when that ends.
  claim every band, row in @rows {
    every application in @steps {
      if application.work == :apply(band) {
        row.coat is some(coat)
          and coat.bowl == timetable.bowl_at(@steps, application.start)
          and timetable.is_latest_bowl(@steps, application.start, coat.bowl)
          and (if @request.bowls is some(bowls) {
            application.end - coat.bowl.ready_at <= bowls.use_within_minutes
          })
      }
    }
  }

  // Every band has a prediction, and it's for these steps.
  claim @rows.size == @bands.size
  claim every band, row in @rows {
    row.coat == timetable.coat_of(@steps, band, @bands[band].section)
      and row.forecast == @bands[band].forecast(row.coat?.exposure)
  }

  // The times that were looked up are those of the steps, counted from the band's own bowl, and so
  // is the contact that's reported.
  claim every band, row in @rows {
    if row.coat is some(coat) {
      every application in @steps {
        every rinse in @steps {
          if application.work == :apply(band) and rinse.work == :rinse(@bands[band].section) {
            coat.exposure.apply_at == application.start - coat.bowl.ready_at
              and coat.exposure.rinse_at == rinse.start - coat.bowl.ready_at
              and @bands[band].contact_minutes(coat.exposure) == rinse.end - application.start
          }
        }
      }
    }
  }

  // A band with a set time that gets lightener has exactly that, by the steps and in its row.
  claim every band, row in @rows {
    if @bands[band].given.leave_on_minutes is some(minutes) {
      (every application in @steps {
        every rinse in @steps {
          if application.work == :apply(band) and rinse.work == :rinse(@bands[band].section) {
            rinse.end - application.start == minutes
          }
        }
      }) and (if row.coat is some(coat) { @bands[band].contact_minutes(coat.exposure) == minutes })
    }
  }

  // No band's score is over the damage limit, unless it came that way and was left alone.
  claim every band, row in @rows {
    row.forecast.damage <= @request.limits.damage
      or (row.forecast.damage == @bands[band].given.damage
        and @steps.all(step => step.work != :apply(band)))
  }

  // No band ends above the top of the tolerance, unless it came that way and was left alone.
  claim every band, row in @rows {
    row.forecast.level.units - @request.target.level.units <= @request.target.tolerance.units
      or (row.forecast.level == @bands[band].given.level
        and @steps.all(step => step.work != :apply(band)))
  }

  // Unless its time is set, a band that gets lightener reaches the target or goes at least a
  // quarter of the way there.
  claim every band, row in @rows {
    if row.coat is not none and @bands[band].given.leave_on_minutes is none {
      not is_off_target(row.forecast.level, @request.target)
        or 4 * (row.forecast.level.units - @bands[band].given.level.units)
          >= @request.target.level.units - @bands[band].given.level.units
    }
  }

  // Exactly the bands that miss the target are named, and each of them once.
  claim every band, row in @rows {
    @misses.any(miss => miss.band == band) == is_off_target(row.forecast.level, @request.target)
  }
  claim every miss in @misses { miss.band < @rows.size }
  claim every at in 1..@misses.size { @misses[at - 1].band < @misses[at].band }

  // A miss is said to stay on for its set time just if the band has one and gets lightener.
  claim every miss in @misses {
    (miss.cause is :gets_set_time)
      == (@bands[miss.band].given.leave_on_minutes is not none
        and @rows[miss.band].coat is not none)
  }

  // A clash is only named between a band that gets no lightener and one of its section that does,
  // whose set times would have them applied at once.
  claim every miss in @misses {
    if miss.cause is :set_time_clashes(other) {
      other < @bands.size
        and @rows[other].coat is not none
        and @rows[miss.band].coat is none
        and causes.would_overlap(@bands[miss.band], @bands[other])
    }
  }

  // Exactly the bands that came over the damage limit are warned of that.
  claim every band, row in @rows {
    row.warnings.has(:already_over_damage_limit)
      == (@bands[band].given.damage > @request.limits.damage)
  }

  // Exactly the bands whose first and last hairs end more than a level apart are called uneven.
  claim every band, row in @rows {
    if row.coat is some(coat) {
      first = @bands[band].level_of_hair(coat.exposure.apply_at, coat.exposure.rinse_at)
      last = @bands[band].level_of_hair(
        coat.exposure.apply_at + @bands[band].given.apply_minutes,
        coat.exposure.rinse_at,
      )
      row.warnings.any(warning => warning is :uneven(_)) == ((first.units - last.units).abs() > 10)
        and (every warning in row.warnings {
          if warning is :uneven(spread) {
            spread.darker == min(first, last) and spread.lighter == max(first, last)
          }
        })
    } else {
      not row.warnings.any(warning => warning is :uneven(_))
    }
  }

  // A band is said to need a weakened bowl just if it gets its set time, and in a fresh bowl that
  // would pass the damage limit or the top of the tolerance.
  claim every band, row in @rows {
    if row.coat is not none and @bands[band].given.leave_on_minutes is some(minutes) {
      fresh = Exposure { apply_at: 0, rinse_at: minutes - @bands[band].rinse_minutes }
      row.warnings.has(:needs_weakened_bowl)
        == (@bands[band].damage(fresh) > @request.limits.damage
          or @bands[band].level(fresh).units - @request.target.level.units
            > @request.target.tolerance.units)
    } else {
      not row.warnings.has(:needs_weakened_bowl)
    }
  }

// Starting from the job: any band that the colorist described has a row, and is on target or named.
pub proof fn no_band_is_overlooked(sheet: Sheet, section: Size, index: Size) {
  require section < sheet.request.sections.size
  require index < sheet.request.sections[section].bands.size

  spec band = forecast.band_count(sheet.request.sections[..section]) + index
  claim 0 <= band < sheet.rows.size
  claim sheet.bands[band].section == section
  claim sheet.bands[band].given == sheet.request.sections[section].bands[index]
  claim if is_off_target(sheet.rows[band].forecast.level, sheet.request.target) {
    sheet.misses.any(miss => miss.band == band)
  }
}

spec fn is_off_target(level: Tenths, target: Target) -> Bool {
  (level.units - target.level.units).abs() > target.tolerance.units
}

// Panics if the steps break a rule, since no sheet is better than an unsafe one.
pub fn Sheet.new(
  take request: Job,
  take bands: List<ModeledBand>,
  take steps: List<Step>,
) -> Sheet {
  proved require forecast.are_bands_of(request.sections, bands)
  proved require identical(bands, forecast.model_bands(request))
  claim identical(result.request, request) and result.steps == steps

  if not timetable.is_safe(request, bands, steps) {
    panic("the planner proposed an unsafe timetable")
  }

  var rows = List<Row>(), misses = List<Miss>()
  for index, band in bands {
    invariant every miss in misses {
      miss.band < rows.size and is_off_target(rows[miss.band].forecast.level, request.target)
    }

    invariant every miss in misses {
      if miss.cause is :set_time_clashes(other) {
        miss.band < rows.size
          and rows[miss.band].coat is none
          and causes.is_kept_out_by(bands, steps, bands[miss.band], other)
      }
    }

    coat = timetable.coat_of(steps, index, band.section)
    row = Row {
      coat,
      forecast: band.forecast(coat?.exposure),
      warnings: warnings_for(request, band, coat),
    }

    if request.target.is_missed_by(row.forecast.level) {
      misses.push(Miss { band: index, cause: causes.of_miss(request, bands, steps, band, coat) })
    }

    rows.push(row)
  }

  Sheet { request, bands, steps, rows, misses }
}

fn warnings_for(request: Job, band: ModeledBand, coat: Coat?) -> List<Warning> {
  var warnings = List<Warning>()
  if band.given.damage > request.limits.damage { warnings.push(:already_over_damage_limit) }
  exposure = coat?.exposure else return warnings
  if unevenness(band, exposure) is some(spread) { warnings.push(:uneven(spread)) }
  if causes.set_time_fault(request, band) is some(:over_damage_limit | :lifts_too_far) {
    warnings.push(:needs_weakened_bowl)
  }

  warnings
}

// The first hair is coated as the application starts, and the last as it ends.
fn unevenness(band: ModeledBand, exposure: Exposure) -> Spread? {
  first = band.level_of_hair(exposure.apply_at, exposure.rinse_at)
  last = band.level_of_hair(exposure.apply_at + band.given.apply_minutes, exposure.rinse_at)
  spread = Spread { darker: min(first, last), lighter: max(first, last) }
  if spread.lighter - spread.darker > widest_even_spread { spread } else { none }
}

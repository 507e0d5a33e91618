import random { Rng }
import ./job { Tenths }
import ./sample_sheets {
  contacts_of, cost_of, levels_of, lowest_cost_alone, misses_of, planned, searched,
}
import ./samples {
  DrawnJob, apply, drawn_head, half_of, job_of, job_with, mix, plain_band, rinse, section_of,
  strand_time, with_bowls,
}

test "warm roots are applied after the lengths, and both reach the target" {
  sheet = planned(job_with([job.Band { ..plain_band(), name: "roots", celsius: 32 }, plain_band()]))
  expect sheet.steps.map(step => step.work) == [:apply(1), :apply(0), :rinse(0)]
  expect levels_of(sheet).all(level => 7.9 <= level <= 8.1)
}

test "a second section is applied while the first one develops" {
  sheet = planned(job_of([section_of("back", [plain_band()]), section_of("front", [plain_band()])]))
  expect sheet.steps.map(step => step.work is :apply(_)) == [true, true, false, false]
  expect levels_of(sheet).all(level => 7.9 <= level <= 8.1)
}

test "unlike bands end together on any target, and not just within its tolerance" {
  (level, target) = each((20, 45), (30, 60), (50, 70), (70, 90))

  // Their speeds are far enough apart that no two want to be applied at the same time.
  band = job.Band { ..plain_band(), level: Tenths.units(level) }
  var request = job_with([
    band,
    job.Band { ..band, history: "dyed", celsius: 27 },
    job.Band { ..band, history: "porous", celsius: 18 },
  ])
  request.target = job.Target { level: Tenths.units(target), tolerance: Tenths.units(each(1, 10)) }
  request.limits = job.Limits { contact_minutes: 60, damage: 100 }
  expect levels_of(planned(request)).all(after => (after - request.target.level).abs() <= 0.1)
}

test "the contact limit leaves a band darker than requested" {
  var request = job_with([plain_band()])
  request.limits.contact_minutes = 15
  sheet = planned(request)
  expect sheet.steps == [apply(0, 0), rinse(0, 13)] and levels_of(sheet)[0] < 7.7
}

test "the damage limit leaves a band darker than requested, but not its neighbor" {
  sheet = planned(job_with([job.Band { ..plain_band(), damage: 40 }, plain_band()]))
  expect 49 <= sheet.rows[0].forecast.damage <= 50 and 5 < levels_of(sheet)[0] < 7.7
  expect 7.7 <= levels_of(sheet)[1] <= 8.3
}

test "a band gets no lightener if it's light enough, too damaged or too slow to apply" {
  band = each(
    job.Band { ..plain_band(), level: 7.7 },
    job.Band { ..plain_band(), level: 9 },
    job.Band { ..plain_band(), damage: 50 },
    job.Band { ..plain_band(), damage: 80 },
    job.Band { ..plain_band(), apply_minutes: 49 },
  )
  expect planned(job_with([band])).steps.is_empty()
}

test "two bands both reach the target if only one order of application gets them there" {
  // The worn band has to go second, so that it's rinsed before it reaches the damage limit.
  var request = job.read(samples.example)
  request.target = job.Target { level: 7.5, tolerance: 0.5 }
  request.limits = job.Limits { contact_minutes: 60, damage: 60 }
  request.bowl_half_life_minutes = 120
  request.sections = [
    job.Section {
      name: "back",
      thickness_microns: 70,
      rinse_minutes: 5,
      bands: [
        job.Band {
          ..plain_band(),
          history: "weathered",
          celsius: 29,
          level: 4,
          damage: 30,
          apply_minutes: 3,
        },
        job.Band { ..plain_band(), history: "old dye", celsius: 23, level: 6.5, apply_minutes: 5 },
      ],
    },
  ]
  expect levels_of(planned(request)).map(level => 7 <= level <= 8) == [true, true]
}

test "two sections all reach the target if only one of them can go first" {
  var request = job.read(samples.example)
  request.target = job.Target { level: 6.5, tolerance: 0.3 }
  request.limits.contact_minutes = 40
  request.bowl_half_life_minutes = 60
  roots = job.Band { ..plain_band(), name: "roots" }
  lengths = job.Band { ..plain_band(), history: "old dye" }
  ends = job.Band { ..plain_band(), name: "ends", history: "weathered", damage: 1 }
  request.sections = [
    section_of("back", [
      job.Band { ..roots, celsius: 29, level: 5.5, apply_minutes: 4 },
      job.Band { ..lengths, celsius: 26, level: 5.5, damage: 7, apply_minutes: 4 },
      job.Band { ..ends, celsius: 24, level: 6, apply_minutes: 4 },
    ]),
    section_of("front", [
      job.Band { ..roots, celsius: 31, level: 5, apply_minutes: 3 },
      job.Band { ..lengths, celsius: 25, level: 4, damage: 16, apply_minutes: 3 },
      job.Band { ..ends, celsius: 23, level: 4.5, apply_minutes: 10 },
    ]),
  ]
  request.sections[1].rinse_minutes = 5
  expect levels_of(planned(request)).all(level => 6.2 <= level <= 6.8)
}

test "a band gets its lightener even if a neighbor that can't be helped wants the same time" {
  // The roots could only be stopped in time if the bowl had weakened first.
  var request = job.read(samples.example)
  request.target = job.Target { level: 6, tolerance: 0 }
  request.bowl_half_life_minutes = 10
  request.sections.truncate(1)
  request.sections[0].bands = [
    job.Band { ..plain_band(), name: "roots", celsius: 34, level: 4.2, apply_minutes: 8 },
    job.Band { ..plain_band(), history: "old dye", celsius: 29, level: 4.7, apply_minutes: 9 },
  ]
  expect levels_of(planned(request)) == [4.2, 6]
}

// Tries every timetable for one section with two bands.
fn lowest_cost_of_pair(request: Job, bands: [ModeledBand]) -> Int {
  var lowest = 0
  for (first, second) in [(0, 1), (1, 0)] {
    for rinse_at in 0..request.limits.contact_minutes {
      opening = apply(first, 0, bands[first].given.apply_minutes)
      closing = rinse(0, rinse_at, bands[0].rinse_minutes)

      // It may be best to leave the second band alone.
      lowest = min(lowest, cost.of_timetable(request, bands, [opening, closing]) else 0)
      for start in opening.end..rinse_at {
        rest = [apply(second, start, bands[second].given.apply_minutes), closing]
        lowest = min(lowest, cost.of_timetable(request, bands, [opening] + rest) else 0)
        if request.bowls is some(bowls) and opening.end <= start - bowls.mix_minutes {
          fresh = mix(2, start - bowls.mix_minutes, bowls.mix_minutes)
          lowest = min(lowest, cost.of_timetable(request, bands, [opening, fresh] + rest) else 0)
        }
      }
    }
  }

  lowest
}

test "two bands that want the same time get as good a plan as trying every one gives" {
  level: job.Level = each(Tenths.units(50), Tenths.units(65))
  apply_minutes = each(2, 5)
  band = job.Band { ..plain_band(), celsius: 32, level, apply_minutes }
  var request = job_with([
    band,
    job.Band { ..band, level: 5, damage: each(Tenths.units(0), Tenths.units(350)) },
  ])
  request.limits.contact_minutes = 25
  request.target = each(request.target, job.Target { level: 7.2, tolerance: 0.1 })
  sheet = planned(request)
  expect cost_of(sheet) == lowest_cost_of_pair(request, sheet.bands)
}

// This test and the next two have fixed seeds, because a search can be unlucky with a rare job.
test "two unlike bands that are slow to apply get as good a plan as trying every one gives" {
  set_time_limit(120s)
  var rng = random.new(each(0..40))
  request = unlike_pair(edit rng)
  sheet = planned(request)
  expect cost_of(sheet) == lowest_cost_of_pair(request, sheet.bands)
}

test "two bands that may have a bowl each get as good a plan as trying every one gives" {
  set_time_limit(120s)
  var rng = random.new(each(0..40))
  pair = unlike_pair(edit rng)
  request = with_bowls(pair, most: rng.between(1, 3), use_within_minutes: rng.between(6, 25))
  sheet = planned(request)
  expect cost_of(sheet) == lowest_cost_of_pair(request, sheet.bands)
}

test "two bands with one or two set times get as good a plan as trying every one gives" {
  set_time_limit(120s)
  var rng = random.new(each(0..24))
  var request = unlike_pair(edit rng)
  for edit band in request.sections[0].bands[..rng.between(1, 2)] {
    band.leave_on_minutes = rng.between(12, 35)
  }

  if rng.chance(0.5) {
    request = with_bowls(request, most: 2, use_within_minutes: rng.between(6, 25))
  }

  sheet = planned(request)
  expect cost_of(sheet) == lowest_cost_of_pair(request, sheet.bands)
}

fn unlike_pair(edit rng: random.Rng) -> Job {
  var request = job_with(List.filled_by(2, _ => job.Band {
    ..plain_band(),
    history: ["virgin", "dyed", "porous"][rng.below(3)],
    celsius: Tenths.units(rng.between(220, 350)),
    level: Tenths.units(rng.between(40, 70)),
    damage: Tenths.units(rng.between(0, 350)),
    apply_minutes: rng.between(3, 10),
  }))

  request.sections[0].rinse_minutes = rng.between(2, 5)
  request.bowl_half_life_minutes = rng.between(20, 120)
  request
}

test "a second bowl brings no more misses, even where that would cost less" {
  band = plain_band()
  bands_given: List<job.Band> = [
    job.Band { ..band, name: "roots", celsius: 33, apply_minutes: 5 },
    job.Band { ..band, history: "old dye", celsius: 24, level: 4.5, damage: 9, apply_minutes: 10 },
    job.Band { ..band, name: "ends", history: "weathered", damage: 23, apply_minutes: 4 },
  ]
  request = Job {
    ..job.read(samples.example),
    target: job.Target { level: 8.5, tolerance: 0.2 },
    limits: job.Limits { contact_minutes: 35, damage: 60 },
    bowls: job.Bowls { most: 2, mix_minutes: 4, use_within_minutes: 12 },
    sections: [
      job.Section { name: "back", thickness_microns: 80, rinse_minutes: 3, bands: bands_given },
    ],
  }

  expect misses_of(planned(request.with_one_bowl())) == 2
  expect misses_of(searched(request, rounds: 20_000)) == 3

  // The second bowl is still put to use.
  sheet = planned(request)
  expect misses_of(sheet) == 2 and timetable.bowls_used(sheet.steps) == 2
}

// Any one search may be lucky, so this tries several half-lives.
test "a small job with bowls sometimes gets a better timetable than its first search finds" {
  set_time_limit(120s)
  roots = job.Band { ..plain_band(), name: "roots", celsius: 31, apply_minutes: 5 }
  lengths = job.Band {
    ..plain_band(),
    history: "old dye",
    celsius: 25,
    level: 4,
    damage: 6,
    apply_minutes: 9,
  }

  request = Job {
    ..job.read(samples.example),
    limits: job.Limits { contact_minutes: 45, damage: 60 },
    bowl_half_life_minutes: 30,
    bowls: job.Bowls { most: 3, mix_minutes: 3, use_within_minutes: 12 },
    sections: [
      job.Section { ..section_of("back", [roots]), thickness_microns: 60 },
      section_of("front", [job.Band { ..roots, level: 4.5 }, lengths]),
    ],
  }

  gains = [30, 35, 40, 45, 50, 60].map(half_life => {
    varied = Job { ..request, bowl_half_life_minutes: half_life }
    cost_of(searched(varied, rounds: 45_000)) - cost_of(planned(varied))
  })

  expect gains.all(gain => gain >= 0) and gains.any(gain => gain > 0)
}

test "a band that no bowl has time for gets one of its own, between two others" {
  band = plain_band()
  request = Job {
    ..job.read(samples.example),
    target: job.Target { level: 7, tolerance: 0.5 },
    limits: job.Limits { contact_minutes: 45, damage: 60 },
    bowl_half_life_minutes: 45,
    bowls: job.Bowls { most: 3, mix_minutes: 2, use_within_minutes: 8 },
    sections: [
      job.Section {
        name: "back",
        thickness_microns: 60,
        rinse_minutes: 3,
        bands: [
          job.Band { ..band, name: "roots", celsius: 30, level: 4.5, apply_minutes: 4 },
          job.Band {
            ..band,
            history: "old dye",
            celsius: 22,
            level: 4,
            damage: 5,
            apply_minutes: 7,
          },
          job.Band {
            ..band,
            name: "ends",
            history: "weathered",
            celsius: 23,
            level: 6,
            damage: 15,
            apply_minutes: 5,
          },
        ],
      },
    ],
  }

  expect misses_of(planned(request)) == 0
}

test "a band that would take up the whole bowl is left out, if two others can then be done" {
  band = plain_band()
  request = Job {
    ..job.read(samples.example),
    target: job.Target { level: 7, tolerance: 0.2 },
    limits: job.Limits { contact_minutes: 35, damage: 60 },
    bowls: job.Bowls { most: 1, mix_minutes: 1, use_within_minutes: 10 },
    sections: [
      job.Section {
        name: "back",
        thickness_microns: 60,
        rinse_minutes: 4,
        bands: [
          job.Band {
            ..band,
            history: "old dye",
            celsius: 25,
            level: 4.5,
            damage: 10,
            apply_minutes: 10,
          },
          job.Band {
            ..band,
            history: "weathered",
            celsius: 23,
            level: 5.5,
            damage: 12,
            apply_minutes: 4,
          },
        ],
      },
      job.Section {
        name: "front",
        thickness_microns: 60,
        rinse_minutes: 3,
        bands: [
          job.Band {
            ..band,
            history: "virgin",
            celsius: 35,
            level: 6,
            damage: 0,
            apply_minutes: 4,
          },
          job.Band {
            ..band,
            history: "old dye",
            celsius: 24,
            level: 5,
            damage: 14,
            apply_minutes: 3,
          },
        ],
      },
    ],
  }

  expect misses_of(planned(request)) == 2
}

// These seeds draw tight heads, one for each way to halve four sections.
test "a head that has no misses in two halves has none with two bowls" {
  set_time_limit(120s)
  (head, first, second) = each((7, [0, 1], [2, 3]), (14, [0, 2], [1, 3]), (1, [0, 3], [1, 2]))
  var rng = random.new(head)
  request = drawn_head(edit rng)
  expect misses_of(planned(half_of(request, first))) == 0
  expect misses_of(planned(half_of(request, second))) == 0
  expect misses_of(planned(request)) == 0
}

test "a band on its own gets as good a plan as trying every rinse gives" (drawn: DrawnJob) {
  var request = drawn.request()
  request.sections.truncate(1)
  request.sections[0].bands.truncate(1)
  sheet = planned(request)
  if sheet.bands[0].given.level >= request.target.level - request.target.tolerance {
    expect sheet.steps.is_empty()
    return
  }

  expect cost_of(sheet) == lowest_cost_alone(request, sheet.bands)
}

test "a band that takes hours is still rinsed at the best minute" {
  var request = job_with([
    job.Band {
      ..plain_band(),
      celsius: Tenths.units(each(0, 50, 100)),
      apply_minutes: each(2, 90),
    },
  ])
  request.target.tolerance = 0
  request.limits.contact_minutes = each(140, 1440)
  request.bowl_half_life_minutes = 600
  sheet = planned(request)
  expect cost_of(sheet) == lowest_cost_alone(request, sheet.bands)
}

test "a band on its own gets the one minute, hours in, that gains it a tenth within the limit" {
  band = job.Band { ..plain_band(), celsius: 16.1, level: 3.5, damage: 2.6, apply_minutes: 6 }
  var request =
    job_of([job.Section { name: "back", thickness_microns: 10, rinse_minutes: 8, bands: [band] }])
  request.test_strands["virgin"] = job.TestStrand {
    thickness_microns: 300,
    celsius: 8.8,
    soak_minutes: 1309.4,
    minutes: 1163,
    level_before: 8.2,
    level_after: 8.3,
    warmth_before: 9.6,
    warmth_after: 7.1,
    damage_added: 98.6,
  }

  // That tenth takes it to 3.9, which is a quarter of the way.
  request.target = job.Target { level: 5.1, tolerance: 0 }
  request.limits = job.Limits { contact_minutes: 307, damage: 100 }
  request.bowl_half_life_minutes = 1160
  sheet = planned(request)
  expect levels_of(sheet) == [3.9] and cost_of(sheet) == lowest_cost_alone(request, sheet.bands)
}

fn timed_band(minutes: job.Minutes) -> job.Band {
  job.Band { ..plain_band(), leave_on_minutes: minutes }
}

test "a set time may just reach each limit, and one minute past it the band gets no lightener" {
  minutes = strand_time.contact_minutes
  var request = job_with([timed_band(minutes)])
  match each(0..3) {
    0 => request.limits.contact_minutes = minutes
    1 => request.limits.damage = strand_time.damage
    else => request.target.level = strand_time.level - request.target.tolerance
  }

  expect contacts_of(planned(request)) == [minutes]
  request.sections[0].bands = [timed_band(minutes + 1)]
  expect contacts_of(planned(request)) == [none]
}

test "a set time has to leave room for the application and the rinse" {
  expect contacts_of(planned(job_with([timed_band(4)]))) == [4]
  expect contacts_of(planned(job_with([timed_band(each(1, 2, 3))]))) == [none]
}

test "a set time that can't be given doesn't hold up the other bands" {
  request = job_with([timed_band(each(1, 50, 51, 1440)), plain_band()])
  expect contacts_of(planned(request)) == [none] + contacts_of(planned(job_with([plain_band()])))
}

test "of two bands whose set times clash, one gets its time" {
  expect contacts_of(planned(job_with([timed_band(28), timed_band(26)]))) == [28, 26]
  expect contacts_of(planned(job_with([timed_band(28), timed_band(27)])))
      .count(time => time is none)
    == 1
}

test "a set time that's too strong for a fresh bowl is given once other work has let it weaken" {
  var request = job_with([job.Band { ..timed_band(20), celsius: 32 }])
  request.bowl_half_life_minutes = 60
  expect contacts_of(planned(request)) == [none]
  request.sections.push(section_of("front", [plain_band()]))
  sheet = planned(request)
  expect contacts_of(sheet)[0] == 20 and misses_of(sheet) == 0
}

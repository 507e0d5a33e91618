// Steps lightener soaking into one hair, which is a cylinder made of rings.
//
// The result is each ring's dose: the lightener's strength there, added up over time. One minute in
// a fresh mixture at full strength is a dose of 1.

const ring_count = 16
const steps_per_half_minute = 10
const step_minutes = 0.5 / F64(steps_per_half_minute)

// A cylinder holds half of what it can when diffusivity × time / radius² reaches this.
const half_soaked = 0.06306

// A value for each ring, from the core outward. The rings have equal areas, so they're thinnest
// near the surface, where the lightener's strength changes most steeply.
pub type Rings = [F64; ring_count]

// The share of a fresh mixture's strength that's left after some minutes.
pub fn strength(minutes: F64, half_life_minutes: F64) -> F64 {
  (-minutes / half_life_minutes).exp2()
}

// Averages something over the hair's cross-section.
pub fn average(rings: Rings, of: fn(F64) -> F64) -> F64 {
  var total = 0.0
  for value in rings { total += of(value) }
  total / F64(ring_count)
}

// How freely lightener passes through each ring's outer edge, in a hair whose radius is 1.
const conductance: Rings = edge_conductances()

fn edge_conductances() -> Rings {
  var edges: Rings = [0.0; ring_count]
  for ring in 0..ring_count {
    middle = radius_around(F64(ring) + 0.5)
    next = if ring == ring_count - 1 { 1.0 } else { radius_around(F64(ring) + 1.5) }
    edges[ring] = 2.0 * F64(ring_count) * radius_around(F64(ring) + 1.0) / (next - middle)
  }

  edges
}

fn radius_around(rings: F64) -> F64 { (rings / F64(ring_count)).sqrt() }

// Returns the doses at each half minute from 0 to `minutes`, for a mixture that's fresh at 0. The
// mixture weakens at the same rate in the hair as in the bowl, so for one that starts out weaker,
// multiply them by its strength.
pub fn doses(soak_minutes: F64, half_life_minutes: F64, minutes: Size) -> List<Rings> {
  flow = half_soaked / soak_minutes * step_minutes

  var soaked: Rings = [0.0; ring_count], dose: Rings = [0.0; ring_count]
  var history: List<Rings> = [dose]
  for step in 0..2 * minutes * steps_per_half_minute {
    diffuse(edit soaked, flow)
    left = strength((F64(step) + 0.5) * step_minutes, half_life_minutes)
    for ring in 0..ring_count { dose[ring] += soaked[ring] * left * step_minutes }
    if (step + 1) % steps_per_half_minute == 0 { history.push(dose) }
  }

  history
}

// The doses that `doses` would reach if it went on for ever. Each step's strength is a fixed share
// of the last one's, so the steps add up as a geometric series, to a single long one.
pub fn final_dose(soak_minutes: F64, half_life_minutes: F64) -> Rings {
  long_step_minutes = step_minutes / (1.0 - strength(step_minutes, half_life_minutes))
  var dose: Rings = [0.0; ring_count]
  diffuse(edit dose, half_soaked / soak_minutes * long_step_minutes)
  for edit ring in dose {
    ring *= strength(step_minutes / 2.0, half_life_minutes) * long_step_minutes
  }

  dose
}

// Takes one step of diffusion, with the surface fully soaked. `flow` is diffusivity × time /
// radius². The step is implicit (backward Euler, solved by the Thomas algorithm), so it's
// stable however fine or porous the hair is.
fn diffuse(edit soaked: Rings, flow: F64) {
  // Going outward, write each ring's new value as base + pull × the new value of the next one out.
  var base: Rings = [0.0; ring_count], pull: Rings = [0.0; ring_count]
  var inner_base = 0.0, inner_pull = 0.0
  for ring in 0..ring_count {
    inward = if ring == 0 { 0.0 } else { flow * conductance[ring - 1] }
    outward = flow * conductance[ring]
    divisor = 1.0 + inward * (1.0 - inner_pull) + outward
    inner_base = (soaked[ring] + inward * inner_base) / divisor
    inner_pull = outward / divisor
    base[ring] = inner_base
    pull[ring] = inner_pull
  }

  var outer = 1.0
  for ring in reverse 0..ring_count {
    outer = base[ring] + pull[ring] * outer
    soaked[ring] = outer
  }
}

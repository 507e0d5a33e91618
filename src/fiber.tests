import math { pi }

type TenthsOfMinutes = Int where 1 <= it <= 14_400

// The textbook's series for how much of its fill a cylinder has taken up (Crank, The Mathematics of
// Diffusion, 5.23), multiplied by the mixture's strength and integrated exactly.
fn textbook_dose(soak_minutes: F64, half_life: F64, minutes: F64) -> F64 {
  decay = F64(2.0).ln() / half_life
  var dose = (1.0 - (-decay * minutes).exp()) / decay
  for n in 1..200 {
    near = (F64(n) - 0.25) * pi
    root = near + 1.0 / (8.0 * near) - 31.0 / (384.0 * near.powi(3))  // The nth zero of J0.
    rate = decay + root * root * 0.06306 / soak_minutes
    dose -= 4.0 / (root * root) * (1.0 - (-rate * minutes).exp()) / rate
  }

  dose
}

test "the dose is within 1% of the textbook's" {
  soak_minutes = each(0.5, 4.0, 15.0)
  half_life = each(20.0, 90.0)
  minutes = each(5, 20, 60)
  stepped = average(doses(soak_minutes, half_life, minutes)[2 * minutes], dose => dose)
  expect (stepped / textbook_dose(soak_minutes, half_life, F64(minutes))).is_near(1.0, 0.01)
}

type ShortHalfLife = Int where 1 <= it <= 10

test "the final dose is what stepping reaches once the mixture is spent" (
  soak: TenthsOfMinutes,
  half_life: ShortHalfLife,
) {
  stepped = doses(F64(soak) / 10.0, F64(half_life), 60 * half_life)[120 * half_life]
  for ring, dose in final_dose(F64(soak) / 10.0, F64(half_life)) {
    expect dose.is_near(stepped[ring], 1e-9)
  }
}

test "a hair is half soaked after its soak time" {
  history = doses(8.0, F64.infinity(), 9)
  in_one_minute = average(history[17], dose => dose) - average(history[15], dose => dose)
  expect in_one_minute.is_near(0.5, 0.005)
}

test "the mixture halves in strength with each half-life" {
  expect [0.0, 45.0, 90.0].map(minutes => strength(minutes, 45.0)) == [1.0, 0.5, 0.25]
}

test "a dose only grows, is greatest at the surface, and never beats a fresh mixture" (
  soak: TenthsOfMinutes,
  half_life: TenthsOfMinutes,
) {
  history = doses(F64(soak) / 10.0, F64(half_life) / 10.0, 5)
  expect history.size == 11
  for at in 1..history.size {
    for ring in 0..ring_count {
      expect history[at - 1][ring] <= history[at][ring] <= F64(at) / 2.0
      expect ring == 0 or history[at][ring - 1] <= history[at][ring]
    }
  }
}

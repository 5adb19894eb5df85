// Draws samples from a known truth.

import intervals { Proportion, Rate }
import random { Rng }

pub fn draw_proportion(edit rng: Rng, trials: Int, p: F64) -> Proportion {
  var events = 0
  for _ in 0..trials {
    if rng.float() < p { events += 1 }
  }

  Proportion(events, trials)
}

pub fn draw_rate(edit rng: Rng, exposure: F64, rate: F64) -> Rate {
  var events = 0, product = rng.float()
  while product > (-rate * exposure).exp() {
    events += 1
    product *= rng.float()
  }

  Rate(events, exposure)
}

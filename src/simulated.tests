// A simulated channel for tests. It shares no code with the model.

import random

pub type Link { rng: random.Rng, starts_burst: F64, ends_burst: F64, is_in_burst: Bool = false }

pub fn Link.new(seed: Int, loss_rate: F64, mean_burst: F64) -> Link {
  ends_burst = 1.0 / mean_burst
  starts_burst = ends_burst * loss_rate / (1.0 - loss_rate)
  Link { rng: random.new(seed), starts_burst, ends_burst }
}

// Sends one piece, and returns whether it arrived.
pub fn Link.send(edit self) -> Bool {
  if @rng.chance(if @is_in_burst { @ends_burst } else { @starts_burst }) {
    @is_in_burst = not @is_in_burst
  }

  not @is_in_burst
}

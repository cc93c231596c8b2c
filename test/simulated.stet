// Plays games between contestants whose true strengths are known, for the scripts here and the
// tests in tests/. It has its own formula for the odds, as it's used to check the package's.
import random
import ratings { Outcome, Rating }

pub fn true_chance(strength: F64, opponent: F64) -> F64 {
  1.0 / (1.0 + F64(10).pow((opponent - strength) / 400.0))
}

// A win or a loss for the first side, at the true odds.
pub fn simulated_outcome(strength: F64, opponent: F64, edit rng: random.Rng) -> Outcome {
  if rng.chance(true_chance(strength, opponent)) { :beat } else { :lost_to }
}

// Whether the truth is within two uncertainties, as about 95% are if those are honest.
pub fn covers(rating: Rating, truth: F64) -> Bool {
  (rating.strength - truth).abs() <= 2.0 * rating.uncertainty
}

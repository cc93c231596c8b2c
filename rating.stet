// What is known about one contestant, and the chances that follow from two such ratings.
import json { Json }
import math { pi }

// Strengths are in Elo points, where a lead of 400 means odds of ten to one. This is ln(10) / 400.
pub const log_odds_per_point = 0.005756462732485115

pub type Strength = F64 where it.is_finite(), "must be a finite number"

// A standard deviation, in points. The upper limit is far beyond knowing nothing, and keeps the
// squares and products of uncertainties finite.
pub type Uncertainty = F64 where 0.0 <= it <= 1e6, "must be from 0 to 1,000,000"

pub data Rating is Json { strength: Strength, uncertainty: Uncertainty }

// A rating with no uncertainty, as for a bot or a reference sample, is moved by neither results nor
// time.
internal fn Rating.is_fixed(self) -> Bool { @uncertainty == 0.0 }

// The chance of beating the opponent, where a draw counts as half a win. The less that is known
// about either side, the closer it is to a half.
pub fn Rating.win_probability(self, opponent: Rating) -> F64 {
  slope = log_odds_slope(@uncertainty.hypot(opponent.uncertainty))
  probability(slope * (@strength - opponent.strength))
}

// How much one point of lead adds to the log of the odds, when the lead is this uncertain. This is
// Glicko's q times its g.
pub fn log_odds_slope(uncertainty: F64) -> F64 {
  claim if 0.0 <= uncertainty <= 1e6 { 0.0 <= result <= 1.0 }

  spread = uncertainty * log_odds_per_point
  log_odds_per_point / (1.0 + 3.0 * spread * spread / (pi * pi)).sqrt()
}

pub fn probability(log_odds: F64) -> F64 { 1.0 / (1.0 + (-log_odds).exp()) }

pub spec fn stays_if_fixed(after: Rating, before: Rating) -> Bool {
  before.uncertainty != 0.0 or after == before
}

// Folds wins, losses and draws into strength ratings, whose uncertainty shrinks with evidence and
// grows with absence.

pub module

import ./period
import ./rating

pub type Rating = rating.Rating
pub type Strength = rating.Strength
pub type Uncertainty = rating.Uncertainty

pub type Period<Id: Key + Copy + Owned> = period.Period<Id>
pub type Outcome = period.Outcome
pub type Tally = period.Tally
pub type SameContestant = period.SameContestant

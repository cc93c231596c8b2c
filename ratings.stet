// Folds wins, losses and draws into strength ratings, whose uncertainty shrinks with evidence and
// grows with absence.

pub module

import ./rating

pub type Rating = rating.Rating
pub type Strength = rating.Strength
pub type Uncertainty = rating.Uncertainty

// Folds wins, losses and draws into strength ratings, whose uncertainty shrinks with evidence and
// grows with absence.

pub module

import ./ladder
import ./period
import ./ranking
import ./rating
import ./refusal
import ./settings

pub type Ladder<Id: Key + Copy + Owned> = ladder.Ladder<Id>
pub type Ranking<Id: Owned> = ranking.Ranking<Id>
pub type Standing<Id: Owned> = ranking.Standing<Id>

pub type Settings = settings.Settings
pub type Caution = settings.Caution

pub type Rating = rating.Rating
pub type Strength = rating.Strength
pub type Uncertainty = rating.Uncertainty

pub type Period<Id: Key + Copy + Owned> = period.Period<Id>
pub type Outcome = period.Outcome
pub type Tally = period.Tally
pub type SameContestant = period.SameContestant

pub type Disconnected<Id: Owned> = refusal.Disconnected<Id>

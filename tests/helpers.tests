// Builds the ladders and results that this folder's tests start from, and reads what they give.
import ratings { Ladder, Outcome, Period, Rating, Settings, Standing }

pub const lowest_1200 = Settings { lowest_strength: 1200.0 }

// Each entry is a contestant, and their strength and uncertainty.
pub fn ladder_with<Id: Key + Copy + Owned>(
  entries: [(Id, F64, F64)],
  settings: Settings = Settings {},
) -> Ladder<Id> {
  var ladder = Ladder<Id>.new(settings)
  for (id, strength, uncertainty) in entries {
    ladder.set_rating(id, Rating { strength, uncertainty })
  }

  ladder
}

// Two contestants, and between them the first one's wins, losses and draws.
pub type Row<Id: Owned> = (Id, Int, Int, Int, Id)

pub fn results_of<Id: Key + Copy + Owned>(rows: [Row<Id>]) -> Period<Id> {
  var results = Period<Id>.new()
  for (a, wins, losses, draws, b) in rows {
    for _ in 0..wins { results.add(a, :beat, b) }
    for _ in 0..losses { results.add(a, :lost_to, b) }
    for _ in 0..draws { results.add(a, :drew_with, b) }
  }

  results
}

// The id of the yardstick that a batch meets.
pub const yardstick = -1

// Each pair among 200 wins one vote each, and the first few also go 1-1 against the yardstick.
pub fn even_votes(compared: Int) -> List<Row<Int>> {
  var rows = List<Row<Int>>()
  for a in 0..200 {
    for b in 0..a { rows.push((a, 1, 1, 0, b)) }
  }

  for a in 0..compared { rows.push((a, 1, 1, 0, yardstick)) }
  rows
}

// Adds the games in their order. A generated one may be against oneself, and is left out.
pub fn period_of<Id: Key + Copy + Owned>(games: [(Id, Outcome, Id)]) -> Period<Id> {
  var period = Period<Id>.new()
  for (first, outcome, second) in games {
    if first != second { period.add(first, outcome, second) }
  }

  period
}

pub fn names<Id: Copy + Owned>(standings: [Standing<Id>]) -> List<Id> {
  standings.map(standing => standing.contestant)
}

// Worked cases give their figures to two decimal places or more.
const tolerance = 0.005

pub fn is_at(rating: Rating, strength: F64) -> Bool { rating.strength.is_near(strength, tolerance) }

pub fn is_about(rating: Rating, strength: F64, uncertainty: F64) -> Bool {
  is_at(rating, strength) and rating.uncertainty.is_near(uncertainty, tolerance)
}

// Like `is_about`, but the strength has to be exact.
pub fn is_held_at(rating: Rating, strength: F64, uncertainty: F64) -> Bool {
  rating.strength == strength and is_about(rating, strength, uncertainty)
}

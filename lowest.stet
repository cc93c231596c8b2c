// Keeps results from taking a contestant below the ladder's lowest strength.
import ./period { Tally }
import ./rating { Rating, Strength }

// `after` is the rating that the results would give if there were no lowest strength.
pub fn held_up<Id: Key + Copy + Owned>(
  after: Rating,
  before: Rating,
  opponents: Map<Id, Tally>,
  lowest: Strength?,
) -> Rating {
  var least = lowest else return after

  // Only losing never adds strength, even for someone who was set below the lowest.
  if before.strength < least and opponents.all((_, tally) => tally.wins == 0 and tally.draws == 0) {
    least = before.strength
  }

  if after.strength < least { Rating { ..after, strength: least } } else { after }
}

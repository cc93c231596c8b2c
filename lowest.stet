// Keeps results from taking a contestant below the ladder's lowest strength.
import ./period { Tally }
import ./rating { Rating, Strength }

// `after` is the rating that the results would give if there were no lowest strength.
pub fn held_up<Id: Key + Copy + Owned>(
  after: Rating,
  before: Rating,
  opponents: Map<Id, Tally>,
  lowest: Strength?,
) -> Rating {
  claim result.uncertainty == after.uncertainty
  claim respects_lowest(result, before, lowest)
  claim if lowest is some(limit) and after.strength < limit {
    spec only_lost = opponents.all((_, tally) => tally.has_only_losses())
    if only_lost and before.strength < limit {
      result.strength == max(after.strength, before.strength)
    } else {
      result.strength == limit
    }
  } else {
    identical(result, after)
  }

  var least = lowest else return after

  // Only losing never adds strength, even for someone who was set below the lowest.
  if before.strength < least and opponents.all((_, tally) => tally.lost_every_game()) {
    least = before.strength
  }

  if after.strength < least { Rating { ..after, strength: least } } else { after }
}

// Nobody falls below the lowest strength, and anyone who was set below it falls no further.
pub spec fn respects_lowest(after: Rating, before: Rating, lowest: Strength?) -> Bool {
  lowest is not some(limit) or after.strength >= limit or after.strength >= before.strength
}

// Wherever they began, anyone whom results rate ends at the lowest strength or above it, unless
// they only lost.
pub spec fn reaches_lowest<Id: Key + Copy + Owned>(
  after: Rating,
  opponents: Map<Id, Tally>,
  lowest: Strength?,
) -> Bool {
  spec only_lost = opponents.all((_, tally) => tally.has_only_losses())
  lowest is not some(limit) or after.strength >= limit or only_lost
}

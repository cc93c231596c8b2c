// The numbers that a ladder's owner may choose. All but `caution` are in points.
import json { Json }
import ./rating { Rating, Strength, Uncertainty }

pub data Settings is Json {
  // Where everyone starts. Absence never makes anyone more uncertain than this.
  newcomer: Rating = Rating { strength: 1500.0, uncertainty: 350.0 },
  // How far a true strength tends to wander in one period. Use 0 for things that never change.
  drift: Uncertainty = 20.0,
  // Results take nobody's uncertainty below this, so that a regular's rating can still move.
  min_uncertainty: Uncertainty = 30.0,
  // Anyone who is more uncertain than this is provisional.
  provisional_above: Uncertainty = 110.0,
  // The ranking goes by strength less this many uncertainties.
  caution: Caution = 2.0,
  // Results take nobody's strength below this, and anyone at or below it is ranked last.
  lowest_strength: Strength? = none,
}
  where min_uncertainty <= provisional_above, "nobody could stop being provisional",
    provisional_above < newcomer.uncertainty, "a newcomer has to be provisional",
    lowest_strength is not some(lowest) or lowest <= newcomer.strength,
    "a newcomer can't be below the lowest strength"

// The upper limit only keeps a cautious strength finite.
pub type Caution = F64 where 0.0 <= it <= 1e6, "must be from 0 to 1,000,000"

pub fn Settings.is_provisional(self, rating: Rating) -> Bool {
  rating.uncertainty > @provisional_above
}

// A strength that the contestant very likely has at least.
pub fn Settings.cautious_strength(self, rating: Rating) -> F64 {
  // Being uncertain never flatters anyone.
  claim result <= rating.strength

  rating.strength - @caution * rating.uncertainty
}

// A contestant's rating among those of a ladder. Anyone who has none there has a newcomer's.
internal fn Settings.rating_in<Id: Key + Copy + Owned>(
  self,
  ratings: Map<Id, Rating>,
  contestant: Id,
) -> Rating {
  ratings.get(contestant) else @newcomer
}

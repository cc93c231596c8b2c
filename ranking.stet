// The ranking's lists, and the order that they're in.
import ./rating { Rating, Strength }

pub data Standing<Id: Owned> { contestant: Id, rating: Rating, cautious_strength: F64 }

// Each list has the highest cautious strength first, except that anyone at or below the lowest
// strength comes last, by strength alone. Ties are in the order of `contestants`.
pub data Ranking<Id: Owned> { established: List<Standing<Id>>, provisional: List<Standing<Id>> }

pub fn is_ahead<Id: Owned>(a: Standing<Id>, b: Standing<Id>, lowest: Strength?) -> Bool {
  if lowest is some(limit) and (a.rating.strength <= limit or b.rating.strength <= limit) {
    a.rating.strength > b.rating.strength
  } else {
    a.cautious_strength > b.cautious_strength
  }
}

pub spec fn is_cautious<Id: Owned>(standing: Standing<Id>, caution: F64) -> Bool {
  standing.cautious_strength == standing.rating.strength - caution * standing.rating.uncertainty
}

pub spec fn is_best_first<Id: Owned>(standings: [Standing<Id>], lowest: Strength?) -> Bool {
  every lower in 0..standings.size {
    every higher in 0..lower {
      if lowest is some(limit) and standings[lower].rating.strength <= limit {
        standings[higher].rating.strength >= standings[lower].rating.strength
      } else {
        standings[higher].cautious_strength >= standings[lower].cautious_strength
      }
    }
  }
}

pub spec fn has_lowest_last<Id: Owned>(standings: [Standing<Id>], lowest: F64) -> Bool {
  every lower in 0..standings.size {
    every higher in 0..lower {
      standings[higher].rating.strength > lowest or standings[lower].rating.strength <= lowest
    }
  }
}

// Works out what a survey's results say of those in it, and the ratings that follow.
import ./clusters { clusters_of, information_on }
import ./field { Entrant, Pairing, links_at }
import ./likeliest { likeliest_shifts }
import ./period { Period, Tally }
import ./rating { Rating, Uncertainty }
import ./settings { Settings }

// How far a contestant's strength moves, and what the survey tells of it, as one over a variance.
pub data Estimate { shift: F64, information: F64 }

// Gives an estimate for everyone in the survey. `ratings` are those of the whole ladder.
pub fn estimates_from<Id: Key + Copy + Owned>(
  results: Period<Id>,
  ratings: Map<Id, Rating>,
  settings: Settings,
) -> Map<Id, Estimate> {
  ids = results.contestants()
  field = field_of(results, ratings, settings)
  clusters = clusters_of(field)
  shifts = likeliest_shifts(field)
  information = information_on(field, clusters, links_at(field, shifts))

  var estimates = Map<Id, Estimate>()
  for at, id in ids {
    estimates[id] = Estimate { shift: shifts[at], information: information[at] }
  }

  estimates
}

// Numbers the contestants in the order that they first appeared.
fn field_of<Id: Key + Copy + Owned>(
  results: Period<Id>,
  ratings: Map<Id, Rating>,
  settings: Settings,
) -> List<Entrant> {
  var places = Map<Id, Size>()
  for at, id in results.contestants() { places[id] = at }

  results.tallies.map((id, opponents) => {
    start = ratings.get(id) else settings.newcomer
    Entrant {
      start,
      is_yardstick: not settings.is_provisional(start),
      pairings: opponents.map((opponent, tally) => Pairing { opponent: places[opponent], tally }),
    }
  })
}

// The survey never takes the uncertainty below `floor`, and leaves alone one that's below it.
pub fn placed<Id: Key + Copy + Owned>(
  before: Rating,
  opponents: Map<Id, Tally>,
  estimate: Estimate,
  floor: Uncertainty,
) -> Rating {
  // The search ends a hair from the peak, which could give a shift of almost 0 the wrong sign.
  var shift = estimate.shift
  if opponents.all((_, tally) => tally.losses == 0 and tally.draws == 0) { shift = max(shift, 0.0) }
  if opponents.all((_, tally) => tally.wins == 0 and tally.draws == 0) { shift = min(shift, 0.0) }

  variance = before.uncertainty * before.uncertainty
  narrowed = before.uncertainty / (1.0 + variance * estimate.information).sqrt()
  Rating {
    strength: before.strength + shift,
    uncertainty: min(before.uncertainty, max(narrowed, floor)),
  }
}

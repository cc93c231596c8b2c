// Works out what a survey's results say of those in it, and the ratings that follow.
import graph { Components }
import ./clusters { clusters_of, information_on, level_errors }
import ./field { Entrant, Pairing, links_at, shifted, starting_leads }
import ./likeliest { likeliest_shifts }
import ./lowest { held_up, reaches_lowest, respects_lowest }
import ./period { Period, Tally }
import ./rating { Rating, Uncertainty }
import ./refusal { Disconnected, refusal_of }
import ./settings { Settings }

// The new ratings of those whom the survey places. `ratings` are the whole ladder's.
pub fn placed_ratings<Id: Key + Copy + Owned>(
  results: Period<Id>,
  ratings: Map<Id, Rating>,
  settings: Settings,
) -> Map<Id, Rating> fails Disconnected<Id> {
  claim if succeeds {
    every id: Id {
      result.has(id) == (results.tallies.has(id) and not is_yardstick(id, ratings, settings))
    }
  }

  claim if succeeds {
    every id, opponents in results.tallies {
      spec before = settings.rating_in(ratings, id)
      if not is_yardstick(id, ratings, settings) {
        is_fair_placing(result[id], before, opponents, settings.min_uncertainty)
          and reaches_lowest(result[id], opponents, settings.lowest_strength)
      }
    }
  }

  claim if succeeds {
    every id, rating in result {
      respects_lowest(rating, settings.rating_in(ratings, id), settings.lowest_strength)
    }
  }

  ids = results.contestants()
  field = field_of(results, ratings, settings)
  clusters = clusters_of(field)
  if refusal_of(ids, field, clusters, ratings, settings) is some(refusal) { fail refusal }

  estimates = estimates_from(ids, field, clusters)
  var new_ratings = Map<Id, Rating>()
  for id, opponents in results.tallies {
    if not is_yardstick(id, ratings, settings) {
      before = settings.rating_in(ratings, id)
      new_ratings[id] = rating_from(before, opponents, estimates[id], settings)
    }
  }

  new_ratings
}

// How many results the survey leaves out.
pub fn results_between_yardsticks<Id: Key + Copy + Owned>(
  results: Period<Id>,
  ratings: Map<Id, Rating>,
  settings: Settings,
) -> Int {
  var sides = 0
  for id, opponents in results.tallies {
    if not is_yardstick(id, ratings, settings) { continue }
    for opponent, tally in opponents {
      if is_yardstick(opponent, ratings, settings) { sides += tally.games() }
    }
  }

  sides / 2
}

fn is_yardstick<Id: Key + Copy + Owned>(
  id: Id,
  ratings: Map<Id, Rating>,
  settings: Settings,
) -> Bool {
  not settings.is_provisional(settings.rating_in(ratings, id))
}

// How far a contestant's strength moves, what the survey tells of it, as one over a variance, and
// how far their cluster is left from the level that its results against yardsticks show.
type Estimate { shift: F64, information: F64, level_error: F64 }

// `ids` are those of the field, in its order.
fn estimates_from<Id: Key + Copy + Owned>(
  ids: [Id],
  field: [Entrant],
  clusters: Components,
) -> Map<Id, Estimate> {
  shifts = likeliest_shifts(field)
  leads = shifted(field, starting_leads(field), shifts)
  information = information_on(field, clusters, links_at(field, leads))
  errors = level_errors(field, clusters, leads)

  var estimates = Map<Id, Estimate>()
  for at, id in ids {
    estimates[id] = Estimate {
      shift: shifts[at],
      information: information[at],
      level_error: errors[clusters.labels[at]],
    }
  }

  estimates
}

// Numbers the contestants in the order that they first appeared.
fn field_of<Id: Key + Copy + Owned>(
  results: Period<Id>,
  ratings: Map<Id, Rating>,
  settings: Settings,
) -> List<Entrant> {
  var places = Map<Id, Size>()
  for at, id in results.contestants() { places[id] = at }

  results.tallies.map((id, opponents) => Entrant {
    start: settings.rating_in(ratings, id),
    is_yardstick: is_yardstick(id, ratings, settings),
    pairings: opponents.map((opponent, tally) => Pairing { opponent: places[opponent], tally }),
  })
}

// The lowest strength applies last, to each rating by itself, so it changes nobody else's.
fn rating_from<Id: Key + Copy + Owned>(
  before: Rating,
  opponents: Map<Id, Tally>,
  estimate: Estimate,
  settings: Settings,
) -> Rating {
  claim is_fair_placing(result, before, opponents, settings.min_uncertainty)
  claim respects_lowest(result, before, settings.lowest_strength)
  claim reaches_lowest(result, opponents, settings.lowest_strength)

  after = placed(before, opponents, estimate, settings.min_uncertainty)
  held_up(after, before, opponents, settings.lowest_strength)
}

// The survey never takes the uncertainty below `floor`, and leaves alone one that's below it.
fn placed<Id: Key + Copy + Owned>(
  before: Rating,
  opponents: Map<Id, Tally>,
  estimate: Estimate,
  floor: Uncertainty,
) -> Rating {
  claim is_fair_placing(result, before, opponents, floor)

  // The search ends a hair from the peak, which could give a shift of almost 0 the wrong sign.
  var shift = estimate.shift
  if opponents.all((_, tally) => tally.won_every_game()) { shift = max(shift, 0.0) }
  if opponents.all((_, tally) => tally.lost_every_game()) { shift = min(shift, 0.0) }

  variance = before.uncertainty * before.uncertainty
  narrowed = before.uncertainty / (1.0 + variance * estimate.information).sqrt()
  Rating {
    strength: before.strength + shift,
    uncertainty: min(before.uncertainty, max(narrowed.hypot(estimate.level_error), floor)),
  }
}

// Only winning costs no strength, only losing adds none, and the uncertainty neither rises nor
// passes the floor.
pub spec fn is_fair_placing<Id: Key + Copy + Owned>(
  after: Rating,
  before: Rating,
  opponents: Map<Id, Tally>,
  floor: Uncertainty,
) -> Bool {
  spec only_won = opponents.all((_, tally) => tally.has_only_wins())
  spec only_lost = opponents.all((_, tally) => tally.has_only_losses())
  (not only_won or after.strength >= before.strength)
    and (not only_lost or after.strength <= before.strength)
    and after.uncertainty <= before.uncertainty
    and after.uncertainty >= min(before.uncertainty, floor)
}

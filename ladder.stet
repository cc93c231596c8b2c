// Keeps a rating for each contestant, and updates them a period or a survey at a time.
import json { Json }
import ./absence { after_absence, has_drifted, has_only_aged }
import ./judge { is_fair_change, rating_after, ratings_after }
import ./lowest { reaches_lowest, respects_lowest }
import ./period { Period }
import ./ranking { Ranking, Standing, has_lowest_last, is_ahead, is_best_first, is_cautious }
import ./rating { Rating, stays_if_fixed }
import ./refusal { Disconnected }
import ./settings { Settings }
import ./survey { is_fair_placing, placed_ratings, results_between_yardsticks }

pub type Ladder<Id: Key + Copy + Owned> {
  pub readonly settings: Settings,
  ratings: Map<Id, Rating>,
}

// A ladder can be saved with `json.encode`, and reads back exactly.
pub Ladder<Id: Key + Copy + Owned + Json> is Json

pub fn Ladder.new(settings: Settings = Settings {}) -> Ladder<Id> {
  claim identical(result.settings, settings) and result.ratings.is_empty()

  Ladder { settings, ratings: Map() }
}

// Everyone on the ladder, in the order that they joined, except that `remove` moves the last
// contestant into the gap.
pub fn Ladder.contestants(self) -> List<Id> { @ratings.keys() }

// Whether a contestant has played or been given a rating, and hasn't been removed since.
pub fn Ladder.has(self, contestant: Id) -> Bool { @ratings.has(contestant) }

// A contestant's rating. Anyone who isn't on the ladder has a newcomer's.
pub fn Ladder.rating(self, contestant: Id) -> Rating {
  claim identical(result, if @has(contestant) { @ratings[contestant] } else { @settings.newcomer })

  @settings.rating_in(@ratings, contestant)
}

// Adds a contestant or replaces their rating, such as with one that they earned elsewhere. A rating
// whose uncertainty is 0 is fixed, and stays as it is until it's set again or removed.
pub fn Ladder.set_rating(edit self, contestant: Id, rating: Rating) {
  claim identical(@settings, old @settings)
  claim @has(contestant) and identical(@rating(contestant), rating)
  claim every other: Id { other == contestant or @has(other) == (old self).has(other) }
  claim every other: Id {
    other == contestant or identical(@rating(other), (old self).rating(other))
  }

  @ratings[contestant] = rating
}

// Forgets a contestant, and returns the rating that they had. Nobody else's changes.
pub fn Ladder.remove(edit self, contestant: Id) -> ignorable Rating? {
  claim identical(@settings, old @settings)
  claim not @has(contestant)
  claim identical(result, (old @ratings).get(contestant))
  claim every other: Id { other == contestant or @has(other) == (old self).has(other) }
  claim every other: Id {
    other == contestant or identical(@rating(other), (old self).rating(other))
  }

  @ratings.swap_remove(contestant)
}

// The chance that the contestant beats the opponent, where a draw counts as half a win.
pub fn Ladder.win_probability(self, contestant: Id, opponent: Id) -> F64 {
  claim identical(result, @rating(contestant).win_probability(@rating(opponent)))

  @rating(contestant).win_probability(@rating(opponent))
}

// Whether too little is known to rank a contestant, as it is of anyone who isn't on the ladder.
pub fn Ladder.is_provisional(self, contestant: Id) -> Bool {
  claim result == (@rating(contestant).uncertainty > @settings.provisional_above)
  claim if not @has(contestant) { result }

  @settings.is_provisional(@rating(contestant))
}

// Lists everyone on the ladder, and keeps those who are provisional apart.
pub fn Ladder.ranking(self) -> Ranking<Id> {
  // Everyone is listed, and there's no room for anyone to be listed twice.
  claim result.established.size + result.provisional.size == @ratings.size
  claim every id, rating in @ratings {
    spec list = if @is_provisional(id) { result.provisional } else { result.established }
    any standing in list {
      standing.contestant == id and identical(standing.rating, rating)
    }
  }

  claim every standing in result.established {
    standing.rating.uncertainty <= @settings.provisional_above
  }

  claim every standing in result.provisional {
    standing.rating.uncertainty > @settings.provisional_above
  }

  claim every standing in result.established { is_cautious(standing, @settings.caution) }
  claim every standing in result.provisional { is_cautious(standing, @settings.caution) }
  claim is_best_first(result.established, @settings.lowest_strength)
  claim is_best_first(result.provisional, @settings.lowest_strength)

  // Losses cost nothing at the lowest strength, so they mustn't take anyone past those above it.
  claim if @settings.lowest_strength is some(lowest) {
    has_lowest_last(result.established, lowest) and has_lowest_last(result.provisional, lowest)
  }

  var standings = @ratings.map((contestant, rating) => Standing {
    contestant,
    rating,
    cautious_strength: @settings.cautious_strength(rating),
  })

  standings.sort_with((a, b) => is_ahead(a, b, @settings.lowest_strength))
  Ranking {
    established: standings.filter(standing => not @settings.is_provisional(standing.rating)),
    provisional: standings.filter(standing => @settings.is_provisional(standing.rating)),
  }
}

// Folds in one period. Contestants who are new join the ladder. Everyone gets the period's drift,
// and the results of those who played then move and narrow their ratings. The ladder doesn't
// remember periods, so rate each one only once.
pub fn Ladder.rate(edit self, period: Period<Id>) {
  claim identical(@settings, old @settings)
  claim every id: Id { @has(id) == ((old self).has(id) or period.tallies.has(id)) }

  // Everyone who played is judged against the ratings from before the period.
  claim every id, opponents in period.tallies {
    identical(@rating(id), rating_after(id, opponents, old @ratings, @settings))
  }

  claim every id, opponents in period.tallies {
    is_fair_change(@rating(id), (old self).rating(id), opponents, @settings)
  }

  claim every id: Id {
    if not period.tallies.has(id) { has_only_aged(@rating(id), (old self).rating(id), @settings) }
  }

  claim every id: Id {
    if (old self).has(id) and not period.tallies.has(id) {
      has_drifted(@rating(id), (old self).rating(id), 1, @settings)
    }
  }

  claim every id: Id { stays_if_fixed(@rating(id), (old self).rating(id)) }
  claim every id: Id {
    respects_lowest(@rating(id), (old self).rating(id), @settings.lowest_strength)
  }

  claim every id, opponents in period.tallies {
    (old self).rating(id).is_fixed()
      or reaches_lowest(@rating(id), opponents, @settings.lowest_strength)
  }

  // Nothing changes until everyone has been judged.
  played = ratings_after(period, @ratings, @settings)

  // This ages those who played too, but their ratings are then replaced.
  @skip(1)
  put_all(edit @ratings, played)
}

// Places newcomers and provisional contestants from results that all came at once, so no time
// passes. Anyone who is established is a yardstick, and isn't changed. Returns how many results
// were left out because they were between two yardsticks.
//
// Every group that's joined by results has to hold a yardstick. If nobody is established, there has
// to be just one group, which holds someone who's on the ladder unless that's empty. Otherwise the
// survey is refused, and the ladder stays as it was.
pub fn Ladder.survey(edit self, results: Period<Id>) -> Int fails Disconnected<Id> {
  claim identical(@settings, old @settings)
  claim if fails { identical(self, old self) }
  claim if succeeds {
    every id: Id { @has(id) == ((old self).has(id) or results.tallies.has(id)) }
  }

  // Yardsticks and those who took no part are left exactly as they were.
  claim every id: Id {
    if not (results.tallies.has(id) and (old self).is_provisional(id)) {
      identical(@rating(id), (old self).rating(id))
    }
  }

  claim every id: Id { stays_if_fixed(@rating(id), (old self).rating(id)) }
  claim every id: Id {
    respects_lowest(@rating(id), (old self).rating(id), @settings.lowest_strength)
  }

  claim every id, opponents in results.tallies {
    is_fair_placing(@rating(id), (old self).rating(id), opponents, @settings.min_uncertainty)
  }

  claim every id, opponents in results.tallies {
    if succeeds and (old self).is_provisional(id) {
      reaches_lowest(@rating(id), opponents, @settings.lowest_strength)
    }
  }

  placed = placed_ratings(results, @ratings, @settings)
  left_out = results_between_yardsticks(results, @ratings, @settings)
  put_all(edit @ratings, placed)
  left_out
}

// Lets some periods pass in which nobody played.
pub fn Ladder.skip(edit self, periods: Size) {
  claim identical(@settings, old @settings)
  claim every id: Id { @has(id) == (old self).has(id) }
  claim every id: Id { has_only_aged(@rating(id), (old self).rating(id), @settings) }

  claim every id: Id {
    if @has(id) {
      has_drifted(@rating(id), (old self).rating(id), periods, @settings)
    }
  }

  claim every id: Id { stays_if_fixed(@rating(id), (old self).rating(id)) }

  for _, edit rating in @ratings { rating = after_absence(rating, periods, @settings) }
}

fn put_all<Id: Key + Copy + Owned>(edit ratings: Map<Id, Rating>, changes: Map<Id, Rating>) {
  claim every id: Id {
    identical(
      ratings.get(id),
      if changes.has(id) { changes.get(id) } else { (old ratings).get(id) },
    )
  }

  for contestant, rating in changes { ratings[contestant] = rating }
}

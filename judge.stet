// Works out the ratings that follow from a period's results.
//
// The model is Glicko's, and for a few games so are the answers, to within a few points. It differs
// in three ways, because Glicko's formula overshoots by thousands of points when a period is busy:
// - Glicko takes one Newton step toward the most likely strength. We go on until we reach it.
// - Glicko counts rematches as independent. We discount them (see evidence.stet).
// - Glicko takes the opponents to stand still. We may stop short, as they move too (see busy.stet).
import ./absence { after_absence }
import ./busy { Share, held_shift, held_uncertainty, share_for }
import ./evidence { Meeting, evidence_of, fit_at, likeliest_shift }
import ./lowest { held_up, reaches_lowest, respects_lowest }
import ./period { Period, Tally }
import ./rating { Rating, Uncertainty, stays_if_fixed }
import ./settings { Settings }

// The new ratings of those who played. `ratings` are the whole ladder's, as the period began.
pub fn ratings_after<Id: Key + Copy + Owned>(
  period: Period<Id>,
  ratings: Map<Id, Rating>,
  settings: Settings,
) -> Map<Id, Rating> {
  claim every id: Id { result.has(id) == period.tallies.has(id) }
  claim every id, opponents in period.tallies {
    identical(result[id], rating_after(id, opponents, ratings, settings))
  }

  claim every id, opponents in period.tallies {
    is_fair_change(result[id], settings.rating_in(ratings, id), opponents, settings)
  }

  claim every id, rating in result {
    respects_lowest(rating, settings.rating_in(ratings, id), settings.lowest_strength)
  }

  claim every id, opponents in period.tallies {
    settings.rating_in(ratings, id).is_fixed()
      or reaches_lowest(result[id], opponents, settings.lowest_strength)
  }

  var played = Map<Id, Rating>()
  for contestant, opponents in period.tallies {
    played[contestant] = rating_after(contestant, opponents, ratings, settings)
  }

  played
}

// Applies the drift, then the results, and then the lowest strength.
pub fn rating_after<Id: Key + Copy + Owned>(
  contestant: Id,
  opponents: Map<Id, Tally>,
  ratings: Map<Id, Rating>,
  settings: Settings,
) -> Rating {
  spec before = settings.rating_in(ratings, contestant)
  claim is_fair_change(result, before, opponents, settings)
  claim respects_lowest(result, before, settings.lowest_strength)
  claim before.is_fixed() or reaches_lowest(result, opponents, settings.lowest_strength)

  // Time passes for those who play too, but their opponents count as they began the period.
  start = settings.rating_in(ratings, contestant)
  own = after_absence(start, 1, settings)
  if own.is_fixed() { return own }

  meetings = opponents.map((opponent, tally) => Meeting {
    opponent: settings.rating_in(ratings, opponent),
    tally,
  })

  after = judged(own, meetings, settings.min_uncertainty, share_for(start, meetings, settings))
  held_up(after, own, opponents, settings.lowest_strength)
}

// Results never take the uncertainty below `floor`, and leave one that's already below it alone.
pub fn judged(
  before: Rating,
  meetings: [Meeting],
  floor: Uncertainty,
  share: Share = 1.0,
) -> Rating {
  claim if meetings.all(meeting => meeting.tally.has_only_wins()) {
    result.strength >= before.strength
  }

  claim if meetings.all(meeting => meeting.tally.has_only_losses()) {
    result.strength <= before.strength
  }

  claim result.uncertainty <= before.uncertainty
  claim result.uncertainty >= min(before.uncertainty, floor)

  evidence = evidence_of(meetings, before)
  variance = before.uncertainty * before.uncertainty
  shift = likeliest_shift(evidence, variance)
  narrowed = before.uncertainty / (1.0 + variance * fit_at(shift, evidence).information).sqrt()
  Rating {
    strength: before.strength + held_shift(shift, meetings, evidence, variance, share),
    uncertainty: min(before.uncertainty, max(held_uncertainty(narrowed, before, share), floor)),
  }
}

// Only winning costs no strength, only losing adds none, and playing leaves nobody more uncertain
// than absence would have, nor takes them below the floor.
pub spec fn is_fair_change<Id: Key + Copy + Owned>(
  after: Rating,
  before: Rating,
  opponents: Map<Id, Tally>,
  settings: Settings,
) -> Bool {
  spec only_won = opponents.all((_, tally) => tally.has_only_wins())
  spec only_lost = opponents.all((_, tally) => tally.has_only_losses())
  spec if_absent = after_absence(before, 1, settings).uncertainty
  (not only_won or after.strength >= before.strength)
    and (not only_lost or after.strength <= before.strength)
    and after.uncertainty <= if_absent
    and after.uncertainty >= min(if_absent, settings.min_uncertainty)
    and (settings.drift != 0.0 or after.uncertainty <= before.uncertainty)
    and stays_if_fixed(after, before)
}

// Works out one contestant's new rating from a period's results.
//
// The model is Glicko's, and for a few games so are the answers, to within a few points. It differs
// in three ways, because Glicko's formula overshoots by thousands of points when a period is busy:
// - Glicko takes one Newton step toward the most likely strength. We go on until we reach it.
// - Glicko counts rematches as independent. We discount them (see evidence.stet).
// - Glicko takes the opponents to stand still. We may stop short, as they move too (see `reach`).
import ./evidence { Evidence, Meeting, evidence_of, fit_at, likeliest_shift, shift_shown_by }
import ./rating { Rating, Uncertainty }

pub type Share = F64 where 0.0 <= it <= 1.0

// Nobody is held back in a period with this many games or fewer.
pub const light_games = 5

// Results never take the uncertainty below `floor`, and leave one that's already below it alone.
// The strength moves at most `reach` of the way to the one that the results alone show (see
// `held_back`), and the variance falls by at most that share, so that it doesn't look sure.
pub fn judged(
  before: Rating,
  meetings: [Meeting],
  floor: Uncertainty,
  reach: Share = 1.0,
) -> Rating {
  claim if meetings.all(meeting => meeting.tally.has_only_wins()) {
    result.strength >= before.strength
  }

  claim if meetings.all(meeting => meeting.tally.has_only_losses()) {
    result.strength <= before.strength
  }

  claim result.uncertainty <= before.uncertainty
  claim result.uncertainty >= min(before.uncertainty, floor)

  evidence = evidence_of(meetings, before)
  variance = before.uncertainty * before.uncertainty
  shift = likeliest_shift(evidence, variance)
  narrowed = before.uncertainty / (1.0 + variance * fit_at(shift, evidence).information).sqrt()
  least = max(floor, before.uncertainty * (1.0 - reach).sqrt())
  Rating {
    strength: before.strength + held_back(shift, meetings, evidence, variance, reach),
    uncertainty: min(before.uncertainty, max(narrowed, least)),
  }
}

// Limits a shift to `reach` of the one that the results alone show.
fn held_back(
  shift: F64,
  meetings: [Meeting],
  evidence: [Evidence],
  variance: F64,
  reach: Share,
) -> F64 {
  require variance >= 0.0

  // Results pull back only from a shift that's past their own, which saves most second searches.
  if reach == 1.0 or shift * fit_at(shift / reach, evidence).pull >= 0.0 { return shift }

  var limit = reach * shift_shown_by(evidence)

  // A light period isn't held back, so adding wins to one mustn't cut its gain short, nor adding
  // losses its fall. The limit is then at least what five games with these average results give.
  games = meetings.sum(meeting => meeting.tally.games())
  net_wins = meetings.sum(meeting => meeting.tally.wins - meeting.tally.losses)
  halves_against = if shift > 0.0 { games - net_wins } else { games + net_wins }
  if halves_against < 2 * light_games {
    light = likeliest_shift(evidence, variance * F64(light_games) / F64(games))
    if light.abs() > limit.abs() { limit = light }
  }

  if limit.abs() < shift.abs() { limit } else { shift }
}

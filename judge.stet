// Works out one contestant's new rating from a period's results.
//
// The model is Glicko's, and for a few games so are the answers, to within a few points. It differs
// in three ways, because Glicko's formula overshoots by thousands of points when a period is busy:
// - Glicko takes one Newton step toward the most likely strength. We go on until we reach it.
// - Glicko counts rematches as independent. We discount them (see evidence.stet).
// - Glicko takes the opponents to stand still. We may stop short, as they move too (see busy.stet).
import ./busy { Share, held_shift, held_uncertainty }
import ./evidence { Meeting, evidence_of, fit_at, likeliest_shift }
import ./rating { Rating, Uncertainty }

// Results never take the uncertainty below `floor`, and leave one that's already below it alone.
pub fn judged(
  before: Rating,
  meetings: [Meeting],
  floor: Uncertainty,
  share: Share = 1.0,
) -> Rating {
  claim if meetings.all(meeting => meeting.tally.has_only_wins()) {
    result.strength >= before.strength
  }

  claim if meetings.all(meeting => meeting.tally.has_only_losses()) {
    result.strength <= before.strength
  }

  claim result.uncertainty <= before.uncertainty
  claim result.uncertainty >= min(before.uncertainty, floor)

  evidence = evidence_of(meetings, before)
  variance = before.uncertainty * before.uncertainty
  shift = likeliest_shift(evidence, variance)
  narrowed = before.uncertainty / (1.0 + variance * fit_at(shift, evidence).information).sqrt()
  Rating {
    strength: before.strength + held_shift(shift, meetings, evidence, variance, share),
    uncertainty: min(before.uncertainty, max(held_uncertainty(narrowed, before, share), floor)),
  }
}

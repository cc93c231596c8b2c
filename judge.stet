// Works out one contestant's new rating from a period's results.
//
// The model is Glicko's, and for a few games so are the answers, to within a few points. It differs
// in three ways, because Glicko's formula overshoots by thousands of points when a period is busy:
// - Glicko takes one Newton step toward the most likely strength. We go on until we reach it.
// - Glicko counts rematches as independent. We discount them (see `rematch_weight`).
// - Glicko takes the opponents to stand still. We may stop short, as they move too (see `reach`).
import ./period { Tally }
import ./rating { Rating, Uncertainty, log_odds_per_point, log_odds_slope, probability }

// All of a contestant's results against one opponent, and the rating that the opponent began with.
pub data Meeting { opponent: Rating, tally: Tally }

pub type Share = F64 where 0.0 <= it <= 1.0

// Nobody is held back in a period with this many games or fewer.
pub const light_games = 5

// A meeting with what the search needs to know of it: the contestant's lead, how much a point of
// that adds to the log odds, and what each of its games counts for.
type Weighed { lead: F64, tally: Tally, slope: F64, weight: F64 }
  claim @slope >= 0.0 and 0.0 <= @weight <= 1.0

// A meeting in the form that the search needs. `won` and `lost` are weighted counts of games, and a
// draw adds half to each.
type Evidence { lead: F64, slope: F64, won: F64, lost: F64 }
  claim @slope >= 0.0 and @won >= 0.0 and @lost >= 0.0

// Results never take the uncertainty below `floor`, and leave one that's already below it alone.
// The strength moves at most `reach` of the way to the one that the results alone show (see
// `held_back`), and the variance falls by at most that share, so that it doesn't look sure.
pub fn judged(
  before: Rating,
  meetings: [Meeting],
  floor: Uncertainty,
  reach: Share = 1.0,
) -> Rating {
  claim if meetings.all(meeting => meeting.tally.has_only_wins()) {
    result.strength >= before.strength
  }

  claim if meetings.all(meeting => meeting.tally.has_only_losses()) {
    result.strength <= before.strength
  }

  claim result.uncertainty <= before.uncertainty
  claim result.uncertainty >= min(before.uncertainty, floor)

  evidence = evidence_of(meetings, before)
  variance = before.uncertainty * before.uncertainty
  shift = likeliest_shift(evidence, variance)
  narrowed = before.uncertainty / (1.0 + variance * fit_at(shift, evidence).information).sqrt()
  least = max(floor, before.uncertainty * (1.0 - reach).sqrt())
  Rating {
    strength: before.strength + held_back(shift, meetings, evidence, variance, reach),
    uncertainty: min(before.uncertainty, max(narrowed, least)),
  }
}

// With this variance, the old rating counts for nothing beside the results.
const widest_variance = 1e20

// How many points every lead would have to gain for these results to be no surprise on the whole.
// The leads are taken as exact. It's infinite if the results are all wins or all losses.
pub fn shown_shift(results: [(F64, Tally)]) -> F64 {
  require not results.is_empty()

  if results.all(((_, tally)) => tally.won_every_game()) { return F64.infinity() }
  if results.all(((_, tally)) => tally.lost_every_game()) { return -F64.infinity() }

  var pool =
    results.map(((lead, tally)) => Weighed { lead, tally, slope: log_odds_per_point, weight: 1.0 })
  pool.sort_by(it => (it.lead, it.tally.games()))
  likeliest_shift(pooled_evidence(pool), widest_variance)
}

// Limits a shift to `reach` of the one that the results alone show.
fn held_back(
  shift: F64,
  meetings: [Meeting],
  evidence: [Evidence],
  variance: F64,
  reach: Share,
) -> F64 {
  require variance >= 0.0

  // Results pull back only from a shift that's past their own, which saves most second searches.
  if reach == 1.0 or shift * fit_at(shift / reach, evidence).pull >= 0.0 { return shift }

  var limit = reach * likeliest_shift(evidence, widest_variance)

  // A light period isn't held back, so adding wins to one mustn't cut its gain short, nor adding
  // losses its fall. The limit is then at least what five games with these average results give.
  games = meetings.sum(meeting => meeting.tally.games())
  net_wins = meetings.sum(meeting => meeting.tally.wins - meeting.tally.losses)
  halves_against = if shift > 0.0 { games - net_wins } else { games + net_wins }
  if halves_against < 2 * light_games {
    light = likeliest_shift(evidence, variance * F64(light_games) / F64(games))
    if light.abs() > limit.abs() { limit = light }
  }

  if limit.abs() < shift.abs() { limit } else { shift }
}

// Floats round differently when they're added in another order or split up another way, which would
// break a true tie. So the evidence is the same for any order of the meetings, and for any results
// that have the same total in each pool of games that count alike.
fn evidence_of(meetings: [Meeting], own: Rating) -> List<Evidence> {
  claim if meetings.all(meeting => meeting.tally.has_only_wins()) {
    result.all(item => item.lost == 0.0)
  }

  claim if meetings.all(meeting => meeting.tally.has_only_losses()) {
    result.all(item => item.won == 0.0)
  }

  var ordered = meetings.map(meeting => weighed(meeting, own))
  ordered.sort_by(it => (it.slope, it.weight, -it.lead, it.tally.games()))
  ordered.chunks_by(it => (it.slope, it.weight)).flat_map(pool => pooled_evidence(pool))
}

fn weighed(meeting: Meeting, own: Rating) -> Weighed {
  Meeting { opponent, tally } = meeting
  slope = log_odds_slope(opponent.uncertainty)
  Weighed {
    lead: own.strength - opponent.strength,
    tally,
    slope,
    weight: rematch_weight(tally.games(), slope * opponent.uncertainty),
  }
}

// Gives each meeting the pool's average score. That fits any strength just as the real results do,
// since the pull depends only on the total score, and not on whom it was scored against.
fn pooled_evidence(pool: [Weighed]) -> List<Evidence> {
  claim if pool.all(it => it.tally.has_only_wins()) { result.all(item => item.lost == 0.0) }
  claim if pool.all(it => it.tally.has_only_losses()) { result.all(item => item.won == 0.0) }

  // These are whole numbers of half points, so that they add up exactly.
  halves_won = pool.sum(it => i128(2 * it.tally.wins + it.tally.draws))
  halves_lost = pool.sum(it => i128(2 * it.tally.losses + it.tally.draws))
  (share_won, share_lost) = (share(halves_won, halves_lost), share(halves_lost, halves_won))
  pool.map(it => Evidence {
    lead: it.lead,
    slope: it.slope,
    won: it.weight * F64(it.tally.games()) * share_won,
    lost: it.weight * F64(it.tally.games()) * share_lost,
  })
}

fn share(part: i128, rest: i128) -> Share {
  if part == 0 { 0.0 } else { F64(part) / F64(part + rest) }
}

// What each of several games against one opponent counts for. They all share the error in that
// opponent's rating, whose size in log odds is `spread`, so however many there are, they can't
// place a contestant more exactly than the opponent is placed. Without this, two rivals would each
// move by the whole gap between them, and so double it.
fn rematch_weight(games: Int, spread: F64) -> F64 {
  require spread.is_finite()
  claim 0.0 <= result <= 1.0

  if games <= 1 { return 1.0 }

  // This is the correlation in an even match, where it's highest.
  correlation = spread * spread / 4.0
  1.0 / (1.0 + F64(games - 1) * correlation)
}

// How the results fit a strength. `pull` is the slope of their log-likelihood, which is positive if
// they were better than expected, and `information` is how fast the pull falls as strength rises.
type Fit { pull: F64, information: F64 }

fn fit_at(shift: F64, evidence: [Evidence]) -> Fit {
  var pull = 0.0, information = 0.0
  for item in evidence {
    log_odds = item.slope * (item.lead + shift)
    win = probability(log_odds)
    loss = probability(-log_odds)
    pull += item.slope * (item.won * loss - item.lost * win)
    information += item.slope * item.slope * (item.won + item.lost) * win * loss
  }

  Fit { pull, information }
}

// Newton's method nearly always ends within a few steps, but it can cycle or crawl. The steps after
// these only halve the range, and there are enough to close the widest one, of under 1e36 points.
const newton_steps = 12
const max_steps = 150

// Finds the change of strength at which the pull of the results balances that of the old rating,
// which is where `shift == variance * pull`.
fn likeliest_shift(evidence: [Evidence], variance: F64) -> F64 {
  require variance >= 0.0
  spec only_won = evidence.all(item => item.lost == 0.0)
  spec only_lost = evidence.all(item => item.won == 0.0)
  claim if only_won { not result < 0.0 }
  claim if only_lost { not result > 0.0 }

  var (low, high) = widest_shifts(evidence, variance)
  var shift = 0.0
  for step in 0..max_steps {
    invariant if only_won { not low < 0.0 and not high < 0.0 and not shift < 0.0 }
    invariant if only_lost { not low > 0.0 and not high > 0.0 and not shift > 0.0 }

    fit = fit_at(shift, evidence)
    correction = (variance * fit.pull - shift) / (1.0 + variance * fit.information)
    if correction.abs() <= 1e-9 { break }
    if correction > 0.0 { low = shift } else { high = shift }

    guess = shift + correction
    shift = if step < newton_steps and low <= guess <= high { guess } else { (low + high) / 2.0 }
  }

  shift
}

// The shifts that would follow if every loss, or else every win, were a complete surprise.
fn widest_shifts(evidence: [Evidence], variance: F64) -> (F64, F64) {
  require variance >= 0.0
  claim not result.0 > 0.0 and not result.1 < 0.0
  claim if evidence.all(item => item.lost == 0.0) { not result.0 < 0.0 }
  claim if evidence.all(item => item.won == 0.0) { not result.1 > 0.0 }

  var down = 0.0, up = 0.0
  for at, item in evidence {
    invariant not down < 0.0 and not up < 0.0
    invariant if evidence[..at].all(each => each.lost == 0.0) { not down > 0.0 }
    invariant if evidence[..at].all(each => each.won == 0.0) { not up > 0.0 }

    down += item.slope * item.lost
    up += item.slope * item.won
  }

  (-(variance * down), variance * up)
}

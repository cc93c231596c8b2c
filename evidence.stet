// Weighs one contestant's results against opponents who stand still, and finds the change of
// strength that fits them best. Periods and surveys both use it.
import ./period { Tally }
import ./rating { Rating, log_odds_per_point, log_odds_slope, probability }

// All of a contestant's results against one opponent, and the rating that the opponent began with.
pub data Meeting { opponent: Rating, tally: Tally }

// A meeting with what the search needs to know of it: the contestant's lead, how much a point of
// that adds to the log odds, and what each of its games counts for.
type Weighed { lead: F64, tally: Tally, slope: F64, weight: F64 }
  claim @slope >= 0.0 and 0.0 <= @weight <= 1.0

// A meeting in the form that the search needs. `won` and `lost` are weighted counts of games, and a
// draw adds half to each.
pub type Evidence { lead: F64, slope: F64, won: F64, lost: F64 }
  claim @slope >= 0.0 and @won >= 0.0 and @lost >= 0.0

// Floats round differently when they're added in another order or split up another way, which would
// break a true tie. So the evidence is the same for any order of the meetings, and for any results
// that have the same total in each pool of games that count alike.
pub fn evidence_of(meetings: [Meeting], own: Rating) -> List<Evidence> {
  claim if meetings.all(meeting => meeting.tally.has_only_wins()) {
    result.all(item => item.lost == 0.0)
  }

  claim if meetings.all(meeting => meeting.tally.has_only_losses()) {
    result.all(item => item.won == 0.0)
  }

  var ordered = meetings.map(meeting => weighed(meeting, own))
  ordered.sort_by(it => (it.slope, it.weight, -it.lead, it.tally.games()))
  ordered.chunks_by(it => (it.slope, it.weight)).flat_map(pool => pooled_evidence(pool))
}

fn weighed(meeting: Meeting, own: Rating) -> Weighed {
  Meeting { opponent, tally } = meeting
  slope = log_odds_slope(opponent.uncertainty)
  Weighed {
    lead: own.strength - opponent.strength,
    tally,
    slope,
    weight: rematch_weight(tally.games(), slope * opponent.uncertainty),
  }
}

// Gives each meeting the pool's average score. That fits any strength just as the real results do,
// since the pull depends only on the total score, and not on whom it was scored against.
fn pooled_evidence(pool: [Weighed]) -> List<Evidence> {
  claim if pool.all(it => it.tally.has_only_wins()) { result.all(item => item.lost == 0.0) }
  claim if pool.all(it => it.tally.has_only_losses()) { result.all(item => item.won == 0.0) }

  // These are whole numbers of half points, so that they add up exactly.
  halves_won = pool.sum(it => i128(2 * it.tally.wins + it.tally.draws))
  halves_lost = pool.sum(it => i128(2 * it.tally.losses + it.tally.draws))
  (own_score, their_score) = (score(halves_won, halves_lost), score(halves_lost, halves_won))
  pool.map(it => Evidence {
    lead: it.lead,
    slope: it.slope,
    won: it.weight * F64(it.tally.games()) * own_score,
    lost: it.weight * F64(it.tally.games()) * their_score,
  })
}

// The fraction of the points that one side took.
type Score = F64 where 0.0 <= it <= 1.0

fn score(part: i128, rest: i128) -> Score {
  if part == 0 { 0.0 } else { F64(part) / F64(part + rest) }
}

// What each of several games against one opponent counts for. They all share the error in that
// opponent's rating, whose size in log odds is `spread`, so however many there are, they can't
// place a contestant more exactly than the opponent is placed. Without this, two rivals would each
// move by the whole gap between them, and so double it.
fn rematch_weight(games: Int, spread: F64) -> F64 {
  require spread.is_finite()
  claim 0.0 <= result <= 1.0

  if games <= 1 { return 1.0 }

  // This is the correlation in an even match, where it's highest.
  correlation = spread * spread / 4.0
  1.0 / (1.0 + F64(games - 1) * correlation)
}

// How the results fit a strength. `pull` is the slope of their log-likelihood, which is positive if
// they were better than expected, and `information` is how fast the pull falls as strength rises.
pub data Fit { pull: F64, information: F64 }

pub fn fit_at(shift: F64, evidence: [Evidence]) -> Fit {
  var pull = 0.0, information = 0.0
  for item in evidence {
    log_odds = item.slope * (item.lead + shift)
    win = probability(log_odds)
    loss = probability(-log_odds)
    pull += item.slope * (item.won * loss - item.lost * win)
    information += item.slope * item.slope * (item.won + item.lost) * win * loss
  }

  Fit { pull, information }
}

// Newton's method nearly always ends within a few steps, but it can cycle or crawl. The steps after
// these only halve the range, and there are enough to close the widest one, of under 1e36 points.
const newton_steps = 12
const max_steps = 150

// Finds the change of strength at which the pull of the results balances that of the old rating,
// which is where `shift == variance * pull`.
pub fn likeliest_shift(evidence: [Evidence], variance: F64) -> F64 {
  require variance >= 0.0
  spec only_won = evidence.all(item => item.lost == 0.0)
  spec only_lost = evidence.all(item => item.won == 0.0)
  claim if only_won { not result < 0.0 }
  claim if only_lost { not result > 0.0 }

  var (low, high) = shift_bounds(evidence, variance)
  var shift = 0.0
  for step in 0..max_steps {
    invariant if only_won { not low < 0.0 and not high < 0.0 and not shift < 0.0 }
    invariant if only_lost { not low > 0.0 and not high > 0.0 and not shift > 0.0 }

    fit = fit_at(shift, evidence)
    correction = (variance * fit.pull - shift) / (1.0 + variance * fit.information)
    if correction.abs() <= 1e-9 { break }
    if correction > 0.0 { low = shift } else { high = shift }

    guess = shift + correction
    shift = if step < newton_steps and low <= guess <= high { guess } else { (low + high) / 2.0 }
  }

  shift
}

// The shifts that would follow if every loss, or else every win, were a complete surprise.
fn shift_bounds(evidence: [Evidence], variance: F64) -> (F64, F64) {
  require variance >= 0.0
  claim not result.0 > 0.0 and not result.1 < 0.0
  claim if evidence.all(item => item.lost == 0.0) { not result.0 < 0.0 }
  claim if evidence.all(item => item.won == 0.0) { not result.1 > 0.0 }

  var down = 0.0, up = 0.0
  for at, item in evidence {
    invariant not down < 0.0 and not up < 0.0
    invariant if evidence[..at].all(each => each.lost == 0.0) { not down > 0.0 }
    invariant if evidence[..at].all(each => each.won == 0.0) { not up > 0.0 }

    down += item.slope * item.lost
    up += item.slope * item.won
  }

  (-(variance * down), variance * up)
}

// With this variance, the old rating counts for nothing beside the results.
const know_nothing_variance = 1e20

// The change of strength that the results alone show, if the old rating is ignored.
pub fn shift_shown_by(evidence: [Evidence]) -> F64 {
  likeliest_shift(evidence, know_nothing_variance)
}

// How many points every lead would have to gain for these results to be no surprise on the whole.
// The leads are taken as exact. It's infinite if the results are all wins or all losses.
pub fn shown_shift(results: [(F64, Tally)]) -> F64 {
  require not results.is_empty()

  if results.all(((_, tally)) => tally.won_every_game()) { return F64.infinity() }
  if results.all(((_, tally)) => tally.lost_every_game()) { return -F64.infinity() }

  var pool =
    results.map(((lead, tally)) => Weighed { lead, tally, slope: log_odds_per_point, weight: 1.0 })
  pool.sort_by(it => (it.lead, it.tally.games()))
  shift_shown_by(pooled_evidence(pool))
}

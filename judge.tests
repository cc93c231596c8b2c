// Tests `judged`, and through it evidence.stet and busy.stet, which one plain model checks
// together.
import math { pi }
import ./evidence { shown_shift }

const newcomer = Rating { strength: 1500.0, uncertainty: 350.0 }

fn against(strength: F64, uncertainty: Uncertainty, tally: Tally) -> Meeting {
  Meeting { opponent: Rating { strength, uncertainty }, tally }
}

// How far one meeting moves a contestant who is rated 1500.
fn moved_by(meeting: Meeting, uncertainty: Uncertainty = 100.0) -> F64 {
  judged(Rating { strength: 1500.0, uncertainty }, [meeting], 0.0).strength - 1500.0
}

// The example is from Mark Glickman's paper "The Glicko system", which gets 1464 and 151.4.
test "a few games give nearly what Glicko does" {
  after = judged(
    Rating { strength: 1500.0, uncertainty: 200.0 },
    [
      against(1400.0, 30.0, Tally { wins: 1 }),
      against(1550.0, 100.0, Tally { losses: 1 }),
      against(1700.0, 300.0, Tally { losses: 1 }),
    ],
    0.0,
  )
  expect after.strength.is_near(1464.0, 0.5) and after.uncertainty.is_near(151.4, 0.5)
}

type Gap = Int where 10 <= it <= 1000
type Doubt = Int where 0 <= it <= 350

// From the default floor to the default newcomer's.
const own_uncertainties = [30.0, 100.0, 200.0, 350.0]

test "a more surprising result moves a rating more" (gap: Gap, doubt: Doubt) {
  (up, down, unsure) = (1500.0 + F64(gap), 1500.0 - F64(gap), F64(doubt))
  (win, loss) = (Tally { wins: 1 }, Tally { losses: 1 })
  for own in own_uncertainties {
    expect moved_by(against(up, unsure, win), own) > moved_by(against(down, unsure, win), own) > 0.0
    expect moved_by(against(down, unsure, loss), own)
      < moved_by(against(up, unsure, loss), own)
      < 0.0
  }
}

test "an upset moves a rating more if the opponent is better known" (gap: Gap, doubt: Doubt) {
  (up, down, known, unknown) = (1500.0 + F64(gap), 1500.0 - F64(gap), F64(doubt), F64(doubt + 10))
  (win, loss) = (Tally { wins: 1 }, Tally { losses: 1 })
  for own in own_uncertainties {
    expect moved_by(against(up, known, win), own) > moved_by(against(up, unknown, win), own)
    expect moved_by(against(down, known, loss), own) < moved_by(against(down, unknown, loss), own)
  }
}

// These are the limits of that rule, which NOTES.md gives. The winner ends so far ahead that the
// wins are no longer surprising, and it takes a longer lead to be as sure of beating an unknown.
test "wins that carry a rating far past the opponents' move it more if they're less known" {
  win = Tally { wins: 1 }
  (known, unknown) = (against(1600.0, 30.0, win), against(1600.0, 350.0, win))
  expect judged(newcomer, List.filled(5, known), 0.0).strength.is_near(1939.0, 1.0)
  expect judged(newcomer, List.filled(5, unknown), 0.0).strength.is_near(1965.0, 1.0)
  expect moved_by(known, 1000.0) < moved_by(unknown, 1000.0)

  // For one win against an equal, it starts to reverse at an own uncertainty between 400 and 450.
  (sure, less_sure) = (against(1500.0, 0.0, win), against(1500.0, 5.0, win))
  expect moved_by(sure, 400.0) > moved_by(less_sure, 400.0)
  expect moved_by(sure, 450.0) < moved_by(less_sure, 450.0)
}

test "a draw moves a rating toward the opponent's" {
  expect moved_by(against(1700.0, 50.0, Tally { draws: 1 })) > 0.0
  expect moved_by(against(1500.0, 50.0, Tally { draws: 1 })) == 0.0
  expect moved_by(against(1300.0, 50.0, Tally { draws: 1 })) < 0.0
}

// Glicko's formula would rate this newcomer above 25,000.
test "splitting 1,000 games with masters makes a newcomer a master, and no more" {
  meetings = List.filled(500, against(2500.0, 30.0, Tally { wins: 1, losses: 1 }))
  expect judged(newcomer, meetings, 0.0).strength.is_near(2500.0, 5.0)
}

// Glicko's formula would give the winner a chance of 95%.
test "winning three in four of many rematches gives a chance of about three in four" {
  games = each(100, 1000, 1_000_000)
  winner = judged(
    newcomer,
    [against(1500.0, 350.0, Tally { wins: games * 3 / 4, losses: games / 4 })],
    0.0,
  )
  loser = judged(
    newcomer,
    [against(1500.0, 350.0, Tally { wins: games / 4, losses: games * 3 / 4 })],
    0.0,
  )
  expect winner.win_probability(loser).is_near(0.75, 0.03)
}

test "uncertainty stops at the floor, and one that's below it stays" {
  meetings = [against(1500.0, 0.0, Tally { draws: 100_000 })]
  expect judged(newcomer, meetings, 30.0).uncertainty == 30.0
  expect judged(Rating { strength: 1500.0, uncertainty: 10.0 }, meetings, 30.0).uncertainty == 10.0
}

test "a rating with no uncertainty doesn't move" (meetings: List<Meeting>) {
  anchor = Rating { strength: 2000.0, uncertainty: 0.0 }
  expect judged(anchor, meetings, 30.0) == anchor
}

test "only winning never costs strength, and only losing never adds any" (
  before: Rating,
  opponents: List<(Rating, Size)>,
) {
  won = opponents.map(((opponent, wins)) => Meeting { opponent, tally: Tally { wins } })
  lost = opponents.map(((opponent, losses)) => Meeting { opponent, tally: Tally { losses } })
  expect judged(before, lost, 0.0).strength <= before.strength <= judged(before, won, 0.0).strength
}

test "the order of the meetings doesn't change a bit" (before: Rating, meetings: List<Meeting>) {
  expect judged(before, meetings, 0.0) == judged(before, meetings.reversed(), 0.0)
}

test "the order doesn't change a bit when opponents have the same strength" (
  games: List<(Bool, Bool, Bool, Bool)>,
) {
  meetings = games.map(
    ((is_known, won, lost, drew)) => against(1600.0, if is_known { 30.0 } else { 350.0 }, Tally {
      wins: Int(won),
      losses: Int(lost),
      draws: Int(drew),
    })
  )
  expect judged(newcomer, meetings, 0.0) == judged(newcomer, meetings.reversed(), 0.0)
}

// The model in the notation of Glickman's paper, solved by nothing but bisection.
fn plain_judged(before: Rating, meetings: [Meeting]) -> Rating {
  var low = -1e30, high = 1e30
  for _ in 0..200 {
    middle = (low + high) / 2.0
    (surprise, _) = plain_sums(middle, meetings)
    if before.uncertainty.powi(2) * surprise > middle - before.strength {
      low = middle
    } else {
      high = middle
    }
  }

  (_, precision) = plain_sums(low, meetings)
  Rating {
    strength: low,
    uncertainty: (1.0 / (1.0 / before.uncertainty.powi(2) + precision)).sqrt(),
  }
}

fn plain_sums(strength: F64, meetings: [Meeting]) -> (F64, F64) {
  q = F64(10).ln() / 400.0
  var surprise = 0.0, precision = 0.0
  for meeting in meetings {
    Meeting { opponent, tally } = meeting
    games = F64(tally.wins + tally.losses + tally.draws)
    if games == 0.0 { continue }
    g = 1.0 / (1.0 + 3.0 * (q * opponent.uncertainty / pi).powi(2)).sqrt()
    expected = 1.0 / (1.0 + F64(10).pow(-g * (strength - opponent.strength) / 400.0))
    counted = games / (1.0 + (games - 1.0) * (q * g * opponent.uncertainty / 2.0).powi(2))
    score = (F64(tally.wins) + 0.5 * F64(tally.draws)) / games
    surprise += q * g * counted * (score - expected)
    precision += (q * g).powi(2) * counted * expected * (1.0 - expected)
  }

  (surprise, precision)
}

type Points = Int where -5000 <= it <= 5000
type Spread = Int where 0 <= it <= 2000

test "the search finds what plain bisection does" (
  own: (Points, Spread),
  games: List<(Points, Spread, u16, u8, u8)>,
) {
  before = Rating { strength: F64(own.0), uncertainty: F64(own.1) }
  meetings = games.map(
    ((points, spread, wins, losses, draws)) => against(F64(points), F64(spread), Tally {
      wins,
      losses,
      draws,
    })
  )
  found = judged(before, meetings, 0.0)
  plain = plain_judged(before, meetings)
  expect found.strength.is_near(plain.strength, 1e-6)
  expect found.uncertainty.is_near(plain.uncertainty, 1e-6)
}

type Percent = Int where 50 <= it <= 100

test "a rating that's held back goes its share of the way to what plain bisection shows" (
  own: (Points, Doubt),
  games: List<(Points, Doubt, u16, u16)>,
  percent: Percent,
) {
  before = Rating { strength: F64(own.0), uncertainty: F64(own.1) }
  meetings = games.map(((points, doubt, wins, losses)) => against(F64(points), F64(doubt), Tally {
    wins,
    losses,
  }))

  var low = -1e5, high = 1e5
  for _ in 0..100 {
    middle = (low + high) / 2.0

    // Far enough ahead, a win is so sure that its surprise rounds to 0, but it still points up.
    if plain_sums(middle, meetings).0 >= 0.0 { low = middle } else { high = middle }
  }

  share = F64(percent) / 100.0
  free = plain_judged(before, meetings)
  wanted = free.strength - before.strength
  var allowed = share * (low - before.strength)

  // Counting each game for less is the same as counting the old rating for more.
  (won, lost) = (games.sum(game => Int(game.2)), games.sum(game => Int(game.3)))
  if won + lost > 0 and (wanted > 0.0 and lost < 5 or wanted < 0.0 and won < 5) {
    firmer = Rating { ..before, uncertainty: before.uncertainty * (5.0 / F64(won + lost)).sqrt() }
    from_five = plain_judged(firmer, meetings).strength - before.strength
    if from_five.abs() > allowed.abs() { allowed = from_five }
  }

  shift = if wanted.abs() <= allowed.abs() { wanted } else { allowed }
  variance = max(free.uncertainty.powi(2), (1.0 - share) * before.uncertainty.powi(2))

  found = judged(before, meetings, 0.0, share)
  expect found.strength.is_near(before.strength + shift, 1e-4)
  expect found.uncertainty.is_near(variance.sqrt(), 1e-6)
}

test "at the shift that results alone show, they're no surprise on the whole" (
  games: List<(Points, u8, u8)>,
) {
  if games.is_empty() { return }
  results = games.map(((lead, wins, losses)) => (F64(lead), Tally { wins, losses }))
  shown = shown_shift(results)
  if results.all(((_, tally)) => tally.losses == 0) {
    expect shown == F64.infinity()
  } else if results.all(((_, tally)) => tally.wins == 0) {
    expect shown == -F64.infinity()
  } else {
    meetings = results.map(((lead, tally)) => against(-lead, 0.0, tally))
    expect plain_sums(shown, meetings).0.is_near(0.0, 1e-9)
  }
}

test "the strength of someone who only won is never held back" {
  before = Rating { strength: -1868.0, uncertainty: 13.0 }
  meetings = [against(4237.0, 0.0, Tally { wins: 20_655 })]
  expect judged(before, meetings, 0.0, 0.5).strength == judged(before, meetings, 0.0).strength
}

// How much better the results were than a contestant of exactly this strength would expect.
fn excess_score(strength: F64, meeting: Meeting) -> F64 {
  Tally { wins, losses, draws } = meeting.tally
  score = (F64(wins) + F64(draws) / 2.0) / F64(wins + losses + draws)
  score - Rating { strength, uncertainty: 0.0 }.win_probability(meeting.opponent)
}

test "a rating never moves past what all of its results show" (
  own: (Points, Spread),
  games: List<(Points, Spread, u16, u16, u8)>,
) {
  before = Rating { strength: F64(own.0), uncertainty: F64(own.1) }
  meetings = games
    .map(((points, spread, wins, losses, draws)) => against(F64(points), F64(spread), Tally {
      wins,
      losses,
      draws,
    }))
    .filter(meeting => meeting.tally != Tally {})
  after = judged(before, meetings, 0.0).strength
  excesses = meetings.map(meeting => excess_score(after, meeting))
  if after > before.strength { expect excesses.any(excess => excess >= -1e-9) }
  if after < before.strength { expect excesses.any(excess => excess <= 1e-9) }
}

test "the search ends in the right place from the widest range" {
  most = Tally { wins: 1 << 56, losses: 1 << 56 }
  before = Rating { strength: each(-1e6, 0.0, 1e6), uncertainty: 1e6 }
  expect judged(before, [against(2500.0, 0.0, most)], 0.0).strength.is_near(2500.0, 1e-6)
}

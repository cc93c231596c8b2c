// Tests two camps who only play each other, such as solvers and puzzles, or just two rivals. Each
// camp is judged against the other's old ratings, so if both corrected the whole error, the odds
// would swing. README.md quotes some of these figures, so change them together.
import ratings { Ladder, Period, Rating, Settings }
import ./helpers { results_of }

// The solvers are 0..solvers and the puzzles follow. The solvers win three games in four.
fn camps_period(solvers: Int, puzzles: Int, games_per_pair: Int) -> Period<Int> {
  var period = Period<Int>.new()
  for solver in 0..solvers {
    for puzzle in solvers..solvers + puzzles {
      for game in 0..games_per_pair {
        period.add(solver, if (solver + puzzle + game) % 4 == 0 { :lost_to } else { :beat }, puzzle)
      }
    }
  }

  period
}

// The first solver's chance against the last puzzle, in percent, after each of 12 such periods. The
// gaps of empty periods follow them in turn.
fn chances_over(period: Period<Int>, edit ladder: Ladder<Int>, gaps: [Size] = [0]) -> List<F64> {
  last_puzzle = period.contestants().size - 1
  var chances = List<F64>()
  for contest in 0..12 {
    ladder.rate(period)
    chances.push(100.0 * ladder.win_probability(0, last_puzzle))
    ladder.skip(gaps[contest % gaps.size])
  }

  chances
}

fn is_settled(chance: F64) -> Bool { 74.0 <= chance <= 76.0 }

test "the stronger camp is never the underdog, and its chance is right from the fourth period" {
  set_time_limit(120s)
  (solvers, puzzles, games_per_pair) =
    each((20, 20, 200), (10, 10, 400), (100, 100, 200), (400, 400, 1), (500, 20, 48), (500, 20, 1))
  period = camps_period(solvers, puzzles, games_per_pair)
  for drift in [0.0, 20.0, 35.0] {
    var ladder = Ladder<Int>.new(Settings { drift })
    chances = chances_over(period, edit ladder)
    expect chances.all(chance => chance >= 50.0) and chances[3..].all(is_settled)
  }
}

test "camps that meet after long gaps have about the right chance from the fourth contest" {
  set_time_limit(120s)
  (solvers, puzzles, games_per_pair, drift, gap) = each(
    (400, 400, 1, 20.0, 364),
    (400, 400, 1, 20.0, 270),
    (400, 400, 1, 20.0, 100),
    (20, 20, 200, 20.0, 364),
    (500, 20, 48, 20.0, 364),
    (100, 100, 4, 35.0, 100),
  )
  var ladder = Ladder<Int>.new(Settings { drift })
  chances = chances_over(camps_period(solvers, puzzles, games_per_pair), edit ladder, [gap])
  expect chances.all(chance => chance >= 50.0)
    and chances[3..].all(chance => 72.0 <= chance <= 78.0)
}

test "camps that meet once a year stay provisional, unless the contest is a survey" {
  var ladder = Ladder<Int>.new()
  period = camps_period(400, 400, 1)
  ladder.rate(period)
  ladder.skip(364)
  var surveyed = copy ladder
  ladder.rate(period)
  expect ladder.ranking().established.is_empty() and ladder.rating(0).uncertainty.round() == 247.0
  expect surveyed.survey(period) == 0 and surveyed.ranking().provisional.is_empty()
  expect [ladder, surveyed].all(it => is_settled(100.0 * it.win_probability(0, 400)))
}

test "camps don't swing when one period's drift is as large as a newcomer's uncertainty" {
  var ladder = Ladder<Int>.new(Settings { drift: 350.0 })
  chances = chances_over(camps_period(20, 20, 200), edit ladder)
  expect chances.all(chance => chance >= 50.0)
    and chances[3..].all(chance => 70.0 <= chance <= 80.0)
}

test "a busy contestant reaches their true odds against a bot, and doesn't pass them" {
  var ladder = Ladder<Int>.new()
  ladder.set_rating(0, Rating { strength: 1500.0, uncertainty: 30.0 })
  ladder.set_rating(1, Rating { strength: 1500.0, uncertainty: 0.0 })
  chances = chances_over(camps_period(1, 1, 1000), edit ladder)
  expect chances[2..].all(is_settled) and chances.all(chance => chance <= 76.0)
}

test "with one game for each pair, camps of up to 100 settle by the third period" {
  size = each(20, 100)
  var ladder = Ladder<Int>.new(Settings { drift: each(0.0, 20.0, 35.0) })
  expect chances_over(camps_period(size, size, 1), edit ladder)[2..].all(is_settled)
}

test "if one camp is much better known, the second period errs the other way" {
  var ladder = Ladder<Int>.new()
  chances = chances_over(camps_period(500, 20, 48), edit ladder)
  expect chances[..4].map(chance => chance.round()) == [95.0, 59.0, 75.0, 75.0]
}

test "the first period overshoots, since newcomers can't be told from a round robin" {
  (size, games_per_pair, chance) = each((20, 1, 93.0), (20, 200, 95.0), (400, 1, 96.0))
  var ladder = Ladder<Int>.new()
  ladder.rate(camps_period(size, size, games_per_pair))
  expect (100.0 * ladder.win_probability(0, size)).round() == chance
}

// Glicko's formula swings further each period here, since both sides correct the whole error.
test "two rivals with busy periods settle at their true odds" {
  period = results_of([("Ann", 3000, 1000, 0, "Bo")])
  var ladder = Ladder<Text>.new()
  for _ in 0..50 {
    ladder.rate(period)
    expect ladder.win_probability("Ann", "Bo").is_near(0.75, 0.03)
  }

  expect ladder.win_probability("Ann", "Bo").is_near(0.75, 0.002)
}

test "two rivals' lopsided odds are understated for many periods, while both are provisional" {
  period = results_of([("Ann", 9900, 100, 0, "Bo")])
  var ladder = Ladder<Text>.new(), chances = List<F64>()
  for _ in 0..20 {
    ladder.rate(period)
    chances.push(100.0 * ladder.win_probability("Ann", "Bo"))
  }

  expect chances.is_sorted() and chances[0].round() == 88.0
  expect chances[10] < 98.0 < chances[11] and chances[19] < 99.0
  expect ladder.ranking().established.is_empty()
}

type CampSize = Int where 1 <= it <= 24
type Fours = Int where 2 <= it <= 25
type Drift = Int where 0 <= it <= 35

test "camps of any sizes settle at their true odds" (
  sizes: (CampSize, CampSize),
  fours: Fours,
  drift: Drift,
  has_floor: Bool,
) {
  min_uncertainty = if has_floor { 30.0 } else { 0.0 }
  var ladder = Ladder<Int>.new(Settings { drift: F64(drift), min_uncertainty })
  chances = chances_over(camps_period(sizes.0, sizes.1, 4 * fours), edit ladder)
  expect chances.all(chance => chance >= 50.0) and chances[3..].all(is_settled)
}

type Gap = Int where 0 <= it <= 400
type AnyDrift = Int where 0 <= it <= 400
type Quarter = Int where 2 <= it <= 8
type PairGames = Int where 1 <= it <= 8

// Sizes that are multiples of four give everyone a score of exactly 75%.
test "camps settle near their true odds, whatever time passes between their contests" (
  quarters: (Quarter, Quarter),
  games_per_pair: PairGames,
  drift: AnyDrift,
  gaps: [Gap; 2],
) {
  // Opponents count without the period's drift, so a huge one leaves the odds a little short.
  (settings, most_error) = each((Settings {}, 3.0), (Settings { drift: F64(drift) }, 5.0))
  var ladder = Ladder<Int>.new(settings)
  period = camps_period(4 * quarters.0, 4 * quarters.1, games_per_pair)
  chances = chances_over(period, edit ladder, [gaps[0], 0, gaps[1]])
  expect chances.all(chance => chance >= 50.0)
  expect chances[3..].all(chance => chance.is_near(75.0, most_error))
}

type Lead = Int where -800 <= it <= 800
type Spread = Int where 1 <= it <= 110
type Count = Int where 1 <= it <= 40

test "equally well-known camps never pass the odds that they scored, from any start" (
  sizes: (CampSize, CampSize),
  lead: Lead,
  spread: Spread,
  drift: Drift,
  wins: Count,
  losses: Count,
) {
  (solvers, puzzles) = sizes
  var ladder = Ladder<Int>.new(Settings { drift: F64(drift) }), period = Period<Int>.new()
  for id in 0..solvers + puzzles {
    strength = if id < solvers { F64(lead) } else { 0.0 }
    ladder.set_rating(id, Rating { strength, uncertainty: F64(spread) })
  }

  for solver in 0..solvers {
    for puzzle in solvers..solvers + puzzles {
      for _ in 0..wins { period.add(solver, :beat, puzzle) }
      for _ in 0..losses { period.add(solver, :lost_to, puzzle) }
    }
  }

  // Both chances allow for the same uncertainty, so that only the strengths differ.
  puzzle = ladder.rating(solvers)
  before = Rating { strength: F64(lead), uncertainty: 0.0 }.win_probability(puzzle)
  ladder.rate(period)
  new_lead = ladder.rating(0).strength - ladder.rating(solvers).strength
  after = Rating { strength: new_lead, uncertainty: 0.0 }.win_probability(puzzle)

  scored = F64(wins) / F64(wins + losses)
  expect min(before, scored) - 1e-9 <= after <= max(before, scored) + 1e-9
}

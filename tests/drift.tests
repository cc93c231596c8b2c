// Tests what passing time does to those who are absent and those who play, and that ratings stay
// honest when true strengths wander as far as `drift` says. README.md quotes the leagues' figures,
// so change them together.
import random
import ratings { Ladder, Outcome, Period, Rating, Settings }
import ../test/simulated { covers, simulated_outcome }
import ./helpers { is_about, results_of }

test "absence adds the drift's variance in each period, up to a newcomer's" {
  var ladder = Ladder<Text>.new(Settings { drift: 40.0 })
  ladder.set_rating("Ann", Rating { strength: 1800.0, uncertainty: 30.0 })
  ladder.rate(results_of([("Bo", 1, 0, 0, "Cy")]))
  expect ladder.rating("Ann") == Rating { strength: 1800.0, uncertainty: 50.0 }
  ladder.skip(0)
  expect ladder.rating("Ann") == Rating { strength: 1800.0, uncertainty: 50.0 }
  ladder.skip(9)
  expect ladder.rating("Ann") == Rating { strength: 1800.0, uncertainty: 130.0 }
  ladder.skip(1 << 56)
  expect ladder.rating("Ann") == Rating { strength: 1800.0, uncertainty: 350.0 }
}

test "absence stops at the uncertainty that the settings give a newcomer" {
  limit = each(200.0, 500.0)
  var ladder = Ladder<Text>.new(Settings { newcomer: Rating { strength: 0.0, uncertainty: limit } })
  ladder.set_rating("Ann", Rating { strength: 1800.0, uncertainty: 30.0 })
  ladder.set_rating("Bo", Rating { strength: 1800.0, uncertainty: 600.0 })
  if each(true, false) {
    ladder.skip(1000)
  } else {
    for _ in 0..1000 { ladder.rate(Period<Text>.new()) }
  }

  expect ladder.rating("Ann") == Rating { strength: 1800.0, uncertainty: limit }
  expect ladder.rating("Bo") == Rating { strength: 1800.0, uncertainty: 600.0 }
}

test "skipping periods is the same as rating empty ones" (
  settings: Settings,
  rating: Rating,
  periods: u8,
) {
  var skipped = Ladder<Text>.new(settings)
  skipped.set_rating("Ann", rating)
  var rated = copy skipped
  skipped.skip(periods)
  for _ in 0..periods { rated.rate(Period<Text>.new()) }
  expect skipped.rating("Ann").uncertainty.is_near(rated.rating("Ann").uncertainty, 1e-6)
}

test "with no drift, absence changes nothing" (rating: Rating, periods: Size) {
  var ladder = Ladder<Text>.new(Settings { drift: 0.0 })
  ladder.set_rating("Ann", rating)
  ladder.skip(periods)
  expect ladder.rating("Ann") == rating
}

test "a regular's uncertainty settles at the floor, if they play enough to offset the drift" {
  (drift, games) = each((0.0, 1), (35.0, 20))
  var ladder = Ladder<Text>.new(Settings { drift, min_uncertainty: 60.0 })
  period = results_of<Text>([("Ann", 0, 0, games, "Bo")])
  for _ in 0..100 { ladder.rate(period) }
  expect ladder.rating("Ann") == Rating { strength: 1500.0, uncertainty: 60.0 }
}

test "the floor applies to the uncertainty after the drift" {
  (before, after) = each((30.0, 50.0), (75.0, 60.0))
  var ladder = Ladder<Text>.new(Settings { drift: 40.0, min_uncertainty: 60.0 })
  ladder.set_rating("Ann", Rating { strength: 1500.0, uncertainty: before })
  ladder.set_rating("Bo", Rating { strength: 1500.0, uncertainty: 0.0 })
  ladder.rate(results_of([("Ann", 0, 0, 100, "Bo")]))
  expect ladder.rating("Ann").uncertainty == after
}

// Sets the ratings of A, B and C, and rates a period in which A beats B.
fn after_one_game(a: Rating, others: Rating) -> Ladder<Text> {
  var ladder = Ladder<Text>.new(), period = Period<Text>.new()
  for (name, rating) in [("A", a), ("B", others), ("C", others)] { ladder.set_rating(name, rating) }
  period.add("A", :beat, "B")
  ladder.rate(period)
  ladder
}

test "those who play get the drift first, and their results then move and narrow that rating" {
  level = Rating { strength: 1500.0, uncertainty: 50.0 }
  ladder = after_one_game(level, level)
  expect is_about(ladder.rating("A"), 1508.055, 53.232)
  expect is_about(ladder.rating("B"), 1491.945, 53.232)
  expect is_about(ladder.rating("C"), 1500.0, 53.852)
}

test "an expected win can raise an uncertainty, but by less than absence does" {
  ladder = after_one_game(
    Rating { strength: 1900.0, uncertainty: 30.0 },
    Rating { strength: 1500.0, uncertainty: 30.0 },
  )
  expect is_about(ladder.rating("A"), 1900.681, 35.992)
  expect is_about(ladder.rating("C"), 1500.0, 36.056)
}

const bot = Rating { strength: 1500.0, uncertainty: 0.0 }

// Has a newcomer draw with a bot once in each of some periods.
fn draw_with_bot(edit ladder: Ladder<Text>, periods: Int) {
  var period = Period<Text>.new()
  period.add("New", :drew_with, "Bot")
  for _ in 0..periods { ladder.rate(period) }
}

test "one even game a period is enough to become established" {
  var ladder = Ladder<Text>.new()
  ladder.set_rating("Bot", bot)
  ladder.skip(10)
  draw_with_bot(edit ladder, 10)
  expect ladder.is_provisional("New") and is_about(ladder.rating("New"), 1500.0, 110.54)
  draw_with_bot(edit ladder, 1)
  expect not ladder.is_provisional("New") and is_about(ladder.rating("New"), 1500.0, 106.89)
  draw_with_bot(edit ladder, 89)
  expect is_about(ladder.rating("New"), 1500.0, 82.17) and ladder.rating("Bot") == bot
}

test "a larger drift can keep light players provisional" {
  (drift, is_provisional) = each((20.0, false), (35.0, true))
  var ladder = Ladder<Text>.new(Settings { drift }), period = Period<Text>.new()
  period.add("A", :drew_with, "B")
  for _ in 0..1000 { ladder.rate(period) }
  expect ladder.is_provisional("A") == is_provisional
}

const players = 500

// The typical size of an error, and the share of the true strengths that are within two
// uncertainties, which is 95% if those are honest.
data Accuracy { error: F64, covered: F64 }

// Pairs everyone off at random, and plays one game for each pair.
fn play_round(edit period: Period<Int>, strengths: [F64], edit rng: random.Rng) {
  var order = List.filled_by(players, player => player)
  rng.shuffle(edit order)
  for at in 0..players by 2 {
    (first, second) = (order[at], order[at + 1])
    period.add(first, simulated_outcome(strengths[first], strengths[second], edit rng), second)
  }
}

// Rates 50 periods, in each of which everyone plays this many games.
fn accuracy_after_a_year(settings: Settings, games: Int) -> Accuracy {
  var rng = random.new(1), ladder = Ladder<Int>.new(settings)
  var strengths = List.filled_by(players, _ => 1500.0 + 300.0 * rng.normal())
  for _ in 0..50 {
    for edit strength in strengths { strength += settings.drift * rng.normal() }
    var period = Period<Int>.new()
    for _ in 0..games { play_round(edit period, strengths, edit rng) }
    ladder.rate(period)
  }

  var squared_errors = 0.0, covered = 0
  for player, strength in strengths {
    rating = ladder.rating(player)
    squared_errors += (rating.strength - strength).powi(2)
    if covers(rating, strength) { covered += 1 }
  }

  Accuracy { error: (squared_errors / F64(players)).sqrt(), covered: F64(covered) / F64(players) }
}

test "regulars' ratings keep up with strengths that wander by 35 points" {
  accuracy = accuracy_after_a_year(Settings { drift: 35.0 }, 8)
  expect accuracy.covered >= 0.9 and accuracy.error < 90.0
  expect accuracy.covered.is_near(0.95, 0.02) and accuracy.error.is_near(85.0, 5.0)
}

test "regulars' uncertainties are honest for strengths that wander by 20 points" {
  expect accuracy_after_a_year(Settings { drift: 20.0 }, each(8, 1)).covered >= 0.9
}

test "uncertainties stay honest in a league that's busy enough to be held back" {
  set_time_limit(120s)
  expect accuracy_after_a_year(Settings { drift: 35.0 }, 60).covered >= 0.9
}

type Points = Int where 0 <= it <= 3000
type Spread = Int where 1 <= it <= 350

// The most that one game can add to the inverse of a variance, as an even game against an opponent
// who is known exactly does. This is (ln(10) / 400)² / 4, rounded up.
const most_from_one_game = 8.2843e-6

test "nobody is listed as surer than the time that has passed and their games allow" (
  drift: Spread,
  starts: [(Points, Spread); 3],
  history: List<List<(Bool, Outcome)>>,
) {
  var ladder = Ladder<Int>.new(Settings { drift: F64(drift), min_uncertainty: 0.0 })
  for player, (points, spread) in starts {
    ladder.set_rating(player, Rating { strength: F64(points), uncertainty: F64(spread) })
  }

  var least_variance = ladder.rating(0).uncertainty.powi(2)
  for games in history {
    var period = Period<Int>.new()
    for (is_first, outcome) in games {
      period.add(0, outcome, if is_first { 1 } else { 2 })
    }

    ladder.rate(period)

    wandered = min(least_variance + F64(drift * drift), 350.0 * 350.0)
    least_variance = 1.0 / (1.0 / wandered + F64(games.size) * most_from_one_game)
    expect ladder.rating(0).uncertainty >= least_variance.sqrt() - 1e-9
  }
}

// Tests how far a busy period may move one contestant, by the rule that NOTES.md states.
import ratings { Ladder, Period, Rating, Settings }
import ./helpers { Row, is_about, ladder_with, results_of }

type Spread = Int where 1 <= it <= 400

// Rates contestant 0 after one game against each of some opponents, who all began at 1500.
fn after_games(
  own: F64,
  theirs: F64,
  wins: Int,
  losses: Int,
  settings: Settings,
  start: F64 = 1500.0,
) -> Rating {
  var ladder = Ladder<Int>.new(settings), period = Period<Int>.new()
  ladder.set_rating(0, Rating { strength: start, uncertainty: own })
  for opponent in 1..=wins + losses {
    ladder.set_rating(opponent, Rating { strength: 1500.0, uncertainty: theirs })
    period.add(0, if opponent <= wins { :beat } else { :lost_to }, opponent)
  }

  ladder.rate(period)
  ladder.rating(0)
}

const still = Settings { drift: 0.0, min_uncertainty: 0.0 }

// A score of 75% shows a lead of 191.7 points over opponents at ± 30, and 285.2 at ± 350.
test "a busy period moves and narrows a rating by its share of the two sides' variances" {
  (own, theirs, share, shown) = each(
    (30.0, 30.0, 0.5, 191.7),
    (90.0, 30.0, 0.9, 191.7),
    (30.0, 350.0, 0.5, 285.2),
    (300.0, 350.0, 0.5, 285.2),
  )
  after = after_games(own, theirs, 3000, 1000, still)
  expect after.strength.is_near(1500.0 + share * shown, 0.1)
  expect after.uncertainty.is_near(own * (1.0 - share).sqrt(), 1e-9)
}

// These are the ratings that the results give in full, with a share of 1.
test "a busy period among newcomers holds nobody back" {
  var ladder = Ladder<Int>.new(), period = Period<Int>.new()
  for first in 0..30 {
    for second in first + 1..30 {
      for game in 0..10 {
        period.add(first, if game < 7 { :beat } else { :lost_to }, second)
      }
    }
  }

  ladder.rate(period)
  expect ladder.rating(0).strength.is_near(1710.3894947050642, 1e-9)
  expect ladder.rating(0).uncertainty.is_near(72.87658868032284, 1e-9)
}

test "a sixth game never undoes what five achieved" (own: Spread, theirs: Spread) {
  for wins in 3..=5 {
    five = after_games(F64(own), F64(theirs), wins, 5 - wins, Settings {})
    six = after_games(F64(own), F64(theirs), wins + 1, 5 - wins, Settings {})
    expect six.strength > five.strength
  }

  odd = after_games(F64(own), F64(theirs), 3, 2, Settings {}).uncertainty
  even = after_games(F64(own), F64(theirs), 3, 3, Settings {}).uncertainty

  // If both sides are very uncertain, five games can narrow a rating by more than its share.
  halved = F64(own).hypot(20.0) / F64(2).sqrt()
  expect even <= if min(own, theirs) <= 150 { odd } else { max(odd, halved + 1e-9) }
}

// This is a limit that README.md gives.
test "between very uncertain sides, a sixth game can leave a rating less sure than five did" {
  five = after_games(300.0, 300.0, 3, 2, Settings {})
  six = after_games(300.0, 300.0, 3, 3, Settings {})
  expect six.uncertainty > five.uncertainty
}

// This is a limit that README.md gives.
test "in a very busy period, easy wins can lower the outcome" {
  var alone = ladder_with([("A", 1500, 100), ("Bot", 1700, 0)])
  for at in 0..100 {
    alone.set_rating("{at}", Rating { strength: 1000.0, uncertainty: 150.0 })
  }

  var together = copy alone
  easy_wins: List<Row<Text>> = List.filled_by(100, at => ("A", 1, 0, 0, "{at}"))
  alone.rate(results_of([("A", 40, 10, 0, "Bot")]))
  together.rate(results_of(easy_wins + [("A", 40, 10, 0, "Bot")]))
  expect is_about(alone.rating("A"), 1836.923, 47.028)
  expect is_about(together.rating("A"), 1772.868, 64.498)

  // In a period of their own, they cost nothing.
  alone.rate(results_of(easy_wins))
  expect alone.rating("A").strength > 1836.923
}

type Start = Int where 500 <= it <= 2500

test "one more win never costs strength, and one more loss never adds any" (
  own: Spread,
  theirs: Spread,
  start: Start,
) {
  strengths = List.filled_by(10, wins => List.filled_by(10, losses => {
    after_games(F64(own), F64(theirs), wins, losses, Settings {}, F64(start)).strength
  }))

  for more in 1..10 {
    for other in 0..10 {
      expect strengths[more][other] >= strengths[more - 1][other] - 1e-9
      expect strengths[other][more] <= strengths[other][more - 1] + 1e-9
    }
  }
}

test "being as uncertain as a newcomer doesn't make someone new" {
  (start, own, is_new) = each((1500.0, 350.0, true), (1600.0, 351.0, true), (1600.0, 350.0, false))
  after = after_games(own, 350.0, 3000, 1000, Settings {}, start)
  expect after.uncertainty.is_near(if is_new { 30.0 } else { 350.0 / F64(2).sqrt() }, 1e-9)
}

test "a better score in the same games always gives a higher strength" (
  own: Spread,
  theirs: Spread,
) {
  strengths = List.filled_by(
    41,
    wins => after_games(F64(own), F64(theirs), wins, 40 - wins, Settings {}).strength,
  )
  for wins in 1..=40 { expect strengths[wins] > strengths[wins - 1] }
}

test "the order of a busy period's results doesn't change a bit" (
  own: Spread,
  opponents: List<(Spread, u8, u8)>,
) {
  var ladder = Ladder<Int>.new(), games = List<(Int, Int)>()
  ladder.set_rating(-1, Rating { strength: 1500.0, uncertainty: F64(own) })
  for opponent, (spread, wins, losses) in opponents {
    ladder.set_rating(opponent, Rating { strength: 1500.0, uncertainty: F64(spread) })
    games.grow_by(wins, (-1, opponent))
    games.grow_by(losses, (opponent, -1))
  }

  ratings = [games, games.reversed()].map(order => {
    var rated = copy ladder, period = Period<Int>.new()
    for (winner, loser) in order { period.add(winner, :beat, loser) }
    rated.rate(period)
    rated.rating(-1)
  })

  expect ratings[0] == ratings[1]
}

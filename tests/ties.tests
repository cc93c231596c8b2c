// Tests that contestants who finish level get the very same rating, so that rounding ranks nobody.
import random
import ratings { Ladder, Outcome, Period, Rating }
import ./helpers { names }

fn ranked<Id: Key + Copy + Owned>(ladder: Ladder<Id>) -> List<Id> {
  ranking = ladder.ranking()
  names(ranking.established + ranking.provisional)
}

test "newcomers who finish level in a round robin tie" {
  matches: List<(Text, Outcome, Outcome, Text)> = [
    ("Ann", :beat, :lost_to, "Bo"),
    ("Ann", :beat, :drew_with, "Cy"),
    ("Ann", :beat, :lost_to, "Di"),
    ("Bo", :beat, :lost_to, "Cy"),
    ("Bo", :lost_to, :lost_to, "Di"),
    ("Cy", :drew_with, :lost_to, "Di"),
  ]

  var ladder = Ladder<Text>.new(), period = Period<Text>.new()
  for (player, first, second, opponent) in matches {
    period.add(player, first, opponent)
    period.add(player, second, opponent)
  }

  // Bo and Cy each have two points from six games.
  ladder.rate(period)
  expect ranked(ladder) == ["Di", "Ann", "Bo", "Cy"]
  expect ladder.rating("Bo") == ladder.rating("Cy")
}

test "solvers who get eight of the same ten puzzles tie, whichever two they miss" {
  var ladder = Ladder<Text>.new(), period = Period<Text>.new(), solvers = List<Text>()
  for puzzle in 0..10 {
    strength = 1100.0 + 100.0 * F64(puzzle)
    ladder.set_rating("puzzle {puzzle}", Rating { strength, uncertainty: 30.0 })
  }

  for easier in 0..10 {
    for harder in easier + 1..10 {
      solver = "missed {easier} and {harder}"
      for puzzle in 0..10 {
        outcome: Outcome = if puzzle == easier or puzzle == harder { :lost_to } else { :beat }
        period.add(solver, outcome, "puzzle {puzzle}")
      }

      solvers.push(solver)
    }
  }

  ladder.rate(period)
  expect solvers.all(solver => ladder.rating(solver) == ladder.rating(solvers[0]))
  expect ranked(ladder).filter(name => solvers.has(name)) == solvers
}

test "a win and a loss tie with two draws, for those who are held back" {
  var ladder = Ladder<Int>.new(), period = Period<Int>.new()
  for id in 0..14 {
    ladder.set_rating(id, Rating { strength: 1500.0, uncertainty: 340.0 })
  }

  for opponent in 2..14 {
    period.add(0, if opponent < 10 { :beat } else { :lost_to }, opponent)
    period.add(1, if opponent < 6 { :beat } else { :drew_with }, opponent)
  }

  ladder.rate(period)
  expect ladder.rating(0) == ladder.rating(1)
}

type Points = Int where -1000 <= it <= 4000
type Spread = Int where 0 <= it <= 600
type Games = Int where 1 <= it <= 6

// Opponents of any strengths who are equally well known, and are each met equally often.
data Panel { uncertainty: Spread, games_each: Games, strengths: List<Points> }

// Puts some opponents on the ladder, and returns the opponent in each game against them.
fn enroll(edit ladder: Ladder<Int>, opponents: [(Points, Games)], spread: Spread) -> List<Int> {
  var schedule = List<Int>()
  for (points, games) in opponents {
    id = ladder.contestants().size
    ladder.set_rating(id, Rating { strength: F64(points), uncertainty: F64(spread) })
    schedule.grow_by(games, id)
  }

  schedule
}

// Has each of the players score the same total in these games, but from results of their own.
fn play_level(edit period: Period<Int>, players: [Int], schedule: [Int], edit rng: random.Rng) {
  outcome_by_half_points: [Outcome; 3] = [:lost_to, :drew_with, :beat]
  total = rng.below(2 * schedule.size + 1)
  var is_scored = List.filled_by(2 * schedule.size, at => at < total)
  for player in players {
    rng.shuffle(edit is_scored)
    for game, opponent in schedule {
      half_points = Int(is_scored[2 * game]) + Int(is_scored[2 * game + 1])
      period.add(player, outcome_by_half_points[half_points], opponent)
    }
  }
}

// Rematches against an opponent with no uncertainty count in full, so those `anchors` needn't be
// met equally often.
test "equals who score the same against each panel of opponents tie, however they score it" (
  start: (Points, Spread),
  panels: List<Panel>,
  anchors: List<(Points, Games)>,
  seed: u32,
) {
  var ladder = Ladder<Int>.new(), period = Period<Int>.new(), rng = random.new(seed)
  players = [0, 1, 2, 3]
  for player in players {
    ladder.set_rating(player, Rating { strength: F64(start.0), uncertainty: F64(start.1) })
  }

  for panel in panels {
    opponents = panel.strengths.map(points => (points, panel.games_each))
    play_level(edit period, players, enroll(edit ladder, opponents, panel.uncertainty), edit rng)
  }

  play_level(edit period, players, enroll(edit ladder, anchors, 0), edit rng)
  ladder.rate(period)
  for player in players { expect ladder.rating(player) == ladder.rating(0) }
  expect ranked(ladder).filter(id => players.has(id)) == players
}

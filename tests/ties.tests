// Tests that contestants who finish level get the very same rating, so that rounding ranks nobody.
import ratings { Ladder, Outcome, Period, Rating }

fn ranked<Id: Key + Copy + Owned>(ladder: Ladder<Id>) -> List<Id> {
  ranking = ladder.ranking()
  (ranking.established + ranking.provisional).map(standing => standing.contestant)
}

test "newcomers who finish level in a round robin tie" {
  matches: List<(Text, Outcome, Outcome, Text)> = [
    ("Ann", :beat, :lost_to, "Bo"),
    ("Ann", :beat, :drew_with, "Cy"),
    ("Ann", :beat, :lost_to, "Di"),
    ("Bo", :beat, :lost_to, "Cy"),
    ("Bo", :lost_to, :lost_to, "Di"),
    ("Cy", :drew_with, :lost_to, "Di"),
  ]

  var ladder = Ladder<Text>.new(), period = Period<Text>.new()
  for (player, first, second, opponent) in matches {
    period.add(player, first, opponent)
    period.add(player, second, opponent)
  }

  // Bo and Cy each have two points from six games.
  ladder.rate(period)
  expect ranked(ladder) == ["Di", "Ann", "Bo", "Cy"]
  expect ladder.rating("Bo") == ladder.rating("Cy")
}

test "solvers who get eight of the same ten puzzles tie, whichever two they miss" {
  var ladder = Ladder<Text>.new(), period = Period<Text>.new(), solvers = List<Text>()
  for puzzle in 0..10 {
    strength = 1100.0 + 100.0 * F64(puzzle)
    ladder.set_rating("puzzle {puzzle}", Rating { strength, uncertainty: 30.0 })
  }

  for easier in 0..10 {
    for harder in easier + 1..10 {
      solver = "missed {easier} and {harder}"
      for puzzle in 0..10 {
        outcome: Outcome = if puzzle == easier or puzzle == harder { :lost_to } else { :beat }
        period.add(solver, outcome, "puzzle {puzzle}")
      }

      solvers.push(solver)
    }
  }

  ladder.rate(period)
  expect solvers.all(solver => ladder.rating(solver) == ladder.rating(solvers[0]))
  expect ranked(ladder).filter(name => solvers.has(name)) == solvers
}

test "a result is counted for both sides" {
  var period = Period<Text>.new()
  period.add("Ann", :beat, "Bo")
  period.add("Bo", :lost_to, "Ann")
  period.add("Ann", :drew_with, "Cy")
  expect period.contestants() == ["Ann", "Bo", "Cy"]
  expect period.tally("Ann") == Tally { wins: 2, draws: 1 }
  expect period.head_to_head("Bo", "Ann") == Tally { losses: 2 }
  expect period.head_to_head("Bo", "Cy") == Tally {} and period.tally("Di") == Tally {}
}

test "a result against oneself is refused, and leaves no trace" {
  var period = Period<Text>.new()
  expect period.add("Ann", each(Outcome.all), "Ann") fails SameContestant {}
  expect period.contestants().is_empty()
  expect "{SameContestant {}}" == "a result needs two different contestants"
}

type Player = ann | bo | cy | di

test "the tallies match a plain list of results" (offered: List<(Player, Outcome, Player)>) {
  results = offered.filter(((first, _, second)) => first != second)
  var period = Period<Player>.new()
  for (first, outcome, second) in results { period.add(first, outcome, second) }

  for player in Player.all {
    expect period.tally(player) == Tally {
      wins: results.count(
        ((a, how, b)) => (a, how) == (player, :beat) or (b, how) == (player, :lost_to)
      ),
      losses: results.count(
        ((a, how, b)) => (a, how) == (player, :lost_to) or (b, how) == (player, :beat)
      ),
      draws: results.count(((a, how, b)) => how == :drew_with and (a == player or b == player)),
    }
  }

  for player in Player.all {
    expect period.contestants().has(player)
      == results.any(((a, _, b)) => a == player or b == player)
    for opponent in Player.all {
      (ours, theirs) =
        (period.head_to_head(player, opponent), period.head_to_head(opponent, player))
      expect ours == Tally { wins: theirs.losses, losses: theirs.wins, draws: theirs.draws }
    }
  }

  tallies = period.contestants().map(player => period.tally(player))
  expect tallies.sum(tally => tally.wins) == tallies.sum(tally => tally.losses)
}

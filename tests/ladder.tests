// Tests the ladder as a user of the package sees it.
import ratings { Ladder, Outcome, Period, Rating, Settings, Strength }
import ./helpers { is_about, period_of }

type Player = ann | bo | cy | di | ed
type Results = List<(Player, Outcome, Player)>

fn ladder_after(history: [Results]) -> Ladder<Player> {
  var ladder = Ladder<Player>.new()
  for results in history { ladder.rate(period_of(results)) }
  ladder
}

test "one win moves two newcomers apart, and makes both more certain" {
  ladder = ladder_after([[(:ann, :beat, :bo)]])
  expect ladder.contestants() == [:ann, :bo]
  expect ladder.rating(:ann).strength.is_near(1664.0, 1.0)
  expect ladder.rating(:bo).strength.is_near(1336.0, 1.0)
  expect ladder.rating(:ann).uncertainty.is_near(294.0, 1.0)
  expect ladder.win_probability(:ann, :bo) > ladder.win_probability(:ann, :cy) > 0.5
}

test "the week in README.md gives the odds and the ranking that it shows" {
  ladder = ladder_after([[(:ann, :beat, :bo), (:cy, :lost_to, :ann), (:bo, :drew_with, :cy)]])
  expect ladder.win_probability(:ann, :bo).to_fixed(2) == "0.81"
  expect ladder.ranking().established.is_empty()
  first = ladder.ranking().provisional[0]
  expect first.contestant == :ann and first.rating.strength.to_fixed(0) == "1756"
}

test "a period that's rated twice counts twice" {
  win: Results = [(:ann, :beat, :bo)]
  expect is_about(ladder_after([win]).rating(:ann), 1663.845, 294.555)
  twice = ladder_after([win, win])
  expect is_about(twice.rating(:ann), 1723.873, 268.273)
  expect is_about(twice.rating(:bo), 1276.127, 268.273)
}

// The example is from Mark Glickman's paper "The Glicko system".
test "a pairing's chance takes account of both sides' uncertainties" {
  var ladder = Ladder<Player>.new()
  ladder.set_rating(:ann, Rating { strength: 1400.0, uncertainty: 80.0 })
  ladder.set_rating(:bo, Rating { strength: 1500.0, uncertainty: 150.0 })
  expect ladder.win_probability(:ann, :bo).is_near(0.376, 0.0005)
  expect ladder.win_probability(:bo, :ann).is_near(0.624, 0.0005)
}

test "the two sides' chances add up to one, for members and strangers" (
  settings: Settings,
  seeds: List<(Player, Rating)>,
  results: Results,
) {
  var ladder = Ladder<Player>.new(settings)
  for (player, rating) in seeds { ladder.set_rating(player, rating) }
  ladder.rate(period_of(results))
  for a in Player.all {
    for b in Player.all {
      expect (ladder.win_probability(a, b) + ladder.win_probability(b, a)).is_near(1.0, 1e-15)
    }
  }
}

test "a stranger is rated as a newcomer, and doesn't join by being asked about" {
  ladder = Ladder<Player>.new()
  expect ladder.rating(:ann) == Rating { strength: 1500.0, uncertainty: 350.0 }
  expect ladder.win_probability(:ann, :bo) == 0.5 and not ladder.has(:ann)
}

test "a stranger has the rating that the settings give a newcomer" (settings: Settings) {
  ladder = Ladder<Player>.new(settings)
  expect ladder.rating(:ann) == settings.newcomer and ladder.is_provisional(:ann)
}

test "a first game is judged from the rating that the settings give a newcomer" {
  var ladder =
    Ladder<Player>.new(Settings { newcomer: Rating { strength: 0.0, uncertainty: 200.0 } })
  ladder.rate(period_of([(:ann, :beat, :bo), (:cy, :drew_with, :di)]))
  expect ladder.rating(:ann).strength.is_near(79.0, 1.0)
  expect ladder.rating(:bo).strength.is_near(-79.0, 1.0)
  expect ladder.rating(:cy).strength == 0.0 and ladder.rating(:cy).uncertainty.is_near(180.0, 1.0)
}

test "a contestant who is removed comes back as a newcomer" {
  var ladder = ladder_after([[(:ann, :beat, :bo)]])
  (ann, bo) = (ladder.rating(:ann), ladder.rating(:bo))
  expect ladder.remove(:ann) == ann and ladder.remove(:ann) is none
  expect ladder.rating(:ann) == ladder.settings.newcomer and ladder.rating(:bo) == bo
}

test "the order of a period's results doesn't change a bit" (
  history: List<Results>,
  results: Results,
) {
  forward = ladder_after(history + [results])
  backward = ladder_after(history + [results.reversed()])
  expect Player.all.all(player => forward.rating(player) == backward.rating(player))
}

test "an opponent's other results in the period don't count" (
  history: List<Results>,
  results: Results,
  player: Player,
) {
  own = results.filter(((first, _, second)) => first == player or second == player)
  expect ladder_after(history + [results]).rating(player)
    == ladder_after(history + [own]).rating(player)
}

test "each period keeps the rules" (
  settings: Settings,
  seeds: List<(Player, Rating)>,
  history: List<Results>,
) {
  var ladder = Ladder<Player>.new(each(Settings {}, settings, Settings { ..settings, drift: 0.0 }))
  for (player, rating) in seeds { ladder.set_rating(player, rating) }
  for results in history {
    period = period_of(results)
    earlier = copy ladder
    var idle = copy ladder
    idle.skip(1)
    ladder.rate(period)
    for player in Player.all {
      (before, after, tally) = (earlier.rating(player), ladder.rating(player), period.tally(player))
      has_played = tally.wins + tally.losses + tally.draws > 0
      expect ladder.has(player) == (earlier.has(player) or has_played)
      if tally.losses + tally.draws == 0 { expect after.strength >= before.strength }
      if tally.wins + tally.draws == 0 { expect after.strength <= before.strength }
      expect after.uncertainty <= idle.rating(player).uncertainty
      if ladder.settings.drift == 0.0 { expect after.uncertainty <= before.uncertainty }
      if not has_played { expect after.uncertainty >= before.uncertainty }
    }
  }
}

test "a rating with no uncertainty is fixed, whether it plays or not" (
  settings: Settings,
  strength: Strength,
  history: List<(Results, Size)>,
) {
  anchor = Rating { strength, uncertainty: 0.0 }
  var ladder = Ladder<Player>.new(settings)
  ladder.set_rating(:ann, anchor)
  for (results, idle_periods) in history {
    ladder.rate(period_of(results))
    expect ladder.rating(:ann) == anchor
    ladder.skip(idle_periods)
    expect ladder.rating(:ann) == anchor
  }
}

test "results never fix a rating, even with no floor" (rating: Rating, history: List<Results>) {
  var ladder = Ladder<Player>.new(Settings { drift: 0.0, min_uncertainty: 0.0 })
  ladder.set_rating(:ann, rating)
  for results in history { ladder.rate(period_of(results)) }
  expect (ladder.rating(:ann).uncertainty == 0.0) == (rating.uncertainty == 0.0)
}

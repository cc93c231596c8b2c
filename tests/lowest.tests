// Tests the lowest strength, as a user of the package sees it. ranking.tests has its effect on the
// ranking, and saving.tests has how the setting is saved.
import json
import ratings { Ladder, Outcome, Period, Rating, Settings, Standing }
import sim
import tasks
import ./helpers { is_about, is_held_at, ladder_with, lowest_1200, names, results_of }

// Settings that are out of range panic.
fn is_accepted(lowest: F64, newcomer: F64) -> Bool {
  sim.allow_panics(1)
  _ = tasks.isolated(() => Settings {
    newcomer: Rating { strength: newcomer, uncertainty: 350.0 },
    lowest_strength: lowest,
  }) catch _ {
    return false
  }

  true
}

test "there's no lowest strength by default" { expect Settings {}.lowest_strength is none }

test "a lowest strength has to be finite, and no more than a newcomer's" {
  newcomer = each(1500.0, 0.0, -300.0)
  expect is_accepted(newcomer, newcomer) and is_accepted(-F64.max_value(), newcomer)
  expect not is_accepted(each(newcomer + 1.0, F64.nan(), F64.infinity(), -F64.infinity()), newcomer)
}

fn after_a_bad_start(lowest: F64?) -> Ladder<Text> {
  var ladder = ladder_with([("R", 1500, 0)], Settings { lowest_strength: lowest })
  ladder.rate(results_of([("A", 0, 10, 0, "R"), ("B", 0, 1, 0, "R")]))
  ladder
}

test "ten losses stop at the lowest strength, and one loss is rated as without it" {
  (held, free) = (after_a_bad_start(1200.0), after_a_bad_start(none))
  expect is_held_at(held.rating("A"), 1200.0, 187.508)
  expect is_about(held.rating("B"), 1317.375, 262.409)
  expect held.win_probability("A", "R").is_near(0.185, 0.001)
  expect is_about(free.rating("A"), 1038.222, 187.508) and free.rating("B") == held.rating("B")
}

test "no debt is remembered, whether or not the ladder is saved in between" {
  var ladder = after_a_bad_start(1200.0)
  if each(false, true) { ladder = json.decode<Ladder<Text>>(json.encode(ladder)) }
  ladder.rate(results_of([("A", 0, 3, 0, "R")]))
  expect is_held_at(ladder.rating("A"), 1200.0, 162.836)
  ladder.rate(results_of([("A", 1, 0, 0, "R")]))
  expect is_about(ladder.rating("A"), 1315.187, 151.666)
}

test "the lowest strength may be a newcomer's" {
  var ladder = ladder_with<Text>([], Settings { lowest_strength: 1500.0 })
  ladder.rate(results_of([("A", 1, 0, 0, "B")]))
  expect is_about(ladder.rating("A"), 1663.845, 294.555)
  expect is_held_at(ladder.rating("B"), 1500.0, 294.555)
}

test "a rating that's set below the lowest strength is kept through saving and absence" {
  var ladder = ladder_with([("A", 800, 50)], lowest_1200)
  ladder = json.decode<Ladder<Text>>(json.encode(ladder))
  expect ladder.rating("A") == Rating { strength: 800.0, uncertainty: 50.0 }
  ladder.rate(results_of([("B", 1, 0, 0, "C")]))
  ladder.skip(3)
  expect ladder.rating("A").strength == 800.0
}

test "a fixed rating below the lowest strength stays there, and counts as it is" {
  var held = ladder_with([("Bot", 800, 0)], lowest_1200), free = ladder_with([("Bot", 800, 0)])
  period = results_of([("A", 3, 0, 1, "Bot")])
  held.rate(period)
  free.rate(period)
  expect held.rating("Bot") == Rating { strength: 800.0, uncertainty: 0.0 }
  expect held.rating("A") == free.rating("A")
}

test "someone below the lowest strength who only loses neither rises nor falls" {
  var ladder = ladder_with([("A", 800, 50), ("R", 900, 0)], lowest_1200)
  ladder.rate(results_of([("A", 0, each(1, 5, 100), 0, "R")]))
  expect ladder.rating("A").strength == 800.0
}

test "someone below the lowest strength stays there through 100 losses, until a draw lifts them" {
  var ladder = ladder_with([("R", 1500, 50), ("A", 787, 120)], lowest_1200)
  for _ in 0..20 { ladder.rate(results_of([("A", 0, 5, 0, "R")])) }
  expect is_held_at(ladder.rating("A"), 787.0, 118.335)
  ladder.rate(results_of([("A", 0, 0, 1, "R")]))
  expect is_held_at(ladder.rating("A"), 1200.0, 119.535)
}

test "a win or a draw lifts someone who was set below the lowest strength" {
  (wins, losses, draws) = each((1, 0, 0), (0, 0, 1), (1, 4, 0), (100, 0, 0))
  var ladder = ladder_with([("A", 800, 50), ("R", 900, 0)], lowest_1200)
  ladder.rate(results_of([("A", wins, losses, draws, "R")]))
  expect ladder.rating("A").strength == 1200.0
}

test "a busy period lifts those who were set below it just as a light one does" {
  var ladder = ladder_with([("R", 900, 0)], lowest_1200)
  for id in ["A", "B", "C", "D", "E", "F"] {
    ladder.set_rating(id, Rating { strength: 800.0, uncertainty: 50.0 })
  }

  ladder.rate(results_of([
    ("A", 2, 3, 0, "R"),
    ("B", 3, 3, 0, "R"),
    ("C", 0, 4, 1, "R"),
    ("D", 5, 1, 0, "R"),
    ("E", 0, 6, 0, "R"),
  ]))
  for (id, uncertainty) in [("A", 51.086), ("B", 50.540), ("C", 51.184), ("D", 50.433)] {
    expect is_held_at(ladder.rating(id), 1200.0, uncertainty)
  }

  expect ["E", "F", "R"].map(id => ladder.rating(id).strength) == [800.0, 800.0, 900.0]
  expect names(ladder.ranking().established) == ["A", "B", "C", "D", "R", "E", "F"]
}

test "a busy period lifts someone who was set below it all the way, whatever their results show" {
  (uncertainty, wins, losses) =
    each((50.0, 10, 100), (50.0, 3, 3), (50.0, 50, 50), (50.0, 10, 1), (350.0, 50, 50))
  var ladder = ladder_with<Text>([("A", 800, uncertainty), ("R", 900, 0)], lowest_1200)
  ladder.rate(results_of([("A", wins, losses, 0, "R")]))
  expect ladder.rating("A").strength == 1200.0
}

test "a busy period holds up anyone who began at or above it, whatever their results show" {
  var ladder = ladder_with([("A", each(1200, 1201, 1500), 100), ("R", 900, 0)], lowest_1200)
  ladder.rate(results_of([("A", 50, 50, 0, "R")]))
  expect ladder.rating("A").strength == 1200.0
}

test "a survey places the weakest samples at the lowest strength, and the rest as without it" {
  var held = ladder_with<Text>([], Settings { lowest_strength: 1300.0 })
  var free = ladder_with<Text>([])
  votes = results_of(List.filled_by(9, at => ("{at + 1}", 120, 80, 0, "{at + 2}")))
  expect held.survey(votes) == 0 and free.survey(votes) == 0
  for sample in 1..=8 { expect held.rating("{sample}") == free.rating("{sample}") }
  expect is_about(held.rating("1"), 1802.813, 30.0) and is_about(held.rating("8"), 1333.757, 30.0)
  expect is_held_at(held.rating("9"), 1300.0, 30.0) and is_held_at(held.rating("10"), 1300.0, 30.0)
  expect held.contestants().all(id => held.rating(id).uncertainty == 30.0)
}

test "of those who were set below it, a survey lifts only the placed who didn't lose every vote" {
  before = ladder_with(
    [("Yardstick", 900, 50), ("Absent", 800, 200), ("Loser", 800, 200), ("Even", 800, 200)],
    lowest_1200,
  )
  var ladder = copy before
  expect ladder.survey(results_of([
    ("Loser", 0, 9, 0, "Yardstick"),
    ("Even", 9, 9, 0, "Yardstick"),
  ])) == 0
  expect ["Yardstick", "Absent"].all(id => ladder.rating(id) == before.rating(id))
  expect ladder.rating("Loser").strength == 800.0 and ladder.rating("Even").strength == 1200.0
}

type Player = ann | bo | cy | di
type Points = Int where 0 <= it <= 3000
type Lowest = Int where 1000 <= it <= 1500
type Spread = Int where 0 <= it <= 400
type Repeats = Int where 1 <= it <= 8

test "a period or a survey differs from one with no lowest strength only in whom it holds up" (
  limit: Lowest,
  seeds: List<(Player, Points, Spread)>,
  offered: List<(Player, Outcome, Player, Repeats)>,
) {
  lowest = F64(limit)
  var held = Ladder<Player>.new(Settings { lowest_strength: lowest }), free = Ladder<Player>.new()
  for (player, points, spread) in seeds {
    rating = Rating { strength: F64(points), uncertainty: F64(spread) }
    held.set_rating(player, rating)
    free.set_rating(player, rating)
  }

  var results = Period<Player>.new()
  for (a, outcome, b, repeats) in offered {
    if a == b { continue }
    for _ in 0..repeats { results.add(a, outcome, b) }
  }

  before = copy held
  is_survey = each(false, true)
  var is_refused = false
  if is_survey {
    left_out = held.survey(results) catch _ { -1 }
    expect left_out == (free.survey(results) catch _ { -1 })
    is_refused = left_out < 0
  } else {
    held.rate(results)
    free.rate(results)
  }

  for player in Player.all {
    (start, end, unheld) = (before.rating(player), held.rating(player), free.rating(player))
    expect end.uncertainty == unheld.uncertainty
    tally = results.tally(player)
    is_rated = start.uncertainty > 0.0
      and (not is_survey or not is_refused and before.is_provisional(player))
    if unheld.strength >= lowest {
      expect end.strength == unheld.strength
    } else if start.strength >= lowest or is_rated and tally.wins + tally.draws > 0 {
      expect end.strength == lowest
    } else {
      expect end.strength == start.strength
    }
  }
}

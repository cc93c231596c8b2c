// Tests the ranking as a user of the package sees it.
import ratings { Ladder, Period, Rating, Settings, Standing }
import ./helpers { is_about, is_held_at, ladder_with, lowest_1200, names, results_of }

test "a well-known contestant ranks above a slightly stronger guess" {
  entries: List<(Text, F64, F64)> = [("Guess", 1650.0, 100.0), ("Known", 1600.0, 40.0)]
  ranking = ladder_with(entries).ranking()
  expect names(ranking.established) == ["Known", "Guess"]
  expect ranking.established.map(standing => standing.cautious_strength) == [1520.0, 1450.0]
  expect names(ladder_with(entries, Settings { caution: 0.0 }).ranking().established)
    == ["Guess", "Known"]
}

test "more caution than usual favors the well-known contestant further" {
  entries: List<(Text, F64, F64)> = [("Guess", 1750.0, 100.0), ("Known", 1600.0, 40.0)]
  expect names(ladder_with(entries).ranking().established) == ["Guess", "Known"]
  wary = ladder_with(entries, Settings { caution: 3.0 }).ranking().established
  expect names(wary) == ["Known", "Guess"]
  expect wary.map(standing => standing.cautious_strength) == [1480.0, 1450.0]
}

test "anyone over the limit is provisional, however strong" {
  ladder = ladder_with([("At", 1000.0, 110.0), ("Over", 3000.0, 110.001)])
  expect names(ladder.ranking().established) == ["At"]
    and names(ladder.ranking().provisional) == ["Over"]
  expect ladder.is_provisional("Over")
    and ladder.is_provisional("Stranger")
    and not ladder.is_provisional("At")
}

test "ties are in the order that the contestants joined" {
  ladder = ladder_with([("Cy", 1500.0, 50.0), ("Ann", 1520.0, 60.0), ("Bo", 1500.0, 50.0)])
  expect names(ladder.ranking().established) == ["Cy", "Ann", "Bo"]
}

test "ties stay in order in both lists of a long ranking" {
  var ladder = Ladder<Int>.new()
  for id in reverse 0..300 {
    uncertainty = if id % 2 == 0 { 50.0 } else { 200.0 }
    ladder.set_rating(id, Rating { strength: F64(id % 3), uncertainty })
  }

  ranking = ladder.ranking()
  for list in [ranking.established, ranking.provisional] {
    ids = names(list)
    expect ids.size == 150 and ids == ids.sorted_by(id => (-(id % 3), -id))
  }
}

test "a removal moves the last of those who tie into the gap" {
  var ladder = ladder_with<Text>(["Ann", "Bo", "Cy", "Di"].map(name => (name, 1500.0, 50.0)))
  ladder.remove("Bo")
  expect names(ladder.ranking().established) == ["Ann", "Di", "Cy"]
}

test "an empty ladder ranks nobody" {
  ranking = Ladder<Text>.new().ranking()
  expect ranking.established.is_empty() and ranking.provisional.is_empty()
}

test "a newcomer is established by playing, and provisional again after a long absence" {
  var ladder = ladder_with([("Old", 1500.0, 30.0)]), period = Period<Text>.new()
  for _ in 0..5 { period.add("New", :drew_with, "Old") }
  ladder.rate(period)
  expect names(ladder.ranking().provisional) == ["New"]
  ladder.rate(period)
  expect names(ladder.ranking().established) == ["Old", "New"]
  ladder.skip(5)
  expect names(ladder.ranking().provisional) == ["New"]
}

test "everyone is listed once, in order, and in the right list" (
  settings: Settings,
  entries: List<(u8, Rating)>,
) {
  var ladder = Ladder<u8>.new(settings)
  for (id, rating) in entries { ladder.set_rating(id, rating) }
  ranking = ladder.ranking()
  everyone = ranking.established + ranking.provisional
  expect names(everyone).sorted() == ladder.contestants().sorted()
  expect everyone.all(standing => standing.rating == ladder.rating(standing.contestant))
  expect everyone.all(standing => standing.cautious_strength.is_finite())
  for standing in everyone {
    Rating { strength, uncertainty } = standing.rating
    expect standing.cautious_strength == strength - settings.caution * uncertainty
  }

  expect ranking.established.all(
    standing => standing.rating.uncertainty <= settings.provisional_above
  )
  expect ranking.provisional.all(
    standing => standing.rating.uncertainty > settings.provisional_above
  )
  for list in [ranking.established, ranking.provisional] {
    lowest = settings.lowest_strength else -F64.infinity()
    above = list.filter(standing => standing.rating.strength > lowest)
    rest = list.filter(standing => standing.rating.strength <= lowest)
    expect list == above + rest
    expect above.map(standing => -standing.cautious_strength).is_sorted()
    expect rest.map(standing => -standing.rating.strength).is_sorted()
  }
}

test "losing every game at the lowest strength is no way up the ranking" {
  starts: List<(Text, F64, F64)> = [
    ("R", 1200, 0),
    ("B", 1200, 100),
    ("A", 1200, 100),
    ("C", 1200, 100),
  ]
  var held = ladder_with(starts, lowest_1200), free = ladder_with(starts)
  period = results_of([("A", 0, 20, 0, "R"), ("B", 1, 2, 0, "R"), ("C", 3, 2, 0, "R")])
  held.rate(period)
  free.rate(period)
  ranked = held.ranking().established
  expect names(ranked) == ["C", "R", "B", "A"]
  expect is_about(ranked[0].rating, 1220.929, 85.304)
  expect is_held_at(ranked[3].rating, 1200.0, 70.285)
  expect ranked[0].cautious_strength.is_near(1050.322, 0.01)
  expect ranked[3].cautious_strength.is_near(1059.429, 0.01)
  expect names(free.ranking().established) == ["R", "C", "B", "A"]
}

test "among the provisional, ten losses that stop at the lowest strength rank below one loss" {
  var ladder = ladder_with([("R", 1500, 0)], lowest_1200)
  ladder.rate(results_of([("A", 0, 10, 0, "R"), ("B", 0, 1, 0, "R")]))
  expect names(ladder.ranking().provisional) == ["B", "A"]
}

test "those at the lowest strength tie, whatever their cautious strengths" {
  var ladder = ladder_with([("B", 1220, 100), ("A", 1210, 60), ("C", 1250, 50)], lowest_1200)
  ladder.rate(results_of([("C", 3, 0, 0, "A"), ("C", 3, 0, 0, "B")]))
  ranked = ladder.ranking().established
  expect names(ranked) == ["C", "B", "A"]
  expect is_about(ranked[0].rating, 1285.433, 50.931)
  expect is_held_at(ranked[1].rating, 1200.0, 92.099)
  expect is_held_at(ranked[2].rating, 1200.0, 60.580)
  for at, cautious in [1183.571, 1015.802, 1078.840] {
    expect ranked[at].cautious_strength.is_near(cautious, 0.01)
  }
}

type Step = Int where -2 <= it <= 2
type Doubt = Int where 0 <= it <= 4

test "around the lowest strength, both lists are in order and ties are as they joined" (
  entries: List<(Step, Doubt)>,
) {
  var ladder = Ladder<Int>.new(lowest_1200)
  for id, (step, doubt) in entries {
    ladder.set_rating(id, Rating { strength: F64(1200 + 100 * step), uncertainty: F64(50 * doubt) })
  }

  ranking = ladder.ranking()
  for list in [ranking.established, ranking.provisional] {
    ids = names(list)
    expect ids == ids.sorted_by(id => {
      (step, doubt) = entries[id]
      if step > 0 { (0, doubt - step, id) } else { (1, -step, id) }
    })
  }
}

type Cola = red | blue

test "the cases of a variant can be ranked" {
  var ladder = Ladder<Cola>.new(), period = Period<Cola>.new()
  period.add(:blue, :beat, :red)
  ladder.rate(period)
  expect names(ladder.ranking().provisional) == [:blue, :red]
}

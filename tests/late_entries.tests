// Tests surveys that place late entries among known ones, where an entry meets only yardsticks.
import random
import ratings { Ladder, Outcome, Period, Rating, Strength }
import ./helpers { Row, even_votes, is_about, is_at, ladder_with, names, results_of, yardstick }

test "a newcomer is hardly better known than their yardstick" {
  var ladder = ladder_with([("Y", 1900, 100)])
  expect ladder.survey(results_of([("A", 500, 500, 0, "Y")])) == 0
  expect is_at(ladder.rating("A"), 1899.606) and 95.0 <= ladder.rating("A").uncertainty <= 110.0
  expect ladder.rating("Y") == Rating { strength: 1900.0, uncertainty: 100.0 }
}

test "a lone newcomer is established far from where they started" {
  var ladder = ladder_with([(yardstick, 1900, 0)])
  expect ladder.survey(results_of([(0, 10, 10, 0, yardstick)])) == 0
  expect is_at(ladder.rating(0), 1881.200) and not ladder.is_provisional(0)
}

test "a perfect record against a yardstick counts as evidence, and is ranked first" {
  var ladder = ladder_with([("R", 1500, 0)])
  results = results_of([
    ("A", 10, 0, 0, "R"),
    ("B", 9, 1, 0, "R"),
    ("C", 7, 3, 0, "R"),
    ("D", 4, 4, 0, "R"),
    ("E", 0, 10, 0, "R"),
  ])
  expect ladder.survey(results) == 0
  expect names(ladder.ranking().provisional) == ["A", "B", "C", "D", "E"]
  expect is_about(ladder.rating("A"), 1961.778, 187.508)
  expect is_about(ladder.rating("B"), 1809.749, 142.869)
  expect is_about(ladder.rating("C"), 1631.971, 111.723)
  expect is_about(ladder.rating("D"), 1500.0, 115.906)
  expect is_about(ladder.rating("E"), 1038.222, 187.508)
}

test "a perfect record gives the best chance against the yardstick" {
  var ladder = ladder_with([("R", 1500, 0)])
  results = results_of([("A", 100, 0, 0, "R"), ("B", 99, 1, 0, "R"), ("C", 98, 2, 0, "R")])
  expect ladder.survey(results) == 0
  for (id, chance) in [("A", 0.983), ("B", 0.975), ("C", 0.966)] {
    expect ladder.win_probability(id, "R").is_near(chance, 0.001)
  }

  expect is_about(ladder.rating("A"), 2280.446, 150.021)
  expect is_about(ladder.rating("B"), 2179.352, 117.895)
  expect is_about(ladder.rating("C"), 2111.927, 99.767) and not ladder.is_provisional("C")
}

test "a late entry that beats each of five yardsticks is ranked first" {
  var ladder = ladder_with(List.filled_by(5, at => ("{at}", F64(1400 + 100 * at), 50.0)))
  rows: List<Row<Text>> = [("A", 5), ("B", 4), ("C", 3)].flat_map(((id, wins)) => {
    List.filled_by(5, at => (id, Int(at < wins), Int(at >= wins), 0, "{at}"))
  })

  expect ladder.survey(results_of(rows)) == 0
  expect names(ladder.ranking().provisional) == ["A", "B", "C"]
  expect is_about(ladder.rating("A"), 1966.935, 197.025)
  expect is_about(ladder.rating("B"), 1787.204, 163.539)
  expect is_about(ladder.rating("C"), 1647.209, 152.890)
}

test "votes against a yardstick establish provisional members, whatever their record" {
  var ladder = ladder_with([("R", 1500, 0), ("A", 1600, 115), ("B", 1600, 115)])
  expect ladder.survey(results_of([("A", 10, 0, 0, "R"), ("B", 9, 1, 0, "R")])) == 0
  expect ladder.ranking().provisional.is_empty()
  expect is_about(ladder.rating("A"), 1747.578, 88.597)
    and is_about(ladder.rating("B"), 1703.773, 85.934)
}

// This is a limit that README.md gives.
test "two with perfect records against a yardstick stay as uncertain as they began if they met" {
  var ladder = ladder_with([("R", 1500, 0)])
  rows: List<Row<Text>> = [("A", 10, 0, 0, "R"), ("B", 10, 0, 0, "R"), ("C", 10, 0, 0, "R")]
  expect ladder.survey(results_of(rows + [("A", 0, 0, 1, "B")])) == 0
  expect is_about(ladder.rating("A"), 1961.778, 350.0)
    and is_about(ladder.rating("B"), 1961.778, 350.0)
  expect is_about(ladder.rating("C"), 1961.778, 187.508)

  expect ladder.survey(results_of([("D", 4, 4, 0, "R")])) == 0
  expect names(ladder.ranking().provisional) == ["C", "D", "A", "B"]
}

test "those who met only the yardstick aren't held with a batch in the same survey" {
  var ladder = ladder_with([(yardstick, 1900, 0)])
  votes = results_of(even_votes(20) + [(200, 10, 10, 0, yardstick), (201, 10, 0, 0, yardstick)])
  expect ladder.survey(votes) == 0
  for id in 0..200 {
    expect is_at(ladder.rating(id), if id < 20 { 1554.705 } else { 1553.390 })
    expect ladder.rating(id).uncertainty == 350.0 and ladder.is_provisional(id)
  }

  (even, perfect) = (ladder.rating(200), ladder.rating(201))
  expect is_about(even, 1881.200, 75.949)
  expect not ladder.is_provisional(200)
  expect is_about(perfect, 2265.720, 157.645)
}

test "a late entry's rating doesn't depend on how far someone else in the survey moves" {
  var ladder = ladder_with([("R", 1500, 0), ("Z", 1e16, 1_000_000)])
  expect ladder.survey(results_of([("A", 10, 0, 0, "R"), ("Z", 0, 1_000_000, 0, "R")])) == 0
  expect is_about(ladder.rating("A"), 1961.778, 187.508)
}

// So wide an uncertainty changes hundreds of times as fast as the strength does.
test "a late entry who began at ± 1,000,000 is as sure however far someone else moves" {
  var alone = ladder_with([("R", 0, 0), ("A", 0, 1_000_000), ("Z", 1e14, 1_000_000)])
  var together = copy alone
  expect alone.survey(results_of([("A", 0, 1, 0, "R")])) == 0
  expect together.survey(results_of([("A", 0, 1, 0, "R"), ("Z", 0, 17_610, 0, "R")])) == 0
  expect is_about(together.rating("A"), alone.rating("A").strength, alone.rating("A").uncertainty)
}

type Points = Int where 700 <= it <= 2300
type Known = Int where 0 <= it <= 110
type Unknown = Int where 111 <= it <= 350
type Votes = Int where 1 <= it <= 30

// A yardstick's rating, and how many votes each entry has against it.
data Yardstick { strength: Points, uncertainty: Known, votes: Votes }
type Yardsticks = List<Yardstick> where 1 <= it.size <= 5

test "of entries that met the same yardsticks, each is ranked by its wins, and all are surer" (
  yardsticks: Yardsticks,
  start: (Points, Unknown),
  seed: u32,
) {
  // The yardsticks' ids count down from -1.
  var ladder = ladder_with(List.filled_by(yardsticks.size, at => {
    (-1 - at, F64(yardsticks[at].strength), F64(yardsticks[at].uncertainty))
  }))

  var votes = Period<Int>.new(), rng = random.new(seed)
  var opponents = List<Int>()
  for at, it in yardsticks { opponents.grow_by(it.votes, -1 - at) }

  // There's an entry for every record, and its id is the number of its wins.
  for entry in 0..=opponents.size {
    ladder.set_rating(entry, Rating { strength: F64(start.0), uncertainty: F64(start.1) })
    rng.shuffle(edit opponents)
    for nth, opponent in opponents {
      votes.add(entry, if nth < entry { :beat } else { :lost_to }, opponent)
    }
  }

  expect ladder.survey(votes) == 0
  ranking = ladder.ranking()
  for list in [ranking.established, ranking.provisional] {
    expect names(list).filter(id => id >= 0).reversed().is_sorted()
  }

  for entry in 0..=opponents.size { expect ladder.rating(entry).uncertainty < F64(start.1) }
}

type Place = Int where 1 <= it <= 3
type Anyone = Int where -3 <= it <= 3
type Digits = Int where 0 <= it <= 16

// Contestant 0 meets only the yardsticks. The others meet anyone but 0, and may be set so far from
// their level that they move by trillions.
test "someone who met only yardsticks is rated as if theirs were the survey's only results" (
  yardsticks: [(Strength, Known); 3],
  start: Rating,
  own: List<(Outcome, Place, u8)>,
  starts: [Rating; 3],
  others: List<(Place, Outcome, Anyone, u8)>,
  far_off: (Digits, u16),
) {
  var alone = Ladder<Int>.new(), votes = Period<Int>.new()
  for at, (strength, uncertainty) in yardsticks {
    alone.set_rating(-1 - at, Rating { strength, uncertainty: F64(uncertainty) })
  }

  alone.set_rating(0, each(start, Rating { ..start, uncertainty: 1e6 }))
  for (outcome, place, repeats) in own {
    for _ in 0..=repeats { votes.add(0, outcome, -place) }
  }

  var together = copy alone
  _ = alone.survey(votes)

  for at, rating in starts {
    together.set_rating(1 + at, rating)
    votes.add(1 + at, :drew_with, -1)
  }

  for (other, outcome, opponent, repeats) in others {
    if opponent == 0 or opponent == other { continue }
    for _ in 0..=repeats { votes.add(other, outcome, opponent) }
  }

  together.set_rating(4, Rating { strength: F64(10).powi(far_off.0), uncertainty: 1e6 })
  for _ in 0..=far_off.1 { votes.add(4, :lost_to, -1) }

  _ = together.survey(votes)
  expect together.rating(0).strength.is_near(alone.rating(0).strength, 0.01)
  expect together.rating(0).uncertainty.is_near(alone.rating(0).uncertainty, 0.01)
}

// Tests surveys on worked cases, as a user of the package sees them.
import json
import random
import ratings { Disconnected, Ladder, Period, Rating, Settings }
import ../test/simulated { covers, simulated_outcome }
import ./helpers { Row, is_about, is_at, ladder_with, names, results_of }

test "10,000 votes establish two colas" {
  var ladder = ladder_with<Text>([])
  expect ladder.survey(results_of([("A", 6000, 4000, 0, "B")])) == 0
  expect is_at(ladder.rating("A"), 1535.216) and is_at(ladder.rating("B"), 1464.784)
  expect ladder.rating("A").uncertainty == 30.0 and ladder.rating("B").uncertainty == 30.0
  expect names(ladder.ranking().established) == ["A", "B"]
  expect ladder.win_probability("A", "B").is_near(0.599, 0.0005)
}

test "with no floor, 10,000 votes give two colas the same strengths, known to a few points" {
  var ladder = ladder_with<Text>([], Settings { min_uncertainty: 0.0 })
  expect ladder.survey(results_of([("A", 6000, 4000, 0, "B")])) == 0
  expect is_at(ladder.rating("A"), 1535.216) and is_at(ladder.rating("B"), 1464.784)
  expect ["A", "B"].all(id => 1.0 <= ladder.rating(id).uncertainty <= 6.0)
}

test "ten samples in a chain are spread along it" {
  var ladder = ladder_with<Text>([])
  expect ladder.survey(results_of(List.filled_by(9, at => ("{at + 1}", 120, 80, 0, "{at + 2}"))))
    == 0
  strengths = [
    1802.813, 1733.929, 1666.243, 1599.407, 1533.079,
    1466.921, 1400.593, 1333.757, 1266.071, 1197.187,
  ]

  for at, strength in strengths { expect is_at(ladder.rating("{at + 1}"), strength) }
}

test "yardsticks place the others, and the results between them are left out" {
  before = ladder_with([("R", 1900, 0), ("S", 1600, 50), ("P", 1700, 200), ("Z", 1400, 60)])
  var ladder = copy before
  results = results_of([
    ("A", 100, 100, 0, "R"),
    ("A", 150, 50, 0, "B"),
    ("P", 1, 0, 0, "B"),
    ("R", 7, 2, 1, "S"),
  ])
  expect ladder.survey(results) == 10
  expect is_at(ladder.rating("A"), 1895.738) and is_at(ladder.rating("B"), 1701.793)
  expect not ladder.is_provisional("A") and not ladder.is_provisional("B")
  expect is_at(ladder.rating("P"), 1787.341) and ladder.is_provisional("P")
  expect ["R", "S", "Z"].all(id => ladder.rating(id) == before.rating(id))
  expect ladder.contestants() == ["R", "S", "P", "Z", "A", "B"]
}

test "votes between two newcomers don't make up for one result against a yardstick" {
  var ladder = ladder_with([("R", 1500, 0)])
  expect ladder.survey(results_of([("A", 500, 500, 0, "B"), ("A", 0, 0, 1, "R")])) == 0
  expect ["A", "B"].all(id => is_at(ladder.rating(id), 1500.0) and ladder.is_provisional(id))
}

test "neither a crowd of newcomers nor another's votes make up for one result against a yardstick" {
  var ladder = ladder_with([("R", 1500, 0)])
  crowd: List<Row<Text>> = List.filled_by(200, at => ("A", 50, 50, 0, "{at}"))
  expect ladder.survey(results_of(crowd + [("A", 0, 0, 1, "R"), ("B", 500, 500, 0, "R")])) == 0
  expect names(ladder.ranking().established) == ["R", "B"]
}

test "a crowd of newcomers is hardly better known than the yardstick that they all met" {
  var ladder = ladder_with([("Y", 1900, 100)])
  ring = List.filled_by(50, at => ("{at}", 200, 200, 0, "{(at + 1) % 50}"))
  expect ladder.survey(results_of(ring + List.filled_by(50, at => ("{at}", 50, 50, 0, "Y")))) == 0
  expect ladder.contestants().all(id => 95.0 <= ladder.rating(id).uncertainty <= 110.0)
}

test "newcomers with the same points in a round robin tie, in either order" {
  rows: List<Row<Text>> = [
    ("A", 1, 0, 0, "B"),
    ("A", 0, 0, 1, "C"),
    ("A", 0, 0, 1, "D"),
    ("B", 1, 0, 0, "C"),
    ("B", 1, 0, 0, "D"),
    ("C", 0, 0, 1, "D"),
  ]

  var ladder = ladder_with<Text>([]), backward = ladder_with<Text>([])
  expect ladder.survey(results_of(rows)) == 0 and backward.survey(results_of(rows.reversed())) == 0
  expect ladder.rating("A") == ladder.rating("B") and is_at(ladder.rating("A"), 1572.898)
  expect ladder.rating("C") == ladder.rating("D") and is_at(ladder.rating("C"), 1427.102)
  expect ladder.ranking().provisional.size == 4
  expect ladder.contestants().all(id => backward.rating(id) == ladder.rating(id))
}

test "two camps of newcomers get their odds at once" {
  var ladder = ladder_with<Text>([])
  rows = List.filled_by(400, at => ("first {at / 20}", 150, 50, 0, "second {at % 20}"))
  expect ladder.survey(results_of(rows)) == 0
  for at in 0..20 {
    expect is_at(ladder.rating("first {at}"), 1595.409)
      and is_at(ladder.rating("second {at}"), 1404.591)
    expect 0.74 <= ladder.win_probability("first {at}", "second {at}") <= 0.76
  }
}

test "the uncertainties of 200 photos after 6,000 votes are small and honest" {
  var rng = random.new(each(1..=5)), results = Period<Int>.new(), ladder = Ladder<Int>.new()
  truths = List.filled_by(200, _ => 1500.0 + 200.0 * rng.normal())
  for _ in 0..6000 {
    a = rng.below(200)
    b = (a + 1 + rng.below(199)) % 200
    results.add(a, simulated_outcome(truths[a], truths[b], edit rng), b)
  }

  expect ladder.survey(results) == 0
  found = List.filled_by(200, photo => (ladder.rating(photo), truths[photo]))
  expect found.sum(((rating, _)) => rating.uncertainty) / 200.0 < 65.0

  offset = found.sum(((rating, truth)) => rating.strength - truth) / 200.0
  expect found.count(((rating, truth)) => covers(rating, truth + offset)) >= 180
}

// The groups that a survey is refused with. It also checks that the ladder is left as it was.
fn refused_groups(before: Ladder<Text>, rows: [Row<Text>]) -> List<List<Text>> {
  var ladder = copy before
  results = results_of(rows)
  _ = ladder.survey(results) catch refusal {
    expect json.encode(ladder) == json.encode(before)
    return refusal.groups
  }

  panic("the survey was accepted")
}

const two_groups: List<Row<Text>> = [("A", 1, 0, 0, "B"), ("C", 1, 0, 0, "D"), ("E", 1, 0, 0, "A")]

test "if nobody is established, a survey with two groups is refused with both" {
  ladder = each(ladder_with<Text>([]), ladder_with([("C", 1500, 111), ("Z", 1500, 200)]))
  expect refused_groups(ladder, two_groups) == [["A", "B", "E"], ["C", "D"]]
}

test "a group that holds no yardstick is refused" {
  ladder = ladder_with([("C", 1500, each(0, 50, 110))])
  expect refused_groups(ladder, two_groups) == [["A", "B", "E"]]
}

test "a group needs a yardstick even if nobody in the survey is established" {
  expect refused_groups(ladder_with([("Z", 1500, 50)]), [("A", 1, 0, 0, "B")]) == [["A", "B"]]
}

// Twenty members, whom a break has left just provisional.
fn after_a_break() -> Ladder<Text> {
  var ladder = ladder_with(List.filled_by(20, at => ("member {at}", F64(1300 + 20 * at), 60.0)))
  ladder.skip(22)
  ladder
}

test "after a break, two strangers are refused, and the members can still be surveyed" {
  var ladder = after_a_break()
  expect ladder.contestants().all(id => ladder.rating(id).uncertainty.is_near(111.355, 0.01))
  expect refused_groups(ladder, [("X", 120, 80, 0, "Y")]) == [["X", "Y"]]
  expect ladder.survey(
    results_of(List.filled_by(19, at => ("member {at}", 4, 6, 0, "member {at + 1}")))
  ) == 0
}

test "after a break, strangers are accepted if one of them met a member" {
  var ladder = after_a_break()
  expect ladder.survey(results_of([("X", 120, 80, 0, "Y"), ("X", 10, 10, 0, "member 0")])) == 0
  expect is_at(ladder.rating("X"), 1354.303) and is_at(ladder.rating("Y"), 1284.969)
  expect is_at(ladder.rating("member 0"), 1336.514)
}

test "if nobody is established, strangers have to be joined to each other and to a member" {
  var ladder = ladder_with([("M", 1500, 120)])
  var rows: List<Row<Text>> = [("W", 1, 0, 0, "X"), ("Y", 1, 0, 0, "Z")]
  expect refused_groups(ladder, rows) == [["W", "X"], ["Y", "Z"]]
  rows.push(("X", 0, 0, 1, "Y"))
  expect refused_groups(ladder, rows) == [["W", "X", "Y", "Z"]]
  rows.push(("W", 0, 0, 1, "M"))
  expect ladder.survey(results_of(rows)) == 0
  expect names(ladder.ranking().provisional) == ["M", "W", "Y", "X", "Z"]
  expect is_about(ladder.rating("M"), 1510.497, 113.815)
  expect is_about(ladder.rating("W"), 1600.447, 211.132)
  expect is_about(ladder.rating("Y"), 1546.223, 216.038)
  expect is_about(ladder.rating("X"), 1426.848, 212.916)
  expect is_about(ladder.rating("Z"), 1337.186, 266.808)
}

test "a draw joins two groups, and so does a yardstick in each" {
  var joined = ladder_with<Text>([]), anchored = ladder_with([("B", 1500, 50), ("C", 1500, 50)])
  expect joined.survey(results_of(two_groups + [("D", 0, 0, 1, "E")])) == 0
  expect anchored.survey(results_of(two_groups)) == 0
  expect joined.contestants().size == 5 and anchored.contestants().size == 5
}

test "an empty survey is accepted, and changes nothing" {
  before =
    each(ladder_with<Text>([]), ladder_with([("Z", 1500, 50), ("P", 1700, 200)]), after_a_break())
  var ladder = copy before
  expect ladder.survey(Period<Text>.new()) == 0
  expect json.encode(ladder) == json.encode(before)
}

test "a refusal says what the survey lacks, even if nobody is established" {
  groups = refused_groups(ladder_with([("M", 1500, 120)]), [("X", 1, 0, 0, "Y")])
  expect groups == [["X", "Y"]]
  expect "{Disconnected<Text> { groups }}"
    == "a group in the survey has no result against anyone established, "
      + "or against anyone on the ladder if nobody is established"
  expect "{Disconnected<Int> { groups: [[1, 2], [3, 4]] }}"
    == "2 groups in the survey have no result against each other or anyone established"
}

test "a survey's ratings are ordinary ones, and later votes among the established need a period" {
  var ladder = ladder_with<Text>([])
  expect ladder.survey(results_of([("A", 6000, 4000, 0, "B")])) == 0
  var by_hand = ladder_with<Text>([])
  for id in ["A", "B"] { by_hand.set_rating(id, ladder.rating(id)) }

  later = results_of([("B", 3, 0, 0, "A")])
  expect ladder.survey(later) == 3 and json.encode(ladder) == json.encode(by_hand)

  ladder = json.decode<Ladder<Text>>(json.encode(ladder))
  ladder.rate(later)
  by_hand.rate(later)
  expect json.encode(ladder) == json.encode(by_hand) and ladder.rating("A").strength < 1535.0
}

test "a survey that's submitted twice counts twice only for those who were still provisional" {
  var ladder = ladder_with([("R", 1500, 0)])
  results = results_of([("A", 4, 2, 0, "R"), ("B", 20, 10, 0, "R")])
  expect ladder.survey(results) == 0
  expect ladder.is_provisional("A") and is_about(ladder.rating("A"), 1601.901, 136.302)
  expect not ladder.is_provisional("B") and is_about(ladder.rating("B"), 1616.138, 65.814)

  established = ladder.rating("B")
  expect ladder.survey(results) == 30 and ladder.rating("B") == established
  expect not ladder.is_provisional("A") and is_about(ladder.rating("A"), 1610.289, 100.584)
}

test "the taste test in README.md gives the ranking that it shows" {
  var ladder = ladder_with<Text>([])
  expect ladder.survey(results_of([("Cola", 120, 80, 0, "Lime"), ("Lime", 150, 50, 0, "Root")]))
    == 0
  expect ladder.ranking().established.map(it => "{it.contestant} {it.rating.strength.to_fixed(0)}")
    == ["Cola 1610", "Lime 1540", "Root 1350"]
}

// These two are limits that README.md gives.
test "a sample that wins every vote stays provisional, since nothing says how far ahead it is" {
  var ladder = ladder_with<Text>([])
  expect ladder.survey(results_of([("A", 10_000, 0, 0, "B"), ("B", 500, 500, 0, "C")])) == 0
  expect names(ladder.ranking().provisional) == ["A"]
  expect ladder.win_probability("A", "B") > 0.99
}

test "two busy pairs that one vote joins are all established" {
  var ladder = ladder_with<Text>([])
  rows: List<Row<Text>> = [("A", 500, 500, 0, "B"), ("C", 500, 500, 0, "D"), ("B", 1, 0, 0, "C")]
  expect ladder.survey(results_of(rows)) == 0
  expect ladder.contestants().all(id => ladder.rating(id).uncertainty == 30.0)
}

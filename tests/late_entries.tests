// Tests surveys that place late entries among known ones, where an entry meets only yardsticks.
import random
import ratings { Ladder, Outcome, Period, Rating, Strength }
import ./helpers { ladder_with, names }

type Points = Int where 700 <= it <= 2300
type Known = Int where 0 <= it <= 110
type Unknown = Int where 111 <= it <= 350
type Votes = Int where 1 <= it <= 30

// A yardstick's rating, and how many votes each entry has against it.
data Yardstick { strength: Points, uncertainty: Known, votes: Votes }
type Yardsticks = List<Yardstick> where 1 <= it.size <= 5

test "of entries that met the same yardsticks, each is ranked by its wins, and all are surer" (
  yardsticks: Yardsticks,
  start: (Points, Unknown),
  seed: u32,
) {
  // The yardsticks' ids count down from -1.
  var ladder = ladder_with(List.filled_by(yardsticks.size, at => {
    (-1 - at, F64(yardsticks[at].strength), F64(yardsticks[at].uncertainty))
  }))

  var votes = Period<Int>.new(), rng = random.new(seed)
  var opponents = List<Int>()
  for at, yardstick in yardsticks { opponents.grow_by(yardstick.votes, -1 - at) }

  // There's an entry for every record, and its id is the number of its wins.
  for entry in 0..=opponents.size {
    ladder.set_rating(entry, Rating { strength: F64(start.0), uncertainty: F64(start.1) })
    rng.shuffle(edit opponents)
    for nth, opponent in opponents {
      votes.add(entry, if nth < entry { :beat } else { :lost_to }, opponent)
    }
  }

  expect ladder.survey(votes) == 0
  ranking = ladder.ranking()
  for list in [ranking.established, ranking.provisional] {
    expect names(list).filter(id => id >= 0).reversed().is_sorted()
  }

  for entry in 0..=opponents.size { expect ladder.rating(entry).uncertainty < F64(start.1) }
}

type Place = Int where 1 <= it <= 3
type Anyone = Int where -3 <= it <= 3
type Digits = Int where 0 <= it <= 16

// Contestant 0 meets only the yardsticks. The others meet anyone but 0, and may be set so far from
// their level that they move by trillions.
test "someone who met only yardsticks is rated as if theirs were the survey's only results" (
  yardsticks: [(Strength, Known); 3],
  start: Rating,
  own: List<(Outcome, Place, u8)>,
  starts: [Rating; 3],
  others: List<(Place, Outcome, Anyone, u8)>,
  far_off: (Digits, u16),
) {
  var alone = Ladder<Int>.new(), votes = Period<Int>.new()
  for at, (strength, uncertainty) in yardsticks {
    alone.set_rating(-1 - at, Rating { strength, uncertainty: F64(uncertainty) })
  }

  alone.set_rating(0, each(start, Rating { ..start, uncertainty: 1e6 }))
  for (outcome, yardstick, repeats) in own {
    for _ in 0..=repeats { votes.add(0, outcome, -yardstick) }
  }

  var together = copy alone
  _ = alone.survey(votes)

  for at, rating in starts {
    together.set_rating(1 + at, rating)
    votes.add(1 + at, :drew_with, -1)
  }

  for (other, outcome, opponent, repeats) in others {
    if opponent == 0 or opponent == other { continue }
    for _ in 0..=repeats { votes.add(other, outcome, opponent) }
  }

  together.set_rating(4, Rating { strength: F64(10).powi(far_off.0), uncertainty: 1e6 })
  for _ in 0..=far_off.1 { votes.add(4, :lost_to, -1) }

  _ = together.survey(votes)
  expect together.rating(0).strength.is_near(alone.rating(0).strength, 0.01)
  expect together.rating(0).uncertainty.is_near(alone.rating(0).uncertainty, 0.01)
}

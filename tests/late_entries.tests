// Tests surveys that place late entries among known ones, where an entry meets only yardsticks.
import random
import ratings { Ladder, Period, Rating }

type Points = Int where 700 <= it <= 2300
type Known = Int where 0 <= it <= 110
type Unknown = Int where 111 <= it <= 350
type Votes = Int where 1 <= it <= 30

// A yardstick's rating, and how many votes each entry has against it.
data Yardstick { strength: Points, uncertainty: Known, votes: Votes }
type Yardsticks = List<Yardstick> where 1 <= it.size <= 5

// The yardsticks' ids count down from -1.
fn ladder_with(yardsticks: [Yardstick]) -> Ladder<Int> {
  var ladder = Ladder<Int>.new()
  for at, it in yardsticks {
    ladder.set_rating(-1 - at, Rating {
      strength: F64(it.strength),
      uncertainty: F64(it.uncertainty),
    })
  }

  ladder
}

test "of entries that met the same yardsticks, each is ranked by its wins, and all are surer" (
  yardsticks: Yardsticks,
  start: (Points, Unknown),
  seed: u32,
) {
  var ladder = ladder_with(yardsticks), votes = Period<Int>.new(), rng = random.new(seed)
  var opponents = List<Int>()
  for at, yardstick in yardsticks { opponents.grow_by(yardstick.votes, -1 - at) }

  // There's an entry for every record, and its id is the number of its wins.
  for entry in 0..=opponents.size {
    ladder.set_rating(entry, Rating { strength: F64(start.0), uncertainty: F64(start.1) })
    rng.shuffle(edit opponents)
    for nth, opponent in opponents {
      votes.add(entry, if nth < entry { :beat } else { :lost_to }, opponent)
    }
  }

  expect ladder.survey(votes) == 0
  ranking = ladder.ranking()
  for list in [ranking.established, ranking.provisional] {
    expect list.map(it => it.contestant).filter(id => id >= 0).reversed().is_sorted()
  }

  for entry in 0..=opponents.size { expect ladder.rating(entry).uncertainty < F64(start.1) }
}

// Tests surveys of a large batch, whose many starting ratings can outweigh its votes against the
// yardsticks.
import random
import ratings { Ladder, Period, Rating }
import ../test/simulated { covers, simulated_outcome }
import ./helpers { Row, even_votes, is_at, ladder_with, results_of, yardstick }

test "a batch that's held far from its yardstick's level stays provisional" {
  (compared, theirs, others) = each((20, 1554.705, 1553.390), (100, 1690.541, 1689.607))
  var ladder = ladder_with([(yardstick, 1900, 0)])
  expect ladder.survey(results_of(even_votes(compared))) == 0
  for id in 0..200 {
    expect is_at(ladder.rating(id), if id < compared { theirs } else { others })
    expect ladder.is_provisional(id) and covers(ladder.rating(id), 1900.0)
  }
}

test "a batch whose level is right is established" {
  var ladder = ladder_with([(yardstick, 1500, 0)])
  expect ladder.survey(results_of(even_votes(20))) == 0
  for id in 0..200 {
    expect is_at(ladder.rating(id), 1500.0) and not ladder.is_provisional(id)
  }
}

// This is what README.md advises.
test "a strong batch is established at its level if it starts near there" {
  var ladder = ladder_with([(yardstick, 1900, 0)])
  for id in 0..200 {
    ladder.set_rating(id, Rating { strength: 1850.0, uncertainty: 350.0 })
  }

  expect ladder.survey(results_of(even_votes(20))) == 0
  for id in 0..200 {
    expect covers(ladder.rating(id), 1900.0) and not ladder.is_provisional(id)
  }
}

test "a batch that won or lost every vote against the yardstick is no surer than it began" {
  (wins, losses) = each((100, 0), (0, 100))
  var ladder = ladder_with([(yardstick, 1500, 0)])
  votes = results_of(even_votes(0) + [(0, wins, losses, 0, yardstick)])
  expect ladder.survey(votes) == 0
  for id in 0..200 { expect ladder.rating(id).uncertainty == 350.0 }
}

// This is a limit that README.md gives.
test "a batch whose many votes against the yardstick all go through one member can look too sure" {
  var ladder = ladder_with([(yardstick, 1900, 0)])
  votes = results_of(even_votes(0) + [(0, 1000, 1000, 0, yardstick)])
  expect ladder.survey(votes) == 0
  expect (ladder.rating(1).strength.round(), ladder.rating(1).uncertainty.round()) == (1748.0, 31.0)
}

test "the uncertainties of 200 entries are honest, at the newcomers' level or 300 above it" {
  level = each(1800.0, 1500.0)
  var rng = random.new(each(1..=5)), votes = Period<Int>.new(), ladder = Ladder<Int>.new()
  var truths = List.filled_by(200, _ => level + 200.0 * rng.normal())
  for at in 0..10 {
    truths.push(level - 90.0 + 20.0 * F64(at))
    ladder.set_rating(200 + at, Rating { strength: truths[200 + at], uncertainty: 0.0 })
  }

  for vote in 0..6200 {
    a = rng.below(200)
    b = if vote < 6000 { (a + 1 + rng.below(199)) % 200 } else { 200 + rng.below(10) }
    votes.add(a, simulated_outcome(truths[a], truths[b], edit rng), b)
  }

  expect ladder.survey(votes) == 0
  entries = List.filled_by(200, id => id)
  expect entries.count(id => covers(ladder.rating(id), truths[id])) >= 180
  if level == 1500.0 {
    expect entries.count(id => not ladder.is_provisional(id)) >= 180
  }
}

type Members = Int where 1 <= it <= 60
type Points = Int where 700 <= it <= 2300
type Votes = Int where 1 <= it <= 100

// Equals who start from one strength. One of them has these results against the yardstick.
data Batch { members: Members, start: Points, wins: Votes, losses: Votes }

test "every batch's uncertainties cover the level that its votes against the yardstick show" (
  strength: Points,
  batches: [Batch; 3],
) {
  var ladder = ladder_with([(yardstick, F64(strength), 0)]), rows = List<Row<Int>>()
  for nth, batch in batches {
    first = 100 * nth
    rows.push((first, batch.wins, batch.losses, 0, yardstick))
    for id in first..first + batch.members {
      ladder.set_rating(id, Rating { strength: F64(batch.start), uncertainty: 350.0 })
      if id != first { rows.push((id, 50, 50, 0, first)) }
    }
  }

  expect ladder.survey(results_of(rows)) == 0
  for nth, batch in batches {
    level = F64(strength) + 400.0 * (F64(batch.wins) / F64(batch.losses)).log10()
    is_about_right =
      (level - F64(batch.start)).abs() <= 60.0 and min(batch.wins, batch.losses) >= 15
    for id in 100 * nth..100 * nth + batch.members {
      if is_about_right { expect not ladder.is_provisional(id) }

      // Someone who met only the yardstick is in no batch.
      if batch.members == 1 { continue }

      // A survey never raises an uncertainty, so the most that it can do is leave one as it was.
      expect covers(ladder.rating(id), level) or ladder.rating(id).uncertainty == 350.0
    }
  }
}

// Tests surveys of a large batch, whose many starting ratings can outweigh its votes against the
// yardsticks.
import random
import ratings { Ladder, Period, Rating }

const yardstick = -1

fn ladder_with_yardstick(strength: F64) -> Ladder<Int> {
  var ladder = Ladder<Int>.new()
  ladder.set_rating(yardstick, Rating { strength, uncertainty: 0.0 })
  ladder
}

fn add_votes(edit votes: Period<Int>, a: Int, wins: Int, losses: Int, b: Int) {
  for _ in 0..wins { votes.add(a, :beat, b) }
  for _ in 0..losses { votes.add(a, :lost_to, b) }
}

// Each pair among 200 wins one vote each, and the first few also go 1-1 against the yardstick.
fn even_votes(compared: Int) -> Period<Int> {
  var votes = Period<Int>.new()
  for a in 0..200 {
    for b in 0..a { add_votes(edit votes, a, 1, 1, b) }
  }

  for a in 0..compared { add_votes(edit votes, a, 1, 1, yardstick) }
  votes
}

fn covers(rating: Rating, truth: F64) -> Bool {
  (rating.strength - truth).abs() <= 2.0 * rating.uncertainty
}

test "a batch that's held far from its yardstick's level stays provisional" {
  (compared, theirs, others) = each((20, 1554.705, 1553.390), (100, 1690.541, 1689.607))
  var ladder = ladder_with_yardstick(1900.0)
  expect ladder.survey(even_votes(compared)) == 0
  for id in 0..200 {
    expect ladder.rating(id).strength.is_near(if id < compared { theirs } else { others }, 0.01)
    expect ladder.is_provisional(id) and covers(ladder.rating(id), 1900.0)
  }
}

test "a batch whose level is right is established" {
  var ladder = ladder_with_yardstick(1500.0)
  expect ladder.survey(even_votes(20)) == 0
  for id in 0..200 {
    expect ladder.rating(id).strength.is_near(1500.0, 0.01) and not ladder.is_provisional(id)
  }
}

// This is what README.md advises.
test "a strong batch is established at its level if it starts near there" {
  var ladder = ladder_with_yardstick(1900.0)
  for id in 0..200 {
    ladder.set_rating(id, Rating { strength: 1850.0, uncertainty: 350.0 })
  }

  expect ladder.survey(even_votes(20)) == 0
  for id in 0..200 {
    expect covers(ladder.rating(id), 1900.0) and not ladder.is_provisional(id)
  }
}

test "a batch that won or lost every vote against the yardstick is no surer than it began" {
  (wins, losses) = each((100, 0), (0, 100))
  var ladder = ladder_with_yardstick(1500.0), votes = even_votes(0)
  add_votes(edit votes, 0, wins, losses, yardstick)
  expect ladder.survey(votes) == 0
  for id in 0..200 { expect ladder.rating(id).uncertainty == 350.0 }
}

// This is a limit that README.md gives.
test "a batch whose many votes against the yardstick all go through one member can look too sure" {
  var ladder = ladder_with_yardstick(1900.0), votes = even_votes(0)
  add_votes(edit votes, 0, 1000, 1000, yardstick)
  expect ladder.survey(votes) == 0
  expect (ladder.rating(1).strength.round(), ladder.rating(1).uncertainty.round()) == (1748.0, 31.0)
}

test "a lone newcomer is established far from where they started" {
  var ladder = ladder_with_yardstick(1900.0), votes = Period<Int>.new()
  add_votes(edit votes, 0, 10, 10, yardstick)
  expect ladder.survey(votes) == 0
  expect ladder.rating(0).strength.is_near(1881.200, 0.01) and not ladder.is_provisional(0)
}

test "those who met only the yardstick aren't held with a batch in the same survey" {
  var ladder = ladder_with_yardstick(1900.0), votes = even_votes(20)
  add_votes(edit votes, 200, 10, 10, yardstick)
  add_votes(edit votes, 201, 10, 0, yardstick)
  expect ladder.survey(votes) == 0
  for id in 0..200 {
    expect ladder.rating(id).strength.is_near(if id < 20 { 1554.705 } else { 1553.390 }, 0.01)
    expect ladder.rating(id).uncertainty == 350.0 and ladder.is_provisional(id)
  }

  (even, perfect) = (ladder.rating(200), ladder.rating(201))
  expect even.strength.is_near(1881.200, 0.01) and even.uncertainty.is_near(75.949, 0.01)
  expect not ladder.is_provisional(200)
  expect perfect.strength.is_near(2265.720, 0.01) and perfect.uncertainty.is_near(157.645, 0.01)
}

test "the uncertainties of 200 entries are honest, at the newcomers' level or 300 above it" {
  level = each(1800.0, 1500.0)
  var rng = random.new(each(1..=5)), votes = Period<Int>.new(), ladder = Ladder<Int>.new()
  var truths = List.filled_by(200, _ => level + 200.0 * rng.normal())
  for at in 0..10 {
    truths.push(level - 90.0 + 20.0 * F64(at))
    ladder.set_rating(200 + at, Rating { strength: truths[200 + at], uncertainty: 0.0 })
  }

  for vote in 0..6200 {
    a = rng.below(200)
    b = if vote < 6000 { (a + 1 + rng.below(199)) % 200 } else { 200 + rng.below(10) }
    chance = 1.0 / (1.0 + F64(10).pow((truths[b] - truths[a]) / 400.0))
    votes.add(a, if rng.chance(chance) { :beat } else { :lost_to }, b)
  }

  expect ladder.survey(votes) == 0
  entries = List.filled_by(200, id => id)
  expect entries.count(id => covers(ladder.rating(id), truths[id])) >= 180
  if level == 1500.0 {
    expect entries.count(id => not ladder.is_provisional(id)) >= 180
  }
}

type Members = Int where 1 <= it <= 60
type Points = Int where 700 <= it <= 2300
type Votes = Int where 1 <= it <= 100

// Equals who start from one strength. One of them has these results against the yardstick.
data Batch { members: Members, start: Points, wins: Votes, losses: Votes }

test "every batch's uncertainties cover the level that its votes against the yardstick show" (
  strength: Points,
  batches: [Batch; 3],
) {
  var ladder = ladder_with_yardstick(F64(strength)), votes = Period<Int>.new()
  for nth, batch in batches {
    first = 100 * nth
    add_votes(edit votes, first, batch.wins, batch.losses, yardstick)
    for id in first..first + batch.members {
      ladder.set_rating(id, Rating { strength: F64(batch.start), uncertainty: 350.0 })
      if id != first { add_votes(edit votes, id, 50, 50, first) }
    }
  }

  expect ladder.survey(votes) == 0
  for nth, batch in batches {
    level = F64(strength) + 400.0 * (F64(batch.wins) / F64(batch.losses)).log10()
    is_about_right =
      (level - F64(batch.start)).abs() <= 60.0 and min(batch.wins, batch.losses) >= 15
    for id in 100 * nth..100 * nth + batch.members {
      if is_about_right { expect not ladder.is_provisional(id) }

      // Someone who met only the yardstick is in no batch.
      if batch.members == 1 { continue }

      // A survey never raises an uncertainty, so the most that it can do is leave one as it was.
      expect covers(ladder.rating(id), level) or ladder.rating(id).uncertainty == 350.0
    }
  }
}

// Tests two camps of newcomers who only play each other, such as solvers and puzzles. Each camp is
// judged against the other's old ratings, so both correct the whole error, and the odds overshoot.
// README.md and NOTES.md quote these figures, so change them together.
import ratings { Ladder, Period, Settings }

// The solvers are 0..size and the puzzles follow. The solvers win three games in four.
fn camps_period(size: Int, games_per_pair: Int) -> Period<Int> {
  var period = Period<Int>.new()
  for solver in 0..size {
    for puzzle in size..2 * size {
      for game in 0..games_per_pair {
        period.add(solver, if (solver + puzzle + game) % 4 == 0 { :lost_to } else { :beat }, puzzle)
      }
    }
  }

  period
}

// A solver's chance in percent after each of some busy periods, among camps of 20.
fn busy_chances(edit ladder: Ladder<Int>, periods: Int) -> List<F64> {
  period = camps_period(20, 200)
  var chances = List<F64>()
  for _ in 0..periods {
    ladder.rate(period)
    chances.push(100.0 * ladder.win_probability(0, 20))
  }

  chances
}

fn is_settled(chance: F64) -> Bool { chance.is_near(75.0, 1.0) }

test "with one game for each pair, camps of up to 100 settle by the third period" {
  size = each(20, 100)
  period = camps_period(size, 1)
  var ladder = Ladder<Int>.new(Settings { drift: 0.0 })
  for number in 1..=6 {
    ladder.rate(period)
    if number >= 3 { expect ladder.win_probability(0, size).is_near(0.75, 0.01) }
  }
}

test "even one game for each pair overshoots at first" {
  var ladder = Ladder<Int>.new(Settings { drift: 0.0 })
  for chance in [93.0, 71.0, 75.0, 75.0] {
    ladder.rate(camps_period(20, 1))
    expect (100.0 * ladder.win_probability(0, 20)).round() == chance
  }
}

test "larger camps swing for longer, even with one game for each pair" {
  period = camps_period(400, 1)
  var ladder = Ladder<Int>.new(Settings { drift: 0.0 })
  for chance in [96.0, 62.0, 79.0, 73.0, 75.0] {
    ladder.rate(period)
    expect (100.0 * ladder.win_probability(0, 400)).is_near(chance, 0.6)
  }
}

test "with 200 games for each pair, the odds swing less and less, and settle in the 17th period" {
  var ladder = Ladder<Int>.new(Settings { drift: 0.0 })
  chances = busy_chances(edit ladder, 30)
  expect chances[..4].map(chance => chance.round()) == [95.0, 37.0, 92.0, 51.0]
  expect chances[9].round() == 69.0
  expect not is_settled(chances[15]) and chances[16..].all(is_settled)
  for at in 2..16 {
    expect (chances[at] - 75.0).abs() < (chances[at - 2] - 75.0).abs()
  }
}

test "nobody is provisional while the odds swing" {
  var ladder = Ladder<Int>.new(Settings { drift: 0.0 })
  _ = busy_chances(edit ladder, 1)
  expect ladder.ranking().provisional.is_empty()
}

test "three light periods first avoid the swings, but one doesn't" {
  light_periods = each(1, 3)
  var ladder = Ladder<Int>.new(Settings { drift: 0.0 })
  for _ in 0..light_periods { ladder.rate(camps_period(20, 1)) }
  expect busy_chances(edit ladder, 10).all(is_settled) == (light_periods == 3)
}

test "with no floor on uncertainty, the swings end in the fifth period" {
  var ladder = Ladder<Int>.new(Settings { drift: 0.0, min_uncertainty: 0.0 })
  chances = busy_chances(edit ladder, 10)
  expect not is_settled(chances[3]) and chances[4..].all(is_settled)
}

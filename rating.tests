fn rated(strength: Strength, uncertainty: Uncertainty) -> Rating {
  Rating { strength, uncertainty }
}

test "a certain lead of 400 points means odds of ten to one" {
  expect rated(1900.0, 0.0).win_probability(rated(1500.0, 0.0)).is_near(10.0 / 11.0, 1e-15)
}

// The example is from Mark Glickman's paper "The Glicko system".
test "the chance matches Glickman's example" {
  expect rated(1400.0, 80.0).win_probability(rated(1500.0, 150.0)).is_near(0.376, 0.0005)
}

test "uncertainty on either side brings the chance closer to a half" {
  sure = rated(1700.0, 30.0).win_probability(rated(1500.0, 30.0))
  expect 0.5 < rated(1700.0, 300.0).win_probability(rated(1500.0, 30.0)) < sure
  expect 0.5 < rated(1700.0, 30.0).win_probability(rated(1500.0, 300.0)) < sure
}

test "the two sides' chances add up to one, and favor the stronger" (a: Rating, b: Rating) {
  chance = a.win_probability(b)
  expect 0.0 <= chance <= 1.0
  expect (chance + b.win_probability(a)).is_near(1.0, 1e-15)
  expect if a.strength >= b.strength { chance >= 0.5 } else { chance <= 0.5 }
}

test "a gap too wide for a float still gives a chance" {
  best = rated(F64.max_value(), each(0.0, 1e6))
  worst = rated(-F64.max_value(), each(0.0, 1e6))
  expect best.win_probability(worst) == 1.0 and worst.win_probability(best) == 0.0
}

test "numbers that can't be part of a rating are refused" {
  expect Strength.of(each(F64.nan(), F64.infinity(), -F64.infinity())) is none
  expect Uncertainty.of(each(F64.nan(), -1.0, 1.1e6)) is none
}

import ./field { Pairing }
import ./rating { Rating }

// Each entrant is a yardstick with the given uncertainty, or else a newcomer.
fn field_of(yardsticks: [F64?], pairs: [(Size, Size)]) -> List<Entrant> {
  var field = yardsticks.map(uncertainty => Entrant {
    start: Rating { strength: 1500.0, uncertainty: uncertainty else 350.0 },
    is_yardstick: uncertainty is not none,
    pairings: [],
  })

  for (a, b) in pairs {
    field[a].pairings.push(Pairing { opponent: b, tally: Tally { draws: 1 } })
    field[b].pairings.push(Pairing { opponent: a, tally: Tally { draws: 1 } })
  }

  field
}

// The variance that the survey alone gives the first entrant, if each pair's results leave a
// variance of 100 in the gap between them.
fn first_variance(yardsticks: [F64?], pairs: [(Size, Size)]) -> F64 {
  field = field_of(yardsticks, pairs)
  links = field.map(entrant => {
    entrant.pairings.map(pairing => Link { opponent: pairing.opponent, information: 0.01 })
  })

  (1.0 / information_on(field, clusters_of(field), links)[0]).round_to(6)
}

test "a yardstick doesn't join the clusters that meet it" {
  field = field_of([none, 50.0, none, none, none], [(4, 0), (0, 1), (1, 2), (3, 2)])
  expect clusters_of(field).to_lists() == [[0, 4], [1], [2, 3]]
}

test "with no yardstick, only an entrant's own results count" {
  expect first_variance([none, none], [(0, 1)]) == 100.0
  expect first_variance([none, none, none], [(0, 1), (0, 2), (1, 2)]) == 50.0
}

test "each yardstick adds its own variance, and several average theirs out" {
  expect first_variance([none, 0.0], [(0, 1)]) == 100.0
  expect first_variance([none, 30.0], [(0, 1)]) == 1000.0
  expect first_variance([none, 30.0, 30.0], [(0, 1), (0, 2)]) == 500.0
}

test "someone who met no yardstick gets the variance of their cluster's tie too" {
  expect first_variance([none, none, 30.0], [(0, 1), (1, 2)]) == 100.0 + 1000.0

  // Two who meet the same yardstick share its error.
  expect first_variance([none, none, none, 30.0], [(0, 1), (0, 2), (1, 3), (2, 3)]) == 50.0 + 950.0

  // Another cluster's results against the yardstick are no help.
  expect first_variance([none, none, none, 30.0], [(0, 1), (1, 3), (2, 3)]) == 100.0 + 1000.0
}

import ./field { Pairing }
import ./period { Tally }
import ./rating { Rating }

type Seat = Int where 0 <= it <= 4

// Two entrants, and the first one's results against the second.
type Match = (Seat, Seat, Tally)

fn field_of(starts: [(Rating, Bool)], matches: [Match]) -> List<Entrant> {
  var field = starts.map(((start, is_yardstick)) => Entrant { start, is_yardstick, pairings: [] })
  for (a, b, tally) in matches {
    if a == b { continue }
    field[a].pairings.push(Pairing { opponent: b, tally })
    field[b].pairings.push(Pairing {
      opponent: a,
      tally: Tally { wins: tally.losses, losses: tally.wins, draws: tally.draws },
    })
  }

  field
}

test "with nothing known beforehand, odds of ten to one are a lead of 400" {
  unknown = (Rating { strength: 1500.0, uncertainty: 1e6 }, false)
  tally = each(Tally { wins: 10, losses: 1 }, Tally { wins: 9_000_000, draws: 2_000_000 })
  shifts = likeliest_shifts(field_of([unknown, unknown], [(0, 1, tally)]))
  expect shifts[0].is_near(200.0, 1e-4) and shifts[1] == -shifts[0]
}

// The slope is 0 at the peak, and falls at least as fast as the starting ratings make it. So what's
// left of it limits how many points any strength is off by, however the strengths were found.
fn most_error(field: [Entrant], shifts: [F64]) -> F64 {
  var squares = 0.0, widest = 0.0
  for at, entrant in field {
    if entrant.is_yardstick { continue }
    var excess = 0.0
    for pairing in entrant.pairings {
      Tally { wins, losses, draws } = pairing.tally
      theirs = field[pairing.opponent].start.strength + shifts[pairing.opponent]
      chance = 1.0 / (1.0 + F64(10).pow((theirs - entrant.start.strength - shifts[at]) / 400.0))
      excess += F64(wins) + F64(draws) / 2.0 - F64(wins + losses + draws) * chance
    }

    spread = entrant.start.uncertainty
    squares += (spread * excess * F64(10).ln() / 400.0 - shifts[at] / spread).powi(2)
    widest = max(widest, spread)
  }

  widest * squares.sqrt()
}

type Points = Int where -5000 <= it <= 5000
type Spread = Int where 1 <= it <= 2000

test "the search ends at the peak, and moves no yardstick" (
  starts: [(Points, Spread, Bool); 5],
  games: List<(Seat, Seat, u16, u8, u8)>,
) {
  field = field_of(
    starts.map(((points, spread, is_yardstick)) => {
      (Rating { strength: F64(points), uncertainty: F64(spread) }, is_yardstick)
    }),
    games.map(((a, b, wins, losses, draws)) => (a, b, Tally { wins, losses, draws })),
  )
  shifts = likeliest_shifts(field)
  expect most_error(field, shifts) <= 0.001
  for at, entrant in field { expect not entrant.is_yardstick or shifts[at] == 0.0 }
}

test "the search ends from any ratings, and the order of the results doesn't change a bit" (
  starts: [(Rating, Bool); 5],
  games: List<(Seat, Seat, u32, u32, u32)>,
) {
  matches = games.map(((a, b, wins, losses, draws)) => (a, b, Tally { wins, losses, draws }))
  shifts = likeliest_shifts(field_of(starts, matches))
  expect shifts.all(shift => shift.is_finite())
  expect shifts == likeliest_shifts(field_of(starts, matches.reversed()))
}

test "the search ends in the right place from the widest range" {
  far = (Rating { strength: each(-1e9, -1e6, 0.0, 1e6), uncertainty: 1e6 }, false)
  yardstick = (Rating { strength: 2500.0, uncertainty: 50.0 }, true)
  even = Tally { wins: 1_000_000, losses: 1_000_000 }
  shifts = likeliest_shifts(field_of([far, far, yardstick], [(0, 1, even), (1, 2, even)]))
  expect shifts[..2].all(shift => (far.0.strength + shift).is_near(2500.0, 0.001))
}

// The search once went round in circles here, as the first entrant's shift is so coarse a float.
test "the search ends when a huge shift closes a busy pairing" {
  starts = [
    (769671416.6401901, 1e6),
    (1081457.024272651, 537513.862726928),
    (3295860.5310662817, 237559.64758080003),
    (669849177386193.9, 1.7263969254970364),
    (162705932.08818907, 1e6),
  ].map(((strength, uncertainty)) => (Rating { strength, uncertainty }, false))
  field = field_of(starts, [
    (0, 3, Tally { wins: 597_840, losses: 536_132 }),
    (1, 2, Tally { wins: 7, losses: 39_854 }),
    (2, 3, Tally { wins: 196 }),
    (2, 4, Tally { losses: 98 }),
  ])
  shifts = likeliest_shifts(field)
  lead = field[0].start.strength - field[3].start.strength + shifts[0] - shifts[3]

  // This balances the pull of the start, by hand. Floats of this size are an eighth of a point
  // apart.
  expect lead.is_near(-52.8, 0.5)
}

// Rates a large simulated league, and checks that the ladder finds its hidden strengths.
// It takes the number of players and the number of games in a period, which are optional.
import random
import ratings { Ladder, Period, Settings }
import ./simulated { covers, simulated_outcome }

const periods = 10

data Inaccurate { what: Text }

fn size_argument(at: Int, usual: Size) -> Size {
  arg = Env.args().get(at) else return usual
  Size.of(arg.to_int() else panic("a size has to be a number"))
    else panic("a size can't be negative")
}

fn simulated_period(strengths: [F64], games: Size, edit rng: random.Rng) -> Period<Int> {
  var period = Period<Int>.new()
  for _ in 0..games {
    first = rng.below(strengths.size)
    second = (first + 1 + rng.below(strengths.size - 1)) % strengths.size
    period.add(first, simulated_outcome(strengths[first], strengths[second], edit rng), second)
  }

  period
}

fn main() {
  (players, games) = (size_argument(0, 20_000), size_argument(1, 100_000))

  // The hidden strengths never change.
  var rng = random.new(1), ladder = Ladder<Int>.new(Settings { drift: 0.0 })
  strengths = List.filled_by(players, _ => 1000.0 + 1000.0 * rng.float())

  start = Clock.monotonic()
  for _ in 0..periods { ladder.rate(simulated_period(strengths, games, edit rng)) }
  ranking = ladder.ranking()
  Console.print("{periods * games} games among {players} players took {Clock.monotonic() - start}")

  // If the uncertainties are honest, about 95% of the errors are within two of them.
  var total_error = 0.0, covered = 0
  for player, strength in strengths {
    rating = ladder.rating(player)
    total_error += (rating.strength - strength).abs()
    if covers(rating, strength) { covered += 1 }
  }

  mean_error = total_error / F64(players)
  coverage = F64(covered) / F64(players)
  Console.print(
    "mean error {mean_error.to_fixed(1)}, coverage {coverage.to_fixed(3)}, provisional {ranking.provisional.size}"
  )
  if mean_error > 45.0 { fail Inaccurate { what: "the strengths" } }
  if not 0.92 <= coverage <= 0.98 { fail Inaccurate { what: "the uncertainties" } }
  if ranking.established.size < players * 99 / 100 { fail Inaccurate { what: "the ranking" } }
}

// Tests how a whole ladder fares over 400 periods, when the true strengths never change. These are
// limits that README.md gives, with their figures, so change them together.
import random
import ratings { Ladder, Period, Settings }
import ../test/simulated { covers, simulated_outcome }
import ./helpers { lowest_1200 }

// The true strengths are spread evenly from 1000 up to 2000.
type League { truths: List<F64>, ladder: Ladder<Int>, rng: random.Rng }

fn League.new(size: Size, settings: Settings = Settings {}) -> League {
  League {
    truths: List.filled_by(size, player => 1000.0 + 1000.0 * F64(player) / F64(size)),
    ladder: Ladder<Int>.new(settings),
    rng: random.new(1),
  }
}

fn League.players(self) -> List<Int> { List.filled_by(@truths.size, player => player) }

fn League.strength(self, player: Int) -> F64 { @ladder.rating(player).strength }

// Neighbors in this order meet. Matchmaking sorts by strength, with an error of ± 30.
fn League.lineup(edit self, is_by_rating: Bool) -> List<Int> {
  var order = @players()
  if is_by_rating {
    keys = order.map(player => @strength(player) + 30.0 * @rng.normal())
    order.sort_by(player => keys[player])
  } else {
    @rng.shuffle(edit order)
  }

  order
}

// Everyone plays eight games in each period, and those that aren't paired by rating are at random.
fn League.play(edit self, periods: Int, games_by_rating: Int = 0) {
  for _ in 0..periods {
    var period = Period<Int>.new()
    for game in 0..8 {
      order = @lineup(game < games_by_rating)
      for at in 0..order.size by 2 {
        (first, second) = (order[at], order[at + 1])
        period.add(first, simulated_outcome(@truths[first], @truths[second], edit @rng), second)
      }
    }

    @ladder.rate(period)
  }
}

// What a true gap of 300 reads as, on average.
fn League.gap(self) -> F64 {
  apart = @truths.size * 3 / 10
  gaps = @players()[apart..].map(player => @strength(player) - @strength(player - apart))
  gaps.sum() / F64(gaps.size)
}

fn League.covered(self) -> Int {
  @players().count(it => covers(@ladder.rating(it), @truths[it]))
}

fn League.mean(self) -> F64 {
  @players().sum(player => @strength(player)) / F64(@truths.size)
}

test "pairing players by rating keeps stretching the ladder" {
  set_time_limit(120s)
  var league = League.new(200)
  league.play(100, games_by_rating: 8)
  expect league.gap().is_near(350.0, 10.0)
  league.play(300, games_by_rating: 8)
  expect league.gap().is_near(460.0, 10.0) and 90 <= league.covered() <= 110
}

test "pairing half of the games at random stops most of the stretching" {
  set_time_limit(120s)
  var league = League.new(200)
  league.play(400, games_by_rating: 4)
  expect league.gap().is_near(330.0, 10.0) and league.covered() >= 180
}

test "a lowest strength that holds players up makes the whole ladder creep upward" {
  set_time_limit(120s)
  var league = League.new(100, lowest_1200)
  for (periods, mean) in [(10, 1540.0), (40, 1575.0), (350, 1690.0)] {
    league.play(periods)
    expect league.mean().is_near(mean, 10.0)
  }

  // The strongest player is never held up, and is carried upward too.
  expect league.strength(99) > league.truths[99] + 100.0
}

test "with no lowest strength, or one that's well below everyone, the ladder doesn't creep" {
  set_time_limit(120s)
  var league = League.new(100, each(Settings {}, Settings { lowest_strength: 800.0 }))
  league.play(400)
  expect league.mean().is_near(1500.0, 10.0)
}

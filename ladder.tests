// Compares the ladder with a plain model, under settings other than the defaults. The model works
// from a list of results, and shares only `judged` with the code, which judge.tests checks.
import ./evidence { Meeting }
import ./judge { judged }
import ./period { Outcome, Tally }
import ./rating { Strength }

type Player = ann | bo | cy | di
type Game = (Player, Outcome, Player)

// These keep the numbers in the range where every result moves a rating. The extremes are in
// tests/ladder.tests.
type Points = Int where -1000 <= it <= 3000
type Spread = Int where 0 <= it <= 600

type Step = rate(List<Game>) | skip(u8) | set(Player, Points, Spread) | remove(Player) | reload

type Model { settings: Settings, ratings: Map<Player, Rating> = Map() }

fn Model.rating(self, player: Player) -> Rating { @ratings.get(player) else @settings.newcomer }

fn Model.age(edit self, player: Player, periods: Int) {
  rating = @ratings.get(player) else return
  limit = @settings.newcomer.uncertainty
  if rating.uncertainty == 0.0 or rating.uncertainty >= limit { return }
  grown = rating.uncertainty.hypot(@settings.drift * F64(periods).sqrt())
  @ratings[player] = Rating { ..rating, uncertainty: min(grown, limit) }
}

fn Model.meetings(self, player: Player, games: [Game]) -> List<Meeting> {
  var meetings = List<Meeting>()
  for other in Player.all {
    tally = Tally {
      wins: games.count(
        game => game == (player, :beat, other) or game == (other, :lost_to, player)
      ),
      losses: games.count(
        game => game == (player, :lost_to, other) or game == (other, :beat, player)
      ),
      draws: games.count(
        game => game == (player, :drew_with, other) or game == (other, :drew_with, player)
      ),
    }

    if tally != Tally {} { meetings.push(Meeting { opponent: @rating(other), tally }) }
  }

  meetings
}

// The rule for busy periods, as NOTES.md states it. `self` has had the period's drift.
fn Model.share(self, player: Player, start: Rating, games: [Game]) -> F64 {
  own = @rating(player).uncertainty
  opponents =
    games.filter_map(((a, _, b)) => if a == player { b } else if b == player { a } else { none })
  if opponents.size <= 5 or own == 0.0 { return 1.0 }
  if start == @settings.newcomer or own > @settings.newcomer.uncertainty { return 1.0 }

  // The arithmetic is in the ladder's order, so that the ratings can be compared exactly.
  var terms = List<F64>()
  for other in Player.all {
    ratio = @rating(other).uncertainty.clamp(0.0, own) / own
    terms.push(F64(opponents.count(it => it == other)) * ratio * ratio)
  }

  1.0 / (1.0 + terms.sorted_by(it => it).sum() / F64(opponents.size))
}

// The rule for the lowest strength, as README.md states it. `self` has had the period's drift.
fn Model.least_strength(self, player: Player, meetings: [Meeting]) -> Strength? {
  lowest = try @settings.lowest_strength
  own = @rating(player)
  if own.strength >= lowest { return lowest }
  if own.uncertainty == 0.0 or meetings.all(it => it.tally.losses == it.tally.games()) {
    return own.strength
  }

  lowest
}

fn Model.rate(edit self, games: [Game]) {
  start = copy self
  for player in Player.all { @age(player, 1) }
  aged = copy self
  for player in Player.all {
    meetings = start.meetings(player, games)
    if meetings.is_empty() { continue }
    share = aged.share(player, start.rating(player), games)
    var rating = judged(aged.rating(player), meetings, @settings.min_uncertainty, share)
    if aged.least_strength(player, meetings) is some(least) {
      rating.strength = max(rating.strength, least)
    }

    @ratings[player] = rating
  }
}

fn take_step(edit ladder: Ladder<Player>, edit model: Model, step: Step) {
  match step {
    :rate(offered) => {
      games = offered.filter(((first, _, second)) => first != second)
      var period = Period<Player>.new()
      for (first, outcome, second) in games { period.add(first, outcome, second) }
      ladder.rate(period)
      model.rate(games)
    }
    :skip(periods) => {
      ladder.skip(periods)
      for player in Player.all { model.age(player, periods) }
    }
    :set(player, points, spread) => {
      rating = Rating { strength: F64(points), uncertainty: F64(spread) }
      ladder.set_rating(player, rating)
      model.ratings[player] = rating
    }
    :remove(player) => {
      ladder.remove(player)
      _ = model.ratings.swap_remove(player)
    }
    :reload => ladder = json.decode<Ladder<Player>>(json.encode(ladder))
  }
}

test "the ladder agrees with a plain model" (
  start: Points,
  limits: (Spread, Spread, Spread),
  drift: Spread,
  depth: Spread,
  steps: List<Step>,
) {
  settings = Settings {
    newcomer: Rating { strength: F64(start), uncertainty: F64(limits.0 + limits.1 + limits.2 + 1) },
    provisional_above: F64(limits.0 + limits.1),
    min_uncertainty: F64(limits.0),
    drift: F64(drift),
    lowest_strength: if each(false, true) { F64(start - depth) } else { none },
  }

  var ladder = Ladder<Player>.new(settings), model = Model { settings }
  for step in steps {
    take_step(edit ladder, edit model, step)
    for player in Player.all {
      expect ladder.has(player) == model.ratings.has(player)
      expect ladder.rating(player) == model.rating(player)
    }
  }
}

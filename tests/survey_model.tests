// Tests surveys on generated results. The model works from a plain list of results, by the words of
// README.md and NOTES.md, and shares nothing with the code.
import json
import random
import ratings { Disconnected, Ladder, Outcome, Period, Rating, Settings }
import ./helpers { names, period_of }

type Player = ann | bo | cy | di | ed | flo
type Game = (Player, Outcome, Player)
type Points = Int where -1000 <= it <= 3000
type Spread = Int where 0 <= it <= 600

// Repeats each game, since generated lists are short.
fn games_of(offered: [(Game, u8)]) -> List<Game> {
  offered
    .filter(((game, _)) => game.0 != game.2)
    .flat_map(((game, n)) => List.filled(Int(n) + 1, game))
}

// A player's opponent and score in each of their games.
fn record_of(player: Player, games: [Game]) -> List<(Player, F64)> {
  games.filter_map(((a, outcome, b)) => {
    score = if outcome == :beat { 1.0 } else if outcome == :drew_with { 0.5 } else { 0.0 }
    if a == player { (b, score) } else if b == player { (a, 1.0 - score) } else { none }
  })
}

fn in_order_of_appearance(games: [Game]) -> List<Player> {
  var players = List<Player>()
  for (a, _, b) in games {
    players.push_unique(a)
    players.push_unique(b)
  }

  players
}

fn joined_to(player: Player, games: [Game]) -> Set<Player> {
  var joined = Set.of([player])
  for _ in Player.all {
    for (a, _, b) in games {
      if joined.has(a) or joined.has(b) { joined.extend([a, b]) }
    }
  }

  joined
}

// The groups that the survey has to be refused with, or none if it hangs together.
fn plain_refusal(ladder: Ladder<Player>, games: [Game]) -> List<List<Player>> {
  players = in_order_of_appearance(games)
  var groups = List<List<Player>>()
  for player in players {
    joined = joined_to(player, games)
    groups.push_unique(players.filter(it => joined.has(it)))
  }

  if ladder.ranking().established.is_empty() {
    is_tied = ladder.contestants().is_empty() or players.any(it => ladder.has(it))
    return if groups.size > 1 or not is_tied { groups } else { [] }
  }

  groups.filter(group => group.all(it => ladder.is_provisional(it)))
}

const q = F64(10).ln() / 400.0

type Model { before: Ladder<Player>, after: Ladder<Player>, games: List<Game> }

fn Model.is_placed(self, player: Player) -> Bool { @before.is_provisional(player) }

fn Model.chance(self, a: Player, b: Player) -> F64 {
  1.0 / (1.0 + F64(10).pow((@after.rating(b).strength - @after.rating(a).strength) / 400.0))
}

// The slope of the log of the likelihood, for each uncertainty that the player's strength rises.
fn Model.slope(self, player: Player) -> F64 {
  start = @before.rating(player)
  excess = record_of(player, @games).sum(((opponent, score)) => score - @chance(player, opponent))
  start.uncertainty * q * excess
    - (@after.rating(player).strength - start.strength) / start.uncertainty
}

fn Model.information(self, players: [Player], opponent: Player) -> F64 {
  record_of(opponent, @games)
    .filter(((player, _)) => players.has(player))
    .sum(((player, _)) => q * q * @chance(player, opponent) * @chance(opponent, player))
}

fn Model.against_yardsticks(self, players: [Player]) -> F64 {
  Player.all.filter(it => not @is_placed(it)).sum(yardstick => {
    1.0 / (@before.rating(yardstick).uncertainty.powi(2) + 1.0 / @information(players, yardstick))
  })
}

// How far the cluster would have to move to score just what it did against the yardsticks.
fn Model.level_error(self, cluster: [Player]) -> F64 {
  results = cluster.flat_map(player => {
    record_of(player, @games)
      .filter(((opponent, _)) => not @is_placed(opponent))
      .map(
        ((opponent, score)) => (
          @after.rating(player).strength - @after.rating(opponent).strength,
          score,
        )
      )
  })

  if results.is_empty() { return 0.0 }
  scored = results.sum(((_, score)) => score)
  if scored == 0.0 or scored == F64(results.size) { return F64.infinity() }

  var low = -1e5, high = 1e5
  for _ in 0..45 {
    middle = (low + high) / 2.0
    expected = results.sum(((lead, _)) => 1.0 / (1.0 + (-q * (lead + middle)).exp()))
    if expected < scored { low = middle } else { high = middle }
  }

  low.abs()
}

fn Model.uncertainty(self, player: Player) -> F64 {
  among_placed = @games.filter(((a, _, b)) => @is_placed(a) and @is_placed(b))
  cluster = joined_to(player, among_placed).keys()
  p = cluster.sum(opponent => @information([player], opponent))
  y = @against_yardsticks([player])
  t = if among_placed == @games { 0.0 } else { 1.0 / @against_yardsticks(cluster) }
  u = @before.rating(player).uncertainty
  met_only_yardsticks = record_of(player, @games).all(((opponent, _)) => not @is_placed(opponent))
  d = if met_only_yardsticks { 0.0 } else { @level_error(cluster) }
  variance = 1.0 / (1.0 / (u * u) + (p + y) / (1.0 + p * t)) + d * d
  variance.sqrt().clamp(@before.settings.min_uncertainty, u)
}

test "a survey agrees with a plain model" (
  start: Points,
  limits: (Spread, Spread, Spread),
  seeds: List<(Player, Points, Spread)>,
  offered: List<(Game, u8)>,
) {
  var before = Ladder<Player>.new(
    each(
      Settings {},
      Settings {
        newcomer: Rating {
          strength: F64(start),
          uncertainty: F64(limits.0 + limits.1 + limits.2 + 1),
        },
        provisional_above: F64(limits.0 + limits.1),
        min_uncertainty: F64(limits.0),
      },
    )
  )

  for (player, points, spread) in seeds {
    before.set_rating(player, Rating { strength: F64(points), uncertainty: F64(spread) })
  }

  games = games_of(offered)
  var after = copy before
  results = period_of(games)
  left_out = after.survey(results) catch refusal {
    expect refusal.groups == plain_refusal(before, games) and not refusal.groups.is_empty()
    return
  }

  model = Model { before, after, games }
  expect plain_refusal(before, games).is_empty()
  expect left_out == games.count(((a, _, b)) => not model.is_placed(a) and not model.is_placed(b))

  placed = in_order_of_appearance(games).filter(it => model.is_placed(it))
  expect after.contestants() == before.contestants() + placed.filter(it => not before.has(it))

  // The slope is 0 at the peak, and falls by at least 1 for each uncertainty in any direction.
  most_error = placed.sum(it => model.slope(it).powi(2)).sqrt()
  for player in placed {
    expect most_error * before.rating(player).uncertainty <= 0.01
    expect after.rating(player).uncertainty.is_near(model.uncertainty(player), 1e-6)
  }
}

test "each survey keeps the rules, from any ratings and in any order" (
  settings: Settings,
  seeds: List<(Player, Rating)>,
  offered: List<(Game, u8)>,
  seed: u32,
) {
  var before = Ladder<Player>.new(each(Settings {}, settings)), games = games_of(offered)
  for (player, rating) in seeds { before.set_rating(player, rating) }

  var after = copy before, reordered = copy before
  results = period_of(games)
  _ = after.survey(results) catch _ {
    expect json.encode(after) == json.encode(before)
    return
  }

  var rng = random.new(seed)
  rng.shuffle(edit games)
  _ = reordered.survey(period_of(games))
  for player in Player.all {
    (start, end, tally) = (before.rating(player), after.rating(player), results.tally(player))
    expect reordered.rating(player) == end
    if not before.is_provisional(player) or not results.contestants().has(player) {
      expect end == start
    }

    if tally.losses + tally.draws == 0 { expect end.strength >= start.strength }
    if tally.wins + tally.draws == 0 { expect end.strength <= start.strength }
    expect min(start.uncertainty, before.settings.min_uncertainty)
      <= end.uncertainty
      <= start.uncertainty
    expect (end.uncertainty == 0.0) == (start.uncertainty == 0.0)
  }
}

test "nobody joins a ladder by a survey unless a chain of results ties them to someone on it" (
  member: (Player, Spread),
  others: List<(Player, Spread)>,
  idle_periods: u8,
  offered: List<(Game, u8)>,
) {
  var ladder = Ladder<Player>.new()
  for (player, spread) in others + [member] {
    ladder.set_rating(player, Rating { strength: 1500.0, uncertainty: F64(spread) })
  }

  ladder.skip(idle_periods)
  (members, games) = (ladder.contestants(), games_of(offered))
  results = period_of(games)
  _ = ladder.survey(results) catch _ {}
  for player in ladder.contestants() { expect members.any(it => joined_to(player, games).has(it)) }
}

// Those whom a refusal's message tells its first group to meet, going only by its words.
fn advised_opponents(refusal: Disconnected<Player>, ladder: Ladder<Player>) -> List<Player> {
  message = "{refusal}"
  established = names(ladder.ranking().established)
  if message.contains("anyone established") and not established.is_empty() { return established }
  if message.contains("each other") { return refusal.groups[1] }
  if message.contains("anyone on the ladder") { return ladder.contestants() }
  []
}

test "a refusal asks for something that can be done, and doing as it says gets the survey in" (
  members: List<(Player, Spread)>,
  idle_periods: u8,
  offered: List<(Game, u8)>,
) {
  var ladder = Ladder<Player>.new(), results = period_of(games_of(offered))
  for (player, spread) in members {
    ladder.set_rating(player, Rating { strength: 1500.0, uncertainty: F64(spread) })
  }

  ladder.skip(idle_periods)

  var refusals = 0
  loop {
    _ = ladder.survey(results) catch refusal {
      // There are at most three groups, and each needs one more result.
      refusals += 1
      expect refusals <= 3

      opponents = advised_opponents(refusal, ladder)
      expect not opponents.is_empty()
      results.add(refusal.groups[0][0], :drew_with, opponents[0])
      continue
    }

    return
  }
}

type Rounds = Int where 1 <= it <= 3
type Entries = Int where 2 <= it <= 12

test "newcomers with the same points in any round robin tie exactly" (
  entries: Entries,
  rounds: Rounds,
  seed: u32,
) {
  var ladder = Ladder<Int>.new(), results = Period<Int>.new(), rng = random.new(seed)
  if each(false, true) {
    ladder.set_rating(0, Rating { strength: 1620.0, uncertainty: 70.0 })
  }

  newcomers = List.filled_by(entries, id => id).filter(id => not ladder.has(id))
  for a in 0..entries {
    for b in 0..a {
      for _ in 0..rounds { results.add(a, Outcome.all[rng.below(3)], b) }
    }
  }

  expect ladder.survey(results) == 0
  for _, level in newcomers.group_by(id => 2 * results.tally(id).wins + results.tally(id).draws) {
    expect level.all(id => ladder.rating(id) == ladder.rating(level[0]))
  }
}

// How far one win in a survey moves a newcomer.
fn gain_from_beating(strength: Int, uncertainty: Int) -> F64 {
  var ladder = Ladder<Player>.new()
  ladder.set_rating(:bo, Rating { strength: F64(strength), uncertainty: F64(uncertainty) })
  _ = ladder.survey(period_of([(:ann, :beat, :bo)]))
  ladder.rating(:ann).strength - 1500.0
}

test "in a survey, an upset against a well-known opponent moves a rating most" (
  points: Points,
  spread: Spread,
) {
  expect gain_from_beating(points + 10, spread) >= gain_from_beating(points, spread) - 1e-5
  expect gain_from_beating(points, spread) >= gain_from_beating(points, spread + 10) - 1e-5
}

// Places 20,000 photos from a million votes, for pairings of several shapes. It checks the time,
// that the strengths are the likeliest ones, and that a strong batch's uncertainties are honest.
import random
import ratings { Ladder, Period, Rating }
import ./simulated { covers, simulated_outcome, true_chance }

const photos = 20_000
const votes = 1_000_000

// Those in which news travels slowly from one end to the other are the hardest.
type Shape = at_random | unanimous | chain | unanimous_chain | star | close_rivals

data Unmet { what: Text }

fn pair_for(shape: Shape, vote: Int, edit rng: random.Rng) -> (Int, Int) {
  photo = vote % (photos - 1)
  other = (photo + 1 + rng.below(photos - 1)) % photos
  match shape {
    :at_random | :unanimous => (photo, other)
    :chain | :unanimous_chain => (photo, photo + 1)
    :star => (photo + 1, 0)
    // A thin chain, in which a few neighbors get most of the votes.
    :close_rivals => if vote < photos { (photo, photo + 1) } else { (vote % 99, vote % 99 + 1) }
  }
}

// Each vote is a winner and a loser.
fn simulated_votes(shape: Shape) -> List<(Int, Int)> {
  var rng = random.new(1)
  truths = List.filled_by(photos, _ => 1500.0 + 200.0 * rng.normal())
  List.filled_by(votes, vote => {
    (a, b) = pair_for(shape, vote, edit rng)
    is_unanimous = shape == :unanimous or shape == :unanimous_chain
    if is_unanimous { return (min(a, b), max(a, b)) }
    if simulated_outcome(truths[a], truths[b], edit rng) == :beat { (a, b) } else { (b, a) }
  })
}

// No strength is further from the likeliest one than the pulls that are left unbalanced allow.
fn most_error(ladder: Ladder<Text>, results: [(Int, Int)]) -> F64 {
  strengths = List.filled_by(photos, photo => ladder.rating("photo {photo}").strength)
  var pulls = strengths.map(strength => 1500.0 - strength)
  for (winner, loser) in results {
    pull = 350.0 * 350.0 * F64(10).ln() / 400.0 * true_chance(strengths[loser], strengths[winner])
    pulls[winner] += pull
    pulls[loser] -= pull
  }

  pulls.sum(pull => pull * pull).sqrt()
}

// The photos are 300 above a newcomer's level, and one vote in 50 is against a yardstick there.
fn place_strong_batch() {
  var rng = random.new(1), ladder = Ladder<Int>.new(), survey = Period<Int>.new()
  truths = List.filled_by(photos, _ => 1800.0 + 200.0 * rng.normal()) + [1800.0]
  ladder.set_rating(photos, Rating { strength: 1800.0, uncertainty: 0.0 })
  for vote in 0..votes {
    (a, other) = pair_for(:at_random, vote, edit rng)
    b = if vote % 50 == 0 { photos } else { other }
    survey.add(a, simulated_outcome(truths[a], truths[b], edit rng), b)
  }

  start = Clock.monotonic()
  _ = ladder.survey(survey) catch _ { fail Unmet { what: "the survey" } }
  took = Clock.monotonic() - start

  covered = List
    .filled_by(photos, photo => (ladder.rating(photo), truths[photo]))
    .count(((rating, truth)) => covers(rating, truth))
  Console.print("a strong batch took {took}, and {covered} are within two uncertainties")
  if took >= 30s { fail Unmet { what: "the time" } }
  if covered < photos * 9 / 10 { fail Unmet { what: "the uncertainties" } }
}

fn main() {
  place_strong_batch()
  for shape in Shape.all {
    results = simulated_votes(shape)
    start = Clock.monotonic()
    var ladder = Ladder<Text>.new(), survey = Period<Text>.new()
    for (winner, loser) in results { survey.add("photo {winner}", :beat, "photo {loser}") }
    _ = ladder.survey(survey)
    took = Clock.monotonic() - start

    error = most_error(ladder, results)
    Console.print("{shape.name} took {took}, and is within {error.to_fixed(6)}")
    if took >= 30s { fail Unmet { what: "the time" } }
    if not error <= 0.01 { fail Unmet { what: "the strengths" } }
  }
}

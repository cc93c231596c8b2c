// Everyone in a survey, by number, and what their results say about any strengths that are tried.
//
// Floats round differently when they're added in another order. So every sum in a survey is an
// exact one, which keeps the order of the results from changing a rating or breaking a true tie.
import math { exact_sum }
import ./period { Tally }
import ./rating { Rating, log_odds_per_point, probability }

// All of an entrant's results against one opponent, who is named by their place in the field.
pub data Pairing { opponent: Size, tally: Tally }

pub data Entrant { start: Rating, is_yardstick: Bool, pairings: List<Pairing> }

// How freely the strength moves. A yardstick's doesn't, however uncertain it is.
pub fn Entrant.leeway(self) -> F64 {
  if @is_yardstick { 0.0 } else { @start.uncertainty }
}

// How firmly a pairing's results hold the gap between the two sides, as one over a variance.
pub data Link { opponent: Size, information: F64 }

// Each entrant's links, once each strength has moved by its shift.
pub fn links_at(field: [Entrant], shifts: [F64]) -> List<List<Link>> {
  List.filled_by(field.size, at => field[at].pairings.map(pairing => {
    upset = probability(-log_odds(field, shifts, at, pairing.opponent).abs())
    per_game = log_odds_per_point * log_odds_per_point * upset * (1.0 - upset)
    Link { opponent: pairing.opponent, information: F64(pairing.tally.games()) * per_game }
  }))
}

// How much more an entrant scored than the shifted strengths would expect.
pub fn excess_score(field: [Entrant], shifts: [F64], at: Size) -> F64 {
  var terms = List<F64>()
  for pairing in field[at].pairings {
    games = F64(pairing.tally.games())
    score = F64(pairing.tally.wins) + F64(pairing.tally.draws) / 2.0

    // This works from the underdog's chance, since the favorite's may round to 1. The score is a
    // term of its own, so that only its total matters, and not whom it was scored against.
    lead = log_odds(field, shifts, at, pairing.opponent)
    upsets = games * probability(-lead.abs())
    terms.extend(if lead > 0.0 { [score - games, upsets] } else { [score, -upsets] })
  }

  exact_sum(terms)
}

fn log_odds(field: [Entrant], shifts: [F64], at: Size, opponent: Size) -> F64 {
  start_lead = field[at].start.strength - field[opponent].start.strength
  log_odds_per_point * (start_lead + (shifts[at] - shifts[opponent]))
}

// Everyone in a survey, by number, and what their results say about any strengths that are tried.
//
// Floats round differently when they're added in another order. So every sum in a survey is an
// exact one, which keeps the order of the results from changing a rating or breaking a true tie.
import math { exact_sum }
import ./period { Tally }
import ./rating { Rating, log_odds_per_point, probability }

// All of an entrant's results against one opponent, who is named by their place in the field.
pub data Pairing { opponent: Size, tally: Tally }

pub data Entrant { start: Rating, is_yardstick: Bool, pairings: List<Pairing> }

// How freely the strength moves. A yardstick's doesn't, however uncertain it is.
pub fn Entrant.leeway(self) -> F64 {
  if @is_yardstick { 0.0 } else { @start.uncertainty }
}

// Nobody else's results bear on such an entrant, and no crowd holds them back.
pub fn Entrant.met_only_yardsticks(self, field: [Entrant]) -> Bool {
  @pairings.all(pairing => field[pairing.opponent].is_yardstick)
}

// For each entrant, how many points ahead they are in each of their pairings.
pub type Leads = List<List<F64>>

pub fn starting_leads(field: [Entrant]) -> Leads {
  field.map(entrant => {
    entrant.pairings.map(pairing => entrant.start.strength - field[pairing.opponent].start.strength)
  })
}

// The leads once each strength has moved by its shift.
pub fn shifted(field: [Entrant], leads: Leads, shifts: [F64]) -> Leads {
  List.filled_by(field.size, at => List.filled_by(leads[at].size, nth => {
    leads[at][nth] + (shifts[at] - shifts[field[at].pairings[nth].opponent])
  }))
}

// How firmly a pairing's results hold the gap between the two sides, as one over a variance.
pub data Link { opponent: Size, information: F64 }

pub fn links_at(field: [Entrant], leads: Leads) -> List<List<Link>> {
  List.filled_by(field.size, at => List.filled_by(leads[at].size, nth => {
    Pairing { opponent, tally } = field[at].pairings[nth]
    upset = upset_chance(leads[at][nth])
    per_game = log_odds_per_point * log_odds_per_point * upset * (1.0 - upset)
    Link { opponent, information: F64(tally.games()) * per_game }
  }))
}

// How much more the entrant scored than would be expected with these leads.
pub fn Entrant.excess_score(self, leads: [F64]) -> F64 {
  var terms = List<F64>()
  for nth, pairing in @pairings {
    games = F64(pairing.tally.games())
    score = pairing.tally.points_scored()
    upsets = games * upset_chance(leads[nth])

    // The score is a term of its own, so that only its total matters, and not whom it was against.
    terms.extend(if leads[nth] > 0.0 { [score - games, upsets] } else { [score, -upsets] })
  }

  exact_sum(terms)
}

// The underdog's chance, which stays precise where the favorite's would round to 1.
fn upset_chance(lead: F64) -> F64 { probability(-log_odds_per_point * lead.abs()) }

// Works out what a survey's results say of those in it, and the ratings that follow.
import graph { Components }
import ./clusters { clusters_of, information_on, level_errors }
import ./field { Entrant, Pairing, links_at, shifted, starting_leads }
import ./likeliest { likeliest_shifts }
import ./period { Period, Tally }
import ./rating { Rating, Uncertainty }
import ./settings { Settings }

// A survey that doesn't hang together would rank contestants whom nothing compares. These are the
// groups that hold no yardstick. They and their members are in the order that they first appeared.
pub data Disconnected<Id: Owned> { groups: List<List<Id>> }

pub Disconnected<Id: Owned> is Shown {
  fn text(self) -> Text {
    if @groups.size == 1 {
      return "a group in the survey has no result against anyone established, "
        + "or against anyone on the ladder if nobody is established"
    }

    "{@groups.size} groups in the survey have no result against each other or anyone established"
  }
}

// How far a contestant's strength moves, what the survey tells of it, as one over a variance, and
// how far their cluster is left from the level that its results against yardsticks show.
pub data Estimate { shift: F64, information: F64, level_error: F64 }

// Gives an estimate for everyone in the survey. `ratings` are those of the whole ladder.
pub fn estimates_from<Id: Key + Copy + Owned>(
  results: Period<Id>,
  ratings: Map<Id, Rating>,
  settings: Settings,
) -> Map<Id, Estimate> fails Disconnected<Id> {
  ids = results.contestants()
  field = field_of(results, ratings, settings)
  clusters = clusters_of(field)
  adrift = groups_without_yardstick(field, clusters)

  // If nobody is established, one group can set the level, unless it has no tie to the ladder.
  is_anyone_established = ratings.any((_, rating) => not settings.is_provisional(rating))
  are_all_strangers = not ratings.is_empty() and not ids.any(id => ratings.has(id))
  if adrift.size > if is_anyone_established or are_all_strangers { 0 } else { 1 } {
    fail Disconnected<Id> { groups: adrift.map(group => group.map(at => ids[at])) }
  }

  shifts = likeliest_shifts(field)
  leads = shifted(field, starting_leads(field), shifts)
  information = information_on(field, clusters, links_at(field, leads))
  errors = level_errors(field, clusters, leads)

  var estimates = Map<Id, Estimate>()
  for at, id in ids {
    estimates[id] = Estimate {
      shift: shifts[at],
      information: information[at],
      level_error: errors[clusters.labels[at]],
    }
  }

  estimates
}

// Numbers the contestants in the order that they first appeared.
fn field_of<Id: Key + Copy + Owned>(
  results: Period<Id>,
  ratings: Map<Id, Rating>,
  settings: Settings,
) -> List<Entrant> {
  var places = Map<Id, Size>()
  for at, id in results.contestants() { places[id] = at }

  results.tallies.map((id, opponents) => {
    start = ratings.get(id) else settings.newcomer
    Entrant {
      start,
      is_yardstick: not settings.is_provisional(start),
      pairings: opponents.map((opponent, tally) => Pairing { opponent: places[opponent], tally }),
    }
  })
}

// A cluster that met no yardstick is a whole group, since nothing else could join it to another.
fn groups_without_yardstick(field: [Entrant], clusters: Components) -> List<List<Int>> {
  clusters.to_lists().filter(members => members.all(at => {
    not field[at].is_yardstick and not field[at].pairings.any(it => field[it.opponent].is_yardstick)
  }))
}

// The survey never takes the uncertainty below `floor`, and leaves alone one that's below it.
pub fn placed<Id: Key + Copy + Owned>(
  before: Rating,
  opponents: Map<Id, Tally>,
  estimate: Estimate,
  floor: Uncertainty,
) -> Rating {
  claim is_fair_placing(result, before, opponents, floor)

  // The search ends a hair from the peak, which could give a shift of almost 0 the wrong sign.
  var shift = estimate.shift
  if opponents.all((_, tally) => tally.won_every_game()) { shift = max(shift, 0.0) }
  if opponents.all((_, tally) => tally.lost_every_game()) { shift = min(shift, 0.0) }

  variance = before.uncertainty * before.uncertainty
  narrowed = before.uncertainty / (1.0 + variance * estimate.information).sqrt()
  Rating {
    strength: before.strength + shift,
    uncertainty: min(before.uncertainty, max(narrowed.hypot(estimate.level_error), floor)),
  }
}

// Only winning costs no strength, only losing adds none, and the uncertainty neither rises nor
// passes the floor.
pub spec fn is_fair_placing<Id: Key + Copy + Owned>(
  after: Rating,
  before: Rating,
  opponents: Map<Id, Tally>,
  floor: Uncertainty,
) -> Bool {
  spec only_won = opponents.all((_, tally) => tally.has_only_wins())
  spec only_lost = opponents.all((_, tally) => tally.has_only_losses())
  (not only_won or after.strength >= before.strength)
    and (not only_lost or after.strength <= before.strength)
    and after.uncertainty <= before.uncertainty
    and after.uncertainty >= min(before.uncertainty, floor)
}

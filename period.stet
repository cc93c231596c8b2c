// Collects the results of one rating period.
//
// A period knows nothing of ratings. It only counts how each pair of contestants did against each
// other, so its size depends on the number of pairs that met, and not on the number of results.

// Named so that a result reads as a sentence: `period.add("Ann", :beat, "Bo")`.
pub type Outcome = beat | lost_to | drew_with

pub data Tally { wins: Size = 0, losses: Size = 0, draws: Size = 0 }

// Each result is counted twice, once under each contestant and then under that one's opponent.
pub type Period<Id: Key + Copy + Owned> { internal readonly tallies: Map<Id, Map<Id, Tally>> }

// A result against oneself says nothing about strength, and usually means that ids were mixed up.
pub data SameContestant {}

SameContestant is Shown {
  fn text(self) -> Text { "a result needs two different contestants" }
}

pub fn Period.new() -> Period<Id> { Period { tallies: Map() } }

// Records one result. If it's refused, the period stays as it was.
pub fn Period.add(edit self, contestant: Id, outcome: Outcome, opponent: Id) fails SameContestant {
  if contestant == opponent { fail SameContestant {} }
  @tallies.get_or_insert(contestant, Map()).get_or_insert(opponent, Tally {}).count(outcome)
  @tallies
    .get_or_insert(opponent, Map())
    .get_or_insert(contestant, Tally {})
    .count(reversed(outcome))
}

// Everyone who has a result in this period, in the order that they first appeared.
pub fn Period.contestants(self) -> List<Id> { @tallies.keys() }

// How a contestant did against all of their opponents together.
pub fn Period.tally(self, contestant: Id) -> Tally {
  opponents = @tallies.get(contestant) else return Tally {}
  tallies = opponents.values()
  Tally {
    wins: tallies.sum(tally => tally.wins),
    losses: tallies.sum(tally => tally.losses),
    draws: tallies.sum(tally => tally.draws),
  }
}

// How a contestant did against one opponent.
pub fn Period.head_to_head(self, contestant: Id, opponent: Id) -> Tally {
  opponents = @tallies.get(contestant) else return Tally {}
  opponents.get(opponent) else Tally {}
}

fn Tally.count(edit self, outcome: Outcome) {
  match outcome {
    :beat => @wins += 1
    :lost_to => @losses += 1
    :drew_with => @draws += 1
  }
}

// The same outcome, as the opponent sees it.
table reversed(outcome: Outcome) -> Outcome {
  :beat      => :lost_to
  :lost_to   => :beat
  :drew_with => :drew_with
}

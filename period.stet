// Collects the results of one rating period.
//
// A period knows nothing of ratings. It only counts how each pair of contestants did against each
// other, so its size depends on the number of pairs that met, and not on the number of results.

// Named so that a result reads as a sentence: `period.add("Ann", :beat, "Bo")`.
pub type Outcome = beat | lost_to | drew_with

pub data Tally { wins: Size = 0, losses: Size = 0, draws: Size = 0 }

internal fn Tally.games(self) -> Int { @wins + @losses + @draws }

// A game is worth a point, which a draw splits.
internal fn Tally.points_scored(self) -> F64 { F64(@wins) + F64(@draws) / 2.0 }
internal fn Tally.points_dropped(self) -> F64 { F64(@losses) + F64(@draws) / 2.0 }

internal fn Tally.won_every_game(self) -> Bool {
  claim result == @has_only_wins()

  @wins == @games()
}

internal fn Tally.lost_every_game(self) -> Bool {
  claim result == @has_only_losses()

  @losses == @games()
}

// Each result is counted twice, once under each contestant and then under that one's opponent.
type Tallies<Id: Key + Copy + Owned> = Map<Id, Map<Id, Tally>>

pub type Period<Id: Key + Copy + Owned> { internal readonly tallies: Tallies<Id> }
  claim total_wins(@tallies) == total_losses(@tallies)

// A result against oneself says nothing about strength, and usually means that ids were mixed up.
pub data SameContestant {}

SameContestant is Shown {
  fn text(self) -> Text { "a result needs two different contestants" }
}

pub fn Period.new() -> Period<Id> {
  claim result.tallies.is_empty()

  Period { tallies: Map() }
}

// Records one result. If it's refused, the period stays as it was.
pub fn Period.add(edit self, contestant: Id, outcome: Outcome, opponent: Id) fails SameContestant {
  claim fails == (contestant == opponent)
  claim if fails { identical(self, old self) }

  // The ladder takes whoever is missing from the tallies to be absent.
  claim if succeeds {
    every id: Id {
      @tallies.has(id) == ((old @tallies).has(id) or id == contestant or id == opponent)
    }
  }

  // The result is counted once for each side, and no other tally changes.
  claim if succeeds {
    every a: Id {
      every b: Id {
        spec before = (old self).head_to_head(a, b)
        spec after = @head_to_head(a, b)
        if a == contestant and b == opponent {
          has_one_more(after, before, outcome)
        } else if a == opponent and b == contestant {
          has_one_more(after, before, reversed(outcome))
        } else {
          after == before
        }
      }
    }
  }

  if contestant == opponent { fail SameContestant {} }
  count_side(edit @tallies, contestant, outcome, opponent)
  count_side(edit @tallies, opponent, reversed(outcome), contestant)
}

// Everyone who has a result in this period, in the order that they first appeared.
pub fn Period.contestants(self) -> List<Id> { @tallies.keys() }

// How a contestant did against all of their opponents together.
pub fn Period.tally(self, contestant: Id) -> Tally {
  claim if @tallies.get(contestant) is some(opponents) {
    result.wins == wins_in(opponents)
      and result.losses == losses_in(opponents)
      and result.draws == opponents.values().sum(tally => tally.draws)
  } else {
    result == Tally {}
  }

  opponents = @tallies.get(contestant) else return Tally {}
  tallies = opponents.values()
  Tally {
    wins: tallies.sum(tally => tally.wins),
    losses: tallies.sum(tally => tally.losses),
    draws: tallies.sum(tally => tally.draws),
  }
}

// How a contestant did against one opponent.
pub fn Period.head_to_head(self, contestant: Id, opponent: Id) -> Tally {
  tally_between(@tallies, contestant, opponent)
}

fn tally_between<Id: Key + Copy + Owned>(
  tallies: Tallies<Id>,
  contestant: Id,
  opponent: Id,
) -> Tally {
  opponents = tallies.get(contestant) else return Tally {}
  opponents.get(opponent) else Tally {}
}

fn count_side<Id: Key + Copy + Owned>(
  edit tallies: Tallies<Id>,
  contestant: Id,
  outcome: Outcome,
  opponent: Id,
) {
  claim every id: Id {
    tallies.has(id) == ((old tallies).has(id) or id == contestant)
  }

  claim total_wins(tallies) == total_wins(old tallies) + Int(outcome == :beat)
  claim total_losses(tallies) == total_losses(old tallies) + Int(outcome == :lost_to)
  claim every a: Id {
    every b: Id {
      spec before = tally_between(old tallies, a, b)
      spec after = tally_between(tallies, a, b)
      if a == contestant and b == opponent {
        has_one_more(after, before, outcome)
      } else {
        after == before
      }
    }
  }

  count_against(edit tallies.get_or_insert(contestant, Map()), outcome, opponent)
}

fn count_against<Id: Key + Copy + Owned>(
  edit opponents: Map<Id, Tally>,
  outcome: Outcome,
  opponent: Id,
) {
  claim wins_in(opponents) == wins_in(old opponents) + Int(outcome == :beat)
  claim losses_in(opponents) == losses_in(old opponents) + Int(outcome == :lost_to)

  edit tally = opponents.get_or_insert(opponent, Tally {})
  match outcome {
    :beat => tally.wins += 1
    :lost_to => tally.losses += 1
    :drew_with => tally.draws += 1
  }
}

// The same outcome, as the opponent sees it.
table reversed(outcome: Outcome) -> Outcome {
  :beat      => :lost_to
  :lost_to   => :beat
  :drew_with => :drew_with
}

// The claims use these, and not `won_every_game` and `lost_every_game`, so that one slip can't
// change both the code and its check.
internal spec fn Tally.has_only_wins(self) -> Bool { @losses == 0 and @draws == 0 }
internal spec fn Tally.has_only_losses(self) -> Bool { @wins == 0 and @draws == 0 }

spec fn has_one_more(after: Tally, before: Tally, outcome: Outcome) -> Bool {
  after.wins == before.wins + Int(outcome == :beat)
    and after.losses == before.losses + Int(outcome == :lost_to)
    and after.draws == before.draws + Int(outcome == :drew_with)
}

spec fn total_wins<Id: Key + Copy + Owned>(tallies: Tallies<Id>) -> Int {
  tallies.values().sum(opponents => wins_in(opponents))
}

spec fn total_losses<Id: Key + Copy + Owned>(tallies: Tallies<Id>) -> Int {
  tallies.values().sum(opponents => losses_in(opponents))
}

spec fn wins_in<Id: Key + Copy + Owned>(opponents: Map<Id, Tally>) -> Int {
  opponents.values().sum(tally => tally.wins)
}

spec fn losses_in<Id: Key + Copy + Owned>(opponents: Map<Id, Tally>) -> Int {
  opponents.values().sum(tally => tally.losses)
}

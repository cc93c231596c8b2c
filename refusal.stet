// Decides whether a survey hangs together. A *group* is all those who are joined by a chain of
// results.
import graph { Components }
import ./field { Entrant }
import ./rating { Rating }
import ./settings { Settings }

// A survey that doesn't hang together would rank contestants whom nothing compares. These are the
// groups that hold no yardstick. They and their members are in the order that they first appeared.
pub data Disconnected<Id: Owned> { groups: List<List<Id>> }

pub Disconnected<Id: Owned> is Shown {
  fn text(self) -> Text {
    if @groups.size == 1 {
      return "a group in the survey has no result against anyone established, "
        + "or against anyone on the ladder if nobody is established"
    }

    "{@groups.size} groups in the survey have no result against each other or anyone established"
  }
}

// Why the survey is refused, if it is. `ids` are those of the field, in its order, and `ratings`
// are the whole ladder's.
pub fn refusal_of<Id: Key + Copy + Owned>(
  ids: [Id],
  field: [Entrant],
  clusters: Components,
  ratings: Map<Id, Rating>,
  settings: Settings,
) -> Disconnected<Id>? {
  adrift = groups_without_yardstick(field, clusters)
  if adrift.is_empty() { return none }
  if adrift.size == 1 and may_set_own_level(ids, ratings, settings) { return none }
  Disconnected<Id> { groups: adrift.map(group => group.map(at => ids[at])) }
}

// If nobody is established, a lone group needs no yardstick, unless it has no tie to the ladder.
fn may_set_own_level<Id: Key + Copy + Owned>(
  ids: [Id],
  ratings: Map<Id, Rating>,
  settings: Settings,
) -> Bool {
  is_nobody_established = ratings.all((_, rating) => settings.is_provisional(rating))
  is_nobody_established and (ratings.is_empty() or ids.any(id => ratings.has(id)))
}

// A cluster that met no yardstick is a whole group, since nothing else could join it to another.
fn groups_without_yardstick(field: [Entrant], clusters: Components) -> List<List<Int>> {
  clusters.to_lists().filter(members => members.all(at => {
    not field[at].is_yardstick and not field[at].pairings.any(it => field[it.opponent].is_yardstick)
  }))
}

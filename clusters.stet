// Splits a survey's field into clusters, and says how well each entrant is placed.
//
// A cluster is those who are joined by a chain of results that passes through no yardstick. It can
// only be as sure of its level as its own results against yardsticks make it.
import graph { Components, Graph }
import math { exact_sum }
import ./evidence { shown_shift }
import ./field { Entrant, Leads, Link }
import ./period { Tally }

// Clusters and their members are in the field's order. Each yardstick is a cluster by itself.
pub fn clusters_of(field: [Entrant]) -> Components {
  joins = Graph.of(field, (edges, entrant) => {
    for pairing in entrant.pairings {
      if not entrant.is_yardstick and not field[pairing.opponent].is_yardstick {
        edges.add(pairing.opponent)
      }
    }
  })

  joins.connected_components()
}

// What the survey tells of each strength, as one over a variance. This is 1/v in NOTES.md.
pub fn information_on(field: [Entrant], clusters: Components, links: [List<Link>]) -> List<F64> {
  ties = ties_to_yardsticks(field, clusters, links)
  List.filled_by(field.size, at => {
    var with_placed = List<F64>(), with_yardsticks = List<F64>()
    for link in links[at] {
      opponent = field[link.opponent]
      if opponent.is_yardstick {
        with_yardsticks.push(through(opponent, link.information))
      } else {
        with_placed.push(link.information)
      }
    }

    (indirect, direct) = (exact_sum(with_placed), exact_sum(with_yardsticks))
    if indirect == 0.0 { return direct }
    (indirect + direct) / (1.0 + indirect / ties[clusters.labels[at]])
  })
}

// What the yardsticks tell of each cluster's level. With none, the field sets its own level.
fn ties_to_yardsticks(field: [Entrant], clusters: Components, links: [List<Link>]) -> List<F64> {
  if not field.any(entrant => entrant.is_yardstick) {
    return List.filled(clusters.count, F64.infinity())
  }

  var terms = List.filled(clusters.count, List<F64>())
  for at, entrant in field {
    if not entrant.is_yardstick { continue }
    for cluster, shared in links[at].group_by(link => clusters.labels[link.opponent]) {
      terms[cluster].push(through(entrant, exact_sum(shared.map(link => link.information))))
    }
  }

  terms.map(each => exact_sum(each))
}

// How far the starting ratings hold each cluster from the level that its results against yardsticks
// show. This is D in NOTES.md. With no such results, nothing shows the level to be wrong.
// It's 0 too for someone who met only yardsticks.
pub fn level_errors(field: [Entrant], clusters: Components, leads: Leads) -> List<F64> {
  var results = List.filled(clusters.count, List<(F64, Tally)>())
  for at, entrant in field {
    if entrant.is_yardstick or entrant.met_only_yardsticks(field) { continue }
    for nth, pairing in entrant.pairings {
      if field[pairing.opponent].is_yardstick {
        results[clusters.labels[at]].push((leads[at][nth], pairing.tally))
      }
    }
  }

  results.map(each => if each.is_empty() { 0.0 } else { shown_shift(each).abs() })
}

// All the games against a yardstick share the error in its rating, so however many there are, they
// can't place anyone more exactly than the yardstick is placed.
fn through(yardstick: Entrant, information: F64) -> F64 {
  variance = yardstick.start.uncertainty * yardstick.start.uncertainty
  information / (1.0 + variance * information)
}

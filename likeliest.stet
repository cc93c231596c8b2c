// Finds the strengths that are likeliest together, given a survey's results and starting ratings.
//
// The log of the likelihood has one peak, which Newton's method climbs. A *position* gives each
// entrant's shift in units of their leeway, so that every starting rating pulls back equally hard.
import math { exact_dot, exact_sum }
import ./field { Entrant, Link, excess_score, links_at }
import ./rating { log_odds_per_point }

// The search ends with a step that moves nobody by more than this many points.
const close_enough = 1e-5

// A step that moves nobody by more than this many points changes no game's log odds by more than 1.
// The curvature then changes too little for the step to end lower than it began.
const safe_step = 0.5 / log_odds_per_point

// How far each entrant's strength moves, in points.
pub fn likeliest_shifts(field: [Entrant]) -> List<F64> {
  leeways = field.map(entrant => entrant.leeway())
  var position = List.filled(field.size, 0.0)
  loop {
    shifts = times(leeways, position)
    step = newton_step(slope_at(field, position), links_at(field, shifts), leeways)
    length = largest(times(leeways, step))

    // A float can't hold a shift of many billions as closely as that.
    if length <= max(close_enough, 1e-14 * largest(shifts)) {
      return times(leeways, moved(position, 1.0, step))
    }

    // Far from the peak, a whole step can overshoot it.
    var share = 1.0
    while share * length > safe_step and is_past_peak(field, moved(position, share, step), step) {
      share /= 2.0
    }

    position = moved(position, share, step)
  }
}

fn is_past_peak(field: [Entrant], position: [F64], direction: [F64]) -> Bool {
  exact_dot(slope_at(field, position), direction) < 0.0
}

// The slope of the log of the likelihood: the pull of the results, less that of the start.
fn slope_at(field: [Entrant], position: [F64]) -> List<F64> {
  leeways = field.map(entrant => entrant.leeway())
  shifts = times(leeways, position)
  List.filled_by(field.size, at => {
    leeways[at] * log_odds_per_point * excess_score(field, shifts, at) - position[at]
  })
}

// Finds the step over which the slope would fall to 0, to within a tenth of its length. This is the
// method of conjugate gradients, with each entrant scaled by their own curvature.
fn newton_step(slope: [F64], links: [List<Link>], leeways: [F64]) -> List<F64> {
  scales = List.filled_by(links.size, at => {
    1.0 / (1.0 + leeways[at] * leeways[at] * exact_sum(links[at].map(link => link.information)))
  })

  var step = List.filled(slope.size, 0.0), rest = copy slope
  var direction = times(scales, rest)
  at_first = exact_dot(rest, direction)
  var progress = at_first
  loop {
    // The curvature is at least 1 in every direction, so the step is off by no more than this.
    error = largest(leeways) * exact_dot(rest, rest).sqrt()
    length = largest(times(leeways, step))
    if error <= 0.1 * max(close_enough, length) { return step }

    // The curvature changes over a long step, so finding that one closely would be wasted work.
    if length > safe_step and progress <= 0.01 * at_first { return step }

    fall = fall_over(direction, links, leeways)
    distance = progress / exact_dot(direction, fall)
    step = moved(step, distance, direction)
    rest = moved(rest, -distance, fall)

    scaled = times(scales, rest)
    earlier = replace(edit progress, exact_dot(rest, scaled))
    direction = moved(scaled, progress / earlier, direction)
  }
}

// How far the slope falls over a step, if the curvature stays as it is.
fn fall_over(step: [F64], links: [List<Link>], leeways: [F64]) -> List<F64> {
  shifts = times(leeways, step)
  List.filled_by(links.size, at => {
    strains = links[at].map(link => link.information * (shifts[at] - shifts[link.opponent]))
    step[at] + leeways[at] * exact_sum(strains)
  })
}

fn moved(from: [F64], distance: F64, direction: [F64]) -> List<F64> {
  List.filled_by(from.size, at => from[at] + distance * direction[at])
}

fn times(a: [F64], b: [F64]) -> List<F64> { List.filled_by(a.size, at => a[at] * b[at]) }

fn largest(numbers: [F64]) -> F64 { numbers.map(number => number.abs()).max() else 0.0 }

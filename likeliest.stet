// Finds the strengths that are likeliest together, given a survey's results and starting ratings.
//
// The log of the likelihood has one peak, which Newton's method climbs. A *position* gives each
// entrant's shift in units of their leeway, so that every starting rating pulls back equally hard.
import math { exact_dot, exact_sum }
import ./field { Entrant, Leads, Link, links_at, shifted, starting_leads }
import ./rating { log_odds_per_point }

// The search ends with a step that moves nobody by more than this many points.
const close_enough = 1e-5

// A step that moves nobody by more than this many points changes no game's log odds by more than 1.
// The curvature then changes too little for the step to end lower than it began.
const safe_step = 0.5 / log_odds_per_point

// The leads follow from the position, but are carried along beside it. Worked out afresh from huge
// shifts, a close pairing's would be so coarse that the search could go round in circles.
type Point { position: List<F64>, leads: Leads }

// How far each entrant's strength moves, in points.
pub fn likeliest_shifts(field: [Entrant]) -> List<F64> {
  var shifts = search(field)
  if not has_huge_shift(shifts) { return shifts }

  // A huge shift ended the search early for everyone, even for those whom it has no bearing on.
  for at, entrant in field {
    if not entrant.is_yardstick and entrant.met_only_yardsticks(field) {
      shifts[at] = search(field_around(entrant, field))[0]
    }
  }

  shifts
}

// How closely floats as large as these shifts can be found, in points.
fn float_resolution(shifts: [F64]) -> F64 { 1e-14 * largest(shifts) }

// A shift of over a billion points can't be found as closely as `close_enough`.
fn has_huge_shift(shifts: [F64]) -> Bool { float_resolution(shifts) > close_enough }

// A field of just this entrant, and then the yardsticks that they met. Those don't move, so they
// need no pairings.
fn field_around(entrant: Entrant, field: [Entrant]) -> List<Entrant> {
  var around: List<Entrant> = [entrant]
  for nth, pairing in entrant.pairings {
    around[0].pairings[nth].opponent = around.size
    around.push(Entrant { start: field[pairing.opponent].start, is_yardstick: true, pairings: [] })
  }

  around
}

fn search(field: [Entrant]) -> List<F64> {
  leeways = field.map(entrant => entrant.leeway())
  var point = Point { position: List.filled(field.size, 0.0), leads: starting_leads(field) }
  loop {
    step = newton_step(point.slope(field), links_at(field, point.leads), leeways)
    length = largest(times(leeways, step))
    if length <= max(close_enough, float_resolution(times(leeways, point.position))) {
      return times(leeways, moved(point.position, 1.0, step))
    }

    // Far from the peak, a whole step can overshoot it.
    var fraction = 1.0, next = point.after(fraction, step, field)
    while fraction * length > safe_step and exact_dot(next.slope(field), step) < 0.0 {
      fraction /= 2.0
      next = point.after(fraction, step, field)
    }

    point = next
  }
}

fn Point.after(self, fraction: F64, step: [F64], field: [Entrant]) -> Point {
  shifts = List.filled_by(field.size, at => fraction * step[at] * field[at].leeway())
  Point { position: moved(@position, fraction, step), leads: shifted(field, @leads, shifts) }
}

// The slope of the log of the likelihood: the pull of the results, less that of the start.
fn Point.slope(self, field: [Entrant]) -> List<F64> {
  List.filled_by(field.size, at => {
    field[at].leeway() * log_odds_per_point * field[at].excess_score(@leads[at]) - @position[at]
  })
}

// Finds the step over which the slope would fall to 0. A short one is right to within a tenth of
// its length. This is the method of conjugate gradients, with each entrant scaled by their own
// curvature.
fn newton_step(slope: [F64], links: [List<Link>], leeways: [F64]) -> List<F64> {
  scales = List.filled_by(links.size, at => {
    1.0 / (1.0 + leeways[at] * leeways[at] * exact_sum(links[at].map(link => link.information)))
  })

  var step = List.filled(slope.size, 0.0), rest = copy slope
  var direction = times(scales, rest)
  at_first = exact_dot(rest, direction)
  var progress = at_first
  loop {
    // The curvature is at least 1 in every direction, so the step is off by no more than this.
    error = largest(leeways) * exact_dot(rest, rest).sqrt()
    length = largest(times(leeways, step))
    if error <= 0.1 * max(close_enough, length) { return step }

    // The curvature changes over a long step, so finding that one closely would be wasted work.
    if length > safe_step and progress <= 0.01 * at_first { return step }

    fall = fall_over(direction, links, leeways)
    distance = progress / exact_dot(direction, fall)
    step = moved(step, distance, direction)
    rest = moved(rest, -distance, fall)

    scaled = times(scales, rest)
    earlier = replace(edit progress, exact_dot(rest, scaled))
    direction = moved(scaled, progress / earlier, direction)
  }
}

// How far the slope falls over a step, if the curvature stays as it is.
fn fall_over(step: [F64], links: [List<Link>], leeways: [F64]) -> List<F64> {
  shifts = times(leeways, step)
  List.filled_by(links.size, at => {
    strains = links[at].map(link => link.information * (shifts[at] - shifts[link.opponent]))
    step[at] + leeways[at] * exact_sum(strains)
  })
}

fn moved(from: [F64], distance: F64, direction: [F64]) -> List<F64> {
  List.filled_by(from.size, at => from[at] + distance * direction[at])
}

fn times(a: [F64], b: [F64]) -> List<F64> { List.filled_by(a.size, at => a[at] * b[at]) }

fn largest(numbers: [F64]) -> F64 { numbers.map(number => number.abs()).max() else 0.0 }

// This file is only here for its proofs, and the package's users can't import it. A generic
// function is proved for the types that it's called with, so this calls each one with the usual
// kinds of id.
import ./ladder { Ladder }
import ./period { Outcome, Period }
import ./rating { Rating }

pub fn with_number_ids(edit ladder: Ladder<Int>, a: Int, outcome: Outcome, b: Int, rating: Rating) {
  call_each(edit ladder, a, outcome, b, rating)
}

pub fn with_text_ids(
  edit ladder: Ladder<Text>,
  a: Text,
  outcome: Outcome,
  b: Text,
  rating: Rating,
) {
  call_each(edit ladder, a, outcome, b, rating)
}

fn call_each<Id: Key + Copy + Owned>(
  edit ladder: Ladder<Id>,
  a: Id,
  outcome: Outcome,
  b: Id,
  rating: Rating,
) {
  var period = Period<Id>.new()
  period.add(a, outcome, b)
  _ = period.tally(a)
  ladder.set_rating(a, rating)
  ladder.rate(period)
  _ = ladder.survey(period)
  ladder.remove(b)
  _ = ladder.is_provisional(b)
  _ = ladder.win_probability(a, b)
  _ = ladder.ranking()
}

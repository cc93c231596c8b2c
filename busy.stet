// Holds back a contestant in a busy period. NOTES.md has the rule in words.
//
// Their opponents are moving to close the same gap, so if everyone went all the way to what their
// results show, two camps would swing past each other. So each contestant gets a *share*, which
// limits both how far their strength moves and how far their variance falls.
import ./absence { after_absence }
import ./evidence { Evidence, Meeting, fit_at, likeliest_shift, shift_shown_by }
import ./rating { Rating }
import ./settings { Settings }

// A share of 1 holds nobody back.
pub type Share = F64 where 0.0 <= it <= 1.0

// Nobody is held back in a period with this many games or fewer.
const light_games = 5

// Each side takes its share by variance, after the drift. That's never under a half, since an
// opponent who is less well known may have too few games to take up the rest.
pub fn share_for(start: Rating, meetings: [Meeting], settings: Settings) -> Share {
  require start.uncertainty > 0.0
  claim if meetings.sum(meeting => meeting.tally.games()) <= 5 { result == 1.0 }
  claim if start == settings.newcomer or start.uncertainty > settings.newcomer.uncertainty {
    result == 1.0
  }

  // A long absence leaves a newcomer's uncertainty too, so that alone doesn't make someone new.
  is_new = start == settings.newcomer or start.uncertainty > settings.newcomer.uncertainty
  games = games_in(meetings)
  if is_new or games <= light_games { return 1.0 }

  own = after_absence(start, 1, settings).uncertainty
  var relative_variances = meetings.map(meeting => {
    ratio = min(after_absence(meeting.opponent, 1, settings).uncertainty, own) / own
    F64(meeting.tally.games()) * ratio * ratio
  })

  // Sorted, they add up to the very same float for any order of the results.
  relative_variances.sort_by(it => it)
  1.0 / (1.0 + relative_variances.sum() / F64(games))
}

// The variance falls by at most the share, so that a strength that's held back doesn't look sure.
pub fn held_uncertainty(narrowed: F64, before: Rating, share: Share) -> F64 {
  max(narrowed, before.uncertainty * (1.0 - share).sqrt())
}

// The strength moves at most the share of the way to the one that the results alone show.
pub fn held_shift(
  shift: F64,
  meetings: [Meeting],
  evidence: [Evidence],
  variance: F64,
  share: Share,
) -> F64 {
  require variance >= 0.0

  // Results pull back only from a shift that's past their own, which saves most second searches.
  if share == 1.0 or shift * fit_at(shift / share, evidence).pull >= 0.0 { return shift }

  var limit = share * shift_shown_by(evidence)
  if could_extend_light_period(shift, meetings) {
    light = light_shift(meetings, evidence, variance)
    if light.abs() > limit.abs() { limit = light }
  }

  if limit.abs() < shift.abs() { limit } else { shift }
}

// A light period isn't held back, so adding wins to one mustn't cut its gain short, nor adding
// losses its fall. That covers anyone who rises and dropped fewer points than a light period has
// games, and anyone who falls and scored fewer.
fn could_extend_light_period(shift: F64, meetings: [Meeting]) -> Bool {
  points_against_shift = if shift > 0.0 {
    meetings.sum(meeting => meeting.tally.points_dropped())
  } else {
    meetings.sum(meeting => meeting.tally.points_scored())
  }

  points_against_shift < F64(light_games)
}

// The shift that a light period with the same average results would give.
fn light_shift(meetings: [Meeting], evidence: [Evidence], variance: F64) -> F64 {
  require variance >= 0.0

  likeliest_shift(evidence, variance * F64(light_games) / F64(games_in(meetings)))
}

fn games_in(meetings: [Meeting]) -> Int { meetings.sum(meeting => meeting.tally.games()) }

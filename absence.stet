// Makes a rating less certain as periods pass, whether the contestant plays in them or not.
import ./rating { Rating }
import ./settings { Settings }

pub fn after_absence(rating: Rating, periods: Size, settings: Settings) -> Rating {
  claim has_only_aged(result, rating, settings)
  claim has_drifted(result, rating, periods, settings)

  if rating.is_fixed() or settings.drift == 0.0 { return rating }

  grown = rating.uncertainty.hypot(settings.drift * F64(periods).sqrt())

  // A rating that was set to be more uncertain than a newcomer's stays as it is.
  Rating {
    ..rating,
    uncertainty: max(rating.uncertainty, min(grown, settings.newcomer.uncertainty)),
  }
}

// Absence costs no strength, adds no certainty, and makes nobody more uncertain than a newcomer.
pub spec fn has_only_aged(after: Rating, before: Rating, settings: Settings) -> Bool {
  after.strength == before.strength
    and after.uncertainty >= before.uncertainty
    and after.uncertainty <= max(before.uncertainty, settings.newcomer.uncertainty)
}

// Each period adds the drift's square to the uncertainty's, unless that's 0, and only a newcomer's
// stops it.
pub spec fn has_drifted(after: Rating, before: Rating, periods: Size, settings: Settings) -> Bool {
  spec unlimited = before.uncertainty.hypot(settings.drift * F64(periods).sqrt())
  spec limited = max(before.uncertainty, min(unlimited, settings.newcomer.uncertainty))
  spec stays = before.uncertainty == 0.0 or settings.drift == 0.0
  after.uncertainty == if stays { before.uncertainty } else { limited }
}

// The numbers that a ladder's owner may choose. They are in points.
import ./rating { Rating, Uncertainty }

pub data Settings {
  // Where everyone starts. Absence never makes anyone more uncertain than this.
  newcomer: Rating = Rating { strength: 1500.0, uncertainty: 350.0 },
  // How far a true strength tends to wander in one period. Use 0 for things that never change.
  drift: Uncertainty = 35.0,
  // Results take nobody's uncertainty below this, so that a regular's rating can still move.
  min_uncertainty: Uncertainty = 30.0,
} where min_uncertainty <= newcomer.uncertainty, "min_uncertainty can't be above a newcomer's"

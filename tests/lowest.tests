// Tests the lowest strength, as a user of the package sees it.
import ratings { Rating, Settings }
import sim
import tasks

// Settings that are out of range panic.
fn is_accepted(lowest: F64, newcomer: F64) -> Bool {
  sim.allow_panics(1)
  _ = tasks.isolated(() => Settings {
    newcomer: Rating { strength: newcomer, uncertainty: 350.0 },
    lowest_strength: lowest,
  }) catch _ {
    return false
  }

  true
}

test "there's no lowest strength by default" { expect Settings {}.lowest_strength is none }

test "a lowest strength has to be finite, and no more than a newcomer's" {
  newcomer = each(1500.0, 0.0, -300.0)
  expect is_accepted(newcomer, newcomer) and is_accepted(-F64.max_value(), newcomer)
  expect not is_accepted(each(newcomer + 1.0, F64.nan(), F64.infinity(), -F64.infinity()), newcomer)
}

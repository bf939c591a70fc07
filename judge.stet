// Judges a round by its step size, the tolerance and the rounds that are left.

import ./orders { Step }
import ./trend { Goal, Reading, Trend, Watch }

// Shows the round to the watch, and returns the trend that the caller is told.
pub fn trend_of(
  edit watch: Watch,
  reading: Reading,
  step: Step,
  tolerance: F64,
  rounds_left: Int,
) -> Trend {
  trend = watch.observe(reading, next_goal(step, reading.error, tolerance, rounds_left))

  // An aided calculation that can't reach its stricter target may still pass without the aid.
  is_stuck = trend is :oscillating | :stalled or (trend is :progressing and rounds_left == 1)
  if is_stuck and reading.error <= tolerance { :settled } else { trend }
}

// Returns true if a budget stops a calculation that's progressing, or has its check still to come.
pub fn is_cut_off(trend: Trend, step: Step, rounds_left: Int) -> Bool {
  wants_more = trend is :progressing or (trend is :settled and step is not :full)
  wants_more and rounds_left == 0
}

// Returns the error to reach with this step before the aid is switched off. If steps of fraction f
// converge, one full step can still multiply the error by up to 2 / f. So they aim that much below
// the tolerance, with as much again to spare.
pub fn target_error(step: orders.Step, tolerance: F64) -> F64 {
  // An aid never loosens the tolerance.
  claim if tolerance > 0.0 { result <= tolerance }

  if step is :full { tolerance } else { tolerance * step.fraction() / 4.0 }
}

// Returns what a calculation with this error has to do next. An aided one only has to reach the
// tolerance with a round left for the check, so its stricter target doesn't count until then.
fn next_goal(step: orders.Step, error: F64, tolerance: F64, rounds_left: Int) -> trend.Goal {
  if step is not :full and error > tolerance and rounds_left > 0 {
    trend.Goal { error: tolerance, rounds_left: rounds_left - 1 }
  } else {
    trend.Goal { error: target_error(step, tolerance), rounds_left }
  }
}

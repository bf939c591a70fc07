// Tells from a calculation's latest rounds whether it's getting anywhere.

// What one round of refinement came to.
pub data Reading { energy: F64, error: F64 }

// Returns true if this reading has a larger error than the other, and an energy that's higher by
// more than the margin. Either sign alone can be harmless: the error grows on the way down to a
// better solution, and the energy may rise on the way to the nearest one.
pub fn Reading.is_worse_than(self, other: Reading, margin: F64) -> Bool {
  @error > other.error and @energy - other.energy > margin
}

// How a calculation is going. It's `settled` once its error is small enough, and `broken` if its
// energy or its error isn't a finite number.
pub type Trend = settled | progressing | oscillating | stalled | broken

// The error that a calculation has to get down to, and the rounds that it has for that.
pub data Goal { error: F64, rounds_left: Int }

// Two rounds in each half of the window are the fewest that can show a swing.
pub const min_patience = 4
pub type Patience = Int where it >= min_patience

// The last `patience` readings of a calculation. A change in energy of up to `margin` may be noise.
pub type Watch {
  pub readonly patience: Patience,
  pub readonly margin: F64,
  pub readonly window: List<Reading> = [],
}
  claim @window.size <= @patience

pub fn Watch.new(patience: Patience, margin: F64) -> Watch { Watch { patience, margin } }

// Forgets the readings so far, which say nothing about a new start or a new step size.
pub fn Watch.reset(edit self) { @window.clear() }

// Takes in a round. Until the window is full, a calculation has the benefit of the doubt.
pub fn Watch.observe(edit self, reading: Reading, goal: Goal) -> Trend {
  claim (result is :broken) == not (reading.energy.is_finite() and reading.error.is_finite())
  claim (result is :settled) == (result is not :broken and reading.error <= goal.error)

  if @window.size >= @patience { @window.remove(0) }
  @window.push(reading)

  if not (reading.energy.is_finite() and reading.error.is_finite()) { return :broken }
  if reading.error <= goal.error { return :settled }
  if @window.size < @patience { :progressing } else { diagnose(@window, goal, @margin) }
}

// Returns true if a calculation that has just been given this trend may only have needed more
// rounds. Its error fell in each one, and any swing in its energy may be noise.
pub fn Watch.is_creeping(self, trend: Trend) -> Bool {
  (trend is :stalled or (trend is :oscillating and not swings_clearly(@window, @margin)))
    and every i in 1..@window.size { @window[i].error < @window[i - 1].error }
}

fn diagnose(window: [Reading], goal: Goal, margin: F64) -> Trend {
  require window.size >= min_patience

  claim result is :progressing | :oscillating | :stalled

  // Comparing averages keeps one lucky or unlucky round from deciding.
  half = window.size / 2
  (earlier, later) = (window[..half], window[window.size - half..])
  gain = mean_log_error(earlier) - mean_log_error(later)
  if gain >= (2.0).ln() or is_sliding_downhill(window) { return :progressing }

  // A slow calculation is left alone if it will get there in time, unless its energy clearly
  // swings. Toward the end, the true energy hardly changes and only its noise is left to see.
  error = window[window.size - 1].error
  gain_per_round = gain / F64(window.size - half)
  gain_needed = error.ln() - goal.error.ln()
  is_in_time = gain_per_round * F64(goal.rounds_left) >= gain_needed

  // Numbers that differ in their last bits can have the same logarithm. So just above its goal, an
  // error seems to need no gain, and only subtracting shows whether it's falling or stuck.
  is_falling = gain > 0.0 or excess(earlier, goal) > excess(later, goal)
  if is_falling and is_in_time and not swings_clearly(window, margin) { return :progressing }

  // Steps that overshoot send the energy up and down, or up as the error grows. The energy may fall
  // at first, while the swing is still small.
  moves = energy_moves(window)
  has_grown = gain < 0.0 or error > window[window.size - 2].error
  is_climbing = has_grown and moves.last() is some(:up)
  if reversals(moves) >= 2 or is_climbing { :oscillating } else { :stalled }
}

// Returns true if the energy turns at least twice, by more than the margin.
pub fn swings_clearly(readings: [Reading], margin: F64) -> Bool {
  reversals(energy_moves(readings, margin)) >= 2
}

fn mean_log_error(readings: [Reading]) -> F64 {
  var total = 0.0
  for reading in readings { total += reading.error.ln() }
  total / F64(readings.size)
}

// Returns how far the errors are above the goal in all, which is exact if they're very near it.
fn excess(readings: [Reading], goal: Goal) -> F64 {
  readings.sum(reading => reading.error - goal.error)
}

// On the way from a poor solution to a better one, the error grows for a while, and only the
// falling energy shows that all is well.
fn is_sliding_downhill(window: [Reading]) -> Bool {
  if not energy_moves(window).all(move => move is :down) { return false }
  for i in 2..window.size {
    if window[i - 2].error < window[i - 1].error < window[i].error { return true }
  }

  false
}

type Move = up | down | level

fn energy_moves(window: [Reading], margin: F64 = 0.0) -> List<Move> {
  var moves = List<Move>()
  for i in 1..window.size {
    moves.push(energy_move(window[i - 1].energy, window[i].energy, margin))
  }

  moves
}

// A change in the last few bits is only rounding, whatever the margin.
fn energy_move(from: F64, to: F64, margin: F64) -> Move {
  noise = max(16.0 * F64.epsilon() * from.abs(), margin)
  if to - from > noise { :up } else if from - to > noise { :down } else { :level }
}

fn reversals(moves: [Move]) -> Int {
  var turns = moves.filter(move => move is not :level)
  turns.dedup()
  max(turns.size - 1, 0)
}

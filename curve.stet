// The energy curve: each shape's position along the scan, and its accepted answer if it has one.

// An accepted answer, and the round that produced it.
pub data Answer { energy: F64, error: F64, round: Int }

pub type Curve { positions: List<F64>, pub readonly answers: List<Answer?> }
  where positions.size == answers.size

pub fn Curve.new(positions: [F64]) -> Curve {
  Curve { positions, answers: List<Answer?>.filled(positions.size, none) }
}

// Returns the first position that isn't finite, or that doesn't go on in the same direction.
pub fn find_misplaced(positions: [F64]) -> Size? {
  for i, position in positions {
    if not position.is_finite() { return i }
    if i == 0 { continue }
    is_rising = positions[0] < positions[1]
    if position == positions[i - 1] or (positions[i - 1] < position) != is_rising { return i }
  }

  none
}

pub fn Curve.keep(edit self, point: Size, answer: Answer) {
  require point < @answers.size

  @answers[point] = answer
}

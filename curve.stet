// The energy curve: each shape's position along the scan, and its accepted answer if it has one.

// An accepted answer, and the round that produced it.
pub data Answer { energy: F64, error: F64, round: Int }

pub type JumpSize = F64 where it > 0.0

pub type Curve { positions: List<F64>, jump_size: JumpSize, pub readonly answers: List<Answer?> }
  where positions.size == answers.size

pub fn Curve.new(positions: [F64], jump_size: JumpSize) -> Curve {
  Curve { positions, jump_size, answers: List<Answer?>.filled(positions.size, none) }
}

// Returns the first position that isn't finite, or that doesn't go on in the same direction.
pub fn find_misplaced(positions: [F64]) -> Size? {
  for i, position in positions {
    if not position.is_finite() { return i }
    if i == 0 { continue }
    is_rising = positions[0] < positions[1]
    if position == positions[i - 1] or (positions[i - 1] < position) != is_rising { return i }
  }

  none
}

// Keeps the answer if it's the point's first, or clearly lower than the one it has, and returns
// whether it did. Without the margin, two neighbors could trade rounding errors until their budgets
// ran out.
pub fn Curve.offer(edit self, point: Size, answer: Answer) -> Bool {
  require point < @answers.size

  if @answers[point] is some(kept) and not kept.energy - answer.energy > @jump_size / 100.0 {
    return false
  }

  @answers[point] = answer
  true
}

// The part of the curve between two neighboring points that both have answers.
data Segment { middle: F64, width: F64, slope: F64 }

fn Curve.segment(self, left: Int) -> Segment? {
  if not 0 <= left < @answers.size - 1 { return none }
  rise = (try @answers[left + 1]).energy - (try @answers[left]).energy
  run = @positions[left + 1] - @positions[left]
  Segment { middle: @positions[left] + run / 2.0, width: run.abs(), slope: rise / run }
}

// Returns true if the curve jumps between the points `left` and `left + 1`. A steep wall or a sharp
// corner isn't a jump, so what counts is the rise or fall that the slopes nearby can't account for.
pub fn Curve.jumps_after(self, left: Int) -> Bool {
  claim if result {
    0 <= left < @answers.size - 1 and @answers[left] is not none and @answers[left + 1] is not none
  }

  segment = @segment(left) else return false
  (low, high) = match (@segment(left - 1), @segment(left + 1)) {
    (some(before), some(after)) => (min(before.slope, after.slope), max(before.slope, after.slope))
    (some(before), none) => slopes_at_end(segment, before, @segment(left - 2))
    (none, some(after)) => slopes_at_end(segment, after, @segment(left + 2))
    (none, none) => (0.0, 0.0)
  }

  // It's written this way so that arithmetic that overflows to NaN counts as a jump.
  leeway = @jump_size / segment.width
  not (segment.slope - high <= leeway and low - segment.slope <= leeway)
}

// Returns the range of slopes that would be smooth at the end of a stretch. The curve may go on
// bending as it did, by up to twice as much, since a molecule's repulsive wall keeps steepening.
fn slopes_at_end(end: Segment, near: Segment, beyond: Segment?) -> (F64, F64) {
  far = beyond else return (near.slope, near.slope)
  bend = (near.slope - far.slope) / (near.middle - far.middle)
  furthest = near.slope + 2.0 * bend * (end.middle - near.middle)
  (min(far.slope, furthest), max(far.slope, furthest))
}

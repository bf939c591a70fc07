// The energy curve: each shape's position along the scan, and its accepted answer if it has one.

import ./jump
import ./point_set { PointSet }

// An accepted answer, and the round that produced it.
pub data Answer { energy: F64, error: F64, round: Int }

pub type JumpSize = F64 where it > 0.0

pub type Curve {
  pub readonly positions: List<F64>,
  pub readonly jump_size: JumpSize,
  pub readonly answers: List<Answer?>,
  // For each lower answer that's being passed along, the side that it came from.
  lowered_from: List<Side?>,
  // The points that have answers.
  accepted: PointSet = PointSet.new(),
} where positions.size == answers.size and lowered_from.size == answers.size
  claim every point: Int {
    @accepted.has(point) == (0 <= point < @answers.size and @answers[point] is not none)
  }

pub fn Curve.new(positions: [F64], jump_size: JumpSize) -> Curve {
  Curve {
    positions,
    jump_size,
    answers: List<Answer?>.filled(positions.size, none),
    lowered_from: List<Side?>.filled(positions.size, none),
  }
}

// The positions are finite, and all rising or all falling.
pub spec fn are_in_order(positions: [F64]) -> Bool {
  is_rising = every i in 1..positions.size { positions[i - 1] < positions[i] }
  is_falling = every i in 1..positions.size { positions[i - 1] > positions[i] }
  (is_rising or is_falling) and every position in positions { position.is_finite() }
}

// Returns the first position that isn't finite, or that doesn't go on in the same direction.
pub fn find_misplaced(positions: [F64]) -> Size? {
  claim (result is none) == are_in_order(positions)

  for i, position in positions {
    if not position.is_finite() { return i }
    if i == 0 { continue }
    is_rising = positions[0] < positions[1]
    if position == positions[i - 1] or (positions[i - 1] < position) != is_rising { return i }
  }

  none
}

// Returns the largest difference in energy that's put down to noise.
pub fn Curve.margin(self) -> F64 { @jump_size / 100.0 }

// Keeps the answer if it's the point's first, or clearly lower than the one it has, and returns
// whether it did. Without the margin, two neighbors could trade rounding errors until their budgets
// ran out. `from` is the side that the starting answer came from.
pub fn Curve.offer(edit self, point: Size, answer: Answer, from: Side? = none) -> Bool {
  require point < @answers.size

  claim if result { @differs_only_at(old self, point) } else { identical(self, old self) }

  if @answers[point] is some(kept) and not kept.energy - answer.energy > @margin() { return false }

  // A point that's rescued by a lower answer now stands in its way, so it has to pass that on.
  is_passed_on = from is some(side)
    and @neighbor(point, side) is some(source)
    and @was_lowered_from(source, side)
  if @answers[point] is not none or is_passed_on { @lowered_from[point] = from }
  @answers[point] = answer
  @accepted.add(point)
  true
}

// The two curves are the same, apart from the answer at one point.
pub spec fn Curve.differs_only_at(self, other: Curve, point: Size) -> Bool {
  identical(@positions, other.positions)
    and identical(@jump_size, other.jump_size)
    and every at in 0..@answers.size {
      at == point
        or (identical(@answers[at], other.answers[at])
          and @lowered_from[at] == other.lowered_from[at])
    }
}

// A point's neighbors are the nearest points on each side that have answers. Calculations tend to
// fail just where the curve jumps, so a failed point mustn't cut the curve in two.
pub type Side = left | right

pub fn Curve.neighbor(self, point: Size, side: Side) -> Size? {
  require point < @answers.size

  claim if result is some(found) {
    found < @answers.size and @answers[found] is not none and is_toward(side, point, found)
  }

  claim every other, answer in @answers {
    if answer is not none and is_toward(side, point, other) {
      result is some(found) and (found - point).abs() <= (other - point).abs()
    }
  }

  match side {
    :left => @accepted.last_below(point)
    :right => @accepted.first_from(point + 1)
  }
}

spec fn is_toward(side: Side, point: Int, other: Int) -> Bool {
  if side is :left { other < point } else { other > point }
}

// Returns true if an approach from that side lowered the point's answer, or rescued the point with
// a lower answer that was on its way past.
pub fn Curve.was_lowered_from(self, point: Size, side: Side) -> Bool {
  require point < @answers.size

  @lowered_from[point] == side
}

// The part of the curve from a point with an answer to its neighbor, which is at `end`.
data Segment { end: Size, middle: F64, run: F64, rise: F64, slope: F64 }

// `jumps_after` needs several of these for each pair. Without `inline`, an easy scan takes about a
// fifth longer.
inline fn Curve.segment(self, point: Size, side: Side) -> Segment? {
  require point < @answers.size

  energy = (try @answers[point]).energy
  end = try @neighbor(point, side)
  rise = (try @answers[end]).energy - energy
  run = @positions[end] - @positions[point]
  Segment { end, middle: @positions[point] + run / 2.0, run, rise, slope: rise / run }
}

// Returns true if the curve jumps between a point and its right neighbor. A steep wall or a sharp
// corner isn't a jump, so what counts is the rise or fall that the slopes nearby can't account for.
pub fn Curve.jumps_after(self, point: Int) -> Bool {
  claim result == jump.follows(self, point)

  if not 0 <= point < @answers.size { return false }
  segment = @segment(point, :right) else return false
  (one, other) = match (@segment(point, :left), @segment(segment.end, :right)) {
    (some(before), some(after)) => (before.slope, after.slope)
    (some(before), none) => slopes_at_end(segment, before, @segment(before.end, :left))
    (none, some(after)) => slopes_at_end(segment, after, @segment(after.end, :right))
    (none, none) => (0.0, 0.0)
  }

  prove identical((one, other), jump.slopes_around(self, point, segment.end))

  // Comparing slopes instead would hide a jump between points that are very close or far apart. And
  // with the `not`, arithmetic that overflows to NaN counts as a jump.
  (a, b) = (one * segment.run, other * segment.run)
  not (segment.rise - max(a, b) <= @jump_size and min(a, b) - segment.rise <= @jump_size)
}

// Returns the outermost slopes that would be smooth at an end of the curve. It may go on bending as
// it did, by up to twice as much, since a molecule's repulsive wall keeps steepening.
fn slopes_at_end(last: Segment, near: Segment, beyond: Segment?) -> (F64, F64) {
  far = beyond else return (near.slope, near.slope)
  bend = (near.slope - far.slope) / (near.middle - far.middle)
  furthest = near.slope + 2.0 * bend * (last.middle - near.middle)
  (far.slope, furthest)
}

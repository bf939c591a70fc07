// What NOTES.md calls a jump, for the claims to use. None of this runs. It mustn't call the code in
// curve.stet that finds jumps, or one slip would change both.

import ./curve { Curve }

part proofs/jump

// The largest difference in energy that's put down to noise, which is 1% of the jump size. The code
// has its own `Curve.margin`, which the claims check against this.
pub spec fn noise_margin(jump_size: F64) -> F64 { jump_size / 100.0 }

// The curve jumps between this point and the next one that has an answer.
pub spec fn follows(curve: Curve, point: Int) -> Bool {
  opaque
  if not 0 <= point < curve.answers.size or curve.answers[point] is none { return false }
  next = curve.neighbor(point, :right) else return false

  (one, other) = slopes_around(curve, point, next)
  is_off(rise(curve, point, next), run(curve, point, next), one, other, curve.jump_size)
}

// The outermost slopes that would be smooth from `point` to `next`.
pub spec fn slopes_around(curve: Curve, point: Size, next: Size) -> (F64, F64) {
  if point >= curve.answers.size or next >= curve.answers.size { return (0.0, 0.0) }
  match (curve.neighbor(point, :left), curve.neighbor(next, :right)) {
    (some(before), some(after)) => (slope(curve, point, before), slope(curve, next, after))
    (none, none) => (0.0, 0.0)
    (some(before), none) => match curve.neighbor(before, :left) {
      some(far) => (slope(curve, before, far), bent_twice(curve, point, next, point, before, far))
      none => (slope(curve, point, before), slope(curve, point, before))
    }
    (none, some(after)) => match curve.neighbor(after, :right) {
      some(far) => (slope(curve, after, far), bent_twice(curve, point, next, next, after, far))
      none => (slope(curve, next, after), slope(curve, next, after))
    }
  }
}

// A change is more than `size` beyond what any slope from `one` to `other` would give.
spec fn is_off(change: F64, width: F64, one: F64, other: F64, size: F64) -> Bool {
  is_not_above = change - max(one * width, other * width) <= size
  is_not_below = min(one * width, other * width) - change <= size
  not (is_not_above and is_not_below)
}

// The slope from `point` to `next`, if the curve bent twice as much as it does through a, b and c.
spec fn bent_twice(curve: Curve, point: Int, next: Int, a: Int, b: Int, c: Int) -> F64 {
  bend = (slope(curve, a, b) - slope(curve, b, c)) / (middle(curve, a, b) - middle(curve, b, c))
  slope(curve, a, b) + 2.0 * bend * (middle(curve, point, next) - middle(curve, a, b))
}

spec fn slope(curve: Curve, from: Int, to: Int) -> F64 {
  rise(curve, from, to) / run(curve, from, to)
}

spec fn rise(curve: Curve, from: Int, to: Int) -> F64 { energy(curve, to) - energy(curve, from) }

spec fn run(curve: Curve, from: Int, to: Int) -> F64 { position(curve, to) - position(curve, from) }

spec fn middle(curve: Curve, from: Int, to: Int) -> F64 {
  position(curve, from) + run(curve, from, to) / 2.0
}

spec fn energy(curve: Curve, point: Int) -> F64 {
  if curve.answers.get(point) is some(kept) and kept is some(answer) { answer.energy } else { 0.0 }
}

spec fn position(curve: Curve, point: Int) -> F64 { curve.positions.get(point) else 0.0 }

// The definition could be wrong too, so the rest of this file is about the harm that it mustn't do.

// The positions are under a million, and rise or fall by at least a millionth each time.
spec fn is_ordinary_grid(curve: Curve) -> Bool {
  (every at in 0..curve.positions.size { position(curve, at).abs() <= 1e6 })
    and (goes_one_way(curve, true) or goes_one_way(curve, false))
}

spec fn goes_one_way(curve: Curve, is_rising: Bool) -> Bool {
  every to in 0..curve.positions.size {
    every from in 0..to {
      if is_rising { run(curve, from, to) >= 1e-6 } else { run(curve, from, to) <= -1e-6 }
    }
  }
}

// A step between two level stretches is found if it's over the jump size, and only then. That holds
// at the ends too, and however many points have failed around it.
pub proof fn step_is_found(curve: Curve, point: Size, next: Size, from: F64, to: F64) {
  require point < curve.answers.size, curve.answers[point] is not none
  require curve.neighbor(point, :right) == next
  require is_ordinary_grid(curve), from.abs() <= 1e9, to.abs() <= 1e9
  require every at, answer in curve.answers {
    if answer is not none {
      energy(curve, at) == if at <= point { from } else { to }
    }
  }

  claim curve.jumps_after(point) == (rise(curve, point, next).abs() > curve.jump_size)

  if curve.neighbor(point, :left) is some(before) {
    // The stretch on each side is level.
    level_has_no_slope(curve, point, before)
    if curve.neighbor(before, :left) is some(far) {
      level_has_no_bend(curve, point, next, point, before, far)
    }
  }

  if curve.neighbor(next, :right) is some(after) {
    level_has_no_slope(curve, next, after)
    if curve.neighbor(after, :right) is some(far) {
      level_has_no_bend(curve, point, next, next, after, far)
    }
  }

  (one, other) = slopes_around(curve, point, next)

  // So the step is compared with a level line.
  prove one == 0.0 and other == 0.0
  off_level(rise(curve, point, next), run(curve, point, next), one, other, curve.jump_size)
}

// No cliff hides inside a curve. If the slopes on each side are no steeper than `steepest`, a
// change that's larger than they allow is a jump. The 0.1% is room for rounding.
pub proof fn cliff_is_found(
  curve: Curve,
  before: Size,
  point: Size,
  next: Size,
  after: Size,
  steepest: F64,
) {
  require point < curve.answers.size, next < curve.answers.size, curve.answers[point] is not none
  require curve.neighbor(point, :left) == before, curve.neighbor(point, :right) == next
  require curve.neighbor(next, :right) == after
  require run(curve, point, next).abs() <= 1e9, rise(curve, point, next).abs() <= 1e9
  require steepest <= 1e9, 1e-20 <= curve.jump_size <= 1e9
  require slope(curve, point, before).abs() <= steepest, slope(curve, next, after).abs() <= steepest

  spec allowed = steepest * run(curve, point, next).abs() + curve.jump_size
  claim if rise(curve, point, next).abs() > 1.001 * allowed { curve.jumps_after(point) }

  off_cliff(
    rise(curve, point, next),
    run(curve, point, next),
    slope(curve, point, before),
    slope(curve, next, after),
    curve.jump_size,
    steepest,
  )
}

// No rounds are wasted inside a smooth curve, however steep. If the slope is between those on each
// side, as it is wherever a curve keeps bending one way, there's no jump.
pub proof fn bend_is_no_jump(curve: Curve, before: Size, point: Size, next: Size, after: Size) {
  require point < curve.answers.size, next < curve.answers.size, curve.answers[point] is not none
  require curve.neighbor(point, :left) == before, curve.neighbor(point, :right) == next
  require curve.neighbor(next, :right) == after
  require 1e-9 <= run(curve, point, next).abs() <= 1e9, rise(curve, point, next).abs() <= 1e3
  require curve.jump_size >= 1e-9

  spec left = slope(curve, point, before)
  spec right = slope(curve, next, after)
  claim if -1e12 <= min(left, right) <= slope(curve, point, next) <= max(left, right) <= 1e12 {
    not curve.jumps_after(point)
  }

  off_bend(rise(curve, point, next), run(curve, point, next), left, right, curve.jump_size)
}

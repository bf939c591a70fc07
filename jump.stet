// What NOTES.md calls a jump, for the claims to use. None of this runs. It mustn't call the code in
// curve.stet that finds jumps, or one slip would change both.

import ./curve { Curve }

// The curve jumps between this point and the next one that has an answer.
pub spec fn follows(curve: Curve, point: Int) -> Bool {
  opaque
  if not 0 <= point < curve.answers.size or curve.answers[point] is none { return false }
  next = curve.neighbor(point, :right) else return false

  (one, other) = match (curve.neighbor(point, :left), curve.neighbor(next, :right)) {
    (some(before), some(after)) => (slope(curve, point, before), slope(curve, next, after))
    (none, none) => (0.0, 0.0)
    (some(before), none) => match curve.neighbor(before, :left) {
      some(far) => (slope(curve, before, far), bent_twice(curve, point, next, point, before, far))
      none => (slope(curve, point, before), slope(curve, point, before))
    }
    (none, some(after)) => match curve.neighbor(after, :right) {
      some(far) => (slope(curve, after, far), bent_twice(curve, point, next, next, after, far))
      none => (slope(curve, next, after), slope(curve, next, after))
    }
  }

  rise = energy(curve, next) - energy(curve, point)
  run = position(curve, next) - position(curve, point)
  is_not_above = rise - max(one * run, other * run) <= curve.jump_size
  is_not_below = min(one * run, other * run) - rise <= curve.jump_size
  not (is_not_above and is_not_below)
}

// The slope from `point` to `next`, if the curve bent twice as much as it does through a, b and c.
spec fn bent_twice(curve: Curve, point: Int, next: Int, a: Int, b: Int, c: Int) -> F64 {
  bend = (slope(curve, a, b) - slope(curve, b, c)) / (middle(curve, a, b) - middle(curve, b, c))
  slope(curve, a, b) + 2.0 * bend * (middle(curve, point, next) - middle(curve, a, b))
}

spec fn slope(curve: Curve, from: Int, to: Int) -> F64 {
  (energy(curve, to) - energy(curve, from)) / (position(curve, to) - position(curve, from))
}

spec fn middle(curve: Curve, from: Int, to: Int) -> F64 {
  position(curve, from) + (position(curve, to) - position(curve, from)) / 2.0
}

spec fn energy(curve: Curve, point: Int) -> F64 {
  if curve.answers.get(point) is some(kept) and kept is some(answer) { answer.energy } else { 0.0 }
}

spec fn position(curve: Curve, point: Int) -> F64 { curve.positions.get(point) else 0.0 }

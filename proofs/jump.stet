// Lemmas about rounding, for the proofs in jump.stet.

part of jump

proof fn off_level(change: F64, width: F64, one: F64, other: F64, size: F64) {
  require one == 0.0, other == 0.0, width.abs() <= 1e7, change.abs() <= 1e10, size > 0.0

  claim is_off(change, width, one, other, size) == (change.abs() > size)

  prove one * width == 0.0 and other * width == 0.0
  prove change - max(one * width, other * width) == change
}

proof fn level_has_no_slope(curve: Curve, a: Size, b: Size) {
  require is_ordinary_grid(curve), a != b, a < curve.positions.size, b < curve.positions.size
  require energy(curve, a) == energy(curve, b), energy(curve, a).abs() <= 1e9

  claim slope(curve, a, b) == 0.0

  prove position(curve, a).abs() <= 1e6 and position(curve, b).abs() <= 1e6
  prove run(curve, a, b).abs() >= 1e-7
}

proof fn level_has_no_bend(curve: Curve, point: Size, next: Size, a: Size, b: Size, c: Size) {
  require is_ordinary_grid(curve), point < next < curve.positions.size
  require a < b < c < curve.positions.size or c < b < a < curve.positions.size
  require slope(curve, a, b) == 0.0, slope(curve, b, c) == 0.0

  claim bent_twice(curve, point, next, a, b, c) == 0.0

  prove position(curve, a).abs() <= 1e6
    and position(curve, b).abs() <= 1e6
    and position(curve, c).abs() <= 1e6
  prove position(curve, point).abs() <= 1e6 and position(curve, next).abs() <= 1e6
  prove run(curve, min(a, c), max(a, c)).abs() >= 1e-6
  prove (middle(curve, a, b) - middle(curve, b, c)).abs() >= 1e-7
  prove (middle(curve, point, next) - middle(curve, a, b)).abs() <= 1e7
  prove (slope(curve, a, b) - slope(curve, b, c)) / (middle(curve, a, b) - middle(curve, b, c))
    == 0.0
}

proof fn off_cliff(change: F64, width: F64, one: F64, other: F64, size: F64, steepest: F64) {
  require width.abs() <= 1e9, change.abs() <= 1e9, steepest <= 1e9, 1e-20 <= size <= 1e9
  require one.abs() <= steepest, other.abs() <= steepest

  claim if change.abs() > 1.001 * (steepest * width.abs() + size) {
    is_off(change, width, one, other, size)
  }
}

proof fn off_bend(change: F64, width: F64, one: F64, other: F64, size: F64) {
  require 1e-9 <= width.abs() <= 1e9, change.abs() <= 1e3, size >= 1e-9

  claim if -1e12 <= min(one, other) <= change / width <= max(one, other) <= 1e12 {
    not is_off(change, width, one, other, size)
  }

  if -1e12 <= min(one, other) <= change / width <= max(one, other) <= 1e12 {
    prove one.abs() <= 1e12 and other.abs() <= 1e12
    (low, high) = (min(one, other), max(one, other))
    steep_enough(change, width, high)
    shallow_enough(change, width, low)
    prove change - max(one * width, other * width) <= 1e-10 by {
      cases one * width <= other * width
    }

    prove min(one * width, other * width) - change <= 1e-10 by {
      cases one * width <= other * width
    }
  }
}

proof fn steep_enough(change: F64, width: F64, high: F64) {
  require 1e-9 <= width.abs() <= 1e9,
    change.abs() <= 1e3,
    change / width <= high,
    high.abs() <= 1e12

  claim if width > 0.0 { change - high * width <= 1e-10 } else { high * width - change <= 1e-10 }

  if width > 0.0 {
    prove change / width * width - 1e-11 <= high * width
  } else {
    prove change / width * width + 1e-11 >= high * width
  }
}

proof fn shallow_enough(change: F64, width: F64, low: F64) {
  require 1e-9 <= width.abs() <= 1e9, change.abs() <= 1e3, low <= change / width, low.abs() <= 1e12

  claim if width > 0.0 { low * width - change <= 1e-10 } else { change - low * width <= 1e-10 }

  if width > 0.0 {
    prove change / width * width + 1e-11 >= low * width
  } else {
    prove change / width * width - 1e-11 <= low * width
  }
}

// Returns the points after which the curve jumps. A NaN stands for a point with no answer.
fn jumps(positions: [F64], energy: fn(F64) -> F64) -> List<Int> {
  var curve = Curve.new(positions, jump_size: 0.01)
  for point, position in positions {
    if energy(position).is_nan() { continue }
    _ = curve.offer(point, Answer { energy: energy(position), error: 0.0, round: point + 1 })
  }

  List.filled_by(positions.size, point => point).filter(point => curve.jumps_after(point))
}

fn counting(count: Int) -> List<F64> { List.filled_by(count, i => F64(i)) }

// A Morse curve for the hydrogen molecule, in hartrees and angstroms.
fn morse(length: F64) -> F64 {
  0.174 * (1.0 - (-1.94 * (length - 0.74)).exp()).powi(2) - 1.174
}

test "a bond's steep wall isn't a jump, in either direction" {
  lengths = List.filled_by(30, i => 0.2 + 0.1 * F64(i))
  expect jumps(each(lengths, lengths.reversed()), morse) == []
}

test "uneven spacing isn't a jump" {
  bend = each(0.0, 1.0)
  expect jumps([0.0, 0.1, 5.0, 5.2, 5.3, 9.0], x => 3.0 * x + bend * x * x) == []
}

test "a corner where two states cross isn't a jump" {
  expect jumps(counting(10), x => -(x - 4.3).abs()) == []
}

test "a step is found wherever it is, up or down, and nowhere else" {
  left = each(0..7)
  step = each(0.011, -0.011, 5.0)
  expect jumps(counting(8), x => 2.0 * x + if x > F64(left) { step } else { 0.0 }) == [left]
}

test "a step under the jump size is let go" {
  expect jumps(counting(8), x => 2.0 * x + if x > 3.0 { 0.009 } else { 0.0 }) == []
}

test "an end may bend up to twice as much as before, or go back to the slope before last" {
  // The slopes of x * x so far are 1, 3 and 5. So the last may be from 3 to 9, give or take 0.01.
  (rise, is_jump) = each((2.98, true), (2.995, false), (9.005, false), (9.02, true))
  sign = each(1.0, -1.0)
  energies = [0.0, 1.0, 4.0, 9.0, 9.0 + rise].map(energy => sign * energy)
  lengths = each(counting(5), counting(5).map(x => -x))
  expect jumps(lengths, x => energies[x.abs().to_int_clamped(0, 4)]).has(3) == is_jump
  expect jumps(lengths, x => energies[4 - x.abs().to_int_clamped(0, 4)]).has(0) == is_jump
}

test "a stray point at either end of a bond's curve is a jump" {
  lengths = List.filled_by(30, i => 1.0 + 0.1 * F64(i))
  (stray, left) = each((0, 0), (29, 28))
  error = each(0.02, -0.02)
  expect jumps(lengths, x => morse(x) + if x == lengths[stray] { error } else { 0.0 }) == [left]
}

test "a step of exactly the jump size is let go, and the next larger one isn't" {
  count = each(2..7)
  step = each(0.01, -0.01)
  larger = step.nextafter(2.0 * step)
  expect jumps(counting(count), x => if x < F64(count / 2) { 0.0 } else { step }).is_empty()
  expect jumps(counting(count), x => if x < F64(count / 2) { 0.0 } else { larger })
    .has(count / 2 - 1)
}

test "one stray point is a jump on each side" {
  expect jumps(counting(9), x => if x == 4.0 { 1.0 } else { 0.0 }) == [3, 4]
}

test "a point that has no answer neither hides a jump nor makes one" {
  expect jumps(counting(7), x => if x == 3.0 { F64.nan() } else if x < 3.0 { 0.0 } else { 7.0 })
    == [2]
  expect jumps(counting(7), x => if x == 2.0 or x == 3.0 { F64.nan() } else { x * x }) == []
}

test "two points on their own are compared with a level line" {
  expect jumps(counting(2), x => 0.02 * x) == [0]
  expect jumps(counting(2), x => 0.005 * x) == []
}

test "energies too far apart to subtract are a jump" {
  expect jumps(counting(4), x => if x < 2.0 { -1e308 } else { 1e308 }) == [1]
}

test "a cliff is found however close together or far apart its points are" {
  (near, far) = each((1e-320, 2e-320), (1e308, 1.1e308))
  expect jumps([-near, near], x => 5.0 * x.sign()) == [0]
  expect jumps([-far, -near, near, far], x => 5.0 * x.sign()).has(1)
}

test "there's no jump off the ends" {
  expect not Curve.new([1.0], 0.01).jumps_after(each(Int.min_value(), -1, 0, Int.max_value()))
}

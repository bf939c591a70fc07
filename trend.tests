const ample = Goal { error: 1e-8, rounds_left: 200 }

// Returns the trend of one full window, which has a round for each error.
fn trend_of(energies: [F64], errors: [F64], goal: Goal = ample) -> Trend {
  var watch = Watch.new(errors.size, margin: 0.0), trend = Trend.progressing
  for round, error in errors {
    expect trend == :progressing
    trend = watch.observe(Reading { energy: energies[round], error }, goal)
  }

  trend
}

// Returns a formula's values in eight rounds.
fn eight(value: fn(Int) -> F64) -> List<F64> { List.filled_by(8, round => value(round)) }

test "a quickly shrinking error is progress, even if the energy swings" {
  expect trend_of(eight(n => -76.0 + (each(0.5, -0.5)).powi(n)), eight(n => (0.5).powi(n)))
    == :progressing
}

test "a cycle of energies is oscillation" {
  period = each(2, 3, 4)
  expect trend_of(eight(n => -76.0 + F64(n % period)), eight(_ => 0.3)) == :oscillating
}

test "a swing that dies away slowly is oscillation, however many rounds are left" {
  goal = Goal { error: 1e-8, rounds_left: 1_000_000 }
  expect trend_of(eight(n => (-0.98).powi(n)), eight(n => (0.98).powi(n)), goal) == :oscillating
}

test "an energy that climbs as the error grows is oscillation" {
  expect trend_of(eight(n => -76.0 + 1e-4 * (2.25).powi(n)), eight(n => 0.01 * (1.5).powi(n)))
    == :oscillating
}

test "a real swing is oscillation, though its first round lowers the energy" {
  // Four hydrogen atoms 6.4 bohr apart, by Hartree-Fock in STO-3G, from the answer at 6.2.
  energies = [
    -1.267916, -1.269372, -1.269362, -1.269252, -1.268217, -1.258696, -1.180878, -0.870003,
  ]
  errors = [0.01232, 0.01304, 0.03619, 0.1099, 0.3344, 0.981, 2.325, 3.532]
  expect trend_of(energies, errors) == :oscillating
}

test "an error that stays put is a stall, and rounding in the energy isn't a swing" {
  expect trend_of(eight(_ => -76.0), eight(_ => 1e-5)) == :stalled
  expect trend_of(eight(n => -76.0 + 3e-14 * F64(n % 2)), eight(_ => 1e-5)) == :stalled
}

test "a slow calculation has stalled only if it won't finish in time" {
  // At 2% a round, the error needs 905 more rounds.
  (rounds_left, expected) = each((900, Trend.stalled), (910, Trend.progressing))
  goal = Goal { error: 1e-8, rounds_left }
  expect trend_of(eight(n => (0.96).powi(n)), eight(n => (0.98).powi(n)), goal) == expected
}

test "a growing error is progress while the energy slides downhill" {
  expect trend_of(eight(n => 1.0 - (1.2).powi(n)), eight(n => 0.01 * (1.1).powi(n))) == :progressing
  over_the_top = [0.1, 0.2, 0.3, 0.35, 0.35, 0.3, 0.2, 0.1]
  expect trend_of(eight(n => -F64(n)), over_the_top) == :progressing
}

test "one bad round doesn't hide progress" {
  bad = each(0..8)
  expect trend_of(
    eight(n => F64(n % 2)),
    eight(n => (0.6).powi(n) * if n == bad { 30.0 } else { 1.0 }),
  ) == :progressing
}

test "only the latest rounds count, and a reset forgets those too" {
  var watch = Watch.new(4, margin: 0.0)
  for error in [1.0, 0.1, 0.01, 0.001, 0.001, 0.001] {
    expect watch.observe(Reading { energy: 0.0, error }, ample) == :progressing
  }

  stuck = Reading { energy: 0.0, error: 0.001 }
  expect watch.observe(stuck, ample) == :stalled
  watch.reset()
  expect watch.observe(stuck, ample) == :progressing
}

test "the goal itself is small enough, but not with an energy that's no number" {
  var watch = Watch.new(8, margin: 0.0)
  bad = each(F64.nan(), F64.infinity())
  expect watch.observe(Reading { energy: -1.0, error: 1e-8 }, ample) == :settled
  expect watch.observe(Reading { energy: bad, error: 0.0 }, ample) == :broken
  expect watch.observe(Reading { energy: -1.0, error: bad }, ample) == :broken
}

// The rest of these tests come at each rule's limit from both sides.

const swing = [0.0, 1.0, 0.0, 1.0, 0.0, 1.0, 0.0, 1.0]

test "the error has to halve, as a geometric mean" {
  expect trend_of(swing, [1.0, 1.0, 0.5, 0.5]) == :progressing
  expect trend_of(swing, [1.0, 1.0, 0.501, 0.5]) == :oscillating
  expect trend_of(swing, [1.0, 1.0, 2.0, 0.12]) == :progressing
}

test "every round of each half counts, and the middle one of an odd window doesn't" {
  low = each(4..8)
  expect trend_of(swing, eight(n => if n == low { 0.06 } else { 1.0 })) == :progressing
  expect trend_of(swing, [1.0, 1.0, each(0.001, 1000.0), 0.49, 0.49]) == :progressing
  expect trend_of(swing, [1.0, 1.0, each(0.001, 1000.0), 0.51, 0.51]) == :oscillating
}

test "one turn isn't oscillation, and two are, even with level rounds between them" {
  errors = List.filled(6, 0.5)
  expect trend_of([0.0, 1.0, 2.0, 1.0, 0.0, -1.0], errors) == :stalled
  expect trend_of([0.0, 1.0, 1.0, 0.0, 0.0, 1.0], errors) == :oscillating
}

test "a climb is only oscillation if the energy rises in the last round and the error grows" {
  expect trend_of([0.0, 1.0, 2.0, 3.0], [1.0, 1.0, 1.0, 1.001]) == :oscillating
  expect trend_of([0.0, 1.0, 2.0, 3.0], [1.0, 1.0, 1.0, each(1.0, 0.999)]) == :stalled
  expect trend_of([0.0, 1.0, 1.0, 3.0], [1.0, 2.0, 3.0, 4.0]) == :oscillating
  expect trend_of([0.0, 1.0, 2.0, each(2.0, 1.0)], [1.0, 2.0, 3.0, 4.0]) == :stalled
  expect trend_of(List.filled(4, each(-76.0, 0.0)), [1.0, 2.0, 3.0, 4.0]) == :stalled
}

test "the error of a climb may have grown in the last round, or over the window" {
  dip = [2.0, 1.0, 0.0, 1.0]
  expect trend_of(dip, each([1.0, 1.0, 0.98, 0.99], [1.0, 1.0, 1.02, 1.01])) == :oscillating
  expect trend_of(dip, [1.0, 1.0, 0.98, 0.98]) == :stalled
}

test "one rise doesn't disturb a calculation that's in time" {
  expect trend_of([2.0, 1.0, 0.0, 1.0], [1.0, 0.8, 0.6, 0.61]) == :progressing
}

test "a slide is only progress if the energy falls in every round and the error grows twice running" {
  downhill = [3.0, 2.0, 1.0, 0.0]
  expect trend_of(downhill, each([1.0, 2.0, 3.0, 3.0], [1.0, 1.0, 2.0, 3.0])) == :progressing
  expect trend_of(downhill, each([1.0, 2.0, 2.0, 3.0], [1.0, 2.0, 1.0, 2.0])) == :stalled
  expect trend_of([3.0, 2.0, 2.0, 0.0], [1.0, 2.0, 3.0, 4.0]) == :stalled
}

test "a swing counts once it's over 16 times the rounding error" {
  (size, expected) = each((15.0, Trend.stalled), (17.0, Trend.oscillating))
  level = each(-64.0, 64.0)
  energies = swing.map(turn => level * (1.0 + turn * size * F64.epsilon()))
  expect trend_of(energies, List.filled(8, 0.5)) == expected
}

test "a slow calculation's rate is measured to the round, in a window of any size" {
  patience = each(4..9)
  errors = List.filled_by(patience, n => (0.9).powi(n))
  error = errors[patience - 1] * (0.9).pow(100.5)
  (rounds_left, expected) = each((100, Trend.stalled), (101, Trend.progressing))
  expect trend_of(List.filled(patience, 0.0), errors, Goal { error, rounds_left }) == expected
}

const ample = Goal { error: 1e-8, rounds_left: 200 }

// Returns the trend after a full window of eight rounds.
fn trend_of(energy: fn(Int) -> F64, error: fn(Int) -> F64, goal: Goal = ample) -> Trend {
  var watch = Watch.new(8), trend = Trend.progressing
  for round in 0..8 {
    expect trend == :progressing
    trend = watch.observe(Reading { energy: energy(round), error: error(round) }, goal)
  }

  trend
}

test "a quickly shrinking error is progress, even if the energy swings" {
  expect trend_of(n => -76.0 + (each(0.5, -0.5)).powi(n), n => (0.5).powi(n)) == :progressing
}

test "a cycle of energies is oscillation" {
  period = each(2, 3, 4)
  expect trend_of(n => -76.0 + F64(n % period), _ => 0.3) == :oscillating
}

test "a swing that dies away slowly is oscillation, however many rounds are left" {
  goal = Goal { error: 1e-8, rounds_left: 1_000_000 }
  expect trend_of(n => (-0.98).powi(n), n => (0.98).powi(n), goal) == :oscillating
}

test "an energy that climbs as the error grows is oscillation" {
  expect trend_of(n => -76.0 + 1e-4 * (2.25).powi(n), n => 0.01 * (1.5).powi(n)) == :oscillating
}

test "an error that stays put is a stall, and rounding in the energy isn't a swing" {
  expect trend_of(_ => -76.0, _ => 1e-5) == :stalled
  expect trend_of(n => -76.0 + 3e-14 * F64(n % 2), _ => 1e-5) == :stalled
}

test "a slow calculation has stalled only if it won't finish in time" {
  // At 2% a round, the error needs 905 more rounds.
  (rounds_left, expected) = each((900, Trend.stalled), (910, Trend.progressing))
  goal = Goal { error: 1e-8, rounds_left }
  expect trend_of(n => (0.96).powi(n), n => (0.98).powi(n), goal) == expected
}

test "a growing error is progress while the energy slides downhill" {
  expect trend_of(n => 1.0 - (1.2).powi(n), n => 0.01 * (1.1).powi(n)) == :progressing
  over_the_top = [0.1, 0.2, 0.3, 0.35, 0.35, 0.3, 0.2, 0.1]
  expect trend_of(n => -F64(n), n => over_the_top[n]) == :progressing
}

test "one bad round doesn't hide progress" {
  bad = each(0..8)
  expect trend_of(n => F64(n % 2), n => (0.6).powi(n) * if n == bad { 30.0 } else { 1.0 })
    == :progressing
}

test "only the latest rounds count, and a reset forgets those too" {
  var watch = Watch.new(4)
  for error in [1.0, 0.1, 0.01, 0.001, 0.001, 0.001] {
    expect watch.observe(Reading { energy: 0.0, error }, ample) == :progressing
  }

  stuck = Reading { energy: 0.0, error: 0.001 }
  expect watch.observe(stuck, ample) == :stalled
  watch.reset()
  expect watch.observe(stuck, ample) == :progressing
}

test "the goal itself is small enough, but not with an energy that's no number" {
  var watch = Watch.new(8)
  bad = each(F64.nan(), F64.infinity())
  expect watch.observe(Reading { energy: -1.0, error: 1e-8 }, ample) == :settled
  expect watch.observe(Reading { energy: bad, error: 0.0 }, ample) == :broken
  expect watch.observe(Reading { energy: -1.0, error: bad }, ample) == :broken
}

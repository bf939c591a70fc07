// Runs calculations whose fate is known from their formulas, and checks that the library does them
// no harm. It knows nothing of how the library judges them.

import random
import ../nurse { Scan, Settings }
import ../orders { Step }
import ../trend { Reading }

type Patience = Int where 4 <= it <= 12
type Percent = Int where 1 <= it <= 95
type Digits = Int where 1 <= it <= 7
type Spare = Int where 0 <= it <= 40
type GoodPlaces = Int where 5 <= it <= 17

const tolerance = 1e-8

// Breakdowns are the quickest way to a smaller step, at one round each.
fn scan_at(
  step: Step,
  rounds_left: Int,
  patience: Patience,
  is_point_budget: Bool,
  limit: F64 = tolerance,
) -> Scan {
  budget = Int(step) + rounds_left
  (point_budget, scan_budget) = if is_point_budget { (budget, 10_000) } else { (10_000, budget) }
  settings = Settings { tolerance: limit, jump_size: 0.01, point_budget, scan_budget, patience }
  var scan = Scan.new([1.0], settings)
  for round in 1..=Int(step) { _ = scan.report(round, F64.nan(), 0.0) }
  scan
}

test "a steady calculation that the budgets can pay for gets no remedy, and is accepted" (
  step: Step,
  rate: Percent,
  digits: Digits,
  spare: Spare,
  patience: Patience,
  is_point_budget: Bool,
  good_places: GoodPlaces,
  is_near_zero: Bool,
  seed: u64,
) {
  // The 1.234 keeps each error clear of a tie with the tolerance.
  var error = 1.234 * tolerance * (10.0).powi(digits), needed = 1
  while error * (F64(rate) / 100.0).powi(needed - 1) > tolerance { needed += 1 }
  check = if step is :full { 0 } else { 1 }

  // It mustn't matter where the energy's zero is, or that its last digits are noise.
  level = if is_near_zero { 0.0 } else { -76.0 }
  var rng = random.new(seed)

  var scan = scan_at(step, needed + check + spare, patience, is_point_budget)
  while scan.order() is some(order) {
    noise = rng.float() * (0.1).powi(good_places)
    _ = scan.report(order.round, level + error * error + noise, error)
    expect scan.order()?.action is none | some(:carry_on | :aids_off)
    error *= F64(rate) / 100.0
  }

  expect scan.outcome(0)?.status is some(:accepted(_))
}

type SlowPercent = Int where 85 <= it <= 99
type Budget = Int where 0 <= it <= 400

test "a steady calculation isn't called hopeless, however small its budget or noisy its energy" (
  rate: SlowPercent,
  budget: Budget,
  patience: Patience,
  is_point_budget: Bool,
  good_places: GoodPlaces,
  seed: u64,
) {
  // With the smaller error, the true energy hardly changes and the noise is all that's seen.
  var error = each(1.0, 1e-5), rng = random.new(seed)
  noise = each(0.0, (0.1).powi(good_places))

  var scan = scan_at(:full, budget, patience, is_point_budget)
  while scan.order() is some(order) {
    _ = scan.report(order.round, -76.0 + error * error + noise * rng.float(), error)
    error *= 1.0 - order.step.fraction() * (1.0 - F64(rate) / 100.0)
  }

  expect scan.outcome(0)?.status is not some(:failed(:no_remedy_left))
}

type FirstBudget = Int where 1 <= it <= 60

test "a calculation that more rounds would solve isn't called hopeless, wherever it's cut off" (
  step: Step,
  rate: Percent,
  point_budget: FirstBudget,
  patience: Patience,
) {
  settings = Settings { tolerance, jump_size: 0.01, point_budget, scan_budget: 10_000, patience }
  var scan = Scan.new([1.0, 2.0], settings), error = 1.0

  // Only one remedy works at the first point. The budget is raised while the second one waits.
  while scan.order() is some(order) {
    if order.point == 1 {
      scan.set_budgets(1000, 10_000)
      _ = scan.report(order.round, -76.0, 0.0)
    } else if order.start is :fresh_guess and (order.step == step or order.action is :aids_off) {
      _ = scan.report(order.round, -76.0, error)
      error *= F64(rate) / 100.0
    } else {
      _ = scan.report(order.round, F64.nan(), 0.0)
    }
  }

  expect scan.outcome(0)?.status is some(:accepted(_) | :failed(:too_slow))
}

type Hairs = Int where 1 <= it <= 20
type Drift = still | rising | wobbling

// Returns the number that's this many rounding errors above the limit.
fn above(limit: F64, hairs: Int) -> F64 { F64.from_bits(limit.bits() + u64(hairs)) }

test "an error that isn't falling is never left to run, however near its goal it is" (
  step: Step,
  multiple: Percent,
  digits: Digits,
  hairs: Hairs,
  drift: Drift,
  spare: Spare,
  patience: Patience,
) {
  // The goal is the tolerance, or the aim of a smaller step.
  limit = F64(multiple) * (0.1).powi(4 + digits)
  goal = if step is :full or each(true, false) { limit } else { limit * step.fraction() / 4.0 }

  // A wobble can leave the later half of the rounds lower, but not twice running.
  rounds = if drift is :wobbling { patience + 1 } else { patience }
  var scan = scan_at(step, rounds + spare, patience, is_point_budget: true, limit: limit)
  for n in 0..rounds {
    more = match drift {
      :still => 0
      :rising => n
      :wobbling => (n + 1) % 2
    }

    trend = scan.report(Int(step) + 1 + n, -76.0, above(goal, hairs + more)).trend
    if trend is not :progressing {
      // An aid is switched off early if only the check's round is left.
      is_last_chance = trend is :settled and n == rounds + spare - 2
      expect is_last_chance or (n >= patience - 1 and trend is :stalled | :settled)
      return
    }
  }

  panic("it was still called progressing")
}

type Pause = Int where 1 <= it <= 3

test "an error that's still falling by its last bits is left to reach the tolerance" (
  pause: Pause,
  patience: Patience,
) {
  // This has the same logarithm as the next six numbers above it.
  limit = 1e-6
  var scan = scan_at(:full, 1000, patience, is_point_budget: true, limit: limit)

  // It's a hair above the tolerance when it's first judged.
  rounds = patience + 1
  for round in 1..=rounds {
    _ = scan.report(round, -76.0, above(limit, (rounds - round).ceil_div(pause)))
  }

  expect scan.outcome(0)?.status is some(:accepted(_))
}

type Fading = Int where 0 <= it <= 30
type Growth = Int where 120 <= it <= 400
type Smallness = Int where 0 <= it <= 40

// Two variables in a bowl. A full step leaves a fraction of the first, and overshoots the second.
test "a swing that grows gets smaller steps from the same start, however it begins" (
  fading: Fading,
  growth: Growth,
  smallness: Smallness,
  patience: Patience,
) {
  (soft, stiff) = (1.0 - F64(fading) / 100.0, 1.0 + F64(growth) / 100.0)
  var x = 0.1, y = 0.1 * (0.8).powi(smallness)

  // The first point is there to give the second another start to turn to.
  settings = Settings { tolerance, jump_size: 0.01, point_budget: 200, scan_budget: 200, patience }
  var scan = Scan.new([1.0, 2.0], settings)
  _ = scan.report(1, -76.0, 0.0)

  start = scan.order()?.start
  var readings = List<Reading>()
  while scan.order() is some(order) and order.action is :begin | :carry_on {
    energy = -76.0 + (soft * x * x + stiff * y * y) / 2.0
    error = (soft * x).hypot(stiff * y)
    _ = scan.report(order.round, energy, error)
    readings.push(Reading { energy, error })
    (x, y) = (x - soft * x, y - stiff * y)
  }

  next = scan.order() else panic("the scan is over")
  expect next.start == start and next.step == :half

  (first, last) = (readings[0], readings[readings.size - 1])
  is_worse_off = last.error > first.error and last.energy - first.energy > 0.0001
  expect next.action == if is_worse_off { :restart } else { :smaller_steps }
}

type Stiffness = Int where 21 <= it <= 240
type Rim = Int where 2 <= it <= 1000
type Origin = fresh_guess | neighbor | second_approach

// Returns a scan that's about to load such a start, and has no other start for that point.
fn scan_from(origin: Origin, patience: Patience) -> Scan {
  budget = 10_000
  var scan = Scan.new(if origin is :fresh_guess { [1.0] } else { [1.0, 2.0] }, Settings {
    tolerance,
    jump_size: 0.01,
    point_budget: budget,
    scan_budget: budget,
    patience,
  })

  if origin is :neighbor {
    // The first point breaks down at every step size, and then the second can rescue it.
    for round in 1..=5 { _ = scan.report(round, F64.nan(), 0.0) }
    _ = scan.report(6, -76.0, 0.0)
  } else if origin is :second_approach {
    _ = scan.report(1, -75.0, 0.0)
    _ = scan.report(2, -76.0, 0.0)
  }

  scan
}

// Full steps overshoot this bowl, and nothing comes back from beyond its rim.
test "a start that small enough steps would solve isn't lost to larger ones" (
  stiffness: Stiffness,
  rim: Rim,
  origin: Origin,
  patience: Patience,
) {
  var scan = scan_from(origin, patience), x = 0.0
  while scan.order() is some(order) {
    if order.action.loads_start() { x = 1.0 }
    within = x.clamp(-F64(rim), F64(rim))
    change = -F64(stiffness) / 10.0 * within
    verdict = scan.report(order.round, -76.0 + within * within, change.abs()).verdict
    if x == within { x += order.step.fraction() * change }
    if verdict is :accepted { return }
    expect verdict == :working
  }

  panic("the point had no rounds")
}

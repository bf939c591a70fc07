// Runs a scan of one point to its end, and checks its remedies and its outcome round by round.

import ../nurse { Outcome, Settings }
import ../orders { Action, Step }
import ../trend { Trend }
import ./helpers { run, scan_of, tight, usual }

// `changes` has every order after the first that doesn't just carry on. `trends` is by round.
data Story { changes: List<(Int, Action, Step)>, trends: Map<Int, Trend>, outcome: Outcome }

// `calculate` takes the round's number and the answer x, and returns the energy and the change
// that's proposed. A fresh guess is 1.
fn refine(calculate: fn(Int, F64) -> (F64, F64), settings: Settings = usual) -> Story {
  var scan = scan_of(1, settings), x = 0.0
  rounds = run(edit scan, (order, _) => {
    if order.action.loads_start() { x = 1.0 }
    (energy, change) = calculate(order.round, x)
    x += order.step.fraction() * change
    (energy, change.abs())
  })

  var changes = List<(Int, Action, Step)>(), trends = Map<Int, Trend>()
  for i, round in rounds {
    expect round.from is none
    if round.action is not :begin | :carry_on { changes.push((i + 1, round.action, round.step)) }
    trends[i + 1] = round.trend
  }

  Story { changes, trends, outcome: scan.outcome(0) else panic("no such point") }
}

const only_smaller_steps: List<(Int, Action, Step)> = [
  (9, :smaller_steps, :half),
  (17, :smaller_steps, :quarter),
  (25, :smaller_steps, :eighth),
  (33, :smaller_steps, :sixteenth),
]

test "a point that full steps throw too far out is solved by half steps from its start" {
  result =
    refine((_, x) => if x.abs() <= 10.0 { (x * x, -3.0 * x) } else { (100.0, 50.0 * x / x.abs()) })
  expect result.trends[8] == :stalled
  expect result.changes == [(9, :restart, :half), (42, :aids_off, :full)]
  expect result.outcome.status is :accepted(answer) and answer.round == 42
}

test "loading the start again sets a new first round" {
  result = refine((round, _) => if round == 1 { (0.0, 1.0) } else { (0.001, 2.0) })
  expect result.changes[0] == (9, :restart, :half)
  expect result.changes[1..] == only_smaller_steps[1..]
  expect result.outcome == Outcome { status: :failed(:no_remedy_left), rounds: 40 }
}

test "a calculation isn't worse off if its energy hardly rose, or its error is no larger" {
  later = each((0.00005, 2.0), (0.001, 1.0))
  expect refine((round, _) => if round == 1 { (0.0, 1.0) } else { later }).changes
    == only_smaller_steps
}

test "a change of step doesn't set a new first round" {
  (later, action) = each(((-0.5, 0.95), Action.smaller_steps), ((1.0, 2.0), Action.restart))
  result = refine((round, _) => if round == 1 {
    (0.0, 1.0)
  } else if round <= 9 {
    (-1.0, 0.9)
  } else {
    later
  })

  expect result.changes[..2] == [(9, :smaller_steps, :half), (17, action, :quarter)]
}

// The error falls by 5% in every round with a full step.
fn creep(_round: Int, x: F64) -> (F64, F64) { (x * x, -0.05 * x) }

test "a point that only needs more rounds is too slow" {
  result = refine(creep, tight)
  expect result.changes == only_smaller_steps
  expect result.outcome == Outcome { status: :failed(:too_slow), rounds: 40 }

  status = refine(creep, Settings { ..usual, point_budget: 400 }).outcome.status
  expect status is :accepted(answer) and answer.round == 302
}

test "a slow point that has spent a budget blames that budget" {
  expect refine(creep, Settings { ..usual, point_budget: 40 }).outcome.status
    == :failed(:point_budget_spent)
  expect refine(creep, Settings { ..tight, scan_budget: 30 }).outcome.status
    == :failed(:scan_budget_spent)
}

test "a point is too slow even if only its first calculation was" {
  result = refine((round, x) => if round <= 8 { creep(round, x) } else { (0.0, 0.03) }, tight)
  expect result.outcome == Outcome { status: :failed(:too_slow), rounds: 40 }
}

test "a point isn't too slow if its error never fell in all the rounds that it was judged on" {
  errors = [1.0, 0.99, 0.98, 0.98, 0.97, 0.96, 0.95]
  result = refine((round, _) => (0.0, errors.get(round - 1) else 0.94), tight)
  expect result.outcome == Outcome { status: :failed(:no_remedy_left), rounds: 40 }
}

// The error falls by 1% in every round, and the energy is higher by `swing` in odd ones.
fn slow_with_swing(swing: F64, settings: Settings) -> Story {
  refine((round, _) => (-76.0 + swing * F64(round % 2), 1e-5 * (0.99).powi(round)), settings)
}

test "noise in the energy changes a slow point's trend, but not its orders or its reason" {
  (noise, trend) = each((0.0, Trend.stalled), (1e-12, Trend.oscillating))
  result = slow_with_swing(noise, tight)
  expect result.trends[each(8, 16, 24, 32, 40)] == trend
  expect result.changes == only_smaller_steps
  expect result.outcome == Outcome { status: :failed(:too_slow), rounds: 40 }
  expect slow_with_swing(noise, usual).outcome.status is :accepted(answer) and answer.round == 688
}

test "a point whose energy really swings isn't too slow, and a larger budget doesn't help it" {
  expect slow_with_swing(0.001, each(tight, usual)).outcome
    == Outcome { status: :failed(:no_remedy_left), rounds: 40 }
}

test "an error that's stuck a hair above the tolerance has stalled, and gets half steps" {
  (tolerance, stuck) = each(
    (1e-6, 1.0000000000000004e-6),
    (3e-8, 3.0000000000000004e-8),
    (1e-7, 1.0000000000000001e-7),
    (1e-6, 1.0000001e-6),
  )
  result = refine((round, _) => (0.0, if round <= 8 { stuck } else { 0.0 }), Settings {
    ..tight,
    tolerance,
  })

  expect result.trends[8] == :stalled
  expect result.changes == [(9, :smaller_steps, :half), (10, :aids_off, :full)]
  expect result.outcome.status is :accepted(answer) and answer.round == 10
}

test "an error that's stuck a hair above a smaller step's aim gets its check" {
  stuck = 1.2500000000000002e-7
  result = refine(
    (round, _) => (0.0, if round == 1 { F64.nan() } else if round <= 9 { stuck } else { 0.0 }),
    Settings { ..tight, tolerance: 1e-6 },
  )
  expect result.trends[9] == :settled
  expect result.changes == [(2, :restart, :half), (10, :aids_off, :full)]
  expect result.outcome.status is :accepted(answer) and answer.round == 10
}

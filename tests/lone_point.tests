// Runs a scan of one point to its end, and checks its remedies and its outcome round by round.

import ../nurse { Outcome, Settings }
import ../orders { Action }
import ./helpers { only_smaller_steps, refine, tight }

test "a point that full steps throw too far out is solved by half steps from its start" {
  result =
    refine((_, x) => if x.abs() <= 10.0 { (x * x, -3.0 * x) } else { (100.0, 50.0 * x / x.abs()) })
  expect result.trends[8] == :stalled
  expect result.changes == [(9, :restart, :half), (42, :aids_off, :full)]
  expect result.outcome.status is :accepted(answer) and answer.round == 42
}

test "loading the start again sets a new first round" {
  result = refine((round, _) => if round == 1 { (0.0, 1.0) } else { (0.001, 2.0) })
  expect result.changes[0] == (9, :restart, :half)
  expect result.changes[1..] == only_smaller_steps[1..]
  expect result.outcome == Outcome { status: :failed(:no_remedy_left), rounds: 40 }
}

test "a calculation isn't worse off if its energy hardly rose, or its error is no larger" {
  later = each((0.00005, 2.0), (0.001, 1.0))
  expect refine((round, _) => if round == 1 { (0.0, 1.0) } else { later }).changes
    == only_smaller_steps
}

test "a change of step doesn't set a new first round" {
  (later, action) = each(((-0.5, 0.95), Action.smaller_steps), ((1.0, 2.0), Action.restart))
  result = refine((round, _) => if round == 1 {
    (0.0, 1.0)
  } else if round <= 9 {
    (-1.0, 0.9)
  } else {
    later
  })

  expect result.changes[..2] == [(9, :smaller_steps, :half), (17, action, :quarter)]
}

test "an error that's stuck a hair above the tolerance has stalled, and gets half steps" {
  (tolerance, stuck) = each(
    (1e-6, 1.0000000000000004e-6),
    (3e-8, 3.0000000000000004e-8),
    (1e-7, 1.0000000000000001e-7),
    (1e-6, 1.0000001e-6),
  )
  result = refine((round, _) => (0.0, if round <= 8 { stuck } else { 0.0 }), Settings {
    ..tight,
    tolerance,
  })

  expect result.trends[8] == :stalled
  expect result.changes == [(9, :smaller_steps, :half), (10, :aids_off, :full)]
  expect result.outcome.status is :accepted(answer) and answer.round == 10
}

test "an error that's stuck a hair above a smaller step's aim gets its check" {
  stuck = 1.2500000000000002e-7
  result = refine(
    (round, _) => (0.0, if round == 1 { F64.nan() } else if round <= 9 { stuck } else { 0.0 }),
    Settings { ..tight, tolerance: 1e-6 },
  )
  expect result.trends[9] == :settled
  expect result.changes == [(2, :restart, :half), (10, :aids_off, :full)]
  expect result.outcome.status is :accepted(answer) and answer.round == 10
}

// What one point gets when it has no other start: its trends, its smaller steps, the check with the
// aid off, and going back to its start.

import ../curve { Answer }
import ../nurse { Outcome, Reply, Settings }
import ../orders { Action, Step }
import ../trend { Trend }
import ./helpers {
  hasty, next_move, only_smaller_steps, oscillate, refine, scan_of, stall, status, tell, tight,
  waiting,
}

test "a point that never gives a number is given up on" {
  var scan = scan_of(1, hasty)
  while scan.order() is not none { expect tell(edit scan, F64.nan(), 0.0).trend == :broken }
  expect status(scan, 0) == :failed(:no_remedy_left)
}

test "oscillation gets ever smaller steps, each of them once" {
  var scan = scan_of(1, hasty)
  for step in Step.all[1..] {
    expect oscillate(edit scan) == Reply { trend: :oscillating, verdict: :working }
    expect next_move(scan) == (:smaller_steps, step)
  }

  expect oscillate(edit scan).verdict == :gave_up
  expect status(scan, 0) == :failed(:no_remedy_left)
}

test "an answer that's found with smaller steps has to hold without them" {
  var scan = scan_of(1, hasty)
  _ = oscillate(edit scan)
  expect tell(edit scan, -1.0, 5e-9) == Reply { trend: :progressing, verdict: :working }
  expect tell(edit scan, -1.0, 0.0) == Reply { trend: :settled, verdict: :working }
  expect next_move(scan) == (:aids_off, :full)
  expect tell(edit scan, -1.25, 1e-8).verdict == :accepted
  expect status(scan, 0) == :accepted(Answer { energy: -1.25, error: 1e-8, round: 7 })
}

test "an answer that falls apart without the aid doesn't get the same step again" {
  var scan = scan_of(1, hasty)
  _ = oscillate(edit scan)
  _ = tell(edit scan, -1.0, 0.0)
  expect oscillate(edit scan, 2e-8).verdict == :working
  expect next_move(scan) == (:smaller_steps, :quarter)
}

test "steps of fraction f go on until the error is f/4 of the tolerance" {
  (swings, target) = each((1, 1e-8 / 8.0), (2, 1e-8 / 16.0), (3, 1e-8 / 32.0), (4, 1e-8 / 64.0))
  var scan = scan_of(1, hasty)
  for _ in 0..swings { _ = oscillate(edit scan) }
  expect tell(edit scan, -1.0, target.nextafter(1.0)).trend == :progressing
  expect waiting(scan).action == :carry_on
  expect tell(edit scan, -1.0, target).trend == :settled
  expect next_move(scan) == (:aids_off, :full)
}

test "the aid is switched off if the error is stuck within the tolerance" {
  var scan = scan_of(1, hasty)
  _ = oscillate(edit scan)
  error = each(9e-9, 1e-8)
  reply = if each(true, false) { stall(edit scan, error) } else { oscillate(edit scan, error) }
  expect reply.trend == :settled
  expect next_move(scan) == (:aids_off, :full)
}

test "the aid stays on if the error is stuck just outside the tolerance" {
  var scan = scan_of(1, hasty)
  _ = oscillate(edit scan)
  expect stall(edit scan, (1e-8).nextafter(1.0)).trend == :stalled
  expect next_move(scan) == (:smaller_steps, :quarter)
}

test "the last round goes to the check, and without one the point isn't accepted" {
  var scan =
    scan_of(1, each(Settings { ..hasty, point_budget: 6 }, Settings { ..hasty, scan_budget: 6 }))
  _ = oscillate(edit scan)
  if each(true, false) {
    _ = tell(edit scan, -1.0, 9e-9)
    expect tell(edit scan, -1.0, 9e-9).verdict == :accepted
  } else {
    _ = tell(edit scan, -1.0, 0.1)
    expect tell(edit scan, -1.0, 0.0).verdict == :gave_up
  }
}

test "a stall with no other start to turn to gets every smaller step" {
  var scan = scan_of(1, hasty)
  for step in Step.all[1..] {
    expect stall(edit scan) == Reply { trend: :stalled, verdict: :working }
    expect next_move(scan) == (:smaller_steps, step)
  }

  expect stall(edit scan) == Reply { trend: :stalled, verdict: :gave_up }
}

test "a slow calculation is judged by the rounds that both budgets still allow" {
  // After four rounds, it needs 172 more.
  (budget, expected) = each((175, Trend.stalled), (176, Trend.progressing))
  var scan = scan_of(
    1,
    each(Settings { ..hasty, point_budget: budget }, Settings { ..hasty, scan_budget: budget }),
  )
  trends = List.filled_by(4, n => tell(edit scan, 0.0, (0.9).powi(n)).trend)
  expect trends[3] == expected
}

test "smaller steps are left alone if they'll reach the tolerance with a round left for the check" {
  // After the 4 rounds that swing, it takes 176 to reach the tolerance, and 1 for the check.
  (budget, expected) = each((180, Trend.stalled), (181, Trend.progressing))
  var scan = scan_of(1, Settings { ..hasty, point_budget: budget })
  _ = oscillate(edit scan)
  trends = List.filled_by(4, n => tell(edit scan, 0.0, (0.9).powi(n)).trend)
  expect trends[3] == expected
}

test "noise in the energy doesn't make a slow calculation an oscillating one" {
  var scan = scan_of(1, hasty)
  trends =
    List.filled_by(4, n => tell(edit scan, -76.0 + 1e-12 * F64(n % 2), 1e-7 * (0.9).powi(n)).trend)
  expect trends[3] == :progressing and next_move(scan) == (:carry_on, :full)
}

test "a calculation that's in time is only disturbed for a swing of over 1% of the jump size" {
  (swing, expected) = each((0.0001, Trend.progressing), (0.000101, Trend.oscillating))
  var scan = scan_of(1, hasty)
  trends = List.filled_by(4, n => tell(edit scan, swing * F64(n % 2), 1e-7 * (0.9).powi(n)).trend)
  expect trends[3] == expected
}

test "a breakdown loads the start again, with a smaller step" {
  var scan = scan_of(1, hasty)
  expect tell(edit scan, -1.0, F64.infinity()) == Reply { trend: :broken, verdict: :working }
  expect next_move(scan) == (:restart, :half)
}

test "being worse off takes a larger error, and an energy that's higher by over 1% of the jump size" {
  larger = (0.5).nextafter(1.0)
  (energy, error, action) = each(
    (0.000101, larger, Action.restart),
    (0.0001, larger, Action.smaller_steps),
    (0.000101, 0.5, Action.smaller_steps),
    (-1.0, 9.0, Action.smaller_steps),
  )
  var scan = scan_of(1, hasty)
  _ = tell(edit scan, 0.0, 0.5)
  for _ in 0..3 { _ = tell(edit scan, energy, error) }
  expect next_move(scan) == (action, :half)
}

test "a check with the aid off doesn't set a new first round, even if the first one settled" {
  var scan = scan_of(1, hasty)
  _ = tell(edit scan, F64.nan(), 0.0)
  _ = tell(edit scan, -1.0, 0.0)
  expect next_move(scan) == (:aids_off, :full)
  expect stall(edit scan).trend == :stalled
  expect next_move(scan) == (:restart, :quarter)
}

test "a point that full steps throw too far out is solved by half steps from its start" {
  result =
    refine((_, x) => if x.abs() <= 10.0 { (x * x, -3.0 * x) } else { (100.0, 50.0 * x / x.abs()) })
  expect result.trends[8] == :stalled
  expect result.changes == [(9, :restart, :half), (42, :aids_off, :full)]
  expect result.outcome.status is :accepted(answer) and answer.round == 42
}

test "loading the start again sets a new first round" {
  result = refine((round, _) => if round == 1 { (0.0, 1.0) } else { (0.001, 2.0) })
  expect result.changes[0] == (9, :restart, :half)
  expect result.changes[1..] == only_smaller_steps[1..]
  expect result.outcome == Outcome { status: :failed(:no_remedy_left), rounds: 40 }
}

test "a calculation isn't worse off if its energy hardly rose, or its error is no larger" {
  later = each((0.00005, 2.0), (0.001, 1.0))
  expect refine((round, _) => if round == 1 { (0.0, 1.0) } else { later }).changes
    == only_smaller_steps
}

test "a change of step doesn't set a new first round" {
  (later, action) = each(((-0.5, 0.95), Action.smaller_steps), ((1.0, 2.0), Action.restart))
  result = refine((round, _) => if round == 1 {
    (0.0, 1.0)
  } else if round <= 9 {
    (-1.0, 0.9)
  } else {
    later
  })

  expect result.changes[..2] == [(9, :smaller_steps, :half), (17, action, :quarter)]
}

test "an error that's stuck a hair above the tolerance has stalled, and gets half steps" {
  (tolerance, stuck) = each(
    (1e-6, 1.0000000000000004e-6),
    (3e-8, 3.0000000000000004e-8),
    (1e-7, 1.0000000000000001e-7),
    (1e-6, 1.0000001e-6),
  )
  result = refine((round, _) => (0.0, if round <= 8 { stuck } else { 0.0 }), Settings {
    ..tight,
    tolerance,
  })

  expect result.trends[8] == :stalled
  expect result.changes == [(9, :smaller_steps, :half), (10, :aids_off, :full)]
  expect result.outcome.status is :accepted(answer) and answer.round == 10
}

test "an error that's stuck a hair above a smaller step's aim gets its check" {
  stuck = 1.2500000000000002e-7
  result = refine(
    (round, _) => (0.0, if round == 1 { F64.nan() } else if round <= 9 { stuck } else { 0.0 }),
    Settings { ..tight, tolerance: 1e-6 },
  )
  expect result.trends[9] == :settled
  expect result.changes == [(2, :restart, :half), (10, :aids_off, :full)]
  expect result.outcome.status is :accepted(answer) and answer.round == 10
}

import ./tests/helpers {
  cliff, finished_curve, hasty, next_move, next_start, oscillate, saved, scan_of, settle, stall,
  stall_for_good, status, tell, waiting,
}

test "points that converge are accepted in order" {
  var scan = scan_of(2, hasty)
  expect scan.order()
    == Order { round: 1, point: 0, action: :begin, start: :fresh_guess, step: :full }
  expect tell(edit scan, -1.0, 1.1e-8) == Reply { trend: :progressing, verdict: :working }
  expect waiting(scan).action == :carry_on and status(scan, 0) == :pending
  expect tell(edit scan, -1.5, 1e-8) == Reply { trend: :settled, verdict: :accepted }
  expect waiting(scan).point == 1 and waiting(scan).action == :begin
  expect tell(edit scan, -1.5, 0.0).verdict == :accepted

  expect scan.order() is none and scan.rounds_granted() == 3
  answer = Answer { energy: -1.5, error: 1e-8, round: 2 }
  expect scan.outcome(0) == Outcome { status: :accepted(answer), rounds: 2 }
  expect scan.outcome(each(-1, 2)) is none
}

test "a point that never gives a number is given up on" {
  var scan = scan_of(1, hasty)
  while scan.order() is not none { expect tell(edit scan, F64.nan(), 0.0).trend == :broken }
  expect status(scan, 0) == :failed(:no_remedy_left)
}

test "a report that's early, repeated or negative is refused, and costs nothing" {
  var scan = scan_of(1, hasty)
  expect scan.report(2, -1.0, 0.0) fails :wrong_round
  expect scan.report(1, -1.0, -0.5) fails :negative_error
  _ = scan.report(1, -1.0, 0.5)
  expect scan.report(1, -1.0, 0.0) fails :wrong_round
  expect scan.report(2, -1.0, 0.0).verdict == :accepted
  expect scan.report(3, -1.0, 0.0) fails :wrong_round
  expect scan.rounds_granted() == 2
}

test "bad settings are refused" {
  bad = each(0.0, -1.0, F64.nan(), F64.infinity())
  expect scan_of(1, Settings { ..hasty, tolerance: bad }) fails BadSetup.tolerance
  expect scan_of(1, Settings { ..hasty, jump_size: bad }) fails BadSetup.jump_size
  expect scan_of(1, Settings { ..hasty, point_budget: -1 }) fails BadSetup.budget
  expect scan_of(1, Settings { ..hasty, scan_budget: -1 }) fails BadSetup.budget
  expect scan_of(1, Settings { ..hasty, patience: 3 }) fails BadSetup.patience
}

test "positions may rise or fall, but not turn back or repeat" {
  expect Scan.new([3.0, 2.5, -1.0], hasty) succeeds
  expect Scan.new([1.0, 2.0, 1.5], hasty) fails :position(2)
  expect Scan.new([2.0, 1.0, 1.5], hasty) fails :position(2)
  expect Scan.new([1.0, 1.0], hasty) fails :position(1)
  expect Scan.new([1.0, F64.nan()], hasty) fails :position(1)
}

test "oscillation gets ever smaller steps, each of them once" {
  var scan = scan_of(1, hasty)
  for step in orders.Step.all[1..] {
    expect oscillate(edit scan) == Reply { trend: :oscillating, verdict: :working }
    expect next_move(scan) == (:smaller_steps, step)
  }

  expect oscillate(edit scan).verdict == :gave_up
  expect status(scan, 0) == :failed(:no_remedy_left)
}

test "an answer that's found with smaller steps has to hold without them" {
  var scan = scan_of(1, hasty)
  _ = oscillate(edit scan)
  expect tell(edit scan, -1.0, 5e-9) == Reply { trend: :progressing, verdict: :working }
  expect tell(edit scan, -1.0, 0.0) == Reply { trend: :settled, verdict: :working }
  expect next_move(scan) == (:aids_off, :full)
  expect tell(edit scan, -1.25, 1e-8).verdict == :accepted
  expect status(scan, 0) == :accepted(Answer { energy: -1.25, error: 1e-8, round: 7 })
}

test "an answer that falls apart without the aid doesn't get the same step again" {
  var scan = scan_of(1, hasty)
  _ = oscillate(edit scan)
  _ = tell(edit scan, -1.0, 0.0)
  expect oscillate(edit scan, 2e-8).verdict == :working
  expect next_move(scan) == (:smaller_steps, :quarter)
}

test "steps of fraction f go on until the error is f/4 of the tolerance" {
  (swings, target) = each((1, 1e-8 / 8.0), (2, 1e-8 / 16.0), (3, 1e-8 / 32.0), (4, 1e-8 / 64.0))
  var scan = scan_of(1, hasty)
  for _ in 0..swings { _ = oscillate(edit scan) }
  expect tell(edit scan, -1.0, target.nextafter(1.0)).trend == :progressing
  expect waiting(scan).action == :carry_on
  expect tell(edit scan, -1.0, target).trend == :settled
  expect next_move(scan) == (:aids_off, :full)
}

test "the aid is switched off if the error is stuck within the tolerance" {
  var scan = scan_of(1, hasty)
  _ = oscillate(edit scan)
  error = each(9e-9, 1e-8)
  reply = if each(true, false) { stall(edit scan, error) } else { oscillate(edit scan, error) }
  expect reply.trend == :settled
  expect next_move(scan) == (:aids_off, :full)
}

test "the aid stays on if the error is stuck just outside the tolerance" {
  var scan = scan_of(1, hasty)
  _ = oscillate(edit scan)
  expect stall(edit scan, (1e-8).nextafter(1.0)).trend == :stalled
  expect next_move(scan) == (:smaller_steps, :quarter)
}

test "the last round goes to the check, and without one the point isn't accepted" {
  var scan =
    scan_of(1, each(Settings { ..hasty, point_budget: 6 }, Settings { ..hasty, scan_budget: 6 }))
  _ = oscillate(edit scan)
  if each(true, false) {
    _ = tell(edit scan, -1.0, 9e-9)
    expect tell(edit scan, -1.0, 9e-9).verdict == :accepted
  } else {
    _ = tell(edit scan, -1.0, 0.1)
    expect tell(edit scan, -1.0, 0.0).verdict == :gave_up
  }
}

test "a stall with no other start to turn to gets every smaller step" {
  var scan = scan_of(1, hasty)
  for step in orders.Step.all[1..] {
    expect stall(edit scan) == Reply { trend: :stalled, verdict: :working }
    expect next_move(scan) == (:smaller_steps, step)
  }

  expect stall(edit scan) == Reply { trend: :stalled, verdict: :gave_up }
}

test "a slow calculation is judged by the rounds that both budgets still allow" {
  // After four rounds, it needs 172 more.
  (budget, expected) = each((175, Trend.stalled), (176, Trend.progressing))
  var scan = scan_of(
    1,
    each(Settings { ..hasty, point_budget: budget }, Settings { ..hasty, scan_budget: budget }),
  )
  trends = List.filled_by(4, n => tell(edit scan, 0.0, (0.9).powi(n)).trend)
  expect trends[3] == expected
}

test "smaller steps are left alone if they'll reach the tolerance with a round left for the check" {
  // After the 4 rounds that swing, it takes 176 to reach the tolerance, and 1 for the check.
  (budget, expected) = each((180, Trend.stalled), (181, Trend.progressing))
  var scan = scan_of(1, Settings { ..hasty, point_budget: budget })
  _ = oscillate(edit scan)
  trends = List.filled_by(4, n => tell(edit scan, 0.0, (0.9).powi(n)).trend)
  expect trends[3] == expected
}

test "noise in the energy doesn't make a slow calculation an oscillating one" {
  var scan = scan_of(1, hasty)
  trends =
    List.filled_by(4, n => tell(edit scan, -76.0 + 1e-12 * F64(n % 2), 1e-7 * (0.9).powi(n)).trend)
  expect trends[3] == :progressing and next_move(scan) == (:carry_on, :full)
}

test "a calculation that's in time is only disturbed for a swing of over 1% of the jump size" {
  (swing, expected) = each((0.0001, Trend.progressing), (0.000101, Trend.oscillating))
  var scan = scan_of(1, hasty)
  trends = List.filled_by(4, n => tell(edit scan, swing * F64(n % 2), 1e-7 * (0.9).powi(n)).trend)
  expect trends[3] == expected
}

test "a breakdown loads the start again, with a smaller step" {
  var scan = scan_of(1, hasty)
  expect tell(edit scan, -1.0, F64.infinity()) == Reply { trend: :broken, verdict: :working }
  expect next_move(scan) == (:restart, :half)
}

test "being worse off takes a larger error, and an energy that's higher by over 1% of the jump size" {
  larger = (0.5).nextafter(1.0)
  (energy, error, action) = each(
    (0.000101, larger, orders.Action.restart),
    (0.0001, larger, orders.Action.smaller_steps),
    (0.000101, 0.5, orders.Action.smaller_steps),
    (-1.0, 9.0, orders.Action.smaller_steps),
  )
  var scan = scan_of(1, hasty)
  _ = tell(edit scan, 0.0, 0.5)
  for _ in 0..3 { _ = tell(edit scan, energy, error) }
  expect next_move(scan) == (action, :half)
}

test "a check with the aid off doesn't set a new first round, even if the first one settled" {
  var scan = scan_of(1, hasty)
  _ = tell(edit scan, F64.nan(), 0.0)
  _ = tell(edit scan, -1.0, 0.0)
  expect next_move(scan) == (:aids_off, :full)
  expect stall(edit scan).trend == :stalled
  expect next_move(scan) == (:restart, :quarter)
}

test "a point begins from its neighbor's answer, and falls back on a fresh guess" {
  var scan = scan_of(2, hasty)
  settle(edit scan)
  expect next_start(scan) == (1, :begin, saved(0, 1))
  for _ in orders.Step.all { expect oscillate(edit scan).verdict == :working }
  expect next_start(scan) == (1, :restart, :fresh_guess) and waiting(scan).step == :full
  _ = oscillate(edit scan)
  expect next_move(scan) == (:smaller_steps, :half)
}

test "failed points are rescued one after another, once a later one succeeds" {
  var scan = scan_of(4, hasty)
  for _ in 0..2 { stall_for_good(edit scan) }

  expect next_start(scan) == (2, :begin, :fresh_guess) and status(scan, 0) == :pending
  settle(edit scan)
  expect next_start(scan) == (1, :restart, saved(2, 41))
  settle(edit scan)
  expect next_start(scan) == (0, :restart, saved(1, 42))
  settle(edit scan)
  expect next_start(scan) == (3, :begin, saved(2, 41))
}

test "a hopeless point gets each start with each step, and the scan goes on past it" {
  var scan = scan_of(3, hasty), attempts = List<(orders.Start, orders.Step)>()
  while scan.order() is some(order) {
    if order.point == 1 and order.action.is_remedy() { attempts.push((order.start, order.step)) }
    _ = tell(edit scan, 0.0, if order.point == 1 { 0.5 } else { 0.0 })
  }

  // A stall turns to another start first, and only comes back for smaller steps afterward.
  var expected: List<(orders.Start, orders.Step)> = [(saved(0, 1), :full)]
  for step in orders.Step.all { expected.push((:fresh_guess, step)) }
  for step in orders.Step.all[1..] { expected.push((saved(0, 1), step)) }
  for step in orders.Step.all { expected.push((saved(2, 42), step)) }
  expect attempts == expected
  expect status(scan, 1) == :failed(:no_remedy_left) and status(scan, 2) is :accepted(_)
}

test "a rescue is paid for from what's left of the point's budget" {
  var scan = scan_of(2, Settings { ..hasty, point_budget: 21 })
  stall_for_good(edit scan)
  settle(edit scan)
  expect waiting(scan).point == 0 and tell(edit scan, 0.0, 0.5).verdict == :gave_up
  expect scan.outcome(0) == Outcome { status: :failed(:point_budget_spent), rounds: 21 }
}

test "a smooth curve gets no second approach" {
  expect finished_curve([9.0, 4.0, 1.0, 0.0, 1.0, 4.0]).order() is none
}

test "a lower answer is followed back from a jump for as long as it's lower" {
  var scan = finished_curve(cliff)
  expect scan.jumps_after(3) and next_start(scan) == (3, :second_approach, saved(4, 5))
  for point in reverse 0..4 {
    expect waiting(scan).point == point and waiting(scan).action == :second_approach
    settle(edit scan, -1.0)
  }

  expect scan.order() is none
  for point in 0..7 { expect not scan.jumps_after(point) }
}

test "a jump that survives a second approach is reported, and the first answer stands" {
  var scan = finished_curve(cliff)
  expect tell(edit scan, each(0.5, 0.0, -0.00009), 0.0)
    == Reply { trend: :settled, verdict: :no_better }
  expect scan.order() is none and scan.jumps_after(3)
  expect status(scan, 3) == :accepted(Answer { energy: 0.0, error: 0.0, round: 4 })
}

test "a new answer has to be lower by more than 1% of the jump size" {
  (energy, verdict) = each((-0.0001, Verdict.no_better), (-0.000101, Verdict.accepted))
  var scan = finished_curve(cliff)
  expect tell(edit scan, energy, 0.0).verdict == verdict
}

test "a second approach gets remedies too, and loses nothing if it fails" {
  var scan = finished_curve(cliff)
  for _ in 0..4 { expect oscillate(edit scan).verdict == :working }
  expect oscillate(edit scan).verdict == :no_better
  expect scan.order() is none and status(scan, 3) is :accepted(_)
}

test "a neighbor's new answer is a new start" {
  var scan = scan_of(4, hasty)
  settle(edit scan)
  settle(edit scan)
  while waiting(scan).start != :fresh_guess { _ = tell(edit scan, F64.nan(), 0.0) }
  settle(edit scan, 1.0)
  settle(edit scan, 1.0)
  expect next_start(scan) == (1, :second_approach, saved(2, 8))

  // Point 2 has already failed from point 1's old answer, but this is a new one.
  settle(edit scan, -0.001)
  expect waiting(scan).point == 0 and tell(edit scan, 0.0, 0.0).verdict == :no_better
  expect next_start(scan) == (2, :second_approach, saved(1, 10))
}

test "a jump gets no second approach without rounds to pay for it" {
  scan = finished_curve(
    cliff,
    each(Settings { ..hasty, point_budget: 1 }, Settings { ..hasty, scan_budget: 7 }),
  )
  expect scan.order() is none and scan.jumps_after(3)
}

test "a point begins from the nearest answer, and a jump is approached across a failed point" {
  var scan = scan_of(5, Settings { ..hasty, point_budget: 2 })
  settle(edit scan)
  settle(edit scan)
  for _ in 0..2 { _ = tell(edit scan, 0.0, 0.5) }
  expect next_start(scan) == (3, :begin, saved(1, 2))
  settle(edit scan, -1.0)
  settle(edit scan, -1.0)
  expect scan.jumps_after(1) and next_start(scan) == (1, :second_approach, saved(3, 5))
}

test "a start that was left for a fresh guess gets its smaller steps if the curve then jumps" {
  var scan = scan_of(2, hasty)
  settle(edit scan)
  _ = stall(edit scan)
  settle(edit scan, 1.0)
  expect next_start(scan) == (0, :second_approach, saved(1, 6))
  expect tell(edit scan, 0.0, 0.0).verdict == :no_better
  expect next_start(scan) == (1, :second_approach, saved(0, 1)) and waiting(scan).step == :half
}

test "a lower answer is passed along even where no jump is left to see" {
  var scan = finished_curve([0.0, 0.0, 0.0, 0.0, -1.0, -1.5, -2.0])
  settle(edit scan, -0.5)
  expect not scan.jumps_after(2) and next_start(scan) == (2, :second_approach, saved(3, 8))
  expect tell(edit scan, 0.0, 0.0).verdict == :no_better
  expect scan.order() is none
}

test "a lower answer is still passed along after it has rescued a failed point" {
  var scan = scan_of(6, hasty)
  settle(edit scan, 0.005)
  while waiting(scan).point == 1 { _ = tell(edit scan, F64.nan(), 0.0) }
  settle(edit scan, 0.005)
  while waiting(scan).point == 1 { _ = tell(edit scan, F64.nan(), 0.0) }
  settle(edit scan, 1.0)
  for _ in 4..6 { settle(edit scan, 0.0) }

  // The lower solution is followed back from the jump, and the failed point converges on it too.
  for point in reverse 1..4 {
    while waiting(scan).point != point { expect tell(edit scan, 1.0, 0.0).verdict == :no_better }
    settle(edit scan, 0.0)
  }

  expect scan.order()?.point == 0 and not scan.jumps_after(0)
  settle(edit scan, 0.0)
}

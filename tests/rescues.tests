// Which starts a point without an answer gets, and how its neighbors' answers rescue it.

import ../nurse { Outcome, Settings }
import ../orders { Start, Step }
import ./helpers {
  hasty, next_move, next_start, oscillate, saved, scan_of, settle, stall_for_good, status, tell,
  waiting,
}

test "a point begins from its neighbor's answer, and falls back on a fresh guess" {
  var scan = scan_of(2, hasty)
  settle(edit scan)
  expect next_start(scan) == (1, :begin, saved(0, 1))
  for _ in Step.all { expect oscillate(edit scan).verdict == :working }
  expect next_start(scan) == (1, :restart, :fresh_guess) and waiting(scan).step == :full
  _ = oscillate(edit scan)
  expect next_move(scan) == (:smaller_steps, :half)
}

test "failed points are rescued one after another, once a later one succeeds" {
  var scan = scan_of(4, hasty)
  for _ in 0..2 { stall_for_good(edit scan) }

  expect next_start(scan) == (2, :begin, :fresh_guess) and status(scan, 0) == :pending
  settle(edit scan)
  expect next_start(scan) == (1, :restart, saved(2, 41))
  settle(edit scan)
  expect next_start(scan) == (0, :restart, saved(1, 42))
  settle(edit scan)
  expect next_start(scan) == (3, :begin, saved(2, 41))
}

test "a hopeless point gets each start with each step, and the scan goes on past it" {
  var scan = scan_of(3, hasty), attempts = List<(Start, Step)>()
  while scan.order() is some(order) {
    if order.point == 1 and order.action.is_remedy() { attempts.push((order.start, order.step)) }
    _ = tell(edit scan, 0.0, if order.point == 1 { 0.5 } else { 0.0 })
  }

  // A stall turns to another start first, and only comes back for smaller steps afterward.
  var expected: List<(Start, Step)> = [(saved(0, 1), :full)]
  for step in Step.all { expected.push((:fresh_guess, step)) }
  for step in Step.all[1..] { expected.push((saved(0, 1), step)) }
  for step in Step.all { expected.push((saved(2, 42), step)) }
  expect attempts == expected
  expect status(scan, 1) == :failed(:no_remedy_left) and status(scan, 2) is :accepted(_)
}

test "a rescue is paid for from what's left of the point's budget" {
  var scan = scan_of(2, Settings { ..hasty, point_budget: 21 })
  stall_for_good(edit scan)
  settle(edit scan)
  expect waiting(scan).point == 0 and tell(edit scan, 0.0, 0.5).verdict == :gave_up
  expect scan.outcome(0) == Outcome { status: :failed(:point_budget_spent), rounds: 21 }
}

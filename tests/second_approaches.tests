// The second approaches that a jump gets, and how a lower answer is passed along.

import ../curve { Answer }
import ../nurse { Reply, Settings, Verdict }
import ../orders { Order }
import ./helpers {
  approach, cliff, finished_curve, hasty, jumps, next_start, oscillate, run, saved, scan_of, settle,
  source, stall, status, tell, tight, waiting,
}

test "a smooth curve gets no second approach" {
  expect finished_curve([9.0, 4.0, 1.0, 0.0, 1.0, 4.0]).order() is none
}

test "a lower answer is followed back from a jump for as long as it's lower" {
  var scan = finished_curve(cliff)
  expect scan.jumps_after(3) and next_start(scan) == (3, :second_approach, saved(4, 5))
  for point in reverse 0..4 {
    expect waiting(scan).point == point and waiting(scan).action == :second_approach
    settle(edit scan, -1.0)
  }

  expect scan.order() is none
  for point in 0..7 { expect not scan.jumps_after(point) }
}

test "a jump that survives a second approach is reported, and the first answer stands" {
  var scan = finished_curve(cliff)
  expect tell(edit scan, each(0.5, 0.0, -0.00009), 0.0)
    == Reply { trend: :settled, verdict: :no_better }
  expect scan.order() is none and scan.jumps_after(3)
  expect status(scan, 3) == :accepted(Answer { energy: 0.0, error: 0.0, round: 4 })
}

test "a new answer has to be lower by more than 1% of the jump size" {
  (energy, verdict) = each((-0.0001, Verdict.no_better), (-0.000101, Verdict.accepted))
  var scan = finished_curve(cliff)
  expect tell(edit scan, energy, 0.0).verdict == verdict
}

test "a second approach gets remedies too, and loses nothing if it fails" {
  var scan = finished_curve(cliff)
  for _ in 0..4 { expect oscillate(edit scan).verdict == :working }
  expect oscillate(edit scan).verdict == :no_better
  expect scan.order() is none and status(scan, 3) is :accepted(_)
}

test "a neighbor's new answer is a new start" {
  var scan = scan_of(4, hasty)
  settle(edit scan)
  settle(edit scan)
  while waiting(scan).start != :fresh_guess { _ = tell(edit scan, F64.nan(), 0.0) }
  settle(edit scan, 1.0)
  settle(edit scan, 1.0)
  expect next_start(scan) == (1, :second_approach, saved(2, 8))

  // Point 2 has already failed from point 1's old answer, but this is a new one.
  settle(edit scan, -0.001)
  expect waiting(scan).point == 0 and tell(edit scan, 0.0, 0.0).verdict == :no_better
  expect next_start(scan) == (2, :second_approach, saved(1, 10))
}

test "a jump gets no second approach without rounds to pay for it" {
  scan = finished_curve(
    cliff,
    each(Settings { ..hasty, point_budget: 1 }, Settings { ..hasty, scan_budget: 7 }),
  )
  expect scan.order() is none and scan.jumps_after(3)
}

test "a point begins from the nearest answer, and a jump is approached across a failed point" {
  var scan = scan_of(5, Settings { ..hasty, point_budget: 2 })
  settle(edit scan)
  settle(edit scan)
  for _ in 0..2 { _ = tell(edit scan, 0.0, 0.5) }
  expect next_start(scan) == (3, :begin, saved(1, 2))
  settle(edit scan, -1.0)
  settle(edit scan, -1.0)
  expect scan.jumps_after(1) and next_start(scan) == (1, :second_approach, saved(3, 5))
}

test "a start that was left for a fresh guess gets its smaller steps if the curve then jumps" {
  var scan = scan_of(2, hasty)
  settle(edit scan)
  _ = stall(edit scan)
  settle(edit scan, 1.0)
  expect next_start(scan) == (0, :second_approach, saved(1, 6))
  expect tell(edit scan, 0.0, 0.0).verdict == :no_better
  expect next_start(scan) == (1, :second_approach, saved(0, 1)) and waiting(scan).step == :half
}

test "a lower answer is passed along even where no jump is left to see" {
  var scan = finished_curve([0.0, 0.0, 0.0, 0.0, -1.0, -1.5, -2.0])
  settle(edit scan, -0.5)
  expect not scan.jumps_after(2) and next_start(scan) == (2, :second_approach, saved(3, 8))
  expect tell(edit scan, 0.0, 0.0).verdict == :no_better
  expect scan.order() is none
}

test "a lower answer is still passed along after it has rescued a failed point" {
  var scan = scan_of(6, hasty)
  settle(edit scan, 0.005)
  while waiting(scan).point == 1 { _ = tell(edit scan, F64.nan(), 0.0) }
  settle(edit scan, 0.005)
  while waiting(scan).point == 1 { _ = tell(edit scan, F64.nan(), 0.0) }
  settle(edit scan, 1.0)
  for _ in 4..6 { settle(edit scan, 0.0) }

  // The lower solution is followed back from the jump, and the failed point converges on it too.
  for point in reverse 1..4 {
    while waiting(scan).point != point { expect tell(edit scan, 1.0, 0.0).verdict == :no_better }
    settle(edit scan, 0.0)
  }

  expect scan.order()?.point == 0 and not scan.jumps_after(0)
  settle(edit scan, 0.0)
}

// Point 3 has a lower solution, which only point 4's answer leads to.
fn lower_from_point_4(order: Order, _start: F64?) -> (F64, F64) {
  if order.point == 3 and source(order) == 4 { return (-1.0, 0.0) }
  ([3.0, 1.0, 0.0, 0.0, -2.0, -3.0, -4.0][order.point], 0.0)
}

test "a new answer can make a jump three points away, which is approached too" {
  var scan = scan_of(7, tight)
  _ = run(edit scan, lower_from_point_4, until: 8)
  expect jumps(scan) == [2, 3]
  expect run(edit scan, lower_from_point_4)
    == [approach(2, 3), approach(3, 4, :accepted), approach(2, 3), approach(0, 1)]
  expect jumps(scan) == [0] and scan.agreement_after(0) == :agreed
}

// How two neighboring points compare, as `agreement_after` gives it.

import ../agreement { Agreement }
import ../nurse { Reply, Settings }
import ./helpers {
  approach, cliff, easy, finished_curve, hasty, next_start, oscillate, pairs, run, saved, scan_of,
  settle, swept, tell,
}

test "a jump whose points each come back to their own answer is agreed" {
  var scan = finished_curve([0.0, 0.0, 1.0, 1.0])
  expect next_start(scan) == (1, :second_approach, saved(2, 3))
  expect scan.agreement_after(1) == :unchecked
  expect tell(edit scan, 0.0, 0.0).verdict == :no_better
  expect scan.order() is none and scan.jumps_after(1)
  expect [0, 1, 2].map(point => scan.agreement_after(point)) == [:unchecked, :agreed, :unchecked]
}

test "two solutions take a round that's higher by more than 1% of the jump size" {
  (energy, expected) = each(
    (-0.0001, Agreement.agreed),
    (0.0001, Agreement.agreed),
    ((0.0001).nextafter(1.0), Agreement.two_solutions),
  )
  var scan = finished_curve(cliff)
  expect tell(edit scan, energy, 0.0).verdict == :no_better
  expect scan.agreement_after(3) == expected
}

test "a round only counts toward agreement once it passes with the aid off" {
  var scan = finished_curve(cliff)
  _ = oscillate(edit scan)
  expect tell(edit scan, 0.5, 0.0) == Reply { trend: :settled, verdict: :working }
  expect tell(edit scan, 0.5, 1.1e-8).verdict == :working
  expect scan.agreement_after(3) == :unchecked
  expect tell(edit scan, 0.0, 1e-8).verdict == :no_better
  expect scan.agreement_after(3) == :agreed
}

test "a replaced answer no longer counts as a start, and its rounds are compared with the new one" {
  var scan = finished_curve(cliff)
  settle(edit scan, -1.0)
  expect (scan.agreement_after(2), scan.agreement_after(3)) == (:two_solutions, :unchecked)
  settle(edit scan, -1.0)
  expect scan.agreement_after(2) == :unchecked
}

test "points are compared across a failed one, which has no result of its own" {
  var scan = scan_of(4, Settings { ..hasty, point_budget: 2 })
  expect scan.agreement_after(0) is none
  settle(edit scan)
  for _ in 0..2 { _ = tell(edit scan, 0.0, 0.5) }
  settle(edit scan, 1.0)
  for _ in 0..2 { _ = tell(edit scan, 0.0, 0.5) }
  expect tell(edit scan, 0.0, 0.0).verdict == :no_better
  expect scan.agreement_after(0) == :agreed
  expect scan.agreement_after(each(Int.min_value(), -1, 1, 2, 3, 4, Int.max_value())) is none
}

test "a pair is unchecked until its last round, which may be off by 1% of the jump size" {
  (energy, expected) = each(
    (0.00005, Agreement.agreed),
    (-0.00005, Agreement.agreed),
    (0.0002, Agreement.two_solutions),
  )
  var scan = scan_of(2, swept)
  _ = run(edit scan, easy, until: 4)
  expect pairs(scan) == [:unchecked]
  expect run(edit scan, (_, _) => (energy, 0.0)) == [approach(0, 1)]
  expect pairs(scan) == [expected]
}

// The exported calls themselves: what they take, refuse and return.
//
// What a scan does is tested in tests/, with a file for each subject, and a test goes in the file
// for its subject. Helpers that two files need go in tests/helpers.tests.

import ./tests/helpers { hasty, next_move, scan_of, status, tell, tight, waiting }

test "points that converge are accepted in order" {
  var scan = scan_of(2, hasty)
  expect scan.order()
    == Order { round: 1, point: 0, action: :begin, start: :fresh_guess, step: :full }
  expect tell(edit scan, -1.0, 1.1e-8) == Reply { trend: :progressing, verdict: :working }
  expect waiting(scan).action == :carry_on and status(scan, 0) == :pending
  expect tell(edit scan, -1.5, 1e-8) == Reply { trend: :settled, verdict: :accepted }
  expect waiting(scan).point == 1 and waiting(scan).action == :begin
  expect tell(edit scan, -1.5, 0.0).verdict == :accepted

  expect scan.order() is none and scan.rounds_granted() == 3
  answer = Answer { energy: -1.5, error: 1e-8, round: 2 }
  expect scan.outcome(0) == Outcome { status: :accepted(answer), rounds: 2 }
  expect scan.outcome(each(-1, 2)) is none
}

test "a report that's early, repeated or negative is refused, and costs nothing" {
  var scan = scan_of(1, hasty)
  expect scan.report(2, -1.0, 0.0) fails :wrong_round
  expect scan.report(1, -1.0, -0.5) fails :negative_error
  _ = scan.report(1, -1.0, 0.5)
  expect scan.report(1, -1.0, 0.0) fails :wrong_round
  expect scan.report(2, -1.0, 0.0).verdict == :accepted
  expect scan.report(3, -1.0, 0.0) fails :wrong_round
  expect scan.rounds_granted() == 2
}

test "a wrong round comes before a negative error, and that before a breakdown" {
  var scan = scan_of(1, tight)
  expect scan.report(2, 0.0, -1.0) fails :wrong_round
  expect scan.report(1, F64.nan(), -F64.infinity()) fails :negative_error
  expect scan.report(1, -F64.infinity(), 0.0).trend == :broken
  expect next_move(scan) == (:restart, :half)

  // Minus zero isn't negative.
  expect scan.report(2, 0.0, -0.0).verdict == :working
  expect scan.report(3, 0.0, -0.0).verdict == :accepted
}

test "bad settings are refused" {
  bad = each(0.0, -1.0, F64.nan(), F64.infinity())
  expect scan_of(1, Settings { ..hasty, tolerance: bad }) fails BadSetup.tolerance
  expect scan_of(1, Settings { ..hasty, jump_size: bad }) fails BadSetup.jump_size
  expect scan_of(1, Settings { ..hasty, point_budget: -1 }) fails BadSetup.budget
  expect scan_of(1, Settings { ..hasty, scan_budget: -1 }) fails BadSetup.budget
  expect scan_of(1, Settings { ..hasty, patience: 3 }) fails BadSetup.patience
}

test "positions may rise or fall, but not turn back or repeat" {
  expect Scan.new([3.0, 2.5, -1.0], hasty) succeeds
  expect Scan.new([1.0, 2.0, 1.5], hasty) fails :position(2)
  expect Scan.new([2.0, 1.0, 1.5], hasty) fails :position(2)
  expect Scan.new([1.0, 1.0], hasty) fails :position(1)
  expect Scan.new([1.0, F64.nan()], hasty) fails :position(1)
}

test "a setup with several faults is refused for the first" {
  positions = [0.0, 1.0, F64.infinity()]
  var settings = Settings { ..tight, tolerance: 0.0, jump_size: 0.0, point_budget: -1, patience: 3 }
  expect Scan.new(positions, settings) fails BadSetup.tolerance
  settings.tolerance = 1e-8
  expect Scan.new(positions, settings) fails BadSetup.jump_size
  settings.jump_size = 0.01
  expect Scan.new(positions, settings) fails BadSetup.budget
  settings.point_budget = 200
  expect Scan.new(positions, settings) fails BadSetup.patience
  settings.patience = 8
  expect Scan.new(positions, settings) fails :position(2)
}

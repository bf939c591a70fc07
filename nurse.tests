const usual = Settings { tolerance: 1e-8, point_budget: 200, scan_budget: 10_000, patience: 4 }

fn scan_of(point_count: Int, settings: Settings = usual) -> Scan {
  Scan.new(List.filled_by(point_count, i => F64(i)), settings)
}

fn Scan.waiting(self) -> Order { @order() else panic("the scan is over") }

// Reports on the order that's waiting.
fn Scan.tell(edit self, energy: F64, error: F64) -> Reply {
  @report(@waiting().round, energy, error)
}

fn Scan.status(self, point: Int) -> Status { (@outcome(point) else panic("no such point")).status }

test "points that converge are accepted in order" {
  var scan = scan_of(2)
  expect scan.order()
    == Order { round: 1, point: 0, action: :begin, start: :fresh_guess, step: :full }
  expect scan.tell(-1.0, 1.1e-8) == Reply { trend: :progressing, verdict: :working }
  expect scan.waiting().action == :carry_on and scan.status(0) == :pending
  expect scan.tell(-1.5, 1e-8) == Reply { trend: :settled, verdict: :accepted }
  expect scan.waiting().point == 1 and scan.waiting().action == :begin
  expect scan.tell(-1.5, 0.0).verdict == :accepted

  expect scan.order() is none and scan.rounds_granted() == 3
  answer = Answer { energy: -1.5, error: 1e-8, round: 2 }
  expect scan.outcome(0) == Outcome { status: :accepted(answer), rounds: 2 }
  expect scan.outcome(each(-1, 2)) is none
}

test "a point stops at its budget, and the scan at its own" {
  var scan = scan_of(3, Settings { ..usual, point_budget: 3, scan_budget: 5 })
  verdicts = List.filled_by(5, _ => scan.tell(-1.0, 0.1).verdict)
  expect verdicts == [:working, :working, :gave_up, :working, :gave_up]
  expect scan.order() is none
  expect scan.status(0) == :failed(:point_budget_spent)
  expect scan.status(each(1, 2)) == :failed(:scan_budget_spent)
}

test "the last round of a budget can still be accepted" {
  var scan = scan_of(1, Settings { ..usual, point_budget: 1, scan_budget: 1 })
  expect scan.tell(-1.0, 0.0).verdict == :accepted
}

test "a scan with no points or no rounds is over at once" {
  expect scan_of(0).order() is none
  expect scan_of(1, Settings { ..usual, point_budget: 0 }).status(0) == :failed(:point_budget_spent)
  expect scan_of(1, Settings { ..usual, scan_budget: 0 }).status(0) == :failed(:scan_budget_spent)
}

test "a point that never gives a number is given up on" {
  var scan = scan_of(1)
  while scan.order() is not none { expect scan.tell(F64.nan(), 0.0).trend == :broken }
  expect scan.status(0) == :failed(:no_remedy_left)
}

test "a report that's early, repeated or negative is refused, and costs nothing" {
  var scan = scan_of(1)
  expect scan.report(2, -1.0, 0.0) fails :wrong_round
  expect scan.report(1, -1.0, -0.5) fails :negative_error
  _ = scan.report(1, -1.0, 0.5)
  expect scan.report(1, -1.0, 0.0) fails :wrong_round
  expect scan.report(2, -1.0, 0.0).verdict == :accepted
  expect scan.report(3, -1.0, 0.0) fails :wrong_round
  expect scan.rounds_granted() == 2
}

test "bad settings are refused" {
  bad = each(0.0, -1.0, F64.nan(), F64.infinity())
  expect scan_of(1, Settings { ..usual, tolerance: bad }) fails BadSetup.tolerance
  expect scan_of(1, Settings { ..usual, point_budget: -1 }) fails BadSetup.budget
  expect scan_of(1, Settings { ..usual, scan_budget: -1 }) fails BadSetup.budget
  expect scan_of(1, Settings { ..usual, patience: 3 }) fails BadSetup.patience
}

test "positions may rise or fall, but not turn back or repeat" {
  expect Scan.new([3.0, 2.5, -1.0], usual) succeeds
  expect Scan.new([1.0, 2.0, 1.5], usual) fails :position(2)
  expect Scan.new([2.0, 1.0, 1.5], usual) fails :position(2)
  expect Scan.new([1.0, 1.0], usual) fails :position(1)
  expect Scan.new([1.0, F64.nan()], usual) fails :position(1)
}

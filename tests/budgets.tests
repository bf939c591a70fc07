// What happens when a budget runs out, and when the budgets are changed as a scan runs.

import ../nurse { Reason, Reply, Settings }
import ../orders { Action, Order, Step }
import ../trend { Trend }
import ./helpers {
  Round, easy, failed, hasty, next_move, oscillate, run, scan_of, source, stall_for_good, status,
  tell, usual,
}

test "a point stops at its budget, and the scan at its own" {
  var scan = scan_of(3, Settings { ..hasty, point_budget: 3, scan_budget: 5 })
  verdicts = List.filled_by(5, _ => tell(edit scan, -1.0, 0.1).verdict)
  expect verdicts == [:working, :working, :gave_up, :working, :gave_up]
  expect scan.order() is none
  expect status(scan, 0) == :failed(:point_budget_spent)
  expect status(scan, each(1, 2)) == :failed(:scan_budget_spent)
}

test "a point that has had every remedy doesn't blame the scan's budget" {
  var scan = scan_of(2, Settings { ..hasty, scan_budget: 21 })
  stall_for_good(edit scan)
  expect tell(edit scan, 0.0, 0.5).verdict == :gave_up
  expect (status(scan, 0), status(scan, 1))
    == (:failed(:no_remedy_left), :failed(:scan_budget_spent))
}

test "a point whose last remedy was working when the scan's rounds ran out blames the budget" {
  var scan = scan_of(1, Settings { ..hasty, scan_budget: 17 })
  for _ in 0..4 { _ = oscillate(edit scan) }
  expect next_move(scan) == (:smaller_steps, :sixteenth)
  (error, trend) = each((0.1, Trend.progressing), (0.0, Trend.settled))
  expect tell(edit scan, 0.0, error) == Reply { trend, verdict: :gave_up }
  expect status(scan, 0) == :failed(:scan_budget_spent)
}

test "the last round of a budget can still be accepted" {
  var scan = scan_of(1, Settings { ..hasty, point_budget: 1, scan_budget: 1 })
  expect tell(edit scan, -1.0, 0.0).verdict == :accepted
}

test "a scan with no points or no rounds is over at once" {
  expect scan_of(0, hasty).order() is none
  expect status(scan_of(1, Settings { ..hasty, point_budget: 0 }), 0)
    == :failed(:point_budget_spent)
  expect status(scan_of(1, Settings { ..hasty, scan_budget: 0 }), 0) == :failed(:scan_budget_spent)
}

test "a scan budget that's raised in the last round lets the scan go on" {
  var scan = scan_of(4, Settings { ..usual, scan_budget: 2 })
  _ = run(edit scan, easy, until: 2)
  scan.set_budgets(1000, 4)
  _ = run(edit scan, easy)
  expect scan.rounds_granted() == 4 and status(scan, each(0..4)) is :accepted(_)
}

test "a scan that's over stays over, whatever the new budgets are" {
  var scan = scan_of(4, Settings { ..usual, scan_budget: 2 })
  _ = run(edit scan, easy)
  expect scan.set_budgets(1000, each(2000, 2, 1, -1)) fails :scan_over
  expect scan.order() is none and scan.outcome(each(2, 3)) == failed(:scan_budget_spent, 0)
}

test "a lowered scan budget leaves the waiting order, and ends the scan early" {
  var scan = scan_of(4)
  _ = run(edit scan, easy, until: 2)
  waiting = scan.order()
  scan.set_budgets(1000, 3)
  expect scan.order() == waiting and waiting?.round == 2
  _ = run(edit scan, easy)
  expect status(scan, each(0..3)) is :accepted(_)
  expect scan.outcome(3) == failed(:scan_budget_spent, 0)
}

fn five_rounds(order: Order, _start: F64?) -> (F64, F64) {
  (0.0, [0.1, 0.01, 0.001, 0.0001, 0.0][order.round - 1])
}

test "a point carries on if its budget is raised in its last round" {
  var scan = scan_of(1, Settings { ..usual, point_budget: 3 })
  _ = run(edit scan, five_rounds, until: 3)
  scan.set_budgets(5, 1000)
  expect run(edit scan, five_rounds).map(round => (round.action, round.verdict))
    == [(:carry_on, :working), (:carry_on, :working), (:carry_on, :accepted)]
}

test "a point stops at a lowered budget, and blames it" {
  var scan = scan_of(1)
  _ = run(edit scan, five_rounds, until: 2)
  scan.set_budgets(4, 1000)
  expect run(edit scan, five_rounds).map(round => round.verdict) == [:working, :working, :gave_up]
  expect scan.outcome(0) == failed(:point_budget_spent, 4)
}

test "the waiting round is judged by the time that the new budgets leave" {
  // After eight rounds, it needs 168 more.
  (before, after, expected) = each((175, 176, Trend.progressing), (176, 175, Trend.stalled))
  var scan = scan_of(1, Settings { ..usual, point_budget: before, scan_budget: before })
  _ = run(edit scan, (order, _) => (0.0, (0.9).powi(order.round - 1)), until: 8)
  (point_budget, scan_budget) = each((after, 1000), (1000, after))
  scan.set_budgets(point_budget, scan_budget)
  expect scan.report(8, 0.0, (0.9).powi(7)).trend == expected
}

fn needs_point_2(order: Order, _start: F64?) -> (F64, F64) {
  (0.0, if order.point == 1 and source(order) != 2 { F64.nan() } else { 0.0 })
}

test "a point that had run out of rounds is rescued with its new ones" {
  var scan = scan_of(3, Settings { ..usual, point_budget: 2 })
  expect run(edit scan, needs_point_2, until: 4)[2].verdict == :gave_up
  scan.set_budgets(3, 1000)
  expect run(edit scan, needs_point_2) == [
    Round { point: 2, from: 0, action: :begin, step: :full, verdict: :accepted },
    Round { point: 1, from: 2, action: :restart, step: :full, verdict: :accepted },
  ]
}

test "a raise that's taken back before the report gives no round" {
  var scan = scan_of(4, Settings { ..usual, point_budget: 2 })
  _ = run(edit scan, needs_point_2, until: 5)
  scan.set_budgets(3, 1000)

  last = Round { point: 3, from: 2, action: :begin, verdict: :accepted }
  if each(true, false) {
    scan.set_budgets(2, 1000)
    expect run(edit scan, needs_point_2) == [last]
    expect scan.outcome(1) == failed(:point_budget_spent, 2)
  } else {
    expect run(edit scan, needs_point_2) == [last, Round { ..last, point: 1, action: :restart }]
  }
}

test "the sweep turns back to a point that it had left without rounds" {
  var scan = scan_of(3, Settings { ..usual, point_budget: 2, sweep_back: true })
  early =
    run(edit scan, (order, _) => (0.0, if order.round == 4 { F64.nan() } else { 0.0 }), until: 6)
  approach = Round { point: 2, from: none, action: :second_approach, verdict: :no_better }
  expect early[3..]
    == [Round { ..approach, trend: :broken }, Round { ..approach, point: 1, from: 2 }]

  var expected: List<Round> = [Round { ..approach, point: 0, from: 1 }]
  if each(true, false) {
    scan.set_budgets(3, 1000)
    expected.push(Round { ..approach, step: :half })
  }

  expect run(edit scan, easy) == expected
}

fn hopeless_first(order: Order, _start: F64?) -> (F64, F64) {
  (0.0, if order.point == 0 { F64.nan() } else { 0.0 })
}

test "a point that's taken up again gets its remedies, and doesn't blame a budget with rounds left" {
  var scan = scan_of(2, Settings { ..usual, point_budget: 5 })
  expect run(edit scan, hopeless_first, until: 6)[4].verdict == :gave_up
  scan.set_budgets(20, 1000)
  rounds = run(edit scan, hopeless_first)[1..]
  expect rounds.map(round => (round.point, round.action, round.from, round.step))
    == Step.all.map(step => (0, Action.restart, some(1), step))
  expect scan.outcome(0) == failed(:no_remedy_left, 10)
}

test "a point that's far behind the waiting order gets its new rounds after the points ahead" {
  var scan = scan_of(5, Settings { ..usual, point_budget: 1 })
  _ = run(edit scan, hopeless_first, until: 3)
  scan.set_budgets(2, 1000)
  expect run(edit scan, easy).map(round => (round.point, round.verdict))
    == [(2, :accepted), (3, :accepted), (4, :accepted), (0, :accepted)]
}

// Only round 5 doesn't break down, and that's point 0's last remedy.
fn late_hope(order: Order, _start: F64?) -> (F64, F64) {
  (0.0, if order.round == 5 { 0.1 } else { F64.nan() })
}

test "a point that its old budget cut off in its last remedy is too slow, and blames no budget" {
  var scan = scan_of(2, Settings { ..usual, point_budget: 5 })
  expect run(edit scan, late_hope, until: 6)[4].verdict == :gave_up
  scan.set_budgets(20, each(1000, 7))
  _ = run(edit scan, late_hope)
  expect scan.outcome(0) == failed(:too_slow, 5)
}

// Only each point's last remedy doesn't break down.
fn two_late_hopes(order: Order, _start: F64?) -> (F64, F64) {
  if order.round is 5 | 10 { (0.0, 0.1) } else { (F64.nan(), F64.nan()) }
}

test "two points that different budgets cut off each get their own reason" {
  (point_budget, first, second) = each(
    (20, Reason.too_slow, Reason.scan_budget_spent),
    (5, Reason.point_budget_spent, Reason.point_budget_spent),
  )
  var scan = scan_of(2, Settings { ..usual, point_budget: 5 })
  _ = run(edit scan, two_late_hopes, until: 6)
  scan.set_budgets(point_budget, 10)
  _ = run(edit scan, two_late_hopes)
  expect scan.outcome(0) == failed(first, 5) and scan.outcome(1) == failed(second, 5)
}

// Point 0's error halves in every round of its first attempt, and its other remedies break down.
fn only_first_attempt(order: Order, _start: F64?) -> (F64, F64) {
  if order.point == 1 { return (0.0, 0.0) }
  if order.start is :fresh_guess and order.step is :full {
    (0.0, 0.1 / (2.0).powi(order.round))
  } else {
    (0.0, F64.nan())
  }
}

test "a point that was cut off while it was converging is too slow once its budget is raised" {
  var scan = scan_of(2, Settings { ..usual, point_budget: 20 })
  _ = run(edit scan, only_first_attempt, until: 20)
  expect scan.report(20, 0.0, 0.1 / (2.0).powi(20))
    == Reply { trend: :progressing, verdict: :gave_up }

  (budget, last_round, outcome) =
    each((400, 30, failed(:too_slow, 29)), (20, 21, failed(:point_budget_spent, 20)))
  scan.set_budgets(budget, 1000)
  _ = run(edit scan, only_first_attempt)
  expect scan.rounds_granted() == last_round and scan.outcome(0) == outcome

  var ample = scan_of(2, Settings { ..usual, point_budget: 400 })
  _ = run(edit ample, only_first_attempt)
  expect status(ample, 0) is :accepted(answer) and answer.round == 24
}

test "a point that was cut off before its check is too slow, and one that broke down isn't" {
  (error, trend, reason) =
    each((0.0, Trend.settled, Reason.too_slow), (F64.nan(), Trend.broken, Reason.no_remedy_left))
  var scan = scan_of(2, Settings { ..usual, point_budget: 2 })
  _ = run(edit scan, hopeless_first, until: 2)
  expect scan.order()?.step == Step.half
  expect scan.report(2, 0.0, error) == Reply { trend, verdict: :gave_up }
  scan.set_budgets(400, 1000)
  _ = run(edit scan, hopeless_first)
  expect scan.outcome(0) == failed(reason, 10)
}

test "a failed point blames a budget that was later lowered to the rounds it had" {
  var scan = scan_of(2)
  _ = run(edit scan, hopeless_first, until: 6)
  scan.set_budgets(5, 1000)
  _ = run(edit scan, hopeless_first)
  expect scan.outcome(0) == failed(:point_budget_spent, 5)
}

test "a negative budget is refused, and the other one isn't changed either" {
  var scan = scan_of(4)
  expect scan.set_budgets(-1, 2) fails :negative
  _ = run(edit scan, easy, until: 2)
  expect scan.set_budgets(each(1000, 0), -1) fails :negative
  _ = run(edit scan, easy)
  expect scan.rounds_granted() == 4 and status(scan, each(0..4)) is :accepted(_)
}

test "a budget can be cut to the rounds that it has paid for, and no further" {
  // Point 0 has had five rounds, and the waiting order is point 1's first.
  var scan = scan_of(2)
  _ = run(edit scan, hopeless_first, until: 6)
  if each(true, false) {
    scan.set_budgets(5, 6)
    expect run(edit scan, hopeless_first).map(round => round.verdict) == [:accepted]
  } else {
    (point_budget, scan_budget) = each((4, 7), (6, 5), (0, 0))
    expect scan.set_budgets(point_budget, scan_budget) fails :below_rounds_granted
    _ = run(edit scan, hopeless_first)
    expect scan.outcome(0) == failed(:no_remedy_left, 10)
  }
}

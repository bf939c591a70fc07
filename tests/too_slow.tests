// Which failed points are `too_slow`, and which have `no_remedy_left`. tests/budgets.tests has the
// ones that a budget cut off.

import ../nurse { Outcome, Reason, Reply, Scan, Settings }
import ../trend { Trend }
import ./helpers {
  Story, failed, hasty, next_start, only_smaller_steps, refine, saved, scan_of, settle, stall,
  status, tell, tight, usual,
}

// Reports a level energy with each of these errors, and returns the last reply.
fn creep(edit scan: Scan, errors: [F64] = [0.5, 0.499, 0.498, 0.497]) -> Reply {
  errors.map(error => tell(edit scan, 0.0, error))[errors.size - 1]
}

test "any one of a point's stalls makes it too slow, if the error fell in each of its rounds" {
  (errors, reason) = each(
    ([0.6, 0.599, 0.598, 0.597], Reason.too_slow),
    ([0.6, 0.6, 0.598, 0.597], Reason.no_remedy_left),
    ([0.6, 0.599, 0.598, 0.598], Reason.no_remedy_left),
  )
  slow = each(0..5)
  var scan = scan_of(1, hasty)
  for n in 0..5 {
    expect creep(edit scan, if n == slow { errors } else { [0.5; 4] }).trend == :stalled
  }

  expect status(scan, 0) == :failed(reason)
}

test "the rounds before those that a stall was judged on don't count" {
  var scan = scan_of(1, hasty)
  expect creep(edit scan, [9.0, 9.0, 0.5, 0.499, 0.498, 0.497]).trend == :stalled
  for _ in 0..4 { _ = stall(edit scan) }
  expect status(scan, 0) == :failed(:too_slow)
}

test "an oscillation is too slow unless its energy turns twice by over 1% of the jump size" {
  (energies, reason) = each(
    ([0.0, 0.0001, 0.0, 0.0001], Reason.too_slow),
    ([0.0, 0.000101, 0.0, 0.000101], Reason.no_remedy_left),
    ([0.0, 1.0, 0.0, 0.0001], Reason.too_slow),
  )
  var scan = scan_of(1, hasty)
  trends = List.filled_by(4, n => tell(edit scan, energies[n], (0.99).powi(n)).trend)
  expect trends[3] == :oscillating
  for _ in 0..4 { _ = stall(edit scan) }
  expect status(scan, 0) == :failed(reason)
}

test "a stall is too slow even if its energy turned once, by any amount" {
  var scan = scan_of(1, hasty)
  trends = List.filled_by(4, n => tell(edit scan, F64(n % 3), (0.99).powi(n)).trend)
  expect trends[3] == :stalled
  for _ in 0..4 { _ = stall(edit scan) }
  expect status(scan, 0) == :failed(:too_slow)
}

test "a falling error isn't too slow if its energy clearly swings, or it gets its check" {
  var scan = scan_of(1, hasty)
  trends = List.filled_by(4, n => tell(edit scan, F64(n % 2), (0.99).powi(n)).trend)
  expect trends[3] == :oscillating
  expect creep(edit scan, [9.003e-9, 9.002e-9, 9.001e-9, 9e-9]).trend == :settled
  for _ in 0..4 { _ = stall(edit scan) }
  expect status(scan, 0) == :failed(:no_remedy_left)
}

test "a point stays too slow through a rescue, and no other point is called so" {
  var scan = scan_of(3, hasty)
  for _ in 0..5 { _ = creep(edit scan) }
  settle(edit scan)
  expect next_start(scan) == (0, :restart, saved(1, 21))
  while scan.order() is not none { _ = stall(edit scan) }
  expect (status(scan, 0), status(scan, 2)) == (:failed(:too_slow), :failed(:no_remedy_left))
}

// The error falls by 5% in every round with a full step.
fn shallow_bowl(_round: Int, x: F64) -> (F64, F64) { (x * x, -0.05 * x) }

test "a point that only needs more rounds is too slow" {
  result = refine(shallow_bowl, tight)
  expect result.changes == only_smaller_steps
  expect result.outcome == Outcome { status: :failed(:too_slow), rounds: 40 }

  status = refine(shallow_bowl, Settings { ..usual, point_budget: 400 }).outcome.status
  expect status is :accepted(answer) and answer.round == 302
}

test "a slow point that has spent a budget blames that budget" {
  expect refine(shallow_bowl, Settings { ..usual, point_budget: 40 }).outcome.status
    == :failed(:point_budget_spent)
  expect refine(shallow_bowl, Settings { ..tight, scan_budget: 30 }).outcome.status
    == :failed(:scan_budget_spent)
}

test "a point is too slow even if only its first calculation was" {
  result =
    refine((round, x) => if round <= 8 { shallow_bowl(round, x) } else { (0.0, 0.03) }, tight)
  expect result.outcome == Outcome { status: :failed(:too_slow), rounds: 40 }
}

test "a point isn't too slow if its error never fell in all the rounds that it was judged on" {
  errors = [1.0, 0.99, 0.98, 0.98, 0.97, 0.96, 0.95]
  result = refine((round, _) => (0.0, errors.get(round - 1) else 0.94), tight)
  expect result.outcome == Outcome { status: :failed(:no_remedy_left), rounds: 40 }
}

// The error falls by 1% in every round, and the energy is higher by `swing` in odd ones.
fn slow_with_swing(swing: F64, settings: Settings) -> Story {
  refine((round, _) => (-76.0 + swing * F64(round % 2), 1e-5 * (0.99).powi(round)), settings)
}

test "noise in the energy changes a slow point's trend, but not its orders or its reason" {
  (noise, trend) = each((0.0, Trend.stalled), (1e-12, Trend.oscillating))
  result = slow_with_swing(noise, tight)
  expect result.trends[each(8, 16, 24, 32, 40)] == trend
  expect result.changes == only_smaller_steps
  expect result.outcome == Outcome { status: :failed(:too_slow), rounds: 40 }
  expect slow_with_swing(noise, usual).outcome.status is :accepted(answer) and answer.round == 688
}

test "a point whose energy really swings isn't too slow, and a larger budget doesn't help it" {
  expect slow_with_swing(0.001, each(tight, usual)).outcome
    == Outcome { status: :failed(:no_remedy_left), rounds: 40 }
}

test "rounding is no swing, however small the jump size is" {
  (swing, trend, reason) =
    each((1e-13, Trend.stalled, Reason.too_slow), (1e-12, Trend.oscillating, Reason.no_remedy_left))
  result = slow_with_swing(swing, Settings { ..tight, jump_size: 1e-12 })
  expect result.trends[each(8, 16, 24, 32, 40)] == trend
  expect result.outcome == failed(reason, 40)
}

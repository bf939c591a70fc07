const usual = Settings {
  tolerance: 1e-8,
  jump_size: 0.01,
  point_budget: 200,
  scan_budget: 10_000,
  patience: 4,
}

fn scan_of(point_count: Int, settings: Settings = usual) -> Scan {
  Scan.new(List.filled_by(point_count, i => F64(i)), settings)
}

fn Scan.waiting(self) -> Order { @order() else panic("the scan is over") }

// Reports on the order that's waiting.
fn Scan.tell(edit self, energy: F64, error: F64) -> Reply {
  @report(@waiting().round, energy, error)
}

fn Scan.status(self, point: Int) -> Status { (@outcome(point) else panic("no such point")).status }

test "points that converge are accepted in order" {
  var scan = scan_of(2)
  expect scan.order()
    == Order { round: 1, point: 0, action: :begin, start: :fresh_guess, step: :full }
  expect scan.tell(-1.0, 1.1e-8) == Reply { trend: :progressing, verdict: :working }
  expect scan.waiting().action == :carry_on and scan.status(0) == :pending
  expect scan.tell(-1.5, 1e-8) == Reply { trend: :settled, verdict: :accepted }
  expect scan.waiting().point == 1 and scan.waiting().action == :begin
  expect scan.tell(-1.5, 0.0).verdict == :accepted

  expect scan.order() is none and scan.rounds_granted() == 3
  answer = Answer { energy: -1.5, error: 1e-8, round: 2 }
  expect scan.outcome(0) == Outcome { status: :accepted(answer), rounds: 2 }
  expect scan.outcome(each(-1, 2)) is none
}

test "a point stops at its budget, and the scan at its own" {
  var scan = scan_of(3, Settings { ..usual, point_budget: 3, scan_budget: 5 })
  verdicts = List.filled_by(5, _ => scan.tell(-1.0, 0.1).verdict)
  expect verdicts == [:working, :working, :gave_up, :working, :gave_up]
  expect scan.order() is none
  expect scan.status(0) == :failed(:point_budget_spent)
  expect scan.status(each(1, 2)) == :failed(:scan_budget_spent)
}

test "a point that has had every remedy doesn't blame the scan's budget" {
  var scan = scan_of(2, Settings { ..usual, scan_budget: 21 })
  scan.stall_for_good()
  expect scan.tell(0.0, 0.5).verdict == :gave_up
  expect (scan.status(0), scan.status(1)) == (:failed(:no_remedy_left), :failed(:scan_budget_spent))
}

test "a point whose last remedy was working when the scan's rounds ran out blames the budget" {
  var scan = scan_of(1, Settings { ..usual, scan_budget: 17 })
  for _ in 0..4 { _ = scan.oscillate() }
  expect scan.next_move() == (:smaller_steps, :sixteenth)
  (error, trend) = each((0.1, Trend.progressing), (0.0, Trend.settled))
  expect scan.tell(0.0, error) == Reply { trend, verdict: :gave_up }
  expect scan.status(0) == :failed(:scan_budget_spent)
}

test "the last round of a budget can still be accepted" {
  var scan = scan_of(1, Settings { ..usual, point_budget: 1, scan_budget: 1 })
  expect scan.tell(-1.0, 0.0).verdict == :accepted
}

test "a scan with no points or no rounds is over at once" {
  expect scan_of(0).order() is none
  expect scan_of(1, Settings { ..usual, point_budget: 0 }).status(0) == :failed(:point_budget_spent)
  expect scan_of(1, Settings { ..usual, scan_budget: 0 }).status(0) == :failed(:scan_budget_spent)
}

test "a point that never gives a number is given up on" {
  var scan = scan_of(1)
  while scan.order() is not none { expect scan.tell(F64.nan(), 0.0).trend == :broken }
  expect scan.status(0) == :failed(:no_remedy_left)
}

test "a report that's early, repeated or negative is refused, and costs nothing" {
  var scan = scan_of(1)
  expect scan.report(2, -1.0, 0.0) fails :wrong_round
  expect scan.report(1, -1.0, -0.5) fails :negative_error
  _ = scan.report(1, -1.0, 0.5)
  expect scan.report(1, -1.0, 0.0) fails :wrong_round
  expect scan.report(2, -1.0, 0.0).verdict == :accepted
  expect scan.report(3, -1.0, 0.0) fails :wrong_round
  expect scan.rounds_granted() == 2
}

test "bad settings are refused" {
  bad = each(0.0, -1.0, F64.nan(), F64.infinity())
  expect scan_of(1, Settings { ..usual, tolerance: bad }) fails BadSetup.tolerance
  expect scan_of(1, Settings { ..usual, jump_size: bad }) fails BadSetup.jump_size
  expect scan_of(1, Settings { ..usual, point_budget: -1 }) fails BadSetup.budget
  expect scan_of(1, Settings { ..usual, scan_budget: -1 }) fails BadSetup.budget
  expect scan_of(1, Settings { ..usual, patience: 3 }) fails BadSetup.patience
}

test "positions may rise or fall, but not turn back or repeat" {
  expect Scan.new([3.0, 2.5, -1.0], usual) succeeds
  expect Scan.new([1.0, 2.0, 1.5], usual) fails :position(2)
  expect Scan.new([2.0, 1.0, 1.5], usual) fails :position(2)
  expect Scan.new([1.0, 1.0], usual) fails :position(1)
  expect Scan.new([1.0, F64.nan()], usual) fails :position(1)
}

// Reports a swinging energy until the library notices.
fn Scan.oscillate(edit self, error: F64 = 0.5) -> Reply {
  for round in 0..3 { expect @tell(F64(round % 2), error).trend == :progressing }
  @tell(1.0, error)
}

// Reports a level energy until the library notices.
fn Scan.stall(edit self, error: F64 = 0.5) -> Reply {
  for _ in 0..3 { expect @tell(0.0, error).trend == :progressing }
  @tell(0.0, error)
}

// Stalls at every step size, which takes 20 rounds.
fn Scan.stall_for_good(edit self) {
  for _ in 0..4 { expect @stall().verdict == :working }
  expect @stall().verdict == :gave_up
}

fn Scan.next_move(self) -> (orders.Action, orders.Step) { (@waiting().action, @waiting().step) }

test "oscillation gets ever smaller steps, each of them once" {
  var scan = scan_of(1)
  for step in orders.Step.all[1..] {
    expect scan.oscillate() == Reply { trend: :oscillating, verdict: :working }
    expect scan.next_move() == (:smaller_steps, step)
  }

  expect scan.oscillate().verdict == :gave_up
  expect scan.status(0) == :failed(:no_remedy_left)
}

test "an answer that's found with smaller steps has to hold without them" {
  var scan = scan_of(1)
  _ = scan.oscillate()
  expect scan.tell(-1.0, 5e-9) == Reply { trend: :progressing, verdict: :working }
  expect scan.tell(-1.0, 0.0) == Reply { trend: :settled, verdict: :working }
  expect scan.next_move() == (:aids_off, :full)
  expect scan.tell(-1.25, 1e-8).verdict == :accepted
  expect scan.status(0) == :accepted(Answer { energy: -1.25, error: 1e-8, round: 7 })
}

test "an answer that falls apart without the aid doesn't get the same step again" {
  var scan = scan_of(1)
  _ = scan.oscillate()
  _ = scan.tell(-1.0, 0.0)
  expect scan.oscillate(2e-8).verdict == :working
  expect scan.next_move() == (:smaller_steps, :quarter)
}

test "steps of fraction f go on until the error is f/4 of the tolerance" {
  (swings, target) = each((1, 1e-8 / 8.0), (2, 1e-8 / 16.0), (3, 1e-8 / 32.0), (4, 1e-8 / 64.0))
  var scan = scan_of(1)
  for _ in 0..swings { _ = scan.oscillate() }
  expect scan.tell(-1.0, target.nextafter(1.0)).trend == :progressing
  expect scan.waiting().action == :carry_on
  expect scan.tell(-1.0, target).trend == :settled
  expect scan.next_move() == (:aids_off, :full)
}

test "the aid is switched off if the error is stuck within the tolerance" {
  var scan = scan_of(1)
  _ = scan.oscillate()
  error = each(9e-9, 1e-8)
  reply = if each(true, false) { scan.stall(error) } else { scan.oscillate(error) }
  expect reply.trend == :settled
  expect scan.next_move() == (:aids_off, :full)
}

test "the aid stays on if the error is stuck just outside the tolerance" {
  var scan = scan_of(1)
  _ = scan.oscillate()
  expect scan.stall((1e-8).nextafter(1.0)).trend == :stalled
  expect scan.next_move() == (:smaller_steps, :quarter)
}

test "the last round goes to the check, and without one the point isn't accepted" {
  var scan =
    scan_of(1, each(Settings { ..usual, point_budget: 6 }, Settings { ..usual, scan_budget: 6 }))
  _ = scan.oscillate()
  if each(true, false) {
    _ = scan.tell(-1.0, 9e-9)
    expect scan.tell(-1.0, 9e-9).verdict == :accepted
  } else {
    _ = scan.tell(-1.0, 0.1)
    expect scan.tell(-1.0, 0.0).verdict == :gave_up
  }
}

test "a stall with no other start to turn to gets every smaller step" {
  var scan = scan_of(1)
  for step in orders.Step.all[1..] {
    expect scan.stall() == Reply { trend: :stalled, verdict: :working }
    expect scan.next_move() == (:smaller_steps, step)
  }

  expect scan.stall() == Reply { trend: :stalled, verdict: :gave_up }
}

test "a slow calculation is judged by the rounds that both budgets still allow" {
  // After four rounds, it needs 172 more.
  (budget, expected) = each((175, Trend.stalled), (176, Trend.progressing))
  var scan = scan_of(
    1,
    each(Settings { ..usual, point_budget: budget }, Settings { ..usual, scan_budget: budget }),
  )
  trends = List.filled_by(4, n => scan.tell(0.0, (0.9).powi(n)).trend)
  expect trends[3] == expected
}

test "smaller steps are left alone if they'll reach the tolerance with a round left for the check" {
  // After the 4 rounds that swing, it takes 176 to reach the tolerance, and 1 for the check.
  (budget, expected) = each((180, Trend.stalled), (181, Trend.progressing))
  var scan = scan_of(1, Settings { ..usual, point_budget: budget })
  _ = scan.oscillate()
  trends = List.filled_by(4, n => scan.tell(0.0, (0.9).powi(n)).trend)
  expect trends[3] == expected
}

test "noise in the energy doesn't make a slow calculation an oscillating one" {
  var scan = scan_of(1)
  trends = List.filled_by(4, n => scan.tell(-76.0 + 1e-12 * F64(n % 2), 1e-7 * (0.9).powi(n)).trend)
  expect trends[3] == :progressing and scan.next_move() == (:carry_on, :full)
}

test "a calculation that's in time is only disturbed for a swing of over 1% of the jump size" {
  (swing, expected) = each((0.0001, Trend.progressing), (0.000101, Trend.oscillating))
  var scan = scan_of(1)
  trends = List.filled_by(4, n => scan.tell(swing * F64(n % 2), 1e-7 * (0.9).powi(n)).trend)
  expect trends[3] == expected
}

test "a breakdown loads the start again, with a smaller step" {
  var scan = scan_of(1)
  expect scan.tell(-1.0, F64.infinity()) == Reply { trend: :broken, verdict: :working }
  expect scan.next_move() == (:restart, :half)
}

test "being worse off takes a larger error, and an energy that's higher by over 1% of the jump size" {
  larger = (0.5).nextafter(1.0)
  (energy, error, action) = each(
    (0.000101, larger, orders.Action.restart),
    (0.0001, larger, orders.Action.smaller_steps),
    (0.000101, 0.5, orders.Action.smaller_steps),
    (-1.0, 9.0, orders.Action.smaller_steps),
  )
  var scan = scan_of(1)
  _ = scan.tell(0.0, 0.5)
  for _ in 0..3 { _ = scan.tell(energy, error) }
  expect scan.next_move() == (action, :half)
}

test "a check with the aid off doesn't set a new first round, even if the first one settled" {
  var scan = scan_of(1)
  _ = scan.tell(F64.nan(), 0.0)
  _ = scan.tell(-1.0, 0.0)
  expect scan.next_move() == (:aids_off, :full)
  expect scan.stall().trend == :stalled
  expect scan.next_move() == (:restart, :quarter)
}

fn Scan.settle(edit self, energy: F64 = 0.0) { expect @tell(energy, 0.0).verdict == :accepted }

fn Scan.next_start(self) -> (Int, orders.Action, orders.Start) {
  order = @waiting()
  (order.point, order.action, order.start)
}

fn saved(point: Size, round: Int) -> orders.Start { :neighbor(orders.SavedAnswer { point, round }) }

test "a point begins from its neighbor's answer, and falls back on a fresh guess" {
  var scan = scan_of(2)
  scan.settle()
  expect scan.next_start() == (1, :begin, saved(0, 1))
  for _ in orders.Step.all { expect scan.oscillate().verdict == :working }
  expect scan.next_start() == (1, :restart, :fresh_guess) and scan.waiting().step == :full
  _ = scan.oscillate()
  expect scan.next_move() == (:smaller_steps, :half)
}

test "failed points are rescued one after another, once a later one succeeds" {
  var scan = scan_of(4)
  for _ in 0..2 { scan.stall_for_good() }

  expect scan.next_start() == (2, :begin, :fresh_guess) and scan.status(0) == :pending
  scan.settle()
  expect scan.next_start() == (1, :restart, saved(2, 41))
  scan.settle()
  expect scan.next_start() == (0, :restart, saved(1, 42))
  scan.settle()
  expect scan.next_start() == (3, :begin, saved(2, 41))
}

// Reports a level energy with each of these errors, and returns the last reply.
fn Scan.creep(edit self, errors: [F64] = [0.5, 0.499, 0.498, 0.497]) -> Reply {
  errors.map(error => @tell(0.0, error))[errors.size - 1]
}

test "any one of a point's stalls makes it too slow, if the error fell in each of its rounds" {
  (errors, reason) = each(
    ([0.6, 0.599, 0.598, 0.597], Reason.too_slow),
    ([0.6, 0.6, 0.598, 0.597], Reason.no_remedy_left),
    ([0.6, 0.599, 0.598, 0.598], Reason.no_remedy_left),
  )
  slow = each(0..5)
  var scan = scan_of(1)
  for n in 0..5 {
    expect scan.creep(if n == slow { errors } else { [0.5; 4] }).trend == :stalled
  }

  expect scan.status(0) == :failed(reason)
}

test "the rounds before those that a stall was judged on don't count" {
  var scan = scan_of(1)
  expect scan.creep([9.0, 9.0, 0.5, 0.499, 0.498, 0.497]).trend == :stalled
  for _ in 0..4 { _ = scan.stall() }
  expect scan.status(0) == :failed(:too_slow)
}

test "an oscillation is too slow unless its energy turns twice by over 1% of the jump size" {
  (energies, reason) = each(
    ([0.0, 0.0001, 0.0, 0.0001], Reason.too_slow),
    ([0.0, 0.000101, 0.0, 0.000101], Reason.no_remedy_left),
    ([0.0, 1.0, 0.0, 0.0001], Reason.too_slow),
  )
  var scan = scan_of(1)
  trends = List.filled_by(4, n => scan.tell(energies[n], (0.99).powi(n)).trend)
  expect trends[3] == :oscillating
  for _ in 0..4 { _ = scan.stall() }
  expect scan.status(0) == :failed(reason)
}

test "a stall is too slow even if its energy turned once, by any amount" {
  var scan = scan_of(1)
  trends = List.filled_by(4, n => scan.tell(F64(n % 3), (0.99).powi(n)).trend)
  expect trends[3] == :stalled
  for _ in 0..4 { _ = scan.stall() }
  expect scan.status(0) == :failed(:too_slow)
}

test "a falling error isn't too slow if its energy clearly swings, or it gets its check" {
  var scan = scan_of(1)
  trends = List.filled_by(4, n => scan.tell(F64(n % 2), (0.99).powi(n)).trend)
  expect trends[3] == :oscillating
  expect scan.creep([9.003e-9, 9.002e-9, 9.001e-9, 9e-9]).trend == :settled
  for _ in 0..4 { _ = scan.stall() }
  expect scan.status(0) == :failed(:no_remedy_left)
}

test "a point stays too slow through a rescue, and no other point is called so" {
  var scan = scan_of(3)
  for _ in 0..5 { _ = scan.creep() }
  scan.settle()
  expect scan.next_start() == (0, :restart, saved(1, 21))
  while scan.order() is not none { _ = scan.stall() }
  expect (scan.status(0), scan.status(2)) == (:failed(:too_slow), :failed(:no_remedy_left))
}

test "a hopeless point gets each start with each step, and the scan goes on past it" {
  var scan = scan_of(3), attempts = List<(orders.Start, orders.Step)>()
  while scan.order() is some(order) {
    if order.point == 1 and order.action.is_remedy() { attempts.push((order.start, order.step)) }
    _ = scan.tell(0.0, if order.point == 1 { 0.5 } else { 0.0 })
  }

  // A stall turns to another start first, and only comes back for smaller steps afterward.
  var expected: List<(orders.Start, orders.Step)> = [(saved(0, 1), :full)]
  for step in orders.Step.all { expected.push((:fresh_guess, step)) }
  for step in orders.Step.all[1..] { expected.push((saved(0, 1), step)) }
  for step in orders.Step.all { expected.push((saved(2, 42), step)) }
  expect attempts == expected
  expect scan.status(1) == :failed(:no_remedy_left) and scan.status(2) is :accepted(_)
}

test "a rescue is paid for from what's left of the point's budget" {
  var scan = scan_of(2, Settings { ..usual, point_budget: 21 })
  scan.stall_for_good()
  scan.settle()
  expect scan.waiting().point == 0 and scan.tell(0.0, 0.5).verdict == :gave_up
  expect scan.outcome(0) == Outcome { status: :failed(:point_budget_spent), rounds: 21 }
}

// Returns a scan whose points have just been accepted, in one round each.
fn finished_curve(energies: [F64], settings: Settings = usual) -> Scan {
  var scan = scan_of(energies.size, settings)
  for point, energy in energies {
    expect scan.waiting().point == point and scan.waiting().action == :begin
    scan.settle(energy)
  }

  scan
}

const cliff = [0.0, 0.0, 0.0, 0.0, -1.0, -1.0, -1.0]

test "a smooth curve gets no second approach" {
  expect finished_curve([9.0, 4.0, 1.0, 0.0, 1.0, 4.0]).order() is none
}

test "a lower answer is followed back from a jump for as long as it's lower" {
  var scan = finished_curve(cliff)
  expect scan.jumps_after(3) and scan.next_start() == (3, :second_approach, saved(4, 5))
  for point in reverse 0..4 {
    expect scan.waiting().point == point and scan.waiting().action == :second_approach
    scan.settle(-1.0)
  }

  expect scan.order() is none
  for point in 0..7 { expect not scan.jumps_after(point) }
}

test "a jump that survives a second approach is reported, and the first answer stands" {
  var scan = finished_curve(cliff)
  expect scan.tell(each(0.5, 0.0, -0.00009), 0.0) == Reply { trend: :settled, verdict: :no_better }
  expect scan.order() is none and scan.jumps_after(3)
  expect scan.status(3) == :accepted(Answer { energy: 0.0, error: 0.0, round: 4 })
}

test "a new answer has to be lower by more than 1% of the jump size" {
  (energy, verdict) = each((-0.0001, Verdict.no_better), (-0.000101, Verdict.accepted))
  var scan = finished_curve(cliff)
  expect scan.tell(energy, 0.0).verdict == verdict
}

test "a second approach gets remedies too, and loses nothing if it fails" {
  var scan = finished_curve(cliff)
  for _ in 0..4 { expect scan.oscillate().verdict == :working }
  expect scan.oscillate().verdict == :no_better
  expect scan.order() is none and scan.status(3) is :accepted(_)
}

test "a neighbor's new answer is a new start" {
  var scan = scan_of(4)
  scan.settle()
  scan.settle()
  while scan.waiting().start != :fresh_guess { _ = scan.tell(F64.nan(), 0.0) }
  scan.settle(1.0)
  scan.settle(1.0)
  expect scan.next_start() == (1, :second_approach, saved(2, 8))

  // Point 2 has already failed from point 1's old answer, but this is a new one.
  scan.settle(-0.001)
  expect scan.waiting().point == 0 and scan.tell(0.0, 0.0).verdict == :no_better
  expect scan.next_start() == (2, :second_approach, saved(1, 10))
}

test "a jump gets no second approach without rounds to pay for it" {
  scan = finished_curve(
    cliff,
    each(Settings { ..usual, point_budget: 1 }, Settings { ..usual, scan_budget: 7 }),
  )
  expect scan.order() is none and scan.jumps_after(3)
}

test "a point begins from the nearest answer, and a jump is approached across a failed point" {
  var scan = scan_of(5, Settings { ..usual, point_budget: 2 })
  scan.settle()
  scan.settle()
  for _ in 0..2 { _ = scan.tell(0.0, 0.5) }
  expect scan.next_start() == (3, :begin, saved(1, 2))
  scan.settle(-1.0)
  scan.settle(-1.0)
  expect scan.jumps_after(1) and scan.next_start() == (1, :second_approach, saved(3, 5))
}

test "a start that was left for a fresh guess gets its smaller steps if the curve then jumps" {
  var scan = scan_of(2)
  scan.settle()
  _ = scan.stall()
  scan.settle(1.0)
  expect scan.next_start() == (0, :second_approach, saved(1, 6))
  expect scan.tell(0.0, 0.0).verdict == :no_better
  expect scan.next_start() == (1, :second_approach, saved(0, 1)) and scan.waiting().step == :half
}

test "a lower answer is passed along even where no jump is left to see" {
  var scan = finished_curve([0.0, 0.0, 0.0, 0.0, -1.0, -1.5, -2.0])
  scan.settle(-0.5)
  expect not scan.jumps_after(2) and scan.next_start() == (2, :second_approach, saved(3, 8))
  expect scan.tell(0.0, 0.0).verdict == :no_better
  expect scan.order() is none
}

test "a lower answer is still passed along after it has rescued a failed point" {
  var scan = scan_of(6)
  scan.settle(0.005)
  while scan.waiting().point == 1 { _ = scan.tell(F64.nan(), 0.0) }
  scan.settle(0.005)
  while scan.waiting().point == 1 { _ = scan.tell(F64.nan(), 0.0) }
  scan.settle(1.0)
  for _ in 4..6 { scan.settle(0.0) }

  // The lower solution is followed back from the jump, and the failed point converges on it too.
  for point in reverse 1..4 {
    while scan.waiting().point != point { expect scan.tell(1.0, 0.0).verdict == :no_better }
    scan.settle(0.0)
  }

  expect scan.order()?.point == 0 and not scan.jumps_after(0)
  scan.settle(0.0)
}

test "a jump whose points each come back to their own answer is agreed" {
  var scan = finished_curve([0.0, 0.0, 1.0, 1.0])
  expect scan.next_start() == (1, :second_approach, saved(2, 3))
  expect scan.agreement_after(1) == :unchecked
  expect scan.tell(0.0, 0.0).verdict == :no_better
  expect scan.order() is none and scan.jumps_after(1)
  expect [0, 1, 2].map(point => scan.agreement_after(point)) == [:unchecked, :agreed, :unchecked]
}

test "two solutions take a round that's higher by more than 1% of the jump size" {
  (energy, expected) = each(
    (-0.0001, Agreement.agreed),
    (0.0001, Agreement.agreed),
    ((0.0001).nextafter(1.0), Agreement.two_solutions),
  )
  var scan = finished_curve(cliff)
  expect scan.tell(energy, 0.0).verdict == :no_better
  expect scan.agreement_after(3) == expected
}

test "a round only counts toward agreement once it passes with the aid off" {
  var scan = finished_curve(cliff)
  _ = scan.oscillate()
  expect scan.tell(0.5, 0.0) == Reply { trend: :settled, verdict: :working }
  expect scan.tell(0.5, 1.1e-8).verdict == :working
  expect scan.agreement_after(3) == :unchecked
  expect scan.tell(0.0, 1e-8).verdict == :no_better
  expect scan.agreement_after(3) == :agreed
}

test "a replaced answer no longer counts as a start, and its rounds are compared with the new one" {
  var scan = finished_curve(cliff)
  scan.settle(-1.0)
  expect (scan.agreement_after(2), scan.agreement_after(3)) == (:two_solutions, :unchecked)
  scan.settle(-1.0)
  expect scan.agreement_after(2) == :unchecked
}

test "points are compared across a failed one, which has no result of its own" {
  var scan = scan_of(4, Settings { ..usual, point_budget: 2 })
  expect scan.agreement_after(0) is none
  scan.settle()
  for _ in 0..2 { _ = scan.tell(0.0, 0.5) }
  scan.settle(1.0)
  for _ in 0..2 { _ = scan.tell(0.0, 0.5) }
  expect scan.tell(0.0, 0.0).verdict == :no_better
  expect scan.agreement_after(0) == :agreed
  expect scan.agreement_after(each(Int.min_value(), -1, 1, 2, 3, 4, Int.max_value())) is none
}

const with_sweep = Settings { ..usual, sweep_back: true }

test "a remedy in the sweep may be any start that the sweep owes, with its largest untried step" {
  // Point 1 stalls from point 0, and is accepted from a fresh guess.
  var scan = scan_of(3, with_sweep)
  scan.settle()
  _ = scan.stall()
  for _ in 1..3 { scan.settle() }

  expect scan.next_start() == (2, :second_approach, :fresh_guess)
  expect scan.tell(0.0, 0.0).verdict == :no_better
  expect scan.next_start() == (1, :second_approach, saved(2, 7)) and scan.waiting().step == :full
  for _ in 0..5 { expect scan.oscillate().verdict == :working }
  expect scan.next_start() == (1, :restart, saved(0, 1)) and scan.waiting().step == :half
}

test "the last accepted point is owed a fresh guess, even if failed points lie beyond it" {
  var scan = scan_of(3, with_sweep)
  for _ in 0..2 { scan.settle() }
  while scan.waiting().point == 2 { _ = scan.tell(F64.nan(), 0.0) }
  expect scan.next_start() == (1, :second_approach, :fresh_guess)

  // Its new answer goes to the failed point first, since that's higher.
  scan.settle(-0.001)
  expect scan.next_start() == (2, :restart, saved(1, 13))
}

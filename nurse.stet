// Watches a chain of molecular calculations, and says what to do in each round. The C program asks
// for an order, runs that one round, reports its energy and error, and asks again.

// A panic would abort the C program, and lose the calculations that it has done. So would a hang.
must not panic
must terminate

import ./agenda { Agenda }
import ./agreement { Agreement, keeps_lowest, still_keeps_lowest }
import ./curve { Answer, Curve, Side, are_in_order, find_misplaced }
import ./judge
import ./jump { noise_margin }
import ./ledger { Ledger, Solution }
import ./logbook { Entry }
import ./orders { Order, Step }
import ./remedy
import ./schedule { Phase }
import ./trend { Reading, Trend, Watch }

pub data Settings {
  // A point is accepted when its error is at most this.
  tolerance: F64,
  // The curve jumps where a change in energy is off by more than this from what its slopes suggest.
  // Keep 1% of it above the noise in your energies.
  jump_size: F64,
  // The most rounds that one point may have, over all of its attempts.
  point_budget: Int,
  // The most rounds that the whole scan may have.
  scan_budget: Int,
  // How many rounds to watch before judging a calculation. It's at least 4, and 8 suits most.
  patience: Int,
  // Whether to end with a sweep back along the curve, which tries each point from both of its
  // neighbors, and each end from a fresh guess. It can double the rounds, or more.
  sweep_back: Bool = false,
}

// Why a scan can't begin.
pub type BadSetup =
  | tolerance       // It has to be finite and above 0.
  | jump_size       // It has to be finite and above 0.
  | budget          // Neither may be negative.
  | patience        // It has to be at least 4.
  | position(Size)  // The positions have to be finite, and all rising or all falling.

// Why a report was refused. The scan is then as it was.
pub type BadReport =
  | wrong_round  // No order with that number is waiting, as when a round is reported twice.
  | negative_error

// Why new budgets were refused. The scan is then as it was. The first reason that applies is given.
pub type BadBudgets =
  | scan_over  // No order is waiting, and a scan that's over stays over.
  | negative
  | below_rounds_granted  // A point or the scan has had more rounds, counting the waiting order.

// What a round means for its point.
pub type Verdict =
  | working    // The next order is for the same point.
  | accepted   // Save this round's answer as the point's own, in place of any earlier one.
  | no_better  // A second approach found nothing lower, so the saved answer stands.
  | gave_up    // The point has no answer, unless a new start or a larger budget brings it back.

pub data Reply { trend: Trend, verdict: Verdict }

// Why a point was left without an answer.
pub type Reason =
  // Every remedy was ordered. Larger budgets may still help if the error fell slowly and unevenly.
  | no_remedy_left
  | point_budget_spent
  | scan_budget_spent
  // Every remedy was ordered, but a calculation's error fell in every round that it was judged on,
  // with no clear swing in its energy, or an earlier budget cut one off while it was going well.
  // It's a hint that larger budgets may help, and no promise, since an error can also level off.
  | too_slow

// Where a point stands. One without an answer is `pending` until the scan is over.
pub type Status = pending | accepted(Answer) | failed(Reason)

pub data Outcome { status: Status, rounds: Int }

// A scan in progress. It belongs to one thread at a time.
pub type Scan {
  tolerance: F64,
  sweep_back: Bool,
  curve: Curve,
  ledger: Ledger,
  watch: Watch,
  // The first round since a start was last loaded.
  first_reading: Reading? = none,
  phase: Phase = :filling,
  agenda: Agenda,
  // What the caller gave to `Scan.new`, with the budgets that were last set.
  given: ProofOnly<Settings>,
  // Every round that has been reported.
  log: ProofOnly<List<Entry>> = proof_only([]),
}
  claim @curve.answers.size == @ledger.accounts.size
  claim @tolerance.is_finite() and @tolerance > 0.0
  // What the scan remembers of earlier rounds is what was reported.
  claim identical(@first_reading, logbook.first_since_load(@log))
  claim logbook.ends_with(@log, @watch.window)
  claim every point, account in @ledger.accounts {
    (account.cut_off_by is not none) == logbook.was_cut_off(@log, point)
  }
  claim every point, account in @ledger.accounts {
    account.has_crept == logbook.has_crept(@log, point, @given.patience, @given.jump_size)
  }
  // **Real starts.** An order only names the answer that's now saved for another point, with
  // no accepted point in between.
  claim if @ledger.current is some(order) { schedule.is_real(order.start, @curve, order.point) }
  // **Stubbornness.** The scan doesn't end while a point has both rounds left and a remedy to try.
  // With the sweep on, that includes every start that the sweep owes it.
  claim if @ledger.current is none {
    last_phase: Phase = if @given.sweep_back { :sweeping } else { :reviewing }
    @ledger.granted == @ledger.scan_budget or every point, account in @ledger.accounts {
      account.rounds == @ledger.point_budget
        or schedule.has_had_every_attempt(@curve, account, last_phase, point)
    }
  }
  // The sweep only runs if it was asked for.
  claim if @phase is :sweeping { @given.sweep_back }
  claim @agenda.covers(@curve, @ledger.accounts, @phase)
  claim if @ledger.current is some(order) { @agenda.due.has(order.point) }
  claim every answer in @curve.answers {
    if answer is some(kept) { kept.energy.is_finite() }
  }
  // No point has converged on an energy that's clearly lower than the one it keeps.
  claim keeps_lowest(@curve, @ledger.accounts)
  // The tolerance, the budgets and the other settings are what the caller last gave.
  claim identical(@tolerance, @given.tolerance)
    and @ledger.point_budget == @given.point_budget
    and @ledger.scan_budget == @given.scan_budget
    and identical(@curve.jump_size, @given.jump_size)
    and @watch.patience == @given.patience
    and identical(@watch.margin, noise_margin(@given.jump_size))
    and @sweep_back == @given.sweep_back

// Begins a scan with one point for each position, such as a bond's length or an angle.
export fn Scan.new(positions: [F64], settings: Settings) -> Scan fails BadSetup {
  // A scan is refused only for the reasons that BadSetup gives, and always for those.
  claim succeeds == (are_sound(settings) and are_in_order(positions))

  claim if succeeds {
    identical(result.given, settings)
      and identical(result.curve.positions, positions)
      and result.curve.answers.all(answer => answer is none)
      and result.ledger.accounts.all(account => account.solutions.is_empty())
      and result.log.is_empty()
      and result.ledger.history == if result.order() is some(first) { [first] } else { [] }
  }

  Settings { tolerance, jump_size, point_budget, scan_budget, patience, sweep_back } = settings
  if not (tolerance.is_finite() and tolerance > 0.0) { fail :tolerance }
  if not (jump_size.is_finite() and jump_size > 0.0) { fail :jump_size }
  if point_budget < 0 or scan_budget < 0 { fail :budget }
  if patience < trend.min_patience { fail :patience }
  if find_misplaced(positions) is some(index) { fail :position(index) }

  curve = Curve.new(positions, jump_size)
  var ledger = Ledger.new(positions.size, point_budget, scan_budget)
  var agenda = Agenda.new(positions.size)
  if agenda.find_work(curve, ledger, :filling, 0) is some(request) { ledger.grant(request) }
  watch = Watch.new(patience, curve.margin())
  Scan { tolerance, sweep_back, curve, ledger, watch, agenda, given: proof_only(settings) }
}

spec fn are_sound(settings: Settings) -> Bool {
  0.0 < settings.tolerance < F64.infinity()
    and 0.0 < settings.jump_size < F64.infinity()
    and settings.point_budget >= 0
    and settings.scan_budget >= 0
    and settings.patience >= 4
}

// Returns the round to run now, or none if the scan is over. Asking again gives the same order, and
// costs nothing from the budgets.
export fn Scan.order(self) -> Order? { @ledger.current }

// Takes in the result of the order with that round number. If the calculation broke down, report
// NaN.
export fn Scan.report(edit self, round: Int, energy: F64, error: F64) -> Reply fails BadReport {
  spec last = old @order()
  spec answers = old @curve.answers

  // **Acceptance.** A round is only accepted if it had no aid and met the tolerance. Such a round
  // is always accepted at a point that has no answer yet.
  spec passes =
    last is some(order) and order.step is :full and energy.is_finite() and error <= old @tolerance
  claim if succeeds and result.verdict is :accepted { passes }
  claim if succeeds and passes and last is some(order) and answers[order.point] is none {
    result.verdict is :accepted
  }

  // An aided round is followed by a check with the aid off if its error is at most f/4 of the
  // tolerance, or is within the tolerance when one round is left. It never is if it's outside that.
  claim if succeeds and last is some(order) and order.step is not :full {
    rounds_left = (old @ledger).rounds_left(order.point)
    is_checked = @order() is some(next) and next.action is :aids_off
    is_ready = error <= @tolerance * order.step.fraction() / 4.0
      or (error <= @tolerance and rounds_left == 1)
    (if energy.is_finite() and is_ready and rounds_left > 0 { is_checked })
      and (if is_checked { error <= @tolerance })
  }

  // **Trends.** Progress is never cut off while it has rounds left, and trouble is never let run.
  // Nothing goes on from a round that broke down.
  claim if succeeds {
    (result.trend is :broken) == not (energy.is_finite() and error.is_finite())
  }

  claim if succeeds and last is some(order) {
    goes_on = @order() is some(next) and next.action is :carry_on
    goes_on == (result.trend is :progressing and (old @ledger).rounds_left(order.point) > 0)
  }

  claim if succeeds and @order() is some(next) {
    (if result.trend is :broken { next.action.loads_start() })
      and (if next.action is :aids_off { result.trend is :settled and last?.step != Step.full })
  }

  // **Going back.** Smaller steps never go on from a round that's worse off than the first since
  // the start was loaded. Short of a breakdown, that's the only reason to load it again at once.
  claim if succeeds and @order() is some(next) and next.action is :smaller_steps {
    not logbook.ends_worse_off(@log, @given.jump_size)
  }

  claim if succeeds and result.verdict is :working and @order() is some(next) {
    if next.action.loads_start() and last?.start == next.start {
      next.action is :restart
        and (result.trend is :broken or logbook.ends_worse_off(@log, @given.jump_size))
    }
  }

  // **Answers.** The accepted round becomes its point's answer, and no other answer changes.
  claim @curve.answers.size == answers.size
  claim every point, answer in @curve.answers {
    if succeeds and result.verdict is :accepted and last is some(order) and order.point == point {
      identical(answer, some(Answer { energy, error, round }))
    } else {
      identical(answer, answers[point])
    }
  }

  claim if succeeds and result.verdict is :accepted and last is some(order) {
    if answers[order.point] is some(earlier) { energy < earlier.energy }
  }

  // A round that passes replaces an answer exactly when it's lower by over 1% of the jump size.
  claim if succeeds and passes and last is some(order) and answers[order.point] is some(earlier) {
    (result.verdict is :accepted) == (earlier.energy - energy > noise_margin(@curve.jump_size))
  }

  // The other verdicts mean what they say, too.
  claim if succeeds and last is some(order) {
    match result.verdict {
      :working => @order() is some(next) and next.point == order.point
      :accepted | :no_better => @curve.answers[order.point] is not none
      :gave_up => @curve.answers[order.point] is none
    }
  }

  // **The sweep** never passes over a point that's owed a start and has rounds left.
  claim if succeeds
      and result.verdict is not :working
      and @phase is :sweeping
      and @order() is some(next) {
    every point in next.point + 1..@ledger.accounts.size {
      schedule.lacks_work_or_rounds(@curve, @ledger, :sweeping, point)
    }
  }

  // A start only counts as solved by a round that passes, and with that round's energy.
  claim every point, account in @ledger.accounts {
    solved = (old @ledger.accounts)[point].solutions
    if succeeds and passes and last is some(order) and order.point == point {
      identical(account.solutions, solved + [Solution { start: order.start, energy }])
    } else {
      identical(account.solutions, solved)
    }
  }

  // The ledger's history is exactly the orders that the caller has been given.
  claim if succeeds {
    @ledger.history == old @ledger.history + if @order() is some(next) { [next] } else { [] }
  }

  // The log is exactly the reports that were taken, and what the caller was told of each.
  claim if succeeds and last is some(order) {
    rounds_left = (old @ledger).rounds_left(order.point)
    entry = Entry { order, reading: Reading { energy, error }, trend: result.trend, rounds_left }
    identical(@log, old @log + [entry])
  }

  // No report changes the settings or the positions.
  claim identical(@given, old @given) and identical(@curve.positions, old @curve.positions)

  // A report is refused only for these reasons, and then it changes nothing.
  claim succeeds == (last is some(order) and order.round == round and not error < 0.0)
  claim if fails { identical(self, old self) }

  order = @ledger.current else fail :wrong_round
  if round != order.round { fail :wrong_round }
  if error < 0.0 { fail :negative_error }

  rounds_left = @ledger.rounds_left(order.point)
  reading = Reading { energy, error }
  trend = @record(order, reading, rounds_left)

  if trend is :settled and order.step is :full {
    is_kept = @offer(order, Answer { energy, error, round })
    @move_on(order.point)
    return Reply { trend, verdict: if is_kept { :accepted } else { :no_better } }
  }

  account = @ledger.accounts[order.point]
  is_worse_off = @first_reading is some(first) and reading.is_worse_than(first, @curve.margin())
  prove identical(@first_reading, logbook.first_since_load(@log))
  prove is_worse_off == logbook.ends_worse_off(@log, @given.jump_size)
  if rounds_left > 0
      and remedy.follow_up(order, trend, is_worse_off, account, @curve, @phase) is some(next) {
    if next.action is not :carry_on { @watch.reset() }
    @ledger.grant(next)
    return Reply { trend, verdict: :working }
  }

  @move_on(order.point)
  Reply { trend, verdict: if @curve.answers[order.point] is none { :gave_up } else { :no_better } }
}

// Replaces both budgets of a running scan, with higher or lower ones. They're totals from the
// beginning of the scan. The waiting order stays, and its report goes by the new budgets.
export fn Scan.set_budgets(edit self, point_budget: Int, scan_budget: Int) fails BadBudgets {
  // A change is refused only for these reasons, and then it changes nothing.
  spec orders = old @ledger.history
  spec is_running = old @order() is not none
  spec is_negative = point_budget < 0 or scan_budget < 0
  spec is_overspent = orders.size > scan_budget or any point in 0..old @ledger.accounts.size {
    orders.count(order => order.point == point) > point_budget
  }

  claim (fails :scan_over) == not is_running
  claim (fails :negative) == (is_running and is_negative)
  claim (fails :below_rounds_granted) == (is_running and not is_negative and is_overspent)
  claim if fails { identical(self, old self) }

  // The budgets are the new ones, and the other settings stay.
  claim if succeeds {
    identical(@given, Settings { ..old @given, point_budget, scan_budget })
  }

  // A change never alters the waiting order, a saved answer or the record of earlier rounds.
  claim @order() == old @order() and identical(@curve, old @curve)
  claim @ledger.history == orders
    and identical(@ledger.accounts, old @ledger.accounts)
    and identical(@log, old @log)

  // Setting the budgets to what they are changes nothing at all, and so no later order.
  claim if point_budget == old @given.point_budget and scan_budget == old @given.scan_budget {
    identical(self, old self)
  }

  if @ledger.current is none { fail :scan_over }
  if point_budget < 0 or scan_budget < 0 { fail :negative }

  if not @ledger.set_budgets(point_budget, scan_budget) { fail :below_rounds_granted }
  @given = proof_only(Settings { ..@given, point_budget, scan_budget })
}

// Returns where a point stands, or none if there's no such point.
export fn Scan.outcome(self, point: Int) -> Outcome? {
  claim (result is not none) == (0 <= point < @curve.answers.size)
  claim if result is some(outcome) {
    if outcome.status is :accepted(answer) {
      identical(@curve.answers[point], some(answer))
    } else {
      @curve.answers[point] is none
    }
  }

  // Its rounds are the orders that the caller has been given for that point.
  claim if result is some(outcome) {
    outcome.rounds == @ledger.history.count(order => order.point == point)
      and outcome.rounds <= @given.point_budget
  }

  // A point only fails once the scan is over, and the reason that's given is true.
  claim if result is some(outcome) {
    match outcome.status {
      :accepted(_) => true
      :pending => @order() is not none
      :failed(reason) => @order() is none and match reason {
        :point_budget_spent => outcome.rounds == @given.point_budget
        :scan_budget_spent => @ledger.history.size == @given.scan_budget
        :no_remedy_left | :too_slow =>
          schedule.has_had_every_attempt(@curve, @ledger.accounts[point], @phase, point)
      }
    }
  }

  // A point that ever had a calculation that was too slow isn't called hopeless, and no other point
  // is called too slow.
  claim if result?.status is some(:failed(reason)) and reason is :no_remedy_left | :too_slow {
    (reason is :too_slow) == logbook.was_too_slow(@log, point, @given.patience, @given.jump_size)
  }

  account = try @ledger.accounts.get(point)
  rounds = account.rounds
  if @curve.answers[point] is some(answer) { return Outcome { status: :accepted(answer), rounds } }
  if @ledger.current is not none { return Outcome { status: :pending, rounds } }

  Outcome { status: :failed(@reason_for(point)), rounds }
}

// Returns why a point has no answer, in a scan that's over.
fn Scan.reason_for(self, point: Size) -> Reason {
  require point < @ledger.accounts.size

  account = @ledger.accounts[point]
  if account.rounds == @ledger.point_budget { return :point_budget_spent }

  is_unfinished = account.cut_off_by == :scan_budget
    or schedule.next_attempt(@curve, account, @phase, point) is not none
  if is_unfinished and @ledger.granted == @ledger.scan_budget { return :scan_budget_spent }

  // If it was ever cut off, that was by a point budget which has since been raised.
  if account.has_crept or account.cut_off_by is not none { :too_slow } else { :no_remedy_left }
}

// Returns true if the accepted energies jump between this point and the next one that has an
// answer.
export fn Scan.jumps_after(self, point: Int) -> Bool {
  claim result == jump.follows(@curve, point)

  @curve.jumps_after(point)
}

// Returns how this point compares with the next one that has an answer, going by the rounds so far.
// It's none if the point doesn't exist, has no answer, or is the last that has one.
export fn Scan.agreement_after(self, point: Int) -> Agreement? {
  claim (result is not none)
    == (0 <= point < @curve.answers.size
      and @curve.answers[point] is not none
      and @curve.answers[point + 1..].any(answer => answer is not none))

  // **Agreement.** Each point has come from the other's present answer to within 1% of the jump
  // size of its own. If either came out higher than that, they're two solutions.
  claim if result is some(found) and @curve.neighbor(point, :right) is some(next) {
    found == agreement.between(@curve, @ledger.accounts, point, next)
  }

  agreement.after(@curve, @ledger.accounts, point)
}

// Returns the number of rounds that have been granted, including one that's waiting for its report.
export fn Scan.rounds_granted(self) -> Int {
  // The history is every order that the caller has been given.
  claim result == @ledger.history.size and result <= @given.scan_budget
  claim if @order() is some(waiting) { waiting.round == result }

  @ledger.granted
}

// Has a round judged, and remembers what later orders and the point's outcome depend on. Returns
// its trend.
fn Scan.record(edit self, order: Order, reading: Reading, rounds_left: Int) -> Trend {
  require order.point < @ledger.accounts.size

  claim identical(@log, old @log + [Entry { order, reading, trend: result, rounds_left }])
  claim (result is :broken) == not (reading.energy.is_finite() and reading.error.is_finite())
  claim if result is :settled { reading.error <= @tolerance }
  claim if result is not :broken and reading.error <= @tolerance {
    if rounds_left == 1 or reading.error <= judge.target_error(order.step, @tolerance) {
      result is :settled
    }
  }

  trend = judge.trend_of(edit @watch, reading, order.step, @tolerance, rounds_left)

  if order.action.loads_start() { @first_reading = reading }
  if judge.is_cut_off(trend, order.step, rounds_left) { @ledger.note_cut_off(order.point) }
  if @watch.is_creeping(trend) { @ledger.note_creeping(order.point) }
  @log = proof_only(@log + [Entry { order, reading, trend, rounds_left }])
  prove if trend is :oscillating {
    identical(@watch.window, logbook.last_readings(@log, @given.patience))
  }

  trend
}

// Takes in a round that passed, and returns whether it's now its point's answer.
fn Scan.offer(edit self, order: Order, answer: Answer) -> Bool {
  require order.point < @ledger.accounts.size
  proved require @ledger.current == order and answer.energy.is_finite()

  spec answers = old @curve.answers
  spec margin = noise_margin((old @curve).jump_size)
  claim result
    == if answers[order.point] is some(kept) { kept.energy - answer.energy > margin } else { true }
  claim if result and answers[order.point] is some(kept) { answer.energy < kept.energy }
  claim identical(
    @curve.answers,
    if result { answers.with_item_at(order.point, some(answer)) } else { answers },
  )
  claim every point, account in @ledger.accounts {
    solved = (old @ledger.accounts)[point].solutions
    found = Solution { start: order.start, energy: answer.energy }
    identical(account.solutions, if point == order.point { solved + [found] } else { solved })
  }

  spec before = @curve
  spec accounts = @ledger.accounts
  solution = Solution { start: order.start, energy: answer.energy }
  @ledger.note_solved(order.point, solution)
  is_kept = @curve.offer(order.point, answer, approach_side(order))
  proof still_keeps_lowest(before, accounts, @curve, @ledger.accounts, order.point, solution)

  if is_kept {
    @agenda.note_answer(@curve, order.point)
    proof agenda.far_needs_no_more(before, @curve, @ledger.accounts, @phase, order.point)
  }

  is_kept
}

fn approach_side(order: Order) -> Side? {
  :neighbor(saved) = order.start else return none
  if saved.point < order.point { :left } else { :right }
}

// Begins the next piece of work, or ends the scan.
fn Scan.move_on(edit self, from: Size) {
  require from < @ledger.accounts.size

  claim @ledger.history == old @ledger.history + if @order() is some(next) { [next] } else { [] }
  claim every point, account in @ledger.accounts {
    identical(account.solutions, (old @ledger.accounts)[point].solutions)
  }

  claim if @order() is some(next) { next.action.loads_start() }
  claim if @phase is :sweeping and @order() is some(next) {
    every point in next.point + 1..@ledger.accounts.size {
      schedule.lacks_work_or_rounds(@curve, @ledger, :sweeping, point)
    }
  }

  var work = @agenda.find_work(@curve, @ledger, @phase, from)
  while work is none and @phase.next(@sweep_back) is some(phase) {
    decreases Int(Phase.sweeping) - Int(@phase)

    @phase = phase
    @agenda = Agenda.new(@ledger.accounts.size)
    work = @agenda.find_work(@curve, @ledger, @phase, 0)
  }

  // It's quicker to prove this before the round is granted.
  prove if @phase is :sweeping and work is some(request) {
    every point in request.point + 1..@ledger.accounts.size {
      schedule.lacks_work_or_rounds(@curve, @ledger, :sweeping, point)
    }
  }

  @watch.reset()
  if work is some(request) { @ledger.grant(request) } else { @ledger.close() }
}

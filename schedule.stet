// Says what each point is owed, and which answer to start it from.

import ./curve { Curve, Side }
import ./jump
import ./ledger { Account, Attempt, Ledger, Request }
import ./orders { Action, SavedAnswer, Start, Step }

// A scan first fills in the curve, so that second approaches can't use up the rounds that the later
// points need. Then it reviews the curve, which may also give a failed point a new start. Last, if
// the caller asked for that, it sweeps back over every point.
pub type Phase = filling | reviewing | sweeping

pub fn Phase.next(self, sweep_back: Bool) -> Phase? {
  match self {
    :filling => :reviewing
    :reviewing if sweep_back => :sweeping
    else => none
  }
}

// The start is a fresh guess, or the answer that's now saved for a neighbor of the point.
pub spec fn is_real(start: Start, curve: Curve, point: Int) -> Bool {
  if start is :neighbor(saved) {
    saved.point != point
      and saved.point < curve.answers.size
      and curve.answers[saved.point] is some(answer)
      and answer.round == saved.round
      and every other, between in curve.answers {
        if saved.point < other < point or point < other < saved.point { between is none }
      }
  }
}

// A point without an answer has had this step from a fresh guess and from each neighbor's answer.
// One with an answer has had it from across each jump beside it, and from a neighbor that's passing
// a lower answer along, unless a larger step solved it.
// In the sweep it has had it from each neighbor, and from a fresh guess if it's the first or last.
pub spec fn has_had_every_start(
  curve: Curve,
  account: Account,
  phase: Phase,
  point: Size,
  step: Step,
) -> Bool {
  is_outermost = curve.neighbor(point, :left) is none or curve.neighbor(point, :right) is none
  is_owed_guess = curve.answers[point] is none or (phase is :sweeping and is_outermost)
  (if is_owed_guess { has_had(account, :fresh_guess, step) })
    and has_had_answer_from(curve, account, phase, point, :left, step)
    and has_had_answer_from(curve, account, phase, point, :right, step)
}

spec fn has_had_answer_from(
  curve: Curve,
  account: Account,
  phase: Phase,
  point: Size,
  side: Side,
  step: Step,
) -> Bool {
  if curve.neighbor(point, side) is some(neighbor) and curve.answers[neighbor] is some(answer) {
    if phase is :sweeping
        or curve.answers[point] is none
        or jump.follows(curve, min(point, neighbor))
        or curve.was_lowered_from(neighbor, side) {
      has_had(account, :neighbor(SavedAnswer { point: neighbor, round: answer.round }), step)
    }
  }
}

// The ledger's claims tie an account's attempts to the orders that were given, and those of
// `Scan.report` tie its solved starts to the rounds that passed.
spec fn has_had(account: Account, start: Start, step: Step) -> Bool {
  (any solution in account.solutions { solution.start == start })
    or any attempt in account.attempts { attempt.start == start and attempt.step == step }
}

// The point has had every step size from every start that it's owed, so `next_attempt` finds none.
pub spec fn has_had_every_attempt(
  curve: Curve,
  account: Account,
  phase: Phase,
  point: Size,
) -> Bool {
  opaque
  every step: Step { has_had_every_start(curve, account, phase, point, step) }
}

// Returns an attempt that the point needs and hasn't had, with the largest step that's left.
pub fn next_attempt(curve: Curve, account: Account, phase: Phase, point: Size) -> Attempt? {
  require point < curve.answers.size

  claim if result is some(attempt) { is_real(attempt.start, curve, point) }
  claim if result is some(attempt) { not account.has_tried(attempt.start, attempt.step) }
  claim if result is some(attempt) { account.has_tried_larger(attempt.start, attempt.step) }
  claim (result is none) == has_had_every_attempt(curve, account, phase, point)

  for step in Step.all {
    if next_start(curve, account, phase, point, step) is some(start) {
      return Attempt { start, step }
    }
  }

  none
}

// A neighbor's answer is likelier to work than a fresh guess, so it comes first.
fn next_start(curve: Curve, account: Account, phase: Phase, point: Size, step: Step) -> Start? {
  require point < curve.answers.size

  claim (result is none) == has_had_every_start(curve, account, phase, point, step)

  if start_from(curve, phase, point, :left) is some(start)
      and not account.is_done_with(start, step) {
    return start
  }

  if start_from(curve, phase, point, :right) is some(start)
      and not account.is_done_with(start, step) {
    return start
  }

  if needs_fresh_guess(curve, phase, point) and not account.is_done_with(:fresh_guess, step) {
    :fresh_guess
  } else {
    none
  }
}

// An end of the curve has no neighbor beyond it to bring in another solution, so in the sweep a
// fresh guess stands in for one.
fn needs_fresh_guess(curve: Curve, phase: Phase, point: Size) -> Bool {
  require point < curve.answers.size

  curve.answers[point] is none
    or (phase is :sweeping
      and (curve.neighbor(point, :left) is none or curve.neighbor(point, :right) is none))
}

// Returns the neighbor's answer if the point has a use for it. It has if it lacks an answer, or the
// curve jumps between them. A lower answer is also passed along until it stops being lower, since
// the last of a jump can hide in the corner where two states cross. The sweep uses every one.
fn start_from(curve: Curve, phase: Phase, point: Size, side: Side) -> Start? {
  require point < curve.answers.size

  claim if result is some(start) { is_real(start, curve, point) }

  neighbor = try curve.neighbor(point, side)
  is_useful = phase is :sweeping
    or curve.answers[point] is none
    or curve.jumps_after(min(point, neighbor))
    or curve.was_lowered_from(neighbor, side)
  if not is_useful { return none }
  :neighbor(SavedAnswer { point: neighbor, round: (try curve.answers[neighbor]).round })
}

// The point has had every attempt, or has an answer and must wait for the review. Either way,
// `work_at` finds nothing in this phase.
pub spec fn has_no_work(curve: Curve, account: Account, phase: Phase, point: Size) -> Bool {
  (phase is :filling and curve.answers[point] is not none)
    or has_had_every_attempt(curve, account, phase, point)
}

// The point has no work, or the budgets allow it no round, so a search passes over it.
pub spec fn lacks_work_or_rounds(curve: Curve, ledger: Ledger, phase: Phase, point: Size) -> Bool {
  ledger.rounds_left(point) <= 0 or has_no_work(curve, ledger.accounts[point], phase, point)
}

// Returns the first round of the point's next attempt, whether or not it has rounds left.
pub fn work_at(curve: Curve, account: Account, phase: Phase, point: Size) -> Request? {
  require point < curve.answers.size

  claim (result is none) == has_no_work(curve, account, phase, point)
  claim if result is some(request) {
    request.point == point
      and request.action.loads_start()
      and is_real(request.start, curve, point)
      and not account.has_tried(request.start, request.step)
      and account.has_tried_larger(request.start, request.step)
  }

  has_answer = curve.answers[point] is not none
  if has_answer and phase is :filling { return none }

  action: Action = if has_answer {
    :second_approach
  } else if account.rounds == 0 {
    :begin
  } else {
    :restart
  }

  Attempt { start, step } = try next_attempt(curve, account, phase, point)
  Request { point, action, start, step }
}

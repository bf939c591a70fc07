// Chooses which point to work on next, and which answer to start it from.

import ./curve { Curve, Side }
import ./ledger { Account, Ledger, Request }
import ./orders { Action, SavedAnswer, Start }

// A point without an answer has been started from a fresh guess and from each neighbor's answer.
// One with an answer has been started from across each jump beside it.
pub spec fn has_had_every_start(curve: Curve, account: Account, point: Size) -> Bool {
  (if curve.answers[point] is none { account.has_tried(:fresh_guess, :full) })
    and has_had_answer_from(curve, account, point, :left)
    and has_had_answer_from(curve, account, point, :right)
}

spec fn has_had_answer_from(curve: Curve, account: Account, point: Size, side: Side) -> Bool {
  if curve.neighbor(point, side) is some(neighbor) and curve.answers[neighbor] is some(answer) {
    if curve.answers[point] is none or curve.jumps_after(min(point, neighbor)) {
      account.has_tried(:neighbor(SavedAnswer { point: neighbor, round: answer.round }), :full)
    }
  }
}

// Returns a start that the point needs and hasn't had. A neighbor's answer is likelier to work than
// a fresh guess, so it comes first.
pub fn next_start(curve: Curve, account: Account, point: Size) -> Start? {
  require point < curve.answers.size

  if start_from(curve, point, :left) is some(start) and not account.has_tried(start, :full) {
    return start
  }

  if start_from(curve, point, :right) is some(start) and not account.has_tried(start, :full) {
    return start
  }

  if curve.answers[point] is none and not account.has_tried(:fresh_guess, :full) {
    :fresh_guess
  } else {
    none
  }
}

// Returns the neighbor's answer if the point has a use for it: if it has no answer of its own, or
// the curve jumps between them.
fn start_from(curve: Curve, point: Size, side: Side) -> Start? {
  require point < curve.answers.size

  neighbor = try curve.neighbor(point, side)
  if curve.answers[point] is not none and not curve.jumps_after(min(point, neighbor)) {
    return none
  }

  :neighbor(SavedAnswer { point: neighbor, round: (try curve.answers[neighbor]).round })
}

// A scan first fills in the curve, so that second approaches can't use up the rounds that the later
// points need. Then it reviews the curve, which may also give a failed point a new start.
pub type Phase = filling | reviewing

// Returns the first round of the next piece of work. The search begins one point before `near`,
// which a new answer at `near` may have given a fresh chance, and goes once around the chain.
pub fn find_work(curve: Curve, ledger: Ledger, phase: Phase, near: Size) -> Request? {
  require curve.answers.size == ledger.accounts.size, near <= ledger.accounts.size

  first = max(near - 1, 0)
  for point in first..ledger.accounts.size {
    if work_at(curve, ledger, phase, point) is some(request) { return request }
  }

  for point in 0..first {
    if work_at(curve, ledger, phase, point) is some(request) { return request }
  }

  none
}

fn work_at(curve: Curve, ledger: Ledger, phase: Phase, point: Size) -> Request? {
  require curve.answers.size == ledger.accounts.size, point < ledger.accounts.size

  has_answer = curve.answers[point] is not none
  if ledger.rounds_left(point) <= 0 or (has_answer and phase is :filling) { return none }

  account = ledger.accounts[point]
  action: Action = if has_answer {
    :second_approach
  } else if account.rounds == 0 {
    :begin
  } else {
    :restart
  }

  Request { point, action, start: try next_start(curve, account, point), step: :full }
}

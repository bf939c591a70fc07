// Chooses which point to work on next, and which answer to start it from.

import ./curve { Curve }
import ./ledger { Account, Ledger, Request }
import ./orders { Action, SavedAnswer, Start }

// A point without an answer has been started from a fresh guess and from each neighbor's answer.
// One with an answer has been started from across each jump beside it.
pub spec fn has_had_every_start(curve: Curve, account: Account, point: Int) -> Bool {
  if curve.answers[point] is none {
    account.has_tried(:fresh_guess, :full)
      and has_had_answer_of(curve, account, point - 1)
      and has_had_answer_of(curve, account, point + 1)
  } else {
    (if curve.jumps_after(point - 1) { has_had_answer_of(curve, account, point - 1) })
      and (if curve.jumps_after(point) { has_had_answer_of(curve, account, point + 1) })
  }
}

spec fn has_had_answer_of(curve: Curve, account: Account, neighbor: Int) -> Bool {
  if 0 <= neighbor < curve.answers.size and curve.answers[neighbor] is some(answer) {
    account.has_tried(:neighbor(SavedAnswer { point: neighbor, round: answer.round }), :full)
  }
}

// Returns a start that the point needs and hasn't had. Without an answer it needs any, and a
// neighbor's is likelier to work than a fresh guess. With one, it only needs those across a jump.
pub fn next_start(curve: Curve, account: Account, point: Size) -> Start? {
  require point < curve.answers.size

  has_answer = curve.answers[point] is not none
  if untried_neighbor(curve, account, point - 1) is some(start) {
    if not has_answer or curve.jumps_after(point - 1) { return start }
  }

  if untried_neighbor(curve, account, point + 1) is some(start) {
    if not has_answer or curve.jumps_after(point) { return start }
  }

  if has_answer or account.has_tried(:fresh_guess, :full) { none } else { :fresh_guess }
}

fn untried_neighbor(curve: Curve, account: Account, neighbor: Int) -> Start? {
  if not 0 <= neighbor < curve.answers.size { return none }
  answer = try curve.answers[neighbor]
  start = Start.neighbor(SavedAnswer { point: neighbor, round: answer.round })
  if account.has_tried(start, :full) { none } else { start }
}

// A scan first fills in the curve, so that second approaches can't use up the rounds that the later
// points need. Then it reviews the curve, which may also give a failed point a new start.
pub type Phase = filling | reviewing

// Returns the first round of the next piece of work. The search begins one point before `near`,
// which a new answer at `near` may have given a fresh chance, and goes once around the chain.
pub fn find_work(curve: Curve, ledger: Ledger, phase: Phase, near: Size) -> Request? {
  require curve.answers.size == ledger.accounts.size, near <= ledger.accounts.size

  first = max(near - 1, 0)
  for point in first..ledger.accounts.size {
    if work_at(curve, ledger, phase, point) is some(request) { return request }
  }

  for point in 0..first {
    if work_at(curve, ledger, phase, point) is some(request) { return request }
  }

  none
}

fn work_at(curve: Curve, ledger: Ledger, phase: Phase, point: Size) -> Request? {
  require curve.answers.size == ledger.accounts.size, point < ledger.accounts.size

  has_answer = curve.answers[point] is not none
  if ledger.rounds_left(point) <= 0 or (has_answer and phase is :filling) { return none }

  account = ledger.accounts[point]
  action: Action = if has_answer {
    :second_approach
  } else if account.rounds == 0 {
    :begin
  } else {
    :restart
  }

  Request { point, action, start: try next_start(curve, account, point), step: :full }
}

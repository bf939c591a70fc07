// Chooses which point to work on next, and which answer to start it from.

import ./curve { Curve }
import ./ledger { Account, Ledger, Request }
import ./orders { SavedAnswer, Start }

// Returns a start that the point needs and hasn't had. A neighbor's answer is likelier to work than
// a fresh guess, so it comes first.
pub fn next_start(curve: Curve, account: Account, point: Size) -> Start? {
  require point < curve.answers.size

  if curve.answers[point] is not none { return none }
  if untried_neighbor(curve, account, point - 1) is some(start) { return start }
  if untried_neighbor(curve, account, point + 1) is some(start) { return start }
  if account.has_tried(:fresh_guess, :full) { none } else { :fresh_guess }
}

fn untried_neighbor(curve: Curve, account: Account, neighbor: Int) -> Start? {
  if not 0 <= neighbor < curve.answers.size { return none }
  answer = try curve.answers[neighbor]
  start = Start.neighbor(SavedAnswer { point: neighbor, round: answer.round })
  if account.has_tried(start, :full) { none } else { start }
}

// Returns the first round of the next piece of work. The search begins one point before `near`,
// which a new answer at `near` may have given a fresh chance, and goes once around the chain.
pub fn find_work(curve: Curve, ledger: Ledger, near: Size) -> Request? {
  require curve.answers.size == ledger.accounts.size, near <= ledger.accounts.size

  first = max(near - 1, 0)
  for point in first..ledger.accounts.size {
    if work_at(curve, ledger, point) is some(request) { return request }
  }

  for point in 0..first {
    if work_at(curve, ledger, point) is some(request) { return request }
  }

  none
}

fn work_at(curve: Curve, ledger: Ledger, point: Size) -> Request? {
  require curve.answers.size == ledger.accounts.size, point < ledger.accounts.size

  if ledger.rounds_left(point) <= 0 { return none }
  account = ledger.accounts[point]
  start = try next_start(curve, account, point)
  Request { point, action: if account.rounds == 0 { :begin } else { :restart }, start, step: :full }
}

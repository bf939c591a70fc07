// Tells whether two neighboring points are on one solution, from where each one's answer led the
// other.

import ./curve { Curve }
import ./ledger { Account }
import ./orders { SavedAnswer, Start }

// How two neighbors compare. A round only counts if one of them converged in it from the other's
// present answer. Its energy is compared with that of the present answer where it ran.
pub type Agreement =
  | unchecked      // One of them has no such round, and nothing shows that they differ.
  | agreed         // Each has such a round, within 1% of the jump size.
  | two_solutions  // Such a round was higher by over 1% of the jump size.

// Compares a point with the next one that has an answer.
pub fn after(curve: Curve, accounts: [Account], point: Int) -> Agreement? {
  require accounts.size == curve.answers.size

  if not 0 <= point < accounts.size { return none }
  answer = try curve.answers[point]
  next = try curve.neighbor(point, :right)
  next_answer = try curve.answers[next]

  from_next = Start.neighbor(SavedAnswer { point: next, round: next_answer.round })
  from_point = Start.neighbor(SavedAnswer { point, round: answer.round })
  if came_out_higher(accounts[point], from_next, answer.energy, curve.margin())
      or came_out_higher(accounts[next], from_point, next_answer.energy, curve.margin()) {
    :two_solutions
  } else if accounts[point].is_solved_from(from_next)
      and accounts[next].is_solved_from(from_point) {
    :agreed
  } else {
    :unchecked
  }
}

// There's no test for coming out lower, since that round would have replaced the saved answer.
fn came_out_higher(account: Account, start: Start, saved_energy: F64, margin: F64) -> Bool {
  account.solutions.any(found => found.start == start and found.energy - saved_energy > margin)
}

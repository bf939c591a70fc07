// Tells whether two neighboring points are on one solution, from where each one's answer led the
// other.

import ./curve { Curve }
import ./jump { noise_margin }
import ./ledger { Account, Solution }
import ./orders { SavedAnswer, Start }

part proofs/agreement

// How two neighbors compare. A round only counts if one of them converged in it from the other's
// present answer. Its energy is compared with that of the present answer where it ran.
pub type Agreement =
  | unchecked      // One of them has no such round, and nothing shows that they differ.
  | agreed         // Each has such a round, within 1% of the jump size.
  | two_solutions  // Such a round was higher by over 1% of the jump size.

// What README.md says of two neighbors. It mustn't call the code below, or one slip would change
// both.
pub spec fn between(curve: Curve, accounts: [Account], point: Size, next: Size) -> Agreement {
  if has_risen(curve, accounts, point, next) or has_risen(curve, accounts, next, point) {
    :two_solutions
  } else if has_returned(curve, accounts, point, next)
      and has_returned(curve, accounts, next, point) {
    :agreed
  } else {
    :unchecked
  }
}

// The point has converged from the source's answer to within 1% of the jump size of its own.
spec fn has_returned(curve: Curve, accounts: [Account], point: Size, source: Size) -> Bool {
  point < min(accounts.size, curve.answers.size)
    and curve.answers[point] is some(kept)
    and any solution in accounts[point].solutions {
      is_answer_of(solution.start, curve, source)
        and solution.energy - kept.energy <= noise_margin(curve.jump_size)
        and kept.energy - solution.energy <= noise_margin(curve.jump_size)
    }
}

// It has converged from there on an energy that's higher than its own by more than that.
spec fn has_risen(curve: Curve, accounts: [Account], point: Size, source: Size) -> Bool {
  point < min(accounts.size, curve.answers.size)
    and curve.answers[point] is some(kept)
    and any solution in accounts[point].solutions {
      is_answer_of(solution.start, curve, source)
        and solution.energy - kept.energy > noise_margin(curve.jump_size)
    }
}

spec fn is_answer_of(start: Start, curve: Curve, point: Size) -> Bool {
  start is :neighbor(saved)
    and saved.point == point
    and point < curve.answers.size
    and curve.answers[point] is some(answer)
    and answer.round == saved.round
}

// Every point that has converged has an answer, and hasn't converged on a clearly lower one.
pub spec fn keeps_lowest(curve: Curve, accounts: [Account]) -> Bool {
  accounts.size == curve.answers.size and every point, account in accounts {
    every solution in account.solutions {
      curve.answers[point] is some(kept)
        and is_not_below(solution.energy, kept.energy, noise_margin(curve.jump_size))
    }
  }
}

spec fn is_not_below(energy: F64, kept: F64, margin: F64) -> Bool {
  energy.is_finite() and kept.is_finite() and kept - energy <= margin
}

// Compares a point with the next one that has an answer.
pub fn after(curve: Curve, accounts: [Account], point: Int) -> Agreement? {
  require accounts.size == curve.answers.size
  proved require keeps_lowest(curve, accounts)

  claim if result is some(found) and curve.neighbor(point, :right) is some(next) {
    found == between(curve, accounts, point, next)
  }

  if not 0 <= point < accounts.size { return none }
  answer = try curve.answers[point]
  next = try curve.neighbor(point, :right)
  next_answer = try curve.answers[next]

  from_next = Start.neighbor(SavedAnswer { point: next, round: next_answer.round })
  from_point = Start.neighbor(SavedAnswer { point, round: answer.round })

  // The two directions are proved separately.
  proof one_way(curve, accounts, point, next, from_next)
  proof one_way(curve, accounts, next, point, from_point)

  if came_out_higher(accounts[point], from_next, answer.energy, curve.margin())
      or came_out_higher(accounts[next], from_point, next_answer.energy, curve.margin()) {
    :two_solutions
  } else if accounts[point].is_solved_from(from_next)
      and accounts[next].is_solved_from(from_point) {
    :agreed
  } else {
    :unchecked
  }
}

// There's no test for coming out lower, since that round would have replaced the saved answer.
fn came_out_higher(account: Account, start: Start, saved_energy: F64, margin: F64) -> Bool {
  account.solutions.any(found => found.start == start and found.energy - saved_energy > margin)
}

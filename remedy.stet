// Chooses what to do after a round that didn't produce an answer.

import ./ledger { Account, Request }
import ./orders { Order, Start, Step }
import ./trend { Trend }

// Returns the error to reach with this step before the aid is switched off. If steps of fraction f
// converge, one full step can still multiply the error by up to 2 / f. So they aim that much below
// the tolerance, with as much again to spare.
pub fn target_error(step: Step, tolerance: F64) -> F64 {
  if step is :full { tolerance } else { tolerance * step.fraction() / 4.0 }
}

// Returns the point's next round, or none if nothing is left to try. `other_start` is the best
// start that the point hasn't had.
pub fn follow_up(last: Order, trend: Trend, account: Account, other_start: Start?) -> Request? {
  same = Request { point: last.point, action: :carry_on, start: last.start, step: last.step }
  smaller = untried_step(account, last.start)
  match trend {
    :settled => return Request { ..same, action: :aids_off, step: :full }
    :progressing => return same
    :oscillating => if smaller is some(step) {
      return Request { ..same, action: :smaller_steps, step }
    }
    // A stall is best cured by a neighbor's answer. Failing that, it gets smaller steps too, since
    // a swing between two mirror images leaves both the energy and the error level.
    :stalled => if smaller is some(step) and other_start is not some(:neighbor(_)) {
      return Request { ..same, action: :smaller_steps, step }
    }
    // There's nothing sound to go on from, so the start is loaded again.
    :broken => if smaller is some(step) { return Request { ..same, action: :restart, step } }
  }

  Request { point: last.point, action: :restart, start: try other_start, step: :full }
}

// Returns the largest step that hasn't been tried from this start.
fn untried_step(account: Account, start: Start) -> Step? {
  Step.all.first_where(step => not account.has_tried(start, step))
}

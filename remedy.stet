// Chooses what to do after a round that didn't produce an answer.

import ./ledger { Account, Request }
import ./orders { Order, Start, Step }
import ./trend { Trend }

// Returns the error to reach with this step before the aid is switched off. If steps of fraction f
// converge, one full step can still multiply the error by up to 2 / f. So they aim that much below
// the tolerance, with as much again to spare.
pub fn target_error(step: Step, tolerance: F64) -> F64 {
  if step is :full { tolerance } else { tolerance * step.fraction() / 4.0 }
}

// Returns the point's next round, or none if nothing is left to try.
pub fn follow_up(last: Order, trend: Trend, account: Account) -> Request? {
  same = Request { point: last.point, action: :carry_on, start: last.start, step: last.step }
  step = untried_step(account, last.start)
  match trend {
    :settled => Request { ..same, action: :aids_off, step: :full }
    :progressing => same
    :oscillating => Request { ..same, action: :smaller_steps, step: try step }
    // Some swings leave both the energy and the error level, so a stall gets one try at half steps.
    // Smaller ones would only slow a true stall further.
    :stalled => if step == :half {
      Request { ..same, action: :smaller_steps, step: :half }
    } else {
      none
    }
    // There's nothing sound to go on from, so the start is loaded again.
    :broken => Request { ..same, action: :restart, step: try step }
  }
}

// Returns the largest step that hasn't been tried from this start.
fn untried_step(account: Account, start: Start) -> Step? {
  Step.all.first_where(step => not account.has_tried(start, step))
}

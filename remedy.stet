// Chooses what to do after a round that didn't produce an answer.

import ./curve { Curve }
import ./ledger { Account, Request }
import ./orders { Order, Start, Step }
import ./schedule { Phase }
import ./trend { Trend }

// Returns the point's next round, or none if nothing is left to try. `is_worse_off` compares the
// last round with the first one since its start was loaded.
pub fn follow_up(
  last: Order,
  trend: Trend,
  is_worse_off: Bool,
  account: Account,
  curve: Curve,
  phase: Phase,
) -> Request? {
  require last.point < curve.answers.size

  same = Request { point: last.point, action: :carry_on, start: last.start, step: last.step }
  if trend is :progressing { return same }
  if trend is :settled { return Request { ..same, action: :aids_off, step: :full } }

  step = untried_step(account, last.start) else return restart(last.point, account, curve, phase)

  // Smaller steps only slow down a calculation that's creeping, so a new start comes first. They're
  // still the next resort, since a swing between two mirror images looks just like a stall.
  if trend is :stalled and last.step is :full {
    if restart(last.point, account, curve, phase) is some(other) and other.step is :full {
      return other
    }
  }

  // A breakdown leaves nothing sound to go on from, and a harmful swing may end where no step leads
  // back. So after either, the same start is loaded again.
  is_harmed = trend is :broken or is_worse_off
  Request { ..same, action: if is_harmed { :restart } else { :smaller_steps }, step }
}

fn restart(point: Size, account: Account, curve: Curve, phase: Phase) -> Request? {
  require point < curve.answers.size

  attempt = try schedule.next_attempt(curve, account, phase, point)
  Request { point, action: :restart, start: attempt.start, step: attempt.step }
}

// Returns the largest step that hasn't been tried from this start.
fn untried_step(account: Account, start: Start) -> Step? {
  claim if result is some(step) {
    not account.has_tried(start, step) and account.has_tried_larger(start, step)
  }

  Step.all.first_where(step => not account.has_tried(start, step))
}

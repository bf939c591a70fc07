import ./ledger { Attempt }
import ./orders { Action, SavedAnswer }

const left = Start.neighbor(SavedAnswer { point: 0, round: 1 })
const right = Start.neighbor(SavedAnswer { point: 2, round: 9 })

// Returns what follows a plain first attempt from the left.
fn after(trend: Trend, other_start: Start?) -> (Action, Start, Step)? {
  last = Order { round: 20, point: 1, action: :carry_on, start: left, step: :full }
  account = Account { rounds: 8, attempts: [Attempt { start: left, step: :full }] }
  follow_up(last, trend, account, other_start).map(next => (next.action, next.start, next.step))
}

test "oscillation gets smaller steps first, and a stall gets another neighbor first" {
  expect after(:oscillating, right) == (:smaller_steps, left, :half)
  expect after(:stalled, right) == (:restart, right, :full)
  expect after(:stalled, Start.fresh_guess) == (:smaller_steps, left, :half)
}

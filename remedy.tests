import ./curve { Answer }
import ./ledger { Attempt }
import ./orders { Action, SavedAnswer }

const left = Start.neighbor(SavedAnswer { point: 0, round: 1 })
const right = Start.neighbor(SavedAnswer { point: 2, round: 9 })

// Returns what follows a failure at point 1, which has had these steps from the left.
fn after(
  trend: Trend,
  steps: [Step],
  has_right: Bool,
  is_worse_off: Bool = false,
) -> (Action, Start, Step)? {
  var curve = Curve.new([0.0, 1.0, 2.0], jump_size: 0.01)
  _ = curve.offer(0, Answer { energy: 0.0, error: 0.0, round: 1 })
  if has_right {
    _ = curve.offer(2, Answer { energy: 0.0, error: 0.0, round: 9 })
  }

  last = Order { round: 20, point: 1, action: :carry_on, start: left, step: steps[steps.size - 1] }
  account = Account { rounds: 8, attempts: steps.map(step => Attempt { start: left, step }) }
  follow_up(last, trend, is_worse_off, account, curve, :filling)
    .map(next => (next.action, next.start, next.step))
}

test "oscillation gets smaller steps first, and a stall gets another start first" {
  expect after(:oscillating, [:full], has_right: true) == (:smaller_steps, left, :half)
  expect after(:stalled, [:full], has_right: true) == (:restart, right, :full)
  expect after(:stalled, [:full], has_right: false) == (:restart, :fresh_guess, :full)
}

test "a stall that follows smaller steps gets smaller ones still" {
  expect after(:stalled, [:full, :half], has_right: true) == (:smaller_steps, left, :quarter)
}

test "being worse off loads the start again, and changes neither the start nor the step" {
  expect after(:oscillating, [:full], has_right: true, is_worse_off: true)
    == (:restart, left, :half)
  expect after(:stalled, [:full], has_right: true, is_worse_off: true) == (:restart, right, :full)
  expect after(:stalled, [:full, :half], has_right: true, is_worse_off: true)
    == (:restart, left, :quarter)
}

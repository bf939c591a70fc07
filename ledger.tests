fn first_round(point: Size) -> Request {
  Request { point, action: :begin, start: :fresh_guess, step: :full }
}

test "a round is charged to its own point and to the scan" {
  var ledger = Ledger.new(2, point_budget: 3, scan_budget: 4)
  ledger.grant(first_round(0))
  expect (ledger.rounds_left(0), ledger.rounds_left(1)) == (2, 3)
  ledger.grant(Request { ..first_round(0), action: :carry_on })
  expect (ledger.rounds_left(0), ledger.rounds_left(1)) == (1, 2)
  expect ledger.current
    == Order { round: 2, point: 0, action: :carry_on, start: :fresh_guess, step: :full }
  ledger.close()
  expect ledger.current is none
}

test "a remedy is remembered with its point and its starting answer" {
  var ledger = Ledger.new(2, point_budget: 9, scan_budget: 9)
  ledger.grant(first_round(0))
  ledger.grant(Request { ..first_round(0), action: :smaller_steps, step: :half })
  expect ledger.accounts[0].has_tried(:fresh_guess, :half)
  expect not ledger.accounts[0].has_tried(:fresh_guess, :quarter)
  expect not ledger.accounts[0].has_tried(
    :neighbor(orders.SavedAnswer { point: 1, round: 1 }),
    :half,
  )
  expect not ledger.accounts[1].has_tried(:fresh_guess, :half)
}

test "the budgets can be replaced by any that cover the rounds granted" {
  var ledger = Ledger.new(2, point_budget: 3, scan_budget: 4)
  ledger.grant(first_round(0))
  ledger.grant(Request { ..first_round(0), action: :carry_on })
  ledger.grant(first_round(1))

  expect not ledger.set_budgets(1, 9) and not ledger.set_budgets(9, 2)
  expect (ledger.point_budget, ledger.scan_budget) == (3, 4)
  expect ledger.set_budgets(2, 9)
  expect (ledger.rounds_left(0), ledger.rounds_left(1)) == (0, 1)
  expect ledger.set_budgets(9, 3)
  expect (ledger.rounds_left(0), ledger.rounds_left(1)) == (0, 0)
}

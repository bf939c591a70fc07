// Grants the rounds, and keeps an account for each point: its rounds and remedies, the starts that
// it has converged from, and whether it was too slow. Every order comes from here, so the budgets
// and the rule against repeating a remedy hold whatever the rest of the library decides.

import ./orders { Action, Order, Start, Step }

pub type Budget = Int where it >= 0
pub type WhichBudget = point_budget | scan_budget

// A round that's wanted, and hasn't been granted yet.
pub data Request { point: Size, action: Action, start: Start, step: Step }

pub data Attempt { start: Start, step: Step }

// A start that led to an answer, kept or not, and that answer's energy.
pub data Solution { start: Start, energy: F64 }

// What a point has had, and what came of it.
pub data Account {
  rounds: Int,
  attempts: List<Attempt>,
  solutions: List<Solution> = [],
  // The budget that last stopped one of its calculations while that was going well.
  cut_off_by: WhichBudget? = none,
  // One of its calculations was called stalled or oscillating while its error was still falling.
  has_crept: Bool = false,
}

pub type Ledger {
  pub readonly point_budget: Budget,
  pub readonly scan_budget: Budget,
  pub readonly accounts: List<Account>,
  pub readonly granted: Int = 0,
  // The most rounds that any one point has had.
  pub readonly most_rounds: Int = 0,
  // The order that's waiting for its report.
  pub readonly current: Order? = none,
  // Every order so far.
  pub readonly history: ProofOnly<List<Order>> = proof_only([]),
}
  // **Budgets.**
  claim @history.size == @granted and @granted <= @scan_budget
  claim every point, account in @accounts {
    account.rounds == @history.count(order => order.point == point)
      and account.rounds <= @point_budget
  }
  claim every account in @accounts { account.rounds <= @most_rounds }
  claim @most_rounds == 0 or any account in @accounts { account.rounds == @most_rounds }
  claim every i, order in @history { order.round == i + 1 and order.point < @accounts.size }
  claim if @current is some(order) { @granted > 0 and order == @history[@granted - 1] }
  // **No repeats.**
  claim every later in 0..@history.size {
    every earlier in 0..later { not repeats(@history[later], @history[earlier]) }
  }
  claim every order in @history {
    if order.action.is_remedy() { @accounts[order.point].has_tried(order.start, order.step) }
  }
  claim every point, account in @accounts {
    every attempt in account.attempts {
      @history.any(
        order => order.point == point
          and order.start == attempt.start
          and order.step == attempt.step
      )
    }
  }
  // **Smaller steps.** A start gets its step sizes from the largest down, with none skipped.
  claim every account in @accounts {
    every attempt in account.attempts { account.has_tried_larger(attempt.start, attempt.step) }
  }
  claim if @current is some(order) { @accounts[order.point].has_tried(order.start, order.step) }
  // An action means what it says, so a remedy can't pass under another name.
  claim every i, order in @history {
    order.action.loads_start() or (i > 0 and goes_on_from(order, @history[i - 1]))
  }

spec fn repeats(later: Order, earlier: Order) -> Bool {
  later.action is not :carry_on | :aids_off
    and earlier.action is not :carry_on | :aids_off
    and later.point == earlier.point
    and later.start == earlier.start
    and later.step == earlier.step
}

spec fn goes_on_from(order: Order, last: Order) -> Bool {
  order.point == last.point
    and order.start == last.start
    and (if order.action is :carry_on { order.step == last.step })
    and (if order.action is :smaller_steps { order.step.fraction() < last.step.fraction() })
    and (if order.action is :aids_off { order.step is :full })
}

pub fn Account.has_tried(self, start: Start, step: Step) -> Bool {
  @attempts.has(Attempt { start, step })
}

pub spec fn Account.has_tried_larger(self, start: Start, step: Step) -> Bool {
  every larger: Step {
    if Int(larger) < Int(step) { @has_tried(start, larger) }
  }
}

pub fn Account.is_solved_from(self, start: Start) -> Bool {
  @solutions.any(solution => solution.start == start)
}

// A start that has led to an answer would only lead there again with smaller steps.
pub fn Account.is_done_with(self, start: Start, step: Step) -> Bool {
  @has_tried(start, step) or @is_solved_from(start)
}

pub fn Ledger.new(point_count: Size, point_budget: Budget, scan_budget: Budget) -> Ledger {
  accounts = List.filled(point_count, Account { rounds: 0, attempts: [] })
  Ledger { point_budget, scan_budget, accounts }
}

// Returns how many more rounds both budgets would allow a point.
pub fn Ledger.rounds_left(self, point: Size) -> Int {
  require point < @accounts.size

  claim result == min(
    @point_budget - @history.count(order => order.point == point),
    @scan_budget - @history.size,
  )

  min(@point_budget - @accounts[point].rounds, @scan_budget - @granted)
}

pub spec fn Ledger.allows(self, request: Request) -> Bool {
  request.point < @accounts.size
    and @rounds_left(request.point) > 0
    and (if request.action.is_remedy() {
      not @accounts[request.point].has_tried(request.start, request.step)
        and @accounts[request.point].has_tried_larger(request.start, request.step)
    })
    and (request.action.loads_start() or (@current is some(last) and continues(request, last)))
}

spec fn continues(request: Request, last: Order) -> Bool {
  request.point == last.point
    and request.start == last.start
    and (if request.action is :carry_on { request.step == last.step })
    and (if request.action is :aids_off { request.step is :full })
}

// Charges a round to both budgets, and makes it the current order.
pub fn Ledger.grant(edit self, request: Request) {
  proved require @allows(request)

  claim @current is some(order) and @history == old @history + [order]

  Request { point, action, start, step } = request
  order = Order { round: @granted + 1, point, action, start, step }
  @granted += 1
  @accounts[point].rounds += 1
  @most_rounds = max(@most_rounds, @accounts[point].rounds)
  if action.is_remedy() { @accounts[point].attempts.push(Attempt { start, step }) }
  @current = order
  @history = proof_only(@history + [order])
}

// Replaces both budgets, and returns true, unless either is less than it has already paid for.
pub fn Ledger.set_budgets(edit self, point_budget: Budget, scan_budget: Budget) -> Bool {
  if point_budget < @most_rounds or scan_budget < @granted { return false }
  @point_budget = point_budget
  @scan_budget = scan_budget
  true
}

pub fn Ledger.note_solved(edit self, point: Size, solution: Solution) {
  require point < @accounts.size

  @accounts[point].solutions.push(solution)
}

// Notes that a budget has stopped the point's calculation. If both are spent, it's the scan's,
// since that ends the scan and can't be raised any more.
pub fn Ledger.note_cut_off(edit self, point: Size) {
  require point < @accounts.size

  @accounts[point].cut_off_by = if @granted == @scan_budget { :scan_budget } else { :point_budget }
}

pub fn Ledger.note_creeping(edit self, point: Size) {
  require point < @accounts.size

  @accounts[point].has_crept = true
}

// Leaves no order waiting.
pub fn Ledger.close(edit self) { @current = none }

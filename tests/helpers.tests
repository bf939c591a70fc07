// What the tests of whole scans share. Like a caller in C, it only uses the exported calls.

import ../agreement { Agreement }
import ../nurse { Outcome, Reason, Reply, Scan, Settings, Status, Verdict }
import ../orders { Action, Order, SavedAnswer, Start, Step }
import ../trend { Trend }

pub const usual = Settings {
  tolerance: 1e-8,
  jump_size: 0.01,
  point_budget: 1000,
  scan_budget: 1000,
  patience: 8,
}

// A slow calculation can't finish in this many rounds.
pub const tight = Settings { ..usual, point_budget: 200 }

// A calculation is judged after only four rounds, which suits a test that reports each one by hand.
pub const hasty = Settings { ..tight, scan_budget: 10_000, patience: 4 }

pub const swept = Settings { ..usual, sweep_back: true }

// Begins a scan whose positions are 0, 1, 2 and so on.
pub fn scan_of(count: Size, settings: Settings = usual) -> Scan {
  Scan.new(List.filled_by(count, i => F64(i)), settings)
}

pub fn status(scan: Scan, point: Int) -> Status {
  (scan.outcome(point) else panic("no such point")).status
}

pub fn failed(reason: Reason, rounds: Int) -> Outcome {
  Outcome { status: :failed(reason), rounds }
}

pub fn saved_energy(scan: Scan, point: Int) -> F64? {
  if status(scan, point) is :accepted(answer) { answer.energy } else { none }
}

// Returns how each pair of neighbors compares.
pub fn pairs(scan: Scan) -> List<Agreement> {
  points(scan).filter_map(point => scan.agreement_after(point))
}

// Returns the points after which the curve jumps.
pub fn jumps(scan: Scan) -> List<Int> { points(scan).filter(point => scan.jumps_after(point)) }

pub fn points(scan: Scan) -> List<Int> {
  var found = List<Int>()
  while scan.outcome(found.size) is not none { found.push(found.size) }
  found
}

// Returns the point that an order starts from, or none for a fresh guess.
pub fn source(order: Order) -> Int? {
  if order.start is :neighbor(answer) { answer.point } else { none }
}

// An order and its reply. `from` is the order's source.
pub data Round {
  point: Int,
  from: Int?,
  action: Action,
  step: Step = :full,
  trend: Trend = :settled,
  verdict: Verdict,
}

pub fn approach(point: Int, from: Int?, verdict: Verdict = :no_better) -> Round {
  Round { point, from, action: :second_approach, verdict }
}

// Reports on each order until round `until` is waiting or the scan is over, and returns those
// rounds. `calculate` takes the order and the energy of its start, which is none for a fresh guess,
// and returns the energy and the error.
pub fn run(
  edit scan: Scan,
  calculate: fn(Order, F64?) -> (F64, F64),
  until: Int? = none,
) -> List<Round> {
  var rounds = List<Round>()
  while scan.order() is some(order) and order.round != until {
    Order { round, point, action, step, .. } = order
    from = source(order)
    start = if from is some(neighbor) { saved_energy(scan, neighbor) } else { none }
    earlier = saved_energy(scan, point)
    (energy, error) = calculate(order, start)
    Reply { trend, verdict } = scan.report(round, energy, error)

    // So a caller that saves by the verdicts has the same answers as the scan.
    expect saved_energy(scan, point) == if verdict is :accepted { energy } else { earlier }
    rounds.push(Round { point, from, action, step, trend, verdict })
  }

  rounds
}

// Every round converges on an energy of 0.
pub fn easy(_order: Order, _start: F64?) -> (F64, F64) { (0.0, 0.0) }

// `changes` has every order after the first that doesn't just carry on. `trends` is by round.
pub data Story { changes: List<(Int, Action, Step)>, trends: Map<Int, Trend>, outcome: Outcome }

// Runs a scan of one point to its end. `calculate` takes the round's number and the answer
// x, and returns the energy and the change that's proposed. A fresh guess is 1.
pub fn refine(calculate: fn(Int, F64) -> (F64, F64), settings: Settings = usual) -> Story {
  var scan = scan_of(1, settings), x = 0.0
  rounds = run(edit scan, (order, _) => {
    if order.action.loads_start() { x = 1.0 }
    (energy, change) = calculate(order.round, x)
    x += order.step.fraction() * change
    (energy, change.abs())
  })

  var changes = List<(Int, Action, Step)>(), trends = Map<Int, Trend>()
  for i, round in rounds {
    expect round.from is none
    if round.action is not :begin | :carry_on { changes.push((i + 1, round.action, round.step)) }
    trends[i + 1] = round.trend
  }

  Story { changes, trends, outcome: scan.outcome(0) else panic("no such point") }
}

pub const only_smaller_steps: List<(Int, Action, Step)> = [
  (9, :smaller_steps, :half),
  (17, :smaller_steps, :quarter),
  (25, :smaller_steps, :eighth),
  (33, :smaller_steps, :sixteenth),
]

// The rest are for a test that reports each round by hand, with the `hasty` settings.

pub fn waiting(scan: Scan) -> Order { scan.order() else panic("the scan is over") }

pub fn next_move(scan: Scan) -> (Action, Step) { (waiting(scan).action, waiting(scan).step) }

pub fn next_start(scan: Scan) -> (Int, Action, Start) {
  order = waiting(scan)
  (order.point, order.action, order.start)
}

// Names the answer that a point got in that round.
pub fn saved(point: Size, round: Int) -> Start { :neighbor(SavedAnswer { point, round }) }

// Reports on the order that's waiting.
pub fn tell(edit scan: Scan, energy: F64, error: F64) -> Reply {
  scan.report(waiting(scan).round, energy, error)
}

// Reports a round that's accepted.
pub fn settle(edit scan: Scan, energy: F64 = 0.0) {
  expect tell(edit scan, energy, 0.0).verdict == :accepted
}

// Reports a swinging energy until the library notices.
pub fn oscillate(edit scan: Scan, error: F64 = 0.5) -> Reply {
  for round in 0..3 {
    expect tell(edit scan, F64(round % 2), error).trend == :progressing
  }

  tell(edit scan, 1.0, error)
}

// Reports a level energy until the library notices.
pub fn stall(edit scan: Scan, error: F64 = 0.5) -> Reply {
  for _ in 0..3 { expect tell(edit scan, 0.0, error).trend == :progressing }
  tell(edit scan, 0.0, error)
}

// Stalls at every step size, which takes 20 rounds.
pub fn stall_for_good(edit scan: Scan) {
  for _ in 0..4 { expect stall(edit scan).verdict == :working }
  expect stall(edit scan).verdict == :gave_up
}

// These energies jump after point 3.
pub const cliff = [0.0, 0.0, 0.0, 0.0, -1.0, -1.0, -1.0]

// Returns a scan whose points have just been accepted, in one round each.
pub fn finished_curve(energies: [F64], settings: Settings = hasty) -> Scan {
  var scan = scan_of(energies.size, settings)
  for point, energy in energies {
    expect waiting(scan).point == point and waiting(scan).action == :begin
    settle(edit scan, energy)
  }

  scan
}

// What the tests of whole scans share. Like a caller in C, it only uses the exported calls.

import ../nurse { Outcome, Reason, Reply, Scan, Settings, Status, Verdict }
import ../orders { Action, Order, Step }
import ../trend { Trend }

pub const usual = Settings {
  tolerance: 1e-8,
  jump_size: 0.01,
  point_budget: 1000,
  scan_budget: 1000,
  patience: 8,
}

// A slow calculation can't finish in this many rounds.
pub const tight = Settings { ..usual, point_budget: 200 }

// A calculation is judged after only four rounds, which suits a test that reports each one by hand.
pub const hasty = Settings { ..tight, scan_budget: 10_000, patience: 4 }

// Begins a scan whose positions are 0, 1, 2 and so on.
pub fn scan_of(count: Size, settings: Settings = usual) -> Scan {
  Scan.new(List.filled_by(count, i => F64(i)), settings)
}

pub fn status(scan: Scan, point: Int) -> Status {
  (scan.outcome(point) else panic("no such point")).status
}

pub fn failed(reason: Reason, rounds: Int) -> Outcome {
  Outcome { status: :failed(reason), rounds }
}

pub fn saved_energy(scan: Scan, point: Int) -> F64? {
  if status(scan, point) is :accepted(answer) { answer.energy } else { none }
}

// Returns the point that an order starts from, or none for a fresh guess.
pub fn source(order: Order) -> Int? {
  if order.start is :neighbor(saved) { saved.point } else { none }
}

// An order and its reply. `from` is the order's source.
pub data Round {
  point: Int,
  from: Int?,
  action: Action,
  step: Step = :full,
  trend: Trend = :settled,
  verdict: Verdict,
}

// Reports on each order until round `until` is waiting or the scan is over, and returns those
// rounds. `calculate` takes the order and the energy of its start, which is none for a fresh guess,
// and returns the energy and the error.
pub fn run(
  edit scan: Scan,
  calculate: fn(Order, F64?) -> (F64, F64),
  until: Int? = none,
) -> List<Round> {
  var rounds = List<Round>()
  while scan.order() is some(order) and order.round != until {
    Order { round, point, action, step, .. } = order
    from = source(order)
    start = if from is some(neighbor) { saved_energy(scan, neighbor) } else { none }
    earlier = saved_energy(scan, point)
    (energy, error) = calculate(order, start)
    Reply { trend, verdict } = scan.report(round, energy, error)

    // So a caller that saves by the verdicts has the same answers as the scan.
    expect saved_energy(scan, point) == if verdict is :accepted { energy } else { earlier }
    rounds.push(Round { point, from, action, step, trend, verdict })
  }

  rounds
}

// Every round converges on an energy of 0.
pub fn easy(_order: Order, _start: F64?) -> (F64, F64) { (0.0, 0.0) }

// Runs small scans with the sweep on and off, and checks every round and how the pairs compare.

import ../agreement { Agreement }
import ../nurse { Scan, Settings, Status, Verdict }
import ../orders { Action, Order, Step }

const swept = Settings {
  tolerance: 1e-8,
  jump_size: 0.01,
  point_budget: 1000,
  scan_budget: 1000,
  patience: 8,
  sweep_back: true,
}

const unswept = Settings { ..swept, sweep_back: false }

// The point that a round started from, or none for a fresh guess.
type Source = Int?

// `saved` has the energy that the caller kept for each point. `rounds` is by number.
data Run { scan: Scan, saved: List<F64?>, rounds: Map<Int, Round> = Map() }
data Round { point: Int, from: Source, action: Action, step: Step, verdict: Verdict }

// `calculate` takes an order and the energy of its start, and returns the energy that's reported.
fn run(
  count: Size,
  settings: Settings,
  calculate: fn(Order, F64?) -> F64,
  last_round: Int = 1000,
) -> Run {
  scan = Scan.new(List.filled_by(count, i => F64(i)), settings)
  var result = Run { scan, saved: List<F64?>.filled(count, none) }
  while result.scan.order() is some(order) and order.round <= last_round {
    from: Source = if order.start is :neighbor(source) { source.point } else { none }
    energy = calculate(order, if from is some(point) { result.saved[point] } else { none })
    verdict = result.scan.report(order.round, energy, 0.0).verdict
    if verdict is :accepted { result.saved[order.point] = energy }
    result.rounds[order.round] = Round {
      point: order.point,
      from,
      action: order.action,
      step: order.step,
      verdict,
    }
  }

  result
}

fn Run.rounds_from(self, first: Int) -> List<Round> { @rounds.values()[first - 1..] }

fn Run.status(self, point: Int) -> Status {
  (@scan.outcome(point) else panic("no such point")).status
}

fn Run.energies(self) -> List<F64?> {
  List.filled_by(@saved.size, point => if @status(point) is :accepted(answer) {
    some(answer.energy)
  } else {
    none
  })
}

fn Run.pairs(self) -> List<Agreement> {
  List.filled_by(@saved.size, point => point).filter_map(point => @scan.agreement_after(point))
}

fn approach(point: Int, from: Source, verdict: Verdict = :no_better) -> Round {
  Round { point, from, action: :second_approach, step: :full, verdict }
}

fn level(_order: Order, _start: F64?) -> F64 { 0.0 }

test "the sweep goes back over a level curve, and every pair agrees" {
  result = run(4, swept, level)
  expect result.rounds_from(1)[..4] == run(4, unswept, level).rounds_from(1)
  expect result.rounds_from(5)
    == [approach(3, none), approach(2, 3), approach(1, 2), approach(0, 1)]
  expect result.pairs() == [:agreed, :agreed, :agreed]
  expect result.scan.agreement_after(each(-1, 3, 4)) is none
}

test "there's no sweep for a caller that leaves the setting out" {
  settings = Settings {
    tolerance: 1e-8,
    jump_size: 0.01,
    point_budget: 1000,
    scan_budget: 1000,
    patience: 8,
  }

  result = run(4, settings, level)
  expect result.rounds.size == 4 and result.pairs() == [:unchecked, :unchecked, :unchecked]
}

test "a scan of one point or none has nothing to sweep" {
  count = each(0, 1)
  expect run(count, swept, level).rounds.size == count
}

// Solution A is level, and B crosses it in the middle. A fresh guess finds the lower one.
fn crossing(order: Order, start: F64?) -> F64 {
  b = [0.15, 0.05, -0.05, -0.15][order.point]
  from = start else return min(0.0, b)
  if from == 0.0 { 0.0 } else { b }
}

test "the sweep finds the lower solution past a crossing, and says where the two meet" {
  expect run(4, swept, crossing, last_round: 4).energies() == [0.0, 0.0, 0.0, 0.0]
  result = run(4, swept, crossing)
  expect result.rounds_from(5) == [
    approach(3, none, :accepted),
    approach(2, 3, :accepted),
    approach(3, 2),
    approach(1, 2),
    approach(0, 1),
  ]
  expect result.energies() == [0.0, 0.0, -0.05, -0.15]
  expect not result.scan.jumps_after(each(0..4))
  expect result.pairs() == [:agreed, :two_solutions, :agreed]
}

test "the sweep stops at the scan's budget, and an earlier round still shows two solutions" {
  result = run(4, Settings { ..swept, scan_budget: 5 }, crossing)
  expect result.energies() == [0.0, 0.0, 0.0, -0.15]
  expect result.pairs() == [:unchecked, :unchecked, :two_solutions]
}

test "no rounds are held back for the sweep" {
  result = run(4, Settings { ..swept, point_budget: 1 }, crossing)
  expect result.rounds.size == 4 and result.pairs() == [:unchecked, :unchecked, :unchecked]
}

test "a fresh guess that breaks down in the sweep gets every step size, and loses nothing" {
  result = run(3, swept, (order, start) => if order.point == 2 and start is none {
    F64.nan()
  } else {
    0.0
  })

  restart = Round { ..approach(2, none, :working), action: :restart }
  expect result.rounds_from(4) == [
    approach(2, none, :working),
    Round { ..restart, step: :half },
    Round { ..restart, step: :quarter },
    Round { ..restart, step: :eighth },
    Round { ..restart, step: :sixteenth, verdict: :no_better },
    approach(1, 2),
    approach(0, 1),
  ]
  for point in 0..3 {
    expect result.status(point) is :accepted(answer) and answer.round == point + 1
  }

  expect result.pairs() == [:agreed, :agreed]
}

// Solution A breaks down in the middle. B is a little lower, and a fresh guess only finds it last.
fn gapped(order: Order, start: F64?) -> F64 {
  is_on_b = if start is some(energy) { energy < 0.0 } else { order.point == 2 }
  if is_on_b { -0.005 } else if order.point == 1 { F64.nan() } else { 0.0 }
}

test "a failed point is pending through the sweep, which can rescue it and then sweeps it" {
  plain = run(3, unswept, gapped)
  expect plain.rounds.size == 17 and plain.status(1) == :failed(:no_remedy_left)
  expect plain.pairs() == [:unchecked]
  expect run(3, swept, gapped, last_round: 17).status(1) == :pending

  result = run(3, swept, gapped)
  expect result.rounds_from(18) == [
    approach(2, none, :accepted),
    Round { ..approach(1, 2, :accepted), action: :restart },
    approach(2, 1),
    approach(0, 1, :accepted),
    approach(1, 0),
  ]
  expect result.energies() == [-0.005, -0.005, -0.005]
  expect result.pairs() == [:agreed, :agreed]
}

test "a pair is unchecked until its last round, which may be off by 1% of the jump size" {
  (energy, expected) = each(
    (0.00005, Agreement.agreed),
    (-0.00005, Agreement.agreed),
    (0.0002, Agreement.two_solutions),
  )
  expect run(2, swept, level, last_round: 3).pairs() == [:unchecked]
  result = run(2, swept, (order, _) => if order.round == 4 { energy } else { 0.0 })
  expect result.rounds_from(4) == [approach(0, 1)]
  expect result.pairs() == [expected]
}

type Count = Int where 2 <= it <= 30
type Crossing = Int where 0 <= it <= 28

test "wherever two solutions cross, the curve ends on the lower, and only that pair differs" (
  count: Count,
  at: Crossing,
) {
  last_on_a = at % (count - 1)
  b = List.filled_by(count, point => 0.1 * (F64(last_on_a - point) + 0.5))
  result = run(count, swept, (order, start) => match start {
    none => min(0.0, b[order.point])
    some(energy) => if energy == 0.0 { 0.0 } else { b[order.point] }
  })

  expect result.energies() == b.map(energy => some(min(0.0, energy)))
  for point, pair in result.pairs() {
    expect pair == if point == last_on_a { :two_solutions } else { :agreed }
  }
}

// Eight hydrogen atoms, by unrestricted Hartree-Fock, from 1.75 to 2.75 bohr. The lower solution at
// 2 bohr is only reached from the right.
fn hydrogen_chain(order: Order, _start: F64?) -> F64 {
  is_from_right = order.start is :neighbor(source) and source.point > order.point
  if order.point == 1 and is_from_right { return -4.154520 }
  [-4.198356, -4.138199, -4.071962, -3.983000, -3.905790][order.point]
}

test "a jump that's agreed may be one pair away from a wrong answer, which the sweep mends" {
  before = run(5, unswept, hydrogen_chain)
  expect before.energies()[1] == -4.138199
  expect [0, 1, 2, 3].filter(point => before.scan.jumps_after(point)) == [2]
  expect before.scan.agreement_after(2) == :agreed

  after = run(5, swept, hydrogen_chain)
  expect after.energies()[1] == -4.154520 and not after.scan.jumps_after(2)
}

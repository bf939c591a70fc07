// The orders that the sweep gives, and the curve that it leaves.

import ../nurse { Scan, Settings }
import ../orders { Order }
import ./helpers {
  Round, approach, easy, failed, hasty, jumps, next_start, oscillate, pairs, points, run, saved,
  saved_energy, scan_of, settle, stall, status, swept, tell, tight, waiting,
}

// Returns the energy that's saved for each point.
fn energies(scan: Scan) -> List<F64?> { points(scan).map(point => saved_energy(scan, point)) }

test "the sweep goes back over a level curve, and every pair agrees" {
  var scan = scan_of(4, swept), unswept = scan_of(4)
  expect run(edit scan, easy, until: 5) == run(edit unswept, easy)
  expect run(edit scan, easy) == [approach(3, none), approach(2, 3), approach(1, 2), approach(0, 1)]
  expect pairs(scan) == [:agreed, :agreed, :agreed]
  expect scan.agreement_after(each(-1, 3, 4)) is none
}

test "there's no sweep for a caller that leaves the setting out" {
  settings = Settings {
    tolerance: 1e-8,
    jump_size: 0.01,
    point_budget: 1000,
    scan_budget: 1000,
    patience: 8,
  }

  var scan = scan_of(4, settings)
  expect run(edit scan, easy).size == 4
  expect pairs(scan) == [:unchecked, :unchecked, :unchecked]
}

test "a scan of one point or none has nothing to sweep" {
  count = each(0, 1)
  var scan = scan_of(count, swept)
  expect run(edit scan, easy).size == count
}

// Solution A is level, and B crosses it in the middle. A fresh guess finds the lower one.
fn crossing(order: Order, start: F64?) -> (F64, F64) {
  (follow(start, [0.15, 0.05, -0.05, -0.15][order.point]), 0.0)
}

// Returns the energy that a start leads to, where solution A is at 0 and the other is at `b`.
fn follow(start: F64?, b: F64) -> F64 {
  from = start else return min(0.0, b)
  if from == 0.0 { 0.0 } else { b }
}

test "the sweep finds the lower solution past a crossing, and says where the two meet" {
  var scan = scan_of(4, swept)
  _ = run(edit scan, crossing, until: 5)
  expect energies(scan) == [0.0, 0.0, 0.0, 0.0]
  expect run(edit scan, crossing) == [
    approach(3, none, :accepted),
    approach(2, 3, :accepted),
    approach(3, 2),
    approach(1, 2),
    approach(0, 1),
  ]
  expect energies(scan) == [0.0, 0.0, -0.05, -0.15]
  expect not scan.jumps_after(each(0..4))
  expect pairs(scan) == [:agreed, :two_solutions, :agreed]
}

test "the sweep stops at the scan's budget, and an earlier round still shows two solutions" {
  var scan = scan_of(4, Settings { ..swept, scan_budget: 5 })
  _ = run(edit scan, crossing)
  expect energies(scan) == [0.0, 0.0, 0.0, -0.15]
  expect pairs(scan) == [:unchecked, :unchecked, :two_solutions]
}

test "no rounds are held back for the sweep" {
  var scan = scan_of(4, Settings { ..swept, point_budget: 1 })
  expect run(edit scan, crossing).size == 4
  expect pairs(scan) == [:unchecked, :unchecked, :unchecked]
}

test "a fresh guess that breaks down in the sweep gets every step size, and loses nothing" {
  var scan = scan_of(3, swept)
  rounds = run(edit scan, (order, start) => {
    (if order.point == 2 and start is none { F64.nan() } else { 0.0 }, 0.0)
  })

  first = Round { ..approach(2, none, :working), trend: :broken }
  restart = Round { ..first, action: :restart }
  expect rounds[3..] == [
    first,
    Round { ..restart, step: :half },
    Round { ..restart, step: :quarter },
    Round { ..restart, step: :eighth },
    Round { ..restart, step: :sixteenth, verdict: :no_better },
    approach(1, 2),
    approach(0, 1),
  ]
  for point in 0..3 {
    expect status(scan, point) is :accepted(answer) and answer.round == point + 1
  }

  expect pairs(scan) == [:agreed, :agreed]
}

// Solution A breaks down in the middle. B is a little lower, and a fresh guess only finds it last.
fn gapped(order: Order, start: F64?) -> (F64, F64) {
  is_on_b = if start is some(energy) { energy < 0.0 } else { order.point == 2 }
  (if is_on_b { -0.005 } else if order.point == 1 { F64.nan() } else { 0.0 }, 0.0)
}

test "a failed point is pending through the sweep, which can rescue it and then sweeps it" {
  var unswept = scan_of(3)
  expect run(edit unswept, gapped).size == 17
  expect status(unswept, 1) == :failed(:no_remedy_left) and pairs(unswept) == [:unchecked]

  var scan = scan_of(3, swept)
  _ = run(edit scan, gapped, until: 18)
  expect status(scan, 1) == :pending
  expect run(edit scan, gapped) == [
    approach(2, none, :accepted),
    Round { ..approach(1, 2, :accepted), action: :restart },
    approach(2, 1),
    approach(0, 1, :accepted),
    approach(1, 0),
  ]
  expect energies(scan) == [-0.005, -0.005, -0.005]
  expect pairs(scan) == [:agreed, :agreed]
}

test "one accepted point between two that fail gets no other round, and is in no pair" {
  var scan = scan_of(3, Settings { ..tight, sweep_back: true })
  rounds = run(edit scan, (order, _) => (if order.point == 1 { 0.0 } else { F64.nan() }, 0.0))
  expect rounds.size == 21 and rounds.count(round => round.point == 1) == 1
  expect rounds[5] == Round { point: 1, from: none, action: :begin, verdict: :accepted }
  expect scan.outcome(each(0, 2)) == failed(:no_remedy_left, 10)
  expect jumps(scan).is_empty() and pairs(scan).is_empty()
}

type Count = Int where 2 <= it <= 30
type Crossing = Int where 0 <= it <= 28

test "wherever two solutions cross, the curve ends on the lower, and only that pair differs" (
  count: Count,
  at: Crossing,
) {
  last_on_a = at % (count - 1)
  b = List.filled_by(count, point => 0.1 * (F64(last_on_a - point) + 0.5))
  var scan = scan_of(count, swept)
  _ = run(edit scan, (order, start) => (follow(start, b[order.point]), 0.0))

  expect energies(scan) == b.map(energy => some(min(0.0, energy)))
  for point, pair in pairs(scan) {
    expect pair == if point == last_on_a { :two_solutions } else { :agreed }
  }
}

// Eight hydrogen atoms, by unrestricted Hartree-Fock, from 1.75 to 2.75 bohr. The lower solution at
// 2 bohr is only reached from the right.
fn hydrogen_chain(order: Order, _start: F64?) -> (F64, F64) {
  is_from_right = order.start is :neighbor(source) and source.point > order.point
  if order.point == 1 and is_from_right { return (-4.154520, 0.0) }
  ([-4.198356, -4.138199, -4.071962, -3.983000, -3.905790][order.point], 0.0)
}

test "a jump that's agreed may be one pair away from a wrong answer, which the sweep mends" {
  var before = scan_of(5)
  _ = run(edit before, hydrogen_chain)
  expect saved_energy(before, 1) == -4.138199
  expect jumps(before) == [2]
  expect before.agreement_after(2) == :agreed

  var after = scan_of(5, swept)
  _ = run(edit after, hydrogen_chain)
  expect saved_energy(after, 1) == -4.154520 and not after.jumps_after(2)
}

const hasty_sweep = Settings { ..hasty, sweep_back: true }

test "a remedy in the sweep may be any start that the sweep owes, with its largest untried step" {
  // Point 1 stalls from point 0, and is accepted from a fresh guess.
  var scan = scan_of(3, hasty_sweep)
  settle(edit scan)
  _ = stall(edit scan)
  for _ in 1..3 { settle(edit scan) }

  expect next_start(scan) == (2, :second_approach, :fresh_guess)
  expect tell(edit scan, 0.0, 0.0).verdict == :no_better
  expect next_start(scan) == (1, :second_approach, saved(2, 7)) and waiting(scan).step == :full
  for _ in 0..5 { expect oscillate(edit scan).verdict == :working }
  expect next_start(scan) == (1, :restart, saved(0, 1)) and waiting(scan).step == :half
}

test "the last accepted point is owed a fresh guess, even if failed points lie beyond it" {
  var scan = scan_of(3, hasty_sweep)
  for _ in 0..2 { settle(edit scan) }
  while waiting(scan).point == 2 { _ = tell(edit scan, F64.nan(), 0.0) }
  expect next_start(scan) == (1, :second_approach, :fresh_guess)

  // Its new answer goes to the failed point first, since that's higher.
  settle(edit scan, -0.001)
  expect next_start(scan) == (2, :restart, saved(1, 13))
}

// Runs whole scans on generated readings, and checks the rules from the caller's side. It keeps its
// own books, and uses nothing but what C can call.

import random
import ../agreement { Agreement }
import ../curve { Answer }
import ../nurse { BadBudgets, Reply, Scan, Settings, Verdict }
import ../orders { Order, SavedAnswer, Start, Step }
import ../trend { Reading }
import ./plain_jumps { plain_jumps }

const tolerance = 1e-6

// No made-up curve comes near to a tie with this, so rounding can't decide what's a jump.
const jump_size = 0.1001
const noise_margin = jump_size / 100.0

type PointCount = Int where 0 <= it <= 7
type PointBudget = Int where 0 <= it <= 80
type ScanBudget = Int where 0 <= it <= 400

// How a made-up calculation behaves until its next remedy.
type Mood = converge | hover | swing | stick | creep | jitter | lurch | explode

type Calculation { mood: Mood = :converge, level: F64 = 0.0, age: Int = 0 }

// Returns the energy and the error of the round that was ordered.
fn Calculation.run(edit self, order: Order, edit rng: random.Rng) -> Reading {
  if order.action is not :carry_on {
    @mood = Mood.all[rng.below(Mood.all.size)]
    @level = F64(rng.below(4))
    @age = rng.below(2)
  }

  (energy, error) = behave(@mood, @level, @age)
  @age += 1
  Reading { energy, error }
}

fn behave(mood: Mood, level: F64, age: Int) -> (F64, F64) {
  match mood {
    :converge => (level, (0.001).powi(age))
    :hover => (level, tolerance * if age % 3 == 2 { 1.0 } else { 1.01 })
    :swing => (level + F64(age % 2), 0.5)
    :stick => (level, 0.5)
    :creep => (level, (0.99).powi(age))
    :jitter => (level + 1e-9 * F64(age % 2), (0.99).powi(age))
    :lurch => (level + [0.0, 1.0, 0.0, 1e-9, 0.0, 1.0][age % 6], (0.99).powi(age))
    :explode => if age % 2 == 0 { (F64.nan(), 0.0) } else { (level, F64.infinity()) }
  }
}

type Books {
  // These have the budgets that were last set.
  settings: Settings,
  positions: List<F64>,
  rounds: List<Int>,
  saved: List<Answer?>,
  remedies: List<(Int, Start, Step)> = [],
  // The energy that a point converged on from a start.
  solved: Map<(Int, Start), F64> = Map(),
  // For each point that has a lower answer to pass along, the point that it started from.
  lowered_by: Map<Int, Int> = Map(),
  last: Order? = none,
  // Each round since a start was loaded.
  readings: List<Reading> = [],
  // The points that have had a calculation that was too slow.
  slow: Set<Int> = Set(),
  is_reviewing: Bool = false,
  is_sweeping: Bool = false,
}

fn Books.new(take positions: List<F64>, settings: Settings) -> Books {
  count = positions.size
  Books {
    settings,
    positions,
    rounds: List.filled(count, 0),
    saved: List<Answer?>.filled(count, none),
  }
}

// Returns the nearest saved answer on each side of a point.
fn Books.neighbors(self, point: Int) -> List<SavedAnswer> {
  var found = List<SavedAnswer>()
  for direction in [-1, 1] {
    var at = point + direction
    while 0 <= at < @saved.size and @saved[at] is none { at += direction }
    if 0 <= at < @saved.size and @saved[at] is some(answer) {
      found.push(SavedAnswer { point: at, round: answer.round })
    }
  }

  found
}

fn Books.is_passed_along(self, from: Int, to: Int) -> Bool {
  @lowered_by.get(from) is some(source) and (source < from) == (from < to)
}

// Returns the remedies that NOTES.md still owes a point, in the order that they should come.
fn Books.owed(self, point: Int) -> List<(Start, Step)> {
  jumps = plain_jumps(@positions, @saved, jump_size)
  var starts = List<Start>()
  for neighbor in @neighbors(point) {
    is_passed_along = @is_passed_along(neighbor.point, point)
    is_jump = jumps.has(min(point, neighbor.point))
    if @is_sweeping or @saved[point] is none or is_jump or is_passed_along {
      starts.push(:neighbor(neighbor))
    }
  }

  is_end = @saved.find_where(answer => answer is not none) == point
    or @saved.find_last_where(answer => answer is not none) == point
  if @saved[point] is none or (@is_sweeping and is_end) { starts.push(:fresh_guess) }
  Step.all
    .flat_map(step => starts.map(start => (start, step)))
    .filter(
      ((start, step)) => not @solved.has((point, start)) and not @remedies.has((point, start, step))
    )
}

// Returns the highest point that's owed something and has rounds left.
fn Books.highest_owed(self) -> Int? {
  if @rounds.sum() == @settings.scan_budget { return none }
  List
    .filled_by(@saved.size, point => point)
    .last_where(point => @rounds[point] < @settings.point_budget and not @owed(point).is_empty())
}

// Checks the order that follows a verdict other than `working`.
fn Books.check_sweep(edit self, next: Order?) {
  if @settings.sweep_back and @highest_owed() is none { @is_sweeping = true }
  if not @is_sweeping { return }
  expect next?.point == @highest_owed()
  if next is some(order) {
    expect order.action == if @saved[order.point] is none { :restart } else { :second_approach }
  }
}

fn Books.agreement_after(self, point: Int) -> Agreement? {
  own = SavedAnswer { point, round: (try @saved[point]).round }
  next = try @neighbors(point).first_where(neighbor => neighbor.point > point)
  excesses = [(own, next), (next, own)].filter_map(((at, from)) => {
    (try @solved.get((at.point, :neighbor(from)))) - (try @saved[at.point]).energy
  })

  if excesses.any(excess => excess > noise_margin) { return :two_solutions }
  if excesses.count(excess => excess.abs() <= noise_margin) == 2 { :agreed } else { :unchecked }
}

// Returns true if the last round broke down, or is worse off than the first from its start.
fn Books.has_come_to_harm(self) -> Bool {
  first = @readings.first() else return false
  Reading { energy, error } = @readings[@readings.size - 1]
  not (energy + error).is_finite() or (error > first.error and energy > first.energy + noise_margin)
}

// Returns true if the error fell through the last rounds, and the energy didn't turn twice in them
// by over 1% of the jump size.
fn Books.is_creeping(self) -> Bool {
  judged = @readings.last_items(@settings.patience)
  var turns = 0, direction = 0.0
  for i in 1..judged.size {
    if not judged[i].error < judged[i - 1].error { return false }
    change = judged[i].energy - judged[i - 1].energy
    if change.abs() <= noise_margin { continue }
    if change * direction < 0.0 { turns += 1 }
    direction = change
  }

  turns < 2
}

// Checks that an order which loads a start is the one that's due, so that no round is wasted.
fn Books.check_choice(edit self, order: Order) {
  if not order.action.loads_start() { return }
  if @has_come_to_harm() and @last?.point == order.point and @last?.start == order.start {
    untried = Step.all.first_where(step => not @remedies.has((order.point, order.start, step)))
    expect order.action == :restart and untried == order.step
  } else {
    expect @owed(order.point).first() == (order.start, order.step)
  }

  expect (order.action == :begin) == (@rounds[order.point] == 0)

  if order.action is :second_approach and not @is_reviewing and not @is_sweeping {
    @is_reviewing = true
    for point, answer in @saved {
      if answer is none or point < order.point {
        expect @rounds[point] == @settings.point_budget or @owed(point).is_empty()
      }
    }
  }
}

fn Books.check_order(edit self, order: Order) {
  @rounds[order.point] += 1
  expect @rounds[order.point] <= @settings.point_budget
  expect order.round == @rounds.sum() and order.round <= @settings.scan_budget

  if order.start is :neighbor(saved) { expect @neighbors(order.point).has(saved) }

  expect not @solved.has((order.point, order.start))

  if not order.action.loads_start() {
    expect @last is some(last) and (last.point, last.start) == (order.point, order.start)
  }

  if order.action is :carry_on {
    expect @last?.step == order.step
  } else if order.action is :aids_off {
    expect order.step == :full and @last?.step != Step.full
  } else {
    expect not @remedies.has((order.point, order.start, order.step))
    @remedies.push((order.point, order.start, order.step))
  }

  if order.action is :smaller_steps {
    expect @last is some(last) and order.step.fraction() < last.step.fraction()
    expect not @has_come_to_harm()
  }

  // No second approach comes before every point has had its turn.
  if order.action is :second_approach { expect @rounds.all(count => count > 0) }
  @last = order
}

// The round had no aid, and met the tolerance.
fn passes(order: Order, reading: Reading) -> Bool {
  order.step == :full and reading.error <= tolerance and reading.energy.is_finite()
}

// Checks a verdict against the answer that the point had before.
fn Books.check_verdict(self, order: Order, reading: Reading, verdict: Verdict) {
  earlier = @saved[order.point]
  is_lower = reading.energy < (earlier?.energy else F64.infinity())
  expect (verdict == :accepted) == (passes(order, reading) and is_lower)
  if verdict is :gave_up | :no_better { expect (verdict == :gave_up) == (earlier is none) }
}

fn Books.note_round(edit self, order: Order, reading: Reading, reply: Reply) {
  Reply { trend, verdict } = reply
  if order.action.loads_start() { @readings.clear() }
  @readings.push(reading)

  if trend is :stalled | :oscillating and @is_creeping() { @slow.add(order.point) }
  is_unfinished = trend is :progressing or (trend is :settled and order.step is not :full)
  if is_unfinished and verdict is not :working { @slow.add(order.point) }

  if passes(order, reading) { @solved[(order.point, order.start)] = reading.energy }
  if verdict == :accepted { @note_answer(order, reading) }
}

fn Books.note_answer(edit self, order: Order, reading: Reading) {
  if order.start is :neighbor(source)
      and (@saved[order.point] is not none or @is_passed_along(source.point, order.point)) {
    @lowered_by[order.point] = source.point
  }

  @saved[order.point] = Answer { energy: reading.energy, error: reading.error, round: order.round }
}

// Checks the pairs and the next order, once a round has been noted.
fn Books.check_sequel(edit self, scan: Scan, verdict: Verdict) {
  for point in 0..@saved.size {
    expect scan.agreement_after(point) == @agreement_after(point)
  }

  if verdict == :working {
    expect scan.order()?.point == @last?.point
  } else {
    @check_sweep(scan.order())
  }
}

fn Books.check_ending(self, edit scan: Scan) {
  expect scan.set_budgets(@settings.point_budget + 1, @settings.scan_budget + 1) fails :scan_over
  expect scan.rounds_granted() == @rounds.sum()

  jumps = plain_jumps(@positions, @saved, jump_size)
  for point, answer in @saved {
    expect scan.jumps_after(point) == jumps.has(point)
    outcome = scan.outcome(point) else panic("no such point")
    expect outcome.rounds == @rounds[point]
    expect if answer is some(kept) {
      outcome.status == :accepted(kept)
    } else {
      outcome.status is :failed(_)
    }

    if outcome.status is :failed(reason) {
      expect (reason == :point_budget_spent) == (@rounds[point] == @settings.point_budget)
    }

    if @rounds[point] == @settings.point_budget or @rounds.sum() == @settings.scan_budget {
      continue
    }

    if outcome.status is :failed(reason) {
      expect reason == if @slow.has(point) { :too_slow } else { :no_remedy_left }
    }

    expect @owed(point).is_empty()
  }
}

// Returns positions that rise or fall, evenly or not.
fn grid(count: PointCount, edit rng: random.Rng) -> List<F64> {
  direction = if rng.below(2) == 0 { 1.0 } else { -1.0 }
  widest = 1 + rng.below(3)
  var positions = List<F64>()
  for _ in 0..count {
    positions.push((positions.last() else 0.0) + direction * F64(1 + rng.below(widest)))
  }

  positions
}

// Returns a budget to ask for, which is often the present one or close to the rounds already spent.
fn draw_budget(present: Int, spent: Int, edit rng: random.Rng) -> Int {
  match rng.below(8) {
    0 | 1 | 2 => present
    3 => spent - 1 + rng.below(4)
    4 => rng.below(3) - 1
    else => spent + rng.below(60)
  }
}

// Asks for new budgets while an order is waiting, and notes them if they're taken.
fn Books.change_budgets(edit self, edit scan: Scan, edit rng: random.Rng) {
  most = @rounds.max() else panic("there are no points")
  point_budget = draw_budget(@settings.point_budget, most, edit rng)
  scan_budget = draw_budget(@settings.scan_budget, @rounds.sum(), edit rng)

  if min(point_budget, scan_budget) < 0 {
    expect scan.set_budgets(point_budget, scan_budget) fails BadBudgets.negative
  } else if point_budget < most or scan_budget < @rounds.sum() {
    expect scan.set_budgets(point_budget, scan_budget) fails BadBudgets.below_rounds_granted
  } else {
    scan.set_budgets(point_budget, scan_budget)
    @settings = Settings { ..@settings, point_budget, scan_budget }
  }

  expect scan.order() == @last
}

// A second scan with the sweep off. Until the sweep begins, it gets the same budgets and reports as
// the first, and has to do the same.
type Unswept { scan: Scan }

fn Unswept.follow_budgets(edit self, books: Books) {
  if books.is_sweeping { return }
  @scan.set_budgets(books.settings.point_budget, books.settings.scan_budget)
}

fn Unswept.follow_round(edit self, books: Books, order: Order, reading: Reading, reply: Reply) {
  expect @scan.order() == if books.is_sweeping { none } else { order }
  if books.is_sweeping { return }
  expect @scan.report(order.round, reading.energy, reading.error) == reply
}

// The sweep has lost none of this scan's answers, and raised none.
fn Unswept.check_ending(self, books: Books) {
  expect @scan.order() is none
  for point, answer in books.saved {
    if @scan.outcome(point)?.status is some(:accepted(before)) {
      expect answer is some(after) and after.energy <= before.energy
    }
  }
}

fn audit(
  count: PointCount,
  point_budget: Int,
  scan_budget: Int,
  sweep_back: Bool,
  seed: u64,
  changes_budgets: Bool = false,
) {
  settings = Settings { tolerance, jump_size, point_budget, scan_budget, patience: 4, sweep_back }
  var rng = random.new(seed), calculation = Calculation {}
  var books = Books.new(grid(count, edit rng), settings)
  var scan = Scan.new(books.positions, settings)
  var unswept = Unswept {
    scan: Scan.new(books.positions, Settings { ..settings, sweep_back: false }),
  }

  while scan.order() is some(order) {
    books.check_choice(order)
    books.check_order(order)
    if changes_budgets and rng.below(8) == 0 {
      books.change_budgets(edit scan, edit rng)
      unswept.follow_budgets(books)
    }

    reading = calculation.run(order, edit rng)
    reply = scan.report(order.round, reading.energy, reading.error)
    unswept.follow_round(books, order, reading, reply)
    books.check_verdict(order, reading, reply.verdict)
    books.note_round(order, reading, reply)
    books.check_sequel(scan, reply.verdict)
  }

  books.check_ending(edit scan)
  unswept.check_ending(books)
}

test "the rules hold under any budgets" (
  count: PointCount,
  point_budget: PointBudget,
  scan_budget: ScanBudget,
  seed: u64,
) {
  audit(count, point_budget, scan_budget, sweep_back: each(false, true), seed: seed)
}

test "the rules hold through long scans" (seed: u64) {
  audit(7, 80, 400, sweep_back: false, seed: seed)
}

test "the rules hold through long sweeps" (seed: u64) {
  audit(7, 200, 1000, sweep_back: true, seed: seed)
}

test "the rules hold while the budgets change" (
  count: PointCount,
  point_budget: PointBudget,
  scan_budget: ScanBudget,
  seed: u64,
) {
  audit(count, point_budget, scan_budget, each(false, true), seed, changes_budgets: true)
}

test "the rules hold when points keep running out of rounds and getting more" (seed: u64) {
  audit(7, 3, 1000, each(false, true), seed, changes_budgets: true)
}

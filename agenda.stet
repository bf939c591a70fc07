// Finds the next point to work on. It keeps track of which points may have work, so that a search
// doesn't go back over those that haven't changed since it last looked.

import ./curve { Curve, Side }
import ./jump
import ./ledger { Account, Ledger, Request }
import ./orders { Step }
import ./point_set { PointSet }
import ./schedule { Phase }

part proofs/agenda

// An agenda is for one phase of a scan.
pub type Agenda {
  pub readonly point_count: Size,
  // The points that may have work. One is crossed off when a search finds that it has none.
  pub readonly due: PointSet,
  // No point from here on has been crossed off, so `note_answer` needn't put those back. While the
  // curve is being filled in, it would otherwise mark the whole rest of the chain for each answer.
  untouched_from: Size = 0,
  // The points that were crossed off only because they had spent a budget of `set_aside_at`.
  set_aside: PointSet = PointSet.new(),
  set_aside_at: Int = 0,
}
  claim @point_count <= Size.max_items() and @untouched_from <= @point_count
  claim every point: Int {
    if @due.has(point) or @set_aside.has(point) { point < @point_count }
  }
  claim every point in @untouched_from..@point_count { @due.has(point) }

// Every point is due at first.
pub fn Agenda.new(point_count: Size) -> Agenda {
  require point_count <= Size.max_items()

  claim result.point_count == point_count
    and every point in 0..point_count { result.due.has(point) }

  var due = PointSet.new()
  due.add_range(0, point_count)
  Agenda { point_count, due }
}

// No point that has work has been lost from the agenda.
pub spec fn Agenda.covers(self, curve: Curve, accounts: [Account], phase: Phase) -> Bool {
  curve.answers.size == @point_count
    and accounts.size == @point_count
    and every point, account in accounts {
      @due.has(point)
        or (@set_aside.has(point) and account.rounds == @set_aside_at)
        or schedule.has_no_work(curve, account, phase, point)
    }
}

// Puts back the points that a new answer at this one may have given work. It's a new start as far
// as its neighbors. It can also make a jump of a pair that's further off, since an end of the curve
// is judged by its last four answers.
pub fn Agenda.note_answer(edit self, curve: Curve, point: Size) {
  require point < curve.answers.size, curve.answers.size == @point_count

  claim @point_count == old @point_count and @set_aside_at == old @set_aside_at
  claim identical(@set_aside, old @set_aside)
  claim every other in 0..@point_count {
    @due.has(other) == ((old @due).has(other) or not is_far(curve, point, other))
  }

  from = third_neighbor(curve, point, :left) else 0
  last = third_neighbor(curve, point, :right) else (@point_count - 1)
  to = min(last + 1, @untouched_from)
  if from < to { @due.add_range(from, to) }
}

// `other` lies beyond the third accepted point on one side of `point`, so a new answer at `point`
// can't give it work. `far_needs_no_more` proves that.
spec fn is_far(curve: Curve, point: Size, other: Int) -> Bool {
  point < curve.answers.size
    and ((third_neighbor(curve, point, :left) is some(edge) and other < edge)
      or (third_neighbor(curve, point, :right) is some(edge) and other > edge))
}

fn third_neighbor(curve: Curve, point: Size, side: Side) -> Size? {
  require point < curve.answers.size

  first = try curve.neighbor(point, side)
  second = try curve.neighbor(first, side)
  curve.neighbor(second, side)
}

// Returns the first round of the next piece of work. The sweep takes the highest point that has
// any. Before it, the search begins one point before `near`, which a new answer at `near` may have
// given a fresh chance, and goes once around the chain.
pub fn Agenda.find_work(
  edit self,
  curve: Curve,
  ledger: Ledger,
  phase: Phase,
  near: Size,
) -> Request? {
  proved require @covers(curve, ledger.accounts, phase)

  claim @covers(curve, ledger.accounts, phase)
  claim if result is some(request) {
    @due.has(request.point)
      and request.action.loads_start()
      and ledger.allows(request)
      and schedule.is_real(request.start, curve, request.point)
  }

  // The work is what a search of every point would find.
  claim if result is some(request) {
    request == schedule.work_at(curve, ledger.accounts[request.point], phase, request.point)
  }

  claim every point in 0..@point_count {
    (result is some(request) and not comes_before(point, request.point, phase, near))
      or schedule.lacks_work_or_rounds(curve, ledger, phase, point)
  }

  if ledger.granted == ledger.scan_budget { return none }
  @take_back_set_aside(ledger.point_budget)
  @search(curve, ledger, phase, near)
}

// Makes the points that were set aside due again, if the budget that they had spent has changed.
// This waits for a search, so a raise that's taken back before the next one costs nothing.
fn Agenda.take_back_set_aside(edit self, point_budget: Int) {
  if point_budget == @set_aside_at { return }
  @due.take_all(edit @set_aside)
  @set_aside_at = point_budget
}

// Goes through the due points, and crosses each off until one has both work and rounds for it.
// Without `inline`, a scan takes up to 1% more instructions.
inline fn Agenda.search(
  edit self,
  curve: Curve,
  ledger: Ledger,
  phase: Phase,
  near: Size,
) -> Request? {
  proved require @covers(curve, ledger.accounts, phase) and @set_aside_at == ledger.point_budget

  var from = max(near - 1, 0)
  loop {
    decreases @due.size()
    invariant @covers(curve, ledger.accounts, phase) and @set_aside_at == ledger.point_budget
    invariant phase is :sweeping or every other in 0..@point_count {
      if comes_before(other, from, phase, near) { not @due.has(other) }
    }

    point = try @next_due(phase, from)
    account = ledger.accounts[point]
    if schedule.work_at(curve, account, phase, point) is some(request) {
      if account.rounds < ledger.point_budget { return request }
      @set_aside.add(point)
    }

    @due.remove(point)
    @untouched_from = max(@untouched_from, point + 1)
    from = point
  }
}

// A search of every point would reach `point` before `other`. The sweep's goes down the chain. Any
// other goes up from the point before `near`, and then from point 0 through those that it skipped.
spec fn comes_before(point: Int, other: Int, phase: Phase, near: Size) -> Bool {
  if phase is :sweeping { return point > other }
  first = near - 1
  if (point < first) == (other < first) { point < other } else { other < first }
}

fn Agenda.next_due(self, phase: Phase, from: Size) -> Size? {
  if phase is :sweeping {
    @due.last_below(@point_count)
  } else {
    @due.first_from(from) else @due.first_from(0)
  }
}

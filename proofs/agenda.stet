// Lemmas for the claim that no point with work is missing from the agenda.

part of agenda

// A new answer gives no work to the points beyond its third neighbors.
pub proof fn far_needs_no_more(
  before: Curve,
  curve: Curve,
  accounts: [Account],
  phase: Phase,
  point: Size,
) {
  require curve.differs_only_at(before, point), accounts.size == curve.answers.size

  claim every other, account in accounts {
    if is_far(curve, point, other) and schedule.has_no_work(before, account, phase, other) {
      schedule.has_no_work(curve, account, phase, other)
    }
  } by {
    one_needs_no_more(before, curve, account, phase, point, other)
  }
}

proof fn one_needs_no_more(
  before: Curve,
  curve: Curve,
  account: Account,
  phase: Phase,
  point: Size,
  other: Size,
) {
  require curve.differs_only_at(before, point), other < curve.answers.size
  require is_far(curve, point, other), schedule.has_no_work(before, account, phase, other)

  claim schedule.has_no_work(curve, account, phase, other)

  side: Side = if other < point { :left } else { :right }
  if curve.neighbor(point, side) is some(first)
      and curve.neighbor(first, side) is some(second)
      and curve.neighbor(second, side) is some(third) {
    same_neighbors(before, curve, point, first, other)
    same_jump(before, curve, point, first, second, third, other)
    if curve.neighbor(other, :left) is some(left) {
      same_jump(before, curve, point, first, second, third, left)
    }

    prove every step: Step {
      schedule.has_had_every_start(curve, account, phase, other, step)
        == schedule.has_had_every_start(before, account, phase, other, step)
    }
  }
}

spec fn has_answer(curve: Curve, point: Size) -> Bool {
  point < curve.answers.size and curve.answers[point] is not none
}

// An answer at `screen` hides a change at `point` from what lies beyond it.
proof fn same_neighbors(before: Curve, curve: Curve, point: Size, screen: Size, at: Size) {
  require curve.differs_only_at(before, point), has_answer(curve, screen), at < curve.answers.size
  require at < screen < point or point < screen < at

  claim curve.neighbor(at, :left) == before.neighbor(at, :left)
  claim curve.neighbor(at, :right) == before.neighbor(at, :right)
}

// Three answers hide it from the pair that begins at `at`.
proof fn same_jump(
  before: Curve,
  curve: Curve,
  point: Size,
  first: Size,
  second: Size,
  third: Size,
  at: Size,
) {
  require curve.differs_only_at(before, point), at < curve.answers.size
  require has_answer(curve, first), has_answer(curve, second), has_answer(curve, third)
  require at < third < second < first < point or point < first < second < third <= at

  claim jump.follows(curve, at) == jump.follows(before, at)

  same_neighbors(before, curve, point, first, at)
  if curve.neighbor(at, :left) is some(left) { same_neighbors(before, curve, point, first, left) }
  if curve.neighbor(at, :right) is some(next) {
    same_neighbors(before, curve, point, first, next)
    if curve.neighbor(next, :right) is some(after) {
      // The first pair looks this far ahead, which is why it takes three answers.
      same_neighbors(before, curve, point, first, after)
    }

    prove identical(jump.slopes_around(curve, at, next), jump.slopes_around(before, at, next))
  }
}

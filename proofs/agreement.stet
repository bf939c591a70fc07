// Lemmas for the claims about agreement.

part of agreement

// Offering a solution to the curve preserves `keeps_lowest`.
pub proof fn still_keeps_lowest(
  before: Curve,
  accounts: [Account],
  curve: Curve,
  later: [Account],
  point: Size,
  found: Solution,
) {
  require keeps_lowest(before, accounts), point < accounts.size, found.energy.is_finite()
  require later.size == accounts.size, curve.answers.size == accounts.size
  require identical(curve.jump_size, before.jump_size)
  require every at, account in later {
    if at == point {
      identical(account.solutions, accounts[at].solutions + [found])
    } else {
      identical(account.solutions, accounts[at].solutions)
        and identical(curve.answers[at], before.answers[at])
    }
  }

  require curve.answers[point] is some(now)
    and is_not_below(found.energy, now.energy, noise_margin(curve.jump_size))
  require if before.answers[point] is some(earlier) and curve.answers[point] is some(now) {
    now.energy <= earlier.energy
  }

  claim keeps_lowest(curve, later)

  if before.answers[point] is some(earlier) and curve.answers[point] is some(now) {
    prove every solution in accounts[point].solutions {
      is_not_below(solution.energy, now.energy, noise_margin(curve.jump_size))
    } by {
      lower_is_nearer(solution.energy, earlier.energy, now.energy, noise_margin(curve.jump_size))
    }
  }
}

proof fn lower_is_nearer(energy: F64, kept: F64, lower: F64, margin: F64) {
  require is_not_below(energy, kept, margin), lower.is_finite(), lower <= kept

  claim is_not_below(energy, lower, margin)
}

proof fn is_comparable(energy: F64, kept: F64, margin: F64) {
  require is_not_below(energy, kept, margin)

  claim energy - kept <= margin or energy - kept > margin
}

// The code's two tests of one point say what the definition does.
proof fn one_way(curve: Curve, accounts: [Account], point: Size, source: Size, start: Start) {
  require keeps_lowest(curve, accounts), point < accounts.size, is_answer_of(start, curve, source)

  claim if curve.answers[point] is some(kept) {
    has_risen(curve, accounts, point, source)
      == came_out_higher(accounts[point], start, kept.energy, curve.margin())
  }

  claim if not has_risen(curve, accounts, point, source) {
    has_returned(curve, accounts, point, source) == accounts[point].is_solved_from(start)
  }

  if curve.answers[point] is some(kept) {
    prove every solution in accounts[point].solutions {
      solution.energy - kept.energy <= curve.margin()
        or solution.energy - kept.energy > curve.margin()
    } by {
      is_comparable(solution.energy, kept.energy, curve.margin())
    }
  }
}

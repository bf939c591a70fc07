// A plain model of what NOTES.md calls a jump. It shares no code with the library. Where the
// library works with slopes, this draws lines and a parabola, and sees how far the next point is
// from them.

import ../curve { Answer, Curve }

data Dot { point: Int, x: F64, y: F64 }

// Returns the points after which the curve jumps.
pub fn plain_jumps(positions: [F64], answers: [Answer?], jump_size: F64) -> List<Int> {
  var dots = List<Dot>(), found = List<Int>()
  for point, answer in answers {
    if answer is some(kept) {
      dots.push(Dot { point, x: positions[point], y: kept.energy })
    }
  }

  for i in 1..dots.size {
    // The start of a curve is the end of its mirror image.
    miss = if i == 1 { miss_at(dots.reversed(), dots.size - 1) } else { miss_at(dots, i) }
    if miss > jump_size { found.push(dots[i - 1].point) }
  }

  found
}

// Returns how far a dot is outside the two guesses that are made from the one before it.
fn miss_at(dots: [Dot], i: Int) -> F64 {
  (from, to) = (dots[i - 1], dots[i])
  (a, b) = if dots.size == 2 {
    (from.y, from.y)
  } else if i + 1 < dots.size {
    (parallel(dots[i - 2..i], from, to.x), parallel(dots[i..i + 2], from, to.x))
  } else if dots.size == 3 {
    (through(dots[..2], to.x), through(dots[..2], to.x))
  } else {
    straight = through(dots[i - 2..i], to.x)
    bent = through(dots[i - 3..i], to.x)
    (parallel(dots[i - 3..i - 1], from, to.x), bent + (bent - straight))
  }

  max(to.y - max(a, b), min(a, b) - to.y)
}

// Returns the height at x of the line through two dots, or of the parabola through three.
fn through(dots: [Dot], x: F64) -> F64 {
  var height = 0.0
  for dot in dots {
    var term = dot.y
    for other in dots.filter(other => other.point != dot.point) {
      term *= (x - other.x) / (dot.x - other.x)
    }

    height += term
  }

  height
}

// Returns the height at x of a line that has been moved to pass through another dot.
fn parallel(line: [Dot], dot: Dot, x: F64) -> F64 {
  dot.y + through(line, x) - through(line, dot.x)
}

type Gap = Int where 1 <= it <= 4
type Level = Int where -9 <= it <= 9
type Sketch = List<(Gap, Level?)> where it.size <= 8

test "the library finds the jumps that the plain model does" (sketch: Sketch, is_falling: Bool) {
  var positions = List<F64>(), answers = List<Answer?>()
  for (gap, level) in sketch {
    positions.push((positions.last() else 3.0) + F64(if is_falling { -gap } else { gap }) / 4.0)
    answers.push(level.map(height => Answer { energy: F64(height) - 76.0, error: 0.0, round: 1 }))
  }

  // No miss on such a grid comes near these sizes, so rounding can't decide. Ties are tested by
  // hand.
  for whole in 0..40 {
    jump_size = F64(whole) / 2.0 + 0.0001
    var curve = Curve.new(positions, jump_size)
    for point, answer in answers {
      if answer is some(kept) { expect curve.offer(point, kept) }
    }

    found = List.filled_by(positions.size, point => point).filter(point => curve.jumps_after(point))
    expect found == plain_jumps(positions, answers, jump_size)
  }
}

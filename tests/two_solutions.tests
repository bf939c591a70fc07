// Scans a made-up molecule that has two solutions, and looks only at the curve that comes out. It
// knows nothing of how the library chooses its work.

import ../nurse { Scan, Settings }
import ../orders { Order }

const settings = Settings {
  tolerance: 1e-8,
  jump_size: 0.01,
  point_budget: 1000,
  scan_budget: 100_000,
  patience: 4,
}

// What a shape in the stretch that has both solutions converges on. It stays on the one that it
// starts from, or breaks down.
type Shape = either | lower_only | neither
type Stretch = List<Shape> where it.size <= 8
type Solution = lower | higher

// The stretch has an easy shape at each end, and the lower solution is found three shapes beyond.
// Only the last of the stretch is far enough above it to show as a jump.
type Molecule { shapes: List<Shape>, edge: Int, is_stretch_first: Bool }

fn Molecule.new(stretch: Stretch, is_stretch_first: Bool) -> Molecule {
  easy = List.filled(3, Shape.either)
  one = List.filled(1, Shape.either)
  shapes = one + stretch + one + easy
  if is_stretch_first {
    Molecule { shapes, edge: stretch.size + 1, is_stretch_first }
  } else {
    Molecule { shapes: shapes.reversed(), edge: 3, is_stretch_first }
  }
}

// Returns where a calculation ends up, or none if it breaks down.
fn Molecule.solve(self, order: Order, start: Solution) -> Solution? {
  if order.point != @edge and (order.point > @edge) == @is_stretch_first { return :lower }
  match @shapes[order.point] {
    :either => start
    :lower_only => if start is :lower { start } else { none }
    :neither => none
  }
}

fn Molecule.energy(self, point: Int, solution: Solution) -> F64 {
  if solution is :lower { 0.0 } else if point == @edge { 1.0 } else { 0.002 }
}

test "a lower solution is followed through every shape that has it" (
  stretch: Stretch,
  is_stretch_first: Bool,
) {
  molecule = Molecule.new(stretch, is_stretch_first)
  count = molecule.shapes.size
  var scan = Scan.new(List.filled_by(count, i => F64(i)), settings)
  var saved = List.filled(count, Solution.higher)

  while scan.order() is some(order) {
    start = if order.start is :neighbor(from) { saved[from.point] } else { Solution.higher }

    // A scan that comes from the lower solution loses it at the edge, by stalling at full steps.
    if order.point == molecule.edge and start is :lower and order.step is :full {
      if order.action is not :aids_off and not is_stretch_first {
        _ = scan.report(order.round, 0.0, 0.5)
        continue
      }
    }

    solution = molecule.solve(order, start)
    energy = solution.map(found => molecule.energy(order.point, found)) else F64.nan()
    if scan.report(order.round, energy, 0.0).verdict is :accepted and solution is some(found) {
      saved[order.point] = found
    }
  }

  for point, shape in molecule.shapes {
    status = scan.outcome(point)?.status else panic("no such point")
    expect if shape is :neither {
      status is :failed(_)
    } else {
      status is :accepted(answer) and answer.energy == 0.0
    }
  }
}

type Point = Int where 0 <= it <= 70

type Change = add(Point, Point) | remove(Point) | take_from_another(Point, Point)

test "a set agrees with a plain list of its points" (changes: List<Change>) {
  var set = PointSet.new(), members = List<Int>()
  for change in changes {
    match change {
      :add(a, b) => {
        set.add_range(min(a, b), max(a, b))
        for point in min(a, b)..max(a, b) { members.push(point) }
      }
      :remove(point) => {
        set.remove(point)
        members.retain(member => member != point)
      }
      :take_from_another(a, b) => {
        var other = PointSet.new()
        for point in [a, b] {
          other.add(point)
          members.push(point)
        }

        set.take_all(edit other)
        expect other.first_from(0) is none
      }
    }
  }

  for at in 0..=71 {
    expect set.has(at) == members.has(at)
    expect set.first_from(at) == members.filter(point => point >= at).min()
    expect set.last_below(at) == members.filter(point => point < at).max()
  }
}

type Point = Int where 0 <= it <= 70

test "a set agrees with a plain list of its points" (ranges: List<(Point, Point)>) {
  var set = PointSet.new(), members = List<Int>()
  for (a, b) in ranges {
    set.add_range(min(a, b), max(a, b))
    for point in min(a, b)..max(a, b) { members.push_unique(point) }
  }

  for at in 0..=71 {
    expect set.has(at) == members.has(at)
    expect set.first_from(at) == members.filter(point => point >= at).min()
    expect set.last_below(at) == members.filter(point => point < at).max()
  }
}

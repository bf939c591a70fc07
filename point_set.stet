// A set of a scan's points, which can find its nearest member on either side of any point.

// There's a byte for each point up to the last member, since bytes are searched many at a time.
pub type PointSet { marks: List<u8> = [] }

const absent: u8 = 0
const present: u8 = 1

pub fn PointSet.new() -> PointSet { PointSet {} }

pub fn PointSet.has(self, point: Int) -> Bool {
  0 <= point < @marks.size and @marks[point] == present
}

pub spec fn PointSet.size(self) -> Int { @marks.count(mark => mark == present) }

pub fn PointSet.add(edit self, member: Size) {
  require member < Size.max_items()

  claim every point: Int { @has(point) == ((old self).has(point) or point == member) }

  @marks.grow_to(member + 1, absent)
  @marks[member] = present
}

// Adds the points from `from` up to but not including `to`.
pub fn PointSet.add_range(edit self, from: Size, to: Size) {
  require from <= to <= Size.max_items()

  claim every point: Int { @has(point) == ((old self).has(point) or from <= point < to) }

  @marks.grow_to(to, absent)
  @marks[from..to].fill(present)
}

pub fn PointSet.remove(edit self, member: Size) {
  claim every point: Int { @has(point) == ((old self).has(point) and point != member) }
  claim if (old self).has(member) { @size() < (old self).size() }

  if member >= @marks.size { return }
  @marks[member] = absent

  // The sweep keeps taking the last member, and so does `take_all`. If the list didn't end there,
  // each search would pass over all that had been removed, and the time would grow with the square.
  if member == @marks.size - 1 {
    @marks.truncate(if @last_below(member) is some(last) { last + 1 } else { 0 })
  }
}

// Moves every member of the other set into this one.
pub fn PointSet.take_all(edit self, edit other: PointSet) {
  claim every point: Int {
    @has(point) == ((old self).has(point) or (old other).has(point)) and not other.has(point)
  }

  while other.last_below(other.marks.size) is some(member) {
    decreases other.size()
    invariant every point: Int {
      (@has(point) or other.has(point)) == ((old self).has(point) or (old other).has(point))
    }

    @add(member)
    other.remove(member)
  }
}

// Returns the lowest member that's at least `from`.
pub fn PointSet.first_from(self, from: Size) -> Size? {
  claim if result is some(found) { found >= from and @has(found) }
  claim every point: Int {
    if point >= from and @has(point) { result is some(found) and found <= point }
  }

  if from >= @marks.size { return none }
  if @has(from) { return from }  // This is the usual case, and is quicker than a search.
  from + (try @marks[from..].find(present))
}

// Returns the highest member that's less than `end`.
pub fn PointSet.last_below(self, end: Size) -> Size? {
  claim if result is some(found) { found < end and @has(found) }
  claim every point: Int {
    if point < end and @has(point) { result is some(found) and found >= point }
  }

  marks = @marks.first_items(end)
  if marks.last() == present { return marks.size - 1 }
  marks.find_last(present)
}

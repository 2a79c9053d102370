import ./point { Line, Point }

// The edge of a sheet of ice, the pond or a mud bar, as a ring of corners.
pub data Outline { corners: List<Point> }

pub fn Outline.shifted(self, step: Point) -> Outline {
  claim is_shifted(result, self, step)

  Outline { corners: @corners.map(corner => corner.plus(step)) }
}

fn Outline.corner_after(self, index: Int) -> Point { @corners[(index + 1) % @corners.size] }

// A ray from a point that's inside crosses the edge an odd number of times.
pub fn Outline.contains(self, point: Point) -> Bool {
  claim result == encloses(self, point)

  var is_inside = false
  for index, from in @corners {
    invariant is_inside == (crossings(self, point, index) % 2 == 1)

    to = @corner_after(index)
    if (from.y > point.y) == (to.y > point.y) { continue }
    edge = Line { through: from, along: to.minus(from) }
    if (edge.side_of(point) > 0) == (to.y > from.y) { is_inside = not is_inside }
  }

  is_inside
}

// In millimeters. This is more than the width of a crack, so a stone that lies in one still touches
// the ice beside it.
const touching_distance = 100

// Whether the point is inside, or within touching distance of an edge, both east to west and north
// to south.
pub fn Outline.touches(self, point: Point) -> Bool {
  claim result == is_within_10_cm(self, point)

  if @contains(point) { return true }
  for index, corner in @corners {
    (from, to) = (corner.minus(point), @corner_after(index).minus(point))
    if min(from.x, to.x) > touching_distance or max(from.x, to.x) < -touching_distance { continue }
    if min(from.y, to.y) > touching_distance or max(from.y, to.y) < -touching_distance { continue }
    edge = to.minus(from)
    if (from.x * to.y - to.x * from.y).abs() <= touching_distance * (edge.x.abs() + edge.y.abs()) {
      return true
    }
  }

  false
}

pub fn Outline.has_a_corner_of(self, other: Outline) -> Bool {
  other.corners.any(corner => @contains(corner))
}

// Two outlines can overlap though neither has a corner of the other, as a splinter of ice does when
// it lies across the tip of a bar.
pub fn Outline.crosses(self, other: Outline) -> Bool {
  for index, from in @corners {
    to = @corner_after(index)
    edge = Line { through: from, along: to.minus(from) }
    var start = other.corners.last() else return false
    var start_side = edge.side_of(start)
    for end in other.corners {
      end_side = edge.side_of(end)
      if are_opposite(start_side, end_side) {
        other_edge = Line { through: start, along: end.minus(start) }
        if are_opposite(other_edge.side_of(from), other_edge.side_of(to)) { return true }
      }

      (start, start_side) = (end, end_side)
    }
  }

  false
}

fn are_opposite(side: Int, other: Int) -> Bool { side < 0 < other or other < 0 < side }

// A quick way to tell that two outlines don't overlap.
pub fn Outline.is_far_from(self, other: Outline) -> Bool {
  @is_west_of(other) or other.is_west_of(self) or @is_north_of(other) or other.is_north_of(self)
}

fn Outline.is_west_of(self, other: Outline) -> Bool {
  east = @corners.max_by(it => it.x) else return true
  other.corners.all(it => east.x < it.x)
}

fn Outline.is_north_of(self, other: Outline) -> Bool {
  south = @corners.max_by(it => it.y) else return true
  other.corners.all(it => south.y < it.y)
}

// What's left of a convex outline once all that lies to the left of the line is cut away.
pub fn Outline.right_of(self, line: Line) -> Outline {
  var corners = List<Point>()
  for index, from in @corners {
    to = @corner_after(index)
    (from_side, to_side) = (line.side_of(from), line.side_of(to))
    if from_side >= 0 { corners.push(from) }
    if from_side.sign() * to_side.sign() < 0 {
      corners.push(
        from.plus(to.minus(from).scaled(from_side.abs(), over: (from_side - to_side).abs()))
      )
    }
  }

  Outline { corners }
}

// Cuts off every corner, which doubles their number.
pub fn Outline.rounded(self) -> Outline {
  var corners = List<Point>()
  for index, from in @corners {
    edge = @corner_after(index).minus(from)
    corners.extend([from.plus(edge.scaled(1, over: 4)), from.plus(edge.scaled(3, over: 4))])
  }

  Outline { corners }
}

// In square millimeters.
pub fn Outline.area(self) -> Int {
  var doubled = 0
  for index, from in @corners {
    to = @corner_after(index)
    doubled += from.x * to.y - to.x * from.y
  }

  doubled.abs() / 2
}

// The average of the corners.
pub fn Outline.middle(self) -> Point {
  total = Point { x: @corners.sum(corner => corner.x), y: @corners.sum(corner => corner.y) }
  total.scaled(1, over: max(@corners.size, 1))
}

// The rest of this file is for claims, and never runs.

pub spec fn is_shifted(after: Outline, before: Outline, step: Point) -> Bool {
  after.corners.size == before.corners.size and every i, corner in before.corners {
    after.corners[i].x == corner.x + step.x and after.corners[i].y == corner.y + step.y
  }
}

// An edge's two ends, as seen from some point.
spec data SeenEdge { from_x: Int, from_y: Int, to_x: Int, to_y: Int }

spec fn edge_seen_from(point: Point, outline: Outline, index: Int) -> SeenEdge {
  require 0 <= index < outline.corners.size

  from = outline.corners[index]
  to = outline.corners[if index + 1 == outline.corners.size { 0 } else { index + 1 }]
  SeenEdge {
    from_x: from.x - point.x,
    from_y: from.y - point.y,
    to_x: to.x - point.x,
    to_y: to.y - point.y,
  }
}

// This is positive if the edge passes the point clockwise, and 0 if its line goes through it.
spec fn sweep(edge: SeenEdge) -> Int { edge.from_x * edge.to_y - edge.to_x * edge.from_y }

// How many of the first `count` edges a ray that runs east from the point crosses.
spec fn crossings(outline: Outline, point: Point, count: Int) -> Int {
  require 0 <= count <= outline.corners.size
  claim result >= 0

  if count == 0 { return 0 }
  edge = edge_seen_from(point, outline, count - 1)
  is_crossed = (edge.from_y <= 0 < edge.to_y and sweep(edge) > 0)
    or (edge.to_y <= 0 < edge.from_y and sweep(edge) <= 0)
  crossings(outline, point, count - 1) + if is_crossed { 1 } else { 0 }
}

pub spec fn encloses(outline: Outline, point: Point) -> Bool {
  crossings(outline, point, outline.corners.size) % 2 == 1
}

// An edge meets the square that reaches 10 cm each way from a point, unless it's wholly to one side
// of the square, or the square is wholly to one side of it.
spec fn passes_within_10_cm(edge: SeenEdge) -> Bool {
  (edge.from_x <= 100 or edge.to_x <= 100)
    and (edge.from_x >= -100 or edge.to_x >= -100)
    and (edge.from_y <= 100 or edge.to_y <= 100)
    and (edge.from_y >= -100 or edge.to_y >= -100)
    and sweep(edge).abs()
      <= 100 * ((edge.to_x - edge.from_x).abs() + (edge.to_y - edge.from_y).abs())
}

pub spec fn is_within_10_cm(outline: Outline, point: Point) -> Bool {
  opaque
  encloses(outline, point)
    or any i in 0..outline.corners.size { passes_within_10_cm(edge_seen_from(point, outline, i)) }
}

// A point that takes the same step as an outline is as near to it as it was.
pub proof fn keeps_up(before: Outline, after: Outline, from: Point, to: Point, step: Point) {
  require is_shifted(after, before, step) and to.x == from.x + step.x and to.y == from.y + step.y
  claim is_within_10_cm(after, to) == is_within_10_cm(before, from)

  // Every edge looks the same from the point as it did.
  prove every i in 0..before.corners.size {
    edge_seen_from(to, after, i) == edge_seen_from(from, before, i)
  }
}

import ./point { Line, Point }

// The edge of a sheet of ice, the pond or a mud bar, as a ring of corners.
pub data Outline { corners: List<Point> }

pub fn Outline.shifted(self, step: Point) -> Outline {
  Outline { corners: @corners.map(corner => corner.plus(step)) }
}

fn Outline.corner_after(self, index: Int) -> Point { @corners[(index + 1) % @corners.size] }

// A ray from a point that's inside crosses the edge an odd number of times.
pub fn Outline.contains(self, point: Point) -> Bool {
  var is_inside = false
  for index, from in @corners {
    to = @corner_after(index)
    if (from.y > point.y) == (to.y > point.y) { continue }
    edge = Line { through: from, along: to.minus(from) }
    if (edge.side_of(point) > 0) == (to.y > from.y) { is_inside = not is_inside }
  }

  is_inside
}

pub fn Outline.has_a_corner_of(self, other: Outline) -> Bool {
  other.corners.any(corner => @contains(corner))
}

// What's left of a convex outline once all that lies to the left of the line is cut away.
pub fn Outline.right_of(self, line: Line) -> Outline {
  var corners = List<Point>()
  for index, from in @corners {
    to = @corner_after(index)
    (from_side, to_side) = (line.side_of(from), line.side_of(to))
    if from_side >= 0 { corners.push(from) }
    if from_side.sign() * to_side.sign() < 0 {
      corners.push(
        from.plus(to.minus(from).scaled(from_side.abs(), over: (from_side - to_side).abs()))
      )
    }
  }

  Outline { corners }
}

// Cuts off every corner, which doubles their number.
pub fn Outline.rounded(self) -> Outline {
  var corners = List<Point>()
  for index, from in @corners {
    edge = @corner_after(index).minus(from)
    corners.extend([from.plus(edge.scaled(1, over: 4)), from.plus(edge.scaled(3, over: 4))])
  }

  Outline { corners }
}

// In square millimeters.
pub fn Outline.area(self) -> Int {
  var doubled = 0
  for index, from in @corners {
    to = @corner_after(index)
    doubled += from.x * to.y - to.x * from.y
  }

  doubled.abs() / 2
}

// The average of the corners.
pub fn Outline.middle(self) -> Point {
  total = Point { x: @corners.sum(corner => corner.x), y: @corners.sum(corner => corner.y) }
  total.scaled(1, over: max(@corners.size, 1))
}

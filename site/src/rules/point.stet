// A place on the playa, or a step from one place to another, in millimeters. x runs east and y runs
// south. Whole numbers keep the rules exact, so the same winds draw the same trails on any device.
pub data Point { x: Int = 0, y: Int = 0 }

pub const meter = 1000

pub fn Point.plus(self, step: Point) -> Point {
  claim result.x == @x + step.x and result.y == @y + step.y

  Point { x: @x + step.x, y: @y + step.y }
}

pub fn Point.minus(self, other: Point) -> Point { Point { x: @x - other.x, y: @y - other.y } }

pub fn Point.scaled(self, times: Int, over: Int = 1) -> Point {
  require over > 0

  Point { x: @x * times / over, y: @y * times / over }
}

pub fn Point.length(self) -> Int { (@x * @x + @y * @y).isqrt() }

pub fn Point.is_within(self, reach: Int, other: Point) -> Bool {
  (east, south) = (@x - other.x, @y - other.y)
  east * east + south * south <= reach * reach
}

// The same step, turned a quarter of a circle clockwise.
pub fn Point.turned_right(self) -> Point { Point { x: -@y, y: @x } }

// A line that has a direction, and so a left side and a right side.
pub data Line { through: Point, along: Point }

// This is positive on the line's right and negative on its left, and grows with the distance.
pub fn Line.side_of(self, point: Point) -> Int {
  @along.x * (point.y - @through.y) - @along.y * (point.x - @through.x)
}

pub fn Line.reversed(self) -> Line { Line { through: @through, along: @along.scaled(-1) } }

pub fn Line.moved_right(self, distance: Int) -> Line {
  offset = @along.turned_right().scaled(distance, over: @along.length())
  Line { through: @through.plus(offset), along: @along }
}

expect Point { x: 3, y: -4 }.length() == 5

expect Point { x: 3, y: 4 }.is_within(5, Point {})
  and not Point { x: 3, y: 5 }.is_within(5, Point {})

test "south is on the right of a line that runs east" {
  east = Line { through: Point {}, along: Point { x: 10 } }
  expect east.side_of(Point { y: 1 }) > 0
  expect east.reversed().side_of(Point { y: 1 }) < 0
  expect east.moved_right(7).through == Point { y: 7 }
}

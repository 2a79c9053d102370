type Coordinate = Int where -20 <= it <= 20

fn ring(corners: [(Int, Int)]) -> Outline {
  Outline { corners: corners.map(((x, y)) => Point { x, y }) }
}

fn square() -> Outline { ring([(0, 0), (10, 0), (10, 10), (0, 10)]) }

test "a diamond contains the points that its equation says" (x: Coordinate, y: Coordinate) {
  diamond = ring([(0, -15), (15, 0), (0, 15), (-15, 0)])
  reach = x.abs() + y.abs()
  if reach != 15 { expect diamond.contains(Point { x, y }) == (reach < 15) }
}

test "a bay is outside the outline that curves around it" {
  horseshoe = ring([(0, 0), (3, 0), (3, 6), (6, 6), (6, 0), (9, 0), (9, 9), (0, 9)])
  expect horseshoe.contains(Point { x: 1, y: 3 }) and horseshoe.contains(Point { x: 8, y: 3 })
  expect not horseshoe.contains(Point { x: 5, y: 3 })
}

type Offset = Int where -130 <= it <= 130

test "a point touches an outline up to 10 cm from its edge" (x: Offset, y: Offset) {
  // Beside the long edge, a step of 10 cm both west and north takes 200 off x + y.
  triangle = ring([(0, 0), (900, 0), (0, 900)])
  for near in [Point {}, Point { x: 900 }, Point { y: 450 }, Point { x: 550, y: 550 }] {
    at = near.plus(Point { x, y })
    expect triangle.touches(at)
      == (-100 <= at.x <= 1000 and -100 <= at.y <= 1000 and at.x + at.y <= 1100)
  }
}

expect not ring([]).touches(Point {})

test "a cut keeps what's on the line's right" {
  north = Line { through: Point { x: 7, y: 0 }, along: Point { y: -1 } }
  expect square().right_of(north) == ring([(7, 0), (10, 0), (10, 10), (7, 10)])
  expect square().right_of(north.reversed()).area() == 70
}

test "a cut through two corners leaves a triangle" {
  diagonal = Line { through: Point {}, along: Point { x: 1, y: 1 } }
  expect square().right_of(diagonal) == ring([(0, 0), (10, 10), (0, 10)])
}

test "a cut that misses leaves everything or nothing" {
  east = Line { through: Point { y: -5 }, along: Point { x: 1 } }
  expect square().right_of(east) == square()
  nothing = square().right_of(east.reversed())
  expect nothing.area() == 0 and not nothing.contains(Point {}) and nothing.middle() == Point {}
}

test "rounding a square gives an octagon with the same middle" {
  octagon = ring([(0, 0), (8, 0), (8, 8), (0, 8)]).rounded()
  expect (octagon.corners.size, octagon.area()) == (8, 56)
  expect octagon.middle() == Point { x: 4, y: 4 }
}

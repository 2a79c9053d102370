import ./point { Point, meter }

// No stone moves farther than this, east or south, from one point of its trail to the next.
pub const longest_step = meter / 2

pub fn is_short(step: Point) -> Bool {
  -longest_step <= step.x <= longest_step and -longest_step <= step.y <= longest_step
}

// In kilograms.
pub type Weight = Int where 1 <= it <= 99

pub type Stone {
  pub readonly name: Text,
  pub readonly weight: Weight,
  pub readonly at: Point,
  pub readonly trail: List<Point>,
}
  // A trail is continuous: it has no gaps, and it ends under its stone.
  claim @trail.size > 0 and @trail[@trail.size - 1] == @at
  claim every i in 1..@trail.size {
    (@trail[i].x - @trail[i - 1].x).abs() <= 500 and (@trail[i].y - @trail[i - 1].y).abs() <= 500
  }

pub fn Stone.new(name: Str, weight: Weight, at: Point) -> Stone {
  claim result.at == at and result.trail == [at]

  Stone { name, weight, at, trail: [at] }
}

// This is the only way to move a stone, or to change its trail.
pub fn Stone.slide(edit self, step: Point) {
  proved require is_short(step)
  claim @at.x == old @at.x + step.x and @at.y == old @at.y + step.y
  claim @trail == old @trail + [@at]
  claim @name == old @name and @weight == old @weight

  @at = @at.plus(step)
  @trail.push(@at)
}

pub fn Stone.is_boulder(self) -> Bool { @weight >= 9 }
pub fn Stone.letter(self) -> Str { @name.first_bytes(1) }

test "a stone leaves a point of trail for each step" {
  var stone = Stone("Karen", 12, Point { x: 5 })
  stone.slide(Point { x: 100 })
  stone.slide(Point { y: -200 })
  expect stone.trail == [Point { x: 5 }, Point { x: 105 }, Point { x: 105, y: -200 }]
  expect (stone.letter(), stone.at) == ("K", Point { x: 105, y: -200 })
}

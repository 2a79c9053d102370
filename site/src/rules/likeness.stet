// How closely the stones' trails match the ranger's sketch.
import ./point { Point, meter }

// A trail counts as on the line if it's within about a stone's width of it.
pub const tolerance = 3 * meter / 2

pub fn is_near(point: Point, trail: [Point]) -> Bool {
  claim result == any other in trail {
    (east, south) = (point.x - other.x, point.y - other.y)
    east * east + south * south <= 1500 * 1500
  }

  trail.any(other => point.is_within(tolerance, other))
}

// How many millimeters of line there are, and how many of them match.
pub data Likeness { matched: Int = 0, total: Int = 0 } where 0 <= matched <= total

pub fn Likeness.plus(self, other: Likeness) -> Likeness {
  claim result.is_perfect() == (@is_perfect() and other.is_perfect())

  Likeness { matched: @matched + other.matched, total: @total + other.total }
}

pub fn Likeness.is_perfect(self) -> Bool { @matched == @total }

// This rounds down, so that a near miss is never shown as 100.
pub fn Likeness.percent(self) -> Percent {
  claim (result == 100) == (@matched == @total)
  claim result * @total <= 100 * @matched
    and (@total == 0 or 100 * @matched < (result + 1) * @total)

  if @is_perfect() { 100 } else { 100 * @matched / @total }
}

pub type Percent = Int where 0 <= it <= 100

pub table stars(percent: Percent) -> Int {
  100     => 3
  80..=99 => 2
  55..=79 => 1
  else    => 0
}

// Every step of the trail ends near the other one.
pub spec fn follows(trail: [Point], other: [Point]) -> Bool {
  every i in 1..trail.size { is_near(trail[i], other) }
}

fn along(trail: [Point], other: [Point]) -> Likeness {
  claim result.is_perfect() == follows(trail, other)

  var matched = 0, total = 0
  for i in 1..trail.size {
    invariant 0 <= matched <= total

    length = max(trail[i].minus(trail[i - 1]).length(), 1)
    total += length
    if is_near(trail[i], other) { matched += length }
  }

  Likeness { matched, total }
}

// Both lines are measured, so that going too far costs as much as stopping short.
pub fn compare(trail: [Point], sketched: [Point]) -> Likeness {
  claim result.is_perfect() == (follows(trail, sketched) and follows(sketched, trail))
  claim if trail == sketched { result.is_perfect() }

  along(trail, sketched).plus(along(sketched, trail))
}

// The points of a trail that don't count toward the match.
pub fn strays(trail: [Point], sketched: [Point]) -> List<Point> {
  trail.filter(point => not is_near(point, sketched))
}

pub fn overall(parts: [Likeness]) -> Likeness {
  claim result.is_perfect() == every part in parts { part.is_perfect() }
  claim result.matched == parts.sum(part => part.matched)
    and result.total == parts.sum(part => part.total)

  var sum = Likeness {}
  for part in parts { sum = sum.plus(part) }
  sum
}

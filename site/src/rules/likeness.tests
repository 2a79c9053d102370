// A straight trail that runs east in steps of half a meter.
fn eastward(meters: Int, y: Int = 0) -> List<Point> {
  List.filled_by(2 * meters + 1, i => Point { x: i * 500, y })
}

test "stopping short and going too far cost the same" {
  // All of the short line matches, and so do 11.5 m of the long one.
  expected = Likeness { matched: 21_500, total: 30_000 }
  expect compare(eastward(10), eastward(20)) == expected
  expect compare(eastward(20), eastward(10)) == expected
  expect expected.percent() == 71
}

test "a trail matches up to 1.5 m from the line, and no farther" {
  expect compare(eastward(10, y: 1500), eastward(10)).percent() == 100
  expect compare(eastward(10, y: 1501), eastward(10)).percent() == 0
}

test "a stone that never moved matches only if it wasn't meant to" {
  expect compare(eastward(0), eastward(0)).percent() == 100
  expect compare(eastward(0), eastward(30)).percent() == 5
}

expect strays(eastward(12), eastward(10)) == [Point { x: 12_000 }]

test "long trails count for more than short ones" {
  parts = [Likeness { matched: 90, total: 90 }, Likeness { matched: 0, total: 10 }]
  expect overall(parts).percent() == 90
}

expect Likeness { matched: 9999, total: 10_000 }.percent() == 99
expect [100, 99, 80, 79, 55, 54].map(percent => stars(percent)) == [3, 2, 2, 1, 1, 0]

type Stride = Int where -500 <= it <= 500

// Each leg is five steps the same way, so that the two trails can get well apart.
fn trail_of(legs: [(Stride, Stride)]) -> List<Point> {
  var trail: List<Point> = [Point {}]
  for (x, y) in legs {
    if x == 0 and y == 0 { continue }
    for _ in 0..5 { trail.push(trail[trail.size - 1].plus(Point { x, y })) }
  }

  trail
}

fn distance(a: Point, b: Point) -> F64 { F64((a.x - b.x).pow(2) + (a.y - b.y).pow(2)).sqrt() }

test "a match is the share of both lines that's within 1.5 m of the other" (
  legs: List<(Stride, Stride)>,
  other_legs: List<(Stride, Stride)>,
) {
  lines = [trail_of(legs), trail_of(other_legs)]
  var matched = 0, total = 0
  for which, line in lines {
    for i in 1..line.size {
      length = distance(line[i - 1], line[i]).floor().to_int_clamped()
      total += length
      if lines[1 - which].any(point => distance(point, line[i]) <= 1500.0) { matched += length }
    }
  }

  expect compare(lines[0], lines[1]) == Likeness { matched, total }
}

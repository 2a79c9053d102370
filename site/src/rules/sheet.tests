import random
import ./fixtures { box, distance_to_edge, place }
import ./frost { Climate, freeze }
import ./landscape { new_pond }
import ./wind { Wind }

fn eastward_crack() -> Line { Line { through: place(5, 3), along: Point { x: 80 } } }

test "a split leaves a piece on each side, and the stone in neither" {
  (left, right) = Sheet { outline: box(0, 0, 10, 10) }.split_along(eastward_crack())
  expect (left.veer, right.veer) == (-1, 1)
  expect (left.outline.area(), right.outline.area()) == (10_000 * 2980, 10_000 * 6980)
  expect left.outline.contains(place(5, 1)) and right.outline.contains(place(5, 4))
  expect not left.outline.contains(place(5, 3)) and not right.outline.contains(place(5, 3))
}

test "a piece veers no more than two points from the wind" {
  (left, right) = Sheet { outline: box(0, 0, 10, 10), veer: 2 }.split_along(eastward_crack())
  expect (left.veer, right.veer) == (1, 2)
}

// In millimeters, and negative on the left.
fn distance_right_of(line: Line, at: Point) -> F64 {
  (east, south) = (F64(line.along.x), F64(line.along.y))
  (east * F64(at.y - line.through.y) - south * F64(at.x - line.through.x)) / east.hypot(south)
}

// Corners are rounded to millimeters, so points within 3 mm of an edge are left out.
fn expect_a_clean_split(seed: u32, wind: Wind) {
  var rng = random.new(seed)
  ice = freeze(edit rng, new_pond(edit rng, 2), Climate { pieces: 4 })
  whole = rng.choice(ice.sheets) else panic("there's always some ice")
  through = whole.middle().plus(Point { x: rng.between(-9000, 9000), y: rng.between(-9000, 9000) })
  crack = Line { through, along: wind.step() }
  (left, right) = Sheet { outline: whole }.split_along(crack)
  for reach in [50, 25_000] {
    for _ in 0..60 {
      on_the_crack = through.plus(crack.along.scaled(rng.between(-50, 50)))
      at = on_the_crack.plus(Point { x: rng.between(-reach, reach), y: rng.between(-reach, reach) })
      aside = distance_right_of(crack, at)
      if distance_to_edge(whole, at) < 3.0 or (aside.abs() - 20.0).abs() < 3.0 { continue }
      expect left.outline.contains(at) == (whole.contains(at) and aside < -20.0)
      expect right.outline.contains(at) == (whole.contains(at) and aside > 20.0)
    }
  }
}

test "the pieces of a real sheet are all of it but a crack 4 cm wide, and no more" (
  seed: u32,
  wind: Wind,
) {
  set_time_limit(120s)
  expect_a_clean_split(seed, wind)
}

test "so are those of a sheet that has two corners only 2 mm apart" {
  expect_a_clean_split(3_772_941_886, Wind { heading: :nne, force: 1 })
}

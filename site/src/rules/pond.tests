import random { Rng }
import ./fixtures { box, place }
import ./point { Point }

fn pond_with_a_bar() -> Pond {
  Pond { shore: box(-50, -30, 50, 30), bars: [box(10, 10, 20, 20)] }
}

test "a sheet floats in open water, and grounds on the shore" {
  expect not pond_with_a_bar().grounds(box(-49, -29, 9, 29))
  expect pond_with_a_bar().grounds(box(-51, -5, -40, 5))
}

test "a sheet grounds on a bar, whichever of them has the corner" {
  expect pond_with_a_bar().grounds(box(0, 0, 11, 25))
  expect pond_with_a_bar().grounds(box(0, 14, 11, 16))
}

test "a sheet grounds on a spit of shore that reaches between its corners" {
  shore = Outline {
    corners: [place(-50, -30), place(0, -5), place(50, -30), place(50, 30), place(-50, 30)],
  }

  expect Pond { shore }.grounds(box(-20, -6, 20, 10))
  expect not Pond { shore }.grounds(box(-20, -4, 20, 10))
}

test "a sheet grounds on a bar that it lies across, though neither has a corner of the other" {
  expect pond_with_a_bar().grounds(box(0, 14, 30, 16))
}

test "a sheet grounds on a spit of shore that it lies across" {
  shore = Outline {
    corners: [place(-50, -30), place(0, -5), place(50, -30), place(50, 30), place(-50, 30)],
  }

  expect Pond { shore }.grounds(box(-20, -8, 20, -6))
}

type Position = Int where -3 <= it <= 12
type Length = Int where 1 <= it <= 12

// The sheet's edges are at odd meters and the land's at even ones, so none lies along another.
test "a box of ice grounds just when it overlaps a box of land" (
  x: Position,
  y: Position,
  width: Length,
  height: Length,
) {
  (west, north) = (2 * x + 1, 2 * y + 1)
  (east, south) = (west + 2 * width, north + 2 * height)
  is_on_the_bar = west < 20 and 10 < east and north < 20 and 10 < south
  is_on_the_shore = east > 50 or south > 30
  expect pond_with_a_bar().grounds(box(west, north, east, south))
    == (is_on_the_bar or is_on_the_shore)
}

fn any_triangle(edit rng: Rng) -> Outline {
  Outline {
    corners: List.filled_by(3, _ => Point {
      x: rng.between(-9999, 9999),
      y: rng.between(-9999, 9999),
    }),
  }
}

// The widest gap between two triangles, looking along each edge of the first. It's negative if
// their shadows always overlap.
fn gap_along_edges(triangle: Outline, other: Outline) -> Int {
  var widest = Int.min_value()
  for i, from in triangle.corners {
    edge = triangle.corners[(i + 1) % 3].minus(from)
    own = triangle.corners.map(it => edge.x * it.y - edge.y * it.x).sorted()
    others = other.corners.map(it => edge.x * it.y - edge.y * it.x).sorted()
    widest = max(widest, max(others[0] - own[2], own[0] - others[2]))
  }

  widest
}

test "a triangle of ice grounds on one of land just when no straight line parts them" (seed: u32) {
  var rng = random.new(seed)
  (sheet, bar) = (any_triangle(edit rng), any_triangle(edit rng))
  gap = max(gap_along_edges(sheet, bar), gap_along_edges(bar, sheet))
  if gap != 0 {
    expect Pond { shore: box(-50, -50, 50, 50), bars: [bar] }.grounds(sheet) == (gap < 0)
  }
}

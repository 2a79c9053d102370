import ./fixtures { box, place }

fn eastward_crack() -> Line { Line { through: place(5, 3), along: Point { x: 80 } } }

test "a split leaves a piece on each side, and the stone in neither" {
  (left, right) = Sheet { outline: box(0, 0, 10, 10) }.split_along(eastward_crack())
  expect (left.veer, right.veer) == (-1, 1)
  expect (left.outline.area(), right.outline.area()) == (10_000 * 2980, 10_000 * 6980)
  expect left.outline.contains(place(5, 1)) and right.outline.contains(place(5, 4))
  expect not left.outline.contains(place(5, 3)) and not right.outline.contains(place(5, 3))
}

test "a piece veers no more than two points from the wind" {
  (left, right) = Sheet { outline: box(0, 0, 10, 10), veer: 2 }.split_along(eastward_crack())
  expect (left.veer, right.veer) == (1, 2)
}

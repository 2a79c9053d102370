import ./fixtures { box, place }

fn pond_with_a_bar() -> Pond {
  Pond { shore: box(-50, -30, 50, 30), bars: [box(10, 10, 20, 20)] }
}

test "a sheet floats in open water, and grounds on the shore" {
  expect not pond_with_a_bar().grounds(box(-49, -29, 9, 29))
  expect pond_with_a_bar().grounds(box(-51, -5, -40, 5))
}

test "a sheet grounds on a bar, whichever of them has the corner" {
  expect pond_with_a_bar().grounds(box(0, 0, 11, 25))
  expect pond_with_a_bar().grounds(box(0, 14, 11, 16))
}

test "a sheet grounds on a spit of shore that reaches between its corners" {
  shore = Outline {
    corners: [place(-50, -30), place(0, -5), place(50, -30), place(50, 30), place(-50, 30)],
  }

  expect Pond { shore }.grounds(box(-20, -6, 20, 10))
  expect not Pond { shore }.grounds(box(-20, -4, 20, 10))
}

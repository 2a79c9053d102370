import math { tau }

test "the compass table agrees with trigonometry" (heading: Heading) {
  angle = tau * F64(Int(heading)) / 16.0
  expect F64(heading.east) == (1000.0 * angle.sin()).round()
  expect F64(heading.south) == (-1000.0 * angle.cos()).round()
}

test "turning wraps around north" {
  expect Heading.n.turned(-1) == :nnw
  expect Heading.nw.turned(3) == :nne
}

test "a morning's steps add up to 4 meters for each unit of force" {
  expect Wind { heading: :w, force: 3 }.step().scaled(ticks_a_morning) == Point { x: -12_000 }
}

test "an arrow along a wind's whole drift aims that wind" (wind: Wind) {
  expect wind_along(wind.step().scaled(ticks_a_morning)) == wind
}

test "an arrow is rounded to the nearest wind that there is" {
  expect wind_along(Point { x: 9900, y: -1500 }) == Wind { heading: :e, force: 3 }
  expect wind_along(Point { x: 9000, y: -2000 }) == Wind { heading: :ene, force: 2 }
  expect wind_along(Point { y: 1 }) == Wind { heading: :s, force: 1 }
  expect wind_along(Point { x: -90_000 }) == Wind { heading: :w, force: 6 }
}

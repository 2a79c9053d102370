import ./fixtures { box, place }

// The ice covers the west of the pond on the second night, and the middle on the others.
fn playa() -> Playa {
  middle = Ice { strength: 50, sheets: [box(-30, -30, 30, 30)] }
  west = Ice { strength: 50, sheets: [box(-30, -30, -1, 30)] }
  Playa {
    pond: Pond { shore: box(-100, -100, 100, 100) },
    stones: [Stone("Agnes", 2, place(-10, 0)), Stone("Bea", 2, place(10, 0))],
    ice: [middle, west, middle, middle, middle],
  }
}

const east = Wind { heading: :e, force: 1 }
const south = Wind { heading: :s, force: 2 }

test "each night has its own ice, and starts where the last one ended" {
  season = Season(playa(), winds: [east, south])
  expect season.stones().map(stone => stone.at) == [place(-6, 8), place(14, 0)]
  expect season.stones_after(1).map(stone => stone.at) == [place(-6, 0), place(14, 0)]
  expect not season.is_over()
}

test "there's no sixth night" {
  season = Season(playa(), winds: [east, east, east, east, east, south])
  expect season.is_over() and season.winds() == List.filled(5, east)
}

test "taking back a night leaves no trace of it" {
  var season = Season(playa(), winds: [east, south])
  expect season.take_back() == south
  expect season == Season(playa(), winds: [east])
  expect season.take_back() == east
  expect season.take_back() is none
}

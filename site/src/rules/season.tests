import ./fixtures { box, place }

// The ice covers the west of the pond on the second night, and the middle on the others.
fn playa() -> Playa {
  middle = Ice { strength: 50, sheets: [box(-30, -30, 30, 30)] }
  west = Ice { strength: 50, sheets: [box(-30, -30, -1, 30)] }
  Playa {
    pond: Pond { shore: box(-100, -100, 100, 100) },
    stones: [Stone("Agnes", 2, place(-10, 0)), Stone("Bea", 2, place(10, 0))],
    ice: [middle, west, middle, middle, middle],
  }
}

const east = Wind { heading: :e, force: 1 }
const south = Wind { heading: :s, force: 2 }

test "each night has its own ice, and starts where the last one ended" {
  season = Season(playa(), winds: [east, south])
  expect season.stones().map(stone => stone.at) == [place(-6, 8), place(14, 0)]
  expect season.stones_after(1).map(stone => stone.at) == [place(-6, 0), place(14, 0)]
  expect not season.is_over()
}

test "there's no sixth night" {
  season = Season(playa(), winds: [east, east, east, east, east, south])
  expect season.is_over() and season.winds() == List.filled(5, east)
}

test "taking back a night leaves no trace of it" {
  var season = Season(playa(), winds: [east, south])
  expect season.take_back() == south
  expect season == Season(playa(), winds: [east])
  expect season.take_back() == east
  expect season.take_back() is none
}

test "a later wind blows on the stones where a changed night has left them" {
  // Agnes is carried clear of the second night's ice, which used to take her south.
  var season = Season(playa(), winds: [east, south, east])
  season.change(0, Wind { heading: :e, force: 3 })
  expect season.winds() == [Wind { heading: :e, force: 3 }, south, east]
  expect season.stones().map(stone => stone.at) == [place(6, 0), place(26, 0)]
}

test "a changed season is the one that its winds make from the first night" (wind: Wind) {
  var winds: List<Wind> = [east, south, east, south, east]
  winds.truncate(each(3, 5))
  var season = Season(playa(), winds: winds)
  night = each(0..3)
  season.change(night, wind)
  winds[night] = wind
  expect season == Season(playa(), winds: winds)
}

test "a morning's moments run from its dawn to its end" {
  season = Season(playa(), winds: [east, south, east])
  expect season.moment(1, 0) == season.dawn(1, south)
  expect season.moment(1, 25).stones.map(stone => stone.at) == [place(-6, 4), place(14, 0)]
  expect season.moment(1, 50) == season.mornings[1]
}

import ./fixtures { box, place }

fn wide_pond() -> Pond { Pond { shore: box(-100, -100, 100, 100) } }
fn pebble(x: Int, y: Int) -> Stone { Stone("Pebble", 2, place(x, y)) }

fn blown_east(force: Int, stones: [Stone], ice: Ice, pond: Pond = wide_pond()) -> Morning {
  var morning = Morning(stones, ice, Wind { heading: :e, force })
  morning.finish(pond)
  morning
}

fn one_sheet(strength: Strength) -> Ice { Ice { strength, sheets: [box(-10, -10, 10, 10)] } }
fn places(morning: Morning) -> List<Point> { morning.stones.map(stone => stone.at) }

test "a sheet pushes the stones that it holds, and no others" {
  morning = blown_east(3, [pebble(0, 0), pebble(-5, 7), pebble(0, 20)], one_sheet(40))
  expect places(morning) == [place(12, 0), place(7, 7), place(0, 20)]
  expect morning.stones.map(stone => stone.trail.size) == [51, 51, 1]
  expect morning.sheets[0].outline == box(2, -10, 22, 10)
}

test "a morning with no ice, or no stones, passes quietly" {
  expect places(blown_east(6, [pebble(1, 1)], Ice { strength: 40, sheets: [] })) == [place(1, 1)]
  expect blown_east(6, [], one_sheet(0)).splits.is_empty()
}

test "nothing moves after noon" {
  var morning = blown_east(1, [pebble(0, 0)], one_sheet(40))
  morning.finish(wide_pond())
  expect places(morning) == [place(4, 0)]
}

test "a sheet picks up a stone that it drifts into" {
  // The edge takes 10 steps of 0.4 m to reach the stone, and has passed it after 11.
  morning = blown_east(5, [pebble(14, 0)], one_sheet(40))
  expect places(morning) == [Point { x: 14_000 + 39 * 400 }]
}

test "a sheet that grounds stops, and so do its stones" {
  // The edge has 5 m to go, which is room for 15 steps of 0.32 m.
  pond = Pond { shore: box(-100, -100, 15, 100) }
  morning = blown_east(4, [pebble(0, 50), pebble(0, 0)], one_sheet(40), pond: pond)
  expect places(morning) == [place(0, 50), Point { x: 4800 }]
  expect morning.groundings == [Grounding { tick: 15, stones: [1] }]
}

test "a load that only equals the strength doesn't split the ice" {
  // By the last tick, a strength of 40 has fallen to 21.
  expect blown_east(3, [Stone("Karen", 7, place(0, 0))], one_sheet(40)).splits.is_empty()
  expect blown_east(2, [Stone("Karen", 11, place(0, 0))], one_sheet(40)).splits.size == 1
}

test "the sun weakens a sheet until it splits, and the pieces veer apart" {
  // A strength of 50 loses 1 every two ticks, so it's first below 40 at tick 22.
  stones = [pebble(0, -5), Stone("Karen", 10, place(0, 0)), pebble(0, 5)]
  morning = blown_east(4, stones, one_sheet(50))
  at = Point { x: 22 * 320 }
  expect morning.splits == [Split { tick: 22, sheet: 0, stone: 1, at, load: 40, strength: 39 }]
  expect places(morning) == [
    Point { x: at.x + 28 * 295, y: -5000 - 28 * 122 },
    at,
    Point { x: at.x + 28 * 295, y: 5000 + 28 * 122 },
  ]
}

test "the forecast of a split comes true" (weight: stone.Weight, wind: Wind, strength: Strength) {
  var morning = Morning([Stone("Karen", weight, place(0, 0))], one_sheet(strength / 5), wind)
  forecast = morning.first_overload(0)
  morning.finish(wide_pond())
  expect forecast == morning.splits.first()?.tick
}

test "of several overloaded stones, the worst splits the sheet first" {
  stones = [
    Stone("Agnes", 9, place(0, -5)),
    Stone("Bea", 12, place(0, 0)),
    Stone("Cora", 10, place(0, 5)),
  ]
  morning = blown_east(6, stones, one_sheet(50))
  expect morning.splits.map(split => (split.tick, split.stone)) == [(0, 1), (0, 2), (0, 0)]
  expect places(morning) == stones.map(stone => stone.at)
  expect morning.sheets.map(sheet => sheet.veer) == [-2, 0, 2, 0]
}

test "of two equally overloaded stones, the first splits the sheet first" {
  stones = [Stone("Agnes", 12, place(0, 5)), Stone("Bea", 12, place(0, -5))]
  expect blown_east(6, stones, one_sheet(50)).splits.map(split => split.stone) == [0, 1]
}

// Karen is so near to the sheet's south edge that her crack leaves no ice to the south of it.
fn split_along_the_edge(pebble_at: Point) -> Morning {
  stones = [Stone("Karen", 14, Point { y: 9990 }), Stone("Agnes", 2, pebble_at)]
  blown_east(6, stones, one_sheet(50))
}

test "a stone that a crack leaves with no ice beside it stays where it is" {
  at = Point { x: 5000, y: each(9990, 9995) }
  morning = split_along_the_edge(at)
  expect morning.stones[1].trail == [at] and morning.holders[1] is none
}

test "a stone that lies in a crack goes with the piece on its side" {
  morning = split_along_the_edge(Point { x: 5000, y: 9989 })
  expect morning.stones[1].at == Point { x: 5000 + 50 * 443, y: 9989 - 50 * 183 }
}

test "a grounded sheet doesn't split, however weak it gets" {
  pond = Pond { shore: box(-100, -100, 11, 100) }
  morning = blown_east(4, [Stone("Karen", 10, place(0, 0))], one_sheet(50), pond: pond)
  expect morning.splits.is_empty()
}

test "a sheet that rides over a grounded one doesn't take its stone" {
  pond = Pond { shore: box(-100, -100, 100, 100), bars: [box(11, 8, 13, 12)] }
  ice = Ice { strength: 40, sheets: [box(-20, -3, -11, 3), box(-10, -10, 10, 10)] }
  morning = blown_east(4, [pebble(0, 0)], ice, pond: pond)
  expect morning.sheets[0].outline.contains(morning.stones[0].at)
  expect (morning.holders[0], places(morning)) == (some(1), [Point { x: 960 }])
}

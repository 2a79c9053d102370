import ./puzzle { Puzzle }
import ./season { Season }

fn answer_to(level: Level) -> Text {
  Puzzle(level.recipe).answer.winds().map(wind => "{wind.heading.label} {wind.force}").join(", ")
}

// Saved games and shared links hold only winds, so they depend on the ponds staying as they are.
test "the numbered ponds don't change" {
  expect numbered.map(answer_to) == [
    "W 5, NNW 3, WSW 3, NNW 3, W 6",
    "E 4, NNW 5, E 6, NNE 2, ESE 3",
    "WSW 6, SE 3, WSW 6, SSE 4, WSW 5",
    "S 4, SW 3, W 3, SW 2, S 3",
    "ESE 4, SW 4, SSE 3, WSW 3, S 6",
    "SW 4, NNW 4, W 5, NW 4, ENE 4",
    "ENE 4, ESE 3, NE 5, SE 4, ENE 4",
    "SSE 3, ESE 3, N 4, ESE 5, NE 5",
  ]
}

test "the wild and daily ponds don't change" {
  expect find_level("wild-7").map(answer_to) == "NNW 6, WSW 4, SSW 5, WSW 4, SSE 3"
  expect find_level("2027-01-09").map(answer_to) == "WNW 4, WSW 4, N 2, W 4, N 4"
}

test "a hint doesn't fault a wind that's as good as the ranger's" {
  // The ranger saw force 6, but all the ice grounds at force 5 too.
  puzzle = Puzzle(numbered[2].recipe)
  season = Season(puzzle.answer.playa, winds: [Wind { heading: :wsw, force: 5 }])
  expect season.stones() != puzzle.answer.stones_after(1)
  expect puzzle.hint(season) == some(:blow_toward(:se))
}

test "each kind of pond is found by its id" (number: WildNumber, date: time.Date) {
  for level in numbered + [wild(number), daily(date)] { expect find_level(level.id) == level }
}

test "an id that names no pond finds none" {
  expect find_level(each("", "0", "9", "wild-", "wild--1", "wild-1000000", "2027-02-30")) is none
}

test "a challenge is found by its id, even one that answers another" (first: Wind, second: Wind) {
  once = challenge(wild(7), List.filled(5, first))
  twice = challenge(once, [first, second, second, first, second])
  expect find_level(once.id) == once and find_level(twice.id) == twice
}

test "a challenge needs five whole winds" {
  expect find_level("3.0000000000") is not none
  expect find_level(each("3.", "3.00000000", "3.000000000000", "3.00000000zz", "9.0000000000"))
    is none
}

test "a wild pond always has ice, and a sketch worth matching" (number: WildNumber) {
  set_time_limit(120s)
  puzzle = Puzzle(wild(number).recipe)
  expect puzzle.answer.playa.ice.all(ice => not ice.sheets.is_empty())
  expect puzzle.sketched.count(stone => puzzle.sketched_trail(stone).size > 40) >= 3
}

expect level_after("3")?.title == "Karen"
expect level_after("8") is none and level_after("wild-3") is none

// The red that shows where a trail left the sketch.
import random
import test_tabs { BrowserTab, TestColor, css, wait }
import ./pages { brightness, open_game, pixel_at, text_of }
import ./paint/frame { spot_of }
import ./rules/levels { numbered }
import ./rules/point { Point }
import ./rules/puzzle { Puzzle }
import ./rules/season { Season }
import ./rules/stone { Stone }
import ./rules/wind { Wind }
import ./rules/wind_code

with test_tabs

// No line of the sketch is this bright a red.
fn is_red(color: TestColor) -> Bool { color.r > 180 and color.g < 90 and color.b < 80 }

// The colors of the pixels that are within `reach` of a point.
fn colors_around(tab: BrowserTab, point: Point, reach: Int) -> List<TestColor> {
  middle = pixel_at(tab, spot_of(point))
  var colors = List<TestColor>()
  for x in -reach..=reach {
    for y in -reach..=reach {
      if x * x + y * y > reach * reach { continue }
      colors.push(tab.color_at(css("#pond"), middle.x + F64(x), middle.y + F64(y)))
    }
  }

  colors
}

fn shows_red_at(tab: BrowserTab, point: Point) -> Bool {
  colors_around(tab, point, 6).count(is_red) >= 6
}

fn open_verdict(pond: Str, game: Str, window: (Int, Int)) -> BrowserTab {
  tab = open_game(address: "/?pond={pond}&game={game}")
  tab.resize(window.0, window.1)
  tab.click("Trace")
  wait(3s)
  tab
}

fn stones_after(puzzle: Puzzle, game: Str) -> List<Stone> {
  winds = wind_code.decode(game) else panic("that's no game")
  Season(puzzle.answer.playa, winds: winds).stones().list()
}

test "a trail that leaves the sketch only under its own stone shows red there, and no other does" {
  set_time_limit(120s)
  tab = open_verdict("7", "1f111u1i0z", each((1280, 800), (390, 844)))
  expect text_of(tab, "#score") == "99% match"
  expect text_of(tab, ".verdict p") == "Close. The red stretches are off the sketch."
  [.., ida, june, karen] =
    stones_after(Puzzle(numbered[6].recipe), "1f111u1i0z") else panic("there are three boulders")
  expect shows_red_at(tab, karen.at)
  for stone in [ida, june] { expect not colors_around(tab, stone.at, 6).any(is_red) }
}

test "other near misses show red, and a perfect match shows none" {
  set_time_limit(120s)
  (pond, game, percent) = each(
    (2, "1g272c0h04", 96),
    (4, "1k16180q07", 95),
    (8, "13111c1x1e", 99),
    (5, "1h1m13172g", 100),
  )
  tab = open_verdict("{pond}", game, each((1280, 800), (390, 844)))
  expect text_of(tab, "#score") == "{percent}% match"
  puzzle = Puzzle(numbered[pond - 1].recipe)
  stones = stones_after(puzzle, game)
  ends = puzzle.marks(stones).filter_map(mark => mark.strays.last().map(end => copy end))
  expect ends.is_empty() == (percent == 100)
  for end in ends { expect shows_red_at(tab, end) }
  if percent == 100 { expect not stones.any(stone => shows_red_at(tab, stone.at)) }
}

// The ranger's game with one wind a little off, in which some trail only just leaves the sketch.
fn drawn_near_miss(puzzle: Puzzle, edit rng: random.Rng) -> Text {
  loop {
    var winds = puzzle.answer.winds()
    edit wind = winds[rng.below(5)]
    wind = Wind { heading: wind.heading.turned(rng.between(-2, 2)), force: rng.between(1, 6) }
    game = wind_code.encode(winds)
    if puzzle.marks(stones_after(puzzle, game)).any(mark => 1 <= mark.strays.size <= 4) {
      return game
    }
  }
}

// The brightness of each pixel in the middle of a stone, where only a letter is over 200.
fn letter_of(tab: BrowserTab, stone: Stone) -> List<Int> {
  colors_around(tab, stone.at, 4).map(brightness)
}

test "wherever a trail leaves the sketch there's red to see, and it takes nothing from a letter" {
  set_time_limit(120s)
  (pond, window) = each((3, (1280, 800)), (5, (390, 844)), (6, (568, 320)), (8, (390, 844)))
  var rng = random.new(pond)
  puzzle = Puzzle(numbered[pond - 1].recipe)
  game = drawn_near_miss(puzzle, edit rng)
  stones = stones_after(puzzle, game)

  // As a challenge, the same game is its own sketch, and so makes the same picture with no red.
  plain = open_verdict("{pond}.{game}", game, window)
  letters = stones.map(stone => letter_of(plain, stone))
  expect letters.any(pixels => pixels.any(it => it > 200))
  plain.close()

  tab = open_verdict("{pond}", game, window)
  for i, stone in stones {
    for at, pixel in letter_of(tab, stone) {
      // A letter's soft edge takes a little from what's behind it, and red is darker than rock.
      if letters[i][at] > 200 { expect pixel >= letters[i][at] - 5 }
    }
  }

  for _ in ["Trace is off", "Trace is on"] {
    for mark in puzzle.marks(stones) {
      if mark.strays.is_empty() { continue }
      for at in [rng.below(mark.strays.size), mark.strays.size - 1] {
        expect shows_red_at(tab, mark.strays[at])
      }
    }

    tab.click("Trace")
    wait(500ms)
  }
}

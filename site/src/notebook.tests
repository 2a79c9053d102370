import test_tabs { wait }
import ./pages { brightness, color_in_sketch, color_on_pond, go_to, open_game }
import ./paint/frame { Spot, spot_of }
import ./rules/levels { numbered }
import ./rules/puzzle { Puzzle }
import ./rules/stone { Stone }

with test_tabs

fn sketched() -> List<Stone> { Puzzle(numbered[0].recipe).answer.stones().list() }

test "the sketch has a dark dot where each stone should end, at any size" {
  tab = open_game()
  tab.resize(each(1280, 1500), 900)
  for stone in sketched() {
    dot = color_in_sketch(tab, spot_of(stone.at))
    expect dot.a == 255 and brightness(dot) < 130
  }

  expect color_in_sketch(tab, Spot { x: -45.0 }).a < 50
}

test "the sketch turns to the pond that's picked, and follows each of its trails" {
  tab = open_game()
  go_to(tab, 7)
  for stone in Puzzle(numbered[6].recipe).answer.stones().last_items(3) {
    for i in 20..stone.trail.size by 20 {
      expect color_in_sketch(tab, spot_of(stone.trail[i])).a > 120
    }
  }
}

test "tracing lays the sketch over the pond, until it's switched off" {
  tab = open_game()
  ring = spot_of(sketched()[0].at) + Spot { x: 0.83 }
  expect brightness(color_on_pond(tab, ring)) > 150
  tab.click("Trace")
  wait(500ms)
  expect brightness(color_on_pond(tab, ring)) < 150
}

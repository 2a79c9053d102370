import test_tabs { BrowserTab, css, wait }
import ./pages { aim, brightness, color_on_pond, open_game, pixel_at, play, wind_shown }
import ./paint/frame { Spot, spot_of }
import ./rules/levels { numbered }
import ./rules/puzzle { Puzzle }
import ./rules/wind { Wind }

with test_tabs

fn point_at(tab: BrowserTab, x: F64, y: F64) {
  pixel = pixel_at(tab, Spot { x, y })
  tab.point_at(css("#pond"), pixel.x, pixel.y)
}

test "a drag aims the wind along it, at 4 m for each unit of force, until it's let go" {
  tab = open_game()
  expect tab.count(css(".coaching")) == 1
  point_at(tab, 10.0, 5.0)
  tab.pointer_down()
  point_at(tab, 1.5, -3.5)
  expect wind_shown(tab) == "Toward NW | Force 3"
  point_at(tab, 10.0, 25.0)
  tab.pointer_up()
  point_at(tab, 40.0, 0.0)
  expect wind_shown(tab) == "Toward S | Force 5" and tab.count(css(".coaching")) == 0
}

test "a click that barely moves leaves the wind alone" {
  tab = open_game()
  point_at(tab, 0.0, 0.0)
  tab.pointer_down()
  point_at(tab, -0.5, 0.5)
  tab.pointer_up()
  expect wind_shown(tab) == "Toward E | Force 2"
}

test "a second finger is ignored, and a touch that's interrupted puts the wind back" {
  tab = open_game(has_touch: true)
  tab.finger_down(css("#pond"), 300.0, 300.0)
  tab.finger_move(css("#pond"), 100.0, 300.0)
  tab.finger_down(css("#pond"), 400.0, 400.0, finger: 2)
  tab.finger_move(css("#pond"), 400.0, 500.0, finger: 2)
  tab.finger_up(finger: 2)
  expect wind_shown(tab) == "Toward W | Force 6"
  tab.cancel_touch()
  expect wind_shown(tab) == "Toward E | Force 2"
}

test "a drag can't change a wind that's blowing" {
  tab = open_game()
  tab.click("Let it blow")
  point_at(tab, 0.0, 0.0)
  tab.pointer_down()
  point_at(tab, 0.0, 20.0)
  expect wind_shown(tab) == "Toward E | Force 2"
}

test "a drag that began on an open night can't aim the next one" {
  tab = open_game()
  play(tab, [Wind { heading: :w, force: 5 }])
  tab.press("down")
  tab.press("1")
  point_at(tab, 0.0, 0.0)
  tab.pointer_down()
  point_at(tab, 0.0, 20.0)
  expect wind_shown(tab) == "Toward S | Force 5"
  tab.press("escape")
  point_at(tab, 0.0, each(0.5, 12.0))
  expect wind_shown(tab) == "Toward W | Force 4"
}

test "the dial aims from its middle" {
  tab = open_game()
  tab.point_at(css("#compass"), 0.0, 28.0)
  tab.pointer_down()
  tab.pointer_up()
  tab.point_at(css("#compass"), -50.0, 0.0)
  expect wind_shown(tab) == "Toward S | Force 4"
  expect tab.attribute(css(".needle"), "transform") == "rotate(180)"
}

test "a hold on the dial ends with its open night too" {
  tab = open_game()
  play(tab, [Wind { heading: :w, force: 5 }])
  tab.press("1")
  tab.point_at(css("#compass"), 0.0, 28.0)
  tab.pointer_down()
  tab.press("escape")
  tab.point_at(css("#compass"), 0.0, 30.0)
  expect wind_shown(tab) == "Toward W | Force 5"
}

test "a stone's arrow ends where the morning then leaves the stone" {
  tab = open_game()
  tab.click("Trace")
  wait(500ms)
  start = spot_of(Puzzle(numbered[0].recipe).answer.playa.stones[0].at)
  tip = color_on_pond(tab, start + Spot { x: 7.8 })
  beyond = color_on_pond(tab, start + Spot { x: 9.0 })
  expect tip.r > tip.b + 60 and beyond.r < beyond.b

  // At noon a stone is brown, and so is its furrow. The water and the ice are blue.
  tab.click("Let it blow")
  wait(5.5s)
  for (east, is_brown) in [(4.0, true), (8.9, true), (11.0, false)] {
    color = color_on_pond(tab, start + Spot { x: east })
    expect (color.r + 25 > color.b) == is_brown
  }
}

test "an arrow turns red at a stone that will split the ice" {
  tab = open_game(address: "/?pond=4")
  karen = spot_of(Puzzle(numbered[3].recipe).answer.playa.stones[5].at)
  for (force, is_red) in [(2, false), (4, true)] {
    aim(tab, Wind { heading: :n, force })
    wait(500ms)
    arrow = color_on_pond(tab, karen + Spot { y: -5.0 })
    expect arrow.r > 200 and (arrow.g < 160) == is_red
  }
}

test "a stone in open water has no arrow" {
  tab = open_game()
  play(tab, [Wind { heading: :w, force: 5 }])
  aim(tab, Wind { heading: :s, force: 2 })
  wait(2s)
  stones = Puzzle(numbered[0].recipe).answer.stones_after(1).list()
  has_arrows = stones.map(it => color_on_pond(tab, spot_of(it.at) + Spot { y: 5.0 }).r > 200)
  expect has_arrows == [true, true, false, true]
}

test "the ice is drawn where the rules have it, at dawn and as it drifts" {
  // The first sheet reaches from about 26 m west of the middle to 26 m east.
  tab = open_game()
  (west_side, east_side) = (Spot { x: -20.0, y: 6.0 }, Spot { x: 16.0, y: 5.0 })
  water = brightness(color_on_pond(tab, Spot { x: -40.0, y: 6.0 }))
  for spot in [west_side, east_side] { expect brightness(color_on_pond(tab, spot)) > water + 40 }

  aim(tab, Wind { heading: :w, force: 5 })
  tab.click("Let it blow")
  wait(5.25s)
  ice = brightness(color_on_pond(tab, Spot { x: -40.0, y: 6.0 }))
  expect brightness(color_on_pond(tab, east_side)) < ice - 30
}

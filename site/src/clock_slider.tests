import test_tabs { BrowserTab, css, wait }
import ./open_night { OpenNight }
import ./pages {
  aim, color_on_pond, open_game, play, saved_game, stored_in, text_of, time_shown, wind_shown,
  winds_of,
}
import ./paint/frame { Spot, spot_of }
import ./rules/levels { numbered }
import ./rules/point { Point }
import ./rules/puzzle { Puzzle }
import ./rules/season { Season }
import ./rules/wind { Wind }

with test_tabs

const three_nights = "S 4 | SW 3 | W 3"
const karen = 5

fn set_clock(tab: BrowserTab, tick: Int) {
  tab.type("Clock", "{tick}")
  wait(2s)
}

// A stone is dark, and by day the ice, the water and the furrows are all far lighter.
fn has_a_stone(tab: BrowserTab, at: Spot) -> Bool {
  color = color_on_pond(tab, at + Spot { x: -1.2 })
  color.b < 120 and color.r > color.b
}

fn has_an_arrow(tab: BrowserTab, at: Spot) -> Bool {
  color = color_on_pond(tab, at)
  color.r > 240 and color.b < 150
}

test "the clock has the morning that was played, whatever is being aimed" {
  played = Season(Puzzle(numbered[3].recipe).answer.playa, winds: winds_of(three_nights))
  var opened = OpenNight.of(played, 0) else panic("night 1 was played")
  opened.set_aim(each(Wind { heading: :s, force: 4 }, Wind { heading: :n, force: 1 }))
  start = played.playa.stones

  opened.set_clock(10)
  expect opened.shown(played).sheets.size == 1
  expect opened.shown(played).stones.map(it => it.at)
    == start.map(it => it.at.plus(Point { y: 3200 }))
  for tick in [18, 50] {
    opened.set_clock(tick)
    expect opened.shown(played).sheets.size == 2
    expect opened.shown(played).stones[karen].at == start[karen].at.plus(Point { y: 5440 })
  }

  expect opened.shown(played) == played.mornings[0]
}

test "the pond follows the clock, a new aim returns it to 7:00, and the game is left as it was" {
  set_time_limit(120s)
  tab = open_game(address: "/?pond=4")
  play(tab, winds_of(three_nights))
  aim(tab, Wind { heading: :n, force: 1 })
  saved = stored_in(tab)
  tab.click("Trace")
  tab.press("1")
  expect time_shown(tab) == "7:00" and tab.has_text(css("#status"), "split around Karen at 8:42")

  start = spot_of(Puzzle(numbered[3].recipe).answer.playa.stones[karen].at)
  (south_4, south_5) = (start + Spot { y: 14.0 }, start + Spot { y: 19.0 })
  wait(2s)
  expect has_an_arrow(tab, south_4) and not has_an_arrow(tab, south_5)
  for (tick, time) in [(10, "8:00"), (18, "8:48"), (50, "12:00")] {
    set_clock(tab, tick)
    expect time_shown(tab) == time and tab.attribute("Clock", "aria-valuetext") == time
    expect not has_an_arrow(tab, south_4) and wind_shown(tab) == "Toward S | Force 4"
    expect has_a_stone(tab, start + Spot { y: 2.0 }) == (tick == 10)
    expect has_a_stone(tab, start + Spot { y: 7.0 }) == (tick != 10)
    expect text_of(tab, ".splits") == "Karen 14 kg × 4 = 56, too much at 8:42"
  }

  tab.click("Stronger")
  wait(500ms)
  expect time_shown(tab) == "7:00" and tab.value("Clock") == "0" and has_an_arrow(tab, south_5)
  for key in ["escape", "4", "5"] {
    tab.press(key)
    expect tab.is_visible("Night 4 of 5") and wind_shown(tab) == "Toward N | Force 1"
  }

  expect stored_in(tab) == saved and tab.count(css("#clock")) == 0
}

fn colors_along(tab: BrowserTab, trails: [Point]) -> List<Text> {
  trails.map(point => {
    color = color_on_pond(tab, spot_of(point))
    "{color.r} {color.g} {color.b}"
  })
}

test "a morning is held still, and shows nothing of the later nights or of an unblown wind" {
  set_time_limit(120s)
  played = Season(Puzzle(numbered[3].recipe).answer.playa, winds: winds_of(three_nights))
  trails = played.stones().flat_map(it => it.trail.chunks(30).map(part => part[0]))
  tab = saved_game(4, "S 4")
  tab.press("1")
  set_clock(tab, 50)
  alone = colors_along(tab, trails)

  tab.press("escape")
  play(tab, winds_of(three_nights)[1..])
  tab.press("1")
  aim(tab, Wind { heading: :e, force: 6 })
  set_clock(tab, 50)
  for _ in 0..3 {
    wait(1s)
    expect colors_along(tab, trails) == alone
  }

  set_clock(tab, 25)
  expect colors_along(tab, trails) != alone
}

test "the clock's keys don't aim the wind, and the other shortcuts still work there" {
  tab = saved_game(4, three_nights)
  tab.press("2")
  for (key, time) in [
    ("right", "7:06"), ("up", "7:12"), ("end", "12:00"), ("left", "11:54"), ("down", "11:48"),
  ] {
    tab.press_in("Clock", key)
    expect time_shown(tab) == time and wind_shown(tab) == "Toward SW | Force 3"
  }

  tab.press("4")
  expect time_shown(tab) == "11:48" and tab.is_visible("Night 2 of 5")
  tab.press("3")
  expect time_shown(tab) == "7:00" and tab.is_visible("Night 3 of 5")
  tab.press("escape")
  tab.press("up")
  expect tab.is_visible("Night 4 of 5") and wind_shown(tab) == "Toward E | Force 3"
}

test "a pointer or a finger slides the clock, and only a real change of aim puts it back" {
  set_time_limit(120s)
  tab = saved_game(4, three_nights)
  tab.press("1")
  width = tab.bounding_box("Clock").width
  if each("pointer", "finger") == "pointer" {
    tab.point_at("Clock", 8.0, 20.0)
    tab.pointer_down()
    tab.point_at("Clock", width / 2.0, 20.0)
    tab.pointer_up()
  } else {
    tab.finger_down("Clock", 8.0, 20.0)
    tab.finger_move("Clock", width / 2.0, 20.0)
    tab.finger_up()
  }

  expect time_shown(tab) == "9:30" and wind_shown(tab) == "Toward S | Force 4"
  aim(tab, Wind { heading: :s, force: 4 })
  expect time_shown(tab) == "9:30"
  tab.click("Turn left")
  expect time_shown(tab) == "7:00"
}

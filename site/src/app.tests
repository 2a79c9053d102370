import test_tabs { css, wait }
import ./pages { aim, answer_to, color_on_pond, logged, open_game, play, text_of }
import ./paint/frame { Spot }
import ./rules/wind { Wind }

with test_tabs

test "the pond is painted darker and bluer than the mud around it" {
  tab = open_game()
  water = color_on_pond(tab, Spot { x: -44.0 })
  mud = color_on_pond(tab, Spot { x: -55.0, y: 37.0 })
  expect water.b > 2 * water.r and mud.r > water.r
}

test "the buttons turn the wind around the compass, and keep its force from 1 to 6" {
  tab = open_game()
  for _ in 0..5 { tab.click("Turn left") }
  tab.click("Weaker")
  expect text_of(tab, "output > *") == "Toward NNW | north-northwest | Force 1 | drifts 4 m"
  expect tab.is_disabled("Weaker")
  for _ in 0..5 { tab.click("Stronger") }
  expect text_of(tab, "#force > *") == "Force 6 | drifts 24 m" and tab.is_disabled("Stronger")
}

test "the forecast follows the wind, and the morning bears it out" {
  // The strength is first below 56 at tick 17, when 66 × 17 / 100 has reached 11.
  tab = open_game(address: "/?pond=4")
  aim(tab, Wind { heading: :s, force: 2 })
  expect tab.texts(css(".forecast p")) == [
    "The ice holds 6 of 6 stones. Its strength falls from 66 to 34 by noon.",
    "Karen 14 kg × 2 = 28, the ice can bear it",
  ]
  expect tab.count(css(".splits")) == 0
  aim(tab, Wind { heading: :s, force: 4 })
  expect text_of(tab, ".splits") == "Karen 14 kg × 4 = 56, too much at 8:42"
  play(tab, [Wind { heading: :s, force: 4 }])
  expect tab.has_text(css("#status"), "The ice split around Karen at 8:42.")
}

test "a morning plays out, and then the next night falls" {
  tab = open_game()
  tab.double_click("Let it blow")
  wait(5s)
  expect tab.is_visible("Morning 1 of 5") and tab.is_disabled("Turn left")
  wait(2s)
  expect tab.is_visible("Night 2 of 5") and tab.is_enabled("Turn left")
}

test "after five nights the pond dries" {
  set_time_limit(120s)
  tab = open_game()
  play(tab, List.filled(5, Wind { heading: :e, force: 2 }))
  wait(2s)
  expect tab.is_visible("The pond has dried")
  bed = color_on_pond(tab, Spot { x: -44.0 })
  expect bed.r > bed.b
}

test "a night can be played, and taken back, with the keyboard alone" {
  tab = open_game()
  for key in ["right", "right", "left", "up", "up", "down", "b", "b"] { tab.press(key) }
  expect logged(tab) == "ESE 3" and tab.is_visible("Night 2 of 5")
  for key in ["u", "h", "t"] { tab.press(key) }
  expect tab.is_visible("Night 1 of 5") and tab.count(css(".hint")) == 1
  expect not tab.is_checked("Trace")
}

test "the README's game goes as it's shown there" {
  set_time_limit(120s)
  tab = open_game(address: "/?pond=1")
  for (turn, points, change, units) in [
    ("left", 8, "up", 3), ("right", 3, "down", 2), ("left", 4, "up", 0), ("right", 4, "up", 0),
    ("left", 3, "up", 2),
  ] {
    for _ in 0..points { tab.press(turn) }
    for _ in 0..units { tab.press(change) }
    tab.press("b")
    wait(7s)
  }

  expect logged(tab) == "W 5 | NNW 3 | WSW 3 | NNW 3 | W 5"
  expect text_of(tab, "#score") == "99% match" and tab.count(css(".earned")) == 2
  tab.press("h")
  expect tab.has_text(css(".hint"), "Night 5 went differently. I'd go back to it.")
  for key in ["5", "up", "b"] { tab.press(key) }
  wait(7s)
  expect text_of(tab, "#score") == "100% match" and tab.count(css(".earned")) == 3
}

test "a key that's held blows one wind" {
  tab = open_game()
  tab.key_down("b")
  for _ in 0..4 { tab.key_repeat("b") }
  expect tab.is_visible("Morning 1 of 5")
}

test "the game doesn't hear keys while the help is open" {
  tab = open_game()
  tab.click("How to play")
  tab.press("b")
  tab.press("escape")
  expect tab.count(css("dialog")) == 0 and tab.is_visible("Night 1 of 5")
}

test "the help explains going back, and lists its keys" {
  tab = open_game()
  tab.click("How to play")
  for words in ["“Leave it”", "returns it to 7:00", "“Back to my best”", "Open night 5"] {
    expect tab.has_text(css("dialog"), words)
  }
}

test "the help mentions the link that carries a game" {
  tab = open_game()
  tab.click("How to play")
  expect tab.has_text(css("dialog"), "“Link to this game”")
}

test "sound can be turned on and off during a morning that splits and grounds" {
  tab = open_game(address: "/?pond=4")
  expect tab.attribute("Sound", "aria-pressed") == "false"
  tab.click("Sound")
  aim(tab, answer_to(4)[0])
  tab.click("Let it blow")
  wait(5s)
  expect tab.attribute("Sound", "aria-pressed") == "true"
  tab.click("Sound")
  wait(2s)
  expect tab.attribute("Sound", "aria-pressed") == "false" and tab.is_visible("Night 2 of 5")
}

test "nothing that's clicked at random breaks the page" {
  set_time_limit(120s)
  open_game(address: "/?pond=5").run_random_steps(60)
}

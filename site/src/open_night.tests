import test_tabs { css, wait }
import ./pages {
  aim, change_night, color_on_pond, go_to, logged, open_game, play, saved_game, store_game,
  stored_in, text_of, wind_shown, winds_of,
}
import ./paint/frame { Spot }

with test_tabs

fn night_button(number: Int) -> Text { css(".logbook li:nth-child({number}) button") }

const astray = "ESE 4 | SW 3 | SSE 3 | WSW 3 | S 6"
const mended = "ESE 4 | SW 4 | SSE 3 | WSW 3 | S 6"

test "a night opens with its own wind, forecast and report, and closes to the aim that was left" {
  set_time_limit(120s)
  tab = saved_game(4, "S 4 | SW 3 | W 3")
  aim(tab, Wind { heading: :n, force: 1 })
  saved = stored_in(tab)
  tab.click(night_button(2))
  tab.click(night_button(1))
  expect tab.is_visible("Night 1 of 5") and wind_shown(tab) == "Toward S | Force 4"
  expect text_of(tab, "li.open[aria-current] small") == "Night 1"
  expect logged(tab) == "S 4 | SW 3 | W 3"
  expect tab.has_text(css("#status"), "Morning 1: 6 of the 6 stones moved.")
  expect text_of(tab, ".splits") == "Karen 14 kg × 4 = 56, too much at 8:42"

  // The forecast follows the aim, and the report stays with the morning that was played.
  tab.press("down")
  tab.press("down")
  expect tab.has_text(css(".forecast"), "14 kg × 2 = 28, the ice can bear it")
  expect tab.has_text(css("#status"), "The ice split around Karen at 8:42.")

  expect tab.is_disabled("Take back")
  tab.press("u")
  tab.click("Leave it")
  expect tab.is_visible("Night 4 of 5") and wind_shown(tab) == "Toward N | Force 1"
  expect tab.has_text(css("#status"), "Morning 3:") and tab.count(css("li.open")) == 0
  expect logged(tab) == "S 4 | SW 3 | W 3" and stored_in(tab) == saved
  expect tab.count(css(".logbook li button")) == 3 and tab.is_enabled("Take back")
}

test "a night opens after the verdict or during a playback, and the water comes back" {
  set_time_limit(120s)
  tab = saved_game(5, astray)
  wait(2s)
  if each(false, true) { tab.click("Watch again") }
  tab.press("5")
  wait(2s)
  water = color_on_pond(tab, Spot { x: -44.0 })
  expect water.b > 2 * water.r and tab.is_visible("Night 5 of 5")
  expect tab.count(css("#score, .skip")) == 0
  tab.press("escape")
  expect text_of(tab, "#score") == "83% match"
}

test "a changed morning and the later ones play in turn, and then the game goes on" {
  set_time_limit(120s)
  tab = open_game(address: "/?pond=4")
  play(tab, winds_of("S 2 | SW 3 | W 3"))
  tab.click(night_button(1))
  aim(tab, Wind { heading: :s, force: 4 })
  tab.click("Let it blow")
  for i, wind in ["Toward S | Force 4", "Toward SW | Force 3", "Toward W | Force 3"] {
    expect tab.is_visible("Morning {i + 1} of 5") and wind_shown(tab) == wind
    wait(6.5s)
  }

  expect tab.is_visible("Night 4 of 5") and logged(tab) == "S 4 | SW 3 | W 3"
  expect wind_shown(tab) == "Toward W | Force 3"
  tab.click("Ponds")
  expect tab.count(css(".best")) == 0
  tab.press("escape")
  play(tab, winds_of("SW 2 | S 3"))
  expect text_of(tab, "#score") == "100% match"
}

test "Skip passes all the changed mornings, and a replay and a challenge have the new wind" {
  set_time_limit(120s)
  tab = saved_game(5, "E 4 | SW 4 | SSE 3 | WSW 3 | S 6")
  change_night(tab, 1, "ESE 4")
  expect text_of(tab, "#score") == "100% match" and logged(tab) == mended
  tab.click("Challenge a friend")
  expect (tab.copied() else "").ends_with("?pond=5.1h1m13172g")
  tab.click("Watch again")
  expect wind_shown(tab) == "Toward ESE | Force 4"
}

test "a reload or another pond closes a night, and forgets its aim" {
  set_time_limit(120s)
  tab = saved_game(5, astray)
  tab.press("2")
  tab.press("up")
  if each(false, true) {
    tab.reload()
  } else {
    go_to(tab, 2)
    expect tab.is_visible("Night 1 of 5") and tab.count(css("li.open")) == 0
    tab.back()
  }

  expect text_of(tab, "#score") == "83% match" and logged(tab) == astray
}

test "a night is open in one tab only, until another tab changes the game" {
  set_time_limit(120s)
  first = open_game(address: "/?pond=5")
  play(first, winds_of(astray))
  second = open_game(address: "/?pond=5")
  first.press("4")
  expect first.is_visible("Night 4 of 5") and text_of(second, "#score") == "83% match"
  change_night(second, 2, "SW 4")
  for tab in [first, second] { expect text_of(tab, "#score") == "100% match" }
}

test "a night stays open while another pond is saved, or while Escape closes the help" {
  tab = saved_game(1, "W 5")
  tab.press("1")
  store_game(tab, 2, "W 5")
  tab.click("How to play")
  tab.press("escape")
  expect tab.count(css("dialog")) == 0 and tab.is_visible("Leave it")
}

test "a hint on an open night knows only the nights before it, and goes when that closes" {
  set_time_limit(120s)
  tab = saved_game(5, astray)
  tab.press("3")
  tab.click("Hint")
  expect tab.has_text(css(".hint"), "Night 2 went differently.")
  tab.press("1")
  expect tab.count(css(".hint")) == 0
  tab.click("Hint")
  expect tab.has_text(css(".hint"), "it blew toward the east-southeast.")
  tab.press("escape")
  expect tab.count(css(".hint")) == 0
}

test "a perfect game has no hint, but its nights do" {
  tab = saved_game(5, mended)
  expect tab.is_disabled("Hint")
  tab.press("5")
  tab.click("Hint")
  expect tab.has_text(css(".hint"), "it blew toward the south.")
}

test "a hint's button opens the night that went astray, and mending it is saved at once" {
  set_time_limit(120s)
  tab = open_game(address: "/?pond=5")
  play(tab, winds_of(astray))
  expect text_of(tab, "#score") == "83% match"
  tab.click("Hint")
  expect tab.has_text(css(".hint"), "Night 2 went differently.")
  tab.click("Open night 2")
  expect tab.is_visible("Night 2 of 5") and wind_shown(tab) == "Toward SW | Force 3"
  expect logged(tab) == astray
  tab.click("Hint")
  expect text_of(tab, ".hint") == "The ranger says: “That night it blew toward the southwest.”"
  expect not tab.is_visible("Open night 2")
  tab.click("Stronger")
  tab.click("Let it blow")
  wait(1s)
  expect tab.is_visible("Morning 2 of 5")
  tab.reload()
  expect logged(tab) == mended and text_of(tab, "#score") == "100% match"
}

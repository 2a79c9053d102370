import test_tabs { css }
import ./pages { answer_to, logged, open_game, play, text_of, wind_shown, winds_of, written }
import ./rules/wind { Wind }

with test_tabs

const west_5 = Wind { heading: :w, force: 5 }
const south_1 = Wind { heading: :s, force: 1 }

test "the logbook lists the winds so far, and reports on the latest morning" {
  tab = open_game()
  expect logged(tab) == "" and tab.is_disabled("Take back")
  play(tab, [west_5])
  expect text_of(tab, "#status") == "Morning 1: 4 of the 4 stones moved."

  // Cora has been carried west of where the second night's ice forms.
  play(tab, [Wind { heading: :nnw, force: 3 }])
  expect logged(tab) == "W 5 | NNW 3"
  expect text_of(tab, "li[aria-current]") == "Night 3"
  expect text_of(tab, "#status") == "Morning 2: 3 of the 4 stones moved."
  expect tab.attribute(css("li:first-child path"), "transform") == "rotate(270)"
}

test "taking back a night brings back its wind, even while its morning plays" {
  tab = open_game()
  play(tab, [west_5, south_1])
  tab.click("Let it blow")
  tab.click("Take back")
  expect tab.is_visible("Night 3 of 5") and not tab.is_visible("Skip")
  tab.click("Take back")
  tab.click("Take back")
  expect tab.is_visible("Night 1 of 5") and wind_shown(tab) == "Toward W | Force 5"
}

test "a hint is for one night, and points back to a night that went wrong" {
  tab = open_game()
  tab.click("Hint")
  expect text_of(tab, ".hint") == "The ranger says: “That night it blew toward the west.”"
  play(tab, [west_5, south_1, south_1])
  expect tab.count(css(".hint")) == 0
  tab.click("Hint")
  expect text_of(tab, ".hint") == "The ranger says: “Night 2 went differently. I'd go back to it.”"
  tab.click("Take back")
  expect tab.count(css(".hint")) == 0
}

test "a challenge's hints go by the friend's winds, and not the ranger's" {
  tab = open_game(address: "/?pond=5.1g1m13182g")
  tab.click("Hint")
  expect text_of(tab, ".hint") == "The ranger says: “That night it blew toward the east.”"
  play(tab, winds_of("ESE 4"))
  expect logged(tab) == written(answer_to(5)[..1])
  tab.click("Hint")
  expect text_of(tab, ".hint") == "The ranger says: “Night 1 went differently. I'd go back to it.”"
  expect tab.is_visible("Open night 1")
}

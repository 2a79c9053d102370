// What one tab saves, and what it makes of a save that has been damaged.
import test_tabs
import ./pages { answer_to, go_to, logged, open_game, play, save_of, saved_for, winds_of }

with test_tabs

test "a game carries on after a reload, even one in the middle of a morning" {
  tab = open_game()
  play(tab, answer_to(1)[..3])
  tab.click("Take back")
  tab.click("Let it blow")
  tab.reload()
  expect tab.is_visible("Night 4 of 5") and logged(tab) == "W 5 | NNW 3 | WSW 3"
  tab.click("Take back")
  tab.reload()
  expect logged(tab) == "W 5 | NNW 3"
}

test "the game can be played when what's saved is damaged, or nothing can be saved" {
  tab = open_game()
  tab.store(:local, "sailing-stones/1", each("[", `{"visit":{"winds":"zz"}}`))
  tab.reload()
  tab.set_storage_full(true)
  play(tab, answer_to(1)[..1])
  expect tab.is_visible("Night 2 of 5")
}

test "an open game outlasts a save that's been cleared or damaged" {
  tab = open_game()
  play(tab, answer_to(1)[..1])
  tab.store(:local, "sailing-stones/1", each("\{}", "[", `{"visit":{"winds":"zz"}}`))
  expect logged(tab) == "W 5"
}

test "a challenge keeps a game of its own, apart from its pond's" {
  set_time_limit(120s)
  tab = open_game()
  play(tab, answer_to(1)[..1])
  tab.visit("/?pond=1.1g272c0h11")
  expect tab.is_visible("Night 1 of 5")
  play(tab, answer_to(2)[..2])
  tab.visit("/?pond=1")
  expect logged(tab) == "W 5"
  tab.visit("/?pond=1.1g272c0h11")
  expect logged(tab) == "E 4 | NNW 5"
}

test "a pond whose save can't be read hides no other" {
  tab = open_game(address: "/?pond=1&game=24")
  tab.store(:local, "sailing-stones/2", `{"visit":{"winds":"24","best":101}}`)
  tab.reload()
  expect logged(tab) == "W 5"
  go_to(tab, 2)
  expect tab.is_visible("Night 1 of 5")
}

test "the tests' saved games are just what the page saves" {
  set_time_limit(120s)
  tab = open_game()
  play(tab, winds_of("W 5 | NNW 3 | WSW 3 | NNW 3"))
  expect saved_for(tab, 1) == save_of(1, logged(tab))
  play(tab, winds_of("W 5"))
  best = logged(tab)
  expect saved_for(tab, 1) == save_of(1, best)
  tab.click("Start over")
  expect saved_for(tab, 1) == save_of(1, "", best: best)
}

// What one tab saves, and what it makes of a save that has been damaged.
import test_tabs
import ./pages { answer_to, go_to, logged, open_game, play, saved_for, text_of }

with test_tabs

test "a game carries on after a reload, even one in the middle of a morning" {
  tab = open_game()
  play(tab, answer_to(1)[..3])
  tab.click("Take back")
  tab.click("Let it blow")
  tab.reload()
  expect tab.is_visible("Night 4 of 5") and logged(tab) == "W 5 | NNW 3 | WSW 3"
  tab.click("Take back")
  tab.reload()
  expect logged(tab) == "W 5 | NNW 3"
}

test "the game can be played when what's saved is damaged, or nothing can be saved" {
  tab = open_game()
  tab.store(:local, "sailing-stones", each("[", `{"ponds":{"1":{"winds":"zz"}}}`))
  tab.reload()
  tab.set_storage_full(true)
  play(tab, answer_to(1)[..1])
  expect tab.is_visible("Night 2 of 5")
}

// rules/pins.tests pins the trails. This pins how a game is stored, and runs the rules as
// JavaScript.
test "a game that the first version saved still opens, with the same winds and marks" {
  tab = open_game()
  tab.store(:local, "sailing-stones", `{"ponds":{"5":{"winds":"1h1m130z2g","best":99}}}`)
  tab.visit("/?pond=5")
  expect logged(tab) == "ESE 4 | SW 4 | SSE 3 | ENE 3 | S 6"
  expect text_of(tab, ".verdict li")
    == "Agnes 66% | Bea 72% | Cora 84% | Diane 57% | Edith 88% | Ida 86% | June 84% | Karen 100%"
  tab.click("Take back")
  expect saved_for(tab, 5) == `{"visit":{"winds":"1h1m130z","best":99},"replaces":"1h1m130z2g"}`
}

test "an open game outlasts a save that's been cleared or damaged" {
  tab = open_game()
  play(tab, answer_to(1)[..1])
  (key, text) = each(
    ("sailing-stones", "\{}"),
    ("sailing-stones", "["),
    ("sailing-stones", `{"ponds":{"1":{"winds":"zz"}}}`),
    ("sailing-stones/1", "\{}"),
    ("sailing-stones/1", "["),
    ("sailing-stones/1", `{"visit":{"winds":"zz"}}`),
  )
  tab.store(:local, key, text)
  expect logged(tab) == "W 5"
}

test "a challenge keeps a game of its own, apart from its pond's" {
  set_time_limit(120s)
  tab = open_game()
  play(tab, answer_to(1)[..1])
  tab.visit("/?pond=1.1g272c0h11")
  expect tab.is_visible("Night 1 of 5")
  play(tab, answer_to(2)[..2])
  tab.visit("/?pond=1")
  expect logged(tab) == "W 5"
  tab.visit("/?pond=1.1g272c0h11")
  expect logged(tab) == "E 4 | NNW 5"
}

test "a pond whose save can't be read hides no other" {
  tab = open_game(address: "/?pond=1&game=24")
  tab.store(:local, "sailing-stones/2", `{"visit":{"winds":"24","best":101}}`)
  tab.reload()
  expect logged(tab) == "W 5"
  go_to(tab, 2)
  expect tab.is_visible("Night 1 of 5")
}

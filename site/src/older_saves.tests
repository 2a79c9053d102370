// Older versions kept every pond in one save, and the first kept no winds with a best. These are
// the only tests that use that form.
import json
import test_tabs { BrowserTab, wait }
import ./pages {
  Stored, back_to_best, best_in_ponds, change_night, go_to, link_from, logged, open_game, play,
  saved_for, stored_in, text_of, winds_of,
}
import ./several_tabs { play_one_game_in_two_tabs }

with test_tabs

// Saves this text as a tab that runs an older version would.
fn store_older(tab: BrowserTab, text: Str, is_heard: Bool = true) {
  tab.store(:local, "sailing-stones", text, is_heard: is_heard)
}

// A browser that has this from an older version, and then opens the address.
fn open_over_older(text: Str, address: Str) -> BrowserTab {
  open_game(address: address, stored: Map.of([text], it => ("sailing-stones", it.text())))
}

// rules/pins.tests pins the trails. This pins how a game is stored, and runs the rules as
// JavaScript.
test "a game that the first version saved still opens, with the same winds and marks" {
  tab = open_over_older(`{"ponds":{"5":{"winds":"1h1m130z2g","best":99}}}`, "/?pond=5")
  expect logged(tab) == "ESE 4 | SW 4 | SSE 3 | ENE 3 | S 6"
  expect text_of(tab, ".verdict li")
    == "Agnes 66% | Bea 72% | Cora 84% | Diane 57% | Edith 88% | Ida 86% | June 84% | Karen 100%"
  tab.click("Take back")
  expect saved_for(tab, 5) == `{"visit":{"winds":"1h1m130z","best":99},"replaces":"1h1m130z2g"}`
}

test "both kinds of save open side by side, and a move writes only its own pond's key" {
  set_time_limit(120s)
  var stored = Stored()
  stored["sailing-stones"] = `{"ponds":{"5":{"winds":"1h1m13182g","best":86},"4":{"winds":"0o"}}}`
  stored["sailing-stones/5"] =
    `{"visit":{"winds":"1g","best":86,"best_winds":"1h1m13182g"},"replaces":"1h1m13182g"}`
  stored["sailing-stones/wild-7"] = `{"visit":{"winds":"2n1n"}}`
  tab = open_game(address: "/?pond=wild-7", stored: stored)
  expect logged(tab) == "NNW 6 | WSW 4"
  tab.visit("/?pond=4")
  expect logged(tab) == "S 2"
  tab.visit("/?pond=5")
  expect logged(tab) == "E 4" and stored_in(tab) == stored

  tab.click(back_to_best)
  expect text_of(tab, "#score") == "86% match"
  stored["sailing-stones/5"] =
    `{"visit":{"winds":"1h1m13182g","best":86,"best_winds":"1h1m13182g"},"replaces":"1h1m13182g"}`
  expect stored_in(tab) == stored
}

test "a finished game that was saved with no best becomes the best at the next move" {
  tab = open_over_older(`{"ponds":{"1":{"winds":"241b171b2n"}}}`, "/?pond=1")
  expect best_in_ponds(tab) == ""
  tab.click(each("Take back", "Start over"))
  tab.click(back_to_best)
  expect text_of(tab, "#score") == "85% match" and best_in_ponds(tab) == "85%"
}

test "an old best takes the winds of the game that was saved with it, if they make it" {
  set_time_limit(120s)
  best = each(86, 99)
  older = json.fill(`{"ponds":{"5":{"winds":"1h1m13182g","best":?}}}`, best)
  tab = open_over_older(older, "/?pond=5")
  expect text_of(tab, "#score") == "86% match" and not tab.is_visible(back_to_best)
  tab.click("Take back")
  expect tab.is_visible(back_to_best) == (best == 86) and best_in_ponds(tab) == "{best}%"
  if best == 86 {
    tab.click(back_to_best)
    expect logged(tab).ends_with("S 6") and text_of(tab, "#score") == "86% match"
  }
}

test "an old best goes to the game that was saved with it, and not to a later tie" {
  tab = open_game()
  store_older(tab, `{"ponds":{"1":{"winds":"241b171b26","best":85}}}`)
  change_night(tab, 5, "NNW 6")
  tab.click(back_to_best)
  expect logged(tab).ends_with("| NW 5")
}

test "an old best's own winds are offered just when they make its score" {
  set_time_limit(120s)
  winds = each("241b171b26", "zz", "241b", "241b171b00")
  older = json.fill(`{"ponds":{"1":{"winds":"241b171b","best":85,"best_winds":?}}}`, winds)
  tab = open_over_older(older, "/?pond=1")
  expect tab.is_visible("Night 5 of 5") and tab.is_visible(back_to_best) == (winds == "241b171b26")
}

test "a link has an old best only if there are winds that make it" {
  set_time_limit(120s)
  (older, ending) = each(
    (`{"ponds":{"1":{"winds":"241b171b26","best":85}}}`, "&best=241b171b26"),
    (`{"ponds":{"1":{"winds":"241b171b26","best":99}}}`, ""),
    (`{"ponds":{"1":{"winds":"241b171b26","best":99,"best_winds":"241b171b00"}}}`, ""),
  )
  tab = open_over_older(older, "/?pond=1")
  saved = stored_in(tab)
  expect link_from(tab) == "/?pond=1&game=241b171b26{ending}" and stored_in(tab) == saved
}

test "an old best that's higher than a link's stays, with or without its winds" {
  set_time_limit(120s)
  (older, saved) = each(
    (
      `{"ponds":{"1":{"winds":"","best":99,"best_winds":"241b171b24"}}}`,
      `{"visit":{"winds":"241b","best":99,"best_winds":"241b171b24"},"replaces":""}`,
    ),
    (
      `{"ponds":{"1":{"winds":"","best":99}}}`,
      `{"visit":{"winds":"241b","best":99},"replaces":""}`,
    ),
  )
  tab = open_over_older(older, "/?pond=1&game=241b{each("", "&best=241b171b26")}")
  expect logged(tab) == "W 5 | NNW 3" and best_in_ponds(tab) == "99%"
  expect saved_for(tab, 1) == saved
}

test "an old best takes the winds of the game that a link replaces" {
  older = `{"ponds":{"1":{"winds":"241b171b24","best":99}}}`
  tab = open_over_older(older, "/?pond=1&game=&best=241b171b26")
  expect saved_for(tab, 1)
    == `{"visit":{"winds":"","best":99,"best_winds":"241b171b24"},"replaces":"241b171b24"}`
}

test "a link's best takes the place of an old one that's as good, until that's undone" {
  set_time_limit(120s)
  older = each(
    `{"ponds":{"1":{"winds":"241b171b26","best":85,"best_winds":"241b171b26"}}}`,
    `{"ponds":{"1":{"winds":"241b171b26","best":85}}}`,
  )
  tab = open_over_older(older, "/?pond=1&game=24&best=241b171b2n")
  expect link_from(tab) == "/?pond=1&game=24&best=241b171b2n"
  tab.click("Undo")
  expect saved_for(tab, 1)
    == `{"visit":{"winds":"241b171b26","best":85,"best_winds":"241b171b26"},"replaces":"241b171b26"}`
  expect tab.stored(:local, "sailing-stones") == older
}

test "two tabs play on from a game that an older version saved" {
  set_time_limit(120s)
  first = open_over_older(`{"ponds":{"1":{"winds":"241b171b"}}}`, "/?pond=1")
  play_one_game_in_two_tabs(first, each(0..3))
}

test "a tab that still runs an older version changes just the games that it plays" {
  set_time_limit(120s)
  tab = open_over_older(`{"ponds":{"1":{"winds":"241b171b"}}}`, "/?pond=1")
  play(tab, winds_of("W 5"))
  store_older(tab, `{"ponds":{"1":{"winds":"241b171b"},"2":{"winds":"24"}}}`)
  tab.reload()
  expect text_of(tab, "#score") == "99% match"

  // It finishes this pond too, and less well.
  store_older(
    tab,
    `{"ponds":{"1":{"winds":"241b171b26","best":85,"best_winds":"241b171b26"},"2":{"winds":"24"}}}`,
  )
  expect text_of(tab, "#score") == "85% match" and best_in_ponds(tab) == "99%"
  tab.click(back_to_best)
  tab.reload()
  expect text_of(tab, "#score") == "99% match"
  go_to(tab, 2)
  expect logged(tab) == "W 5"
}

test "an open night and an Undo last until an older version's tab plays their own pond" {
  tab = open_over_older(`{"ponds":{"1":{"winds":"241b"}}}`, "/?pond=1&game=24")
  tab.press("1")
  store_older(tab, `{"ponds":{"1":{"winds":"241b"},"2":{"winds":"24"}}}`)
  expect tab.is_visible("Leave it") and tab.is_visible("Undo")
  store_older(tab, `{"ponds":{"1":{"winds":"241b17"},"2":{"winds":"24"}}}`)
  wait(1s)
  expect logged(tab) == "W 5 | NNW 3 | WSW 3"
  expect not tab.is_visible("Leave it") and not tab.is_visible("Undo")
}

test "a tab that was frozen meets the game that an older version's tab has played" {
  set_time_limit(120s)
  tab = open_over_older(`{"ponds":{"5":{"winds":"1h1m1317"}}}`, "/?pond=5")
  is_link_in = each(false, true)
  if not is_link_in { tab.hide() }
  tab.visit("/?pond=5&game=1g")
  if is_link_in { tab.hide() }
  store_older(tab, `{"ponds":{"5":{"winds":"2424"}}}`, is_heard: false)
  tab.show()
  expect tab.is_visible("Undo") == not is_link_in
  if not is_link_in { tab.click("Undo") }
  expect logged(tab) == "W 5 | W 5"
}

test "the game can be played when an older save is damaged, and nothing can be saved" {
  tab = open_over_older(each("[", `{"ponds":{"1":{"winds":"zz"}}}`), "/?pond=1")
  tab.set_storage_full(true)
  play(tab, winds_of("W 5"))
  expect tab.is_visible("Night 2 of 5")
}

test "an open game outlasts an older save that's been cleared or damaged" {
  tab = open_game()
  play(tab, winds_of("W 5"))
  store_older(tab, each("\{}", "[", `{"ponds":{"1":{"winds":"zz"}}}`))
  expect logged(tab) == "W 5"
}

// A pond's best match, and "Back to my best".
import json
import test_tabs { wait }
import ./pages {
  answer_to, back_to_best, below_its_best, best_in_ponds, change_night, go_to, logged, open_game,
  play, saved_for, text_of, winds_of,
}
import ./rules/wind { Wind }

with test_tabs

test "the best match outlasts a worse one, and the next visit begins at the next pond" {
  set_time_limit(120s)
  tab = open_game()
  play(tab, answer_to(1))
  tab.click("Take back")
  play(tab, [Wind { heading: :nnw, force: 6 }])
  tab.click("Start over")
  tab.visit("/")
  expect tab.address() == "/?pond=2"
  expect best_in_ponds(tab) == "100%"
  go_to(tab, 1)
  expect tab.is_visible("Night 1 of 5")
}

test "the best match comes back after a worse one and a reload, and that can be undone" {
  set_time_limit(120s)
  tab = open_game(address: "/?pond=5")
  play(tab, winds_of("ESE 4 | SW 4 | SSE 3 | W 3 | S 6"))
  expect text_of(tab, "#score") == "86% match" and not tab.is_visible(back_to_best)
  change_night(tab, 1, "E 4")
  expect text_of(tab, "#score") == "32% match"
  tab.reload()
  expect best_in_ponds(tab) == "86%"
  expect saved_for(tab, 5) == `{"visit":{"winds":"1g1m13182g","best":86,"best_winds":"1h1m13182g"}}`
  tab.click(back_to_best)
  expect logged(tab) == "ESE 4 | SW 4 | SSE 3 | W 3 | S 6" and text_of(tab, "#score") == "86% match"
  expect not tab.is_visible(back_to_best)
  tab.click("Undo")
  expect logged(tab) == "E 4 | SW 4 | SSE 3 | W 3 | S 6" and text_of(tab, "#score") == "32% match"
  change_night(tab, 4, "WSW 3")
  expect text_of(tab, "#score") == "38% match"
  tab.click("Start over")
  expect tab.is_visible(back_to_best)
}

test "a tie keeps the earlier winds, and a better match takes their place" {
  set_time_limit(120s)
  tab = open_game()
  play(tab, winds_of("W 5 | NNW 3 | WSW 3 | NNW 3 | NW 5"))
  expect text_of(tab, "#score") == "85% match"
  change_night(tab, 5, "NNW 6")
  expect text_of(tab, "#score") == "85% match"
  tab.click(back_to_best)
  expect logged(tab) == "W 5 | NNW 3 | WSW 3 | NNW 3 | NW 5"
  change_night(tab, 5, "W 5")
  expect text_of(tab, "#score") == "99% match" and not tab.is_visible(back_to_best)
}

test "winds that don't make the best score aren't offered, and the next game that does is" {
  set_time_limit(120s)
  tab = open_game()
  damaged = each("zz", "241b", "241b171b00")
  tab.store(
    :local,
    "sailing-stones/1",
    json.fill(`{"visit":{"winds":"241b171b","best":85,"best_winds":?}}`, damaged),
  )
  expect tab.is_visible("Night 5 of 5") and not tab.is_visible(back_to_best)
  play(tab, winds_of("NNW 6"))
  tab.click("Take back")
  tab.click(back_to_best)
  expect text_of(tab, "#score") == "85% match"
}

test "the best isn't offered during a playback or on an open night, and neither ends an Undo" {
  set_time_limit(120s)
  tab = below_its_best()
  look = each("Watch again", "Night 2 NNW 3")
  tab.click(look)
  expect not tab.is_visible(back_to_best)
  tab.click(if tab.is_visible("Skip") { "Skip" } else { "Leave it" })
  tab.click(back_to_best)
  tab.click(look)
  tab.click("Undo")
  expect text_of(tab, "#score") == "85% match"
}

test "Undo is for the latest of starting over and going back to the best" {
  set_time_limit(120s)
  tab = below_its_best()
  tab.click("Start over")
  wait(each(1s, 12s))
  tab.click(back_to_best)
  wait(9s)
  expect tab.is_visible("You're back at your best.") and not tab.is_visible("You've started over.")
  tab.click("Undo")
  expect tab.is_visible("Night 1 of 5") and logged(tab) == ""
}

test "a double click on the way back to the best does nothing more" {
  tab = below_its_best()
  tab.double_click(back_to_best)
  expect text_of(tab, "#score") == "99% match" and tab.is_visible("Undo")
}

test "a challenge has a best of its own, scored against its own sketch" {
  set_time_limit(120s)
  tab = open_game(address: "/?pond=1.241b171b2n")
  play(tab, winds_of("W 5 | NNW 3 | WSW 3 | NNW 3 | NNW 6"))
  change_night(tab, 5, "W 5")
  tab.visit("/?pond=1")
  expect not tab.is_visible(back_to_best)
  tab.back()
  tab.click(back_to_best)
  expect text_of(tab, "#score") == "100% match" and logged(tab).ends_with("NNW 6")
}

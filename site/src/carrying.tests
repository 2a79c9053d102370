// Opening a link that carries a game from another device.
import json
import random
import test_tabs { wait }
import ./pages {
  back_to_best, best_in_ponds, carried_over, drawn_wind, link_from, logged, open_game, play,
  saved_for, saved_game, stored_in, text_of, winds_of,
}
import ./rules/levels { numbered }
import ./rules/puzzle { Puzzle }
import ./rules/wind { Wind }
import ./rules/wind_code

with test_tabs

const unreadable = "That link's game can't be read."

test "a link opens at the next night, and neither a reload nor Back brings it in again" {
  set_time_limit(120s)
  tab = open_game(address: "/?pond=5&game=1h1613")
  expect tab.is_visible("Night 4 of 5") and logged(tab) == "ESE 4 | SW 3 | SSE 3"
  expect tab.address() == "/?pond=5" and not tab.is_visible("Undo") and not tab.is_visible("Skip")
  expect saved_for(tab, 5) == `{"visit":{"winds":"1h1613"}}` and stored_in(tab).size == 1
  play(tab, winds_of("WSW 3 | S 6"))
  expect text_of(tab, "#score") == "83% match"
  tab.reload()
  expect text_of(tab, "#score") == "83% match"
  tab.click("Next pond")
  tab.back()
  expect tab.address() == "/?pond=5" and text_of(tab, "#score") == "83% match"
}

test "the link leaves no step in the history" {
  tab = open_game(address: "/?pond=2")
  tab.visit("/?pond=5&game=1h1613")
  tab.click("Take back")
  tab.back()
  expect tab.address() == "/?pond=2"
  tab.forward()
  expect tab.address() == "/?pond=5" and logged(tab) == "ESE 4 | SW 3"
}

test "a link brings its verdict and its best match" {
  tab = open_game(address: "/?pond=5&game=1g1m13182g&best=1h1m13182g")
  expect text_of(tab, "#score") == "32% match" and best_in_ponds(tab) == "86%"
  tab.click(back_to_best)
  expect logged(tab) == "ESE 4 | SW 4 | SSE 3 | W 3 | S 6" and text_of(tab, "#score") == "86% match"
}

test "a link with no nights still brings its best match" {
  tab = open_game(address: "/?pond=5&game=&best=1h1m13182g")
  expect tab.is_visible("Night 1 of 5") and logged(tab) == ""
  tab.click(back_to_best)
  expect text_of(tab, "#score") == "86% match"
}

test "a link's finished game counts toward the best" {
  tab = open_game(address: "/?pond=5&game=1h1m13182g{each("", "&best=1g1m13182g")}")
  expect saved_for(tab, 5) == `{"visit":{"winds":"1h1m13182g","best":86,"best_winds":"1h1m13182g"}}`
}

test "a tab that shows the pond follows a link that's opened in another" {
  set_time_limit(120s)
  first = open_game(address: "/?pond=5")
  play(first, winds_of("ESE 4 | SW 3 | SSE 3 | WSW 3 | S 6"))
  expect text_of(first, "#score") == "83% match"
  second = open_game(address: "/?pond=5&game=1h1m13172g&best=1h1m13172g")
  for tab in [first, second] {
    expect logged(tab) == "ESE 4 | SW 4 | SSE 3 | WSW 3 | S 6"
    expect text_of(tab, "#score") == "100% match" and best_in_ponds(tab) == "100%"
  }
}

test "a challenge's game is carried to the challenge, and not to its pond" {
  set_time_limit(120s)
  tab = open_game(address: "/?pond=5.1h1613172g&game=1h16")
  expect tab.is_visible("A friend's trails") and tab.is_visible("Night 3 of 5")
  expect tab.address() == "/?pond=5.1h1613172g"
  play(tab, winds_of("SSE 3 | WSW 3 | S 6"))
  expect text_of(tab, "#score") == "100% match" and best_in_ponds(tab) == ""
}

test "a link whose best is lower or missing brings its nights, and the higher best stays" {
  set_time_limit(120s)
  tab = saved_game(1, "", best: "W 5 | NNW 3 | WSW 3 | NNW 3 | W 5")
  tab.visit("/?pond=1&game=241b{each("", "&best=241b171b26")}")
  expect logged(tab) == "W 5 | NNW 3" and best_in_ponds(tab) == "99%"
  expect saved_for(tab, 1) == `{"visit":{"winds":"241b","best":99,"best_winds":"241b171b24"}}`
}

test "a link's best takes the place of one that's as good" {
  tab = saved_game(1, "", best: "W 5 | NNW 3 | WSW 3 | NNW 3 | NW 5")
  tab.visit("/?pond=1&game=24&best=241b171b2n")
  tab.click(back_to_best)
  expect logged(tab) == "W 5 | NNW 3 | WSW 3 | NNW 3 | NNW 6"
}

test "a damaged link says so, and the pond opens as it was" {
  set_time_limit(120s)
  tab = open_game(address: "/?pond=4")
  play(tab, winds_of("S 2"))
  saved = stored_in(tab)
  for rest in [
    "&game=1k1",
    "&game=2o",
    "&game=1k16180q1414",
    "&game=1k&best=1k16",
    "&best=1k16180q14",
    "&game=1k&best=",
    "&game=%ff%",
  ] {
    tab.visit("/?pond=4{rest}")
    expect tab.is_visible("Night 2 of 5") and logged(tab) == "S 2" and tab.address() == "/?pond=4"
    expect tab.is_visible(unreadable) and stored_in(tab) == saved
  }

  tab.reload()
  expect not tab.is_visible(unreadable)
}

test "a link to an unknown pond, or to none, gives its game to no other" {
  set_time_limit(120s)
  pond = each("pond=99&", "")
  tab = open_game(address: "/?{pond}game={each("1k1618", "2o")}")
  expect tab.is_visible("That link doesn't lead to a pond, so here's another.") == (pond != "")
  expect tab.address() == "/?pond=1" and tab.is_visible("Night 1 of 5")
  expect not tab.is_visible(unreadable) and stored_in(tab).is_empty()
}

test "a link that replaces a game can be undone, and no other pond changes" {
  set_time_limit(120s)
  tab = open_game()
  play(tab, winds_of("W 5 | NNW 3 | WSW 3 | NNW 3 | NW 5"))
  tab.visit("/?pond=4")
  play(tab, winds_of("S 2"))
  saved = stored_in(tab)
  tab.visit("/?pond=4&game=1k1618")
  expect tab.is_visible("Night 4 of 5") and logged(tab) == "S 4 | SW 3 | W 3"
  expect tab.is_visible(carried_over)
  tab.click("Undo")
  expect tab.is_visible("Night 2 of 5") and logged(tab) == "S 2" and stored_in(tab) == saved
  tab.reload()
  expect tab.is_visible("Night 2 of 5") and logged(tab) == "S 2"
  tab.visit("/?pond=1")
  expect logged(tab) == "W 5 | NNW 3 | WSW 3 | NNW 3 | NW 5"
  expect text_of(tab, "#score") == "85% match" and best_in_ponds(tab) == "85%"
}

test "Undo is offered just when played nights give way to another game" {
  set_time_limit(120s)
  (here, there, is_offered) = each(
    ("", "1k", false),
    ("S 4 | SW 3", "1k16", false),
    ("S 4 | SW 3", "", true),
    ("S 4 | SW 3", "1k", true),
    ("S 4 | SW 3", "1k1618", true),
  )
  tab = saved_game(4, here)
  tab.visit("/?pond=4&game={there}")
  expect tab.is_visible(carried_over) == is_offered and tab.is_visible("Undo") == is_offered
}

test "the offer lasts ten seconds, or until the next change" {
  tab = saved_game(4, "S 2")
  tab.visit("/?pond=4&game=1k1618")
  wait(8s)
  expect tab.is_visible("Undo")
  if each(true, false) { wait(2s) } else { tab.click("Take back") }
  wait(1s)
  expect not tab.is_visible("Undo")
}

test "Undo brings back the winds of a best that the link only equaled" {
  tab = saved_game(1, "W 5 | NNW 3 | WSW 3 | NNW 3 | NW 5")
  tab.visit("/?pond=1&game=24&best=241b171b2n")
  tab.click("Undo")
  expect saved_for(tab, 1) == `{"visit":{"winds":"241b171b26","best":85,"best_winds":"241b171b26"}}`
}

test "Undo keeps a higher best that the link brought" {
  tab = saved_game(1, "W 5 | NNW 3 | WSW 3 | NNW 3 | NW 5")
  tab.visit("/?pond=1&game=24&best=241b171b24")
  tab.click("Undo")
  expect text_of(tab, "#score") == "85% match" and best_in_ponds(tab) == "99%"
  tab.click(back_to_best)
  expect text_of(tab, "#score") == "99% match"
}

// What a browser has for the first pond.
data Kept { winds: List<Wind> = [], best: List<Wind>? = none }

// In the model, a link replaces the game and the best, unless this browser's best is higher.
test "links that go back and forth between two browsers give each the other's game" {
  set_time_limit(120s)
  var rng = random.new(each(0..2))
  sketch = Puzzle(numbered[0].recipe)
  tabs = [open_game(address: "/?pond=1"), open_game(address: "/?pond=1", browser: "laptop")]
  var kept = [Kept {}, Kept {}]
  for round in 0..4 {
    (from, to) = (round % 2, (round + 1) % 2)

    // The sender finishes a game, and may take some of it back.
    var winds = copy kept[from].winds
    if winds.size == 5 {
      tabs[from].click("Take back")
      _ = winds.pop()
    }

    while winds.size < 5 {
      wind = drawn_wind(edit rng)
      play(tabs[from], [wind])
      winds.push(wind)
    }

    if percent(sketch, winds) > percent(sketch, kept[from].best) { kept[from].best = winds }
    for _ in 0..rng.below(3) {
      tabs[from].click("Take back")
      _ = winds.pop()
    }

    kept[from].winds = winds
    tabs[to].visit(link_from(tabs[from]))
    expect logged(tabs[to]) == logged(tabs[from])
    for part in ["#score", ".verdict li", "#status"] {
      expect text_of(tabs[to], part) == text_of(tabs[from], part)
    }

    is_offered = not kept[to].winds.is_empty() and kept[to].winds != winds
    expect tabs[to].is_visible("Undo") == is_offered
    (sent, own) = (percent(sketch, kept[from].best), percent(sketch, kept[to].best))
    is_undone = is_offered and rng.chance(0.5)
    if is_undone { tabs[to].click("Undo") } else { kept[to].winds = winds }
    if sent > own or (sent == own and not is_undone) { kept[to].best = kept[from].best }

    game = wind_code.encode(kept[to].winds)
    best = wind_code.encode(kept[to].best else [])
    expect saved_for(tabs[to], 1)
      == json.fill(`{"visit":{"winds":?,"best":?,"best_winds":?}}`, game, max(sent, own), best)
  }
}

fn percent(sketch: Puzzle, winds: List<Wind>?) -> Int { sketch.score(winds else []) else -1 }

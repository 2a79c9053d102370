import random
import test_tabs { BrowserTab, wait }
import ./pages {
  answer_to, back_to_best, best_in_ponds, go_to, logged, open_game, play, saved_for, text_of,
  winds_of,
}
import ./rules/wind { Wind }

with test_tabs

test "a game carries on after a reload, even one in the middle of a morning" {
  tab = open_game()
  play(tab, answer_to(1)[..3])
  tab.click("Take back")
  tab.click("Let it blow")
  tab.reload()
  expect tab.is_visible("Night 4 of 5") and logged(tab) == "W 5 | NNW 3 | WSW 3"
  tab.click("Take back")
  tab.reload()
  expect logged(tab) == "W 5 | NNW 3"
}

test "each pond keeps its own game, though two tabs play at once" {
  set_time_limit(120s)
  first = open_game()
  second = open_game(address: "/?pond=2")
  play(first, answer_to(1)[..1])
  play(second, answer_to(2)[..2])
  go_to(first, 2)
  expect logged(first) == "E 4 | NNW 5"
  first.back()
  expect logged(first) == "W 5"
}

test "the best match outlasts a worse one, and the next visit begins at the next pond" {
  set_time_limit(120s)
  tab = open_game()
  play(tab, answer_to(1))
  tab.click("Take back")
  play(tab, [Wind { heading: :nnw, force: 6 }])
  tab.click("Start over")
  tab.visit("/")
  expect tab.address() == "/?pond=2"
  expect best_in_ponds(tab) == "100%"
  go_to(tab, 1)
  expect tab.is_visible("Night 1 of 5")
}

test "the game can be played when what's saved is damaged, or nothing can be saved" {
  tab = open_game()
  tab.store(:local, "sailing-stones", each("[", `{"ponds":{"1":{"winds":"zz"}}}`))
  tab.reload()
  tab.set_storage_full(true)
  play(tab, answer_to(1)[..1])
  expect tab.is_visible("Night 2 of 5")
}

// rules/pins.tests pins the trails. This pins how a game is stored, and runs the rules as
// JavaScript.
test "a game that the first version saved still opens, with the same winds and marks" {
  tab = open_game()
  tab.store(:local, "sailing-stones", `{"ponds":{"5":{"winds":"1h1m130z2g","best":99}}}`)
  tab.visit("/?pond=5")
  expect logged(tab) == "ESE 4 | SW 4 | SSE 3 | ENE 3 | S 6"
  expect text_of(tab, ".verdict li")
    == "Agnes 66% | Bea 72% | Cora 84% | Diane 57% | Edith 88% | Ida 86% | June 84% | Karen 100%"
  tab.click("Take back")
  expect saved_for(tab, 5) == `{"visit":{"winds":"1h1m130z","best":99},"replaces":"1h1m130z2g"}`
}

test "a worse match in one tab doesn't lose the other's best" {
  set_time_limit(120s)
  first = open_game()
  second = open_game(address: "/?pond=1")
  play(second, answer_to(1)[..4])
  first.reload()
  play(second, answer_to(1)[4..])
  expect text_of(second, "#score") == "100% match"
  first.click("Take back")
  play(first, [Wind { heading: :nnw, force: 6 }])
  expect text_of(first, "#score") == "85% match" and text_of(second, "#score") == "85% match"
  second.reload()
  expect text_of(second, "#score") == "85% match"
  expect best_in_ponds(second) == "100%"
}

test "taking back a night in an old tab doesn't erase the nights that another has played" {
  set_time_limit(120s)
  old_tab = open_game()
  play(old_tab, answer_to(1)[..1])
  old_tab.hide()
  new_tab = open_game(address: "/?pond=1")
  play(new_tab, answer_to(1)[1..4])
  new_tab.close()
  old_tab.show()
  old_tab.click("Take back")
  old_tab.reload()
  expect logged(old_tab) == "W 5 | NNW 3 | WSW 3"
}

test "a morning plays on while another tab saves a different pond, but not once it's taken back" {
  tab = open_game()
  tab.click("Let it blow")
  tab.store(:local, "sailing-stones/2", `{"visit":{"winds":"24"}}`)
  expect tab.is_visible("Morning 1 of 5")
  tab.store(:local, "sailing-stones/1", `{"visit":{"winds":""}}`)
  expect tab.is_visible("Night 1 of 5")
}

test "an open game outlasts a save that's been cleared or damaged" {
  tab = open_game()
  play(tab, answer_to(1)[..1])
  (key, text) = each(
    ("sailing-stones", "\{}"),
    ("sailing-stones", "["),
    ("sailing-stones", `{"ponds":{"1":{"winds":"zz"}}}`),
    ("sailing-stones/1", "\{}"),
    ("sailing-stones/1", "["),
    ("sailing-stones/1", `{"visit":{"winds":"zz"}}`),
  )
  tab.store(:local, key, text)
  expect logged(tab) == "W 5"
}

test "a night that couldn't be saved outlasts another tab's save" {
  tab = open_game()
  play(tab, answer_to(1)[..1])
  tab.set_storage_full(true)
  play(tab, answer_to(1)[1..2])
  tab.set_storage_full(false)
  tab.store(:local, "sailing-stones/2", `{"visit":{"winds":"24"}}`)
  expect logged(tab) == "W 5 | NNW 3"
}

type Move = blow | take_back | start_over | reload | visit_another_pond

// Opening a tab is slow, so this takes a few long runs of moves and not many short ones.
test "two tabs on one pond play one game, whichever of them makes each move" {
  set_time_limit(120s)
  var rng = random.new(each(0..3))
  var moves = Move.all.list() + Move.all.list() + List.filled(6, Move.blow)
  rng.shuffle(edit moves)

  first = open_game()
  first.store(:local, "sailing-stones", `{"ponds":{"1":{"winds":"241b171b"}}}`)
  first.reload()
  second = open_game()
  var nights: List<Text> = ["W 5", "NNW 3", "WSW 3", "NNW 3"]
  for move in moves {
    is_first = rng.chance(0.5)
    tab = if is_first { first } else { second }
    match move {
      :blow => if nights.size < 5 {
        wind = Wind { heading: if is_first { :n } else { :s }, force: 1 + nights.size }
        play(tab, [wind])
        nights.push("{wind.heading.label} {wind.force}")
      }
      :take_back => if nights.pop() is not none { tab.click("Take back") }
      :start_over => if nights.size == 5 {
        tab.click("Start over")
        nights.clear()
      }
      :reload => tab.reload()
      :visit_another_pond => {
        go_to(tab, 2)
        tab.press("b")
        tab.back()
      }
    }

    for either in [first, second] { expect logged(either) == nights.join(" | ") }
  }
}

test "a challenge keeps a game of its own, apart from its pond's" {
  set_time_limit(120s)
  tab = open_game()
  play(tab, answer_to(1)[..1])
  tab.visit("/?pond=1.1g272c0h11")
  expect tab.is_visible("Night 1 of 5")
  play(tab, answer_to(2)[..2])
  tab.visit("/?pond=1")
  expect logged(tab) == "W 5"
  tab.visit("/?pond=1.1g272c0h11")
  expect logged(tab) == "E 4 | NNW 5"
}

fn change(tab: BrowserTab, night: Int, wind: Str) {
  tab.press("{night}")
  play(tab, winds_of(wind))
}

test "the best match comes back after a worse one and a reload, and that can be undone" {
  set_time_limit(120s)
  tab = open_game(address: "/?pond=5")
  play(tab, winds_of("ESE 4 | SW 4 | SSE 3 | W 3 | S 6"))
  expect text_of(tab, "#score") == "86% match" and not tab.is_visible(back_to_best)
  change(tab, 1, "E 4")
  expect text_of(tab, "#score") == "32% match"
  tab.reload()
  expect best_in_ponds(tab) == "86%"
  expect saved_for(tab, 5) == `{"visit":{"winds":"1g1m13182g","best":86,"best_winds":"1h1m13182g"}}`
  tab.click(back_to_best)
  expect logged(tab) == "ESE 4 | SW 4 | SSE 3 | W 3 | S 6" and text_of(tab, "#score") == "86% match"
  expect not tab.is_visible(back_to_best)
  tab.click("Undo")
  expect logged(tab) == "E 4 | SW 4 | SSE 3 | W 3 | S 6" and text_of(tab, "#score") == "32% match"
  change(tab, 4, "WSW 3")
  expect text_of(tab, "#score") == "38% match"
  tab.click("Start over")
  expect tab.is_visible(back_to_best)
}

test "a tie keeps the earlier winds, and a better match takes their place" {
  set_time_limit(120s)
  tab = open_game()
  play(tab, winds_of("W 5 | NNW 3 | WSW 3 | NNW 3 | NW 5"))
  expect text_of(tab, "#score") == "85% match"
  change(tab, 5, "NNW 6")
  expect text_of(tab, "#score") == "85% match"
  tab.click(back_to_best)
  expect logged(tab) == "W 5 | NNW 3 | WSW 3 | NNW 3 | NW 5"
  change(tab, 5, "W 5")
  expect text_of(tab, "#score") == "99% match" and not tab.is_visible(back_to_best)
}

test "an old best takes the winds of the game that was saved with it, if they make it" {
  set_time_limit(120s)
  tab = open_game()
  best = each(86, 99)
  tab.store(:local, "sailing-stones", `{"ponds":{"5":{"winds":"1h1m13182g","best":` + "{best}}}}")
  tab.visit("/?pond=5")
  expect text_of(tab, "#score") == "86% match" and not tab.is_visible(back_to_best)
  tab.click("Take back")
  expect tab.is_visible(back_to_best) == (best == 86) and best_in_ponds(tab) == "{best}%"
  if best == 86 {
    tab.click(back_to_best)
    expect logged(tab).ends_with("S 6") and text_of(tab, "#score") == "86% match"
  }
}

test "an old best goes to the game that was saved with it, and not to a later tie" {
  tab = open_game()
  tab.store(:local, "sailing-stones", `{"ponds":{"1":{"winds":"241b171b26","best":85}}}`)
  change(tab, 5, "NNW 6")
  tab.click(back_to_best)
  expect logged(tab).ends_with("| NW 5")
}

test "winds that don't make the best score aren't offered, and the next game that does is" {
  set_time_limit(120s)
  tab = open_game()
  damaged = each("zz", "241b", "241b171b00")
  tab.store(
    :local,
    "sailing-stones",
    `{"ponds":{"1":{"winds":"241b171b","best":85,"best_winds":"` + damaged + `"}}}`,
  )
  expect tab.is_visible("Night 5 of 5") and not tab.is_visible(back_to_best)
  play(tab, winds_of("NNW 6"))
  tab.click("Take back")
  tab.click(back_to_best)
  expect text_of(tab, "#score") == "85% match"
}

const below_its_best = `{"ponds":{"1":{"winds":"241b171b2n","best":99,"best_winds":"241b171b24"}}}`

test "the best isn't offered during a playback or on an open night, and neither ends an Undo" {
  set_time_limit(120s)
  tab = open_game()
  tab.store(:local, "sailing-stones", below_its_best)
  look = each("Watch again", "Night 2 NNW 3")
  tab.click(look)
  expect not tab.is_visible(back_to_best)
  tab.click(if tab.is_visible("Skip") { "Skip" } else { "Leave it" })
  tab.click(back_to_best)
  tab.click(look)
  tab.click("Undo")
  expect text_of(tab, "#score") == "85% match"
}

test "Undo is for the latest of starting over and going back to the best" {
  set_time_limit(120s)
  tab = open_game()
  tab.store(:local, "sailing-stones", below_its_best)
  tab.click("Start over")
  wait(each(1s, 12s))
  tab.click(back_to_best)
  wait(9s)
  expect tab.is_visible("You're back at your best.") and not tab.is_visible("You've started over.")
  tab.click("Undo")
  expect tab.is_visible("Night 1 of 5") and logged(tab) == ""
}

test "a double click on the way back to the best does nothing more" {
  tab = open_game()
  tab.store(:local, "sailing-stones", below_its_best)
  tab.double_click(back_to_best)
  expect text_of(tab, "#score") == "99% match" and tab.is_visible("Undo")
}

test "a challenge has a best of its own, scored against its own sketch" {
  set_time_limit(120s)
  tab = open_game(address: "/?pond=1.241b171b2n")
  play(tab, winds_of("W 5 | NNW 3 | WSW 3 | NNW 3 | NNW 6"))
  change(tab, 5, "W 5")
  tab.visit("/?pond=1")
  expect not tab.is_visible(back_to_best)
  tab.back()
  tab.click(back_to_best)
  expect text_of(tab, "#score") == "100% match" and logged(tab).ends_with("NNW 6")
}

test "a best that couldn't be saved still doesn't fall" {
  set_time_limit(120s)
  tab = open_game()
  tab.store(:local, "sailing-stones", `{"ponds":{"1":{"winds":"241b171b"}}}`)
  tab.set_storage_full(true)
  play(tab, winds_of("W 5"))
  change(tab, 5, "NNW 6")
  expect best_in_ponds(tab) == "99%"
  tab.set_storage_full(false)
  tab.click(back_to_best)
  tab.reload()
  expect text_of(tab, "#score") == "99% match"
}

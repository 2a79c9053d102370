// Several tabs that play in one browser.
import random
import test_tabs { BrowserTab, wait }
import ./game_model { Game, bests_of }
import ./pages {
  Stored, answer_to, best_in_ponds, drawn_wind, go_to, logged, open_game, play, save_of, saved_for,
  saved_game, store_game, stored_in, text_of, winds_of, written,
}
import ./rules/wind { Wind }
import ./rules/wind_code

with test_tabs

test "each pond keeps its own game, though two tabs play at once" {
  set_time_limit(120s)
  first = open_game()
  second = open_game(address: "/?pond=2")
  play(first, answer_to(1)[..1])
  play(second, answer_to(2)[..2])
  go_to(first, 2)
  expect logged(first) == "E 4 | NNW 5"
  first.back()
  expect logged(first) == "W 5"
}

test "a worse match in one tab doesn't lose the other's best" {
  set_time_limit(120s)
  first = open_game()
  second = open_game(address: "/?pond=1")
  play(second, answer_to(1)[..4])
  first.reload()
  play(second, answer_to(1)[4..])
  expect text_of(second, "#score") == "100% match"
  first.click("Take back")
  play(first, [Wind { heading: :nnw, force: 6 }])
  expect text_of(first, "#score") == "85% match" and text_of(second, "#score") == "85% match"
  second.reload()
  expect text_of(second, "#score") == "85% match"
  expect best_in_ponds(second) == "100%"
}

test "taking back a night in an old tab doesn't erase the nights that another has played" {
  set_time_limit(120s)
  old_tab = open_game()
  play(old_tab, answer_to(1)[..1])
  old_tab.hide()
  new_tab = open_game(address: "/?pond=1")
  play(new_tab, answer_to(1)[1..4])
  new_tab.close()
  old_tab.show()
  old_tab.click("Take back")
  old_tab.reload()
  expect logged(old_tab) == "W 5 | NNW 3 | WSW 3"
}

test "a morning plays on while another tab saves a different pond, but not once it's taken back" {
  tab = open_game()
  tab.click("Let it blow")
  store_game(tab, 2, "W 5")
  expect tab.is_visible("Morning 1 of 5")
  store_game(tab, 1, "")
  expect tab.is_visible("Night 1 of 5")
}

test "a move keeps what another tab has saved, though it hasn't heard of that yet" {
  tab = open_game(address: "/?pond=1")
  store_game(tab, 1, "", best: "W 5 | NNW 3 | WSW 3 | NNW 3 | W 5", is_heard: false)
  play(tab, winds_of("W 5"))
  expect saved_for(tab, 1) == `{"visit":{"winds":"24","best":99,"best_winds":"241b171b24"}}`
}

type Move = blow | take_back | start_over | reload | visit_another_pond

// `first` has the ranger's first four winds on pond 1. This opens a second tab, and makes drawn
// moves in both.
pub fn play_one_game_in_two_tabs(first: BrowserTab, seed: Int) {
  var rng = random.new(seed)
  var moves = Move.all.list() + Move.all.list() + List.filled(6, Move.blow)
  rng.shuffle(edit moves)

  second = open_game()
  var nights: List<Text> = ["W 5", "NNW 3", "WSW 3", "NNW 3"]
  for move in moves {
    is_first = rng.chance(0.5)
    tab = if is_first { first } else { second }
    match move {
      :blow => if nights.size < 5 {
        wind = Wind { heading: if is_first { :n } else { :s }, force: 1 + nights.size }
        play(tab, [wind])
        nights.push("{wind.heading.label} {wind.force}")
      }
      :take_back => if nights.pop() is not none { tab.click("Take back") }
      :start_over => if nights.size == 5 {
        tab.click("Start over")
        nights.clear()
      }
      :reload => tab.reload()
      :visit_another_pond => {
        go_to(tab, 2)
        tab.press("b")
        tab.back()
      }
    }

    for either in [first, second] { expect logged(either) == nights.join(" | ") }
  }
}

// Opening a tab is slow, so this takes a few long runs of moves and not many short ones.
test "two tabs on one pond play one game, whichever of them makes each move" {
  set_time_limit(120s)
  play_one_game_in_two_tabs(saved_game(1, "W 5 | NNW 3 | WSW 3 | NNW 3"), each(0..3))
}

// A real tab works on its own copy of the storage, and hears of others' writes a moment later. So
// each of the tabs that act at once has a browser to itself, until they meet here. This lands what
// each has written since `before`, in turn, tells them all, and gives the result.
fn meet(tabs: [BrowserTab], before: Stored) -> Stored {
  var after = copy before
  for tab in tabs {
    for key, text in stored_in(tab) {
      if before.get(key) != text { after[key] = text }
    }
  }

  for tab in tabs {
    for key, text in after { tab.store(:local, key, text) }
  }

  after
}

test "links for three ponds that open at once, unseen, are all kept" {
  set_time_limit(120s)
  tabs = [3, 4, 5].map(pond => {
    open_game(address: "/?pond={pond}&game=1h1613", browser: "copy {pond}", is_hidden: true)
  })

  stored = meet(tabs, Stored())
  wait(5s)
  for tab in tabs { tab.close() }
  later = open_game(stored: stored)
  for pond in [3, 4, 5] {
    later.visit("/?pond={pond}")
    expect logged(later) == "ESE 4 | SW 3 | SSE 3" and later.is_visible("Night 4 of 5")
  }
}

test "links that replace two ponds' games at once both keep their nights and their bests" {
  set_time_limit(120s)
  var before = Stored()
  before["sailing-stones/5"] = save_of(5, "ESE 4")
  before["sailing-stones/1"] = save_of(1, "W 5")
  fifth = open_game(
    address: "/?pond=5&game=1h1m13172g&best=1h1m13172g",
    browser: "copy 5",
    stored: before,
  )
  first = open_game(
    address: "/?pond=1&game=241b171b26&best=241b171b26",
    browser: "copy 1",
    stored: before,
  )
  _ = meet([fifth, first], before)
  for tab in [fifth, first] { tab.reload() }
  expect logged(fifth) == "ESE 4 | SW 4 | SSE 3 | WSW 3 | S 6"
  expect logged(first) == "W 5 | NNW 3 | WSW 3 | NNW 3 | NW 5"
  expect text_of(fifth, "#score") == "100% match" and text_of(first, "#score") == "85% match"
  expect best_in_ponds(first) == "85% | 100%"
}

// Opening a tab is slow, so this takes a few long runs of moves.
test "whatever tabs do to different ponds at the same moment, it's all kept" {
  set_time_limit(120s)
  var rng = random.new(each(0..2))
  var games = [1, 2, 3].map(pond => Game { pond })
  var stored = Stored()
  tabs = games.map(game => open_game(address: "/?pond={game.pond}", browser: "copy {game.pond}"))
  for _ in 0..6 {
    for i, tab in tabs {
      if rng.chance(0.3) {
        games[i].set_winds(List.filled_by(rng.between(4, 5), _ => drawn_wind(edit rng)))
        tab.visit("/?pond={games[i].pond}&game={wind_code.encode(games[i].winds)}")
      } else {
        games[i].move(tab, edit rng)
      }
    }

    var order = tabs.list()
    rng.shuffle(edit order)
    stored = meet(order, stored)
    for i, tab in tabs { expect logged(tab) == written(games[i].winds) }
  }

  later = open_game(stored: stored)
  for game in games {
    later.visit("/?pond={game.pond}")
    expect logged(later) == written(game.winds)
  }

  for tab in [later, tabs[0]] { expect best_in_ponds(tab) == bests_of(games) }
}

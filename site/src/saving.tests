// Several tabs that save to one browser.
import random
import test_tabs { BrowserTab, wait }
import ./pages {
  Stored, back_to_best, best_in_ponds, drawn_wind, go_to, logged, open_game, play, saved_for,
  saved_game, stored_in, text_of, winds_of, written,
}
import ./rules/levels { numbered }
import ./rules/puzzle { Puzzle }
import ./rules/wind { Wind }
import ./rules/wind_code

with test_tabs

// A real tab works on its own copy of the storage, and hears of others' writes a moment later. So
// each of the tabs that act at once has a browser to itself, until they meet here. This lands what
// each has written since `before`, in turn, tells them all, and gives the result.
fn meet(tabs: [BrowserTab], before: Stored) -> Stored {
  var after = copy before
  for tab in tabs {
    for key, text in stored_in(tab) {
      if before.get(key) != text { after[key] = text }
    }
  }

  for tab in tabs {
    for key, text in after { tab.store(:local, key, text) }
  }

  after
}

test "links for three ponds that open at once, unseen, are all kept" {
  set_time_limit(120s)
  tabs = [3, 4, 5].map(pond => {
    open_game(address: "/?pond={pond}&game=1h1613", browser: "copy {pond}", is_hidden: true)
  })

  stored = meet(tabs, Stored())
  wait(5s)
  for tab in tabs { tab.close() }
  later = open_game(stored: stored)
  for pond in [3, 4, 5] {
    later.visit("/?pond={pond}")
    expect logged(later) == "ESE 4 | SW 3 | SSE 3" and later.is_visible("Night 4 of 5")
  }
}

test "links that replace two ponds' games at once both keep their nights and their bests" {
  set_time_limit(120s)
  var before = Stored()
  before["sailing-stones"] = `{"ponds":{"5":{"winds":"1h"},"1":{"winds":"24"}}}`
  fifth = open_game(
    address: "/?pond=5&game=1h1m13172g&best=1h1m13172g",
    browser: "copy 5",
    stored: before,
  )
  first = open_game(
    address: "/?pond=1&game=241b171b26&best=241b171b26",
    browser: "copy 1",
    stored: before,
  )
  _ = meet([fifth, first], before)
  for tab in [fifth, first] { tab.reload() }
  expect logged(fifth) == "ESE 4 | SW 4 | SSE 3 | WSW 3 | S 6"
  expect logged(first) == "W 5 | NNW 3 | WSW 3 | NNW 3 | NW 5"
  expect text_of(fifth, "#score") == "100% match" and text_of(first, "#score") == "85% match"
  expect best_in_ponds(first) == "85% | 100%"
}

// The model of a pond's game.
data Game { pond: Int, winds: List<Wind> = [], best: Int? = none }

fn Game.set_winds(edit self, take winds: List<Wind>) {
  if winds.size == 5 and Puzzle(numbered[@pond - 1].recipe).score(winds) is some(score) {
    @best = max(score, @best else 0)
  }

  @winds = winds
}

// Plays a night, takes one back or starts over.
fn Game.move(edit self, tab: BrowserTab, edit rng: random.Rng) {
  if @winds.is_empty() or (@winds.size < 5 and rng.chance(0.7)) {
    wind = drawn_wind(edit rng)
    play(tab, [wind])
    @set_winds(@winds + [wind])
  } else if @winds.size == 5 and rng.chance(0.5) {
    tab.click("Start over")
    @set_winds([])
  } else {
    tab.click("Take back")
    @set_winds(@winds[..@winds.size - 1].list())
  }
}

fn bests_of(games: [Game]) -> Text {
  games.filter_map(game => game.best.map(best => "{best}%")).join(" | ")
}

// Opening a tab is slow, so this takes a few long runs of moves.
test "whatever tabs do to different ponds at the same moment, it's all kept" {
  set_time_limit(120s)
  var rng = random.new(each(0..2))
  var games = [1, 2, 3].map(pond => Game { pond })
  var stored = Stored()
  tabs = games.map(game => open_game(address: "/?pond={game.pond}", browser: "copy {game.pond}"))
  for _ in 0..6 {
    for i, tab in tabs {
      if rng.chance(0.3) {
        games[i].set_winds(List.filled_by(rng.between(4, 5), _ => drawn_wind(edit rng)))
        tab.visit("/?pond={games[i].pond}&game={wind_code.encode(games[i].winds)}")
      } else {
        games[i].move(tab, edit rng)
      }
    }

    var order = tabs.list()
    rng.shuffle(edit order)
    stored = meet(order, stored)
    for i, tab in tabs { expect logged(tab) == written(games[i].winds) }
  }

  later = open_game(stored: stored)
  for game in games {
    later.visit("/?pond={game.pond}")
    expect logged(later) == written(game.winds)
  }

  for tab in [later, tabs[0]] { expect best_in_ponds(tab) == bests_of(games) }
}

const not_saved = "Your changes couldn't be saved on this device."

test "a tab whose save failed saves again once there's room, and keeps another tab's pond" {
  set_time_limit(120s)
  first = open_game(address: "/?pond=5")
  play(first, winds_of("ESE 4"))
  first.set_storage_full(true)
  play(first, winds_of("SW 4"))
  expect first.is_visible(not_saved)
  first.click("Dismiss")
  first.set_storage_full(false)
  play(open_game(address: "/?pond=2"), winds_of("E 2"))
  play(first, winds_of("SSE 3 | WSW 3 | S 6"))
  first.reload()
  expect logged(first) == "ESE 4 | SW 4 | SSE 3 | WSW 3 | S 6"
  expect text_of(first, "#score") == "100% match" and best_in_ponds(first) == "100%"
  first.visit("/?pond=2")
  expect logged(first) == "E 2"
}

type Step = move(pond: Int) | fill | free

// One tab plays ponds 1 and 2, and another plays pond 3. A tab that only looks on shows what's
// saved.
test "whenever storage fills, a move that has room saves all that its tab has played" {
  set_time_limit(120s)
  var rng = random.new(each(0..3))
  var games = [1, 2, 3].map(pond => Game { pond })
  players = [open_game(address: "/?pond=1"), open_game(address: "/?pond=3")]
  onlookers = games.map(game => open_game(address: "/?pond={game.pond}", is_hidden: true))
  for i, edit game in games {
    game.set_winds(List.filled_by(4, _ => drawn_wind(edit rng)))
    onlookers[i].visit("/?pond={game.pond}&game={wind_code.encode(game.winds)}")
  }

  var saved = copy games
  var steps = List<Step>()
  for _ in 0..2 {
    for change in [Step.fill, :free] {
      var moves = [1, 2, 3].map(pond => Step.move(pond))
      rng.shuffle(edit moves)
      steps += [change] + moves[..rng.between(2, 3)].list()
    }
  }

  var is_full = false
  for step in steps {
    :move(pond) = step else {
      is_full = step == :fill
      for tab in players { tab.set_storage_full(is_full) }
      continue
    }

    tab = players[pond / 3]
    if tab.address() != "/?pond={pond}" { go_to(tab, pond) }
    expect logged(tab) == written(games[pond - 1].winds)
    games[pond - 1].move(tab, edit rng)
    expect tab.is_visible(not_saved) == is_full
    for i, game in games {
      if not is_full and game.pond / 3 == pond / 3 { saved[i] = game }
    }

    for i, onlooker in onlookers { expect logged(onlooker) == written(saved[i].winds) }
  }

  expect best_in_ponds(open_game()) == bests_of(saved)
}

test "a change that had to wait leaves another tab's later game alone, and still saves its best" {
  set_time_limit(120s)
  first = open_game(address: "/?pond=1&game=241b171b")
  first.set_storage_full(true)
  play(first, winds_of("W 5"))
  go_to(first, 2)
  first.set_storage_full(false)
  second = open_game(address: "/?pond=1")
  second.click("Take back")
  play(first, winds_of("E 2"))
  second.reload()
  expect logged(second) == "W 5 | NNW 3 | WSW 3" and best_in_ponds(second) == "99%"
}

test "a move keeps what another tab has saved, though it hasn't heard of that yet" {
  tab = open_game(address: "/?pond=1")
  best = `"best":99,"best_winds":"241b171b24"`
  tab.store(:local, "sailing-stones/1", `{"visit":{"winds":"",` + best + "}}", is_heard: false)
  play(tab, winds_of("W 5"))
  expect saved_for(tab, 1) == `{"visit":{"winds":"24",` + best + "}}"
}

test "a tab that still runs an older version changes just the games that it plays" {
  set_time_limit(120s)
  tab = saved_game(1, "W 5 | NNW 3 | WSW 3 | NNW 3")
  play(tab, winds_of("W 5"))
  tab.store(:local, "sailing-stones", `{"ponds":{"1":{"winds":"241b171b"},"2":{"winds":"24"}}}`)
  tab.reload()
  expect text_of(tab, "#score") == "99% match"

  // It finishes this pond too, and less well.
  finished = `{"winds":"241b171b26","best":85,"best_winds":"241b171b26"}`
  tab.store(:local, "sailing-stones", `{"ponds":{"1":` + finished + `,"2":{"winds":"24"}}}`)
  expect text_of(tab, "#score") == "85% match" and best_in_ponds(tab) == "99%"
  tab.click(back_to_best)
  tab.reload()
  expect text_of(tab, "#score") == "99% match"
  go_to(tab, 2)
  expect logged(tab) == "W 5"
}

test "a pond whose save can't be read hides no other" {
  tab = open_game(address: "/?pond=1&game=24")
  tab.store(:local, "sailing-stones/2", `{"visit":{"winds":"24","best":101}}`)
  tab.reload()
  expect logged(tab) == "W 5"
  go_to(tab, 2)
  expect tab.is_visible("Night 1 of 5")
}

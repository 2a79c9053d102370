// What happens while the browser's storage is full.
import random
import test_tabs { wait }
import ./game_model { Game, bests_of }
import ./pages {
  answer_to, back_to_best, best_in_ponds, change_night, drawn_wind, go_to, logged, open_game, play,
  saved_game, store_game, text_of, winds_of, written,
}
import ./rules/wind_code

with test_tabs

const not_saved = "Your changes couldn't be saved on this device."

test "the warning stays until it's answered, and comes back when a later save fails" {
  set_time_limit(120s)
  tab = open_game(address: "/?pond=5")
  tab.set_storage_full(true)
  play(tab, winds_of("ESE 4"))
  wait(1m)
  expect tab.is_visible(not_saved)
  tab.click("OK")
  expect not tab.is_visible(not_saved)
  tab.set_storage_full(false)
  play(tab, winds_of("SW 4"))
  tab.set_storage_full(true)
  play(tab, winds_of("SSE 3"))
  expect tab.is_visible(not_saved)
  tab.reload()
  expect logged(tab) == "ESE 4 | SW 4"
}

test "a night that couldn't be saved outlasts another tab's save" {
  tab = open_game()
  play(tab, answer_to(1)[..1])
  tab.set_storage_full(true)
  play(tab, answer_to(1)[1..2])
  tab.set_storage_full(false)
  store_game(tab, 2, "W 5")
  expect logged(tab) == "W 5 | NNW 3"
}

test "a best that couldn't be saved still doesn't fall" {
  set_time_limit(120s)
  tab = saved_game(1, "W 5 | NNW 3 | WSW 3 | NNW 3")
  tab.set_storage_full(true)
  play(tab, winds_of("W 5"))
  change_night(tab, 5, "NNW 6")
  expect best_in_ponds(tab) == "99%"
  tab.set_storage_full(false)
  tab.click(back_to_best)
  tab.reload()
  expect text_of(tab, "#score") == "99% match"
}

test "a link opens though nothing can be saved" {
  tab = saved_game(4, "S 2")
  tab.set_storage_full(true)
  tab.visit("/?pond=4&game=1k1618")
  wait(1s)
  expect logged(tab) == "S 4 | SW 3 | W 3" and tab.address() == "/?pond=4"
}

test "a tab whose save failed saves again once there's room, and keeps another tab's pond" {
  set_time_limit(120s)
  first = open_game(address: "/?pond=5")
  play(first, winds_of("ESE 4"))
  first.set_storage_full(true)
  play(first, winds_of("SW 4"))
  expect first.is_visible(not_saved)
  first.click("Dismiss")
  first.set_storage_full(false)
  play(open_game(address: "/?pond=2"), winds_of("E 2"))
  play(first, winds_of("SSE 3 | WSW 3 | S 6"))
  first.reload()
  expect logged(first) == "ESE 4 | SW 4 | SSE 3 | WSW 3 | S 6"
  expect text_of(first, "#score") == "100% match" and best_in_ponds(first) == "100%"
  first.visit("/?pond=2")
  expect logged(first) == "E 2"
}

test "a change that had to wait leaves another tab's later game alone, and still saves its best" {
  set_time_limit(120s)
  first = open_game(address: "/?pond=1&game=241b171b")
  first.set_storage_full(true)
  play(first, winds_of("W 5"))
  go_to(first, 2)
  first.set_storage_full(false)
  second = open_game(address: "/?pond=1")
  second.click("Take back")
  play(first, winds_of("E 2"))
  second.reload()
  expect logged(second) == "W 5 | NNW 3 | WSW 3" and best_in_ponds(second) == "99%"
}

type Step = move(pond: Int) | fill | free

// One tab plays ponds 1 and 2, and another plays pond 3. A tab that only looks on shows what's
// saved.
test "whenever storage fills, a move that has room saves all that its tab has played" {
  set_time_limit(120s)
  var rng = random.new(each(0..3))
  var games = [1, 2, 3].map(pond => Game { pond })
  players = [open_game(address: "/?pond=1"), open_game(address: "/?pond=3")]
  onlookers = games.map(game => open_game(address: "/?pond={game.pond}", is_hidden: true))
  for i, edit game in games {
    game.set_winds(List.filled_by(4, _ => drawn_wind(edit rng)))
    onlookers[i].visit("/?pond={game.pond}&game={wind_code.encode(game.winds)}")
  }

  var saved = copy games
  var steps = List<Step>()
  for _ in 0..2 {
    for change in [Step.fill, :free] {
      var moves = [1, 2, 3].map(pond => Step.move(pond))
      rng.shuffle(edit moves)
      steps += [change] + moves[..rng.between(2, 3)].list()
    }
  }

  var is_full = false
  for step in steps {
    :move(pond) = step else {
      is_full = step == :fill
      for tab in players { tab.set_storage_full(is_full) }
      continue
    }

    tab = players[pond / 3]
    if tab.address() != "/?pond={pond}" { go_to(tab, pond) }
    expect logged(tab) == written(games[pond - 1].winds)
    games[pond - 1].move(tab, edit rng)
    expect tab.is_visible(not_saved) == is_full
    for i, game in games {
      if not is_full and game.pond / 3 == pond / 3 { saved[i] = game }
    }

    for i, onlooker in onlookers { expect logged(onlooker) == written(saved[i].winds) }
  }

  expect best_in_ponds(open_game()) == bests_of(saved)
}

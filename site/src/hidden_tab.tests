// Links and offers to undo, in a tab that nobody is looking at.
import random
import test_tabs { wait }
import ./pages {
  back_to_best, below_its_best, carried_over, drawn_wind, logged, open_game, play, saved_game,
  store_game, written,
}
import ./rules/wind { Wind }
import ./rules/wind_code

with test_tabs

const four_nights = "ESE 4 | SW 4 | SSE 3 | WSW 3"

test "a link that would replace a game waits until its tab is shown, and can then be undone" {
  set_time_limit(120s)
  first = saved_game(5, four_nights)
  second = open_game(address: "/?pond=5&game=1g", is_hidden: true)
  wait(30s)
  expect logged(first) == four_nights
  first.reload()
  expect logged(first) == four_nights
  second.show()
  expect logged(second) == "E 4" and logged(first) == "E 4"
  expect second.address() == "/?pond=5" and second.is_visible(carried_over)
  wait(5s)
  second.click("Undo")
  expect logged(first) == four_nights and logged(second) == four_nights
}

test "a link whose tab is closed unseen leaves the game alone" {
  first = saved_game(5, four_nights)
  open_game(address: "/?pond=5&game=1g", is_hidden: true).close()
  first.reload()
  expect logged(first) == four_nights
}

test "the offer to undo waits while its tab is hidden, and runs out once it's showing" {
  set_time_limit(120s)
  tab = saved_game(5, "ESE 4 | SW 4 | SSE 3 | WSW 3 | S 6")
  tab.click("Start over")
  wait(3s)
  tab.hide()
  wait(1m)
  tab.show()
  expect tab.is_visible("Undo")
  if each(true, false) {
    tab.click("Undo")
    expect logged(tab) == "ESE 4 | SW 4 | SSE 3 | WSW 3 | S 6"
  } else {
    wait(11s)
    expect not tab.is_visible("Undo")
  }
}

test "a tab that was frozen meets the game as it stands, with its link or its offer" {
  set_time_limit(120s)
  tab = saved_game(5, four_nights)
  is_link_in = each(false, true)
  if not is_link_in { tab.hide() }
  tab.visit("/?pond=5&game=1g")
  if is_link_in { tab.hide() }
  store_game(tab, 5, "W 5 | W 5", is_heard: false)
  tab.show()
  expect tab.is_visible("Undo") == not is_link_in
  if not is_link_in { tab.click("Undo") }
  expect logged(tab) == "W 5 | W 5"
}

test "a link that's waiting outlasts a reload of its hidden tab" {
  first = saved_game(5, four_nights)
  second = open_game(address: "/?pond=5&game=1g", is_hidden: true)
  second.reload()
  expect logged(first) == four_nights
  second.show()
  expect logged(first) == "E 4" and second.is_visible(carried_over)
}

// Opening a tab is slow, so this takes a few long runs of links.
test "a link replaces played nights only in sight of the player, who can have them back" {
  set_time_limit(120s)
  var rng = random.new(each(0..3))
  playing = open_game(address: "/?pond=1")
  var winds = List<Wind>()
  for _ in 0..5 {
    other = List.filled_by(rng.below(4), _ => drawn_wind(edit rng))
    link = if rng.chance(0.25) { copy winds } else { other }
    behind = open_game(address: "/?pond=1&game={wind_code.encode(link)}", is_hidden: true)
    is_waiting = not winds.is_empty() and winds != link
    if not is_waiting { winds = copy link }
    expect logged(playing) == written(winds)

    // The game goes on meanwhile.
    for _ in 0..rng.below(3) {
      if winds.size < 4 and rng.chance(0.5) {
        winds.push(drawn_wind(edit rng))
        play(playing, winds[winds.size - 1..])
      } else if winds.pop() is not none {
        playing.click("Take back")
      }
    }

    playing.hide()
    wait(12s)
    playing.show()
    expect logged(playing) == written(winds)

    behind.show()
    is_offered = is_waiting and not winds.is_empty() and winds != link
    expect behind.is_visible("Undo") == is_offered and behind.address() == "/?pond=1"
    if is_offered and rng.chance(0.5) {
      behind.click("Undo")
    } else if is_waiting {
      winds = copy link
    }

    for tab in [playing, behind] { expect logged(tab) == written(winds) }
    behind.close()
  }
}

type Offer = start_over | back_to_best | link

test "every offer to undo is in sight for ten seconds, and once it's gone it stays gone" {
  set_time_limit(120s)
  tab = below_its_best()
  match each(Offer.start_over, :back_to_best, :link) {
    :start_over => tab.click("Start over")
    :back_to_best => tab.click(back_to_best)
    :link => tab.visit("/?pond=1&game=24")
  }

  for shown in [0s, 3s, 6s] {
    wait(shown)
    tab.hide()
    wait(1h)
    tab.show()
    expect tab.is_visible("Undo")
  }

  match each("undone", "dismissed", "left") {
    "undone" => {
      tab.click("Undo")
      expect logged(tab) == "W 5 | NNW 3 | WSW 3 | NNW 3 | NNW 6"
    }
    "dismissed" => tab.click("Dismiss")
    else => wait(11s)
  }

  tab.hide()
  tab.show()
  expect not tab.is_visible("Undo")
}

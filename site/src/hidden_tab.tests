// Links and offers to undo, in a tab that nobody is looking at.
import test_tabs { wait }
import ./pages { logged, open_game, open_hidden, play, saved_game, winds_of }

with test_tabs

const carried = "Your game has been carried over."
const four_nights = "ESE 4 | SW 4 | SSE 3 | WSW 3"

test "a link that would replace a game waits until its tab is shown, and can then be undone" {
  set_time_limit(120s)
  first = saved_game(5, four_nights)
  second = open_hidden("/?pond=5&game=1g")
  wait(30s)
  expect logged(first) == four_nights
  first.reload()
  expect logged(first) == four_nights
  second.show()
  expect logged(second) == "E 4" and logged(first) == "E 4"
  expect second.address() == "/?pond=5" and second.is_visible(carried)
  wait(5s)
  second.click("Undo")
  expect logged(first) == four_nights and logged(second) == four_nights
}

test "a link whose tab is closed unseen leaves the game alone" {
  first = saved_game(5, four_nights)
  open_hidden("/?pond=5&game=1g").close()
  first.reload()
  expect logged(first) == four_nights
}

test "the offer to undo waits while its tab is hidden, and runs out once it's showing" {
  set_time_limit(120s)
  tab = saved_game(5, "ESE 4 | SW 4 | SSE 3 | WSW 3 | S 6")
  tab.click("Start over")
  wait(3s)
  tab.hide()
  wait(1m)
  tab.show()
  expect tab.is_visible("Undo")
  if each(true, false) {
    tab.click("Undo")
    expect logged(tab) == "ESE 4 | SW 4 | SSE 3 | WSW 3 | S 6"
  } else {
    wait(11s)
    expect not tab.is_visible("Undo")
  }
}

import test_tabs { css }
import ./pages {
  change_night, go_to, link_from, logged, open_game, play, saved_game, store_game, stored_in,
  text_of, winds_of,
}
import ./rules/wind { Wind }

with test_tabs

test "picking a pond opens it, even in the middle of a morning, and Back returns" {
  tab = open_game()
  tab.click("Let it blow")
  go_to(tab, 4)
  expect tab.address() == "/?pond=4" and tab.count(css("dialog")) == 0
  expect text_of(tab, ".notebook h2") == "Karen" and tab.is_visible("Night 1 of 5")
  tab.back()
  expect text_of(tab, ".notebook h2") == "First Frost"
}

test "picking the pond that's open leaves its game alone" {
  tab = open_game()
  play(tab, [Wind { heading: :e, force: 2 }])
  tab.click("Ponds")
  tab.click(css("a[aria-current]"))
  expect tab.is_visible("Night 2 of 5")
}

test "a wild pond and today's pond have addresses of their own" {
  tab = open_game()
  tab.click("Ponds")
  tab.click("A wild pond")
  number = tab.address().strip_prefix("/?pond=wild-") else "none"
  expect text_of(tab, ".notebook h2") == "Wild pond {number}"
  tab.click("Ponds")
  tab.click(css("a b", text: "Today's pond"))
  date = tab.address().strip_prefix("/?pond=") else "none"
  expect text_of(tab, ".notebook h2") == "The pond of {date}"
}

test "an address with no pond goes to the first that has no star" {
  set_time_limit(120s)
  tab = open_game(address: "/?pond=1&game=0k0k0k0k0k")
  expect text_of(tab, "#score") == "3% match"
  tab.visit("/")
  expect tab.address() == "/?pond=1" and text_of(tab, "#score") == "3% match"
  tab.visit("/?pond=1&game=241b000000")
  expect text_of(tab, "#score") == "69% match"
  tab.visit("/")
  expect tab.address() == "/?pond=2" and tab.title() == "Open Water · The Sailing Stones"
}

test "a broken address says so, and opens a pond that exists" {
  tab = open_game(address: "/?pond=99")
  expect tab.is_visible("That link doesn't lead to a pond, so here's another.")
  expect tab.address() == "/?pond=1"
}

test "a link has the played winds, making it changes nothing, and another browser can open it" {
  set_time_limit(120s)
  tab = open_game(address: "/?pond=5")
  expect link_from(tab) == "/?pond=5&game=" and stored_in(tab).is_empty()
  expect tab.is_visible("Link copied") and (tab.copied() else "").starts_with("http")
  play(tab, winds_of("ESE 4 | SW 3 | SSE 3"))
  saved = stored_in(tab)
  link = link_from(tab)
  expect link == "/?pond=5&game=1h1613"
  expect stored_in(tab) == saved and tab.address() == "/?pond=5"
  expect logged(open_game(address: link, browser: "laptop")) == "ESE 4 | SW 3 | SSE 3"
}

test "a link has the best match's winds, after a worse game or starting over" {
  set_time_limit(120s)
  tab = open_game(address: "/?pond=5")
  play(tab, winds_of("ESE 4 | SW 4 | SSE 3 | W 3 | S 6"))
  expect link_from(tab) == "/?pond=5&game=1h1m13182g&best=1h1m13182g"
  change_night(tab, 1, "E 4")
  expect link_from(tab) == "/?pond=5&game=1g1m13182g&best=1h1m13182g"
  tab.click("Start over")
  expect link_from(tab) == "/?pond=5&game=&best=1h1m13182g" and tab.is_visible("Undo")
}

test "a challenge's link leads to the challenge" {
  set_time_limit(120s)
  tab = open_game(address: "/?pond=5.1h1613172g")
  play(tab, winds_of("ESE 4 | SW 3"))
  expect link_from(tab) == "/?pond=5.1h1613172g&game=1h16"
}

test "a link from an open night has the winds that were played, and leaves it open" {
  tab = saved_game(4, "S 4 | SW 3")
  tab.press("1")
  tab.press("left")
  expect link_from(tab) == "/?pond=4&game=1k16" and tab.is_visible("Leave it")
}

test "a link that's showing goes when another tab changes the game or its best" {
  set_time_limit(120s)
  tab = saved_game(1, "W 5")
  tab.click("Ponds")
  tab.click("Link to this game")
  expect tab.count(css(".carry input")) == 1
  (winds, best) = each(("W 5 | NNW 3", ""), ("W 5", "W 5 | NNW 3 | WSW 3 | NNW 3 | NW 5"))
  store_game(tab, 1, winds, best: best)
  expect tab.count(css(".carry input")) == 0
}

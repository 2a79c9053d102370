import test_tabs { css }
import ./pages { open_game, play, text_of }
import ./rules/wind { Wind }

with test_tabs

test "picking a pond opens it, even in the middle of a morning, and Back returns" {
  tab = open_game()
  tab.click("Let it blow")
  tab.click("Ponds")
  tab.click(css("a b", text: "4. Karen"))
  expect tab.address() == "/?pond=4" and tab.count(css("dialog")) == 0
  expect text_of(tab, ".notebook h2") == "Karen" and tab.is_visible("Night 1 of 5")
  tab.back()
  expect text_of(tab, ".notebook h2") == "First Frost"
}

test "picking the pond that's open leaves its game alone" {
  tab = open_game()
  play(tab, [Wind { heading: :e, force: 2 }])
  tab.click("Ponds")
  tab.click(css("a[aria-current]"))
  expect tab.is_visible("Night 2 of 5")
}

test "a wild pond and today's pond have addresses of their own" {
  tab = open_game()
  tab.click("Ponds")
  tab.click("A wild pond")
  number = tab.address().strip_prefix("/?pond=wild-") else "none"
  expect text_of(tab, ".notebook h2") == "Wild pond {number}"
  tab.click("Ponds")
  tab.click(css("a b", text: "Today's pond"))
  date = tab.address().strip_prefix("/?pond=") else "none"
  expect text_of(tab, ".notebook h2") == "The pond of {date}"
}

test "a broken address says so, and opens a pond that exists" {
  tab = open_game(address: "/?pond=99")
  expect tab.is_visible("That link doesn't lead to a pond, so here's another.")
  expect tab.address() == "/?pond=1"
}

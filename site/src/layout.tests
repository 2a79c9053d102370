// Where the page's parts go, in windows of every size.
import test_tabs { BrowserTab, css }
import ./pages { open_game, wind_shown }

with test_tabs

fn pond_width(tab: BrowserTab) -> F64 { tab.bounding_box(css("#pond")).width }

fn expect_apart(tab: BrowserTab, selector: Str) {
  boxes = tab.bounding_boxes(css(selector))
  for i, box in boxes {
    for other in boxes[..i] { expect not box.overlaps(other) }
  }
}

test "a small, wide window has a pond to drag on, and every part can be reached" {
  set_time_limit(120s)
  (width, height) = each((412, 400), (360, 350), (480, 320), (320, 256))
  tab = open_game(address: "/?pond=5")
  tab.resize(width, height)
  expect pond_width(tab) >= 200.0 and not tab.overflows_horizontally(css("html"))
  expect_apart(tab, "#pond, .logbook, #compass, .blow, #sketch")

  tab.point_at(css("#pond"), 150.0, 80.0)
  tab.pointer_down()
  tab.point_at(css("#pond"), 50.0, 80.0)
  tab.pointer_up()
  expect wind_shown(tab) == "Toward W | Force 6"

  // A pointer can't land on anything that's covered.
  for part in ["#sketch", "#compass", ".logbook"] { tab.hover(css(part)) }
  tab.click("Let it blow")
  expect tab.is_visible("Morning 1 of 5")
}

test "a desktop and a phone, either way up, have as wide a pond as fits" {
  tab = open_game(address: "/?pond=5")
  for (width, height, pond) in [(1280, 800, 783.0), (390, 844, 374.0), (740, 360, 358.0)] {
    tab.resize(width, height)
    expect pond_width(tab).round() == pond
  }
}

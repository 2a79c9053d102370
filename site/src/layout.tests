// Where the page's parts go, in windows of every size.
import random
import test_tabs { BrowserTab, css }
import ./pages { open_game, wind_shown }

with test_tabs

fn pond_width(tab: BrowserTab) -> F64 { tab.bounding_box(css("#pond")).width }

fn expect_apart(tab: BrowserTab, selector: Str) {
  boxes = tab.bounding_boxes(css(selector))
  for i, box in boxes {
    for other in boxes[..i] { expect not box.overlaps(other) }
  }
}

test "a small, wide window has a pond to drag on, and every part can be reached" {
  set_time_limit(120s)
  (width, height) = each((412, 400), (360, 350), (480, 320), (320, 256))
  tab = open_game(address: "/?pond=5")
  tab.resize(width, height)
  expect pond_width(tab) >= 200.0 and not tab.overflows_horizontally(css("html"))
  expect_apart(tab, "#pond, .logbook, #compass, .blow, #sketch")

  tab.point_at(css("#pond"), 150.0, 80.0)
  tab.pointer_down()
  tab.point_at(css("#pond"), 50.0, 80.0)
  tab.pointer_up()
  expect wind_shown(tab) == "Toward W | Force 6"

  // A pointer can't land on anything that's covered.
  for part in ["#sketch", "#compass", ".logbook"] { tab.hover(css(part)) }
  tab.click("Let it blow")
  expect tab.is_visible("Morning 1 of 5")
}

test "a desktop and a phone, either way up, have as wide a pond as fits" {
  set_time_limit(120s)
  tab = open_game(address: "/?pond=5")
  for (width, height, pond) in [(1280, 800, 783.0), (390, 844, 374.0), (740, 360, 358.0)] {
    tab.resize(width, height)
    expect pond_width(tab).round() == pond
  }
}

// The tightest sizes of each layout, and then drawn ones, which are mostly small.
fn windows(edit rng: random.Rng) -> List<(Int, Int)> {
  // The tests' browser has no scroll bar, so this is what one leaves of the smallest window.
  var sizes: List<(Int, Int)> = [(305, 256)]
  for width in [320, 559, 560, 861] {
    for height in [256, 467, 468, 621] { sizes.push((width, height)) }
  }

  for most in [600, 900, 1600] {
    for _ in 0..4 { sizes.push((rng.between(320, most), rng.between(256, most))) }
  }

  sizes
}

data Moment = first_night | morning | open_night | hint | verdict

// Pond 8 has the longest forecast and verdict, and "WNW 6" is the widest of winds.
fn page_at(moment: Moment, has_touch: Bool) -> BrowserTab {
  winds = match moment {
    :first_night | :morning => ""
    :open_night | :hint => "2l2l2l2l"
    :verdict => "2l2l2l2l2l"
  }

  tab = open_game(address: "/?pond=8&game={winds}&best=13111c1x1e", has_touch: has_touch)
  match moment {
    :first_night => {}
    :morning => tab.click("Let it blow")
    :open_night => tab.press("1")
    :hint => tab.click("Hint")
    :verdict => tab.click("Challenge a friend")
  }

  tab
}

// "Skip" has its place on the pond, and a notice floats over the page until it goes.
const controls = ":is(button, a, input, output, #compass, #sketch, #status):not(.skip, .toast *)"

test "any window has a pond of 200 pixels, with no controls overlapping and none off the side" {
  set_time_limit(120s)
  seed = each(0..2 * Moment.all.size)
  tab = page_at(Moment.all[seed / 2], has_touch: seed % 2 == 1)
  var rng = random.new(seed)
  for (width, height) in windows(edit rng) {
    tab.resize(width, height)
    tab.scroll_by(css("#pond"), 0.0, -2000.0)
    expect pond_width(tab) >= 200.0
    expect not tab.overflows_horizontally(css("html, .logbook, .panel, .notebook"))
    expect_apart(tab, "#pond, h1, .logbook, .panel, .notebook")
    expect_apart(tab, "#pond, h1, .page {controls}")
  }
}

test "a dialog fits any window too" {
  set_time_limit(120s)
  tab = page_at(:verdict, has_touch: true)
  for button in each(["Ponds", "Link to this game"][..], ["How to play"][..]) { tab.click(button) }
  var rng = random.new(1)
  for (width, height) in windows(edit rng) {
    tab.resize(width, height)
    expect not tab.overflows_horizontally(css("html, dialog"))
    expect_apart(tab, "dialog {controls}")
  }
}

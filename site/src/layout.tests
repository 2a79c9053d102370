// Where the page's parts go, in windows of every size.
import random
import test_tabs { BrowserTab, css }
import ./pages { answer_to, open_game, play, saved_game, store_game, time_shown, wind_shown }
import ./paint/frame

with test_tabs

fn pond_width(tab: BrowserTab) -> F64 { tab.bounding_box(css("#pond")).width }

fn expect_apart(tab: BrowserTab, selector: Str) {
  boxes = tab.bounding_boxes(css(selector))
  for i, box in boxes {
    for other in boxes[..i] { expect not box.overlaps(other) }
  }
}

test "a small, wide window has a pond to drag on, and every part can be reached" {
  set_time_limit(120s)
  (width, height) = each((412, 400), (360, 350), (480, 320), (320, 256))
  tab = open_game(address: "/?pond=5")
  tab.resize(width, height)
  expect pond_width(tab) >= 200.0 and not tab.overflows_horizontally(css("html"))
  expect_apart(tab, "#pond, .logbook, #compass, .blow, #sketch")

  tab.point_at(css("#pond"), 150.0, 80.0)
  tab.pointer_down()
  tab.point_at(css("#pond"), 50.0, 80.0)
  tab.pointer_up()
  expect wind_shown(tab) == "Toward W | Force 6"

  // A pointer can't land on anything that's covered.
  for part in ["#sketch", "#compass", ".logbook"] { tab.hover(css(part)) }
  tab.click("Let it blow")
  expect tab.is_visible("Morning 1 of 5")
}

test "a desktop and a phone, either way up, have as wide a pond as fits" {
  set_time_limit(120s)
  tab = open_game(address: "/?pond=5")
  for (width, height, pond) in [(1280, 800, 783.0), (390, 844, 374.0), (740, 360, 358.0)] {
    tab.resize(width, height)
    expect pond_width(tab).round() == pond
  }
}

test "the styles give the pond the shape that it's painted in" {
  tab = open_game(window: each((1280, 800), (390, 844), (740, 360)))
  box = tab.bounding_box(css("#pond"))
  expect box.height.is_near(box.width * frame.height / frame.width, 0.1)
}

// The tightest sizes of each layout, and then drawn ones, which are mostly small.
fn windows(edit rng: random.Rng) -> List<(Int, Int)> {
  // The tests' browser has no scroll bar, so this is what one leaves of the smallest window.
  var sizes: List<(Int, Int)> = [(305, 256)]
  for width in [320, 559, 560, 861] {
    for height in [256, 467, 468, 621] { sizes.push((width, height)) }
  }

  for most in [600, 900, 1600] {
    for _ in 0..4 { sizes.push((rng.between(320, most), rng.between(256, most))) }
  }

  sizes
}

data Moment = first_night | morning | open_night | hint | verdict

// Pond 8 has the longest forecast and verdict, and "WNW 6" is the widest of winds.
fn page_at(moment: Moment, has_touch: Bool) -> BrowserTab {
  winds = match moment {
    :first_night | :morning => ""
    :open_night | :hint => "2l2l2l2l"
    :verdict => "2l2l2l2l2l"
  }

  tab = open_game(address: "/?pond=8&game={winds}&best=13111c1x1e", has_touch: has_touch)
  match moment {
    :first_night => {}
    :morning => tab.click("Let it blow")
    :open_night => tab.press("1")
    :hint => tab.click("Hint")
    :verdict => tab.click("Challenge a friend")
  }

  tab
}

// "Skip" has its place on the pond, and a notice floats over the page until it goes.
const controls = ":is(button, a, input, output, #compass, #sketch, #status):not(.skip, .toast *)"

test "any window has a pond of 200 pixels, with no controls overlapping and none off the side" {
  set_time_limit(120s)
  seed = each(0..2 * Moment.all.size)
  tab = page_at(Moment.all[seed / 2], has_touch: seed % 2 == 1)
  var rng = random.new(seed)
  for (width, height) in windows(edit rng) {
    tab.resize(width, height)
    tab.scroll_by(css("#pond"), 0.0, -2000.0)
    expect pond_width(tab) >= 200.0
    expect not tab.overflows_horizontally(css("html, .logbook, .panel, .notebook"))
    expect_apart(tab, "#pond, h1, .logbook, .panel, .notebook")
    expect_apart(tab, "#pond, h1, .page {controls}")
  }
}

test "a dialog fits any window too" {
  set_time_limit(120s)
  tab = page_at(:verdict, has_touch: true)
  for button in each(["Ponds", "Link to this game"][..], ["How to play"][..]) { tab.click(button) }
  var rng = random.new(1)
  for (width, height) in windows(edit rng) {
    tab.resize(width, height)
    expect not tab.overflows_horizontally(css("html, dialog"))
    expect_apart(tab, "dialog {controls}")
  }
}

test "a phone shows the pond and its controls together, with nothing off the side" {
  set_time_limit(120s)
  tab = open_game(address: "/?pond=8")
  tab.resize(360, 700)
  button = tab.bounding_box("Let it blow")
  expect button.y + button.height < 700.0 and not tab.overflows_horizontally(css("html"))
  play(tab, answer_to(8))
  expect not tab.overflows_horizontally(css("html"))
}

// A finger on the pond aims the wind, so it can't scroll to anything that the pond hides.
test "a phone that's held sideways shows the button that blows the wind" {
  tab = open_game()
  tab.resize(844, 390)
  button = tab.bounding_box("Let it blow")
  expect button.y + button.height <= 390.0
}

test "a window of any shape shows the whole pond and that button together" {
  set_time_limit(120s)
  tab = open_game(address: "/?pond=8")
  for width in [320, 390, 568, 667, 768, 860, 861, 932, 1366] {
    for height in [320, 390, 568, 620, 621, 700, 861, 1024] {
      // A window that's this small both ways may have to be scrolled, as the first test shows.
      if max(width, height) < 568 { continue }
      tab.resize(width, height)
      (pond, button) = (tab.bounding_box(css("#pond")), tab.bounding_box("Let it blow"))
      expect pond.width >= 200.0 and not tab.overflows_horizontally(css("html"))
      for box in [pond, button] { expect 0.0 <= box.y and box.y + box.height <= F64(height) }
    }
  }
}

test "a full logbook and the verdict fit the smallest phone, either way up" {
  set_time_limit(120s)

  // A touch screen has larger buttons.
  tab = open_game(address: "/?pond=8", has_touch: true)
  store_game(tab, 8, "WNW 6 | WNW 6 | WNW 6 | WNW 6 | WNW 6")
  for (width, height) in [(320, 568), (568, 320)] {
    tab.resize(width, height)
    expect not tab.overflows_horizontally(css("html, .logbook, .verdict"))
  }
}

fn is_in_window(tab: BrowserTab, target: Str, height: Int) -> Bool {
  box = tab.bounding_box(target)
  -1.0 <= box.y and box.y + box.height <= F64(height) + 1.0
}

test "a window of any shape shows an open night's pond, clock and buttons together" {
  set_time_limit(120s)
  tab = saved_game(8, "S 4 | SW 3 | W 3")
  tab.press("1")
  for width in [320, 390, 568, 667, 768, 860, 861, 932, 1366] {
    for height in [320, 390, 568, 620, 621, 670, 671, 861, 1024] {
      if max(width, height) < 568 { continue }
      tab.resize(width, height)
      expect pond_width(tab) >= 200.0
      expect not tab.overflows_horizontally(css("html, .wind"))
      for part in [css("#pond"), "Clock", "Let it blow", "Leave it"] {
        expect is_in_window(tab, part, height)
      }
    }
  }
}

test "on a phone, the pond is in view whenever the clock is, however the page has scrolled" {
  set_time_limit(120s)
  (width, height) = each((320, 568), (390, 700), (568, 320), (844, 390))
  tab = open_game(address: "/?pond=5", window: (width, height), has_touch: true)
  store_game(tab, 5, "ESE 4 | SW 3 | SSE 3 | WSW 3 | S 6")
  tab.scroll_by(css("#status"), 0.0, 150.0)
  tab.tap(css(".logbook li:nth-child(2) button"))
  expect not tab.overflows_horizontally(css("html, .wind, .logbook"))

  // A finger can't land on a clock that's covered.
  track = tab.bounding_box("Clock")
  expect is_in_window(tab, "Clock", height) and is_in_window(tab, css("#pond"), height)
  tab.finger_down("Clock", 8.0, 20.0)
  tab.finger_move("Clock", track.width, -20.0)
  tab.finger_up()
  expect time_shown(tab) == "12:00" and tab.bounding_box("Clock") == track

  for _ in 0..8 {
    tab.scroll_by(css("#pond"), 0.0, 20.0)
    pond = tab.bounding_box(css("#pond"))

    // Beside the clock, no more than the sky can be lost.
    if is_in_window(tab, "Clock", height) { expect pond.y > -0.15 * pond.height }
  }

  expect tab.bounding_box("Clock").y < track.y - 100.0
}

test "the button and its link are in view on the smallest phone, either way up" {
  set_time_limit(120s)
  tab = open_game(address: "/?pond=8.2l2l2l2l2l")
  (width, height) = each((320, 568), (568, 320))
  tab.resize(width, height)
  tab.click("Ponds")
  tab.click("Link to this game")
  box = tab.bounding_box(css(".carry"))
  expect box.y + box.height <= F64(height) and not tab.overflows_horizontally(css("dialog"))
}
